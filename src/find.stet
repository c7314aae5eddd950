// A door that a courier found, and the place that it stands for.
import json { Json }
import ./geometry { Point, Side }
import ./names { Slug }
import ./network { Stretch }
import ./survey { Survey }

const margin = 5  // metres each way from the spot

// `metres` and `side` are for the courier, who entered the lane by the junction `from`.
pub data Report is Json { lane: Text, from: Text, metres: Int, side: Side }

// `metres` and `side` are for someone who goes forward along the lane. `shape` is the lane as it
// was drawn then. If that changes, the spot may be somewhere else.
pub data Find { stretch: Stretch, metres: Int, side: Side, shape: List<Point> }

// Returns none if the report isn't of a spot on this map.
pub fn Find.of(survey: Survey, report: Report) -> Find? {
  id = try Slug.of(report.lane)
  lane = try survey.lanes.get(id)
  length = survey.length(id)
  if report.from != lane.from and report.from != lane.to { return none }
  if not 0 < report.metres < length { return none }

  is_forward = report.from == lane.from
  metres = if is_forward { report.metres } else { length - report.metres }
  Find {
    stretch: Stretch {
      lane: id,
      from_metres: max(metres - margin, 0),
      to_metres: min(metres + margin, length),
    },
    metres,
    side: report.side.facing(is_forward),
    shape: survey.shape(id),
  }
}
