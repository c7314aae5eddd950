// Whether a lane is still the one that a place was put on. A small move is a correction to the map.
import ./geometry { Point }
import ./legacy
import ./names { Slug }
import ./survey { Survey }

const max_move = 10  // metres, for each end and bend

pub data Ends { from: Slug, to: Slug }

pub fn Ends.of(survey: Survey, lane_id: Str) -> Ends {
  lane = survey.lane(lane_id)
  Ends { from: lane.from, to: lane.to }
}

// A lane as it was drawn when a saved place or a find was put on it.
pub data DrawnLane { id: Slug, shape: List<Point>, ends: Ends? }

spec fn is_within_10_metres(then: Point, now: Point) -> Bool {
  (across, up) = (now.east - then.east, now.north - then.north)
  across * across + up * up <= 100
}

// The lane is on the map with as many bends, and no end or bend is over 10 m from where it was.
pub spec fn DrawnLane.stays_near(self, survey: Survey) -> Bool {
  survey.lanes.get(@id) is some(lane)
    and survey.junctions.get(lane.from) is some(from)
    and survey.junctions.get(lane.to) is some(to)
    and @shape.size == lane.bends.size + 2
    and is_within_10_metres(@shape[0], from.at)
    and is_within_10_metres(@shape[@shape.size - 1], to.at)
    and every at, bend in lane.bends { is_within_10_metres(@shape[at + 1], bend) }
}

spec fn DrawnLane.has_ends(self, survey: Survey) -> Bool {
  survey.lanes.get(@id) is some(lane) and match @ends {
    some(kept) => lane.from == kept.from and lane.to == kept.to
    none => legacy.seems_to_have_its_ends(survey, @id, @shape)
  }
}

pub spec fn DrawnLane.is_unmoved_or_nudged(self, survey: Survey) -> Bool {
  survey.draws(@id, @shape) or (@stays_near(survey) and @has_ends(survey))
}

// Returns none unless the lane is still drawn so, or has only been nudged.
pub fn DrawnLane.length_today(self, survey: Survey) -> Int? {
  claim (result is not none) == @is_unmoved_or_nudged(survey)
  claim if result is some(length) { length == survey.length(@id) }

  if @is_same_lane(survey) { survey.length(@id) } else { none }
}

fn DrawnLane.is_same_lane(self, survey: Survey) -> Bool {
  claim result == @is_unmoved_or_nudged(survey)

  if not survey.lanes.has(@id) { return false }
  today = survey.shape(@id)
  if today == @shape { return true }
  if today.size != @shape.size { return false }
  for at, point in @shape {
    if point.squared_metres_to(today[at]) > max_move * max_move { return false }
  }

  match @ends {
    some(kept) => kept == Ends.of(survey, @id)
    none => legacy.seems_to_have_its_ends(survey, @id, @shape)
  }
}
