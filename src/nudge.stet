// Whether a lane is still the one that a place was put on. A small move is a correction to the map.
import ./geometry { Point }
import ./names { Slug }
import ./survey { Survey }

const max_move = 10  // metres, for each end and bend

pub data Ends { from: Slug, to: Slug }

pub fn Ends.of(survey: Survey, lane_id: Str) -> Ends {
  lane = survey.lane(lane_id)
  Ends { from: lane.from, to: lane.to }
}

// Whether a lane that had this shape and these ends is still drawn so, or has only been nudged.
pub fn is_same_lane(survey: Survey, lane_id: Str, shape: List<Point>, ends: Ends?) -> Bool {
  if not survey.lanes.has(lane_id) { return false }
  today = survey.shape(lane_id)
  if today == shape { return true }
  if today.size != shape.size { return false }
  for at, point in shape {
    if point.squared_metres_to(today[at]) > max_move * max_move { return false }
  }

  ends == Ends.of(survey, lane_id)
}
