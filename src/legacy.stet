// What stands in for the facts that earlier releases didn't store. Each comment names the upgrade
// that began to store one, as README.md does. old_rows.stet converts the rows themselves.
import ./geometry { Point }
import ./history { Revision }
import ./names { Slug }
import ./network { Stretch }
import ./survey { Survey }

// The map as it stood at the revisions upgrade. Whatever was mapped, answered or saved before then
// is taken to be from this revision.
pub const assumed_revision: Revision = 0

// How a question's id says when its landmark was added. Ids didn't before the revisions upgrade,
// and one that was given out then is still good.
pub fn id_suffix(added_in: Revision) -> Text {
  if added_in == assumed_revision { "" } else { ".{added_in}" }
}

// Before the landmark-ids upgrade, a "no" or an "unsure" kept only its landmark's name. It's taken
// to be about the landmark that has that name, if just one does.
pub fn landmarks_asked_about(survey: Survey, name: Str) -> List<Slug> {
  named = survey.landmarks.filter_map((id, it) => if it.name == name { copy id } else { none })
  if named.size == 1 { named } else { [] }
}

// Before the nudges upgrade, a place kept only its lane's points. The map says whether the lane has
// had other ends since then, but a swap or an earlier change only shows as another junction that
// could have been one.
pub fn seems_to_have_its_ends(survey: Survey, lane_id: Str, shape: [Point]) -> Bool {
  id = Slug.of(lane_id) else return false
  if survey.history.has_relinked(:lane(id), since: survey.history.ends_kept_since) { return false }

  lane = survey.lane(id)
  is_nearest(survey, lane.from, shape[0]) and is_nearest(survey, lane.to, shape[shape.size - 1])
}

fn is_nearest(survey: Survey, junction: Str, point: Point) -> Bool {
  moved = point.squared_metres_to(survey.junction(junction).at)
  survey.junctions.all((id, other) => id == junction or point.squared_metres_to(other.at) > moved)
}

// Before the nudges upgrade, a find didn't keep which end its courier measured from. So its place
// is made just long enough to reach the spot as measured from the far end too.
pub fn reaching_both_spots(place: Stretch, from_far_end: Int) -> Stretch {
  Stretch {
    lane: place.lane,
    from_metres: min(place.from_metres, max(from_far_end, 0)),
    to_metres: max(place.to_metres, from_far_end),
  }
}
