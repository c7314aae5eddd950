import json
import ./sample
import ./survey { Changes }

// Whether school-lane is the same lane after these changes as it was after the earlier ones. It's
// drawn from cross (100, 100) to school (200, 100).
fn is_same_after(changes: Str, earlier: Str = `{}`) -> Bool {
  (then, today) = (sample.survey_with(earlier), sample.drawn([sample.map_json, earlier, changes]))
  expect then.flaw() is none and today.flaw() is none
  is_same_lane(today, "school-lane", then.shape("school-lane"), Ends.of(then, "school-lane"))
}

fn bent_at(east: Int, north: Int) -> Text {
  `{"lanes":{"school-lane":{"from":"cross","to":"school","kind":"lane","bends":[`
    + sample.point(east, north)
    + "]}}}"
}

const swapped = `{"lanes":{"school-lane":{"from":"school","to":"cross","kind":"lane"}}}`

test "each end and bend may move 10 m in a straight line, and not a fraction more" {
  (east, north, is_near) = each(
    (0, 0, true),
    (0, -10, true),
    (-8, 6, true),
    (7, 7, true),
    (10, 1, false),
    (-8, -7, false),
    (0, 11, false),
  )
  expect is_same_after(sample.move("cross", 100 + east, 100 + north)) == is_near
  expect is_same_after(sample.move("school", 200 + east, 100 + north)) == is_near
  expect is_same_after(bent_at(150 + east, 120 + north), earlier: bent_at(150, 120)) == is_near
}

test "a lane that's removed, or gains or loses a bend, isn't nudged" {
  expect not is_same_after(`{"lanes":{"school-lane":null}}`)
  expect not is_same_after(bent_at(199, 100))
  expect not is_same_after(sample.map_json, earlier: bent_at(199, 100))
}

test "a lane that's swapped isn't nudged, even if it's so short that no point moves far" {
  expect not is_same_after(swapped, earlier: sample.move("school", each(101, 110, 200), 100))
}

// Ends school-lane at a new junction, and removes the school.
fn ending_at_gate(north: Int) -> Text {
  `{"lanes":{"school-lane":{"from":"cross","to":"gate","kind":"lane"}},`
    + `"junctions":{"school":null,"gate":{"at":`
    + sample.point(200, north)
    + "}}}"
}

test "a lane that's given another end is the same only if no point has moved" {
  expect is_same_after(ending_at_gate(100)) and not is_same_after(ending_at_gate(101))
}

// The same, for a place that an earlier release put on the lane after the first edit. The second
// was made before the upgrade, and the third after it.
fn old_is_same_after(earlier: Str, before: Str, after: Str?) -> Bool {
  var survey = sample.drawn([sample.map_json, earlier, before])
  survey.ends_kept_since = none
  if after is some(changes) { survey.apply(json.decode<Changes>(changes)) }
  expect survey.flaw() is none
  is_same_lane(survey, "school-lane", sample.survey_with(earlier).shape("school-lane"), none)
}

// The answer has to be the same whether the edit came before the upgrade or after it.
fn old_is_same_either_way(changes: Str, earlier: Str = `{}`) -> Bool {
  is_same = old_is_same_after(earlier, `{}`, changes)
  expect old_is_same_after(earlier, changes, none) == is_same
  expect old_is_same_after(earlier, changes, `{}`) == is_same
  is_same
}

test "a place whose ends weren't kept outlasts a nudge too" {
  expect old_is_same_either_way(sample.move("school", 208, 106))
  expect not old_is_same_either_way(sample.move("school", 208, 107))
  expect old_is_same_either_way(sample.move("school", 106, 100), sample.move("school", 104, 100))
}

test "a place whose ends weren't kept doesn't outlast a swap, or another end" {
  expect not old_is_same_either_way(swapped, sample.move("school", each(101, 110, 200), 100))

  split = `{"junctions":{"gate":{"at":{"east":195,"north":100}}},"lanes":{`
    + `"school-lane":{"from":"cross","to":"gate","kind":"lane"},`
    + `"rest":{"from":"gate","to":"school","kind":"lane"}}}`
  expect not old_is_same_either_way(split)
  expect not old_is_same_after(`{}`, `{}`, ending_at_gate(101))
}

test "a place whose ends weren't kept is out of date if another junction could have been one" {
  gate = `{"junctions":{"gate":{"at":{"east":200,"north":104}}}}`
  expect old_is_same_either_way(sample.move("school", 203, 100), gate)
  expect not old_is_same_either_way(sample.move("school", 204, 100), gate)
}
