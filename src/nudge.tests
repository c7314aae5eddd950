import ./sample

// Whether school-lane is the same lane after these changes as it was after the earlier ones. It's
// drawn from cross (100, 100) to school (200, 100).
fn is_same_after(changes: Str, earlier: Str = `{}`) -> Bool {
  (then, today) = (sample.survey_with(earlier), sample.drawn([sample.map_json, earlier, changes]))
  expect then.flaw() is none and today.flaw() is none
  is_same_lane(today, "school-lane", then.shape("school-lane"), Ends.of(then, "school-lane"))
}

fn bent_at(east: Int, north: Int) -> Text {
  `{"lanes":{"school-lane":{"from":"cross","to":"school","kind":"lane","bends":[`
    + sample.point(east, north)
    + "]}}}"
}

const swapped = `{"lanes":{"school-lane":{"from":"school","to":"cross","kind":"lane"}}}`

test "each end and bend may move 10 m in a straight line, and not a fraction more" {
  (east, north, is_near) = each(
    (0, 0, true),
    (0, -10, true),
    (-8, 6, true),
    (7, 7, true),
    (10, 1, false),
    (-8, -7, false),
    (0, 11, false),
  )
  expect is_same_after(sample.move("cross", 100 + east, 100 + north)) == is_near
  expect is_same_after(sample.move("school", 200 + east, 100 + north)) == is_near
  expect is_same_after(bent_at(150 + east, 120 + north), earlier: bent_at(150, 120)) == is_near
}

test "a lane that's removed, or gains or loses a bend, isn't nudged" {
  expect not is_same_after(`{"lanes":{"school-lane":null}}`)
  expect not is_same_after(bent_at(199, 100))
  expect not is_same_after(sample.map_json, earlier: bent_at(199, 100))
}

test "a lane that's swapped isn't nudged, even if it's so short that no point moves far" {
  expect not is_same_after(swapped, earlier: sample.move("school", each(101, 110, 200), 100))
}

// Ends school-lane at a new junction, and removes the school.
fn ending_at_gate(north: Int) -> Text {
  `{"lanes":{"school-lane":{"from":"cross","to":"gate","kind":"lane"}},`
    + `"junctions":{"school":null,"gate":{"at":`
    + sample.point(200, north)
    + "}}}"
}

test "a lane that's given another end is the same only if no point has moved" {
  expect is_same_after(ending_at_gate(100)) and not is_same_after(ending_at_gate(101))
}
