import ./sample

expect sample.survey().flaw() is none
expect Survey {}.flaw() is none

test "a lane's length and headings follow its bends" {
  bent = sample.survey_with(
    `{"lanes":{"far-lane":{"from":"east","to":"end","kind":"lane","bends":[{"east":475,"north":0}]}}}`
  )
  leg = Leg { lane: "far-lane", is_forward: true }
  expect bent.length("far-lane") == 75 + 125
  expect bent.heading_into(leg).compass() == "east"
  expect bent.heading_out_of(leg).compass() == "north-west"
}

test "a null in an edit removes that item from the map, and the others stay" {
  changed = sample.survey_with(`{"landmarks":{"mosque":null,"never-there":null}}`)
  expect changed.landmarks.keys() == ["petrol", "blue", "tank", "green"] and changed.flaw() is none
}

fn flaw_after(changes: Str) -> Text {
  flaw = sample.survey_with(changes).flaw() else return "none"
  "{flaw.item} {flaw.problem.name}"
}

fn flaw_with_lane(from: Str, to: Str, kind: Str) -> Text {
  flaw_after(
    `{"lanes":{"x":`
      + json.object().put("from", from).put("to", to).put("kind", kind).finish()
      + `}}`
  )
}

test "a survey's flaws are found" {
  expect flaw_with_lane("school", "end", "lane") == "none"
  expect flaw_with_lane("school", "school", "lane") == "lanes.x same_ends"
  expect flaw_with_lane("school", "end", "main_road") == "lanes.x unnamed_main_road"
  expect flaw_with_lane("cross", "hill", "lane") == "junctions.cross overlapping_lanes"
  expect flaw_after(`{"junctions":{"hill":null}}`) == "lanes.hill-path unknown_junction"
  expect flaw_after(`{"junctions":{"hill":{"at":{"east":100,"north":200}}}}`)
    == "lanes.hill-path repeated_point"
  expect flaw_after(`{"lanes":{"far-lane":null}}`) == "landmarks.green unknown_lane"
  expect flaw_after(`{"junctions":{"end":{"at":{"east":400,"north":50}}}}`)
    == "landmarks.green off_lane"
  expect flaw_after(`{"lanes":{"mosque-lane":null},"landmarks":{"mosque":null}}`)
    == "lanes.well-lane cut_off"
}

test "a junction has at most 8 lanes, and an area at most 2,000 junctions" {
  var star = sample.survey()
  for count in 1..=5 {
    star.junctions["j{count}"] = Junction { at: Point { east: 100 + count, north: 110 } }
    star.lanes["l{count}"] = Lane { from: "cross", to: "j{count}", kind: :lane }
    expect star.flaw()?.problem == if count == 5 { :too_many_lanes } else { none }
  }

  var crowded = Survey {}
  for count in 1..=2_001 {
    crowded.junctions["j{count}"] = Junction { at: Point { east: count, north: 0 } }
  }

  expect crowded.flaw() == Flaw { item: "junctions", problem: :too_many_items }
}
