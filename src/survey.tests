import ./sample

expect sample.survey().flaw() is none
expect Survey {}.flaw() is none

test "a lane's length and headings follow its bends" {
  bent = sample.survey_with(
    `{"lanes":{"far-lane":{"from":"east","to":"end","kind":"lane","bends":[{"east":475,"north":0}]}}}`
  )
  leg = Leg { lane: "far-lane", is_forward: true }
  expect bent.length("far-lane") == 75 + 125
  expect bent.heading_into(leg).compass() == "east"
  expect bent.heading_out_of(leg).compass() == "north-west"
}

test "a null in an edit removes that item from the map, and the others stay" {
  changed = sample.survey_with(`{"landmarks":{"mosque":null,"never-there":null}}`)
  expect changed.landmarks.keys() == ["petrol", "blue", "tank", "green"] and changed.flaw() is none
}

fn flaw_after(changes: Str) -> Text {
  flaw = sample.survey_with(changes).flaw() else return "none"
  "{flaw.item} {flaw.problem.name}"
}

fn flaw_with_lane(from: Str, to: Str, kind: Str) -> Text {
  flaw_after(
    `{"lanes":{"x":`
      + json.object().put("from", from).put("to", to).put("kind", kind).finish()
      + `}}`
  )
}

test "a survey's flaws are found" {
  expect flaw_with_lane("school", "end", "lane") == "none"
  expect flaw_with_lane("school", "school", "lane") == "lanes.x same_ends"
  expect flaw_with_lane("school", "end", "main_road") == "lanes.x unnamed_main_road"
  expect flaw_with_lane("cross", "hill", "lane") == "junctions.cross overlapping_lanes"
  expect flaw_after(`{"junctions":{"hill":null}}`) == "lanes.hill-path unknown_junction"
  expect flaw_after(`{"junctions":{"hill":{"at":{"east":100,"north":200}}}}`)
    == "lanes.hill-path repeated_point"
  expect flaw_after(`{"lanes":{"far-lane":null}}`) == "landmarks.green unknown_lane"
  expect flaw_after(`{"junctions":{"end":{"at":{"east":400,"north":50}}}}`)
    == "landmarks.green off_lane"
  expect flaw_after(`{"lanes":{"mosque-lane":null},"landmarks":{"mosque":null}}`)
    == "lanes.well-lane cut_off"
}

test "a junction has at most 8 lanes, and an area at most 2,000 junctions" {
  var star = sample.survey()
  for count in 1..=5 {
    star.junctions["j{count}"] = Junction { at: Point { east: 100 + count, north: 110 } }
    star.lanes["l{count}"] = Lane { from: "cross", to: "j{count}", kind: :lane }
    expect star.flaw()?.problem == if count == 5 { :too_many_lanes } else { none }
  }

  var crowded = Survey {}
  for count in 1..=2_001 {
    crowded.junctions["j{count}"] = Junction { at: Point { east: count, north: 0 } }
  }

  expect crowded.flaw() == Flaw { item: "junctions", problem: :too_many_items }
}

// The sample's lanes and junctions that these edits relink.
fn relinked_by(edits: [Str]) -> List<Text> {
  (before, after) = (sample.survey(), sample.drawn([sample.map_json] + edits))
  lanes = before.lanes.keys().filter(id => after.has_relinked(:lane(id), before.edition))
  junctions =
    before.junctions.keys().filter(id => after.has_relinked(:junction(id), before.edition))
  (lanes + junctions).map(id => "{id}")
}

test "an edit relinks just the lanes that get other ends, and the junctions that gain or lose one" {
  expect relinked_by([`{"lanes":{"x":{"from":"school","to":"end","kind":"lane"}}}`])
    == ["school", "end"]
  expect relinked_by([`{"lanes":{"hill-path":null},"junctions":{"hill":null}}`])
    == ["hill-path", "top", "hill"]
  expect relinked_by([`{"lanes":{"hill-path":{"from":"top","to":"well","kind":"footpath"}}}`])
    == ["hill-path", "well", "hill"]
}

test "a lane isn't relinked by moving, bending, narrowing or reversing it, or sending it again" {
  changes = each(
    `{"junctions":{"top":{"at":{"east":101,"north":200}}}}`,
    `{"lanes":{"well-lane":{"from":"well","to":"cross","kind":"lane","bends":[{"east":50,"north":90}]}}}`,
    `{"lanes":{"well-lane":{"from":"cross","to":"well","kind":"footpath"}}}`,
    `{"lanes":{"never-there":null},"landmarks":{"tank":null}}`,
    sample.map_json,
  )
  expect relinked_by([changes]).is_empty()
  expect sample.survey_with(changes).edition == sample.survey().edition
}

test "a part that's put back stays relinked, and nothing is kept of one that has gone" {
  closed = `{"lanes":{"hill-path":null},"junctions":{"hill":null}}`
  expect relinked_by([closed, sample.map_json]) == ["hill-path", "top", "hill"]
  expect sample.survey_with(closed).relinked_in.size == sample.survey().relinked_in.size - 2
}
