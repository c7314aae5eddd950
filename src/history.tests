import ./sample
import ./ways { Ways }

// The sample begins with no history, so this has just what the edits record.
fn history_after(edits: [Str]) -> History {
  survey = sample.upgraded_with(edits)
  expect survey.flaw() is none
  survey.history
}

const widened = `{"lanes":{"hill-path":{"from":"top","to":"hill","kind":"lane"}}}`
const closed = `{"lanes":{"hill-path":null}}`

test "a lane is new if it's put back or extended, but not if it's shortened, moved or reversed" {
  to_gate = `{"lanes":{"hill-path":{"from":"top","to":"gate","kind":"footpath"}}}`
  reversed = `{"lanes":{"hill-path":{"from":"hill","to":"top","kind":"footpath"}}}`
  (first, second, is_new) = each(
    (closed, sample.map_json, true),
    (`{"junctions":{"gate":{"at":{"east":100,"north":301}}}}`, to_gate, true),
    (`{"junctions":{"gate":{"at":{"east":100,"north":300}}}}`, to_gate, false),
    (`{"junctions":{"gate":{"at":{"east":100,"north":250}}}}`, to_gate, false),
    (`{"junctions":{"hill":{"at":{"east":100,"north":900}}}}`, reversed, false),
    (widened, sample.map_json, false),
  )
  expect history_after([first, second]).is_new(:lane("hill-path"), since: 0) == is_new
}

test "a map's history keeps nothing of what hasn't changed, or of what has gone" {
  expect history_after([sample.map_json]) == History { revision: 1 }

  // The closed path's ends are still on the map.
  relinked = Map.of_pairs([(Part.junction("top"), 3), (Part.junction("hill"), 3)])
  expect history_after([closed, sample.map_json, widened, closed])
    == History { revision: 4, edition: 3, relinked }

  removed = `{"landmarks":{"tank":null}}`
  expect history_after([removed, sample.map_json, removed]) == History { revision: 3 }
}

test "a move is kept only if it changes which turns fit a corner, and only while that's there" {
  expect history_after([sample.move("hill", 110, 300)]).timelines.is_empty()

  // It's now a right as well as straight on, and a left on the way back.
  forked = sample.move("hill", 150, 300)
  expect history_after([forked]).timelines.size == 2
  from_well = `{"lanes":{"hill-path":{"from":"well","to":"hill","kind":"footpath"}}}`
  expect history_after([forked, each(closed, from_well)]).timelines.is_empty()
}

test "a lane that's extended as it narrows has no past" {
  gate = `{"junctions":{"gate":{"at":{"east":100,"north":400}}}}`
  extended = `{"lanes":{"hill-path":{"from":"top","to":"gate","kind":"footpath"}}}`
  widened_again = extended.replace("footpath", "lane")
  history = history_after([widened, gate, extended, widened_again])
  expect history.was_footpath("hill-path", 2, is_one_today: false) is none
  expect history.was_footpath("hill-path", 3, is_one_today: false) == true
}

// The sample's lanes and junctions that these edits relink.
fn relinked_by(edits: [Str]) -> List<Text> {
  (before, after) = (sample.survey(), sample.drawn([sample.map_json] + edits))
  parts =
    before.lanes.map((id, _) => Part.lane(id)) + before.junctions.map((id, _) => Part.junction(id))
  parts
    .filter(
      part => Ways { edition: before.history.edition, parts: Set.of([part]) }.have_changed(after)
    )
    .map(part => match part {
      :lane(id) | :junction(id) => "{id}"
    })
}

test "an edit relinks just the lanes that get other ends, and the junctions that gain or lose one" {
  expect relinked_by([`{"lanes":{"x":{"from":"school","to":"end","kind":"lane"}}}`])
    == ["school", "end"]
  expect relinked_by([`{"lanes":{"hill-path":null},"junctions":{"hill":null}}`])
    == ["hill-path", "top", "hill"]
  expect relinked_by([`{"lanes":{"hill-path":{"from":"top","to":"well","kind":"footpath"}}}`])
    == ["hill-path", "well", "hill"]
}

test "a lane isn't relinked by moving, bending, narrowing or reversing it, or sending it again" {
  changes = each(
    `{"junctions":{"top":{"at":{"east":101,"north":200}}}}`,
    `{"lanes":{"well-lane":{"from":"well","to":"cross","kind":"lane","bends":[{"east":50,"north":90}]}}}`,
    `{"lanes":{"well-lane":{"from":"cross","to":"well","kind":"footpath"}}}`,
    `{"lanes":{"never-there":null},"landmarks":{"tank":null}}`,
    sample.map_json,
  )
  expect relinked_by([changes]).is_empty()
  expect sample.survey_with(changes).history.edition == sample.survey().history.edition
}

test "a part that's put back stays relinked, and nothing is kept of one that has gone" {
  removed = `{"lanes":{"hill-path":null},"junctions":{"hill":null}}`
  expect relinked_by([removed, sample.map_json]) == ["hill-path", "top", "hill"]
  expect sample.survey_with(removed).history.relinked.size
    == sample.survey().history.relinked.size - 2
}
