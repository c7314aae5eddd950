import ./sample

// The sample begins with no history, so this has just what the edits record.
fn history_after(edits: [Str]) -> History {
  survey = sample.upgraded_with(edits)
  expect survey.flaw() is none
  survey.history
}

const widened = `{"lanes":{"hill-path":{"from":"top","to":"hill","kind":"lane"}}}`
const closed = `{"lanes":{"hill-path":null}}`

test "a lane is new if it's put back or extended, but not if it's shortened, moved or reversed" {
  to_gate = `{"lanes":{"hill-path":{"from":"top","to":"gate","kind":"footpath"}}}`
  reversed = `{"lanes":{"hill-path":{"from":"hill","to":"top","kind":"footpath"}}}`
  (first, second, is_new) = each(
    (closed, sample.map_json, true),
    (`{"junctions":{"gate":{"at":{"east":100,"north":301}}}}`, to_gate, true),
    (`{"junctions":{"gate":{"at":{"east":100,"north":300}}}}`, to_gate, false),
    (`{"junctions":{"gate":{"at":{"east":100,"north":250}}}}`, to_gate, false),
    (`{"junctions":{"hill":{"at":{"east":100,"north":900}}}}`, reversed, false),
    (widened, sample.map_json, false),
  )
  expect history_after([first, second]).is_new(:lane("hill-path"), since: 0) == is_new
}

test "a map's history keeps nothing of what hasn't changed, or of what has gone" {
  expect history_after([sample.map_json]) == History { revision: 1 }
  expect history_after([closed, sample.map_json, widened, closed]) == History { revision: 4 }

  removed = `{"landmarks":{"tank":null}}`
  expect history_after([removed, sample.map_json, removed]) == History { revision: 3 }
}

test "a move is kept only if it changes which turns fit a corner, and only while that's there" {
  expect history_after([sample.move("hill", 110, 300)]).timelines.is_empty()

  // It's now a right as well as straight on, and a left on the way back.
  forked = sample.move("hill", 150, 300)
  expect history_after([forked]).timelines.size == 2
  from_well = `{"lanes":{"hill-path":{"from":"well","to":"hill","kind":"footpath"}}}`
  expect history_after([forked, each(closed, from_well)]).timelines.is_empty()
}

test "a lane that's extended as it narrows has no past" {
  gate = `{"junctions":{"gate":{"at":{"east":100,"north":400}}}}`
  extended = `{"lanes":{"hill-path":{"from":"top","to":"gate","kind":"footpath"}}}`
  widened_again = extended.replace("footpath", "lane")
  survey = sample.upgraded_with([widened, gate, extended, widened_again])
  expect survey.was_footpath("hill-path", 2) is none and survey.was_footpath("hill-path", 3) == true
}
