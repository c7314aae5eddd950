import ./atlas { Atlas }
import ./interview { Question }
import ./sample

test "a question keeps its id through the revisions upgrade, until its landmark is replaced" {
  (edits, suffix) = each((0, ""), (2, ".2"))
  survey = sample.upgraded_with([`{"landmarks":{"tank":null}}`, sample.map_json][..edits])
  expect Question.passes("tank").id(Atlas(survey), 3) == "4-passes-tank.b1d90c50{suffix}"
}
