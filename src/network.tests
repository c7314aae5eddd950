import ./sample

// The stretches that fit, each with its side if only one does.
fn fitting(clue: Clue, missed: List<Slug> = [], changes: Str = `{}`) -> List<Text> {
  network = Network.of(sample.survey_with(changes))
  doors = network.fit(clue, Set.of(missed)).doors
  var found = List<Text>()
  for at, stretch in network.stretches {
    sides = Side.all.filter(side => doors.has(Door { stretch: at, side }))
    label = "{stretch.lane} {stretch.from_metres}-{stretch.to_metres}"
    if sides is [side] {
      found.push("{label} {side}")
    } else if sides.size == 2 {
      found.push(label)
    }
  }

  found
}

test "each turning leads on to the next stretches, and a change of lane isn't one" {
  expect fitting(Clue { landmarks: ["mosque"], turnings: 0 }) == ["mosque-lane 50-100"]
  expect fitting(Clue { landmarks: ["mosque"], turnings: 1 }) == [
    "well-lane 0-100", "school-lane 0-100", "tank-lane 0-40", "tank-lane 40-70", "tank-lane 70-100",
    "hill-path 0-100",
  ]
  expect fitting(Clue { landmarks: ["mosque"], turnings: 2 }).is_empty()
  expect fitting(Clue { landmarks: ["mosque"] }).size == 7
}

test "a side is taken from the way home, whichever way the lane was drawn" {
  expect fitting(Clue { landmarks: ["blue", "green"], side: :right, turnings: 0 })
    == ["far-lane 50-100"]
  expect fitting(Clue { landmarks: ["blue", "green"], side: :left, turnings: 0, door: :left })
    == ["tank-lane 0-40 right", "tank-lane 40-70 right", "hill-path 0-100 left"]
}

test "a landmark on a main road can be passed either way" {
  expect fitting(Clue { landmarks: ["petrol"], side: :left, turnings: 0 }) == ["road-west 0-60"]
  expect fitting(Clue { landmarks: ["petrol"], side: :right, turnings: 2, turns: [:left, :right] })
    == ["school-lane 0-100"]
}

test "a landmark that she doesn't pass rules out all that's beyond it" {
  expect fitting(Clue { landmarks: ["blue"], turnings: 0 }, missed: ["tank"]) == ["tank-lane 40-70"]
}

test "she may come home the long way round" {
  ring = `{"lanes":{"link":{"from":"school","to":"end","kind":"lane"}}}`
  clue = Clue { landmarks: ["mosque"], side: :right, turnings: 0 }
  expect fitting(clue).is_empty()
  expect fitting(clue, changes: ring) == ["mosque-lane 0-50"]
}

test "landmarks that face each other share a spot" {
  shop = `{"landmarks":{"shop":{"name":"Shop","lane":"mosque-lane","metres":50,"side":"right"}}}`
  expect fitting(Clue { landmarks: ["shop"], side: :right, turnings: 0 }, changes: shop)
    == ["mosque-lane 50-100"]
}

expect Network.of(Survey {}).stretches.is_empty()
