import random
import ./sample
import ./town { Town, Way }

// No map here is edited after she gives a turn, so any revision would do.
fn given(turns: List<Turn?>) -> List<GivenTurn?> {
  turns.map(turn => GivenTurn.of(turn, revision: 1))
}

// The stretches that fit, each with its side if only one does.
fn fitting(clue: Clue, missed: List<Slug> = [], changes: Str = `{}`) -> List<Text> {
  network = Network.of(sample.survey_with(changes))
  doors = network.doors(network.fit(clue, Set.of(missed)))
  var found = List<Text>()
  for at, stretch in network.stretches {
    sides = Side.all.filter(side => doors.has(Door { stretch: at, side }))
    label = "{stretch.lane} {stretch.from_metres}-{stretch.to_metres}"
    if sides is [side] {
      found.push("{label} {side}")
    } else if sides.size == 2 {
      found.push(label)
    }
  }

  found
}

test "each turning leads on to the next stretches, and a change of lane isn't one" {
  expect fitting(Clue { landmarks: ["mosque"], turnings: 0 }) == ["mosque-lane 50-100"]
  expect fitting(Clue { landmarks: ["mosque"], turnings: 1 }) == [
    "well-lane 0-100", "school-lane 0-100", "tank-lane 0-40", "tank-lane 40-70", "tank-lane 70-100",
    "hill-path 0-100",
  ]
  expect fitting(Clue { landmarks: ["mosque"], turnings: 2 }).is_empty()
  expect fitting(Clue { landmarks: ["mosque"] }).size == 7
}

test "a side is taken from the way home, whichever way the lane was drawn" {
  expect fitting(Clue { landmarks: ["blue", "green"], side: :right, turnings: 0 })
    == ["far-lane 50-100"]
  expect fitting(Clue { landmarks: ["blue", "green"], side: :left, turnings: 0, door: :left })
    == ["tank-lane 0-40 right", "tank-lane 40-70 right", "hill-path 0-100 left"]
}

test "a landmark on a main road can be passed either way" {
  expect fitting(Clue { landmarks: ["petrol"], side: :left, turnings: 0 }) == ["road-west 0-60"]
  expect fitting(Clue {
    landmarks: ["petrol"],
    side: :right,
    turnings: 2,
    turns: given([:left, :right]),
  }) == ["school-lane 0-100"]
}

test "a landmark that she doesn't pass rules out all that's beyond it" {
  expect fitting(Clue { landmarks: ["blue"], turnings: 0 }, missed: ["tank"]) == ["tank-lane 40-70"]
}

test "she may come home the long way round" {
  ring = `{"lanes":{"link":{"from":"school","to":"end","kind":"lane"}}}`
  clue = Clue { landmarks: ["mosque"], side: :right, turnings: 0 }
  expect fitting(clue).is_empty()
  expect fitting(clue, changes: ring) == ["mosque-lane 0-50"]
}

test "landmarks that face each other share a spot" {
  shop = `{"landmarks":{"shop":{"name":"Shop","lane":"mosque-lane","metres":50,"side":"right"}}}`
  expect fitting(Clue { landmarks: ["shop"], side: :right, turnings: 0 }, changes: shop)
    == ["mosque-lane 50-100"]
}

expect Network.of(Survey {}).stretches.is_empty()

fn parts_fitting(clue: Clue) -> List<Text> {
  parts = Network.of(sample.survey()).parts_on_ways(clue)
  parts
    .map(part => match part {
      :lane(id) | :junction(id) => "{id}"
    })
    .sorted()
}

test "the ways that fit leave out the junctions before and beyond them, and the other branches" {
  expect parts_fitting(Clue { landmarks: ["mosque"], turnings: 0 }) == ["mosque-lane"]
  expect parts_fitting(Clue { landmarks: ["tank"], turnings: 0 })
    == ["hill-path", "tank-lane", "top"]
  expect parts_fitting(Clue { landmarks: ["mosque"], turnings: 1, turns: given([:right]) })
    == ["cross", "mosque-lane", "school-lane"]

  // Straight on from the market, the road ends with no second turning.
  expect parts_fitting(Clue { landmarks: ["petrol"], turnings: 2, turns: given([none, :left]) })
    == ["cross", "market", "mosque-lane", "road-west", "well-lane"]
}

// Whether anyone could get to the start of this way without using its street.
fn is_way_in(streets: Town, way: Way) -> Bool {
  others = Town { ..streets, streets: streets.streets.filter(it => it.id != way.street.id) }
  way.street.kind is :main_road or others.distances(_ => 1).has(way.start())
}

// The parts of each way home that begins with this one and makes these turns, found one way at a
// time. `since_turning` has the ways just before it, in case they make a ring with no turning.
fn parts_from(
  streets: Town,
  ways_in: [Way],
  way: Way,
  turns: [Turn?],
  leeway: F64,
  since_turning: List<Way> = [],
) -> Set<Part> {
  var parts = Set<Part>()
  if not ways_in.has(way) or since_turning.count(it => it == way) > 1 { return parts }
  if turns.is_empty() { parts.add(:lane(way.street.id)) }

  onward = streets.ways_on(way)
  for next in onward {
    beyond = if onward.size == 1 {
      parts_from(streets, ways_in, next, turns, leeway, since_turning + [way])
    } else {
      turn = turns.first() else break
      if turn is some(said) and not town.words_for(way.angle_into(next), leeway).has(said.name) {
        continue
      }

      parts_from(streets, ways_in, next, turns[1..], leeway)
    }

    if beyond.is_empty() { continue }
    parts.add_all(beyond)
    parts.extend([:lane(way.street.id), :junction(way.end().id())])
  }

  parts
}

test "the parts on the ways that fit are those that following each way finds" (seed: u64) {
  var rng = random.new(seed)
  streets = town.random_town(edit rng)
  survey = streets.survey()
  network = Network.of(survey)
  ways_in = streets.corners.flat_map(it => streets.exits(it)).filter(it => is_way_in(streets, it))
  for _ in 0..5 {
    landmarks = rng.sample(survey.landmarks.keys(), min(survey.landmarks.size, 2))
    side = rng.choice([none, some(Side.left), some(Side.right)]) else none
    turns: List<Turn?> = List.filled_by(rng.below(4), _ => Turn.all.get(rng.below(4)))

    // A turn that's just on a limit may count either way.
    found = [-0.1, 0.1].map(leeway => {
      var parts = Set<Part>()
      for way in ways_in {
        is_passed = way.street.features.any(feature => {
          landmarks.has(feature.id)
            and (side is none
              or side == survey.landmarks.get(feature.id)?.side.facing(way.is_forward))
        })

        if is_passed {
          parts.add_all(parts_from(streets, ways_in, way, turns, leeway))
        }
      }

      parts
    })

    parts =
      network.parts_on_ways(Clue { landmarks, side, turnings: turns.size, turns: given(turns) })
    expect parts.has_all(found[0]) and found[1].has_all(parts)
  }
}
