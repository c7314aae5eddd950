import json
import random
import ./courier
import ./route { Planner }
import ./sample
import ./town
import ./trial { atlas_of }

fn directions_to(stretch: Stretch, side: Side?, changes: Str = `{}`) -> Directions {
  atlas = Atlas(sample.survey_with(changes))
  describe(atlas, Planner(atlas.survey).route_to(atlas, stretch), stretch, side)
}

fn Directions.texts(self) -> List<Text> { @steps.map(step => copy step.text) }

test "directions give the courier's left and right, on a lane that was drawn the other way" {
  directions = directions_to(Stretch { lane: "tank-lane", from_metres: 40, to_metres: 70 }, :right)
  expect directions.texts() == [
    "Start on Ngong Road with Petrol Station on your right, and go 40 m east.",
    "Turn left at Toi Market into an unnamed lane. Go 100 m, passing Makina Mosque on your left after 50 m.",
    "Go straight on into an unnamed lane. Go 30 m, to Blue Kiosk on your left. The door is on your left within the next 30 m, before Water Tank on your right.",
  ]
  expect directions.steps[2].landmarks == ["blue", "tank"] and directions.motorcycle_stop is none
  expect directions.motorcycle == "A motorcycle can go all the way to the door."
}

test "directions say where a motorcycle must stop" {
  directions = directions_to(Stretch { lane: "hill-path", from_metres: 0, to_metres: 100 }, none)
  expect directions.motorcycle_stop == MotorcycleStop { junction: "top", metres_on_foot: 100 }
  expect directions.motorcycle
    == "A motorcycle must stop after step 3. The door is up to 100 m further, on foot."
  expect directions.steps[3].text
    == "Stop the motorcycle here, and go on by foot. Go straight on into a footpath. The door is on one side or the other within the next 100 m."
}

test "a door on a main road takes one step" {
  expect directions_to(Stretch { lane: "road-west", from_metres: 60, to_metres: 100 }, :left)
      .texts()
    == [
      "Start on Ngong Road at Toi Market, heading west. The door is on your right within the next 40 m, before Petrol Station on your left.",
    ]
}

test "two lanes on the same side are told apart" {
  fork = `{"junctions":{"x":{"at":{"east":200,"north":160}}},"lanes":{"x":{"from":"cross","to":"x","kind":"lane"}}}`
  directions =
    directions_to(Stretch { lane: "school-lane", from_metres: 0, to_metres: 100 }, none, fork)
  expect directions.steps[2].text.starts_with(
    "Turn right into an unnamed lane. Of the 4 ways on, it's number 4 from your left."
  )
}

test "directions don't start at a landmark that has a namesake on the same road" {
  twin = `{"landmarks":{"twin":{"name":"Petrol Station","lane":"road-east","metres":260,"side":"right"}}}`
  (first, second) = (
    directions_to(Stretch { lane: "mosque-lane", from_metres: 0, to_metres: 50 }, none, twin),
    directions_to(Stretch { lane: "far-lane", from_metres: 0, to_metres: 50 }, none, twin),
  )
  expect first.steps[0].text != second.steps[0].text
  expect second.steps[0].text
    == "Start on Ngong Road at Toi Market, heading east. Go 300 m, passing Petrol Station on your right after 260 m."
}

test "a junction that has a namesake on the same road is also given its id" {
  twin = `{"junctions":{"west":{"at":{"east":0,"north":0},"name":"Toi Market"}}}`
  directions =
    directions_to(Stretch { lane: "far-lane", from_metres: 0, to_metres: 50 }, none, twin)
  expect directions.steps[0].text
    == "Start on Ngong Road at Toi Market (the market junction), heading east. Go 300 m."
}

// A courier goes up the tank's lane against the way that it's measured, and the tank is at 40 m.
test "the last step leaves out its landmark just if a namesake comes first on the lane" {
  (name, lane, metres, is_named) = each(
    ("Old Water Tank", "tank-lane", 41, false),
    ("water-tank", "tank-lane", 99, false),
    ("Water Tank", "tank-lane", 40, true),
    ("Water Tank", "tank-lane", 39, true),
    ("Water Tank", "mosque-lane", 41, true),
    ("Tank", "tank-lane", 41, true),
  )
  other = json.object().put("name", name).put("lane", lane).put("metres", metres)
  changes = `{"landmarks":{"other":` + other.put("side", each("left", "right")).finish() + "}}"
  directions =
    directions_to(Stretch { lane: "tank-lane", from_metres: 40, to_metres: 50 }, none, changes)
  ending: Text = if is_named { "10 m, before Water Tank on your right." } else { "10 m." }
  expect directions.steps[2].text.ends_with(ending)
}

test "the last step leaves out a landmark after a namesake, even if their name can't be looked up" {
  twins = `{"landmarks":{"tank":{"name":"Thế","lane":"tank-lane","metres":40,"side":"left"},"other":{"name":"Thế","lane":"tank-lane","metres":50,"side":"left"}}}`
  directions =
    directions_to(Stretch { lane: "tank-lane", from_metres: 40, to_metres: 50 }, none, twins)
  expect directions.steps[2].text.ends_with("within the next 10 m.")
}

test "a courier who follows the directions finds the door, and never rides on a footpath" (
  seed: u64,
) {
  var rng = random.new(seed)
  streets = town.random_town(edit rng)
  atlas = atlas_of(streets)
  planner = Planner(atlas.survey)
  for _ in 0..10 {
    journey = streets.random_journey(edit rng)
    stretch = atlas.network.stretches.first_where(stretch => journey.ends_in(stretch))
      else panic("every door is on a stretch")

    side = if rng.below(4) == 0 { none } else { Side.from_name(journey.drawn_side()) }
    directions = describe(atlas, planner.route_to(atlas, stretch), stretch, side)
    expect (directions.door_side is none) == (side is none)
    courier.deliver(streets, directions, journey.home)
  }
}
