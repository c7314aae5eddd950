import random
import ./route { Planner }
import ./sample
import ./town

fn directions_to(stretch: Stretch, side: Side?, changes: Str = `{}`) -> Directions {
  atlas = Atlas(sample.survey_with(changes))
  describe(atlas, Planner(atlas.survey).route_to(atlas, stretch), stretch, side)
}

fn Directions.texts(self) -> List<Text> { @steps.map(step => copy step.text) }

test "sides are the courier's, on a lane that was drawn the other way" {
  directions = directions_to(Stretch { lane: "tank-lane", from_metres: 40, to_metres: 70 }, :right)
  expect directions.texts() == [
    "Start on Ngong Road with Petrol Station on your right, and go 40 m east.",
    "Turn left at Toi Market into an unnamed lane. Go 100 m, passing Makina Mosque on your left after 50 m.",
    "Go straight on into an unnamed lane. Go 30 m, to Blue Kiosk on your left. The door is on your left within the next 30 m, before Water Tank on your right.",
  ]
  expect directions.steps[2].landmarks == ["blue", "tank"] and directions.motorcycle_stop is none
  expect directions.motorcycle == "A motorcycle can go all the way to the door."
}

test "directions say where a motorcycle must stop" {
  directions = directions_to(Stretch { lane: "hill-path", from_metres: 0, to_metres: 100 }, none)
  expect directions.motorcycle_stop == MotorcycleStop { junction: "top", metres_on_foot: 100 }
  expect directions.motorcycle
    == "A motorcycle must stop after step 3. The door is up to 100 m further, on foot."
  expect directions.steps[3].text
    == "Stop the motorcycle here, and go on by foot. Go straight on into a footpath. The door is on one side or the other within the next 100 m."
}

test "a door on a main road takes one step" {
  expect directions_to(Stretch { lane: "road-west", from_metres: 60, to_metres: 100 }, :left)
      .texts()
    == [
      "Start on Ngong Road at Toi Market, heading west. The door is on your right within the next 40 m, before Petrol Station on your left.",
    ]
}

test "two lanes on the same side are told apart" {
  fork = `{"junctions":{"x":{"at":{"east":200,"north":160}}},"lanes":{"x":{"from":"cross","to":"x","kind":"lane"}}}`
  directions =
    directions_to(Stretch { lane: "school-lane", from_metres: 0, to_metres: 100 }, none, fork)
  expect directions.steps[2].text.starts_with(
    "Turn right into an unnamed lane. Of the 4 ways on, it's number 4 from your left."
  )
}

// This courier follows the steps through the town itself, and never looks at the survey.
test "a courier who follows the directions finds the door, and never rides on a footpath" (
  seed: u64,
) {
  var rng = random.new(seed)
  streets = town.random_town(edit rng)
  journey = streets.random_journey(edit rng)
  atlas = Atlas(streets.survey())
  stretch = atlas.network.stretches.first_where(stretch => {
    stretch.lane == journey.street.id and stretch.from_metres < journey.metres < stretch.to_metres
  }) else panic("every door is on a stretch")

  side = Side.from_name(town.side_of(journey.door_to, journey.street.direction))
  directions = describe(atlas, Planner(atlas.survey).route_to(atlas, stretch), stretch, side)

  first = directions.steps[0]
  var street = copy streets.streets.first_where(it => it.id == first.lane) else panic("it's there")
  expect street.kind is :main_road
  var corner = if street.from.id() == first.from { street.from } else { street.to() }
  var facing = street.direction_from(corner), is_riding = true
  for at, step in directions.steps {
    if at > 0 {
      corner = if street.from == corner { street.to() } else { street.from }
      came = copy street.id
      street = copy streets.streets_at(corner).first_where(next => {
        next.id != came and town.side_of(next.direction_from(corner), facing) == step.turn?.name
      }) else panic("there's no such turn")

      facing = street.direction_from(corner)
    }

    if step.text.starts_with("Stop the motorcycle") {
      expect is_riding
        and street.kind is :footpath
        and directions.motorcycle_stop?.junction == corner.id()
      is_riding = false
    }

    expect (step.by is :motorcycle) == is_riding and not (is_riding and street.kind is :footpath)
    for id in step.landmarks {
      expect street.sights.any(sight => {
        sight.name == atlas.landmark(id).name
          and step.text.contains("{sight.name} on your {town.side_of(sight.stands_to, facing)}")
      })
    }
  }

  gone = directions.steps[directions.steps.size - 1].metres
  door = if street.from == corner { journey.metres } else { 100 - journey.metres }
  expect street == journey.street and gone < door < gone + directions.door_within_metres
  expect directions.door_side?.name == town.side_of(journey.door_to, facing)
  expect (directions.motorcycle_stop is none) == is_riding
}
