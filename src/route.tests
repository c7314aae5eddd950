import random
import ./sample
import ./town { Way }

fn planned(lane: Str, changes: Str = `{}`) -> Route {
  atlas = Atlas(sample.survey_with(changes))
  Planner(atlas.survey).route_to(atlas, Stretch { lane, from_metres: 0, to_metres: 60 })
}

fn Route.text(self) -> Text {
  legs = @legs.map(leg => "{leg.lane}{if leg.is_forward { "+" } else { "-" }}")
  "{legs.join(" ")}, riding {@ridden}"
}

test "a route starts along the main road, past a landmark if there is one" {
  expect planned("well-lane").text() == "road-west+ mosque-lane+ well-lane-, riding 3"
  expect planned("hill-path").text() == "road-west+ mosque-lane+ tank-lane- hill-path+, riding 3"
  expect planned("road-east").text() == "road-east+, riding 1"
}

test "a motorcycle stops at the first footpath, even if a lane follows it" {
  narrowed = `{"lanes":{"mosque-lane":{"from":"market","to":"cross","kind":"footpath"}}}`
  expect planned("school-lane", narrowed).text() == "road-west+ mosque-lane+ school-lane+, riding 1"
}

test "the check refuses each kind of unsound route" {
  (survey, good) = (sample.survey(), planned("hill-path"))
  expect good.is_sound(survey, "hill-path") and not good.is_sound(survey, "tank-lane")
  expect not Route { ..good, ridden: each(2, 4) }.is_sound(survey, "hill-path")
  expect not Route { legs: [], ridden: 0 }.is_sound(survey, "hill-path")

  var skips = copy good
  _ = skips.legs.remove(each(0, 1, 2))
  skips.ridden = 2
  expect not skips.is_sound(survey, "hill-path")
  expect not good.is_sound(sample.survey_with(`{"lanes":{"hill-path":null}}`), "hill-path")
}

test "a door in a lane's last metre is reached without going past it and turning back" {
  changes = `{"landmarks":{"gate":{"name":"Gate","lane":"well-lane","metres":1,"side":"left"}}}`
  atlas = Atlas(sample.survey_with(changes))
  stretch = Stretch { lane: "well-lane", from_metres: 0, to_metres: 1 }
  expect Planner(atlas.survey).route_to(atlas, stretch).text()
    == "road-west+ mosque-lane+ well-lane-, riding 3"
}

// Twice the distance from the start of a way to the middle of a stretch on it.
fn half_metres_along(way: Way, stretch: Stretch) -> Int {
  way.along(stretch.from_metres) + way.along(stretch.to_metres)
}

test "no way from a main road is shorter than the route" (seed: u64) {
  var rng = random.new(seed)
  streets = town.random_town(edit rng)
  atlas = Atlas(streets.survey(), streets.couriers_misled())
  (planner, distances) = (Planner(atlas.survey), streets.distances(street => street.length()))
  for stretch in atlas.network.stretches {
    ways = planner.route_to(atlas, stretch).legs.map(leg => Way {
      street: streets.street(leg.lane) else panic("there's no such street"),
      is_forward: leg.is_forward,
    })

    last = ways[ways.size - 1]
    if last.street.kind is :main_road {
      expect ways.size == 1
      continue
    }

    shortest = [true, false].map(is_forward => {
      way = Way { street: last.street, is_forward }
      2 * (distances.get(way.start()) else panic("it's connected"))
        + half_metres_along(way, stretch)
    })

    between = ways[1..ways.size - 1].sum(way => way.street.length())
    expect shortest.min() == 2 * between + half_metres_along(last, stretch)
  }
}
