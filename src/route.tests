import random
import ./sample
import ./town { Corner, Town }

fn planned(lane: Str, changes: Str = `{}`) -> Route {
  atlas = Atlas(sample.survey_with(changes))
  Planner(atlas.survey).route_to(atlas, Stretch { lane, from_metres: 0, to_metres: 60 })
}

fn Route.text(self) -> Text {
  legs = @legs.map(leg => "{leg.lane}{if leg.is_forward { "+" } else { "-" }}")
  "{legs.join(" ")}, riding {@ridden}"
}

test "a route starts along the main road, past a landmark if there is one" {
  expect planned("well-lane").text() == "road-west+ mosque-lane+ well-lane-, riding 3"
  expect planned("hill-path").text() == "road-west+ mosque-lane+ tank-lane- hill-path+, riding 3"
  expect planned("road-east").text() == "road-east+, riding 1"
}

test "a motorcycle stops at the first footpath, even if a lane follows it" {
  narrowed = `{"lanes":{"mosque-lane":{"from":"market","to":"cross","kind":"footpath"}}}`
  expect planned("school-lane", narrowed).text() == "road-west+ mosque-lane+ school-lane+, riding 1"
}

test "the check refuses each kind of unsound route" {
  (survey, good) = (sample.survey(), planned("hill-path"))
  expect good.is_sound(survey, "hill-path") and not good.is_sound(survey, "tank-lane")
  expect not Route { ..good, ridden: each(2, 4) }.is_sound(survey, "hill-path")
  expect not Route { legs: [], ridden: 0 }.is_sound(survey, "hill-path")

  var skips = copy good
  _ = skips.legs.remove(each(0, 1, 2))
  skips.ridden = 2
  expect not skips.is_sound(survey, "hill-path")
  expect not good.is_sound(sample.survey_with(`{"lanes":{"hill-path":null}}`), "hill-path")
}

// Whether a main road is within this many streets.
fn Town.is_within(self, corner: Corner, count: Int) -> Bool {
  @streets_at(corner).any(street => {
    other = if street.from == corner { street.to() } else { street.from }
    street.kind is :main_road or (count > 0 and @is_within(other, count - 1))
  })
}

test "no main road is nearer than the one that a route starts on" (seed: u64) {
  var rng = random.new(seed)
  streets = town.random_town(edit rng)
  atlas = Atlas(streets.survey())
  planner = Planner(atlas.survey)
  for street in streets.streets.filter(street => street.kind is not :main_road) {
    route = planner.route_to(atlas, Stretch { lane: street.id, from_metres: 30, to_metres: 70 })
    between = route.legs.size - 2
    expect between == 0
      or not [street.from, street.to()].any(end => streets.is_within(end, between - 1))
  }
}

test "a door in a lane's last metre is reached without going past it and turning back" {
  changes = `{"landmarks":{"gate":{"name":"Gate","lane":"well-lane","metres":1,"side":"left"}}}`
  atlas = Atlas(sample.survey_with(changes))
  stretch = Stretch { lane: "well-lane", from_metres: 0, to_metres: 1 }
  expect Planner(atlas.survey).route_to(atlas, stretch).text()
    == "road-west+ mosque-lane+ well-lane-, riding 3"
}
