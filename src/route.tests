import random
import ./geometry { Point }
import ./sample
import ./survey { Junction }
import ./town { Town, Way }
import ./trial { atlas_of }

fn planned(lane: Str, changes: Str = `{}`) -> Route {
  atlas = Atlas(sample.survey_with(changes))
  Planner(atlas.survey).route_to(atlas, Stretch { lane, from_metres: 0, to_metres: 60 })
}

fn Route.text(self) -> Text {
  legs = @legs.map(leg => "{leg.lane}{if leg.is_forward { "+" } else { "-" }}")
  "{legs.join(" ")}, riding {@ridden}"
}

test "a route starts along the main road, past a landmark if there is one" {
  expect planned("well-lane").text() == "road-west+ mosque-lane+ well-lane-, riding 3"
  expect planned("hill-path").text() == "road-west+ mosque-lane+ tank-lane- hill-path+, riding 3"
  expect planned("road-east").text() == "road-east+, riding 1"
}

test "a motorcycle stops at the first footpath, even if a lane follows it" {
  narrowed = `{"lanes":{"mosque-lane":{"from":"market","to":"cross","kind":"footpath"}}}`
  expect planned("school-lane", narrowed).text() == "road-west+ mosque-lane+ school-lane+, riding 1"
}

test "the check on routes refuses each kind of unsound one" {
  (survey, good) = (sample.survey(), planned("hill-path"))
  expect good.is_sound(survey, "hill-path") and not good.is_sound(survey, "tank-lane")
  expect not Route { ..good, ridden: each(2, 4) }.is_sound(survey, "hill-path")
  expect not Route { legs: [], ridden: 0 }.is_sound(survey, "hill-path")

  var skips = copy good
  _ = skips.legs.remove(each(0, 1, 2))
  skips.ridden = 2
  expect not skips.is_sound(survey, "hill-path")
  expect not good.is_sound(sample.survey_with(`{"lanes":{"hill-path":null}}`), "hill-path")
}

test "a door in a lane's last metre is reached without going past it and turning back" {
  changes = `{"landmarks":{"gate":{"name":"Gate","lane":"well-lane","metres":1,"side":"left"}}}`
  atlas = Atlas(sample.survey_with(changes))
  stretch = Stretch { lane: "well-lane", from_metres: 0, to_metres: 1 }
  expect Planner(atlas.survey).route_to(atlas, stretch).text()
    == "road-west+ mosque-lane+ well-lane-, riding 3"
}

test "of two walks to a junction that are equal in effort, the shorter is taken" {
  // From the school it's 200 m ridden and 100 m walked. From the well it's 100 m and 120 m.
  changes = """
    \{"junctions": \{
      "well": \{"at": \{"east": 80, "north": 200}},
      "gap": \{"at": \{"east": 200, "north": 200}},
      "yard": \{"at": \{"east": 200, "north": 300}}
    }, "lanes": \{
      "well-lane": \{"from": "well", "to": "stage", "kind": "lane"},
      "high-road": \{"from": "stage", "to": "bridge", "kind": "main_road", "name": "High Road"},
      "long": \{"from": "well", "to": "gap", "kind": "footpath"},
      "short": \{"from": "school", "to": "gap", "kind": "footpath"},
      "yard-lane": \{"from": "gap", "to": "yard", "kind": "lane"}
    }}
    """
  (north, walk) = each((299, "long+"), (300, "short+"))
  var survey = sample.survey_with(changes)
  survey.junctions["stage"] = Junction { at: Point { east: 80, north } }
  survey.junctions["bridge"] = Junction { at: Point { east: 0, north } }
  stretch = Stretch { lane: "yard-lane", from_metres: 0, to_metres: 100 }
  expect Planner(survey).route_to(Atlas(survey), stretch).text().contains(" {walk} yard-lane+")
}

// The effort of following these ways to the middle of a stretch on the last, and how much of that
// is on foot, both in half metres.
fn effort_of(ways: [Way], stretch: Stretch) -> (Int, Int) {
  var ridden = 0, walked = 0
  for at, way in ways {
    half_metres = if at < ways.size - 1 {
      2 * way.street.length()
    } else {
      way.along(stretch.from_metres) + way.along(stretch.to_metres)
    }

    if walked > 0 or way.street.kind is :footpath {
      walked += half_metres
    } else {
      ridden += half_metres
    }
  }

  (ridden + 5 * walked, walked)
}

// Tries every way on from these, and keeps the least effort to each stretch. It gives up on a way
// only if an earlier one came along the same street, by the same means, with no more effort.
fn explore(
  streets: Town,
  ways: List<Way>,
  stretches: [Stretch],
  edit tried: Map<(Text, Bool, Bool), (Int, Int)>,
  edit least: Map<Stretch, (Int, Int)>,
) {
  last = ways[ways.size - 1]
  whole = Stretch { lane: last.street.id, from_metres: 0, to_metres: last.street.length() }
  so_far = effort_of(ways, whole)
  key = (copy last.street.id, last.is_forward, so_far.1 > 0)
  if tried.get(key) is some(known) and known <= so_far { return }
  tried[key] = so_far

  for stretch in stretches.filter(it => it.lane == last.street.id) {
    effort = effort_of(ways, stretch)
    if least.get(stretch) is not some(known) or effort < known { least[stretch] = effort }
  }

  for next in streets.ways_on(last) {
    explore(streets, ways + [next], stretches, edit tried, edit least)
  }
}

test "no way from a main road is less effort than the route, or as little with less walking" (
  seed: u64,
) {
  var rng = random.new(seed)
  streets = town.random_town(edit rng)
  atlas = atlas_of(streets)
  var tried = Map<(Text, Bool, Bool), (Int, Int)>(), least = Map<Stretch, (Int, Int)>()
  for corner in streets.corners {
    exits = streets.exits(corner)
    if not exits.any(way => way.street.kind is :main_road) { continue }
    for way in exits {
      explore(streets, [way], atlas.network.stretches, edit tried, edit least)
    }
  }

  planner = Planner(atlas.survey)
  for stretch in atlas.network.stretches {
    ways = planner.route_to(atlas, stretch).legs.map(leg => Way {
      street: streets.street(leg.lane) else panic("there's no such street"),
      is_forward: leg.is_forward,
    })

    if ways[ways.size - 1].street.kind is :main_road {
      expect ways.size == 1
    } else {
      expect least.get(stretch) == effort_of(ways[1..], stretch)
    }
  }
}
