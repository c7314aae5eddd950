// A small area that many tests use. North is up, and each landmark is drawn on its side of the
// lane.
//
//                            hill (100, 300)
//                              :  a footpath
//                              :
//                            top (100, 200)
//                              |
//                              | water tank
//                   blue kiosk |
//   well (0, 100) --------- cross (100, 100) --------- school (200, 100)       end (400, 100)
//                              |                                                 |
//                       mosque |                                                 | green kiosk
//                              |                                                 |
//   west (0, 0) =========== market (100, 0) ================================= east (400, 0)
//                 petrol                         Ngong Road
import json
import ./atlas { Atlas }
import ./geometry { Side, Turn }
import ./interview { Question, Subject }
import ./names { Name, Slug }
import ./story { Answer, Story }
import ./survey { Changes, Survey }

pub const map_json = """
  \{"junctions": \{
    "west": \{"at": \{"east": 0, "north": 0}},
    "market": \{"at": \{"east": 100, "north": 0}, "name": "Toi Market"},
    "east": \{"at": \{"east": 400, "north": 0}},
    "cross": \{"at": \{"east": 100, "north": 100}},
    "well": \{"at": \{"east": 0, "north": 100}},
    "school": \{"at": \{"east": 200, "north": 100}},
    "top": \{"at": \{"east": 100, "north": 200}},
    "hill": \{"at": \{"east": 100, "north": 300}},
    "end": \{"at": \{"east": 400, "north": 100}}
  }, "lanes": \{
    "road-west": \{"from": "west", "to": "market", "kind": "main_road", "name": "Ngong Road"},
    "road-east": \{"from": "market", "to": "east", "kind": "main_road", "name": "Ngong Road"},
    "mosque-lane": \{"from": "market", "to": "cross", "kind": "lane"},
    "well-lane": \{"from": "well", "to": "cross", "kind": "lane"},
    "school-lane": \{"from": "cross", "to": "school", "kind": "lane"},
    "tank-lane": \{"from": "top", "to": "cross", "kind": "lane"},
    "hill-path": \{"from": "top", "to": "hill", "kind": "footpath"},
    "far-lane": \{"from": "east", "to": "end", "kind": "lane"}
  }, "landmarks": \{
    "petrol": \{"name": "Petrol Station", "lane": "road-west", "metres": 60, "side": "right"},
    "mosque": \{"name": "Makina Mosque", "nicknames": ["Msikiti"], "lane": "mosque-lane",
      "metres": 50, "side": "left"},
    "blue": \{"name": "Blue Kiosk", "nicknames": ["Mama Njeri's"], "lane": "tank-lane",
      "metres": 70, "side": "right"},
    "tank": \{"name": "Water Tank", "lane": "tank-lane", "metres": 40, "side": "left"},
    "green": \{"name": "Green Kiosk", "lane": "far-lane", "metres": 50, "side": "right"}
  }}
  """

// The sample, after changes that are written as a mapper would send them.
pub fn survey_with(changes: Str) -> Survey { drawn([map_json, changes]) }

// A new area's map, after these edits.
pub fn drawn(edits: [Str]) -> Survey { edited(Survey {}, edits) }

pub fn edited(take map: Survey, edits: [Str]) -> Survey {
  for text in edits {
    _ = map.apply(json.try_decode<Changes>(text) else panic("the test's JSON is wrong"))
  }

  map
}

// A map as the first release stored it, after these edits by today's.
pub fn upgraded_with(edits: [Str], map: Survey = survey()) -> Survey {
  Survey { junctions, lanes, landmarks, .. } = map
  edited(Survey { junctions, lanes, landmarks }, edits)
}

pub fn survey() -> Survey { drawn([map_json]) }

pub fn point(east: Int, north: Int) -> Text { "\{\"east\":{east},\"north\":{north}}" }

// The edit that puts a junction here.
pub fn move(junction: Str, east: Int, north: Int) -> Text {
  "\{\"junctions\":\{\"{junction}\":\{\"at\":{point(east, north)}}}}"
}

// Something that a customer says, where none is "unsure". A side, a count and a turn are about the
// landmark that she named last.
pub type Said =
  | passes(Name)
  | side(Side?)
  | count(Int?)
  | turn(Turn?)
  | misses(Slug)
  | unsure_of(Slug)
  | footpath(Bool?)
  | door(Side?)

// What the service keeps of these on this map, if it has asked for each.
pub fn answers(all_said: [Said], map: Survey = survey()) -> List<Answer> {
  atlas = Atlas(map)
  var kept = List<Answer>()
  for said in all_said {
    kept.push(said.question(kept).hear(atlas, said.words(), :home))
  }

  kept
}

fn Said.question(self, earlier: [Answer]) -> Question {
  match self {
    :passes(_) => :another_landmark
    :side(_) => :side(latest(earlier).sighting.name)
    :count(_) => :turnings(latest(earlier))
    :turn(_) => :turn(latest(earlier), latest(earlier).sighting.turns.size + 1)
    :misses(id) | :unsure_of(id) => :passes(id)
    :footpath(_) => :footpath
    :door(_) => :door
  }
}

fn latest(earlier: [Answer]) -> Subject {
  Subject { sighting: Story.of(earlier).sightings.last() else panic("she has named no landmark") }
}

fn Said.words(self) -> Text {
  match self {
    :passes(name) => name
    :side(some(side)) | :door(some(side)) => side.name
    :count(some(count)) => "{count}"
    :turn(some(turn)) => turn.name
    :footpath(some(true)) => "yes"
    :footpath(some(false)) | :misses(_) => "no"
    :side(none) | :door(none) | :count(none) | :turn(none) | :footpath(none) | :unsure_of(_) =>
      "unsure"
  }
}

// Another area, with one dead-end lane. Only their nicknames tell its two water points apart.
pub const water_points_json = """
  \{"junctions": \{
    "west": \{"at": \{"east": 0, "north": 0}},
    "mouth": \{"at": \{"east": 100, "north": 0}},
    "end": \{"at": \{"east": 100, "north": 100}}
  }, "lanes": \{
    "road": \{"from": "west", "to": "mouth", "kind": "main_road", "name": "Ngong Road"},
    "lane": \{"from": "mouth", "to": "end", "kind": "lane"}
  }, "landmarks": \{
    "mosque": \{"name": "Makina Mosque", "lane": "lane", "metres": 20, "side": "right"},
    "otieno": \{"name": "Water Point", "nicknames": ["Kwa Otieno"], "lane": "lane",
      "metres": 50, "side": "left"},
    "njeri": \{"name": "Water Point", "nicknames": ["Kwa Njeri"], "lane": "lane",
      "metres": 80, "side": "left"}
  }}
  """

pub fn water_points(changes: Str = `{}`) -> Survey { drawn([water_points_json, changes]) }

// A salon's lane, which a footpath leads to from the main road. With `ride_round_json`, so do two
// lanes that leave the road `further` metres on.
pub fn salon_json(further: Int) -> Text {
  """
    \{"junctions": \{
      "w": \{"at": \{"east": 0, "north": 0}},
      "p": \{"at": \{"east": 100, "north": 0}},
      "q": \{"at": \{"east": {100 + further}, "north": 0}},
      "e": \{"at": \{"east": {200 + further}, "north": 0}},
      "x": \{"at": \{"east": 100, "north": 100}},
      "y": \{"at": \{"east": {100 + further}, "north": 100}},
      "end": \{"at": \{"east": 100, "north": 160}}
    }, "lanes": \{
      "w-p": \{"from": "w", "to": "p", "kind": "main_road", "name": "Ngong Road"},
      "p-q": \{"from": "p", "to": "q", "kind": "main_road", "name": "Ngong Road"},
      "q-e": \{"from": "q", "to": "e", "kind": "main_road", "name": "Ngong Road"},
      "path": \{"from": "p", "to": "x", "kind": "footpath"},
      "home": \{"from": "x", "to": "end", "kind": "lane"}
    }, "landmarks": \{
      "salon": \{"name": "Salon", "lane": "home", "metres": 20, "side": "left"}
    }}
    """
}

pub const ride_round_json = """
  \{"lanes": \{
    "q-y": \{"from": "q", "to": "y", "kind": "lane"},
    "y-x": \{"from": "y", "to": "x", "kind": "lane"}
  }}
  """

// One lane, which goes north past the mosque from the market to `top`.
pub const mosque_lane_json = """
  \{"junctions": \{
    "w": \{"at": \{"east": 0, "north": 0}},
    "market": \{"at": \{"east": 100, "north": 0}},
    "e": \{"at": \{"east": 200, "north": 0}},
    "top": \{"at": \{"east": 100, "north": 200}}
  }, "lanes": \{
    "road-west": \{"from": "w", "to": "market", "kind": "main_road", "name": "Ngong Road"},
    "road-east": \{"from": "market", "to": "e", "kind": "main_road", "name": "Ngong Road"},
    "a": \{"from": "market", "to": "top", "kind": "lane"}
  }, "landmarks": \{
    "mosque": \{"name": "Makina Mosque", "lane": "a", "metres": 50, "side": "left"}
  }}
  """

// Adds a lane to the left and one to the right at its top.
pub const fork_json = """
  \{"junctions": \{
    "b-end": \{"at": \{"east": 40, "north": 200}},
    "c-end": \{"at": \{"east": 160, "north": 200}}
  }, "lanes": \{
    "b": \{"from": "top", "to": "b-end", "kind": "lane"},
    "c": \{"from": "top", "to": "c-end", "kind": "lane"}
  }}
  """

// Or adds a lane to the well on the left, and a footpath to the school on the right.
pub const school_path_json = """
  \{"junctions": \{
    "well": \{"at": \{"east": 40, "north": 200}},
    "school": \{"at": \{"east": 160, "north": 200}}
  }, "lanes": \{
    "b": \{"from": "top", "to": "well", "kind": "lane"},
    "c": \{"from": "top", "to": "school", "kind": "footpath"}
  }}
  """

// Adds an M-Pesa near the top of the mosque's lane.
pub const mpesa_json = """
  \{"landmarks": \{
    "m1": \{"name": "M-Pesa", "nicknames": ["Kwa Otieno"], "lane": "a", "metres": 180, "side": "left"}
  }}
  """

// Splits the mosque's lane halfway, for a side lane to the right.
pub const split_json = """
  \{"junctions": \{
    "mid": \{"at": \{"east": 100, "north": 100}},
    "s-end": \{"at": \{"east": 160, "north": 100}}
  }, "lanes": \{
    "a": \{"from": "market", "to": "mid", "kind": "lane"},
    "a2": \{"from": "mid", "to": "top", "kind": "lane"},
    "s": \{"from": "mid", "to": "s-end", "kind": "lane"}
  }}
  """

// Junctions 100 m apart, whose bottom row is the main road. Each lane runs east or north from one,
// as "north-10-1" does from (1000, 100), and has a shop such as "Shop 10north1" halfway along.
pub fn grid_json(size: Int) -> Text {
  var junctions = List<Text>(), lanes = List<Text>(), shops = List<Text>()
  for y in 0..size {
    for x in 0..size {
      junctions.push("\"{x}-{y}\":\{\"at\":{point(100 * x, 100 * y)}}")
      for (way, to_x, to_y) in [("east", x + 1, y), ("north", x, y + 1)] {
        if to_x == size or to_y == size { continue }
        (id, ends) = ("{way}-{x}-{y}", "\"from\":\"{x}-{y}\",\"to\":\"{to_x}-{to_y}\"")
        kind = if to_y == 0 { `"kind":"main_road","name":"Ngong Road"` } else { `"kind":"lane"` }
        lanes.push("\"{id}\":\{{ends},{kind}}")
        shop = json.object().put("name", "Shop {x}{way}{y}").put("lane", id).put("metres", 50)
        shops.push("\"{id}\":{shop.put("side", "left").finish()}")
      }
    }
  }

  parts = [("junctions", junctions), ("lanes", lanes), ("landmarks", shops)]
  "\{{parts.map(((name, items)) => "\"{name}\":\{{items.join(",")}}").join(",")}}"
}
