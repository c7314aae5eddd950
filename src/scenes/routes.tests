// The route to a door, and the words for it.
import server/scenarios { Reply }
import ../main { with_server }
import ../sample
import ./cast { Cast, school_path_cast }
import ./replies { door_side, finds_of, places_of, stop_of }
import ./requests {
  accept, correct, found, map_area, new_address, put_landmark, redraw, save_after, sign_up,
}

with scenarios

const past_the_salon = ["salon", "left", "0", "right"]

// Where the route leaves the main road, and where the motorcycle stops.
fn route_of(sheet: Reply) -> Text {
  leaves_at = sheet.text_at("places.0.directions.steps.1.from")
  "{leaves_at} {sheet.json_at("places.0.directions.motorcycle_stop")}"
}

const walk_from_p = `p {"junction":"p","metres_on_foot":160}`

const lane_to_school = `{"lanes":{"d":{"from":"e","to":"school","kind":"lane"}}}`
const stop_at_school = `{"junction":"school","metres_on_foot":10}`

// The path of the last step in a sheet's first place.
fn last_step(sheet: Reply) -> Text {
  "places.0.directions.steps.{sheet.int_at("places.0.directions.steps.size") - 1}"
}

fn last_words(sheet: Reply) -> Text { sheet.text_at("{last_step(sheet)}.text") }

test "a courier rides round, unless walking is less effort" {
  with_server(() => {
    further = each(20, 560, 561)
    (mapper, ann) = (map_area("kibera", sample.salon_json(further), lanes: 5), sign_up("ann"))
    expect mapper.patch("/areas/kibera/map", sample.ride_round_json).status() == 200
    home = new_address(ann)
    expect places_of(save_after(ann, home, past_the_salon)) == "certain: home 20-60"
    expect route_of(ann.get("{home}/directions"))
      == if further <= 560 { "q null" } else { walk_from_p }
  })
}

test "a saved walk is kept when a way to ride is mapped, until she saves again" {
  with_server(() => {
    (mapper, ann) = (map_area("kibera", sample.salon_json(20), lanes: 5), sign_up("ann"))
    home = new_address(ann)
    expect places_of(save_after(ann, home, past_the_salon)) == "certain: home 20-60"
    path = "{home}/directions"
    expect route_of(ann.get(path)) == walk_from_p
    expect mapper.patch("/areas/kibera/map", sample.ride_round_json).status() == 200
    expect route_of(ann.get(path)) == walk_from_p
    expect route_of(ann.put(path, "")) == "q null"
  })
}

test "the route to a find may enter its lane by the other end, with the door on the other side" {
  with_server(() => {
    Cast { mapper, ann, bob, home, .. } = school_path_cast()
    redraw(mapper, lane_to_school)
    sheet = accept(ann, home, found(bob, home, "c top 55 left"))
    expect places_of(sheet) == "certain: c 50-60"
    expect stop_of(sheet) == stop_at_school and door_side(sheet) == "right"
  })
}

test "a confirmed route is kept until she saves again, which leaves her waiting finds alone" {
  with_server(() => {
    Cast { mapper, ann, bob, home, .. } = school_path_cast()
    path = "{home}/directions"
    by_top = stop_of(accept(ann, home, found(bob, home, "c top 55 left")))
    _ = found(bob, home, "b top 30 left")
    redraw(mapper, lane_to_school)
    expect stop_of(bob.get(path)) == by_top and by_top == `{"junction":"top","metres_on_foot":60}`
    expect stop_of(ann.put(path, "")) == stop_at_school and stop_of(bob.get(path)) == stop_at_school
    expect finds_of(ann.get(home)) == ["b 25-35"]

    redraw(mapper, `{"lanes":{"d":null}}`)
    expect stop_of(bob.get(path)) == by_top and door_side(bob.get(path)) == "left"
  })
}

test "a door is said to be before a kiosk only if that's the first on its lane" {
  with_server(() => {
    Cast { mapper, ann, bob, home, .. } = school_path_cast()
    for metres in [27, 55] { put_landmark(mapper, "k{metres}", "Kiosk", "b", metres) }

    past_one = accept(ann, home, found(bob, home, "b top 30 left"))
    expect last_words(past_one).ends_with("The door is on your left within the next 10 m.")
    expect past_one.json_at("{last_step(past_one)}.landmarks") == "[]"
    expect last_words(accept(ann, home, found(bob, home, "b top 10 left")))
      .ends_with("within the next 10 m, before Kiosk on your left.")
  })
}

test "a door is no longer said to be before an M-Pesa once another comes first, even if it's doubted" {
  with_server(() => {
    cast = school_path_cast()
    Cast { mapper, bob, cy, home, .. } = cast
    cast.save_before_mpesa()
    path = "{home}/directions"
    expect last_words(bob.get(path)).ends_with("within the next 130 m, before M-Pesa on your left.")

    put_landmark(mapper, "m2", "Otieno's M-Pesa", "a", 70)
    expect last_words(bob.get(path)).ends_with("within the next 130 m.")
    for courier in [bob, cy] { expect correct(courier, "m2").status() == 200 }

    expect last_words(bob.get(path)).ends_with("within the next 130 m.")
  })
}
