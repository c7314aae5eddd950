// Saved places and finds on a lane that a mapper moves a little.
import tasks
import server/scenarios { TestClient, kill, start }
import ../main { with_server }
import ../sample
import ./cast { Cast, save_both_lanes, school_path_cast }
import ./replies {
  door_side, finds_of, has_directions, is_confirmed, is_out_of_date, places_of, refusal_of, stop_of,
  warnings_of,
}
import ./requests { accept, found, move, redraw }

with scenarios

fn bend_footpath(mapper: TestClient, bends: Str) {
  redraw(
    mapper,
    `{"lanes":{"c":{"from":"top","to":"school","kind":"footpath","bends":[` + bends + "]}}}",
  )
}

test "saved places keep their directions through a nudge, measured from when she last saved" {
  with_server(() => {
    Cast { mapper, ann, bob, home, .. } = school_path_cast()
    _ = save_both_lanes(ann, home)
    path = "{home}/directions"
    move(mapper, "school", 160, 201)
    nudged = bob.get(path)
    expect places_of(nudged) == "uncertain: b 0-60, c 0-60"
      and has_directions(nudged) == [true, true]
    expect not is_out_of_date(nudged) and warnings_of(nudged) == "[] false false"

    move(mapper, "school", 160, 211)
    moved = bob.get(path)
    expect places_of(moved) == "uncertain: b 0-60, c 0-60"
      and has_directions(moved) == [true, false]
    expect is_out_of_date(moved)

    _ = ann.put(path, "")
    move(mapper, "school", 159, 216)
    expect has_directions(bob.get(path)) == [true, true] and not is_out_of_date(bob.get(path))
  })
}

test "a waiting find keeps its directions through a nudge, and can be accepted" {
  with_server(() => {
    Cast { mapper, ann, bob, home, .. } = school_path_cast()
    _ = save_both_lanes(ann, home)
    find = found(bob, home, "c top 30 left")
    move(mapper, "school", 160, 201)
    shown = ann.get(home)
    expect finds_of(shown) == ["c 25-35"] and shown.json_at("finds.0.fits_answers") == "true"

    sheet = accept(ann, home, find)
    expect places_of(sheet) == "certain: c 25-35" and is_confirmed(sheet)
    expect door_side(sheet) == "left"
    expect sheet.json_at("places.0.directions") == shown.json_at("finds.0.directions")
  })
}

test "a confirmed door has directions just while its lane is within 10 m of where it was" {
  with_server(() => {
    Cast { mapper, ann, bob, home, .. } = school_path_cast()
    _ = accept(ann, home, found(bob, home, "c top 30 left"))
    path = "{home}/directions"
    move(mapper, "school", 168, 206)
    sheet = bob.get(path)
    expect places_of(sheet) == "certain: c 25-35" and is_confirmed(sheet)
    expect door_side(sheet) == "left" and stop_of(sheet) == `{"junction":"top","metres_on_foot":35}`
    kill()
    start([])
    expect bob.get(path).body == sheet.body

    move(mapper, "school", 168, 207)
    expect has_directions(bob.get(path)) == [false] and is_out_of_date(bob.get(path))
    expect refusal_of(ann.put(path, "")) == "409 out_of_date"
    move(mapper, "school", 161, 200)
    expect bob.get(path).body == sheet.body
  })
}

test "accepting a find, or saving it again, doesn't restart the measure of a nudge" {
  with_server(() => {
    Cast { mapper, ann, bob, home, .. } = school_path_cast()
    (find, path) = (found(bob, home, "c top 30 left"), "{home}/directions")
    move(mapper, "school", 166, 200)
    expect accept(ann, home, find).status() == 200 and ann.put(path, "").status() == 200
    move(mapper, "school", 172, 200)
    expect is_out_of_date(bob.get(path))

    sheet = accept(ann, home, found(bob, home, "c top 32 left"))
    expect places_of(sheet) == "certain: c 27-37" and not is_out_of_date(sheet)
  })
}

test "directions on a nudged lane are worded for today's map" {
  with_server(() => {
    Cast { mapper, ann, bob, home, .. } = school_path_cast()
    _ = accept(ann, home, found(bob, home, "b top 20 right"))
    move(mapper, "top", 100, 204)
    sheet = bob.get("{home}/directions")
    expect places_of(sheet) == "certain: b 15-25" and door_side(sheet) == "right"
    expect sheet.text_at("places.0.directions.steps.1.lane") == "a"
    expect sheet.int_at("places.0.directions.steps.1.metres") == 204
  })
}

test "a confirmed door outlasts a nudge to a bend, but not its removal" {
  with_server(() => {
    Cast { mapper, ann, bob, home, .. } = school_path_cast()
    bend_footpath(mapper, sample.point(130, 210))
    _ = accept(ann, home, found(bob, home, "c top 10 left"))
    bend_footpath(mapper, sample.point(130, 205))
    sheet = bob.get("{home}/directions")
    expect places_of(sheet) == "certain: c 5-15" and door_side(sheet) == "left"

    bend_footpath(mapper, "")
    expect is_out_of_date(bob.get("{home}/directions"))
  })
}

test "swapping its lane's ends makes a confirmed door out of date" {
  with_server(() => {
    Cast { mapper, ann, bob, home, .. } = school_path_cast()
    _ = accept(ann, home, found(bob, home, "c top 30 left"))
    redraw(mapper, `{"lanes":{"c":{"from":"school","to":"top","kind":"footpath"}}}`)
    expect is_out_of_date(bob.get("{home}/directions"))
  })
}

test "an acceptance that crosses with a nudge works, and keeps the spot that the courier gave" {
  with_server(() => {
    Cast { mapper, ann, bob, home, .. } = school_path_cast()
    find = found(bob, home, "c school 20 right")
    statuses = simulate(only: [], () => tasks.map_index(2, at => match at {
      0 => accept(ann, home, find).status()
      else => mapper.patch("/areas/kibera/map", sample.move("school", 168, 200)).status()
    }))

    sheet = bob.get("{home}/directions")
    expect statuses == [200, 200] and places_of(sheet) == "certain: c 43-53"
    expect door_side(sheet) == "left"
  })
}
