// What her answers mean once lanes are widened or narrowed, or a fork is moved.
import json
import server/scenarios { TestClient, kill, start }
import ../main { with_server }
import ./cast { Cast, school_path_cast }
import ./replies { has_changed_turnings, places_of }
import ./requests { found, move, redraw, save_after }

with scenarios

fn lane_from_top(mapper: TestClient, id: Str, to: Str, kind: Str) {
  lane = json.object().put("from", "top").put("to", to).put("kind", kind)
  redraw(mapper, json.object().object("lanes", json.object().object(id, lane)).finish())
}

// The well is straight on from the top, and the lane to the school forks about 45 degrees right.
fn fork_cast(school_east: Int, school_north: Int) -> Cast {
  cast = school_path_cast()
  lane_from_top(cast.mapper, "c", "school", "lane")
  move(cast.mapper, "well", 100, 260)
  move(cast.mapper, "school", school_east, school_north)
  cast
}

// Whether a find at this spot fits her answers.
fn Cast.fits_answers(self, spot: Str) -> Bool {
  _ = found(@bob, @home, spot)
  @ann.get(@home).json_at("finds.0.fits_answers") == "true"
}

test "widening her footpath doesn't rule out her door, even if it's mapped as a new lane" {
  with_server(() => {
    cast = school_path_cast()
    Cast { mapper, ann, home, .. } = cast
    move(mapper, "up", 100, 260)
    lane_from_top(mapper, "d", "up", "footpath")
    answers = ["mosque", "left", "1", "unsure", "yes", "unsure", "left"]
    expect places_of(save_after(ann, home, answers)) == "uncertain: c 0-60, d 0-60"

    (id, is_new) = each(("c", false), ("c2", true), ("c", true))
    if is_new { redraw(mapper, `{"lanes":{"c":null}}`) }
    lane_from_top(mapper, id, "school", "lane")
    kill()
    start([])

    sheet = save_after(ann, home, [])
    expect places_of(sheet)
      == if is_new { "uncertain: d 0-60, {id} 0-60" } else { "uncertain: c 0-60, d 0-60" }
    expect sheet.json_at("places.{if is_new { 1 } else { 0 }}.directions.motorcycle_stop") == "null"
    expect cast.fits_answers("{id} top 30 left")
  })
}

test "narrowing her lane doesn't rule out her door, and a footpath that becomes a lane is listed" {
  with_server(() => {
    Cast { mapper, ann, home, .. } = school_path_cast()
    move(mapper, "up", 100, 260)
    lane_from_top(mapper, "d", "up", "lane")
    answers = ["mosque", "left", "1", "unsure", "no", "unsure", "left"]
    expect places_of(save_after(ann, home, answers)) == "uncertain: b 0-60, d 0-60"

    lane_from_top(mapper, "b", "well", "footpath")
    expect places_of(save_after(ann, home, [])) == "uncertain: b 0-60, d 0-60"
    lane_from_top(mapper, "c", "school", "lane")
    expect places_of(save_after(ann, home, [])) == "uncertain: b 0-60, c 0-60, d 0-60"
  })
}

test "a nudge at a fork doesn't rule out the branch that her turn fitted" {
  with_server(() => {
    cast = fork_cast(140, 242)
    Cast { mapper, ann, bob, home, .. } = cast
    answers = ["mosque", "left", "1", "straight", "unsure", "left"]
    expect places_of(save_after(ann, home, answers)) == "uncertain: b 0-60, c 0-58"

    move(mapper, "school", 142, 241)
    kill()
    start([])
    expect ann.get(home).int_at("places_left") == 2 and ann.get(home).json_at("question") == "null"
    expect not has_changed_turnings(bob.get("{home}/directions"))
    expect cast.fits_answers("c top 30 left")
    expect places_of(save_after(ann, home, [])) == "uncertain: b 0-60, c 0-58"
  })
}

test "a nudge at a fork adds a branch just while her turn fits it" {
  with_server(() => {
    Cast { mapper, ann, bob, home, .. } = fork_cast(142, 241)
    answers = ["mosque", "left", "1", "straight", "left"]
    expect places_of(save_after(ann, home, answers)) == "certain: b 0-60"

    move(mapper, "school", 140, 242)
    expect places_of(bob.get("{home}/directions")) == "certain: b 0-60"
    expect places_of(save_after(ann, home, [])) == "uncertain: b 0-60, c 0-58"
    move(mapper, "school", 142, 241)
    expect places_of(save_after(ann, home, [])) == "certain: b 0-60"
  })
}
