// Side lanes that open after she has counted her turnings.
import tasks
import server/scenarios { kill, start }
import ../main { with_server }
import ../sample
import ./cast { Cast, school_path_cast }
import ./replies { has_changed_turnings, is_asked_to_count, places_of }
import ./requests {
  answer, map_area, move, new_address, new_courier, put_landmark, question_id, redraw, save_after,
  say, say_all, sign_up,
}

with scenarios

const lane_elsewhere = `{"junctions":{"far":{"at":{"east":200,"north":80}}},"lanes":{"x":{"from":"e","to":"far","kind":"lane"}}}`

test "when a side lane splits her own lane, she's asked to count her turnings again" {
  with_server(() => {
    (mapper, ann) = (map_area("kibera", sample.mosque_lane_json, lanes: 3), sign_up("ann"))
    home = new_address(ann)
    expect places_of(save_after(ann, home, ["mosque", "left", "0", "right"])) == "certain: a 50-200"

    redraw(mapper, sample.split_json)
    stale = ann.get("{home}/directions")
    expect stale.json_at("is_out_of_date") == "true" and has_changed_turnings(stale)
    early = save_after(ann, home, [])
    expect places_of(early) == "uncertain: a 50-100, a2 0-100, s 0-60"
    expect not has_changed_turnings(early)
    expect ann.get(home).int_at("places_left") == 3 and is_asked_to_count(ann.get(home), "mosque")

    sheet = save_after(ann, home, ["1", "straight"])
    expect places_of(sheet) == "certain: a2 0-100" and sheet.json_at("is_out_of_date") == "false"
    expect sheet.text_at("places.0.directions.door_side") == "right"
    expect not has_changed_turnings(sheet)
  })
}

test "when a side lane opens before her turning, she says which of them is hers" {
  with_server(() => {
    (mapper, ann) = (map_area("kibera", sample.mosque_lane_json, lanes: 3), sign_up("ann"))
    redraw(mapper, sample.fork_json)
    home = new_address(ann)
    expect places_of(save_after(ann, home, ["mosque", "left", "1", "right", "left"]))
      == "certain: c 0-60"

    cy = new_courier("cy")
    redraw(mapper, sample.split_json)
    kill()
    start([])
    stale = cy.get("{home}/directions")
    expect places_of(stale) == "certain: c 0-60" and has_changed_turnings(stale)
    expect stale.text_at("places.0.directions.steps.3.lane") == "c"
    expect ann.get(home).int_at("places_left") == 5 and is_asked_to_count(ann.get(home), "mosque")

    (answers, lane) = each(("2 straight right", "c"), ("1 right", "s"))
    say_all(ann, home, answers.words().list())
    expect cy.get("{home}/directions").body == stale.body
    sheet = save_after(ann, home, [])
    expect places_of(sheet) == "certain: {lane} 0-60" and not has_changed_turnings(sheet)
    expect sheet.text_at("places.0.directions.door_side") == "left"
    expect ann.get(home).json_at("question") == "null"
  })
}

test "the turns of a count that she gave again come before a stale count, until any lane opens" {
  with_server(() => {
    Cast { mapper, ann, home, .. } = school_path_cast()
    put_landmark(mapper, "salon", "Salon", "a", 70)
    say_all(ann, home, ["mosque", "left", "1", "unsure", "unsure", "salon", "left", "1", "unsure"])
    redraw(mapper, sample.split_json)
    expect is_asked_to_count(ann.get(home), "mosque")
    expect say(ann, home, "2").text_at("question.text").contains("at turning 1 after mosque,")

    move(mapper, "well", 41, 200)
    expect ann.get(home).text_at("question.text").contains("at turning 1 after mosque,")
    redraw(mapper, lane_elsewhere)
    expect is_asked_to_count(ann.get(home), "salon")
  })
}

test "a lane that's added elsewhere, or a junction that's moved, makes nothing stale" {
  with_server(() => {
    (mapper, ann) = (map_area("kibera", sample.mosque_lane_json, lanes: 3), sign_up("ann"))
    home = new_address(ann)
    _ = save_after(ann, home, ["mosque", "left", "0", "right"])
    edits = [
      lane_elsewhere,
      `{"junctions":{"top":{"at":{"east":101,"north":200}}}}`,
      sample.fork_json,
    ]
    for changes in edits {
      redraw(mapper, changes)
      expect ann.get(home).int_at("places_left") == 1
        and ann.get(home).json_at("question") == "null"
      expect ann.get("{home}/directions").json_at("has_changed_turnings") == "false"
    }
  })
}

test "a turn and a save that cross with a new side lane never leave a wrong address unmarked" {
  with_server(() => {
    (mapper, ann) = (map_area("kibera", sample.mosque_lane_json, lanes: 3), sign_up("ann"))
    redraw(mapper, sample.fork_json)
    home = new_address(ann)
    say_all(ann, home, ["mosque", "left", "1"])
    asked = question_id(ann, home)
    _ = simulate(only: [], () => tasks.map_index(3, at => match at {
      0 => mapper.patch("/areas/kibera/map", sample.split_json)
      1 => answer(ann, home, asked, "right")
      else => ann.put("{home}/directions", "")
    }))

    expect ann.get(home).int_at("places_left") == 5 and is_asked_to_count(ann.get(home), "mosque")
    sheet = ann.get("{home}/directions")
    if sheet.status() == 200 {
      expect places_of(sheet).contains("c 0-60")
      expect has_changed_turnings(sheet) == (sheet.int_at("places.size") < 5)
    }
  })
}
