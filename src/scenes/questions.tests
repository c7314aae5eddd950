// Which question she's asked next.
import server/scenarios
import ../main { with_server }
import ../sample
import ./cast { Cast, school_path_cast }
import ./replies { is_asked_if_she_passes, places_of, refusal_of, what_else }
import ./requests {
  map_area, new_address, put_landmark, question_id, redraw, save_after, say, say_all, sign_up,
}

with scenarios

test "an address has no place and no question until its area is mapped" {
  with_server(() => {
    (mapper, ann) = (map_area("kibera", `{}`, lanes: 0), sign_up("ann"))
    home = new_address(ann)
    expect ann.get(home).int_at("places_left") == 0 and ann.get(home).json_at("question") == "null"
    expect refusal_of(save_after(ann, home, [])) == "409 nothing_fits"

    for changes in [sample.mosque_lane_json, sample.school_path_json] { redraw(mapper, changes) }

    expect ann.get(home).int_at("places_left") == 6 and question_id(ann, home) == "1-landmark"
  })
}

test "a no to one water point doesn't rule out the door beyond another" {
  with_server(() => {
    _ = map_area("kibera", sample.water_points_json, lanes: 2)
    ann = sign_up("ann")
    home = new_address(ann)
    say_all(ann, home, ["mosque", "right"])
    expect say(ann, home, "0").text_at("question.text")
      == "Do you pass Water Point (also called Kwa Njeri) before you reach your door?"
    expect say(ann, home, "no").text_at("question.text")
      == "Do you pass Water Point (also called Kwa Otieno) before you reach your door?"
    early = ann.put("{home}/directions", "")
    expect early.text_at("status") == "uncertain" and early.int_at("places.size") == 2

    _ = say(ann, home, "yes")
    sheet = ann.put("{home}/directions", "")
    expect sheet.text_at("status") == "certain"
    expect sheet.json_at("places.0.stretch") == `{"lane":"lane","from_metres":50,"to_metres":80}`
  })
}

test "after an unsure count in a large area, she's asked what else she passes" {
  with_server(() => {
    (_, ann) = (map_area("kibera", sample.grid_json(20), lanes: 760), sign_up("ann"))
    home = new_address(ann)
    say_all(ann, home, ["Shop 10north0", "left"])
    unsure = say(ann, home, "unsure")
    expect unsure.int_at("places_left") == 1_520 and unsure.text_at("question.text") == what_else
    expect is_asked_if_she_passes(say(ann, home, "unsure"))

    _ = ann.delete("{home}/answers/4")
    sheet = save_after(ann, home, ["Shop 10north1", "left", "0", "left"])
    expect places_of(sheet) == "certain: north-10-1 50-100"
    expect ann.get(home).json_at("question") == "null"
  })
}

test "she's asked whether she passes a landmark with 10 places left, but not with 11" {
  with_server(() => {
    Cast { mapper, ann, home, .. } = school_path_cast()
    shops = each(9, 10)
    for n in 0..shops { put_landmark(mapper, "s{n}", "Shop {n}", "a", 60 + 10 * n) }

    say_all(ann, home, ["mosque", "left"])
    counted = say(ann, home, "0")
    expect counted.int_at("places_left") == shops + 1
    expect if shops == 9 {
      is_asked_if_she_passes(counted)
    } else {
      counted.text_at("question.text") == what_else
    }
  })
}
