// What her answers mean once a landmark is moved or removed, or its id is reused.
import tasks
import server/scenarios { kill, start }
import ../main { with_server }
import ./cast { Cast, school_path_cast }
import ./replies { places_of, refusal_of, warnings_of, what_else }
import ./requests {
  answer, correct, map_area, new_address, new_courier, put_landmark, question_id, redraw,
  save_after, say, sign_up,
}

with scenarios

test "couriers are still warned once a mapper has moved the landmark that an address was found by" {
  with_server(() => {
    mapper = map_area("kibera")
    (ann, cy, di) = (sign_up("ann"), new_courier("cy"), new_courier("di"))
    home = new_address(ann)
    _ = say(ann, home, "green kiosk")
    path = "{home}/directions"
    expect ann.put(path, "").text_at("places.0.stretch.lane") == "far-lane"
    for courier in [cy, di] { _ = correct(courier, "green") }

    mended = `{"landmarks":{"green":{"name":"Green Kiosk","lane":"school-lane","metres":50,"side":"right"}}}`
    _ = mapper.patch("/areas/kibera/map", each(mended, `{"landmarks":{"green":null}}`))
    _ = mapper.delete("/areas/kibera/landmarks/green/corrections")
    expect cy.get(path).json_at("has_moved_landmarks") == "true"
    expect ann.put(path, "").json_at("has_moved_landmarks") == "false"
  })
}

test "a landmark that's replaced without being removed is still the one that she named" {
  with_server(() => {
    Cast { mapper, ann, home, .. } = school_path_cast()
    put_landmark(mapper, "mpesa", "M-Pesa", "b", 20)
    saved = save_after(ann, home, ["mpesa", "left", "0", "left"])
    put_landmark(mapper, "mpesa", "M-Pesa", "b", 20)
    expect ann.get("{home}/directions").body == saved.body

    put_landmark(mapper, "mpesa", "Otieno's M-Pesa", "c", 30)
    expect warnings_of(ann.get("{home}/directions")) == "[] true false"
    expect places_of(save_after(ann, home, [])) == "certain: c 30-60"
  })
}

test "a name stays set aside when a new landmark takes the removed one's id" {
  with_server(() => {
    Cast { mapper, ann, bob, cy, home } = school_path_cast()
    put_landmark(mapper, "mpesa", "M-Pesa", "b", 20)
    expect places_of(save_after(ann, home, ["mpesa", "left", "0", "left"])) == "certain: b 20-60"

    redraw(mapper, `{"landmarks":{"mpesa":null}}`)
    (name, lane, metres) = each(("Otieno's M-Pesa", "c", 30), ("M-Pesa", "b", 20))
    put_landmark(mapper, "mpesa", name, lane, metres)
    kill()
    start([])
    expect ann.get(home).json_at("set_aside") == `["mpesa"]`
    expect ann.get(home).text_at("question.text") == what_else
    expect warnings_of(bob.get("{home}/directions")) == "[] true false"

    // She never named the new one, so doubting it is no warning about her address.
    for courier in [bob, cy] { _ = correct(courier, "mpesa") }

    expect warnings_of(bob.get("{home}/directions")) == "[] true false"
    expect mapper.delete("/areas/kibera/landmarks/mpesa/corrections").status() == 204

    sheet = save_after(ann, home, [])
    expect sheet.text_at("status") == "uncertain" and sheet.int_at("places.size") == 7
    expect warnings_of(sheet) == "[] false false"
  })
}

test "a no doesn't pass to a new landmark that takes the removed one's id" {
  with_server(() => {
    cast = school_path_cast()
    Cast { mapper, ann, home, .. } = cast
    cast.save_before_mpesa()
    redraw(mapper, `{"landmarks":{"m1":null}}`)
    put_landmark(mapper, "m1", "M-Pesa", "a", 70)
    expect ann.get(home).int_at("places_left") == 2
    expect ann.get(home).text_at("question.text")
      == "Do you pass M-Pesa before you reach your door?"
    expect places_of(save_after(ann, home, [])) == "uncertain: a 50-70, a 70-200"

    // A no that's still being sent when the id is reused is refused.
    asked = question_id(ann, home)
    redraw(mapper, `{"landmarks":{"m1":null}}`)
    put_landmark(mapper, "m1", "M-Pesa", "a", 60)
    expect refusal_of(answer(ann, home, asked, "no")) == "409 wrong_question"
  })
}

test "a no and a save that cross with the reuse of an id are never about the new landmark" {
  with_server(() => {
    Cast { mapper, ann, home, .. } = school_path_cast()
    put_landmark(mapper, "m1", "M-Pesa", "a", 180)
    _ = save_after(ann, home, ["mosque", "left", "0"])
    asked = question_id(ann, home)
    _ = simulate(only: [], () => tasks.map_index(3, at => match at {
      0 => {
        redraw(mapper, `{"landmarks":{"m1":null}}`)
        put_landmark(mapper, "m1", "M-Pesa", "a", 70)
      }
      1 => _ = answer(ann, home, asked, "no")
      else => _ = ann.put("{home}/directions", "")
    }))

    // Her last save was on the map with the first M-Pesa, with neither, or with the second.
    sheet = ann.get("{home}/directions")
    expect warnings_of(sheet) == match places_of(sheet) {
      "certain: a 50-180" => "[] true false"
      "uncertain: a 50-180, a 180-200" => "[] false false"  // She hadn't yet said no.
      "certain: a 50-200" | "uncertain: a 50-70, a 70-200" => "[] false false"
      else => panic("those places fit none of the maps")
    }

    expect places_of(save_after(ann, home, [])) == "uncertain: a 50-70, a 70-200"
  })
}
