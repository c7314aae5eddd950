// Couriers' corrections, and the trust in a landmark.
import tasks
import server/scenarios
import ../main { with_server }
import ../sample
import ./cast { Cast, school_path_cast }
import ./requests { correct, map_area, new_address, new_courier, redraw, say, say_all, sign_up }

with scenarios

test "each courier lowers a landmark's trust once, even if they all report together" {
  with_server(() => {
    mapper = map_area("kibera")
    (cy, di) = (new_courier("cy"), new_courier("di"))
    expect correct(mapper, "mosque").status() == 403 and correct(cy, "church").status() == 404
    expect correct(cy, "tank").int_at("trust") == 50
    _ = simulate(
      only: [],
      () => tasks.map_index(4, at => correct(if at < 2 { cy } else { di }, "mosque")),
    )
    expect cy.delete("/me").status() == 204
    expect mapper.get("/areas/kibera/corrections").json_at("landmarks.0")
      == `{"landmark":"mosque","trust":25,"is_doubted":true,"faults":["gone","gone"]}`
  })
}

test "a mapper's list has the least trusted landmark first, and each courier's latest fault" {
  with_server(() => {
    Cast { mapper, bob, cy, .. } = school_path_cast()
    redraw(mapper, sample.mpesa_json)
    for fault in ["wrong_side", "easily_confused"] { _ = correct(bob, "m1", fault: fault) }

    for courier in [bob, cy] { _ = correct(courier, "mosque", fault: "wrong_place") }

    listed = mapper.get("/areas/kibera/corrections")
    expect listed.int_at("landmarks.size") == 2
    expect listed.json_at("landmarks.0")
      == `{"landmark":"mosque","trust":25,"is_doubted":true,"faults":["wrong_place","wrong_place"]}`
    expect listed.json_at("landmarks.1")
      == `{"landmark":"m1","trust":50,"is_doubted":false,"faults":["easily_confused"]}`
  })
}

test "corrections last until a mapper clears them or removes the landmark" {
  with_server(() => {
    (mapper, cy) = (map_area("kibera"), new_courier("cy"))
    for landmark in ["mosque", "tank", "blue"] { _ = correct(cy, landmark) }

    expect cy.delete("/areas/kibera/landmarks/mosque/corrections").status() == 403
    expect mapper.delete("/areas/kibera/landmarks/mosque/corrections").status() == 204
    _ = mapper.patch("/areas/kibera/map", `{"landmarks":{"tank":null}}`)
    _ = mapper.patch("/areas/kibera/map", sample.map_json)
    left = mapper.get("/areas/kibera/corrections")
    expect left.int_at("landmarks.size") == 1 and left.text_at("landmarks.0.landmark") == "blue"
  })
}

test "directions prefer trusted landmarks, and leave out doubted ones" {
  with_server(() => {
    _ = map_area("kibera")
    (ann, cy, di) = (sign_up("ann"), new_courier("cy"), new_courier("di"))
    home = new_address(ann)
    say_all(ann, home, ["mosque", "left", "1", "straight", "yes"])
    path = "{home}/directions"
    expect ann.put(path, "").json_at("places.0.directions.steps.2.landmarks") == `["tank"]`
    _ = correct(cy, "tank")
    expect cy.get(path).json_at("places.0.directions.steps.2.landmarks") == `["blue"]`

    _ = correct(cy, "mosque")
    expect cy.get(path).json_at("doubted_landmarks") == "[]"
    _ = correct(di, "mosque")
    sheet = cy.get(path)
    expect sheet.text_at("places.0.directions.steps.1.text")
      == "Turn left at Toi Market into an unnamed lane. Go 100 m."
    expect sheet.json_at("doubted_landmarks") == `["Makina Mosque"]`

    // A new customer who names it is asked for something else.
    asked = say(ann, new_address(ann), "mosque")
    expect asked.json_at("set_aside") == `["mosque"]`
      and asked.text_at("question.id") == "2-landmark"
  })
}
