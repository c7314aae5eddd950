// Saving an address from her answers.
import server/scenarios { kill, start }
import ../main { with_server }
import ./replies { places_of }
import ./requests {
  correct, log_in, map_area, new_address, new_courier, save_after, say, say_all, sign_up,
  to_school_lane,
}

with scenarios

test "an uncertain address stays as it was saved until she saves again" {
  with_server(() => {
    _ = map_area("kibera")
    ann = sign_up("ann")
    home = new_address(ann)
    expect ann.get("{home}/directions").text_at("error") == "not_saved"
    say_all(ann, home, ["mosque", "left", "1"])
    sheet = ann.put("{home}/directions", "")
    expect sheet.text_at("status") == "uncertain" and sheet.int_at("places.size") == 6
    _ = say(ann, home, "left")
    expect ann.get("{home}/directions").body == sheet.body
    expect ann.put("{home}/directions", "").text_at("status") == "certain"
  })
}

test "with too many places and no question left, she's told how to go on" {
  with_server(() => {
    (mapper, ann) = (map_area("kibera"), sign_up("ann"))
    poles = List.filled_by(38, at => {
      "\"p{at}\":\{\"name\":\"Pole\",\"lane\":\"well-lane\",\"metres\":{at + 1},\"side\":\"left\"}"
    })

    _ = mapper.patch("/areas/kibera/map", `{"landmarks":{` + poles.join(",") + "}}")
    home = new_address(ann)
    expect say(ann, home, "unsure").json_at("question") == "null"
    expect ann.put("{home}/directions", "").text_at("message")
      == "Over 50 places fit. Answer more questions, or take back an answer that you were unsure of."
    expect ann.delete("{home}/answers/1").text_at("question.id") == "1-landmark"
  })
}

test "saving again mends an address whose lane was redrawn" {
  with_server(() => {
    (mapper, ann) = (map_area("kibera"), sign_up("ann"))
    home = new_address(ann)
    expect places_of(save_after(ann, home, to_school_lane)) == "certain: school-lane 0-100"
    _ = mapper.patch(
      "/areas/kibera/map",
      `{"junctions":{"school":{"at":{"east":150,"north":100}}}}`,
    )
    expect ann.get("{home}/directions").json_at("is_out_of_date") == "true"
    expect ann.put("{home}/directions", "").int_at("places.0.directions.door_within_metres") == 50
  })
}

test "saved directions outlast a crash, and only the area's couriers see them" {
  with_server(() => {
    (mapper, _) = (map_area("kibera"), map_area("mathare"))
    (ann, cy, far) = (sign_up("ann"), new_courier("cy"), new_courier("far", "mathare"))
    home = new_address(ann)
    expect places_of(save_after(ann, home, to_school_lane)) == "certain: school-lane 0-100"
    kill()
    start([])

    sheet = cy.get("{home}/directions")
    expect sheet.text_at("places.0.directions.main_road") == "Ngong Road"
    expect sheet.text_at("places.0.directions.steps.2.text")
      == "Turn right into an unnamed lane. The door is on your left within the next 100 m."
    expect not sheet.contains("ann home") and cy.get(home).status() == 404
    expect cy.put("{home}/directions", "").status() == 404
    expect far.get("{home}/directions").status() == 404
    expect mapper.get("{home}/directions").status() == 404

    _ = log_in("root").put("/areas/kibera/crew/cy", `{"duties":[]}`)
    expect cy.get("{home}/directions").status() == 404
  })
}

// Each run has a different fault: a crash, a power loss, a full disk or a failed sync.
test "whatever fails, acknowledged directions and corrections are kept, and a retry counts once" {
  with_server(() => {
    mapper = map_area("kibera")
    (ann, cy) = (sign_up("ann"), new_courier("cy"))
    home = new_address(ann)
    say_all(ann, home, ["mosque", "left", "1"])
    (saved, corrected) = simulate(() => (ann.put("{home}/directions", ""), correct(cy, "tank")))
    if saved.end is :status(200) {
      expect cy.get("{home}/directions").int_at("places.size") == 6
    }

    if corrected.end is :status(200) {
      expect mapper.get("/areas/kibera/corrections").int_at("landmarks.0.trust") == 50
    }

    expect correct(cy, "tank").int_at("trust") == 50
  })
}
