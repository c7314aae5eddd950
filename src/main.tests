// These tests run the real server on a simulated network, disk and clock.
import json
import tasks
import server/access_test { Customer }
import server/request_search
import server/scenarios { Reply, TestClient, anonymous, as_user, day, kill, start, wait }
import server/two_worlds
import ./atlas { Atlas }
import ./interview { Question }
import ./sample

with scenarios

fn with_server(scene: fn()) {
  scenarios.run(main, settings: ["ADMIN_NAME=root", "ADMIN_PASSWORD=root password"], scene)
}

fn sign_up(name: Str) -> TestClient {
  as_user(name).with_login(anonymous().post("/join", "name={name}&password={name}+password", :form))
}

fn log_in(name: Str) -> TestClient {
  as_user(name)
    .with_login(anonymous().post("/login", "name={name}&password={name}+password", :form))
}

test "only an admin names an area" {
  with_server(() => {
    body = `{"name":"Kibera"}`
    expect sign_up("ann").put("/areas/kibera", body).status() == 403
    expect log_in("root").put("/areas/kibera", body).text_at("name") == "Kibera"
  })
}

test "an admin appoints and dismisses an area's crew" {
  with_server(() => {
    (root, mo) = (log_in("root"), sign_up("mo"))
    _ = root.put("/areas/kibera", `{"name":"Kibera"}`)
    _ = root.put("/areas/mathare", `{"name":"Mathare"}`)
    duties = `{"duties":["courier","mapper","courier"]}`
    expect mo.put("/areas/kibera/crew/mo", duties).status() == 403
    expect root.put("/areas/nowhere/crew/mo", duties).status() == 404
    expect root.put("/areas/kibera/crew/nobody", duties).status() == 404
    expect root.put("/areas/kibera/crew/mo", duties).status() == 204
    expect mo.get("/areas").json_at("areas.0.your_duties") == `["mapper","courier"]`
    expect mo.get("/areas").json_at("areas.1.your_duties") == "[]"

    expect root.put("/areas/kibera/crew/mo", `{"duties":[]}`).status() == 204
    expect mo.get("/areas").json_at("areas.0.your_duties") == "[]"
  })
}

// Makes an area with a sample's map, and returns its mapper.
fn map_area(area: Str, map: Str = sample.map_json, lanes: Int = 8) -> TestClient {
  (root, mapper) = (log_in("root"), sign_up("{area}-mapper"))
  _ = root.put("/areas/{area}", `{"name":"A neighbourhood"}`)
  _ = root.put("/areas/{area}/crew/{area}-mapper", `{"duties":["mapper"]}`)
  expect mapper.patch("/areas/{area}/map", map).int_at("lanes") == lanes
  mapper
}

test "a mapper edits only their own area, and a flawed edit changes nothing" {
  with_server(() => {
    (mo, other) = (map_area("kibera"), map_area("mathare"))
    expect other.patch("/areas/kibera/map", `{}`).text_at("error") == "not_mapper"
    expect mo.patch("/areas/nowhere/map", `{}`).status() == 404

    refused = mo.patch("/areas/kibera/map", `{"lanes":{"far-lane":null},"landmarks":{"tank":null}}`)
    expect refused.status() == 422 and refused.text_at("error") == "unknown_lane"
    expect refused.text_at("field") == "landmarks.green"

    _ = log_in("root").put("/areas/kibera", `{"name":"Renamed"}`)
    expect other.get("/areas/kibera/map").text_at("landmarks.tank.name") == "Water Tank"
  })
}

test "a map that has been read can be sent back as an edit" {
  with_server(() => {
    mo = map_area("kibera")
    expect mo.patch("/areas/kibera/map", mo.get("/areas/kibera/map").body).int_at("lanes") == 8
  })
}

test "someone who isn't the area's mapper is refused before their edit is parsed" {
  with_server(() => {
    _ = map_area("kibera")
    ann = sign_up("ann")
    expect ann.patch("/areas/kibera/map", `{"lanes":7}`).text_at("error") == "not_mapper"
    expect ann.patch("/areas/nowhere/map", `{"lanes":7}`).status() == 404
  })
}

test "edits that are made at the same time are all kept" {
  with_server(() => {
    mo = map_area("kibera")
    edits = [`{"landmarks":{"tank":null}}`, `{"landmarks":{"blue":null}}`]
    _ = simulate(only: [], () => tasks.map_index(2, at => mo.patch("/areas/kibera/map", edits[at])))
    expect mo.patch("/areas/kibera/map", `{}`).int_at("landmarks") == 3
  })
}

// Returns the new address's path.
fn new_address(customer: TestClient, area: Str = "kibera") -> Text {
  body = json.object().put("area", area).put("label", "{customer.name} home").finish()
  "/addresses/{customer.post("/addresses", body).text_at("id")}"
}

// Answers the question that's being asked.
fn say(customer: TestClient, address: Str, answer: Str, travelling: Str = "home") -> Reply {
  question = customer.get(address).text_at("question.id")
  body = json.object().put("question", question).put("answer", answer).put("travelling", travelling)
  customer.post("{address}/answers", body.finish())
}

test "each answer narrows the places, and can be taken back" {
  with_server(() => {
    _ = map_area("kibera")
    ann = sign_up("ann")
    home = new_address(ann)
    expect ann.get(home).int_at("places_left") == 13
    expect say(ann, home, "the mosque").text_at("question.text")
      == "On your way home, is the mosque on your left or your right?"
    expect say(ann, home, "right", travelling: "out").int_at("places_left") == 7
    expect say(ann, home, "1").int_at("places_left") == 6
    expect say(ann, home, "right").int_at("places_left") == 1
    expect say(ann, home, "left").json_at("question") == "null"

    undone = ann.delete("{home}/answers/3")
    expect undone.json_at("answers") == `["passes the mosque","its side, going home: left"]`
    expect undone.text_at("question.id") == "3-turnings.ff372243"
    expect ann.delete("{home}/answers/{each(0, 3)}").status() == 404
  })
}

test "an answer that can't be used is refused, and not kept" {
  with_server(() => {
    _ = map_area("kibera")
    ann = sign_up("ann")
    expect ann.post("/addresses", `{"area":"nowhere","label":"Home"}`).status() == 422
    home = new_address(ann)
    expect say(ann, home, "mosk").json_at("suggestions") == `["Makina Mosque"]`
    expect say(ann, home, "mosque").status() == 200
    expect say(ann, home, "up").text_at("error") == "not_a_choice"
    expect say(ann, home, "right").text_at("error") == "nothing_fits"
    expect ann.get(home).int_at("answers.size") == 1
  })
}

test "when a question is answered twice at once, only one answer counts" {
  with_server(() => {
    _ = map_area("kibera")
    ann = sign_up("ann")
    home = new_address(ann)
    body = `{"question":"1-landmark","answer":"kiosk"}`
    statuses =
      simulate(only: [], () => tasks.map_index(2, _ => ann.post("{home}/answers", body).status()))
    expect statuses.sorted() == [200, 409] and ann.get(home).int_at("answers.size") == 1
  })
}

test "a retried answer gets its first reply" {
  with_server(() => {
    _ = map_area("kibera")
    ann = sign_up("ann")
    path = "{new_address(ann)}/answers"
    (retrier, body) =
      (ann.with_header("idempotency-key", "k"), `{"question":"1-landmark","answer":"kiosk"}`)
    first = retrier.post(path, body)
    expect first.status() == 200 and retrier.post(path, body).body == first.body
    expect ann.post(path, body).text_at("error") == "wrong_question"
  })
}

test "only its owner sees or deletes an address" {
  with_server(() => {
    (mapper, ann) = (map_area("kibera"), sign_up("ann"))
    home = new_address(ann)
    expect mapper.get(home).status() == 404 and mapper.delete(home).status() == 404
    expect mapper.get("/addresses").int_at("addresses.size") == 0
    expect ann.get("/addresses").text_at("addresses.0.label") == "ann home"
    expect ann.delete(home).status() == 204 and ann.get(home).status() == 404
  })
}

fn new_courier(name: Str, area: Str = "kibera") -> TestClient {
  courier = sign_up(name)
  expect log_in("root").put("/areas/{area}/crew/{name}", `{"duties":["courier"]}`).status() == 204
  courier
}

// Saves a door on school-lane, and returns the address's path.
fn save_school_address(customer: TestClient, area: Str = "kibera") -> Text {
  home = new_address(customer, area)
  for answer in ["mosque", "left", "1", "right", "left"] { _ = say(customer, home, answer) }

  expect customer.put("{home}/directions", "").text_at("status") == "certain"
  home
}

test "saved directions outlast a crash, and only the area's couriers see them" {
  with_server(() => {
    (mapper, _) = (map_area("kibera"), map_area("mathare"))
    (ann, cy, far) = (sign_up("ann"), new_courier("cy"), new_courier("far", "mathare"))
    home = save_school_address(ann)
    kill()
    start([])

    sheet = cy.get("{home}/directions")
    expect sheet.text_at("places.0.directions.main_road") == "Ngong Road"
    expect sheet.text_at("places.0.directions.steps.2.text")
      == "Turn right into an unnamed lane. The door is on your left within the next 100 m."
    expect not sheet.contains("ann home") and cy.get(home).status() == 404
    expect cy.put("{home}/directions", "").status() == 404
    expect far.get("{home}/directions").status() == 404
    expect mapper.get("{home}/directions").status() == 404

    _ = log_in("root").put("/areas/kibera/crew/cy", `{"duties":[]}`)
    expect cy.get("{home}/directions").status() == 404
  })
}

test "an uncertain address stays as it was saved until she saves again" {
  with_server(() => {
    _ = map_area("kibera")
    ann = sign_up("ann")
    home = new_address(ann)
    expect ann.get("{home}/directions").text_at("error") == "not_saved"
    for answer in ["mosque", "left", "1"] { _ = say(ann, home, answer) }

    sheet = ann.put("{home}/directions", "")
    expect sheet.text_at("status") == "uncertain" and sheet.int_at("places.size") == 6
    _ = say(ann, home, "left")
    expect ann.get("{home}/directions").body == sheet.body
    expect ann.put("{home}/directions", "").text_at("status") == "certain"
  })
}

test "with too many places and no question left, she's told how to go on" {
  with_server(() => {
    (mapper, ann) = (map_area("kibera"), sign_up("ann"))
    poles = List.filled_by(38, at => {
      "\"p{at}\":\{\"name\":\"Pole\",\"lane\":\"well-lane\",\"metres\":{at + 1},\"side\":\"left\"}"
    })

    _ = mapper.patch("/areas/kibera/map", `{"landmarks":{` + poles.join(",") + "}}")
    home = new_address(ann)
    expect say(ann, home, "unsure").json_at("question") == "null"
    expect ann.put("{home}/directions", "").text_at("message")
      == "Over 50 places fit. Answer more questions, or take back an answer that you were unsure of."
    expect ann.delete("{home}/answers/1").text_at("question.id") == "1-landmark"
  })
}

test "a no to one water point doesn't rule out the door beyond another" {
  with_server(() => {
    _ = map_area("kibera", sample.water_points_json, lanes: 2)
    ann = sign_up("ann")
    home = new_address(ann)
    for answer in ["mosque", "right"] { _ = say(ann, home, answer) }

    expect say(ann, home, "0").text_at("question.text")
      == "Do you pass Water Point (also called Kwa Njeri) before you reach your door?"
    expect say(ann, home, "no").text_at("question.text")
      == "Do you pass Water Point (also called Kwa Otieno) before you reach your door?"
    early = ann.put("{home}/directions", "")
    expect early.text_at("status") == "uncertain" and early.int_at("places.size") == 2

    _ = say(ann, home, "yes")
    sheet = ann.put("{home}/directions", "")
    expect sheet.text_at("status") == "certain"
    expect sheet.json_at("places.0.stretch") == `{"lane":"lane","from_metres":50,"to_metres":80}`
  })
}

test "an answer is refused if its landmark has been described differently since she was asked" {
  with_server(() => {
    (mapper, ann) = (map_area("kibera", sample.water_points_json, lanes: 2), sign_up("ann"))
    home = new_address(ann)
    for answer in ["mosque", "right", "0"] { _ = say(ann, home, answer) }

    no = json.object()
      .put("question", ann.get(home).text_at("question.id"))
      .put("answer", "no")
      .finish()
    renamed = `{"landmarks":{"njeri":{"name":"Water Point","nicknames":["Kwa Otieno"],"lane":"lane","metres":80,"side":"left"}}}`
    expect mapper.patch("/areas/kibera/map", renamed).status() == 200
    expect ann.post("{home}/answers", no).text_at("error") == "wrong_question"
  })
}

test "a late answer about a landmark that she took back isn't taken for one about the next" {
  with_server(() => {
    _ = map_area("kibera")
    ann = sign_up("ann")
    home = new_address(ann)
    about_mosque = say(ann, home, "mosque").text_at("question.id")
    _ = ann.delete("{home}/answers/1")
    _ = say(ann, home, "kiosk")

    late = json.object().put("question", about_mosque).put("answer", "left").finish()
    refused = ann.post("{home}/answers", late)
    expect refused.status() == 409 and refused.text_at("error") == "wrong_question"
  })
}

test "an answer and a save at the same time never undo each other" {
  with_server(() => {
    _ = map_area("kibera")
    ann = sign_up("ann")
    home = new_address(ann)
    body = `{"question":"1-landmark","answer":"kiosk"}`
    worked = simulate(only: [], () => tasks.map_index(2, at => {
      reply = if at == 0 {
        ann.post("{home}/answers", body)
      } else {
        ann.put("{home}/directions", "")
      }

      reply.status() == 200
    }))

    expect worked.has(true) and (ann.get(home).int_at("answers.size") == 1) == worked[0]
    expect (ann.get("{home}/directions").status() == 200) == worked[1]
  })
}

test "saving again mends an address whose lane was redrawn" {
  with_server(() => {
    (mapper, ann) = (map_area("kibera"), sign_up("ann"))
    home = save_school_address(ann)
    _ = mapper.patch(
      "/areas/kibera/map",
      `{"junctions":{"school":{"at":{"east":150,"north":100}}}}`,
    )
    expect ann.get("{home}/directions").json_at("is_out_of_date") == "true"
    expect ann.put("{home}/directions", "").int_at("places.0.directions.door_within_metres") == 50
  })
}

fn redraw(mapper: TestClient, changes: Str) {
  expect mapper.patch("/areas/kibera/map", changes).status() == 200
}

// The stretch of each item in one of a reply's lists.
fn stretches_of(reply: Reply, list: Str) -> List<Text> {
  List.filled_by(reply.int_at("{list}.size"), at => {
    stretch = "{list}.{at}.stretch"
    (from, to) = (reply.int_at("{stretch}.from_metres"), reply.int_at("{stretch}.to_metres"))
    "{reply.text_at("{stretch}.lane")} {from}-{to}"
  })
}

// A sheet's status, and each place's stretch.
fn places_of(sheet: Reply) -> Text {
  "{sheet.text_at("status")}: {stretches_of(sheet, "places").join(", ")}"
}

// Gives these answers, and saves.
fn save_after(customer: TestClient, address: Str, answers: [Str]) -> Reply {
  for answer in answers { expect say(customer, address, answer).status() == 200 }

  customer.put("{address}/directions", "")
}

fn is_asked_to_count(address: Reply, landmark: Str) -> Bool {
  address.text_at("question.text").starts_with("After {landmark}, how many turnings")
}

fn has_changed_turnings(sheet: Reply) -> Bool { sheet.json_at("has_changed_turnings") == "true" }

test "when a side lane splits her own, she's asked to count again" {
  with_server(() => {
    (mapper, ann) = (map_area("kibera", sample.mosque_lane_json, lanes: 3), sign_up("ann"))
    home = new_address(ann)
    expect places_of(save_after(ann, home, ["mosque", "left", "0", "right"])) == "certain: a 50-200"

    redraw(mapper, sample.split_json)
    stale = ann.get("{home}/directions")
    expect stale.json_at("is_out_of_date") == "true" and has_changed_turnings(stale)
    early = save_after(ann, home, [])
    expect places_of(early) == "uncertain: a 50-100, a2 0-100, s 0-60"
    expect not has_changed_turnings(early)
    expect ann.get(home).int_at("places_left") == 3 and is_asked_to_count(ann.get(home), "mosque")

    sheet = save_after(ann, home, ["1", "straight"])
    expect places_of(sheet) == "certain: a2 0-100" and sheet.json_at("is_out_of_date") == "false"
    expect sheet.text_at("places.0.directions.door_side") == "right"
    expect not has_changed_turnings(sheet)
  })
}

test "when a side lane opens before her turning, she says which of them is hers" {
  with_server(() => {
    (mapper, ann) = (map_area("kibera", sample.mosque_lane_json, lanes: 3), sign_up("ann"))
    redraw(mapper, sample.fork_json)
    home = new_address(ann)
    expect places_of(save_after(ann, home, ["mosque", "left", "1", "right", "left"]))
      == "certain: c 0-60"

    cy = new_courier("cy")
    redraw(mapper, sample.split_json)
    kill()
    start([])
    stale = cy.get("{home}/directions")
    expect places_of(stale) == "certain: c 0-60" and has_changed_turnings(stale)
    expect stale.text_at("places.0.directions.steps.3.lane") == "c"
    expect ann.get(home).int_at("places_left") == 5 and is_asked_to_count(ann.get(home), "mosque")

    (answers, lane) = each(("2 straight right", "c"), ("1 right", "s"))
    for answer in answers.words() { _ = say(ann, home, answer) }

    expect cy.get("{home}/directions").body == stale.body
    sheet = save_after(ann, home, [])
    expect places_of(sheet) == "certain: {lane} 0-60" and not has_changed_turnings(sheet)
    expect sheet.text_at("places.0.directions.door_side") == "left"
    expect ann.get(home).json_at("question") == "null"
  })
}

test "a lane that's added elsewhere, or a junction that's moved, makes nothing stale" {
  with_server(() => {
    (mapper, ann) = (map_area("kibera", sample.mosque_lane_json, lanes: 3), sign_up("ann"))
    home = new_address(ann)
    _ = save_after(ann, home, ["mosque", "left", "0", "right"])
    edits = [
      `{"junctions":{"far":{"at":{"east":200,"north":80}}},"lanes":{"x":{"from":"e","to":"far","kind":"lane"}}}`,
      `{"junctions":{"top":{"at":{"east":101,"north":200}}}}`,
      sample.fork_json,
    ]
    for changes in edits {
      redraw(mapper, changes)
      expect ann.get(home).int_at("places_left") == 1
        and ann.get(home).json_at("question") == "null"
      expect ann.get("{home}/directions").json_at("has_changed_turnings") == "false"
    }
  })
}

test "a turn and a save that cross with a new side lane never leave a wrong address unmarked" {
  with_server(() => {
    (mapper, ann) = (map_area("kibera", sample.mosque_lane_json, lanes: 3), sign_up("ann"))
    redraw(mapper, sample.fork_json)
    home = new_address(ann)
    for answer in ["mosque", "left", "1"] { _ = say(ann, home, answer) }

    turn = json.object()
      .put("question", ann.get(home).text_at("question.id"))
      .put("answer", "right")
      .finish()
    _ = simulate(only: [], () => tasks.map_index(3, at => match at {
      0 => mapper.patch("/areas/kibera/map", sample.split_json)
      1 => ann.post("{home}/answers", turn)
      else => ann.put("{home}/directions", "")
    }))

    expect ann.get(home).int_at("places_left") == 5 and is_asked_to_count(ann.get(home), "mosque")
    sheet = ann.get("{home}/directions")
    if sheet.status() == 200 {
      expect places_of(sheet).contains("c 0-60")
      expect has_changed_turnings(sheet) == (sheet.int_at("places.size") < 5)
    }
  })
}

// Returns the address's path.
fn save_salon_address(customer: TestClient) -> Text {
  home = new_address(customer)
  for answer in ["salon", "left", "0", "right"] { _ = say(customer, home, answer) }

  expect customer.put("{home}/directions", "").json_at("places.0.stretch")
    == `{"lane":"home","from_metres":20,"to_metres":60}`
  home
}

// Where the route leaves the main road, and where the motorcycle stops.
fn route_of(sheet: Reply) -> Text {
  leaves_at = sheet.text_at("places.0.directions.steps.1.from")
  "{leaves_at} {sheet.json_at("places.0.directions.motorcycle_stop")}"
}

const walk_from_p = `p {"junction":"p","metres_on_foot":160}`

test "a courier rides round, unless walking is less effort" {
  with_server(() => {
    further = each(20, 560, 561)
    (mapper, ann) = (map_area("kibera", sample.salon_json(further), lanes: 5), sign_up("ann"))
    expect mapper.patch("/areas/kibera/map", sample.ride_round_json).status() == 200
    expect route_of(ann.get("{save_salon_address(ann)}/directions"))
      == if further <= 560 { "q null" } else { walk_from_p }
  })
}

test "a saved walk is kept when a way to ride is mapped, until she saves again" {
  with_server(() => {
    (mapper, ann) = (map_area("kibera", sample.salon_json(20), lanes: 5), sign_up("ann"))
    path = "{save_salon_address(ann)}/directions"
    expect route_of(ann.get(path)) == walk_from_p
    expect mapper.patch("/areas/kibera/map", sample.ride_round_json).status() == 200
    expect route_of(ann.get(path)) == walk_from_p
    expect route_of(ann.put(path, "")) == "q null"
  })
}

fn correct(courier: TestClient, landmark: Str, area: Str = "kibera") -> Reply {
  courier.post("/areas/{area}/landmarks/{landmark}/corrections", `{"fault":"gone"}`)
}

test "each courier lowers a landmark's trust once, even if they all report together" {
  with_server(() => {
    mapper = map_area("kibera")
    (cy, di) = (new_courier("cy"), new_courier("di"))
    expect correct(mapper, "mosque").status() == 403 and correct(cy, "church").status() == 404
    expect correct(cy, "tank").int_at("trust") == 50
    _ = simulate(
      only: [],
      () => tasks.map_index(4, at => correct(if at < 2 { cy } else { di }, "mosque")),
    )
    expect cy.delete("/me").status() == 204
    expect mapper.get("/areas/kibera/corrections").json_at("landmarks.0")
      == `{"landmark":"mosque","trust":25,"is_doubted":true,"faults":["gone","gone"]}`
  })
}

test "corrections last until a mapper clears them or removes the landmark" {
  with_server(() => {
    (mapper, cy) = (map_area("kibera"), new_courier("cy"))
    for landmark in ["mosque", "tank", "blue"] { _ = correct(cy, landmark) }

    expect cy.delete("/areas/kibera/landmarks/mosque/corrections").status() == 403
    expect mapper.delete("/areas/kibera/landmarks/mosque/corrections").status() == 204
    _ = mapper.patch("/areas/kibera/map", `{"landmarks":{"tank":null}}`)
    _ = mapper.patch("/areas/kibera/map", sample.map_json)
    left = mapper.get("/areas/kibera/corrections")
    expect left.int_at("landmarks.size") == 1 and left.text_at("landmarks.0.landmark") == "blue"
  })
}

test "directions prefer trusted landmarks, and leave out doubted ones" {
  with_server(() => {
    _ = map_area("kibera")
    (ann, cy, di) = (sign_up("ann"), new_courier("cy"), new_courier("di"))
    home = new_address(ann)
    for answer in ["mosque", "left", "1", "straight", "yes"] { _ = say(ann, home, answer) }

    path = "{home}/directions"
    expect ann.put(path, "").json_at("places.0.directions.steps.2.landmarks") == `["tank"]`
    _ = correct(cy, "tank")
    expect cy.get(path).json_at("places.0.directions.steps.2.landmarks") == `["blue"]`

    _ = correct(cy, "mosque")
    expect cy.get(path).json_at("doubted_landmarks") == "[]"
    _ = correct(di, "mosque")
    sheet = cy.get(path)
    expect sheet.text_at("places.0.directions.steps.1.text")
      == "Turn left at Toi Market into an unnamed lane. Go 100 m."
    expect sheet.json_at("doubted_landmarks") == `["Makina Mosque"]`

    // A new customer who names it is asked for something else.
    asked = say(ann, new_address(ann), "mosque")
    expect asked.json_at("set_aside") == `["mosque"]`
      and asked.text_at("question.id") == "2-landmark"
  })
}

test "couriers are still warned once a mapper has moved the landmark that an address was found by" {
  with_server(() => {
    mapper = map_area("kibera")
    (ann, cy, di) = (sign_up("ann"), new_courier("cy"), new_courier("di"))
    home = new_address(ann)
    _ = say(ann, home, "green kiosk")
    path = "{home}/directions"
    expect ann.put(path, "").text_at("places.0.stretch.lane") == "far-lane"
    for courier in [cy, di] { _ = correct(courier, "green") }

    mended = `{"landmarks":{"green":{"name":"Green Kiosk","lane":"school-lane","metres":50,"side":"right"}}}`
    _ = mapper.patch("/areas/kibera/map", each(mended, `{"landmarks":{"green":null}}`))
    _ = mapper.delete("/areas/kibera/landmarks/green/corrections")
    expect cy.get(path).json_at("has_moved_landmarks") == "true"
    expect ann.put(path, "").json_at("has_moved_landmarks") == "false"
  })
}

// The map has the mosque's lane, and the well's and the school's at its top. Bob and Cy are its
// couriers, and Ann has answered nothing about her address, whose path is `home`.
data Cast { mapper: TestClient, ann: TestClient, bob: TestClient, cy: TestClient, home: Text }

fn school_path_cast() -> Cast {
  (mapper, ann) = (map_area("kibera", sample.mosque_lane_json, lanes: 3), sign_up("ann"))
  redraw(mapper, sample.school_path_json)
  Cast { mapper, bob: new_courier("bob"), cy: new_courier("cy"), home: new_address(ann), ann }
}

// `spot` is a lane, an end, a distance and a side, as in "c top 30 left".
fn report(courier: TestClient, address: Str, spot: Str) -> Reply {
  [lane, from, metres, side] = spot.words().list() else panic("a spot has four words")
  body = json.object()
    .put("lane", lane)
    .put("from", from)
    .put("metres", metres.to_int() else panic("that isn't a distance"))
    .put("side", side)
  courier.post("{address}/finds", body.finish())
}

// Returns the new find's id.
fn found(courier: TestClient, address: Str, spot: Str) -> Text {
  reply = report(courier, address, spot)
  id = reply.text_at("id")
  expect reply.status() == 201 and reply.body == json.object().put("id", id).finish()
  id
}

fn refusal_of(reply: Reply) -> Text { "{reply.status()} {reply.text_at("error")}" }

test "only the area's couriers report a find, and only of a spot on its map" {
  with_server(() => {
    Cast { mapper, ann, bob, home, .. } = school_path_cast()
    for spot in ["c top 0 left", "c top 60 left", "c market 30 left", "zz top 30 left"] {
      expect refusal_of(report(bob, home, spot)) == "422 bad_spot"
    }

    _ = map_area("mathare")
    far = new_courier("far", "mathare")
    for spot in ["c top 30 left", "c top 0 left"] {
      expect refusal_of(report(ann, home, spot)) == "403 not_courier"
      expect report(far, home, spot).status() == 404 and report(mapper, home, spot).status() == 404
      expect report(bob, "/addresses/nowhere", spot).status() == 404
    }

    expect found(bob, home, "c top 30 left") != found(bob, home, "c top 30 left")
    expect refusal_of(bob.get("{home}/directions")) == "409 not_saved"

    _ = log_in("root").put("/areas/kibera/crew/ann", `{"duties":["courier"]}`)
    _ = found(ann, home, "c top 30 left")
    expect ann.delete(home).status() == 204 and report(bob, home, "c top 30 left").status() == 404
  })
}

fn finds_of(address: Reply) -> List<Text> { stretches_of(address, "finds") }

// Returns her directions.
fn save_both_lanes(ann: TestClient, home: Str) -> Reply {
  sheet = save_after(ann, home, ["mosque", "left", "1", "unsure"])
  expect places_of(sheet) == "uncertain: b 0-60, c 0-60"
  sheet
}

test "a courier's later find replaces their earlier one, and she can reject it" {
  with_server(() => {
    Cast { ann, bob, home, .. } = school_path_cast()
    (sheet, before) = (save_both_lanes(ann, home), ann.get(home))
    (first, second) = (found(bob, home, "c top 30 left"), found(bob, home, "c school 20 right"))
    shown = ann.get(home)
    expect finds_of(shown) == ["c 35-45"] and shown.text_at("finds.0.id") == second
    expect shown.text_at("finds.0.directions.door_side") == "left"
    expect shown.body.replace(shown.json_at("finds"), "[]") == before.body

    expect ann.delete("{home}/finds/{first}").status() == 404
    expect bob.delete("{home}/finds/{second}").status() == 404
    expect ann.delete("{new_address(ann)}/finds/{second}").status() == 404
    expect ann.delete("{home}/finds/{second}").status() == 204
    expect ann.get(home).body == before.body and ann.get("{home}/directions").body == sheet.body
  })
}

test "the reply to an answer says whether each find fits her answers now" {
  with_server(() => {
    Cast { ann, bob, home, .. } = school_path_cast()
    _ = save_both_lanes(ann, home)
    _ = found(bob, home, "c top 30 left")
    answered = say(ann, home, "no")
    expect answered.json_at("finds.0.fits_answers") == "false"
      and answered.body == ann.get(home).body
    expect ann.delete("{home}/answers/5").json_at("finds.0.fits_answers") == "true"
  })
}

test "the newest 10 finds wait, even if their couriers leave" {
  with_server(() => {
    Cast { ann, home, .. } = school_path_cast()
    (root, couriers) = (log_in("root"), List.filled_by(11, n => new_courier("courier{n}")))
    for n, courier in couriers { _ = found(courier, home, "c top {n + 10} left") }

    newest = List.filled_by(10, n => "c {15 - n}-{25 - n}")
    expect finds_of(ann.get(home)) == newest
    expect couriers[10].delete("/me").status() == 204
    expect root.put("/areas/kibera/crew/courier9", `{"duties":[]}`).status() == 204
    expect finds_of(ann.get(home)) == newest

    // Someone who joins under the same name is another courier.
    _ = found(new_courier("courier10"), home, "b top 30 left")
    expect finds_of(ann.get(home)) == ["b 25-35"] + newest[..9]
  })
}

fn accept(customer: TestClient, address: Str, find: Str) -> Reply {
  customer.put("{address}/confirmation", json.object().put("find", find).finish())
}

fn is_confirmed(sheet: Reply) -> Bool { sheet.json_at("is_confirmed") == "true" }

fn door_side(sheet: Reply) -> Text { sheet.text_at("places.0.directions.door_side") }

fn stop_of(sheet: Reply) -> Text { sheet.json_at("places.0.directions.motorcycle_stop") }

// Ann saves both lanes, and accepts Bob's find on the footpath. Returns her directions.
fn Cast.confirm_footpath(self) -> Reply {
  _ = save_both_lanes(@ann, @home)
  sheet = accept(@ann, @home, found(@bob, @home, "c top 30 left"))
  expect places_of(sheet) == "certain: c 25-35"
  sheet
}

test "a find changes nothing until she accepts it, and is then her one place" {
  with_server(() => {
    Cast { mapper, ann, bob, cy, home } = school_path_cast()
    saved = save_both_lanes(ann, home)
    find = found(bob, home, "c top 30 left")
    shown = ann.get(home)
    expect finds_of(shown) == ["c 25-35"] and shown.json_at("finds.0.fits_answers") == "true"
    for other in [bob, mapper] { expect accept(other, home, find).status() == 404 }

    expect cy.get("{home}/directions").body == saved.body and not is_confirmed(saved)

    accepted = accept(ann, home, find)
    sheet = cy.get("{home}/directions")
    expect places_of(sheet) == "certain: c 25-35" and is_confirmed(sheet)
    expect door_side(sheet) == "left" and stop_of(sheet) == `{"junction":"top","metres_on_foot":35}`
    expect sheet.body == accepted.body
    expect sheet.json_at("places.0.directions") == shown.json_at("finds.0.directions")

    address = ann.get(home)
    expect address.int_at("places_left") == 1 and address.json_at("question") == "null"
    expect address.json_at("finds") == "[]" and accept(ann, home, find).status() == 404
    answer = json.object().put("question", shown.text_at("question.id")).put("answer", "no")
    expect refusal_of(ann.post("{home}/answers", answer.finish())) == "409 confirmed"
    expect bob.delete("{home}/confirmation").status() == 404
  })
}

test "a find outranks a miscount, and withdrawing it brings back what she had saved" {
  with_server(() => {
    Cast { ann, bob, home, .. } = school_path_cast()
    saved = save_after(ann, home, ["mosque", "left", "0", "right"])
    expect places_of(saved) == "certain: a 50-200"
    before = ann.get(home)
    find = found(bob, home, "b top 58 right")
    expect ann.get(home).json_at("finds.0.fits_answers") == "false"

    sheet = accept(ann, home, find)
    expect places_of(sheet) == "certain: b 53-60"
    expect door_side(sheet) == "right" and stop_of(sheet) == "null"
    expect refusal_of(ann.delete("{home}/answers/1")) == "409 confirmed"
    expect ann.put("{home}/directions", "").body == sheet.body

    expect ann.delete("{home}/confirmation").status() == 204
    expect ann.get("{home}/directions").body == saved.body and not is_confirmed(saved)
    expect ann.get(home).body == before.body and before.int_at("answers.size") == 4
  })
}

test "she can accept a find without answering or saving, and both outlast a crash" {
  with_server(() => {
    Cast { ann, bob, cy, home, .. } = school_path_cast()
    (find, path) = (found(bob, home, "a market 3 right"), "{home}/directions")
    expect refusal_of(bob.get(path)) == "409 not_saved"
    kill()
    start([])
    expect accept(ann, home, find).status() == 200
    kill()
    start([])
    expect places_of(cy.get(path)) == "certain: a 0-8" and door_side(cy.get(path)) == "right"
    expect ann.get(home).json_at("is_saved") == "true" and ann.put(path, "").status() == 200

    expect ann.delete("{home}/confirmation").status() == 204
    expect refusal_of(cy.get(path)) == "409 not_saved"
    expect ann.get(home).json_at("is_saved") == "false"
    expect ann.delete("{home}/confirmation").status() == 404
  })
}

test "accepting a find clears the others, and replaces an earlier confirmation" {
  with_server(() => {
    cast = school_path_cast()
    Cast { ann, bob, cy, home, .. } = cast
    _ = cast.confirm_footpath()
    (replaced, by_cy) = (found(bob, home, "a top 9 left"), found(cy, home, "b top 9 left"))
    by_bob = found(bob, home, "a top 20 left")
    expect accept(ann, home, replaced).status() == 404

    // It's her answers that they're compared with, and not her confirmed place.
    shown = ann.get(home)
    expect finds_of(shown) == ["a 175-185", "b 4-14"]
    expect shown.json_at("finds.0.fits_answers") == "false"
    expect shown.json_at("finds.1.fits_answers") == "true"

    expect places_of(accept(ann, home, by_cy)) == "certain: b 4-14"
    expect accept(ann, home, by_bob).status() == 404
    expect ann.delete("{home}/confirmation").status() == 204
    expect places_of(cy.get("{home}/directions")) == "uncertain: b 0-60, c 0-60"
  })
}

// Whether the landmarks or the counts that a sheet relies on have been doubted or have changed.
fn warnings_of(sheet: Reply) -> Text {
  fields = ["doubted_landmarks", "has_moved_landmarks", "has_changed_turnings"]
  fields.map(field => sheet.json_at(field)).join(" ")
}

fn is_out_of_date(sheet: Reply) -> Bool { sheet.json_at("is_out_of_date") == "true" }

test "a confirmed place relies on no landmark or count, but what she had saved still does" {
  with_server(() => {
    cast = school_path_cast()
    Cast { mapper, ann, bob, cy, home } = cast
    expect cast.confirm_footpath().contains("Mosque")
    for courier in [bob, cy] { _ = correct(courier, "mosque") }

    redraw(
      mapper,
      `{"landmarks":{"mosque":{"name":"Makina Mosque","lane":"a","metres":60,"side":"left"}}}`,
    )
    redraw(
      mapper,
      `{"junctions":{"up":{"at":{"east":100,"north":260}}},"lanes":{"n":{"from":"top","to":"up","kind":"lane"}}}`,
    )
    sheet = ann.get("{home}/directions")
    expect places_of(sheet) == "certain: c 25-35" and warnings_of(sheet) == "[] false false"
    expect not is_out_of_date(sheet) and not sheet.contains("osque")
    expect ann.get(home).int_at("places_left") == 1 and ann.get(home).json_at("question") == "null"

    expect ann.delete("{home}/confirmation").status() == 204
    earlier = ann.get("{home}/directions")
    expect places_of(earlier) == "uncertain: b 0-60, c 0-60"
    expect warnings_of(earlier) == `["Makina Mosque"] true true`
  })
}

const moved_school = `{"junctions":{"school":{"at":{"east":171,"north":200}}}}`

test "while its lane is redrawn, a find has no directions, and can't be accepted or saved" {
  with_server(() => {
    cast = school_path_cast()
    Cast { mapper, ann, bob, cy, home } = cast
    (confirmed, path) = (cast.confirm_footpath(), "{home}/directions")
    early = found(cy, home, "c top 31 left")
    redraw(mapper, each(moved_school, `{"lanes":{"c":null}}`))
    stale = cy.get(path)
    expect is_confirmed(stale) and is_out_of_date(stale) and places_of(stale) == "certain: c 25-35"
    expect stale.json_at("places.0.directions") == "null"
    expect refusal_of(ann.put(path, "")) == "409 out_of_date"
    expect refusal_of(accept(ann, home, early)) == "409 out_of_date"
    expect ann.get(home).json_at("finds.0.directions") == "null"
    expect ann.get(home).json_at("finds.0.fits_answers") == "false"

    redraw(mapper, sample.school_path_json)
    expect cy.get(path).body == confirmed.body

    redraw(mapper, moved_school)
    sheet = accept(ann, home, found(bob, home, "c top 32 left"))
    expect places_of(sheet) == "certain: c 27-37" and not is_out_of_date(sheet)
  })
}

const lane_to_school = `{"lanes":{"d":{"from":"e","to":"school","kind":"lane"}}}`
const stop_at_school = `{"junction":"school","metres_on_foot":10}`

test "the route to a find may enter its lane by the other end, with the door on the other side" {
  with_server(() => {
    Cast { mapper, ann, bob, home, .. } = school_path_cast()
    redraw(mapper, lane_to_school)
    sheet = accept(ann, home, found(bob, home, "c top 55 left"))
    expect places_of(sheet) == "certain: c 50-60"
    expect stop_of(sheet) == stop_at_school and door_side(sheet) == "right"
  })
}

test "a confirmed route is kept until she saves again, which leaves her waiting finds alone" {
  with_server(() => {
    Cast { mapper, ann, bob, home, .. } = school_path_cast()
    path = "{home}/directions"
    by_top = stop_of(accept(ann, home, found(bob, home, "c top 55 left")))
    _ = found(bob, home, "b top 30 left")
    redraw(mapper, lane_to_school)
    expect stop_of(bob.get(path)) == by_top and by_top == `{"junction":"top","metres_on_foot":60}`
    expect stop_of(ann.put(path, "")) == stop_at_school and stop_of(bob.get(path)) == stop_at_school
    expect finds_of(ann.get(home)) == ["b 25-35"]

    redraw(mapper, `{"lanes":{"d":null}}`)
    expect stop_of(bob.get(path)) == by_top and door_side(bob.get(path)) == "left"
  })
}

fn move(mapper: TestClient, junction: Str, east: Int, north: Int) {
  redraw(mapper, sample.move(junction, east, north))
}

// Whether each of a sheet's places has directions.
fn has_directions(sheet: Reply) -> List<Bool> {
  List.filled_by(
    sheet.int_at("places.size"),
    at => sheet.json_at("places.{at}.directions") != "null",
  )
}

test "saved places keep their directions through a nudge, measured from when she last saved" {
  with_server(() => {
    Cast { mapper, ann, bob, home, .. } = school_path_cast()
    _ = save_both_lanes(ann, home)
    path = "{home}/directions"
    move(mapper, "school", 160, 201)
    nudged = bob.get(path)
    expect places_of(nudged) == "uncertain: b 0-60, c 0-60"
      and has_directions(nudged) == [true, true]
    expect not is_out_of_date(nudged) and warnings_of(nudged) == "[] false false"

    move(mapper, "school", 160, 211)
    moved = bob.get(path)
    expect places_of(moved) == "uncertain: b 0-60, c 0-60"
      and has_directions(moved) == [true, false]
    expect is_out_of_date(moved)

    _ = ann.put(path, "")
    move(mapper, "school", 159, 216)
    expect has_directions(bob.get(path)) == [true, true] and not is_out_of_date(bob.get(path))
  })
}

test "a waiting find keeps its directions through a nudge, and can be accepted" {
  with_server(() => {
    Cast { mapper, ann, bob, home, .. } = school_path_cast()
    _ = save_both_lanes(ann, home)
    find = found(bob, home, "c top 30 left")
    move(mapper, "school", 160, 201)
    shown = ann.get(home)
    expect finds_of(shown) == ["c 25-35"] and shown.json_at("finds.0.fits_answers") == "true"

    sheet = accept(ann, home, find)
    expect places_of(sheet) == "certain: c 25-35" and is_confirmed(sheet)
    expect door_side(sheet) == "left"
    expect sheet.json_at("places.0.directions") == shown.json_at("finds.0.directions")
  })
}

test "a confirmed door has directions just while its lane is within 10 m of where it was" {
  with_server(() => {
    Cast { mapper, ann, bob, home, .. } = school_path_cast()
    _ = accept(ann, home, found(bob, home, "c top 30 left"))
    path = "{home}/directions"
    move(mapper, "school", 168, 206)
    sheet = bob.get(path)
    expect places_of(sheet) == "certain: c 25-35" and is_confirmed(sheet)
    expect door_side(sheet) == "left" and stop_of(sheet) == `{"junction":"top","metres_on_foot":35}`
    kill()
    start([])
    expect bob.get(path).body == sheet.body

    move(mapper, "school", 168, 207)
    expect has_directions(bob.get(path)) == [false] and is_out_of_date(bob.get(path))
    expect refusal_of(ann.put(path, "")) == "409 out_of_date"
    move(mapper, "school", 161, 200)
    expect bob.get(path).body == sheet.body
  })
}

test "accepting a find, or saving it again, doesn't restart the measure of a nudge" {
  with_server(() => {
    Cast { mapper, ann, bob, home, .. } = school_path_cast()
    (find, path) = (found(bob, home, "c top 30 left"), "{home}/directions")
    move(mapper, "school", 166, 200)
    expect accept(ann, home, find).status() == 200 and ann.put(path, "").status() == 200
    move(mapper, "school", 172, 200)
    expect is_out_of_date(bob.get(path))

    sheet = accept(ann, home, found(bob, home, "c top 32 left"))
    expect places_of(sheet) == "certain: c 27-37" and not is_out_of_date(sheet)
  })
}

test "directions on a nudged lane are worded for today's map" {
  with_server(() => {
    Cast { mapper, ann, bob, home, .. } = school_path_cast()
    _ = accept(ann, home, found(bob, home, "b top 20 right"))
    move(mapper, "top", 100, 204)
    sheet = bob.get("{home}/directions")
    expect places_of(sheet) == "certain: b 15-25" and door_side(sheet) == "right"
    expect sheet.text_at("places.0.directions.steps.1.lane") == "a"
    expect sheet.int_at("places.0.directions.steps.1.metres") == 204
  })
}

fn bend_footpath(mapper: TestClient, bends: Str) {
  redraw(
    mapper,
    `{"lanes":{"c":{"from":"top","to":"school","kind":"footpath","bends":[` + bends + "]}}}",
  )
}

test "a confirmed door outlasts a nudge to a bend, but not its removal" {
  with_server(() => {
    Cast { mapper, ann, bob, home, .. } = school_path_cast()
    bend_footpath(mapper, sample.point(130, 210))
    _ = accept(ann, home, found(bob, home, "c top 10 left"))
    bend_footpath(mapper, sample.point(130, 205))
    sheet = bob.get("{home}/directions")
    expect places_of(sheet) == "certain: c 5-15" and door_side(sheet) == "left"

    bend_footpath(mapper, "")
    expect is_out_of_date(bob.get("{home}/directions"))
  })
}

test "swapping its lane's ends makes a confirmed door out of date" {
  with_server(() => {
    Cast { mapper, ann, bob, home, .. } = school_path_cast()
    _ = accept(ann, home, found(bob, home, "c top 30 left"))
    redraw(mapper, `{"lanes":{"c":{"from":"school","to":"top","kind":"footpath"}}}`)
    expect is_out_of_date(bob.get("{home}/directions"))
  })
}

test "an acceptance that crosses with a nudge works, and keeps the spot that the courier gave" {
  with_server(() => {
    Cast { mapper, ann, bob, home, .. } = school_path_cast()
    find = found(bob, home, "c school 20 right")
    statuses = simulate(only: [], () => tasks.map_index(2, at => match at {
      0 => accept(ann, home, find).status()
      else => mapper.patch("/areas/kibera/map", sample.move("school", 168, 200)).status()
    }))

    sheet = bob.get("{home}/directions")
    expect statuses == [200, 200] and places_of(sheet) == "certain: c 43-53"
    expect door_side(sheet) == "left"
  })
}

test "a find that's accepted, rejected and replaced at once is her place only if she's told so" {
  with_server(() => {
    Cast { ann, bob, home, .. } = school_path_cast()
    find = found(bob, home, "c top 30 left")
    statuses = simulate(only: [], () => tasks.map_index(3, at => match at {
      0 => accept(ann, home, find).status()
      1 => ann.delete("{home}/finds/{find}").status()
      else => report(bob, home, "b top 30 left").status()
    }))

    // Whichever came first took the find, so Bob's new one was never cleared.
    expect statuses is [200, 404, 201] | [404, 204, 201] | [404, 404, 201]
    expect finds_of(ann.get(home)) == ["b 25-35"]
    sheet = ann.get("{home}/directions")
    expect if statuses[0] == 200 {
      places_of(sheet) == "certain: c 25-35"
    } else {
      sheet.status() == 409
    }
  })
}

test "reports that cross with her answer are all kept, and so is the answer" {
  with_server(() => {
    Cast { ann, bob, cy, home, .. } = school_path_cast()
    statuses = simulate(only: [], () => tasks.map_index(3, at => match at {
      0 => ann.post("{home}/answers", `{"question":"1-landmark","answer":"mosque"}`).status()
      1 => report(bob, home, "b top 30 left").status()
      else => report(cy, home, "c top 30 left").status()
    }))

    expect statuses == [200, 201, 201] and ann.get(home).int_at("answers.size") == 1
    expect finds_of(ann.get(home)).sorted() == ["b 25-35", "c 25-35"]
  })
}

test "a save that crosses with a withdrawal never brings the confirmation back" {
  with_server(() => {
    cast = school_path_cast()
    Cast { ann, home, .. } = cast
    _ = cast.confirm_footpath()
    statuses = simulate(only: [], () => tasks.map_index(2, at => match at {
      0 => ann.put("{home}/directions", "").status()
      else => ann.delete("{home}/confirmation").status()
    }))

    expect statuses[1] == 204
    expect places_of(ann.get("{home}/directions")) == "uncertain: b 0-60, c 0-60"
  })
}

test "a retried acceptance gets its first reply, and clears no later find" {
  with_server(() => {
    Cast { ann, bob, home, .. } = school_path_cast()
    (retrier, find) = (ann.with_header("idempotency-key", "k"), found(bob, home, "c top 30 left"))
    first = accept(retrier, home, find)
    _ = found(bob, home, "b top 30 left")
    expect first.status() == 200 and accept(retrier, home, find).body == first.body
    expect finds_of(ann.get(home)) == ["b 25-35"]
  })
}

test "whatever fails, an acknowledged find is waiting or confirmed, and never both" {
  with_server(() => {
    Cast { ann, bob, cy, home, .. } = school_path_cast()
    find = found(bob, home, "c top 30 left")
    (accepted, reported) =
      simulate(() => (accept(ann, home, find), report(cy, home, "b top 30 left")))
    (sheet, waiting) = (ann.get("{home}/directions"), finds_of(ann.get(home)))
    expect (sheet.status() == 200) != waiting.has("c 25-35")
    if accepted.end is :status(200) { expect places_of(sheet) == "certain: c 25-35" }
    if reported.end is :status(201) { expect waiting.has("b 25-35") }
  })
}

fn lane_from_top(mapper: TestClient, id: Str, to: Str, kind: Str) {
  lane = json.object().put("from", "top").put("to", to).put("kind", kind)
  redraw(mapper, json.object().object("lanes", json.object().object(id, lane)).finish())
}

// Whether a find at this spot fits her answers.
fn Cast.fits_answers(self, spot: Str) -> Bool {
  _ = found(@bob, @home, spot)
  @ann.get(@home).json_at("finds.0.fits_answers") == "true"
}

test "widening her footpath doesn't rule out her door, even if it's mapped as a new lane" {
  with_server(() => {
    cast = school_path_cast()
    Cast { mapper, ann, home, .. } = cast
    move(mapper, "up", 100, 260)
    lane_from_top(mapper, "d", "up", "footpath")
    answers = ["mosque", "left", "1", "unsure", "yes", "unsure", "left"]
    expect places_of(save_after(ann, home, answers)) == "uncertain: c 0-60, d 0-60"

    (id, is_new) = each(("c", false), ("c2", true), ("c", true))
    if is_new { redraw(mapper, `{"lanes":{"c":null}}`) }
    lane_from_top(mapper, id, "school", "lane")
    kill()
    start([])

    sheet = save_after(ann, home, [])
    expect places_of(sheet)
      == if is_new { "uncertain: d 0-60, {id} 0-60" } else { "uncertain: c 0-60, d 0-60" }
    expect sheet.json_at("places.{if is_new { 1 } else { 0 }}.directions.motorcycle_stop") == "null"
    expect cast.fits_answers("{id} top 30 left")
  })
}

test "nor does narrowing her lane, and a footpath that becomes a lane is listed too" {
  with_server(() => {
    Cast { mapper, ann, home, .. } = school_path_cast()
    move(mapper, "up", 100, 260)
    lane_from_top(mapper, "d", "up", "lane")
    answers = ["mosque", "left", "1", "unsure", "no", "unsure", "left"]
    expect places_of(save_after(ann, home, answers)) == "uncertain: b 0-60, d 0-60"

    lane_from_top(mapper, "b", "well", "footpath")
    expect places_of(save_after(ann, home, [])) == "uncertain: b 0-60, d 0-60"
    lane_from_top(mapper, "c", "school", "lane")
    expect places_of(save_after(ann, home, [])) == "uncertain: b 0-60, c 0-60, d 0-60"
  })
}

// The well is straight on from the top, and the lane to the school forks about 45 degrees right.
fn fork_cast(school_east: Int, school_north: Int) -> Cast {
  cast = school_path_cast()
  lane_from_top(cast.mapper, "c", "school", "lane")
  move(cast.mapper, "well", 100, 260)
  move(cast.mapper, "school", school_east, school_north)
  cast
}

test "a nudge at a fork doesn't rule out the branch that her turn fitted" {
  with_server(() => {
    cast = fork_cast(140, 242)
    Cast { mapper, ann, bob, home, .. } = cast
    answers = ["mosque", "left", "1", "straight", "unsure", "left"]
    expect places_of(save_after(ann, home, answers)) == "uncertain: b 0-60, c 0-58"

    move(mapper, "school", 142, 241)
    kill()
    start([])
    expect ann.get(home).int_at("places_left") == 2 and ann.get(home).json_at("question") == "null"
    expect not has_changed_turnings(bob.get("{home}/directions"))
    expect cast.fits_answers("c top 30 left")
    expect places_of(save_after(ann, home, [])) == "uncertain: b 0-60, c 0-58"
  })
}

test "a nudge at a fork adds a branch just while her turn fits it" {
  with_server(() => {
    Cast { mapper, ann, bob, home, .. } = fork_cast(142, 241)
    answers = ["mosque", "left", "1", "straight", "left"]
    expect places_of(save_after(ann, home, answers)) == "certain: b 0-60"

    move(mapper, "school", 140, 242)
    expect places_of(bob.get("{home}/directions")) == "certain: b 0-60"
    expect places_of(save_after(ann, home, [])) == "uncertain: b 0-60, c 0-58"
    move(mapper, "school", 142, 241)
    expect places_of(save_after(ann, home, [])) == "certain: b 0-60"
  })
}

// Adds or replaces a landmark, on the left.
fn put_landmark(mapper: TestClient, id: Str, name: Str, lane: Str, metres: Int) {
  landmark =
    json.object().put("name", name).put("lane", lane).put("metres", metres).put("side", "left")
  redraw(mapper, json.object().object("landmarks", json.object().object(id, landmark)).finish())
}

const what_else = "What else do you pass on your way home?"

test "a name stays set aside when a new landmark takes the removed one's id" {
  with_server(() => {
    Cast { mapper, ann, bob, cy, home } = school_path_cast()
    put_landmark(mapper, "mpesa", "M-Pesa", "b", 20)
    expect places_of(save_after(ann, home, ["mpesa", "left", "0", "left"])) == "certain: b 20-60"

    redraw(mapper, `{"landmarks":{"mpesa":null}}`)
    (name, lane, metres) = each(("Otieno's M-Pesa", "c", 30), ("M-Pesa", "b", 20))
    put_landmark(mapper, "mpesa", name, lane, metres)
    kill()
    start([])
    expect ann.get(home).json_at("set_aside") == `["mpesa"]`
    expect ann.get(home).text_at("question.text") == what_else
    expect warnings_of(bob.get("{home}/directions")) == "[] true false"

    // She never named the new one, so doubting it is no warning about her address.
    for courier in [bob, cy] { _ = correct(courier, "mpesa") }

    expect warnings_of(bob.get("{home}/directions")) == "[] true false"
    expect mapper.delete("/areas/kibera/landmarks/mpesa/corrections").status() == 204

    sheet = save_after(ann, home, [])
    expect sheet.text_at("status") == "uncertain" and sheet.int_at("places.size") == 7
    expect warnings_of(sheet) == "[] false false"
  })
}

test "a landmark that's replaced without being removed is still the one that she named" {
  with_server(() => {
    Cast { mapper, ann, home, .. } = school_path_cast()
    put_landmark(mapper, "mpesa", "M-Pesa", "b", 20)
    saved = save_after(ann, home, ["mpesa", "left", "0", "left"])
    put_landmark(mapper, "mpesa", "M-Pesa", "b", 20)
    expect ann.get("{home}/directions").body == saved.body

    put_landmark(mapper, "mpesa", "Otieno's M-Pesa", "c", 30)
    expect warnings_of(ann.get("{home}/directions")) == "[] true false"
    expect places_of(save_after(ann, home, [])) == "certain: c 30-60"
  })
}

// Ann doesn't pass the M-Pesa at the top of the mosque's lane.
fn Cast.save_before_mpesa(self) {
  put_landmark(@mapper, "m1", "M-Pesa", "a", 180)
  expect places_of(save_after(@ann, @home, ["mosque", "left", "0", "no", "left"]))
    == "certain: a 50-180"
}

test "a no doesn't pass to a new landmark that takes the removed one's id" {
  with_server(() => {
    cast = school_path_cast()
    Cast { mapper, ann, home, .. } = cast
    cast.save_before_mpesa()
    redraw(mapper, `{"landmarks":{"m1":null}}`)
    put_landmark(mapper, "m1", "M-Pesa", "a", 70)
    expect ann.get(home).int_at("places_left") == 2
    expect ann.get(home).text_at("question.text")
      == "Do you pass M-Pesa before you reach your door?"
    expect places_of(save_after(ann, home, [])) == "uncertain: a 50-70, a 70-200"

    // Nor does one that's on its way.
    no = json.object().put("question", ann.get(home).text_at("question.id")).put("answer", "no")
    redraw(mapper, `{"landmarks":{"m1":null}}`)
    put_landmark(mapper, "m1", "M-Pesa", "a", 60)
    expect refusal_of(ann.post("{home}/answers", no.finish())) == "409 wrong_question"
  })
}

test "a no and a save that cross with the reuse of an id are never about the new landmark" {
  with_server(() => {
    Cast { mapper, ann, home, .. } = school_path_cast()
    put_landmark(mapper, "m1", "M-Pesa", "a", 180)
    _ = save_after(ann, home, ["mosque", "left", "0"])
    no = json.object()
      .put("question", ann.get(home).text_at("question.id"))
      .put("answer", "no")
      .finish()
    _ = simulate(only: [], () => tasks.map_index(3, at => match at {
      0 => {
        redraw(mapper, `{"landmarks":{"m1":null}}`)
        put_landmark(mapper, "m1", "M-Pesa", "a", 70)
      }
      1 => _ = ann.post("{home}/answers", no)
      else => _ = ann.put("{home}/directions", "")
    }))

    // Her last save was on the map with the first M-Pesa, with neither, or with the second.
    sheet = ann.get("{home}/directions")
    expect warnings_of(sheet) == match places_of(sheet) {
      "certain: a 50-180" => "[] true false"
      "uncertain: a 50-180, a 180-200" => "[] false false"  // She hadn't yet said no.
      "certain: a 50-200" | "uncertain: a 50-70, a 70-200" => "[] false false"
      else => panic("those places fit none of the maps")
    }

    expect places_of(save_after(ann, home, [])) == "uncertain: a 50-70, a 70-200"
  })
}

// The path of the last step in a sheet's first place.
fn last_step(sheet: Reply) -> Text {
  "places.0.directions.steps.{sheet.int_at("places.0.directions.steps.size") - 1}"
}

fn last_words(sheet: Reply) -> Text { sheet.text_at("{last_step(sheet)}.text") }

test "a door is said to be before a kiosk only if that's the first on its lane" {
  with_server(() => {
    Cast { mapper, ann, bob, home, .. } = school_path_cast()
    for metres in [27, 55] { put_landmark(mapper, "k{metres}", "Kiosk", "b", metres) }

    past_one = accept(ann, home, found(bob, home, "b top 30 left"))
    expect last_words(past_one).ends_with("The door is on your left within the next 10 m.")
    expect past_one.json_at("{last_step(past_one)}.landmarks") == "[]"
    expect last_words(accept(ann, home, found(bob, home, "b top 10 left")))
      .ends_with("within the next 10 m, before Kiosk on your left.")
  })
}

test "a door is no longer said to be before an M-Pesa once another comes first, even if it's doubted" {
  with_server(() => {
    cast = school_path_cast()
    Cast { mapper, bob, cy, home, .. } = cast
    cast.save_before_mpesa()
    path = "{home}/directions"
    expect last_words(bob.get(path)).ends_with("within the next 130 m, before M-Pesa on your left.")

    put_landmark(mapper, "m2", "Otieno's M-Pesa", "a", 70)
    expect last_words(bob.get(path)).ends_with("within the next 130 m.")
    for courier in [bob, cy] { expect correct(courier, "m2").status() == 200 }

    expect last_words(bob.get(path)).ends_with("within the next 130 m.")
  })
}

fn is_asked_if_she_passes(address: Reply) -> Bool {
  address.text_at("question.text").starts_with("Do you pass ")
}

test "after an unsure count in a large area, she's asked what else she passes" {
  with_server(() => {
    (_, ann) = (map_area("kibera", sample.grid_json(20), lanes: 760), sign_up("ann"))
    home = new_address(ann)
    for answer in ["Shop 10north0", "left"] { _ = say(ann, home, answer) }

    unsure = say(ann, home, "unsure")
    expect unsure.int_at("places_left") == 1_520 and unsure.text_at("question.text") == what_else
    expect is_asked_if_she_passes(say(ann, home, "unsure"))

    _ = ann.delete("{home}/answers/4")
    sheet = save_after(ann, home, ["Shop 10north1", "left", "0", "left"])
    expect places_of(sheet) == "certain: north-10-1 50-100"
    expect ann.get(home).json_at("question") == "null"
  })
}

test "she's asked whether she passes a landmark with 10 places left, but not with 11" {
  with_server(() => {
    Cast { mapper, ann, home, .. } = school_path_cast()
    shops = each(9, 10)
    for n in 0..shops { put_landmark(mapper, "s{n}", "Shop {n}", "a", 60 + 10 * n) }

    for answer in ["mosque", "left"] { _ = say(ann, home, answer) }

    counted = say(ann, home, "0")
    expect counted.int_at("places_left") == shops + 1
    expect if shops == 9 {
      is_asked_if_she_passes(counted)
    } else {
      counted.text_at("question.text") == what_else
    }
  })
}

test "an old session needs the password to delete the account" {
  with_server(() => {
    ann = sign_up("ann")
    wait(day)
    expect ann.delete("/me").status() == 403
    expect ann.call("DELETE", "/me", `{"password":"ann password"}`).status() == 204
  })
}

// Each run has a different fault: a crash, a power loss, a full disk or a failed sync.
test "whatever fails, acknowledged directions and corrections are kept, and a retry counts once" {
  with_server(() => {
    mapper = map_area("kibera")
    (ann, cy) = (sign_up("ann"), new_courier("cy"))
    home = new_address(ann)
    for answer in ["mosque", "left", "1"] { _ = say(ann, home, answer) }

    (saved, corrected) = simulate(() => (ann.put("{home}/directions", ""), correct(cy, "tank")))
    if saved.end is :status(200) {
      expect cy.get("{home}/directions").int_at("places.size") == 6
    }

    if corrected.end is :status(200) {
      expect mapper.get("/areas/kibera/corrections").int_at("landmarks.0.trust") == 50
    }

    expect correct(cy, "tank").int_at("trust") == 50
  })
}

// For the next three tests, which find each route by themselves, a customer is an area with its own
// resident, mapper and courier.
fn set_up_customer(name: Str) -> Customer {
  (mapper, resident) = (map_area(name), sign_up(name))
  (courier, spare) = (new_courier("{name}-courier", name), log_in(name))
  edit_json = """
    \{"lanes": \{"school-lane": \{"from": "cross", "to": "school", "kind": "lane", "name": "{name} Close",
      "bends": [\{"east": 150, "north": 100}]}},
    "landmarks": \{"shop": \{"name": "Shop", "nicknames": ["Duka"], "lane": "far-lane", "metres": 9, "side": "left"}}}
    """
  expect mapper.patch("/areas/{name}/map", edit_json).status() == 200
  home = save_school_address(resident, name)
  _ = courier.get("{home}/directions")
  _ = found(courier, home, "school-lane cross 30 left")
  _ = say(resident, new_address(resident, name), "kiosk")
  shop = new_address(resident, name)
  expect accept(resident, shop, found(courier, shop, "far-lane end 9 left")).status() == 200
  for landmark in ["tank", "green"] { _ = correct(courier, landmark, name) }

  _ = mapper.delete("/areas/{name}/landmarks/green/corrections")
  Customer {
    people: [resident, mapper, courier],
    staff: [log_in("root")],
    staff_only: ["PUT /areas/:area", "PUT /areas/:area/crew/:name"],
    refused: [(resident, "POST PATCH DELETE /areas/:area/*")],
    leavers: [(spare, spare.new_request("POST", "/logout", ""))],
  }
}

test "each route keeps customers apart" {
  set_time_limit(5m)

  // Any member may list the areas, read their maps, and live in any of them.
  access_test.run(with_server, set_up_customer, [
    :shared_reply("GET /areas"),
    :shared("GET /areas/:area/map"),
    :shared_input("POST /addresses", "area"),
  ])
}

test "no sequence of requests breaks a rule or causes a panic" (seed: request_search.Seed) {
  set_time_limit(120s)
  request_search.run(with_server, seed, set_up_customer)
}

test "nobody else can tell that Ann has an address" {
  set_time_limit(5m)
  two_worlds.run(with_server, worlds => {
    mapper = map_area("kibera")
    (ann, bo) = (sign_up("ann"), sign_up("bo"))
    _ = say(bo, new_address(bo), "kiosk")
    _ = worlds.secretly(
      owner: ann,
      outsiders: [bo, mapper, anonymous()],
      () => ann.post("/addresses", `{"area":"kibera","label":"Home"}`),
    )
    _ = say(bo, new_address(bo), "mosque")
  })
}

test "nobody else can tell what Ann answered, not even the area's courier" {
  set_time_limit(5m)
  two_worlds.run(with_server, worlds => {
    mapper = map_area("kibera")
    (ann, cy) = (sign_up("ann"), new_courier("cy"))
    home = new_address(ann)
    _ = ann.put("{home}/directions", "")
    _ = worlds.secretly_either(
      owner: ann,
      outsiders: [cy, mapper, log_in("root")],
      () => say(ann, home, "mosque"),
      () => say(ann, home, "kiosk"),
    )

    // If Ann sent this, it would be accepted in just one of the worlds.
    about_kiosk = Question.side("kiosk").id(Atlas(sample.survey()), 1)
    body = json.object().put("question", about_kiosk).put("answer", "right").finish()
    _ = cy.post("{home}/answers", body)

    // This door fits her answer in just one of the worlds.
    _ = found(cy, home, "far-lane end 9 left")
    expect cy.get("{home}/directions").status() == 200
  })
}

// Each world saves one address, since replies are dated, and a write takes simulated time.
test "only the area's couriers can tell which address Ann has saved directions for" {
  set_time_limit(5m)
  two_worlds.run(with_server, worlds => {
    (mapper, _) = (map_area("kibera"), map_area("mathare"))
    (ann, far) = (sign_up("ann"), new_courier("far", "mathare"))
    outsiders = [far, mapper, log_in("root")]
    (home, shop) = (new_address(ann), new_address(ann))
    _ = worlds.secretly_either(
      owner: ann,
      outsiders,
      () => ann.put("{home}/directions", ""),
      () => ann.put("{shop}/directions", ""),
    )
    for outsider in outsiders {
      _ = outsider.post("{home}/answers", `{"question":"1-landmark","answer":"kiosk"}`)
    }

    expect far.get("{home}/directions").status() == 404
  })
}

test "nobody else can tell which finds are waiting, not even their couriers" {
  set_time_limit(5m)
  two_worlds.run(with_server, worlds => {
    Cast { ann, bob, cy, home, .. } = school_path_cast()
    (by_bob, by_cy) = (found(bob, home, "c top 30 left"), found(cy, home, "b top 30 left"))
    _ = worlds.secretly_either(
      owner: ann,
      outsiders: [bob, cy],
      () => ann.delete("{home}/finds/{by_bob}"),
      () => ann.delete("{home}/finds/{by_cy}"),
    )
    for courier in [bob, cy] {
      _ = accept(courier, home, by_bob)
      _ = courier.post("{home}/answers", `{"question":"1-landmark","answer":"mosque"}`)
      _ = courier.delete("{home}/answers/1")
    }

    _ = found(bob, home, "c top 40 left")
  })
}
