// The requests that people make in the scenes.
import json
import server/scenarios { Reply, TestClient, anonymous, as_user }
import ../sample

pub fn sign_up(name: Str) -> TestClient {
  as_user(name).with_login(anonymous().post("/join", "name={name}&password={name}+password", :form))
}

pub fn log_in(name: Str) -> TestClient {
  as_user(name)
    .with_login(anonymous().post("/login", "name={name}&password={name}+password", :form))
}

// Makes an area with a sample's map, and returns its mapper.
pub fn map_area(area: Str, map: Str = sample.map_json, lanes: Int = 8) -> TestClient {
  (root, mapper) = (log_in("root"), sign_up("{area}-mapper"))
  _ = root.put("/areas/{area}", `{"name":"A neighbourhood"}`)
  _ = root.put("/areas/{area}/crew/{area}-mapper", `{"duties":["mapper"]}`)
  expect mapper.patch("/areas/{area}/map", map).int_at("lanes") == lanes
  mapper
}

pub fn new_courier(name: Str, area: Str = "kibera") -> TestClient {
  courier = sign_up(name)
  expect log_in("root").put("/areas/{area}/crew/{name}", `{"duties":["courier"]}`).status() == 204
  courier
}

pub fn redraw(mapper: TestClient, changes: Str) {
  expect mapper.patch("/areas/kibera/map", changes).status() == 200
}

pub fn move(mapper: TestClient, junction: Str, east: Int, north: Int) {
  redraw(mapper, sample.move(junction, east, north))
}

// Adds or replaces a landmark, on the left.
pub fn put_landmark(mapper: TestClient, id: Str, name: Str, lane: Str, metres: Int) {
  landmark =
    json.object().put("name", name).put("lane", lane).put("metres", metres).put("side", "left")
  redraw(mapper, json.object().object("landmarks", json.object().object(id, landmark)).finish())
}

// Returns the new address's path.
pub fn new_address(customer: TestClient, area: Str = "kibera") -> Text {
  body = json.object().put("area", area).put("label", "{customer.name} home").finish()
  "/addresses/{customer.post("/addresses", body).text_at("id")}"
}

// The id of the question that she's being asked.
pub fn question_id(customer: TestClient, address: Str) -> Text {
  customer.get(address).text_at("question.id")
}

// Answers the question that has this id. She states a direction of travel only if one is given.
pub fn answer(
  customer: TestClient,
  address: Str,
  question: Str,
  said: Str,
  travelling: Str? = none,
) -> Reply {
  var body = json.object().put("question", question).put("answer", said)
  if travelling is some(way) { body = body.put("travelling", way) }
  customer.post("{address}/answers", body.finish())
}

// Answers the question that's being asked.
pub fn say(customer: TestClient, address: Str, said: Str, travelling: Str = "home") -> Reply {
  answer(customer, address, question_id(customer, address), said, travelling)
}

// Gives these answers in turn, and fails the test if one is refused.
pub fn say_all(customer: TestClient, address: Str, answers: [Str]) {
  for said in answers { expect say(customer, address, said).status() == 200 }
}

// Gives these answers, and saves.
pub fn save_after(customer: TestClient, address: Str, answers: [Str]) -> Reply {
  say_all(customer, address, answers)
  customer.put("{address}/directions", "")
}

// On the sample's map, these answers leave one place, which is school-lane.
pub const to_school_lane = ["mosque", "left", "1", "right", "left"]

pub fn correct(
  courier: TestClient,
  landmark: Str,
  area: Str = "kibera",
  fault: Str = "gone",
) -> Reply {
  body = json.object().put("fault", fault).finish()
  courier.post("/areas/{area}/landmarks/{landmark}/corrections", body)
}

// `spot` is a lane, an end, a distance and a side, as in "c top 30 left".
pub fn report(courier: TestClient, address: Str, spot: Str) -> Reply {
  [lane, from, metres, side] = spot.words().list() else panic("a spot has four words")
  body = json.object()
    .put("lane", lane)
    .put("from", from)
    .put("metres", metres.to_int() else panic("that isn't a distance"))
    .put("side", side)
  courier.post("{address}/finds", body.finish())
}

// Returns the new find's id.
pub fn found(courier: TestClient, address: Str, spot: Str) -> Text {
  reply = report(courier, address, spot)
  id = reply.text_at("id")
  expect reply.status() == 201 and reply.body == json.object().put("id", id).finish()
  id
}

pub fn accept(customer: TestClient, address: Str, find: Str) -> Reply {
  customer.put("{address}/confirmation", json.object().put("find", find).finish())
}
