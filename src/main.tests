// These tests run the real server on a simulated network, disk and clock.
import tasks
import server/scenarios { TestClient, anonymous, as_user, day, wait }
import ./sample

with scenarios

fn with_server(scene: fn()) {
  scenarios.run(main, settings: ["ADMIN_NAME=root", "ADMIN_PASSWORD=root password"], scene)
}

fn sign_up(name: Str) -> TestClient {
  as_user(name).with_login(anonymous().post("/join", "name={name}&password={name}+password", :form))
}

fn log_in(name: Str) -> TestClient {
  as_user(name)
    .with_login(anonymous().post("/login", "name={name}&password={name}+password", :form))
}

test "only an admin names an area" {
  with_server(() => {
    body = `{"name":"Kibera"}`
    expect sign_up("ann").put("/areas/kibera", body).status() == 403
    expect log_in("root").put("/areas/kibera", body).text_at("name") == "Kibera"
  })
}

test "an admin appoints and dismisses an area's crew" {
  with_server(() => {
    (root, mo) = (log_in("root"), sign_up("mo"))
    _ = root.put("/areas/kibera", `{"name":"Kibera"}`)
    _ = root.put("/areas/mathare", `{"name":"Mathare"}`)
    duties = `{"duties":["courier","mapper","courier"]}`
    expect mo.put("/areas/kibera/crew/mo", duties).status() == 403
    expect root.put("/areas/nowhere/crew/mo", duties).status() == 404
    expect root.put("/areas/kibera/crew/nobody", duties).status() == 404
    expect root.put("/areas/kibera/crew/mo", duties).status() == 204
    expect mo.get("/areas").json_at("areas.0.your_duties") == `["mapper","courier"]`
    expect mo.get("/areas").json_at("areas.1.your_duties") == "[]"

    expect root.put("/areas/kibera/crew/mo", `{"duties":[]}`).status() == 204
    expect mo.get("/areas").json_at("areas.0.your_duties") == "[]"
  })
}

// Makes an area with the sample's map, and returns its mapper.
fn map_area(area: Str) -> TestClient {
  (root, mapper) = (log_in("root"), sign_up("{area}-mapper"))
  _ = root.put("/areas/{area}", `{"name":"A neighbourhood"}`)
  _ = root.put("/areas/{area}/crew/{area}-mapper", `{"duties":["mapper"]}`)
  expect mapper.patch("/areas/{area}/map", sample.map_json).int_at("lanes") == 8
  mapper
}

test "a mapper edits only their own area, and a flawed edit changes nothing" {
  with_server(() => {
    (mo, other) = (map_area("kibera"), map_area("mathare"))
    expect other.patch("/areas/kibera/map", `{}`).text_at("error") == "not_mapper"
    expect mo.patch("/areas/nowhere/map", `{}`).status() == 404

    refused = mo.patch("/areas/kibera/map", `{"lanes":{"far-lane":null},"landmarks":{"tank":null}}`)
    expect refused.status() == 422 and refused.text_at("error") == "unknown_lane"
    expect refused.text_at("field") == "landmarks.green"

    _ = log_in("root").put("/areas/kibera", `{"name":"Renamed"}`)
    expect other.get("/areas/kibera/map").text_at("landmarks.tank.name") == "Water Tank"
  })
}

test "edits that are made at the same time are all kept" {
  with_server(() => {
    mo = map_area("kibera")
    edits = [`{"landmarks":{"tank":null}}`, `{"landmarks":{"blue":null}}`]
    _ = simulate(only: [], () => tasks.map_index(2, at => mo.patch("/areas/kibera/map", edits[at])))
    expect mo.patch("/areas/kibera/map", `{}`).int_at("landmarks") == 3
  })
}

test "an old session needs the password to delete the account" {
  with_server(() => {
    ann = sign_up("ann")
    wait(day)
    expect ann.delete("/me").status() == 403
    expect ann.call("DELETE", "/me", `{"password":"ann password"}`).status() == 204
  })
}
