// Reading and editing an area's map.
import tasks
import server/scenarios
import ../main { with_server }
import ./requests { log_in, map_area, sign_up }

with scenarios

test "a mapper edits only their own area, and a flawed edit changes nothing" {
  with_server(() => {
    (mo, other) = (map_area("kibera"), map_area("mathare"))
    expect other.patch("/areas/kibera/map", `{}`).text_at("error") == "not_mapper"
    expect mo.patch("/areas/nowhere/map", `{}`).status() == 404

    refused = mo.patch("/areas/kibera/map", `{"lanes":{"far-lane":null},"landmarks":{"tank":null}}`)
    expect refused.status() == 422 and refused.text_at("error") == "unknown_lane"
    expect refused.text_at("field") == "landmarks.green"

    _ = log_in("root").put("/areas/kibera", `{"name":"Renamed"}`)
    expect other.get("/areas/kibera/map").text_at("landmarks.tank.name") == "Water Tank"
  })
}

test "a map that has been read can be sent back as an edit" {
  with_server(() => {
    mo = map_area("kibera")
    expect mo.patch("/areas/kibera/map", mo.get("/areas/kibera/map").body).int_at("lanes") == 8
  })
}

test "someone who isn't the area's mapper is refused before their edit is parsed" {
  with_server(() => {
    _ = map_area("kibera")
    ann = sign_up("ann")
    expect ann.patch("/areas/kibera/map", `{"lanes":7}`).text_at("error") == "not_mapper"
    expect ann.patch("/areas/nowhere/map", `{"lanes":7}`).status() == 404
  })
}

test "edits that are made at the same time are all kept" {
  with_server(() => {
    mo = map_area("kibera")
    edits = [`{"landmarks":{"tank":null}}`, `{"landmarks":{"blue":null}}`]
    _ = simulate(only: [], () => tasks.map_index(2, at => mo.patch("/areas/kibera/map", edits[at])))
    expect mo.patch("/areas/kibera/map", `{}`).int_at("landmarks") == 3
  })
}
