// Reading and editing an area's map.
import json
import tasks
import server/scenarios { kill, start }
import ../main { with_server }
import ../sample
import ./cast { Cast, school_path_cast }
import ./replies { refusal_of, warnings_of }
import ./requests { answer, log_in, map_area, question_id, redraw, save_after, sign_up }

with scenarios

test "a mapper edits only their own area, and a flawed edit changes nothing" {
  with_server(() => {
    (mo, other) = (map_area("kibera"), map_area("mathare"))
    expect other.patch("/areas/kibera/map", `{}`).text_at("error") == "not_mapper"
    expect mo.patch("/areas/nowhere/map", `{}`).status() == 404

    refused = mo.patch("/areas/kibera/map", `{"lanes":{"far-lane":null},"landmarks":{"tank":null}}`)
    expect refused.status() == 422 and refused.text_at("error") == "unknown_lane"
    expect refused.text_at("field") == "landmarks.green"

    _ = log_in("root").put("/areas/kibera", `{"name":"Renamed"}`)
    expect other.get("/areas/kibera/map").text_at("landmarks.tank.name") == "Water Tank"
  })
}

test "an empty edit, a refused edit and a restart change no question, warning or field of the map" {
  with_server(() => {
    Cast { mapper, ann, home, .. } = school_path_cast()
    redraw(mapper, sample.mpesa_json)
    expect save_after(ann, home, ["mosque", "left", "0"]).status() == 200
    expect ann.get(home).text_at("question.text").starts_with("Do you pass M-Pesa")
    asked = question_id(ann, home)

    redraw(mapper, `{}`)
    removal = `{"lanes":{"a":null},"landmarks":{"mosque":null,"m1":null}}`
    expect refusal_of(mapper.patch("/areas/kibera/map", removal)) == "422 cut_off"
    kill()
    start([])

    answered = answer(ann, home, asked, "no")
    expect answered.int_at("places_left") == 1 and answered.json_at("set_aside") == "[]"
    expect warnings_of(ann.get("{home}/directions")) == "[] false false"
    fields = json.decode<Map<Text, json.RawJson>>(ann.get("/areas/kibera/map").body)
    expect fields.keys() == ["junctions", "lanes", "landmarks"]
  })
}

test "a map that has been read can be sent back as an edit" {
  with_server(() => {
    mo = map_area("kibera")
    expect mo.patch("/areas/kibera/map", mo.get("/areas/kibera/map").body).int_at("lanes") == 8
  })
}

test "someone who isn't the area's mapper is refused before their edit is parsed" {
  with_server(() => {
    _ = map_area("kibera")
    ann = sign_up("ann")
    expect ann.patch("/areas/kibera/map", `{"lanes":7}`).text_at("error") == "not_mapper"
    expect ann.patch("/areas/nowhere/map", `{"lanes":7}`).status() == 404
  })
}

test "edits that are made at the same time are all kept" {
  with_server(() => {
    mo = map_area("kibera")
    edits = [`{"landmarks":{"tank":null}}`, `{"landmarks":{"blue":null}}`]
    _ = simulate(only: [], () => tasks.map_index(2, at => mo.patch("/areas/kibera/map", edits[at])))
    expect mo.patch("/areas/kibera/map", `{}`).int_at("landmarks") == 3
  })
}
