// The admin, an area's crew, and leaving.
import server/scenarios { day, wait }
import ../main { with_server }
import ./requests { log_in, sign_up }

with scenarios

test "only an admin names an area" {
  with_server(() => {
    body = `{"name":"Kibera"}`
    expect sign_up("ann").put("/areas/kibera", body).status() == 403
    expect log_in("root").put("/areas/kibera", body).text_at("name") == "Kibera"
  })
}

test "an admin appoints and dismisses an area's crew" {
  with_server(() => {
    (root, mo) = (log_in("root"), sign_up("mo"))
    _ = root.put("/areas/kibera", `{"name":"Kibera"}`)
    _ = root.put("/areas/mathare", `{"name":"Mathare"}`)
    duties = `{"duties":["courier","mapper","courier"]}`
    expect mo.put("/areas/kibera/crew/mo", duties).status() == 403
    expect root.put("/areas/nowhere/crew/mo", duties).status() == 404
    expect root.put("/areas/kibera/crew/nobody", duties).status() == 404
    expect root.put("/areas/kibera/crew/mo", duties).status() == 204
    expect mo.get("/areas").json_at("areas.0.your_duties") == `["mapper","courier"]`
    expect mo.get("/areas").json_at("areas.1.your_duties") == "[]"

    expect root.put("/areas/kibera/crew/mo", `{"duties":[]}`).status() == 204
    expect mo.get("/areas").json_at("areas.0.your_duties") == "[]"
  })
}

test "an old session needs the password to delete the account" {
  with_server(() => {
    ann = sign_up("ann")
    wait(day)
    expect ann.delete("/me").status() == 403
    expect ann.call("DELETE", "/me", `{"password":"ann password"}`).status() == 204
  })
}
