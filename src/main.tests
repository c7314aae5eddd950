// A scene runs the real server on a simulated network, disk and clock. The tests here find every
// route by themselves, and scenes/ has the others, by subject.
import server/access_test { Customer }
import server/request_search
import server/scenarios
import ./scenes/requests {
  accept, correct, found, log_in, map_area, new_address, new_courier, save_after, say, sign_up,
  to_school_lane,
}

with scenarios

pub fn with_server(scene: fn()) {
  scenarios.run(main, settings: ["ADMIN_NAME=root", "ADMIN_PASSWORD=root password"], scene)
}

// Here a customer is an area with its own resident, mapper and courier.
fn set_up_customer(name: Str) -> Customer {
  (mapper, resident) = (map_area(name), sign_up(name))
  (courier, spare) = (new_courier("{name}-courier", name), log_in(name))
  edit_json = """
    \{"lanes": \{"school-lane": \{"from": "cross", "to": "school", "kind": "lane", "name": "{name} Close",
      "bends": [\{"east": 150, "north": 100}]}},
    "landmarks": \{"shop": \{"name": "Shop", "nicknames": ["Duka"], "lane": "far-lane", "metres": 9, "side": "left"}}}
    """
  expect mapper.patch("/areas/{name}/map", edit_json).status() == 200
  home = new_address(resident, name)
  expect save_after(resident, home, to_school_lane).text_at("status") == "certain"
  _ = courier.get("{home}/directions")
  _ = found(courier, home, "school-lane cross 30 left")
  _ = say(resident, new_address(resident, name), "kiosk")
  shop = new_address(resident, name)
  expect accept(resident, shop, found(courier, shop, "far-lane end 9 left")).status() == 200
  for landmark in ["tank", "green"] { _ = correct(courier, landmark, name) }

  _ = mapper.delete("/areas/{name}/landmarks/green/corrections")
  Customer {
    people: [resident, mapper, courier],
    staff: [log_in("root")],
    staff_only: ["PUT /areas/:area", "PUT /areas/:area/crew/:name"],
    refused: [(resident, "POST PATCH DELETE /areas/:area/*")],
    leavers: [(spare, spare.new_request("POST", "/logout", ""))],
  }
}

test "each route keeps customers apart" {
  set_time_limit(5m)

  // Any member may list the areas, read their maps, and live in any of them.
  access_test.run(with_server, set_up_customer, [
    :shared_reply("GET /areas"),
    :shared("GET /areas/:area/map"),
    :shared_input("POST /addresses", "area"),
  ])
}

test "no sequence of requests breaks a rule or causes a panic" (seed: request_search.Seed) {
  set_time_limit(120s)
  request_search.run(with_server, seed, set_up_customer)
}
