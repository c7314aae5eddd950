// What others can learn of her address.
import server/scenarios { anonymous }
import server/two_worlds
import ../atlas { Atlas }
import ../interview { Question }
import ../main { with_server }
import ../sample
import ./cast { Cast, school_path_cast }
import ./requests {
  accept, answer, found, log_in, map_area, new_address, new_courier, say, sign_up,
}

with scenarios

test "only its owner sees or deletes an address" {
  with_server(() => {
    (mapper, ann) = (map_area("kibera"), sign_up("ann"))
    home = new_address(ann)
    expect mapper.get(home).status() == 404 and mapper.delete(home).status() == 404
    expect mapper.get("/addresses").int_at("addresses.size") == 0
    expect ann.get("/addresses").text_at("addresses.0.label") == "ann home"
    expect ann.delete(home).status() == 204 and ann.get(home).status() == 404
  })
}

test "nobody else can tell that Ann has an address" {
  set_time_limit(5m)
  two_worlds.run(with_server, worlds => {
    mapper = map_area("kibera")
    (ann, bo) = (sign_up("ann"), sign_up("bo"))
    _ = say(bo, new_address(bo), "kiosk")
    _ = worlds.secretly(
      owner: ann,
      outsiders: [bo, mapper, anonymous()],
      () => ann.post("/addresses", `{"area":"kibera","label":"Home"}`),
    )
    _ = say(bo, new_address(bo), "mosque")
  })
}

test "nobody else can tell what Ann answered, not even the area's courier" {
  set_time_limit(5m)
  two_worlds.run(with_server, worlds => {
    mapper = map_area("kibera")
    (ann, cy) = (sign_up("ann"), new_courier("cy"))
    home = new_address(ann)
    _ = ann.put("{home}/directions", "")
    _ = worlds.secretly_either(
      owner: ann,
      outsiders: [cy, mapper, log_in("root")],
      () => say(ann, home, "mosque"),
      () => say(ann, home, "kiosk"),
    )

    // If Ann sent this, it would be accepted in just one of the worlds.
    about_kiosk = Question.side("kiosk").id(Atlas(sample.survey()), 1)
    _ = answer(cy, home, about_kiosk, "right")

    // This door fits her answer in just one of the worlds.
    _ = found(cy, home, "far-lane end 9 left")
    expect cy.get("{home}/directions").status() == 200
  })
}

// Each world saves one address, since replies are dated, and a write takes simulated time.
test "only the area's couriers can tell which address Ann has saved directions for" {
  set_time_limit(5m)
  two_worlds.run(with_server, worlds => {
    (mapper, _) = (map_area("kibera"), map_area("mathare"))
    (ann, far) = (sign_up("ann"), new_courier("far", "mathare"))
    outsiders = [far, mapper, log_in("root")]
    (home, shop) = (new_address(ann), new_address(ann))
    _ = worlds.secretly_either(
      owner: ann,
      outsiders,
      () => ann.put("{home}/directions", ""),
      () => ann.put("{shop}/directions", ""),
    )
    for outsider in outsiders { _ = answer(outsider, home, "1-landmark", "kiosk") }

    expect far.get("{home}/directions").status() == 404
  })
}

test "nobody else can tell which finds are waiting, not even their couriers" {
  set_time_limit(5m)
  two_worlds.run(with_server, worlds => {
    Cast { ann, bob, cy, home, .. } = school_path_cast()
    (by_bob, by_cy) = (found(bob, home, "c top 30 left"), found(cy, home, "b top 30 left"))
    _ = worlds.secretly_either(
      owner: ann,
      outsiders: [bob, cy],
      () => ann.delete("{home}/finds/{by_bob}"),
      () => ann.delete("{home}/finds/{by_cy}"),
    )
    for courier in [bob, cy] {
      _ = accept(courier, home, by_bob)
      _ = answer(courier, home, "1-landmark", "mosque")
      _ = courier.delete("{home}/answers/1")
    }

    _ = found(bob, home, "c top 40 left")
  })
}
