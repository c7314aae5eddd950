// Reporting where a door was found, and the finds that wait for its owner.
import tasks
import server/scenarios
import ../main { with_server }
import ./cast { Cast, save_both_lanes, school_path_cast }
import ./replies { finds_of, refusal_of }
import ./requests { answer, found, log_in, map_area, new_address, new_courier, report, say }

with scenarios

test "only the area's couriers report a find, and only of a spot on its map" {
  with_server(() => {
    Cast { mapper, ann, bob, home, .. } = school_path_cast()
    for spot in ["c top 0 left", "c top 60 left", "c market 30 left", "zz top 30 left"] {
      expect refusal_of(report(bob, home, spot)) == "422 bad_spot"
    }

    _ = map_area("mathare")
    far = new_courier("far", "mathare")
    for spot in ["c top 30 left", "c top 0 left"] {
      expect refusal_of(report(ann, home, spot)) == "403 not_courier"
      expect report(far, home, spot).status() == 404 and report(mapper, home, spot).status() == 404
      expect report(bob, "/addresses/nowhere", spot).status() == 404
    }

    expect found(bob, home, "c top 30 left") != found(bob, home, "c top 30 left")
    expect refusal_of(bob.get("{home}/directions")) == "409 not_saved"

    _ = log_in("root").put("/areas/kibera/crew/ann", `{"duties":["courier"]}`)
    _ = found(ann, home, "c top 30 left")
    expect ann.delete(home).status() == 204 and report(bob, home, "c top 30 left").status() == 404
  })
}

test "a courier's later find replaces their earlier one, and she can reject it" {
  with_server(() => {
    Cast { ann, bob, home, .. } = school_path_cast()
    (sheet, before) = (save_both_lanes(ann, home), ann.get(home))
    (first, second) = (found(bob, home, "c top 30 left"), found(bob, home, "c school 20 right"))
    shown = ann.get(home)
    expect finds_of(shown) == ["c 35-45"] and shown.text_at("finds.0.id") == second
    expect shown.text_at("finds.0.directions.door_side") == "left"
    expect shown.body.replace(shown.json_at("finds"), "[]") == before.body

    expect ann.delete("{home}/finds/{first}").status() == 404
    expect bob.delete("{home}/finds/{second}").status() == 404
    expect ann.delete("{new_address(ann)}/finds/{second}").status() == 404
    expect ann.delete("{home}/finds/{second}").status() == 204
    expect ann.get(home).body == before.body and ann.get("{home}/directions").body == sheet.body
  })
}

test "the reply to an answer says whether each find fits her answers now" {
  with_server(() => {
    Cast { ann, bob, home, .. } = school_path_cast()
    _ = save_both_lanes(ann, home)
    _ = found(bob, home, "c top 30 left")
    answered = say(ann, home, "no")
    expect answered.json_at("finds.0.fits_answers") == "false"
      and answered.body == ann.get(home).body
    expect ann.delete("{home}/answers/5").json_at("finds.0.fits_answers") == "true"
  })
}

test "the newest 10 finds wait, even if their couriers leave" {
  with_server(() => {
    Cast { ann, home, .. } = school_path_cast()
    (root, couriers) = (log_in("root"), List.filled_by(11, n => new_courier("courier{n}")))
    for n, courier in couriers { _ = found(courier, home, "c top {n + 10} left") }

    newest = List.filled_by(10, n => "c {15 - n}-{25 - n}")
    expect finds_of(ann.get(home)) == newest
    expect couriers[10].delete("/me").status() == 204
    expect root.put("/areas/kibera/crew/courier9", `{"duties":[]}`).status() == 204
    expect finds_of(ann.get(home)) == newest

    // Someone who joins under the same name is another courier.
    _ = found(new_courier("courier10"), home, "b top 30 left")
    expect finds_of(ann.get(home)) == ["b 25-35"] + newest[..9]
  })
}

test "reports that cross with her answer are all kept, and so is the answer" {
  with_server(() => {
    Cast { ann, bob, cy, home, .. } = school_path_cast()
    statuses = simulate(only: [], () => tasks.map_index(3, at => match at {
      0 => answer(ann, home, "1-landmark", "mosque").status()
      1 => report(bob, home, "b top 30 left").status()
      else => report(cy, home, "c top 30 left").status()
    }))

    expect statuses == [200, 201, 201] and ann.get(home).int_at("answers.size") == 1
    expect finds_of(ann.get(home)).sorted() == ["b 25-35", "c 25-35"]
  })
}
