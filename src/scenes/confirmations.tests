// Accepting a find as her address, and withdrawing it.
import tasks
import server/scenarios { kill, start }
import ../main { with_server }
import ../sample
import ./cast { Cast, save_both_lanes, school_path_cast }
import ./replies {
  door_side, finds_of, is_confirmed, is_out_of_date, places_of, refusal_of, stop_of, warnings_of,
}
import ./requests { accept, answer, correct, found, redraw, report, save_after }

with scenarios

const moved_school = `{"junctions":{"school":{"at":{"east":171,"north":200}}}}`

test "a find changes nothing until she accepts it, and is then her one place" {
  with_server(() => {
    Cast { mapper, ann, bob, cy, home } = school_path_cast()
    saved = save_both_lanes(ann, home)
    find = found(bob, home, "c top 30 left")
    shown = ann.get(home)
    expect finds_of(shown) == ["c 25-35"] and shown.json_at("finds.0.fits_answers") == "true"
    for other in [bob, mapper] { expect accept(other, home, find).status() == 404 }

    expect cy.get("{home}/directions").body == saved.body and not is_confirmed(saved)

    accepted = accept(ann, home, find)
    sheet = cy.get("{home}/directions")
    expect places_of(sheet) == "certain: c 25-35" and is_confirmed(sheet)
    expect door_side(sheet) == "left" and stop_of(sheet) == `{"junction":"top","metres_on_foot":35}`
    expect sheet.body == accepted.body
    expect sheet.json_at("places.0.directions") == shown.json_at("finds.0.directions")

    address = ann.get(home)
    expect address.int_at("places_left") == 1 and address.json_at("question") == "null"
    expect address.json_at("finds") == "[]" and accept(ann, home, find).status() == 404
    expect refusal_of(answer(ann, home, shown.text_at("question.id"), "no")) == "409 confirmed"
    expect bob.delete("{home}/confirmation").status() == 404
  })
}

test "a find outranks a miscount, and withdrawing it brings back what she had saved" {
  with_server(() => {
    Cast { ann, bob, home, .. } = school_path_cast()
    saved = save_after(ann, home, ["mosque", "left", "0", "right"])
    expect places_of(saved) == "certain: a 50-200"
    before = ann.get(home)
    find = found(bob, home, "b top 58 right")
    expect ann.get(home).json_at("finds.0.fits_answers") == "false"

    sheet = accept(ann, home, find)
    expect places_of(sheet) == "certain: b 53-60"
    expect door_side(sheet) == "right" and stop_of(sheet) == "null"
    expect refusal_of(ann.delete("{home}/answers/1")) == "409 confirmed"
    expect ann.put("{home}/directions", "").body == sheet.body

    expect ann.delete("{home}/confirmation").status() == 204
    expect ann.get("{home}/directions").body == saved.body and not is_confirmed(saved)
    expect ann.get(home).body == before.body and before.int_at("answers.size") == 4
  })
}

test "she can accept a find without answering or saving, and both outlast a crash" {
  with_server(() => {
    Cast { ann, bob, cy, home, .. } = school_path_cast()
    (find, path) = (found(bob, home, "a market 3 right"), "{home}/directions")
    expect refusal_of(bob.get(path)) == "409 not_saved"
    kill()
    start([])
    expect accept(ann, home, find).status() == 200
    kill()
    start([])
    expect places_of(cy.get(path)) == "certain: a 0-8" and door_side(cy.get(path)) == "right"
    expect ann.get(home).json_at("is_saved") == "true" and ann.put(path, "").status() == 200

    expect ann.delete("{home}/confirmation").status() == 204
    expect refusal_of(cy.get(path)) == "409 not_saved"
    expect ann.get(home).json_at("is_saved") == "false"
    expect ann.delete("{home}/confirmation").status() == 404
  })
}

test "accepting a find clears the others, and replaces an earlier confirmation" {
  with_server(() => {
    cast = school_path_cast()
    Cast { ann, bob, cy, home, .. } = cast
    _ = cast.confirm_footpath()
    (replaced, by_cy) = (found(bob, home, "a top 9 left"), found(cy, home, "b top 9 left"))
    by_bob = found(bob, home, "a top 20 left")
    expect accept(ann, home, replaced).status() == 404

    // It's her answers that they're compared with, and not her confirmed place.
    shown = ann.get(home)
    expect finds_of(shown) == ["a 175-185", "b 4-14"]
    expect shown.json_at("finds.0.fits_answers") == "false"
    expect shown.json_at("finds.1.fits_answers") == "true"

    expect places_of(accept(ann, home, by_cy)) == "certain: b 4-14"
    expect accept(ann, home, by_bob).status() == 404
    expect ann.delete("{home}/confirmation").status() == 204
    expect places_of(cy.get("{home}/directions")) == "uncertain: b 0-60, c 0-60"
  })
}

test "a confirmed place relies on no landmark or count, but what she had saved still does" {
  with_server(() => {
    cast = school_path_cast()
    Cast { mapper, ann, bob, cy, home } = cast
    expect cast.confirm_footpath().contains("Mosque")
    for courier in [bob, cy] { _ = correct(courier, "mosque") }

    redraw(
      mapper,
      `{"landmarks":{"mosque":{"name":"Makina Mosque","lane":"a","metres":60,"side":"left"}}}`,
    )
    redraw(
      mapper,
      `{"junctions":{"up":{"at":{"east":100,"north":260}}},"lanes":{"n":{"from":"top","to":"up","kind":"lane"}}}`,
    )
    sheet = ann.get("{home}/directions")
    expect places_of(sheet) == "certain: c 25-35" and warnings_of(sheet) == "[] false false"
    expect not is_out_of_date(sheet) and not sheet.contains("osque")
    expect ann.get(home).int_at("places_left") == 1 and ann.get(home).json_at("question") == "null"

    expect ann.delete("{home}/confirmation").status() == 204
    earlier = ann.get("{home}/directions")
    expect places_of(earlier) == "uncertain: b 0-60, c 0-60"
    expect warnings_of(earlier) == `["Makina Mosque"] true true`
  })
}

test "while its lane is redrawn, a find has no directions, and can't be accepted or saved" {
  with_server(() => {
    cast = school_path_cast()
    Cast { mapper, ann, bob, cy, home } = cast
    (confirmed, path) = (cast.confirm_footpath(), "{home}/directions")
    early = found(cy, home, "c top 31 left")
    redraw(mapper, each(moved_school, `{"lanes":{"c":null}}`))
    stale = cy.get(path)
    expect is_confirmed(stale) and is_out_of_date(stale) and places_of(stale) == "certain: c 25-35"
    expect stale.json_at("places.0.directions") == "null"
    expect refusal_of(ann.put(path, "")) == "409 out_of_date"
    expect refusal_of(accept(ann, home, early)) == "409 out_of_date"
    expect ann.get(home).json_at("finds.0.directions") == "null"
    expect ann.get(home).json_at("finds.0.fits_answers") == "false"

    redraw(mapper, sample.school_path_json)
    expect cy.get(path).body == confirmed.body

    redraw(mapper, moved_school)
    sheet = accept(ann, home, found(bob, home, "c top 32 left"))
    expect places_of(sheet) == "certain: c 27-37" and not is_out_of_date(sheet)
  })
}

test "a find that's accepted, rejected and replaced at once is her place only if she's told so" {
  with_server(() => {
    Cast { ann, bob, home, .. } = school_path_cast()
    find = found(bob, home, "c top 30 left")
    statuses = simulate(only: [], () => tasks.map_index(3, at => match at {
      0 => accept(ann, home, find).status()
      1 => ann.delete("{home}/finds/{find}").status()
      else => report(bob, home, "b top 30 left").status()
    }))

    // Whichever came first took the find, so Bob's new one was never cleared.
    expect statuses is [200, 404, 201] | [404, 204, 201] | [404, 404, 201]
    expect finds_of(ann.get(home)) == ["b 25-35"]
    sheet = ann.get("{home}/directions")
    expect if statuses[0] == 200 {
      places_of(sheet) == "certain: c 25-35"
    } else {
      sheet.status() == 409
    }
  })
}

test "a save that crosses with a withdrawal never brings the confirmation back" {
  with_server(() => {
    cast = school_path_cast()
    Cast { ann, home, .. } = cast
    _ = cast.confirm_footpath()
    statuses = simulate(only: [], () => tasks.map_index(2, at => match at {
      0 => ann.put("{home}/directions", "").status()
      else => ann.delete("{home}/confirmation").status()
    }))

    expect statuses[1] == 204
    expect places_of(ann.get("{home}/directions")) == "uncertain: b 0-60, c 0-60"
  })
}

test "a retried acceptance gets its first reply, and clears no later find" {
  with_server(() => {
    Cast { ann, bob, home, .. } = school_path_cast()
    (retrier, find) = (ann.with_header("idempotency-key", "k"), found(bob, home, "c top 30 left"))
    first = accept(retrier, home, find)
    _ = found(bob, home, "b top 30 left")
    expect first.status() == 200 and accept(retrier, home, find).body == first.body
    expect finds_of(ann.get(home)) == ["b 25-35"]
  })
}

test "whatever fails, an acknowledged find is waiting or confirmed, and never both" {
  with_server(() => {
    Cast { ann, bob, cy, home, .. } = school_path_cast()
    find = found(bob, home, "c top 30 left")
    (accepted, reported) =
      simulate(() => (accept(ann, home, find), report(cy, home, "b top 30 left")))
    (sheet, waiting) = (ann.get("{home}/directions"), finds_of(ann.get(home)))
    expect (sheet.status() == 200) != waiting.has("c 25-35")
    if accepted.end is :status(200) { expect places_of(sheet) == "certain: c 25-35" }
    if reported.end is :status(201) { expect waiting.has("b 25-35") }
  })
}
