// Giving answers, having them refused, and taking them back.
import tasks
import server/scenarios { Reply }
import ../main { with_server }
import ../sample
import ./cast { Cast, school_path_cast }
import ./replies { refusal_of }
import ./requests {
  answer, map_area, new_address, put_landmark, question_id, redraw, say, say_all, sign_up,
}

with scenarios

fn last_answers(address: Reply, count: Size) -> List<Text> {
  first = address.int_at("answers.size") - count
  List.filled_by(count, at => address.text_at("answers.{first + at}"))
}

test "each answer narrows the places, and can be taken back" {
  with_server(() => {
    _ = map_area("kibera")
    ann = sign_up("ann")
    home = new_address(ann)
    expect ann.get(home).int_at("places_left") == 13
    expect say(ann, home, "the mosque").text_at("question.text")
      == "On your way home, is the mosque on your left or your right?"
    expect say(ann, home, "right", travelling: "out").int_at("places_left") == 7
    expect say(ann, home, "1").int_at("places_left") == 6
    expect say(ann, home, "right").int_at("places_left") == 1
    expect say(ann, home, "left").json_at("question") == "null"

    undone = ann.delete("{home}/answers/3")
    expect undone.json_at("answers") == `["passes the mosque","its side, going home: left"]`
    expect undone.text_at("question.id") == "3-turnings.ff372243"
    expect ann.delete("{home}/answers/{each(0, 3)}").status() == 404
  })
}

test "her answer about a footpath is listed as she gave it" {
  with_server(() => {
    Cast { ann, home, .. } = school_path_cast()
    (said, listed) = each(
      ("yes", "on a footpath"),
      ("no", "not on a footpath"),
      ("unsure", "unsure about the footpath"),
    )
    say_all(ann, home, ["mosque", "left", "1", "unsure", said])
    expect last_answers(ann.get(home), 2) == ["at the next turning, going home: unsure", listed]
  })
}

test "her answers list a landmark that she doesn't pass, and her door's side" {
  with_server(() => {
    Cast { mapper, ann, home, .. } = school_path_cast()
    redraw(mapper, sample.mpesa_json)
    say_all(ann, home, ["mosque", "left", "0", "no", "right"])
    expect last_answers(ann.get(home), 2)
      == ["doesn't pass M-Pesa (also called Kwa Otieno)", "the door's side, going home: right"]
  })
}

test "her answers list each thing that she was unsure of" {
  with_server(() => {
    Cast { mapper, ann, home, .. } = school_path_cast()
    redraw(mapper, sample.mpesa_json)
    say_all(ann, home, ["mosque", "left", "0", "unsure", "unsure", "unsure"])
    expect last_answers(ann.get(home), 3) == [
      "unsure about M-Pesa (also called Kwa Otieno)",
      "knows no other landmark",
      "the door's side, going home: unsure",
    ]
  })
}

test "an answer that can't be used is refused, and not kept" {
  with_server(() => {
    _ = map_area("kibera")
    ann = sign_up("ann")
    expect ann.post("/addresses", `{"area":"nowhere","label":"Home"}`).status() == 422
    home = new_address(ann)
    expect say(ann, home, "mosk").json_at("suggestions") == `["Makina Mosque"]`
    expect say(ann, home, "mosque").status() == 200
    expect say(ann, home, "up").text_at("error") == "not_a_choice"
    expect say(ann, home, "right").text_at("error") == "nothing_fits"
    expect ann.get(home).int_at("answers.size") == 1
  })
}

test "a misspelt name gets the first five suggestions" {
  with_server(() => {
    Cast { mapper, ann, home, .. } = school_path_cast()
    for n in 1..=6 { put_landmark(mapper, "k{n}", "Kiosk {n}", "b", 5 * n) }

    refused = say(ann, home, "kioks")
    expect refusal_of(refused) == "422 unknown_landmark"
    expect refused.json_at("suggestions") == `["Kiosk 1","Kiosk 2","Kiosk 3","Kiosk 4","Kiosk 5"]`
  })
}

test "an answer is refused if its landmark has been described differently since she was asked" {
  with_server(() => {
    (mapper, ann) = (map_area("kibera", sample.water_points_json, lanes: 2), sign_up("ann"))
    home = new_address(ann)
    say_all(ann, home, ["mosque", "right", "0"])
    asked = question_id(ann, home)
    renamed = `{"landmarks":{"njeri":{"name":"Water Point","nicknames":["Kwa Otieno"],"lane":"lane","metres":80,"side":"left"}}}`
    expect mapper.patch("/areas/kibera/map", renamed).status() == 200
    expect answer(ann, home, asked, "no").text_at("error") == "wrong_question"
  })
}

test "a late answer about a landmark that she took back isn't taken for one about the next" {
  with_server(() => {
    _ = map_area("kibera")
    ann = sign_up("ann")
    home = new_address(ann)
    about_mosque = say(ann, home, "mosque").text_at("question.id")
    _ = ann.delete("{home}/answers/1")
    _ = say(ann, home, "kiosk")

    expect refusal_of(answer(ann, home, about_mosque, "left")) == "409 wrong_question"
  })
}

test "when a question is answered twice at once, only one answer counts" {
  with_server(() => {
    _ = map_area("kibera")
    ann = sign_up("ann")
    home = new_address(ann)
    statuses = simulate(
      only: [],
      () => tasks.map_index(2, _ => answer(ann, home, "1-landmark", "kiosk").status()),
    )
    expect statuses.sorted() == [200, 409] and ann.get(home).int_at("answers.size") == 1
  })
}

test "a retried answer gets its first reply" {
  with_server(() => {
    _ = map_area("kibera")
    ann = sign_up("ann")
    (retrier, home) = (ann.with_header("idempotency-key", "k"), new_address(ann))
    first = answer(retrier, home, "1-landmark", "kiosk")
    expect first.status() == 200 and answer(retrier, home, "1-landmark", "kiosk").body == first.body
    expect answer(ann, home, "1-landmark", "kiosk").text_at("error") == "wrong_question"
  })
}

test "an answer and a save at the same time never undo each other" {
  with_server(() => {
    _ = map_area("kibera")
    ann = sign_up("ann")
    home = new_address(ann)
    worked = simulate(only: [], () => tasks.map_index(2, at => {
      reply = if at == 0 {
        answer(ann, home, "1-landmark", "kiosk")
      } else {
        ann.put("{home}/directions", "")
      }

      reply.status() == 200
    }))

    expect worked.has(true) and (ann.get(home).int_at("answers.size") == 1) == worked[0]
    expect (ann.get("{home}/directions").status() == 200) == worked[1]
  })
}
