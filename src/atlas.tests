import random
import ./names { Name }
import ./sample

test "a landmark is found by any words of its name or of a nickname" {
  atlas = Atlas(sample.survey())
  expect atlas.landmarks_called("the MOSQUE") == ["mosque"]
  expect atlas.landmarks_called("msikiti") == ["mosque"]
  expect atlas.landmarks_called("mama njeris") == ["blue"]
  expect atlas.landmarks_called("kiosk") == ["blue", "green"]
  expect atlas.landmarks_called("kiosk, green") == ["green"]
  expect atlas.landmarks_called(each("red kiosk", "the", "mos")).is_empty()
}

test "an exact name doesn't hide a longer one" {
  atlas = Atlas(
    sample.survey_with(
      `{"landmarks":{"k":{"name":"Kiosk","nicknames":["kiosk"],"lane":"far-lane","metres":9,"side":"left"}}}`
    )
  )
  expect atlas.landmarks_called("kiosk") == ["blue", "green", "k"]
}

fn atlas_naming(blue: Name, green: Name) -> Atlas {
  var survey = sample.survey()
  for (id, name) in [("blue", blue), ("green", green)] {
    edit landmark = survey.landmarks.get(id) else panic("the sample has it")
    landmark.name = name
    landmark.nicknames = []
  }

  Atlas(survey)
}

test "punctuation doesn't hide her landmark, and leave her with a look-alike" {
  (said, hers, other) = each(
    ("mpesa", "M-Pesa Shop", "Mpesa Agent"),
    ("M-Pesa", "Mpesa Shop", "M-Pesa Agent"),
    ("m pesa", "Mpesa Shop", "M-Pesa Agent"),
    ("ACK", "A.C.K. Church", "ACK Hall"),
    ("mama njeri", "Mama Njeri's", "Mama Njeri Salon"),
    ("nganga", "Ng´ang´a Shop", "Ng'ang'a Bar"),
  )
  expect atlas_naming(Name(hers), Name(other)).landmarks_called(said) == ["blue", "green"]
}

fn punctuated(edit rng: random.Rng, words: [Text]) -> Text {
  marks = ["", " ", "-", ".", ". ", "'", "’", "´", "`", "/", ", ", " & "]
  words.map(word => word + marks[rng.below(marks.size)]).join("")
}

test "any run of a name's words finds it, however she and its mapper punctuate them" (seed: u64) {
  var rng = random.new(seed)
  vocabulary: List<Text> = ["M", "Pesa", "Njeri", "s", "St", "Café", "24", "मंदिर", "Shop"]
  words = rng.sample(vocabulary, rng.between(1, 6))
  atlas = atlas_naming("Old-{punctuated(edit rng, words)}'s Stall", "Green Kiosk")
  said = punctuated(edit rng, words)
  expect atlas.landmarks_called(said) == ["blue"]
  expect atlas.landmarks_called("{said} kiosk").is_empty()
  expect atlas.landmarks_called("{said} esa").is_empty()
  expect atlas.landmarks_called("{said} pes").is_empty()
}

test "an unknown name gets suggestions" {
  atlas = Atlas(sample.survey())
  expect atlas.suggestions("big mosk") == ["Makina Mosque"]
  expect atlas.suggestions("church").is_empty()
  expect atlas_naming("Ng'ang'a Shop", "Bar").suggestions("ngana") == ["Ng'ang'a Shop"]
}

test "a leg's landmarks are given as its traveller finds them" {
  sights = Atlas(sample.survey()).sights(Leg { lane: "tank-lane", is_forward: false })
  expect sights.map(sight => "{sight.id} {sight.metres} {sight.side}")
    == ["blue 30 left", "tank 60 right"]
}
