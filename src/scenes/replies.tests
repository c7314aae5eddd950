// Reading the server's replies in the scenes. A sheet is the reply that has an address's
// directions.
import server/scenarios { Reply }

pub fn refusal_of(reply: Reply) -> Text { "{reply.status()} {reply.text_at("error")}" }

pub const what_else = "What else do you pass on your way home?"

pub fn is_asked_to_count(address: Reply, landmark: Str) -> Bool {
  address.text_at("question.text").starts_with("After {landmark}, how many turnings")
}

pub fn is_asked_if_she_passes(address: Reply) -> Bool {
  address.text_at("question.text").starts_with("Do you pass ")
}

pub fn finds_of(address: Reply) -> List<Text> { stretches_of(address, "finds") }

// The stretch of each item in one of a reply's lists.
pub fn stretches_of(reply: Reply, list: Str) -> List<Text> {
  List.filled_by(reply.int_at("{list}.size"), at => {
    stretch = "{list}.{at}.stretch"
    (from, to) = (reply.int_at("{stretch}.from_metres"), reply.int_at("{stretch}.to_metres"))
    "{reply.text_at("{stretch}.lane")} {from}-{to}"
  })
}

// A sheet's status, and each place's stretch.
pub fn places_of(sheet: Reply) -> Text {
  "{sheet.text_at("status")}: {stretches_of(sheet, "places").join(", ")}"
}

pub fn is_confirmed(sheet: Reply) -> Bool { sheet.json_at("is_confirmed") == "true" }

pub fn is_out_of_date(sheet: Reply) -> Bool { sheet.json_at("is_out_of_date") == "true" }

pub fn has_changed_turnings(sheet: Reply) -> Bool {
  sheet.json_at("has_changed_turnings") == "true"
}

// Whether the landmarks or the counts that a sheet relies on have been doubted or have changed.
pub fn warnings_of(sheet: Reply) -> Text {
  fields = ["doubted_landmarks", "has_moved_landmarks", "has_changed_turnings"]
  fields.map(field => sheet.json_at(field)).join(" ")
}

// Whether each of a sheet's places has directions.
pub fn has_directions(sheet: Reply) -> List<Bool> {
  List.filled_by(
    sheet.int_at("places.size"),
    at => sheet.json_at("places.{at}.directions") != "null",
  )
}

pub fn door_side(sheet: Reply) -> Text { sheet.text_at("places.0.directions.door_side") }

pub fn stop_of(sheet: Reply) -> Text { sheet.json_at("places.0.directions.motorcycle_stop") }
