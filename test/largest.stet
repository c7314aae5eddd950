// Runs the largest maps, the longest interview and the longest directions through the built server.
// It starts in an empty folder, with the program's path in PROGRAM and its address in URL.
import exec
import json
import settings
import web

// Starts the server, and waits until it says that it's ready.
fn start() -> exec.Child {
  program = settings.program("PROGRAM") else panic("PROGRAM isn't set")
  options = exec.Start {
    output: :pipe,
    error: :discard,
    overrides: exec.any_environment(),
    env: [
      exec.Variable { name: "ADMIN_NAME", value: "root" },
      exec.Variable { name: "ADMIN_PASSWORD", value: "a long password" },
    ],
  }

  :started(server) = exec.start(program, options) else panic("the server didn't start")
  if Exec.stream(server, :output)?.next() is none { panic("the server didn't start") }
  server
}

// This fails unless the reply is a 2xx.
fn send(api: web.Client, method: Str, path: Url, body: Str = "") -> json.Doc {
  began = Clock.monotonic()
  request = web.Request {
    method,
    body: if body == "" { :empty } else { :bytes("application/json", body) },
    max_body: 128 << 20,
  }

  response = api.request(path, request)
  took = Clock.monotonic() - began
  if took > 200ms {
    Console.print("{method} took {took}, and returned {response.body.size} bytes")
  }

  json.parse(if response.body.is_empty() { "null" } else { response.text() })
}

type Draft { junctions: List<Text> = [], lanes: List<Text> = [], landmarks: List<Text> = [] }

fn point(east: Int, north: Int) -> Text { "\{\"east\":{east},\"north\":{north}}" }

fn Draft.add_junction(edit self, number: Int, east: Int, north: Int) {
  @junctions.push("\"j{number}\":\{\"at\":{point(east, north)}}")
}

// The first lane is the main road.
fn Draft.add_lane(edit self, from: Int, to: Int, bends: [Text]) {
  kind: Text = if @lanes.is_empty() { "main_road" } else { "lane" }
  fields = "\"from\":\"j{from}\",\"to\":\"j{to}\",\"kind\":\"{kind}\",\"bends\":[{bends.join(",")}]"
  @lanes.push("\"l{@lanes.size}\":\{{fields},\"name\":\"{"é".repeat(80)}\"}")
}

// Its name and its eight nicknames are as long as they can be, and all begin with `word`.
fn Draft.add_landmark(edit self, word: Str, lane: Int, metres: Int) {
  name = json.quote(
    "{word} {@landmarks.size} {"élan ".repeat(16)}".char_list()[..80].map(char => "{char}").join("")
  )
  place = "\"lane\":\"l{lane}\",\"metres\":{metres},\"side\":\"left\""
  nicknames = List.filled(8, name).join(",")
  @landmarks.push("\"m{@landmarks.size}\":\{\"name\":{name},\"nicknames\":[{nicknames}],{place}}")
}

// Returns the id of a new address in the area.
fn Draft.publish(self, api: web.Client, area: Str) -> Text {
  _ = send(api, "PUT", "/areas/{area}", `{"name":"Large"}`)
  _ = send(api, "PUT", "/areas/{area}/crew/root", `{"duties":["mapper","courier"]}`)
  parts = [("junctions", @junctions), ("lanes", @lanes), ("landmarks", @landmarks)]
  body = parts.map(((name, items)) => "\"{name}\":\{{items.join(",")}}").join(",")
  _ = send(api, "PATCH", "/areas/{area}/map", "\{{body}}")
  _ = send(api, "GET", "/areas/{area}/map")
  address = json.object().put("area", area).put("label", "Home").finish()
  send(api, "POST", "/addresses", address).at("id").text()
}

fn answer(api: web.Client, id: Str, question: Str, said: Str) -> json.Doc {
  body = json.object().put("question", question).put("answer", said).finish()
  send(api, "POST", "/addresses/{id}/answers", body)
}

// In a 32 by 32 grid of winding lanes with 2,000 kiosks, vague answers keep every search at its
// widest.
fn longest_interview(api: web.Client, couriers: [web.Client]) {
  var draft = Draft {}
  for at in 0..1_024 {
    (east, north) = (at % 32 * 100, at / 32 * 100)
    draft.add_junction(at, east, north)
    if at % 32 < 31 {
      draft.add_lane(at, at + 1, List.filled_by(16, n => point(east + 5 + 5 * n, north + n % 2)))
    }

    if at / 32 < 31 {
      draft.add_lane(at, at + 32, List.filled_by(16, n => point(east + n % 2, north + 5 + 5 * n)))
    }
  }

  for at in 0..2_000 { draft.add_landmark("kiosk", at % 1_984, 30 + at / 1_984) }

  id = draft.publish(api, "grid")
  var reply = send(api, "GET", "/addresses/{id}")
  while reply.at("question").at("id").as_text() is some(question) {
    said = match question.cut('.').0.cut('-').1 {
      some("landmark") => "kiosk"
      some("turnings") => "20"
      some(topic) if topic.starts_with("passes") => "yes"
      else => "unsure"
    }

    reply = answer(api, id, question, said)
  }

  if reply.at("answers").items().count() < 200 { panic("the interview ended early") }
  report_finds(api, couriers, "grid", id, "l1983", "j1023")
  _ = send(api, "DELETE", "/addresses/{id}/answers/200")

  // A new path in the middle of the grid makes every count stale.
  shortcut = `{"lanes":{"shortcut":{"from":"j500","to":"j533","kind":"footpath"}}}`
  _ = send(api, "PATCH", "/areas/grid/map", shortcut)
  question = send(api, "GET", "/addresses/{id}").at("question").at("id").text()
  if not question.starts_with("200-turnings") { panic("she wasn't asked to count again") }
  _ = answer(api, id, question, "20")
  decide_finds(api, id)
}

// Ten couriers each report a find, so that the most that can wait do.
fn report_finds(api: web.Client, couriers: [web.Client], area: Str, id: Str, lane: Str, from: Str) {
  for at, courier in couriers {
    _ = send(api, "PUT", "/areas/{area}/crew/courier{at}", `{"duties":["courier"]}`)
    spot =
      json.object().put("lane", lane).put("from", from).put("metres", at + 1).put("side", "left")
    _ = send(courier, "POST", "/addresses/{id}/finds", spot.finish())
  }
}

// Rejects one find and accepts another, saves again, and withdraws.
fn decide_finds(api: web.Client, id: Str) {
  finds = send(api, "GET", "/addresses/{id}").at("finds").items().map(it => it.at("id").text())
  if finds.size != 10 { panic("the finds aren't all waiting") }
  _ = send(api, "DELETE", "/addresses/{id}/finds/{finds[0]}")
  _ = send(api, "PUT", "/addresses/{id}/confirmation", json.object().put("find", finds[1]).finish())
  sheet = send(api, "PUT", "/addresses/{id}/directions")
  if not sheet.at("is_confirmed").bool() { panic("the find wasn't accepted") }
  _ = send(api, "DELETE", "/addresses/{id}/confirmation")
}

// Fifty places at the end of a chain of 1,999 lanes, with the other landmarks crowded on the way.
fn longest_directions(api: web.Client) -> Text {
  var draft = Draft {}
  for at in 0..2_000 { draft.add_junction(at, at % 2 * 2_000, at * 10) }

  for at in 1..2_000 { draft.add_lane(at - 1, at, []) }

  for at in 1..=1_950 { draft.add_landmark("pole", 1, at) }

  for at in 1..=50 { draft.add_landmark("tree", 1_998, at) }

  id = draft.publish(api, "chain")
  _ = answer(api, id, "1-landmark", "tree")
  _ = send(api, "PUT", "/addresses/{id}/directions")
  _ = send(api, "POST", "/areas/chain/landmarks/m0/corrections", `{"fault":"gone"}`)
  id
}

// Junctions of eight lanes have the most corners, and mirroring the map changes nearly all of them.
fn most_corners(api: web.Client) {
  var draft = Draft {}, mirrored = Draft {}
  for at in 0..23 * 23 {
    (x, y) = (at % 23, at / 23)
    draft.add_junction(at, 100 * x, 100 * y)
    mirrored.add_junction(at, -100 * x, 100 * y)
    for (to_x, to_y) in [(x + 1, y), (x - 1, y + 1), (x, y + 1), (x + 1, y + 1)] {
      if 0 <= to_x < 23 and to_y < 23 { draft.add_lane(at, 23 * to_y + to_x, []) }
    }
  }

  draft.add_landmark("kiosk", 1_000, 50)
  id = draft.publish(api, "dense")
  var reply = send(api, "GET", "/addresses/{id}")
  for said in ["kiosk", "left", "2", "left", "right"] {
    reply = answer(api, id, reply.at("question").at("id").text(), said)
  }

  before = saved_lanes(api, id)
  _ = send(api, "PATCH", "/areas/dense/map", "\{\"junctions\":\{{mirrored.junctions.join(",")}}}")
  if not saved_lanes(api, id).has_all(before) { panic("a move ruled out a place") }
}

fn saved_lanes(api: web.Client, id: Str) -> Set<Text> {
  sheet = send(api, "PUT", "/addresses/{id}/directions")
  Set.of(sheet.at("places").items().map(place => place.at("stretch").at("lane").text()))
}

// An edit that fills a request with lanes is refused for having too many, and not for its memory.
fn oversized_edit(api: web.Client) {
  lanes = List.filled_by(290_000, at => {
    id = at.hex(1)
    "\"{id}\":\{\"from\":\"a{id}\",\"to\":\"b{id}\",\"kind\":\"lane\"}"
  })

  body = "\{\"lanes\":\{{lanes.join(",")}}}"
  request = web.Request { method: "PATCH", body: :bytes("application/json", body) }
  :response(refusal) = api.send("/areas/grid/map", request) else panic("the edit got no reply")
  if refusal.status != 422 or not refusal.text().contains("too_many_items") {
    panic("the edit wasn't refused for its size")
  }
}

// Signs in by POST /login or POST /join.
fn enter(url: Url, path: Url, name: Str) -> web.Client {
  var api = web.Client { site: web.site(url) }
  body = json.object().put("name", name).put("password", "a long password").finish()
  api.auth = web.bearer_from_secret(send(api, "POST", path, body).at("token").text(), url)
  api
}

fn main() {
  url = settings.url("URL") else panic("URL isn't set")
  var server = start()
  api = enter(url, "/login", "root")
  couriers = List.filled_by(10, at => enter(url, "/join", "courier{at}"))
  longest_interview(api, couriers)
  oversized_edit(api)
  most_corners(api)
  id = longest_directions(api)
  report_finds(api, couriers, "chain", id, "l1998", "j1999")

  // The lane of all those places and finds is nudged by the full 10 m.
  nudge = `{"junctions":{"j1999":{"at":{"east":2008,"north":19996}}}}`
  _ = send(api, "PATCH", "/areas/chain/map", nudge)

  // The finds and the directions are really on the disk.
  _ = exec.stop(server, :kill, 0s)
  server = start()
  decide_finds(api, id)
  sheet = send(api, "GET", "/addresses/{id}/directions")
  steps = sheet.at("places").item(49).at("directions").at("steps").items().count()
  if sheet.at("status").text() != "uncertain" or steps != 1_999 {
    panic("the directions are wrong")
  }

  stopped = exec.stop(server, :term, 10s)
  if stopped is not :exited(0) { panic("the server didn't stop cleanly") }
}
