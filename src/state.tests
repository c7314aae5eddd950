// These tests break each rule in `State.rules` on purpose. The routes never do, so nothing else
// would notice if a rule were weakened or removed.
import random
import ./find
import ./sample

// Mo maps Kibera, and Cy delivers there. Ann has an address.
fn kibera() -> State {
  var state = State {}
  state.areas.put("kibera", Area { name: "Kibera" })
  state.surveys.put("kibera", sample.survey())
  state.crew.put(("mo", "kibera"), Crew { duties: [:mapper] })
  state.crew.put(("cy", "kibera"), Crew { duties: [:courier] })
  add_address(edit state, "ann", "home")
  correct(edit state, "tank", "cy")
  state
}

fn find_at(metres: Int) -> Find {
  report = find.Report { lane: "school-lane", from: "cross", metres, side: :left }
  Find.of(sample.survey(), report) else panic("that's on the lane")
}

fn correct(edit state: State, landmark: Str, courier: Str) {
  state.corrections.put(("kibera", landmark, courier), Correction { fault: :gone })
}

fn add_address(edit state: State, owner: Str, id: Str) {
  state.addresses.put(id, Private(owner, Address { area: "kibera", label: "Home" }))
}

fn is_allowed(member: Str, make_edit: fn(edit State)) -> Bool {
  is_allowed_after(kibera(), member, make_edit)
}

fn is_allowed_after(before: State, member: Str, make_edit: fn(edit State)) -> Bool {
  role = if member == "root" { admin_role } else { 0 }
  var after = copy before, tx = saved_state.fake_tx(member, Moment.epoch(), role)
  make_edit(edit after)
  saved_state.run_rules(before, after, edit tx)
  tx.broken_rule is none
}

test "only an admin names areas and appoints crew" {
  member = each("root", "mo", "ann")
  crew = Crew { duties: [:mapper, :courier] }
  expect is_allowed(member, state => state.areas.put("new", Area { name: "New" }))
    == (member == "root")
  expect is_allowed(member, state => state.crew.put(("mo", "kibera"), crew)) == (member == "root")
  expect is_allowed(member, state => state.crew.remove(("mo", "kibera"))) == (member != "ann")
}

test "only an area's mappers change its map, and never to one with a flaw" {
  member = each("root", "mo", "cy")
  (sound, flawed) = (Survey {}, sample.survey_with(`{"junctions":{"hill":null}}`))
  expect is_allowed(member, state => state.surveys.put("kibera", sound)) == (member == "mo")
  expect not is_allowed(member, state => state.surveys.put("kibera", flawed))
  expect not is_allowed(member, state => state.surveys.put("other", sample.survey()))
}

test "a member changes only their own addresses, and has at most 100" {
  member = each("ann", "mo", "root")
  expect is_allowed(member, state => state.addresses.remove("home")) == (member == "ann")
  expect is_allowed(member, state => add_address(edit state, member, "home")) == (member == "ann")
  expect is_allowed(member, state => add_address(edit state, "ann", "new")) == (member == "ann")
  expect is_allowed("ann", state => for n in 1..100 { add_address(edit state, "ann", "{n}") })
  expect not is_allowed("ann", state => for n in 1..101 { add_address(edit state, "ann", "{n}") })
}

test "couriers correct in their own name, and only mappers clear" {
  member = each("cy", "mo", "ann", "root")
  expect is_allowed(member, state => correct(edit state, "blue", member)) == (member == "cy")
  expect not is_allowed(member, state => correct(edit state, "blue", "someone"))
  expect is_allowed(member, state => state.clear_corrections("kibera", "tank")) == (member == "mo")
}

test "a removed member's rows are deleted, and nobody else's are" {
  var state = kibera(), tx = saved_state.fake_tx("mo", Moment.epoch())
  add_address(edit state, "mo", "shop")
  state.remove_member(edit tx, "mo")
  expect state.crew.all().keys() == [("cy", "kibera")] and state.addresses.all().keys() == ["home"]
}

// The couriers c0, c1 and so on have each reported a find for Ann, with the ids f0, f1 and so on.
fn with_finds(count: Int) -> State {
  var state = kibera()
  for n in 0..count { state.add_find("home", "f{n}", "c{n}", find_at(30)) }

  state
}

fn put_find(edit state: State, id: Str, courier: Str, owner: Str = "ann", address: Str = "home") {
  state.finds.put((address, id, courier), Private(owner, find_at(60)))
}

test "a find is reported to its address's owner in its courier's own name, and never edited" {
  expect is_allowed("cy", state => put_find(edit state, "f0", "cy"))
  expect not is_allowed("cy", state => put_find(edit state, "f0", "someone"))
  expect not is_allowed("cy", state => put_find(edit state, "f0", "cy", owner: "cy"))
  expect not is_allowed("cy", state => put_find(edit state, "f0", "cy", address: "nowhere"))
  expect not is_allowed_after(with_finds(1), "c0", state => put_find(edit state, "f0", "c0"))
}

test "at most 10 finds wait, and no courier removes another's to leave fewer" {
  (full, member) = (with_finds(10), each("ann", "c0", "c1", "root"))
  expect is_allowed_after(full, member, state => state.finds.remove(("home", "f0", "c0")))
    == (member == "ann" or member == "c0")
  expect is_allowed_after(full, "cy", state => state.add_find("home", "g", "cy", find_at(30)))
  expect not is_allowed_after(full, "cy", state => put_find(edit state, "g", "cy"))
}

test "finds go with their address or its owner, and outlast their courier" {
  expect is_allowed_after(with_finds(2), "ann", state => state.remove_address("home"))
  expect not is_allowed_after(with_finds(2), "ann", state => state.addresses.remove("home"))

  (member, left) = each(("ann", 0), ("c0", 2))
  var state = with_finds(2), tx = saved_state.fake_tx(member, Moment.epoch())
  state.remove_member(edit tx, member)
  expect state.finds.size() == left
}

test "each address keeps the latest find of each of the last 10 couriers to report" (seed: u64) {
  var rng = random.new(seed), state = kibera(), reports = List<(Text, Text, Text)>()
  add_address(edit state, "ann", "home-2")
  for n in 0..80 {
    address: Text = if rng.below(2) == 0 { "home" } else { "home-2" }
    (id, courier) = (n.zero_pad(2), "c{rng.below(14)}")
    state.add_find(address, id, courier, find_at(30))
    reports.push((address, id, courier))

    var latest = List<(Text, Text, Text)>()
    for report in reverse reports {
      if report.0 == address and not latest.any(it => it.2 == report.2) { latest.push(report) }
    }

    expect state.finds.keys_in(:under(address)) == latest.first_items(10).reversed()
  }
}

// The ids are chosen so that one begins with the other.
table Where | area: Text | landmark: Text {
  tank      | "kibera"   | "tank"
  next_tank | "kibera"   | "tank-2"
  far_tank  | "kibera-2" | "tank"
}

type Courier = cy | di | ed
type Report = correct(Where, Courier, Fault) | clear(Where)

test "trust follows the number of different couriers, for each landmark of each area" (
  reports: List<Report>,
) {
  var state = kibera(), misled = Set<(Where, Courier)>()
  state.surveys.put("kibera-2", sample.survey())
  state.clear_corrections("kibera", "tank")
  for report in reports {
    match report {
      :correct(at, courier, fault) => {
        state.corrections.put((at.area, at.landmark, courier.name), Correction { fault })
        misled.add((at, courier))
      }
      :clear(at) => {
        state.clear_corrections(at.area, at.landmark)
        misled.retain(((other, _)) => other != at)
      }
    }

    for at in Where.all {
      (atlas, couriers) = (state.atlas(at.area), misled.count(((other, _)) => other == at))
      expect atlas.trust_in(at.landmark) == 100 >> couriers
      expect atlas.doubts(at.landmark) == (couriers >= 2)
    }
  }
}
