import random
import ./atlas { Atlas }
import ./courier
import ./find { Confirmation, Find, Report }
import ./geometry { Side }
import ./sample
import ./saved { Saved }
import ./story { Findings, Story }
import ./town
import ./trial { atlas_of }
import ./upheaval

fn school_lane(survey: Survey) -> DrawnLane {
  id: Slug = "school-lane"
  DrawnLane { shape: survey.shape(id), ends: Ends.of(survey, id), id }
}

// Whether school-lane is the same lane after these changes as it was after the earlier ones. It's
// drawn from cross (100, 100) to school (200, 100).
fn is_same_after(changes: Str, earlier: Str = `{}`) -> Bool {
  (then, today) = (sample.survey_with(earlier), sample.drawn([sample.map_json, earlier, changes]))
  expect then.flaw() is none and today.flaw() is none
  school_lane(then).is_same_lane(today)
}

fn bent_at(east: Int, north: Int) -> Text {
  `{"lanes":{"school-lane":{"from":"cross","to":"school","kind":"lane","bends":[`
    + sample.point(east, north)
    + "]}}}"
}

const swapped = `{"lanes":{"school-lane":{"from":"school","to":"cross","kind":"lane"}}}`

test "a nudge may move each end and bend 10 m in a straight line, and not a fraction more" {
  (east, north, is_near) = each(
    (0, 0, true),
    (0, -10, true),
    (-8, 6, true),
    (7, 7, true),
    (10, 1, false),
    (-8, -7, false),
    (0, 11, false),
  )
  expect is_same_after(sample.move("cross", 100 + east, 100 + north)) == is_near
  expect is_same_after(sample.move("school", 200 + east, 100 + north)) == is_near
  expect is_same_after(bent_at(150 + east, 120 + north), earlier: bent_at(150, 120)) == is_near
}

test "a lane that's removed, or gains or loses a bend, isn't nudged" {
  expect not is_same_after(`{"lanes":{"school-lane":null}}`)
  expect not is_same_after(bent_at(199, 100))
  expect not is_same_after(sample.map_json, earlier: bent_at(199, 100))
}

test "a lane that's swapped isn't nudged, even if it's so short that no point moves far" {
  expect not is_same_after(swapped, earlier: sample.move("school", each(101, 110, 200), 100))
}

// Ends school-lane at a new junction, and removes the school.
fn ending_at_gate(north: Int) -> Text {
  `{"lanes":{"school-lane":{"from":"cross","to":"gate","kind":"lane"}},`
    + `"junctions":{"school":null,"gate":{"at":`
    + sample.point(200, north)
    + "}}}"
}

test "a lane that's given another end is the same only if no point has moved" {
  expect is_same_after(ending_at_gate(100)) and not is_same_after(ending_at_gate(101))
}

// The same, for a place that an earlier release put on the lane after the first edit. The second
// was made before the nudges upgrade, and the third after it.
fn old_is_same_after(earlier: Str, before: Str, after: Str?) -> Bool {
  var survey = sample.drawn([sample.map_json, earlier, before])
  survey.history.ends_kept_since = survey.history.edition
  if after is some(changes) { survey = sample.edited(survey, [changes]) }
  expect survey.flaw() is none
  DrawnLane { ..school_lane(sample.survey_with(earlier)), ends: none }.is_same_lane(survey)
}

// The answer has to be the same whether the edit came before the nudges upgrade or after it.
fn old_is_same_either_way(changes: Str, earlier: Str = `{}`) -> Bool {
  is_same = old_is_same_after(earlier, `{}`, changes)
  expect old_is_same_after(earlier, changes, none) == is_same
  expect old_is_same_after(earlier, changes, `{}`) == is_same
  is_same
}

test "a place whose ends weren't kept outlasts a nudge too" {
  expect old_is_same_either_way(sample.move("school", 208, 106))
  expect not old_is_same_either_way(sample.move("school", 208, 107))
  expect old_is_same_either_way(sample.move("school", 106, 100), sample.move("school", 104, 100))
}

test "a place whose ends weren't kept doesn't outlast a swap, or another end" {
  expect not old_is_same_either_way(swapped, sample.move("school", each(101, 110, 200), 100))

  split = `{"junctions":{"gate":{"at":{"east":195,"north":100}}},"lanes":{`
    + `"school-lane":{"from":"cross","to":"gate","kind":"lane"},`
    + `"rest":{"from":"gate","to":"school","kind":"lane"}}}`
  expect not old_is_same_either_way(split)
  expect not old_is_same_after(`{}`, `{}`, ending_at_gate(101))
}

test "a place whose ends weren't kept is out of date if another junction could have been one" {
  gate = `{"junctions":{"gate":{"at":{"east":200,"north":104}}}}`
  expect old_is_same_either_way(sample.move("school", 203, 100), gate)
  expect not old_is_same_either_way(sample.move("school", 204, 100), gate)
}

// Saves every stretch of one lane.
fn saved_on(atlas: Atlas, lane: Str) -> Saved {
  findings = Story.of([]).findings(atlas)
  places = findings.places.filter(place => atlas.network.stretches[place.stretch].lane == lane)
  Saved.of(atlas, Findings { ..findings, places })
}

test "once a lane that was drawn a little wrongly is corrected, a courier finds her door" (
  seed: u64,
) {
  var rng = random.new(seed)
  streets = town.random_town(edit rng)
  right = atlas_of(streets)
  for _ in 0..5 {
    journey = streets.random_journey(edit rng)
    (way, home) = (journey.last_way(), journey.home)
    var survey = streets.survey()
    upheaval.shake(edit survey, edit rng, home.street, 7)
    wrong = Atlas(survey, streets.couriers_misled())

    saved = saved_on(wrong, home.street)
    hers = saved.places.find_last_where(it => it.stretch.from_metres <= home.metres)
      else panic("one starts at 0")
    sheet = saved.sheet(right)
    expect not sheet.is_out_of_date and sheet.places.size == saved.places.size
    courier.deliver(streets, sheet.places[hers].directions else panic("it's not out of date"), home)

    // He measures on the ground, so the wrong map may be too short for his report.
    side = Side.from_name(way.side_of(home.metres, home.stands_to)) else panic("that's a side")
    report = Report {
      lane: home.street,
      from: way.start().id(),
      metres: way.along(home.metres),
      side,
    }

    find = Find.of(survey, report) else continue
    confirmed = Confirmation.of(if rng.below(2) == 0 { wrong } else { right }, find)
      else panic("it's not out of date")
    given = confirmed.sheet(right).places[0].directions else panic("it's not out of date")
    expect given.door_side is not none and given.door_within_metres <= 10
    courier.deliver(streets, given, home)

    // An earlier release's find may be out of date, but never leads elsewhere.
    stored = Confirmation { ..confirmed, find: Find { ..find, ends: none, came_forward: none } }
    place = stored.sheet(right).places[0]
    expect place.directions is none
      or place.stretch.from_metres <= home.metres <= place.stretch.to_metres
  }
}

fn furthest_move(then: [Point], now: [Point]) -> F64 {
  moves = List.filled_by(then.size, at => {
    (across, up) = (now[at].east - then[at].east, now[at].north - then[at].north)
    F64(across * across + up * up).sqrt()
  })

  moves.max() else panic("a lane has points")
}

test "however gradually a lane drifts, its places are out of date just while it's over 10 m off" (
  seed: u64,
) {
  var rng = random.new(seed)
  streets = town.random_town(edit rng)
  var survey = streets.survey()
  id = streets.random_journey(edit rng).home.street
  (then, saved) = (survey.shape(id), saved_on(Atlas(survey), id))
  report = Report { lane: id, from: survey.lane(id).from, metres: 1, side: :left }
  find = Find.of(survey, report) else panic("that's a spot")
  var confirmed = Confirmation.of(Atlas(survey), find) else panic("a new find is out of date")
  for _ in 0..20 {
    upheaval.shake(edit survey, edit rng, id, 3)
    (today, is_far) = (Atlas(survey), furthest_move(then, survey.shape(id)) > 10.0)
    sheet = saved.sheet(today)
    expect sheet.places.map(it => it.directions is none) == List.filled(saved.places.size, is_far)
    expect sheet.is_out_of_date == is_far and (sheet.status is :certain) == (saved.places.size == 1)

    // She saves her confirmed address again whenever she can.
    expect confirmed.sheet(today).is_out_of_date == is_far
    confirmed = Confirmation.of(today, confirmed.find) else confirmed
  }
}
