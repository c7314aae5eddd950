import random
import ./courier
import ./sample { Said }
import ./story { Story }
import ./town
import ./trial { atlas_of }
import ./upheaval

// School-lane is 100 m long, and is drawn from cross to school.
fn found(from: Str, metres: Int, side: Side = :left, lane: Str = "school-lane") -> Find? {
  Find.of(sample.survey(), Report { lane, from, metres, side })
}

fn Find.text(self) -> Text { "{@stretch.from_metres}-{@stretch.to_metres} {@side}" }

test "a find's place is 5 m each way from the spot, cut off at the lane's ends" {
  expect found("cross", 30)?.text() == "25-35 left"
  expect found("cross", 1)?.text() == "0-6 left"
  expect found("cross", 99, :right)?.text() == "94-100 right"
}

test "couriers who come to a door from opposite ends report the same spot and side" {
  (metres, (his, hers)) =
    (each(1, 5, 30, 50, 99), each((Side.right, Side.left), (Side.left, Side.right)))
  forward = found("cross", metres, hers) else panic("that's a spot")
  expect found("school", 100 - metres, his) == Find { ..forward, came_forward: false }
}

test "a find's spot is strictly between the ends of a lane, and measured from one of them" {
  expect found(each("cross", "school"), each(Int.min_value(), -1, 0, 100, Int.max_value())) is none
  expect found("market", 30) is none and found("", 30) is none
  expect found("cross", 30, lane: "zz") is none and found("cross", 30, lane: "School Lane") is none
}

// How she's shown a find, after these answers and these changes to the map.
fn shown(
  reported: Find?,
  answers: List<Said> = [],
  changes: Str = `{}`,
  survey: Survey = sample.survey(),
) -> ListedFind {
  atlas = Atlas(sample.edited(survey, [changes]))
  waiting = Waiting { id: "f", courier: "cy", find: reported else panic("that isn't a spot") }
  list(atlas, [waiting], Story.of(sample.answers(answers, survey)).findings(atlas).places)[0]
}

// This leaves tank-lane from 40 to 70 m. She comes against the way that it's drawn.
fn between_kiosk_and_tank() -> List<Said> {
  [:passes("blue"), :side(:left), :count(0), :misses("tank")]
}

test "a find fits her answers if its spot is in a place, ends included, on a side that's allowed" {
  between = between_kiosk_and_tank()
  (metres, side) = (each(39, 40, 55, 70, 71), each(Side.all))
  reported = found("top", metres, side, "tank-lane")
  expect shown(reported, between).fits_answers == (40 <= metres <= 70)
  expect shown(reported, between + [:door(:left)]).fits_answers
    == (40 <= metres <= 70 and side is :right)
  expect not shown(found("cross", metres, side), between).fits_answers
  expect shown(reported).fits_answers
}

test "a find whose lane has gone or been redrawn has no directions, and fits no answers" {
  changes = each(
    `{"lanes":{"school-lane":null}}`,
    `{"lanes":{"school-lane":{"from":"school","to":"cross","kind":"lane"}}}`,
    `{"lanes":{"school-lane":{"from":"cross","to":"school","kind":"lane","bends":[{"east":150,"north":101}]}}}`,
    `{"junctions":{"school":{"at":{"east":110,"north":100}}}}`,
  )
  listed = shown(found("cross", 30), [], changes)
  expect listed.directions is none and not listed.fits_answers
  expect listed.stretch == Stretch { lane: "school-lane", from_metres: 25, to_metres: 35 }
}

test "a find stays good if its lane only gets another name or kind" {
  narrowed =
    `{"lanes":{"school-lane":{"from":"cross","to":"school","kind":"footpath","name":"Shule"}}}`
  listed = shown(found("cross", 30), [], narrowed)
  expect listed.fits_answers and listed.directions?.motorcycle_stop?.metres_on_foot == 35
}

// The stretch that she's shown once school-lane has this length, whichever end was moved.
fn stretch_at_length(reported: Find?, length: Int, survey: Survey = sample.survey()) -> Text {
  changes = each(sample.move("school", 100 + length, 100), sample.move("cross", 200 - length, 100))
  listed = shown(reported, [], changes, survey)
  expect listed.fits_answers == (listed.directions is not none)
  if listed.directions is none { return "none" }
  "{listed.stretch.from_metres}-{listed.stretch.to_metres}"
}

test "through a nudge, a find stays as far from the end that its courier measured from" {
  (from, metres, length, place) = each(
    ("cross", 30, 108, "25-35"),
    ("cross", 30, 92, "25-35"),
    ("school", 30, 108, "73-83"),
    ("school", 30, 92, "57-67"),
    ("cross", 98, 110, "93-103"),
    ("school", 98, 110, "7-17"),
  )
  expect stretch_at_length(found(from, metres), length) == place
}

test "a shortened lane cuts a find's place off, and it's out of date once nothing is left" {
  (from, length, place) = each(
    ("cross", 99, "93-99"),
    ("cross", 94, "93-94"),
    ("cross", 93, "none"),
    ("school", 99, "0-6"),
    ("school", 94, "0-1"),
    ("school", 93, "none"),
  )
  expect stretch_at_length(found(from, 98), length) == place
}

test "a find from an earlier release reaches its spot as measured from either end" {
  (metres, length, place) = each(
    (30, 100, "25-35"),
    (30, 105, "25-35"),
    (30, 95, "25-35"),
    (30, 108, "25-38"),
    (30, 92, "22-35"),
    (7, 90, "0-12"),
    (98, 93, "none"),
  )
  stored = found("cross", metres).map(find => Find { ..find, ends: none, came_forward: none })
  expect stretch_at_length(stored, length, sample.upgraded_with([])) == place
}

test "whether a find fits her answers goes by its spot on today's map" {
  between = between_kiosk_and_tank()
  metres = each(37, 38, 68, 69)
  reported = found("cross", metres, :left, "tank-lane")
  expect shown(reported, between, sample.move("top", 100, 208)).fits_answers == (38 <= metres <= 68)
}

test "a courier finds a confirmed door or is told that he can't, whichever way its finder came" (
  seed: u64,
) {
  var rng = random.new(seed), streets = town.random_town(edit rng)
  for _ in 0..3 {
    journey = streets.random_journey(edit rng)
    (way, home) = (journey.last_way(), journey.home)

    // The door is between two metre marks, and he gives one that isn't an end of the street.
    mark = if home.metres == 0 { 1 } else { home.metres }
    if mark == way.street.length() { continue }
    side = Side.from_name(way.side_of(home.metres, home.stands_to)) else panic("that's a side")
    report = Report { lane: home.street, from: way.start().id(), metres: way.along(mark), side }
    atlas = atlas_of(streets)
    find = Find.of(atlas.survey, report) else panic("a true report was refused")
    confirmed = Confirmation.of(atlas, find) else panic("a new find is out of date")
    offered = list(atlas, [Waiting { id: "f", courier: "cy", find }], [])[0]
    expect confirmed.sheet(atlas).places.map(it => (it.stretch, it.directions))
      == [(offered.stretch, offered.directions)]

    for _ in 0..8 {
      today = atlas_of(streets)
      is_intact = streets.street(home.street)?.points == way.street.points
      again = Confirmation.of(today, find)
      expect (again is not none) == is_intact
      for sheet in [confirmed.sheet(today), (again else confirmed).sheet(today)] {
        expect sheet.is_out_of_date == not is_intact
        expect (sheet.places[0].directions is not none) == is_intact
        given = sheet.places[0].directions else continue
        expect given.door_side is not none and given.door_within_metres <= 10
        courier.deliver(streets, given, home)
      }

      for _ in 0..3 {
        upheaval.change_street(edit streets, edit rng)
        upheaval.change_landmark(edit streets, edit rng)
      }
    }
  }
}
