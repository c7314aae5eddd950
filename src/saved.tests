import random
import ./courier
import ./interview
import ./resident { Reply, Resident }
import ./sample { Said }
import ./story { Answer, Story }
import ./survey { Landmark, Survey }
import ./town { Town }
import ./trial { Trial, atlas_of, leaves_door }
import ./upheaval

fn saved_from(answers: List<Said>, survey: Survey = sample.survey()) -> Saved {
  atlas = Atlas(survey)
  Saved.of(atlas, Story.of(sample.answers(answers, survey)).findings(atlas))
}

// The sheet for a door on school-lane, after the map has changed.
fn school_sheet(changes: Str) -> Sheet {
  saved_from([:passes("mosque"), :count(1), :turn(:right)])
    .sheet(Atlas(sample.survey_with(changes)))
}

fn Sheet.way(self) -> Text {
  first = @places[0].directions else return "none"
  first.steps.map(step => "{step.lane} {step.by}").join(", ")
}

test "an address is uncertain if several places fit, and lists them all" {
  sheet = saved_from([:passes("kiosk"), :count(0), :footpath(false)]).sheet(Atlas(sample.survey()))
  expect sheet.status is :uncertain and not sheet.is_out_of_date
  expect sheet.places.map(place => "{place.stretch.lane} {place.stretch.from_metres}")
    == ["tank-lane 0", "tank-lane 40", "far-lane 50"]
  expect school_sheet(`{}`).status is :certain
}

test "an address isn't saved with no place, or with more than can be listed" {
  expect saved_from([:passes("mosque"), :side(:right)]) fails :nothing_fits

  var survey = sample.survey()
  for metres in 1..=37 {
    survey.landmarks["p{metres}"] = Landmark {
      name: "Pole",
      lane: "well-lane",
      metres,
      side: :left,
    }
  }

  expect saved_from([], survey).places.size == 50
  survey.landmarks["extra"] = Landmark { name: "Pole", lane: "well-lane", metres: 99, side: :left }
  expect saved_from([], survey) fails :too_many_places
}

test "directions are planned again if a lane on the way closes or narrows" {
  closed = `{"lanes":{"mosque-lane":null,"link":{"from":"school","to":"end","kind":"lane"}},"landmarks":{"mosque":null}}`
  expect school_sheet(closed).way()
    == "road-east motorcycle, far-lane motorcycle, link motorcycle, school-lane motorcycle"

  narrowed = `{"lanes":{"mosque-lane":{"from":"market","to":"cross","kind":"footpath"}}}`
  expect school_sheet(narrowed).way() == "road-west motorcycle, mosque-lane foot, school-lane foot"
}

test "a place whose own lane has changed is out of date, and has no directions" {
  sheet = school_sheet(
    each(
      `{"lanes":{"school-lane":null}}`,
      `{"lanes":{"school-lane":{"from":"school","to":"cross","kind":"lane"}}}`,
      `{"junctions":{"school":{"at":{"east":150,"north":100}}}}`,
    )
  )
  expect sheet.is_out_of_date and sheet.way() == "none"
}

// Each place's stretch, or "none" if it has no directions.
fn stretches_after(saved: Saved, edits: [Str]) -> List<Text> {
  survey = sample.drawn([sample.map_json] + edits)
  expect survey.flaw() is none
  saved.sheet(Atlas(survey)).places.map(place => {
    Stretch { from_metres, to_metres, .. } = place.stretch
    if place.directions is none { "none" } else { "{from_metres}-{to_metres}" }
  })
}

test "on a nudged lane, a place still goes from its landmark to the lane's end" {
  saved = saved_from([:passes("green"), :count(0)])
  more = each(-10, -1, 0, 1, 10)
  edit_json = each(sample.move("end", 400, 100 + more), sample.move("east", 400, -more))
  expect stretches_after(saved, [edit_json]) == ["50-{100 + more}"]
}

test "a place that an earlier release saved follows a nudge too" {
  var saved = saved_from([:passes("green"), :count(0)])
  saved.places[0].ends = none
  sheet = saved.sheet(Atlas(sample.upgraded_with([sample.move("end", 400, 108)])))
  expect not sheet.is_out_of_date and sheet.places[0].stretch.to_metres == 108
}

fn green_kiosk_at(metres: Int) -> Text {
  `{"landmarks":{"green":{"name":"Green Kiosk","lane":"far-lane","side":"right","metres":`
    + "{metres}}}}"
}

test "a shortened lane cuts its places off, and one with nothing left is out of date" {
  saved = saved_from([], sample.survey_with(green_kiosk_at(95)))
  far = Saved { ..saved, places: saved.places.filter(place => place.stretch.lane == "far-lane") }
  (north, places) = each((96, "0-95 95-96"), (95, "0-95 none"), (90, "0-90 none"))
  expect stretches_after(far, [green_kiosk_at(85), sample.move("end", 400, north)]).join(" ")
    == places
}

// Returns none if too many places fit.
fn Trial.save(self) -> Saved? {
  Saved.of(@atlas, @now.findings) catch :too_many_places { return none }
}

test "however the town changes after she saves, a courier finds her door or is told that he can't" (
  seed: u64,
) {
  var rng = random.new(seed), streets = town.random_town(edit rng)
  for _ in 0..3 {
    var trial = Trial(edit rng, streets, atlas_of(streets))
    trial.answer_all(edit rng)
    saved = trial.save() else continue
    (journey, then) = (trial.resident.journey, trial.streets)
    hers = saved.places.find_where(place => journey.ends_in(place.stretch))
      else panic("her door was ruled out")

    for _ in 0..8 {
      sheet = saved.sheet(atlas_of(streets))
      is_intact = saved.places.map(place => {
        streets.street(place.stretch.lane)?.points == then.street(place.stretch.lane)?.points
      })

      expect sheet.places.map(place => place.directions is not none) == is_intact
      expect sheet.is_out_of_date == is_intact.has(false)
      if sheet.places[hers].directions is some(given) {
        courier.deliver(streets, given, journey.home)
      }

      doubted = streets.streets.flat_map(street => street.features.filter(it => it.is_doubted()))
      misleading = doubted.filter(feature => saved.relied_on.has(feature.id))
      expect sheet.doubted_landmarks.sorted()
        == misleading.map(feature => copy feature.name).sorted()

      for _ in 0..3 {
        upheaval.change_street(edit streets, edit rng)
        upheaval.change_landmark(edit streets, edit rng)
      }
    }
  }
}

test "if a wrong map lost her door, couriers are warned once it's mended, and not before" (
  seed: u64,
) {
  var rng = random.new(seed), streets = town.random_town(edit rng)

  // No courier has reported the misplaced landmarks yet.
  wrong = Atlas(streets.survey())
  for edit street in streets.streets {
    for edit feature in street.features { feature.corrections = 0 }
  }

  mended = Atlas(streets.survey())
  for _ in 0..10 {
    var trial = Trial(edit rng, streets, wrong)
    trial.answer_all(edit rng)
    found = trial.save() catch :nothing_fits { continue }
    saved = found else continue
    has_her_door = saved.places.any(it => trial.resident.journey.ends_in(it.stretch, it.side))
    expect has_her_door or saved.sheet(mended).has_moved_landmarks
    expect not saved.sheet(wrong).has_moved_landmarks
  }
}

test "couriers are warned once a count that she saved on is untrue, and until she saves again" (
  seed: u64,
) {
  var rng = random.new(seed), trial = Trial.in_random_town(edit rng)
  for _ in 0..5 {
    trial.next_resident(edit rng)
    trial.answer_all(edit rng)
    saved = trial.save() else continue
    var was_warned = false
    for _ in 0..6 {
      upheaval.change_side_lane(edit trial.streets, edit rng, edit trial.resident.journey)
      trial.keep_up()
      is_warned = saved.sheet(trial.atlas).has_changed_turnings
      expect is_warned == Story.of(trial.answers).sightings.any(it => it.is_stale(trial.atlas))
      expect is_warned or (not was_warned and trial.resident.still_counts(trial.streets))
      was_warned = is_warned

      again = trial.save() else continue
      expect not again.sheet(trial.atlas).has_changed_turnings
    }
  }
}

test "a count that was set aside when she saved gives no warning" {
  story = Story.of(sample.answers([:passes("tank"), :count(0)]))
  couriers: Size = each(0, 2)
  atlas = Atlas(sample.survey(), Map.of_pairs([("tank", couriers)]))
  closed = Atlas(sample.survey_with(`{"lanes":{"hill-path":null}}`))
  expect Saved.of(atlas, story.findings(atlas)).sheet(closed).has_changed_turnings
    == (couriers == 0)
}

test "a saved route is kept even if a nearer main road is mapped" {
  nearer =
    `{"lanes":{"well-lane":{"from":"well","to":"cross","kind":"main_road","name":"New Road"}}}`
  expect school_sheet(nearer).way() == school_sheet(`{}`).way()
}

test "a route that the first release saved with a U-turn in it is planned again" {
  var saved = saved_from([:passes("mosque"), :count(1), :turn(:right)])
  edit route = saved.places[0].route
  route.legs.push(route.legs[2].reversed())
  route.ridden += 1
  expect saved.sheet(Atlas(sample.survey())).way() == school_sheet(`{}`).way()
}

// A map that's kept up to date, and an address on it. Its mappers either give each landmark its
// own id, or take the first that isn't on the map.
data World {
  reuses_ids: Bool,
  ids: Map<Text, Slug> = Map(),
  atlas: Atlas = Atlas(Survey {}),
  answers: List<Answer> = [],
  saved: Saved? = none,
}

// Returns whether an answer to the question that she was being asked would still be taken.
fn World.keep_up(edit self, streets: Town) -> Bool {
  var drawn = copy streets, survey = copy @atlas.survey, taken = Set.of(survey.landmarks.keys())
  for edit street in drawn.streets {
    for edit feature in street.features {
      if not @reuses_ids { continue }
      var number = 0
      while not @ids.has(feature.id) and taken.has("r{number}") { number += 1 }

      feature.id = @ids.get_or_insert(feature.id, "r{number}")
      taken.add(feature.id)
    }
  }

  asked = @question_id()
  upheaval.keep_up(edit survey, drawn)
  @atlas = Atlas(survey, drawn.couriers_misled())
  @question_id() == asked
}

fn World.question_id(self) -> Text? {
  interview.progress(@atlas, @answers).question?.id(@atlas, @answers.size)
}

fn World.answer_and_save(edit self, reply: Reply) {
  question = interview.progress(@atlas, @answers).question else panic("both worlds ask the same")
  @answers.push(question.hear(@atlas, reply.said, reply.travelling))
  @saved = Saved.of(@atlas, Story.of(@answers).findings(@atlas)) catch :too_many_places { return }
}

// What she and her couriers are told, apart from ids.
fn World.told(self) -> Text {
  now = interview.progress(@atlas, @answers)
  warnings = @saved.map(saved => {
    sheet = Saved { ..saved, places: [] }.sheet(@atlas)
    "{sheet.doubted_landmarks} {sheet.has_moved_landmarks}"
  })

  places = now.findings.places.map(place => "{place.stretch} {place.side?.name else "either"}")
  "{places} {now.findings.set_aside} {now.question?.wording(@atlas) else ""} {warnings else ""}"
}

test "her places, questions and warnings are the same whether or not a new landmark reuses an id" (
  seed: u64,
) {
  var rng = random.new(seed), streets = town.random_town(edit rng)
  var fresh = World { reuses_ids: false }, reusing = World { reuses_ids: true }
  var resident = Resident { journey: streets.random_journey(edit rng) }, next: Town? = copy streets
  for _ in 0..40 {
    if next is none
        and rng.below(4) > 0
        and interview.progress(fresh.atlas, fresh.answers).question is some(question) {
      reply = resident.reply(edit rng, streets, question, question.wording(fresh.atlas))
      fresh.answer_and_save(reply)
      reusing.answer_and_save(reply)
    } else {
      match next.take() {
        some(later) => streets = copy later
        none => next = upheaval.close_landmark(edit streets, edit rng, resident.journey)
      }

      expect reusing.keep_up(streets) == fresh.keep_up(streets)
    }

    expect reusing.told() == fresh.told()
    findings = Story.of(reusing.answers).findings(reusing.atlas)
    expect leaves_door(reusing.atlas, findings, resident.journey)
  }
}
