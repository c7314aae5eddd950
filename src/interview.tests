import random
import ./sample
import ./town { Journey, Town }
import ./trial { Trial, atlas_of, leaves_door }
import ./upheaval

// Gives each reply to the question that's being asked, and returns those questions.
fn give(atlas: Atlas, edit answers: List<Answer>, replies: [Str]) -> List<Question> {
  var asked = List<Question>()
  for reply in replies {
    question = progress(atlas, answers).question else panic("the interview ended early")
    answers.push(question.hear(atlas, reply, :home))
    asked.push(question)
  }

  asked
}

// The id of each question that's asked, without any checksum, and then how many places are left.
fn transcript(replies: [Str]) -> Text {
  atlas = Atlas(sample.survey())
  var answers = List<Answer>()
  asked = give(atlas, edit answers, replies)
  ids = List.filled_by(asked.size, at => "{asked[at].id(atlas, at).cut('.').0}")

  last = progress(atlas, answers)
  expect last.question is none
  "{ids.join(" ")} = {last.findings.places.size}"
}

test "the questions go on until one place is left" {
  expect transcript(["mosque", "left", "1", "right", "left"])
    == "1-landmark 2-side 3-turnings 4-turn 5-door = 1"
  expect transcript(["Msikiti", " LEFT ", "1", "straight", "no", "no", "yes", "left", "0", "left"])
    == "1-landmark 2-side 3-turnings 4-turn 5-footpath 6-passes-tank 7-passes-blue 8-side 9-turnings 10-door = 1"
}

test "the questions end when she knows no more" {
  expect transcript(["kiosk", "left", "0", "no", "unsure", "unsure", "unsure", "unsure"])
    == "1-landmark 2-side 3-turnings 4-footpath 5-passes-tank 6-passes-blue 7-landmark 8-door = 2"
  expect transcript(["unsure"]) == "1-landmark = 13"
}

test "the more trusted landmark is asked about first" {
  (corrected, other) = each(("tank", "blue"), ("blue", "tank"))
  atlas = Atlas(sample.survey(), Map.of_pairs([("{corrected}", Size(1))]))
  answers = answers_from(["mosque", "left", "1", "straight", "no"])
  expect progress(atlas, answers).question == :passes(other)
}

// A landmark of the sample's, which she has named and said nothing else of.
fn subject(name: Name) -> Subject { first_subject(sample.answers([:passes(name)])) }

fn first_subject(answers: [Answer]) -> Subject {
  Subject { sighting: Story.of(answers).sightings[0] }
}

test "a left on the way out is a right on the way home" {
  atlas = Atlas(sample.survey())
  expect Question.side("x").hear(atlas, "left", :out) == :side(:right)
  expect Question.door.hear(atlas, "right", :out) == :door(:left)
  expect Question.turn(subject("tank"), 1).hear(atlas, "left", :out) is :turned(some(:right), _)
  expect Question.turn(subject("tank"), 1).hear(atlas, "straight", :out)
    is :turned(some(:straight), _)
}

test "every choice is understood, and nothing else is" {
  atlas = Atlas(sample.survey())
  question: Question = each(
    :side("x"),
    :turnings(subject("tank")),
    :turn(subject("tank"), 1),
    :footpath,
    :passes("blue"),
    :door,
  )
  for choice in question.choices() { _ = question.hear(atlas, choice, :home) }

  expect question.hear(atlas, each("", "21", "-1", "maybe"), :home) fails :not_a_choice
  expect Question.first_landmark.hear(atlas, each("", "church"), :home) fails :unknown_landmark
}

test "a question about a landmark gives its nicknames" {
  expect Question.passes("blue").wording(Atlas(sample.survey()))
    == "Do you pass Blue Kiosk (also called Mama Njeri's) before you reach your door?"
}

// The tank's lane meets her footpath at a junction that has no third lane.
test "counting turnings as the question says to doesn't rule out a door on the hill path" {
  atlas = Atlas(sample.survey())
  question = Question.turnings(subject("tank"))
  count: Text = if question.wording(atlas).contains("three or more") { "0" } else { "1" }
  answers = sample.answers([:passes("tank")]) + [question.hear(atlas, count, :home)]
  expect progress(atlas, answers).findings.places.any(place => is_footpath(atlas, place.stretch))
}

// Gives these replies on the sample's map after these edits, and returns each question's words.
fn reply_on(edits: [Str], edit answers: List<Answer>, replies: [Str]) -> List<Text> {
  atlas = Atlas(sample.drawn([sample.map_json] + edits))
  give(atlas, edit answers, replies).map(question => question.wording(atlas))
}

fn answers_from(replies: [Str]) -> List<Answer> {
  var answers = List<Answer>()
  _ = reply_on([], edit answers, replies)
  answers
}

// The landmark that she's asked for a count after, if that's the question.
fn count_asked(edits: [Str], answers: [Answer]) -> Text? {
  question = progress(Atlas(sample.drawn([sample.map_json] + edits)), answers).question
  if question is some(:turnings(subject)) { subject.sighting.name } else { none }
}

// A side lane at the top of the tank's lane.
const lane_at_top = `{"lanes":{"x":{"from":"top","to":"well","kind":"lane"}}}`

test "she gives each stale count again and then its turns, whichever landmark it's after" {
  var answers = answers_from(["mosque", "left", "1", "straight", "unsure", "yes", "right", "0"])
  asked = reply_on([lane_at_top], edit answers, ["2", "straight", "straight", "1", "unsure"])
  expect asked.map(words => "{words.cut_text(", how").0.cut_text(", do").0}") == [
    "After mosque",
    "On your way home, at turning 1 after mosque",
    "On your way home, at turning 2 after mosque",
    "After Water Tank",
    "As you arrive home, is your door on your left or your right?",
  ]
  expect [8, 9, 10, 11].map(at => answers[at].summary(answers[..at])) == [
    "turnings after mosque: 2",
    "at the next turning after mosque, going home: straight",
    "at the next turning after mosque, going home: straight",
    "turnings after it: 1",
  ]
}

test "being unsure settles a stale count, and a count that she was unsure of never goes stale" {
  var answers = answers_from(["tank", "right", "0"])
  expect count_asked([lane_at_top], answers) == "tank"
  _ = reply_on([lane_at_top], edit answers, ["unsure"])
  expect count_asked([lane_at_top], answers) is none
  expect count_asked([lane_at_top, `{"lanes":{"x":null}}`], answers) is none

  // Taking that back leaves the first count, which is still stale.
  expect count_asked([lane_at_top], answers[..3]) == "tank"
}

test "a branch that her turn ruled out makes nothing stale, unless she takes the turn back" {
  answers = answers_from(["mosque", "left", "1", "right"])
  expect count_asked([lane_at_top], answers) is none
  expect count_asked([lane_at_top], answers[..3]) == "mosque"
}

test "a stale count is asked however many answers she has given, but not while it's set aside" {
  answers = answers_from(["tank", "right", "0"])
  expect count_asked([lane_at_top], answers + List.filled(max_answers, Answer.nothing_else))
    == "tank"

  doubting = Atlas(sample.survey_with(lane_at_top), Map.of_pairs([("tank", Size(2))]))
  expect progress(doubting, answers).question == :another_landmark
}

test "going back to a name that several landmarks have, she's told which one she meant" {
  var answers = answers_from(["kiosk", "left", "0"])
  expect reply_on([lane_at_top], edit answers, ["1", "left"]).all(
    words => words.ends_with(" This is about the one in your answer 1, on your left going home.")
  )
}

test "a truthful customer's door is never ruled out, and no answer adds a place" (seed: u64) {
  var rng = random.new(seed), trial = Trial.in_random_town(edit rng)
  expect trial.atlas.survey.flaw() is none
  for _ in 0..10 {
    trial.next_resident(edit rng)
    var left = trial.atlas.network.stretches.size
    loop {
      expect trial.has_her_door() and trial.now.findings.places.size <= left
      left = trial.now.findings.places.size
      if not trial.answer(edit rng) { break }
    }
  }
}

test "her door isn't ruled out if the town changes between her answers, or as she's answering" (
  seed: u64,
) {
  var rng = random.new(seed), trial = Trial.in_random_town(edit rng)
  for _ in 0..20 {
    trial.next_resident(edit rng)
    while trial.now.question is some(asked) and trial.answers.size < 20 {
      (id, wording) = (trial.question_id(), asked.wording(trial.atlas))
      for _ in 0..rng.below(12) {
        upheaval.change_around(edit trial.streets, edit rng, trial.resident.journey)
      }

      trial.keep_up()
      expect trial.has_her_door()
      if trial.question_id() == id {
        trial.answer_as_worded(edit rng, wording)
        expect trial.has_her_door()
      }
    }
  }
}

test "her door isn't ruled out by a side lane that opens or closes, during her interview or after" (
  seed: u64,
) {
  var rng = random.new(seed)
  for _ in 0..4 {
    var trial = Trial.in_random_town(edit rng), history = List<(Town, Journey)>()
    for _ in 0..60 {
      expect trial.has_her_door()
      if rng.below(5) > 0 and trial.answer(edit rng) { continue }

      match rng.below(8) {
        0 => trial.take_back(max(trial.answers.size - rng.between(1, 4), 0))
        1 => upheaval.change_landmark(edit trial.streets, edit rng)

        // This also joins the two halves of a street again.
        2 => if history.pop() is some((earlier, journey)) {
          trial.streets = Town { ..earlier, built: trial.streets.built }
          trial.resident.journey = journey
        }
        else => {
          history.push((trial.streets, trial.resident.journey))
          upheaval.change_side_lane(edit trial.streets, edit rng, edit trial.resident.journey)
        }
      }

      trial.keep_up()
    }
  }
}

test "her door isn't ruled out by a lane that's widened or narrowed, even if it's split too" (
  seed: u64,
) {
  var rng = random.new(seed)
  for _ in 0..4 {
    var trial = Trial.in_random_town(edit rng)
    for _ in 0..30 {
      expect trial.has_her_door()
      if rng.below(4) > 0 and trial.answer(edit rng) { continue }

      match rng.below(4) {
        0 => upheaval.change_side_lane(edit trial.streets, edit rng, edit trial.resident.journey)
        else => upheaval.change_width(edit trial.streets, edit rng, edit trial.resident.journey)
      }

      trial.keep_up()
    }
  }
}

test "her door isn't ruled out by moving junctions and bends, however far" (seed: u64) {
  var rng = random.new(seed), trial = Trial.in_random_town(edit rng)
  for _ in 0..4 {
    trial.next_resident(edit rng)
    while trial.answers.size < 15 {
      // She gives each answer while the map is right.
      trial.keep_up()
      if not trial.answer(edit rng) { break }

      var drawn = copy trial.resident.journey
      reach = if rng.below(2) == 0 { 7 } else { 100 }
      trial.edit_map(
        survey => for way in drawn.ways {
          upheaval.shake(edit survey, edit rng, way.street.id, reach)
        }
      )

      // If her lane is now drawn too short to reach her door, that's on its last stretch.
      drawn.home.metres = min(drawn.home.metres, trial.atlas.survey.length(drawn.home.street) - 1)
      expect leaves_door(trial.atlas, trial.now.findings, drawn)
      expect not Story.of(trial.answers).sightings.any(it => it.is_stale(trial.atlas))
    }
  }
}

test "two questions never share an id, however she takes back her answers" (seed: u64) {
  var rng = random.new(seed)
  streets = town.random_town(edit rng)
  atlas = atlas_of(streets)
  names = atlas.survey.landmarks.map((_, landmark) => "{landmark.name}")
  var answers = List<Answer>(), wordings = Map<Text, Text>()
  for _ in 0..60 {
    if progress(atlas, answers).question is some(question) and rng.below(5) > 0 {
      wording = question.wording(atlas)
      expect wordings.get_or_insert(question.id(atlas, answers.size), wording) == wording

      var replies = question.choices()
      if question is :first_landmark | :another_landmark { replies.extend(names) }
      answers.push(question.hear(atlas, replies[rng.below(replies.size)], :home))
    } else {
      answers.truncate(rng.below(answers.size + 1))
    }
  }
}

// Three kinds of place can't always be told apart: those by look-alike landmarks, those on either
// side of a junction that has only two lanes, where there's nothing for her to notice, and those
// beyond a fork that has no landmark after it.
test "a customer who knows her way ends with one place, if hers can be told from the others" (
  seed: u64,
) {
  var rng = random.new(seed)
  var streets = town.random_town(edit rng)
  for edit street in streets.streets {
    for at, edit feature in street.features {
      feature.name = "{street.id}n{at}"
      feature.nicknames = []
      feature.corrections = min(feature.corrections, 1)
    }
  }

  atlas = atlas_of(streets)
  for _ in 0..5 {
    var trial = Trial(edit rng, streets, atlas)
    journey = trial.resident.journey
    ends = [journey.last_way().start(), journey.last_way().end()]
    events = streets.events_of(journey)
    last_feature = events.find_last_where(event => event.feature is not none) else continue
    if events[last_feature..].any(event => event.is_fork) { continue }
    if ends.any(corner => streets.exits(corner).size == 2) { continue }

    trial.resident.is_always_sure = true
    trial.answer_all(edit rng)

    // The questions stop at one place, even if an earlier fork could lead to its other end.
    expect trial.now.findings.places is [place]
      and (place.side is not none or events.any(event => event.is_fork))
  }
}

fn lanes_left(atlas: Atlas, answers: [Answer]) -> Set<Text> {
  places = progress(atlas, answers).findings.places
  Set.of(places.map(place => "{atlas.network.stretches[place.stretch].lane}"))
}

test "an answer about a footpath rules out just the lanes that it did then, and still does" (
  seed: u64,
  is_on_one: Bool,
) {
  var rng = random.new(seed), streets = town.random_town(edit rng), survey = streets.survey()
  for _ in 0..3 {
    answer = Question.footpath.hear(Atlas(survey), if is_on_one { "yes" } else { "no" }, :home)
    then = copy streets
    var unfit = then.streets.filter(it => (it.kind is :footpath) != is_on_one).map(it => copy it.id)
    for _ in 0..10 {
      // Going back puts new lanes under the ids of those that were closed.
      if rng.below(5) == 0 {
        streets = copy then
      } else {
        upheaval.change_street(edit streets, edit rng)
      }

      upheaval.keep_up(edit survey, streets)
      unfit.retain(id => streets.street(id) is not none)
      left =
        streets.streets.filter(it => (it.kind is :footpath) == is_on_one or not unfit.has(it.id))
      expect lanes_left(Atlas(survey), [answer]) == Set.of(left.map(it => copy it.id))
    }
  }
}

test "her door is kept if her widened footpath is mapped as part of the lane that leads to it" {
  answer = Question.footpath.hear(Atlas(sample.survey()), "yes", :home)
  joined = `{"lanes":{"hill-path":null,"tank-lane":{"from":"hill","to":"cross","kind":"lane"}}}`
  expect lanes_left(Atlas(sample.survey_with(joined)), [answer]).keys() == ["tank-lane"]
}

// She names a landmark, counts the turnings after it, and gives each turn on its own map.
fn answers_on(maps: [Atlas], name: Name, turns: [Text]) -> List<Answer> {
  var answers: List<Answer> = [:passes(Named.of(maps[0], name))]
  answers.push(Question.turnings(first_subject(answers)).hear(maps[0], "{turns.size}", :home))
  for at, turn in turns {
    answers.push(Question.turn(first_subject(answers), at + 1).hear(maps[at], turn, :home))
  }

  answers
}

test "a turn fits just the corners that it did when she gave it, and those that it does today" (
  seed: u64,
) {
  var rng = random.new(seed), survey = town.random_town(edit rng).survey(), maps = List<Atlas>()
  for _ in 0..5 {
    for id in survey.lanes.keys() {
      if rng.below(3) == 0 { upheaval.shake(edit survey, edit rng, id, 60) }
    }

    maps.push(Atlas(survey))
  }

  today = maps[4]
  for landmark in rng.sample(survey.landmarks.values(), min(survey.landmarks.size, 8)) {
    // She's sure of one turn, so what it fits on each map can be found apart.
    var turns = List.filled(rng.between(1, 4), Text("unsure"))
    sure = rng.below(turns.size)
    turns[sure] = Turn.all[rng.below(3)].name
    fitted = [sure, 4].map(at => {
      lanes_left(maps[at], answers_on(List.filled(turns.size, maps[at]), landmark.name, turns))
    })

    expect lanes_left(today, answers_on(maps, landmark.name, turns)) == fitted[0].union(fitted[1])
  }
}

test "a turn goes on fitting a corner whose lanes are bent, or measured the other way" {
  answers = answers_from(["mosque", "left", "1", "right"])
  bent = `{"lanes":{"school-lane":{"from":"school","to":"cross","kind":"lane","bends":[{"east":90,"north":110}]}}}`
  expect lanes_left(Atlas(sample.survey_with(bent)), answers).keys() == ["school-lane"]
}
