// Choosing the next question, wording it, and reading its answer.
import crc
import json { Json }
import ./atlas { Atlas }
import ./geometry { Side, Turn }
import ./legacy
import ./names { Name, Slug }
import ./network { GivenTurn }
import ./spelling { name_key }
import ./story {
  Answer, Asked, Findings, Footpath, Named, Sighting, Story, Turnings, is_footpath, max_turnings,
}

// Past either of these, she's asked about no more landmarks.
const max_sightings = 12
const max_answers = 200

// With more places than this, it's quicker for her to name a landmark than to be asked about each.
const few_places = 10

// The landmark that a count or a turn is asked for. It `needs_reminder` if she could think of
// another that has its name.
pub data Subject { sighting: Sighting, needs_reminder: Bool = false }

pub type Question =
  | first_landmark
  | side(Name)
  | turnings(Subject)
  | turn(Subject, Int)  // at the nth turning after the landmark, counting from 1
  | footpath
  | passes(Slug)
  | another_landmark
  | door

pub data Progress { findings: Findings, question: Question? }

pub fn progress(atlas: Atlas, answers: [Answer]) -> Progress {
  // She isn't taken through many places one landmark at a time, while she may know another to name.
  claim if result.question is some(:passes(_)) {
    result.findings.places.size <= 10 or Story.of(answers).has_nothing_else
  }

  story = Story.of(answers)
  findings = story.findings(atlas)
  if findings.places.is_empty() { return Progress { findings, question: none } }

  var question = follow_up(atlas, story, findings)
  has_room = story.sightings.size < max_sightings and answers.size < max_answers
  if question is none and has_room and findings.places.size > 1 {
    question = narrowing_question(atlas, story, findings)
  }

  if question is none and story.door is none and not findings.clues.is_empty() { question = :door }
  Progress { findings, question }
}

// Why a landmark that she has named may need another question. The most urgent comes first.
type Urgency =
  | just_recounted  // She has given its count again, and no lane has been relinked since.
  | stale
  | recounted
  | named_last

fn urgency_of(atlas: Atlas, sighting: Sighting, is_last: Bool) -> Urgency? {
  if sighting.is_recounted and sighting.ways.edition == atlas.edition() { return :just_recounted }
  if sighting.is_stale(atlas) { return :stale }
  if sighting.is_recounted { return :recounted }
  if is_last { :named_last } else { none }
}

// The next question about a landmark that she has named. Those that are equally urgent come in the
// order that she named them.
fn follow_up(atlas: Atlas, story: Story, findings: Findings) -> Question? {
  claim result is not some(:passes(_))

  count = story.sightings.size
  urgencies = List.filled_by(count, at => urgency_of(atlas, story.sightings[at], at == count - 1))
  has_gone_back = urgencies.any(it => it is some(:just_recounted | :stale | :recounted))
  for urgency in Urgency.all {
    for at, sighting in story.sightings {
      if urgencies[at] != urgency { continue }
      landmarks = sighting.landmarks(atlas) else continue
      subject = Subject { sighting, needs_reminder: has_gone_back and landmarks.size > 1 }
      if subject.next_question(atlas, findings) is some(question) { return question }
    }
  }

  none
}

// The side and the turnings are asked even if one place is left, since they can expose a mix-up.
fn Subject.next_question(take self, atlas: Atlas, findings: Findings) -> Question? {
  claim result is not some(:passes(_))

  if @sighting.side is none { return :side(@sighting.name) }
  if @sighting.turnings is none or @sighting.is_stale(atlas) { return :turnings(self) }

  nth = @sighting.turns.size + 1
  has_turn_left = @sighting.turnings is some(some(count)) and nth <= count
  if has_turn_left and findings.places.size > 1 { :turn(self, nth) } else { none }
}

fn narrowing_question(atlas: Atlas, story: Story, findings: Findings) -> Question? {
  if story.sightings.is_empty() and not story.has_nothing_else { return :first_landmark }

  on_footpaths = findings.places.count(place => is_footpath(atlas, place.stretch))
  is_mixed = 0 < on_footpaths < findings.places.size
  if is_mixed and story.footpath is none and not findings.clues.is_empty() { return :footpath }
  if findings.places.size > few_places and not story.has_nothing_else { return :another_landmark }
  if best_gate(atlas, story, findings) is some(id) { return :passes(id) }
  if story.has_nothing_else { none } else { :another_landmark }
}

// Chooses among the most trusted. They come in the order that they lie along a lane, so the middle
// one halves it.
fn best_gate(atlas: Atlas, story: Story, findings: Findings) -> Slug? {
  (asked, named) = (story.asked_about(atlas), story.sightings.map(it => name_key(it.name)))
  gates = findings.gates.filter(id => {
    not asked.has(id)
      and not named.has(name_key(atlas.landmark(id).name))
      and not findings.clues.any(clue => clue.landmarks == [id])
  })

  most_trust = try gates.map(id => atlas.trust_in(id)).max()
  best = gates.filter(id => atlas.trust_in(id) == most_trust)
  best[best.size / 2]
}

// An answer quotes this, so that it can't be taken for the answer to another question, after a
// retry, a change to the map or an answer that's taken back. So a question that names a landmark
// has a checksum of its words, and says when that was added, since its id may have been another's.
pub fn Question.id(self, atlas: Atlas, answered: Size) -> Text {
  checksum = Int(crc.crc32(0, @wording(atlas))).hex(8)
  topic: Text = match self {
    :first_landmark | :another_landmark => "landmark"
    :side(_) => "side.{checksum}"
    :turnings(_) => "turnings.{checksum}"
    :turn(_, _) => "turn.{checksum}"
    :footpath => "footpath"
    :passes(id) => {
      added_in = atlas.survey.history.added_in(:landmark(id))
      "passes-{id}.{checksum}{legacy.id_suffix(added_in)}"
    }
    :door => "door"
  }

  "{answered + 1}-{topic}"
}

pub fn Question.wording(self, atlas: Atlas) -> Text {
  match self {
    :first_landmark => "On your way home from the main road, what do you pass near your door?"
    :side(name) => "On your way home, is {name} on your left or your right?"
    :turnings(subject) => "After {subject.sighting.name}, how many turnings do you come to before your door? Count each place where three or more lanes or paths meet once, whether or not you turn there.{subject.reminder()}"
    :turn(subject, nth) => "On your way home, at turning {nth} after {subject.sighting.name}, do you go left, right or straight on?{subject.reminder()}"
    :footpath => "Is your door on a footpath that a motorcycle can't use?"
    :passes(id) => "Do you pass {atlas.landmark(id).title()} before you reach your door?"
    :another_landmark => "What else do you pass on your way home?"
    :door => "As you arrive home, is your door on your left or your right?"
  }
}

fn Subject.reminder(self) -> Text {
  if not @needs_reminder { return "" }
  side: Text = if @sighting.side is some(some(known)) { ", on your {known} going home" } else { "" }
  " This is about the one in your answer {@sighting.named_at + 1}{side}."
}

// A question that asks for a landmark also takes any name.
pub fn Question.choices(self) -> List<Text> {
  var choices = List<Text>()
  match self {
    :first_landmark | :another_landmark => {}
    :side(_) | :door => for side in Side.all { choices.push(side.name) }
    :turnings(_) => for count in 0..=max_turnings { choices.push("{count}") }
    :turn(_, _) => for turn in Turn.all { choices.push(turn.name) }
    :footpath | :passes(_) => choices = ["yes", "no"]
  }

  choices + ["unsure"]
}

// The direction of travel that a left or a right is given for.
pub type Travelling = home | out
pub Travelling is Json

pub type Misheard = not_a_choice | unknown_landmark

pub fn Question.hear(self, atlas: Atlas, said: Str, travelling: Travelling) -> Answer {
  // A left or a right is kept as it is for the way home, and swapped if it's for the way out.
  claim if said.trim().lower_ascii() is "left" | "right" {
    is_left = (said.trim().lower_ascii() == "left") == (travelling is :home)
    match self {
      :side(_) => succeeds and result == :side(if is_left { :left } else { :right })
      :turn(_, _) => succeeds
        and result is :turned(some(kept), _)
        and kept == if is_left { Turn.left } else { Turn.right }
      :door => succeeds and result == :door(if is_left { :left } else { :right })
      else => true
    }
  }

  claim if self is :turn(_, _) and said.trim().lower_ascii() == "straight" {
    succeeds and result is :turned(some(:straight), _)
  }

  // A yes, a no or a count is kept as she gave it, whichever way she was travelling.
  claim if said.trim().lower_ascii() is "yes" | "no" {
    is_yes = said.trim().lower_ascii() == "yes"
    match self {
      :footpath => succeeds and result is :footpath(kept) and kept.is_on_one == is_yes
      :passes(_) => succeeds and if is_yes { result is :passes(_) } else { result is :misses(_) }
      else => true
    }
  }

  claim if self is :turnings(_)
      and said.trim().lower_ascii().to_int() is some(count)
      and 0 <= count <= 20 {
    succeeds and result is :counted(some(kept), _) and kept == count
  }

  // Being unsure is always accepted, and never taken for an answer.
  claim if said.trim().lower_ascii() == "unsure" {
    succeeds
      and result is :side(none)
        | :counted(none, _)
        | :turned(none, _)
        | :door(none)
        | :footpath(Footpath { is_on_one: none, .. })
        | :unsure_of(_)
        | :nothing_else
  }

  word = said.trim().lower_ascii()
  match self {
    :first_landmark | :another_landmark => if word == "unsure" {
      :nothing_else
    } else {
      :passes(hear_name(atlas, said.trim()))
    }
    :side(_) => :side(hear_side(word, travelling))
    :turnings(Subject { sighting, .. }) => {
      count = hear_turnings(word)
      :counted(count, sighting.trace(atlas, count, []))
    }
    :turn(Subject { sighting, .. }, _) => {
      turn = hear_turn(word, travelling)
      turns = sighting.turns + [GivenTurn.of(turn, atlas.revision())]
      :turned(turn, sighting.trace(atlas, sighting.turnings else none, turns))
    }
    :footpath => :footpath(Footpath { is_on_one: hear_yes(word), revision: atlas.revision() })
    :passes(id) => match hear_yes(word) {
      some(true) => :passes(Named.of(atlas, atlas.landmark(id).name))
      some(false) => :misses(Asked.about(atlas, id))
      none => :unsure_of(Asked.about(atlas, id))
    }
    :door => :door(hear_side(word, travelling))
  }
}

fn hear_name(atlas: Atlas, said: Str) -> Named {
  named = Named.of(atlas, Name.of(said) else fail Misheard.unknown_landmark)
  if named.landmarks.is_empty() { fail Misheard.unknown_landmark }
  named
}

fn hear_side(word: Str, travelling: Travelling) -> Side? {
  claim if word == "left" {
    succeeds and result == if travelling is :home { Side.left } else { Side.right }
  }

  claim if word == "right" {
    succeeds and result == if travelling is :home { Side.right } else { Side.left }
  }

  if word == "unsure" { return none }
  side = Side.from_name(word) else fail Misheard.not_a_choice
  side.facing(travelling is :home)
}

fn hear_turn(word: Str, travelling: Travelling) -> Turn? {
  if word == "unsure" { return none }
  turn = Turn.from_name(word) else fail Misheard.not_a_choice
  turn.facing(travelling is :home)
}

fn hear_turnings(word: Str) -> Turnings? {
  if word == "unsure" { return none }
  count = word.to_int() else fail Misheard.not_a_choice
  some(Turnings.of(count) else fail Misheard.not_a_choice)
}

fn hear_yes(word: Str) -> Bool? {
  match word {
    "yes" => true
    "no" => false
    "unsure" => none
    else => fail Misheard.not_a_choice
  }
}
