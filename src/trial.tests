// The service's interview of a resident, in a random town. This joins the two, so that the town and
// the resident needn't call the code that they check.
import random
import ./atlas { Atlas }
import ./interview { Progress }
import ./resident { Resident }
import ./story { Answer, Findings }
import ./survey { Survey }
import ./town { Journey, Town }
import ./upheaval

pub fn atlas_of(streets: Town) -> Atlas { Atlas(streets.survey(), streets.couriers_misled()) }

pub fn leaves_door(atlas: Atlas, findings: Findings, journey: Journey) -> Bool {
  findings.places.any(place => journey.ends_in(atlas.network.stretches[place.stretch], place.side))
}

// A test may change `streets`, which the service doesn't see until its mappers `keep_up`.
pub type Trial {
  pub streets: Town,
  pub resident: Resident,
  pub readonly atlas: Atlas,
  pub readonly answers: List<Answer> = [],
  pub readonly now: Progress,  // for those answers, on that atlas
}

// Begins the interview of someone who lives at a random door.
pub fn Trial.new(edit rng: random.Rng, take streets: Town, take atlas: Atlas) -> Trial {
  resident = Resident { journey: streets.random_journey(edit rng) }
  Trial { now: interview.progress(atlas, []), streets, resident, atlas }
}

pub fn Trial.in_random_town(edit rng: random.Rng) -> Trial {
  streets = town.random_town(edit rng)
  Trial(edit rng, streets, atlas_of(streets))
}

// Begins again with someone else, in the town and on the map as they now are.
pub fn Trial.next_resident(edit self, edit rng: random.Rng) {
  @resident = Resident { journey: @streets.random_journey(edit rng) }
  @take_back(0)
}

// She answers the question that's being asked. Returns false if there's none.
pub fn Trial.answer(edit self, edit rng: random.Rng) -> Bool {
  wording = @now.question?.wording(@atlas) else return false
  @answer_as_worded(edit rng, wording)
  true
}

// She goes by these words, which may be from before the map changed.
pub fn Trial.answer_as_worded(edit self, edit rng: random.Rng, wording: Str) {
  question = @now.question else panic("she isn't being asked anything")
  reply = @resident.reply(edit rng, @streets, question, wording)
  @answers.push(question.hear(@atlas, reply.said, reply.travelling))
  @now = interview.progress(@atlas, @answers)
}

pub fn Trial.answer_all(edit self, edit rng: random.Rng) {
  while @answer(edit rng) {}
}

pub fn Trial.take_back(edit self, kept: Size) {
  @answers.truncate(kept)
  @resident.take_back(kept)
  @now = interview.progress(@atlas, @answers)
}

pub fn Trial.edit_map(edit self, make_edits: fn(edit Survey)) {
  var survey = copy @atlas.survey
  make_edits(edit survey)
  @atlas = Atlas(survey, @streets.couriers_misled())
  @now = interview.progress(@atlas, @answers)
}

pub fn Trial.keep_up(edit self) {
  today = @streets.survey()
  @edit_map(survey => upheaval.redraw(edit survey, today))
}

pub fn Trial.question_id(self) -> Text? { @now.question?.id(@atlas, @answers.size) }

pub fn Trial.has_her_door(self) -> Bool { leaves_door(@atlas, @now.findings, @resident.journey) }
