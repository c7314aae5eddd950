// A customer in a random town, who tells the truth about her way home.
import random
import ./atlas { Atlas }
import ./interview { Question, Travelling }
import ./story { Answer, Findings }
import ./town { Journey, Sight }

// `topic` is the event at which she passes the latest landmark, and `offered` counts those that she
// has been asked to think of.
pub data Resident {
  journey: Journey,
  is_always_sure: Bool = false,
  topic: Size = 0,
  offered: Size = 0,
}

// Sometimes she's unsure, and sometimes she describes the way out.
pub fn Resident.answer(
  edit self,
  edit rng: random.Rng,
  atlas: Atlas,
  question: Question,
) -> Answer {
  var said: Text = if not @is_always_sure and rng.below(8) == 0 {
    "unsure"
  } else {
    @reply(edit rng, question, question.wording(atlas))
  }

  travelling: Travelling = if rng.below(2) == 0 { :home } else { :out }
  if travelling is :out and said is "left" | "right" {
    said = if said == "left" { "right" } else { "left" }
  }

  question.hear(atlas, said, travelling)
}

fn Resident.reply(edit self, edit rng: random.Rng, question: Question, wording: Str) -> Text {
  events = copy @journey.events
  turns = events[@topic..].filter(event => event.sight is none)
  match question {
    :first_landmark | :another_landmark => {
      if not @choose_topic(edit rng, _ => true) { return "unsure" }

      // She can name only 12, so she gets to the one that's nearest her door before those run out.
      @offered += 1
      if @offered == 5 {
        @topic = events.find_last_where(it => it.sight is not none) else @topic
      }

      sight = events[@topic].sight else panic("the topic is a landmark")
      name = rng.choice(sight.nicknames + [sight.name]) else panic("it has a name")
      if rng.below(2) == 0 { name.cut(' ').1 else name } else { name }
    }
    :side(_) => events[@topic].side
    :turnings(_) => "{turns.size}"
    :turn(_, nth) => turns[nth - 1].side
    :footpath => if @journey.way.street.kind is :footpath { "yes" } else { "no" }
    :passes(_) => {
      heeds_nicknames = rng.below(2) == 0
      passes = @choose_topic(edit rng, sight => is_asked_about(sight, wording, heeds_nicknames))
      if passes { "yes" } else { "no" }
    }
    :door => @journey.way.side_of(@journey.home.metres, @journey.home.stands_to)
  }
}

// She may go by the name alone, or tell two landmarks apart by their nicknames.
fn is_asked_about(sight: Sight, wording: Str, heeds_nicknames: Bool) -> Bool {
  (name, others) =
    wording.trim_prefix("Do you pass ").cut_text(" before you").0.cut_text(" (also called ")
  name == sight.name
    and (not heeds_nicknames or (others?.trim_suffix(")") else "") == sight.nicknames.join(", "))
}

fn Resident.choose_topic(edit self, edit rng: random.Rng, is_wanted: fn(Sight) -> Bool) -> Bool {
  var topics = List<Size>()
  for at, event in @journey.events {
    if event.sight is some(sight) and is_wanted(sight) { topics.push(at) }
  }

  @topic = rng.choice(topics) else return false
  true
}

pub fn Resident.is_among(self, atlas: Atlas, findings: Findings) -> Bool {
  findings.places.any(place => {
    stretch = atlas.network.stretches[place.stretch]
    stretch.lane == @journey.home.street
      and stretch.from_metres <= @journey.home.metres < stretch.to_metres
      and (place.side is none or place.side?.name == @journey.drawn_side())
  })
}
