// A customer in a random town, who tells the truth about her way home.
import random
import ./interview { Question, Travelling }
import ./town { Event, Feature, Journey, Town }

// A landmark that she said she passes, in the answer with this `number`. `turnings` has those that
// she last counted after it.
pub data Topic { number: Size, id: Text, name: Text, turnings: List<Event>? = none }

// `offered` counts the landmarks that she has been asked to think of.
pub data Resident {
  journey: Journey,
  is_always_sure: Bool = false,
  answered: Size = 0,
  offered: Size = 0,
  topics: List<Topic> = [],
}

pub fn Resident.take_back(edit self, kept: Size) {
  @answered = kept
  @topics.retain(topic => topic.number <= kept)
}

pub data Reply { said: Text, travelling: Travelling }

// Sometimes she's unsure, and sometimes she describes the way out.
pub fn Resident.reply(
  edit self,
  edit rng: random.Rng,
  streets: Town,
  question: Question,
  wording: Str,
) -> Reply {
  @answered += 1
  said: Text = if not @is_always_sure and rng.below(8) == 0 {
    "unsure"
  } else {
    @going_home(edit rng, streets.events_of(@journey), question, wording)
  }

  if rng.below(2) == 0 { return Reply { said, travelling: :home } }
  mirrored: Text = match said {
    "left" => "right"
    "right" => "left"
    else => said
  }

  Reply { said: mirrored, travelling: :out }
}

fn Resident.going_home(
  edit self,
  edit rng: random.Rng,
  events: [Event],
  question: Question,
  wording: Str,
) -> Text {
  features = events.filter_map(event => copy event.feature)
  match question {
    :first_landmark | :another_landmark => {
      if features.is_empty() { return "unsure" }

      // She can name only 12, so she gets to the one that's nearest her door before those run out.
      @offered += 1
      feature = features[if @offered == 5 { features.size - 1 } else { rng.below(features.size) }]
      whole = rng.choice(feature.nicknames + [feature.name]) else panic("it has a name")
      name: Text = if rng.below(2) == 0 { whole.cut(' ').1 else whole } else { whole }
      @topics.push(Topic { number: @answered, id: feature.id, name })
      name
    }
    :side(_) => from_topic(events, @topics[@topics.size - 1])[0].side
    :turnings(_) => {
      fewest_lanes = if wording.contains("three or more") { 3 } else { 2 }
      edit topic = @topics[@topic_of(wording, features)]
      turnings = from_topic(events, topic).filter(event => event.lanes >= fewest_lanes)
      topic.turnings = turnings
      "{turnings.size}"
    }
    :turn(_, nth) => {
      turnings = @topics[@topic_of(wording, features)].turnings else panic("she gave no count")
      turnings[nth - 1].side
    }
    :footpath => if @journey.last_way().street.kind is :footpath { "yes" } else { "no" }
    :passes(_) => {
      heeds_nicknames = rng.below(2) == 0
      passed = features.filter(feature => is_asked_about(feature, wording, heeds_nicknames))
      feature = rng.choice(passed) else return "no"
      @topics.push(Topic { number: @answered, id: feature.id, name: feature.name })
      "yes"
    }
    :door => @journey.last_way().side_of(@journey.home.metres, @journey.home.stands_to)
  }
}

// She goes by the question's words. If they fit several of her landmarks, she thinks of the latest.
fn Resident.topic_of(self, wording: Str, features: [Feature]) -> Size {
  found = @topics.find_last_where(topic => {
    wording.contains("fter {topic.name},")
      and (not wording.contains("your answer")
        or [",", "."].any(end => wording.contains("your answer {topic.number}{end}")))
      and features.any(
        it => it.id == topic.id
          and (it.nicknames + [it.name]).any(name => name.contains(topic.name))
      )
  })

  found else panic("she's asked about a landmark that she didn't name")
}

fn from_topic(events: [Event], topic: Topic) -> List<Event> {
  at = events.find_where(event => event.feature?.id == topic.id)
  copy events[(at else panic("she's asked about a landmark that has gone"))..]
}

// She may go by the name alone, or tell two landmarks apart by their nicknames.
fn is_asked_about(feature: Feature, wording: Str, heeds_nicknames: Bool) -> Bool {
  (name, others) =
    wording.trim_prefix("Do you pass ").cut_text(" before you").0.cut_text(" (also called ")
  name == feature.name
    and (not heeds_nicknames or (others?.trim_suffix(")") else "") == feature.nicknames.join(", "))
}

// Whether she'd give each of her counts as she did.
pub fn Resident.still_counts(self, streets: Town) -> Bool {
  events = streets.events_of(@journey)
  @topics.all(topic => {
    counted = topic.turnings else return true
    from_topic(events, topic).count(event => event.lanes >= 3) == counted.size
  })
}
