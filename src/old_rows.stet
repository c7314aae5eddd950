// Rows as earlier releases stored them, which are converted as they're read.
import server/store
import ./find { Confirmation }
import ./geometry { Side, Turn }
import ./history { History, Part }
import ./legacy
import ./names { Name, Slug }
import ./saved { Saved }
import ./state { Address }
import ./story { Answer, Asked, Footpath, Named, Trace, Turnings }
import ./survey { Junction, Landmark, Lane, Survey }
import ./ways { Shift }

// This has a map's editions apart from the rest of its history.
pub data SurveyV1 {
  junctions: Map<Slug, Junction> = Map(),
  lanes: Map<Slug, Lane> = Map(),
  landmarks: Map<Slug, Landmark> = Map(),
  edition: Int = 0,
  relinked_in: Map<Part, Int> = Map(),
  ends_kept_since: Int? = none,  // none if it's had no edit since the nudges upgrade
  history: History = History {},
}

pub SurveyV1 is store.Row

pub fn SurveyV1.upgraded(take self) -> Survey {
  SurveyV1 { junctions, lanes, landmarks, edition, relinked_in, ends_kept_since, history } =
    take self
  Survey {
    junctions,
    lanes,
    landmarks,
    history: History {
      ..history,
      edition,
      relinked: relinked_in,
      ends_kept_since: ends_kept_since else edition,
    },
  }
}

// An address from before the landmark-ids upgrade.
pub data AddressV1 { area: Slug, label: Name, answers: List<AnswerV1> = [], saved: Saved? = none }
pub AddressV1 is store.Row

// These have a landmark's name, and nothing to say which landmark that was.
pub type AnswerV1 =
  | passes(Name)
  | side(Side?)
  | turnings(Turnings?)
  | turn(Turn?)
  | misses(Name)
  | unsure_of(Name)
  | on_footpath(Bool?)
  | nothing_else
  | door(Side?)

pub fn AddressV1.upgraded(self) -> AddressV2 {
  AddressV2 {
    area: @area,
    label: @label,
    answers: @answers.map(it => it.upgraded()),
    saved: @saved,
  }
}

fn AnswerV1.upgraded(self) -> AnswerV2 {
  match self {
    :passes(name) => :passes(Named { name, landmarks: [] })
    :side(side) => :side(side)
    :turnings(count) => :turnings(count)
    :turn(turn) => :turn(turn)
    :misses(name) => :misses(Asked { title: name, landmarks: none })
    :unsure_of(name) => :unsure_of(Asked { title: name, landmarks: none })
    :on_footpath(is_on_one) => :on_footpath(is_on_one)
    :nothing_else => :nothing_else
    :door(side) => :door(side)
  }
}

// An address that may have retired answers.
pub data AddressV2 {
  area: Slug,
  label: Name,
  answers: List<AnswerV2> = [],
  saved: Saved? = none,
  confirmed: Confirmation? = none,
}

pub AddressV2 is store.Row {
  version = 2
  fn upgrade(take old: AddressV1) -> AddressV2 { old.upgraded() }
}

pub type AnswerV2 =
  | passes(Named)
  | side(Side?)
  | turnings(Turnings?)  // retired by the stale-counts upgrade
  | turn(Turn?)          // retired by the stale-counts upgrade
  | misses(Asked)
  | unsure_of(Asked)
  | on_footpath(Bool?)  // retired by the revisions upgrade
  | nothing_else
  | door(Side?)
  | counted(Turnings?, Trace)
  | turned(Turn?, Trace)
  | footpath(Footpath)

pub fn AddressV2.upgraded(take self) -> Address {
  AddressV2 { area, label, answers: stored, saved, confirmed } = take self
  var answers = List<Answer>(), named_at: Size = 0
  for answer in take stored {
    if answer is :passes(_) { named_at = answers.size }
    answers.push(answer.upgraded(named_at))
  }

  Address { area, label, answers, saved, confirmed }
}

// `named_at` is the position of the latest answer that named a landmark.
fn AnswerV2.upgraded(take self, named_at: Size) -> Answer {
  match take self {
    :turnings(count) => :counted(count, untraced(named_at))
    :turn(turn) => :turned(turn, untraced(named_at))
    :on_footpath(is_on_one) => :footpath(Footpath { is_on_one, revision: legacy.assumed_revision })
    :passes(named) => :passes(named)
    :side(side) => :side(side)
    :misses(asked) => :misses(asked)
    :unsure_of(asked) => :unsure_of(asked)
    :nothing_else => :nothing_else
    :door(side) => :door(side)
    :counted(count, trace) => :counted(count, trace)
    :turned(turn, trace) => :turned(turn, trace)
    :footpath(footpath) => :footpath(footpath)
  }
}

// A retired count or turn didn't keep the ways that fitted it, so no edit makes it stale.
fn untraced(named_at: Size) -> Trace {
  no_ways = Shift { edition: 0, added: [], dropped: [] }
  Trace { named_at, shift: no_ways, revision: legacy.assumed_revision }
}
