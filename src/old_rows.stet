// Rows as earlier releases stored them, which are converted as they're read.
import server/store
import ./geometry { Side, Turn }
import ./history { History, Part }
import ./names { Name, Slug }
import ./saved { Saved }
import ./state { Address }
import ./story { Answer, Asked, Named, Turnings }
import ./survey { Junction, Landmark, Lane, Survey }

// This has a map's editions apart from the rest of its history.
pub data SurveyV1 {
  junctions: Map<Slug, Junction> = Map(),
  lanes: Map<Slug, Lane> = Map(),
  landmarks: Map<Slug, Landmark> = Map(),
  edition: Int = 0,
  relinked_in: Map<Part, Int> = Map(),
  ends_kept_since: Int? = none,  // none if it's had no edit since the nudges upgrade
  history: History = History {},
}

pub SurveyV1 is store.Row

pub fn SurveyV1.upgraded(take self) -> Survey {
  SurveyV1 { junctions, lanes, landmarks, edition, relinked_in, ends_kept_since, history } =
    take self
  Survey {
    junctions,
    lanes,
    landmarks,
    history: History {
      ..history,
      edition,
      relinked: relinked_in,
      ends_kept_since: ends_kept_since else edition,
    },
  }
}

pub data AddressV1 { area: Slug, label: Name, answers: List<AnswerV1> = [], saved: Saved? = none }
pub AddressV1 is store.Row

// These have a landmark's name, and nothing to say which landmark that was.
pub type AnswerV1 =
  | passes(Name)
  | side(Side?)
  | turnings(Turnings?)
  | turn(Turn?)
  | misses(Name)
  | unsure_of(Name)
  | on_footpath(Bool?)
  | nothing_else
  | door(Side?)

pub fn AddressV1.upgraded(self) -> Address {
  Address { area: @area, label: @label, answers: @answers.map(it => it.upgraded()), saved: @saved }
}

fn AnswerV1.upgraded(self) -> Answer {
  match self {
    :passes(name) => :passes(Named { name, landmarks: [] })
    :side(side) => :side(side)
    :turnings(count) => :turnings(count)
    :turn(turn) => :turn(turn)
    :misses(name) => :misses(Asked { title: name, landmarks: none })
    :unsure_of(name) => :unsure_of(Asked { title: name, landmarks: none })
    :on_footpath(is_on_one) => :on_footpath(is_on_one)
    :nothing_else => :nothing_else
    :door(side) => :door(side)
  }
}
