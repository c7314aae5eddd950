// Putting a route into words. Every left and right is for someone who is following it.
import json { Json }
import ./atlas { Atlas, Sight }
import ./geometry { Side, Turn }
import ./network { Stretch }
import ./route { Route }
import ./survey { Leg, Survey }

pub type Means = motorcycle | foot

// One lane of the route, which goes between the junctions `from` and `to`. `landmarks` has the ids
// of those that the text mentions, for a courier's corrections.
pub data Step {
  lane: Text,
  from: Text,
  to: Text,
  by: Means,
  turn: Turn?,
  metres: Int,
  landmarks: List<Text>,
  text: Text,
}

pub data MotorcycleStop { junction: Text, metres_on_foot: Int }

// The steps end where the door's stretch begins, and the door is within `door_within_metres` of
// there. `motorcycle_stop` is none if a motorcycle can go all the way.
pub data Directions {
  main_road: Text,
  steps: List<Step>,
  door_within_metres: Int,
  door_side: Side?,
  motorcycle_stop: MotorcycleStop?,
  motorcycle: Text,
}

pub Directions is Json { writes_null = true }
pub Step is Json { writes_null = true }

// What a courier relies on. The steps start on a main road and follow connected lanes to the
// door's, never turn back, and say rightly where a motorcycle must stop.
pub spec fn Directions.can_be_followed(self, survey: Survey, door_lane: Str) -> Bool {
  @steps.size > 0
    and survey.lanes.get(@steps[0].lane)?.kind == :main_road
    and @steps[@steps.size - 1].lane == door_lane
    and (every step in @steps { step.is_on(survey) })
    and (every at in 1..@steps.size {
      @steps[at - 1].to == @steps[at].from and @steps[at - 1].lane != @steps[at].lane
    })
    and @stops_rightly(survey)
}

// The courier rides up to the first footpath, and walks from there to the door. There's a stop just
// if he has to walk, and it's where he begins to.
spec fn Directions.stops_rightly(self, survey: Survey) -> Bool {
  @steps.size > 0
    and @steps[0].by is :motorcycle
    and (every at in 1..@steps.size {
      is_footpath = survey.lanes.get(@steps[at].lane)?.kind == :footpath
      (@steps[at].by is :foot) == (is_footpath or @steps[at - 1].by is :foot)
    })
    and (@motorcycle_stop is none) == (@steps[@steps.size - 1].by is :motorcycle)
    and (every at in 1..@steps.size {
      if @steps[at - 1].by is :motorcycle and @steps[at].by is :foot {
        @motorcycle_stop?.junction == @steps[at].from
      }
    })
}

spec fn Step.is_on(self, survey: Survey) -> Bool {
  survey.lanes.get(@lane) is some(lane)
    and ((@from == lane.from and @to == lane.to) or (@from == lane.to and @to == lane.from))
    and not (@by is :motorcycle and lane.kind is :footpath)
}

// Each turn, and the door's side, is that of a courier who follows the steps. `side` is for someone
// who goes forward along the door's lane. No saved map has a lane that ends where it starts.
pub spec fn Directions.faces_rightly(self, survey: Survey, side: Side?) -> Bool {
  if every step in @steps { step.from != step.to } {
    @steps.size > 0
      and (every at in 1..@steps.size {
        @steps[at].turn is some(turn)
          and survey.has_turn(@steps[at - 1].leg(survey), @steps[at].leg(survey), turn)
      })
      and match side {
        some(drawn) => @door_side is some(told)
          and (told == drawn) == @steps[@steps.size - 1].leg(survey).is_forward
        none => @door_side is none
      }
  }
}

spec fn Step.leg(self, survey: Survey) -> Leg {
  Leg { lane: @lane, is_forward: survey.lanes.get(@lane)?.from == @from }
}

// The route has to be sound on this map. `side` is for someone who goes forward along the lane.
pub fn describe(atlas: Atlas, route: Route, stretch: Stretch, side: Side?) -> Directions {
  claim if route.leads_to(atlas.survey, stretch.lane) and route.stops_rightly(atlas.survey) {
    result.can_be_followed(atlas.survey, stretch.lane)
  }

  claim result.faces_rightly(atlas.survey, side)
  claim (result.motorcycle == "A motorcycle can go all the way to the door.")
    == (result.motorcycle_stop is none)

  last = route.legs[route.legs.size - 1]
  door_side = side.map(known => known.facing(last.is_forward))
  door_within_metres = stretch.to_metres - stretch.from_metres
  steps = List.filled_by(route.legs.size, at => step_at(atlas, route, at, stretch, door_side))
  motorcycle_stop = steps.get(route.ridden).map(step => MotorcycleStop {
    junction: step.from,
    metres_on_foot: steps[route.ridden..].sum(walked => walked.metres) + door_within_metres,
  })

  Directions {
    main_road: lane_name(atlas.survey, route.legs[0]),
    motorcycle: match motorcycle_stop {
      some(stop) => "A motorcycle must stop after step {route.ridden}. The door is up to {stop.metres_on_foot} m further, on foot."
      none => "A motorcycle can go all the way to the door."
    },
    steps,
    door_within_metres,
    door_side,
    motorcycle_stop,
  }
}

fn step_at(atlas: Atlas, route: Route, at: Size, stretch: Stretch, door_side: Side?) -> Step {
  claim result.lane == route.legs[at].lane and (result.by is :motorcycle) == (at < route.ridden)
  claim atlas.survey.lanes.get(result.lane) is some(lane)
    and result.from == (if route.legs[at].is_forward { lane.from } else { lane.to })
    and result.to == (if route.legs[at].is_forward { lane.to } else { lane.from })
  claim if at > 0 {
    result.turn is some(turn) and atlas.survey.has_turn(route.legs[at - 1], route.legs[at], turn)
  }

  claim before Words.mention(_, sight) { atlas.shows(route.legs[at], sight) }

  (leg, is_last) = (route.legs[at], at == route.legs.size - 1)
  length = atlas.survey.length(leg.lane)
  to_stretch = if leg.is_forward { stretch.from_metres } else { length - stretch.to_metres }
  var words = Words { metres: if is_last { to_stretch } else { length } }
  if at == route.ridden { words.say("Stop the motorcycle here, and go on by foot.") }
  if at == 0 {
    words.start(atlas, leg, is_last)
  } else {
    words.enter(atlas, route.legs[at - 1], leg)
  }

  if is_last {
    words.arrive(atlas, leg, stretch.to_metres - stretch.from_metres, door_side)
  }

  Step {
    lane: leg.lane,
    from: atlas.survey.start_of(leg),
    to: atlas.survey.end_of(leg),
    by: if at < route.ridden { :motorcycle } else { :foot },
    turn: words.turn,
    metres: words.metres,
    landmarks: words.landmarks,
    text: words.sentences.join(" "),
  }
}

// A step that's being written. `metres` is how far it goes.
type Words {
  metres: Int,
  turn: Turn? = none,
  landmarks: List<Text> = [],
  sentences: List<Text> = [],
}

fn Words.say(edit self, take sentence: Text) { @sentences.push(sentence) }

fn Words.mention(edit self, sight: Sight) -> Text {
  claim result == sight.name + if sight.side is :left { " on your left" } else { " on your right" }

  @landmarks.push(sight.id)
  "{sight.name} on your {sight.side}"
}

// A landmark is easier to find than a junction, so this starts at one if it can't be mistaken.
fn Words.start(edit self, atlas: Atlas, leg: Leg, is_last: Bool) {
  road = lane_name(atlas.survey, leg)
  sight = best_sight(atlas, leg, @metres)
  if sight is some(landmark) and not is_last and not atlas.has_namesake_landmark(leg, landmark) {
    @metres -= landmark.metres
    is_straight = atlas.survey.lane(leg.lane).bends.is_empty()
    heading: Text = if is_straight { " {atlas.survey.heading_into(leg).compass()}" } else { "" }
    @say("Start on {road} with {@mention(landmark)}, and go {@metres} m{heading}.")
  } else {
    name = starting_junction(atlas, leg)
    @say("Start on {road} at {name}, heading {atlas.survey.heading_into(leg).compass()}.")
    @go(atlas, leg)
  }
}

fn starting_junction(atlas: Atlas, leg: Leg) -> Text {
  id = atlas.survey.start_of(leg)
  name = atlas.survey.junction(id).name else return "the {id} junction"
  if atlas.has_namesake_junction(leg) { "{name} (the {id} junction)" } else { name }
}

fn Words.enter(edit self, atlas: Atlas, came: Leg, leg: Leg) {
  claim @turn is some(way) and atlas.survey.has_turn(came, leg, way)
  claim @turn is some(way) and @sentences[(old @sentences).size].starts_with(instruction(way))

  junction = atlas.survey.start_of(leg)
  (before, after) = (atlas.survey.heading_out_of(came), atlas.survey.heading_into(leg))
  turn = Turn.between(before, after)
  @turn = turn

  place: Text = if atlas.survey.junction(junction).name is some(name) { " at {name}" } else { "" }
  @say("{instruction(turn)}{place} into {lane_name(atlas.survey, leg)}.")

  // If the same words could mean another lane, this says which.
  others = atlas.exits_from(junction)
    .filter(exit => exit.lane != came.lane and exit.lane != leg.lane)
    .map(exit => atlas.survey.heading_into(exit))
  if others.any(other => turn.describes(before, other)) {
    position = others.count(other => before.sees_left_of(other, after)) + 1
    @say("Of the {others.size + 1} ways on, it's number {position} from your left.")
  }

  @go(atlas, leg)
}

table instruction(turn: Turn) -> Str {
  :left     => "Turn left"
  :straight => "Go straight on"
  :right    => "Turn right"
}

fn Words.go(edit self, atlas: Atlas, leg: Leg) {
  if @metres == 0 { return }
  match best_sight(atlas, leg, @metres) {
    none => @say("Go {@metres} m.")
    some(sight) if sight.metres == @metres => @say("Go {@metres} m, to {@mention(sight)}.")
    some(sight) => @say("Go {@metres} m, passing {@mention(sight)} after {sight.metres} m.")
  }
}

fn Words.arrive(edit self, atlas: Atlas, leg: Leg, within: Int, door_side: Side?) {
  claim @sentences.last() is some(said) and match door_side {
    some(:left) => said.starts_with("The door is on your left")
    some(:right) => said.starts_with("The door is on your right")
    none => said.starts_with("The door is on one side or the other")
  }

  side: Text = if door_side is some(known) { "on your {known}" } else { "on one side or the other" }
  var limit = ""
  if atlas.sights(leg).first_where(sight => sight.metres >= @metres + within) is some(sight)
      and not atlas.has_namesake_before(leg, sight) {
    limit = ", before {@mention(sight)}"
  }

  @say("The door is {side} within the next {within} m{limit}.")
}

// The most trusted landmark in the first `metres` of a leg. The last wins a tie, since it's nearest
// to what comes next.
fn best_sight(atlas: Atlas, leg: Leg, metres: Int) -> Sight? {
  passed = atlas.sights(leg).filter(sight => sight.metres <= metres)
  copy try passed.max_by(sight => (atlas.trust_in(sight.id), sight.metres))
}

fn lane_name(survey: Survey, leg: Leg) -> Text {
  lane = survey.lane(leg.lane)
  lane.name else if lane.kind is :footpath { "a footpath" } else { "an unnamed lane" }
}
