// A survey's lanes cut into stretches, and the search for the doors that fit what a customer saw.
import graph
import ./geometry { Heading, Side, Turn }
import ./history { Corner, Part, Revision, Timeline }
import ./names { Slug }
import ./survey { Leg, Survey }

// The part of a lane between one landmark or junction and the next.
pub data Stretch { lane: Slug, from_metres: Int, to_metres: Int }

// `side` is for someone who goes forward along the lane.
pub data Door { stretch: Size, side: Side }

// A junction, or a spot on a lane that has landmarks. It's a turning if it has three or more exits.
data Spot { exits: List<Size> = [], junction: Slug? = none, landmarks: List<Slug> = [] }

// A stretch, travelled one way. The headings are those at the ends of its whole lane, which is
// where any turning is.
data Pass {
  stretch: Size,
  is_forward: Bool,
  start: Size,
  end: Size,
  entering: Heading,
  leaving: Heading,
  leads_home: Bool = true,
}

pub type Network {
  pub readonly stretches: List<Stretch> = [],
  spots: List<Spot> = [],
  passes: List<Pass> = [],
  landmarks: Map<Text, (Size, Side)> = Map(),  // each one's spot and side

  // When each turn has fitted a corner, if a move has changed that. A corner is the stretch that
  // she comes along, and the pass that she leaves by.
  timelines: Map<(Turn, Size, Size), Timeline> = Map(),
}

// The survey must have no flaw. An ignored landmark doesn't cut its lane, and no clue may name it.
pub fn Network.of(survey: Survey, ignored: Set<Text> = Set()) -> Network {
  var network = Network {}, junctions = Map<Text, Size>(), stops = Map<Text, List<(Int, Size)>>()
  for id, _ in survey.junctions { junctions[id] = network.add_spot(junction: id) }

  for id, landmark in survey.landmarks {
    if ignored.has(id) { continue }
    edit on_lane = stops.get_or_insert(landmark.lane, [])
    spot = match on_lane.find_where(((metres, _)) => metres == landmark.metres) {
      some(at) => on_lane[at].1
      none => network.add_spot()
    }

    on_lane.push_unique((landmark.metres, spot))
    network.spots[spot].landmarks.push(id)
    network.landmarks[id] = (spot, landmark.side)
  }

  for id, lane in survey.lanes {
    edit on_lane = stops.get_or_insert(id, [])
    on_lane.push((0, spot_of(junctions, lane.from)))
    on_lane.push((survey.length(id), spot_of(junctions, lane.to)))
    on_lane.sort()
    network.add_lane(survey, id, on_lane)
  }

  for fact, timeline in survey.history.timelines {
    :fits(turn, Corner { came, junction, onto }) = fact else continue
    spot = spot_of(junctions, junction)
    stretch = network.passes[network.exit_by(spot, came)].stretch
    network.timelines[(turn, stretch, network.exit_by(spot, onto))] = timeline
  }

  network.mark_ways_out(survey.main_road_junctions().map(id => spot_of(junctions, id)))
  network
}

fn spot_of(junctions: Map<Text, Size>, id: Str) -> Size {
  junctions.get(id) else panic("a survey has each junction that its lanes name")
}

fn Network.exit_by(self, spot: Size, lane: Str) -> Size {
  @spots[spot].exits.first_where(at => @stretches[@passes[at].stretch].lane == lane)
    else panic("a map's history has only the corners that are on it")
}

fn Network.add_spot(edit self, take junction: Slug? = none) -> Size {
  @spots.push(Spot { junction })
  @spots.size - 1
}

// `stops` has the distance and the spot of each end and landmark, in order.
fn Network.add_lane(edit self, survey: Survey, lane: Slug, stops: [(Int, Size)]) {
  for is_forward in [true, false] {
    leg = Leg { lane, is_forward }
    (entering, leaving) = (survey.heading_into(leg), survey.heading_out_of(leg))
    for at in 1..stops.size {
      (earlier, later) = (stops[at - 1].1, stops[at].1)
      (start, end) = if is_forward { (earlier, later) } else { (later, earlier) }
      stretch = @stretches.size + at - 1
      @spots[start].exits.push(@passes.size)
      @passes.push(Pass { stretch, is_forward, start, end, entering, leaving })
    }
  }

  for at in 1..stops.size {
    @stretches.push(Stretch { lane, from_metres: stops[at - 1].0, to_metres: stops[at].0 })
  }
}

// Nobody goes home from a main road by coming out of a dead end. So a pass doesn't lead home if its
// own stretch is the only way to reach its start.
fn Network.mark_ways_out(edit self, main_road: [Size]) {
  // The graph's nodes are the spots, then the stretches, and last one for all of the main roads.
  first_stretch = @spots.size
  root = first_stretch + @stretches.size
  var edges = main_road.map(spot => (Int(root), Int(spot)))
  for pass in @passes {
    edges.push((pass.start, first_stretch + pass.stretch))
    edges.push((first_stretch + pass.stretch, pass.end))
  }

  links = graph.Graph.from_edges(root + 1, edges) else panic("each edge joins two of the nodes")
  dominators = links.dominators(root)
  for edit pass in @passes {
    pass.leads_home = not dominators.dominates(first_stretch + pass.stretch, pass.start)
  }
}

// A turn, and the map's revision when she gave it.
pub data GivenTurn { turn: Turn, revision: Revision }

pub fn GivenTurn.of(turn: Turn?, revision: Revision) -> GivenTurn? {
  GivenTurn { turn: try turn, revision }
}

// What a customer says of her way home from one landmark to her door. Whatever she hasn't said, or
// is unsure of, is none, and rules nothing out. Sides and turns are all for the way home.
pub data Clue {
  landmarks: List<Slug>,  // each one that she might mean
  side: Side? = none,
  turnings: Size? = none,
  turns: List<GivenTurn?> = [],  // the way that she goes at the first few of those turnings
  door: Side? = none,
}

fn Clue.turn_at(self, turning: Size) -> GivenTurn? {
  if turning < @turns.size { @turns[turning] } else { none }
}

// What's left after one clue: the passes on which she could reach her door, and its side as she
// does.
pub type Fit { arrivals: List<Size>, door: Side? }

// Follows every way home that matches the clue, and not only the shortest. `missed` has the
// landmarks that she doesn't pass.
pub fn Network.fit(self, clue: Clue, missed: Set<Slug>) -> Fit {
  is_open = @passes.map(pass => {
    pass.leads_home and not @spots[pass.start].landmarks.any(id => missed.has(id))
  })

  var stages = @stages(clue, is_open)
  Fit { arrivals: stages.pop() else panic("there's a stage after the landmark"), door: clue.door }
}

pub fn Network.doors(self, fit: Fit) -> Set<Door> {
  var doors = Set<Door>()
  for at in fit.arrivals {
    pass = @passes[at]
    for side in Side.all {
      if agrees(fit.door, side.facing(pass.is_forward)) {
        doors.add(Door { stretch: pass.stretch, side })
      }
    }
  }

  doors
}

// The landmarks that she'd pass just before one of these stretches, which are the ones that could
// tell them apart. Those along a lane come in order.
pub fn Network.gates(self, fit: Fit, stretches: Set<Size>) -> List<Slug> {
  var gates = List<Slug>()
  for at in fit.arrivals {
    pass = @passes[at]
    if stretches.has(pass.stretch) { gates.extend(@spots[pass.start].landmarks) }
  }

  gates
}

// The lanes of every way that fits the clue, from its landmark to a door, and the junctions that
// those ways go through. A branch that runs out of turnings isn't one of them.
pub fn Network.parts_on_ways(self, clue: Clue) -> Set<Part> {
  stages = @stages(clue, @passes.map(pass => pass.leads_home))
  var parts = Set<Part>(), on_ways = Set<Size>()
  for turning, stage in reverse stages {
    ends = stage.filter(at => {
      turning == stages.size - 1
        or @cross_turning([at], clue.turn_at(turning)).any(next => on_ways.has(next))
    })

    on_ways = @leading_to(ends, stage)
    for at in on_ways {
      pass = @passes[at]
      parts.add(:lane(@stretches[pass.stretch].lane))
      if @spots[pass.start].junction is some(id) { parts.add(:junction(id)) }
    }
  }

  parts
}

// Returns `ends`, and each pass of the stage that leads to one of them with no turning between.
fn Network.leading_to(self, ends: [Size], stage: [Size]) -> Set<Size> {
  var previous = Map<Size, List<Size>>()
  for at in stage {
    if @ends_at_turning(@passes[at]) { continue }
    for next in @onward(@passes[at]) { previous.get_or_insert(next, []).push(at) }
  }

  graph.reachable(ends, at => previous.get(at) else [])
}

fn agrees(said: Side?, seen: Side) -> Bool { said is none or said == seen }

// The passes on which she could be before each turning that she counted, and last, as she reaches
// her door.
fn Network.stages(self, clue: Clue, is_open: [Bool]) -> List<List<Size>> {
  var reached = List<Size>()
  for id in clue.landmarks {
    (spot, side) = @landmarks.get(id) else panic("a clue's landmarks are in the network")
    reached.append(@spots[spot].exits.filter(at => {
      agrees(clue.side, side.facing(@passes[at].is_forward))
    }))
  }

  turnings = clue.turnings else return [@carry_on(reached, is_open, crosses_turnings: true)]
  var stages: List<List<Size>> = [@carry_on(reached, is_open)]
  for turning in 0..turnings {
    stages.push(@carry_on(@cross_turning(stages[turning], clue.turn_at(turning)), is_open))
  }

  stages
}

// Returns the open ones among `starts`, and all that follow them up to the next turning, once each.
fn Network.carry_on(
  self,
  starts: [Size],
  is_open: [Bool],
  crosses_turnings: Bool = false,
) -> List<Size> {
  var reached = List<Size>(), is_seen = List.filled(@passes.size, false), waiting = copy starts
  while waiting.pop() is some(at) {
    if is_seen[at] or not is_open[at] { continue }
    is_seen[at] = true
    reached.push(at)
    pass = @passes[at]
    if crosses_turnings or not @ends_at_turning(pass) { waiting.append(@onward(pass)) }
  }

  reached
}

fn Network.cross_turning(self, reached: [Size], turn: GivenTurn?) -> List<Size> {
  var beyond = List<Size>()
  for at in reached {
    pass = @passes[at]
    if not @ends_at_turning(pass) { continue }
    for next in @onward(pass) {
      if turn is some(given) and not @fits_corner(given, pass, next) { continue }
      beyond.push(next)
    }
  }

  beyond
}

// A move may be a correction or a mistake, so a turn fits a corner as it's drawn today, and as it
// was drawn when she gave it.
fn Network.fits_corner(self, given: GivenTurn, pass: Pass, next: Size) -> Bool {
  given.turn.describes(pass.leaving, @passes[next].entering)
    or @timelines.get((given.turn, pass.stretch, next))?.held_in(given.revision) == true
}

fn Network.ends_at_turning(self, pass: Pass) -> Bool { @spots[pass.end].exits.size >= 3 }

// Every way on from the end of a pass, apart from turning back.
fn Network.onward(self, pass: Pass) -> List<Size> {
  @spots[pass.end].exits.filter(next => @passes[next].stretch != pass.stretch)
}
