// What mappers enter about an area: junctions, the lanes between them, and landmarks along those.
import json { Json }
import server/store
import ./geometry { Heading, Point, Side, Turn, length_of }
import ./history { History, Link, Outline }
import ./names { Name, Slug }
import ./old_rows { SurveyV1 }

pub const max_items = 2_000  // of each kind, in one area
const max_exits = 8

pub data Junction { at: Point, name: Name? = none }

// A motorcycle can use anything but a footpath.
pub type LaneKind = main_road | lane | footpath
pub LaneKind is Json

type Bends = List<Point> where it.size <= 16, "can have at most 16 points"

// A lane can be used in both directions. `from` and `to` only say which way it's measured.
pub data Lane { from: Slug, to: Slug, kind: LaneKind, name: Name? = none, bends: Bends = [] }

type Nicknames = List<Name> where it.size <= 8, "can have at most 8 names"

// `metres` and `side` are for someone who goes from the lane's `from` to its `to`.
pub data Landmark { name: Name, nicknames: Nicknames = [], lane: Slug, metres: Int, side: Side }

// How a question describes it. Two landmarks with the same name may differ in this.
pub fn Landmark.title(self) -> Text {
  if @nicknames.is_empty() { @name } else { "{@name} (also called {@nicknames.join(", ")})" }
}

pub data Survey {
  junctions: Map<Slug, Junction> = Map(),
  lanes: Map<Slug, Lane> = Map(),
  landmarks: Map<Slug, Landmark> = Map(),
  history: History = History {},
}

pub Survey is Json { skip history }

pub Survey is store.Row {
  version = 2
  fn upgrade(take old: SurveyV1) -> Survey { old.upgraded() }
}

// Where a landmark is drawn. `metres` and `side` are for someone who starts at `from`.
pub data Siting { lane: Slug, from: Slug, metres: Int, side: Side }

pub fn Survey.siting(self, id: Str) -> Siting? {
  Landmark { lane, metres, side, .. } = try @landmarks.get(id)
  Siting { lane, from: @lane(lane).from, metres, side }
}

// A lane, travelled one way. It's forward if it goes from `from` to `to`.
pub data Leg { lane: Slug, is_forward: Bool }

pub fn Leg.reversed(self) -> Leg { Leg { lane: @lane, is_forward: not @is_forward } }

pub fn Survey.junction(self, id: Str) -> read Junction {
  @junctions.get(id) else panic("a survey has each junction that its lanes name")
}

pub fn Survey.lane(self, id: Str) -> read Lane {
  @lanes.get(id) else panic("a lane's id comes from the same survey")
}

pub fn Survey.start_of(self, leg: Leg) -> Text {
  lane = @lane(leg.lane)
  if leg.is_forward { lane.from } else { lane.to }
}

pub fn Survey.end_of(self, leg: Leg) -> Text { @start_of(leg.reversed()) }

// Every point of a lane, from `from` to `to`.
pub fn Survey.shape(self, lane_id: Str) -> List<Point> {
  lane = @lane(lane_id)
  var points: List<Point> = [@junction(lane.from).at]
  points.extend(lane.bends)
  points.push(@junction(lane.to).at)
  points
}

// The lane is on the map, with these ends and bends.
pub spec fn Survey.draws(self, lane_id: Str, shape: [Point]) -> Bool {
  @lanes.get(lane_id) is some(lane)
    and @junctions.get(lane.from) is some(from)
    and @junctions.get(lane.to) is some(to)
    and shape == [from.at] + lane.bends + [to.at]
}

pub fn Survey.length(self, lane_id: Str) -> Int { length_of(@shape(lane_id)) }

// The way that someone faces as they enter a leg.
pub fn Survey.heading_into(self, leg: Leg) -> Heading {
  claim @origin(leg) is some(from)
    and @first_stop(leg) is some(to)
    and result.east == to.east - from.east
    and result.north == to.north - from.north

  var points = @shape(leg.lane)
  if not leg.is_forward { points.reverse() }
  points[0].towards(points[1])
}

// The way that they face as they come to its end.
pub fn Survey.heading_out_of(self, leg: Leg) -> Heading { @heading_into(leg.reversed()).reversed() }

// The first bend that someone comes to along a leg, or else its far end.
pub spec fn Survey.first_stop(self, leg: Leg) -> Point? {
  lane = try @lanes.get(leg.lane)
  if leg.is_forward {
    lane.bends.first() else @junctions.get(lane.to)?.at
  } else {
    lane.bends.last() else @junctions.get(lane.from)?.at
  }
}

pub spec fn Survey.origin(self, leg: Leg) -> Point? {
  lane = try @lanes.get(leg.lane)
  @junctions.get(if leg.is_forward { lane.from } else { lane.to })?.at
}

// Whether someone who comes along one leg and leaves by another makes this turn where they meet.
pub spec fn Survey.has_turn(self, came: Leg, leg: Leg, turn: Turn) -> Bool {
  back = Leg { lane: came.lane, is_forward: not came.is_forward }
  @first_stop(back) is some(from)
    and @origin(back) is some(via)
    and @first_stop(leg) is some(to)
    and if @origin(leg) == via { turn.is_made(from, via, to) }
}

// The legs that leave each junction.
pub fn Survey.exits(self) -> Map<Text, List<Leg>> {
  var exits = Map<Text, List<Leg>>()
  for id, lane in @lanes {
    exits.get_or_insert(lane.from, []).push(Leg { lane: id, is_forward: true })
    exits.get_or_insert(lane.to, []).push(Leg { lane: id, is_forward: false })
  }

  exits
}

pub fn Survey.main_road_junctions(self) -> Set<Text> {
  var junctions = Set<Text>()
  for _, lane in @lanes {
    if lane.kind is :main_road {
      junctions.add(lane.from)
      junctions.add(lane.to)
    }
  }

  junctions
}

// Each entry replaces the item with that id, or removes it if the entry is null.
pub data Changes is Json {
  junctions: Map<Slug, Junction?> = Map(),
  lanes: Map<Slug, Lane?> = Map(),
  landmarks: Map<Slug, Landmark?> = Map(),
}

// The survey must have no flaw. If the edit gives it one, this returns that and records nothing in
// its history, since it's then never saved.
pub fn Survey.apply(edit self, changes: Changes) -> Flaw? {
  before = @outline()
  merge(edit @junctions, changes.junctions)
  merge(edit @lanes, changes.lanes)
  merge(edit @landmarks, changes.landmarks)
  flaw = @flaw()
  if flaw is none { @history.record(before, @outline()) }
  flaw
}

fn Survey.outline(self) -> Outline {
  var links = Map<Slug, Link>()
  for id, lane in @lanes {
    is_footpath = lane.kind is :footpath
    links[id] = Link { from: lane.from, to: lane.to, shape: @shape(id), is_footpath }
  }

  Outline(@junctions.keys(), links, @landmarks.keys())
}

fn merge<T: Copy + Owned>(edit items: Map<Slug, T>, changes: Map<Slug, T?>) {
  items.retain((id, _) => changes.get(id) is not some(none))
  for id, change in changes {
    if change is some(item) { items[id] = item }
  }
}

pub table Problem   | explanation: Literal {
  too_many_items    | "can have at most 2,000 entries"
  unknown_junction  | "has an end that isn't a junction on the map"
  same_ends         | "has to join two different junctions"
  repeated_point    | "has two points in a row at the same spot"
  unnamed_main_road | "is a main road, so it needs a name"
  too_many_lanes    | "can have at most 8 lanes"
  overlapping_lanes | "has two lanes that leave in exactly the same direction"
  cut_off           | "doesn't connect to a main road"
  unknown_lane      | "is on a lane that isn't on the map"
  off_lane          | "has to be between the ends of its lane"
}

// `item` is a path into the map's JSON, such as "lanes.back-lane".
pub data Flaw { item: Text, problem: Problem }

// Returns the first reason that the survey can't be used. Each check relies on the ones before it.
pub fn Survey.flaw(self) -> Flaw? {
  @size_flaw() else @lane_flaw() else @junction_flaw() else @landmark_flaw() else @cut_off_lane()
}

fn Survey.size_flaw(self) -> Flaw? {
  sizes = [("junctions", @junctions.size), ("lanes", @lanes.size), ("landmarks", @landmarks.size)]
  for (item, size) in sizes {
    if size > max_items { return Flaw { item, problem: :too_many_items } }
  }

  none
}

fn Survey.lane_flaw(self) -> Flaw? {
  for id, lane in @lanes {
    if @lane_problem(id, lane) is some(problem) { return Flaw { item: "lanes.{id}", problem } }
  }

  none
}

fn Survey.lane_problem(self, id: Str, lane: Lane) -> Problem? {
  if not (@junctions.has(lane.from) and @junctions.has(lane.to)) { return :unknown_junction }
  if lane.from == lane.to { return :same_ends }
  if lane.kind is :main_road and lane.name is none { return :unnamed_main_road }
  points = @shape(id)
  for at in 1..points.size {
    if points[at - 1] == points[at] { return :repeated_point }
  }

  none
}

// Directions tell a junction's lanes apart by counting them from the left, so none may tie.
fn Survey.junction_flaw(self) -> Flaw? {
  for id, legs in @exits() {
    item = "junctions.{id}"
    if legs.size > max_exits { return Flaw { item, problem: :too_many_lanes } }
    headings = legs.map(leg => @heading_into(leg))
    for at, heading in headings {
      if headings[..at].any(other => other.is_same_way(heading)) {
        return Flaw { item, problem: :overlapping_lanes }
      }
    }
  }

  none
}

fn Survey.landmark_flaw(self) -> Flaw? {
  for id, landmark in @landmarks {
    item = "landmarks.{id}"
    if not @lanes.has(landmark.lane) { return Flaw { item, problem: :unknown_lane } }
    if not 0 < landmark.metres < @length(landmark.lane) { return Flaw { item, problem: :off_lane } }
  }

  none
}

fn Survey.cut_off_lane(self) -> Flaw? {
  exits = @exits()
  var reached = @main_road_junctions()
  var waiting = reached.keys()
  while waiting.pop() is some(junction) {
    for leg in exits.get(junction) else panic("a lane's end has an exit") {
      next = @end_of(leg)
      if not reached.has(next) {
        reached.add(next)
        waiting.push(next)
      }
    }
  }

  for id, lane in @lanes {
    if not reached.has(lane.from) { return Flaw { item: "lanes.{id}", problem: :cut_off } }
  }

  none
}
