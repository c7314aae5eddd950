// The way of least effort from a main road to a stretch of lane.
import graph
import ./atlas { Atlas }
import ./network { Stretch }
import ./survey { LaneKind, Leg, Survey }

// The first leg is the main road itself, so that the first turn has a direction of travel. The door
// is on the last. A motorcycle can take the first `ridden` legs, and has to stop there.
pub data Route { legs: List<Leg>, ridden: Size }

spec fn kind_of(survey: Survey, leg: Leg) -> LaneKind? { survey.lanes.get(leg.lane)?.kind }

spec fn joins(survey: Survey, first: Leg, second: Leg) -> Bool {
  first.lane != second.lane
    and survey.lanes.get(first.lane) is some(leaving)
    and survey.lanes.get(second.lane) is some(entering)
    and (if first.is_forward { leaving.to } else { leaving.from })
      == (if second.is_forward { entering.from } else { entering.to })
}

pub spec fn Route.leads_to(self, survey: Survey, lane: Str) -> Bool {
  @legs.size > 0
    and kind_of(survey, @legs[0]) == :main_road
    and @legs[@legs.size - 1].lane == lane
    and every at in 1..@legs.size { joins(survey, @legs[at - 1], @legs[at]) }
}

// The motorcycle takes no footpath, and doesn't stop before it has to.
pub spec fn Route.stops_rightly(self, survey: Survey) -> Bool {
  @ridden <= @legs.size
    and (@ridden == @legs.size or kind_of(survey, @legs[@ridden]) == :footpath)
    and every at in 0..@ridden { kind_of(survey, @legs[at]) != :footpath }
}

// Whether the route can be followed on this map to the given lane.
pub fn Route.is_sound(self, survey: Survey, to_lane: Str) -> Bool {
  claim result == (@leads_to(survey, to_lane) and @stops_rightly(survey))

  if not @legs.all(leg => survey.lanes.has(leg.lane)) { return false }
  first = @legs.first() else return false
  if survey.lane(first.lane).kind is not :main_road { return false }
  for at in 1..@legs.size {
    if @legs[at - 1].lane == @legs[at].lane { return false }
    if survey.end_of(@legs[at - 1]) != survey.start_of(@legs[at]) { return false }
  }

  @legs[@legs.size - 1].lane == to_lane and @ridden == legs_before_footpath(survey, @legs)
}

fn legs_before_footpath(survey: Survey, legs: [Leg]) -> Size {
  legs.find_where(leg => survey.lane(leg.lane).kind is :footpath) else legs.size
}

// A metre on foot is as much effort as this many on a motorcycle.
const walking_effort = 5

// Costs are ordered by their effort, and then by how much of them is walked.
data Cost { effort: Int, walked: Int }
Cost is Ordered

fn Cost.after(self, metres: Int, is_on_foot: Bool) -> Cost {
  walked = if is_on_foot { metres } else { 0 }
  Cost { effort: @effort + (metres - walked) + walking_effort * walked, walked: @walked + walked }
}

// How a courier comes to a junction. He rides all the way there if `last_walked` is none.
data Arrival { cost: Cost, last_walked: Leg? }

// Two ways to each junction from any main road, since it can pay to ride a long way round if
// there's more riding to do beyond. Nodes are numbered as the survey's junctions are.
pub type Planner {
  junctions: Map<Text, Size>,
  ridden_lanes: List<Text>,    // the lane of each edge in `rides`
  rides: graph.ShortestPaths,  // the shortest that takes no footpath, if there is one
  // the one that costs least, even if it leaves the motorcycle behind
  arrivals: Map<Text, Arrival>,
}

pub fn Planner.new(survey: Survey) -> Planner {
  var junctions = Map<Text, Size>(), edges = List<(Int, Int)>(), lengths = List<u32>()
  for at, id in survey.junctions.keys() { junctions[id] = at }

  var ridden_lanes = List<Text>()
  for id, lane in survey.lanes {
    if lane.kind is :footpath { continue }
    ridden_lanes.push(id)
    edges.push((node_of(junctions, lane.from), node_of(junctions, lane.to)))
    lengths.push(u32(survey.length(id)))
  }

  links =
    graph.Network.undirected(junctions.size, edges) else panic("each lane joins two junctions")
  starts = survey.main_road_junctions().map(id => Int(node_of(junctions, id)))

  // allow(slow-guard): it checks each start once, which costs less than the search.
  rides = links.shortest_paths(starts, lengths)
  Planner { arrivals: walk_on(survey, junctions, rides), junctions, ridden_lanes, rides }
}

// Dijkstra's search, on foot from everywhere that a motorcycle can reach. Each walk that it keeps
// begins with a footpath, since riding any other lane would have cost less.
fn walk_on(
  survey: Survey,
  junctions: Map<Text, Size>,
  rides: graph.ShortestPaths,
) -> Map<Text, Arrival> {
  exits = survey.exits()
  var arrivals = Map<Text, Arrival>(), waiting = Heap<(Cost, Text)>()
  for junction, node in junctions {
    cost = Cost { effort: rides.cost(node) else continue, walked: 0 }
    arrivals[junction] = Arrival { cost, last_walked: none }
    waiting.push((cost, junction), (a, b) => a < b)
  }

  while waiting.pop((a, b) => a < b) is some((cost, junction)) {
    if arrivals.get(junction)?.cost != cost { continue }
    for leg in exits.get(junction) else panic("a lane's end has an exit") {
      (next, further) = (survey.end_of(leg), cost.after(survey.length(leg.lane), is_on_foot: true))
      if arrivals.get(next) is some(known) and known.cost <= further { continue }
      arrivals[next] = Arrival { cost: further, last_walked: leg }
      waiting.push((further, next), (a, b) => a < b)
    }
  }

  arrivals
}

fn node_of(junctions: Map<Text, Size>, id: Str) -> Size {
  junctions.get(id) else panic("a survey has each junction that its lanes name")
}

// The atlas has to have the survey that the planner was made from.
pub fn Planner.route_to(self, atlas: Atlas, stretch: Stretch) -> Route {
  claim result.leads_to(atlas.survey, stretch.lane) and result.stops_rightly(atlas.survey)

  ending = @best_ending(atlas.survey, stretch)
  var legs: List<Leg> = [ending.leg]
  if atlas.survey.lane(stretch.lane).kind is not :main_road {
    var junction = atlas.survey.start_of(legs[0])
    while ending.is_on_foot and @arrival(junction).last_walked is some(leg) {
      junction = atlas.survey.start_of(leg)
      legs.push(leg)
    }

    while @rides.last_step(node_of(@junctions, junction)) is some((_, edge)) {
      lane = @ridden_lanes[edge]
      leg = Leg { lane, is_forward: atlas.survey.lane(lane).to == junction }
      junction = atlas.survey.start_of(leg)
      legs.push(leg)
    }

    legs.push(approach(atlas, junction))
    legs.reverse()
  }

  route = Route { ridden: legs_before_footpath(atlas.survey, legs), legs }
  if not route.is_sound(atlas.survey, stretch.lane) { panic("the planned route can't be followed") }
  route
}

// A saved route is kept for as long as it can be followed.
pub fn Planner.keep_or_replan(self, atlas: Atlas, saved: Route, stretch: Stretch) -> Route {
  claim result.leads_to(atlas.survey, stretch.lane) and result.stops_rightly(atlas.survey)
  claim if saved.leads_to(atlas.survey, stretch.lane) and saved.stops_rightly(atlas.survey) {
    result == saved
  }

  if saved.is_sound(atlas.survey, stretch.lane) { saved } else { @route_to(atlas, stretch) }
}

// A way to enter the door's lane. Its cost is to the middle of the stretch and in half metres,
// since rounding could make it a tie to go to the lane's far end and turn back.
data Ending { leg: Leg, is_on_foot: Bool, cost: Cost }

fn Planner.best_ending(self, survey: Survey, stretch: Stretch) -> Ending {
  middle = stretch.from_metres + stretch.to_metres
  var endings = List<Ending>()
  for is_forward in [true, false] {
    leg = Leg { lane: stretch.lane, is_forward }
    half_metres = if is_forward { middle } else { 2 * survey.length(leg.lane) - middle }
    for is_on_foot in [false, true] {
      if not is_on_foot and survey.lane(leg.lane).kind is :footpath { continue }
      start = @cost_to(survey.start_of(leg), is_on_foot) else continue
      doubled = Cost { effort: 2 * start.effort, walked: 2 * start.walked }
      endings.push(Ending { leg, is_on_foot, cost: doubled.after(half_metres, is_on_foot) })
    }
  }

  endings.min_by(ending => ending.cost) else panic("any lane can be walked")
}

fn Planner.cost_to(self, junction: Str, may_walk: Bool) -> Cost? {
  if may_walk { return @arrival(junction).cost }
  Cost { effort: try @rides.cost(node_of(@junctions, junction)), walked: 0 }
}

fn Planner.arrival(self, junction: Str) -> read Arrival {
  @arrivals.get(junction) else panic("every lane connects to a main road")
}

// Comes along the main road from the side that has a landmark closest to the turning, if any does.
fn approach(atlas: Atlas, junction: Str) -> Leg {
  ways = atlas.exits_from(junction).filter(leg => atlas.survey.lane(leg.lane).kind is :main_road)
  best = ways.min_by(leg => atlas.sights(leg).first()?.metres else Int.max_value())
  (best else panic("every route starts on a main road")).reversed()
}
