// The way from the nearest main road to a stretch of lane.
import graph
import ./atlas { Atlas }
import ./network { Stretch }
import ./survey { LaneKind, Leg, Survey }

// The first leg is the main road itself, so that the first turn has a direction of travel. The door
// is on the last. A motorcycle can take the first `ridden` legs, and has to stop there.
pub data Route { legs: List<Leg>, ridden: Size }

spec fn kind_of(survey: Survey, leg: Leg) -> LaneKind? { survey.lanes.get(leg.lane)?.kind }

spec fn joins(survey: Survey, first: Leg, second: Leg) -> Bool {
  first.lane != second.lane
    and survey.lanes.get(first.lane) is some(leaving)
    and survey.lanes.get(second.lane) is some(entering)
    and (if first.is_forward { leaving.to } else { leaving.from })
      == (if second.is_forward { entering.from } else { entering.to })
}

pub spec fn Route.leads_to(self, survey: Survey, lane: Str) -> Bool {
  @legs.size > 0
    and kind_of(survey, @legs[0]) == :main_road
    and @legs[@legs.size - 1].lane == lane
    and every at in 1..@legs.size { joins(survey, @legs[at - 1], @legs[at]) }
}

// The motorcycle takes no footpath, and doesn't stop before it has to.
pub spec fn Route.stops_rightly(self, survey: Survey) -> Bool {
  @ridden <= @legs.size
    and (@ridden == @legs.size or kind_of(survey, @legs[@ridden]) == :footpath)
    and every at in 0..@ridden { kind_of(survey, @legs[at]) != :footpath }
}

// Whether the route can be followed on this map to the given lane.
pub fn Route.is_sound(self, survey: Survey, to_lane: Str) -> Bool {
  claim result == (@leads_to(survey, to_lane) and @stops_rightly(survey))

  if not @legs.all(leg => survey.lanes.has(leg.lane)) { return false }
  first = @legs.first() else return false
  if survey.lane(first.lane).kind is not :main_road { return false }
  for at in 1..@legs.size {
    if @legs[at - 1].lane == @legs[at].lane { return false }
    if survey.end_of(@legs[at - 1]) != survey.start_of(@legs[at]) { return false }
  }

  @legs[@legs.size - 1].lane == to_lane and @ridden == legs_before_footpath(survey, @legs)
}

fn legs_before_footpath(survey: Survey, legs: [Leg]) -> Size {
  legs.find_where(leg => survey.lane(leg.lane).kind is :footpath) else legs.size
}

// The shortest way to each junction from any main road. Nodes and edges are numbered as the
// survey's junctions and lanes are.
pub type Planner { junctions: Map<Text, Size>, lanes: List<Text>, paths: graph.ShortestPaths }

pub fn Planner.new(survey: Survey) -> Planner {
  var junctions = Map<Text, Size>(), edges = List<(Int, Int)>(), lengths = List<u32>()
  for at, id in survey.junctions.keys() { junctions[id] = at }

  for id, lane in survey.lanes {
    edges.push((node_of(junctions, lane.from), node_of(junctions, lane.to)))
    lengths.push(u32(survey.length(id)))
  }

  links =
    graph.Network.undirected(junctions.size, edges) else panic("each lane joins two junctions")
  starts = survey.main_road_junctions().map(id => Int(node_of(junctions, id)))
  lanes = survey.lanes.map((id, _) => "{id}")

  // allow(slow-guard): it checks each start once, which costs less than the search.
  Planner { paths: links.shortest_paths(starts, lengths), junctions, lanes }
}

fn node_of(junctions: Map<Text, Size>, id: Str) -> Size {
  junctions.get(id) else panic("a survey has each junction that its lanes name")
}

// The atlas has to have the survey that the planner was made from.
pub fn Planner.route_to(self, atlas: Atlas, stretch: Stretch) -> Route {
  claim result.leads_to(atlas.survey, stretch.lane) and result.stops_rightly(atlas.survey)

  var legs: List<Leg> = [@last_leg(atlas.survey, stretch)]
  if atlas.survey.lane(stretch.lane).kind is not :main_road {
    var junction = atlas.survey.start_of(legs[0])
    while @paths.last_step(node_of(@junctions, junction)) is some((_, edge)) {
      lane = @lanes[edge]
      leg = Leg { lane, is_forward: atlas.survey.lane(lane).to == junction }
      junction = atlas.survey.start_of(leg)
      legs.push(leg)
    }

    legs.push(approach(atlas, junction))
    legs.reverse()
  }

  route = Route { ridden: legs_before_footpath(atlas.survey, legs), legs }
  if not route.is_sound(atlas.survey, stretch.lane) { panic("the planned route can't be followed") }
  route
}

// Enters the door's lane at the end that's the shorter way to the middle of its stretch. This
// counts in half metres, since rounding could make it a tie to go to the lane's far end and turn
// back.
fn Planner.last_leg(self, survey: Survey, stretch: Stretch) -> Leg {
  lane = survey.lane(stretch.lane)
  middle = stretch.from_metres + stretch.to_metres
  forward = 2 * @metres_to(lane.from) + middle
  backward = 2 * (@metres_to(lane.to) + survey.length(stretch.lane)) - middle
  Leg { lane: stretch.lane, is_forward: forward <= backward }
}

fn Planner.metres_to(self, junction: Str) -> Int {
  @paths.cost(node_of(@junctions, junction)) else panic("every lane connects to a main road")
}

// Comes along the main road from the side that has a landmark closest to the turning, if any does.
fn approach(atlas: Atlas, junction: Str) -> Leg {
  ways = atlas.exits_from(junction).filter(leg => atlas.survey.lane(leg.lane).kind is :main_road)
  best = ways.min_by(leg => atlas.sights(leg).first()?.metres else Int.max_value())
  (best else panic("a shortest path starts on a main road")).reversed()
}
