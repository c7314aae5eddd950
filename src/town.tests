// Random towns, and people who walk home through them. This works in degrees anticlockwise from
// east, and calls none of the service's code, so that it can say what the truth is.
import random
import ./geometry { Point, Side }
import ./names { Name }
import ./network { Stretch }
import ./survey { Junction, Landmark, Lane, LaneKind, Survey }

const blocks = 4  // There are this many junctions each way.

const signs: List<Text> = [
  "Kiosk", "Blue Kiosk", "Mosque", "Old Mosque", "Well", "School", "Clinic",
]

const nicknames: List<Text> = ["Kwa Otieno", "Kwa Njeri", "Well"]

pub data Position { x: Int, y: Int }

pub fn Position.id(self) -> Text { "j{@x}_{@y}" }

// A third of the corners have a name, and it's the same one.
pub fn Position.name(self) -> Name? {
  if @x % 3 == 0 { "Stage" } else { none }
}

fn Position.bearing_to(self, other: Position) -> F64 {
  F64(other.y - @y).atan2(F64(other.x - @x)).to_degrees()
}

pub fn Position.metres_to(self, other: Position) -> Int {
  (across, up) = (other.x - @x, other.y - @y)
  F64(across * across + up * up).sqrt().floor().to_int() else panic("a town is small")
}

// How far a bearing is to the left of someone who faces another, from -180 to 180.
pub fn leftward(bearing: F64, facing: F64) -> F64 {
  angle = bearing - facing
  angle - 360.0 * (angle / 360.0).round()
}

pub fn side_of(bearing: F64, facing: F64) -> Text {
  if leftward(bearing, facing) > 0.0 { "left" } else { "right" }
}

// What people might call a turn by this angle. They disagree about a gentle fork, from about 11 to
// 45 degrees. `leeway` moves both limits outwards.
pub fn words_for(angle: F64, leeway: F64 = -0.1) -> List<Text> {
  var words = List<Text>()
  if angle.abs() < 45.0 + leeway { words.push("straight") }
  if angle.abs() > 11.3 - leeway {
    words.push(if angle > 0.0 { "left" } else { "right" })
  }

  words
}

// A landmark as it really stands. `stands_to` is its bearing from the street, and `corrections`
// counts the couriers it has misled.
pub data Feature {
  id: Text,
  name: Text,
  nicknames: List<Text>,
  metres: Int,
  stands_to: F64,
  corrections: Size,
}

pub fn Feature.is_doubted(self) -> Bool { @corrections >= 2 }

pub data Street { id: Text, points: List<Position>, kind: LaneKind, features: List<Feature> = [] }

// A main road is made of many streets, and the others have no name.
pub fn Street.name(self) -> Name? {
  if @kind is not :main_road { return none }
  if @points[0].y < 150 { "Low Road" } else { "High Road" }
}

pub fn Street.length(self) -> Int {
  var metres = 0
  for at in 1..@points.size { metres += @points[at - 1].metres_to(@points[at]) }

  metres
}

// The way that it runs between this metre mark and the next.
pub fn Street.bearing_at(self, metres: Int) -> F64 {
  var gone = 0
  for at in 1..@points.size {
    gone += @points[at - 1].metres_to(@points[at])
    if metres < gone { return @points[at - 1].bearing_to(@points[at]) }
  }

  panic("that's past the street's end")
}

fn Street.random_side(self, edit rng: random.Rng, metres: Int) -> F64 {
  @bearing_at(metres) + if rng.below(2) == 0 { 90.0 } else { -90.0 }
}

// A street, travelled one way.
pub data Way { street: Street, is_forward: Bool }

fn Way.reversed(self) -> Way { Way { street: @street, is_forward: not @is_forward } }

pub fn Way.start(self) -> Position {
  @street.points[if @is_forward { 0 } else { @street.points.size - 1 }]
}

pub fn Way.end(self) -> Position {
  @street.points[if @is_forward { @street.points.size - 1 } else { 0 }]
}

// Converts between the street's metre marks and how far its traveller has gone.
pub fn Way.along(self, metres: Int) -> Int {
  if @is_forward { metres } else { @street.length() - metres }
}

fn Way.facing_at(self, metres: Int) -> F64 {
  @street.bearing_at(metres) + if @is_forward { 0.0 } else { 180.0 }
}

pub fn Way.entering(self) -> F64 {
  @facing_at(if @is_forward { 0 } else { @street.length() - 1 })
}

pub fn Way.angle_into(self, next: Way) -> F64 {
  leftward(next.entering(), @reversed().entering() + 180.0)
}

// The traveller's side on which something stands, at one of the street's metre marks.
pub fn Way.side_of(self, metres: Int, stands_to: F64) -> Text {
  side_of(stands_to, @facing_at(metres))
}

// A grid has straight streets of 100 m, so it's full of ties. Other towns have none of that order.
pub data Town { is_grid: Bool, corners: List<Position>, streets: List<Street> = [], built: Int = 0 }

pub fn Town.street(self, id: Str) -> Street? { copy try @streets.first_where(it => it.id == id) }

pub fn Town.exits(self, corner: Position) -> List<Way> {
  var exits = List<Way>()
  for street in @streets {
    if street.points.first() == corner { exits.push(Way { street, is_forward: true }) }
    if street.points.last() == corner { exits.push(Way { street, is_forward: false }) }
  }

  exits
}

pub fn Town.ways_on(self, came: Way) -> List<Way> {
  @exits(came.end()).filter(way => way.street.id != came.street.id)
}

// It grows from one or two main roads, so every street connects to one.
pub fn random_town(edit rng: random.Rng) -> Town {
  var town = Town { is_grid: rng.below(4) == 0, corners: [] }
  stray = if town.is_grid { 0 } else { 45 }
  for at in 0..blocks * blocks {
    x = 100 * (at % blocks) + rng.between(-stray, stray)
    town.corners.push(Position { x, y: 100 * (at / blocks) + rng.between(-stray, stray) })
  }

  for row in [0, blocks - 1] {
    if row > 0 and rng.below(3) > 0 { continue }
    for at in row * blocks..(row + 1) * blocks - 1 { town.build(edit rng, at, at + 1, :main_road) }
  }

  for _ in 0..rng.below(90) { town.grow(edit rng) }

  town
}

// Tries to add a street. Off the grid, it may skip a block, or join two corners a second time.
pub fn Town.grow(edit self, edit rng: random.Rng) {
  (from, reach) = (rng.below(blocks * blocks), if rng.below(4) == 0 { 2 } else { 1 })
  (across, up) = (rng.between(-reach, reach), rng.between(-reach, reach))
  (x, y) = (from % blocks + across, from / blocks + up)
  if not (0 <= x < blocks and 0 <= y < blocks) or (across == 0 and up == 0) { return }
  if @exits(@corners[from]).is_empty() or (@is_grid and across.abs() + up.abs() > 1) { return }
  @build(edit rng, from, y * blocks + x, if rng.below(4) == 0 { :footpath } else { :lane })
}

// Builds nothing if a map couldn't hold the street.
pub fn Town.build(edit self, edit rng: random.Rng, from: Int, to: Int, kind: LaneKind) {
  (first, last) = (@corners[from], @corners[to])
  bends = if @is_grid or rng.below(2) == 0 { 0 } else { rng.between(1, 3) }
  stray = if rng.below(3) == 0 { 150 } else { 20 }
  var points: List<Position> = [first]
  for nth in 1..=bends {
    x = first.x + (last.x - first.x) * nth / (bends + 1) + rng.between(-stray, stray)
    y = first.y + (last.y - first.y) * nth / (bends + 1) + rng.between(-stray, stray)
    if (Position { x, y }) != last { points.push_unique(Position { x, y }) }
  }

  points.push(last)
  if rng.below(2) == 0 { points.reverse() }
  var street = Street { id: "s{@built}", points, kind }
  for is_forward in [true, false] {
    way = Way { street, is_forward }
    others = @exits(way.start())
    is_in_line = others.any(other => leftward(other.entering(), way.entering()).abs() < 0.001)
    if is_in_line or others.size == 8 { return }
  }

  @built += 1
  for _ in 0..rng.below(4) { street.features.push(@new_feature(edit rng, street)) }

  @streets.push(street)
}

// Landmarks often face each other, or stand at the very end of a street.
pub fn Town.new_feature(edit self, edit rng: random.Rng, street: Street) -> Feature {
  length = street.length()
  metres = match rng.below(8) {
    0 => 1
    1 => length - 1
    2 | 3 => length / 2
    else => rng.between(1, length - 1)
  }

  @built += 1
  Feature {
    id: "m{@built}",
    name: signs[rng.below(signs.size)],
    nicknames: rng.sample(nicknames, rng.below(3)),
    metres,
    stands_to: street.random_side(edit rng, metres),
    corrections: Size(max(rng.below(16) - 12, 0)),
  }
}

// The town as its mappers would enter it. Only main roads have names. The couriers are right, so a
// doubted landmark is drawn on the wrong side, and measured from the wrong end.
pub fn Town.survey(self) -> Survey {
  var survey = Survey {}
  for street in @streets {
    way = Way { street, is_forward: true }
    for corner in [way.start(), way.end()] {
      survey.junctions[corner.id()] = Junction {
        at: Point { east: corner.x, north: corner.y },
        name: corner.name(),
      }
    }

    survey.lanes[street.id] = Lane {
      from: way.start().id(),
      to: way.end().id(),
      kind: street.kind,
      name: street.name(),
      bends: street.points[1..street.points.size - 1].map(it => Point { east: it.x, north: it.y }),
    }

    for feature in street.features {
      drawn = Way { street, is_forward: not feature.is_doubted() }
      survey.landmarks[feature.id] = Landmark {
        name: feature.name,
        nicknames: feature.nicknames.map(nickname => Name(nickname)),
        lane: street.id,
        metres: drawn.along(feature.metres),
        side: if drawn.side_of(feature.metres, feature.stands_to) == "left" {
          :left
        } else {
          :right
        },
      }
    }
  }

  survey
}

pub fn Town.couriers_misled(self) -> Map<Text, Size> {
  Map.of(@streets.flat_map(street => copy street.features), it => (copy it.id, it.corrections))
}

// What she'd notice on the way. A junction has `lanes` and no feature, and it's a fork if her word
// for it could also mean another street.
pub data Event { feature: Feature?, side: Text, lanes: Size = 0, is_fork: Bool = false }

// It's between the mark `metres` on its street and the next.
pub data Home { street: Text, metres: Int, stands_to: F64 }

// `junctions` has what she does at the end of each way but the last.
pub data Journey { ways: List<Way>, junctions: List<Event>, home: Home }

pub fn Journey.last_way(self) -> read Way { @ways[@ways.size - 1] }

// The landmarks are those that the town has now.
pub fn Town.events_of(self, journey: Journey) -> List<Event> {
  var events = List<Event>()
  for at, way in journey.ways {
    street = @street(way.street.id) else panic("her streets stay open")
    is_last = at == journey.ways.size - 1
    for feature in street.features.sorted_by(feature => way.along(feature.metres)) {
      if is_last and (feature.metres > journey.home.metres) == way.is_forward { continue }
      events.push(Event { feature, side: way.side_of(feature.metres, feature.stands_to) })
    }

    if not is_last { events.push(journey.junctions[at]) }
  }

  events
}

pub fn Town.junction_between(self, edit rng: random.Rng, way: Way, next: Way) -> Event {
  onward = @ways_on(way)
  side = rng.choice(words_for(way.angle_into(next))) else panic("every turn has a word")
  is_fork = onward.count(other => words_for(way.angle_into(other), leeway: 0.1).has(side)) > 1
  Event { feature: none, side, lanes: onward.size + 1, is_fork }
}

// Any way from a main road that doesn't come to a junction twice, however roundabout.
pub fn Town.random_journey(self, edit rng: random.Rng) -> Journey {
  road = rng.choice(@streets.filter(it => it.kind is :main_road)) else panic("a town has one")
  start = Way { street: road, is_forward: rng.below(2) == 0 }.start()
  var way = rng.choice(@exits(start)) else panic("the road is one")
  var ways = List<Way>(), junctions = List<Event>()
  loop {
    ways.push(way)
    onward = @ways_on(way)
    if ways.any(it => it.start() == way.end()) or onward.is_empty() or rng.below(6) == 0 { break }

    next = onward[rng.below(onward.size)]
    junctions.push(@junction_between(edit rng, way, next))
    way = next
  }

  metres = rng.below(way.street.length())
  stands_to = way.street.random_side(edit rng, metres)
  Journey { ways, junctions, home: Home { street: way.street.id, metres, stands_to } }
}

// The door's side for someone who goes the way that its street was drawn.
pub fn Journey.drawn_side(self) -> Text {
  side_of(@home.stands_to, @last_way().street.bearing_at(@home.metres))
}

// Whether this stretch has her door, and on this side if one is given.
pub fn Journey.ends_in(self, stretch: Stretch, side: Side? = none) -> Bool {
  stretch.lane == @home.street
    and stretch.from_metres <= @home.metres < stretch.to_metres
    and (side is none or side?.name == @drawn_side())
}

// How far a corner is from the nearest main road, if `cost` says how long each street is.
pub fn Town.distances(self, cost: fn(Street) -> Int) -> Map<Position, Int> {
  var distances = Map<Position, Int>()
  for _ in @corners {
    for street in @streets {
      (first, last) = (street.points[0], street.points[street.points.size - 1])
      for (from, to) in [(first, last), (last, first)] {
        through = if street.kind is :main_road {
          0
        } else {
          (distances.get(from) else continue) + cost(street)
        }

        distances[to] = min(through, distances.get(to) else through)
      }
    }
  }

  distances
}

// The tests that use these towns would still pass if they became tame.
test "the towns have bends, gentle forks, lanes on the same side, and short cuts through more lanes" {
  var rng = random.new(1), seen = Set<Text>()
  for _ in 0..20 {
    town = random_town(edit rng)
    expect town.survey().flaw() is none
    if town.is_grid { seen.add("grid") }
    (metres, lanes) = (town.distances(street => street.length()), town.distances(_ => 1))
    for corner in town.corners {
      exits = town.exits(corner)
      nearest = exits.min_by(way => (metres.get(way.end()) else 0) + way.street.length())
      if nearest is some(way) and 0 < (lanes.get(corner) else 0) <= (lanes.get(way.end()) else 0) {
        seen.add("short cut")
      }

      for way in exits {
        if way.street.points.size > 2 { seen.add("bend") }
        words = town.ways_on(way).map(next => words_for(way.angle_into(next)))
        if words.size > 1 and words.any(it => it.size == 2) { seen.add("gentle fork") }
        if words.count(it => it == ["left"]) > 1 { seen.add("same side") }
      }
    }
  }

  expect seen.keys().sorted() == ["bend", "gentle fork", "grid", "same side", "short cut"]
}
