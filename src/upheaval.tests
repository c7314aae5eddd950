// Random changes to a town, which its mappers keep up with.
import random
import ./geometry { Point }
import ./names { Slug }
import ./survey { Changes, LaneKind, Survey }
import ./town { Feature, Home, Journey, Position, Street, Town, Way }

// Makes the one edit that brings a map up to date with the town.
pub fn keep_up(edit survey: Survey, streets: Town) { redraw(edit survey, streets.survey()) }

pub fn redraw(edit survey: Survey, today: Survey) {
  flaw = survey.apply(Changes {
    junctions: replacing(survey.junctions, today.junctions),
    lanes: replacing(survey.lanes, today.lanes),
    landmarks: replacing(survey.landmarks, today.landmarks),
  })

  expect flaw is none
}

fn replacing<T: Copy + Owned>(before: Map<Slug, T>, after: Map<Slug, T>) -> Map<Slug, T?> {
  Map.of(before.keys() + after.keys(), id => (copy id, copy after.get(id)))
}

// Moves each end and bend of a lane by up to `reach` metres east or west, and as far north or
// south, unless that would give the map a flaw.
pub fn shake(edit survey: Survey, edit rng: random.Rng, id: Str, reach: Int) {
  var shaken = copy survey
  edit lane = shaken.lanes.get(id) else panic("there's no such lane")
  lane.bends = lane.bends.map(bend => strayed(edit rng, bend, reach))
  for end in [survey.lane(id).from, survey.lane(id).to] {
    edit junction = shaken.junctions.get(end) else panic("there's no such junction")
    junction.at = strayed(edit rng, junction.at, reach)
  }

  if shaken.flaw() is none { redraw(edit survey, shaken) }
}

fn strayed(edit rng: random.Rng, point: Point, reach: Int) -> Point {
  Point {
    east: point.east + rng.between(-reach, reach),
    north: point.north + rng.between(-reach, reach),
  }
}

// Corrects, clears, adds, renames or removes a landmark, wherever it is.
pub fn change_landmark(edit streets: Town, edit rng: random.Rng) {
  on = rng.below(streets.streets.size)
  new = streets.new_feature(edit rng, copy streets.streets[on])
  edit features = streets.streets[on].features
  if features.is_empty() { return features.push(new) }
  at = rng.below(features.size)
  match rng.below(7) {
    0 | 1 => features[at].corrections += 1
    2 => features[at].corrections = 0
    3 => features.push(new)
    4 => features[at].name = new.name
    5 => features[at].nicknames = new.nicknames
    else => _ = features.remove(at)
  }
}

// Removes a landmark, often on her way. Returns the town as it will be once another of that name
// opens, on the same spot or elsewhere.
pub fn close_landmark(edit streets: Town, edit rng: random.Rng, journey: Journey) -> Town {
  hers = journey.ways[rng.below(journey.ways.size)].street.id
  on_her_way = streets.streets.find_where(it => it.id == hers) else panic("her streets stay open")
  from = if rng.below(4) > 0 { on_her_way } else { rng.below(streets.streets.size) }
  to = if rng.below(2) == 0 { from } else { rng.below(streets.streets.size) }
  new = streets.new_feature(edit rng, copy streets.streets[to])
  count = streets.streets[from].features.size
  if count == 0 { return streets }

  closed = streets.streets[from].features.remove(rng.below(count))
  site = if to == from and rng.below(2) == 0 { closed } else { new }
  var later = copy streets
  later.streets[to].features.push(Feature {
    ..site,
    id: new.id,
    name: closed.name,
    nicknames: closed.nicknames,
    corrections: new.corrections,
  })

  later
}

// Opens, closes, narrows, widens or redraws a street, unless that would cut one off.
pub fn change_street(edit streets: Town, edit rng: random.Rng) {
  var changed = copy streets
  at = rng.below(changed.streets.size)
  match rng.below(6) {
    0 | 1 => changed.grow(edit rng)
    2 => _ = changed.streets.remove(at)
    3 | 4 => changed.streets[at].kind = LaneKind.all[rng.below(3)]
    else => changed.streets[at] = drawn_backwards(changed.streets[at])
  }

  distances = changed.distances(_ => 1)
  is_connected = changed.streets.all(street => distances.has(street.points[0]))
  if is_connected and not changed.streets.is_empty() { streets = changed }
}

// The street is the same, and its landmarks stay where they are.
fn drawn_backwards(street: Street) -> Street {
  way = Way { street, is_forward: false }
  var redrawn = Street { ..street, points: street.points.reversed() }
  redrawn.features = street.features.map(feature => {
    metres = way.along(feature.metres)
    turn = if way.side_of(feature.metres, feature.stands_to) == "left" { 90.0 } else { -90.0 }
    Feature { ..feature, metres, stands_to: redrawn.bearing_at(metres) + turn }
  })

  redrawn
}

// Any change that leaves her streets and their turnings as they were, so that what she has said of
// those is still true.
pub fn change_around(edit streets: Town, edit rng: random.Rng, journey: Journey) {
  if rng.below(4) > 0 { return change_landmark(edit streets, edit rng) }

  var changed = copy streets
  change_street(edit changed, edit rng)
  spares_her = journey.ways.all(way => changed.exits(way.start()) == streets.exits(way.start()))
  if spares_her { streets = changed }
}

// Widens a footpath or narrows a lane, often her own. She still comes home as she did.
pub fn change_width(edit streets: Town, edit rng: random.Rng, edit journey: Journey) {
  other = streets.streets[rng.below(streets.streets.size)].id
  id: Text = if rng.below(2) == 0 { journey.home.street } else { other }
  edit street = streets.streets.first_where(it => it.id == id) else panic("her street stays open")
  if street.kind is :main_road { return }
  street.kind = if street.kind is :footpath { :lane } else { :footpath }
  for edit way in journey.ways {
    if way.street.id == id { way.street.kind = street.kind }
  }
}

// Opens or closes a side lane, often on her way. She still comes home as she did, but what she'd
// say of its turnings may change.
pub fn change_side_lane(edit streets: Town, edit rng: random.Rng, edit journey: Journey) {
  hers = journey.ways.map(way => copy way.street.id)
  match rng.below(4) {
    0 => streets.grow(edit rng)
    1 => {
      way = journey.ways[rng.below(journey.ways.size)]
      sides = streets.ways_on(way).filter(it => not hers.has(it.street.id))
      if rng.choice(sides) is some(side) { close(edit streets, side.street) }
    }
    2 => split(edit streets, edit rng, hers[rng.below(hers.size)], edit journey)
    else => {
      id = copy streets.streets[rng.below(streets.streets.size)].id
      split(edit streets, edit rng, id, edit journey)
    }
  }

  journey.junctions = List.filled_by(journey.ways.size - 1, at => {
    streets.junction_between(edit rng, journey.ways[at], journey.ways[at + 1])
  })
}

// Closes nothing if it's a main road, or if that would cut a street off.
fn close(edit streets: Town, closed: Street) {
  rest = Town { ..streets, streets: streets.streets.filter(street => street.id != closed.id) }
  distances = rest.distances(_ => 1)
  is_connected = rest.streets.all(street => distances.has(street.points[0]))
  if is_connected and closed.kind is not :main_road { streets = rest }
}

// Cuts a street in two, and builds a side lane from there. The cut is at a bend, or halfway along a
// grid's street, so that nothing moves by rounding.
fn split(edit streets: Town, edit rng: random.Rng, id: Str, edit journey: Journey) {
  whole = streets.street(id) else panic("there's no such street")
  var points = copy whole.points
  if points is [first, last] and (first.x == last.x or first.y == last.y) {
    points.insert(1, Position { x: (first.x + last.x) / 2, y: (first.y + last.y) / 2 })
  }

  if points.size == 2 { return }
  at = rng.between(1, points.size - 2)
  (mouth, end) =
    (points[at], Position { x: points[at].x + 30, y: points[at].y + rng.between(-60, 60) })
  streets.built += 1
  var near = Street { ..whole, points: points[..=at] }
  var far = Street { ..whole, id: "s{streets.built}", points: points[at..] }
  streets.built += 1
  if rng.below(2) == 0 { (near.id, far.id) = (copy far.id, copy near.id) }

  cut = near.length()
  is_taken = streets.corners.has(mouth) or streets.corners.has(end)
  if is_taken or min(cut, far.length()) < 2 or whole.features.any(it => it.metres == cut) { return }
  near.features = whole.features.filter(it => it.metres < cut)
  far.features = whole.features
    .filter(it => it.metres > cut)
    .map(it => Feature { ..it, metres: it.metres - cut })

  var changed = copy streets
  changed.streets.retain(street => street.id != id)
  changed.streets.extend([near, far])
  changed.corners.extend([mouth, end])
  changed.build(edit rng, changed.corners.size - 2, changed.corners.size - 1, :lane)
  if changed.survey().flaw() is not none { return }
  streets = changed
  follow_split(edit journey, id, near, far)
}

fn follow_split(edit journey: Journey, id: Str, near: Street, far: Street) {
  journey.ways = journey.ways.flat_map(way => {
    halves: List<Street> = if way.is_forward { [near, far] } else { [far, near] }
    if way.street.id == id { halves.map(street => Way { ..way, street }) } else { [way] }
  })

  if journey.home.street != id { return }
  journey.home = if journey.home.metres < near.length() {
    Home { ..journey.home, street: near.id }
  } else {
    Home { ..journey.home, street: far.id, metres: journey.home.metres - near.length() }
  }

  if journey.last_way().street.id != journey.home.street { _ = journey.ways.pop() }
}
