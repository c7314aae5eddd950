// Random changes to a town, which its mappers keep up with.
import random
import ./survey { LaneKind }
import ./town { Journey, Sight, Street, Town, Way }

// Corrects, clears, adds, renames or removes a landmark, wherever it is.
pub fn change_landmark(edit streets: Town, edit rng: random.Rng) {
  on = rng.below(streets.streets.size)
  new = streets.new_sight(edit rng, copy streets.streets[on])
  edit sights = streets.streets[on].sights
  if sights.is_empty() { return sights.push(new) }
  at = rng.below(sights.size)
  match rng.below(7) {
    0 | 1 => sights[at].corrections += 1
    2 => sights[at].corrections = 0
    3 => sights.push(new)
    4 => sights[at].name = new.name
    5 => sights[at].nicknames = new.nicknames
    else => _ = sights.remove(at)
  }
}

// Opens, closes, narrows, widens or redraws a street, unless that would cut one off.
pub fn change_street(edit streets: Town, edit rng: random.Rng) {
  var changed = copy streets
  at = rng.below(changed.streets.size)
  match rng.below(6) {
    0 | 1 => changed.grow(edit rng)
    2 => _ = changed.streets.remove(at)
    3 | 4 => changed.streets[at].kind = LaneKind.all[rng.below(3)]
    else => changed.streets[at] = drawn_backwards(changed.streets[at])
  }

  distances = changed.distances(_ => 1)
  is_connected = changed.streets.all(street => distances.has(street.points[0]))
  if is_connected and not changed.streets.is_empty() { streets = changed }
}

// The street is the same, and its landmarks stay where they are.
fn drawn_backwards(street: Street) -> Street {
  way = Way { street, is_forward: false }
  var redrawn = Street { ..street, points: street.points.reversed() }
  redrawn.sights = street.sights.map(sight => {
    metres = way.along(sight.metres)
    turn = if way.side_of(sight.metres, sight.stands_to) == "left" { 90.0 } else { -90.0 }
    Sight { ..sight, metres, stands_to: redrawn.bearing_at(metres) + turn }
  })

  redrawn
}

// Any change that leaves her streets and their turnings as they were, so that what she has said of
// those is still true.
pub fn change_around(edit streets: Town, edit rng: random.Rng, journey: Journey) {
  if rng.below(4) > 0 { return change_landmark(edit streets, edit rng) }

  var changed = copy streets
  change_street(edit changed, edit rng)
  spares_her = journey.ways.all(way => changed.exits(way.start()) == streets.exits(way.start()))
  if spares_her { streets = changed }
}
