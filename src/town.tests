// Random towns on a grid, and people who walk home through them. This works in compass directions,
// and calls none of the service's code, so that it can say what the truth is.
import random
import ./geometry { Point }
import ./names { Name }
import ./survey { Junction, Landmark, Lane, LaneKind, Survey }

const blocks = 4  // Junctions are 100 m apart, and there are this many each way.

const signs: List<Text> = [
  "Kiosk", "Blue Kiosk", "Mosque", "Old Mosque", "Well", "School", "Clinic",
]

const nicknames: List<Text> = ["Kwa Otieno", "Kwa Njeri", "Well"]

// Directions go anticlockwise from east, so adding 1 turns left.
const steps: List<(Int, Int)> = [(1, 0), (0, 1), (-1, 0), (0, -1)]

pub data Corner { x: Int, y: Int }

pub fn Corner.id(self) -> Text { "j{@x}-{@y}" }

fn Corner.next(self, direction: Int) -> Corner {
  Corner { x: @x + steps[direction].0, y: @y + steps[direction].1 }
}

pub data Sight { name: Text, nicknames: List<Text>, metres: Int, stands_to: Int }

pub data Street { id: Text, from: Corner, direction: Int, kind: LaneKind, sights: List<Sight> }

pub fn Street.to(self) -> Corner { @from.next(@direction) }

pub fn Street.direction_from(self, corner: Corner) -> Int {
  if corner == @from { @direction } else { (@direction + 2) % 4 }
}

pub data Town { streets: List<Street> }

pub fn Town.streets_at(self, corner: Corner) -> List<Street> {
  @streets.filter(street => street.from == corner or street.to() == corner)
}

// It grows from one or two main roads, so every street connects to one.
pub fn random_town(edit rng: random.Rng) -> Town {
  var town = Town { streets: [] }
  for y in [0, blocks - 1] {
    if y > 0 and rng.below(3) > 0 { continue }
    for x in 0..blocks - 1 { town.build(edit rng, Corner { x, y }, 0, :main_road) }
  }

  for _ in 0..rng.below(90) {
    from = Corner { x: rng.below(blocks), y: rng.below(blocks) }
    direction = rng.below(4)
    to = from.next(direction)
    here = town.streets_at(from)
    if here.is_empty() or not (0 <= to.x < blocks and 0 <= to.y < blocks) { continue }
    if here.any(street => street.from == to or street.to() == to) { continue }
    town.build(edit rng, from, direction, if rng.below(4) == 0 { :footpath } else { :lane })
  }

  town
}

fn Town.build(edit self, edit rng: random.Rng, corner: Corner, way: Int, kind: LaneKind) {
  (from, direction) = if rng.below(2) == 0 {
    (corner, way)
  } else {
    (corner.next(way), (way + 2) % 4)
  }

  var sights = List<Sight>()
  for metres in [30, 70, 70] {
    if rng.below(3) > 0 { continue }
    stands_to = (direction + 1 + 2 * rng.below(2)) % 4
    (name, others) = (signs[rng.below(signs.size)], rng.sample(nicknames, rng.below(3)))
    sights.push(Sight { name, nicknames: others, metres, stands_to })
  }

  @streets.push(Street { id: "s{@streets.size}", from, direction, kind, sights })
}

// The town as its mappers would enter it.
pub fn Town.survey(self) -> Survey {
  var survey = Survey {}
  for street in @streets {
    for corner in [street.from, street.to()] {
      survey.junctions[corner.id()] = Junction {
        at: Point { east: 100 * corner.x, north: 100 * corner.y },
      }
    }

    survey.lanes[street.id] = Lane {
      from: street.from.id(),
      to: street.to().id(),
      kind: street.kind,
      name: some(street.id),
    }

    for at, sight in street.sights {
      survey.landmarks["{street.id}-{at}"] = Landmark {
        name: sight.name,
        nicknames: sight.nicknames.map(nickname => Name(nickname)),
        lane: street.id,
        metres: sight.metres,
        side: if side_of(sight.stands_to, street.direction) == "left" { :left } else { :right },
      }
    }
  }

  survey
}

// Where one direction lies for someone who faces another.
pub fn side_of(direction: Int, facing: Int) -> Str {
  match (direction - facing + 4) % 4 {
    0 => "straight"
    1 => "left"
    3 => "right"
    else => panic("nothing is described that's behind her")
  }
}

// What she'd notice on the way. A turning has no sight.
pub data Event { sight: Sight?, side: Text }

// `metres` is measured as the street is, and `facing` is her direction as she arrives.
pub data Journey { events: List<Event>, street: Street, metres: Int, facing: Int, door_to: Int }

// Any way from a main road that doesn't come to a junction twice, however roundabout.
pub fn Town.random_journey(self, edit rng: random.Rng) -> Journey {
  main_roads = @streets.filter(street => street.kind is :main_road)
  first = main_roads[rng.below(main_roads.size)]
  var corner = if rng.below(2) == 0 { first.from } else { first.to() }
  var visited: List<Corner> = [corner], events = List<Event>(), came: (Text, Int)? = none
  loop {
    exits = @streets_at(corner).filter(street => came?.0 != street.id)
    street = exits[rng.below(exits.size)]
    is_forward = street.from == corner
    facing = street.direction_from(corner)
    if came is some((_, was_facing)) and exits.size > 1 {
      events.push(Event { sight: none, side: side_of(facing, was_facing) })
    }

    corner = corner.next(facing)
    is_last = visited.has(corner) or @streets_at(corner).size == 1 or rng.below(6) == 0
    gone = if is_last { 15 + 35 * rng.below(3) } else { 100 }
    for sight in if is_forward { copy street.sights } else { street.sights.reversed() } {
      if (if is_forward { sight.metres } else { 100 - sight.metres }) > gone { continue }
      events.push(Event { sight, side: side_of(sight.stands_to, facing) })
    }

    if is_last {
      door_to = (facing + 1 + 2 * rng.below(2)) % 4
      return Journey {
        events,
        street,
        metres: if is_forward { gone } else { 100 - gone },
        facing,
        door_to,
      }
    }

    visited.push(corner)
    came = (street.id, facing)
  }
}
