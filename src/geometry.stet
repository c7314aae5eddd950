// Positions, headings, and what left and right mean.
import json { Json }

// Metres from a spot that an area's mappers choose.
pub type Coordinate = Int where -100_000 <= it <= 100_000
pub data Point is Json { east: Coordinate, north: Coordinate }

type Offset = Int where -200_000 <= it <= 200_000

// The way that someone faces. Its length doesn't matter.
pub data Heading { east: Offset, north: Offset }

pub fn Point.towards(self, other: Point) -> Heading {
  Heading { east: other.east - @east, north: other.north - @north }
}

// The square of the distance, which needs no rounding.
pub fn Point.squared_metres_to(self, other: Point) -> Int {
  heading = @towards(other)
  heading.ahead(heading)
}

// Rounded down to a whole metre.
pub fn Point.metres_to(self, other: Point) -> Int { @squared_metres_to(other).isqrt() }

// The length of a line through these points. Each straight part is rounded down.
pub fn length_of(points: [Point]) -> Int {
  var metres = 0
  for at in 1..points.size { metres += points[at - 1].metres_to(points[at]) }

  metres
}

pub fn Heading.reversed(self) -> Heading { Heading { east: -@east, north: -@north } }

// How far `other` goes ahead of this heading, and how far to its left, both on the same scale.
fn Heading.ahead(self, other: Heading) -> Int { @east * other.east + @north * other.north }
fn Heading.leftward(self, other: Heading) -> Int { @east * other.north - @north * other.east }

pub fn Heading.is_same_way(self, other: Heading) -> Bool {
  @leftward(other) == 0 and @ahead(other) > 0
}

// Whether someone who arrives with this heading, and counts the exits from their left, comes to
// `first` before `second`. Neither may lead straight back.
pub fn Heading.sees_left_of(self, first: Heading, second: Heading) -> Bool {
  (first_side, second_side) = (@leftward(first).sign(), @leftward(second).sign())
  if first_side != second_side { first_side > second_side } else { second.leftward(first) > 0 }
}

// The nearest of the eight points of the compass.
pub fn Heading.compass(self) -> Text {
  (across, up) = (@east.abs(), @north.abs())
  east_west = if @east > 0 { "east" } else { "west" }
  north_south = if @north > 0 { "north" } else { "south" }

  // 5/12 is close to the tangent of 22.5 degrees.
  if 12 * across < 5 * up { return north_south }
  if 12 * up < 5 * across { return east_west }
  "{north_south}-{east_west}"
}

pub type Side = left | right
pub Side is Json

// Converts a side between a direction of reference and someone who travels with it or against it.
pub fn Side.facing(self, is_same_way: Bool) -> Side {
  claim (result == self) == is_same_way

  if is_same_way { self } else if self is :left { :right } else { :left }
}

pub type Turn = left | straight | right
pub Turn is Json

// The same turn, for someone who makes the journey the same way or backwards.
pub fn Turn.facing(self, is_same_way: Bool) -> Turn {
  match self {
    :left => if is_same_way { :left } else { :right }
    :straight => :straight
    :right => if is_same_way { :right } else { :left }
  }
}

// What directions call a change of heading. Up to about 27 degrees is straight on.
pub fn Turn.between(before: Heading, after: Heading) -> Turn {
  leftward = before.leftward(after)
  if 2 * leftward.abs() <= before.ahead(after) { return :straight }
  if leftward > 0 { :left } else { :right }
}

// Whether someone who goes through these three points makes this turn at the middle one. `area` is
// positive if they go anticlockwise, which is to the left.
pub spec fn Turn.is_made(self, from: Point, via: Point, to: Point) -> Bool {
  (east_in, north_in) = (via.east - from.east, via.north - from.north)
  (east_out, north_out) = (to.east - via.east, to.north - via.north)
  area = east_in * north_out - north_in * east_out
  onward = east_in * east_out + north_in * north_out
  match self {
    :left => area > 0 and 2 * area > onward
    :straight => -onward <= 2 * area <= onward
    :right => area <= 0 and -2 * area > onward
  }
}

// Whether a customer might call a change of heading this. People disagree about a gentle fork, so
// from about 11 to 45 degrees it's both a turn and straight on.
pub fn Turn.describes(self, before: Heading, after: Heading) -> Bool {
  (leftward, ahead) = (before.leftward(after), before.ahead(after))
  match self {
    :left => leftward > 0 and 5 * leftward > ahead
    :straight => leftward.abs() <= ahead
    :right => leftward < 0 and -5 * leftward > ahead
  }
}

// A turn that's described on the way out fits just the corners that its mirror image fits on the
// way home.
pub proof fn turns_mirror(turn: Turn, before: Heading, after: Heading) {
  claim turn.describes(after.reversed(), before.reversed())
    == turn.facing(false).describes(before, after)
}

// Someone who is heading north has the west on their left, and someone heading south has it on
// their right.
pub proof fn west_is_left_of_north(north: Heading, west: Heading) {
  require north.east == 0, north.north > 0, west.east < 0, west.north == 0
  claim Turn.between(north, west) == :left and Turn.between(north.reversed(), west) == :right
}

// A customer would agree with what directions call a turn, and no corner is both left and right.
pub proof fn turns_agree(before: Heading, after: Heading) {
  claim if before.leftward(after) != 0 { Turn.between(before, after).describes(before, after) }
  claim not (Turn.left.describes(before, after) and Turn.right.describes(before, after))
}
