fn heading(east: Offset, north: Offset) -> Heading { Heading { east, north } }

expect Point { east: -3, north: 0 }.metres_to(Point { east: 0, north: 4 }) == 5

test "a turn depends on the way that you arrive" {
  expect Turn.between(heading(1, 0), heading(0, 1)) == :left
  expect Turn.between(heading(-1, 0), heading(0, 1)) == :right
  expect Turn.between(heading(0, 1), heading(1, 9)) == :straight
  expect Turn.between(heading(0, 1), heading(-1, -9)) == :left
}

test "a gentle fork may be called a turn or straight on" {
  fitting = [heading(-1, 9), heading(-1, 2), heading(-2, 1), heading(1, -9)].map(after => {
    Turn.all.filter(turn => turn.describes(heading(0, 1), after))
  })

  expect fitting == [[:straight], [:left, :straight], [:left], [:right]]
}

test "exits are counted from the left" {
  exits = [
    heading(-1, -5),
    heading(-1, 0),
    heading(-1, 5),
    heading(0, 1),
    heading(1, 1),
    heading(1, -5),
  ]
  (first, second) = (each(0..6), each(0..6))
  expect heading(0, 1).sees_left_of(exits[first], exits[second]) == (first < second)
}

test "a heading has a compass point" {
  points = [heading(1, 9), heading(5, 5), heading(9, -1), heading(-4, -5), heading(0, -1)]
  expect points.map(point => point.compass())
    == ["north", "north-east", "east", "south-west", "south"]
}
