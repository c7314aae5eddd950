import ./sample

// School-lane is 100 m long, and is drawn from cross to school.
fn found(from: Str, metres: Int, side: Side = :left, lane: Str = "school-lane") -> Find? {
  Find.of(sample.survey(), Report { lane, from, metres, side })
}

fn Find.text(self) -> Text { "{@stretch.from_metres}-{@stretch.to_metres} {@side}" }

test "a find's place is 5 m each way from the spot, cut off at the lane's ends" {
  expect found("cross", 30)?.text() == "25-35 left"
  expect found("cross", 1)?.text() == "0-6 left"
  expect found("cross", 99, :right)?.text() == "94-100 right"
}

test "couriers who come to a door from opposite ends report the same find" {
  metres = each(1, 5, 30, 50, 99)
  expect found("school", 100 - metres, :right) == found("cross", metres, :left)
  expect found("school", 100 - metres, :left) == found("cross", metres, :right)
}

test "a spot is strictly between the ends of a lane, and measured from one of them" {
  expect found(each("cross", "school"), each(Int.min_value(), -1, 0, 100, Int.max_value())) is none
  expect found("market", 30) is none and found("", 30) is none
  expect found("cross", 30, lane: "zz") is none and found("cross", 30, lane: "School Lane") is none
}
