// How far a landmark is trusted, given how many couriers it has misled.

pub type Trust = Int where 0 <= it <= 100

// It halves for each courier.
pub table trust_after(couriers: Size) -> Trust {
  0    => 100
  1    => 50
  2    => 25
  3    => 12
  4    => 6
  5    => 3
  6    => 1
  else => 0
}

// A doubted landmark isn't used to find a door or to give directions.
pub fn is_doubted(trust: Trust) -> Bool { trust < 50 }

pub proof fn corrections_lower_trust(fewer: Size, more: Size) {
  require fewer < more
  claim trust_after(more) < trust_after(fewer) or trust_after(more) == 0
}

pub proof fn doubt_takes_two_couriers(couriers: Size) {
  claim is_doubted(trust_after(couriers)) == (couriers >= 2)
}
