// The patience of some rounds, from the first to far more than any question takes.
fn patience_of(fleet_size: Size, has_price: Bool) -> List<Int> {
  [0, 31, 32, 33, 41, 100_000].map(done => Pacing {}.pace(done, fleet_size, has_price).patience)
}

test "a priced question to a fleet of up to 1,000 always drops its plan at the first surprise" {
  expect patience_of(1000, has_price: true) == [1, 1, 1, 1, 1, 1]
}

test "any other question doubles its patience in each round after the first 32" {
  (fleet_size, has_price) = each((1000, false), (1001, false), (1001, true))
  expect patience_of(fleet_size, has_price) == [1, 1, 2, 4, 1024, Int.max_value()]
}

test "only a fleet of up to 1,000 is looked at after each call" {
  (fleet_size, is_checked) = each((1000, true), (1001, false))
  expect Pacing {}.pace(each(0, 99), fleet_size, each(false, true)).checks_exact_floor == is_checked
}
