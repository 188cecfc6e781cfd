import random

fn offers_of(pairs: [(Cost, Gain)]) -> List<Offer> {
  List.filled_by(pairs.size, index => Offer { index, cost: pairs[index].0, gain: pairs[index].1 })
}

// What it costs to make calls in this order until the need is met.
fn cost_of(order: [Offer], need: Int) -> Int {
  var cost = 0, gain = 0
  for offer in order {
    if gain >= need { break }
    (cost, gain) = (cost + offer.cost, gain + offer.gain)
  }

  cost
}

// The textbook table: the least cost of gaining at least each amount.
fn least_cost(offers: [Offer], need: Int) -> Int? {
  var least: List<Int?> = List.filled_by(need + 1, gain => if gain == 0 { some(0) } else { none })
  for offer in offers {
    for gain in reverse 1..need + 1 {
      rest = least[max(gain - offer.gain, 0)] else continue
      least[gain] = min(rest + offer.cost, least[gain] else Int.max_value())
    }
  }

  least[need]
}

fn check_plan(offers: [Offer], need: Int, effort: Int) {
  order = call_order(offers, need)
  expect order.sorted_by(offer => offer.index) == offers
  least = least_cost(offers, need) else return
  expect cost_of(order, need) == least
  expect price(offers, need) == least

  dearest = offers.map(offer => offer.cost).max() else 0
  expect cost_of(call_order(offers, need, effort), need) <= least + dearest
}

type Price = Int where 0 <= it <= 12
type Width = Int where 1 <= it <= 20

test "the plan is the cheapest, or within one call of it if the search is cut short" (
  pairs: List<(Price, Width)>,
  need: u8,
  effort: Price,
) {
  check_plan(offers_of(pairs.map(((cost, gain)) => (Cost(cost), Gain(gain)))), need, effort)
}

test "so it is for a farm where wider ranges cost more, which is the hard case" {
  var rng = random.new(each(0..20))
  offers = List.filled_by(80, index => {
    gain = 1 + rng.below(100)
    Offer { index, cost: gain + 10 + rng.below(3), gain }
  })

  check_plan(offers, rng.below(3000), 50)
}

test "a cheap call that's enough beats a dear one that's better value" {
  expect call_order(offers_of([(100, 1000), (3, 10)]), 10)[0].index == 1
}
