import random
import ./fleet { Cost }

fn offers_of(pairs: [(Cost, Gain)]) -> List<Offer> {
  List.filled_by(pairs.size, index => Offer { index, cost: pairs[index].0, gain: pairs[index].1 })
}

// What it costs to make calls in this order until the need is met.
fn cost_of(order: [Offer], need: Int) -> Int {
  var cost = 0, gain = 0
  for offer in order {
    if gain >= need { break }
    (cost, gain) = (cost + offer.cost, gain + offer.gain)
  }

  cost
}

// The textbook table: the least cost of gaining at least each amount.
fn least_cost(offers: [Offer], need: Int) -> Int? {
  var least: List<Int?> = List.filled_by(need + 1, gain => if gain == 0 { some(0) } else { none })
  for offer in offers {
    for gain in reverse 1..need + 1 {
      rest = least[max(gain - offer.gain, 0)] else continue
      least[gain] = min(rest + offer.cost, least[gain] else Int.max_value())
    }
  }

  least[need]
}

fn check_plan(offers: [Offer], need: Int, effort: Int) {
  order = call_order(offers, need)
  expect order.sorted_by(offer => offer.index) == offers
  least = least_cost(offers, need) else return
  expect cost_of(order, need) == least
  expect price(offers, need) == least

  dearest = offers.map(offer => offer.cost).max() else 0
  expect cost_of(call_order(offers, need, effort), need) <= least + dearest
}

// The offers that are called in this order, passing over those that no longer fit the budget.
fn bought(order: [Offer], budget: Int) -> List<Offer> {
  var calls = List<Offer>(), left = budget
  for offer in order {
    if offer.cost > left { continue }
    left -= offer.cost
    calls.push(offer)
  }

  calls
}

// The other textbook table: the most that can be gained for each budget, up to this one.
fn most_gains(offers: [Offer], budget: Int) -> List<Int> {
  var most = List.filled(budget + 1, 0)
  for offer in offers {
    for cost in reverse offer.cost..budget + 1 {
      most[cost] = max(most[cost], most[cost - offer.cost] + offer.gain)
    }
  }

  most
}

fn check_purchase(offers: [Offer], budget: Int, effort: Int) {
  most = most_gains(offers, budget)
  calls = bought(buying_order(offers, budget), budget)
  expect calls.sum(call => call.gain) == most[budget]
  expect calls.sum(call => call.cost) == most.find(most[budget])
  for at in 1..calls.size {
    (earlier, later) = (calls[at - 1], calls[at])
    expect (earlier.cost * later.gain, earlier.index) < (later.cost * earlier.gain, later.index)
  }

  hasty = buying_order(offers, budget, effort)
  expect hasty.sorted_by(offer => offer.index) == offers.filter(offer => offer.cost <= budget)
  widest = hasty.map(offer => offer.gain).max() else 0
  expect bought(hasty, budget).sum(call => call.gain) >= most[budget] - widest
}

type Price = Int where 0 <= it <= 12
type Width = Int where 1 <= it <= 20

test "the plan is the cheapest, or within one call of it if the search is cut short" (
  pairs: List<(Price, Width)>,
  need: u8,
  effort: Price,
) {
  check_plan(offers_of(pairs.map(((cost, gain)) => (Cost(cost), Gain(gain)))), need, effort)
}

test "a budget buys the most for the least, or within one call of it if the search is cut short" (
  pairs: List<(Price, Width)>,
  budget: u8,
  effort: Price,
) {
  offers = offers_of(pairs.map(((cost, gain)) => (Cost(cost), Gain(gain))))
  for most in [Int(budget), Int(budget) / 8] { check_purchase(offers, most, effort) }
}

test "so it is for a farm where wider ranges cost more, which is the hard case" {
  var rng = random.new(each(0..20))
  offers = List.filled_by(80, index => {
    gain = 1 + rng.below(100)
    Offer { index, cost: gain + 10 + rng.below(3), gain }
  })

  check_plan(offers, rng.below(3000), 50)
  check_purchase(offers, rng.below(3000), 50)
}

test "a cheap call that's enough beats a dear one that's better value" {
  expect call_order(offers_of([(100, 1000), (3, 10)]), 10)[0].index == 1
}

test "the dearest calls and the widest ranges don't overflow" {
  offers = offers_of(
    List.filled_by(50, at => (Cost(1_000_000_000 - at), Gain(2_000_000_000_000_000 - at)))
  )
  (budget, count) = each((1_000_000_000_000_000, 50), (9_999_999_999, 10))
  expect bought(buying_order(offers, budget), budget).size == count
}
