// Chooses the cheapest calls that remove enough uncertainty, which is a covering knapsack problem,
// or the calls that remove the most for a budget.
import ./fleet { Cost }

pub type Gain = Int where it > 0

// Calling the turbine at `index` costs `cost`, and removes `gain` of the uncertainty.
pub data Offer { index: Size, cost: Cost, gain: Gain }

// The problem is NP-hard, so the search settles for the best plan that it has found after this many
// steps, which take some tens of milliseconds. Each step looks at one plan.
const usual_effort = 1 << 20

// Returns all the offers, starting with the cheapest set whose gains reach `need`. The rest follow
// as reserves, best value first. If the search runs out of effort, its set costs at most one call
// more than the cheapest.
pub fn call_order(take offers: List<Offer>, need: i128, effort: Int = usual_effort) -> List<Offer> {
  offers.sort_with(is_better_value)
  chosen_first(offers, choose_cheapest(offers, need, effort))
}

// Returns the offers that the budget could buy, starting with the set that gains the most for it,
// and of those the cheapest. The rest follow as reserves, best value first. If the search runs out
// of effort, its set gains at most one call less than the best, and a reserve may still fit.
pub fn buying_order(
  take offers: List<Offer>,
  budget: Int,
  effort: Int = usual_effort,
) -> List<Offer> {
  offers.retain(offer => offer.cost <= budget)
  offers.sort_with(is_better_value)
  richest = choose_richest(offers, budget, effort)
  (cost, gain) = totals(offers, richest)
  cheapest = choose_cheapest(offers, gain, effort)
  chosen_first(offers, if totals(offers, cheapest).0 <= cost { cheapest } else { richest })
}

fn is_better_value(a: Offer, b: Offer) -> Bool { i128(a.cost) * b.gain < i128(b.cost) * a.gain }

fn totals(offers: [Offer], is_chosen: [Bool]) -> (i128, i128) {
  var cost: i128 = 0, gain: i128 = 0
  for at, offer in offers {
    if is_chosen[at] { (cost, gain) = (cost + offer.cost, gain + offer.gain) }
  }

  (cost, gain)
}

fn chosen_first(offers: [Offer], is_chosen: [Bool]) -> List<Offer> {
  var order = List<Offer>()
  for wanted in [true, false] {
    for at, offer in offers {
      if is_chosen[at] == wanted { order.push(offer) }
    }
  }

  order
}

// What it costs to make the calls in `call_order` until the need is met.
pub fn price(take offers: List<Offer>, need: i128) -> Int {
  var cost = 0, shortfall = need
  for offer in call_order(offers, need) {
    if shortfall <= 0 { break }
    (cost, shortfall) = (cost + offer.cost, shortfall - offer.gain)
  }

  cost
}

// Marks the cheapest set whose gains reach `need`. `offers` has the best value first.
fn choose_cheapest(offers: [Offer], need: i128, effort: Int) -> List<Bool> {
  lightest_cover(offers.map(offer => Item { weight: offer.cost, cover: offer.gain }), need, effort)
}

// Marks the set that gains the most for the budget, by choosing what to leave out. The savings have
// to cover all that's over the budget, and give up the least gain. `offers` has the best value
// first.
fn choose_richest(offers: [Offer], budget: Int, effort: Int) -> List<Bool> {
  savings = offers.reversed()
    .filter(offer => offer.cost > 0)
    .map(offer => Item { weight: offer.gain, cover: offer.cost })
  is_left_out = lightest_cover(savings, offers.sum(offer => i128(offer.cost)) - budget, effort)
  List.filled_by(offers.size, at => offers[at].cost == 0 or not is_left_out[offers.size - 1 - at])
}

// The search knows nothing of calls. Its items each `cover` part of a need, and add some `weight`.
data Item { weight: Int, cover: Int } where weight >= 0 and cover > 0

// A set of items, told by how it differs from the greedy one. `shortfall` is the need that's left,
// which is negative if it has cover to spare.
data Plan { weight: i128, shortfall: i128, last_flip: Size? = none }

// A link in a chain of items that were added to the greedy set or dropped from it.
data Flip { item: Size, previous: Size? }

// Marks the lightest set of items whose cover reaches `need`. `items` has the least weight for its
// cover first. This starts from the greedy set and works outward from its edge, trying each item in
// and out, until no plan can beat the best (Pisinger's expanding core).
fn lightest_cover(items: [Item], need: i128, effort: Int) -> List<Bool> {
  var best = Plan { weight: 0, shortfall: need }, edge = 0
  while best.shortfall > 0 and edge < items.size {
    best = Plan {
      weight: best.weight + items[edge].weight,
      shortfall: best.shortfall - items[edge].cover,
    }

    edge += 1
  }

  var plans: List<Plan> = if best.shortfall <= 0 { [best] } else { [] }
  var flips = List<Flip>(), first = edge, end = edge, steps = 0  // first..end have been tried.
  while not plans.is_empty() and steps < effort and end - first < items.size {
    steps += plans.size
    drops = first > 0 and (end == items.size or edge - first <= end - edge)
    if drops { first -= 1 } else { end += 1 }
    at = if drops { first } else { end - 1 }
    sign = if drops { -1 } else { 1 }
    flipped = plans.map(plan => {
      flips.push(Flip { item: at, previous: plan.last_flip })
      Plan {
        weight: plan.weight + sign * items[at].weight,
        shortfall: plan.shortfall - sign * items[at].cover,
        last_flip: flips.size - 1,
      }
    })

    plans = merge(plans, flipped)
    if plans.first_where(plan => plan.shortfall <= 0) is some(plan) and plan.weight < best.weight {
      best = plan
    }

    plans.retain(plan => may_beat(plan, best.weight, items.get(first - 1), items.get(end)))
  }

  var is_chosen = List.filled_by(items.size, at => at < edge), next = best.last_flip
  while next is some(link) {
    is_chosen[flips[link].item] = flips[link].item >= edge
    next = flips[link].previous
  }

  is_chosen
}

// Merges two lists that are in order of weight. It leaves out a plan if another does as much for no
// more, so each plan that's left weighs more than the one before, and does more.
fn merge(left: [Plan], right: [Plan]) -> List<Plan> {
  var merged = List<Plan>(), i = 0, j = 0
  while i < left.size or j < right.size {
    is_left = j == right.size
      or (i < left.size
        and (left[i].weight, left[i].shortfall) <= (right[j].weight, right[j].shortfall))
    plan = if is_left { left[i] } else { right[j] }
    if is_left { i += 1 } else { j += 1 }
    if merged.last() is some(last) and last.shortfall <= plan.shortfall { continue }
    merged.push(plan)
  }

  merged
}

// Whether the plan would weigh less than `least_weight` if it could buy its shortfall, or sell what
// it has to spare, at the rate of the next item to try. No later item has a better rate.
fn may_beat(plan: Plan, least_weight: i128, next_drop: Item?, next_add: Item?) -> Bool {
  rate = (if plan.shortfall > 0 { next_add } else { next_drop }) else return false
  plan.shortfall * rate.weight <= (least_weight - 1 - plan.weight) * rate.cover
}
