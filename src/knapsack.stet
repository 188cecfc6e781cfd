// Chooses the cheapest calls that remove enough uncertainty, which is a covering knapsack problem,
// or the calls that remove the most for a budget.

pub type Gain = Int where it > 0

// A call's cost, or its gain if `choose_within` has swapped the two.
type Loss = Int where it >= 0

// Calling the turbine at `index` costs `cost`, and removes `gain` of the uncertainty.
pub data Offer { index: Size, cost: Loss, gain: Gain }

// The problem is NP-hard, so the search settles for the best plan that it has found after this many
// steps, which take some tens of milliseconds. Each step looks at one plan.
const usual_effort = 1 << 20

// Returns all the offers, starting with the cheapest set whose gains reach `need`. The rest follow
// as reserves, best value first. If the search runs out of effort, its set costs at most one call
// more than the cheapest.
pub fn call_order(take offers: List<Offer>, need: i128, effort: Int = usual_effort) -> List<Offer> {
  offers.sort_with(is_better_value)
  chosen_first(offers, choose(offers, need, effort))
}

// Returns the offers that the budget could buy, starting with the set that gains the most for it,
// and of those the cheapest. The rest follow as reserves, best value first. If the search runs out
// of effort, its set gains at most one call less than the best, and a reserve may still fit.
pub fn buying_order(
  take offers: List<Offer>,
  budget: Int,
  effort: Int = usual_effort,
) -> List<Offer> {
  offers.retain(offer => offer.cost <= budget)
  offers.sort_with(is_better_value)
  richest = choose_within(offers, budget, effort)
  (cost, gain) = totals(offers, richest)
  cheapest = choose(offers, gain, effort)
  chosen_first(offers, if totals(offers, cheapest).0 <= cost { cheapest } else { richest })
}

fn is_better_value(a: Offer, b: Offer) -> Bool { i128(a.cost) * b.gain < i128(b.cost) * a.gain }

fn totals(offers: [Offer], is_chosen: [Bool]) -> (i128, i128) {
  var cost: i128 = 0, gain: i128 = 0
  for at, offer in offers {
    if is_chosen[at] { (cost, gain) = (cost + offer.cost, gain + offer.gain) }
  }

  (cost, gain)
}

fn chosen_first(offers: [Offer], is_chosen: [Bool]) -> List<Offer> {
  var order = List<Offer>()
  for wanted in [true, false] {
    for at, offer in offers {
      if is_chosen[at] == wanted { order.push(offer) }
    }
  }

  order
}

// What it costs to make the calls in `call_order` until the need is met.
pub fn price(take offers: List<Offer>, need: i128) -> Int {
  var cost = 0, shortfall = need
  for offer in call_order(offers, need) {
    if shortfall <= 0 { break }
    (cost, shortfall) = (cost + offer.cost, shortfall - offer.gain)
  }

  cost
}

// `offers` has the best value first. Choosing what to leave out is a covering problem too, with
// cost and gain swapped: it has to save all that's over the budget, and give up the least.
fn choose_within(offers: [Offer], budget: Int, effort: Int) -> List<Bool> {
  savings = offers.reversed()
    .filter(offer => offer.cost > 0)
    .map(offer => Offer { ..offer, cost: offer.gain, gain: offer.cost })
  is_left_out = choose(savings, offers.sum(offer => i128(offer.cost)) - budget, effort)
  List.filled_by(offers.size, at => offers[at].cost == 0 or not is_left_out[offers.size - 1 - at])
}

// A set of offers, told by how it differs from the greedy one. `shortfall` is the need that's left,
// which is negative if it has gain to spare.
data Plan { cost: i128, shortfall: i128, last_flip: Size? = none }

// A link in a chain of offers that were added to the greedy set or dropped from it.
data Flip { offer: Size, previous: Size? }

// `offers` has the best value first. This starts from the greedy set and works outward from its
// edge, trying each offer in and out, until no plan can beat the best (Pisinger's expanding core).
fn choose(offers: [Offer], need: i128, effort: Int) -> List<Bool> {
  var best = Plan { cost: 0, shortfall: need }, edge = 0
  while best.shortfall > 0 and edge < offers.size {
    best = Plan {
      cost: best.cost + offers[edge].cost,
      shortfall: best.shortfall - offers[edge].gain,
    }

    edge += 1
  }

  var plans: List<Plan> = if best.shortfall <= 0 { [best] } else { [] }
  var flips = List<Flip>(), first = edge, end = edge, steps = 0  // first..end have been tried.
  while not plans.is_empty() and steps < effort and end - first < offers.size {
    steps += plans.size
    drops = first > 0 and (end == offers.size or edge - first <= end - edge)
    if drops { first -= 1 } else { end += 1 }
    at = if drops { first } else { end - 1 }
    sign = if drops { -1 } else { 1 }
    flipped = plans.map(plan => {
      flips.push(Flip { offer: at, previous: plan.last_flip })
      Plan {
        cost: plan.cost + sign * offers[at].cost,
        shortfall: plan.shortfall - sign * offers[at].gain,
        last_flip: flips.size - 1,
      }
    })

    plans = merge(plans, flipped)
    if plans.first_where(plan => plan.shortfall <= 0) is some(plan) and plan.cost < best.cost {
      best = plan
    }

    plans.retain(plan => may_beat(plan, best.cost, offers.get(first - 1), offers.get(end)))
  }

  var is_chosen = List.filled_by(offers.size, at => at < edge), next = best.last_flip
  while next is some(link) {
    is_chosen[flips[link].offer] = flips[link].offer >= edge
    next = flips[link].previous
  }

  is_chosen
}

// Merges two lists that are in order of cost. It leaves out a plan if another does as much for no
// more, so each plan that's left costs more than the one before, and does more.
fn merge(left: [Plan], right: [Plan]) -> List<Plan> {
  var merged = List<Plan>(), i = 0, j = 0
  while i < left.size or j < right.size {
    is_left = j == right.size
      or (i < left.size
        and (left[i].cost, left[i].shortfall) <= (right[j].cost, right[j].shortfall))
    plan = if is_left { left[i] } else { right[j] }
    if is_left { i += 1 } else { j += 1 }
    if merged.last() is some(last) and last.shortfall <= plan.shortfall { continue }
    merged.push(plan)
  }

  merged
}

// Whether the plan would cost less than `best_cost` if it could buy its shortfall, or sell what it
// has to spare, at the rate of the next offer to try. No later offer has a better rate.
fn may_beat(plan: Plan, best_cost: i128, next_drop: Offer?, next_add: Offer?) -> Bool {
  rate = (if plan.shortfall > 0 { next_add } else { next_drop }) else return false
  plan.shortfall * rate.cost <= (best_cost - 1 - plan.cost) * rate.gain
}
