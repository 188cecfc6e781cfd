// Decides, before each round, whether to stop calling and why.
import ./aggregates { has_obstacle }
import ./bounds
import ./estimates { Estimate, Fraction }
import ./planning { Budget, Candidate, Goal, Tolerance, may_buy, may_follow, within_means }
import ./query { Aggregate }
import ./terms { Term }
import ./truth { is_exact_enough, is_no_better }

pub type Verdict =
  | met
  | out_of_reach(least_width: Fraction)  // No further calls could meet a tolerance below this.
  | over_budget(Shortage)                // More money might have met it.
  | spent(left: Budget)                  // There was only a budget, and it can buy nothing more.

// `price` is that of the cheapest calls that are enough, if it can be known in advance.
pub data Shortage { left: Budget, price: Int? }

// Returns none if another round could help. The goal has what's left of the budget.
pub fn reason_to_stop(
  aggregate: Aggregate,
  estimate: Estimate?,
  candidates: [Candidate],
  goal: Goal,
) -> Verdict? {
  proved require estimate == bounds.of_terms(aggregate, candidates.map(each => each.term))
  claim if is_exact_enough(estimate, goal.tolerance()) { result is not none }
  claim (result is some(:met))
    == (goal is :within(tolerance, _) and is_exact_enough(estimate, tolerance))
  claim if goal is :narrowest(left) { result is none or result == :spent(left) }
  claim match result {
    some(:out_of_reach(_)) => has_obstacle(aggregate, candidates, estimate)
    some(:over_budget(Shortage { left, price })) =>
      goal.budget() == left and left < (price else left + 1)
    some(:spent(_)) => goal is :narrowest(_)
    some(:met) | none => true
  }

  claim every later: List<Term> {
    if bounds.of_terms(aggregate, later) returns found {
      if result is some(verdict) and verdict.may_lead_to(later, candidates) {
        verdict.stands(estimate, found, goal.tolerance())
      }
    }
  }

  match goal {
    :within(tolerance, left) => {
      if suffices(estimate, tolerance) { return :met }

      // This comes before the budget, since more money wouldn't help.
      least_width = aggregates.least_width(aggregate, candidates, tolerance)
      if is_hopeless(candidates, least_width, tolerance) { return :out_of_reach(least_width) }
      :over_budget(try shortage(aggregate, candidates, tolerance, try left))
    }
    :narrowest(left) => {
      may_help = not suffices(estimate, 0)
        and aggregates.may_narrow(aggregate, within_means(candidates, left))
      if may_help { none } else { :spent(left) }
    }
  }
}

// Knowing that there's no answer is exact. Not knowing whether there is one never suffices.
fn suffices(found: Estimate?, tolerance: Tolerance) -> Bool {
  claim result == is_exact_enough(found, tolerance)

  estimate = found else return true
  not estimate.may_be_empty and estimate.width().is_at_most(tolerance)
}

// Whether no more calls could meet a tolerance that isn't met now, given a floor under the width.
fn is_hopeless(candidates: [Candidate], floor: Fraction, tolerance: Tolerance) -> Bool {
  claim every later: List<Term> {
    every found: Estimate? {
      if result and may_follow(later, candidates) and is_no_better(found, floor) {
        later == candidates.map(each => each.term) or not is_exact_enough(found, tolerance)
      }
    }
  }

  not floor.is_at_most(tolerance) or not candidates.any(each => each.is_open())
}

// Returns none if what's left may be enough. The blocked turbines mustn't rule out the tolerance.
fn shortage(
  aggregate: Aggregate,
  candidates: [Candidate],
  tolerance: Tolerance,
  left: Budget,
) -> Shortage? {
  proved require not is_exact_enough(
    bounds.of_terms(aggregate, candidates.map(each => each.term)),
    tolerance,
  )
  claim if result is some(short) { short.left == left and left < (short.price else left + 1) }
  claim every later: List<Term> {
    if bounds.of_terms(aggregate, later) returns found {
      if result is some(Shortage { price: none, .. }) and may_buy(later, candidates, left) {
        not is_exact_enough(found, tolerance)
      }
    }
  }

  price = aggregates.price(aggregate, candidates, tolerance)
  is_short = match price {
    some(needed) => needed > left
    none => {
      affordable = within_means(candidates, left)
      is_hopeless(affordable, aggregates.quick_floor(aggregate, affordable), tolerance)
    }
  }

  if is_short { Shortage { left, price } } else { none }
}

// Whether the verdict on `estimate` is still right if further calls would have led to `found`.
pub spec fn Verdict.stands(self, estimate: Estimate?, found: Estimate?, tolerance: Int) -> Bool {
  match self {
    :out_of_reach(least_width) =>
      not is_exact_enough(found, tolerance) and is_no_better(found, least_width)
    :over_budget(Shortage { price: none, .. }) => not is_exact_enough(found, tolerance)
    :spent(_) => is_exact_enough(estimate, 0) or found == estimate

    // That a price is the cheapest is only tested.
    :over_budget(Shortage { price: some(_), .. }) | :met => true
  }
}

// A verdict about the budget speaks only of the calls that what's left could pay for.
pub spec fn Verdict.leaves_enough_for(self, cost: Int) -> Bool {
  if self is :over_budget(Shortage { left, .. }) | :spent(left) { cost <= left }
}

// Whether the calls that the verdict speaks of could lead to these terms.
pub spec fn Verdict.may_lead_to(self, later: [Term], candidates: [Candidate]) -> Bool {
  match self {
    :over_budget(Shortage { left, .. }) | :spent(left) => may_buy(later, candidates, left)
    :met | :out_of_reach(_) => may_follow(later, candidates)
  }
}
