// Sums.
import ./amounts { Value }
import ./estimates { Estimate, Fraction }
import ./knapsack { Offer }
import ./planning { Budget, Candidate, Round, may_follow }
import ./terms { Term, all_admit }
import ./truth { covers, is_exact_enough, is_no_better }

pub fn estimate(terms: [Term]) -> Estimate {
  claim every values: List<Value?> {
    if all_admit(terms, values) { covers(result, :sum, values) }
  }

  claim if (every term in terms { term.is_settled() }) { is_exact_enough(result, 0) }

  Estimate {
    low: Fraction { total: terms.sum(term => i128(least(term))) },
    high: Fraction { total: terms.sum(term => i128(most(term))) },
  }
}

// A turbine that fails the filter adds 0.
fn least(term: Term) -> Int {
  match term {
    :excluded => 0
    :maybe(range) => min(range.low, 0)
    :sure(range) => range.low
  }
}

fn most(term: Term) -> Int {
  match term {
    :excluded => 0
    :maybe(range) => max(range.high, 0)
    :sure(range) => range.high
  }
}

// How much of the sum's width is due to this term. An answered call removes all of it.
fn width_of(term: Term) -> Int { most(term) - least(term) }

pub fn least_width(candidates: [Candidate]) -> i128 {
  claim every later: List<Term> {
    if may_follow(later, candidates) { is_no_better(estimate(later), Fraction { total: result }) }
  }

  candidates.sum(
    candidate => i128(if candidate.is_blocked() { width_of(candidate.term) } else { 0 })
  )
}

fn whole_width(candidates: [Candidate]) -> i128 {
  candidates.sum(candidate => i128(width_of(candidate.term)))
}

fn offers_of(candidates: [Candidate]) -> List<Offer> {
  var offers = List<Offer>()
  for index, candidate in candidates {
    gain = width_of(candidate.term)
    if gain > 0 and not candidate.is_blocked() {
      offers.push(Offer { index, cost: candidate.cost, gain })
    }
  }

  offers
}

// What the cheapest calls cost that leave at most this width, which has to be within reach.
pub fn price(candidates: [Candidate], width: i128) -> Int {
  knapsack.price(offers_of(candidates), whole_width(candidates) - width)
}

// What a call removes is known in advance, so the only surprise is a call that isn't answered.
pub fn narrow(round: Round, call: fn(Size) -> Term?) {
  var width = whole_width(round.candidates)
  var blocked_width = least_width(round.candidates), misses = 0
  for offer in knapsack.call_order(offers_of(round.candidates), width - round.tolerance) {
    if call(offer.index) is none {
      blocked_width += offer.gain
      misses += 1
    } else {
      width -= offer.gain
    }

    if width <= round.tolerance
        or blocked_width > round.tolerance
        or round.pace.drops_plan(misses) {
      return
    }
  }
}

pub fn may_narrow(candidates: [Candidate]) -> Bool {
  claim every later: List<Term> {
    if not result and may_follow(later, candidates) {
      estimate(later) == estimate(candidates.map(each => each.term))
    }
  }

  candidates.any(each => not each.is_blocked() and width_of(each.term) > 0)
}

// A call that isn't answered costs as much as one that is, so the rest of the set is still the best
// that the rest of the budget can buy, and there's no need to plan again.
pub fn spend(candidates: [Candidate], left: Budget, call: fn(Size) -> Term?) {
  for offer in knapsack.buying_order(offers_of(candidates), left) { _ = call(offer.index) }
}
