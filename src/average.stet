// Averages. This file has their range. In average/, floors.stet says how narrow that could get, and
// planner.stet chooses the calls.
part average/floors, average/outlook, average/planner
part average/proofs/range, average/proofs/quick_floor, average/proofs/outlook

import ./amounts { Value, max_value }
import ./average/progress { Progress }
import ./estimates { Estimate, Fraction }
import ./knapsack { Offer }
import ./pacing { Pace }
import ./planning { Budget, Candidate, Round, Tolerance, may_follow }
import ./terms { Term, all_admit }
import ./truth { count_of, covers, is_exact_enough, is_inside, is_no_better, sum_of }

// Returns none if no turbine can pass the filter.
pub fn estimate(terms: [Term]) -> Estimate? {
  claim every values: List<Value?> {
    if all_admit(terms, values) { covers(result, :avg, values) }
  }

  claim if (every term in terms { term.is_settled() }) { is_exact_enough(result, 0) }
  claim terms.any(term => term is :sure(_)) == (result is some(found) and not found.may_be_empty)
  claim (result is none) == terms.all(term => term is :excluded)
  claim if result is some(found) {
    has_room(terms, found) and found.high.total > i128.min_value()
  }

  if terms.all(term => term is :excluded) { return none }
  mirrored = terms.map(term => term.negated())
  low = low_end(terms)
  mirrored_low = low_end(mirrored)
  prove every values: List<Value?> {
    if all_admit(terms, values) {
      low.total * count_of(values) <= sum_of(values) * low.count
        and mirrored_low.total * count_of(values) <= -sum_of(values) * mirrored_low.count
    }
  } by {
    surplus_is_least(terms, values, low)
    surplus_is_least(mirrored, negated(values), mirrored_low)
  }

  prove if (every term in terms { term.is_settled() }) {
    low.total * mirrored_low.count == -mirrored_low.total * low.count
  } by {
    prove is_decided(terms) and is_decided(mirrored)
    prove sure_count(mirrored) == sure_count(terms) and sure_count(terms) > 0
    prove sure_total(mirrored) == -sure_total(terms)
  }

  high = mirrored_low.negated()
  proof headroom_mirrors_surplus(terms, mirrored_low, high)
  Estimate { low, high, may_be_empty: not terms.any(term => term is :sure(_)) }
}

// The low end of the range. The lowest average puts every turbine at the low end of its range, and
// takes in an undecided one only if that pulls the average down. Which ones do depends on the
// average itself, so this lowers a guess until it stands still (Dinkelbach's method, which takes a
// few passes). The `others` are in every average.
fn low_end(terms: [Term], others: Pool = Pool {}) -> Fraction {
  claim terms.sum(term => surplus(term, result)) + others.surplus(result) >= 0
  claim if is_decided(terms) and others == Pool {} {
    result.total * sure_count(terms) == sure_total(terms) * result.count
  }

  var guess = Fraction { total: max_value }
  loop {
    pool = pool_under(terms, guess, others)
    if pool.total * guess.count >= guess.total * pool.count { return guess }
    guess = Fraction { total: pool.total, count: pool.count }
  }
}

// Some turbines' values, added up for an average.
data Pool { total: i128 = 0, count: Int = 0 }

fn pool_under(terms: [Term], guess: Fraction, others: Pool) -> Pool {
  claim result.surplus(guess) == terms.sum(term => surplus(term, guess)) + others.surplus(guess)
  claim every other: Fraction {
    result.surplus(other) >= terms.sum(term => surplus(term, other)) + others.surplus(other)
  }

  claim if is_decided(terms) {
    result.total == sure_total(terms) + others.total
      and result.count == sure_count(terms) + others.count
  }

  var pool = others
  for term in terms {
    low = pooled_value(term, guess) else continue
    pool = Pool { total: pool.total + low, count: pool.count + 1 }
  }

  pool
}

// The term's low end, unless it may be left out and would raise an average of `guess`.
fn pooled_value(term: Term, guess: Fraction) -> Int? {
  match term {
    :excluded => none
    :maybe(range) => if i128(range.low) * guess.count <= guess.total { range.low } else { none }
    :sure(range) => range.low
  }
}

// Whether it's known which turbines pass the filter.
pub fn is_known(candidates: [Candidate]) -> Bool {
  candidates.all(each => each.term is not :maybe(_))
}

// How many turbines pass the filter, if that's known.
pub fn known_count(candidates: [Candidate]) -> Int? {
  if is_known(candidates) { candidates.count(each => each.term is :sure(_)) } else { none }
}

// The least that a turbine can be above `guess` by, scaled by the guess's count. No average is
// below `guess` if these add up to 0 or more.
spec fn surplus(term: Term, guess: Fraction) -> Int {
  match term {
    :excluded => 0
    :maybe(range) => min(range.low * guess.count - guess.total, 0)
    :sure(range) => range.low * guess.count - guess.total
  }
}

spec fn Pool.surplus(self, guess: Fraction) -> Int { @total * guess.count - guess.total * @count }

spec fn is_decided(terms: [Term]) -> Bool {
  every term in terms { term is not :maybe(_) }
}

spec fn sure_count(terms: [Term]) -> Int { terms.count(term => term is :sure(_)) }
spec fn sure_total(terms: [Term]) -> Int { terms.sum(term => term.sure_range()?.low else 0) }

// The least that a turbine can be below `guess` by, scaled as `surplus` is.
spec fn headroom(term: Term, guess: Fraction) -> Int {
  match term {
    :excluded => 0
    :maybe(range) => min(guess.total - range.high * guess.count, 0)
    :sure(range) => guess.total - range.high * guess.count
  }
}

// No average of these terms can be outside the estimate.
spec fn has_room(terms: [Term], found: Estimate) -> Bool {
  terms.sum(term => surplus(term, found.low)) >= 0
    and terms.sum(term => headroom(term, found.high)) >= 0
}
