// Averages.
import ./amounts { Value, max_value }
import ./estimates { Estimate, Fraction }
import ./extremes { Lowest }
import ./knapsack { Offer }
import ./planning { Candidate, Round, Tolerance, may_follow }
import ./terms { Term, all_admit }
import ./truth { count_of, covers, is_exact_enough, is_inside, is_no_better, sum_of }

// Returns none if no turbine can pass the filter.
pub fn estimate(terms: [Term]) -> Estimate? {
  claim every values: List<Value?> {
    if all_admit(terms, values) { covers(result, :avg, values) }
  }

  claim if (every term in terms { term.is_settled() }) { is_exact_enough(result, 0) }
  claim terms.any(term => term is :sure(_)) == (result is some(found) and not found.may_be_empty)

  if terms.all(term => term is :excluded) { return none }
  mirrored = terms.map(term => term.negated())
  low = lowest(terms)
  mirrored_low = lowest(mirrored)
  prove every values: List<Value?> {
    if all_admit(terms, values) {
      low.total * count_of(values) <= sum_of(values) * low.count
        and mirrored_low.total * count_of(values) <= -sum_of(values) * mirrored_low.count
    }
  } by {
    surplus_is_least(terms, values, low)
    surplus_is_least(mirrored, negated(values), mirrored_low)
  }

  prove if (every term in terms { term.is_settled() }) {
    low.total * mirrored_low.count == -mirrored_low.total * low.count
  } by {
    prove is_decided(terms) and is_decided(mirrored)
    prove sure_count(mirrored) == sure_count(terms) and sure_count(terms) > 0
    prove sure_total(mirrored) == -sure_total(terms)
  }

  Estimate {
    low,
    high: mirrored_low.negated(),
    may_be_empty: not terms.any(term => term is :sure(_)),
  }
}

// The lowest average puts every turbine at the low end of its range, and takes in an undecided one
// only if that pulls the average down. Which ones do depends on the average itself, so this lowers
// a guess until it stands still (Dinkelbach's method, which takes a few passes).
fn lowest(terms: [Term]) -> Fraction {
  claim terms.sum(term => surplus(term, result)) >= 0
  claim if is_decided(terms) {
    result.total * sure_count(terms) == sure_total(terms) * result.count
  }

  var guess = Fraction { total: max_value }
  loop {
    pool = pool_under(terms, guess)
    if pool.total * guess.count >= guess.total * pool.count { return guess }
    guess = Fraction { total: pool.total, count: pool.count }
  }
}

// Some turbines' values, added up for an average.
data Pool { total: i128 = 0, count: Int = 0 }

fn pool_under(terms: [Term], guess: Fraction) -> Pool {
  claim result.total * guess.count - guess.total * result.count
    == terms.sum(term => surplus(term, guess))
  claim if is_decided(terms) {
    result.total == sure_total(terms) and result.count == sure_count(terms)
  }

  var pool = Pool {}
  for term in terms {
    low = pooled_value(term, guess) else continue
    pool = Pool { total: pool.total + low, count: pool.count + 1 }
  }

  pool
}

// The term's low end, unless it may be left out and would raise an average of `guess`.
fn pooled_value(term: Term, guess: Fraction) -> Int? {
  match term {
    :excluded => none
    :maybe(range) => if i128(range.low) * guess.count <= guess.total { range.low } else { none }
    :sure(range) => range.low
  }
}

// A stuck turbine that's sure to pass keeps its width, shared among at most all that may pass.
pub fn least_width(candidates: [Candidate]) -> Fraction {
  claim every later: List<Term> {
    if may_follow(later, candidates) { is_no_better(estimate(later), result) }
  } by {
    stuck_width_stays(candidates, later)
    if estimate(later) is some(found) { is_as_wide_as_sure_terms(later, found, result) }
  }

  var total: i128 = 0, count = 0
  for candidate in candidates {
    if candidate.term is not :excluded { count += 1 }
    if candidate.is_stuck and candidate.term is :sure(range) { total += range.high - range.low }
  }

  if count == 0 { Fraction { total: 0 } } else { Fraction { total, count } }
}

// If it's known which turbines pass the filter, this is a sum's problem, and the plan is the
// cheapest. What an undecided turbine's call will remove is a guess, so it counts as unforeseen.
pub fn narrow(round: Round, call: fn(Size) -> Term?) {
  terms = round.candidates.map(candidate => candidate.term)
  current = estimate(terms) else return
  var lowest_case = Lowest(terms), highest_case = Lowest(terms.map(term => term.negated()))
  var sure_terms = terms.count(term => term is :sure(_)), surprises = 0
  var least = least_width(round.candidates)
  for offer in plan(round, current) {
    before = terms[offer.index]
    outcome = call(offer.index)
    if outcome is some(after) {
      lowest_case.settle(offer.index, after.sure_range()?.low)
      highest_case.settle(offer.index, after.negated().sure_range()?.low)

      // Even one that was sure to pass may not, if it has broken its bounds.
      if before is :sure(_) { sure_terms -= 1 }
      if after is :sure(_) { sure_terms += 1 }
    } else if before is :sure(range) {
      least.total += range.high - range.low
    }

    if before is :maybe(_) or outcome is not some(:sure(_)) { surprises += 1 }
    if surprises >= round.patience or not least.is_at_most(round.tolerance) { return }

    (some(low), some(mirrored_low)) = (lowest_case.average(), highest_case.average()) else return
    if sure_terms > 0 and mirrored_low.negated().minus(low).is_at_most(round.tolerance) { return }
  }
}

// Aims at a window as wide as the tolerance, in the middle of the current range. The average is
// about to fit in it when the turbines' overhangs add up to 0.
fn plan(round: Round, current: Estimate) -> List<Offer> {
  window_low = Int((current.low.floor() + current.high.ceiling() - round.tolerance) / 2)
  var offers = List<Offer>(), need: i128 = 0
  for index, candidate in round.candidates {
    excess = overhang(candidate.term, window_low, round.tolerance)
    need += excess
    if not candidate.is_open() { continue }

    // After its call, a turbine that passes has an overhang of minus the tolerance. An undecided
    // one is given even odds of passing. Any call may help a little, so each is kept in reserve.
    room = if candidate.term is :sure(_) { round.tolerance } else { round.tolerance / 2 }
    offers.push(Offer { index, cost: candidate.cost, gain: max(excess + room, 1) })
  }

  knapsack.call_order(offers, max(need, 1))
}

// How far the term may stick out of the window, at both ends together. One that's sure to pass also
// gets credit for the room that it leaves.
fn overhang(term: Term, window_low: Int, tolerance: Tolerance) -> Int {
  match term {
    :excluded => 0
    :maybe(range) => max(window_low - range.low, 0) + max(range.high - window_low - tolerance, 0)
    :sure(range) => range.high - range.low - tolerance
  }
}

// The least that a turbine can be above `guess` by, scaled by the guess's count. No average is
// below `guess` if these add up to 0 or more.
spec fn surplus(term: Term, guess: Fraction) -> Int {
  match term {
    :excluded => 0
    :maybe(range) => min(range.low * guess.count - guess.total, 0)
    :sure(range) => range.low * guess.count - guess.total
  }
}

proof fn surplus_is_least(terms: [Term], values: [Value?], guess: Fraction) {
  claim if all_admit(terms, values) {
    terms.sum(term => surplus(term, guess))
      <= sum_of(values) * guess.count - guess.total * count_of(values)
  }

  if all_admit(terms, values) and terms.size > 0 {
    last = terms.size - 1
    surplus_is_least(terms[..last], values[..last], guess)
  }
}

spec fn negated(values: [Value?]) -> [Value?] {
  claim sum_of(result) == -sum_of(values) and count_of(result) == count_of(values)

  values.map(value => if value is some(number) { some(Value(-number)) } else { none })
}

spec fn is_decided(terms: [Term]) -> Bool {
  every term in terms { term is not :maybe(_) }
}

spec fn sure_count(terms: [Term]) -> Int { terms.count(term => term is :sure(_)) }
spec fn sure_total(terms: [Term]) -> Int { terms.sum(term => term.sure_range()?.low else 0) }

spec fn sure_width(term: Term) -> Int {
  if term is :sure(range) { range.high - range.low } else { 0 }
}

spec fn stuck_width(candidate: Candidate) -> Int {
  if candidate.is_stuck { sure_width(candidate.term) } else { 0 }
}

proof fn stuck_width_stays(candidates: [Candidate], later: [Term]) {
  require may_follow(later, candidates)
  claim 0 <= candidates.sum(each => stuck_width(each)) <= later.sum(term => sure_width(term))
  claim sure_count(later) <= candidates.count(each => each.term is not :excluded)
  claim later.any(term => term is :sure(_)) or later.sum(term => sure_width(term)) == 0
}

// The sure turbines could all be at their low ends or all at their high ends, with the rest left
// out.
spec fn sure_ends(terms: [Term], is_high: Bool) -> [Value?] {
  claim all_admit(terms, result) and count_of(result) == sure_count(terms)

  terms.map(term => if term is :sure(range) {
    some(if is_high { range.high } else { range.low })
  } else {
    none
  })
}

proof fn is_as_wide_as_sure_terms(terms: [Term], found: Estimate, least: Fraction) {
  require covers(found, :avg, sure_ends(terms, false)), covers(found, :avg, sure_ends(terms, true))
  require 0 <= least.total <= terms.sum(term => sure_width(term))
  require sure_count(terms) <= least.count
  claim is_no_better(found, least)

  (lows, highs) = (sure_ends(terms, false), sure_ends(terms, true))
  prove sum_of(highs) - sum_of(lows) == terms.sum(term => sure_width(term))
  if count_of(lows) > 0 {
    prove is_inside(sum_of(lows), count_of(lows), found)
      and is_inside(sum_of(highs), count_of(lows), found)
    spread_is_inside(sum_of(lows), sum_of(highs), count_of(lows), found, least)
  }
}

proof fn spread_is_inside(low: Int, high: Int, count: Int, found: Estimate, least: Fraction) {
  require is_inside(low, count, found), is_inside(high, count, found)
  require 0 < count <= least.count, 0 <= least.total <= high - low
  claim is_no_better(found, least)
}
