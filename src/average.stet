// Averages.
part reach

import ./amounts { Value, max_value }
import ./estimates { Estimate, Fraction }
import ./knapsack { Offer }
import ./pacing { Pace }
import ./planning { Budget, Candidate, Round, Tolerance, may_follow }
import ./progress { Progress }
import ./terms { Term, all_admit }
import ./truth { count_of, covers, is_exact_enough, is_inside, is_no_better, sum_of }

// Returns none if no turbine can pass the filter.
pub fn estimate(terms: [Term]) -> Estimate? {
  claim every values: List<Value?> {
    if all_admit(terms, values) { covers(result, :avg, values) }
  }

  claim if (every term in terms { term.is_settled() }) { is_exact_enough(result, 0) }
  claim terms.any(term => term is :sure(_)) == (result is some(found) and not found.may_be_empty)
  claim (result is none) == terms.all(term => term is :excluded)
  claim if result is some(found) {
    has_room(terms, found) and found.high.total > i128.min_value()
  }

  if terms.all(term => term is :excluded) { return none }
  mirrored = terms.map(term => term.negated())
  low = low_end(terms)
  mirrored_low = low_end(mirrored)
  prove every values: List<Value?> {
    if all_admit(terms, values) {
      low.total * count_of(values) <= sum_of(values) * low.count
        and mirrored_low.total * count_of(values) <= -sum_of(values) * mirrored_low.count
    }
  } by {
    surplus_is_least(terms, values, low)
    surplus_is_least(mirrored, negated(values), mirrored_low)
  }

  prove if (every term in terms { term.is_settled() }) {
    low.total * mirrored_low.count == -mirrored_low.total * low.count
  } by {
    prove is_decided(terms) and is_decided(mirrored)
    prove sure_count(mirrored) == sure_count(terms) and sure_count(terms) > 0
    prove sure_total(mirrored) == -sure_total(terms)
  }

  high = mirrored_low.negated()
  proof headroom_mirrors_surplus(terms, mirrored_low, high)
  Estimate { low, high, may_be_empty: not terms.any(term => term is :sure(_)) }
}

// The low end of the range. The lowest average puts every turbine at the low end of its range, and
// takes in an undecided one only if that pulls the average down. Which ones do depends on the
// average itself, so this lowers a guess until it stands still (Dinkelbach's method, which takes a
// few passes). The `others` are in every average.
fn low_end(terms: [Term], others: Pool = Pool {}) -> Fraction {
  claim terms.sum(term => surplus(term, result)) + others.surplus(result) >= 0
  claim if is_decided(terms) and others == Pool {} {
    result.total * sure_count(terms) == sure_total(terms) * result.count
  }

  var guess = Fraction { total: max_value }
  loop {
    pool = pool_under(terms, guess, others)
    if pool.total * guess.count >= guess.total * pool.count { return guess }
    guess = Fraction { total: pool.total, count: pool.count }
  }
}

// Some turbines' values, added up for an average.
data Pool { total: i128 = 0, count: Int = 0 }

fn pool_under(terms: [Term], guess: Fraction, others: Pool) -> Pool {
  claim result.surplus(guess) == terms.sum(term => surplus(term, guess)) + others.surplus(guess)
  claim every other: Fraction {
    result.surplus(other) >= terms.sum(term => surplus(term, other)) + others.surplus(other)
  }

  claim if is_decided(terms) {
    result.total == sure_total(terms) + others.total
      and result.count == sure_count(terms) + others.count
  }

  var pool = others
  for term in terms {
    low = pooled_value(term, guess) else continue
    pool = Pool { total: pool.total + low, count: pool.count + 1 }
  }

  pool
}

// The term's low end, unless it may be left out and would raise an average of `guess`.
fn pooled_value(term: Term, guess: Fraction) -> Int? {
  match term {
    :excluded => none
    :maybe(range) => if i128(range.low) * guess.count <= guess.total { range.low } else { none }
    :sure(range) => range.low
  }
}

// A floor that takes a few passes over the fleet, and always applies, but may be below any width
// that replies could give. Each blocked turbine keeps its spread, shared among all that may pass.
pub fn quick_floor(candidates: [Candidate]) -> Fraction {
  claim every later: List<Term> {
    if estimate(later) returns found {
      if may_follow(later, candidates) { is_no_better(found, result) }
    }
  }

  terms = candidates.map(each => each.term)
  current = estimate(terms) else return Fraction { total: 0 }
  (bottom, top) = (Value(current.low.floor()), Value(current.high.ceiling()))
  least = Fraction {
    total: candidates.sum(each => i128(spread(each, bottom, top))),
    count: candidates.count(each => each.term is not :excluded),
  }

  prove every later: List<Term> {
    if estimate(later) returns found {
      if may_follow(later, candidates) { is_no_better(found, least) }
    }
  } by {
    if may_follow(later, candidates) {
      prove all_admit(terms, sure_lows(later))
      spreads_stay(candidates, later, current, estimate(later), bottom, top, least)
    }
  }

  least
}

// If the turbine is blocked, how far apart the values are that it may bring to an average between
// `bottom` and `top`. Leaving an undecided one out is like giving it the average itself.
fn spread(candidate: Candidate, bottom: Value, top: Value) -> Int {
  match (candidate.is_blocked(), candidate.term) {
    (true, :maybe(range)) => max(range.high, bottom) - min(range.low, top)
    (true, :sure(range)) => range.high - range.low
    else => 0
  }
}

// Whether it's known which turbines pass the filter.
pub fn is_known(candidates: [Candidate]) -> Bool {
  candidates.all(each => each.term is not :maybe(_))
}

// How many turbines pass the filter, if that's known.
pub fn known_count(candidates: [Candidate]) -> Int? {
  if is_known(candidates) { candidates.count(each => each.term is :sure(_)) } else { none }
}

// If it's known which turbines pass the filter, this is a sum's problem, and the plan is the
// cheapest. What an undecided turbine's call will remove is a guess, so any outcome is a surprise.
pub fn narrow(take round: Round, call: fn(Size) -> Term?) {
  Round { candidates, tolerance, left, pace } = take round
  current = estimate(candidates.map(candidate => candidate.term)) else return
  (offers, need) = offers_of(candidates, current, tolerance)
  var progress = Progress(candidates, left), surprises = 0
  for offer in knapsack.call_order(offers, need) {
    if not progress.can_afford(offer.cost) { continue }
    was_undecided = progress.candidates[offer.index].term is :maybe(_)
    outcome = call(offer.index)
    progress.record(offer.index, outcome)
    if was_undecided or outcome is not some(:sure(_)) { surprises += 1 }

    has_new_price = was_undecided and progress.is_known()
    if pace.drops_plan(surprises, has_new_price) or has_verdict(edit progress, tolerance, pace) {
      return
    }
  }
}

// Whether the range is narrow enough, or a floor under its width shows that it never will be.
fn has_verdict(edit progress: Progress, tolerance: Tolerance, pace: Pace) -> Bool {
  progress.suffices(tolerance)
    or not progress.tracked_floor().is_at_most(tolerance)
    or (pace.checks_exact_floor and exact_floor_above(progress.candidates, tolerance) is not none)
}

// While the average isn't exact, any call that tells something new may narrow it.
pub fn may_narrow(candidates: [Candidate]) -> Bool {
  claim every later: List<Term> {
    if not result and may_follow(later, candidates) { later == candidates.map(each => each.term) }
  }

  candidates.any(each => each.is_open())
}

// This values each call as `narrow` does, for a tolerance of 0. The only surprise is an undecided
// turbine's reply. The others are valued exactly, so once only they remain, the rest of the set is
// the best.
pub fn spend(take candidates: List<Candidate>, left: Budget, pace: Pace, call: fn(Size) -> Term?) {
  current = estimate(candidates.map(candidate => candidate.term)) else return
  (offers, _) = offers_of(candidates, current, 0)
  var progress = Progress(candidates, left), surprises = 0
  for offer in knapsack.buying_order(offers, left) {
    if not progress.can_afford(offer.cost) { continue }
    was_undecided = progress.candidates[offer.index].term is :maybe(_)
    outcome = call(offer.index)
    progress.record(offer.index, outcome)
    if was_undecided and outcome is not none { surprises += 1 }
    if pace.drops_plan(surprises) or progress.suffices(0) { return }
  }
}

// Aims at a window as wide as the tolerance, in the middle of the current range. The average is
// about to fit in it when the turbines' overhangs add up to 0. Returns the offers, and the gain
// that they need for that.
fn offers_of(
  candidates: [Candidate],
  current: Estimate,
  tolerance: Tolerance,
) -> (List<Offer>, i128) {
  window_low = Int((current.low.floor() + current.high.ceiling() - tolerance) / 2)
  var offers = List<Offer>(), need: i128 = 0
  for index, candidate in candidates {
    excess = overhang(candidate.term, window_low, tolerance)
    need += excess
    if not candidate.is_open() { continue }

    // After its call, a turbine that passes has an overhang of minus the tolerance. An undecided
    // one is given even odds of passing. Any call may help a little, so each is kept in reserve.
    room = if candidate.term is :sure(_) { tolerance } else { tolerance / 2 }
    offers.push(Offer { index, cost: candidate.cost, gain: max(excess + room, 1) })
  }

  (offers, max(need, 1))
}

// How far the term may stick out of the window, at both ends together. One that's sure to pass also
// gets credit for the room that it leaves.
fn overhang(term: Term, window_low: Int, tolerance: Tolerance) -> Int {
  match term {
    :excluded => 0
    :maybe(range) => max(window_low - range.low, 0) + max(range.high - window_low - tolerance, 0)
    :sure(range) => range.high - range.low - tolerance
  }
}

// The least that a turbine can be above `guess` by, scaled by the guess's count. No average is
// below `guess` if these add up to 0 or more.
spec fn surplus(term: Term, guess: Fraction) -> Int {
  match term {
    :excluded => 0
    :maybe(range) => min(range.low * guess.count - guess.total, 0)
    :sure(range) => range.low * guess.count - guess.total
  }
}

spec fn Pool.surplus(self, guess: Fraction) -> Int { @total * guess.count - guess.total * @count }

proof fn surplus_is_least(terms: [Term], values: [Value?], guess: Fraction) {
  claim if all_admit(terms, values) {
    terms.sum(term => surplus(term, guess))
      <= sum_of(values) * guess.count - guess.total * count_of(values)
  }

  if all_admit(terms, values) and terms.size > 0 {
    last = terms.size - 1
    surplus_is_least(terms[..last], values[..last], guess)
  }
}

spec fn negated(values: [Value?]) -> [Value?] {
  claim sum_of(result) == -sum_of(values) and count_of(result) == count_of(values)

  values.map(value => if value is some(number) { some(Value(-number)) } else { none })
}

spec fn is_decided(terms: [Term]) -> Bool {
  every term in terms { term is not :maybe(_) }
}

spec fn sure_count(terms: [Term]) -> Int { terms.count(term => term is :sure(_)) }
spec fn sure_total(terms: [Term]) -> Int { terms.sum(term => term.sure_range()?.low else 0) }

// The least that a turbine can be below `guess` by, scaled as `surplus` is.
spec fn headroom(term: Term, guess: Fraction) -> Int {
  match term {
    :excluded => 0
    :maybe(range) => min(guess.total - range.high * guess.count, 0)
    :sure(range) => guess.total - range.high * guess.count
  }
}

// No average of these terms can be outside the estimate.
spec fn has_room(terms: [Term], found: Estimate) -> Bool {
  terms.sum(term => surplus(term, found.low)) >= 0
    and terms.sum(term => headroom(term, found.high)) >= 0
}

proof fn headroom_mirrors_surplus(terms: [Term], mirrored_low: Fraction, high: Fraction) {
  require high.total == -mirrored_low.total, high.count == mirrored_low.count
  claim terms.sum(term => headroom(term, high))
    == terms.map(term => term.negated()).sum(term => surplus(term, mirrored_low))

  if terms.size > 0 {
    headroom_mirrors_surplus(terms[..terms.size - 1], mirrored_low, high)
  }
}

// The sure turbines could all be at their low ends, with the rest left out.
spec fn sure_lows(terms: [Term]) -> [Value?] {
  claim all_admit(terms, result) and count_of(result) == sure_count(terms)

  terms.map(term => term.sure_range()?.low)
}

// The estimate's width, scaled by both its counts.
spec fn span(found: Estimate) -> Int {
  found.high.total * found.low.count - found.low.total * found.high.count
}

// The estimate has some average that's from `bottom` to `top`.
spec fn touches(found: Estimate, bottom: Int, top: Int) -> Bool {
  span(found) >= 0
    and found.low.total <= top * found.low.count
    and found.high.total >= bottom * found.high.count
}

// No calls can bring the width below the blocked turbines' spreads, shared among those that may
// pass.
proof fn spreads_stay(
  candidates: [Candidate],
  later: [Term],
  current: Estimate,
  outcome: Estimate?,
  bottom: Value,
  top: Value,
  least: Fraction,
) {
  require may_follow(later, candidates)
  require covers(current, :avg, sure_lows(later)), covers(outcome, :avg, sure_lows(later))
  require bottom * current.low.count <= current.low.total
  require current.high.total <= top * current.high.count
  require least.total == candidates.sum(each => spread(each, bottom, top))
  require least.count == candidates.count(each => each.term is not :excluded)
  require match outcome {
    some(found) => (found.may_be_empty or sure_count(later) > 0) and has_room(later, found)
    none => every term in later { term is :excluded }
  }

  claim is_no_better(outcome, least)

  if outcome is some(found) {
    if not found.may_be_empty {
      values = sure_lows(later)
      ranges_meet(sum_of(values), count_of(values), current, found, bottom, top)
      spreads_fit(candidates, later, found, bottom, top)
    }
  }
}

proof fn ranges_meet(
  total: Int,
  count: Int,
  current: Estimate,
  found: Estimate,
  bottom: Int,
  top: Int,
) {
  require count > 0, is_inside(total, count, current), is_inside(total, count, found)
  require bottom * current.low.count <= current.low.total
  require current.high.total <= top * current.high.count
  claim touches(found, bottom, top)

  prove bottom * count <= total <= top * count
}

// A turbine's surplus, headroom and spread together are at most the estimate's width.
proof fn spreads_fit(
  candidates: [Candidate],
  later: [Term],
  found: Estimate,
  bottom: Value,
  top: Value,
) {
  require may_follow(later, candidates), touches(found, bottom, top)
  claim later.sum(term => surplus(term, found.low)) * found.high.count
      + later.sum(term => headroom(term, found.high)) * found.low.count
      + candidates.sum(each => spread(each, bottom, top)) * found.low.count * found.high.count
    <= span(found) * candidates.count(each => each.term is not :excluded)

  if later.size > 0 {
    last = later.size - 1
    spread_fits(candidates[last], later[last], found, bottom, top)
    spreads_fit(candidates[..last], later[..last], found, bottom, top)
  }
}

proof fn spread_fits(
  candidate: Candidate,
  later: Term,
  found: Estimate,
  bottom: Value,
  top: Value,
) {
  require later == candidate.term
    or (not candidate.is_blocked() and candidate.term.may_settle_as(later))
  require touches(found, bottom, top)
  claim surplus(later, found.low) * found.high.count
      + headroom(later, found.high) * found.low.count
      + spread(candidate, bottom, top) * found.low.count * found.high.count
    <= if candidate.term is :excluded { 0 } else { span(found) }
}
