// Chooses an average's calls.
part of average

// If it's known which turbines pass the filter, this is a sum's problem, and the plan is the
// cheapest. What an undecided turbine's call will remove is a guess, so any outcome is a surprise.
pub fn narrow(take round: Round, call: fn(Size) -> Term?) {
  Round { candidates, tolerance, left, pace } = take round
  current = estimate(candidates.map(candidate => candidate.term)) else return
  (offers, need) = offers_of(candidates, current, tolerance)
  var progress = Progress(candidates, left), surprises = 0
  for offer in knapsack.call_order(offers, need) {
    if not progress.can_afford(offer.cost) { continue }
    was_undecided = progress.candidates[offer.index].term is :maybe(_)
    outcome = call(offer.index)
    progress.record(offer.index, outcome)
    if was_undecided or outcome is not some(:sure(_)) { surprises += 1 }

    has_new_price = was_undecided and progress.is_known()
    if pace.drops_plan(surprises, has_new_price) or has_verdict(edit progress, tolerance, pace) {
      return
    }
  }
}

// Whether the range is narrow enough, or a floor under its width shows that it never will be.
fn has_verdict(edit progress: Progress, tolerance: Tolerance, pace: Pace) -> Bool {
  progress.suffices(tolerance)
    or not progress.tracked_floor().is_at_most(tolerance)
    or (pace.checks_exact_floor and exact_floor_above(progress.candidates, tolerance) is not none)
}

// While the average isn't exact, any call that tells something new may narrow it.
pub fn may_narrow(candidates: [Candidate]) -> Bool {
  claim every later: List<Term> {
    if not result and may_follow(later, candidates) { later == candidates.map(each => each.term) }
  }

  candidates.any(each => each.is_open())
}

// This values each call as `narrow` does, for a tolerance of 0. The only surprise is an undecided
// turbine's reply. The others are valued exactly, so once only they remain, the rest of the set is
// the best.
pub fn spend(take candidates: List<Candidate>, left: Budget, pace: Pace, call: fn(Size) -> Term?) {
  current = estimate(candidates.map(candidate => candidate.term)) else return
  (offers, _) = offers_of(candidates, current, 0)
  var progress = Progress(candidates, left), surprises = 0
  for offer in knapsack.buying_order(offers, left) {
    if not progress.can_afford(offer.cost) { continue }
    was_undecided = progress.candidates[offer.index].term is :maybe(_)
    outcome = call(offer.index)
    progress.record(offer.index, outcome)
    if was_undecided and outcome is not none { surprises += 1 }
    if pace.drops_plan(surprises) or progress.suffices(0) { return }
  }
}

// Aims at a window as wide as the tolerance, in the middle of the current range. The average is
// about to fit in it when the turbines' overhangs add up to 0. Returns the offers, and the gain
// that they need for that.
fn offers_of(
  candidates: [Candidate],
  current: Estimate,
  tolerance: Tolerance,
) -> (List<Offer>, i128) {
  window_low = Int((current.low.floor() + current.high.ceiling() - tolerance) / 2)
  var offers = List<Offer>(), need: i128 = 0
  for index, candidate in candidates {
    excess = overhang(candidate.term, window_low, tolerance)
    need += excess
    if not candidate.is_open() { continue }

    // After its call, a turbine that passes has an overhang of minus the tolerance. An undecided
    // one is given even odds of passing. Any call may help a little, so each is kept in reserve.
    room = if candidate.term is :sure(_) { tolerance } else { tolerance / 2 }
    offers.push(Offer { index, cost: candidate.cost, gain: max(excess + room, 1) })
  }

  (offers, max(need, 1))
}

// How far the term may stick out of the window, at both ends together. One that's sure to pass also
// gets credit for the room that it leaves.
fn overhang(term: Term, window_low: Int, tolerance: Tolerance) -> Int {
  match term {
    :excluded => 0
    :maybe(range) => max(window_low - range.low, 0) + max(range.high - window_low - tolerance, 0)
    :sure(range) => range.high - range.low - tolerance
  }
}
