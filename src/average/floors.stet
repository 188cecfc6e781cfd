// Floors under an average's width. If one is above the tolerance, the precision is out of reach.
// There are three, since none is both tight enough and cheap enough for every use:
//
// - `exact_floor_above` is the narrowest width that any replies could give. It takes a search, and
//   is only known once no undecided turbine can be called. A verdict goes by it where it can.
// - `quick_floor` is always known, but may be lower than any replies could give. A verdict falls
//   back on it, and it alone judges whether the turbines that are too dear rule out the precision.
// - `Progress.tracked_floor` is no new bound. It follows `quick_floor` from call to call without
//   looking at the whole fleet, so that a round can end in time. No verdict relies on it.
part of average

// The narrowest width that any replies could give, if that's above the tolerance. It's none
// while an undecided turbine can be called, or if none is undecided.
pub fn exact_floor_above(candidates: [Candidate], tolerance: Tolerance) -> Fraction? {
  claim if result is some(least) {
    least.total > tolerance * least.count
      and any each in candidates { each.is_blocked() and not each.term.is_settled() }
  }

  claim every later: List<Term> {
    if estimate(later) returns found {
      if result is some(least) and may_follow(later, candidates) { is_no_better(found, least) }
    }
  }

  if is_known(candidates)
      or candidates.any(each => each.term is :maybe(_) and not each.is_blocked()) {
    return none
  }

  Outlook(candidates).exact_floor_above(tolerance)
}

// Each blocked turbine keeps its spread, shared among at most all that may pass.
pub fn quick_floor(candidates: [Candidate]) -> Fraction {
  claim every later: List<Term> {
    if estimate(later) returns found {
      if may_follow(later, candidates) { is_no_better(found, result) }
    }
  }

  terms = candidates.map(each => each.term)
  current = estimate(terms) else return Fraction { total: 0 }
  (bottom, top) = (Value(current.low.floor()), Value(current.high.ceiling()))
  least = Fraction {
    total: candidates.sum(each => i128(spread(each, bottom, top))),
    count: candidates.count(each => each.term is not :excluded),
  }

  prove every later: List<Term> {
    if estimate(later) returns found {
      if may_follow(later, candidates) { is_no_better(found, least) }
    }
  } by {
    if may_follow(later, candidates) {
      prove all_admit(terms, sure_lows(later))
      spreads_stay(candidates, later, current, estimate(later), bottom, top, least)
    }
  }

  least
}

// If the turbine is blocked, how far apart the values are that it may bring to an average between
// `bottom` and `top`. Leaving an undecided one out is like giving it the average itself.
fn spread(candidate: Candidate, bottom: Value, top: Value) -> Int {
  match (candidate.is_blocked(), candidate.term) {
    (true, :maybe(range)) => max(range.high, bottom) - min(range.low, top)
    (true, :sure(range)) => range.high - range.low
    else => 0
  }
}
