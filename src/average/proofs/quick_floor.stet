// Lemmas that show that no replies could beat `quick_floor`.
part of average

// The sure turbines could all be at their low ends, with the rest left out.
spec fn sure_lows(terms: [Term]) -> [Value?] {
  claim all_admit(terms, result) and count_of(result) == sure_count(terms)

  terms.map(term => term.sure_range()?.low)
}

// The estimate's width, scaled by both its counts.
spec fn span(found: Estimate) -> Int {
  found.high.total * found.low.count - found.low.total * found.high.count
}

// The estimate has some average that's from `bottom` to `top`.
spec fn touches(found: Estimate, bottom: Int, top: Int) -> Bool {
  span(found) >= 0
    and found.low.total <= top * found.low.count
    and found.high.total >= bottom * found.high.count
}

// No calls can bring the width below the blocked turbines' spreads, shared among those that may
// pass.
proof fn spreads_stay(
  candidates: [Candidate],
  later: [Term],
  current: Estimate,
  outcome: Estimate?,
  bottom: Value,
  top: Value,
  least: Fraction,
) {
  require may_follow(later, candidates)
  require covers(current, :avg, sure_lows(later)), covers(outcome, :avg, sure_lows(later))
  require bottom * current.low.count <= current.low.total
  require current.high.total <= top * current.high.count
  require least.total == candidates.sum(each => spread(each, bottom, top))
  require least.count == candidates.count(each => each.term is not :excluded)
  require match outcome {
    some(found) => (found.may_be_empty or sure_count(later) > 0) and has_room(later, found)
    none => every term in later { term is :excluded }
  }

  claim is_no_better(outcome, least)

  if outcome is some(found) {
    if not found.may_be_empty {
      values = sure_lows(later)
      ranges_meet(sum_of(values), count_of(values), current, found, bottom, top)
      spreads_fit(candidates, later, found, bottom, top)
    }
  }
}

proof fn ranges_meet(
  total: Int,
  count: Int,
  current: Estimate,
  found: Estimate,
  bottom: Int,
  top: Int,
) {
  require count > 0, is_inside(total, count, current), is_inside(total, count, found)
  require bottom * current.low.count <= current.low.total
  require current.high.total <= top * current.high.count
  claim touches(found, bottom, top)

  prove bottom * count <= total <= top * count
}

// A turbine's surplus, headroom and spread together are at most the estimate's width.
proof fn spreads_fit(
  candidates: [Candidate],
  later: [Term],
  found: Estimate,
  bottom: Value,
  top: Value,
) {
  require may_follow(later, candidates), touches(found, bottom, top)
  claim later.sum(term => surplus(term, found.low)) * found.high.count
      + later.sum(term => headroom(term, found.high)) * found.low.count
      + candidates.sum(each => spread(each, bottom, top)) * found.low.count * found.high.count
    <= span(found) * candidates.count(each => each.term is not :excluded)

  if later.size > 0 {
    last = later.size - 1
    spread_fits(candidates[last], later[last], found, bottom, top)
    spreads_fit(candidates[..last], later[..last], found, bottom, top)
  }
}

proof fn spread_fits(
  candidate: Candidate,
  later: Term,
  found: Estimate,
  bottom: Value,
  top: Value,
) {
  require later == candidate.term
    or (not candidate.is_blocked() and candidate.term.may_settle_as(later))
  require touches(found, bottom, top)
  claim surplus(later, found.low) * found.high.count
      + headroom(later, found.high) * found.low.count
      + spread(candidate, bottom, top) * found.low.count * found.high.count
    <= if candidate.term is :excluded { 0 } else { span(found) }
}
