// The search for an average's exact floor, once no undecided turbine can be called.
//
// The replies then matter only by their total. The range's low end is the least of some lines in
// that total, one for each set of undecided turbines that may pass, and its high end is the
// greatest of others. So the width falls and then rises, and a binary search finds its least value.
part of average

// `count` turbines are sure to pass. Whatever they tell, their low ends will add up to something
// from `least_total` to `most_total`, and their high ends to `blocked_width` more than that.
data Outlook {
  undecided: List<Term>,
  count: Int,
  least_total: i128,
  most_total: i128,
  blocked_width: i128,
}

fn Outlook.new(candidates: [Candidate]) -> Outlook {
  proved require every each in candidates { each.is_blocked() or each.term is not :maybe(_) }
  claim every later: List<Term> {
    every found: Estimate {
      if may_follow(later, candidates)
          and has_room(later, found)
          and found.high.total > i128.min_value() {
        result.least_total <= sure_total(later) <= result.most_total
          and result.allows(sure_total(later), found)
      }
    }
  } by {
    if may_follow(later, candidates) {
      totals_follow(candidates, later)
      surplus_splits(candidates, later, found.low)
      headroom_splits(candidates, later, found.high)
      mul_monotonic(
        sure_total(later)
          + candidates.sum(each => if each.is_blocked() { sure_width(each.term) } else { 0 }),
        later.sum(term => term.sure_range()?.high else 0),
        found.high.count,
      )
    }
  }

  least_total = candidates.sum(each => i128(each.term.sure_range()?.low else 0))
  Outlook {
    undecided: candidates.map(each => each.term).filter(term => term is :maybe(_)),
    count: candidates.count(each => each.term is :sure(_)),
    least_total,
    most_total: least_total
      + candidates.sum(each => i128(if each.is_blocked() { 0 } else { sure_width(each.term) })),
    blocked_width: candidates.sum(
      each => i128(if each.is_blocked() { sure_width(each.term) } else { 0 })
    ),
  }
}

fn sure_width(term: Term) -> Int {
  if term is :sure(range) { range.high - range.low } else { 0 }
}

fn Outlook.exact_floor_above(self, tolerance: Tolerance) -> Fraction? {
  claim if result is some(least) { least.total > tolerance * least.count }
  claim if result is some(least) {
    every total: i128 {
      every found: Estimate {
        if @least_total <= total <= @most_total and @allows(total, found) {
          is_no_better(found, least)
        }
      }
    }
  }

  var first = @least_total, last = @most_total, narrowest: Fraction? = none
  while first <= last {
    invariant every total: i128 {
      every found: Estimate {
        if @least_total <= total <= @most_total and @allows(total, found) {
          first <= total <= last or (narrowest is some(least) and is_no_better(found, least))
        }
      }
    }

    middle = first + (last - first) / 2
    range = @range_at(middle)
    width = range.width()
    if width.is_at_most(tolerance) { return none }
    if narrowest is some(least) {
      proof narrower_is_no_better(least, width)
      proof narrower_is_no_better(width, least)
    }

    if narrowest is not some(least) or width.is_below(least) { narrowest = width }

    // The end that's shared among fewer turbines moves faster as the total grows.
    is_rising = range.high.count <= range.low.count
    prove every total: i128 {
      every found: Estimate {
        if (if is_rising { total >= middle } else { total <= middle }) and @allows(total, found) {
          is_no_better(found, width)
        }
      }
    } by {
      widens_away(found, range, width, total - middle)
    }

    if is_rising { last = middle - 1 } else { first = middle + 1 }
  }

  narrowest
}

// The range once all have told their values, if the low ends then add up to `total`. Each end's
// count is that of the turbines that pass there.
fn Outlook.range_at(self, total: i128) -> Estimate {
  claim every other: i128 {
    every found: Estimate {
      if @allows(other, found) { spans(found, result, other - total) }
    }
  } by {
    if @allows(other, found) {
      headroom_mirrors_surplus(
        @undecided,
        Fraction { total: -found.high.total, count: found.high.count },
        found.high,
      )
    }
  }

  low = counted_low_end(@undecided, Pool { total, count: @count })
  mirrored = @undecided.map(term => term.negated())
  mirrored_low = counted_low_end(mirrored, Pool { total: -total - @blocked_width, count: @count })
  Estimate { low, high: mirrored_low.negated() }
}

// The same value as `low_end`, but as a fraction whose count is that of the turbines that pass
// there. The search needs that count for its slope.
fn counted_low_end(undecided: [Term], sure: Pool) -> Fraction {
  claim every other: Fraction {
    result.total * other.count - other.total * result.count
      >= undecided.sum(term => surplus(term, other)) + sure.surplus(other)
  }

  pool = pool_under(undecided, low_end(undecided, sure), sure)
  Fraction { total: pool.total, count: pool.count }
}

// No average can be outside the estimate, if the sure turbines' low ends add up to `total`. Its
// high end also has to be one that can be negated.
spec fn Outlook.allows(self, total: Int, found: Estimate) -> Bool {
  opaque
  Estimate { low, high, .. } = found
  high.total > i128.min_value()
    and @undecided.sum(term => surplus(term, low)) + total * low.count >= low.total * @count
    and @undecided.sum(term => headroom(term, high)) + high.total * @count
      >= (total + @blocked_width) * high.count
}

// `found` takes in both ends of `range`, once `shift` is added to their totals.
spec fn spans(found: Estimate, range: Estimate, shift: Int) -> Bool {
  found.low.total * range.low.count <= (range.low.total + shift) * found.low.count
    and (range.high.total + shift) * found.high.count <= found.high.total * range.high.count
}
