// How narrow an average could get, once no undecided turbine can be called.
//
// The replies then matter only by their total. The range's low end is the least of some lines in
// that total, one for each set of undecided turbines that may pass, and its high end is the
// greatest of others. So the width falls and then rises, and a binary search finds its least value.
part of average

// Returns the narrowest width that any replies could give, if that's above the tolerance. It's also
// none while an undecided turbine can be called, or if none is undecided.
pub fn narrowest_above(candidates: [Candidate], tolerance: Tolerance) -> Fraction? {
  claim if result is some(least) {
    least.total > tolerance * least.count and any candidate in candidates { candidate.is_stuck }
  }

  claim every later: List<Term> {
    if estimate(later) returns found {
      if result is some(least) and may_follow(later, candidates) { is_no_better(found, least) }
    }
  }

  if is_known(candidates) or candidates.any(each => each.term is :maybe(_) and not each.is_stuck) {
    return none
  }

  outlook = Outlook(candidates)
  var first = outlook.least_total, last = outlook.most_total, narrowest: Fraction? = none
  while first <= last {
    middle = first + (last - first) / 2
    range = outlook.range_at(middle)
    width = range.width()
    if width.is_at_most(tolerance) { return none }
    if narrowest is not some(least) or width.is_below(least) { narrowest = width }

    // The end that's shared among fewer turbines moves faster as the total grows.
    if range.high.count <= range.low.count { last = middle - 1 } else { first = middle + 1 }
  }

  narrowest
}

// `count` turbines are sure to pass. Whatever they tell, their low ends will add up to something
// from `least_total` to `most_total`, and their high ends to `stuck_width` more than that.
data Outlook {
  undecided: List<Term>,
  mirrored: List<Term>,
  count: Int,
  least_total: i128,
  most_total: i128,
  stuck_width: i128,
}

fn Outlook.new(candidates: [Candidate]) -> Outlook {
  undecided = candidates.map(each => each.term).filter(term => term is :maybe(_))
  least_total = candidates.sum(each => i128(each.term.sure_range()?.low else 0))
  Outlook {
    undecided,
    mirrored: undecided.map(term => term.negated()),
    count: candidates.count(each => each.term is :sure(_)),
    least_total,
    most_total: least_total
      + candidates.sum(each => i128(if each.is_stuck { 0 } else { sure_width(each.term) })),
    stuck_width: candidates.sum(
      each => i128(if each.is_stuck { sure_width(each.term) } else { 0 })
    ),
  }
}

fn sure_width(term: Term) -> Int {
  if term is :sure(range) { range.high - range.low } else { 0 }
}

// The range once all have told their values, if the low ends then add up to `total`. Each end's
// count is that of the turbines that pass there.
fn Outlook.range_at(self, total: i128) -> Estimate {
  low = lowest_with(@undecided, Pool { total, count: @count })
  mirrored_low = lowest_with(@mirrored, Pool { total: -total - @stuck_width, count: @count })
  Estimate { low, high: mirrored_low.negated() }
}

fn lowest_with(undecided: [Term], sure: Pool) -> Fraction {
  pool = pool_under(undecided, lowest(undecided, sure), sure)
  Fraction { total: pool.total, count: pool.count }
}
