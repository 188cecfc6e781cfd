// Lemmas that show that no replies could beat the floor that an outlook finds.
part of average

// On one side of a total, the range can only be wider.
proof fn widens_away(found: Estimate, range: Estimate, width: Fraction, shift: Int) {
  require width.total == span(range), width.count == range.high.count * range.low.count
  claim if spans(found, range, shift)
      and (if range.high.count <= range.low.count { shift >= 0 } else { shift <= 0 }) {
    is_no_better(found, width)
  }
}

proof fn narrower_is_no_better(narrow: Fraction, wide: Fraction) {
  claim every found: Estimate {
    if narrow.total * wide.count <= wide.total * narrow.count and is_no_better(found, wide) {
      is_no_better(found, narrow)
    }
  } by {
    order_is_transitive(narrow, wide, span(found), found.high.count * found.low.count)
  }
}

proof fn order_is_transitive(a: Fraction, b: Fraction, total: Int, count: Int) {
  require count > 0
  claim if a.total * b.count <= b.total * a.count and b.total * count <= total * b.count {
    a.total * count <= total * a.count
  }
}

proof fn totals_follow(candidates: [Candidate], later: [Term]) {
  require may_follow(later, candidates)
  require every each in candidates { each.is_blocked() or each.term is not :maybe(_) }
  claim 0
    <= sure_total(later) - candidates.sum(each => each.term.sure_range()?.low else 0)
    <= candidates.sum(each => if each.is_blocked() { 0 } else { sure_width(each.term) })
  claim later.sum(term => term.sure_range()?.high else 0)
    >= sure_total(later)
      + candidates.sum(each => if each.is_blocked() { sure_width(each.term) } else { 0 })

  if later.size > 0 {
    totals_follow(candidates[..later.size - 1], later[..later.size - 1])
  }
}

proof fn surplus_splits(candidates: [Candidate], later: [Term], low: Fraction) {
  require may_follow(later, candidates)
  require every each in candidates { each.is_blocked() or each.term is not :maybe(_) }
  claim later.sum(term => surplus(term, low))
    == candidates
        .map(each => each.term)
        .filter(term => term is :maybe(_))
        .sum(term => surplus(term, low))
      + sure_total(later) * low.count
      - low.total * candidates.count(each => each.term is :sure(_))

  if later.size > 0 {
    surplus_splits(candidates[..later.size - 1], later[..later.size - 1], low)
  }
}

proof fn headroom_splits(candidates: [Candidate], later: [Term], high: Fraction) {
  require may_follow(later, candidates)
  require every each in candidates { each.is_blocked() or each.term is not :maybe(_) }
  claim later.sum(term => headroom(term, high))
      + later.sum(term => term.sure_range()?.high else 0) * high.count
    == candidates
        .map(each => each.term)
        .filter(term => term is :maybe(_))
        .sum(term => headroom(term, high))
      + high.total * candidates.count(each => each.term is :sure(_))

  if later.size > 0 {
    headroom_splits(candidates[..later.size - 1], later[..later.size - 1], high)
  }
}
