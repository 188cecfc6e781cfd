import random
import ../amounts { Range }

// What the ranges would be if the open turbines' values added up to `extra` over their low ends.
fn after_replies(candidates: [Candidate], extra: Int) -> List<Term> {
  var terms = List<Term>(), rest = extra
  for candidate in candidates {
    if candidate.is_open() and candidate.term is :sure(range) {
      value = Value(min(range.low + rest, range.high))
      rest -= value - range.low
      terms.push(:sure(Range { low: value, high: value }))
    } else {
      terms.push(candidate.term)
    }
  }

  terms
}

// The model of whole questions has only five values, which leave a binary search little to do.
test "the narrowest width is the least that any total of the replies gives" (seed: u64) {
  var rng = random.new(seed)
  origin = each(0, -max_value, max_value - 250)
  candidates = List.filled_by(2 + rng.below(12), at => {
    is_undecided = at == 0 or rng.below(3) == 0
    low = origin + rng.below(150)
    range = Range { low, high: low + rng.below(if is_undecided { 30 } else { 102 }) }
    term: Term = if is_undecided { :maybe(range) } else { :sure(range) }
    is_skipped = is_undecided or rng.below(5) == 0
    Candidate { term, cost: 1, access: if is_skipped { :skipped } else { :callable } }
  })

  room = candidates.sum(each => if each.is_blocked() { 0 } else { sure_width(each.term) })
  widths = List.filled_by(room + 1, extra => {
    (estimate(after_replies(candidates, extra)) else panic("some turbine may pass")).width()
  })

  least = widths.map(width => width.ceiling()).min() else panic("there's at least one total")
  expect exact_floor_above(candidates, Tolerance(least)) is none
  if least == 0 { return }
  found = exact_floor_above(candidates, Tolerance(least - 1)) else panic("no total is that narrow")
  expect widths.map(width => width.minus(found).total).min() == 0
}

test "the widths of averages of millions can be compared" {
  count = 3_000_000 * 2_999_999
  wide = Fraction { total: i128(2 * max_value) * count - 1, count }
  wider = Fraction { total: i128(2 * max_value) * (count + 1) - 1, count: count + 1 }
  expect wide.is_below(wider) and not wider.is_below(wide) and not wide.is_below(wide)
}
