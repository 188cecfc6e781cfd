// Averages.
import ./amounts { Value, max_value }
import ./estimates { Estimate, Fraction }
import ./terms { Term, all_admit }
import ./truth { count_of, covers, sum_of }

// Returns none if no turbine can pass the filter.
pub fn estimate(terms: [Term]) -> Estimate? {
  claim every values: List<Value?> {
    if all_admit(terms, values) { covers(result, :avg, values) }
  }

  if terms.all(term => term is :excluded) { return none }
  mirrored = terms.map(term => term.negated())
  low = lowest(terms)
  mirrored_low = lowest(mirrored)
  prove every values: List<Value?> {
    if all_admit(terms, values) {
      low.total * count_of(values) <= sum_of(values) * low.count
        and mirrored_low.total * count_of(values) <= -sum_of(values) * mirrored_low.count
    }
  } by {
    surplus_is_least(terms, values, low)
    prove all_admit(mirrored, negated(values))
    surplus_is_least(mirrored, negated(values), mirrored_low)
  }

  Estimate {
    low,
    high: mirrored_low.negated(),
    may_be_empty: not terms.any(term => term is :sure(_)),
  }
}

// The lowest average puts every turbine at the low end of its range, and takes in an undecided one
// only if that pulls the average down. Which ones do depends on the average itself, so this lowers
// a guess until it stands still (Dinkelbach's method, which takes a few passes).
fn lowest(terms: [Term]) -> Fraction {
  claim terms.sum(term => surplus(term, result)) >= 0

  var guess = Fraction { total: max_value }
  loop {
    pool = pool_under(terms, guess)
    if pool.total * guess.count >= guess.total * pool.count { return guess }
    guess = Fraction { total: pool.total, count: pool.count }
  }
}

// Some turbines' values, added up for an average.
data Pool { total: i128 = 0, count: Int = 0 }

fn pool_under(terms: [Term], guess: Fraction) -> Pool {
  claim result.total * guess.count - guess.total * result.count
    == terms.sum(term => surplus(term, guess))

  var pool = Pool {}
  for at, term in terms {
    invariant pool.total * guess.count - guess.total * pool.count
      == terms[..at].sum(each => surplus(each, guess))

    low = pooled_value(term, guess) else continue
    pool = Pool { total: pool.total + low, count: pool.count + 1 }
  }

  pool
}

// The term's low end, unless it may be left out and would raise an average of `guess`.
fn pooled_value(term: Term, guess: Fraction) -> Int? {
  match term {
    :excluded => none
    :maybe(range) => if i128(range.low) * guess.count <= guess.total { range.low } else { none }
    :sure(range) => range.low
  }
}

// The least that a turbine can be above `guess` by, scaled by the guess's count. No average is
// below `guess` if these add up to 0 or more.
spec fn surplus(term: Term, guess: Fraction) -> Int {
  match term {
    :excluded => 0
    :maybe(range) => min(range.low * guess.count - guess.total, 0)
    :sure(range) => range.low * guess.count - guess.total
  }
}

proof fn surplus_is_least(terms: [Term], values: [Value?], guess: Fraction) {
  claim if all_admit(terms, values) {
    terms.sum(term => surplus(term, guess))
      <= sum_of(values) * guess.count - guess.total * count_of(values)
  }

  if all_admit(terms, values) and terms.size > 0 {
    last = terms.size - 1
    surplus_is_least(terms[..last], values[..last], guess)
  }
}

spec fn negated(values: [Value?]) -> [Value?] {
  claim sum_of(result) == -sum_of(values) and count_of(result) == count_of(values)

  values.map(value => if value is some(number) { some(Value(-number)) } else { none })
}
