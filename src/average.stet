// Averages.
import ./amounts { max_value }
import ./estimates { Estimate, Fraction }
import ./terms { Term }

// Returns none if no turbine can pass the filter.
pub fn estimate(terms: [Term]) -> Estimate? {
  if terms.all(term => term is :excluded) { return none }
  Estimate {
    low: lowest(terms),
    high: lowest(terms.map(term => term.negated())).negated(),
    may_be_empty: not terms.any(term => term is :sure(_)),
  }
}

// The lowest average puts every turbine at the low end of its range, and takes in an undecided one
// only if that pulls the average down. Which ones do depends on the average itself, so this lowers
// a guess until it stands still (Dinkelbach's method, which takes a few passes).
fn lowest(terms: [Term]) -> Fraction {
  var guess = Fraction { total: max_value }
  loop {
    pool = pool_under(terms, guess)
    if pool.total * guess.count >= guess.total * pool.count { return guess }
    guess = Fraction { total: pool.total, count: pool.count }
  }
}

// Some turbines' values, added up for an average.
data Pool { total: i128 = 0, count: Int = 0 }

fn pool_under(terms: [Term], guess: Fraction) -> Pool {
  var pool = Pool {}
  for term in terms {
    low = pooled_value(term, guess) else continue
    pool = Pool { total: pool.total + low, count: pool.count + 1 }
  }

  pool
}

// The term's low end, unless it may be left out and would raise an average of `guess`.
fn pooled_value(term: Term, guess: Fraction) -> Int? {
  match term {
    :excluded => none
    :maybe(range) => if i128(range.low) * guess.count <= guess.total { range.low } else { none }
    :sure(range) => range.low
  }
}
