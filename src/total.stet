// Sums.
import ./amounts { Value }
import ./estimates { Estimate, Fraction }
import ./terms { Term, all_admit }
import ./truth { covers }

pub fn estimate(terms: [Term]) -> Estimate {
  claim every values: List<Value?> {
    if all_admit(terms, values) { covers(result, :sum, values) }
  }

  Estimate {
    low: Fraction { total: terms.sum(term => i128(least(term))) },
    high: Fraction { total: terms.sum(term => i128(most(term))) },
  }
}

// A turbine that fails the filter adds 0.
fn least(term: Term) -> Int {
  match term {
    :excluded => 0
    :maybe(range) => min(range.low, 0)
    :sure(range) => range.low
  }
}

fn most(term: Term) -> Int {
  match term {
    :excluded => 0
    :maybe(range) => max(range.high, 0)
    :sure(range) => range.high
  }
}
