// Maximums.
import ./amounts { Value }
import ./estimates { Estimate, Fraction }
import ./terms { Term, all_admit }
import ./truth { covers }

// Returns none if no turbine can pass the filter.
pub fn estimate(terms: [Term]) -> Estimate? {
  claim every values: List<Value?> {
    if all_admit(terms, values) { covers(result, :max, values) }
  }

  high = try terms.filter_map(term => term.range()?.high).max()
  sure_low = terms.filter_map(term => term.sure_range()?.low).max()

  // If no turbine is sure to pass, the lowest may be the only one that does.
  low = try (sure_low else terms.filter_map(term => term.range()?.low).min())
  Estimate {
    low: Fraction { total: low },
    high: Fraction { total: high },
    may_be_empty: sure_low is none,
  }
}
