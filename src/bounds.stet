// The bounds that the stored ranges put on a question's answer.
import ./average
import ./estimates { Estimate }
import ./fleet { Turbine }
import ./maximum
import ./query { Aggregate, Query }
import ./terms { Term, term_of }
import ./total
import ./truth { State, all_honor, contribution, covers, is_exact_enough, is_highest }

// Returns none if there's no answer, because it's a maximum or an average of no turbines.
pub fn estimate(query: Query, turbines: [Turbine]) -> Estimate? {
  // Whatever the turbines' real values are, if they're within their bounds, so is the answer.
  claim every states: List<State> {
    if all_honor(turbines, states) {
      covers(result, query.aggregate, states.map(state => contribution(query, state)))
    }
  }

  of_terms(query.aggregate, turbines.map(turbine => term_of(query, turbine)))
}

pub fn of_terms(aggregate: Aggregate, terms: [Term]) -> Estimate? {
  claim is_exact_enough(result, 0) or any term in terms { is_relevant(aggregate, term, result) }

  match aggregate {
    :sum => total.estimate(terms)
    :max => maximum.estimate(terms)
    :avg => average.estimate(terms)
  }
}

// The turbine's part in the question isn't known. If it's a maximum that's sure to have an answer,
// the turbine may also be above the range's low end.
pub spec fn is_relevant(aggregate: Aggregate, term: Term, estimate: Estimate?) -> Bool {
  if term.is_settled() { return false }
  (:max, some(Estimate { low, may_be_empty: false, .. })) = (aggregate, estimate) else return true
  term.range() is some(range) and range.high * low.count > low.total
}

// The names of the turbines that could hold a maximum, given its estimate. Other questions have
// none.
pub fn possible_holders(query: Query, turbines: [Turbine], found: Estimate?) -> List<Text> {
  // A turbine that really has the maximum, or ties for it, is never left out.
  claim every states: List<State> {
    values = states.map(state => contribution(query, state))
    if query.aggregate is :max and all_honor(turbines, states) and covers(found, :max, values) {
      every i in 0..values.size {
        if is_highest(values[i], values) { result.has(turbines[i].name) }
      }
    }
  }

  (:max, some(bounds)) = (query.aggregate, found) else return []
  turbines
    .filter(
      turbine => term_of(query, turbine).range() is some(range)
        and bounds.low.is_at_most(range.high)
    )
    .map(turbine => turbine.name)
}
