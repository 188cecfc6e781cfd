// The bounds that the stored ranges put on a question's answer.
import ./average
import ./estimates { Estimate }
import ./fleet { Turbine }
import ./maximum
import ./query { Query }
import ./terms { term_of }
import ./total

// Returns none if there's no answer, because it's a maximum or an average of no turbines.
pub fn estimate(query: Query, turbines: [Turbine]) -> Estimate? {
  terms = turbines.map(turbine => term_of(query, turbine))
  match query.aggregate {
    :sum => total.estimate(terms)
    :max => maximum.estimate(terms)
    :avg => average.estimate(terms)
  }
}
