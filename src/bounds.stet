// The bounds that the stored ranges put on a question's answer.
import ./estimates { Estimate }
import ./fleet { Turbine }
import ./query { Query }
import ./terms { term_of }
import ./total

pub fn estimate(query: Query, turbines: [Turbine]) -> Estimate {
  terms = turbines.map(turbine => term_of(query, turbine))
  match query.aggregate {
    :sum => total.estimate(terms)
  }
}
