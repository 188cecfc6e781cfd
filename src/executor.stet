// Answers a question to a tolerance, by rounds of calls to turbines.
import ./average
import ./bounds
import ./estimates { Estimate, Fraction }
import ./fleet { Fleet }
import ./ledger { Call, Ledger, Turbines, are_truthful, listed, made }
import ./maximum
import ./planning { Candidate, Round, Tolerance }
import ./query { Aggregate, Query }
import ./terms { Term, term_of }
import ./total
import ./truth { State, all_honor, contribution, covers, is_exact_enough }

// `least_width` is a width that no further calls could get under.
pub type Verdict = met | out_of_reach(least_width: Fraction)

pub data Answer { estimate: Estimate?, verdict: Verdict, calls: List<Call> }

pub fn Answer.cost(self) -> Int { @calls.sum(call => call.cost) }

// Each round looks at the whole fleet. So after this many, a plan is kept for longer and longer,
// or a large outage would take a round for every turbine.
const usual_careful_rounds = 32

// What the turbines tell is recorded in `fleet`.
pub fn answer(
  edit fleet: Fleet,
  query: Query,
  tolerance: Tolerance,
  careful_rounds: Int = usual_careful_rounds,
) -> Answer {
  // The answer is the bounds of what's now stored.
  claim result.estimate == bounds.estimate(query, fleet.turbines)

  // If the turbines were within their bounds and told the truth, then they're within what's now
  // stored, and the true answer is inside the range.
  claim every states: List<State> {
    if all_honor(old fleet.turbines, states) and are_truthful(result.calls, states) {
      all_honor(fleet.turbines, states)
        and covers(
          result.estimate,
          query.aggregate,
          states.map(state => contribution(query, state)),
        )
    }
  }

  // The precision is said to be met exactly when it is.
  claim (result.verdict is :met) == is_exact_enough(result.estimate, tolerance)

  // Nothing is refreshed when the stored ranges already suffice.
  claim if is_exact_enough(bounds.estimate(query, old fleet.turbines), tolerance) {
    Turbines.call never called and result.calls.is_empty()
  }

  // The calls that are listed are those that were made, and no turbine is called twice.
  claim identical(listed(result.calls), made(Turbines.call.calls))
  claim Turbines.call.calls.all_distinct(call => call.args.turbine)

  // Each is charged at its turbine's cost, and its reply is stored with that turbine.
  claim fleet.now == old fleet.now and fleet.turbines.size == old fleet.turbines.size
  claim every call in result.calls {
    call.index < fleet.turbines.size
      and call.explains(fleet.turbines[call.index], (old fleet.turbines)[call.index])
  }

  // Nothing else changes.
  claim every index, turbine in fleet.turbines {
    identical(turbine, (old fleet.turbines)[index])
      or any call in result.calls { call.index == index }
  }

  var ledger = Ledger(fleet), rounds = 0, patience = 1
  loop {
    invariant ledger.accounts_for(fleet, old fleet)
    invariant identical(listed(ledger.calls), made(Turbines.call.calls))

    proof ledger.keeps_truth(fleet, old fleet)
    estimate = bounds.estimate(query, fleet.turbines)
    if suffices(estimate, tolerance) {
      return Answer { estimate, verdict: :met, calls: ledger.calls }
    }

    candidates = List.filled_by(fleet.turbines.size, index => {
      turbine = fleet.turbines[index]
      Candidate {
        term: term_of(query, turbine),
        cost: turbine.cost,
        is_stuck: ledger.is_stuck(index),
      }
    })

    least_width = least_width_of(query.aggregate, candidates)
    if not least_width.is_at_most(tolerance) or not candidates.any(each => each.is_open()) {
      return Answer { estimate, verdict: :out_of_reach(least_width), calls: ledger.calls }
    }

    if rounds >= careful_rounds { patience = min(patience * 2, fleet.turbines.size) }
    calls_before = ledger.calls.size
    narrow(query.aggregate, Round { candidates, tolerance, patience }, index => {
      invariant ledger.accounts_for(fleet, old fleet)

      ledger.call_once(edit fleet, index)
      if ledger.is_stuck(index) { none } else { term_of(query, fleet.turbines[index]) }
    })

    if ledger.calls.size == calls_before { panic("a planner makes a call whenever one could help") }
    rounds += 1
  }
}

// Knowing that there's no answer is exact. Not knowing whether there is one never suffices.
fn suffices(found: Estimate?, tolerance: Tolerance) -> Bool {
  claim result == is_exact_enough(found, tolerance)

  estimate = found else return true
  not estimate.may_be_empty and estimate.width().is_at_most(tolerance)
}

fn least_width_of(aggregate: Aggregate, candidates: [Candidate]) -> Fraction {
  match aggregate {
    :sum => Fraction { total: total.least_width(candidates) }
    :max => Fraction { total: maximum.least_width(candidates) }
    :avg => average.least_width(candidates)
  }
}

// `call` calls the turbine at an index, and returns its new term, or none if it doesn't answer.
fn narrow(aggregate: Aggregate, round: Round, call: fn(Size) -> Term?) {
  match aggregate {
    :sum => total.narrow(round, call)
    :max => maximum.narrow(round, call)
    :avg => average.narrow(round, call)
  }
}
