// Answers a question to a tolerance or a budget, by rounds of calls to turbines.
import ./aggregates { is_relevant }
import ./blame { Blame }
import ./bounds
import ./estimates { Estimate }
import ./fleet { Fleet, Turbine, has_recorded, is_in_order }
import ./ledger { Call, Ledger, Turbines, are_truthful, listed, made }
import ./pacing { Pacing }
import ./planning { Access, Budget, Candidate, Goal, may_buy, may_follow }
import ./query { Aggregate, Query }
import ./terms { term_of }
import ./truth { State, all_honor, contribution, covers, honors, is_exact_enough, is_no_better }
import ./verdicts { Shortage, Verdict, reason_to_stop }

// `blame` has the turbines that the verdict names, if any.
pub data Answer { estimate: Estimate?, verdict: Verdict, calls: List<Call>, blame: Blame }

pub fn Answer.cost(self) -> Int { @calls.sum(call => call.cost) }

// What the turbines tell is recorded in `fleet`. Those that are named in `skipped` aren't called.
pub fn answer(
  edit fleet: Fleet,
  query: Query,
  goal: Goal,
  skipped: Set<Text>,
  pacing: Pacing = Pacing {},
) -> Answer {
  // The answer is the bounds of what's now stored.
  claim result.estimate == bounds.estimate(query, fleet.turbines)

  // If the turbines were within their bounds and told the truth, then they're within what's now
  // stored, and the true answer is inside the range.
  claim every states: List<State> {
    if all_honor(old fleet.turbines, states) and are_truthful(result.calls, states) {
      all_honor(fleet.turbines, states)
        and covers(
          result.estimate,
          query.aggregate,
          states.map(state => contribution(query, state)),
        )
    }
  }

  // The precision is said to be met exactly when it is.
  claim (result.verdict is :met)
    == (goal is :within(tolerance, _) and is_exact_enough(result.estimate, tolerance))

  // If it isn't met, then the budget stopped it, or some turbine is blamed.
  claim if result.verdict is :over_budget(_) { goal is :within(_, some(_)) }
  claim (result.verdict is :spent(_)) == (goal is :narrowest(_))
  claim if result.verdict is :out_of_reach(_) { not result.blame.is_empty() }
  claim every name in result.blame.unreachable {
    any call in result.calls { call.turbine == name and not call.is_answered }
  }

  // A turbine is blamed as skipped only if it was, and is relevant. If the precision is out of
  // reach, each such turbine is.
  claim every name in result.blame.skipped { skipped.has(name) }
  claim every turbine in fleet.turbines {
    is_missed = is_missed_for(query, result, skipped, turbine)
    if result.blame.skipped.has(turbine.name) {
      is_missed
    } else {
      not (is_missed and result.verdict is :out_of_reach(_))
    }
  }

  // Nor would calling any or all of the other turbines have met it, or any tolerance below
  // the least width, whatever values within their bounds they had told.
  claim if result.verdict is :out_of_reach(least_width) {
    every later: List<Turbine> {
      every states: List<State> {
        if bounds.estimate(query, later) returns found {
          if may_learn(later, fleet.turbines, states, query, result, skipped) {
            not is_exact_enough(found, goal.tolerance()) and is_no_better(found, least_width)
          }
        }
      }
    }
  }

  // The calls never cost more than the budget, and what's said to be left is the rest of it.
  claim if goal is :within(_, some(budget)) | :narrowest(budget) {
    cost = result.calls.sum(call => call.cost)
    cost <= budget and match result.verdict {
      :over_budget(Shortage { left, .. }) | :spent(left) => left == budget - cost
      :met | :out_of_reach(_) => true
    }
  }

  // If the budget is blamed, then the price that's given is more than what's left. With no price,
  // not even calling every turbine that what's left could pay for would have met the precision,
  // leaving aside those that were skipped and are relevant.
  claim if result.verdict is :over_budget(Shortage { left, price: some(price) }) { price > left }
  claim if result.verdict is :over_budget(Shortage { left, price: none }) {
    every later: List<Turbine> {
      every states: List<State> {
        if bounds.estimate(query, later) returns found {
          if may_learn(later, fleet.turbines, states, query, result, skipped)
              and keeps_dearer(later, fleet.turbines, left) {
            not is_exact_enough(found, goal.tolerance())
          }
        }
      }
    }
  }

  // With a budget alone, the answer is exact, or no calls that it can still afford would change it,
  // leaving aside the turbines that were skipped and are relevant.
  claim if result.verdict is :spent(left) and not is_exact_enough(result.estimate, 0) {
    every later: List<Turbine> {
      every states: List<State> {
        if bounds.estimate(query, later) returns found {
          if may_learn(later, fleet.turbines, states, query, result, skipped)
              and keeps_dearer(later, fleet.turbines, left) {
            found == result.estimate
          }
        }
      }
    }
  }

  // Nothing is refreshed when the stored ranges already suffice.
  claim if is_exact_enough(bounds.estimate(query, old fleet.turbines), goal.tolerance()) {
    Turbines.call never called and result.calls.is_empty()
  }

  // A turbine that's skipped is never called, and isn't on the bill.
  claim every call in Turbines.call.calls { not skipped.has(call.args.turbine) }
  claim every call in result.calls { not skipped.has(call.turbine) }

  // The calls that are listed are those that were made, and no turbine is called twice.
  claim identical(listed(result.calls), made(Turbines.call.calls))
  claim Turbines.call.calls.all_distinct(call => call.args.turbine)

  // Each is charged at its turbine's cost, and its reply is stored with that turbine.
  claim fleet.now == old fleet.now and fleet.turbines.size == old fleet.turbines.size
  claim every call in result.calls {
    call.index < fleet.turbines.size
      and call.explains(fleet.turbines[call.index], (old fleet.turbines)[call.index])
  }

  // Nothing else changes.
  claim every index, turbine in fleet.turbines {
    identical(turbine, (old fleet.turbines)[index])
      or any call in result.calls { call.index == index }
  }

  var ledger = Ledger(fleet, goal.budget(), skipped), rounds = 0
  loop {
    invariant ledger.accounts_for(fleet, old fleet)
    invariant identical(listed(ledger.calls), made(Turbines.call.calls))
    invariant ledger.budget == goal.budget() and ledger.keeps_budget()
    invariant identical(ledger.skipped, skipped) and ledger.keeps_skips()
    invariant if is_exact_enough(bounds.estimate(query, old fleet.turbines), goal.tolerance()) {
      ledger.calls.is_empty() and identical(fleet, old fleet)
    }

    proof ledger.keeps_truth(fleet, old fleet)
    estimate = bounds.estimate(query, fleet.turbines)
    candidates = candidates_of(query, fleet.turbines, ledger)
    rest = goal.after_spending(ledger.spent)
    if reason_to_stop(query.aggregate, estimate, candidates, rest) is some(verdict) {
      blame = Blame(verdict, query.aggregate, estimate, candidates, fleet.turbines, ledger.calls)
      proof ledger.names_differ(fleet, old fleet)
      return Answer { estimate, verdict, calls: ledger.calls, blame }
    }

    pace = pacing.pace(rounds, candidates.size, aggregates.has_price(query.aggregate, candidates))
    calls_before = ledger.calls.size
    aggregates.run_round(query.aggregate, candidates, rest, pace, index => {
      invariant ledger.accounts_for(fleet, old fleet)

      ledger.call_once(edit fleet, index)
      if ledger.has_reply(index) { term_of(query, fleet.turbines[index]) } else { none }
    })

    if ledger.calls.size == calls_before { panic("a planner makes a call whenever one could help") }
    rounds += 1
  }
}

fn candidates_of(query: Query, turbines: [Turbine], ledger: Ledger) -> List<Candidate> {
  proved require ledger.call_of.size == turbines.size
  claim describes(result, query, turbines, ledger)

  List.filled_by(turbines.size, index => {
    turbine = turbines[index]
    access: Access = if ledger.skipped.has(turbine.name) {
      :skipped
    } else if ledger.is_unreachable(index) {
      :unreachable
    } else {
      :callable
    }

    Candidate { term: term_of(query, turbine), cost: turbine.cost, access }
  })
}

// Whether more calls could turn `turbines` into `later`. Each turbine is as it was, or else it has
// told values that are within its bounds, and isn't one that failed to answer or was skipped and is
// relevant.
spec fn may_learn(
  later: [Turbine],
  turbines: [Turbine],
  states: [State],
  query: Query,
  found: Answer,
  skipped: Set<Text>,
) -> Bool {
  later.size == turbines.size and states.size == turbines.size and every i in 0..later.size {
    identical(later[i], turbines[i])
      or (honors(turbines[i], states[i])
        and has_recorded(later[i], turbines[i], states[i])
        and not is_missed_for(query, found, skipped, turbines[i])
        and every call in found.calls { call.index != i or call.is_answered })
  }
}

spec fn is_missed_for(query: Query, found: Answer, skipped: Set<Text>, turbine: Turbine) -> Bool {
  skipped.has(turbine.name)
    and is_relevant(query.aggregate, term_of(query, turbine), found.estimate)
}

// Each turbine that costs more than what's left is as it was.
spec fn keeps_dearer(later: [Turbine], turbines: [Turbine], left: Int) -> Bool {
  later.size == turbines.size
    and every i in 0..later.size { turbines[i].cost <= left or identical(later[i], turbines[i]) }
}

spec fn describes(
  candidates: [Candidate],
  query: Query,
  turbines: [Turbine],
  ledger: Ledger,
) -> Bool {
  candidates.size == turbines.size
    and ledger.call_of.size == turbines.size
    and every i, candidate in candidates {
      candidate.term == term_of(query, turbines[i])
        and candidate.cost == turbines[i].cost
        and candidate.access
          == if ledger.skipped.has(turbines[i].name) {
            Access.skipped
          } else if ledger.call_of[i] is some(at) and ledger.calls.get(at)?.is_answered == false {
            Access.unreachable
          } else {
            Access.callable
          }
    }
}
