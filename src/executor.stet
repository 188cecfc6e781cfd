// Answers a question to a tolerance or a budget, by rounds of calls to turbines.
//
// Before each round, verdicts.stet says whether to stop. If so, blame.stet picks the turbines to
// name. If not, pacing.stet says how long the next plan is kept, and aggregates.stet hands the
// round to a planner, whose calls go through the ledger.
part executor/promises, executor/proofs

import ./aggregates
import ./blame { Blame, agree_with }
import ./bounds { is_relevant }
import ./estimates { Estimate }
import ./fleet { Fleet, Turbine, has_recorded }
import ./ledger { Call, Ledger, Turbines, are_truthful, listed, made }
import ./maximum
import ./pacing { Pacing }
import ./planning { Access, Candidate, Goal }
import ./query { Query }
import ./terms { Term, term_of }
import ./truth { State, all_honor, contribution, covers, honors, is_exact_enough }
import ./verdicts { Shortage, Verdict, reason_to_stop }

// `blame` has the turbines that the verdict names, if any.
pub data Answer { estimate: Estimate?, verdict: Verdict, calls: List<Call>, blame: Blame }

pub fn Answer.cost(self) -> Int { @calls.sum(call => call.cost) }

// What the turbines tell is recorded in `fleet`. Those that are named in `skipped` aren't called.
pub fn answer(
  edit fleet: Fleet,
  query: Query,
  goal: Goal,
  skipped: Set<Text>,
  pacing: Pacing = Pacing {},
) -> Answer {
  // executor/promises.stet spells out the terms of these claims.
  claim result.estimate == bounds.estimate(query, fleet.turbines)
  claim result.holds_the_truth(query, fleet.turbines, old fleet.turbines)
  claim result.has_fitting_verdict(goal)
  claim result.keeps_budget(goal)
  claim result.blames_fairly(query, fleet.turbines, skipped)
  claim result.explains(fleet, old fleet)

  // It never stops short while further calls could help.
  claim every later: List<Turbine> {
    if bounds.estimate(query, later) returns found {
      if result.may_learn(later, fleet.turbines, query, skipped) {
        result.verdict.stands(result.estimate, found, goal.tolerance())
      }
    }
  }

  // Nothing is refreshed when the stored ranges already suffice.
  claim if is_exact_enough(bounds.estimate(query, old fleet.turbines), goal.tolerance()) {
    Turbines.call never called and result.calls.is_empty()
  }

  // A turbine that's skipped is never called, and isn't on the bill.
  claim every call in Turbines.call.calls { not skipped.has(call.args.turbine) }
  claim every call in result.calls { not skipped.has(call.turbine) }

  // The calls that are listed are those that were made, and no turbine is called twice.
  claim identical(listed(result.calls), made(Turbines.call.calls))
  claim Turbines.call.calls.all_distinct(call => call.args.turbine)

  var ledger = Ledger(fleet, goal.budget(), skipped), rounds = 0
  loop {
    invariant ledger.accounts_for(fleet, old fleet)
    invariant identical(listed(ledger.calls), made(Turbines.call.calls))
    invariant ledger.budget == goal.budget() and ledger.keeps_budget()
    invariant identical(ledger.skipped, skipped) and ledger.keeps_skips()
    invariant if is_exact_enough(bounds.estimate(query, old fleet.turbines), goal.tolerance()) {
      ledger.calls.is_empty() and identical(fleet, old fleet)
    }

    proof ledger.keeps_truth(fleet, old fleet)
    estimate = bounds.estimate(query, fleet.turbines)
    candidates = candidates_of(query, fleet.turbines, ledger)
    rest = goal.after_spending(ledger.spent)
    if reason_to_stop(query.aggregate, estimate, candidates, rest) is some(verdict) {
      proof candidates_agree_with_calls(query, fleet, old fleet, ledger, candidates)
      blame = Blame(verdict, query.aggregate, estimate, candidates, fleet.turbines, ledger.calls)
      proof {
        ledger.names_differ(fleet, old fleet)
        found = Answer { estimate, verdict, calls: ledger.calls, blame }
        later_terms_follow(query, fleet, old fleet, ledger, candidates, found)
      }

      return Answer { estimate, verdict, calls: ledger.calls, blame }
    }

    pace = pacing.pace(rounds, candidates.size, aggregates.has_price(query.aggregate, candidates))
    calls_before = ledger.calls.size
    aggregates.run_round(query.aggregate, candidates, rest, pace, index => {
      invariant ledger.accounts_for(fleet, old fleet)

      ledger.call_once(edit fleet, index)
      if ledger.has_reply(index) { term_of(query, fleet.turbines[index]) } else { none }
    })

    if ledger.calls.size == calls_before { panic("a planner makes a call whenever one could help") }
    rounds += 1
  }
}

fn candidates_of(query: Query, turbines: [Turbine], ledger: Ledger) -> List<Candidate> {
  proved require ledger.call_of.size == turbines.size
  claim describes(result, query, turbines, ledger)

  List.filled_by(turbines.size, index => {
    turbine = turbines[index]
    access: Access = if ledger.skipped.has(turbine.name) {
      :skipped
    } else if ledger.is_unreachable(index) {
      :unreachable
    } else {
      :callable
    }

    Candidate { term: term_of(query, turbine), cost: turbine.cost, access }
  })
}
