// Picks the turbines that a verdict names as being in the way of the precision.
import ./aggregates { may_matter }
import ./estimates { Estimate }
import ./fleet { Turbine }
import ./ledger { Call }
import ./planning { Candidate }
import ./query { Aggregate }
import ./verdicts { Verdict }

// The `unreachable` are in the order that they were called, and the `skipped` in order of name.
pub data Blame { unreachable: List<Text> = [], skipped: List<Text> = [] }

pub fn Blame.is_empty(self) -> Bool { @unreachable.is_empty() and @skipped.is_empty() }

// There's a candidate for each of the turbines.
pub fn Blame.new(
  verdict: Verdict,
  aggregate: Aggregate,
  estimate: Estimate?,
  candidates: [Candidate],
  turbines: [Turbine],
  calls: [Call],
) -> Blame {
  is_named = candidates.map(candidate => is_in_the_way(candidate, verdict, aggregate, estimate))
  var skipped = List<Text>()
  for index, turbine in turbines {
    if is_named[index] and candidates[index].access is :skipped { skipped.push(turbine.name) }
  }

  Blame {
    unreachable: calls.filter(call => is_named[call.index]).map(call => call.turbine),
    skipped,
  }
}

fn is_in_the_way(
  candidate: Candidate,
  verdict: Verdict,
  aggregate: Aggregate,
  estimate: Estimate?,
) -> Bool {
  match (verdict, candidate.access) {
    (:out_of_reach(_), :unreachable) => true
    (:out_of_reach(_), :skipped) => may_matter(aggregate, candidate.term, estimate)

    // While such a turbine is undecided, it isn't known whether more money would help an average.
    (:over_budget(_), :unreachable | :skipped) => aggregate is :avg and candidate.term is :maybe(_)
    (:met | :spent(_), _) | (_, :callable | :too_dear) => false
  }
}
