// Picks the turbines that a verdict names as being in the way of the precision.
import ./aggregates { has_obstacle, may_matter }
import ./estimates { Estimate }
import ./fleet { Turbine, has_name, is_in_order }
import ./ledger { Call }
import ./planning { Candidate }
import ./query { Aggregate }
import ./verdicts { Verdict }

// The `unreachable` are in the order that they were called, and the `skipped` in order of name.
pub data Blame { unreachable: List<Text> = [], skipped: List<Text> = [] }

pub fn Blame.is_empty(self) -> Bool { @unreachable.is_empty() and @skipped.is_empty() }

pub fn Blame.new(
  verdict: Verdict,
  aggregate: Aggregate,
  estimate: Estimate?,
  candidates: [Candidate],
  turbines: [Turbine],
  calls: [Call],
) -> Blame {
  proved require is_in_order(turbines), candidates.size == turbines.size
  proved require agree_with(candidates, calls)
  claim every i, turbine in turbines {
    result.skipped.has(turbine.name)
      == (candidates[i].access is :skipped
        and is_in_the_way(candidates[i], verdict, aggregate, estimate))
  }

  claim every name in result.skipped { has_name(turbines, name) }
  claim every name in result.unreachable {
    any call in calls { call.turbine == name and not call.is_answered }
  }

  claim if verdict is :out_of_reach(_) and has_obstacle(aggregate, candidates, estimate) {
    not result.is_empty()
  }

  is_named = candidates.map(candidate => is_in_the_way(candidate, verdict, aggregate, estimate))
  var skipped = List<Text>()
  for index, turbine in turbines {
    if is_named[index] and candidates[index].access is :skipped { skipped.push(turbine.name) }
  }

  Blame {
    unreachable: calls.filter(call => is_named[call.index]).map(call => call.turbine),
    skipped,
  }
}

fn is_in_the_way(
  candidate: Candidate,
  verdict: Verdict,
  aggregate: Aggregate,
  estimate: Estimate?,
) -> Bool {
  match (verdict, candidate.access) {
    (:out_of_reach(_), :unreachable) => true
    (:out_of_reach(_), :skipped) => may_matter(aggregate, candidate.term, estimate)

    // While such a turbine is undecided, it isn't known whether more money would help an average.
    (:over_budget(_), :unreachable | :skipped) => aggregate is :avg and candidate.term is :maybe(_)
    (:met | :spent(_), _) | (_, :callable | :too_dear) => false
  }
}

// The unreachable candidates are those whose calls weren't answered. None is marked as too dear,
// and none that was called as skipped.
pub spec fn agree_with(candidates: [Candidate], calls: [Call]) -> Bool {
  (every call in calls {
    candidates.get(call.index) is some(each) and match each.access {
      :callable => call.is_answered
      :unreachable => not call.is_answered
      :skipped | :too_dear => false
    }
  })
    and every index, each in candidates {
      each.access is not :too_dear
        and if each.access is :unreachable {
          any call in calls { call.index == index }
        }
    }
}
