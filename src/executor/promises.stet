// What an answer promises, in the terms of `answer`'s claims. Nothing here runs.
part of executor

// If the turbines were within their bounds and told the truth, then they're within what's now
// stored, and the true answer is inside the range.
spec fn Answer.holds_the_truth(self, query: Query, turbines: [Turbine], before: [Turbine]) -> Bool {
  every states: List<State> {
    if all_honor(before, states) and are_truthful(@calls, states) {
      all_honor(turbines, states)
        and covers(@estimate, query.aggregate, states.map(state => contribution(query, state)))
    }
  }
}

// The precision is said to be met exactly when it is. If it isn't, then some turbine is blamed, or
// else the budget, and any price that's given is more than what's left.
spec fn Answer.has_fitting_verdict(self, goal: Goal) -> Bool {
  :within(tolerance, budget) = goal else return @verdict is :spent(_)
  is_met = is_exact_enough(@estimate, tolerance)
  match @verdict {
    :met => is_met
    :out_of_reach(_) => not is_met and not @blame.is_empty()
    :over_budget(Shortage { left, price }) => not is_met
      and budget is not none
      and if price is some(needed) { needed > left }
    :spent(_) => false
  }
}

// The calls never cost more than the budget, and what's said to be left is the rest of it.
spec fn Answer.keeps_budget(self, goal: Goal) -> Bool {
  if goal is :within(_, some(budget)) | :narrowest(budget) {
    cost = @calls.sum(call => call.cost)
    cost <= budget and match @verdict {
      :over_budget(Shortage { left, .. }) | :spent(left) => left == budget - cost
      :met | :out_of_reach(_) => true
    }
  }
}

// A turbine is blamed only if it didn't answer, or was skipped and is relevant. An answer that's
// out of reach blames every such skipped one.
spec fn Answer.blames_fairly(self, query: Query, turbines: [Turbine], skipped: Set<Text>) -> Bool {
  (every name in @blame.unreachable {
    any call in @calls { call.turbine == name and not call.is_answered }
  })
    and (every name in @blame.skipped { skipped.has(name) })
    and every turbine in turbines {
      is_blamed = @blame.skipped.has(turbine.name)
      if @does_without(turbine, query, skipped) {
        is_blamed or @verdict is not :out_of_reach(_)
      } else {
        not is_blamed
      }
    }
}

// The turbine was skipped, though it's relevant to the answer.
spec fn Answer.does_without(self, turbine: Turbine, query: Query, skipped: Set<Text>) -> Bool {
  skipped.has(turbine.name) and is_relevant(query.aggregate, term_of(query, turbine), @estimate)
}

// Each call is charged at its turbine's cost, and its reply is stored with that turbine. Nothing
// else has changed.
spec fn Answer.explains(self, fleet: Fleet, before: Fleet) -> Bool {
  fleet.now == before.now
    and fleet.turbines.size == before.turbines.size
    and (every call in @calls {
      call.index < fleet.turbines.size
        and call.explains(fleet.turbines[call.index], before.turbines[call.index])
    })
    and every index, turbine in fleet.turbines {
      identical(turbine, before.turbines[index]) or any call in @calls { call.index == index }
    }
}

// Whether further calls could turn `turbines` into `later`. Each turbine is as it was, or else it
// has told values that are within its bounds. That may be any turbine, even a skipped one, unless
// it failed to answer, the answer does without it, or it costs more than the verdict says is left.
spec fn Answer.may_learn(
  self,
  later: [Turbine],
  turbines: [Turbine],
  query: Query,
  skipped: Set<Text>,
) -> Bool {
  later.size == turbines.size and every i, turbine in turbines {
    identical(later[i], turbine)
      or ((any state: State {
        honors(turbine, state) and has_recorded(later[i], turbine, state)
      })
        and (every call in @calls { call.index != i or call.is_answered })
        and not @does_without(turbine, query, skipped)
        and @verdict.leaves_enough_for(turbine.cost))
  }
}
