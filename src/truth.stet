// What a question's true answer is, for claims. Nothing here runs, or shares code with the engine.
import ./amounts { Value }
import ./estimates { Estimate, Fraction }
import ./fleet { Turbine }
import ./query { Aggregate, Condition, Query }

// The real values of one turbine's sensors.
pub type State = Map<Text, Value>

// The turbine has the sensors that the shore thinks it has, each within its bounds.
pub spec fn honors(turbine: Turbine, state: State) -> Bool {
  every sensor: Text {
    match (turbine.readings.get(sensor), state.get(sensor)) {
      (some(reading), some(value)) => match reading.exact {
        some(told) => value == told
        none => reading.agreed.low <= value <= reading.agreed.high
      }
      (none, none) => true
      else => false
    }
  }
}

pub spec fn all_honor(turbines: [Turbine], states: [State]) -> Bool {
  states.size == turbines.size and every i in 0..states.size { honors(turbines[i], states[i]) }
}

// Like `honors`, but going by the agreed ranges alone. They're all that holds at a later tick.
pub spec fn keeps_agreement(turbine: Turbine, state: State) -> Bool {
  every sensor: Text {
    match (turbine.readings.get(sensor), state.get(sensor)) {
      (some(reading), some(value)) => reading.agreed.low <= value <= reading.agreed.high
      (none, none) => true
      else => false
    }
  }
}

pub spec fn is_exact(turbine: Turbine) -> Bool {
  every sensor: Text {
    if turbine.readings.get(sensor) is some(reading) { reading.exact is not none }
  }
}

pub spec fn meets(value: Int, condition: Condition) -> Bool {
  match condition.comparison {
    :at_most => value <= condition.threshold
    :at_least => value >= condition.threshold
    :below => value < condition.threshold
    :above => value > condition.threshold
  }
}

pub spec fn passes(state: State, condition: Condition) -> Bool {
  state.get(condition.sensor) is some(value) and meets(value, condition)
}

// The value that a turbine in this state gives to the answer, or none if it's left out.
pub spec fn contribution(query: Query, state: State) -> Value? {
  if every condition in query.conditions { passes(state, condition) } {
    state.get(query.sensor)
  } else {
    none
  }
}

pub spec fn sum_of(values: [Value?]) -> Int { values.sum(value => value else 0) }
pub spec fn count_of(values: [Value?]) -> Int { values.count(value => value is not none) }

// Whether `total / count` is within the estimate, for a positive count.
pub spec fn is_inside(total: Int, count: Int, estimate: Estimate) -> Bool {
  estimate.low.total * count <= total * estimate.low.count
    and total * estimate.high.count <= estimate.high.total * count
}

pub spec fn is_highest(value: Value?, values: [Value?]) -> Bool {
  value is some(top) and every other in values { (other else top) <= top }
}

// Whether the estimate is right about these contributions: their aggregate is inside it, and
// exists unless it says otherwise.
pub spec fn covers(found: Estimate?, aggregate: Aggregate, values: [Value?]) -> Bool {
  is_empty = every value in values { value is none }
  estimate = found else return aggregate is not :sum and is_empty
  match aggregate {
    :sum => is_inside(sum_of(values), 1, estimate)
    _ if is_empty => estimate.may_be_empty
    :avg => is_inside(sum_of(values), count_of(values), estimate)
    :max => every value in values {
      if value is some(top) and (every other in values { (other else top) <= top }) {
        is_inside(top, 1, estimate)
      }
    }
  }
}

// Either there's surely no answer, or there surely is one and high - low is within the tolerance.
pub spec fn is_exact_enough(found: Estimate?, tolerance: Int) -> Bool {
  Estimate { low, high, may_be_empty } = found else return true
  not may_be_empty
    and high.total * low.count - low.total * high.count <= tolerance * high.count * low.count
}

// No tolerance below `least` is met by this estimate.
pub spec fn is_no_better(found: Estimate?, least: Fraction) -> Bool {
  Estimate { low, high, may_be_empty } = found else return least.total <= 0
  may_be_empty
    or (high.total * low.count - low.total * high.count) * least.count
      >= least.total * high.count * low.count
}
