// What one turbine may contribute to a question, going by its stored ranges.
import ./amounts { Range, Value }
import ./fleet { Turbine }
import ./query { Condition, Query }
import ./truth { State, contribution, honors, is_exact, meets }

// Whether the turbine passes the filter, and where its value lies if it does.
pub type Term = excluded | maybe(Range) | sure(Range)

// Whether the turbine could contribute this value, where none means that it's left out.
pub spec fn Term.admits(self, value: Value?) -> Bool {
  match self {
    :excluded => value is none
    :maybe(range) => if value is some(v) { range.low <= v <= range.high } else { true }
    :sure(range) => value is some(v) and range.low <= v <= range.high
  }
}

// Whether there's no doubt about what the turbine contributes.
pub spec fn Term.is_settled(self) -> Bool {
  self is :excluded or (self is :sure(range) and range.low == range.high)
}

// Whether this could become `later` once the turbine's values are known exactly.
pub spec fn Term.may_settle_as(self, later: Term) -> Bool {
  match later {
    :excluded => @admits(none)
    :maybe(_) => false
    :sure(range) => range.low == range.high and @admits(range.low)
  }
}

pub spec fn all_admit(terms: [Term], values: [Value?]) -> Bool {
  terms.size == values.size and every i in 0..terms.size { terms[i].admits(values[i]) }
}

// Whether the turbine's values could tell anything new.
pub fn Term.is_in_doubt(self) -> Bool {
  match self {
    :excluded => false
    :maybe(_) => true
    :sure(range) => range.low < range.high
  }
}

pub fn Term.range(self) -> Range? {
  match self {
    :excluded => none
    :maybe(range) | :sure(range) => range
  }
}

pub fn Term.sure_range(self) -> Range? {
  if self is :sure(range) { range } else { none }
}

pub fn Term.negated(self) -> Term {
  match self {
    :excluded => :excluded
    :maybe(range) => :maybe(range.negated())
    :sure(range) => :sure(range.negated())
  }
}

pub fn term_of(query: Query, turbine: Turbine) -> Term {
  claim every state: State {
    if honors(turbine, state) { result.admits(contribution(query, state)) }
  }

  claim if is_exact(turbine) { result.is_settled() }

  var is_sure = true
  for condition in query.conditions {
    reading = turbine.readings.get(condition.sensor) else return :excluded
    passing =
      passing_part(reading.known(), condition.sensor, query.conditions) else return :excluded
    if passing != reading.known() { is_sure = false }
  }

  measured = turbine.readings.get(query.sensor) else return :excluded
  range = passing_part(measured.known(), query.sensor, query.conditions) else return :excluded
  if is_sure { :sure(range) } else { :maybe(range) }
}

// The part of a sensor's range that meets all the conditions on that sensor.
fn passing_part(range: Range, sensor: Str, conditions: [Condition]) -> Range? {
  claim every value: Value {
    (result is some(part) and part.low <= value <= part.high)
      == (range.low <= value <= range.high
        and every condition in conditions { condition.sensor != sensor or meets(value, condition) })
  }

  var low: Int = range.low, high: Int = range.high
  for condition in conditions {
    if condition.sensor != sensor { continue }
    match condition.comparison {
      :at_most => high = min(high, condition.threshold)
      :at_least => low = max(low, condition.threshold)
      :below => high = min(high, condition.threshold - 1)
      :above => low = max(low, condition.threshold + 1)
    }
  }

  if low <= high { Range { low, high } } else { none }
}
