// A question, such as "sum power where wind > 12 and bearing <= 80".
import ./amounts { Value }
import ./fleet { Fleet }
import ./lines { refuse }

pub type Aggregate = sum | max | avg

pub table Comparison | symbol: Str {
  at_most            | "<="
  at_least           | ">="
  below              | "<"
  above              | ">"
}

pub data Condition { sensor: Text, comparison: Comparison, threshold: Value }

// It covers each turbine that has all the sensors named here, and meets all the conditions.
pub data Query { aggregate: Aggregate, sensor: Text, conditions: List<Condition> = [] }

pub fn Query.parse(text: Str) -> Query {
  words = text.words().list()
  if words.size < 2 or (words.size > 2 and words[2] != "where") {
    refuse("a question is like 'sum power' or 'avg power where wind > 12 and bearing <= 80'")
  }

  aggregate = Aggregate.from_name(words[0])
    else refuse("'{words[0]}' isn't one of {Aggregate.all.map(each => each.name).join(", ")}")
  var query = Query { aggregate, sensor: lines.parse_name(words[1]) }
  if words.size > 2 {
    for part in words[3..].join(" ").split_text(" and ") {
      query.conditions.push(parse_condition(part))
    }
  }

  query
}

fn parse_condition(text: Str) -> Condition {
  for comparison in Comparison.all {  // The table has "<=" before "<", so the longer one wins.
    (sensor, some(number)) = text.cut_text(comparison.symbol) else continue
    threshold =
      amounts.parse_value(number.trim()) else refuse("'{number.trim()}' isn't {amounts.value_rule}")
    return Condition { sensor: lines.parse_name(sensor.trim()), comparison, threshold }
  }

  refuse("'{text}' isn't a condition: compare a sensor with a number, by <, <=, > or >=")
}

// Refuses a sensor that no turbine has. It's likely a typo, which would otherwise sum to 0.
pub fn Query.check_sensors(self, fleet: Fleet) {
  for sensor in [@sensor] + @conditions.map(condition => condition.sensor) {
    if not fleet.turbines.any(turbine => turbine.readings.has(sensor)) {
      refuse("no turbine has a sensor called {sensor}")
    }
  }
}
