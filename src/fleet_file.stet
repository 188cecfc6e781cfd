// The text form of a fleet, which has a line for each turbine:
//
//     A1 cost=3 power=3800..4200 bearing=61..67
import ./amounts { Range }
import ./fleet { Cost, Fleet, Reading, Turbine, has_distinct_names }
import ./lines { refuse }

pub fn parse(text: Str) -> List<Turbine> {
  claim if succeeds { has_distinct_names(result) }

  var turbines = List<Turbine>(), names = Set<Text>()
  lines.each_line(text, words => {
    invariant has_distinct_names(turbines) and every each in turbines { names.has(each.name) }

    turbine = parse_turbine(words)
    if names.has(turbine.name) { refuse("{turbine.name} is listed twice") }
    names.add(turbine.name)
    turbines.push(turbine)
  })

  turbines
}

fn parse_turbine(words: [Str]) -> Turbine {
  if words.size < 3 { refuse("expected TURBINE cost=N SENSOR=LOW..HIGH ...") }
  name = lines.parse_name(words[0])
  cost = parse_cost(words[1])
    else refuse("expected cost=N, with a whole number from 0 to 10^9, but found '{words[1]}'")

  var readings = Map<Text, Reading>()
  for sensor, text in lines.parse_sensors(words[2..]) {
    agreed = Range.parse(text)
      else refuse("{sensor} needs LOW..HIGH, lowest first, each {amounts.value_rule}")
    readings[sensor] = Reading { agreed }
  }

  Turbine { name, cost, readings }
}

fn parse_cost(word: Str) -> Cost? {
  digits = try word.strip_prefix("cost=")
  Cost.of(try digits.to_int())
}

pub fn format(fleet: Fleet) -> Text {
  var text = "# at tick {fleet.now}\n"
  for turbine in fleet.turbines {
    text.add("{turbine.name} cost={turbine.cost}")
    for sensor, reading in turbine.readings { text.add(" {sensor}={reading.agreed}") }
    text.add("\n")
  }

  text
}
