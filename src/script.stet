// A script says what the turbines really do. Each line holds from its tick until another changes
// it:
//
//     0 A1 power=4100 bearing=63.5
//     4 A1 power=4350
//     9 A1 down
import ./amounts { Value }
import ./fleet { Fleet, Tick }
import ./lines { refuse }

pub table Link | answers_calls: Bool | sends_reports: Bool {
  up           | true                | true
  silent       | true                | false  // It breaks its promise to report.
  down         | false               | false
}

// `turbine` is a position in the fleet that the script was read for.
pub data Event { tick: Tick, turbine: Size, link: Link?, values: Map<Text, Value> }

// Returns the events in order of time. The first values that a turbine gets cover all its sensors.
pub fn parse(text: Str, fleet: Fleet) -> List<Event> {
  var events = List<Event>(), has_values = List.filled(fleet.turbines.size, false)
  lines.each_line(text, words => {
    event = parse_event(words, fleet)
    if events.last() is some(previous) and event.tick < previous.tick {
      refuse("tick {event.tick} comes after tick {previous.tick}")
    }

    if not event.values.is_empty() and not has_values[event.turbine] {
      for sensor, _ in fleet.turbines[event.turbine].readings {
        if not event.values.has(sensor) { refuse("{words[1]}'s first values leave out {sensor}") }
      }

      has_values[event.turbine] = true
    }

    events.push(event)
  })

  events
}

fn parse_event(words: [Str], fleet: Fleet) -> Event {
  if words.size < 3 {
    refuse("expected TICK TURBINE, then up, silent, down or SENSOR=VALUE ...")
  }

  tick = parse_tick(words[0]) else refuse("'{words[0]}' isn't a tick: use a whole number from 0")
  turbine = fleet.find(words[1]) else refuse("the database has no turbine called {words[1]}")
  link = Link.from_name(words[2])
  var values = Map<Text, Value>()
  for sensor, text in lines.parse_sensors(if link is none { words[2..] } else { words[3..] }) {
    if not fleet.turbines[turbine].readings.has(sensor) {
      refuse("{words[1]} has no sensor called {sensor}")
    }

    values[sensor] = amounts.parse_value(text) else refuse("'{text}' isn't {amounts.value_rule}")
  }

  Event { tick, turbine, link, values }
}

fn parse_tick(word: Str) -> Tick? { Tick.of(try word.to_int()) }
