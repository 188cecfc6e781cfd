// The scripted turbines, and the reports that they send as time passes.
import ./amounts { Range, Value }
import ./fleet { Fleet, Tick, Turbine, differs_only_at }
import ./ledger { Turbines }
import ./script { Event, Link }

// `values` is empty until the script first gives some.
data Machine { link: Link = :up, values: Map<Text, Value> = Map() }

// The turbines as they really are at one tick.
pub type Sea { machines: Map<Text, Machine> = Map() }

pub Sea is Turbines {
  fn call(self, turbine: Str) -> Turbines.call {
    machine = @machines.get(turbine) else return :no_answer
    if machine.values.is_empty() or not machine.link.answers_calls { return :no_answer }
    :answered(machine.values)
  }
}

// A value that left its range, and the range that was then agreed.
pub data Report { tick: Tick, turbine: Text, sensor: Text, value: Value, agreed: Range }

// Plays the script up to `until`, where it leaves the fleet's clock. The fleet hears the reports
// that are due from its own tick on. It has heard the earlier ones already.
pub fn play(events: [Event], edit fleet: Fleet, until: Tick) -> (Sea, List<Report>) {
  require until >= fleet.now
  claim fleet.now == until and has_same_turbines(fleet, old fleet)

  // Each turbine that reports is within its agreed ranges.
  claim every turbine in fleet.turbines { result.0.is_within(turbine) }

  // If time has passed, the only exact values are those that were reported at the new tick.
  claim if until > old fleet.now { has_only_reported(fleet, result.1) }

  start = fleet.now
  fleet.move_clock(until)
  var sea = Sea {}, reports = List<Report>()

  // All the lines of one tick take effect together, so no turbine reports a value that it never
  // had.
  played = events[..events.partition_point(event => event.tick <= until)]
  for group in played.chunks_by(event => max(event.tick, start)) {
    // A tick's lines can take only their own turbines out of range, and those then report.
    invariant every turbine in fleet.turbines { sea.is_within(turbine) }
    invariant if until > start { has_only_reported(fleet, reports) }

    for at, event in group {
      invariant every index, turbine in fleet.turbines {
        sea.is_within(turbine) or any each in group[..at] { each.turbine == index }
      }

      sea.apply(fleet.turbines[event.turbine].name, event)
    }

    for at, event in group {
      invariant every index, turbine in fleet.turbines {
        sea.is_within(turbine) or any each in group[at..] { each.turbine == index }
      }

      sea.send_reports(edit fleet, event.turbine, max(event.tick, start), edit reports)
    }
  }

  (sea, reports)
}

fn Sea.apply(edit self, name: Str, event: Event) {
  claim every other: Text {
    other == name or identical(@machines.get(other), (old @machines).get(other))
  }

  edit machine = @machines.get_or_insert(name, Machine {})
  if event.link is some(link) { machine.link = link }
  for sensor, value in event.values { machine.values[sensor] = value }
}

fn Sea.send_reports(self, edit fleet: Fleet, index: Size, tick: Tick, edit reports: List<Report>) {
  require index < fleet.turbines.size
  claim differs_only_at(fleet, old fleet, index) and @is_within(fleet.turbines[index])
  claim if has_only_reported(old fleet, old reports) { has_only_reported(fleet, reports) }

  machine = @machines.get(fleet.turbines[index].name) else panic("its event has been applied")
  if not machine.link.sends_reports { return }
  for sensor, value in machine.values {
    invariant every done, real in machine.values {
      _rest.has(done) or allows(fleet.turbines[index], done, real)
    }

    invariant if has_only_reported(old fleet, old reports) { has_only_reported(fleet, reports) }

    if agreed_range(fleet, index, sensor).has(value) { continue }
    fleet.record_report(index, sensor, value, tick)
    agreed = agreed_range(fleet, index, sensor)
    reports.push(Report { tick, turbine: fleet.turbines[index].name, sensor, value, agreed })
  }
}

fn agreed_range(fleet: Fleet, index: Size, sensor: Str) -> Range {
  fleet.turbines[index].readings.get(sensor)?.agreed else panic("the script was checked")
}

// A sensor whose real value isn't the one that's stored as exact.
pub data Contradiction { turbine: Text, sensor: Text, real: Value, exact: Value }

// Returns the first by the turbine's name, and then by the sensor's.
pub fn Sea.first_contradiction(self, fleet: Fleet) -> Contradiction? {
  claim (result is none) == @agrees_with(fleet)

  for turbine in fleet.turbines {
    machine = @machines.get(turbine.name) else continue
    found = turbine.readings.filter_map((sensor, reading) => {
      exact = try reading.exact
      real = try machine.values.get(sensor)
      if real == exact {
        none
      } else {
        Contradiction { turbine: turbine.name, sensor, real, exact }
      }
    })

    if found.min_by(each => each.sensor[..]) is some(first) { return first }
  }

  none
}

// Wherever a sensor has both a real value and one that's stored as exact, they're the same.
pub spec fn Sea.agrees_with(self, fleet: Fleet) -> Bool {
  every turbine in fleet.turbines {
    every sensor: Text {
      if turbine.readings.get(sensor)?.exact is some(exact) {
        if @machines.get(turbine.name)?.values.get(sensor) is some(real) { real == exact }
      }
    }
  }
}

spec fn has_same_turbines(fleet: Fleet, before: Fleet) -> Bool {
  fleet.turbines.size == before.turbines.size and every index, turbine in fleet.turbines {
    turbine.name == before.turbines[index].name and turbine.cost == before.turbines[index].cost
  }
}

// If the turbine sends reports, then its real values are inside its agreed ranges.
spec fn Sea.is_within(self, turbine: Turbine) -> Bool {
  machine = @machines.get(turbine.name) else return true
  not machine.link.sends_reports
    or every sensor, value in machine.values { allows(turbine, sensor, value) }
}

spec fn allows(turbine: Turbine, sensor: Text, value: Int) -> Bool {
  turbine.readings.get(sensor) is some(reading)
    and reading.agreed.low <= value <= reading.agreed.high
}

spec fn has_only_reported(fleet: Fleet, reports: [Report]) -> Bool {
  every turbine in fleet.turbines {
    every name: Text {
      if turbine.readings.get(name)?.exact is some(exact) {
        any report in reports {
          report.tick == fleet.now
            and report.turbine == turbine.name
            and report.sensor == name
            and report.value == exact
        }
      }
    }
  }
}
