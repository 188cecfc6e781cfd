// The scripted turbines, and the reports that they send as time passes.
import ./amounts { Range, Value }
import ./fleet { Fleet, Tick }
import ./ledger { Turbines }
import ./script { Event, Link }

// `values` is empty until the script first gives some.
data Machine { link: Link = :up, values: Map<Text, Value> = Map() }

// The turbines as they really are at one tick.
pub type Sea { machines: Map<Text, Machine> = Map() }

pub Sea is Turbines {
  fn call(self, turbine: Str) -> Turbines.call {
    machine = @machines.get(turbine) else return :no_answer
    if machine.values.is_empty() or not machine.link.answers_calls { return :no_answer }
    :answered(machine.values)
  }
}

// A value that left its range, and the range that was then agreed.
pub data Report { tick: Tick, turbine: Text, sensor: Text, value: Value, agreed: Range }

// Plays the script up to `until`, where it leaves the fleet's clock. The fleet hears the reports
// that are due from its own tick on. It has heard the earlier ones already.
pub fn play(events: [Event], edit fleet: Fleet, until: Tick) -> (Sea, List<Report>) {
  require until >= fleet.now

  start = fleet.now
  fleet.move_clock(until)
  var sea = Sea {}, reports = List<Report>()

  // All the lines of one tick take effect together, so no turbine reports a value that it never
  // had.
  played = events[..events.partition_point(event => event.tick <= until)]
  for group in played.chunks_by(event => max(event.tick, start)) {
    for event in group { sea.apply(fleet.turbines[event.turbine].name, event) }
    for event in group {
      sea.send_reports(edit fleet, event.turbine, max(event.tick, start), edit reports)
    }
  }

  (sea, reports)
}

fn Sea.apply(edit self, name: Str, event: Event) {
  edit machine = @machines.get_or_insert(name, Machine {})
  if event.link is some(link) { machine.link = link }
  for sensor, value in event.values { machine.values[sensor] = value }
}

fn Sea.send_reports(self, edit fleet: Fleet, index: Size, tick: Tick, edit reports: List<Report>) {
  machine = @machines.get(fleet.turbines[index].name) else panic("its event has been applied")
  if not machine.link.sends_reports { return }
  for sensor, value in machine.values {
    if agreed_range(fleet, index, sensor).has(value) { continue }
    fleet.record_report(index, sensor, value, tick)
    agreed = agreed_range(fleet, index, sensor)
    reports.push(Report { tick, turbine: fleet.turbines[index].name, sensor, value, agreed })
  }
}

fn agreed_range(fleet: Fleet, index: Size, sensor: Str) -> Range {
  fleet.turbines[index].readings.get(sensor)?.agreed else panic("the script was checked")
}
