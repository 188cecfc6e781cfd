// What the shore knows about the turbines.
import ./amounts { Range, Value }
import ./truth { State, honors, keeps_agreement }

// What one call to a turbine costs, in whatever unit the operator pays.
pub type Cost = Int where 0 <= it <= 1_000_000_000

// Time is counted in ticks, and no value changes during one.
pub type Tick = Int where it >= 0

// One sensor of one turbine. The turbine has promised to report if the value leaves `agreed`.
// `exact` is the value, if the turbine has told it during the current tick.
pub data Reading { agreed: Range, exact: Value? = none }

// Where the value lies now, if the turbine keeps its promise.
pub fn Reading.known(self) -> Range {
  if @exact is some(value) { Range { low: value, high: value } } else { @agreed }
}

// Takes in the current value. If that has left the agreed range, the range moves to it.
pub fn Reading.record(edit self, value: Value) {
  claim @exact == value and has_followed(@agreed, old @agreed, value)

  if not @agreed.has(value) { @agreed = @agreed.centered_on(value) }
  @exact = value
}

// The range holds the value, is as wide as before, and has moved only if it had to.
spec fn has_followed(range: Range, before: Range, value: Int) -> Bool {
  range.low <= value <= range.high
    and range.high - range.low == before.high - before.low
    and (range == before or value < before.low or value > before.high)
}

pub data Turbine { name: Text, cost: Cost, readings: Map<Text, Reading> }

// Only this module can change a fleet, so that lookups and saves can rely on its order.
pub type Fleet { pub readonly now: Tick, pub readonly turbines: List<Turbine> }
  claim is_in_order(@turbines)

// The turbines are in order of name, and no two have the same one.
pub spec fn is_in_order(turbines: [Turbine]) -> Bool {
  every j in 0..turbines.size {
    every i in 0..j { turbines[i].name < turbines[j].name }
  }
}

pub spec fn has_distinct_names(turbines: [Turbine]) -> Bool {
  turbines.all_distinct(turbine => turbine.name)
}

pub spec fn lists(turbines: [Turbine], turbine: Turbine) -> Bool {
  any each in turbines { identical(each, turbine) }
}

pub spec fn has_name(turbines: [Turbine], name: Str) -> Bool {
  any each in turbines { each.name == name }
}

// Tests the order of turbines that come from outside.
pub fn check_order(turbines: [Turbine]) -> Bool {
  claim result == is_in_order(turbines)

  for at in 1..turbines.size {
    if turbines[at - 1].name >= turbines[at].name { return false }
  }

  true
}

pub fn Fleet.new(now: Tick = 0, take turbines: List<Turbine> = []) -> Fleet {
  proved require is_in_order(turbines)

  Fleet { now, turbines }
}

// Once time has passed, a value may be anywhere in its agreed range again.
pub fn Fleet.move_clock(edit self, to: Tick) {
  require to >= @now
  claim @now == to
  claim if to == old @now { identical(self, old self) }
  claim @turbines.size == old @turbines.size
  claim if to > old @now {
    every at, turbine in @turbines { has_only_agreed(turbine, (old @turbines)[at]) }
  }

  // No value from an earlier tick is taken for a current one.
  claim every at, turbine in @turbines {
    every state: State {
      if to > old @now and keeps_agreement((old @turbines)[at], state) { honors(turbine, state) }
    }
  }

  if to == @now { return }
  @now = to
  for edit turbine in @turbines {
    for _, edit reading in turbine.readings { reading.exact = none }
  }
}

// The turbine is as it was before, but with no exact values.
spec fn has_only_agreed(turbine: Turbine, before: Turbine) -> Bool {
  turbine.name == before.name and turbine.cost == before.cost and every sensor: Text {
    turbine.readings.get(sensor)
      == before.readings.get(sensor).map(each => Reading { agreed: each.agreed })
  }
}

// Only the readings of the turbine at `index` differ.
pub spec fn differs_only_at(fleet: Fleet, before: Fleet, index: Int) -> Bool {
  fleet.now == before.now
    and fleet.turbines.size == before.turbines.size
    and every at, turbine in fleet.turbines {
      was = before.turbines[at]
      turbine.name == was.name
        and turbine.cost == was.cost
        and (at == index or identical(turbine, was))
    }
}

// Each sensor has taken in its own value from `values`, and no sensor has come or gone.
pub spec fn has_recorded(turbine: Turbine, before: Turbine, values: Map<Text, Value>) -> Bool {
  every sensor: Text {
    match (turbine.readings.get(sensor), before.readings.get(sensor)) {
      (some(reading), some(was)) => values.get(sensor) is some(value)
        and reading.exact == value
        and has_followed(reading.agreed, was.agreed, value)
      (none, none) => true
      else => false
    }
  }
}

// Takes in what one sensor showed at `tick`. A value from an earlier tick is no longer exact.
pub fn Fleet.record_report(edit self, index: Size, sensor: Str, value: Value, tick: Tick) {
  require index < @turbines.size, @turbines[index].readings.has(sensor)
  spec before = old @turbines[index].readings
  claim differs_only_at(self, old self, index)
  claim every other: Text {
    other == sensor or @turbines[index].readings.get(other) == before.get(other)
  }

  claim @turbines[index].readings.get(sensor) is some(reading)
    and before.get(sensor) is some(was)
    and has_followed(reading.agreed, was.agreed, value)
    and reading.exact == if tick == @now { some(value) } else { none }

  is_current = tick == @now
  edit reading = @turbines[index].readings.get(sensor) else panic("it has the sensor")
  reading.record(value)
  if not is_current { reading.exact = none }
}

// Takes in the current values of all a turbine's sensors.
pub fn Fleet.record_reply(edit self, index: Size, values: Map<Text, Value>) {
  require index < @turbines.size
  claim differs_only_at(self, old self, index)
  claim has_recorded(@turbines[index], old @turbines[index], values)

  @turbines[index].record_all(values)
}

fn Turbine.record_all(edit self, values: Map<Text, Value>) {
  claim @name == old @name and @cost == old @cost and has_recorded(self, old self, values)

  for sensor, edit reading in @readings {
    reading.record(values.get(sensor) else panic("the reply has every sensor"))
  }
}

// Adds these turbines. Each replaces any that has its name.
pub fn Fleet.put_all(edit self, take turbines: List<Turbine>) {
  proved require has_distinct_names(turbines)
  claim @now == old @now
  claim every turbine: Turbine {
    lists(@turbines, turbine)
      == (lists(turbines, turbine)
        or (lists(old @turbines, turbine) and not has_name(turbines, turbine.name)))
  }

  @remove_all(Set.of(turbines.map(turbine => turbine.name)))
  @turbines.append(turbines)
  @turbines.sort_by(turbine => turbine.name[..])
}

// A sensor whose agreed range is replaced by one that leaves out some of it.
pub data DroppedRange { turbine: Text, sensor: Text, before: Range, after: Range }

// What `put_all` would drop of the agreed ranges, in order of turbine and then sensor.
pub fn Fleet.dropped_ranges(self, turbines: [Turbine]) -> List<DroppedRange> {
  claim every loaded in turbines {
    every stored in @turbines {
      if stored.name == loaded.name { lists_drops(result, stored, loaded) }
    }
  }

  var drops = List<DroppedRange>()
  for at, loaded in turbines {
    invariant every done in turbines[..at] {
      every stored in @turbines {
        if stored.name == done.name { lists_drops(drops, stored, done) }
      }
    }

    if @find(loaded.name) is some(index) { drops.append(@turbines[index].dropped_ranges(loaded)) }
  }

  drops.sorted_by(drop => (drop.turbine[..], drop.sensor[..]))
}

fn Turbine.dropped_ranges(self, loaded: Turbine) -> List<DroppedRange> {
  claim lists_drops(result, self, loaded)

  loaded.readings.filter_map((sensor, reading) => {
    (before, after) = (try @readings.get(sensor)?.agreed, reading.agreed)
    if after.has(before.low) and after.has(before.high) { return none }
    DroppedRange { turbine: @name, sensor, before, after }
  })
}

// Each sensor that's kept has all of its old range, or else it's listed with both ranges.
spec fn lists_drops(drops: [DroppedRange], stored: Turbine, loaded: Turbine) -> Bool {
  every sensor: Text {
    if (stored.readings.get(sensor), loaded.readings.get(sensor)) is (some(was), some(now)) {
      (now.agreed.low <= was.agreed.low and was.agreed.high <= now.agreed.high)
        or drops.has(DroppedRange {
          turbine: stored.name,
          sensor,
          before: was.agreed,
          after: now.agreed,
        })
    }
  }
}

// Removes the turbines that have these names. Other names are ignored.
pub fn Fleet.remove_all(edit self, names: Set<Text>) {
  claim @now == old @now
  claim identical(@turbines, (old @turbines).filter(turbine => not names.has(turbine.name)))

  @turbines.retain(turbine => not names.has(turbine.name))
}

pub fn Fleet.find(self, name: Str) -> Size? {
  claim match result {
    some(index) => index < @turbines.size and @turbines[index].name == name
    none => every turbine in @turbines { turbine.name != name }
  }

  index = @turbines.partition_point(turbine => turbine.name < name)
  if index < @turbines.size and @turbines[index].name == name { index } else { none }
}
