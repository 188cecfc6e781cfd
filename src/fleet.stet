// What the shore knows about the turbines.
import ./amounts { Range, Value }

// What one call to a turbine costs, in whatever unit the operator pays.
pub type Cost = Int where 0 <= it <= 1_000_000_000

// Time is counted in ticks, and no value changes during one.
pub type Tick = Int where it >= 0

// One sensor of one turbine. The turbine has promised to report if the value leaves `agreed`.
// `exact` is the value, if the turbine has told it during the current tick.
pub data Reading { agreed: Range, exact: Value? = none }

// Where the value lies now, if the turbine keeps its promise.
pub fn Reading.known(self) -> Range {
  if @exact is some(value) { Range { low: value, high: value } } else { @agreed }
}

// Takes in the current value. If that has left the agreed range, the range moves to it.
pub fn Reading.record(edit self, value: Value) {
  claim @exact == value and @agreed.low <= value <= @agreed.high
  claim if (old @agreed).has(value) { @agreed == old @agreed }

  if not @agreed.has(value) { @agreed = @agreed.centered_on(value) }
  @exact = value
}

pub data Turbine { name: Text, cost: Cost, readings: Map<Text, Reading> }

// Only this module can change a fleet, so that lookups and saves can rely on its order.
pub type Fleet { pub readonly now: Tick, pub readonly turbines: List<Turbine> }
  claim is_in_order(@turbines)

// The turbines are in order of name, and no two have the same one.
pub spec fn is_in_order(turbines: [Turbine]) -> Bool {
  every j in 0..turbines.size {
    every i in 0..j { turbines[i].name < turbines[j].name }
  }
}

pub spec fn has_distinct_names(turbines: [Turbine]) -> Bool {
  turbines.all_distinct(turbine => turbine.name)
}

pub spec fn lists(turbines: [Turbine], turbine: Turbine) -> Bool {
  any each in turbines { identical(each, turbine) }
}

pub spec fn has_name(turbines: [Turbine], name: Str) -> Bool {
  any each in turbines { each.name == name }
}

// Tests the order of turbines that come from outside.
pub fn check_order(turbines: [Turbine]) -> Bool {
  claim result == is_in_order(turbines)

  for at in 1..turbines.size {
    invariant is_in_order(turbines.first_items(at))

    if turbines[at - 1].name >= turbines[at].name { return false }
  }

  true
}

pub fn Fleet.new(now: Tick = 0, take turbines: List<Turbine> = []) -> Fleet {
  proved require is_in_order(turbines)

  Fleet { now, turbines }
}

// Once time has passed, a value may be anywhere in its agreed range again.
pub fn Fleet.move_clock(edit self, to: Tick) {
  require to >= @now

  if to == @now { return }
  @now = to
  for edit turbine in @turbines {
    for _, edit reading in turbine.readings { reading.exact = none }
  }
}

// Takes in what one sensor showed at `tick`. A value from an earlier tick is no longer exact.
pub fn Fleet.record_report(edit self, index: Size, sensor: Str, value: Value, tick: Tick) {
  require index < @turbines.size, @turbines[index].readings.has(sensor)

  is_current = tick == @now
  edit reading = @turbines[index].readings.get(sensor) else panic("it has the sensor")
  reading.record(value)
  if not is_current { reading.exact = none }
}

// Takes in the current values of all a turbine's sensors.
pub fn Fleet.record_reply(edit self, index: Size, values: Map<Text, Value>) {
  require index < @turbines.size

  for sensor, edit reading in @turbines[index].readings {
    reading.record(values.get(sensor) else panic("the reply has every sensor"))
  }
}

// Adds these turbines. Each replaces any that has its name.
pub fn Fleet.put_all(edit self, take turbines: List<Turbine>) {
  proved require has_distinct_names(turbines)
  claim @now == old @now
  claim every turbine: Turbine {
    lists(@turbines, turbine)
      == (lists(turbines, turbine)
        or (lists(old @turbines, turbine) and not has_name(turbines, turbine.name)))
  }

  @remove_all(Set.of(turbines.map(turbine => turbine.name)))
  @turbines.append(turbines)
  @turbines.sort_by(turbine => turbine.name[..])
}

// Removes the turbines that have these names. Other names are ignored.
pub fn Fleet.remove_all(edit self, names: Set<Text>) {
  claim @now == old @now
  claim identical(@turbines, (old @turbines).filter(turbine => not names.has(turbine.name)))

  @turbines.retain(turbine => not names.has(turbine.name))
}

pub fn Fleet.find(self, name: Str) -> Size? {
  claim match result {
    some(index) => index < @turbines.size and @turbines[index].name == name
    none => every turbine in @turbines { turbine.name != name }
  }

  index = @turbines.partition_point(turbine => turbine.name < name)
  if index < @turbines.size and @turbines[index].name == name { index } else { none }
}
