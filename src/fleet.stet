// What the shore knows about the turbines.
import ./amounts { Range, Value }

// What one call to a turbine costs, in whatever unit the operator pays.
pub type Cost = Int where 0 <= it <= 1_000_000_000

// Time is counted in ticks, and no value changes during one.
pub type Tick = Int where it >= 0

// One sensor of one turbine. The turbine has promised to report if the value leaves `agreed`.
// `exact` is the value, if the turbine has told it during the current tick.
pub data Reading { agreed: Range, exact: Value? = none }

// Where the value lies now, if the turbine keeps its promise.
pub fn Reading.known(self) -> Range {
  if @exact is some(value) { Range { low: value, high: value } } else { @agreed }
}

// Takes in the current value. If that has left the agreed range, the range moves to it.
pub fn Reading.record(edit self, value: Value) {
  claim @exact == value and @agreed.low <= value <= @agreed.high
  claim if (old @agreed).has(value) { @agreed == old @agreed }

  if not @agreed.has(value) { @agreed = @agreed.centered_on(value) }
  @exact = value
}

pub data Turbine { name: Text, cost: Cost, readings: Map<Text, Reading> }

// The turbines are in order of name, and no two have the same one.
pub data Fleet { now: Tick = 0, turbines: List<Turbine> = [] }

// Once time has passed, a value may be anywhere in its agreed range again.
pub fn Fleet.move_clock(edit self, to: Tick) {
  require to >= @now

  if to == @now { return }
  @now = to
  for edit turbine in @turbines {
    for _, edit reading in turbine.readings { reading.exact = none }
  }
}

// Adds these turbines. Each replaces any that has its name.
pub fn Fleet.put_all(edit self, take turbines: List<Turbine>) {
  @remove_all(Set.of(turbines.map(turbine => turbine.name)))
  @turbines.append(turbines)
  @turbines.sort_by(turbine => turbine.name[..])
}

// Removes the turbines that have these names. Other names are ignored.
pub fn Fleet.remove_all(edit self, names: Set<Text>) {
  @turbines.retain(turbine => not names.has(turbine.name))
}

pub fn Fleet.find(self, name: Str) -> Size? {
  index = @turbines.partition_point(turbine => turbine.name < name)
  if index < @turbines.size and @turbines[index].name == name { index } else { none }
}
