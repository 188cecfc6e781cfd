// What the shore knows about the turbines.
import ./amounts { Range }

// What one call to a turbine costs, in whatever unit the operator pays.
pub type Cost = Int where 0 <= it <= 1_000_000_000

// One sensor of one turbine. The turbine has promised to report if the value leaves `agreed`.
pub data Reading { agreed: Range }

// Where the value lies now, if the turbine keeps its promise.
pub fn Reading.known(self) -> Range { @agreed }

pub data Turbine { name: Text, cost: Cost, readings: Map<Text, Reading> }

// The turbines are in order of name, and no two have the same one.
pub data Fleet { turbines: List<Turbine> = [] }

// Adds these turbines. Each replaces any that has its name.
pub fn Fleet.put_all(edit self, take turbines: List<Turbine>) {
  @remove_all(Set.of(turbines.map(turbine => turbine.name)))
  @turbines.append(turbines)
  @turbines.sort_by(turbine => turbine.name[..])
}

// Removes the turbines that have these names. Other names are ignored.
pub fn Fleet.remove_all(edit self, names: Set<Text>) {
  @turbines.retain(turbine => not names.has(turbine.name))
}

pub fn Fleet.find(self, name: Str) -> Size? {
  index = @turbines.partition_point(turbine => turbine.name < name)
  if index < @turbines.size and @turbines[index].name == name { index } else { none }
}
