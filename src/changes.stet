// The difference between two lists of turbines, so that a save need only write that.
import ./fleet { Fleet, Turbine, is_in_order }

pub data Changes { put: List<Turbine> = [], removed: List<Text> = [] }

pub fn Changes.between(base: Fleet, current: Fleet) -> Changes {
  Changes {
    put: current.turbines.filter(turbine => {
      index = base.find(turbine.name) else return true
      base.turbines[index] != turbine
    }),
    removed: base.turbines.map(turbine => turbine.name).filter(name => current.find(name) is none),
  }
}

pub fn Changes.count(self) -> Int { @put.size + @removed.size }

pub fn Changes.applied_to(self, take fleet: Fleet) -> Fleet {
  proved require is_in_order(@put)

  fleet.remove_all(Set.of(@removed))
  fleet.put_all(@put)
  fleet
}
