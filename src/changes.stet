// The difference between two lists of turbines, so that a save need only write that.
import ./fleet { Fleet, Turbine }

pub data Changes { put: List<Turbine> = [], removed: List<Text> = [] }

pub fn Changes.between(base: Fleet, current: Fleet) -> Changes {
  Changes {
    put: current.turbines.filter(turbine => {
      index = base.find(turbine.name) else return true
      base.turbines[index] != turbine
    }),
    removed: base.turbines.map(turbine => turbine.name).filter(name => current.find(name) is none),
  }
}

pub fn Changes.count(self) -> Int { @put.size + @removed.size }

pub fn Changes.apply(self, edit fleet: Fleet) {
  fleet.remove_all(Set.of(@removed))
  fleet.put_all(@put)
}
