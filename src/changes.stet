// The difference between two lists of turbines, so that a save need only write that.
import ./fleet { Fleet, Turbine, has_name, is_in_order, lists }

pub data Changes { put: List<Turbine> = [], removed: List<Text> = [] }

pub fn Changes.between(base: Fleet, current: Fleet) -> Changes {
  claim is_in_order(result.put)
  claim every turbine in result.put { lists(current.turbines, turbine) }
  claim every turbine in current.turbines {
    lists(result.put, turbine) or has_equal(base.turbines, turbine)
  }

  claim every name: Text {
    result.removed.has(name)
      == (has_name(base.turbines, name) and not has_name(current.turbines, name))
  }

  Changes {
    put: current.turbines.filter(turbine => {
      index = base.find(turbine.name) else return true
      base.turbines[index] != turbine
    }),
    removed: base.turbines.map(turbine => turbine.name).filter(name => current.find(name) is none),
  }
}

pub fn Changes.count(self) -> Int { @put.size + @removed.size }

pub fn Changes.applied_to(self, take fleet: Fleet) -> Fleet {
  proved require is_in_order(@put)
  claim result.now == fleet.now
  claim every turbine: Turbine {
    lists(result.turbines, turbine)
      == (lists(@put, turbine)
        or (lists(fleet.turbines, turbine)
          and not has_name(@put, turbine.name)
          and not @removed.has(turbine.name)))
  }

  fleet.remove_all(Set.of(@removed))
  fleet.put_all(@put)
  fleet
}

// A save loses nothing: the changes turn the base back into the fleet that they were taken from.
pub proof fn changes_restore(base: Fleet, current: Fleet) {
  claim Changes.between(base, current).applied_to(base).turbines == current.turbines

  changes = Changes.between(base, current)
  restored = changes.applied_to(base)
  prove every turbine in restored.turbines { has_equal(current.turbines, turbine) }
  prove every turbine in current.turbines { has_equal(restored.turbines, turbine) }
  order_is_unique(restored.turbines, current.turbines)
}

spec fn has_equal(turbines: [Turbine], turbine: Turbine) -> Bool {
  any each in turbines { each == turbine }
}

proof fn order_is_unique(a: [Turbine], b: [Turbine]) {
  require is_in_order(a), is_in_order(b)
  require every turbine in a { has_equal(b, turbine) }
  require every turbine in b { has_equal(a, turbine) }
  claim a == b

  same_members_sorted(a.map(t => t.name), b.map(t => t.name), (x, y) => x < y)
}
