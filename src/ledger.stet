// The calls to turbines, and the account of those that one question has made.
import ./amounts { Range, Value }
import ./fleet { Cost, Fleet, Turbine, differs_only_at, has_recorded }
import ./planning { Budget, can_afford }
import ./truth { State, all_honor }

pub port Turbines {
  // One call brings the current values of all the turbine's sensors.
  call(turbine: Str) -> answered(Map<Text, Value>) | no_answer
}

// A value that a call found outside its bounds, which the turbine hadn't reported.
pub data Breach { sensor: Text, value: Value, bounds: Range }

// `index` is the turbine's position in the fleet.
pub data Call {
  index: Size,
  turbine: Text,
  cost: Cost,
  reply: ProofOnly<Turbines.call>,
  is_answered: Bool = false,
  breaches: List<Breach> = [],
}

// `call_of` has, for each turbine that has been called, its call's position in `calls`.
// `spent` is their total cost, and `skipped` names the turbines that mustn't be called.
pub data Ledger {
  calls: List<Call>,
  call_of: List<Size?>,
  budget: Budget?,
  skipped: Set<Text>,
  spent: Int = 0,
}

pub fn Ledger.new(fleet: Fleet, budget: Budget?, take skipped: Set<Text> = Set()) -> Ledger {
  claim result.calls.is_empty() and result.accounts_for(fleet, fleet)
  claim result.budget == budget and result.spent == 0 and identical(result.skipped, skipped)

  Ledger { calls: [], call_of: List.filled(fleet.turbines.size, none), budget, skipped }
}

pub fn Ledger.is_unreachable(self, index: Size) -> Bool {
  @call_of[index] is some(at) and not @calls[at].is_answered
}

pub fn Ledger.has_reply(self, index: Size) -> Bool {
  @call_of[index] is some(at) and @calls[at].is_answered
}

// Calls the turbine, and records what it tells. If it's skipped, has been called already, or costs
// more than what's left, this does nothing.
pub fn Ledger.call_once(edit self, edit fleet: Fleet, index: Size) {
  claim every start: Fleet {
    if (old self).accounts_for(old fleet, start) { @accounts_for(fleet, start) }
  }

  claim identical(listed(@calls), listed(old @calls) + made(Turbines.call.calls))
  claim @budget == old @budget and identical(@skipped, old @skipped)
  claim if (old self).keeps_budget() { @keeps_budget() }
  claim if (old self).keeps_skips() { @keeps_skips() }

  if @skipped.has(fleet.turbines[index].name) { return }
  cost = fleet.turbines[index].cost
  if @call_of[index] is not none or not can_afford(@budget, @spent + cost) { return }
  @spent += cost
  @call_of[index] = @calls.size
  @calls.push(refresh(edit fleet, index))
}

fn refresh(edit fleet: Fleet, index: Size) -> Call {
  require index < fleet.turbines.size
  claim result.index == index and differs_only_at(fleet, old fleet, index)
  claim result.explains(fleet.turbines[index], old fleet.turbines[index])
  claim identical(listed([result]), made(Turbines.call.calls))

  turbine = fleet.turbines[index]
  reply = Turbines.call(turbine.name)
  var call = Call { index, turbine: turbine.name, cost: turbine.cost, reply: proof_only(reply) }
  :answered(values) = reply else return call

  // A reply that leaves out a sensor is no use, since the turbine can't be asked again.
  if not turbine.readings.all((sensor, _) => values.has(sensor)) { return call }
  call.is_answered = true
  call.breaches = breaches_of(turbine, values)
  fleet.record_reply(index, values)
  call
}

fn breaches_of(turbine: Turbine, values: Map<Text, Value>) -> List<Breach> {
  turbine.readings.filter_map((sensor, reading) => {
    value = values.get(sensor) else panic("the reply has every sensor")
    bounds = reading.known()
    if bounds.has(value) { none } else { Breach { sensor, value, bounds } }
  })
}

// Whom each call was to, and what came back, as the ledger has it and as it really happened.
pub spec fn listed(calls: [Call]) -> [([u8], Turbines.call?)] {
  calls.map(call => (call.turbine, some(call.reply)))
}

pub spec fn made(calls: [CallOf<Turbines.call>]) -> [([u8], Turbines.call?)] {
  calls.map(call => (call.args.turbine, call.result))
}

// The call was to this turbine, at its cost. It counts as answered if the reply has every sensor,
// and then those values were recorded. Otherwise the turbine is as it was.
pub spec fn Call.explains(self, turbine: Turbine, before: Turbine) -> Bool {
  @turbine == before.name
    and @cost == before.cost
    and turbine.name == before.name
    and turbine.cost == before.cost
    and match @reply {
      :answered(values) if (every sensor, _ in before.readings { values.has(sensor) }) =>
        @is_answered and has_recorded(turbine, before, values)
      else => not @is_answered and identical(turbine, before)
    }
}

// The fleet differs from how it started only by the replies to these calls, one for each turbine.
pub spec fn Ledger.accounts_for(self, fleet: Fleet, start: Fleet) -> Bool {
  opaque
  fleet.now == start.now
    and fleet.turbines.size == start.turbines.size
    and @call_of.size == start.turbines.size
    and (every at, call in @calls { call.index < @call_of.size and @call_of[call.index] == at })
    and every index, turbine in fleet.turbines {
      match @call_of[index] {
        some(at) => at < @calls.size
          and @calls[at].index == index
          and @calls[at].explains(turbine, start.turbines[index])
        none => identical(turbine, start.turbines[index])
      }
    }
}

pub spec fn Ledger.keeps_budget(self) -> Bool {
  @spent == @calls.sum(call => call.cost) and @spent <= (@budget else @spent)
}

pub spec fn Ledger.keeps_skips(self) -> Bool {
  every call in @calls { not @skipped.has(call.turbine) }
}

// Each turbine that replied told its real values.
pub spec fn are_truthful(calls: [Call], states: [State]) -> Bool {
  every call in calls {
    if call.reply is :answered(values) { states.get(call.index) == values }
  }
}

pub proof fn Ledger.keeps_truth(self, fleet: Fleet, start: Fleet) {
  require @accounts_for(fleet, start)
  claim every states: List<State> {
    if all_honor(start.turbines, states) and are_truthful(@calls, states) {
      all_honor(fleet.turbines, states)
    }
  }
}

pub proof fn Ledger.names_differ(self, fleet: Fleet, start: Fleet) {
  require @accounts_for(fleet, start)
  claim listed(@calls).all_distinct(call => call.0)
}
