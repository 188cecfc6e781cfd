// Answers a question to a tolerance, by rounds of calls to turbines.
import ./amounts { Range, Value }
import ./average
import ./bounds
import ./estimates { Estimate, Fraction }
import ./fleet { Cost, Fleet }
import ./maximum
import ./planning { Candidate, Round, Tolerance }
import ./query { Aggregate, Query }
import ./terms { Term, term_of }
import ./total
import ./truth { is_exact_enough }

pub port Turbines {
  // One call brings the current values of all the turbine's sensors.
  call(turbine: Str) -> answered(Map<Text, Value>) | no_answer
}

// A value that a call found outside its bounds, which the turbine hadn't reported.
pub data Breach { sensor: Text, value: Value, bounds: Range }

pub data Call { turbine: Text, cost: Cost, is_answered: Bool, breaches: List<Breach> = [] }

// `least_width` is a width that no further calls could get under.
pub type Verdict = met | out_of_reach(least_width: Fraction)

pub data Answer { estimate: Estimate?, verdict: Verdict, calls: List<Call> }

pub fn Answer.cost(self) -> Int { @calls.sum(call => call.cost) }

// Each round looks at the whole fleet. So after this many, a plan is kept for longer and longer,
// or a large outage would take a round for every turbine.
const usual_careful_rounds = 32

// What the turbines tell is recorded in `fleet`.
pub fn answer(
  edit fleet: Fleet,
  query: Query,
  tolerance: Tolerance,
  careful_rounds: Int = usual_careful_rounds,
) -> Answer {
  // The answer is the bounds of what's now stored, which `bounds.estimate` shows to hold the truth.
  claim result.estimate == bounds.estimate(query, fleet.turbines)

  // The precision is said to be met exactly when it is.
  claim (result.verdict is :met) == is_exact_enough(result.estimate, tolerance)

  // Nothing is refreshed when the stored ranges already suffice.
  claim if is_exact_enough(bounds.estimate(query, old fleet.turbines), tolerance) {
    Turbines.call never called and result.calls.is_empty()
  }

  var calls = List<Call>(), is_stuck = List.filled(fleet.turbines.size, false)
  var rounds = 0, patience = 1
  loop {
    estimate = bounds.estimate(query, fleet.turbines)
    if suffices(estimate, tolerance) { return Answer { estimate, verdict: :met, calls } }

    candidates = List.filled_by(fleet.turbines.size, index => {
      turbine = fleet.turbines[index]
      Candidate { term: term_of(query, turbine), cost: turbine.cost, is_stuck: is_stuck[index] }
    })

    least_width = least_width_of(query.aggregate, candidates)
    if rounds >= careful_rounds { patience = min(patience * 2, fleet.turbines.size) }
    calls_before = calls.size
    spec fleet_before = fleet
    if least_width.is_at_most(tolerance) {
      narrow(query.aggregate, Round { candidates, tolerance, patience }, index => {
        invariant calls.size > calls_before
          or (calls.size == calls_before and identical(fleet, fleet_before))

        call = refresh(edit fleet, index)
        is_stuck[index] = not call.is_answered
        calls.push(call)
        if is_stuck[index] { none } else { term_of(query, fleet.turbines[index]) }
      })
    }

    if calls.size == calls_before {
      return Answer { estimate, verdict: :out_of_reach(least_width), calls }
    }

    rounds += 1
  }
}

// Knowing that there's no answer is exact. Not knowing whether there is one never suffices.
fn suffices(found: Estimate?, tolerance: Tolerance) -> Bool {
  claim result == is_exact_enough(found, tolerance)

  estimate = found else return true
  not estimate.may_be_empty and estimate.width().is_at_most(tolerance)
}

fn least_width_of(aggregate: Aggregate, candidates: [Candidate]) -> Fraction {
  match aggregate {
    :sum => Fraction { total: total.least_width(candidates) }
    :max => Fraction { total: maximum.least_width(candidates) }
    :avg => average.least_width(candidates)
  }
}

// `call` calls the turbine at an index, and returns its new term, or none if it doesn't answer.
fn narrow(aggregate: Aggregate, round: Round, call: fn(Size) -> Term?) {
  match aggregate {
    :sum => total.narrow(round, call)
    :max => maximum.narrow(round, call)
    :avg => average.narrow(round, call)
  }
}

fn refresh(edit fleet: Fleet, index: Size) -> Call {
  require index < fleet.turbines.size

  spec before = old fleet.turbines[index]
  claim result.turbine == before.name and result.cost == before.cost
  claim Turbines.call.calls.map(each => each.args.turbine) == [result.turbine]

  turbine = fleet.turbines[index]
  var call = Call { turbine: turbine.name, cost: turbine.cost, is_answered: false }
  :answered(values) = Turbines.call(turbine.name) else return call

  // A reply that leaves out a sensor is no use, since the turbine can't be asked again.
  if not turbine.readings.all((sensor, _) => values.has(sensor)) { return call }
  call.is_answered = true
  for sensor, reading in turbine.readings {
    value = values.get(sensor) else panic("the reply has every sensor")
    known = reading.known()
    if not known.has(value) { call.breaches.push(Breach { sensor, value, bounds: known }) }
  }

  fleet.record_reply(index, values)
  call
}
