import ./fleet_file
import ./model { Question, Sketch, Sketches, parts, turbines_of }

// A turbine that has no entry doesn't answer.
shared type FakeTurbines { states: Map<Text, Map<Text, Value>> = Map() }

FakeTurbines is Turbines {
  fn call(self, turbine: Str) -> Turbines.call {
    if @states.get(turbine) is some(state) { :answered(state) } else { :no_answer }
  }
}

with Turbines = FakeTurbines {}

// From now on this turbine answers, with the low end of each range as its real value.
fn put_online(turbine: Turbine) {
  var state = Map<Text, Value>()
  for sensor, reading in turbine.readings { state[sensor] = reading.agreed.low }
  Turbines.states[turbine.name] = state
}

type Slack = Int where 0 <= it <= 6

fn is_precise(answers: [Int?], tolerance: Int) -> Bool {
  numbers = answers.filter_map(answer => answer)
  (some(low), some(high)) = (numbers.min(), numbers.max()) else return true
  not answers.has(none) and high - low <= tolerance * parts
}

test "every rule holds for a small fleet" (
  question: Question,
  sketches: Sketches,
  is_down: [Bool; 5],
  tolerance: Slack,
  careful_rounds: Slack,
) {
  var turbines = turbines_of(sketches)
  revealed = turbines_of(sketches.map(sketch => sketch.revealed()))
  for index, turbine in revealed {
    if not is_down[index] { put_online(turbine) }
  }

  found = answer(edit turbines, question.query(), tolerance, careful_rounds)

  // The true answer is inside the range.
  match question.answers(sketches.map(sketch => sketch.revealed()))[0] {
    some(truth) => {
      estimate = found.estimate else panic("there's an answer")
      expect estimate.low.total * parts <= i128(truth) * estimate.low.count
      expect estimate.high.total * parts >= i128(truth) * estimate.high.count
    }
    none => expect found.estimate?.may_be_empty != false
  }

  // Each call was made while the range was still too wide, to a new turbine, and is on the bill.
  called = Turbines.call.calls.map(call => call.args.turbine)
  var known = copy sketches, cost = 0
  for name in called {
    expect not is_precise(question.answers(known), tolerance) and called.count(n => n == name) == 1
    index = turbines.find_where(turbine => turbine.name == name) else panic("it's in the fleet")
    if not is_down[index] { known[index] = known[index].revealed() }
    cost += sketches[index].cost
  }

  expect found.calls.map(call => call.turbine) == called and found.cost() == cost
  expect (found.verdict is :met) == is_precise(question.answers(known), tolerance)

  // It gives up only if some turbine didn't answer, and calling all the others wouldn't do.
  if found.verdict is :out_of_reach(least_width) {
    expect found.calls.any(call => not call.is_answered)
    for index, sketch in sketches {
      if not is_down[index] { known[index] = sketch.revealed() }
    }

    expect not is_precise(question.answers(known), tolerance)
    expect not is_precise(question.answers(known), Int(least_width.ceiling()) - 1)
  }
}

// Returns the names that were called. `truth` is a fleet file of the turbines that are online.
fn calls_for(question: Str, tolerance: Int, fleet: Str, truth: Str) -> Text {
  for turbine in fleet_file.parse(truth) { put_online(turbine) }
  var turbines = fleet_file.parse(fleet)
  found = answer(edit turbines, Query.parse(question), tolerance * 1000)
  names = found.calls.map(call => call.turbine).join(" ")
  if found.verdict is :met { names } else { "{names}, in vain" }
}

const trio = "A cost=4 p=0..10\nB cost=3 p=0..6\nC cost=3 p=0..6"

test "a sum takes the cheapest set, and not the best value first" {
  expect calls_for("sum p", 10, trio, truth: trio) == "B C"
}

test "a sum is planned again when a turbine doesn't answer" {
  fleet = "A cost=1 p=0..5\nB cost=1 p=0..5\nC cost=9 p=0..10"
  expect calls_for("sum p", 10, fleet, truth: "B cost=0 p=1..1\nC cost=0 p=1..1") == "A C"
}

test "a sum stops spending once it's out of reach" {
  expect calls_for("sum p", 1, trio, truth: "B cost=0 p=1..1\nC cost=0 p=1..1") == "A, in vain"
}

test "a reply that leaves out a sensor counts as no answer" {
  expect calls_for("sum p", 0, "A cost=1 p=0..1 w=0..1", truth: "A cost=0 p=1..1") == "A, in vain"
}

const bearings = "A cost=2 p=60..70\nB cost=2 p=60..90\nC cost=2 p=60..80\nD cost=2 p=0..50"

test "a maximum starts at the top, and stops when nothing else could be far above" {
  (hottest, calls) = each((79, "B"), (69, "B C"), (60, "B C A"))
  truth = "A cost=0 p=60..60\nB cost=0 p={hottest}..90\nC cost=0 p=60..60"
  expect calls_for("max p", 1, bearings, truth: truth) == calls
}

test "a maximum tries a cheap rival before a dear leader" {
  (cost, calls) = each((5, "B"), (6, "A"))
  fleet = "A cost=10 p=0..100\nB cost={cost} p=0..99"
  expect calls_for("max p", 10, fleet, truth: "A cost=0 p=95..95\nB cost=0 p=95..95") == calls
}

test "a maximum gets around an unreachable leader if another turbine is nearly as high" {
  (second, calls) = each((80, "B C"), (79, "B C, in vain"))
  truth = "A cost=0 p=70..70\nC cost=0 p={second}..80"
  expect calls_for("max p", 10, bearings, truth: truth) == calls
}

test "an average of known turbines takes the cheapest set" {
  expect calls_for("avg p", 4, trio, truth: trio) == "A"
  expect calls_for("avg p", 2, trio, truth: trio) == "A B"
}

test "an average that's just narrow enough isn't refreshed because of rounding" {
  fleet = "A cost=1 p=0..1\nB cost=1 p=0..1\nC cost=1 p=1..2"
  expect calls_for("avg p", 1, fleet, truth: fleet) == ""
}

test "a filtered average asks the undecided turbine that could move it most" {
  fleet = "A cost=1 p=100..102 w=9..9\nB cost=1 p=100..102 w=0..9\nC cost=1 p=0..2 w=0..9"
  expect calls_for("avg p where w > 5", 5, fleet, truth: fleet) == "C"
}

test "however loose the tolerance, it has to be known whether there's an answer" {
  fleet = "A cost=1 p=1..2 w=0..9"
  question = "{each("max", "avg")} p where w > 5"
  expect calls_for(question, 100, fleet, truth: "") == "A, in vain"
  expect calls_for(question, 100, fleet, truth: fleet) == "A"
}
