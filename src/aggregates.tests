// Examples of the calls that each aggregate's planner chooses.
import ./executor { answer }
import ./fake_turbines { FakeTurbines, put_online }
import ./fleet { Fleet }
import ./fleet_file
import ./ledger { Turbines }
import ./planning { Budget }
import ./query { Query }
import ./verdicts { Shortage }

with Turbines = FakeTurbines {}

// Returns the names that were called. `truth` is a fleet file of the turbines that are online.
fn calls_for(
  question: Str,
  tolerance: Int?,
  fleet: Str,
  truth: Str,
  budget: Budget? = none,
  skip: List<Text> = [],
) -> Text {
  for turbine in fleet_file.parse(truth) { put_online(turbine) }
  var stored = Fleet(turbines: fleet_file.parse(fleet))
  goal: Goal = match tolerance {
    some(width) => :within(width * 1000, budget)
    none => :narrowest(budget else panic("it has one or the other"))
  }

  found = answer(edit stored, Query.parse(question), goal, Set.of(skip))
  names = found.calls.map(call => call.turbine).join(" ")
  match found.verdict {
    :met => names
    :out_of_reach(_) => "{names}, in vain"
    :over_budget(Shortage { left, price: none }) => "{names}, with {left} left"
    :over_budget(Shortage { left, price: some(price) }) => "{names}, with {left} left of {price}"
    :spent(left) => "{names}, and {left} to spare"
  }
}

const trio = "A cost=4 p=0..10\nB cost=3 p=0..6\nC cost=3 p=0..6"

test "a sum takes the cheapest set, and not the best value first" {
  expect calls_for("sum p", 10, trio, truth: trio) == "B C"
}

test "a sum is planned again when a turbine doesn't answer" {
  fleet = "A cost=1 p=0..5\nB cost=1 p=0..5\nC cost=9 p=0..10"
  expect calls_for("sum p", 10, fleet, truth: "B cost=0 p=1..1\nC cost=0 p=1..1") == "A C"
}

test "a sum stops spending once it's out of reach" {
  expect calls_for("sum p", 1, trio, truth: "B cost=0 p=1..1\nC cost=0 p=1..1") == "A, in vain"
}

test "a reply that leaves out a sensor counts as no answer" {
  expect calls_for("sum p", 0, "A cost=1 p=0..1 w=0..1", truth: "A cost=0 p=1..1") == "A, in vain"
}

const bearings = "A cost=2 p=60..70\nB cost=2 p=60..90\nC cost=2 p=60..80\nD cost=2 p=0..50"

test "a maximum starts at the top, and stops when nothing else could be far above" {
  (hottest, calls) = each((79, "B"), (69, "B C"), (60, "B C A"))
  truth = "A cost=0 p=60..60\nB cost=0 p={hottest}..90\nC cost=0 p=60..60"
  expect calls_for("max p", 1, bearings, truth: truth) == calls
}

test "a maximum tries a cheap rival before a dear leader" {
  (cost, calls) = each((5, "B"), (6, "A"))
  fleet = "A cost=10 p=0..100\nB cost={cost} p=0..99"
  expect calls_for("max p", 10, fleet, truth: "A cost=0 p=95..95\nB cost=0 p=95..95") == calls
}

test "a maximum gets around an unreachable leader if another turbine is nearly as high" {
  (second, calls) = each((80, "B C"), (79, "B C, in vain"))
  truth = "A cost=0 p=70..70\nC cost=0 p={second}..80"
  expect calls_for("max p", 10, bearings, truth: truth) == calls
}

test "an average of known turbines takes the cheapest set" {
  expect calls_for("avg p", 4, trio, truth: trio) == "A"
  expect calls_for("avg p", 2, trio, truth: trio) == "A B"
}

test "an average that's just narrow enough isn't refreshed because of rounding" {
  fleet = "A cost=1 p=0..1\nB cost=1 p=0..1\nC cost=1 p=1..2"
  expect calls_for("avg p", 1, fleet, truth: fleet) == ""
}

test "a filtered average asks the undecided turbine that could move it most" {
  fleet = "A cost=1 p=100..102 w=9..9\nB cost=1 p=100..102 w=0..9\nC cost=1 p=0..2 w=0..9"
  expect calls_for("avg p where w > 5", 5, fleet, truth: fleet) == "C"
}

test "a filtered average stops spending once an undecided turbine puts it out of reach" {
  others = "B cost=5 p=100..140 w=9..9\nC cost=6 p=100..140 w=9..9\nD cost=7 p=100..140 w=9..9"
  (power, calls) = each(
    ("100..140", "A, in vain"),    // Its own range is too wide.
    ("0..0", "A, in vain"),        // It's so far from the others that it matters whether it passes.
    ("140..140", "A B, in vain"),  // That comes out only as the others answer.
  )

  fleet = "A cost=0 p={power} w=0..9\n{others}"
  expect calls_for("avg p where w > 5", 1, fleet, truth: others) == calls
}

test "however loose the tolerance, it has to be known whether there's an answer" {
  fleet = "A cost=1 p=1..2 w=0..9"
  question = "{each("max", "avg")} p where w > 5"
  expect calls_for(question, 100, fleet, truth: "") == "A, in vain"
  expect calls_for(question, 100, fleet, truth: fleet) == "A"
}

test "an average goes on when its only sure turbine turns out to fail the filter" {
  truth = "A cost=0 p=5..5 w=2..2\nB cost=0 p=7..7 w=8..8"
  (others, calls) = each(("", "A"), ("B cost=9 p=6..7 w=0..9", "A B"))
  fleet = "A cost=1 p=0..9 w=6..9\n{others}"
  expect calls_for("avg p where w > 5", 0, fleet, truth: truth) == calls
}

test "a maximum passes over a leader that's too dear, while another might be nearly as high" {
  (tolerance, calls) = each((10, "B"), (9, ", with 6 left"))
  fleet = "A cost=7 p=0..100\nB cost=6 p=0..90\nC cost=0 p=0..80"
  expect calls_for("max p", tolerance, fleet, truth: "B cost=0 p=90..90", budget: 6) == calls
}

test "a maximum keeps its plan for a leader that it can't afford" {
  fleet = "A cost=10 p=0..100\nB cost=5 p=0..99\nC cost=1 p=0..95"
  expect calls_for("max p", 10, fleet, truth: "C cost=0 p=95..95", budget: 5) == "C"
}

test "a filtered average passes over a turbine that's too dear" {
  fleet = "A cost=9 p=0..30 w=0..9\nB cost=4 p=10..20 w=9..9\nC cost=4 p=10..20 w=9..9"
  truth = "B cost=0 p=15..15 w=9..9\nC cost=0 p=15..15 w=9..9"
  expect calls_for("avg p where w > 5", 10, fleet, truth: truth, budget: 8) == "B C"
}

test "a filtered average stops as soon as a turbine that it needs becomes too dear" {
  fleet = "A cost=1 p=0..90 w=9..9\nB cost=1 p=0..80 w=9..9\nC cost=5 p=0..70 w=0..9"
  expect calls_for("avg p where w > 5", 1, fleet, truth: fleet, budget: 5) == "A, with 4 left"
}

test "if the price is too high, not even a free call is made" {
  fleet = "A cost=0 p=0..10\nB cost=3 p=0..10\nC cost=4 p=0..10"
  (question, tolerance) = each(("sum p", 12), ("avg p", 4))
  expect calls_for(question, tolerance, fleet, truth: fleet, budget: 2) == ", with 2 left of 3"
  expect calls_for(question, tolerance, fleet, truth: fleet, budget: 3) == "A B"
}

test "an average has a price once its last undecided turbine has answered" {
  fleet = "A cost=1 p=0..90 w=0..9\nB cost=3 p=0..10 w=9..9\nC cost=4 p=0..10 w=9..9"
  expect calls_for("avg p where w > 5", 0, fleet, truth: fleet, budget: 6) == "A, with 5 left of 7"
}

test "a budget alone buys the set that narrows most, and not the best value first" {
  question = each("sum p", "avg p")
  expect calls_for(question, none, trio, truth: trio, budget: 6) == "B C, and 0 to spare"
  expect calls_for(question, none, trio, truth: "", budget: 8) == "A B, and 1 to spare"
}

test "with a budget alone, a maximum raises its bottom though its top is out of reach" {
  (cost, calls) = each((2, "B C, and 5 to spare"), (10, "C, and 7 to spare"))
  fleet = bearings.replace("B cost=2", "B cost={cost}")
  truth = "A cost=0 p=60..60\nC cost=0 p=70..70"
  expect calls_for("max p", none, fleet, truth: truth, budget: 9) == calls
}

test "with a budget alone, an average calls nobody who can't move it" {
  fleet = "A cost=1 p=0..9 w=9..9\nB cost=1 p=5..5 w=0..9"
  (power, calls) = each((5, "A, and 8 to spare"), (6, "A B, and 7 to spare"))
  truth = "A cost=0 p={power}..9 w=9..9\nB cost=0 p=5..5 w=9..9"
  expect calls_for("avg p where w > 5", none, fleet, truth: truth, budget: 9) == calls
}

test "a sum or an average is planned and priced among the turbines that aren't skipped" {
  (question, tolerance) = each(("sum p", 12), ("avg p", 4))
  expect calls_for(question, tolerance, trio, truth: trio) == "A"
  expect calls_for(question, tolerance, trio, truth: trio, skip: ["A"]) == "B C"
  expect calls_for(question, tolerance, trio, truth: trio, budget: 5, skip: ["A"])
    == ", with 5 left of 6"
  expect calls_for(question, none, trio, truth: trio, budget: 99, skip: ["A"])
    == "B C, and 93 to spare"
}

test "nothing is spent on a question that can't do without a skipped turbine" {
  question = each("sum p", "avg p", "max p")
  expect calls_for(question, 3, trio, truth: trio, budget: each(none, 0, 99), skip: ["A"])
    == ", in vain"
}

test "a maximum gets around a skipped leader if another turbine is nearly as high" {
  (second, calls) = each((80, "C"), (79, "C, in vain"))
  truth = "A cost=0 p=70..70\nB cost=0 p=90..90\nC cost=0 p={second}..80"
  expect calls_for("max p", 10, bearings, truth: truth, skip: ["B"]) == calls
}
