// How many rounds a question takes. executor/promises.tests checks what it answers.
import random
import ./fake_turbines {
  FakeTurbines, Quirks, draw_farm, draw_question, draw_skipped, put_online, set_up,
}
import ./fleet_file
import ./model { Question, Sketch, Small, SmallCost }
import ./pacing { Pace }
import ./query { Aggregate }

with Turbines = FakeTurbines {}

type Slack = Int where 0 <= it <= 6

// Whether the executor would start another round.
fn goes_on(query: Query, goal: Goal, fleet: Fleet, ledger: Ledger) -> Bool {
  candidates = candidates_of(query, fleet.turbines, ledger)
  estimate = bounds.estimate(query, fleet.turbines)
  reason_to_stop(query.aggregate, estimate, candidates, goal.after_spending(ledger.spent)) is none
}

const endless_pace = Pace { patience: Int.max_value(), checks_exact_floor: true }

// The value that the answer is sure to reach, if there's sure to be one.
fn sure_to_reach(query: Query, fleet: Fleet) -> i128? {
  estimate = try bounds.estimate(query, fleet.turbines)
  if estimate.may_be_empty { none } else { estimate.low.floor() }
}

// Runs rounds whose patience never runs out, and returns how many it took. Each round looks at the
// whole fleet, so a planner mustn't end one before the question is settled. With a tolerance, there
// are two exceptions:
// - An average plans again when it first has a price.
// - A maximum plans again if a turbine that broke its bounds has lowered what it was sure to reach.
fn checked_rounds(
  query: Query,
  goal: Goal,
  take turbines: List<Turbine>,
  skipped: Set<Text> = Set(),
) -> Int {
  var fleet = Fleet(turbines: turbines)
  var ledger = Ledger(fleet, goal.budget(), skipped), rounds = 0
  while goes_on(query, goal, fleet, ledger) {
    candidates = candidates_of(query, fleet.turbines, ledger)
    low_before = sure_to_reach(query, fleet)
    aggregates.run_round(query.aggregate, candidates, goal, endless_pace, index => {
      ledger.call_once(edit fleet, index)
      if ledger.has_reply(index) { term_of(query, fleet.turbines[index]) } else { none }
    })

    rounds += 1
    has_new_price = not aggregates.has_price(query.aggregate, candidates)
      and aggregates.has_price(query.aggregate, candidates_of(query, fleet.turbines, ledger))
    has_fallen = query.aggregate is :max
      and low_before is some(before)
      and (sure_to_reach(query, fleet) is not some(after) or after < before)
    is_excused = goal is :within(_, _) and (has_new_price or has_fallen)
    expect is_excused or not goes_on(query, goal, fleet, ledger)
  }

  rounds
}

test "a maximum takes a round for each leader that turns out to be below its bounds" {
  for turbine in fleet_file.parse("A cost=1 p=0..0\nB cost=1 p=0..0") { put_online(turbine) }
  turbines = fleet_file.parse("A cost=1 p=5..6\nB cost=1 p=1..2")
  expect checked_rounds(Query.parse("max p"), :within(0, none), turbines) == 2
}

// The filter leaves a turbine undecided if its wind may be on either side of 0.
data Windy { cost: SmallCost, power: [Small; 3], wind: [Small; 3], quirks: Quirks }

test "a patient round meets or rules out a tolerance, unless a price appears or a maximum falls" (
  cases: [([Windy; 12], Aggregate, Slack); 20],
) {
  for (farm, aggregate, tolerance) in cases {
    sketches = farm.map(each => Sketch { cost: each.cost, power: each.power, wind: each.wind })
    var turbines = set_up(sketches, farm.map(each => each.quirks))
    turbines.sort_by(turbine => turbine.name[..])
    question = Question { aggregate, conditions: [(:wind, :above, 0)] }
    _ = checked_rounds(question.query(), :within(tolerance, none), turbines)
  }
}

test "one patient round spends a budget" (seed: u64) {
  var rng = random.new(seed)
  for _ in 0..20 {
    turbines = draw_farm(edit rng, may_stray: true)
    expect checked_rounds(draw_question(edit rng).query(), :narrowest(rng.below(30)), turbines) <= 1
  }
}

test "a patient round ends no earlier when turbines are skipped" (seed: u64) {
  var rng = random.new(seed)
  for _ in 0..20 {
    turbines = draw_farm(edit rng, may_stray: false)
    (query, skipped) = (draw_question(edit rng).query(), draw_skipped(edit rng, turbines))
    expect checked_rounds(query, :within(rng.below(8), none), turbines, skipped) <= 2
    expect checked_rounds(query, :narrowest(rng.below(30)), turbines, skipped) <= 1
  }
}
