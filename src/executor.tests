// How many rounds a question takes. executor/promises.tests checks what it answers.
import random
import ./fake_turbines { FakeTurbines, Quirks, draw_farm, draw_question, draw_skipped, set_up }
import ./model { Question, Sketch, Small, SmallCost }
import ./pacing { Pace }
import ./query { Aggregate }

with Turbines = FakeTurbines {}

type Slack = Int where 0 <= it <= 6

// Whether the executor would start another round.
fn goes_on(query: Query, goal: Goal, fleet: Fleet, ledger: Ledger) -> Bool {
  candidates = candidates_of(query, fleet.turbines, ledger)
  estimate = bounds.estimate(query, fleet.turbines)
  reason_to_stop(query.aggregate, estimate, candidates, goal.after_spending(ledger.spent)) is none
}

const endless_pace = Pace { patience: Int.max_value(), checks_exact_floor: true }

// Each round looks at the whole fleet, and only the growing patience limits how many there are. So
// a planner mustn't end its round early for any other reason, except once, when an average first
// has a price.
fn check_one_round(
  query: Query,
  goal: Goal,
  take turbines: List<Turbine>,
  skipped: Set<Text> = Set(),
) {
  var fleet = Fleet(turbines: turbines)
  var ledger = Ledger(fleet, goal.budget(), skipped)
  while goes_on(query, goal, fleet, ledger) {
    candidates = candidates_of(query, fleet.turbines, ledger)
    aggregates.run_round(query.aggregate, candidates, goal, endless_pace, index => {
      ledger.call_once(edit fleet, index)
      if ledger.has_reply(index) { term_of(query, fleet.turbines[index]) } else { none }
    })

    has_got_price = goal is :within(_, _)
      and not aggregates.has_price(query.aggregate, candidates)
      and aggregates.has_price(query.aggregate, candidates_of(query, fleet.turbines, ledger))
    expect has_got_price or not goes_on(query, goal, fleet, ledger)
  }
}

// The filter leaves a turbine undecided if its wind may be on either side of 0.
data Windy { cost: SmallCost, power: [Small; 3], wind: [Small; 3], quirks: Quirks }

test "with enough patience, one round settles any question" (
  cases: [([Windy; 12], Aggregate, Slack); 20],
) {
  for (farm, aggregate, tolerance) in cases {
    sketches = farm.map(each => Sketch { cost: each.cost, power: each.power, wind: each.wind })
    var turbines = set_up(sketches, farm.map(each => each.quirks))
    turbines.sort_by(turbine => turbine.name[..])
    question = Question { aggregate, conditions: [(:wind, :above, 0)] }
    check_one_round(question.query(), :within(tolerance, none), turbines)
  }
}

test "with enough patience, one round spends a budget" (seed: u64) {
  var rng = random.new(seed)
  for _ in 0..20 {
    turbines = draw_farm(edit rng, may_stray: true)
    check_one_round(draw_question(edit rng).query(), :narrowest(rng.below(30)), turbines)
  }
}

test "with enough patience, one round is enough though turbines are skipped" (seed: u64) {
  var rng = random.new(seed)
  for _ in 0..20 {
    turbines = draw_farm(edit rng, may_stray: false)
    (query, skipped) = (draw_question(edit rng).query(), draw_skipped(edit rng, turbines))
    check_one_round(query, :within(rng.below(8), none), turbines, skipped)
    check_one_round(query, :narrowest(rng.below(30)), turbines, skipped)
  }
}
