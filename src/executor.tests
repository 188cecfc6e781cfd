import random
import ./amounts { Value }
import ./fleet { Turbine }
import ./fleet_file
import ./model {
  CallSet, Question, Sketch, Sketches, Small, SmallCost, call_sets, extent, is_precise, parts,
  split_blocked, turbines_of,
}
import ./pacing { Pace }
import ./planning { Budget, Tolerance }
import ./query { Aggregate }

// A turbine that has no entry doesn't answer.
shared type FakeTurbines { states: Map<Text, Map<Text, Value>> = Map() }

FakeTurbines is Turbines {
  fn call(self, turbine: Str) -> Turbines.call {
    if @states.get(turbine) is some(state) { :answered(state) } else { :no_answer }
  }
}

with Turbines = FakeTurbines {}

// From now on this turbine answers, with the low end of each range as its real value.
fn put_online(turbine: Turbine) {
  var state = Map<Text, Value>()
  for sensor, reading in turbine.readings { state[sensor] = reading.agreed.low }
  Turbines.states[turbine.name] = state
}

type Slack = Int where 0 <= it <= 6
type SmallBudget = Int where 0 <= it <= 15

// How a turbine departs from its sketch. It may have told some values earlier in this tick, and its
// real power and wind may be anywhere, whatever its bounds say.
data Quirks { is_down: Bool, told_power: Bool, told_wind: Bool, stray: (Small, Small)? }

// What the shore knows before the question.
fn Quirks.stored(self, sketch: Sketch) -> Sketch {
  Sketch {
    cost: sketch.cost,
    power: if @told_power { sketch.revealed().power } else { sketch.power },
    wind: if @told_wind { sketch.revealed().wind } else { sketch.wind },
  }
}

fn Quirks.real(self, sketch: Sketch) -> Sketch {
  (power, wind) = @stray else return sketch.revealed()
  Sketch { cost: sketch.cost, power: [power; 3], wind: sketch.wind.map(_ => [wind; 3]) }
}

fn values_of(real: Sketch) -> Map<Text, Value> {
  var values: Map<Text, Value> = Map.of_pairs([("power", Value(real.power[1]))])
  if real.wind is some(wind) { values["wind"] = wind[1] }
  values
}

// The sensors whose real values are outside what's known of them.
fn broken_sensors(known: Sketch, real: Sketch) -> List<Text> {
  var broken = List<Text>()
  if not spans(known.power, real.power[1]) { broken.push("power") }
  if (known.wind, real.wind) is (some(ends), some(wind)) and not spans(ends, wind[1]) {
    broken.push("wind")
  }

  broken
}

fn spans(triple: [Small; 3], value: Int) -> Bool {
  triple.any(end => end <= value) and triple.any(end => end >= value)
}

data Case {
  question: Question,
  sketches: Sketches,
  quirks: [Quirks; 5],
  is_skipped: [Bool; 5],
  tolerance: Slack,
  budget: SmallBudget,
  careful_rounds: Slack,
  is_large: Bool,  // The executor is to treat the fleet as it would one of over 1,000.
}

// Asks the question with a tolerance alone, with both, and with a budget alone. Each is asked with
// nothing skipped too.
fn check_each_form(skipping: Case) {
  for case in [Case { ..skipping, is_skipped: [false; 5] }, skipping] {
    check_rules(case, :within(case.tolerance, none))
    check_rules(case, :within(case.tolerance, case.budget))
    check_rules(case, :narrowest(case.budget))
  }
}

fn names_of(turbines: [Turbine], is_chosen: [Bool]) -> Set<Text> {
  var names = Set<Text>()
  for index, turbine in turbines {
    if is_chosen[index] { names.add(turbine.name) }
  }

  names
}

// Puts the turbines that aren't down online, and returns what the shore has stored.
fn set_up(sketches: [Sketch], quirks: [Quirks]) -> List<Turbine> {
  Turbines.states.clear()
  var turbines = turbines_of(sketches)
  for index, edit turbine in turbines {
    real = quirks[index].real(sketches[index])
    if not quirks[index].is_down { Turbines.states[turbine.name] = values_of(real) }
    for sensor, edit reading in turbine.readings {
      was_told = if sensor == "power" { quirks[index].told_power } else { quirks[index].told_wind }
      if was_told {
        reading.exact = values_of(sketches[index].revealed()).get(sensor)
      }
    }
  }

  turbines
}

// Asks a question of a small fleet, and checks all that happens against the model.
fn check_rules(case: Case, goal: Goal) {
  Case { question, sketches, quirks, is_skipped, careful_rounds, is_large, .. } = case
  (tolerance, budget) = match goal {
    :within(width, most) => (Int(width), most)
    :narrowest(most) => (0, some(most))
  }

  earlier_calls = Turbines.call.calls.size
  real = List.filled_by(sketches.size, index => quirks[index].real(sketches[index]))
  var known = List.filled_by(sketches.size, index => quirks[index].stored(sketches[index]))
  turbines = set_up(sketches, quirks)
  var fleet = Fleet(turbines: turbines)
  skipped = names_of(turbines, is_skipped)
  small_fleet = sketches.size - if is_large { 1 } else { 0 }
  found =
    answer(edit fleet, question.query(), goal, skipped, Pacing { careful_rounds, small_fleet })

  // Each call was made while the range was still too wide but the precision could yet be met, to a
  // new turbine that could be afforded, and is on the bill, with a warning for each broken bound.
  // A skipped turbine is blocked from the start.
  called = Turbines.call.calls[earlier_calls..].map(call => call.args.turbine)
  expect found.calls.map(call => call.turbine) == called
  var cost = 0, is_blocked = is_skipped, had_price = false
  for at_call, call in found.calls {
    expect not is_precise(question.answers(known), tolerance)
    if goal is :narrowest(most) {
      check_purchase(question, known, is_blocked, most - cost, found.calls[at_call..])
    } else {
      left = budget.map(most => most - cost)
      check_hope(question, known, is_blocked, tolerance, left)

      // A large fleet is sure of a fresh look only at the start, when it first has a price, and
      // after a miss while the rounds are careful.
      is_fresh = not is_large
        or at_call == 0
        or (question.has_price(known) and not had_price)
        or (not found.calls[at_call - 1].is_answered and at_call <= careful_rounds)
      had_price = question.has_price(known)
      if is_fresh {
        expect (question.narrowest(known, is_blocked) else 0) <= tolerance * parts
        check_price(question, known, is_blocked, tolerance, left, call.index)
      }
    }

    expect called.count(name => name == call.turbine) == 1
    index = turbines.find_where(each => each.name == call.turbine) else panic("it's in the fleet")
    expect not is_skipped[index]
    expect call.is_answered == not quirks[index].is_down
    broken = if call.is_answered { broken_sensors(known[index], real[index]) } else { [] }
    expect call.breaches.map(breach => breach.sensor) == broken
    if call.is_answered { known[index] = real[index] } else { is_blocked[index] = true }
    cost += sketches[index].cost
    expect cost <= (budget else cost)
  }

  expect found.cost() == cost
  expect (found.verdict is :met)
    == (goal is :within(_, _) and is_precise(question.answers(known), tolerance))

  // Each reply is stored with its own turbine, and the others are as they were.
  for index, turbine in fleet.turbines {
    if called.has(turbine.name) and not quirks[index].is_down {
      values = values_of(real[index])
      expect turbine.readings.all((sensor, reading) => reading.exact == values.get(sensor))
    } else {
      expect turbine == turbines[index]
    }
  }

  // The true answer is inside the range, unless a broken bound went unnoticed.
  if every index in 0..real.size { broken_sensors(known[index], real[index]).is_empty() } {
    match question.answers(real)[0] {
      some(truth) => {
        estimate = found.estimate else panic("there's an answer")
        expect estimate.low.total * parts <= i128(truth) * estimate.low.count
        expect estimate.high.total * parts >= i128(truth) * estimate.high.count
      }
      none => expect found.estimate?.may_be_empty != false
    }
  }

  // A skipped turbine is blamed just if its part in the question isn't known, and could matter.
  is_blamed =
    List.filled_by(known.size, at => is_skipped[at] and question.may_blame(known[at], known))
  missed = found.calls.filter(call => not call.is_answered)
  is_undecided = known.map(sketch => question.is_undecided(sketch))
  expect found.blame == match found.verdict {
    :out_of_reach(_) => Blame {
      unreachable: missed.map(call => call.turbine),
      skipped: names_of(turbines, is_blamed).keys(),
    }
    :over_budget(_) if question.aggregate is :avg => Blame {
      unreachable: missed.filter(call => is_undecided[call.index]).map(call => call.turbine),
      skipped: names_of(turbines, is_undecided).keys().filter(name => skipped.has(name)),
    }
    else => Blame {}
  }

  // It gives up only if some turbine didn't answer or is blamed, and calling all the others
  // wouldn't do, as long as those are within their bounds.
  if found.verdict is :out_of_reach(least_width) {
    expect found.calls.any(call => not call.is_answered) or is_blamed.has(true)
    if question.narrowest(known, is_blocked) is some(narrowest) and narrowest > tolerance * parts {
      expect least_width.total * parts == i128(narrowest) * least_width.count
    }

    for index in 0..known.size {
      if not (quirks[index].is_down or is_blamed[index]) { known[index] = known[index].revealed() }
    }

    expect not is_precise(question.answers(known), tolerance)
    expect not is_precise(question.answers(known), Int(least_width.ceiling()) - 1)
  }

  // It blames the budget only if no calls that it can still pay for would do, and the unreachable
  // turbines aren't known to be at fault by themselves.
  if found.verdict is :over_budget(Shortage { left, price }) {
    expect budget == left + cost
    expect (price is not none) == question.has_price(known)
    if price is not none {
      expect price == question.least_price(known, is_blocked, tolerance)
    }

    for calls in call_sets(known, is_blocked) {
      if calls.cost <= left {
        expect not is_precise(question.answers(calls.known), tolerance)
      }
    }

    expect has_hope(question, known, is_blocked, tolerance)
    expect (question.narrowest(known, is_blocked) else 0) <= tolerance * parts
  }

  // With a budget alone, it stops only when no calls that it can afford would change anything.
  expect (found.verdict is :spent(_)) == (goal is :narrowest(_))
  if found.verdict is :spent(left) {
    expect budget == left + cost
    for at, sketch in known {
      expect is_blocked[at] or sketch.cost > left or not question.may_be_affected(known, at)
    }

    for calls in call_sets(known, is_blocked).filter(each => each.cost <= left) {
      expect extent(question.answers(calls.known)) == extent(question.answers(known))
    }
  }
}

// Checks that a call toward a tolerance isn't known to be in vain.
fn check_hope(question: Question, known: [Sketch], is_blocked: [Bool], tolerance: Int, left: Int?) {
  expect has_hope(question, known, is_blocked, tolerance)
  most = left else return
  if question.aggregate is not :sum {
    is_lost = List.filled_by(known.size, at => is_blocked[at] or known[at].cost > most)
    expect has_hope(question, known, is_lost, tolerance)
  }
}

// If there's a price, what's left covers it, and the call to `index` is one of a cheapest set.
fn check_price(
  question: Question,
  known: [Sketch],
  is_blocked: [Bool],
  tolerance: Int,
  left: Int?,
  index: Size,
) {
  if not question.has_price(known) { return }
  price = question.least_price(known, is_blocked, tolerance)
  expect price <= (left else price)

  var told = copy known
  told[index] = known[index].revealed()
  expect known[index].cost + question.least_price(told, is_blocked, tolerance) == price
}

// Checks the calls that are still to come, with a budget alone. The first can affect the answer. If
// their effect is known, no set for the money would narrow the range more, or as much for less.
fn check_purchase(
  question: Question,
  known: [Sketch],
  is_blocked: [Bool],
  left: Int,
  calls: [Call],
) {
  expect question.may_be_affected(known, calls[0].index)
  if not question.has_price(known) { return }

  var bought = CallSet { cost: calls.sum(call => call.cost), known }
  for call in calls { bought.known[call.index] = known[call.index].revealed() }
  for other in call_sets(known, is_blocked).filter(each => each.cost <= left) {
    expect (bought.width(question), bought.cost) <= (other.width(question), other.cost)
  }
}

fn has_hope(question: Question, known: [Sketch], is_blocked: [Bool], tolerance: Int) -> Bool {
  (blocked, others) = split_blocked(known, is_blocked)
  blocked.is_empty() or question.has_hope(blocked, others, tolerance)
}

test "every rule holds for a small fleet" (
  question: Question,
  sketches: Sketches,
  is_down: [Bool; 5],
  is_skipped: [Bool; 5],
  tolerance: Slack,
  budget: SmallBudget,
  careful_rounds: Slack,
  is_large: Bool,
) {
  var quirks = [Quirks { is_down: false, told_power: false, told_wind: false, stray: none }; 5]
  for index, edit each in quirks { each.is_down = is_down[index] }
  check_each_form(Case {
    question,
    sketches,
    quirks,
    is_skipped,
    tolerance,
    budget,
    careful_rounds,
    is_large,
  })
}

// A case is quick, and the telling ones are rare, so each run has many.
test "every rule holds with values told earlier, and turbines that break their bounds" (
  cases: [Case; 40],
) {
  for case in cases { check_each_form(case) }
}

// Whether the executor would start another round.
fn goes_on(query: Query, goal: Goal, fleet: Fleet, ledger: Ledger) -> Bool {
  candidates = candidates_of(query, fleet.turbines, ledger)
  estimate = bounds.estimate(query, fleet.turbines)
  reason_to_stop(query.aggregate, estimate, candidates, goal.after_spending(ledger.spent)) is none
}

const endless_pace = Pace { patience: Int.max_value(), checks_exact_floor: true }

// Each round looks at the whole fleet, and only the growing patience limits how many there are. So
// a planner mustn't end its round early for any other reason, except once, when an average first
// has a price.
fn check_one_round(
  query: Query,
  goal: Goal,
  take turbines: List<Turbine>,
  skipped: Set<Text> = Set(),
) {
  var fleet = Fleet(turbines: turbines)
  var ledger = Ledger(fleet, goal.budget(), skipped)
  while goes_on(query, goal, fleet, ledger) {
    candidates = candidates_of(query, fleet.turbines, ledger)
    aggregates.run_round(query.aggregate, candidates, goal, endless_pace, index => {
      ledger.call_once(edit fleet, index)
      if ledger.has_reply(index) { term_of(query, fleet.turbines[index]) } else { none }
    })

    has_got_price = goal is :within(_, _)
      and not aggregates.has_price(query.aggregate, candidates)
      and aggregates.has_price(query.aggregate, candidates_of(query, fleet.turbines, ledger))
    expect has_got_price or not goes_on(query, goal, fleet, ledger)
  }
}

// The filter leaves a turbine undecided if its wind may be on either side of 0.
data Windy { cost: SmallCost, power: [Small; 3], wind: [Small; 3], quirks: Quirks }

test "with enough patience, one round settles any question" (
  cases: [([Windy; 12], Aggregate, Slack); 20],
) {
  for (farm, aggregate, tolerance) in cases {
    sketches = farm.map(each => Sketch { cost: each.cost, power: each.power, wind: each.wind })
    var turbines = set_up(sketches, farm.map(each => each.quirks))
    turbines.sort_by(turbine => turbine.name[..])
    question = Question { aggregate, conditions: [(:wind, :above, 0)] }
    check_one_round(question.query(), :within(tolerance, none), turbines)
  }
}

// Generated values lean toward 0, which seldom leaves a budget a hard choice. These are even.
fn draw_small(edit rng: random.Rng) -> Small { rng.below(5) - 2 }

fn draw_triple(edit rng: random.Rng) -> [Small; 3] {
  [draw_small(edit rng), draw_small(edit rng), draw_small(edit rng)]
}

fn draw_sketch(edit rng: random.Rng) -> Sketch {
  Sketch { cost: rng.below(6), power: draw_triple(edit rng), wind: draw_triple(edit rng) }
}

fn draw_quirks(edit rng: random.Rng, may_stray: Bool) -> Quirks {
  strays = may_stray and rng.below(5) == 0
  Quirks {
    is_down: rng.below(5) == 0,
    told_power: rng.below(9) == 0,
    told_wind: rng.below(9) == 0,
    stray: if strays { (draw_small(edit rng), draw_small(edit rng)) } else { none },
  }
}

fn draw_question(edit rng: random.Rng) -> Question {
  var question = Question { aggregate: Aggregate.all[rng.below(3)], conditions: [] }
  if rng.below(3) > 0 { question.conditions = [(:wind, :above, rng.below(3) - 2)] }
  question
}

test "every rule holds for a fleet that's drawn evenly" (seed: u64) {
  var rng = random.new(seed)
  for _ in 0..10 {
    var quirks = [Quirks { is_down: false, told_power: false, told_wind: false, stray: none }; 5]
    for edit each in quirks { each = draw_quirks(edit rng, may_stray: true) }
    var is_skipped = [false; 5]
    for edit each in is_skipped { each = rng.below(4) == 0 }
    check_each_form(Case {
      question: draw_question(edit rng),
      sketches: List.filled_by(5, _ => draw_sketch(edit rng)),
      quirks,
      is_skipped,
      tolerance: rng.below(4),
      budget: rng.below(12),
      careful_rounds: rng.below(4),
      is_large: rng.below(2) == 0,
    })
  }
}

// It takes several misses to upset a plan, and the fleets above seldom have that many.
test "every rule holds in an outage" (seed: u64) {
  var rng = random.new(seed)
  for _ in 0..20 {
    var quirks = [Quirks { is_down: false, told_power: false, told_wind: false, stray: none }; 5]
    for edit each in quirks { each.is_down = rng.below(2) == 0 }
    case = Case {
      question: draw_question(edit rng),
      sketches: List.filled_by(5, _ => draw_sketch(edit rng)),
      quirks,
      is_skipped: [false; 5],
      tolerance: rng.below(7),
      budget: rng.below(16),
      careful_rounds: rng.below(2),
      is_large: false,
    }

    for budget in [none, some(Budget(case.budget))] {
      check_rules(case, :within(case.tolerance, budget))
    }
  }
}

// The first turbines are undecided, and perhaps most of those are skipped. The rest are sure to
// pass.
test "every rule holds for an average that calls its undecided turbines or does without" (
  seed: u64,
) {
  is_skipping = each(true, false)
  var rng = random.new(seed)
  for _ in 0..20 {
    undecided = 1 + rng.below(3)
    var sketches = List.filled_by(5, _ => draw_sketch(edit rng)), is_skipped = [false; 5]
    var quirks = [Quirks { is_down: false, told_power: false, told_wind: false, stray: none }; 5]
    for at, edit sketch in sketches {
      sketch.wind = if at < undecided { [0, rng.below(2), 1] } else { [1, 1, 1] }
      quirks[at] = draw_quirks(edit rng, may_stray: true)
      is_skipped[at] = is_skipping and at < undecided and rng.below(3) > 0
    }

    case = Case {
      question: Question { aggregate: :avg, conditions: [(:wind, :above, 0)] },
      sketches,
      quirks,
      is_skipped,
      tolerance: rng.below(3),
      budget: rng.below(12),
      careful_rounds: rng.below(3),
      is_large: rng.below(4) == 0,
    }

    for budget in [none, some(Budget(case.budget))] {
      check_rules(case, :within(case.tolerance, budget))
    }
  }
}

fn draw_farm(edit rng: random.Rng, may_stray: Bool) -> List<Turbine> {
  sketches = List.filled_by(10, _ => draw_sketch(edit rng))
  set_up(sketches, sketches.map(_ => draw_quirks(edit rng, may_stray)))
}

fn draw_skipped(edit rng: random.Rng, turbines: [Turbine]) -> Set<Text> {
  names_of(turbines, turbines.map(_ => rng.below(5) == 0))
}

test "with enough patience, one round spends a budget" (seed: u64) {
  var rng = random.new(seed)
  for _ in 0..20 {
    turbines = draw_farm(edit rng, may_stray: true)
    check_one_round(draw_question(edit rng).query(), :narrowest(rng.below(30)), turbines)
  }
}

test "with enough patience, one round is enough though turbines are skipped" (seed: u64) {
  var rng = random.new(seed)
  for _ in 0..20 {
    turbines = draw_farm(edit rng, may_stray: false)
    (query, skipped) = (draw_question(edit rng).query(), draw_skipped(edit rng, turbines))
    check_one_round(query, :within(rng.below(8), none), turbines, skipped)
    check_one_round(query, :narrowest(rng.below(30)), turbines, skipped)
  }
}

test "a budget that's enough changes nothing" (seed: u64) {
  (is_skipping, small_fleet) = (each(false, true), each(0, Pacing {}.small_fleet))
  var rng = random.new(seed)
  for _ in 0..40 {
    turbines = draw_farm(edit rng, may_stray: false)
    (query, tolerance) = (draw_question(edit rng).query(), Tolerance(rng.below(8)))
    pacing = Pacing { careful_rounds: rng.below(4), small_fleet }
    skipped = if is_skipping { draw_skipped(edit rng, turbines) } else { Set<Text>() }
    var fleet = Fleet(turbines: turbines)
    usual = answer(edit fleet, query, :within(tolerance, none), skipped, pacing)
    if usual.verdict is not :met { continue }
    for budget in [usual.cost(), usual.cost() + rng.below(5)] {
      fleet = Fleet(turbines: turbines)
      goal: Goal = :within(tolerance, Budget(budget))
      found = answer(edit fleet, query, goal, skipped, pacing)
      expect found.calls.map(call => call.turbine) == usual.calls.map(call => call.turbine)
      expect (found.estimate, found.verdict) == (usual.estimate, usual.verdict)
    }
  }
}

// Returns the names that were called. `truth` is a fleet file of the turbines that are online.
fn calls_for(
  question: Str,
  tolerance: Int?,
  fleet: Str,
  truth: Str,
  budget: Budget? = none,
  skip: List<Text> = [],
) -> Text {
  for turbine in fleet_file.parse(truth) { put_online(turbine) }
  var stored = Fleet(turbines: fleet_file.parse(fleet))
  goal: Goal = match tolerance {
    some(width) => :within(width * 1000, budget)
    none => :narrowest(budget else panic("it has one or the other"))
  }

  found = answer(edit stored, Query.parse(question), goal, Set.of(skip))
  names = found.calls.map(call => call.turbine).join(" ")
  match found.verdict {
    :met => names
    :out_of_reach(_) => "{names}, in vain"
    :over_budget(Shortage { left, price: none }) => "{names}, with {left} left"
    :over_budget(Shortage { left, price: some(price) }) => "{names}, with {left} left of {price}"
    :spent(left) => "{names}, and {left} to spare"
  }
}

const trio = "A cost=4 p=0..10\nB cost=3 p=0..6\nC cost=3 p=0..6"

test "a sum takes the cheapest set, and not the best value first" {
  expect calls_for("sum p", 10, trio, truth: trio) == "B C"
}

test "a sum is planned again when a turbine doesn't answer" {
  fleet = "A cost=1 p=0..5\nB cost=1 p=0..5\nC cost=9 p=0..10"
  expect calls_for("sum p", 10, fleet, truth: "B cost=0 p=1..1\nC cost=0 p=1..1") == "A C"
}

test "a sum stops spending once it's out of reach" {
  expect calls_for("sum p", 1, trio, truth: "B cost=0 p=1..1\nC cost=0 p=1..1") == "A, in vain"
}

test "a reply that leaves out a sensor counts as no answer" {
  expect calls_for("sum p", 0, "A cost=1 p=0..1 w=0..1", truth: "A cost=0 p=1..1") == "A, in vain"
}

const bearings = "A cost=2 p=60..70\nB cost=2 p=60..90\nC cost=2 p=60..80\nD cost=2 p=0..50"

test "a maximum starts at the top, and stops when nothing else could be far above" {
  (hottest, calls) = each((79, "B"), (69, "B C"), (60, "B C A"))
  truth = "A cost=0 p=60..60\nB cost=0 p={hottest}..90\nC cost=0 p=60..60"
  expect calls_for("max p", 1, bearings, truth: truth) == calls
}

test "a maximum tries a cheap rival before a dear leader" {
  (cost, calls) = each((5, "B"), (6, "A"))
  fleet = "A cost=10 p=0..100\nB cost={cost} p=0..99"
  expect calls_for("max p", 10, fleet, truth: "A cost=0 p=95..95\nB cost=0 p=95..95") == calls
}

test "a maximum gets around an unreachable leader if another turbine is nearly as high" {
  (second, calls) = each((80, "B C"), (79, "B C, in vain"))
  truth = "A cost=0 p=70..70\nC cost=0 p={second}..80"
  expect calls_for("max p", 10, bearings, truth: truth) == calls
}

test "an average of known turbines takes the cheapest set" {
  expect calls_for("avg p", 4, trio, truth: trio) == "A"
  expect calls_for("avg p", 2, trio, truth: trio) == "A B"
}

test "an average that's just narrow enough isn't refreshed because of rounding" {
  fleet = "A cost=1 p=0..1\nB cost=1 p=0..1\nC cost=1 p=1..2"
  expect calls_for("avg p", 1, fleet, truth: fleet) == ""
}

test "a filtered average asks the undecided turbine that could move it most" {
  fleet = "A cost=1 p=100..102 w=9..9\nB cost=1 p=100..102 w=0..9\nC cost=1 p=0..2 w=0..9"
  expect calls_for("avg p where w > 5", 5, fleet, truth: fleet) == "C"
}

test "a filtered average stops spending once an undecided turbine puts it out of reach" {
  others = "B cost=5 p=100..140 w=9..9\nC cost=6 p=100..140 w=9..9\nD cost=7 p=100..140 w=9..9"
  (power, calls) = each(
    ("100..140", "A, in vain"),    // Its own range is too wide.
    ("0..0", "A, in vain"),        // It's so far from the others that it matters whether it passes.
    ("140..140", "A B, in vain"),  // That comes out only as the others answer.
  )

  fleet = "A cost=0 p={power} w=0..9\n{others}"
  expect calls_for("avg p where w > 5", 1, fleet, truth: others) == calls
}

test "however loose the tolerance, it has to be known whether there's an answer" {
  fleet = "A cost=1 p=1..2 w=0..9"
  question = "{each("max", "avg")} p where w > 5"
  expect calls_for(question, 100, fleet, truth: "") == "A, in vain"
  expect calls_for(question, 100, fleet, truth: fleet) == "A"
}

test "an average goes on when its only sure turbine turns out to fail the filter" {
  truth = "A cost=0 p=5..5 w=2..2\nB cost=0 p=7..7 w=8..8"
  (others, calls) = each(("", "A"), ("B cost=9 p=6..7 w=0..9", "A B"))
  fleet = "A cost=1 p=0..9 w=6..9\n{others}"
  expect calls_for("avg p where w > 5", 0, fleet, truth: truth) == calls
}

test "a maximum passes over a leader that's too dear, while another might be nearly as high" {
  (tolerance, calls) = each((10, "B"), (9, ", with 6 left"))
  fleet = "A cost=7 p=0..100\nB cost=6 p=0..90\nC cost=0 p=0..80"
  expect calls_for("max p", tolerance, fleet, truth: "B cost=0 p=90..90", budget: 6) == calls
}

test "a maximum keeps its plan for a leader that it can't afford" {
  fleet = "A cost=10 p=0..100\nB cost=5 p=0..99\nC cost=1 p=0..95"
  expect calls_for("max p", 10, fleet, truth: "C cost=0 p=95..95", budget: 5) == "C"
}

test "a filtered average passes over a turbine that's too dear" {
  fleet = "A cost=9 p=0..30 w=0..9\nB cost=4 p=10..20 w=9..9\nC cost=4 p=10..20 w=9..9"
  truth = "B cost=0 p=15..15 w=9..9\nC cost=0 p=15..15 w=9..9"
  expect calls_for("avg p where w > 5", 10, fleet, truth: truth, budget: 8) == "B C"
}

test "a filtered average stops as soon as a turbine that it needs becomes too dear" {
  fleet = "A cost=1 p=0..90 w=9..9\nB cost=1 p=0..80 w=9..9\nC cost=5 p=0..70 w=0..9"
  expect calls_for("avg p where w > 5", 1, fleet, truth: fleet, budget: 5) == "A, with 4 left"
}

test "if the price is too high, not even a free call is made" {
  fleet = "A cost=0 p=0..10\nB cost=3 p=0..10\nC cost=4 p=0..10"
  (question, tolerance) = each(("sum p", 12), ("avg p", 4))
  expect calls_for(question, tolerance, fleet, truth: fleet, budget: 2) == ", with 2 left of 3"
  expect calls_for(question, tolerance, fleet, truth: fleet, budget: 3) == "A B"
}

test "an average has a price once its last undecided turbine has answered" {
  fleet = "A cost=1 p=0..90 w=0..9\nB cost=3 p=0..10 w=9..9\nC cost=4 p=0..10 w=9..9"
  expect calls_for("avg p where w > 5", 0, fleet, truth: fleet, budget: 6) == "A, with 5 left of 7"
}

test "a budget alone buys the set that narrows most, and not the best value first" {
  question = each("sum p", "avg p")
  expect calls_for(question, none, trio, truth: trio, budget: 6) == "B C, and 0 to spare"
  expect calls_for(question, none, trio, truth: "", budget: 8) == "A B, and 1 to spare"
}

test "with a budget alone, a maximum raises its bottom though its top is out of reach" {
  (cost, calls) = each((2, "B C, and 5 to spare"), (10, "C, and 7 to spare"))
  fleet = bearings.replace("B cost=2", "B cost={cost}")
  truth = "A cost=0 p=60..60\nC cost=0 p=70..70"
  expect calls_for("max p", none, fleet, truth: truth, budget: 9) == calls
}

test "with a budget alone, an average calls nobody who can't move it" {
  fleet = "A cost=1 p=0..9 w=9..9\nB cost=1 p=5..5 w=0..9"
  (power, calls) = each((5, "A, and 8 to spare"), (6, "A B, and 7 to spare"))
  truth = "A cost=0 p={power}..9 w=9..9\nB cost=0 p=5..5 w=9..9"
  expect calls_for("avg p where w > 5", none, fleet, truth: truth, budget: 9) == calls
}

test "a sum or an average is planned and priced among the turbines that aren't skipped" {
  (question, tolerance) = each(("sum p", 12), ("avg p", 4))
  expect calls_for(question, tolerance, trio, truth: trio) == "A"
  expect calls_for(question, tolerance, trio, truth: trio, skip: ["A"]) == "B C"
  expect calls_for(question, tolerance, trio, truth: trio, budget: 5, skip: ["A"])
    == ", with 5 left of 6"
  expect calls_for(question, none, trio, truth: trio, budget: 99, skip: ["A"])
    == "B C, and 93 to spare"
}

test "nothing is spent on a question that can't do without a skipped turbine" {
  question = each("sum p", "avg p", "max p")
  expect calls_for(question, 3, trio, truth: trio, budget: each(none, 0, 99), skip: ["A"])
    == ", in vain"
}

test "a maximum gets around a skipped leader if another turbine is nearly as high" {
  (second, calls) = each((80, "C"), (79, "C, in vain"))
  truth = "A cost=0 p=70..70\nB cost=0 p=90..90\nC cost=0 p={second}..80"
  expect calls_for("max p", 10, bearings, truth: truth, skip: ["B"]) == calls
}
