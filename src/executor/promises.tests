// Drawn questions to small fleets, with all that happens checked against the model.
import random
import ../estimates { Fraction }
import ../fake_turbines {
  FakeTurbines, Quirks, draw_farm, draw_question, draw_quirks, draw_sketch, draw_skipped, names_of,
  no_quirks, set_up, values_of,
}
import ../model {
  CallSet, Question, Sketch, Sketches, Small, call_sets, extent, is_precise, parts, split_blocked,
}
import ../planning { Budget, Tolerance }

with Turbines = FakeTurbines {}

type Slack = Int where 0 <= it <= 6
type SmallBudget = Int where 0 <= it <= 15

// The sensors whose real values are outside what's known of them.
fn broken_sensors(known: Sketch, real: Sketch) -> List<Text> {
  var broken = List<Text>()
  if not spans(known.power, real.power[1]) { broken.push("power") }
  if (known.wind, real.wind) is (some(ends), some(wind)) and not spans(ends, wind[1]) {
    broken.push("wind")
  }

  broken
}

fn spans(triple: [Small; 3], value: Int) -> Bool {
  triple.any(end => end <= value) and triple.any(end => end >= value)
}

data Case {
  question: Question,
  sketches: Sketches,
  quirks: [Quirks; 5],
  is_skipped: [Bool; 5],
  tolerance: Slack,
  budget: SmallBudget,
  careful_rounds: Slack,
  is_large: Bool,  // The executor is to treat the fleet as it would one of over 1,000.
}

fn Case.pacing(self) -> Pacing {
  Pacing {
    careful_rounds: @careful_rounds,
    small_fleet: @sketches.size - if @is_large { 1 } else { 0 },
  }
}

// Asks the question with its tolerance, first without its budget and then with it.
fn check_within(case: Case) {
  check_rules(case, :within(case.tolerance, none))
  check_rules(case, :within(case.tolerance, case.budget))
}

// Asks it in both those ways and with the budget alone. Each is asked with nothing skipped too.
fn check_each_form(skipping: Case) {
  for case in [Case { ..skipping, is_skipped: [false; 5] }, skipping] {
    check_within(case)
    check_rules(case, :narrowest(case.budget))
  }
}

// Asks a question of a small fleet, and checks all that happens against the model.
fn check_rules(case: Case, goal: Goal) {
  earlier_calls = Turbines.call.calls.size
  turbines = set_up(case.sketches, case.quirks)
  var fleet = Fleet(turbines: turbines)
  skipped = names_of(turbines, case.is_skipped)
  found = answer(edit fleet, case.question.query(), goal, skipped, case.pacing())

  // The bill lists the calls that were made, and no turbine is called twice.
  called = Turbines.call.calls[earlier_calls..].map(call => call.args.turbine)
  expect found.calls.map(call => call.turbine) == called
  expect Set.of(called).size == called.size

  var replay = Replay(case, goal, turbines)
  for at, call in found.calls {
    replay.check_choice(found.calls, at)
    replay.follow(call)
  }

  expect found.cost() == replay.cost
  replay.check_stored(fleet, called)
  replay.check_range(found.estimate)
  replay.check_blame(found)
  replay.check_verdict(found)
}

// The model's view of a question, after some of its calls. `turbines` is what was stored before it,
// and `had_price` says whether there was a price before the latest call.
data Replay {
  case: Case,
  question: Question,
  goal: Goal,
  tolerance: Int,
  budget: Int?,
  turbines: List<Turbine>,
  real: List<Sketch>,
  known: List<Sketch>,
  is_blocked: [Bool; 5],
  cost: Int = 0,
  had_price: Bool = false,
}

fn Replay.new(case: Case, goal: Goal, turbines: [Turbine]) -> Replay {
  Case { question, sketches, quirks, is_skipped, .. } = case
  (tolerance, budget) = match goal {
    :within(width, most) => (Int(width), most)
    :narrowest(most) => (0, some(most))
  }

  Replay {
    case,
    question,
    goal,
    tolerance,
    budget,
    turbines,
    real: List.filled_by(sketches.size, index => quirks[index].real(sketches[index])),
    known: List.filled_by(sketches.size, index => quirks[index].stored(sketches[index])),
    is_blocked: is_skipped,
  }
}

fn Replay.is_met(self) -> Bool { is_precise(@question.answers(@known), @tolerance) }

// Whether an average's exact floor, if it has one, leaves room for the tolerance.
fn Replay.is_floor_low_enough(self) -> Bool {
  (@question.narrowest(@known, @is_blocked) else 0) <= @tolerance * parts
}

// The call `at` this position is made while the range is too wide, but the goal can yet be served.
fn Replay.check_choice(self, calls: [Call], at: Size) {
  expect not @is_met()
  if @goal is :narrowest(most) {
    return check_purchase(@question, @known, @is_blocked, most - @cost, calls[at..])
  }

  left = @budget.map(most => most - @cost)
  check_hope(@question, @known, @is_blocked, @tolerance, left)

  // A large fleet is sure of a fresh look only at the start, when it first has a price, and after a
  // miss while the rounds are careful.
  is_fresh = not @case.is_large
    or at == 0
    or (@question.has_price(@known) and not @had_price)
    or (not calls[at - 1].is_answered and at <= @case.careful_rounds)
  if is_fresh {
    expect @is_floor_low_enough()
    check_price(@question, @known, @is_blocked, @tolerance, left, calls[at].index)
  }
}

// Takes in a call. It's to a turbine that isn't skipped and can be afforded, and it has a warning
// for each broken bound.
fn Replay.follow(edit self, call: Call) {
  index = call.index
  expect call.turbine == @turbines[index].name and not @case.is_skipped[index]
  expect call.is_answered == not @case.quirks[index].is_down
  broken = if call.is_answered { broken_sensors(@known[index], @real[index]) } else { [] }
  expect call.breaches.map(breach => breach.sensor) == broken

  @had_price = @question.has_price(@known)
  if call.is_answered { @known[index] = @real[index] } else { @is_blocked[index] = true }
  @cost += @case.sketches[index].cost
  expect @cost <= (@budget else @cost)
}

// Each reply is stored with its own turbine, and the others are as they were.
fn Replay.check_stored(self, fleet: Fleet, called: [Text]) {
  for index, turbine in fleet.turbines {
    if called.has(turbine.name) and not @case.quirks[index].is_down {
      values = values_of(@real[index])
      expect turbine.readings.all((sensor, reading) => reading.exact == values.get(sensor))
    } else {
      expect turbine == @turbines[index]
    }
  }
}

// The true answer is inside the range, unless a broken bound went unnoticed.
fn Replay.check_range(self, found: Estimate?) {
  if any at in 0..@real.size { not broken_sensors(@known[at], @real[at]).is_empty() } { return }
  match @question.answers(@real)[0] {
    some(truth) => {
      estimate = found else panic("there's an answer")
      expect estimate.low.total * parts <= i128(truth) * estimate.low.count
      expect estimate.high.total * parts >= i128(truth) * estimate.high.count
    }
    none => expect found?.may_be_empty != false
  }
}

// Whether the turbine is skipped, though its part in the question isn't known, and could matter.
fn Replay.is_missed(self, at: Size) -> Bool {
  @case.is_skipped[at] and @question.may_blame(@known[at], @known)
}

// An answer that's out of reach names each turbine that didn't answer or is missed. An average
// that's short of money names those that are undecided, and no other answer names any.
fn Replay.check_blame(self, found: Answer) {
  is_named = List.filled_by(@known.size, at => match found.verdict {
    :out_of_reach(_) => not @case.is_skipped[at] or @is_missed(at)
    :over_budget(_) => @question.aggregate is :avg and @question.is_undecided(@known[at])
    :met | :spent(_) => false
  })

  expect found.blame.unreachable
    == found.calls
      .filter(call => not call.is_answered and is_named[call.index])
      .map(call => call.turbine)
  is_named_skip = List.filled_by(@known.size, at => is_named[at] and @case.is_skipped[at])
  expect found.blame.skipped == names_of(@turbines, is_named_skip).keys()
}

fn Replay.check_verdict(self, found: Answer) {
  expect (found.verdict is :met) == (@goal is :within(_, _) and @is_met())
  expect (found.verdict is :spent(_)) == (@goal is :narrowest(_))
  match found.verdict {
    :met => {}
    :out_of_reach(least_width) => @check_out_of_reach(least_width, found.blame)
    :over_budget(shortage) => @check_over_budget(shortage)
    :spent(left) => @check_spent(left)
  }
}

// It gives up only if some turbine is blamed, and calling all the others wouldn't do, as long as
// those are within their bounds.
fn Replay.check_out_of_reach(self, least_width: Fraction, blame: Blame) {
  expect not blame.is_empty()
  if @question.narrowest(@known, @is_blocked) is some(narrowest)
      and narrowest > @tolerance * parts {
    expect least_width.total * parts == i128(narrowest) * least_width.count
  }

  told = List.filled_by(@known.size, at => {
    if @case.quirks[at].is_down or @is_missed(at) { @known[at] } else { @known[at].revealed() }
  })

  expect not is_precise(@question.answers(told), @tolerance)
  expect not is_precise(@question.answers(told), Int(least_width.ceiling()) - 1)
}

// It blames the budget only if no calls that it can still pay for would do, and the blocked
// turbines aren't known to be at fault by themselves.
fn Replay.check_over_budget(self, shortage: Shortage) {
  Shortage { left, price } = shortage
  expect @budget == left + @cost
  expect (price is not none) == @question.has_price(@known)
  if price is not none {
    expect price == @question.least_price(@known, @is_blocked, @tolerance)
  }

  for calls in call_sets(@known, @is_blocked).filter(each => each.cost <= left) {
    expect not is_precise(@question.answers(calls.known), @tolerance)
  }

  expect has_hope(@question, @known, @is_blocked, @tolerance)
  expect @is_floor_low_enough()
}

// With a budget alone, it stops only when no calls that it can afford would change anything.
fn Replay.check_spent(self, left: Int) {
  expect @budget == left + @cost
  for at, sketch in @known {
    expect @is_blocked[at] or sketch.cost > left or not @question.may_be_affected(@known, at)
  }

  for calls in call_sets(@known, @is_blocked).filter(each => each.cost <= left) {
    expect extent(@question.answers(calls.known)) == extent(@question.answers(@known))
  }
}

// Checks that a call toward a tolerance isn't known to be in vain.
fn check_hope(question: Question, known: [Sketch], is_blocked: [Bool], tolerance: Int, left: Int?) {
  expect has_hope(question, known, is_blocked, tolerance)
  most = left else return
  if question.aggregate is not :sum {
    is_lost = List.filled_by(known.size, at => is_blocked[at] or known[at].cost > most)
    expect has_hope(question, known, is_lost, tolerance)
  }
}

// If there's a price, what's left covers it, and the call to `index` is one of a cheapest set.
fn check_price(
  question: Question,
  known: [Sketch],
  is_blocked: [Bool],
  tolerance: Int,
  left: Int?,
  index: Size,
) {
  if not question.has_price(known) { return }
  price = question.least_price(known, is_blocked, tolerance)
  expect price <= (left else price)

  var told = copy known
  told[index] = known[index].revealed()
  expect known[index].cost + question.least_price(told, is_blocked, tolerance) == price
}

// Checks the calls that are still to come, with a budget alone. The first can affect the answer. If
// their effect is known, no set for the money would narrow the range more, or as much for less.
fn check_purchase(
  question: Question,
  known: [Sketch],
  is_blocked: [Bool],
  left: Int,
  calls: [Call],
) {
  expect question.may_be_affected(known, calls[0].index)
  if not question.has_price(known) { return }

  var bought = CallSet { cost: calls.sum(call => call.cost), known }
  for call in calls { bought.known[call.index] = known[call.index].revealed() }
  for other in call_sets(known, is_blocked).filter(each => each.cost <= left) {
    expect (bought.width(question), bought.cost) <= (other.width(question), other.cost)
  }
}

fn has_hope(question: Question, known: [Sketch], is_blocked: [Bool], tolerance: Int) -> Bool {
  (blocked, others) = split_blocked(known, is_blocked)
  blocked.is_empty() or question.has_hope(blocked, others, tolerance)
}

test "every rule holds for a small fleet" (
  question: Question,
  sketches: Sketches,
  is_down: [Bool; 5],
  is_skipped: [Bool; 5],
  tolerance: Slack,
  budget: SmallBudget,
  careful_rounds: Slack,
  is_large: Bool,
) {
  var quirks = [no_quirks; 5]
  for index, edit each in quirks { each.is_down = is_down[index] }
  check_each_form(Case {
    question,
    sketches,
    quirks,
    is_skipped,
    tolerance,
    budget,
    careful_rounds,
    is_large,
  })
}

// A case is quick, and the telling ones are rare, so each run has many.
test "every rule holds with values told earlier, and turbines that break their bounds" (
  cases: [Case; 40],
) {
  for case in cases { check_each_form(case) }
}

// Draws five turbines with any quirks, and skips about a quarter of them. Each number is drawn from
// below its limit here, and the fleet is treated as large in that many of four cases.
fn draw_case(
  edit rng: random.Rng,
  tolerance_limit: Int,
  budget_limit: Int,
  rounds_limit: Int,
  large_in_four: Int,
) -> Case {
  var quirks = [no_quirks; 5], is_skipped = [false; 5]
  for edit each in quirks { each = draw_quirks(edit rng, may_stray: true) }
  for edit each in is_skipped { each = rng.below(4) == 0 }
  Case {
    question: draw_question(edit rng),
    sketches: List.filled_by(5, _ => draw_sketch(edit rng)),
    quirks,
    is_skipped,
    tolerance: rng.below(tolerance_limit),
    budget: rng.below(budget_limit),
    careful_rounds: rng.below(rounds_limit),
    is_large: rng.below(4) < large_in_four,
  }
}

test "every rule holds for a fleet that's drawn evenly" (seed: u64) {
  var rng = random.new(seed)
  for _ in 0..10 {
    check_each_form(
      draw_case(edit rng, tolerance_limit: 4, budget_limit: 12, rounds_limit: 4, large_in_four: 2)
    )
  }
}

// It takes several misses to upset a plan, and the fleets above seldom have that many.
test "every rule holds in an outage" (seed: u64) {
  var rng = random.new(seed)
  for _ in 0..20 {
    var case =
      draw_case(edit rng, tolerance_limit: 7, budget_limit: 16, rounds_limit: 2, large_in_four: 0)
    case.is_skipped = [false; 5]
    for edit each in case.quirks { each = Quirks { ..no_quirks, is_down: rng.below(2) == 0 } }
    check_within(case)
  }
}

// The first turbines are undecided, and perhaps most of those are skipped. The rest are sure to
// pass.
test "every rule holds for an average that calls its undecided turbines or does without" (
  seed: u64,
) {
  is_skipping = each(true, false)
  var rng = random.new(seed)
  for _ in 0..20 {
    var case =
      draw_case(edit rng, tolerance_limit: 3, budget_limit: 12, rounds_limit: 3, large_in_four: 1)
    case.question = Question { aggregate: :avg, conditions: [(:wind, :above, 0)] }
    undecided = 1 + rng.below(3)
    for at in 0..5 {
      case.sketches[at].wind = if at < undecided { [0, rng.below(2), 1] } else { [1, 1, 1] }
      case.is_skipped[at] = is_skipping and at < undecided and rng.below(3) > 0
    }

    check_within(case)
  }
}

test "a budget that's enough changes nothing" (seed: u64) {
  (is_skipping, small_fleet) = (each(false, true), each(0, Pacing {}.small_fleet))
  var rng = random.new(seed)
  for _ in 0..40 {
    turbines = draw_farm(edit rng, may_stray: false)
    (query, tolerance) = (draw_question(edit rng).query(), Tolerance(rng.below(8)))
    pacing = Pacing { careful_rounds: rng.below(4), small_fleet }
    skipped = if is_skipping { draw_skipped(edit rng, turbines) } else { Set<Text>() }
    var fleet = Fleet(turbines: turbines)
    usual = answer(edit fleet, query, :within(tolerance, none), skipped, pacing)
    if usual.verdict is not :met { continue }
    for budget in [usual.cost(), usual.cost() + rng.below(5)] {
      fleet = Fleet(turbines: turbines)
      goal: Goal = :within(tolerance, Budget(budget))
      found = answer(edit fleet, query, goal, skipped, pacing)
      expect found.calls.map(call => call.turbine) == usual.calls.map(call => call.turbine)
      expect (found.estimate, found.verdict) == (usual.estimate, usual.verdict)
    }
  }
}
