// Drawn runs of commands, compared with the model of a farm.
import random
import server/scenarios { run_command, write_file }
import ../farm_model { Agreement, Farm, Level, Line, Link, Name }
import ../main { contradiction, output_of, refusal, unknown_skip, with_machine }
import ../model { Question, Sketch, decimal, is_precise, without_exact_ends }

type Few = Int where 0 <= it <= 2

type Money = Int where 0 <= it <= 9

// The options of `ask`.
type Limits = within(Few) | both(Few, Money) | budget(Money)

fn Limits.parts(self) -> (Few?, Money?) {
  match self {
    :within(width) => (width, none)
    :both(width, most) => (width, most)
    :budget(most) => (none, most)
  }
}

type Action =
  | load(Name, Agreement)
  | remove(Name)
  | advance(ticks: Few)
  | ask(Question, Limits)
  | ask_skipping(Question, Limits, [Name; 2])
  | add_line(Line)

// Runs a test's actions on a database and a model that both hold a turbine for each agreement.
fn with_model(script: [Line], agreements: [Agreement], scene: fn(edit Farm)) {
  with_machine(() => {
    var expected = Farm(script)
    for name in Name.all { act(edit expected, :load(name, agreements[Int(name)])) }
    scene(edit expected)
  })
}

test "questions, time and loads agree with a plain model" (
  agreements: [Agreement; 3],
  script: [Line; 10],
  actions: [Action; 12],
) with scenarios {
  with_model(script, agreements, expected => {
    for action in actions { act(edit expected, action) }
  })
}

// The runs above seldom edit the script for a tick that has exact values.
test "a script that's edited between two questions agrees with a plain model" (
  agreements: [Agreement; 3],
  script: [Line; 4],
  ticks: Few,
  edits: [Line; 4],
  question: Question,
  limits: Limits,
) with scenarios {
  with_model(script, agreements, expected => {
    act(edit expected, :advance(ticks))
    act(edit expected, :ask(Question { aggregate: :sum, conditions: [] }, :within(0)))
    for line in edits {
      expected.add_line(Line { ..line, tick: line.tick % (ticks + 1) })
      act(edit expected, :ask(question, limits))
      act(edit expected, :ask_skipping(question, limits, [line.name; 2]))
    }

    act(edit expected, :advance(0))
  })
}

// Nor do they often leave an average short of money while a turbine that it can't call is
// undecided.
test "an average on a tight budget agrees with a plain model" (seed: u64) with scenarios {
  var rng = random.new(seed)
  script = Name.all.map(name => {
    Line { tick: 0, name, link: Link.all[rng.below(3)], power: 0, wind: rng.below(2) }
  })

  agreements = Name.all.map(_ => {
    wind = (Level(rng.below(2)), Level(1))
    Agreement { cost: rng.below(4), power: (-1, 1), wind }
  })

  with_model(script, agreements, expected => {
    question = Question { aggregate: :avg, conditions: [(:wind, :above, 0)] }
    for name in Name.all {
      act(edit expected, :ask_skipping(question, :both(1, rng.below(4)), [name; 2]))
    }
  })
}

// Runs a command on both the database and the model, and compares what they then hold.
fn act(edit expected: Farm, action: Action) {
  write_file("sea", expected.script())
  match action {
    :load(name, agreement) => {
      warnings = expected.load(name, agreement)
      write_file("one", expected.fleet_line(name))
      expect output_of("db load one") == "{warnings}loaded 1 turbine\n"
    }
    :remove(name) => {
      expected.remove(name)
      _ = output_of("db remove {name.name}")
    }
    :advance(ticks) => {
      to = expected.tick() + ticks
      output = output_of("db advance --to {to} --script sea")
      expect after_reports(output, expected.advance(to)) == "it's now tick {to}\n"
    }
    :ask(question, limits) => check_ask(edit expected, question, limits, [])
    :ask_skipping(question, limits, skip) => check_ask(edit expected, question, limits, skip)
    :add_line(line) => expected.add_line(line)
  }

  fleet_lines = expected.names().map(name => expected.fleet_line(name))
  expect output_of("db show") == "# at tick {expected.tick()}\n{fleet_lines.join("")}"
  if expected.names().is_empty() { return }

  // This is the question that depends on most of what's stored, including the exact values.
  probe = Question { aggregate: :sum, conditions: [(:wind, :at_least, 0)] }
  expect output_of("db bounds '{probe.text()}'") == printed_bounds(expected, probe)
}

// Checks that the output starts with these reports, in any order, and returns the rest.
fn after_reports(output: Str, reports: [Text]) -> Text {
  heard = output.lines().first_items(reports.size).map(line => "{line}")
  expect heard.sorted() == reports.sorted()
  output[heard.sum(line => line.size + 1)..]
}

fn printed_bounds(expected: Farm, question: Question) -> Text {
  question.printed_bounds(expected.known(), expected.names().map(name => "{name.name}"))
}

// The model has no planner. It makes the calls that the command says it made.
fn check_ask(edit expected: Farm, question: Question, limits: Limits, skip: [Name]) {
  (width, budget) = limits.parts()
  var command = "db ask '{question.text()}' --script sea"
  if width is some(given) { command.add(" --within {decimal(given)}") }
  if budget is some(given) { command.add(" --budget {given}") }
  if not skip.is_empty() {
    command.add(" --skip {skip.map(name => name.name).join(",")}")
  }

  within = width else 0
  outcome = run_command(command)
  if expected.names().is_empty() {
    expect outcome == refusal("no turbine has a sensor called power")
    return
  }

  if skip.first_where(name => not expected.names().has(name)) is some(unknown) {
    expect outcome == unknown_skip(unknown.name)
    return
  }

  var heard = copy expected
  reports = heard.advance(heard.tick())
  if heard.contradictions().first() is some((name, sensor, value, exact)) {
    scripted = "{sensor.name}={decimal(value)}"
    expect outcome == contradiction(name.name, scripted, heard.tick(), decimal(exact))
    return
  }

  expected = heard
  output = after_reports(outcome.stdout, reports)
  called =
    output.lines().filter_map(line => Name.from_name((try line.strip_prefix("called "))[..1]))
  var text = "", cost = 0
  for name in called {
    expect not is_precise(question.answers(expected.known()), within)
    expect called.count(each => each == name) == 1 and not skip.has(name)
    (price, told) = expected.call(name)
    cost += price
    text.add(told)
  }

  answers = question.answers(expected.known())
  missing = called.filter(name => expected.link(name) is :down).map(name => name.name)
  if outcome.exit_code != 3 and not missing.is_empty() {
    text.add("warning: the range relies on the stored bounds of {missing.join(", ")}, ")
    text.add("which couldn't be reached\n")
  }

  text.add(printed_bounds(expected, question))
  text.add("cost: {cost} for {called.size.with_noun("call", "calls")}\n")
  printed = without_exact_ends(output)
  expect cost <= (budget else cost)
  not_met = "{text}precision: NOT met, because"
  if limits is :budget(most) {
    expect (outcome.exit_code, printed) == (0, "{text}budget: {most - cost} left\n")
  } else if is_precise(answers, within) {
    expect (outcome.exit_code, printed) == (0, "{text}precision: met\n")
  } else if limits is :both(_, most) and outcome.exit_code == 4 {
    is_blocked = expected.names().map(name => missing.has(name.name) or skip.has(name))
    var line = "the budget has {most - cost} left"
    if question.has_price(expected.known()) {
      line.add(
        ", and the calls that are needed cost {question.least_price(expected.known(), is_blocked, within)}"
      )
    }

    undecided = names_where(expected, each => question.is_undecided(each))
    reason = blame(
      missing.filter(name => undecided.any(each => each.name == name)),
      undecided.filter(name => skip.has(name)),
    )
    if question.aggregate is :avg and not reason.is_empty() {
      line.add(", and more may not help, since {reason}")
    }

    expect printed == "{not_met} {line}\n"
  } else {
    suspects = names_where(expected, each => question.may_blame(each, expected.known()))
    reason = blame(missing, suspects.filter(name => skip.has(name)))
    expect outcome.exit_code == 3 and not reason.is_empty()
    expect printed.cut_text(", which leaves").0.trim_end() == "{not_met} {reason}"
  }

  // Turbines that are up honor their bounds, and so does one that has just answered.
  is_honest = expected.names().all(name => {
    expected.link(name) is :up or (expected.link(name) is :silent and called.has(name))
  })

  if is_honest { expect answers.has(question.answers(expected.real())[0]) }
}

fn names_where(expected: Farm, fits: fn(Sketch) -> Bool) -> List<Name> {
  var names = List<Name>()
  for at, sketch in expected.known() {
    if fits(sketch) { names.push(expected.names()[at]) }
  }

  names
}

fn blame(missing: [Str], skipped: [Name]) -> Text {
  var reasons = List<Text>()
  if not missing.is_empty() { reasons.push("{missing.join(", ")} couldn't be reached") }
  if skipped is [only] { reasons.push("{only.name} was skipped") }
  if skipped is [first, second] { reasons.push("{first.name}, {second.name} were skipped") }
  reasons.join(" and ")
}
