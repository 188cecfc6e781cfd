// The command line.
import cli
import io
import system
import ./amounts
import ./bounds
import ./display
import ./executor
import ./fleet { Fleet, Tick }
import ./fleet_file
import ./ledger { Turbines }
import ./lines { Mistake, refuse }
import ./planning { Budget, Goal, Tolerance }
import ./query { Query }
import ./script { Event }
import ./sea
import ./store
import ./verdicts { Verdict }

// Every write goes through the store, which saves a change whole or not at all.
claim never uses files except [files.read, store.read, store.change]

// Only a question calls turbines, so there's no call that's left off a bill.
claim never uses Turbines.call except [executor.answer]

// No question is answered from an exact value that its script contradicts.
claim before executor.answer(fleet) {
  last sea.play returned played and played.0.agrees_with(fleet)
}

// Answers questions about turbines from stored ranges, and calls only as many as it needs to.
data Options {
  database: cli.File,  // the folder that holds the database
  command: Command,
}

type Command =
  | load(file: cli.File)       // add or replace the turbines in a fleet file
  | remove(turbines: Words)    // forget some turbines
  | show                       // print the agreed ranges, as a fleet file
  | bounds(question: Words)    // answer from the stored ranges alone
  | ask(question: Words, Ask)  // answer to a tolerance or a budget, calling turbines if need be
  | advance(Advance)           // let time pass, and store what the turbines report

data Ask {
  within: Text?,     // the widest range that will do
  budget: Text?,     // the most that the calls may cost in all
  skip: List<Text>,  // turbines not to call, with commas between them
  script: cli.File,  // what the turbines really do
} where within is not none or budget is not none, "--within or --budget is needed"

data Advance {
  to: Tick,          // the tick to move the clock to
  script: cli.File,  // what the turbines really do
}

type Words = List<Text> where it.size > 0

Options is cli.Cli { database as "DB", command as "COMMAND" }

Ask is cli.Cli {
  within as "--within WIDTH", budget as "--budget N", skip as "--skip A,B"
}

Advance is cli.Cli { to as "--to TICK" }

fn load(database: Path, file: Path) {
  turbines = fleet_file.parse(io.read_text(file)) catch Mistake(mistake) {
    refuse("{file}: {mistake.message}")
  }

  store.change(database, may_create: true, fleet => {
    // The warnings come before the save, since a second load couldn't repeat any that were lost.
    drops = fleet.dropped_ranges(turbines)
    if not drops.is_empty() { io.write_stdout(display.dropped_ranges(drops)) }
    fleet.put_all(turbines)
  })

  io.write_stdout("loaded {turbines.size.with_noun("turbine", "turbines")}\n")
}

fn remove(database: Path, names: Set<Text>) {
  count = store.change(database, fleet => {
    count_before = fleet.turbines.size
    fleet.remove_all(names)
    count_before - fleet.turbines.size
  })

  io.write_stdout("removed {count.with_noun("turbine", "turbines")}\n")
}

fn print_bounds(database: Path, query: Query) {
  fleet = store.read(database)
  query.check_sensors(fleet)
  estimate = bounds.estimate(query, fleet.turbines)
  holders = bounds.possible_holders(query, fleet.turbines, estimate)
  io.write_stdout(display.estimate(estimate) + display.holders(holders))
}

fn parse_script(file: Path, text: Str, fleet: Fleet) -> List<Event> {
  script.parse(text, fleet) catch mistake { refuse("{file}: {mistake.message}") }
}

fn advance(database: Path, to: Tick, script_file: Path) {
  script_text = io.read_text(script_file)
  reports = store.change(database, fleet => {
    if to < fleet.now {
      refuse("it's already tick {fleet.now}, and the clock can't go back")
    }

    sea.play(parse_script(script_file, script_text, fleet), edit fleet, to).1
  })

  io.write_stdout("{display.reports(reports)}it's now tick {to}\n")
}

fn parse_tolerance(text: Str) -> Tolerance {
  value = amounts.parse_value(text) else refuse("--within has to be {amounts.value_rule}")
  Tolerance.of(value) else refuse("--within can't be negative")
}

fn parse_budget(text: Str) -> Budget {
  if text.to_int() is some(number) and Budget.of(number) is some(budget) { return budget }
  refuse("--budget has to be a whole number from 0 to 10^15")
}

fn parse_goal(options: Ask) -> Goal {
  tolerance = options.within.map(text => parse_tolerance(text))
  budget = options.budget.map(text => parse_budget(text))
  if tolerance is some(width) { return :within(width, budget) }
  :narrowest(budget else panic("the command line has one or the other"))
}

// `lists` has each use of `--skip`. They add up, since a list that was dropped would be paid for.
fn parse_skipped(lists: [Text], fleet: Fleet) -> Set<Text> {
  // No name is dropped, and none is made up.
  claim if succeeds {
    every name: Text { result.has(name) == is_listed(name, lists) }
  }

  var skipped = Set<Text>()
  for list in lists {
    for name in list.split(',') {
      if name.is_empty() { refuse("--skip has an empty name") }
      if fleet.find(name) is none {
        refuse("--skip: the database has no turbine called '{name}'")
      }

      skipped.add(name)
    }
  }

  skipped
}

spec fn is_listed(name: Str, lists: [Text]) -> Bool {
  any list in lists { list.split(',').remaining().has(name) }
}

table exit_code(verdict: Verdict) -> u8 {
  :met             => 0
  :out_of_reach(_) => 3
  :over_budget(_)  => 4
  :spent(_)        => 0
}

// Once it has made calls, `bill` has their cost line, in case the answer can't be saved or printed.
fn ask(
  database: Path,
  query: Query,
  goal: Goal,
  skip_lists: [Text],
  script_file: Path,
  edit bill: Text?,
) -> u8 {
  claim executor.answer.calls.size <= 1
  claim before executor.answer(_, _, _, names) {
    every name: Text { names.has(name) == is_listed(name, skip_lists) }
  }

  claim after executor.answer returned answer {
    cost = "cost: {answer.calls.sum(call => call.cost)} for "
    if succeeds {
      any io.write_stdout(output) returned _ { output.contains(cost) }
    } else {
      answer.calls.is_empty() or (bill is some(line) and line.starts_with(cost))
    }
  }

  script_text = io.read_text(script_file)
  (output, verdict) = store.change(database, fleet => {
    query.check_sensors(fleet)
    skipped = parse_skipped(skip_lists, fleet)

    // Reports cost nothing, and some may be due, as for a range that was loaded during this tick.
    events = parse_script(script_file, script_text, fleet)
    now = fleet.now
    (turbines, reports) = sea.play(events, edit fleet, now)
    if turbines.first_contradiction(fleet) is some(found) {
      refuse("{script_file}: {display.contradiction(found, now)}")
    }

    answer = with Turbines = turbines { executor.answer(edit fleet, query, goal, skipped) }
    if not answer.calls.is_empty() { bill = display.cost(answer) }
    holders = bounds.possible_holders(query, fleet.turbines, answer.estimate)
    (display.reports(reports) + display.answer(answer, holders, goal.tolerance()), answer.verdict)
  })

  io.write_stdout(output)
  exit_code(verdict)
}

fn run(database: Path, command: Command, edit bill: Text?) -> u8 {
  match command {
    :load(file) => load(database, file.path())
    :remove(names) => remove(database, Set.of(names))
    :show => io.write_stdout(fleet_file.format(store.read(database)))
    :bounds(words) => print_bounds(database, Query.parse(words.join(" ")))
    :ask(words, options) => {
      query = Query.parse(words.join(" "))
      return ask(
        database,
        query,
        parse_goal(options),
        options.skip,
        options.script.path(),
        edit bill,
      )
    }
    :advance(options) => advance(database, options.to, options.script.path())
  }

  0
}

fn report(message: Str) -> u8 { io.report(1, "ballpark: {system.unquoted_line(message)}") }

fn main() -> u8 {
  // Whatever fails after a question's calls, their cost is printed, or else goes to standard error.
  claim after executor.answer returned answer {
    cost = "cost: {answer.calls.sum(call => call.cost)} for "
    answer.calls.is_empty()
      or (any io.write_stdout(output) returned _ { output.contains(cost) })
      or any io.print_error(line) returned _ { line.starts_with(cost) }
  }

  options = cli.read<Options>("ballpark") catch e { return cli.report(e) }
  database = options.database.path()
  var bill: Text? = none
  run(database, options.command, edit bill) catch e {
    code = match e {
      Mistake(mistake) => report(mistake.message)
      store.Problem(:no_database) => report("{database} has no database: `load` makes one")
      store.Problem(:damaged(file)) => report("{database}/{file} is damaged or missing")
      io.Error(error) => report("{error}")
    }

    if bill is some(line) { io.print_error(line) }
    code
  }
}
