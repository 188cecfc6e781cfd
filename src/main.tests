// These tests run the real main on a simulated machine.
import random
import server/scenarios {
  CommandResult, check_all_or_nothing, check_concurrent, read_file_bytes, remove_file, run_command,
  set_disk_fault, start_command, write_file,
}
import ./farm_model { Agreement, Farm, Level, Line, Link, Name }
import ./model { Question, Sketch, decimal, is_precise, without_exact_ends }

const farm = """
  # at tick 0
  A cost=1 power=100..110 bearing=60..70 wind=8..12
  B cost=5 power=200..240 bearing=65..80 wind=11..13
  C cost=2 power=300..330 bearing=40..50 wind=4..6

  """

const weather = """
  0 A power=104 bearing=62 wind=9
  0 B power=230 bearing=77 wind=12
  0 C power=301 bearing=45 wind=5
  1 A power=110
  2 A power=130
  3 B down
  4 C silent power=400
  5 B bearing=90
  6 B up

  """

// Runs a test's commands on a machine that has no files yet.
fn with_machine(scene: fn()) { scenarios.run(main, autostart: false, scene) }

// The same, with the files `fleet` and `sea`, and the fleet loaded into the database `db`.
fn with_fleet(fleet: Str, sea: Str, scene: fn()) {
  with_machine(() => {
    write_file("fleet", fleet)
    write_file("sea", sea)
    count = fleet.count(" cost=")
    expect output_of("db load fleet") == "loaded {count.with_noun("turbine", "turbines")}\n"
    scene()
  })
}

// The same, for `farm` and `weather`. There's also a second fleet file, `more`.
fn with_farm(scene: fn()) {
  with_fleet(farm, weather, () => {
    write_file("more", "B cost=7 power=1..2\nAA cost=0 wind=0..0\n")
    scene()
  })
}

fn output_of(command: Str) -> Text {
  outcome = run_command(command)
  expect (outcome.exit_code, outcome.stderr) == (0, "")
  outcome.stdout
}

fn refusal(message: Str) -> CommandResult {
  CommandResult { exit_code: 1, stderr: "ballpark: {message}\n" }
}

test "turbines are added, replaced and removed" with scenarios {
  with_farm(() => {
    expect output_of("db show") == farm
    expect output_of("db load more")
      == "warning: B had power=200..240, which is now 1..2\nloaded 2 turbines\n"
    expect output_of("db remove A C Z") == "removed 2 turbines\n"
    expect output_of("db show") == "# at tick 0\nAA cost=0 wind=0..0\nB cost=7 power=1..2\n"
  })
}

test "a load that undoes a report says so, in order of turbine and then sensor" with scenarios {
  fleet = "NEAR cost=2 power=0..100\nA cost=1 output=4000..4200 wind=10..14\n"
    + "B cost=9 output=2000..2200 wind=13..15\nZ cost=1 level=3800..4200\n"
  with_fleet(fleet, "0 Z level=4000\n3 Z level=100\n4 Z down\n", () => {
    expect output_of("db advance --to 5 --script sea")
      == "tick 3: Z reported level=100, so its range is now -100..300\nit's now tick 5\n"

    // NEAR's range grows, and A loses one sensor and gains another.
    write_file(
      "again",
      "Z cost=1 level=3800..4200\nNEW cost=4 level=0..400\nNEAR cost=7 power=0..200\n"
        + "B cost=9 wind=14..16 output=2000..2100\nA cost=1 output=4000..4200 t=0..10\n",
    )
    expect output_of("db load again") == """
      warning: B had output=2000..2200, which is now 2000..2100
      warning: B had wind=13..15, which is now 14..16
      warning: Z had level=-100..300, which is now 3800..4200
      loaded 5 turbines

      """
    expect output_of("db bounds sum level") == "range: 3800..4600\nwidth: 800\n"
  })
}

test "a load that can't print keeps each range that it would have warned of" (ends: (u8, u8))
    with scenarios {
  (low, high) = (min(ends.0, ends.1), max(ends.0, ends.1))
  with_farm(() => {
    write_file("one", "A cost=1 power={low}..{high}\n")
    command = start_command("db load one")
    command.close_output()
    expect command.wait_for_exit(10s) == 1
    expect (output_of("db show") == farm) == (low > 100 or high < 110)
  })
}

test "a file with a mistake loads nothing" with scenarios {
  with_farm(() => {
    write_file("bad", "D cost=1 power=1..2\nD cost=1 power=1..2\n")
    expect run_command("db load bad") == refusal("bad: line 2: D is listed twice")
    expect output_of("db show") == farm
  })
}

test "a bare CR ends a line of a fleet file or a script" with scenarios {
  with_farm(() => {
    write_file("two", "A cost=1 power=1..2 # first\rB cost=1 power=10..20\r")
    expect output_of("new load two") == "loaded 2 turbines\n"
    expect output_of("new bounds sum power") == "range: 11..22\nwidth: 11\n"

    write_file("sea", "# A comment.\r" + weather.replace("\n", "\r"))
    expect output_of(ask_total("70")).starts_with("called A for 1\nrange: 604..674\n")
    expect output_of("db advance --to 2 --script sea").starts_with("tick 2: A reported power=130")
  })
}

test "only load makes a database" with scenarios {
  with_farm(() => {
    expect run_command("other {each("show", "remove A")}")
      == refusal("other has no database: `load` makes one")
  })
}

test "a folder that's there but has no database isn't taken for an empty one" with scenarios {
  with_farm(() => {
    remove_file("db/head")
    expect run_command("db {each("show", "remove A", "advance --to 1 --script sea")}")
      == refusal("db has no database: `load` makes one")
    expect read_file_bytes("db/head") is none
  })
}

test "a sum is bounded by the stored ranges" with scenarios {
  with_farm(() => {
    expect output_of("db bounds sum power") == "range: 600..680\nwidth: 80\n"
    expect output_of("db bounds 'sum power where wind > 10'") == "range: 200..350\nwidth: 150\n"
    expect output_of("db bounds 'sum power where wind > 20'") == "range: 0..0\nwidth: 0\n"
    expect run_command("db bounds {each("sum powr", "'sum power where powr > 1'")}")
      == refusal("no turbine has a sensor called powr")
  })
}

test "a maximum or an average may have no turbine to go by" with scenarios {
  with_farm(() => {
    expect output_of("db bounds max bearing") == "range: 65..80\nwidth: 15\nturbine: A or B\n"
    expect output_of("db bounds 'avg power where wind > 10'") == "range: 150..240\nwidth: 90\n"
    undecided = "range: 200..240, if any turbine passes the filter\nwidth: 40\n"
    expect output_of("db bounds 'avg power where wind > 12'") == undecided
    expect output_of("db bounds 'max power where wind > 12'") == undecided + "turbine: B\n"
    expect output_of("db bounds 'avg power where wind > 13'")
      == "range: none, since no turbine passes the filter\n"
  })
}

test "a turbine reports only when it leaves its range, and only if it can" with scenarios {
  with_farm(() => {
    expect output_of("db advance --to 1 --script sea") == "it's now tick 1\n"
    expect output_of("db advance --to 2 --script sea")
      == "tick 2: A reported power=130, so its range is now 125..135\nit's now tick 2\n"
    expect output_of("db bounds sum power") == "range: 630..700\nwidth: 70\n"
    expect output_of("db advance --to 5 --script sea") == "it's now tick 5\n"
    expect output_of("db bounds sum power") == "range: 625..705\nwidth: 80\n"
    expect output_of("db advance --to 9 --script sea")
      == "tick 6: B reported bearing=90, so its range is now 82.5..97.5\nit's now tick 9\n"
    expect run_command("db advance --to 8 --script sea")
      == refusal("it's already tick 9, and the clock can't go back")
  })
}

fn ask_total(within: Str) -> Text { "db ask sum power --within {within} --script sea" }

test "nothing is refreshed when the stored ranges suffice" with scenarios {
  with_farm(() => {
    expect output_of(ask_total("80"))
      == "range: 600..680\nwidth: 80\ncost: 0 for 0 calls\nprecision: met\n"
    expect output_of(ask_total("79.999"))
      == "called A for 1\nrange: 604..674\nwidth: 70\ncost: 1 for 1 call\nprecision: met\n"
  })
}

test "the hottest bearing is named" with scenarios {
  with_farm(() => {
    expect output_of("db ask max bearing --within 1 --script sea")
      == "called B for 5\nrange: 77..77\nwidth: 0\nturbine: B\ncost: 5 for 1 call\nprecision: met\n"
  })
}

test "a refresh is reused during its tick, and not after it" with scenarios {
  with_farm(() => {
    expect output_of(ask_total("40"))
      == "called C for 2\ncalled A for 1\nrange: 605..645\nwidth: 40\ncost: 3 for 2 calls\n"
        + "precision: met\n"
    expect output_of(ask_total("40")).starts_with("range: 605..645\nwidth: 40\ncost: 0 ")
    expect output_of("db bounds avg wind").starts_with("range: 8.333..9 (exactly 25/3..9)\n")
    expect output_of("db show") == farm
    _ = output_of("db advance --to 1 --script sea")
    expect output_of("db bounds sum power") == "range: 600..680\nwidth: 80\n"
  })
}

test "the answer says when an unreachable turbine prevents the precision" with scenarios {
  with_farm(() => {
    _ = output_of("db advance --to 3 --script sea")
    expect run_command(ask_total("39")) == CommandResult {
      exit_code: 3,
      stdout: """
        called A for 1
        called B for 5: no answer
        range: 630..700
        width: 70
        cost: 6 for 2 calls
        precision: NOT met, because B couldn't be reached, which leaves a width of at least 40

        """,
    }

    expect output_of(ask_total("40")).ends_with("precision: met\n")
  })
}

test "a met answer warns of unreachable turbines once, in the order of the calls" with scenarios {
  with_farm(() => {
    write_file("more", "A cost=2 power=0..10\nB cost=1 power=0..10\nC cost=5 power=0..10\n")
    write_file("sea", "0 A down\n0 B down\n0 C power=4\n")
    _ = output_of("db load more")
    expect output_of(ask_total("20")) == """
      called B for 1: no answer
      called A for 2: no answer
      called C for 5
      warning: the range relies on the stored bounds of B, A, which couldn't be reached
      range: 4..24
      width: 20
      cost: 8 for 3 calls
      precision: met

      """
  })
}

test "the least width is rounded up, and left out if it isn't what's in the way" with scenarios {
  (question, ending) = each(
    ("avg power --within 1", ", which leaves a width of at least 13.334\n"),
    ("'avg power where wind > 12' --within 1000", "\n"),
  )

  with_farm(() => {
    _ = output_of("db advance --to 3 --script sea")
    outcome = run_command("db ask {question} --script sea")
    expect outcome.exit_code == 3
    expect outcome.stdout.ends_with("precision: NOT met, because B couldn't be reached{ending}")
  })
}

test "a turbine that the script gives no values is unreachable" with scenarios {
  script = each("", "0 B up")
  with_farm(() => {
    write_file("sea", script)
    expect run_command(ask_total("0")).stdout.contains("NOT met, because C couldn't be reached")
  })
}

test "a call that finds a broken bound warns, and mends the range" with scenarios {
  with_farm(() => {
    _ = output_of("db advance --to 4 --script sea")
    expect output_of(ask_total("50")).starts_with(
      "called C for 2\nwarning: C has power=400, and never reported leaving 300..330\n"
        + "range: 725..775\n"
    )
    expect output_of("db show").contains("C cost=2 power=385..415 ")
  })
}

test "a question first hears the reports that are due" with scenarios {
  with_farm(() => {
    write_file("more", "A cost=1 power=0..2 bearing=60..70 wind=8..12")
    _ = output_of("db load more")
    expect output_of(ask_total("100"))
      .starts_with("tick 0: A reported power=104, so its range is now 103..105\nrange: 604..674\n")
  })
}

fn contradiction(turbine: Str, scripted: Str, tick: Int, stored: Str) -> CommandResult {
  refusal(
    "sea: {turbine} has {scripted} at tick {tick}, but {stored} is stored as exact: "
      + "a change belongs at a later tick"
  )
}

test "a script that contradicts an exact value is refused, and nothing is saved" with scenarios {
  (link, command) = (each("up", "silent", "down"), each(ask_total("0"), ask_total("1000")))
  with_farm(() => {
    _ = output_of(ask_total("70"))
    head = read_file_bytes("db/head")

    // C's report is due.
    write_file("sea", "0 A {link} power=105 bearing=62 wind=9\n0 C power=0 bearing=45 wind=5\n")
    expect run_command(command) == contradiction("A", "power=105", 0, "104")
    expect read_file_bytes("db/head") == head
  })
}

test "of several contradictions, the first by name of turbine and sensor is told" with scenarios {
  with_farm(() => {
    _ = output_of(ask_total("0"))
    write_file("sea", "0 C power=302 bearing=46 wind=5\n0 B wind=11.5 power=231 bearing=77.25\n")
    expect run_command(ask_total("0")) == contradiction("B", "bearing=77.25", 0, "77")
  })
}

test "a report excuses only its own sensor's edit" with scenarios {
  with_farm(() => {
    _ = output_of(ask_total("70"))
    write_file("sea", "0 A power=0 bearing=62 wind=10\n")
    expect run_command(ask_total("70")) == contradiction("A", "wind=10", 0, "9")
    write_file("sea", "0 A power=0 bearing=62 wind=9\n")
    expect output_of(ask_total("70"))
      .starts_with("tick 0: A reported power=0, so its range is now -5..5\nrange: 500..570\n")
  })
}

test "a reported value can't be edited either, until the clock moves" with scenarios {
  with_farm(() => {
    _ = output_of("db advance --to 2 --script sea")
    write_file("sea", weather.replace("2 A power=130", "2 A power=131"))
    expect run_command(ask_total("80")) == contradiction("A", "power=131", 2, "130")
    expect output_of("db advance --to 3 --script sea") == "it's now tick 3\n"
    expect output_of(ask_total("70")).starts_with("called A for 1\nrange: 631..701\n")
  })
}

test "a session with a dead turbine, an edited script and mixed line ends" with scenarios {
  fleet = "# Power is in kW.\rA cost=1 power=3800..4200 # near\rB cost=2 power=3800..4200\r\n"
    + "C cost=5 power=3000..3200\n"
  sea = "# A is down.\r0 A down power=4000\r0 B power=4120\r0 C power=3100\r"
  with_fleet(fleet, sea, () => {
    range = "range: 10920..11520\nwidth: 600\n"
    expect output_of(ask_total("600"))
      == "called A for 1: no answer\ncalled B for 2\n"
        + "warning: the range relies on the stored bounds of A, which couldn't be reached\n"
        + "{range}cost: 3 for 2 calls\nprecision: met\n"

    write_file("sea", "0 A down power=4000\n0 B power=3850\n0 C power=3100\n")
    expect run_command(ask_total("600")) == contradiction("B", "power=3850", 0, "4120")
    write_file("sea", "0 A down power=4000\n0 B silent power=100\n0 C power=5000\n")
    expect run_command("db ask max power --within 5000 --script sea")
      == contradiction("B", "power=100", 0, "4120")
    expect output_of("db bounds sum power") == range

    // C's value isn't stored as exact.
    write_file("sea", "0 A down power=4000\n0 B power=4120\n0 C power=3150\n")
    expect run_command(ask_total("300")) == CommandResult {
      exit_code: 3,
      stdout: "called A for 1: no answer\n{range}cost: 1 for 1 call\nprecision: NOT met, "
        + "because A couldn't be reached, which leaves a width of at least 400\n",
    }

    write_file("sea", "0 A down power=4000\n0 B power=100\n0 C power=3100\n")
    expect output_of(ask_total("600"))
      == "tick 0: B reported power=100, so its range is now -100..300\n"
        + "range: 6900..7500\nwidth: 600\ncost: 0 for 0 calls\nprecision: met\n"

    write_file("sea", "0 A down power=4000\n0 B power=150\n0 C power=3100\n")
    expect output_of("db advance --to 1 --script sea") == "it's now tick 1\n"
  })
}

test "a session with a doubtful filter, a silent turbine and a name that isn't there"
    with scenarios {
  fleet = """
    N1 cost=2 power=3800..4200 bearing=60..68 wind=10..14
    N2 cost=3 power=2000..2500 bearing=66..78 wind=11..13
    N3 cost=4 power=4400..5000 bearing=70..82 wind=6..9

    """
  sea = """
    0 N1 power=4000 bearing=63 wind=13
    0 N2 power=2210 bearing=71 wind=12
    0 N3 power=4730 bearing=79.5 wind=7
    2 N3 silent power=900

    """

  with_fleet(fleet, sea, () => {
    expect output_of("db bounds 'max bearing where wind > 12'")
      == "range: 60..78, if any turbine passes the filter\nwidth: 18\nturbine: N1 or N2\n"
    expect output_of("db bounds 'avg power where wind > 12 and bearing < 60'")
      == "range: none, since no turbine passes the filter\n"
    expect output_of("db advance --to 2 --script sea") == "it's now tick 2\n"
    expect output_of(ask_total("900")) == """
      called N3 for 4
      warning: N3 has power=900, and never reported leaving 4400..5000
      range: 6700..7600
      width: 900
      cost: 4 for 1 call
      precision: met

      """
    expect run_command("db advance --to 1 --script sea")
      == refusal("it's already tick 2, and the clock can't go back")
    expect output_of("db remove N2 N9") == "removed 1 turbine\n"
    expect output_of("db show") == """
      # at tick 2
      N1 cost=2 power=3800..4200 bearing=60..68 wind=10..14
      N3 cost=4 power=600..1200 bearing=70..82 wind=6..9

      """
  })
}

// A tolerance, and what standard error gets after the error if the answer is lost.
table Billing | within: Str | bill: Str {
  no_call     | "80"        | ""
  one_call    | "70"        | "cost: 1 for 1 call\n"
  every_call  | "0"         | "cost: 8 for 3 calls\n"
}

test "calls are billed though the database can't be saved" with scenarios {
  billing = each(Billing.all)
  with_farm(() => {
    set_disk_fault(:full)
    expect run_command(ask_total(billing.within)) == CommandResult {
      exit_code: 1,
      stderr: "ballpark: \"db/base-1\": the disk is full\n{billing.bill}",
    }
  })
}

test "calls are billed though the answer can't be printed" with scenarios {
  billing = each(Billing.all)
  with_farm(() => {
    command = start_command(ask_total(billing.within))
    command.close_output()
    expect command.wait_for_exit(10s) == 1
    expect command.stderr() == "ballpark: \"standard output\": it's closed\n{billing.bill}"
  })
}

test "a call that's free or unanswered is billed too" with scenarios {
  (cost, link) = each((0, "up"), (4, "down"))
  with_farm(() => {
    write_file("one", "A cost={cost} power=1..2\n")
    write_file("sea", "0 A {link} power=1\n")
    _ = output_of("new load one")
    set_disk_fault(:full)
    outcome = run_command("new ask sum power --within 0 --script sea")
    expect outcome.exit_code == 1 and outcome.stderr.ends_with("full\ncost: {cost} for 1 call\n")
  })
}

test "a bad tolerance or script is refused" with scenarios {
  with_farm(() => {
    expect run_command(ask_total("-1")) == refusal("--within can't be negative")
    expect run_command(ask_total("5%")) == refusal("--within has to be {amounts.value_rule}")
    write_file("sea", "0 Z down")
    expect run_command(ask_total("1"))
      == refusal("sea: line 1: the database has no turbine called Z")
  })
}

test "a budget is a whole number from 0 to 10^15" with scenarios {
  with_farm(() => {
    for budget in ["2.5", "-1", "1000000000000001", "99999999999999999999", "1e3", "''", "lots"] {
      expect run_command("{ask_total("80")} --budget {budget}")
        == refusal("--budget has to be a whole number from 0 to 10^15")
    }

    for budget in ["0", "1000000000000000"] {
      expect output_of("{ask_total("80")} --budget {budget}") == output_of(ask_total("80"))
    }
  })
}

test "a question needs a tolerance or a budget" with scenarios {
  with_farm(() => {
    expect run_command("db ask sum power --script sea") == CommandResult {
      exit_code: 2,
      stderr: "ballpark: --within or --budget is needed (see --help)\n",
    }
  })
}

test "a budget that runs out exits with 4, unless more money wouldn't help" with scenarios {
  with_farm(() => {
    _ = output_of("db advance --to 3 --script sea")
    expect run_command("db ask max bearing --within 10 --budget 5 --script sea") == CommandResult {
      exit_code: 4,
      stdout: """
        called A for 1
        range: 65..80
        width: 15
        turbine: B
        cost: 1 for 1 call
        precision: NOT met, because the budget has 4 left

        """,
    }

    outcome = run_command("db ask max bearing --within 10 --budget 5 --script sea")
    expect outcome.exit_code == 3
    expect outcome.stdout.ends_with("B couldn't be reached, which leaves a width of at least 15\n")
  })
}

const priced_farm = """
  A cost=1 power=3800..4200 bearing=60..68
  B cost=3 power=2000..2500 bearing=66..78
  C cost=4 power=4400..5000 bearing=70..82
  D cost=5 power=3000..3700 bearing=55..61
  E cost=6 power=1000..1800 bearing=50..58

  """

const priced_weather = """
  0 A down power=4000 bearing=63
  0 B power=2210 bearing=71
  0 C power=4730 bearing=79.5
  0 D power=3150 bearing=57
  0 E power=1500 bearing=52

  """

fn expect_answer(question: Str, exit_code: u8, stdout: Str) {
  expect run_command("db ask {question} --script sea") == CommandResult { exit_code, stdout }
}

test "a session on a budget" with scenarios {
  with_fleet(priced_farm, priced_weather, () => {
    warning = "warning: the range relies on the stored bounds of A, which couldn't be reached\n"
    short = "precision: NOT met, because the budget has"
    expect_answer(
      "sum power --within 1900 --budget 5",
      4,
      "range: 14200..17200\nwidth: 3000\ncost: 0 for 0 calls\n"
        + "{short} 5 left, and the calls that are needed cost 6\n",
    )
    expect_answer(
      "sum power --within 1900 --budget 6",
      4,
      "called A for 1: no answer\n{warning}range: 14200..17200\nwidth: 3000\ncost: 1 for 1 call\n"
        + "{short} 5 left, and the calls that are needed cost 7\n",
    )
    expect_answer(
      "max bearing --within 5 --budget 3",
      4,
      "called B for 3\nrange: 71..82\nwidth: 11\nturbine: B or C\ncost: 3 for 1 call\n"
        + "{short} 0 left\n",
    )
    expect_answer(
      "sum power --budget 8",
      0,
      "called A for 1: no answer\ncalled E for 6\n{warning}range: 14910..16610\nwidth: 1700\n"
        + "cost: 7 for 2 calls\nbudget: 1 left\n",
    )
    expect_answer(
      "sum power --within 300 --budget 10",
      3,
      "called A for 1: no answer\nrange: 14910..16610\nwidth: 1700\ncost: 1 for 1 call\n"
        + "precision: NOT met, because A couldn't be reached, which leaves a width of at least 400\n",
    )
    expect_answer(
      "avg power --within 220 --budget 4",
      0,
      "called C for 4\nrange: 3048..3268\nwidth: 220\ncost: 4 for 1 call\nprecision: met\n",
    )
    expect run_command("db ask sum power --budget 2.5 --script sea")
      == refusal("--budget has to be a whole number from 0 to 10^15")
  })
}

fn unknown_skip(name: Str) -> CommandResult {
  refusal("--skip: the database has no turbine called '{name}'")
}

test "a session that skips turbines" with scenarios {
  fleet = priced_farm + "F cost=2 power=900..1200 bearing=40..48\n"
  sea = priced_weather.replace("bearing=57", "bearing=64") + "0 F down power=1000 bearing=45\n"
  with_fleet(fleet, sea, () => {
    expect_answer(
      "sum power --within 2200 --budget 0 --skip A,F,D",
      4,
      "tick 0: D reported bearing=64, so its range is now 61..67\n"
        + "range: 15100..18400\nwidth: 3300\ncost: 0 for 0 calls\n"
        + "precision: NOT met, because the budget has 0 left, and the calls that are needed cost 7\n",
    )
    expect run_command("{ask_total("2200")} --skip A,Z9") == unknown_skip("Z9")
    expect_answer(
      "max bearing --budget 10 --skip C",
      0,
      "called B for 3\nrange: 71..82\nwidth: 11\nturbine: B or C\ncost: 3 for 1 call\nbudget: 7 left\n",
    )
    expect_answer(
      "sum power --within 1800 --skip F,A,F",
      0,
      "called C for 4\ncalled D for 5\nrange: 15790..17290\nwidth: 1500\ncost: 9 for 2 calls\n"
        + "precision: met\n",
    )
    expect_answer(
      "sum power --budget 5 --skip A,F",
      0,
      "range: 15790..17290\nwidth: 1500\ncost: 0 for 0 calls\nbudget: 5 left\n",
    )
    expect_answer(
      "avg power --within 200 --skip F",
      0,
      "called A for 1: no answer\ncalled E for 6\n"
        + "warning: the range relies on the stored bounds of A, which couldn't be reached\n"
        + "range: 2715..2831.667 (exactly 2715..16990/6)\nwidth: 116.667\ncost: 7 for 2 calls\n"
        + "precision: met\n",
    )
    expect run_command("{ask_total("5000")} --skip A,,F") == refusal("--skip has an empty name")
  })
}

test "a question that can't do without skipped turbines exits with 3, and names them"
    with scenarios {
  skip = each("A,C", "C,A,C", "C --skip A")
  with_farm(() => {
    expect_answer(
      "sum power --within 39 --skip {skip}",
      3,
      "range: 600..680\nwidth: 80\ncost: 0 for 0 calls\n"
        + "precision: NOT met, because A, C were skipped, which leaves a width of at least 40\n",
    )

    // A has reported its power, so skipping it is no longer in the way.
    _ = output_of("db advance --to 2 --script sea")
    write_file("sea", weather.replace("3 B down", "2 B down"))
    expect_answer(
      "sum power --within 39 --skip {skip}",
      3,
      "called B for 5: no answer\nrange: 630..700\nwidth: 70\ncost: 5 for 1 call\nprecision: NOT met, "
        + "because B couldn't be reached and C was skipped, which leaves a width of at least 70\n",
    )
  })
}

// A line for each of the turbines from `prefix` 01 to `prefix` `count`.
fn numbered(prefix: Str, count: Int, rest: Str) -> Text {
  List.filled_by(count, at => "{prefix}{(at + 1).zero_pad(2)}{rest}\n").join("")
}

test "a sum still takes the cheapest call after 33 go unanswered" with scenarios {
  budget = each("", "--budget 35", "--budget 2000")
  fleet = numbered("D", 33, " cost=1 power=0..100")
    + "NEAR cost=2 power=0..100\nFAR cost=1000 power=0..200000\n"
  sea = numbered("0 D", 33, " down power=50") + "0 NEAR power=50\n0 FAR power=50\n"
  down = numbered("D", 33, "").lines().join(", ")
  with_fleet(fleet, sea, () => {
    expect_answer(
      "sum power --within 203300 {budget}",
      0,
      numbered("called D", 33, " for 1: no answer")
        + "called NEAR for 2\n"
        + "warning: the range relies on the stored bounds of {down}, which couldn't be reached\n"
        + "range: 50..203350\nwidth: 203300\ncost: 35 for 34 calls\nprecision: met\n",
    )
  })
}

const doubtful_pair =
  "A cost=1 output=4000..4200 wind=10..14\nB cost=9 output=2000..2200 wind=13..15\n"

const doubtful_weather = "0 A down output=4100 wind=13\n0 B output=2200 wind=14\n"

test "an average blames an undecided turbine, and not the budget, if no reply would do"
    with scenarios {
  (options, calls, cost, reason) = each(
    ("--budget 0 --skip A", "", "0 for 0 calls", "was skipped"),
    ("--skip A", "", "0 for 0 calls", "was skipped"),
    ("--budget 1", "called A for 1: no answer\n", "1 for 1 call", "couldn't be reached"),
    ("", "called A for 1: no answer\n", "1 for 1 call", "couldn't be reached"),
  )

  with_fleet(doubtful_pair, doubtful_weather, () => {
    expect_answer(
      "'avg output where wind > 12' --within 700 {options}",
      3,
      "{calls}range: 2000..3200\nwidth: 1200\ncost: {cost}\n"
        + "precision: NOT met, because A {reason}, which leaves a width of at least 1000\n",
    )
  })
}

test "an average that's short of money says that an undecided turbine may be in the way too"
    with scenarios {
  with_fleet(doubtful_pair, doubtful_weather, () => {
    expect_answer(
      "'avg output where wind > 12' --within 1000 --budget 0 --skip A",
      4,
      "range: 2000..3200\nwidth: 1200\ncost: 0 for 0 calls\n"
        + "precision: NOT met, because the budget has 0 left, and more may not help, since A was skipped\n",
    )
  })
}

test "an average quotes its price once its last undecided turbine has answered" with scenarios {
  count = each(32, 33, 34)
  fleet = numbered("U", count, " cost=0 volts=4000..4001 gust=10..14")
    + numbered("S", 8, " cost=50 volts=3800..4200 gust=13..15")
  sea = numbered("0 U", count, " volts=4000 gust=13") + numbered("0 S", 8, " volts=4000 gust=14")
  range = match count {
    32 => "range: 3960..4040\nwidth: 80\n"
    33 => "range: 3960.975..4039.025 (exactly 162400/41..165600/41)\nwidth: 78.049\n"
    else => "range: 3961.904..4038.096 (exactly 166400/42..169600/42)\nwidth: 76.191\n"
  }

  with_fleet(fleet, sea, () => {
    expect_answer(
      "'avg volts where gust > 12' --within 20 --budget 100",
      4,
      numbered("called U", count, " for 0")
        + "{range}cost: 0 for {count} calls\n"
        + "precision: NOT met, because the budget has 100 left, and the calls that are needed cost 300\n",
    )
  })
}

test "a maximum doesn't blame a skipped turbine that's too low to matter" with scenarios {
  top = each(70, 86)
  fleet = "P cost=1 t=60..{top}\nQ cost=3 t=80..90\nR cost=1 t=85..88\nW cost=1 t=1..2\n"
  holders = if top == 86 { "P or Q or R" } else { "Q or R" }
  with_fleet(fleet, "0 P down t=65\n0 Q t=86\n0 R down t=87\n0 W down t=1\n", () => {
    expect_answer(
      "max t --within 0 --skip R,P,W",
      3,
      "called Q for 3\nrange: 86..88\nwidth: 2\nturbine: {holders}\ncost: 3 for 1 call\n"
        + "precision: NOT met, because R was skipped, which leaves a width of at least 2\n",
    )
  })
}

test "a bad name to skip is refused, and nothing is saved" with scenarios {
  with_farm(() => {
    head = read_file_bytes("db/head")
    write_file("sea", weather.replace("power=301", "power=0"))  // C's report is due.
    for (skip, name) in [
      ("Z,A,Y", "Z"),
      ("a", "a"),
      ("'A, B'", " B"),
      ("Z,", "Z"),
      ("Z --skip A", "Z"),
    ] {
      expect run_command("{ask_total("0")} --skip {skip}") == unknown_skip(name)
    }

    for skip in ["''", ",", "A,", ",A", "A,,Z"] {
      expect run_command("{ask_total("0")} --skip {skip}") == refusal("--skip has an empty name")
    }

    expect read_file_bytes("db/head") == head
  })
}

test "skipping a turbine doesn't excuse an edit to its script" with scenarios {
  with_farm(() => {
    _ = output_of(ask_total("70"))
    write_file("sea", weather.replace("power=104", "power=105"))
    expect run_command("{ask_total("70")} --skip A") == contradiction("A", "power=105", 0, "104")
  })
}

test "any changed byte or lost end is refused" (position: u16, bit: u8?) with scenarios {
  with_farm(() => {
    var file = read_file_bytes("db/head") else panic("load wrote it")
    index = Int(position) % file.size
    if bit is some(n) { file[index] ^= 1 << (n % 8) } else { file.truncate(index) }
    write_file("db/head", file)
    for command in ["db show", "db load more"] {
      expect run_command(command) == refusal("db/head is damaged or missing")
    }
  })
}

table Step | command: Str {
  load     | "db load more"
  remove   | "db remove C"
  advance  | "db advance --to 2 --script sea"
  ask      | "db ask sum power --within 40 --script sea"
  show     | "db show"
}

// `show` leaves out the refreshed values, which a sum reveals.
const state_readers: List<Text> = ["db show", "db bounds sum power"]

test "two commands at once act as if one ran after the other" with scenarios {
  (first, second) = (each(Step.all), each(Step.all))
  with_farm(() => check_concurrent(first.command, second.command, reads: state_readers))
}

test "whatever fails, a change is saved whole or not at all" with scenarios {
  step = each(Step.all)
  with_farm(() => check_all_or_nothing(step.command, reads: state_readers))
}

test "whatever fails, a new database appears whole or not at all" with scenarios {
  with_farm(() => check_all_or_nothing("new load fleet", reads: ["new show"]))
}

// Runs a test's commands on a database that has 20 turbines in base-1, and one change in its head.
fn with_base(scene: fn()) {
  with_fleet(List.filled_by(20, n => "T{n} cost=1 power=0..{n}\n").join(""), "", () => {
    for command in ["db load fleet", "db remove T0"] { _ = output_of(command) }
    scene()
  })
}

const small_change = "db remove T1"
const large_change = "db remove T1 T2 T3"

test "a small change leaves the base alone, and a large one replaces it" with scenarios {
  with_base(() => {
    base = read_file_bytes("db/base-1") else panic("the second load wrote it")
    _ = output_of(small_change)
    expect read_file_bytes("db/base-1") == base and read_file_bytes("db/base-2") is none
    expect output_of("db bounds sum power").starts_with("range: 0..189\n")
    _ = output_of(large_change)
    expect read_file_bytes("db/base-1") is none and read_file_bytes("db/base-2") is not none
    expect output_of("db bounds sum power").starts_with("range: 0..184\n")
  })
}

test "a change to a base or its head is all or nothing, and can't upset a reader" with scenarios {
  (command, is_race) = (each(small_change, large_change), each(false, true))
  with_base(() => {
    if is_race {
      check_concurrent("db show", command, reads: ["db show"])
    } else {
      check_all_or_nothing(command, reads: ["db show"])
    }
  })
}

test "a lost or damaged file is refused" (position: u16?, is_head: Bool) with scenarios {
  path = if is_head { "db/head" } else { "db/base-1" }
  with_base(() => {
    var file = read_file_bytes(path) else panic("the database has it")
    if position is some(at) {
      file[Int(at) % file.size] ^= 1
      write_file(path, file)
    } else {
      remove_file(path)
    }

    for command in ["db show", "db load fleet"] {
      expect run_command(command) == refusal("{path} is damaged or missing")
    }
  })
}

test "a base from another database is refused" with scenarios {
  with_base(() => {
    for command in ["other load fleet", "other remove T5"] { _ = output_of(command) }
    write_file("db/base-1", read_file_bytes("other/base-1") else panic("the removal wrote it"))
    expect run_command("db show") == refusal("db/base-1 is damaged or missing")
  })
}

test "a fleet file in the database's folder is kept, though it's named like a base" with scenarios {
  path = each("db/base-1", "db/base-7")
  with_farm(() => {
    write_file(path, "D cost=1 power=1..2\n")
    expect output_of("db load {path}") == "loaded 1 turbine\n"
    expect read_file_bytes(path) == "D cost=1 power=1..2\n".bytes
    expect output_of("db show") == farm + "D cost=1 power=1..2\n"
  })
}

table Naming | before: Str | after: Str {
  plain      | "base-"     | ""
  padded     | "base-0"    | ""
  dated      | "base-2027" | ""
  suffixed   | "base-"     | ".old"
  nested     | "base-"     | "/notes"
  other      | "head"      | ""
}

type Digit = Int where 0 <= it <= 5

// A file that the user puts in the database's folder. With no text, it's a backup of the base.
data Belonging { naming: Naming, number: Digit, text: Text? }

test "no command touches a file that the database didn't write, or leaves an old base" (
  belongings: [Belonging; 4],
  changes: [Step; 3],
) with scenarios {
  with_base(() => {
    base = read_file_bytes("db/base-1") else panic("the second load wrote it")
    var kept = Map<Text, List<u8>>(), names = Set<Text>()
    names.add("base-1")
    for Belonging { naming, number, text } in belongings {
      path = "{naming.before}{number}{naming.after}"
      if names.has(path.cut('/').0) { continue }
      names.add(path.cut('/').0)

      // A copy of a base that has a base's own name can't be told from one that a crash left.
      contents = if text is none and naming is not :plain { base } else { concat([text else ""]) }
      write_file("db/{path}", contents)
      kept[path] = contents
    }

    write_file("more", "C cost=1 power=0..1\n")
    write_file("sea", List.filled_by(19, n => "0 T{n + 1} power=0\n").join(""))
    for change in changes {
      for command in [change.command, large_change, "db load fleet"] {
        _ = output_of(command)
        expect kept.all((path, contents) => read_file_bytes("db/{path}") == contents)
      }
    }

    bases = List.filled_by(20, n => "base-{n}").filter(name => not names.has(name))
    expect read_file_bytes("db/base-1") is none
    expect bases.count(name => read_file_bytes("db/{name}") is not none) == 1
  })
}

type Number = Int where 0 <= it < 24
type Edit = put(Number, cost: u8) | remove(Number)

test "the database agrees with a plain map" (edits: List<Edit>) with scenarios {
  with_base(() => {
    var model = Map<Text, Text>()
    for n in 1..20 { model["T{n}"] = "T{n} cost=1 power=0..{n}\n" }
    for step in edits {
      match step {
        :put(n, cost) => {
          line = "T{n} cost={cost} power=0..{n}\n"
          write_file("one", line)
          _ = output_of("db load one")
          model["T{n}"] = line
        }
        :remove(n) => {
          _ = output_of("db remove T{n}")
          _ = model.swap_remove("T{n}")
        }
      }

      expect output_of("db show") == "# at tick 0\n" + model.values().sorted().join("")
    }
  })
}

type Few = Int where 0 <= it <= 2

type Money = Int where 0 <= it <= 9

// The options of `ask`.
type Limits = within(Few) | both(Few, Money) | budget(Money)

fn Limits.parts(self) -> (Few?, Money?) {
  match self {
    :within(width) => (width, none)
    :both(width, most) => (width, most)
    :budget(most) => (none, most)
  }
}

type Action =
  | load(Name, Agreement)
  | remove(Name)
  | advance(ticks: Few)
  | ask(Question, Limits)
  | ask_skipping(Question, Limits, [Name; 2])
  | add_line(Line)

// Runs a test's actions on a database and a model that both hold a turbine for each agreement.
fn with_model(script: [Line], agreements: [Agreement], scene: fn(edit Farm)) {
  with_machine(() => {
    var expected = Farm(script)
    for name in Name.all { act(edit expected, :load(name, agreements[Int(name)])) }
    scene(edit expected)
  })
}

test "questions, time and loads agree with a plain model" (
  agreements: [Agreement; 3],
  script: [Line; 10],
  actions: [Action; 12],
) with scenarios {
  with_model(script, agreements, expected => {
    for action in actions { act(edit expected, action) }
  })
}

// The runs above seldom edit the script for a tick that has exact values.
test "a script that's edited between two questions agrees with a plain model" (
  agreements: [Agreement; 3],
  script: [Line; 4],
  ticks: Few,
  edits: [Line; 4],
  question: Question,
  limits: Limits,
) with scenarios {
  with_model(script, agreements, expected => {
    act(edit expected, :advance(ticks))
    act(edit expected, :ask(Question { aggregate: :sum, conditions: [] }, :within(0)))
    for line in edits {
      expected.add_line(Line { ..line, tick: line.tick % (ticks + 1) })
      act(edit expected, :ask(question, limits))
      act(edit expected, :ask_skipping(question, limits, [line.name; 2]))
    }

    act(edit expected, :advance(0))
  })
}

// Nor do they often leave an average short of money while a turbine that it can't call is
// undecided.
test "an average on a tight budget agrees with a plain model" (seed: u64) with scenarios {
  var rng = random.new(seed)
  script = Name.all.map(name => {
    Line { tick: 0, name, link: Link.all[rng.below(3)], power: 0, wind: rng.below(2) }
  })

  agreements = Name.all.map(_ => {
    wind = (Level(rng.below(2)), Level(1))
    Agreement { cost: rng.below(4), power: (-1, 1), wind }
  })

  with_model(script, agreements, expected => {
    question = Question { aggregate: :avg, conditions: [(:wind, :above, 0)] }
    for name in Name.all {
      act(edit expected, :ask_skipping(question, :both(1, rng.below(4)), [name; 2]))
    }
  })
}

// Runs a command on both the database and the model, and compares what they then hold.
fn act(edit expected: Farm, action: Action) {
  write_file("sea", expected.script())
  match action {
    :load(name, agreement) => {
      warnings = expected.load(name, agreement)
      write_file("one", expected.fleet_line(name))
      expect output_of("db load one") == "{warnings}loaded 1 turbine\n"
    }
    :remove(name) => {
      expected.remove(name)
      _ = output_of("db remove {name.name}")
    }
    :advance(ticks) => {
      to = expected.tick() + ticks
      output = output_of("db advance --to {to} --script sea")
      expect after_reports(output, expected.advance(to)) == "it's now tick {to}\n"
    }
    :ask(question, limits) => check_ask(edit expected, question, limits, [])
    :ask_skipping(question, limits, skip) => check_ask(edit expected, question, limits, skip)
    :add_line(line) => expected.add_line(line)
  }

  fleet_lines = expected.names().map(name => expected.fleet_line(name))
  expect output_of("db show") == "# at tick {expected.tick()}\n{fleet_lines.join("")}"
  if expected.names().is_empty() { return }

  // This is the question that depends on most of what's stored, including the exact values.
  probe = Question { aggregate: :sum, conditions: [(:wind, :at_least, 0)] }
  expect output_of("db bounds '{probe.text()}'") == printed_bounds(expected, probe)
}

// Checks that the output starts with these reports, in any order, and returns the rest.
fn after_reports(output: Str, reports: [Text]) -> Text {
  heard = output.lines().first_items(reports.size).map(line => "{line}")
  expect heard.sorted() == reports.sorted()
  output[heard.sum(line => line.size + 1)..]
}

fn printed_bounds(expected: Farm, question: Question) -> Text {
  question.printed_bounds(expected.known(), expected.names().map(name => "{name.name}"))
}

// The model has no planner. It makes the calls that the command says it made.
fn check_ask(edit expected: Farm, question: Question, limits: Limits, skip: [Name]) {
  (width, budget) = limits.parts()
  var command = "db ask '{question.text()}' --script sea"
  if width is some(given) { command.add(" --within {decimal(given)}") }
  if budget is some(given) { command.add(" --budget {given}") }
  if not skip.is_empty() {
    command.add(" --skip {skip.map(name => name.name).join(",")}")
  }

  within = width else 0
  outcome = run_command(command)
  if expected.names().is_empty() {
    expect outcome == refusal("no turbine has a sensor called power")
    return
  }

  if skip.first_where(name => not expected.names().has(name)) is some(unknown) {
    expect outcome == unknown_skip(unknown.name)
    return
  }

  var heard = copy expected
  reports = heard.advance(heard.tick())
  if heard.contradictions().first() is some((name, sensor, value, exact)) {
    scripted = "{sensor.name}={decimal(value)}"
    expect outcome == contradiction(name.name, scripted, heard.tick(), decimal(exact))
    return
  }

  expected = heard
  output = after_reports(outcome.stdout, reports)
  called =
    output.lines().filter_map(line => Name.from_name((try line.strip_prefix("called "))[..1]))
  var text = "", cost = 0
  for name in called {
    expect not is_precise(question.answers(expected.known()), within)
    expect called.count(each => each == name) == 1 and not skip.has(name)
    (price, told) = expected.call(name)
    cost += price
    text.add(told)
  }

  answers = question.answers(expected.known())
  missing = called.filter(name => expected.link(name) is :down).map(name => name.name)
  if outcome.exit_code != 3 and not missing.is_empty() {
    text.add("warning: the range relies on the stored bounds of {missing.join(", ")}, ")
    text.add("which couldn't be reached\n")
  }

  text.add(printed_bounds(expected, question))
  text.add("cost: {cost} for {called.size.with_noun("call", "calls")}\n")
  printed = without_exact_ends(output)
  expect cost <= (budget else cost)
  not_met = "{text}precision: NOT met, because"
  if limits is :budget(most) {
    expect (outcome.exit_code, printed) == (0, "{text}budget: {most - cost} left\n")
  } else if is_precise(answers, within) {
    expect (outcome.exit_code, printed) == (0, "{text}precision: met\n")
  } else if limits is :both(_, most) and outcome.exit_code == 4 {
    is_blocked = expected.names().map(name => missing.has(name.name) or skip.has(name))
    var line = "the budget has {most - cost} left"
    if question.has_price(expected.known()) {
      line.add(
        ", and the calls that are needed cost {question.least_price(expected.known(), is_blocked, within)}"
      )
    }

    undecided = names_where(expected, each => question.is_undecided(each))
    reason = blame(
      missing.filter(name => undecided.any(each => each.name == name)),
      undecided.filter(name => skip.has(name)),
    )
    if question.aggregate is :avg and not reason.is_empty() {
      line.add(", and more may not help, since {reason}")
    }

    expect printed == "{not_met} {line}\n"
  } else {
    suspects = names_where(expected, each => question.may_blame(each, expected.known()))
    reason = blame(missing, suspects.filter(name => skip.has(name)))
    expect outcome.exit_code == 3 and not reason.is_empty()
    expect printed.cut_text(", which leaves").0.trim_end() == "{not_met} {reason}"
  }

  // Turbines that are up honor their bounds, and so does one that has just answered.
  is_honest = expected.names().all(name => {
    expected.link(name) is :up or (expected.link(name) is :silent and called.has(name))
  })

  if is_honest { expect answers.has(question.answers(expected.real())[0]) }
}

fn names_where(expected: Farm, fits: fn(Sketch) -> Bool) -> List<Name> {
  var names = List<Name>()
  for at, sketch in expected.known() {
    if fits(sketch) { names.push(expected.names()[at]) }
  }

  names
}

fn blame(missing: [Str], skipped: [Name]) -> Text {
  var reasons = List<Text>()
  if not missing.is_empty() { reasons.push("{missing.join(", ")} couldn't be reached") }
  if skipped is [only] { reasons.push("{only.name} was skipped") }
  if skipped is [first, second] { reasons.push("{first.name}, {second.name} were skipped") }
  reasons.join(" and ")
}
