// `bounds`, and `ask` with a tolerance alone.
import server/scenarios { CommandResult, run_command, write_file }
import ../amounts
import ../main {
  ask_total, expect_answer, farm, numbered, output_of, refusal, with_farm, with_fleet,
}

test "a sum is bounded by the stored ranges" with scenarios {
  with_farm(() => {
    expect output_of("db bounds sum power") == "range: 600..680\nwidth: 80\n"
    expect output_of("db bounds 'sum power where wind > 10'") == "range: 200..350\nwidth: 150\n"
    expect output_of("db bounds 'sum power where wind > 20'") == "range: 0..0\nwidth: 0\n"
    expect run_command("db bounds {each("sum powr", "'sum power where powr > 1'")}")
      == refusal("no turbine has a sensor called powr")
  })
}

test "a maximum or an average may have no turbine to go by" with scenarios {
  with_farm(() => {
    expect output_of("db bounds max bearing") == "range: 65..80\nwidth: 15\nturbine: A or B\n"
    expect output_of("db bounds 'avg power where wind > 10'") == "range: 150..240\nwidth: 90\n"
    undecided = "range: 200..240, if any turbine passes the filter\nwidth: 40\n"
    expect output_of("db bounds 'avg power where wind > 12'") == undecided
    expect output_of("db bounds 'max power where wind > 12'") == undecided + "turbine: B\n"
    expect output_of("db bounds 'avg power where wind > 13'")
      == "range: none, since no turbine passes the filter\n"
  })
}

test "nothing is refreshed when the stored ranges suffice" with scenarios {
  with_farm(() => {
    expect output_of(ask_total("80"))
      == "range: 600..680\nwidth: 80\ncost: 0 for 0 calls\nprecision: met\n"
    expect output_of(ask_total("79.999"))
      == "called A for 1\nrange: 604..674\nwidth: 70\ncost: 1 for 1 call\nprecision: met\n"
  })
}

test "the hottest bearing is named" with scenarios {
  with_farm(() => {
    expect output_of("db ask max bearing --within 1 --script sea")
      == "called B for 5\nrange: 77..77\nwidth: 0\nturbine: B\ncost: 5 for 1 call\nprecision: met\n"
  })
}

test "a refresh is reused during its tick, and not after it" with scenarios {
  with_farm(() => {
    expect output_of(ask_total("40"))
      == "called C for 2\ncalled A for 1\nrange: 605..645\nwidth: 40\ncost: 3 for 2 calls\n"
        + "precision: met\n"
    expect output_of(ask_total("40")).starts_with("range: 605..645\nwidth: 40\ncost: 0 ")
    expect output_of("db bounds avg wind").starts_with("range: 8.333..9 (exactly 25/3..9)\n")
    expect output_of("db show") == farm
    _ = output_of("db advance --to 1 --script sea")
    expect output_of("db bounds sum power") == "range: 600..680\nwidth: 80\n"
  })
}

test "the answer says when an unreachable turbine prevents the precision" with scenarios {
  with_farm(() => {
    _ = output_of("db advance --to 3 --script sea")
    expect run_command(ask_total("39")) == CommandResult {
      exit_code: 3,
      stdout: """
        called A for 1
        called B for 5: no answer
        range: 630..700
        width: 70
        cost: 6 for 2 calls
        precision: NOT met, because B couldn't be reached, which leaves a width of at least 40

        """,
    }

    expect output_of(ask_total("40")).ends_with("precision: met\n")
  })
}

test "a met answer warns of unreachable turbines once, in the order of the calls" with scenarios {
  with_farm(() => {
    write_file("more", "A cost=2 power=0..10\nB cost=1 power=0..10\nC cost=5 power=0..10\n")
    write_file("sea", "0 A down\n0 B down\n0 C power=4\n")
    _ = output_of("db load more")
    expect output_of(ask_total("20")) == """
      called B for 1: no answer
      called A for 2: no answer
      called C for 5
      warning: the range relies on the stored bounds of B, A, which couldn't be reached
      range: 4..24
      width: 20
      cost: 8 for 3 calls
      precision: met

      """
  })
}

test "the least width is rounded up, and left out if it isn't what's in the way" with scenarios {
  (question, ending) = each(
    ("avg power --within 1", ", which leaves a width of at least 13.334\n"),
    ("'avg power where wind > 12' --within 1000", "\n"),
  )

  with_farm(() => {
    _ = output_of("db advance --to 3 --script sea")
    outcome = run_command("db ask {question} --script sea")
    expect outcome.exit_code == 3
    expect outcome.stdout.ends_with("precision: NOT met, because B couldn't be reached{ending}")
  })
}

test "a turbine that the script gives no values is unreachable" with scenarios {
  script = each("", "0 B up")
  with_farm(() => {
    write_file("sea", script)
    expect run_command(ask_total("0")).stdout.contains("NOT met, because C couldn't be reached")
  })
}

test "a call that finds a broken bound warns, and mends the range" with scenarios {
  with_farm(() => {
    _ = output_of("db advance --to 4 --script sea")
    expect output_of(ask_total("50")).starts_with(
      "called C for 2\nwarning: C has power=400, and never reported leaving 300..330\n"
        + "range: 725..775\n"
    )
    expect output_of("db show").contains("C cost=2 power=385..415 ")
  })
}

test "a bad tolerance or script is refused" with scenarios {
  with_farm(() => {
    expect run_command(ask_total("-1")) == refusal("--within can't be negative")
    expect run_command(ask_total("5%")) == refusal("--within has to be {amounts.value_rule}")
    write_file("sea", "0 Z down")
    expect run_command(ask_total("1"))
      == refusal("sea: line 1: the database has no turbine called Z")
  })
}

test "a sum still takes the cheapest call after 33 go unanswered" with scenarios {
  budget = each("", "--budget 35", "--budget 2000")
  fleet = numbered("D", 33, " cost=1 power=0..100")
    + "NEAR cost=2 power=0..100\nFAR cost=1000 power=0..200000\n"
  sea = numbered("0 D", 33, " down power=50") + "0 NEAR power=50\n0 FAR power=50\n"
  down = numbered("D", 33, "").lines().join(", ")
  with_fleet(fleet, sea, () => {
    expect_answer(
      "sum power --within 203300 {budget}",
      0,
      numbered("called D", 33, " for 1: no answer")
        + "called NEAR for 2\n"
        + "warning: the range relies on the stored bounds of {down}, which couldn't be reached\n"
        + "range: 50..203350\nwidth: 203300\ncost: 35 for 34 calls\nprecision: met\n",
    )
  })
}

test "a session with a doubtful filter, a silent turbine and a name that isn't there"
    with scenarios {
  fleet = """
    N1 cost=2 power=3800..4200 bearing=60..68 wind=10..14
    N2 cost=3 power=2000..2500 bearing=66..78 wind=11..13
    N3 cost=4 power=4400..5000 bearing=70..82 wind=6..9

    """
  sea = """
    0 N1 power=4000 bearing=63 wind=13
    0 N2 power=2210 bearing=71 wind=12
    0 N3 power=4730 bearing=79.5 wind=7
    2 N3 silent power=900

    """

  with_fleet(fleet, sea, () => {
    expect output_of("db bounds 'max bearing where wind > 12'")
      == "range: 60..78, if any turbine passes the filter\nwidth: 18\nturbine: N1 or N2\n"
    expect output_of("db bounds 'avg power where wind > 12 and bearing < 60'")
      == "range: none, since no turbine passes the filter\n"
    expect output_of("db advance --to 2 --script sea") == "it's now tick 2\n"
    expect output_of(ask_total("900")) == """
      called N3 for 4
      warning: N3 has power=900, and never reported leaving 4400..5000
      range: 6700..7600
      width: 900
      cost: 4 for 1 call
      precision: met

      """
    expect run_command("db advance --to 1 --script sea")
      == refusal("it's already tick 2, and the clock can't go back")
    expect output_of("db remove N2 N9") == "removed 1 turbine\n"
    expect output_of("db show") == """
      # at tick 2
      N1 cost=2 power=3800..4200 bearing=60..68 wind=10..14
      N3 cost=4 power=600..1200 bearing=70..82 wind=6..9

      """
  })
}
