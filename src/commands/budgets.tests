// `ask` with a budget.
import server/scenarios { CommandResult, run_command }
import ../main {
  ask_total, expect_answer, numbered, output_of, priced_farm, priced_weather, refusal, with_farm,
  with_fleet,
}

test "a budget is a whole number from 0 to 10^15" with scenarios {
  with_farm(() => {
    for budget in ["2.5", "-1", "1000000000000001", "99999999999999999999", "1e3", "''", "lots"] {
      expect run_command("{ask_total("80")} --budget {budget}")
        == refusal("--budget has to be a whole number from 0 to 10^15")
    }

    for budget in ["0", "1000000000000000"] {
      expect output_of("{ask_total("80")} --budget {budget}") == output_of(ask_total("80"))
    }
  })
}

test "a question needs a tolerance or a budget" with scenarios {
  with_farm(() => {
    expect run_command("db ask sum power --script sea") == CommandResult {
      exit_code: 2,
      stderr: "ballpark: --within or --budget is needed (see --help)\n",
    }
  })
}

test "a budget that runs out exits with 4, unless more money wouldn't help" with scenarios {
  with_farm(() => {
    _ = output_of("db advance --to 3 --script sea")
    expect run_command("db ask max bearing --within 10 --budget 5 --script sea") == CommandResult {
      exit_code: 4,
      stdout: """
        called A for 1
        range: 65..80
        width: 15
        turbine: B
        cost: 1 for 1 call
        precision: NOT met, because the budget has 4 left

        """,
    }

    outcome = run_command("db ask max bearing --within 10 --budget 5 --script sea")
    expect outcome.exit_code == 3
    expect outcome.stdout.ends_with("B couldn't be reached, which leaves a width of at least 15\n")
  })
}

test "a session on a budget" with scenarios {
  with_fleet(priced_farm, priced_weather, () => {
    warning = "warning: the range relies on the stored bounds of A, which couldn't be reached\n"
    short = "precision: NOT met, because the budget has"
    expect_answer(
      "sum power --within 1900 --budget 5",
      4,
      "range: 14200..17200\nwidth: 3000\ncost: 0 for 0 calls\n"
        + "{short} 5 left, and the calls that are needed cost 6\n",
    )
    expect_answer(
      "sum power --within 1900 --budget 6",
      4,
      "called A for 1: no answer\n{warning}range: 14200..17200\nwidth: 3000\ncost: 1 for 1 call\n"
        + "{short} 5 left, and the calls that are needed cost 7\n",
    )
    expect_answer(
      "max bearing --within 5 --budget 3",
      4,
      "called B for 3\nrange: 71..82\nwidth: 11\nturbine: B or C\ncost: 3 for 1 call\n"
        + "{short} 0 left\n",
    )
    expect_answer(
      "sum power --budget 8",
      0,
      "called A for 1: no answer\ncalled E for 6\n{warning}range: 14910..16610\nwidth: 1700\n"
        + "cost: 7 for 2 calls\nbudget: 1 left\n",
    )
    expect_answer(
      "sum power --within 300 --budget 10",
      3,
      "called A for 1: no answer\nrange: 14910..16610\nwidth: 1700\ncost: 1 for 1 call\n"
        + "precision: NOT met, because A couldn't be reached, which leaves a width of at least 400\n",
    )
    expect_answer(
      "avg power --within 220 --budget 4",
      0,
      "called C for 4\nrange: 3048..3268\nwidth: 220\ncost: 4 for 1 call\nprecision: met\n",
    )
    expect run_command("db ask sum power --budget 2.5 --script sea")
      == refusal("--budget has to be a whole number from 0 to 10^15")
  })
}

test "an average quotes its price once its last undecided turbine has answered" with scenarios {
  count = each(32, 33, 34)
  fleet = numbered("U", count, " cost=0 volts=4000..4001 gust=10..14")
    + numbered("S", 8, " cost=50 volts=3800..4200 gust=13..15")
  sea = numbered("0 U", count, " volts=4000 gust=13") + numbered("0 S", 8, " volts=4000 gust=14")
  range = match count {
    32 => "range: 3960..4040\nwidth: 80\n"
    33 => "range: 3960.975..4039.025 (exactly 162400/41..165600/41)\nwidth: 78.049\n"
    else => "range: 3961.904..4038.096 (exactly 166400/42..169600/42)\nwidth: 76.191\n"
  }

  with_fleet(fleet, sea, () => {
    expect_answer(
      "'avg volts where gust > 12' --within 20 --budget 100",
      4,
      numbered("called U", count, " for 0")
        + "{range}cost: 0 for {count} calls\n"
        + "precision: NOT met, because the budget has 100 left, and the calls that are needed cost 300\n",
    )
  })
}
