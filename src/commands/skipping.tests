// `ask` with `--skip`, and the turbines that a verdict blames.
import server/scenarios { read_file_bytes, run_command, write_file }
import ../main {
  ask_total, contradiction, expect_answer, output_of, priced_farm, priced_weather, refusal,
  unknown_skip, weather, with_farm, with_fleet,
}

test "a session that skips turbines" with scenarios {
  fleet = priced_farm + "F cost=2 power=900..1200 bearing=40..48\n"
  sea = priced_weather.replace("bearing=57", "bearing=64") + "0 F down power=1000 bearing=45\n"
  with_fleet(fleet, sea, () => {
    expect_answer(
      "sum power --within 2200 --budget 0 --skip A,F,D",
      4,
      "tick 0: D reported bearing=64, so its range is now 61..67\n"
        + "range: 15100..18400\nwidth: 3300\ncost: 0 for 0 calls\n"
        + "precision: NOT met, because the budget has 0 left, and the calls that are needed cost 7\n",
    )
    expect run_command("{ask_total("2200")} --skip A,Z9") == unknown_skip("Z9")
    expect_answer(
      "max bearing --budget 10 --skip C",
      0,
      "called B for 3\nrange: 71..82\nwidth: 11\nturbine: B or C\ncost: 3 for 1 call\nbudget: 7 left\n",
    )
    expect_answer(
      "sum power --within 1800 --skip F,A,F",
      0,
      "called C for 4\ncalled D for 5\nrange: 15790..17290\nwidth: 1500\ncost: 9 for 2 calls\n"
        + "precision: met\n",
    )
    expect_answer(
      "sum power --budget 5 --skip A,F",
      0,
      "range: 15790..17290\nwidth: 1500\ncost: 0 for 0 calls\nbudget: 5 left\n",
    )
    expect_answer(
      "avg power --within 200 --skip F",
      0,
      "called A for 1: no answer\ncalled E for 6\n"
        + "warning: the range relies on the stored bounds of A, which couldn't be reached\n"
        + "range: 2715..2831.667 (exactly 2715..16990/6)\nwidth: 116.667\ncost: 7 for 2 calls\n"
        + "precision: met\n",
    )
    expect run_command("{ask_total("5000")} --skip A,,F") == refusal("--skip has an empty name")
  })
}

test "a question that can't do without skipped turbines exits with 3, and names them"
    with scenarios {
  skip = each("A,C", "C,A,C", "C --skip A")
  with_farm(() => {
    expect_answer(
      "sum power --within 39 --skip {skip}",
      3,
      "range: 600..680\nwidth: 80\ncost: 0 for 0 calls\n"
        + "precision: NOT met, because A, C were skipped, which leaves a width of at least 40\n",
    )

    // A has reported its power, so skipping it is no longer in the way.
    _ = output_of("db advance --to 2 --script sea")
    write_file("sea", weather.replace("3 B down", "2 B down"))
    expect_answer(
      "sum power --within 39 --skip {skip}",
      3,
      "called B for 5: no answer\nrange: 630..700\nwidth: 70\ncost: 5 for 1 call\nprecision: NOT met, "
        + "because B couldn't be reached and C was skipped, which leaves a width of at least 70\n",
    )
  })
}

const doubtful_pair =
  "A cost=1 output=4000..4200 wind=10..14\nB cost=9 output=2000..2200 wind=13..15\n"

const doubtful_weather = "0 A down output=4100 wind=13\n0 B output=2200 wind=14\n"

test "an average blames an undecided turbine, and not the budget, if no reply would do"
    with scenarios {
  (options, calls, cost, reason) = each(
    ("--budget 0 --skip A", "", "0 for 0 calls", "was skipped"),
    ("--skip A", "", "0 for 0 calls", "was skipped"),
    ("--budget 1", "called A for 1: no answer\n", "1 for 1 call", "couldn't be reached"),
    ("", "called A for 1: no answer\n", "1 for 1 call", "couldn't be reached"),
  )

  with_fleet(doubtful_pair, doubtful_weather, () => {
    expect_answer(
      "'avg output where wind > 12' --within 700 {options}",
      3,
      "{calls}range: 2000..3200\nwidth: 1200\ncost: {cost}\n"
        + "precision: NOT met, because A {reason}, which leaves a width of at least 1000\n",
    )
  })
}

test "an average that's short of money says that an undecided turbine may be in the way too"
    with scenarios {
  with_fleet(doubtful_pair, doubtful_weather, () => {
    expect_answer(
      "'avg output where wind > 12' --within 1000 --budget 0 --skip A",
      4,
      "range: 2000..3200\nwidth: 1200\ncost: 0 for 0 calls\n"
        + "precision: NOT met, because the budget has 0 left, and more may not help, since A was skipped\n",
    )
  })
}

test "a maximum doesn't blame a skipped turbine that's too low to matter" with scenarios {
  top = each(70, 86)
  fleet = "P cost=1 t=60..{top}\nQ cost=3 t=80..90\nR cost=1 t=85..88\nW cost=1 t=1..2\n"
  holders = if top == 86 { "P or Q or R" } else { "Q or R" }
  with_fleet(fleet, "0 P down t=65\n0 Q t=86\n0 R down t=87\n0 W down t=1\n", () => {
    expect_answer(
      "max t --within 0 --skip R,P,W",
      3,
      "called Q for 3\nrange: 86..88\nwidth: 2\nturbine: {holders}\ncost: 3 for 1 call\n"
        + "precision: NOT met, because R was skipped, which leaves a width of at least 2\n",
    )
  })
}

test "a bad name to skip is refused, and nothing is saved" with scenarios {
  with_farm(() => {
    head = read_file_bytes("db/head")
    write_file("sea", weather.replace("power=301", "power=0"))  // C's report is due.
    for (skip, name) in [
      ("Z,A,Y", "Z"),
      ("a", "a"),
      ("'A, B'", " B"),
      ("Z,", "Z"),
      ("Z --skip A", "Z"),
    ] {
      expect run_command("{ask_total("0")} --skip {skip}") == unknown_skip(name)
    }

    for skip in ["''", ",", "A,", ",A", "A,,Z"] {
      expect run_command("{ask_total("0")} --skip {skip}") == refusal("--skip has an empty name")
    }

    expect read_file_bytes("db/head") == head
  })
}

test "skipping a turbine doesn't excuse an edit to its script" with scenarios {
  with_farm(() => {
    _ = output_of(ask_total("70"))
    write_file("sea", weather.replace("power=104", "power=105"))
    expect run_command("{ask_total("70")} --skip A") == contradiction("A", "power=105", 0, "104")
  })
}
