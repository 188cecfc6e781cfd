// What the turbines report as time passes, and scripts that are edited.
import server/scenarios { CommandResult, read_file_bytes, run_command, write_file }
import ../main { ask_total, contradiction, output_of, refusal, weather, with_farm, with_fleet }

test "a turbine reports only when it leaves its range, and only if it can" with scenarios {
  with_farm(() => {
    expect output_of("db advance --to 1 --script sea") == "it's now tick 1\n"
    expect output_of("db advance --to 2 --script sea")
      == "tick 2: A reported power=130, so its range is now 125..135\nit's now tick 2\n"
    expect output_of("db bounds sum power") == "range: 630..700\nwidth: 70\n"
    expect output_of("db advance --to 5 --script sea") == "it's now tick 5\n"
    expect output_of("db bounds sum power") == "range: 625..705\nwidth: 80\n"
    expect output_of("db advance --to 9 --script sea")
      == "tick 6: B reported bearing=90, so its range is now 82.5..97.5\nit's now tick 9\n"
    expect run_command("db advance --to 8 --script sea")
      == refusal("it's already tick 9, and the clock can't go back")
  })
}

test "a question first hears the reports that are due" with scenarios {
  with_farm(() => {
    write_file("more", "A cost=1 power=0..2 bearing=60..70 wind=8..12")
    _ = output_of("db load more")
    expect output_of(ask_total("100"))
      .starts_with("tick 0: A reported power=104, so its range is now 103..105\nrange: 604..674\n")
  })
}

test "a script that contradicts an exact value is refused, and nothing is saved" with scenarios {
  (link, command) = (each("up", "silent", "down"), each(ask_total("0"), ask_total("1000")))
  with_farm(() => {
    _ = output_of(ask_total("70"))
    head = read_file_bytes("db/head")

    // C's report is due.
    write_file("sea", "0 A {link} power=105 bearing=62 wind=9\n0 C power=0 bearing=45 wind=5\n")
    expect run_command(command) == contradiction("A", "power=105", 0, "104")
    expect read_file_bytes("db/head") == head
  })
}

test "of several contradictions, the first by name of turbine and sensor is told" with scenarios {
  with_farm(() => {
    _ = output_of(ask_total("0"))
    write_file("sea", "0 C power=302 bearing=46 wind=5\n0 B wind=11.5 power=231 bearing=77.25\n")
    expect run_command(ask_total("0")) == contradiction("B", "bearing=77.25", 0, "77")
  })
}

test "a report excuses only its own sensor's edit" with scenarios {
  with_farm(() => {
    _ = output_of(ask_total("70"))
    write_file("sea", "0 A power=0 bearing=62 wind=10\n")
    expect run_command(ask_total("70")) == contradiction("A", "wind=10", 0, "9")
    write_file("sea", "0 A power=0 bearing=62 wind=9\n")
    expect output_of(ask_total("70"))
      .starts_with("tick 0: A reported power=0, so its range is now -5..5\nrange: 500..570\n")
  })
}

test "a reported value can't be edited either, until the clock moves" with scenarios {
  with_farm(() => {
    _ = output_of("db advance --to 2 --script sea")
    write_file("sea", weather.replace("2 A power=130", "2 A power=131"))
    expect run_command(ask_total("80")) == contradiction("A", "power=131", 2, "130")
    expect output_of("db advance --to 3 --script sea") == "it's now tick 3\n"
    expect output_of(ask_total("70")).starts_with("called A for 1\nrange: 631..701\n")
  })
}

test "a session with a dead turbine, an edited script and mixed line ends" with scenarios {
  fleet = "# Power is in kW.\rA cost=1 power=3800..4200 # near\rB cost=2 power=3800..4200\r\n"
    + "C cost=5 power=3000..3200\n"
  sea = "# A is down.\r0 A down power=4000\r0 B power=4120\r0 C power=3100\r"
  with_fleet(fleet, sea, () => {
    range = "range: 10920..11520\nwidth: 600\n"
    expect output_of(ask_total("600"))
      == "called A for 1: no answer\ncalled B for 2\n"
        + "warning: the range relies on the stored bounds of A, which couldn't be reached\n"
        + "{range}cost: 3 for 2 calls\nprecision: met\n"

    write_file("sea", "0 A down power=4000\n0 B power=3850\n0 C power=3100\n")
    expect run_command(ask_total("600")) == contradiction("B", "power=3850", 0, "4120")
    write_file("sea", "0 A down power=4000\n0 B silent power=100\n0 C power=5000\n")
    expect run_command("db ask max power --within 5000 --script sea")
      == contradiction("B", "power=100", 0, "4120")
    expect output_of("db bounds sum power") == range

    // C's value isn't stored as exact.
    write_file("sea", "0 A down power=4000\n0 B power=4120\n0 C power=3150\n")
    expect run_command(ask_total("300")) == CommandResult {
      exit_code: 3,
      stdout: "called A for 1: no answer\n{range}cost: 1 for 1 call\nprecision: NOT met, "
        + "because A couldn't be reached, which leaves a width of at least 400\n",
    }

    write_file("sea", "0 A down power=4000\n0 B power=100\n0 C power=3100\n")
    expect output_of(ask_total("600"))
      == "tick 0: B reported power=100, so its range is now -100..300\n"
        + "range: 6900..7500\nwidth: 600\ncost: 0 for 0 calls\nprecision: met\n"

    write_file("sea", "0 A down power=4000\n0 B power=150\n0 C power=3100\n")
    expect output_of("db advance --to 1 --script sea") == "it's now tick 1\n"
  })
}
