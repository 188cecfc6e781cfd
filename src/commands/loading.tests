// Loading and removing turbines.
import server/scenarios { read_file_bytes, remove_file, run_command, start_command, write_file }
import ../main { ask_total, farm, output_of, refusal, weather, with_farm, with_fleet }

test "turbines are added, replaced and removed" with scenarios {
  with_farm(() => {
    expect output_of("db show") == farm
    expect output_of("db load more")
      == "warning: B had power=200..240, which is now 1..2\nloaded 2 turbines\n"
    expect output_of("db remove A C Z") == "removed 2 turbines\n"
    expect output_of("db show") == "# at tick 0\nAA cost=0 wind=0..0\nB cost=7 power=1..2\n"
  })
}

test "a load that undoes a report says so, in order of turbine and then sensor" with scenarios {
  fleet = "NEAR cost=2 power=0..100\nA cost=1 output=4000..4200 wind=10..14\n"
    + "B cost=9 output=2000..2200 wind=13..15\nZ cost=1 level=3800..4200\n"
  with_fleet(fleet, "0 Z level=4000\n3 Z level=100\n4 Z down\n", () => {
    expect output_of("db advance --to 5 --script sea")
      == "tick 3: Z reported level=100, so its range is now -100..300\nit's now tick 5\n"

    // NEAR's range grows, and A loses one sensor and gains another.
    write_file(
      "again",
      "Z cost=1 level=3800..4200\nNEW cost=4 level=0..400\nNEAR cost=7 power=0..200\n"
        + "B cost=9 wind=14..16 output=2000..2100\nA cost=1 output=4000..4200 t=0..10\n",
    )
    expect output_of("db load again") == """
      warning: B had output=2000..2200, which is now 2000..2100
      warning: B had wind=13..15, which is now 14..16
      warning: Z had level=-100..300, which is now 3800..4200
      loaded 5 turbines

      """
    expect output_of("db bounds sum level") == "range: 3800..4600\nwidth: 800\n"
  })
}

test "a load that can't print keeps each range that it would have warned of" (ends: (u8, u8))
    with scenarios {
  (low, high) = (min(ends.0, ends.1), max(ends.0, ends.1))
  with_farm(() => {
    write_file("one", "A cost=1 power={low}..{high}\n")
    command = start_command("db load one")
    command.close_output()
    expect command.wait_for_exit(10s) == 1
    expect (output_of("db show") == farm) == (low > 100 or high < 110)
  })
}

test "a file with a mistake loads nothing" with scenarios {
  with_farm(() => {
    write_file("bad", "D cost=1 power=1..2\nD cost=1 power=1..2\n")
    expect run_command("db load bad") == refusal("bad: line 2: D is listed twice")
    expect output_of("db show") == farm
  })
}

test "a bare CR ends a line of a fleet file or a script" with scenarios {
  with_farm(() => {
    write_file("two", "A cost=1 power=1..2 # first\rB cost=1 power=10..20\r")
    expect output_of("new load two") == "loaded 2 turbines\n"
    expect output_of("new bounds sum power") == "range: 11..22\nwidth: 11\n"

    write_file("sea", "# A comment.\r" + weather.replace("\n", "\r"))
    expect output_of(ask_total("70")).starts_with("called A for 1\nrange: 604..674\n")
    expect output_of("db advance --to 2 --script sea").starts_with("tick 2: A reported power=130")
  })
}

test "only load makes a database" with scenarios {
  with_farm(() => {
    expect run_command("other {each("show", "remove A")}")
      == refusal("other has no database: `load` makes one")
  })
}

test "a folder that's there but has no database isn't taken for an empty one" with scenarios {
  with_farm(() => {
    remove_file("db/head")
    expect run_command("db {each("show", "remove A", "advance --to 1 --script sea")}")
      == refusal("db has no database: `load` makes one")
    expect read_file_bytes("db/head") is none
  })
}
