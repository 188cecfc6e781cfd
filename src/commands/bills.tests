// The cost of the calls is told even when the answer is lost.
import server/scenarios { CommandResult, run_command, set_disk_fault, start_command, write_file }
import ../main { ask_total, output_of, with_farm }

// A tolerance, and what standard error gets after the error if the answer is lost.
table Billing | within: Str | bill: Str {
  no_call     | "80"        | ""
  one_call    | "70"        | "cost: 1 for 1 call\n"
  every_call  | "0"         | "cost: 8 for 3 calls\n"
}

test "calls are billed though the database can't be saved" with scenarios {
  billing = each(Billing.all)
  with_farm(() => {
    set_disk_fault(:full)
    expect run_command(ask_total(billing.within)) == CommandResult {
      exit_code: 1,
      stderr: "ballpark: \"db/base-1\": the disk is full\n{billing.bill}",
    }
  })
}

test "calls are billed though the answer can't be printed" with scenarios {
  billing = each(Billing.all)
  with_farm(() => {
    command = start_command(ask_total(billing.within))
    command.close_output()
    expect command.wait_for_exit(10s) == 1
    expect command.stderr() == "ballpark: \"standard output\": it's closed\n{billing.bill}"
  })
}

test "a call that's free or unanswered is billed too" with scenarios {
  (cost, link) = each((0, "up"), (4, "down"))
  with_farm(() => {
    write_file("one", "A cost={cost} power=1..2\n")
    write_file("sea", "0 A {link} power=1\n")
    _ = output_of("new load one")
    set_disk_fault(:full)
    outcome = run_command("new ask sum power --within 0 --script sea")
    expect outcome.exit_code == 1 and outcome.stderr.ends_with("full\ncost: {cost} for 1 call\n")
  })
}
