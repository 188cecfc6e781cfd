import ./fleet_file

test "a turbine that's asked for twice is called once, whether or not it answered" {
  var fleet = Fleet(turbines: fleet_file.parse("A cost=1 p=0..9\nB cost=2 p=0..9"))
  var ledger = Ledger(fleet, none)
  is_up = each(true, false)
  Turbines.call.answer_next(if is_up { :answered(Map.of_pairs([("p", 4)])) } else { :no_answer })
  for _ in 0..2 { ledger.call_once(edit fleet, 1) }
  expect Turbines.call.calls.map(call => call.args.turbine) == ["B"]
  expect ledger.calls.map(call => call.cost) == [2]
  expect (ledger.is_unreachable(0), ledger.is_unreachable(1)) == (false, not is_up)
}

test "a skipped turbine isn't called, even if a planner asks for it" {
  var fleet = Fleet(turbines: fleet_file.parse("A cost=1 p=0..9\nB cost=2 p=0..9"))
  var ledger = Ledger(fleet, none, Set.of(["B"]))
  ledger.call_once(edit fleet, 1)
  expect Turbines.call never called
  expect ledger.calls.is_empty() and ledger.spent == 0
}
