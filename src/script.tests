import ./fleet_file

fn farm() -> Fleet {
  Fleet(turbines: fleet_file.parse("A cost=1 p=0..1\nB cost=1 p=0..1 w=0..1"))
}

fn mistake_in(text: Str) -> Text {
  _ = parse(text, farm()) catch mistake { return mistake.message }
  "no mistake"
}

test "a line may change the link, some values or both" {
  events = parse("0 B down\n1 B silent w=2 p=1\n1 B w=-3 # a gust", farm())
  expect events.map(event => (event.tick, event.turbine, event.link, event.values.values()))
    == [(0, 1, :down, []), (1, 1, :silent, [2000, 1000]), (1, 1, none, [-3000])]
}

expect mistake_in("2 A p=1\n1 A p=1") == "line 2: tick 1 comes after tick 2"
expect mistake_in("0 B up\n0 B p=1") == "line 2: B's first values leave out w"
expect mistake_in("0 C p=1") == "line 1: the database has no turbine called C"
expect mistake_in("0 A p=1 w=1") == "line 1: A has no sensor called w"
expect mistake_in("0 A asleep") == "line 1: expected SENSOR=..., but found 'asleep'"
expect mistake_in("0 A p=1..2").contains("isn't a number")
expect mistake_in("-1 A p=1").contains("isn't a tick")
expect mistake_in("0 A").starts_with("line 1: expected TICK TURBINE")
