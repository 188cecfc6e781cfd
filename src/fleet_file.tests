fn mistake_in(text: Str) -> Text {
  _ = parse(text) catch mistake { return mistake.message }
  "no mistake"
}

test "comments, blank lines, tabs and CR LF are allowed" {
  turbines = parse("\u{feff}# north\r\n\r\nA1\tcost=3  power=1..2.50 pitch=-4..-4 # new\r\n")
  expect format(Fleet(turbines: turbines)) == "# at tick 0\nA1 cost=3 power=1..2.5 pitch=-4..-4\n"
}

expect mistake_in("\nA1 cost=3") == "line 2: expected TURBINE cost=N SENSOR=LOW..HIGH ..."
expect mistake_in("A1 cost=1 p=1..2\nA1 cost=1 p=1..2") == "line 2: A1 is listed twice"
expect mistake_in("A1 cost=1 p=1..2 p=1..2") == "line 1: p is given twice"
expect mistake_in("A1 cost=1 p") == "line 1: expected SENSOR=..., but found 'p'"
expect mistake_in("A1 cost=1 p=2..1").starts_with("line 1: p needs LOW..HIGH")

expect mistake_in("A1 {each("3", "cost=-1", "cost=1.5", "cost=1000000001")} p=1..2")
  .starts_with("line 1: expected cost=N")

expect mistake_in(each("A,1 cost=1 p=1..2", "-A cost=1 p=1..2", "A cost=1 =1..2"))
  .contains("isn't a name")
