import ./fleet_file

type Level = Int where 0 <= it <= 9
data Move { is_later: Bool, is_second: Bool, value: Level }

fn script_of(moves: [Move]) -> Text {
  var text = "0 A p=1\n0 B p=1\n", tick = 0
  for move in moves {
    if move.is_later { tick += 1 }
    text.add("{tick} {if move.is_second { "B" } else { "A" }} p={move.value}\n")
  }

  text
}

fn farm() -> Fleet {
  Fleet(turbines: fleet_file.parse("A cost=1 p=0..2\nB cost=1 p=0..3"))
}

test "what's stored holds the real values, whether time passes in steps or at once" (
  moves: List<Move>,
  until: Level,
) {
  events = script.parse(script_of(moves), farm())
  var stepped = farm(), jumped = farm()
  for tick in 0..=until {
    _ = play(events, edit stepped, tick)
    for index, turbine in stepped.turbines {
      latest = events.last_where(event => event.turbine == index and event.tick <= tick)
      value = latest?.values.get("p") else panic("the script starts with both")
      expect turbine.readings.all((_, reading) => reading.known().has(value))
    }
  }

  _ = play(events, edit jumped, until)
  expect stepped == jumped
}
