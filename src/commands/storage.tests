// The database's files, under damage, faults and commands that run at once.
import server/scenarios {
  check_all_or_nothing, check_concurrent, read_file_bytes, remove_file, run_command, write_file,
}
import ../main { farm, output_of, refusal, with_farm, with_fleet }

test "any changed byte or lost end is refused" (position: u16, bit: u8?) with scenarios {
  with_farm(() => {
    var file = read_file_bytes("db/head") else panic("load wrote it")
    index = Int(position) % file.size
    if bit is some(n) { file[index] ^= 1 << (n % 8) } else { file.truncate(index) }
    write_file("db/head", file)
    for command in ["db show", "db load more"] {
      expect run_command(command) == refusal("db/head is damaged or missing")
    }
  })
}

table Step | command: Str {
  load     | "db load more"
  remove   | "db remove C"
  advance  | "db advance --to 2 --script sea"
  ask      | "db ask sum power --within 40 --script sea"
  show     | "db show"
}

// `show` leaves out the refreshed values, which a sum reveals.
const state_readers: List<Text> = ["db show", "db bounds sum power"]

test "two commands at once act as if one ran after the other" with scenarios {
  (first, second) = (each(Step.all), each(Step.all))
  with_farm(() => check_concurrent(first.command, second.command, reads: state_readers))
}

test "whatever fails, a change is saved whole or not at all" with scenarios {
  step = each(Step.all)
  with_farm(() => check_all_or_nothing(step.command, reads: state_readers))
}

test "whatever fails, a new database appears whole or not at all" with scenarios {
  with_farm(() => check_all_or_nothing("new load fleet", reads: ["new show"]))
}

// Runs a test's commands on a database that has 20 turbines in base-1, and one change in its head.
fn with_base(scene: fn()) {
  with_fleet(List.filled_by(20, n => "T{n} cost=1 power=0..{n}\n").join(""), "", () => {
    for command in ["db load fleet", "db remove T0"] { _ = output_of(command) }
    scene()
  })
}

const small_change = "db remove T1"
const large_change = "db remove T1 T2 T3"

test "a small change leaves the base alone, and a large one replaces it" with scenarios {
  with_base(() => {
    base = read_file_bytes("db/base-1") else panic("the second load wrote it")
    _ = output_of(small_change)
    expect read_file_bytes("db/base-1") == base and read_file_bytes("db/base-2") is none
    expect output_of("db bounds sum power").starts_with("range: 0..189\n")
    _ = output_of(large_change)
    expect read_file_bytes("db/base-1") is none and read_file_bytes("db/base-2") is not none
    expect output_of("db bounds sum power").starts_with("range: 0..184\n")
  })
}

test "a change to a base or its head is all or nothing, and can't upset a reader" with scenarios {
  (command, is_race) = (each(small_change, large_change), each(false, true))
  with_base(() => {
    if is_race {
      check_concurrent("db show", command, reads: ["db show"])
    } else {
      check_all_or_nothing(command, reads: ["db show"])
    }
  })
}

test "a lost or damaged file is refused" (position: u16?, is_head: Bool) with scenarios {
  path = if is_head { "db/head" } else { "db/base-1" }
  with_base(() => {
    var file = read_file_bytes(path) else panic("the database has it")
    if position is some(at) {
      file[Int(at) % file.size] ^= 1
      write_file(path, file)
    } else {
      remove_file(path)
    }

    for command in ["db show", "db load fleet"] {
      expect run_command(command) == refusal("{path} is damaged or missing")
    }
  })
}

test "a base from another database is refused" with scenarios {
  with_base(() => {
    for command in ["other load fleet", "other remove T5"] { _ = output_of(command) }
    write_file("db/base-1", read_file_bytes("other/base-1") else panic("the removal wrote it"))
    expect run_command("db show") == refusal("db/base-1 is damaged or missing")
  })
}

test "a fleet file in the database's folder is kept, though it's named like a base" with scenarios {
  path = each("db/base-1", "db/base-7")
  with_farm(() => {
    write_file(path, "D cost=1 power=1..2\n")
    expect output_of("db load {path}") == "loaded 1 turbine\n"
    expect read_file_bytes(path) == "D cost=1 power=1..2\n".bytes
    expect output_of("db show") == farm + "D cost=1 power=1..2\n"
  })
}

test "a file that's named like a base and only begins like one is kept" with scenarios {
  text = "ballpark 1\n{each("", "These notes are longer than a checksum.\n")}"
  with_base(() => {
    write_file("db/base-2", text)
    _ = output_of(large_change)
    expect read_file_bytes("db/base-2") == text.bytes
    expect read_file_bytes("db/base-1") is none and read_file_bytes("db/base-3") is not none
  })
}

table Naming | before: Str | after: Str {
  plain      | "base-"     | ""
  padded     | "base-0"    | ""
  dated      | "base-2027" | ""
  suffixed   | "base-"     | ".old"
  nested     | "base-"     | "/notes"
  other      | "head"      | ""
}

type Digit = Int where 0 <= it <= 5

// A file that the user puts in the database's folder. With no text, it's a backup of the base.
data Belonging { naming: Naming, number: Digit, text: Text? }

test "no command touches a file that the database didn't write, or leaves an old base" (
  belongings: [Belonging; 4],
  changes: [Step; 3],
) with scenarios {
  with_base(() => {
    base = read_file_bytes("db/base-1") else panic("the second load wrote it")
    var kept = Map<Text, List<u8>>(), names = Set<Text>()
    names.add("base-1")
    for Belonging { naming, number, text } in belongings {
      path = "{naming.before}{number}{naming.after}"
      if names.has(path.cut('/').0) { continue }
      names.add(path.cut('/').0)

      // A copy of a base that has a base's own name can't be told from one that a crash left.
      contents = if text is none and naming is not :plain { base } else { concat([text else ""]) }
      write_file("db/{path}", contents)
      kept[path] = contents
    }

    write_file("more", "C cost=1 power=0..1\n")
    write_file("sea", List.filled_by(19, n => "0 T{n + 1} power=0\n").join(""))
    for change in changes {
      for command in [change.command, large_change, "db load fleet"] {
        _ = output_of(command)
        expect kept.all((path, contents) => read_file_bytes("db/{path}") == contents)
      }
    }

    bases = List.filled_by(20, n => "base-{n}").filter(name => not names.has(name))
    expect read_file_bytes("db/base-1") is none
    expect bases.count(name => read_file_bytes("db/{name}") is not none) == 1
  })
}

type Number = Int where 0 <= it < 24
type Edit = put(Number, cost: u8) | remove(Number)

test "the database agrees with a plain map" (edits: List<Edit>) with scenarios {
  with_base(() => {
    var model = Map<Text, Text>()
    for n in 1..20 { model["T{n}"] = "T{n} cost=1 power=0..{n}\n" }
    for step in edits {
      match step {
        :put(n, cost) => {
          line = "T{n} cost={cost} power=0..{n}\n"
          write_file("one", line)
          _ = output_of("db load one")
          model["T{n}"] = line
        }
        :remove(n) => {
          _ = output_of("db remove T{n}")
          _ = model.swap_remove("T{n}")
        }
      }

      expect output_of("db show") == "# at tick 0\n" + model.values().sorted().join("")
    }
  })
}
