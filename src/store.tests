import system { FakeDisk }

with Fs, Disk, FileInfo, FileControl = FakeDisk.new()

fn turbines_named(names: Str) -> List<Turbine> {
  names.words().map(name => Turbine { name, cost: 1, readings: Map() })
}

// No command writes such a file, so its checksum has to be made here.
test "a file with turbines out of order, or one twice, is refused despite its checksum" {
  (names, is_sound) = each(("A B C", true), ("A C B", false), ("A B B", false))
  is_in_base = each(false, true)
  turbines = turbines_named(names)
  io.make_folders("db")
  var head = Head { changes: Changes { put: turbines } }
  if is_in_base {
    file = seal(bytes.encode(Base { turbines }))
    io.save("db/base-1", file)
    head = Head { base: BaseId { number: 1, checksum: crc.crc64(0, file) } }
  }

  io.save("db/head", seal(bytes.encode(head)))
  if is_sound {
    expect read("db").turbines == turbines
  } else {
    expect read("db") fails :damaged(file) and file == if is_in_base { "base-1" } else { "head" }
  }
}
