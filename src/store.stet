// The storage engine. A database is a folder with two files, each checksummed and only ever written
// whole:
//
// - `base-N` has all the turbines as they once were. A new database has none yet.
// - `head` has the clock, names the base, and lists the turbines that have changed since.
//
// So a small change to a large fleet writes little. Replacing `head` commits a change, and there's
// never a torn end that could be mistaken for damage. Commands take turns by a lock on the folder.
// The folder may hold the user's files too, and those are left alone, whatever their names.
import bytes { Bytes }
import crc
import io
import ./changes { Changes }
import ./fleet { Fleet, Tick, Turbine, check_order, is_in_order }

pub type Problem = no_database | damaged(file: Text)

data Head { now: Tick = 0, base: BaseId? = none, changes: Changes = Changes {} }
Head is Bytes { is_saved = true }

// The checksum ties a head to its own base, and not to one from another backup.
data BaseId { number: Int, checksum: u64 }

data Base { turbines: List<Turbine> = [] }
Base is Bytes { is_saved = true }

const base_prefix = "base-"

fn base_name(number: Int) -> Text { "{base_prefix}{number}" }

// Returns none unless it's just the name that a base would have.
fn base_number(name: Str) -> Int? {
  number = try (try name.strip_prefix(base_prefix)).to_int()
  if number >= 1 and base_name(number) == name { number } else { none }
}

// A new base is written once the changes are more than this fraction of the old one.
const turbines_per_change = 8

pub fn read(folder: Path) -> Fleet {
  _lock = lock(folder, shared: true)
  head = read_head(folder) else fail Problem.no_database
  head.changes.applied_to(read_base(folder, head))
}

// Saves what `work` does to the fleet, or nothing if it fails. Other commands wait meanwhile.
pub fn change<R, E>(
  folder: Path,
  may_create: Bool = false,
  work: fn(edit Fleet) -> R fails E,
) -> R {
  if may_create { io.make_folders(folder) }
  _lock = lock(folder, shared: false)
  found = read_head(folder)
  if found is none and not may_create { fail Problem.no_database }
  var head = found else Head {}
  (base_id, base) = (head.base, read_base(folder, head))
  var fleet = head.changes.applied_to(base)
  outcome = work(edit fleet)

  head = Head { now: fleet.now, base: base_id, changes: Changes.between(base, fleet) }

  // The first save writes no base, so a base with no head always means that the head was lost.
  if found is not none and head.changes.count() * turbines_per_change > base.turbines.size {
    head = write_base(folder, next_base_number(folder, head), fleet)
  }

  io.save("{folder}/head", seal(bytes.encode(head)))

  // The change is committed, so this mustn't fail it. The next change tries again.
  remove_old_bases(folder, head, base_id) catch e {
    Log.line("couldn't remove an old base file: {e}")
  }

  outcome
}

fn lock(folder: Path, shared: Bool) -> io.Lock {
  io.lock("{folder}/", shared: shared) catch io.Error { reason: :missing, .. } {
    fail Problem.no_database
  }
}

// Returns none if the folder has no database.
fn read_head(folder: Path) -> Head? {
  claim if succeeds and result is some(head) { is_in_order(head.changes.put) }

  file = io.read("{folder}/head") catch io.Error { reason: :missing, .. } {
    if io.list_names(folder).all(name => base_number(name) is none) { return none }
    fail Problem.damaged("head")
  }

  head = decode<Head>(file) else fail Problem.damaged("head")
  if not check_order(head.changes.put) { fail Problem.damaged("head") }
  head
}

// Returns the base's turbines, with the head's clock.
fn read_base(folder: Path, head: Head) -> Fleet {
  id = head.base else return Fleet(head.now)
  name = base_name(id.number)
  file = io.read("{folder}/{name}") catch io.Error { reason: :missing, .. } {
    fail Problem.damaged(name)
  }

  if crc.crc64(0, file) != id.checksum { fail Problem.damaged(name) }
  base = decode<Base>(file) else fail Problem.damaged(name)
  if not check_order(base.turbines) { fail Problem.damaged(name) }
  Fleet(head.now, base.turbines)
}

// Returns the head that would commit it.
fn write_base(folder: Path, number: Int, fleet: Fleet) -> Head {
  file = seal(bytes.encode(Base { turbines: fleet.turbines }))
  id = BaseId { number, checksum: crc.crc64(0, file) }
  io.save("{folder}/{base_name(number)}", file)
  Head { now: fleet.now, base: id }
}

// A base that a crash left uncommitted is written over, and anything else is passed by.
fn next_base_number(folder: Path, head: Head) -> Int {
  entries = io.list(folder)
  var number = (head.base?.number else 0) + 1
  while entries.first_where(each => each.name == base_name(number)) is some(entry) {
    if is_base(folder, entry) { break }
    number += 1
  }

  number
}

// `checked` is the base that this change started from, which needn't be read again.
fn remove_old_bases(folder: Path, head: Head, checked: BaseId?) {
  current = head.base else return
  for entry in io.list(folder) {
    number = base_number(entry.name) else continue
    if number < current.number and (checked?.number == number or is_base(folder, entry)) {
      io.remove("{folder}/{entry.name}")
    }
  }
}

// Whether it's a whole base. A file of the user's is read only if it begins like one.
fn is_base(folder: Path, entry: io.Entry) -> Bool {
  path: Path = "{folder}/{entry.name}"
  entry.stat.kind is :file
    and io.open(path).read_exact(0, magic.size) == magic.bytes
    and decode<Base>(io.read(path)) is not none
}

const magic = "ballpark 1\n"

// A file is the magic line, a CRC-64 of the payload, and the payload.
fn seal(payload: [u8]) -> List<u8> { concat([magic, crc.crc64(0, payload).be_bytes(), payload]) }

fn decode<T: Bytes<bytes.Anywhere>>(file: [u8]) -> T? {
  rest = try file.strip_prefix(magic)
  checksum = try rest.be64(0)
  payload = rest[8..]
  if crc.crc64(0, payload) != checksum { return none }
  bytes.try_decode<T>(payload)
}
