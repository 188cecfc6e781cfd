// The storage engine. A database is a folder, whose file `head` holds the fleet. That file has a
// checksum, and is only ever replaced whole. Commands take turns by a lock on the folder.
import bytes { Bytes }
import crc
import io
import ./fleet { Fleet, Tick, Turbine }

pub type Problem = no_database | damaged(file: Text)

data Head { now: Tick = 0, turbines: List<Turbine> = [] }
Head is Bytes { is_saved = true }

pub fn read(folder: Path) -> Fleet {
  _lock = lock(folder, shared: true)
  head = read_head(folder) else fail Problem.no_database
  Fleet { now: head.now, turbines: head.turbines }
}

// Saves what `work` does to the fleet, or nothing if it fails. Other commands wait meanwhile.
pub fn change<R, E>(
  folder: Path,
  may_create: Bool = false,
  work: fn(edit Fleet) -> R fails E,
) -> R {
  if may_create { io.make_folders(folder) }
  _lock = lock(folder, shared: false)
  head = read_head(folder) else if may_create { Head {} } else { fail Problem.no_database }
  var fleet = Fleet { now: head.now, turbines: head.turbines }
  outcome = work(edit fleet)
  io.save("{folder}/head", seal(bytes.encode(Head { now: fleet.now, turbines: fleet.turbines })))
  outcome
}

fn lock(folder: Path, shared: Bool) -> io.Lock {
  io.lock("{folder}/", shared: shared) catch io.Error { reason: :missing, .. } {
    fail Problem.no_database
  }
}

fn read_head(folder: Path) -> Head? {
  file = io.read("{folder}/head") catch io.Error { reason: :missing, .. } { return none }
  head = decode<Head>(file) else fail Problem.damaged("head")
  head
}

const magic = "ballpark 1\n"

// A file is the magic line, a CRC-64 of the payload, and the payload.
fn seal(payload: [u8]) -> List<u8> { concat([magic, crc.crc64(0, payload).be_bytes(), payload]) }

fn decode<T: Bytes<bytes.Anywhere>>(file: [u8]) -> T? {
  rest = try file.strip_prefix(magic)
  checksum = try rest.be64(0)
  payload = rest[8..]
  if crc.crc64(0, payload) != checksum { return none }
  bytes.try_decode<T>(payload)
}
