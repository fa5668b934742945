// The capacity, the retention and the limit on files, which are read at each start.
import settings
import system
import unix { FileInfo }
import server/rules
import ./ledger
import ./state { State, database }
import ./units { Bytes, Retention }

pub data Storage { capacity: Bytes, retention: Retention, max_files: Size }

pub fn read() -> Storage {
  capacity = settings.size("CAPACITY", kilo: :decimal, min: 1, max: units.max_bytes, unit: 1)
    else fail settings.invalid("CAPACITY", "is required, as in CAPACITY=20TB")
  retention = settings.int("RETENTION_SECONDS", min: 1, max: units.max_retention) else 86_400
  max_files = settings.int("MAX_FILES", min: 1, max: system.no_limit) else 5_000_000
  Storage { capacity, retention, max_files }
}

pub fn apply(storage: Storage) {
  check_disk(storage.capacity)

  // After a crash on a full disk, the store may refuse even a change that edits nothing.
  if storage == saved_in(database.state()) { return }
  database.change(rules.no_caller(), (state, tx) => {
    tx.allow_when_full()
    needed = state.forecast().peak()
    if storage.capacity < needed {
      fail settings.invalid("CAPACITY", "{needed} bytes are already stored or promised")
    }

    state.capacity = storage.capacity
    state.retention = storage.retention
    state.max_files = storage.max_files
  })
}

fn saved_in(state: State) -> Storage {
  Storage { capacity: state.capacity, retention: state.retention, max_files: state.max_files }
}

// A promise is worth nothing if the disk is smaller than the capacity. If the disk has filled since
// the capacity was set, the server still starts, since collecting data is the way out.
fn check_disk(capacity: Bytes) {
  folder = settings.path("DATA") else "data"

  // The files' own folder may be a link to another disk, but needn't exist before the first upload.
  available = available_in("{folder}/blobs")
    else available_in(folder)
    else return Log.line("WARNING: couldn't check CAPACITY against the disk")
  saved = ledger.of(database.state())
  room = saved.stored + available
  if capacity <= room { return }
  if capacity > saved.capacity {
    fail settings.invalid("CAPACITY", "the disk only has room for {room} bytes")
  }

  Log.line("WARNING: the disk only has room for {room} bytes, which is less than CAPACITY")
}

fn available_in(folder: Path) -> Int? {
  if FileInfo.disk_space(folder) is :ok(space) and space.total > 0 { space.available } else { none }
}
