// The capacity, the retention and the limit on files, which are read at each start.
import runtime
import settings
import system
import unix { DiskSpace, FileInfo }
import server/rules
import ./ledger
import ./queue
import ./state { State, database }
import ./units { Bytes, Retention }

pub data Storage { capacity: Bytes, retention: Retention, max_files: Size }

// With the longest name, a file's rows take about 900 bytes of memory. On the disk, it may waste
// a block of 4 KB, and the store needs five times the size of its rows.
const memory_per_file = 1_000
const disk_per_file = 4_000 + 5 * memory_per_file

// The rest of the server needs this much before it has any files.
const base_memory = 8 << 20

// With less, the largest dataset or the longest queue could be accepted, and then never be freed.
const least_memory = 64 << 20

pub fn read() -> Storage {
  if runtime.read(:memory_limit) is some(limit) and limit < least_memory {
    fail settings.invalid(
      "STET_MEMORY",
      "the memory limit has to be at least {least_memory >> 20}M",
    )
  }

  capacity = settings.size("CAPACITY", kilo: :decimal, min: 1, max: units.max_bytes, unit: 1)
    else fail settings.invalid("CAPACITY", "is required, as in CAPACITY=20TB")
  retention = settings.int("RETENTION_SECONDS", min: 1, max: units.max_retention) else 86_400
  max_files = settings.int("MAX_FILES", min: 1, max: system.no_limit)
    else min(5_000_000, files_memory_holds())
  Storage { capacity, retention, max_files }
}

// The store's rows should stay under half of the memory, which leaves the rest for requests.
fn files_memory_holds() -> Size {
  limit = runtime.read(:memory_limit) else return system.no_limit
  max(limit - base_memory, 0) / 2 / memory_per_file
}

pub fn apply(storage: Storage) {
  check_memory(storage.max_files)
  check_disk(storage)

  // After a crash on a full disk, the store may refuse even a change that edits nothing.
  if storage == saved_in(database.state()) { return }
  database.change(rules.no_caller(), (state, tx) => {
    tx.allow_when_full()
    needed = state.forecast().peak()
    if storage.capacity < needed {
      fail settings.invalid("CAPACITY", "{needed} bytes are already stored or promised")
    }

    state.capacity = storage.capacity
    state.retention = storage.retention
    state.max_files = storage.max_files
    queue.serve(edit state, tx, limit: 0)  // `main` has it catch up.
  })
}

fn saved_in(state: State) -> Storage {
  Storage { capacity: state.capacity, retention: state.retention, max_files: state.max_files }
}

fn check_memory(max_files: Size) {
  files = files_memory_holds()
  if files < max_files {
    Log.line("WARNING: the memory only has room for {files} files, which is less than MAX_FILES")
  }
}

// A promise is worth nothing if the disk is smaller than the capacity. If the disk has filled since
// the capacity was set, the server still starts, since collecting data is the way out.
fn check_disk(storage: Storage) {
  folder = settings.path("DATA") else "data"

  // The files' own folder may be a link to another disk, but needn't exist before the first upload.
  space = space_in("{folder}/blobs")
    else space_in(folder)
    else return Log.line("WARNING: couldn't check CAPACITY and MAX_FILES against the disk")
  saved = ledger.of(database.state())
  room = saved.stored + space.available
  if storage.capacity > room {
    if storage.capacity > saved.capacity {
      fail settings.invalid("CAPACITY", "the disk only has room for {room} bytes")
    }

    Log.line("WARNING: the disk only has room for {room} bytes, which is less than CAPACITY")
  }

  var more_files = max(room - storage.capacity, 0) / disk_per_file

  // It may run out of inodes.
  if space.files > 0 { more_files = min(more_files, space.files_free) }
  files = database.state().files.size() + more_files
  if files < storage.max_files {
    Log.line("WARNING: the disk only has room for {files} files, which is less than MAX_FILES")
  }
}

fn space_in(folder: Path) -> DiskSpace? {
  if FileInfo.disk_space(folder) is :ok(space) and space.total > 0 { space } else { none }
}
