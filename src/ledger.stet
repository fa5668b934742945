// Divides the capacity into stored, reserved and free bytes, and counts the files.
import json { Json }
import ./state { State }

// `promised` is what admitted scans have still to upload. It's more than `reserved` when some of it
// will go where collected data is stored today.
pub data Ledger is Json {
  capacity: Int,
  stored: Int,
  reserved: Int,
  free: Int,
  promised: Int,
  max_files: Int,
  files_counted: Int,
}

pub fn of(state: State) -> Ledger {
  claim result.capacity == state.capacity
  claim result.stored + result.reserved + result.free == state.capacity
  claim result.stored == state.scans.entries().sum(entry => entry.1.stored)
  claim result.stored >= 0 and result.reserved >= 0
  claim if state.never_overflows() { result.free >= 0 }
  claim result.max_files == state.max_files and result.files_counted == state.files_counted()

  // The free bytes are exactly those that nobody has or was promised at any time.
  claim every time: Int { state.used_at(time) + result.free <= state.capacity }
  claim any time: Int { state.used_at(time) + result.free == state.capacity }

  (forecast, capacity) = (state.forecast(), state.capacity)
  peak = forecast.peak()
  stored = state.map_scans((_, scan) => scan.stored).sum()
  promised = forecast.holds.sum(hold => hold.most()) - stored
  prove stored <= state.used_at(-1)
  Ledger {
    capacity,
    stored,
    reserved: peak - stored,
    free: capacity - peak,
    promised,
    max_files: state.max_files,
    files_counted: state.count_files(),
  }
}
