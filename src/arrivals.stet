// What uploads and mends share. While either is under way, it has a row with its ticket, and room
// is set aside in its scan for the bytes that are arriving.
import error
import ./state { FileKey, State, Upload }

// An upload brings a new file, and a mend brings a new copy of one that's lost or damaged.
pub type Kind = upload | mend

// The failure of an upload or a mend that has no room yet, and should be tried again.
pub type Wait =
  | for_removals  // The job has yet to remove some scans that are due.
  | for_mends     // Its scan's mends have to be cut off first, and there may be removals too.

fn row(state: State, kind: Kind, key: FileKey) -> Upload? {
  match kind {
    :upload => state.uploads.get(key)
    :mend => state.mends.get(key)
  }
}

pub fn is_under_way(state: State, kind: Kind, key: FileKey, ticket: Str) -> Bool {
  row(state, kind, key) is some(arrival) and arrival.ticket == ticket
}

pub fn name_in_use() -> error.Error {
  error.conflict("Another upload has this name. Try again.", code: "upload_in_progress")
}

// Removes the row, and gives back the room that was set aside.
pub fn end(edit state: State, kind: Kind, key: FileKey) {
  claim if (old state).never_overflows() { state.never_overflows() }
  claim if (old state).counts_its_uploads() { state.counts_its_uploads() }
  claim state.files_counted() == (old state).files_counted()
  claim every id: Text {
    state.scans.row(id)?.entry == (old state).scans.row(id)?.entry
  }

  arrival = row(state, kind, key) else return
  var scan = state.scans.get(arrival.scan) else panic("a scan outlasts its uploads and mends")
  match kind {
    :upload => {
      scan.incoming -= arrival.bytes
      state.uploads.remove(key)
    }
    :mend => {
      scan.mending -= arrival.bytes
      state.mends.remove(key)
    }
  }

  state.scans.put(arrival.scan, scan)
}
