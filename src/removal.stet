// The server's removal of the scans that are due: a collected dataset at its expiry, and a waiting
// scan that was never admitted.
import server/members
import ./queue_rules { keeps_queue_served, queue_stays_served }
import ./scan { Scan }
import ./state { State, files_per_batch, held_by, no_rows_no_bytes, others_are_kept }

// Removes a batch of a due scan's files, and the scan itself once it has none left.
pub fn take_step(edit state: State, now: Moment, id: Str) {
  claim only_due_removed(old state, state, now) and others_are_kept(old state, state, id)
  claim every time: Int { state.used_at(time) <= (old state).used_at(time) }
  claim state.files_counted() <= (old state).files_counted()
  claim if (old state).counts_its_files() { state.counts_its_files() }
  claim if (old state).counts_its_uploads() { state.counts_its_uploads() }
  claim if (old state).keeps_to_max_files() and (old state).counts_its_uploads() {
    state.keeps_to_max_files()
  }

  // Each call is small, and gets nearer the end.
  claim state.scans.size() >= (old state).scans.size() - 1
  claim state.files.size() >= (old state).files.size() - files_per_batch
  claim state.scans.row(id) is none or state.files.size() < (old state).files.size()

  // Forecasts already count on the expiry, so this makes no room for the queue.
  claim every everyone: members.Members { keeps_queue_served(old state, state, everyone, now) }

  spec before = state
  scan = state.scans.get(id) else panic("a scan that's due is there")
  if not scan.is_due(now) { panic("only a scan that's due is removed") }
  if scan.stage is :collected(_) { remove_batch(edit state, id, scan) }
  prove if before.counts_its_uploads() { state.uploads.count_in(:under(id)) == 0 }
  prove every other: Text {
    other == id or state.file_count(other) == before.file_count(other)
  }

  if scan.stage is not :collected(_) or state.files.count_under(id) == 0 {
    remove_scan(edit state, id)
  }

  prove every time: Int {
    if time >= now.seconds() { state.used_at(time) == before.used_at(time) }
  }

  prove every everyone: members.Members { keeps_queue_served(before, state, everyone, now) } by {
    queue_stays_served(before, state, everyone, now)
  }
}

fn remove_batch(edit state: State, id: Str, scan: Scan) {
  proved require state.scans.row(id) == scan and scan.stage is :collected(_)
  claim state.scans.row(id)?.is_rest_of(scan) == true and others_are_kept(old state, state, id)
  claim state.scans.size() == (old state).scans.size()
  claim every time: Int {
    if held_by(scan, time) == 0 { state.used_at(time) == (old state).used_at(time) }
  }

  claim only_loses_files(old state, state, id)
  claim state.files.size() >= (old state).files.size() - files_per_batch
  claim state.files.count_in(:under(id)) == 0 or state.files.size() < (old state).files.size()
  claim every time: Int { state.used_at(time) <= (old state).used_at(time) }
  claim state.files_counted() <= (old state).files_counted()
  claim if (old state).counts_its_files() { state.counts_its_files() }

  spec before = state
  stored = scan.stored - remove_files(edit state, id)
  prove state.files_counted() <= before.files_counted()
  state.scans.put(id, scan.after_batch(stored))
}

fn remove_scan(edit state: State, id: Str) {
  claim state.scans.row(id) is none and others_are_kept(old state, state, id)
  claim state.scans.size() >= (old state).scans.size() - 1
  claim every time: Int {
    state.used_at(time) == (old state).used_at(time) - held_by((old state).scans.row(id), time)
  }

  claim state.files_counted() <= (old state).files_counted()
  claim if (old state).counts_its_files() and (old state).files.count_in(:under(id)) == 0 {
    state.counts_its_files()
  }

  prove if state.files.count_in(:under(id)) == 0 {
    every name: Text { state.files.row((id, name)) is none }
  }

  proof no_rows_no_bytes(state, id)

  // A dataset can expire during a mend. The mend's row goes with the scan that holds its room, and
  // that's also what cuts it off.
  _ = state.mends.remove_range(:under(id))
  state.scans.remove(id)
}

// Returns the bytes of the files that it has removed.
fn remove_files(edit state: State, id: Str) -> Int {
  claim result >= 0 and state.file_bytes(id) == (old state).file_bytes(id) - result
  claim only_loses_files(old state, state, id)
  claim state.files.size() >= (old state).files.size() - files_per_batch
  claim state.files.count_in(:under(id)) == 0 or state.files.size() < (old state).files.size()

  var bytes = 0
  for done, key in state.files.all().under(id).limit(files_per_batch).keys() {
    invariant bytes >= 0 and state.file_bytes(id) == (old state).file_bytes(id) - bytes
    invariant only_loses_files(old state, state, id)
    invariant state.files.size() == (old state).files.size() - done

    prove key.0 == id
    stored = state.files.get(key) else panic("a walk gives each key once")
    bytes += stored.file.blob.size
    state.files.remove(key)
  }

  bytes
}

// This scan may have fewer files, and every other has the same.
spec fn only_loses_files(before: State, after: State, id: Str) -> Bool {
  after.files.count_in(:under(id)) <= before.files.count_in(:under(id))
    and (every other: Text {
      other == id or after.file_bytes(other) == before.file_bytes(other)
    })
    and (every other: Text {
      other == id or after.files.count_in(:under(other)) == before.files.count_in(:under(other))
    })
    and every other: Text, name: Text {
      identical(after.files.row((other, name)), before.files.row((other, name)))
        or (other == id and after.files.row((other, name)) is none)
    }
}

// Whether the job has a scan to remove.
pub fn has_due(state: State, now: Moment) -> Bool {
  claim result == is_any_due(state, now)

  state.scans.all().any(row => row.value().is_due(now))
}

// This asks the job's own index, so it's cheap enough to repeat. But unlike `has_due`, a proof
// can't follow it.
pub fn count_due(state: State, now: Moment) -> Size {
  state.scans.all_by(it => it.removal.index).through(now).count()
}

pub spec fn is_any_due(state: State, now: Moment) -> Bool {
  any id: Text { state.scans.row(id) is some(scan) and scan.is_due(now) }
}

spec fn only_due_removed(before: State, after: State, now: Moment) -> Bool {
  after.capacity == before.capacity
    and every id: Text {
      after.scans.row(id) == before.scans.row(id)
        or (before.scans.row(id) is some(scan)
          and scan.is_due(now)
          and (after.scans.row(id) is none or after.scans.row(id)?.is_rest_of(scan) == true))
    }
    and every id: Text, name: Text {
      identical(after.files.row((id, name)), before.files.row((id, name)))
        or (after.files.row((id, name)) is none
          and before.scans.row(id) is some(scan)
          and scan.is_due(now)
          and scan.stage is :collected(_))
    }
}
