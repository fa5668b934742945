// What happens to a dataset after its last upload.
import error
import server/members
import server/saved_state { Tx }
import ./access
import ./queue
import ./queue_rules { keeps_queue_served, only_queue_takes_room, queue_stays_served }
import ./state { State, files_per_batch, held_by, no_rows_no_bytes, others_are_kept }
import ./units
import ./scan { Scan }

// Ends the scan's uploads, and gives up the rest of its promise.
pub fn finish(edit state: State, tx: Tx, id: Str) {
  // Its owner can always finish an admitted scan that has no upload under way.
  claim if (old state).scans.row(id) is some(was)
      and was.owner == tx.user_id
      and was.stage is :admitted
      and was.incoming == 0
      and (old state).uploads.count_in(:under(id)) == 0 {
    succeeds and state.scans.row(id) == Scan { ..was, stage: :finished(units.second_of(tx.now)) }
  }

  claim others_are_kept(old state, state, id)
  claim if (old state).never_overflows() { state.never_overflows() }
  claim if (old state).counts_its_uploads() { state.counts_its_uploads() }
  claim if (old state).keeps_to_max_files() { state.files_counted() <= (old state).files_counted() }

  var scan = access.own_scan(state, tx.user_id, id)
  match scan.stage {
    :waiting => fail error.conflict("This scan hasn't been admitted.", code: "not_admitted")
    :admitted => {}
    :finished(_) | :collected(_) => return
  }

  if scan.incoming > 0 or state.uploads.count_under(id) > 0 {
    fail error.conflict("A file is still arriving.", code: "upload_in_progress")
  }

  scan.stage = :finished(units.second_of(tx.now))
  state.scans.put(id, scan)
}

// Schedules the dataset's expiry, if `checksums` has the SHA-256 of each of its files, by name.
pub fn confirm(edit state: State, tx: Tx, id: Str, checksums: Map<Text, Text>) {
  claim succeeds
    == ((old state).scans.row(id) is some(was)
      and was.owner == tx.user_id
      and was.stage is :finished(_) | :collected(_)
      and has_every_checksum(old state, id, checksums))
  claim if succeeds { has_every_checksum(state, id, checksums) }

  // The dataset expires after exactly the retention time, which the delay report counts on.
  claim if succeeds and (old state).scans.row(id) is some(was) and was.stage is :finished(at) {
    state.scans.row(id) == Scan {
      ..was,
      stage: :collected((old state).expiry_if_collected(tx.now)),
      was_finished_at: at,
    }
  }

  claim others_are_kept(old state, state, id)
  claim if (old state).never_overflows() { state.never_overflows() }

  var scan = access.own_scan(state, tx.user_id, id)
  if scan.stage is :waiting | :admitted {
    fail error.conflict("Finish the scan first.", code: "not_finished")
  }

  check_complete(state, id, checksums)
  :finished(at) = scan.stage else return  // A repeat doesn't move the expiry.
  scan.was_finished_at = at
  scan.stage = :collected(state.expiry_if_collected(tx.now))
  state.scans.put(id, scan)
}

spec fn has_every_checksum(state: State, id: Str, checksums: Map<Text, Text>) -> Bool {
  every name: Text {
    if state.files.row((id, name)) is some(stored) { checksums.get(name) == stored.file.sha256 }
  }
}

fn check_complete(state: State, id: Str, checksums: Map<Text, Text>) {
  claim succeeds == has_every_checksum(state, id, checksums)

  for row in state.files.all().under(id) {
    (_, name) = row.key()
    if checksums.get(name) != row.value().file.sha256 {
      mismatch = error.conflict("its checksum is missing or wrong", code: "incomplete_download")
      fail error.with_field(mismatch, name)
    }
  }
}

// Takes back a confirmation, so that the dataset has no expiry. If this fails, the change has to
// fail too, which undoes its edit.
pub fn unconfirm(edit state: State, tx: Tx, id: Str) {
  claim if (old state).never_overflows() {
    succeeds
      == ((old state).scans.row(id) is some(was)
        and was.owner == tx.user_id
        and (was.stage is :finished(_) or may_be_kept(old state, tx.now, was)))
  }

  claim if succeeds and (old state).scans.row(id) is some(was) {
    state.scans.row(id)
      == if was.stage is :finished(_) {
        was
      } else {
        Scan {
          ..was,
          stage: :finished(was.was_finished_at else units.second_of(tx.now)),
          was_finished_at: none,
        }
      }
  }

  // Once the owner is told, their files are all there and never fall due, and no promise is broken.
  claim identical(state.files, (old state).files) and others_are_kept(old state, state, id)
  claim if succeeds {
    every later: Moment { state.scans.row(id)?.is_due(later) == false }
  }

  claim if succeeds and (old state).never_overflows() { state.never_overflows() }
  claim if succeeds { keeps_queue_served(old state, state, tx.members, tx.now) }
  claim if succeeds and state.owes_queue { only_queue_takes_room(old state, state, tx.now) }

  spec before = state
  var scan = access.own_scan(state, tx.user_id, id)
  match scan.stage {
    :waiting | :admitted => fail error.conflict("This scan hasn't finished.", code: "not_finished")
    :finished(_) => return
    :collected(_) => {}
  }

  // If the clock has been set back, some of its files may have gone before it's due.
  if scan.is_due(tx.now) or scan.batches_removed > 0 {
    fail error.conflict("This dataset has expired.", code: "expired")
  }

  if scan.hold().taken > 0 { queue.check_served(state) }
  scan.stage = :finished(scan.was_finished_at else units.second_of(tx.now))
  scan.was_finished_at = none
  state.scans.put(id, scan)
  prove every time: Int {
    if before.scans.row(id) is some(was) and was.stage is :collected(expires) {
      state.used_at(time)
        == before.used_at(time) + if time >= expires { was.hold().taken } else { 0 }
    }
  }

  // A scan may have been admitted on the strength of the expiry.
  if not state.fits() {
    fail error.conflict("Its space has been promised to another scan.", code: "space_promised")
  }

  proof queue_stays_served(before, state, tx.members, tx.now)
}

// The dataset hasn't expired, and its space is neither promised nor kept for the queue.
spec fn may_be_kept(state: State, now: Moment, scan: Scan) -> Bool {
  bytes = scan.stored + scan.incoming + scan.mending
  scan.stage is :collected(expires)
    and now.seconds() < expires
    and scan.batches_removed == 0
    and (bytes == 0 or not state.owes_queue)
    and every time: Int {
      if time >= expires { state.used_at(time) + bytes <= state.capacity }
    }
}

// Removes a batch of a due scan's files, and the scan itself once it has none left.
pub fn release(edit state: State, now: Moment, id: Str) {
  claim only_due_removed(old state, state, now) and others_are_kept(old state, state, id)
  claim every time: Int { state.used_at(time) <= (old state).used_at(time) }
  claim state.files_counted() <= (old state).files_counted()
  claim if (old state).counts_its_files() { state.counts_its_files() }
  claim if (old state).counts_its_uploads() { state.counts_its_uploads() }
  claim if (old state).keeps_to_max_files() and (old state).counts_its_uploads() {
    state.keeps_to_max_files()
  }

  // Each call gets nearer the end.
  claim state.scans.row(id) is none or state.files.size() < (old state).files.size()

  // Forecasts already count on the expiry, so this makes no room for the queue.
  claim every everyone: members.Members { keeps_queue_served(old state, state, everyone, now) }

  spec before = state
  scan = state.scans.get(id) else panic("a scan that's due is there")
  if not scan.is_due(now) { panic("only a scan that's due is released") }
  if scan.stage is :collected(_) { remove_batch(edit state, id, scan) }
  prove if before.counts_its_uploads() { state.uploads.count_in(:under(id)) == 0 }
  prove every other: Text {
    other == id or state.file_count(other) == before.file_count(other)
  }

  if scan.stage is not :collected(_) or state.files.count_under(id) == 0 {
    remove_scan(edit state, id)
  }

  prove every time: Int {
    if time >= now.seconds() { state.used_at(time) == before.used_at(time) }
  }

  prove every everyone: members.Members { keeps_queue_served(before, state, everyone, now) } by {
    queue_stays_served(before, state, everyone, now)
  }
}

fn remove_batch(edit state: State, id: Str, scan: Scan) {
  proved require state.scans.row(id) == scan and scan.stage is :collected(_)
  claim state.scans.row(id)?.is_rest_of(scan) == true and others_are_kept(old state, state, id)
  claim state.scans.size() == (old state).scans.size()
  claim every time: Int {
    if held_by(scan, time) == 0 { state.used_at(time) == (old state).used_at(time) }
  }

  claim only_loses_files(old state, state, id)
  claim state.files.size() >= (old state).files.size() - files_per_batch
  claim state.files.count_in(:under(id)) == 0 or state.files.size() < (old state).files.size()
  claim every time: Int { state.used_at(time) <= (old state).used_at(time) }
  claim state.files_counted() <= (old state).files_counted()
  claim if (old state).counts_its_files() { state.counts_its_files() }

  spec before = state
  stored = scan.stored - remove_files(edit state, id)
  prove state.files_counted() <= before.files_counted()
  state.scans.put(id, Scan { ..scan, stored, batches_removed: scan.batches_removed + 1 })
}

fn remove_scan(edit state: State, id: Str) {
  claim state.scans.row(id) is none and others_are_kept(old state, state, id)
  claim state.scans.size() >= (old state).scans.size() - 1
  claim every time: Int {
    state.used_at(time) == (old state).used_at(time) - held_by((old state).scans.row(id), time)
  }

  claim state.files_counted() <= (old state).files_counted()
  claim if (old state).counts_its_files() and (old state).files.count_in(:under(id)) == 0 {
    state.counts_its_files()
  }

  prove if state.files.count_in(:under(id)) == 0 {
    every name: Text { state.files.row((id, name)) is none }
  }

  proof no_rows_no_bytes(state, id)
  _ = state.mends.remove_range(:under(id))
  state.scans.remove(id)
}

// Returns the bytes of the files that it has removed.
fn remove_files(edit state: State, id: Str) -> Int {
  claim result >= 0 and state.file_bytes(id) == (old state).file_bytes(id) - result
  claim only_loses_files(old state, state, id)
  claim state.files.size() >= (old state).files.size() - files_per_batch
  claim state.files.count_in(:under(id)) == 0 or state.files.size() < (old state).files.size()

  var bytes = 0
  for done, key in state.files.all().under(id).limit(files_per_batch).keys() {
    invariant bytes >= 0 and state.file_bytes(id) == (old state).file_bytes(id) - bytes
    invariant only_loses_files(old state, state, id)
    invariant state.files.size() == (old state).files.size() - done

    prove key.0 == id
    stored = state.files.get(key) else panic("a walk gives each key once")
    bytes += stored.file.blob.size
    state.files.remove(key)
  }

  bytes
}

// This scan may have fewer files, and every other has the same.
spec fn only_loses_files(before: State, after: State, id: Str) -> Bool {
  after.files.count_in(:under(id)) <= before.files.count_in(:under(id))
    and (every other: Text {
      other == id or after.file_bytes(other) == before.file_bytes(other)
    })
    and (every other: Text {
      other == id or after.files.count_in(:under(other)) == before.files.count_in(:under(other))
    })
    and every other: Text, name: Text {
      identical(after.files.row((other, name)), before.files.row((other, name)))
        or (other == id and after.files.row((other, name)) is none)
    }
}

// Whether the job has a scan to release.
pub fn has_due(state: State, now: Moment) -> Bool {
  claim result == is_any_due(state, now)

  state.scans.all().any(row => row.value().is_due(now))
}

// This asks the job's own index, so it's cheap enough to repeat. But unlike `has_due`, a proof
// can't follow it.
pub fn count_due(state: State, now: Moment) -> Size {
  state.scans.all_by(it => it.removal.index).through(now).count()
}

pub spec fn is_any_due(state: State, now: Moment) -> Bool {
  any id: Text { state.scans.row(id) is some(scan) and scan.is_due(now) }
}

spec fn only_due_removed(before: State, after: State, now: Moment) -> Bool {
  after.capacity == before.capacity
    and every id: Text {
      after.scans.row(id) == before.scans.row(id)
        or (before.scans.row(id) is some(scan)
          and scan.is_due(now)
          and (after.scans.row(id) is none or after.scans.row(id)?.is_rest_of(scan) == true))
    }
    and every id: Text, name: Text {
      identical(after.files.row((id, name)), before.files.row((id, name)))
        or (after.files.row((id, name)) is none
          and before.scans.row(id) is some(scan)
          and scan.is_due(now)
          and scan.stage is :collected(_))
    }
}
