// The steps by which an owner collects a dataset: finishing, confirming, and taking that back.
import error
import server/saved_state { Tx }
import ./access
import ./queue
import ./queue_rules { keeps_queue_served, only_queue_takes_room, queue_stays_served }
import ./scan { Scan }
import ./state { State, others_are_kept }
import ./units

// Ends the scan's uploads, and gives up the rest of its promise.
pub fn finish(edit state: State, tx: Tx, id: Str) {
  // Its owner can always finish an admitted scan that has no upload under way.
  claim if (old state).scans.row(id) is some(was)
      and was.owner == tx.user_id
      and was.stage is :admitted
      and was.incoming == 0
      and (old state).uploads.count_in(:under(id)) == 0 {
    succeeds and state.scans.row(id) == Scan { ..was, stage: :finished(units.second_of(tx.now)) }
  }

  claim others_are_kept(old state, state, id)
  claim if (old state).never_overflows() { state.never_overflows() }
  claim if (old state).counts_its_uploads() { state.counts_its_uploads() }
  claim if (old state).keeps_to_max_files() { state.files_counted() <= (old state).files_counted() }

  var scan = access.own_scan(state, tx.user_id, id)
  match scan.stage {
    :waiting => fail error.conflict("This scan hasn't been admitted.", code: "not_admitted")
    :admitted => {}
    :finished(_) | :collected(_) => return
  }

  if scan.incoming > 0 or state.uploads.count_under(id) > 0 {
    fail error.conflict("A file is still arriving.", code: "upload_in_progress")
  }

  scan.stage = :finished(units.second_of(tx.now))
  state.scans.put(id, scan)
}

// Schedules the dataset's expiry, if `checksums` has the SHA-256 of each of its files, by name.
pub fn confirm(edit state: State, tx: Tx, id: Str, checksums: Map<Text, Text>) {
  claim succeeds
    == ((old state).scans.row(id) is some(was)
      and was.owner == tx.user_id
      and was.stage is :finished(_) | :collected(_)
      and has_every_checksum(old state, id, checksums))
  claim if succeeds { has_every_checksum(state, id, checksums) }

  // The dataset expires after exactly the retention time, which the delay report counts on.
  claim if succeeds and (old state).scans.row(id) is some(was) and was.stage is :finished(at) {
    state.scans.row(id) == Scan {
      ..was,
      stage: :collected((old state).expiry_if_collected(tx.now)),
      was_finished_at: at,
    }
  }

  claim others_are_kept(old state, state, id)
  claim if (old state).never_overflows() { state.never_overflows() }
  claim state.files_counted() == (old state).files_counted()

  var scan = access.own_scan(state, tx.user_id, id)
  if scan.stage is :waiting | :admitted {
    fail error.conflict("Finish the scan first.", code: "not_finished")
  }

  check_complete(state, id, checksums)
  :finished(at) = scan.stage else return  // A repeat doesn't move the expiry.
  scan.was_finished_at = at
  scan.stage = :collected(state.expiry_if_collected(tx.now))
  state.scans.put(id, scan)
}

spec fn has_every_checksum(state: State, id: Str, checksums: Map<Text, Text>) -> Bool {
  every name: Text {
    if state.files.row((id, name)) is some(stored) { checksums.get(name) == stored.file.sha256 }
  }
}

fn check_complete(state: State, id: Str, checksums: Map<Text, Text>) {
  claim succeeds == has_every_checksum(state, id, checksums)

  for row in state.files.all().under(id) {
    (_, name) = row.key()
    if checksums.get(name) != row.value().file.sha256 {
      mismatch = error.conflict("its checksum is missing or wrong", code: "incomplete_download")
      fail error.with_field(mismatch, name)
    }
  }
}

// Takes back a confirmation, so that the dataset has no expiry. If this fails, the change has to
// fail too, which undoes its edit.
pub fn unconfirm(edit state: State, tx: Tx, id: Str) {
  claim if (old state).never_overflows() {
    succeeds
      == ((old state).scans.row(id) is some(was)
        and was.owner == tx.user_id
        and (was.stage is :finished(_) or may_be_kept(old state, tx.now, was)))
  }

  claim if succeeds and (old state).scans.row(id) is some(was) {
    state.scans.row(id)
      == if was.stage is :finished(_) {
        was
      } else {
        Scan {
          ..was,
          stage: :finished(was.was_finished_at else units.second_of(tx.now)),
          was_finished_at: none,
        }
      }
  }

  // Once the owner is told, their files are all there and never fall due, and no promise is broken.
  claim identical(state.files, (old state).files) and others_are_kept(old state, state, id)
  claim if succeeds {
    every later: Moment { state.scans.row(id)?.is_due(later) == false }
  }

  claim if succeeds and (old state).never_overflows() { state.never_overflows() }
  claim if succeeds { keeps_queue_served(old state, state, tx.members, tx.now) }
  claim if succeeds and state.owes_queue { only_queue_takes_room(old state, state, tx.now) }

  spec before = state
  var scan = access.own_scan(state, tx.user_id, id)
  match scan.stage {
    :waiting | :admitted => fail error.conflict("This scan hasn't finished.", code: "not_finished")
    :finished(_) => return
    :collected(_) => {}
  }

  if scan.is_due(tx.now) or scan.is_partly_removed() {
    fail error.conflict("This dataset has expired.", code: "expired")
  }

  if scan.hold().taken > 0 { queue.check_served(state) }
  scan.stage = :finished(scan.was_finished_at else units.second_of(tx.now))
  scan.was_finished_at = none
  state.scans.put(id, scan)
  prove every time: Int {
    if before.scans.row(id) is some(was) and was.stage is :collected(expires) {
      state.used_at(time)
        == before.used_at(time) + if time >= expires { was.hold().taken } else { 0 }
    }
  }

  // A scan may have been admitted on the strength of the expiry.
  if not state.fits() {
    fail error.conflict("Its space has been promised to another scan.", code: "space_promised")
  }

  proof queue_stays_served(before, state, tx.members, tx.now)
}

// The dataset hasn't expired, and its space is neither promised nor kept for the queue.
spec fn may_be_kept(state: State, now: Moment, scan: Scan) -> Bool {
  bytes = scan.stored + scan.incoming + scan.mending
  scan.stage is :collected(expires)
    and now.seconds() < expires
    and scan.batches_removed == 0
    and (bytes == 0 or not state.owes_queue)
    and every time: Int {
      if time >= expires { state.used_at(time) + bytes <= state.capacity }
    }
}
