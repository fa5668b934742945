// What happens to a dataset after its last upload.
import error
import server/saved_state { Tx }
import ./access
import ./state { State }
import ./units

// Ends the scan's uploads, and gives up the rest of its promise.
pub fn finish(edit state: State, tx: Tx, id: Str) {
  var scan = access.own_scan(state, tx.user_id, id)
  match scan.stage {
    :waiting => fail error.conflict("This scan hasn't been admitted.", code: "not_admitted")
    :admitted => {}
    :finished(_) | :collected(_) => return
  }

  if scan.incoming > 0 or state.uploads.count_under(id) > 0 {
    fail error.conflict("A file is still arriving.", code: "upload_in_progress")
  }

  scan.stage = :finished(units.second_of(tx.now))
  state.scans.put(id, scan)
}

// Schedules the dataset's expiry, if `checksums` has the SHA-256 of each of its files, by name.
pub fn confirm(edit state: State, tx: Tx, id: Str, checksums: Map<Text, Text>) {
  var scan = access.own_scan(state, tx.user_id, id)
  if scan.stage is :waiting | :admitted {
    fail error.conflict("Finish the scan first.", code: "not_finished")
  }

  check_complete(state, id, checksums)
  if scan.stage is :collected(_) { return }  // A repeat doesn't move the expiry.
  scan.stage = :collected(state.expiry_if_collected(tx.now))
  state.scans.put(id, scan)
}

fn check_complete(state: State, id: Str, checksums: Map<Text, Text>) {
  for row in state.files.all().under(id) {
    (_, name) = row.key()
    if checksums.get(name) != row.value().file.sha256 {
      mismatch = error.conflict("its checksum is missing or wrong", code: "incomplete_download")
      fail error.with_field(mismatch, name)
    }
  }
}

// Removes a scan that's due, along with its files.
pub fn release(edit state: State, now: Moment, id: Str) {
  scan = state.scans.get(id) else panic("a scan that's due is there")
  if not scan.is_due(now) { panic("only a scan that's due is released") }
  for key in state.files.keys_in(:under(id)) { state.files.remove(key) }
  state.scans.remove(id)
}

pub fn release_all_due(edit state: State, now: Moment) {
  for id in state.scans.all_by(it => it.removal.index).through(now).keys() {
    release(edit state, now, id)
  }
}
