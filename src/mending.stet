// Replaces a lost or damaged copy of a file. The old copy stays until the new one has all arrived
// and is known to be right, so room for the new one is set aside meanwhile.
import error
import server/attachments { File }
import server/saved_state { Tx }
import ./access
import ./arrivals { Wait }
import ./queue
import ./queue_rules { keeps_queue_served, only_queue_takes_room, queue_stays_served }
import ./removal
import ./scan { Scan }
import ./state { FileKey, State, StoredFile, Upload, is_same_file, others_are_kept }
import ./units { Bytes }

// `bad` is the copy that couldn't be read. One that's lost has left its own room for the new one.
// If this fails, the change has to fail too, which undoes its edits.
pub fn begin(edit state: State, tx: Tx, key: FileKey, ticket: Str, bad: File, is_lost: Bool) {
  // It only sets bytes aside, and takes none that another scan has or was promised.
  claim if succeeds { state.never_overflows() }
  claim only_mending_changes(old state, state, key.0)
  claim if succeeds { keeps_queue_served(old state, state, tx.members, tx.now) }
  claim if succeeds and state.owes_queue { only_queue_takes_room(old state, state, tx.now) }

  spec before = state
  (id, _) = key
  var scan = access.own_scan(state, tx.user_id, id)
  if scan.is_due(tx.now) { fail error.not_found() }
  if state.mends.has(key) or state.files.get(key)?.file != bad { fail arrivals.name_in_use() }

  bytes: Bytes = if is_lost { 0 } else { bad.blob.size }
  if bytes > 0 { queue.check_served(state) }
  if scan.hold().taken + bytes > state.capacity { fail no_room() }
  scan.mending += bytes
  state.scans.put(id, scan)
  if not state.fits() {
    if removal.has_due(state, tx.now) { fail Wait.for_removals }
    fail no_room()
  }

  state.mends.insert(key, Upload { scan: id, ticket, bytes })
  proof queue_stays_served(before, state, tx.members, tx.now)
}

spec fn only_mending_changes(before: State, after: State, id: Str) -> Bool {
  others_are_kept(before, after, id)
    and identical(after.files, before.files)
    and after.scans.row(id).map(scan => Scan { ..scan, mending: 0 })
      == before.scans.row(id).map(scan => Scan { ..scan, mending: 0 })
}

pub fn no_room() -> error.Error {
  error.conflict("The stored copy is damaged, and there's no room for another.", code: "no_room")
}

pub fn name_taken() -> error.Error {
  error.conflict("A different file has this name.", code: "name_taken")
}

// Puts the new copy in place of the old. The room that was set aside stays so until `arrivals.end`.
pub fn complete(edit state: State, tx: Tx, key: FileKey, ticket: Str, file: File) {
  // Its owner's copy is taken exactly if it has the bytes of the receipt, and nothing else changes.
  claim succeeds
    == ((old state).scans.row(key.0)?.owner == tx.user_id
      and (old state).mends.row(key)?.ticket == ticket
      and (old state).files.row(key) is some(was)
      and was.file.sha256 == file.sha256
      and was.file.blob.size == file.blob.size)
  claim if succeeds {
    state.files.row(key) is some(stored) and identical(stored.file, file)
  }

  claim state.files.differs_only_at((old state).files, key)
  claim identical(state.scans, (old state).scans)

  (id, _) = key
  _ = access.own_scan(state, tx.user_id, id)
  if not arrivals.is_under_way(state, :mend, key, ticket) { fail no_room() }
  was = error.found(state.files.get(key))
  if not is_same_file(was.file, file) { fail name_taken() }
  state.files.put(key, StoredFile { scan: id, file })
}
