// Landing a file takes two changes. The first sets its bytes aside before any are read, so that
// uploads that are under way can't fill the disk together. The second saves the file.
import error
import server/attachments
import server/saved_state { Tx }
import ./access
import ./arrivals { Wait }
import ./forecast { held, produced }
import ./queue
import ./queue_rules { keeps_queue_served, only_queue_takes_room, queue_stays_served }
import ./removal
import ./state { FileKey, State, StoredFile, Upload, others_are_kept }
import ./units { Bytes }

pub fn begin(edit state: State, tx: Tx, key: FileKey, ticket: Str, bytes: Bytes) {
  // An upload of promised bytes is never turned away. At worst it has to wait.
  claim if (old state).never_overflows()
      and may_add_file(old state, tx.user_id, key)
      and is_promised(old state, tx.now, key.0, bytes) {
    succeeds or fails Wait(_)
  }

  claim if fails Wait(_) {
    removal.is_any_due(old state, tx.now) or is_mending(old state, key.0)
  }

  // One that's accepted is recorded, and `complete` would take it.
  claim if succeeds {
    may_add_file(old state, tx.user_id, key)
      and state.uploads.row(key) == Upload { scan: key.0, ticket, bytes }
      and is_own_upload(state, tx.user_id, key, ticket)
  }

  claim if succeeds and (old state).counts_its_uploads() { state.counts_its_uploads() }
  claim is_promise_kept(old state, state, key.0)
  claim if succeeds { keeps_queue_served(old state, state, tx.members, tx.now) }
  claim if succeeds and state.owes_queue { only_queue_takes_room(old state, state, tx.now) }

  spec before = state
  (id, _) = key
  scan = access.own_scan(state, tx.user_id, id)
  if scan.stage is not :admitted {
    fail error.conflict("This scan is waiting, or has finished.", code: "not_admitted")
  }

  if state.uploads.has(key) or state.files.has(key) { fail arrivals.name_in_use() }

  if state.files.count_under(id) + state.uploads.count_under(id) >= scan.max_files {
    fail error.conflict("This scan may have {scan.max_files} files.", code: "too_many_files")
  }

  if scan.stored + scan.incoming + bytes > scan.plan.bytes() and not access.may_overrun(tx) {
    fail error.new(403, "A guest may only upload the declared size.", code: "over_declared_size")
  }

  is_extra = scan.stored + scan.incoming + bytes > scan.plan.bytes_by(tx.now.seconds())
  if is_extra { queue.check_served(state) }

  // Together with a mend, even promised bytes could take room that's kept for the queue.
  if (state.owes_queue and scan.mending > 0) or not set_aside(edit state, tx.now, id, bytes) {
    mend_took_promise = not is_extra and scan.mending > 0
    if reason_to_wait(state, tx.now, id, mend_took_promise) is some(wait) { fail wait }
    fail error.conflict(
      "This is more than the scan was promised by now, and the rest of the space is taken.",
      code: "no_room",
    )
  }

  state.uploads.insert(key, Upload { scan: id, ticket, bytes })
  proof queue_stays_served(before, state, tx.members, tx.now)
}

// For an upload that has no room. Returns none if waiting wouldn't help.
fn reason_to_wait(state: State, now: Moment, id: Str, mend_took_promise: Bool) -> Wait? {
  if mend_took_promise { return :for_mends }

  // The space may be promised from this very second, and the job that frees it can be late.
  if not removal.has_due(state, now) { return none }

  // A mend gives way to any upload of its scan's that has to wait.
  if state.mends.count_under(id) > 0 { :for_mends } else { :for_removals }
}

// It's their own admitted scan, the name is new, and the scan has fewer files than it declared.
spec fn may_add_file(state: State, user_id: Str, key: FileKey) -> Bool {
  state.scans.row(key.0) is some(scan)
    and scan.owner == user_id
    and scan.stage is :admitted
    and state.files.row(key) is none
    and state.uploads.row(key) is none
    and state.files.count_in(:under(key.0)) + state.uploads.count_in(:under(key.0)) < scan.max_files
}

spec fn is_mending(state: State, id: Str) -> Bool {
  state.scans.row(id) is some(scan) and scan.mending > 0
}

// An upload doesn't end its scan's promise, or touch another scan.
spec fn is_promise_kept(before: State, after: State, id: Str) -> Bool {
  after.scans.row(id)?.stage == before.scans.row(id)?.stage and others_are_kept(before, after, id)
}

// If this returns false, the change has to fail, which undoes its edits.
fn set_aside(edit state: State, now: Moment, id: Str, bytes: Bytes) -> Bool {
  // Bytes that the scan was promised by now always fit, once all that has expired is gone.
  claim if (old state).never_overflows() and is_promised(old state, now, id, bytes) {
    result or removal.is_any_due(state, now) or is_mending(old state, id)
  }

  claim removal.is_any_due(state, now) == removal.is_any_due(old state, now)
  claim if result { state.never_overflows() }
  claim if (old state).counts_its_files() { state.counts_its_files() }

  spec before = state
  var scan = state.scans.get(id) else panic("`begin` has found it")
  prove if is_promised(before, now, id, bytes) and not is_mending(before, id) {
    scan.stored + scan.incoming + bytes <= before.used_at(now.seconds())
  }

  if scan.hold().taken + bytes > state.capacity { return false }
  scan.incoming += bytes
  state.scans.put(id, scan)
  prove every time: Int {
    if is_promised(before, now, id, bytes)
        and not is_mending(before, id)
        and time >= now.seconds() {
      state.used_at(time) <= before.used_at(time)
    }
  }

  prove every time: Int {
    if not removal.is_any_due(state, now) {
      state.used_at(time) <= state.used_at(max(time, now.seconds()))
    }
  } by {
    past_is_smaller(state, now, time)
  }

  state.fits()
}

spec fn is_promised(state: State, now: Moment, id: Str, bytes: Int) -> Bool {
  state.scans.row(id) is some(scan)
    and scan.stage is :admitted
    and scan.stored + scan.incoming + bytes
      <= produced(scan.plan.rate, scan.plan.duration, scan.plan.start, now.seconds())
}

// Once all that has expired is gone, use has only been rising until now.
proof fn past_is_smaller(state: State, now: Moment, time: Int) {
  claim if not removal.is_any_due(state, now) {
    state.used_at(time) <= state.used_at(max(time, now.seconds()))
  }
}

spec fn is_own_upload(state: State, user_id: Str, key: FileKey, ticket: Str) -> Bool {
  state.scans.row(key.0)?.owner == user_id and state.uploads.row(key)?.ticket == ticket
}

pub fn complete(edit state: State, tx: Tx, key: FileKey, ticket: Str, file: attachments.File) {
  // An upload that has begun isn't refused for room. Its file is saved, and no other one changes.
  claim succeeds == is_own_upload(old state, tx.user_id, key, ticket)
  claim if succeeds {
    state.files.row(key) is some(stored)
      and identical(stored.file, file)
      and state.files.differs_only_at((old state).files, key)
  }

  claim is_promise_kept(old state, state, key.0)
  claim if succeeds { keeps_queue_served(old state, state, tx.members, tx.now) }
  claim state.files_counted() == (old state).files_counted()
  claim if (old state).counts_its_files() { state.counts_its_files() }
  claim if (old state).counts_its_uploads() { state.counts_its_uploads() }

  spec at_first = state
  (id, _) = key
  var scan = access.own_scan(state, tx.user_id, id)
  if not arrivals.is_under_way(state, :upload, key, ticket) {
    fail error.conflict("This upload was cut off. Try again.", code: "upload_abandoned")
  }

  upload = state.uploads.get(key) else panic("it's under way")
  if scan.stage is not :admitted { panic("a scan can't finish during an upload") }
  if file.blob.size != upload.bytes { panic("a body is as long as its Content-Length") }
  scan.incoming -= upload.bytes
  scan.stored += upload.bytes
  state.scans.put(id, scan)
  state.uploads.remove(key)
  spec before = state
  state.files.insert(key, StoredFile { scan: id, file })
  prove every other: Text {
    other == id or state.files.count_in(:under(other)) == before.files.count_in(:under(other))
  }

  proof queue_stays_served(at_first, state, tx.members, tx.now)
}
