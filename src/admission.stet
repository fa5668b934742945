// Declaring scans, and promising them space.
import error
import server/saved_state { Tx }
import ./access
import ./forecast { Plan, held, produced }
import ./scan { FileLimit, Label, Scan, Stage }
import ./state { State, no_rows_no_bytes, others_are_kept }
import ./units

// A forecast reads every scan that hasn't been released, so these bound its cost.
pub const max_scans = 5_000
pub const max_scans_each = 1_000

// Saves a new scan, which is admitted if it fits and otherwise waits.
pub fn declare(edit state: State, tx: Tx, id: Str, label: Label, plan: Plan, max_files: FileLimit) {
  claim if (old state).never_overflows() { state.never_overflows() }

  claim succeeds == is_within_limits(old state, tx.user_id, plan.rate * plan.duration, max_files)

  // What's saved is the caller's scan as they planned it, and no other scan changes.
  claim if succeeds {
    saves_decision(old state, state, id, Scan { owner: tx.user_id, label, plan, max_files })
  }

  check_size(state, plan)
  if state.scans.count_by(it => it.owner, tx.user_id) >= max_scans_each {
    fail error.conflict("You may have {max_scans_each} scans at once.", code: "too_many_scans")
  }

  if state.scans.size() >= max_scans {
    fail error.conflict("The service holds {max_scans} scans at once.", code: "too_many_scans")
  }

  if state.count_files() + max_files > state.max_files {
    fail error.conflict("There's no room for {max_files} more files.", code: "no_room_for_files")
  }

  scan = decide(state, Scan { owner: tx.user_id, label, plan, max_files })
  spec before = state
  spec hold = scan.hold()
  spec is_admitted = scan.stage is :admitted
  state.scans.insert(id, scan)
  prove every time: Int {
    state.used_at(time) == before.used_at(time) + held(hold, time)
  }

  prove every time: Int {
    held(hold, time)
      == if is_admitted { produced(plan.rate, plan.duration, plan.start, time) } else { 0 }
  }
}

// These are the only reasons to refuse a declaration. The numbers are those in NOTES.md.
pub spec fn is_within_limits(state: State, user_id: Str, bytes: Int, files: Int) -> Bool {
  bytes <= state.capacity
    and state.scans.rows_with(it => it.owner, user_id).size() < 1_000
    and state.scans.size() < 5_000
    and state.files_counted() + files <= state.max_files
}

// This scan is saved under `id`, as admitted if there was room for it and as waiting if not.
spec fn saves_decision(before: State, after: State, id: Str, scan: Scan) -> Bool {
  stage = if before.has_room(scan.plan, scan.plan.start) { Stage.admitted } else { Stage.waiting }
  after.scans.row(id) == Scan { ..scan, stage } and after.scans.differs_only_at(before.scans, id)
}

// No amount of waiting would help a scan that's larger than the storage.
pub fn check_size(state: State, plan: Plan) {
  if plan.bytes() > state.capacity {
    fail error.new(422, "The whole storage is only {state.capacity} bytes.", code: "too_large")
  }
}

fn decide(state: State, take scan: Scan) -> Scan {
  claim result.plan == (old scan).plan
  claim (result.stage is :admitted) == state.has_room(result.plan, result.plan.start)

  fits = state.forecast().earliest_start(state.capacity, scan.plan) == scan.plan.start
  Scan { ..scan, stage: if fits { :admitted } else { :waiting } }
}

// Tries a waiting scan again, with a new start.
pub fn admit(edit state: State, tx: Tx, id: Str, start: units.Second) {
  // Its owner can always try, and only the start and the stage change.
  claim succeeds == is_own_waiting_scan(old state, tx.user_id, id)
  claim if succeeds and (old state).scans.row(id) is some(was) {
    saves_decision(old state, state, id, Scan { ..was, plan: Plan { ..was.plan, start } })
  }

  var scan = access.own_scan(state, tx.user_id, id)
  if scan.stage is not :waiting {
    fail error.conflict("This scan has been admitted already.", code: "not_waiting")
  }

  scan.plan.start = start
  state.scans.put(id, decide(state, scan))
}

pub spec fn is_own_waiting_scan(state: State, user_id: Str, id: Str) -> Bool {
  state.scans.row(id) is some(scan) and scan.owner == user_id and scan.stage is :waiting
}

pub fn cancel(edit state: State, tx: Tx, id: Str) {
  // Its owner can cancel a scan exactly while it has no files, saved or arriving.
  claim succeeds
    == ((old state).scans.row(id)?.owner == tx.user_id
      and (old state).files.count_in(:under(id)) + (old state).uploads.count_in(:under(id)) == 0)
  claim if succeeds { state.scans.row(id) is none }
  claim others_are_kept(old state, state, id)

  claim if (old state).counts_its_files() { state.counts_its_files() }
  claim if (old state).counts_its_uploads() { state.counts_its_uploads() }

  _ = access.own_scan(state, tx.user_id, id)
  if state.files.count_under(id) + state.uploads.count_under(id) > 0 {
    fail error.conflict("Its data has to be collected.", code: "has_files")
  }

  proof no_rows_no_bytes(state, id)
  prove state.file_bytes(id) == 0 and state.upload_bytes(id) == 0
  state.scans.remove(id)
}
