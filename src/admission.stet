// Declaring scans, and promising them space.
import error
import time { Timestamp }
import server/saved_state { Tx }
import ./access
import ./forecast { Plan, held, produced }
import ./queue
import ./queue_rules { keeps_queue_served, queue_stays_served }
import ./scan { FileLimit, Label, QueueEntry, Scan, Stage }
import ./state { State, no_rows_no_bytes, others_are_kept }
import ./units { Second }

// A forecast reads every scan that hasn't been removed, so these bound its cost.
pub const max_scans = 5_000
pub const max_scans_each = 1_000

// Saves a new scan, which is admitted if it fits and otherwise waits.
pub fn declare(
  edit state: State,
  tx: Tx,
  id: Str,
  label: Label,
  plan: Plan,
  max_files: FileLimit,
  latest: Timestamp? = none,
) {
  claim if (old state).never_overflows() { state.never_overflows() }
  claim if succeeds { keeps_queue_served(old state, state, tx.members, tx.now) }
  claim if succeeds { state.files_counted() <= state.max_files }

  claim succeeds
    == (is_in_order(plan.start, latest)
      and is_within_limits(old state, tx.user_id, plan.rate * plan.duration, max_files))

  // What's saved is the caller's scan as they planned it, and no other scan changes.
  claim if succeeds {
    saves_decision(
      old state,
      state,
      tx.now,
      id,
      Scan { owner: tx.user_id, label, plan, max_files },
      latest,
    )
  }

  latest_start = check_latest_start(plan.start, latest)
  check_size(state, plan)
  if state.scans.count_by(it => it.owner, tx.user_id) >= max_scans_each {
    fail error.conflict("You may have {max_scans_each} scans at once.", code: "too_many_scans")
  }

  if state.scans.size() >= max_scans {
    fail error.conflict("The service holds {max_scans} scans at once.", code: "too_many_scans")
  }

  if state.count_files() + max_files > state.max_files {
    fail error.conflict("There's no room for {max_files} more files.", code: "no_room_for_files")
  }

  scan = decide(state, tx.now, Scan { owner: tx.user_id, label, plan, max_files }, latest_start)
  spec before = state
  spec hold = scan.hold()
  spec is_admitted = scan.stage is :admitted
  spec start = scan.plan.start
  state.scans.insert(id, scan)
  prove every time: Int {
    state.used_at(time) == before.used_at(time) + held(hold, time)
  }

  prove every time: Int {
    held(hold, time)
      == if is_admitted { produced(plan.rate, plan.duration, start, time) } else { 0 }
  }

  // A new scan frees nothing, and is only queued if it doesn't fit.
  proof queue_stays_served(before, state, tx.members, tx.now)
}

// These are the only reasons to refuse a valid declaration. The numbers are those in NOTES.md.
pub spec fn is_within_limits(state: State, user_id: Str, bytes: Int, files: Int) -> Bool {
  bytes <= state.capacity
    and state.scans.rows_with(it => it.owner, user_id).size() < 1_000
    and state.scans.size() < 5_000
    and state.files_counted() + files <= state.max_files
}

// The scan is saved under `id`, and no other changes.
spec fn saves_decision(
  before: State,
  after: State,
  now: Moment,
  id: Str,
  asked: Scan,
  latest: Timestamp?,
) -> Bool {
  after.scans.row(id) is some(saved)
    and is_decision(before, now, asked, latest?.moment().seconds(), saved)
    and after.scans.differs_only_at(before.scans, id)
}

// The scan is admitted at the earliest start that has room, of those that were allowed. If none
// has, it waits, and is queued if it has a `latest` start.
pub spec fn is_decision(state: State, now: Moment, asked: Scan, latest: Int?, saved: Scan) -> Bool {
  (plan, last) = (asked.plan, latest else asked.plan.start)
  if saved.stage is :admitted {
    start = saved.plan.start
    return saved == Scan { ..asked, plan: Plan { ..plan, start }, stage: :admitted, entry: none }
      and start <= last
      and state.is_earliest(plan, plan.start, start)
  }

  Scan { ..saved, entry: none } == Scan { ..asked, entry: none }
    and (every start: Second {
      if plan.start <= start <= last { not state.has_room(plan, start) }
    })
    and saved.entry?.latest_start == latest
    and if saved.entry is some(entry) { queue.is_fair_place(state, now, asked, entry.place) }
}

pub spec fn is_in_order(start: Int, latest: Timestamp?) -> Bool {
  start <= (latest?.moment().seconds() else start)
}

// A `start` is never in the past, so this also refuses a `latest` that is.
fn check_latest_start(start: Second, latest: Timestamp?) -> Second? {
  claim succeeds == is_in_order(start, latest)
  claim if succeeds { result == latest?.moment().seconds() }

  moment = (try latest).moment()
  if moment.seconds() < start {
    fail error.with_field(error.bad_request("is before the start, or in the past"), "latest_start")
  }

  units.second_of(moment)
}

// No amount of waiting would help a scan that's larger than the storage.
pub fn check_size(state: State, plan: Plan) {
  if plan.bytes() > state.capacity {
    fail error.new(422, "The whole storage is only {state.capacity} bytes.", code: "too_large")
  }
}

fn decide(state: State, now: Moment, scan: Scan, latest: Second?) -> Scan {
  require scan.stage is :waiting
  claim is_decision(state, now, scan, latest, result)

  earliest = state.forecast().earliest_start(state.capacity, scan.plan)
  if earliest is some(start) and start <= (latest else scan.plan.start) {
    return scan.admitted_at(start)
  }

  latest_start = latest else return Scan { ..scan, entry: none }
  Scan { ..scan, entry: QueueEntry { latest_start, place: queue.place_for(state, now, scan) } }
}

// Tries a waiting scan again, with a new start and a new latest start, or none.
pub fn admit(edit state: State, tx: Tx, id: Str, start: Second, latest: Timestamp? = none) {
  // Its owner can always try, and only the times, the place and the stage change.
  claim succeeds == (is_own_waiting_scan(old state, tx.user_id, id) and is_in_order(start, latest))
  claim if succeeds and (old state).scans.row(id) is some(was) {
    saves_decision(
      old state,
      state,
      tx.now,
      id,
      Scan { ..was, plan: Plan { ..was.plan, start } },
      latest,
    )
  }

  claim if succeeds { keeps_queue_served(old state, state, tx.members, tx.now) }

  spec before = state
  var scan = access.own_scan(state, tx.user_id, id)
  latest_start = check_latest_start(start, latest)
  if scan.stage is not :waiting {
    fail error.conflict("This scan has been admitted already.", code: "not_waiting")
  }

  scan.plan.start = start
  state.scans.put(id, decide(state, tx.now, scan, latest_start))
  proof queue_stays_served(before, state, tx.members, tx.now)
}

pub spec fn is_own_waiting_scan(state: State, user_id: Str, id: Str) -> Bool {
  state.scans.row(id) is some(scan) and scan.owner == user_id and scan.stage is :waiting
}

pub fn cancel(edit state: State, tx: Tx, id: Str) {
  // Its owner can cancel a scan exactly while it has no files, saved or arriving.
  claim succeeds
    == ((old state).scans.row(id)?.owner == tx.user_id
      and (old state).files.count_in(:under(id)) + (old state).uploads.count_in(:under(id)) == 0)
  claim if succeeds { state.scans.row(id) is none }
  claim others_are_kept(old state, state, id)

  claim if (old state).counts_its_files() { state.counts_its_files() }
  claim if (old state).counts_its_uploads() { state.counts_its_uploads() }
  claim if (old state).never_overflows() { state.never_overflows() }

  _ = access.own_scan(state, tx.user_id, id)
  if state.files.count_under(id) + state.uploads.count_under(id) > 0 {
    fail error.conflict("Its data has to be collected.", code: "has_files")
  }

  proof no_rows_no_bytes(state, id)
  prove state.file_bytes(id) == 0 and state.upload_bytes(id) == 0
  state.scans.remove(id)
}
