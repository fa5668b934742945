// Random histories of the whole service, without HTTP. The job that removes expired data only runs
// when a step says so, which tries it at every degree of lateness.
import codec
import error
import server/attachments
import server/members
import server/saved_state { Tx }
import ./access
import ./admission
import ./arrivals { Wait }
import ./collection
import ./delays
import ./forecast { Plan }
import ./landing
import ./ledger
import ./mending
import ./queue
import ./removal
import ./state { FileKey, State, database }
import ./units

type Few = Int where 0 <= it <= 5

type Step =
  | declare(rate: Few, seconds: Few, delay: Few)
  | queue(rate: Few, seconds: Few, delay: Few, slack: Few)
  | take_offer(Few)
  | begin_promised(Few)
  | begin_extra(Few, bytes: Few)
  | complete(Few)
  | abandon(Few)
  | begin_mend(Few, is_lost: Bool)
  | complete_mend(Few)
  | end_mend(Few)
  | finish(Few)
  | confirm(Few)
  | unconfirm(Few)
  | cancel(Few)
  | wait(Few)
  | run_job

const capacity = 24

fn scientist_at(now: Int, user_id: Str = "ann") -> Tx {
  saved_state.fake_tx(user_id, Moment.from_seconds(now), access.scientist_rank)
}

// Takes one step, or fails if it's refused.
fn take_step(edit state: State, tx: Tx, step: Step) {
  now = tx.now.seconds()
  scan_ids = state.scans.all().keys().sorted_by(id => state.scans.get(id)?.plan.start else 0)
  upload_keys = state.uploads.all().keys()
  match step {
    :declare(rate, seconds, delay) => {
      plan = Plan { rate: rate + 1, duration: seconds + 1, start: now + delay }
      admission.declare(edit state, tx, new_name(), "sample", plan, max_files: 10_000)
    }
    :queue(rate, seconds, delay, slack) => {
      plan = Plan { rate: rate + 1, duration: seconds + 1, start: now + delay }
      latest = units.timestamp(plan.start + slack)
      admission.declare(edit state, tx, new_name(), "sample", plan, 10_000, latest)
    }
    :take_offer(n) => take_offer(edit state, tx, pick(scan_ids, n))
    :begin_promised(n) => begin_promised(edit state, tx, pick(scan_ids, n))
    :begin_extra(n, bytes) =>
      landing.begin(edit state, tx, (pick(scan_ids, n), new_name()), "", bytes)
    :complete(n) => land(edit state, tx, pick(upload_keys, n))
    :abandon(n) => arrivals.end(edit state, :upload, pick(upload_keys, n))
    :begin_mend(n, is_lost) => {
      (key, row) = pick(state.files.all().to_list(), n)
      mending.begin(edit state, tx, key, "", row.file, is_lost)
    }
    :complete_mend(n) => {
      key = pick(state.mends.all().keys(), n)
      mending.complete(edit state, tx, key, "", error.found(state.files.get(key)).file)
    }
    :end_mend(n) => arrivals.end(edit state, :mend, pick(state.mends.all().keys(), n))
    :finish(n) => collection.finish(edit state, tx, pick(scan_ids, n))
    :confirm(n) => confirm(edit state, tx, pick(scan_ids, n))
    :unconfirm(n) => unconfirm(edit state, tx, pick(scan_ids, n))
    :cancel(n) => admission.cancel(edit state, tx, pick(scan_ids, n))
    :wait(_) => {}
    :run_job => removal.take_step(edit state, tx.now, pick(due_ids(state, tx.now), 0))
  }
}

// The model goes through the queue after every step, and the routes only after some.
fn serve_and_check_queue(edit state: State, tx: Tx, step: Step) {
  expected = with_queue_served(copy state, tx.now.seconds())
  if step is :abandon(_) | :end_mend(_) | :finish(_) | :confirm(_) | :cancel(_) {
    queue.serve(edit state, tx)
  }

  expect state.scans.all().to_list() == expected.scans.all().to_list()
}

// Tries each queued scan in turn, at one second after another.
fn with_queue_served(take state: State, now: Int) -> State {
  for (id, scan) in state.scans.all().to_list().sorted_by(row => row.1.entry?.place else 0) {
    for start in max(scan.plan.start, now)..=(scan.entry?.latest_start else continue) {
      state.scans.put(id, scan.admitted_at(start))
      if state.fits() { break }
      state.scans.put(id, scan)
    }
  }

  state
}

fn pick<T: Copy + Owned>(items: [T], n: Few) -> T {
  if items.is_empty() { fail error.not_found() }
  items[n % items.size]
}

fn due_ids(state: State, now: Moment) -> List<Text> {
  state.scans.all().keys().filter(id => state.scans.get(id)?.is_due(now) == true)
}

fn new_name() -> Text { codec.hex(Random.bytes(16)) }

fn land(edit state: State, tx: Tx, key: FileKey) {
  bytes = error.found(state.uploads.get(key)).bytes
  landing.complete(edit state, tx, key, "", attachments.fake_file("x".repeat(bytes)))
}

// What an owner does when an operator chases them.
fn collect(edit state: State, tx: Tx, id: Str) {
  for key in state.uploads.keys_in(:under(id)) { land(edit state, tx, key) }
  collection.finish(edit state, tx, id)
  confirm(edit state, tx, id)
}

fn confirm(edit state: State, tx: Tx, id: Str) {
  files = state.files.all().under(id).to_list()
  collection.confirm(edit state, tx, id, Map.of(files, ((key, row)) => (key.1, row.file.sha256)))
}

fn unconfirm(edit state: State, tx: Tx, id: Str) {
  is_allowed = may_unconfirm(state, tx.now.seconds(), id)
  collection.unconfirm(edit state, tx, id) catch refusal {
    expect not is_allowed
    fail refusal
  }

  expect is_allowed
}

// It hasn't expired, and has room at each second from its expiry until every scan has ended.
fn may_unconfirm(state: State, now: Int, id: Str) -> Bool {
  (scan, scans) = (error.found(state.scans.get(id)), state.scans.all().values())
  :collected(expires) = scan.stage else return scan.stage is :finished(_)
  last_end = scans.map(other => other.plan.start + other.plan.duration).max() else 0
  for time in expires..=max(expires, last_end) {
    if scan.stored + scan.mending + scans.sum(other => other.hold().bytes_at(time)) > capacity {
      return false
    }
  }

  now < expires
}

// The start that a waiting scan is offered is admitted, and the second before it isn't.
fn take_offer(edit state: State, tx: Tx, id: Str) {
  plan = error.found(state.scans.get(id)).wanted_plan(tx.now.seconds())
  start = error.found(state.forecast().earliest_start(capacity, plan))
  if start > plan.start {
    admission.admit(edit state, tx, id, start - 1)
    expect state.scans.get(id)?.stage == :waiting
  }

  admission.admit(edit state, tx, id, start)
  expect state.scans.get(id)?.stage == :admitted
}

// An admitted scan can always upload all that it has produced so far, though it may have to wait.
fn begin_promised(edit state: State, tx: Tx, id: Str) {
  scan = error.found(state.scans.get(id))
  seconds_run = (tx.now.seconds() - scan.plan.start + 1).clamp(0, scan.plan.duration)
  owed = seconds_run * scan.plan.rate - scan.stored - scan.incoming
  if scan.stage is not :admitted or owed < 0 { return }
  landing.begin(edit state, tx, (id, new_name()), "", owed) catch error.Error(e) {
    panic("it was refused: {e}")
  }
}

fn check_ledger(state: State) {
  totals = ledger.of(state)
  on_disk = state.files.all().values().sum(row => row.file.blob.size)
  arriving = (state.uploads.all().values() + state.mends.all().values()).sum(it => it.bytes)
  expect totals.stored == on_disk and totals.reserved >= arriving and totals.free >= 0
  expect totals.stored + totals.reserved + totals.free == capacity
  expect totals.promised >= totals.reserved
}

// Collecting the datasets that are blamed gives each delayed scan the start that the report says.
fn check_delays(state: State, tx: Tx) {
  report = delays.report(state, tx.now)
  for delay in report.delays {
    blockers = delay.blockers(report.uncollected.size).map(rank => report.uncollected[rank].id)
    expect blockers.is_empty() == (delay.if_collected == delay.earliest)

    var hoped = copy state
    for id in blockers { collect(edit hoped, tx, id) }
    plan = delay.scan.wanted_plan(tx.now.seconds())
    expect hoped.forecast().earliest_start(capacity, plan) == delay.if_collected
  }
}

// Random steps seldom get a dataset as far as its expiry, so each history begins with one that has.
const opening: List<Step> = [
  :declare(5, 1, 0),
  :wait(1),
  :begin_promised(0),
  :complete(0),
  :finish(0),
  :confirm(0),
]

test "whatever happens, promises are kept and the ledger is true" (steps: List<Step>) {
  set_time_limit(120s)
  var state = State { capacity, retention: 6 }, now = 1_000, sign_up = scientist_at(0)
  ann = members.add_account(edit sign_up, "ann", members.no_password(), database).to_member().id
  members.set_role(edit sign_up, ann, access.scientist_rank, members.allowed_by_app(), database)
  for step in opening + steps {
    if step is :wait(seconds) { now += seconds }
    var after = copy state, tx = scientist_at(now, ann)
    tx.members = copy sign_up.members
    take_step(edit after, tx, step) catch e {
      match e {
        error.Error(refusal) => { expect 400 <= refusal.status < 500 }
        Wait(_) => {
          expect not due_ids(state, tx.now).is_empty() or state.mends.size() > 0
        }
      }

      continue
    }

    serve_and_check_queue(edit after, tx, step)
    saved_state.run_rules(state, after, edit tx)
    expect tx.broken_rule is none
    state = after
    expect removal.count_due(state, tx.now) == due_ids(state, tx.now).size
    check_ledger(state)
    check_delays(state, tx)
  }
}

// ## Chosen histories

fn run(edit state: State, now: Int, steps: [Step]) {
  tx = scientist_at(now)
  for step in steps { take_step(edit state, tx, step) }
}

test "a promise on expired space waits for the job to free it, and is then kept" {
  var state = State { capacity, retention: 6 }
  run(edit state, 1_000, [:declare(5, 3, 0)])
  run(edit state, 1_003, [:begin_promised(0), :complete(0), :finish(0), :confirm(0)])
  run(edit state, 1_004, [:declare(5, 3, 5)])

  var too_soon = copy state
  expect run(edit too_soon, 1_009, [:begin_promised(1)]) fails Wait.for_removals
  run(edit state, 1_009, [:run_job, :begin_promised(0)])
  expect state.files.size() == 0 and state.uploads.all().values().map(it => it.bytes) == [6]
}

test "a scan may have 10,000 files" {
  var state = State { capacity }
  run(edit state, 1_000, [:declare(0, 0, 0)])
  for _ in 0..10_000 { run(edit state, 1_000, [:begin_extra(0, 0), :complete(0)]) }
  expect run(edit state, 1_000, [:begin_extra(0, 0)]) fails error.Error(e)
    and "{e}".contains("10000 files")
}
