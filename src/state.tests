// These tests break each rule on purpose. The routes never do, so nothing else would notice if one
// were weakened.
import server/members
import ./forecast { Plan }
import ./scan { QueueEntry, Stage }

const plan = Plan { rate: 10, duration: 6, start: 0 }
const file_key: FileKey = ("scan", "a")

// Ann has one scan of 60 bytes at this stage, with one file of 2. Returns the rule that the edit
// breaks, if `user_id` makes it at second 1,000.
fn broken_rule(stage: Stage, user_id: Str, make_edit: fn(edit State)) -> Text {
  var before = State { capacity: 100, retention: 50 }
  before.scans.put("scan", Scan { owner: "ann", label: "bone", plan, stage, stored: 2 })
  before.files.put(file_key, StoredFile { scan: "scan", file: attachments.fake_file("xx") })
  var after = copy before, tx = saved_state.fake_tx(user_id, Moment.from_seconds(1_000))
  make_edit(edit after)
  saved_state.run_rules(before, after, edit tx)
  if tx.broken_rule is some(rule) { "{rule.text()}" } else { "" }
}

fn State.change(edit self, f: fn(edit Scan)) { expect @scans.update("scan", f) }

fn State.add_scan(edit self, bytes: Int) {
  other = Plan { rate: bytes, duration: 1, start: 9_999 }
  @scans.put("other", Scan { owner: "bob", label: "shell", plan: other, stage: :admitted })
}

fn State.remove_dataset(edit self) {
  @scans.remove("scan")
  @files.remove(file_key)
}

test "no space is promised twice" {
  expect broken_rule(:admitted, "bob", state => state.add_scan(40)) == ""
  expect broken_rule(:admitted, "bob", state => state.add_scan(41)).contains("twice")
  expect broken_rule(:finished(0), "bob", state => state.add_scan(99)).contains("twice")
  expect broken_rule(:collected(2_000), "bob", state => state.add_scan(100)) == ""
  expect broken_rule(:admitted, "", state => state.capacity = 59).contains("twice")
}

test "only its owner can change a scan" {
  user_id = each("bob", "")
  expect broken_rule(:admitted, user_id, state => state.change(scan => scan.stage = :finished(0)))
    .contains("owner")
  expect broken_rule(:admitted, user_id, state => state.remove_dataset()).contains("owner")
  expect broken_rule(:admitted, "ann", state => state.change(scan => scan.owner = user_id))
    .contains("owner")
  expect broken_rule(:admitted, "ann", state => state.add_scan(1)).contains("owner")
}

test "only the server changes settings" {
  expect broken_rule(:admitted, "", state => state.capacity = 101) == ""
  expect broken_rule(:admitted, "ann", state => state.capacity = 101).contains("settings")
  expect broken_rule(:admitted, "ann", state => state.retention = 1).contains("settings")
  expect broken_rule(:admitted, "ann", state => state.max_files = 1).contains("settings")
}

test "only the server tidies up after someone else" {
  var before = State { capacity: 100 }
  before.scans.put("scan", Scan {
    owner: "ann",
    label: "bone",
    plan,
    stage: :admitted,
    incoming: 2,
  })

  before.uploads.put(file_key, Upload { scan: "scan", ticket: "", bytes: 2 })
  user_id = each("", "bob")
  var after = copy before, tx = saved_state.fake_tx(user_id, Moment.from_seconds(1_000))
  after.change(scan => scan.incoming = 0)
  after.uploads.remove(file_key)
  saved_state.run_rules(before, after, edit tx)
  expect (tx.broken_rule is none) == (user_id == "")
  expect broken_rule(:collected(1_000), "bob", state => state.remove_dataset()).contains("owner")
}

// Whether someone else may make this edit to a waiting scan, at second 1,000.
fn may_edit(role: access.Role, first: Second, latest: Second?, make_edit: fn(edit Scan)) -> Bool {
  var before = State { capacity: 100 }
  var tx = saved_state.fake_tx(each("bob", ""), Moment.from_seconds(1_000))
  owner = members.add_account(edit tx, "ann", members.no_password(), database).to_member().id
  members.set_role(edit tx, owner, role.rank, members.allowed_by_app(), database)
  entry = latest.map(latest_start => QueueEntry { latest_start, place: 1 })
  before.scans.put("scan", Scan {
    owner,
    label: "bone",
    plan: Plan { ..plan, start: first },
    entry,
  })

  var after = copy before
  after.change(make_edit)
  saved_state.run_rules(before, after, edit tx)
  tx.broken_rule is none
}

test "anyone's change may admit a scientist's queued scan, at a start that they allowed" {
  (role, first, start) = (each(access.Role.all), each(0, 1_001), each(999..=1_003))
  expect may_edit(role, first, 1_002, scan => scan = scan.admitted_at(start))
    == (role is not :guest and max(first, 1_000) <= start <= 1_002)
}

test "nobody else may admit a scan that isn't queued, or change a queued one in any other way" {
  expect not match each(0..4) {
    0 => may_edit(:scientist, 1_000, none, scan => scan = scan.admitted_at(1_000))
    1 => may_edit(:scientist, 1_000, 1_000, scan => scan.entry = none)
    2 => may_edit(:scientist, 1_000, 1_000, scan => scan.entry = QueueEntry {
      latest_start: 1_000,
      place: 2,
    })
    else => may_edit(:scientist, 1_000, 1_000, scan => {
      scan = scan.admitted_at(1_000)
      scan.plan.rate = 9
    })
  }
}

test "a guest can't exceed a scan's declared size" {
  (role, bytes) = (each(access.Role.all), each(58, 59))
  scan = Scan { owner: "ann", label: "bone", plan, stage: :admitted, stored: 2 }
  var before = State { capacity: 100 }
  before.scans.put("scan", scan)
  var after = copy before, tx = saved_state.fake_tx("ann", Moment.from_seconds(1_000), role.rank)
  after.change(it => it.incoming = bytes)
  after.uploads.put(file_key, Upload { scan: "scan", ticket: "", bytes })
  saved_state.run_rules(before, after, edit tx)
  expect (tx.broken_rule is none) == (role is not :guest or bytes == 58)
}

fn may_move(from: Stage, to: Stage) -> Bool {
  broken_rule(from, "ann", state => state.change(scan => scan.stage = to)) == ""
}

test "a scan takes its steps in order" {
  expect may_move(:admitted, :finished(1_000)) and may_move(:finished(0), :collected(1_050))
  expect not may_move(:finished(0), :collected(1_049))
  expect not may_move(:admitted, :collected(1_050))
  expect not may_move(:finished(0), :admitted)
  expect not may_move(:collected(2_000), :collected(each(1_999, 2_001)))
}

test "a scan keeps its max_files, and its plan once it's admitted" {
  expect broken_rule(:admitted, "ann", state => state.change(scan => scan.plan.rate = 9))
    .contains("its plan")
  expect broken_rule(:admitted, "ann", state => state.change(scan => scan.max_files = 9_999))
    .contains("its max_files")
}

test "only its owner can take back a confirmation, and only before the expiry" {
  expect may_move(:collected(1_001), :finished(0)) and not may_move(:collected(1_000), :finished(0))
  expect not may_move(:collected(1_001), :admitted)
  user_id = each("bob", "")
  broken =
    broken_rule(:collected(1_001), user_id, state => state.change(it => it.stage = :finished(0)))
  expect broken.contains("owner")
}

test "a scan's totals follow its files and uploads" {
  expect broken_rule(:admitted, "ann", state => state.change(scan => scan.stored = 1))
    .contains("sum of its files")
  expect broken_rule(:admitted, "ann", state => state.change(scan => scan.incoming = 1))
    .contains("sum of its uploads")
  expect broken_rule(:admitted, "ann", state => state.change(scan => scan.mending = 1))
    .contains("sum of its mends")
}

test "only a new scan raises the files counted, and not above the limit" {
  var before = State { capacity: 100, max_files: each(10, 9, 3) }
  before.scans.put("scan", Scan { owner: "bob", label: "bone", plan, max_files: 4 })
  (id, max_files, fits) = each(("new", 6, before.max_files == 10), ("scan", 5, false))
  var after = copy before, tx = saved_state.fake_tx("bob", Moment.from_seconds(1_000))
  after.scans.put(id, Scan { owner: "bob", label: "bone", plan, max_files })
  saved_state.run_rules(before, after, edit tx)
  expect (tx.broken_rule is none) == fits
}

test "only an admitted scan gains files" {
  file = StoredFile { scan: "scan", file: attachments.fake_file() }
  expect broken_rule(:admitted, "ann", state => state.files.put(("scan", "b"), file)) == ""
  expect broken_rule(:finished(0), "ann", state => state.files.put(("scan", "b"), file))
    .contains("gains files")
}

test "a file is kept until it has been collected and has expired" {
  expect broken_rule(:collected(1_000), "", state => state.remove_dataset()) == ""
  stage = each(Stage.admitted, Stage.finished(0), Stage.collected(1_001))
  expect broken_rule(stage, "ann", state => state.remove_dataset()).contains("is kept")
}

test "not even its owner can replace a file with other bytes" {
  stage = each(Stage.admitted, Stage.finished(0), Stage.collected(1_001))
  file = StoredFile { scan: "scan", file: attachments.fake_file("yy") }
  expect broken_rule(stage, "ann", state => state.files.put(file_key, file)).contains("is kept")
}

test "a change removes one scan at most" {
  ids = List.filled_by(each(1, 2), n => "scan {n}")
  var before = State {}, tx = saved_state.fake_tx("", Moment.from_seconds(1_000))
  for id in ids {
    before.scans.put(id, Scan { owner: "ann", label: "bone", plan, stage: :collected(0) })
  }

  var after = copy before
  for id in ids { after.scans.remove(id) }
  saved_state.run_rules(before, after, edit tx)
  expect (tx.broken_rule is none) == (ids.size == 1)
}

test "a change removes one batch of files at most" {
  count = each(500, 501)
  var before = State {}, tx = saved_state.fake_tx("", Moment.from_seconds(1_000))
  before.scans.put("scan", Scan { owner: "ann", label: "bone", plan, stage: :collected(0) })
  for n in 0..count {
    before.files.put(("scan", "{n}"), StoredFile { scan: "scan", file: attachments.fake_file() })
  }

  saved_state.run_rules(before, State {}, edit tx)
  expect (tx.broken_rule is none) == (count == 500)
}

test "the server only removes part of a dataset that's due, which then can't be unconfirmed" {
  expires = each(1_000, 1_001)
  broken = broken_rule(:collected(expires), "", state => state.change(it => it.batches_removed = 1))
  expect broken.contains("owner") == (expires > 1_000)

  var before = State {}, tx = saved_state.fake_tx("ann", Moment.from_seconds(999))
  scan = Scan { owner: "ann", label: "bone", plan, stage: :collected(expires), batches_removed: 1 }
  before.scans.put("scan", scan)
  var after = copy before
  after.change(it => it.stage = :finished(0))
  saved_state.run_rules(before, after, edit tx)
  expect tx.broken_rule is not none
}

test "there are 1,000 strangers at most" {
  count = each(1_000, 1_001)
  broken = broken_rule(:admitted, "bob", state => {
    for n in 0..count {
      state.strangers.put("{n}", Stranger { joined_at: Moment.epoch() })
    }
  })

  expect broken.contains("1,000 strangers") == (count > 1_000)
}

test "nobody who is given a role stays a stranger" {
  role = each(access.Role.all)
  var state = State {}, tx = saved_state.fake_tx("", Moment.from_seconds(1_000))
  id = members.add_account(edit tx, "ann", members.no_password(), database).to_member().id
  state.strangers.put(id, Stranger { joined_at: tx.now })
  members.set_role(edit tx, id, role.rank, members.allowed_by_app(), database)
  saved_state.run_rules(state, state, edit tx)
  expect (tx.broken_rule is none) == (role is :guest)
}
