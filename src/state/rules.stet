// The rules that every change has to follow. A `guard_rule` is checked as each change is saved. A
// `proved require` never runs, and is proved of every route and job.
part of state

pub State is saved_state.Stored {
  keeps_members = true
  keeps_files = true

  fn rules(before: State, after: State, edit tx: Tx) {
    // The other rules take the settings as given, so a request could get round them by changing
    // one. This rule has to stay here: without a `proved require` of its own, `rules` would be
    // asked to prove those of the functions below, and wouldn't pass them on to each route and job.
    holds = has_same_settings(before, after) or is_server(tx)
    kept = tx.keeps_rule("only the server changes settings", holds)
    proved require kept

    // Space
    no_space_is_promised_twice(before, after, edit tx)
    queue_is_served_or_owed(before, after, tx)
    kept_room_only_goes_to_queue(before, after, tx)

    // Scans
    only_owner_changes_scan(before, after, edit tx)
    scan_keeps_its_terms(before, after, edit tx)
    stages_come_in_order(before, after, edit tx)
    guest_keeps_to_declared_size(before, after, edit tx)

    // Files
    only_admitted_scan_gains_files(before, after, edit tx)
    file_is_kept_until_expiry(before, after, edit tx)
    only_new_scan_raises_files_counted(before, after, edit tx)
    no_scan_passes_its_max_files(before, after, tx)

    // Totals
    stored_bytes_add_up(before, after, edit tx)
    incoming_bytes_add_up(before, after, edit tx)
    mending_bytes_add_up(before, after, edit tx)

    // The size of a change
    removes_one_scan_at_most(before, after, edit tx)
    removes_one_batch_at_most(before, after, edit tx)

    // Accounts
    strangers_are_few(before, after, edit tx)
    member_is_no_stranger(after, edit tx)
  }
}

fn is_server(tx: Tx) -> Bool { tx.user_id == "" }

fn has_same_settings(before: State, after: State) -> Bool {
  after.capacity == before.capacity
    and after.retention == before.retention
    and after.max_files == before.max_files
}

// ## Space

fn no_space_is_promised_twice(before: State, after: State, edit tx: Tx) {
  tx.guard_rule("no space is promised twice", after.fits())
  if not tx.skips_proof {
    proved require if before.never_overflows() { after.never_overflows() }
  }
}

// A change that makes room has to go through room.stet.
fn queue_is_served_or_owed(before: State, after: State, tx: Tx) {
  if not tx.skips_proof {
    proved require if before.never_overflows()
        and (before.owes_queue or is_queue_served(before, tx.members, tx.now)) {
      after.owes_queue or is_queue_served(after, tx.members, tx.now)
    }
  }
}

fn kept_room_only_goes_to_queue(before: State, after: State, tx: Tx) {
  if not tx.skips_proof {
    proved require if before.owes_queue and after.owes_queue {
      only_queue_takes_room(before, after, tx.now)
    }
  }
}

// ## Scans

fn only_owner_changes_scan(before: State, after: State, edit tx: Tx) {
  holds = after.scans.all_changes(before.scans, (_, was, now) => may_change(tx, was, now))
  kept = tx.keeps_rule("only its owner can change a scan", holds)
  proved require kept
}

// The server itself may give back the bytes that were set aside for an upload or a mend, and remove
// a scan that's due. Anyone's change may admit a queued scan.
fn may_change(tx: Tx, before: Scan?, after: Scan?) -> Bool {
  match (before, after) {
    (some(was), some(now)) => now.owner == was.owner
      and (was.owner == tx.user_id
        or is_from_queue(tx, was, now)
        or (is_server(tx) and was.is_due(tx.now) and now.is_rest_of(was))
        or (is_server(tx)
          and now.incoming <= was.incoming
          and now.mending <= was.mending
          and now == Scan { ..was, incoming: now.incoming, mending: now.mending }))
    (some(was), none) => was.owner == tx.user_id or (is_server(tx) and was.is_due(tx.now))
    (none, some(now)) => now.owner == tx.user_id
    (none, none) => true
  }
}

fn is_from_queue(tx: Tx, was: Scan, now: Scan) -> Bool {
  start = now.plan.start
  was.allows(start, tx.now)
    and access.may_be_admitted(tx.members, was.owner)
    and now == Scan { ..was, plan: Plan { ..was.plan, start }, stage: :admitted, entry: none }
}

fn scan_keeps_its_terms(before: State, after: State, edit tx: Tx) {
  holds = after.scans.all_changes(before.scans, (_, was, now) => has_same_terms(was, now))
  kept = tx.keeps_rule("a scan keeps its max_files, and its plan once it's admitted", holds)
  proved require kept
}

fn has_same_terms(before: Scan?, after: Scan?) -> Bool {
  was = before else return true
  now = after else return true
  now.max_files == was.max_files and (was.stage is :waiting or now.plan == was.plan)
}

fn stages_come_in_order(before: State, after: State, edit tx: Tx) {
  holds =
    after.scans.all_changes(before.scans, (_, was, now) => is_next_stage(before, tx, was, now))
  kept = tx.keeps_rule("a promise lasts until its scan finishes, and an expiry never moves", holds)
  proved require kept
}

// Whether a scan may be removed is up to the other rules.
fn is_next_stage(state: State, tx: Tx, before: Scan?, after: Scan?) -> Bool {
  now = after else return true
  was = before else return now.stage is :waiting | :admitted
  match (was.stage, now.stage) {
    (:waiting, :admitted) | (:admitted, :finished(_)) => true
    (:finished(_), :collected(expires)) => expires >= tx.now.seconds() + state.retention
    (:collected(expires), :finished(_)) => tx.now.seconds() < expires and was.batches_removed == 0
    (old_stage, new_stage) => old_stage == new_stage
  }
}

fn guest_keeps_to_declared_size(before: State, after: State, edit tx: Tx) {
  holds = access.may_overrun(tx)
    or after.scans.all_changes(before.scans, (_, was, now) => not is_overrun(was, now))
  kept = tx.keeps_rule("a guest can't exceed a scan's declared size", holds)
  proved require kept
}

// Whether the scan has gained bytes, and is now beyond its declared size.
fn is_overrun(before: Scan?, after: Scan?) -> Bool {
  now = after else return false
  had = before.map(was => was.stored + was.incoming) else 0
  now.stored + now.incoming > max(now.plan.bytes(), had)
}

// ## Files

fn only_admitted_scan_gains_files(before: State, after: State, edit tx: Tx) {
  holds = after.files.all_changes(before.files, ((id, _), was, now) => {
    now is none
      or (now?.scan == id and (was is not none or before.scans.get(id)?.stage == :admitted))
  })

  kept = tx.keeps_rule("only an admitted scan gains files", holds)
  proved require kept
}

fn file_is_kept_until_expiry(before: State, after: State, edit tx: Tx) {
  holds = after.files.all_changes(before.files, ((id, _), was, now) => {
    was is none
      or (before.scans.get(id)?.owner == tx.user_id and is_new_copy(was, now))
      or (before.scans.get(id)?.stage is some(:collected(expires))
        and Moment.from_seconds(expires) <= tx.now)
  })

  kept = tx.keeps_rule("a file is kept until it has been collected and has expired", holds)
  proved require kept
}

fn is_new_copy(before: StoredFile?, after: StoredFile?) -> Bool {
  before is some(was) and after is some(now) and is_same_file(was.file, now.file)
}

// Even an empty file takes memory and disk, so a promise needs room for its files too.
fn only_new_scan_raises_files_counted(before: State, after: State, edit tx: Tx) {
  holds = after.scans.all_changes(before.scans, (id, was, now) => match (was, now) {
    (none, some(_)) => after.count_files() <= after.max_files
    (some(earlier), some(later)) =>
      after.counts_as(id, files_promised(later)) <= before.counts_as(id, files_promised(earlier))
    (_, none) => true
  })

  tx.guard_rule("only a new scan raises the files counted, and not above MAX_FILES", holds)
  if not tx.skips_proof {
    proved require if before.keeps_to_max_files() { is_count_allowed(before, after) }
  }
}

fn no_scan_passes_its_max_files(before: State, after: State, tx: Tx) {
  if not tx.skips_proof {
    proved require if before.keeps_to_max_files() and before.counts_its_uploads() {
      after.keeps_to_max_files()
    }
  }
}

// ## Totals

fn stored_bytes_add_up(before: State, after: State, edit tx: Tx) {
  holds = after.files.totals_match(
    before.files,
    key: row => row.scan,
    amount: row => row.file.blob.size,
    totals: after.scans,
    totals_before: before.scans,
    total: scan => scan.stored,
  )
  tx.guard_rule("a scan's stored bytes are the sum of its files", holds)
  if not tx.skips_proof {
    proved require if before.counts_its_files() { after.counts_its_files() }
  }
}

fn incoming_bytes_add_up(before: State, after: State, edit tx: Tx) {
  holds = after.uploads.totals_match(
    before.uploads,
    key: upload => upload.scan,
    amount: upload => upload.bytes,
    totals: after.scans,
    totals_before: before.scans,
    total: scan => scan.incoming,
  )
  tx.guard_rule("a scan's incoming bytes are the sum of its uploads", holds)
  if not tx.skips_proof {
    proved require if before.counts_its_uploads() { after.counts_its_uploads() }
  }
}

fn mending_bytes_add_up(before: State, after: State, edit tx: Tx) {
  holds = after.mends.totals_match(
    before.mends,
    key: mend => mend.scan,
    amount: mend => mend.bytes,
    totals: after.scans,
    totals_before: before.scans,
    total: scan => scan.mending,
  )
  tx.guard_rule("a scan's mending bytes are the sum of its mends", holds)
}

// ## The size of a change
// Every other writer waits for a change, and it has to fit in the memory that's left.

fn removes_one_scan_at_most(before: State, after: State, edit tx: Tx) {
  holds = after.scans.size() >= before.scans.size() - 1
  kept = tx.keeps_rule("a change removes one scan at most", holds)
  proved require kept
}

fn removes_one_batch_at_most(before: State, after: State, edit tx: Tx) {
  holds = after.files.size() >= before.files.size() - files_per_batch
  kept = tx.keeps_rule("a change removes one batch of files at most", holds)
  proved require kept
}

// ## Accounts

fn strangers_are_few(before: State, after: State, edit tx: Tx) {
  holds = after.strangers.size() <= max(max_strangers, before.strangers.size())
  kept = tx.keeps_rule("there are 1,000 strangers at most", holds)
  proved require kept
}

fn member_is_no_stranger(after: State, edit tx: Tx) {
  holds = tx.members.new_roles()
    .all(given => not (access.is_let_in(given.role) and after.strangers.has(given.id)))
  tx.guard_rule("nobody who is given a role stays a stranger", holds)
}
