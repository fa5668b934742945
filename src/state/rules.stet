// The rules that every change has to follow.
part of state

pub State is saved_state.Stored {
  keeps_members = true
  keeps_files = true

  fn rules(before: State, after: State, edit tx: Tx) {
    State { capacity, retention, max_files, owes_queue, scans, uploads, files, mends, strangers } =
      after

    // The other rules take these as given, so a request could get round them by changing one.
    same_settings = capacity == before.capacity
      and retention == before.retention
      and max_files == before.max_files
    kept_settings =
      tx.keeps_rule("only the server changes settings", same_settings or is_server(tx))
    proved require kept_settings

    tx.guard_rule("no space is promised twice", after.fits())
    if not tx.skips_proof {
      proved require if before.never_overflows() { after.never_overflows() }
    }

    // A change that makes room has to go through room.stet.
    if not tx.skips_proof {
      proved require if before.never_overflows()
          and (before.owes_queue or is_queue_served(before, tx.members, tx.now)) {
        owes_queue or is_queue_served(after, tx.members, tx.now)
      }

      proved require if before.owes_queue and owes_queue {
        only_queue_takes_room(before, after, tx.now)
      }
    }

    only_own_scans = scans.all_changes(before.scans, (_, was, now) => may_change(tx, was, now))
    kept_only_own_scans = tx.keeps_rule("only its owner can change a scan", only_own_scans)
    proved require kept_only_own_scans

    in_order = scans.all_changes(before.scans, (_, was, now) => is_next_step(before, tx, was, now))
    kept_in_order =
      tx.keeps_rule("a promise lasts until its scan finishes, and an expiry never moves", in_order)
    proved require kept_in_order

    within_size = access.may_overrun(tx)
      or scans.all_changes(before.scans, (_, was, now) => not is_overrun(was, now))
    kept_within_size = tx.keeps_rule("a guest can't exceed a scan's declared size", within_size)
    proved require kept_within_size

    // Every other writer waits for a change, and it has to fit in the memory that's left.
    one_at_a_time = scans.size() >= before.scans.size() - 1
    kept_one_at_a_time = tx.keeps_rule("a change removes one scan at most", one_at_a_time)
    proved require kept_one_at_a_time

    in_batches = files.size() >= before.files.size() - files_per_batch
    kept_in_batches = tx.keeps_rule("a change removes one batch of files at most", in_batches)
    proved require kept_in_batches

    stored_adds_up = files.totals_match(
      before.files,
      key: row => row.scan,
      amount: row => row.file.blob.size,
      totals: scans,
      totals_before: before.scans,
      total: scan => scan.stored,
    )
    tx.guard_rule("a scan's stored bytes are the sum of its files", stored_adds_up)

    incoming_adds_up = uploads.totals_match(
      before.uploads,
      key: upload => upload.scan,
      amount: upload => upload.bytes,
      totals: scans,
      totals_before: before.scans,
      total: scan => scan.incoming,
    )
    tx.guard_rule("a scan's incoming bytes are the sum of its uploads", incoming_adds_up)

    mending_adds_up = mends.totals_match(
      before.mends,
      key: mend => mend.scan,
      amount: mend => mend.bytes,
      totals: scans,
      totals_before: before.scans,
      total: scan => scan.mending,
    )
    tx.guard_rule("a scan's mending bytes are the sum of its mends", mending_adds_up)
    if not tx.skips_proof {
      proved require if before.counts_its_files() { after.counts_its_files() }
      proved require if before.counts_its_uploads() { after.counts_its_uploads() }
    }

    // Even an empty file takes memory and disk, so a promise needs room for its files too.
    files_have_room = scans.all_changes(before.scans, (id, was, now) => match (was, now) {
      (none, some(_)) => after.count_files() <= max_files
      (some(earlier), some(later)) => after.counts_as(id, later) <= before.counts_as(id, earlier)
      (_, none) => true
    })

    tx.guard_rule(
      "only a new scan raises the files counted, and not above MAX_FILES",
      files_have_room,
    )
    if not tx.skips_proof {
      proved require if before.keeps_to_max_files() and before.counts_its_uploads() {
        after.keeps_to_max_files()
      }

      proved require if before.keeps_to_max_files() { is_count_allowed(before, after) }
    }

    only_while_admitted = files.all_changes(before.files, ((id, _), was, now) => {
      now is none
        or (now?.scan == id and (was is not none or before.scans.get(id)?.stage == :admitted))
    })

    kept_only_while_admitted =
      tx.keeps_rule("only an admitted scan gains files", only_while_admitted)
    proved require kept_only_while_admitted

    files_are_kept = files.all_changes(before.files, ((id, _), was, now) => {
      was is none
        or (before.scans.get(id)?.owner == tx.user_id and is_new_copy(was, now))
        or (before.scans.get(id)?.stage is some(:collected(expires))
          and Moment.from_seconds(expires) <= tx.now)
    })

    kept_files_are_kept =
      tx.keeps_rule("a file is kept until it has been collected and has expired", files_are_kept)
    proved require kept_files_are_kept

    few_strangers = strangers.size() <= max(max_strangers, before.strangers.size())
    kept_few_strangers = tx.keeps_rule("there are 1,000 strangers at most", few_strangers)
    proved require kept_few_strangers

    members_stay = tx.members.new_roles()
      .all(given => not (access.is_let_in(given.role) and strangers.has(given.id)))
    tx.guard_rule("nobody who is given a role stays a stranger", members_stay)
  }
}

fn is_new_copy(before: StoredFile?, after: StoredFile?) -> Bool {
  before is some(was) and after is some(now) and is_same_file(was.file, now.file)
}

fn is_server(tx: Tx) -> Bool { tx.user_id == "" }

// The server itself may give back the bytes that were set aside for an upload or a mend, and remove
// a scan that's due. Anyone's change may admit a queued scan.
fn may_change(tx: Tx, before: Scan?, after: Scan?) -> Bool {
  match (before, after) {
    (some(was), some(now)) => now.owner == was.owner
      and (was.owner == tx.user_id
        or is_from_queue(tx, was, now)
        or (is_server(tx) and was.is_due(tx.now) and now.is_rest_of(was))
        or (is_server(tx)
          and now.incoming <= was.incoming
          and now.mending <= was.mending
          and now == Scan { ..was, incoming: now.incoming, mending: now.mending }))
    (some(was), none) => was.owner == tx.user_id or (is_server(tx) and was.is_due(tx.now))
    (none, some(now)) => now.owner == tx.user_id
    (none, none) => true
  }
}

fn is_from_queue(tx: Tx, was: Scan, now: Scan) -> Bool {
  start = now.plan.start
  was.allows(start, tx.now)
    and access.may_be_admitted(tx.members, was.owner)
    and now == Scan { ..was, plan: Plan { ..was.plan, start }, stage: :admitted, entry: none }
}

// Whether the scan has gained bytes, and is now beyond its declared size.
fn is_overrun(before: Scan?, after: Scan?) -> Bool {
  now = after else return false
  had = before.map(was => was.stored + was.incoming) else 0
  now.stored + now.incoming > max(now.plan.bytes(), had)
}

// Whether a scan may be removed is up to the other rules.
fn is_next_step(state: State, tx: Tx, before: Scan?, after: Scan?) -> Bool {
  now = after else return true
  was = before else return now.stage is :waiting | :admitted
  if was.stage is not :waiting and now.plan != was.plan { return false }
  if now.max_files != was.max_files { return false }
  match (was.stage, now.stage) {
    (:waiting, :admitted) | (:admitted, :finished(_)) => true
    (:finished(_), :collected(expires)) => expires >= tx.now.seconds() + state.retention
    (:collected(expires), :finished(_)) => tx.now.seconds() < expires and was.batches_removed == 0
    (old_stage, new_stage) => old_stage == new_stage
  }
}
