// The stored data, and the rules that every change to it has to follow.
import server/attachments
import server/members
import server/saved_state { Tx }
import server/store
import ./access
import ./forecast { Forecast, Plan, held, produced, used }
import ./scan { Scan }
import ./units { Bytes, Retention, Second }

pub data ScanIndexes { owner: store.Index<Text>, removal: store.Due }

pub ScanIndexes is store.Indexes<Text, Scan> {
  fn add_keys(edit self, _id: Text, scan: Scan) {
    @owner.add(scan.owner)

    // The job takes another step only if the last one gave the row a new time.
    @removal.add(scan.removal_time().map(time => time + 1ms * scan.batches_removed))
  }
}

// The store needs about 2 KB of memory for each file that a change removes.
pub const files_per_batch = 500

pub type FileKey = (Text, Text)  // a scan's id and a file's name

// These rows repeat their scan's id, since the rules add them up by it.
pub data StoredFile { scan: Text, file: attachments.File }

// The ticket tells one attempt at a file from the next.
pub data Upload { scan: Text, ticket: Text, bytes: Bytes }

// Whether two stored copies give the same receipt.
pub fn is_same_file(one: attachments.File, other: attachments.File) -> Bool {
  one.sha256 == other.sha256 and one.blob.size == other.blob.size
}

// An account that has never been a scientist or an operator. Older versions saved none of these, so
// their accounts all stay.
pub data Stranger { joined_at: Moment }

pub const max_strangers = 1_000
const stranger_lifetime = 7 * 24h

pub data StrangerIndexes { removal: store.Due }

pub StrangerIndexes is store.Indexes<Text, Stranger> {
  fn add_keys(edit self, _id: Text, stranger: Stranger) {
    @removal.add(stranger.joined_at + stranger_lifetime)
  }
}

// The first three fields are settings. They're saved so that the rules can see them.
pub type State {
  pub capacity: Bytes = 0,
  pub retention: Retention = 86_400,
  pub max_files: Size = 5_000_000,
  pub owes_queue: Bool = false,  // Room was made, and the queue hasn't been served since.
  pub scans: store.Table<Text, Scan, store.InMemory, ScanIndexes> = store.Table(),
  pub uploads: store.Table<FileKey, Upload> = store.Table(),
  pub files: store.Table<FileKey, StoredFile> = store.Table(),
  pub mends: store.Table<FileKey, Upload> = store.Table(),
  pub strangers: store.Table<Text, Stranger, store.InMemory, StrangerIndexes> = store.Table(),
}

pub State is store.Tables

pub const database = saved_state.Database<State>.new()

// The bytes that all scans have or were promised at this time.
pub spec fn State.used_at(self, time: Int) -> Int {
  @scans.entries().sum(entry => held(entry.1.hold(), time))
}

pub spec fn State.never_overflows(self) -> Bool {
  every time: Int { @used_at(time) <= @capacity }
}

// Whether a scan with this plan's rate and duration would fit at every time, if it began at
// `start`.
pub spec fn State.has_room(self, plan: Plan, start: Int) -> Bool {
  every time: Int {
    @used_at(time) + produced(plan.rate, plan.duration, start, time) <= @capacity
  }
}

// Whether `offer` is the first start with room, of those from `first` on, or none if none has room.
pub spec fn State.is_earliest(self, plan: Plan, first: Int, offer: Int?) -> Bool {
  (offer is none or (offer is some(start) and start >= first and @has_room(plan, start)))
    and every other: Second {
      if other >= first and is_sooner(other, offer) { not @has_room(plan, other) }
    }
}

// Any start is sooner than none at all.
pub spec fn is_sooner(start: Int, than: Int?) -> Bool {
  other = than else return true
  start < other
}

// No queued scan has room at a start that it allows, unless it's a guest's.
pub spec fn State.is_queue_served(self, everyone: members.Members, now: Moment) -> Bool {
  every id: Text, start: Second {
    if @scans.row(id) is some(scan) and may_start_at(scan, everyone, now, start) {
      not @has_room(scan.plan, start)
    }
  }
}

// Its owner asked for this start, among others, and isn't a guest.
pub spec fn may_start_at(scan: Scan, everyone: members.Members, now: Moment, start: Int) -> Bool {
  scan.entry is some(entry)
    and scan.plan.start <= start
    and now.seconds() <= start
    and start <= entry.latest_start
    and access.may_be_admitted(everyone, scan.owner)
}

pub spec fn keeps_queue_served(
  before: State,
  after: State,
  everyone: members.Members,
  now: Moment,
) -> Bool {
  if before.never_overflows() and before.is_queue_served(everyone, now) {
    after.is_queue_served(everyone, now)
  }
}

// Taking room never makes a queued scan fit.
pub proof fn queue_stays_served(
  before: State,
  after: State,
  everyone: members.Members,
  now: Moment,
) {
  require after.capacity == before.capacity
  require every time: Int {
    if time >= now.seconds() { after.used_at(time) >= before.used_at(time) }
  }

  require every id: Text, start: Second {
    if after.scans.row(id) is some(scan) and may_start_at(scan, everyone, now, start) {
      before.scans.row(id) == scan or not before.has_room(scan.plan, start)
    }
  }

  claim keeps_queue_served(before, after, everyone, now)
}

// From now on, no scan holds more than it did, unless it was queued.
pub spec fn only_queue_takes_room(before: State, after: State, now: Moment) -> Bool {
  every id: Text, time: Int {
    if time >= now.seconds() and before.scans.row(id)?.is_queued(now) != true {
      held_by(after.scans.row(id), time) <= held_by(before.scans.row(id), time)
    }
  }
}

pub spec fn held_by(row: Scan?, time: Int) -> Int {
  scan = row else return 0
  held(scan.hold(), time)
}

// The rules let an owner change any of their scans, so each request has to claim this.
pub spec fn others_are_kept(before: State, after: State, id: Str) -> Bool {
  every other: Text {
    other == id or after.scans.row(other) == before.scans.row(other)
  }
}

// A list of all the rows would take megabytes, so this holds one at a time.
pub fn State.map_scans<T: Owned>(self, f: pure fn(Text, Scan) -> T) -> List<T> {
  claim identical(result, @scans.entries().map(entry => f(entry.0, entry.1)))

  spec rows = @scans.entries()
  var mapped = List<T>()
  for row in @scans.all() {
    invariant mapped.size + _rest.rows_left().size() == rows.size
    invariant every i in 0..rows.size {
      (_rest.rows_left().get(rows[i].0) is none) == (i < mapped.size)
    }

    invariant every i in 0..mapped.size { identical(mapped[i], f(rows[i].0, rows[i].1)) }

    // The walk's next row is the first of those that are left.
    prove any i in mapped.size..rows.size { rows[i].0 == row.key() }
    prove row.key() <= rows[mapped.size].0
    prove row.key() == rows[mapped.size].0
    mapped.push(f(row.key(), row.value()))
  }

  mapped
}

pub fn State.forecast(self) -> Forecast {
  claim every time: Int { used(result.holds, time) == @used_at(time) }

  Forecast(@map_scans((_, scan) => scan.hold()))
}

pub fn State.expiry_if_collected(self, now: Moment) -> Second {
  claim result == now.seconds() + @retention

  units.second_of(now + Duration.from_seconds(@retention))
}

// Whether every stored and promised byte has room, at every time.
pub fn State.fits(self) -> Bool {
  claim result == @never_overflows()

  @forecast().peak() <= @capacity
}

// A scan counts as its `max_files` until it finishes, and then as the files that it has.
pub spec fn State.files_counted(self) -> Int {
  @scans.entries().sum(entry => match entry.1.stage {
    :waiting | :admitted => entry.1.max_files
    :finished(_) | :collected(_) => @files.count_in(:under(entry.0))
  })
}

pub fn State.count_files(self) -> Int {
  claim result == @files_counted()

  @map_scans((id, scan) => (id, files_promised(scan)))
    .sum(((id, promised)) => promised else @files.count_under(id))
}

fn State.counts_as(self, id: Str, scan: Scan) -> Int {
  files_promised(scan) else @files.count_under(id)
}

fn files_promised(scan: Scan) -> Int? {
  if scan.stage is :waiting | :admitted { scan.max_files } else { none }
}

// No scan has more files than it counts as, saved or arriving.
pub spec fn State.keeps_to_max_files(self) -> Bool {
  every id: Text { @file_count(id) <= allowed_files(@scans.row(id)) }
}

pub spec fn State.file_count(self, id: Str) -> Int {
  @files.count_in(:under(id)) + @uploads.count_in(:under(id))
}

spec fn allowed_files(row: Scan?) -> Int {
  if row is some(scan) and scan.stage is not :waiting { scan.max_files } else { 0 }
}

// Only a new scan raises the files counted, and not above the limit.
spec fn is_count_allowed(before: State, after: State) -> Bool {
  after.files_counted() <= before.files_counted()
    or (after.scans.size() > before.scans.size() and after.files_counted() <= after.max_files)
}

// Each scan's stored bytes are the sum of its files' sizes, and no file's bytes go uncounted.
pub spec fn State.counts_its_files(self) -> Bool {
  every id: Text { @file_bytes(id) == (@scans.row(id)?.stored else 0) }
}

pub spec fn State.file_bytes(self, id: Str) -> Int {
  @files.entries().sum(entry => if entry.0.0 == id { entry.1.file.blob.size } else { 0 })
}

// Likewise for incoming bytes, and only an admitted scan has uploads under way.
pub spec fn State.counts_its_uploads(self) -> Bool {
  (every id: Text { @upload_bytes(id) == (@scans.row(id)?.incoming else 0) })
    and (every id: Text {
      if @scans.row(id) is some(scan) { scan.stage is :admitted or scan.incoming == 0 }
    })
    and every id: Text, name: Text {
      if @uploads.row((id, name)) is some(upload) {
        upload.scan == id and @scans.row(id)?.stage == :admitted
      }
    }
}

pub spec fn State.upload_bytes(self, id: Str) -> Int {
  @uploads.entries().sum(entry => if entry.0.0 == id { entry.1.bytes } else { 0 })
}

pub proof fn no_rows_no_bytes(state: State, id: Str) {
  claim if every name: Text { state.files.row((id, name)) is none } { state.file_bytes(id) == 0 }
  claim if every name: Text { state.uploads.row((id, name)) is none } {
    state.upload_bytes(id) == 0
  }
}

pub proof fn new_state_counts_its_bytes() {
  claim State {}.counts_its_files() and State {}.counts_its_uploads()
}

pub proof fn new_state_keeps_to_max_files() { claim State {}.keeps_to_max_files() }

pub proof fn new_state_never_overflows() { claim State {}.never_overflows() }

pub State is saved_state.Stored {
  keeps_members = true
  keeps_files = true

  fn rules(before: State, after: State, edit tx: Tx) {
    State { capacity, retention, max_files, owes_queue, scans, uploads, files, mends, strangers } =
      after

    // The other rules take these as given, so a request could get round them by changing one.
    same_settings = capacity == before.capacity
      and retention == before.retention
      and max_files == before.max_files
    kept_settings =
      tx.keeps_rule("only the server changes settings", same_settings or is_server(tx))
    proved require kept_settings

    tx.guard_rule("no space is promised twice", after.fits())
    if not tx.skips_proof {
      proved require if before.never_overflows() { after.never_overflows() }
    }

    // A change that makes room has to go through room.stet.
    if not tx.skips_proof {
      proved require if before.never_overflows()
          and (before.owes_queue or before.is_queue_served(tx.members, tx.now)) {
        owes_queue or after.is_queue_served(tx.members, tx.now)
      }

      proved require if before.owes_queue and owes_queue {
        only_queue_takes_room(before, after, tx.now)
      }
    }

    only_own_scans = scans.all_changes(before.scans, (_, was, now) => may_change(tx, was, now))
    kept_only_own_scans = tx.keeps_rule("only its owner can change a scan", only_own_scans)
    proved require kept_only_own_scans

    in_order = scans.all_changes(before.scans, (_, was, now) => is_next_step(before, tx, was, now))
    kept_in_order =
      tx.keeps_rule("a promise lasts until its scan finishes, and an expiry never moves", in_order)
    proved require kept_in_order

    within_size = access.may_overrun(tx)
      or scans.all_changes(before.scans, (_, was, now) => not is_overrun(was, now))
    kept_within_size = tx.keeps_rule("a guest can't exceed a scan's declared size", within_size)
    proved require kept_within_size

    // Every other writer waits for a change, and it has to fit in the memory that's left.
    one_at_a_time = scans.size() >= before.scans.size() - 1
    kept_one_at_a_time = tx.keeps_rule("a change removes one scan at most", one_at_a_time)
    proved require kept_one_at_a_time

    in_batches = files.size() >= before.files.size() - files_per_batch
    kept_in_batches = tx.keeps_rule("a change removes one batch of files at most", in_batches)
    proved require kept_in_batches

    stored_adds_up = files.totals_match(
      before.files,
      key: row => row.scan,
      amount: row => row.file.blob.size,
      totals: scans,
      totals_before: before.scans,
      total: scan => scan.stored,
    )
    tx.guard_rule("a scan's stored bytes are the sum of its files", stored_adds_up)

    incoming_adds_up = uploads.totals_match(
      before.uploads,
      key: upload => upload.scan,
      amount: upload => upload.bytes,
      totals: scans,
      totals_before: before.scans,
      total: scan => scan.incoming,
    )
    tx.guard_rule("a scan's incoming bytes are the sum of its uploads", incoming_adds_up)

    mending_adds_up = mends.totals_match(
      before.mends,
      key: mend => mend.scan,
      amount: mend => mend.bytes,
      totals: scans,
      totals_before: before.scans,
      total: scan => scan.mending,
    )
    tx.guard_rule("a scan's mending bytes are the sum of its mends", mending_adds_up)
    if not tx.skips_proof {
      proved require if before.counts_its_files() { after.counts_its_files() }
      proved require if before.counts_its_uploads() { after.counts_its_uploads() }
    }

    // Even an empty file takes memory and disk, so a promise needs room for its files too.
    files_have_room = scans.all_changes(before.scans, (id, was, now) => match (was, now) {
      (none, some(_)) => after.count_files() <= max_files
      (some(earlier), some(later)) => after.counts_as(id, later) <= before.counts_as(id, earlier)
      (_, none) => true
    })

    tx.guard_rule(
      "only a new scan raises the files counted, and not above MAX_FILES",
      files_have_room,
    )
    if not tx.skips_proof {
      proved require if before.keeps_to_max_files() and before.counts_its_uploads() {
        after.keeps_to_max_files()
      }

      proved require if before.keeps_to_max_files() { is_count_allowed(before, after) }
    }

    only_while_admitted = files.all_changes(before.files, ((id, _), was, now) => {
      now is none
        or (now?.scan == id and (was is not none or before.scans.get(id)?.stage == :admitted))
    })

    kept_only_while_admitted =
      tx.keeps_rule("only an admitted scan gains files", only_while_admitted)
    proved require kept_only_while_admitted

    files_are_kept = files.all_changes(before.files, ((id, _), was, now) => {
      was is none
        or (before.scans.get(id)?.owner == tx.user_id and is_new_copy(was, now))
        or (before.scans.get(id)?.stage is some(:collected(expires))
          and Moment.from_seconds(expires) <= tx.now)
    })

    kept_files_are_kept =
      tx.keeps_rule("a file is kept until it has been collected and has expired", files_are_kept)
    proved require kept_files_are_kept

    few_strangers = strangers.size() <= max(max_strangers, before.strangers.size())
    kept_few_strangers = tx.keeps_rule("there are 1,000 strangers at most", few_strangers)
    proved require kept_few_strangers

    members_stay = tx.members.new_roles()
      .all(given => not (access.is_let_in(given.role) and strangers.has(given.id)))
    tx.guard_rule("nobody who is given a role stays a stranger", members_stay)
  }
}

fn is_new_copy(before: StoredFile?, after: StoredFile?) -> Bool {
  before is some(was) and after is some(now) and is_same_file(was.file, now.file)
}

fn is_server(tx: Tx) -> Bool { tx.user_id == "" }

// The server itself may give back the bytes that were set aside for an upload or a mend, and remove
// a scan that's due. Anyone's change may admit a queued scan.
fn may_change(tx: Tx, before: Scan?, after: Scan?) -> Bool {
  match (before, after) {
    (some(was), some(now)) => now.owner == was.owner
      and (was.owner == tx.user_id
        or is_from_queue(tx, was, now)
        or (is_server(tx) and was.is_due(tx.now) and now.is_rest_of(was))
        or (is_server(tx)
          and now.incoming <= was.incoming
          and now.mending <= was.mending
          and now == Scan { ..was, incoming: now.incoming, mending: now.mending }))
    (some(was), none) => was.owner == tx.user_id or (is_server(tx) and was.is_due(tx.now))
    (none, some(now)) => now.owner == tx.user_id
    (none, none) => true
  }
}

fn is_from_queue(tx: Tx, was: Scan, now: Scan) -> Bool {
  start = now.plan.start
  was.allows(start, tx.now)
    and access.may_be_admitted(tx.members, was.owner)
    and now == Scan { ..was, plan: Plan { ..was.plan, start }, stage: :admitted, entry: none }
}

// Whether the scan has gained bytes, and is now beyond its declared size.
fn is_overrun(before: Scan?, after: Scan?) -> Bool {
  now = after else return false
  had = before.map(was => was.stored + was.incoming) else 0
  now.stored + now.incoming > max(now.plan.bytes(), had)
}

// Whether a scan may be removed is up to the other rules.
fn is_next_step(state: State, tx: Tx, before: Scan?, after: Scan?) -> Bool {
  now = after else return true
  was = before else return now.stage is :waiting | :admitted
  if was.stage is not :waiting and now.plan != was.plan { return false }
  if now.max_files != was.max_files { return false }
  match (was.stage, now.stage) {
    (:waiting, :admitted) | (:admitted, :finished(_)) => true
    (:finished(_), :collected(expires)) => expires >= tx.now.seconds() + state.retention
    (:collected(expires), :finished(_)) => tx.now.seconds() < expires and was.batches_removed == 0
    (old_stage, new_stage) => old_stage == new_stage
  }
}
