// One scan and its dataset, from its declaration until its removal.
import ./forecast { Hold, Plan }
import ./units { Bytes, Second, max_bytes }

pub type Label = Text where 1 <= it.char_count() <= 200

// A name is safe to save a download under, on its own or in a shell.
pub type FileName = Text where 1 <= it.size <= 200 and is_plain_name(it)

fn is_plain_name(name: Str) -> Bool {
  not name.starts_with(".")
    and not name.starts_with("-")
    and name.bytes.all(byte => byte.is_letter() or byte.is_digit() or byte is '.' | '_' | '-' | '+')
}

// A dataset is listed and confirmed in one request, so this bounds the memory that takes.
pub const max_files_each = 10_000
pub type FileLimit = Int where 1 <= it <= max_files_each

pub type Stage =
  | waiting                     // It didn't fit, and holds no space.
  | admitted                    // Its space is promised, and it may upload.
  | finished(at: Second)        // It has all of its files.
  | collected(expires: Second)  // Its owner has confirmed a complete download.

pub table status(stage: Stage) -> Str {
  :waiting      => "waiting"
  :admitted     => "admitted"
  :finished(_)  => "finished"
  :collected(_) => "collected"
}

// A waiting scan's request to be admitted when there's room. Lower places go first.
pub data QueueEntry { latest_start: Second, place: Int }

pub data Scan {
  owner: Text,
  label: Label,
  plan: Plan,
  stage: Stage = :waiting,
  stored: Bytes = 0,    // in its files
  incoming: Bytes = 0,  // set aside for uploads that are under way
  mending: Bytes = 0,   // set aside for new copies of its damaged files
  max_files: FileLimit = max_files_each,
  entry: QueueEntry? = none,  // It's kept after its `latest_start`, so ask `is_queued`.

  // When a collected scan had finished, in case it's unconfirmed. Older versions didn't save this.
  was_finished_at: Second? = none,
  batches_removed: Size = 0,  // See "Removal in batches", below.
}
  where stored + incoming + mending <= max_bytes
    and if stage is :waiting { stored + incoming + mending == 0 } else { entry is none }

// What forecasts allow for this scan.
pub fn Scan.hold(self) -> Hold {
  claim if @stage is :admitted { result.promised == @plan }
  claim if @stage is not :admitted { result.promised is none }
  claim result.taken == @stored + @incoming + @mending
  claim if @stage is :collected(time) { result.expires == time } else { result.expires is none }

  taken = @stored + @incoming + @mending
  match @stage {
    :waiting => Hold {}
    :admitted => Hold { taken, promised: @plan }
    :finished(_) => Hold { taken }
    :collected(expires) => Hold { taken, expires }
  }
}

pub fn Scan.admitted_at(self, start: Second) -> Scan {
  Scan { ..self, plan: Plan { ..@plan, start }, stage: :admitted, entry: none }
}

// A scan that's still waiting at its start can begin now at the earliest.
pub fn Scan.wanted_plan(self, now: Second) -> Plan {
  Plan { ..@plan, start: max(@plan.start, now) }
}

pub fn Scan.is_queued(self, now: Moment) -> Bool {
  @entry is some(entry) and now.seconds() <= entry.latest_start
}

pub fn Scan.place(self, now: Moment) -> Int? {
  if @is_queued(now) { @entry?.place } else { none }
}

// Whether its owner has asked the queue to admit it at this start, among others.
pub fn Scan.allows(self, start: Second, now: Moment) -> Bool {
  @entry is some(entry) and max(@plan.start, now.seconds()) <= start <= entry.latest_start
}

// ## Removal

const max_wait = 7 * 24h

// When the server removes this scan by itself, if it ever does.
pub fn Scan.removal_time(self) -> Moment? {
  match @stage {
    :waiting => Moment.from_seconds(@entry?.latest_start else @plan.start) + max_wait
    :admitted | :finished(_) => none
    :collected(expires) => Moment.from_seconds(expires)
  }
}

pub fn Scan.is_due(self, now: Moment) -> Bool {
  claim if @stage is :admitted | :finished(_) { not result }
  claim if @stage is :collected(expires) { result == (expires <= now.seconds()) }

  @removal_time() is some(time) and time <= now
}

// ## Removal in batches
// An expired dataset's files go a batch at a time, and `batches_removed` counts those batches. Two
// things depend on it:
// - A dataset that has lost any files can't be unconfirmed, even if the clock is set back to before
//   its expiry.
// - The job only takes another step if the last one gave the row a new time. So `ScanIndexes` adds
//   a millisecond to the `removal_time` for each batch.

pub fn Scan.is_partly_removed(self) -> Bool { @batches_removed > 0 }

pub fn Scan.after_batch(self, stored: Bytes) -> Scan {
  Scan { ..self, stored, batches_removed: @batches_removed + 1 }
}

// Whether this is what's left of that dataset once another batch of its files has been removed. The
// rules and claims check `after_batch` by this, so it mustn't call that.
pub fn Scan.is_rest_of(self, was: Scan) -> Bool {
  was.stage is :collected(_)
    and @stored <= was.stored
    and @batches_removed > was.batches_removed
    and self == Scan { ..was, stored: @stored, batches_removed: @batches_removed }
}
