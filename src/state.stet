// The saved data. Its parts say how much space and how many files the scans need, and what rules
// every change has to follow.
part state/space, state/counts, state/rules

import server/attachments
import server/members
import server/saved_state { Tx }
import server/store
import ./access
import ./forecast { Forecast, Plan, held, produced, used }
import ./queue_rules { is_queue_served, only_queue_takes_room }
import ./scan { Scan }
import ./units { Bytes, Retention, Second }

pub data ScanIndexes { owner: store.Index<Text>, removal: store.Due }

pub ScanIndexes is store.Indexes<Text, Scan> {
  fn add_keys(edit self, _id: Text, scan: Scan) {
    @owner.add(scan.owner)
    @removal.add(scan.removal_time().map(time => time + 1ms * scan.batches_removed))
  }
}

// The store needs about 2 KB of memory for each file that a change removes.
pub const files_per_batch = 500

pub type FileKey = (Text, Text)  // a scan's id and a file's name

// These rows repeat their scan's id, since the rules add them up by it.
pub data StoredFile { scan: Text, file: attachments.File }

// The ticket tells one attempt at a file from the next.
pub data Upload { scan: Text, ticket: Text, bytes: Bytes }

// Whether two stored copies give the same receipt.
pub fn is_same_file(one: attachments.File, other: attachments.File) -> Bool {
  one.sha256 == other.sha256 and one.blob.size == other.blob.size
}

// An account that has never been a scientist or an operator. Older versions saved none of these, so
// their accounts all stay.
pub data Stranger { joined_at: Moment }

pub const max_strangers = 1_000
const stranger_lifetime = 7 * 24h

pub data StrangerIndexes { removal: store.Due }

pub StrangerIndexes is store.Indexes<Text, Stranger> {
  fn add_keys(edit self, _id: Text, stranger: Stranger) {
    @removal.add(stranger.joined_at + stranger_lifetime)
  }
}

// The first three fields are settings. They're saved so that the rules can see them.
pub type State {
  pub capacity: Bytes = 0,
  pub retention: Retention = 86_400,
  pub max_files: Size = 5_000_000,
  pub owes_queue: Bool = false,  // Room was made, and the queue hasn't been served since.
  pub scans: store.Table<Text, Scan, store.InMemory, ScanIndexes> = store.Table(),
  pub uploads: store.Table<FileKey, Upload> = store.Table(),
  pub files: store.Table<FileKey, StoredFile> = store.Table(),
  pub mends: store.Table<FileKey, Upload> = store.Table(),
  pub strangers: store.Table<Text, Stranger, store.InMemory, StrangerIndexes> = store.Table(),
}

pub State is store.Tables

pub const database = saved_state.Database<State>.new()

// The rules let an owner change any of their scans, so each request has to claim this.
pub spec fn others_are_kept(before: State, after: State, id: Str) -> Bool {
  every other: Text {
    other == id or after.scans.row(other) == before.scans.row(other)
  }
}

// A list of all the rows would take megabytes, so this holds one at a time.
pub fn State.map_scans<T: Owned>(self, f: pure fn(Text, Scan) -> T) -> List<T> {
  claim identical(result, @scans.entries().map(entry => f(entry.0, entry.1)))

  spec rows = @scans.entries()
  var mapped = List<T>()
  for row in @scans.all() {
    invariant mapped.size + _rest.rows_left().size() == rows.size
    invariant every i in 0..rows.size {
      (_rest.rows_left().get(rows[i].0) is none) == (i < mapped.size)
    }

    invariant every i in 0..mapped.size { identical(mapped[i], f(rows[i].0, rows[i].1)) }

    // The walk's next row is the first of those that are left.
    prove any i in mapped.size..rows.size { rows[i].0 == row.key() }
    prove row.key() <= rows[mapped.size].0
    prove row.key() == rows[mapped.size].0
    mapped.push(f(row.key(), row.value()))
  }

  mapped
}

pub fn State.expiry_if_collected(self, now: Moment) -> Second {
  claim result == now.seconds() + @retention

  units.second_of(now + Duration.from_seconds(@retention))
}
