// An attempt is one request's try at an upload or a mend. This module knows which of them this
// process is still receiving, and gives back the room of all the others. That's kept in memory so
// that it's right after a crash, a panic, or a save that failed.
import codec
import tasks
import ./arrivals
import ./room
import ./state { FileKey, Upload, database, only_queue_takes_room }

pub type Tickets { live: Set<Text> = Set() }

pub fn Tickets.new() -> Tickets { Tickets {} }

fn Tickets.add(edit self, ticket: Str) { @live.add(ticket) }
fn Tickets.remove(edit self, ticket: Str) { @live.swap_remove(ticket) }
fn Tickets.has(self, ticket: Str) -> Bool { @live.has(ticket) }

pub locked port Attempts = Tickets { add, remove, has }

unique type Attempt { ticket: Text } cleanup Attempts.remove(ticket)

// Runs an attempt with a new ticket, which is live until `receive` ends in any way.
pub fn run<E>(receive: fn(Str) fails E) {
  sweep()  // This may be the retry of one that's over.
  attempt = Attempt { ticket: codec.hex(Random.bytes(16)) }
  Attempts.add(attempt.ticket)
  receive(attempt.ticket)
}

// Gives back the room of every attempt that's over. A ticket is live before its row is saved, and
// never again once it has ended.
fn sweep() {
  begun = database.state().uploads.all().to_list() + database.state().mends.all().to_list()
  give_back(begun.filter(((_, it)) => not Attempts.has(it.ticket)))
}

pub fn sweep_or_log() {
  sweep() catch e { Log.line("couldn't give back a failed upload's bytes: {e}") }
}

pub fn keep_sweeping() {
  while tasks.sleep(1s) is :woke { sweep_or_log() }
}

// Each of the scan's mends stops when it sees that its row has gone.
pub fn cut_off_mends(id: Str) {
  give_back(database.state().mends.all().under(id).to_list()) catch e {
    Log.line("couldn't give back a mend's bytes: {e}")
  }
}

fn give_back(rows: [(FileKey, Upload)]) {
  if rows.is_empty() { return }
  room.change(state => {
    spec before = state
    for (key, row) in rows {
      invariant every id: Text { state.scans.row(id)?.entry == before.scans.row(id)?.entry }
      invariant every now: Moment { only_queue_takes_room(before, state, now) }
      invariant if before.never_overflows() { state.never_overflows() }
      invariant if before.counts_its_uploads() { state.counts_its_uploads() }
      invariant state.files_counted() == before.files_counted()

      // A name only has an upload before its file is saved, and only has a mend after.
      kind: arrivals.Kind = if state.uploads.has(key) { :upload } else { :mend }

      // Since the row was read, it may have gone, or been replaced by a retry's.
      if arrivals.is_under_way(state, kind, key, row.ticket) { arrivals.end(edit state, kind, key) }
    }
  })
}
