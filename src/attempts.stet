// Knows which uploads this process is still receiving, and gives back the bytes of all the others.
// That's kept in memory so that it's right after a crash, a panic, or a save that failed.
import codec
import tasks
import ./landing
import ./mending
import ./room
import ./state { FileKey, Upload, database, only_queue_takes_room }

pub type Tickets { live: Set<Text> = Set() }

pub fn Tickets.new() -> Tickets { Tickets {} }

fn Tickets.add(edit self, ticket: Str) { @live.add(ticket) }
fn Tickets.remove(edit self, ticket: Str) { @live.swap_remove(ticket) }
fn Tickets.has(self, ticket: Str) -> Bool { @live.has(ticket) }

pub locked port Attempts = Tickets { add, remove, has }

unique type Attempt { ticket: Text } cleanup Attempts.remove(ticket)

// Runs an upload with a new ticket, which is live until `receive` ends in any way.
pub fn run<E>(receive: fn(Str) fails E) fails E {
  attempt = Attempt { ticket: codec.hex(Random.bytes(16)) }
  Attempts.add(attempt.ticket)
  receive(attempt.ticket)
}

// A ticket is live before its upload is saved, and never again once it has ended.
pub fn abandon_ended() {
  begun = database.state().uploads.all().to_list() + database.state().mends.all().to_list()
  abandon(begun.filter(((_, it)) => not Attempts.has(it.ticket)))
}

// Each of these mends is cut off when it sees that its row has gone.
pub fn try_abandoning_mends(id: Str) {
  abandon(database.state().mends.all().under(id).to_list()) catch e {
    Log.line("couldn't give back a mend's bytes: {e}")
  }
}

fn abandon(attempts: [(FileKey, Upload)]) {
  if attempts.is_empty() { return }
  room.change(state => {
    spec before = state
    for (key, upload) in attempts {
      invariant every id: Text { state.scans.row(id)?.entry == before.scans.row(id)?.entry }
      invariant every now: Moment { only_queue_takes_room(before, state, now) }
      invariant if before.never_overflows() { state.never_overflows() }
      invariant if before.counts_its_uploads() { state.counts_its_uploads() }
      invariant state.files_counted() == before.files_counted()

      if landing.is_under_way(state, key, upload.ticket) {
        landing.abandon(edit state, key)
      } else if mending.is_under_way(state, key, upload.ticket) {
        mending.end(edit state, key)
      }
    }
  })
}

pub fn try_abandoning_ended() {
  abandon_ended() catch e { Log.line("couldn't give back a failed upload's bytes: {e}") }
}

pub fn keep_abandoning_ended() {
  while tasks.sleep(1s) is :woke { try_abandoning_ended() }
}
