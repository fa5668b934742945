// An attempt is one request's try at an upload or a mend. This module gets each its room, knows
// which of them this process is still receiving, and gives back the room of all the others. That's
// kept in memory so that it's right after a crash, a panic, or a save that failed.
import codec
import error
import tasks
import server/http { SignedIn }
import server/saved_state { Tx }
import ./arrivals { Wait }
import ./queue_rules { only_queue_takes_room }
import ./removal
import ./room
import ./state { FileKey, State, Upload, database }

pub type Tickets { live: Set<Text> = Set() }

pub fn Tickets.new() -> Tickets { Tickets {} }

fn Tickets.add(edit self, ticket: Str) { @live.add(ticket) }
fn Tickets.remove(edit self, ticket: Str) { @live.swap_remove(ticket) }
fn Tickets.has(self, ticket: Str) -> Bool { @live.has(ticket) }

pub locked port Attempts = Tickets { add, remove, has }

unique type Attempt { ticket: Text } cleanup Attempts.remove(ticket)

// Runs an attempt with a new ticket, which is live until `receive` ends in any way.
pub fn run<E>(receive: fn(Str) fails E) {
  sweep()  // This may be the retry of one that's over.
  attempt = Attempt { ticket: codec.hex(Random.bytes(16)) }
  Attempts.add(attempt.ticket)
  receive(attempt.ticket)
}

// ## Getting room

// Makes the change that sets room aside in this scan, again and again while it asks to wait. The
// claims here say that only the request's deadline or its cancellation can end that in a refusal.
pub inline fn begin(caller: SignedIn<Text>, id: Str, set_aside: SetAside) {
  claim succeeds == (try_to_begin returned none)
  claim if fails { try_to_begin failed or was_interrupted() }
  claim never uses tasks except [try_to_begin, cut_off_mends, wait_for_removals]
  claim never uses Clock except [try_to_begin, cut_off_mends, wait_for_removals]

  while try_to_begin(caller, set_aside) is some(wait) {
    if wait is :for_mends { cut_off_mends(id) }
    wait_for_removals()
  }
}

pub type SetAside = pure fn(edit State, edit Tx) fails Wait | error.Error

inline fn try_to_begin(caller: SignedIn<Text>, set_aside: SetAside) -> Wait? {
  claim (succeeds and result is none) == (saved_state.Database.change returned _)
  claim never uses tasks except [saved_state.Database.change]
  claim never uses Clock except [saved_state.Database.change]

  database.change(caller, set_aside) catch Wait(wait) { return wait }
  none
}

fn wait_for_removals() {
  claim if fails { was_interrupted() }
  claim never uses tasks except [tasks.sleep, saved_state.Database.state]

  // It slows down, since a day's worth of checks has to fit in the request's CPU time.
  var pause = 100ms
  loop {
    if tasks.sleep(pause) is not :woke {
      fail error.new(503, "Expired data is still being removed.", code: "not_released_yet")
    }

    if removal.count_due(database.state(), Clock.now()) == 0 { return }
    pause = min(pause + 1ms, 1s)
  }
}

spec fn was_interrupted() -> Bool {
  tasks.Tasks.sleep returned :timed_out | :canceled | :malformed
}

// ## Giving room back

// Gives back the room of every attempt that's over. A ticket is live before its row is saved, and
// never again once it has ended.
fn sweep() {
  begun = database.state().uploads.all().to_list() + database.state().mends.all().to_list()
  give_back(begun.filter(((_, it)) => not Attempts.has(it.ticket)))
}

pub fn sweep_or_log() {
  sweep() catch e { Log.line("couldn't give back a failed upload's bytes: {e}") }
}

pub fn keep_sweeping() {
  while tasks.sleep(1s) is :woke { sweep_or_log() }
}

// Each of the scan's mends stops when it sees that its row has gone.
fn cut_off_mends(id: Str) {
  give_back(database.state().mends.all().under(id).to_list()) catch e {
    Log.line("couldn't give back a mend's bytes: {e}")
  }
}

fn give_back(rows: [(FileKey, Upload)]) {
  if rows.is_empty() { return }
  room.change(state => {
    spec before = state
    for (key, row) in rows {
      invariant every id: Text { state.scans.row(id)?.entry == before.scans.row(id)?.entry }
      invariant every now: Moment { only_queue_takes_room(before, state, now) }
      invariant if before.never_overflows() { state.never_overflows() }
      invariant if before.counts_its_uploads() { state.counts_its_uploads() }
      invariant state.files_counted() == before.files_counted()

      // A name only has an upload before its file is saved, and only has a mend after.
      kind: arrivals.Kind = if state.uploads.has(key) { :upload } else { :mend }

      // Since the row was read, it may have gone, or been replaced by a retry's.
      if arrivals.is_under_way(state, kind, key, row.ticket) { arrivals.end(edit state, kind, key) }
    }
  })
}
