// Makes the changes that free room. Each serves the queue in the same change, so that nothing gets
// in ahead of it, even after a crash.
//
// These changes are the way out when memory is short or the disk is full, and the store then can't
// save thousands of admissions at once. So they admit fewer, or none, and the room is kept for the
// queue until `catch_up` has admitted the rest.
import error
import runtime
import tasks
import server/http { Request, Response }
import server/rules
import server/saved_state { Tx }
import ./queue
import ./state { State, database }

pub inline fn write(
  request: Request,
  by: any saved_state.Author,
  free: fn(edit State, edit Tx) -> Response fails error.Error,
) -> Response {
  response = with_limit(limit => database.write(request, by, (state, tx) => {
    reply = free(edit state, edit tx)
    queue.serve(edit state, tx, limit)
    reply
  }))

  catch_up()
  response
}

pub inline fn change(free: fn(edit State)) {
  _ = change_and_serve(free)
  catch_up()
}

inline fn change_and_serve(free: fn(edit State)) -> Size? {
  with_limit(limit => database.change(rules.no_caller(), (state, tx) => {
    tx.allow_when_full()
    free(edit state)
    queue.serve(edit state, tx, limit)
    limit
  }))
}

const batch_size = 100

// Tells `save` how many scans it may admit, or none for all. If the store has no room for those, it
// tries again with 0.
inline fn with_limit<T: Owned>(save: fn(Size?) -> T fails error.Error) -> T {
  // Running out of memory ends the request, so that can't be left to the `catch`. The reservation
  // isn't held, since the store would count it as in use.
  is_short = runtime.reserve(memory_to_serve(database.state())) is none
  save(if is_short { batch_size } else { none }) catch e {
    if e.status != 507 or not e.had_no_effect() { fail e }
    save(0)
  }
}

// The store holds several copies of a row while it saves it.
fn memory_to_serve(state: State) -> Size {
  state.scans.all()
    .map(row => row.read(scan => if scan.entry is none { 0 } else { 8 * (300 + scan.label.size) }))
    .sum()
}

pub fn catch_up() {
  while database.state().owes_queue {
    limit = change_and_serve(_ => {}) catch e { return Log.line("couldn't serve the queue: {e}") }
    if limit == 0 {
      return Log.line("the store has no room for the queue's admissions")
    }
  }
}

pub fn keep_catching_up() {
  while tasks.sleep(1s) is :woke { catch_up() }
}
