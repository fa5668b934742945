// Makes the changes that free room. Each serves the queue in the same change, so that nothing gets
// in ahead of it, even after a crash.
//
// On a full disk, the store can't save thousands of admissions, but these changes are the way out.
// They're then saved alone, and the room is kept for the queue until `catch_up` succeeds.
import error
import tasks
import server/http { Request, Response }
import server/rules
import server/saved_state { Tx }
import ./queue
import ./state { State, database }

pub inline fn write(
  request: Request,
  by: any saved_state.Author,
  free: fn(edit State, edit Tx) -> Response fails error.Error,
) -> Response {
  unless_full(serves => database.write(request, by, (state, tx) => {
    reply = free(edit state, edit tx)
    if serves { queue.serve(edit state, tx) } else { queue.put_off(edit state, tx.now) }
    reply
  }))
}

pub inline fn change(free: fn(edit State)) {
  unless_full(serves => database.change(rules.no_caller(), (state, tx) => {
    tx.allow_when_full()
    free(edit state)
    if serves { queue.serve(edit state, tx) } else { queue.put_off(edit state, tx.now) }
  }))
}

// Passes `save` true, and then false if the store had no room for that.
inline fn unless_full<T: Owned>(save: fn(Bool) -> T fails error.Error) -> T {
  save(true) catch e {
    if e.status != 507 or not e.had_no_effect() { fail e }
    save(false)
  }
}

pub fn catch_up() {
  if not database.state().owes_queue { return }
  database.change(rules.no_caller(), (state, tx) => {
    tx.allow_when_full()
    queue.serve(edit state, tx)
  }) catch e {
    Log.line("couldn't admit the queued scans: {e}")
  }
}

pub fn keep_catching_up() {
  while tasks.sleep(1s) is :woke { catch_up() }
}
