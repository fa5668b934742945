// Stops a transfer that the stored data no longer allows.
import error
import server/http
import ./state { State, database }

// Runs the transfer, and asks `may_go_on` every second. Returns false if that cut it off, so that
// the caller can say why.
pub fn run_while(
  edit out: http.Stream,
  may_go_on: pure fn(State) -> Bool,
  transfer: fn(edit http.Stream) fails error.Error,
) -> Bool {
  out.abort_unless(1s, () => may_go_on(database.state()), transfer) catch e {
    // The library reports a cut-off as a 401 or a 504, as it does an ended session or a timeout.
    // Only this tag tells it from those.
    if e.log_tag() != "lapsed" { fail e }
    return false
  }

  true
}
