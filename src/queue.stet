// The queue of waiting scans that have a `latest_start`.
import error
import server/saved_state { Tx }
import ./access
import ./scan { Scan }
import ./state { State }
import ./units

// The queued scans and their ids, from the front.
fn in_order(state: State, now: Moment) -> List<(Text, Scan)> {
  var rows = state.scans.all_by(it => it.place).to_list()
  rows.retain(((_, scan)) => scan.is_queued(now))
  rows
}

// Each queued scan's position, counting from 1, by its id.
pub fn positions(state: State, now: Moment) -> Map<Text, Int> {
  var found = Map<Text, Int>()
  for ahead, (id, _) in in_order(state, now) { found[id] = ahead + 1 }
  found
}

// A scan keeps its place if it's queued, and otherwise goes behind all the others.
pub spec fn is_fair_place(state: State, now: Moment, scan: Scan, place: Int) -> Bool {
  if scan.entry is some(entry) and now.seconds() <= entry.latest_start {
    return place == entry.place
  }

  every id: Text {
    if state.scans.row(id)?.entry is some(other) { other.place < place }
  }
}

pub fn place_for(state: State, now: Moment, scan: Scan) -> Int {
  claim is_fair_place(state, now, scan, result)

  if scan.entry is some(entry) and scan.is_queued(now) { return entry.place }
  places = state.scans.all().values().filter_map(other => other.entry?.place)
  (places.max() else 0) + 1
}

// Goes through the queue in order, and admits each scan that fits.
pub fn serve(edit state: State, tx: Tx) {
  state.owes_queue = false
  rows = in_order(state, tx.now)
  if rows.is_empty() { return }
  var forecast = state.forecast()
  for (id, scan) in rows {
    if not access.may_be_admitted(tx.members, scan.owner) { continue }
    start = forecast.earliest_start(state.capacity, scan.wanted_plan(units.second_of(tx.now)))
      else continue
    if not scan.allows(start, tx.now) { continue }
    admitted = scan.admitted_at(start)
    forecast.promise(admitted.plan)
    state.scans.put(id, admitted)
  }
}

// Keeps all the free room for the queue, until it's served.
pub fn put_off(edit state: State, now: Moment) {
  state.owes_queue = not in_order(state, now).is_empty()
}

// Call this before taking room that wasn't promised.
pub fn check_served(state: State) {
  if state.owes_queue {
    fail error.new(507, "The queue's admissions aren't saved yet.", code: "full")
  }
}
