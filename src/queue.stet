// The queue of waiting scans that have a `latest_start`.
import error
import server/saved_state { Tx }
import ./access
import ./forecast { Forecast, Plan, held, produced, used }
import ./queue_rules { is_queue_served, may_start_at }
import ./scan { Scan }
import ./state { State, others_are_kept }
import ./units { Second }

// The queued scans' ids, from the front. It keeps no copy of their rows, since memory may be short.
fn in_order(state: State, now: Moment) -> List<Text> {
  claim every id: Text {
    result.has(id) == (state.scans.row(id)?.is_queued(now) == true)
  }

  claim every j in 0..result.size {
    every i in 0..j {
      result[i] != result[j]
        and not is_behind(state.scans.row(result[i]), state.scans.row(result[j]))
    }
  }

  var queued =
    state.scans.all().keys().filter_map(id => (id, try (try state.scans.get(id)).place(now)))
  queued.sort_by(((_, place)) => place)
  queued.map(((id, _)) => id)
}

spec fn is_behind(scan: Scan?, other: Scan?) -> Bool {
  scan?.entry is some(entry) and other?.entry is some(ahead) and entry.place > ahead.place
}

// Each queued scan's position, counting from 1, by its id.
pub fn positions(state: State, now: Moment) -> Map<Text, Int> {
  spec ids = in_order(state, now)
  claim every i in 0..ids.size { result.get(ids[i]) == i + 1 }
  claim every id: Text {
    result.has(id) == (state.scans.row(id)?.is_queued(now) == true)
  }

  var found = Map<Text, Int>()
  for ahead, id in in_order(state, now) { found[id] = ahead + 1 }
  found
}

// A scan keeps its place if it's queued, and otherwise goes behind all the others.
pub spec fn is_fair_place(state: State, now: Moment, scan: Scan, place: Int) -> Bool {
  if scan.entry is some(entry) and now.seconds() <= entry.latest_start {
    return place == entry.place
  }

  every id: Text {
    if state.scans.row(id)?.entry is some(other) { other.place < place }
  }
}

pub fn place_for(state: State, now: Moment, scan: Scan) -> Int {
  claim is_fair_place(state, now, scan, result)

  if scan.place(now) is some(place) { return place }
  places = state.map_scans((_, other) => other.entry?.place else 0)
  (places.max() else 0) + 1
}

// Goes through the queue in order, and admits each scan that fits. If it stops short, after `limit`
// admissions, all the free room is kept for the queue until it's served again.
pub fn serve(edit state: State, tx: Tx, limit: Size? = none) {
  claim if limit is none { not state.owes_queue }
  claim if not state.owes_queue { is_queue_served(state, tx.members, tx.now) }
  claim if (old state).never_overflows() { state.never_overflows() }
  claim every id: Text {
    is_kept_or_admitted(tx, (old state).scans.row(id), state.scans.row(id))
  }

  claim if not state.owes_queue {
    every id: Text { had_its_turn(old state, state, tx, id) }
  }

  claim state.scans.size() == (old state).scans.size()
  claim state.files_counted() == (old state).files_counted()

  spec before = state
  state.owes_queue = false
  ids = in_order(state, tx.now)
  if ids.is_empty() { return }
  var forecast = state.forecast(), admitted = 0
  for done, id in ids {
    // The forecast keeps up with each admission.
    invariant every time: Int { used(forecast.holds, time) == state.used_at(time) }
    invariant every other: Text {
      is_kept_or_admitted(tx, before.scans.row(other), state.scans.row(other))
    }

    invariant every i in done..ids.size { state.scans.row(ids[i]) == before.scans.row(ids[i]) }
    invariant every i in 0..done { had_its_turn(before, state, tx, ids[i]) }

    if limit == admitted {
      state.owes_queue = true
      return
    }

    scan = state.scans.get(id) else panic("a queued scan is there")
    spec earlier = state
    prove every time: Int {
      used_ahead_of(before, state, id, time) == state.used_at(time)
    } by {
      only_those_ahead_hold_space(before, state, id, time)
    }

    if try_to_admit(edit state, edit forecast, tx, id, scan) { admitted += 1 }
    prove every other: Text, time: Int {
      used_ahead_of(before, state, other, time) >= used_ahead_of(before, earlier, other, time)
    }

    prove had_its_turn(before, state, tx, id)
  }

  prove every id: Text { had_its_turn(before, state, tx, id) }
  prove every id: Text, time: Int {
    used_ahead_of(before, state, id, time) <= state.used_at(time)
  }
}

fn try_to_admit(edit state: State, edit forecast: Forecast, tx: Tx, id: Str, scan: Scan) -> Bool {
  proved require state.scans.row(id) == scan
  proved require every time: Int { used(forecast.holds, time) == state.used_at(time) }
  claim every time: Int { used(forecast.holds, time) == state.used_at(time) }
  claim if (old state).never_overflows() { state.never_overflows() }
  claim is_kept_or_admitted(tx, scan, state.scans.row(id)) and others_are_kept(old state, state, id)
  claim every start: Second {
    if was_denied(tx, scan, state.scans.row(id), start) {
      not (old state).has_room(scan.plan, start)
    }
  }

  claim every before: State, other: Text, time: Int {
    used_ahead_of(before, state, other, time) >= used_ahead_of(before, old state, other, time)
  }

  claim state.scans.size() == (old state).scans.size()
  claim state.files_counted() == (old state).files_counted()

  if not access.may_be_admitted(tx.members, scan.owner) { return false }
  plan = scan.wanted_plan(units.second_of(tx.now))
  start = forecast.earliest_start(state.capacity, plan) else return false
  if not scan.allows(start, tx.now) { return false }
  admitted = scan.admitted_at(start)
  forecast.promise(admitted.plan)
  state.scans.put(id, admitted)
  true
}

// If the scan has changed at all, it has only been admitted, at a start that its owner allowed.
spec fn is_kept_or_admitted(tx: Tx, before: Scan?, after: Scan?) -> Bool {
  after == before
    or (before is some(was)
      and after is some(now)
      and may_start_at(was, tx.members, tx.now, now.plan.start)
      and now == Scan {
        ..was,
        plan: Plan { ..was.plan, start: now.plan.start },
        stage: :admitted,
        entry: none,
      })
}

// The scan was denied no start that had room, not counting what went to scans behind it.
spec fn had_its_turn(before: State, after: State, tx: Tx, id: Str) -> Bool {
  was = before.scans.row(id) else return true
  every start: Second {
    if was_denied(tx, was, after.scans.row(id), start) {
      any time: Int {
        used_ahead_of(before, after, id, time)
            + produced(was.plan.rate, was.plan.duration, start, time)
          > before.capacity
      }
    }
  }
}

// Its owner allowed this start, but the scan still waits or got a later one.
spec fn was_denied(tx: Tx, was: Scan, after: Scan?, start: Int) -> Bool {
  may_start_at(was, tx.members, tx.now, start)
    and not (after is some(now) and now.stage is :admitted and now.plan.start <= start)
}

// The use at this time, without this scan and those that were behind it.
spec fn used_ahead_of(before: State, after: State, id: Str, time: Int) -> Int {
  after.scans.entries()
    .sum(row => if is_at_or_behind(before, row.0, id) { 0 } else { held(row.1.hold(), time) })
}

spec fn is_at_or_behind(state: State, id: Str, other: Str) -> Bool {
  id == other or is_behind(state.scans.row(id), state.scans.row(other))
}

proof fn only_those_ahead_hold_space(before: State, after: State, id: Str, time: Int) {
  require every other: Text {
    if is_at_or_behind(before, other, id) { after.scans.row(other)?.stage == :waiting }
  }

  claim used_ahead_of(before, after, id, time) == after.used_at(time)
}

// Call this before taking room that wasn't promised.
pub fn check_served(state: State) {
  if state.owes_queue {
    fail error.new(507, "The queue's admissions aren't saved yet.", code: "full")
  }
}
