// What it means for the queue to have been served. These specs are kept apart from queue.stet,
// which they check.
import server/members
import ./access
import ./scan { Scan }
import ./state { State, held_by }
import ./units { Second }

// No queued scan has room at a start that it allows, unless it's a guest's.
pub spec fn is_queue_served(state: State, everyone: members.Members, now: Moment) -> Bool {
  every id: Text, start: Second {
    if state.scans.row(id) is some(scan) and may_start_at(scan, everyone, now, start) {
      not state.has_room(scan.plan, start)
    }
  }
}

// Its owner asked for this start, among others, and isn't a guest.
pub spec fn may_start_at(scan: Scan, everyone: members.Members, now: Moment, start: Int) -> Bool {
  scan.entry is some(entry)
    and scan.plan.start <= start
    and now.seconds() <= start
    and start <= entry.latest_start
    and access.may_be_admitted(everyone, scan.owner)
}

pub spec fn keeps_queue_served(
  before: State,
  after: State,
  everyone: members.Members,
  now: Moment,
) -> Bool {
  if before.never_overflows() and is_queue_served(before, everyone, now) {
    is_queue_served(after, everyone, now)
  }
}

// Taking room never makes a queued scan fit.
pub proof fn queue_stays_served(
  before: State,
  after: State,
  everyone: members.Members,
  now: Moment,
) {
  require after.capacity == before.capacity
  require every time: Int {
    if time >= now.seconds() { after.used_at(time) >= before.used_at(time) }
  }

  require every id: Text, start: Second {
    if after.scans.row(id) is some(scan) and may_start_at(scan, everyone, now, start) {
      before.scans.row(id) == scan or not before.has_room(scan.plan, start)
    }
  }

  claim keeps_queue_served(before, after, everyone, now)
}

// From now on, no scan holds more than it did, unless it was queued.
pub spec fn only_queue_takes_room(before: State, after: State, now: Moment) -> Bool {
  every id: Text, time: Int {
    if time >= now.seconds() and before.scans.row(id)?.is_queued(now) != true {
      held_by(after.scans.row(id), time) <= held_by(before.scans.row(id), time)
    }
  }
}
