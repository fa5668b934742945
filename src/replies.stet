// What scientists are shown, as functions of the stored data. A claim can't see through a handler's
// `database.read`, so keep the handlers bare and put their logic here.
import json { Json }
import time { Timestamp }
import ./access
import ./admission
import ./forecast { Forecast, Plan, used }
import ./queue
import ./scan { Scan, status }
import ./state { State }
import ./units { Second }

pub data ScanView {
  id: Text,
  label: Text,
  status: Text,
  bytes_per_second: Int,
  seconds: Int,
  bytes: Int,
  stored: Int,
  files: Int,
  max_files: Int,
  start: Timestamp,
  earliest_start: Timestamp?? = none,  // only while it waits, and null if no start fits yet
  latest_start: Timestamp?? = none,    // likewise, and null if it gave none
  queue_position: Int?? = none,        // likewise, and null if it isn't queued
  expires_at: Timestamp? = none,
}

pub ScanView is Json

// Whether this is the earliest start that fits, from the plan's own and from now on. It's none if
// no such start does.
spec fn is_offer(state: State, plan: Plan, now: Moment, shown: Timestamp?) -> Bool {
  state.is_earliest(plan, max(plan.start, now.seconds()), shown?.moment().seconds())
}

// A scan is shown its expiry exactly once it's collected.
spec fn shows_expiry(state: State, shown: ScanView) -> Bool {
  scan = state.scans.row(shown.id) else return false
  time = shown.expires_at else return scan.stage is not :collected(_)
  scan.stage is :collected(expires) and time.moment().seconds() == expires
}

// A scan is shown an earliest start exactly while it waits.
spec fn shows_offer(state: State, now: Moment, shown: ScanView) -> Bool {
  scan = state.scans.row(shown.id) else return false
  offer = shown.earliest_start else return scan.stage is not :waiting
  scan.stage is :waiting and is_offer(state, scan.plan, now, offer)
}

fn view(
  state: State,
  forecast: Forecast,
  position: Int?,
  now: Moment,
  id: Str,
  scan: Scan,
) -> ScanView {
  proved require state.scans.row(id) == scan
  proved require every time: Int { used(forecast.holds, time) == state.used_at(time) }
  claim result.id == id and shows_offer(state, now, result) and shows_expiry(state, result)

  var shown = ScanView {
    id,
    label: scan.label,
    status: status(scan.stage),
    bytes_per_second: scan.plan.rate,
    seconds: scan.plan.duration,
    bytes: scan.plan.bytes(),
    stored: scan.stored,
    files: state.files.count_under(id),
    max_files: scan.max_files,
    start: units.timestamp(scan.plan.start),
  }

  if scan.stage is :waiting {
    earliest = forecast.earliest_start(state.capacity, scan.wanted_plan(units.second_of(now)))
    shown.earliest_start = some(earliest.map(units.timestamp))
    shown.latest_start = some(scan.entry.map(entry => units.timestamp(entry.latest_start)))
    shown.queue_position = some(position)
  }

  if scan.stage is :collected(expires) { shown.expires_at = units.timestamp(expires) }
  shown
}

pub fn own_scan(state: State, user_id: Str, now: Moment, id: Str) -> ScanView {
  claim succeeds == (state.scans.row(id)?.owner == user_id)
  claim if succeeds {
    result.id == id and shows_offer(state, now, result) and shows_expiry(state, result)
  }

  scan = access.own_scan(state, user_id, id)
  position = if scan.is_queued(now) { queue.positions(state, now).get(id) } else { none }
  view(state, state.forecast(), position, now, id, scan)
}

pub data ScanList is Json { scans: List<ScanView> }

pub fn own_scans(state: State, user_id: Str, now: Moment) -> ScanList {
  claim every shown in result.scans {
    state.scans.row(shown.id)?.owner == user_id
      and shows_offer(state, now, shown)
      and shows_expiry(state, shown)
  }

  claim every id: Text {
    if state.scans.row(id)?.owner == user_id {
      any shown in result.scans { shown.id == id }
    }
  }

  (forecast, positions) = (state.forecast(), queue.positions(state, now))
  rows = state.scans.all_with_key(it => it.owner, user_id).to_list()
  ScanList {
    scans: rows.map(((id, scan)) => view(state, forecast, positions.get(id), now, id, scan)),
  }
}

// This leaves out the checksums, so that a confirmation isn't made from the list by mistake.
pub data Listed is Json { name: Text, bytes: Int }
pub data Listing is Json { files: List<Listed> }

pub fn own_files(state: State, user_id: Str, id: Str) -> Listing {
  // Only its owner gets the list, which has all of this scan's files and none of another's.
  claim succeeds == (state.scans.row(id)?.owner == user_id)
  claim if succeeds {
    every listed in result.files {
      state.files.row((id, listed.name))?.file.blob.size == listed.bytes
    }
  }

  claim if succeeds {
    every name: Text {
      if state.files.row((id, name)) is not none {
        any listed in result.files { listed.name == name }
      }
    }
  }

  _ = access.own_scan(state, user_id, id)
  var files = List<Listed>()
  for row in state.files.all().under(id) {
    invariant every listed in files {
      state.files.row((id, listed.name))?.file.blob.size == listed.bytes
    }

    invariant every name: Text {
      state.files.row((id, name)) is none
        or _rest.rows_left().get((id, name)) is not none
        or any listed in files { listed.name == name }
    }

    files.push(Listed { name: row.key().1, bytes: row.value().file.blob.size })
  }

  Listing { files }
}

pub data Answer { bytes: Int, fits: Bool, earliest_start: Timestamp? }
pub Answer is Json { writes_null = true }

// Says what declaring this scan would, and reserves nothing.
pub fn try_plan(state: State, plan: Plan) -> Answer {
  claim succeeds == (plan.rate * plan.duration <= state.capacity)
  claim if succeeds {
    result.fits == state.has_room(plan, plan.start)
      and state.is_earliest(plan, plan.start, result.earliest_start?.moment().seconds())
  }

  admission.check_size(state, plan)
  earliest = state.forecast().earliest_start(state.capacity, plan)
  Answer {
    bytes: plan.bytes(),
    fits: earliest == plan.start,
    earliest_start: earliest.map(units.timestamp),
  }
}
