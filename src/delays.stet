// Finds the uncollected datasets that keep waiting scans from starting, by comparing the real
// forecast with one in which they're all collected now. Nothing is admitted on that second one.
import ./blockers { Reason, Room }
import ./forecast { Forecast, Hold, Plan }
import ./scan { Scan }
import ./state { State }
import ./units { Bytes, Second, last_second }

pub data Dataset { id: Text, scan: Scan, frees: Room, ended: Second }

// A scan that can't start when it wants to. Collecting `bytes_to_collect` of the datasets that are
// named now would move its `earliest` start to `if_collected`.
pub data Delay {
  id: Text,
  scan: Scan,
  earliest: Second?,
  if_collected: Second?,
  bytes_to_collect: Int = 0,
  reasons: List<Reason>,  // one for each of the report's datasets
}

// The largest dataset is first.
pub data Report { uncollected: List<Dataset>, delays: List<Delay> }

pub fn report(state: State, now: Moment) -> Report {
  second = units.second_of(now)
  rows = state.scans.all().to_list()
  uncollected = find_uncollected(rows, second)
  outlook = Outlook(state, now, uncollected)
  delays = rows.filter_map(((id, scan)) => outlook.delay(id, scan))
  Report { uncollected, delays }
}

// The positions in the report of the largest datasets that delay this scan.
pub fn Delay.blockers(self, limit: Size) -> List<Int> {
  var ranks = List<Int>()
  for rank, reason in @reasons {
    if reason is not :not_named and ranks.size < limit { ranks.push(rank) }
  }

  ranks
}

fn find_uncollected(rows: [(Text, Scan)], now: Second) -> List<Dataset> {
  var datasets = rows.filter_map(((id, scan)) => as_uncollected(id, scan, now))
  datasets.sort_by(dataset => -dataset.frees.in_all)
  datasets
}

fn as_uncollected(id: Str, scan: Scan, now: Second) -> Dataset? {
  ended = try awaits_collection_since(scan, now)
  hold = scan.hold()
  if hold.most() == 0 { return none }
  Dataset {
    id,
    scan,
    frees: Room { at_once: hold.most() - hold.taken, in_all: hold.most() },
    ended,
  }
}

// A scan that has run its time, but that its owner hasn't finished, is waiting for them too.
fn awaits_collection_since(scan: Scan, now: Second) -> Second? {
  end = scan.plan.start + scan.plan.duration
  match scan.stage {
    :finished(at) => at
    :admitted if end <= now => end
    :waiting | :admitted | :collected(_) => none
  }
}

// What all the delays are worked out from. A dataset that's collected `now` is released at
// `expiry`.
data Outlook {
  capacity: Bytes,
  now: Second,
  expiry: Second,
  real: Forecast,
  hoped: Forecast,
  rooms: List<Room>,
}

fn Outlook.new(state: State, moment: Moment, uncollected: [Dataset]) -> Outlook {
  (now, expiry) = (units.second_of(moment), state.expiry_if_collected(moment))
  scans = state.scans.all().values()

  // The empty hold has the forecast look at the last second before the expiry.
  real = Forecast(scans.map(scan => scan.hold()) + [Hold { expires: expiry }])
  hoped = Forecast(scans.map(scan => hoped_hold(scan, now, expiry)))
  rooms = uncollected.map(dataset => dataset.frees)
  Outlook { capacity: state.capacity, now, expiry, real, hoped, rooms }
}

fn hoped_hold(scan: Scan, now: Second, expiry: Second) -> Hold {
  hold = scan.hold()
  if awaits_collection_since(scan, now) is none { return hold }
  Hold { taken: hold.taken, expires: expiry }
}

fn Outlook.delay(self, id: Str, scan: Scan) -> Delay? {
  if scan.stage is not :waiting { return none }
  plan = scan.wanted_plan(@now)
  earliest = @real.earliest_start(@capacity, plan)
  if earliest == plan.start { return none }

  if_collected = @hoped.earliest_start(@capacity, plan)
  if if_collected is some(best) and if_collected != earliest {
    sooner = if earliest is some(start) { start - 1 } else { last_second }
    for_best = @need(plan, best)
    reasons = blockers.choose(@rooms, @need(plan, sooner), for_best)
    return Delay { id, scan, earliest, if_collected, bytes_to_collect: for_best.in_all, reasons }
  }

  Delay { id, scan, earliest, if_collected, reasons: List.filled(@rooms.size, Reason.not_named) }
}

// The room that has to be freed for this plan to begin at `start`.
fn Outlook.need(self, plan: Plan, start: Second) -> Room {
  moved = Plan { ..plan, start }
  Room {
    at_once: @real.shortfall_before(@expiry, @capacity, moved),
    in_all: @real.shortfall(@capacity, moved),
  }
}
