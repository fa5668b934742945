// Finds the uncollected datasets that keep waiting scans from starting, by comparing the real
// forecast with one in which they're all collected now. Nothing is admitted on that second one.
part delay_rules, delay_lemmas

import ./blockers { Reason, Room, Total, total_of_all, total_of_group }
import ./forecast { Forecast, Hold, Plan, held, produced, used }
import ./scan { Scan }
import ./state { State, is_sooner }
import ./units { Second, last_second }

pub data Dataset { id: Text, scan: Scan, frees: Room, ended: Second }

// A scan that can't start when it wants to. Collecting the datasets that are named would move its
// `earliest` start to `if_collected`, for which the storage is `bytes_to_collect` short.
pub data Delay {
  id: Text,
  scan: Scan,
  earliest: Second?,
  if_collected: Second?,
  bytes_to_collect: Int = 0,
  reasons: List<Reason>,  // one for each of the report's datasets
}

// An admitted scan that hasn't run its time. There's nothing to collect yet, but it holds space.
pub data Booking { id: Text, scan: Scan, bytes: Int }

// The largest dataset and the largest booking are first.
pub data Report { uncollected: List<Dataset>, delays: List<Delay>, bookings: List<Booking> }

pub fn report(state: State, now: Moment) -> Report {
  claim lists_uncollected(state, now.seconds(), result.uncollected)
  claim is_largest_first(result.uncollected)
  claim lists_delayed(state, now.seconds(), result.delays)
  claim if result.delays.is_empty() {
    result.bookings.is_empty()
  } else {
    lists_bookings(state, now.seconds(), result.bookings)
  }

  // What it says of each delay is true. `State.rules` proves that the storage never overflows.
  claim if state.never_overflows() {
    every delay in result.delays {
      is_true_delay(state, now.seconds(), result.uncollected.map(dataset => dataset.frees), delay)
    }
  }

  second = units.second_of(now)
  rows = state.scans.all().to_list()
  uncollected = largest_uncollected(state, second)
  outlook = Outlook(state, now, uncollected.map(dataset => dataset.frees))
  delays = rows.filter_map(((id, scan)) => outlook.delay(state, id, scan))
  bookings = if delays.is_empty() { List<Booking>() } else { largest_bookings(state, second) }
  Report { uncollected, delays, bookings }
}

// Whether the dataset at this position in the report delays the scan.
pub fn Delay.names(self, rank: Int) -> Bool { @reasons.get(rank) is some(:in_group | :alone) }

// The positions of the largest datasets that delay this scan.
pub fn Delay.blockers(self, limit: Size) -> List<Int> {
  spec all = range_list(0, @reasons.size).filter(rank => @reasons.get(rank) != Reason.not_named)
  claim result.is_prefix_of(all) and result.size == min(limit, all.size)

  var ranks = List<Int>()
  for rank in 0..@reasons.size {
    invariant ranks.is_prefix_of(
      range_list(0, rank).filter(it => @reasons.get(it) != Reason.not_named)
    )
    invariant ranks.size
      == min(limit, range_list(0, rank).filter(it => @reasons.get(it) != Reason.not_named).size)

    if ranks.size < limit and @names(rank) { ranks.push(rank) }
  }

  ranks
}

fn largest_bookings(state: State, now: Second) -> List<Booking> {
  claim lists_bookings(state, now, result)

  var bookings = state.scans.all().to_list().filter_map(((id, scan)) => as_booking(id, scan, now))
  bookings.sort_by(booking => -booking.bytes)
  bookings
}

fn as_booking(id: Str, scan: Scan, now: Second) -> Booking? {
  if scan.stage is not :admitted or awaits_collection_since(scan, now) is not none { return none }
  Booking { id, scan, bytes: scan.hold().most() }
}

fn largest_uncollected(state: State, now: Second) -> List<Dataset> {
  claim lists_uncollected(state, now, result) and is_largest_first(result)
  claim has_all_the_room(state, now, result.map(dataset => dataset.frees))

  var datasets = find_uncollected(state, now)
  datasets.sort_by(dataset => -dataset.frees.in_all)
  datasets
}

fn find_uncollected(state: State, now: Second) -> List<Dataset> {
  claim lists_uncollected(state, now, result)
  claim result.sum(it => it.frees.at_once)
    == state.scans.entries().sum(row => room_of(row.1, now).at_once)
  claim result.sum(it => it.frees.in_all)
    == state.scans.entries().sum(row => room_of(row.1, now).in_all)

  rows = state.scans.all().to_list()
  var datasets = List<Dataset>()
  for done, (id, scan) in rows {
    invariant datasets.sum(it => it.frees.at_once)
      == rows[..done].sum(row => room_of(row.1, now).at_once)
    invariant datasets.sum(it => it.frees.in_all)
      == rows[..done].sum(row => room_of(row.1, now).in_all)
    invariant every dataset in datasets {
      every i in done..rows.size { dataset.id != rows[i].0 }
    }

    invariant every i in 0..done {
      if is_uncollected(rows[i].1, now) {
        any dataset in datasets { dataset.id == rows[i].0 }
      }
    }

    if as_uncollected(id, scan, now) is some(dataset) { datasets.push(dataset) }
  }

  datasets
}

fn as_uncollected(id: Str, scan: Scan, now: Second) -> Dataset? {
  claim (result is not none) == is_uncollected(scan, now)
  claim if result is some(dataset) {
    dataset.id == id and dataset.scan == scan and is_true_dataset(dataset, now)
  }

  ended = try awaits_collection_since(scan, now)
  hold = scan.hold()
  if hold.most() == 0 { return none }
  Dataset {
    id,
    scan,
    frees: Room { at_once: hold.most() - hold.taken, in_all: hold.most() },
    ended,
  }
}

// A scan that has run its time, but that its owner hasn't finished, is waiting for them too.
fn awaits_collection_since(scan: Scan, now: Second) -> Second? {
  end = scan.plan.start + scan.plan.duration
  match scan.stage {
    :finished(at) => at
    :admitted if end <= now => end
    :waiting | :admitted | :collected(_) => none
  }
}

// What all the delays are worked out from. A dataset that's collected `now` is released at
// `expiry`.
data Outlook { now: Second, expiry: Second, real: Forecast, hoped: Forecast, rooms: List<Room> }

fn Outlook.new(state: State, moment: Moment, rooms: [Room]) -> Outlook {
  proved require has_all_the_room(state, moment.seconds(), rooms)
  claim result.is_of(state) and result.now == moment.seconds() and result.rooms == rooms

  (now, expiry) = (units.second_of(moment), state.expiry_if_collected(moment))
  scans = state.scans.all().values()

  // The empty hold has the forecast look at the last second before the expiry.
  var holds = scans.map(scan => scan.hold())
  holds.push(Hold { expires: expiry })
  hoped = Forecast(scans.map(scan => hoped_hold(scan, now, expiry)))
  prove every time: Int {
    is_hoped_use(state.scans.entries(), now, expiry, time, used(hoped.holds, time))
  } by {
    hoped_holds_add_up(state.scans.entries(), hoped.holds, now, expiry, time)
  }

  Outlook { now, expiry, real: Forecast(holds), hoped, rooms }
}

fn hoped_hold(scan: Scan, now: Second, expiry: Second) -> Hold {
  claim every time: Int { held(result, time) <= held(scan.hold(), time) }
  claim every time: Int {
    if time >= now {
      held(result, time) == held(scan.hold(), time) - room_of(scan, now).at(time, expiry)
    }
  }

  hold = scan.hold()
  if awaits_collection_since(scan, now) is none { return hold }
  Hold { taken: hold.taken, expires: expiry }
}

fn Outlook.delay(self, state: State, id: Str, scan: Scan) -> Delay? {
  proved require @is_of(state)
  claim (result is not none) == is_delayed(state, @now, scan)
  claim if result is some(delay) { delay.id == id and delay.scan == scan }
  claim if result is some(delay) and state.never_overflows() {
    is_true_delay(state, @now, @rooms, delay)
  }

  if scan.stage is not :waiting { return none }
  plan = scan.wanted_plan(@now)
  earliest = @real.earliest_start(state.capacity, plan)
  prove state.is_earliest(scan.plan, plan.start, earliest)
  if earliest == plan.start { return none }

  if_collected = @best_start(state, scan)
  if if_collected is some(best) and if_collected != earliest {
    for_best = @need(state, scan.plan, best)
    reasons = blockers.choose(@rooms, @need_to_beat(state, scan, earliest), for_best)
    return Delay { id, scan, earliest, if_collected, bytes_to_collect: for_best.in_all, reasons }
  }

  Delay { id, scan, earliest, if_collected, reasons: List.filled(@rooms.size, Reason.not_named) }
}

// The scan's earliest start if every dataset is collected now.
fn Outlook.best_start(self, state: State, scan: Scan) -> Second? {
  proved require @is_of(state)
  claim if state.never_overflows() {
    not would_beat(state, @now, total_of_all(@rooms), scan, result)
  }

  claim if state.never_overflows() and result is some(best) {
    best >= first_start(scan, @now)
      and would_fit(state, @now, total_of_all(@rooms), scan.plan, best)
  }

  @hoped.earliest_start(state.capacity, scan.wanted_plan(@now))
}

// The room that has to be freed for the scan to start any sooner. A later start never needs more.
fn Outlook.need_to_beat(self, state: State, scan: Scan, earliest: Second?) -> Room {
  proved require @is_of(state) and is_sooner(first_start(scan, @now), earliest)
  claim every freed: Total {
    if freed.at_once <= freed.in_all {
      freed.covers(result) == would_beat(state, @now, freed, scan, earliest)
    }
  }

  sooner = if earliest is some(start) { start - 1 } else { last_second }
  @need(state, scan.plan, sooner)
}

// The room that has to be freed for this plan to begin at `start`.
fn Outlook.need(self, state: State, plan: Plan, start: Second) -> Room {
  proved require @is_of(state)
  claim every freed: Total {
    if freed.at_once <= freed.in_all {
      freed.covers(result) == would_fit(state, @now, freed, plan, start)
    }
  }

  moved = Plan { ..plan, start }
  Room {
    at_once: @real.shortfall_before(@expiry, state.capacity, moved),
    in_all: @real.shortfall(state.capacity, moved),
  }
}
