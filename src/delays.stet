// Finds the uncollected datasets that keep waiting scans from starting, by comparing the real
// forecast with one in which they're all collected now. Nothing is admitted on that second one.
import ./forecast { Forecast, Hold, Plan }
import ./scan { Scan }
import ./state { State }
import ./units { Bytes, Second, last_second }

pub data Dataset { id: Text, scan: Scan, bytes: Int, ended: Second }

// A scan that can't start when it wants to. The first `blockers` of the report's datasets delay it,
// and collecting `bytes_to_collect` of them now would move its `earliest` start to `if_collected`.
pub data Delay {
  id: Text,
  scan: Scan,
  earliest: Second?,
  if_collected: Second?,
  bytes_to_collect: Int = 0,
  blockers: Size = 0,
}

// The largest dataset is first.
pub data Report { uncollected: List<Dataset>, delays: List<Delay> }

pub fn report(state: State, now: Moment) -> Report {
  second = units.second_of(now)
  var uncollected = List<Dataset>(), hoped_holds = List<Hold>()
  for row in state.scans.all() {
    scan = row.value()
    var hold = scan.hold()
    if awaits_collection_since(scan, second) is some(ended) and hold.most() > 0 {
      uncollected.push(Dataset { id: row.key(), scan, bytes: hold.most(), ended })
      hold.expires = state.expiry_if_collected(now)
    }

    hoped_holds.push(hold)
  }

  uncollected.sort_by(dataset => -dataset.bytes)
  sizes = uncollected.map(dataset => dataset.bytes)
  (real, hoped) = (state.forecast(), Forecast(hoped_holds))

  var delays = List<Delay>()
  for row in state.scans.all() {
    scan = row.value()
    if scan.stage is not :waiting { continue }
    plan = scan.wanted_plan(second)
    earliest = real.earliest_start(state.capacity, plan)
    if earliest == plan.start { continue }

    if_collected = hoped.earliest_start(state.capacity, plan)
    var delay = Delay { id: row.key(), scan, earliest, if_collected }
    if if_collected is some(best) and if_collected != earliest {
      sooner = if earliest is some(start) { start - 1 } else { last_second }
      to_gain_anything = real.shortfall(state.capacity, Plan { ..plan, start: sooner })
      delay.bytes_to_collect = real.shortfall(state.capacity, Plan { ..plan, start: best })
      delay.blockers = count_blockers(sizes, to_gain_anything, delay.bytes_to_collect)
    }

    delays.push(delay)
  }

  Report { uncollected, delays }
}

// A scan that has run its time, but that its owner hasn't finished, is waiting for them too.
fn awaits_collection_since(scan: Scan, now: Second) -> Second? {
  end = scan.plan.start + scan.plan.duration
  match scan.stage {
    :finished(at) => at
    :admitted if end <= now => end
    :waiting | :admitted | :collected(_) => none
  }
}

// A dataset is in the way if collecting it alone would help, or if it's among the largest ones that
// make up the whole shortfall together.
fn count_blockers(largest_first: [Int], to_gain_anything: Int, shortfall: Int) -> Size {
  var covered = 0
  for count, bytes in largest_first {
    if covered >= shortfall and bytes < to_gain_anything { return count }
    covered += bytes
  }

  largest_first.size
}
