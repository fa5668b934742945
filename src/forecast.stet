// Projects storage use over time, and finds the earliest start at which a scan fits.
//
// Use only ever falls when a dataset expires. So it peaks in the last second before an expiry, or
// else in the long run, and those are the only times that have to be looked at.
import ./units { Bytes, Rate, Second, Seconds, last_second, max_duration }

// A time by which every scan has ended and every expiry has passed.
const long_run = last_second + max_duration

pub data Plan { rate: Rate, duration: Seconds, start: Second }

pub fn Plan.bytes(self) -> Int { @rate * @duration }

// What the scan will have produced by the end of this second.
pub fn Plan.bytes_by(self, time: Int) -> Int {
  claim result == produced(@rate, @duration, @start, time)

  if time < @start { return 0 }
  if time - @start >= @duration { @bytes() } else { @rate * (time - @start + 1) }
}

// One dataset's share of the storage. It has `taken` bytes already, grows as `promised`, and gives
// them all back at `expires`.
pub data Hold { taken: Bytes = 0, promised: Plan? = none, expires: Second? = none }

pub fn Hold.bytes_at(self, time: Int) -> Int {
  claim result == held(self, time)

  if @expires is some(expires) and time >= expires { return 0 }
  if @promised is some(plan) { max(@taken, plan.bytes_by(time)) } else { @taken }
}

// The most that this hold ever needs.
pub fn Hold.most(self) -> Int { max(@taken, @promised?.bytes() else 0) }

// ## What the claims mean by storage use

pub spec fn produced(rate: Int, duration: Int, start: Int, time: Int) -> Int {
  rate * max(0, min(time + 1 - start, duration))
}

pub spec fn held(hold: Hold, time: Int) -> Int {
  if hold.expires is some(expires) and expires <= time { return 0 }
  plan = hold.promised else return hold.taken
  max(hold.taken, produced(plan.rate, plan.duration, plan.start, time))
}

pub spec fn used(holds: [Hold], time: Int) -> Int { holds.sum(hold => held(hold, time)) }

// Whether storage overflows at `time` if this plan is moved to `start` and added to the holds.
pub spec fn overflows(holds: [Hold], capacity: Int, plan: Plan, start: Int, time: Int) -> Bool {
  used(holds, time) + produced(plan.rate, plan.duration, start, time) > capacity
}

// The bytes that have no room at `time` if this plan is added to the holds.
pub spec fn excess(holds: [Hold], capacity: Int, plan: Plan, time: Int) -> Int {
  used(holds, time) + produced(plan.rate, plan.duration, plan.start, time) - capacity
}

// ## The forecast

data Peak { time: Int, bytes: Int }

pub type Forecast { pub readonly holds: List<Hold>, peaks: List<Peak> }
  claim every peak in @peaks { peak.bytes == used(@holds, peak.time) }
  claim every peak in @peaks { peak.time == long_run or peak.time < last_second }
  claim has_time(@peaks, long_run)
  claim every hold in @holds {
    if hold.expires is some(expires) { has_time(@peaks, expires - 1) }
  }

spec fn has_time(peaks: [Peak], time: Int) -> Bool {
  any peak in peaks { peak.time == time }
}

pub fn Forecast.new(take holds: List<Hold>) -> Forecast {
  claim result.holds == old holds

  times = peak_times(holds)

  // Most holds have stopped growing, so they needn't be visited at each peak.
  growing = holds.filter(hold => hold.promised is not none)
  settled = settled_use(holds.filter(hold => hold.promised is none), times)
  peaks = List.filled_by(times.size, i => {
    Peak { time: times[i], bytes: settled[i] + use_at(growing, times[i]) }
  })

  prove every time: Int {
    used(holds, time)
      == used(growing, time) + used(holds.filter(hold => hold.promised is none), time)
  }

  Forecast { holds, peaks }
}

fn peak_times(holds: [Hold]) -> List<Int> {
  claim result.is_sorted() and result.has(long_run)
  claim every time in result { time == long_run or time < last_second }
  claim every hold in holds {
    if hold.expires is some(expires) { result.has(expires - 1) }
  }

  var times = holds.filter_map(hold => (try hold.expires) - 1)
  times.push(long_run)
  times.sort()
  times.dedup()
  times
}

// The use at each of these rising times, by holds that don't grow.
fn settled_use(holds: [Hold], times: [Int]) -> List<Int> {
  proved require times.is_sorted() and every time in times { time <= long_run }
  proved require every hold in holds { hold.promised is none }
  claim result.size == times.size
  claim every i in 0..times.size { result[i] == used(holds, times[i]) }

  by_expiry = holds.sorted_by(hold => hold.end())
  var totals = List<Int>(), expired = 0, left = by_expiry.sum(hold => hold.taken)
  for done, time in times {
    invariant totals.size == done and every i in 0..done { totals[i] == used(holds, times[i]) }
    invariant 0 <= expired <= by_expiry.size and left == by_expiry[expired..].sum(it => it.taken)

    while expired < by_expiry.size and by_expiry[expired].end() <= time {
      invariant 0 <= expired <= by_expiry.size and left == by_expiry[expired..].sum(it => it.taken)
      invariant every i in 0..expired { by_expiry[i].end() <= time }

      left -= by_expiry[expired].taken
      expired += 1
    }

    proof settled_split(by_expiry, expired, time)
    totals.push(left)
  }

  totals
}

fn Hold.end(self) -> Int {
  if @expires is some(expires) { expires } else { long_run + 1 }
}

fn use_at(holds: [Hold], time: Int) -> Int {
  claim result == used(holds, time)

  holds.sum(hold => hold.bytes_at(time))
}

// Adds a scan that has just been admitted, which is much cheaper than making a new forecast.
pub fn Forecast.promise(edit self, plan: Plan) {
  claim every time: Int {
    used(@holds, time)
      == used(old @holds, time) + produced(plan.rate, plan.duration, plan.start, time)
  }

  @holds.push(Hold { promised: plan })
  for edit peak in @peaks { peak.bytes += plan.bytes_by(peak.time) }
}

// The most that's ever in use.
pub fn Forecast.peak(self) -> Int {
  claim every time: Int { used(@holds, time) <= result }
  claim any time: Int { used(@holds, time) == result }

  highest = @peaks.max_by(peak => peak.bytes) else panic("the long run is always a peak")
  prove every time: Int { used(@holds, time) <= highest.bytes } by { peak_follows(self, time) }
  highest.bytes
}

// How many more bytes the storage would need for this plan to fit. It's 0 or less if it fits.
pub fn Forecast.shortfall(self, capacity: Bytes, plan: Plan) -> Int {
  claim every time: Int { excess(@holds, capacity, plan, time) <= result }
  claim any time: Int { excess(@holds, capacity, plan, time) == result }

  worst = @peaks.max_by(peak => peak.bytes + plan.bytes_by(peak.time))
    else panic("the long run is always a peak")
  prove every time: Int {
    excess(@holds, capacity, plan, time) <= excess(@holds, capacity, plan, worst.time)
  } by {
    peak_follows(self, time)
  }

  worst.bytes + plan.bytes_by(worst.time) - capacity
}

// The same, for just the times before one of the holds' expiries.
pub fn Forecast.shortfall_before(self, expiry: Second, capacity: Bytes, plan: Plan) -> Int {
  proved require any hold in @holds { hold.expires == expiry }
  claim every time: Int {
    if time < expiry { excess(@holds, capacity, plan, time) <= result }
  }

  claim any time: Int {
    time < expiry and excess(@holds, capacity, plan, time) == result
  }

  earlier = @peaks.filter(peak => peak.time < expiry)
  worst = earlier.max_by(peak => peak.bytes + plan.bytes_by(peak.time))
    else panic("there's a peak before each expiry")
  prove every time: Int {
    if time < expiry {
      excess(@holds, capacity, plan, time) <= excess(@holds, capacity, plan, worst.time)
    }
  } by {
    peak_follows(self, time)
  }

  worst.bytes + plan.bytes_by(worst.time) - capacity
}

// Returns the earliest start, from the plan's own on, at which it never runs out of space. Returns
// none if no scheduled expiry makes enough room.
pub fn Forecast.earliest_start(self, capacity: Bytes, plan: Plan) -> Second? {
  claim if result is some(start) {
    start >= plan.start and every time: Int { not overflows(@holds, capacity, plan, start, time) }
  }

  claim every start: Second {
    if start >= plan.start and (result is none or start < (result else 0)) {
      any time: Int { overflows(@holds, capacity, plan, start, time) }
    }
  }

  var start = plan.start
  spec var tightest = 0
  for peak in @peaks {
    // This is why no sooner start will do: they all overflow at the peak that last delayed it.
    invariant every sooner: Second {
      if plan.start <= sooner < start { overflows(@holds, capacity, plan, sooner, tightest) }
    }

    first = first_start(peak, capacity, plan) else return none

    if first > start {
      start = first
      spec tightest = peak.time
    }
  }

  prove every time: Int { not overflows(@holds, capacity, plan, start, time) } by {
    fits_at_peaks(self, capacity, plan, start, time)
  }

  start
}

// The first start at which the scan gets past this one peak.
fn first_start(peak: Peak, capacity: Bytes, plan: Plan) -> Second? {
  require peak.time == long_run or peak.time < last_second
  claim every start: Second {
    (result is some(first) and start >= first)
      == (peak.bytes + produced(plan.rate, plan.duration, start, peak.time) <= capacity)
  }

  spare = capacity - peak.bytes
  if spare >= plan.bytes() { return 0 }
  if spare < 0 or peak.time == long_run { return none }

  // By then, the scan may only have run for as long as the spare bytes last.
  max(0, peak.time + 1 - spare / plan.rate)
}

// ## Why the peaks are enough

// The first peak at or after this time.
spec fn next_peak(peaks: [Peak], time: Int) -> Int {
  claim result == long_run or (result >= time and has_time(peaks, result))
  claim every peak in peaks {
    if peak.time >= time { result <= peak.time }
  }

  last = peaks.last() else return long_run
  others = next_peak(peaks[..peaks.size - 1], time)
  if last.time >= time { min(last.time, others) } else { others }
}

proof fn peak_follows(forecast: Forecast, time: Int) {
  claim has_time(forecast.peaks, next_peak(forecast.peaks, time))
  claim used(forecast.holds, time) <= used(forecast.holds, next_peak(forecast.peaks, time))
}

proof fn fits_at_peaks(forecast: Forecast, capacity: Int, plan: Plan, start: Second, time: Int) {
  require every peak in forecast.peaks {
    not overflows(forecast.holds, capacity, plan, start, peak.time)
  }

  claim not overflows(forecast.holds, capacity, plan, start, time)

  peak_follows(forecast, time)
}

// ## Why `Forecast.new` may add up the holds in parts

proof fn settled_split(holds: [Hold], expired: Int, time: Int) {
  require 0 <= expired <= holds.size
  require every hold in holds[..expired] { held(hold, time) == 0 }
  require every hold in holds[expired..] { held(hold, time) == hold.taken }
  claim used(holds, time) == holds[expired..].sum(hold => hold.taken)
}
