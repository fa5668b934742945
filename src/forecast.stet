// Projects storage use over time, and finds the earliest start at which a scan fits.
//
// Use only ever falls when a dataset expires. So it peaks in the last second before an expiry, or
// else in the long run, and those are the only times that have to be looked at.
import ./units { Bytes, Rate, Second, Seconds, last_second, max_duration }

// A time by which every scan has ended and every expiry has passed.
const long_run = last_second + max_duration

pub data Plan { rate: Rate, duration: Seconds, start: Second }

pub fn Plan.bytes(self) -> Size { @rate * @duration }

// What the scan will have produced by the end of this second.
pub fn Plan.bytes_by(self, time: Int) -> Size {
  claim result == produced(@rate, @duration, @start, time)

  if time < @start { return 0 }
  if time - @start >= @duration { @bytes() } else { @rate * (time - @start + 1) }
}

// One dataset's share of the storage. It has `taken` bytes already, grows as `promised`, and gives
// them all back at `expires`.
pub data Hold { taken: Bytes = 0, promised: Plan? = none, expires: Second? = none }

pub fn Hold.bytes_at(self, time: Int) -> Size {
  claim result == held(self, time)

  if @expires is some(expires) and time >= expires { return 0 }
  if @promised is some(plan) { max(@taken, plan.bytes_by(time)) } else { @taken }
}

// The most that this hold ever needs.
pub fn Hold.most(self) -> Size { max(@taken, @promised?.bytes() else 0) }

// ## What the claims mean by storage use

pub spec fn produced(rate: Int, duration: Int, start: Int, time: Int) -> Int {
  rate * max(0, min(time + 1 - start, duration))
}

pub spec fn held(hold: Hold, time: Int) -> Int {
  if hold.expires is some(expires) and expires <= time { return 0 }
  plan = hold.promised else return hold.taken
  max(hold.taken, produced(plan.rate, plan.duration, plan.start, time))
}

pub spec fn used(holds: [Hold], time: Int) -> Int { holds.sum(hold => held(hold, time)) }

// Whether storage overflows at `time` if this plan is moved to `start` and added to the holds.
pub spec fn overflows(holds: [Hold], capacity: Int, plan: Plan, start: Int, time: Int) -> Bool {
  used(holds, time) + produced(plan.rate, plan.duration, start, time) > capacity
}

// ## The forecast

data Peak { time: Int, bytes: Int }

pub type Forecast { pub readonly holds: List<Hold>, peaks: List<Peak> }
  claim every peak in @peaks { peak.bytes == used(@holds, peak.time) }

pub fn Forecast.new(take holds: List<Hold>) -> Forecast {
  var peaks = List<Peak>()
  peaks.push(Peak { time: long_run, bytes: use_at(holds, long_run) })
  for hold in holds {
    expires = hold.expires else continue
    peaks.push(Peak { time: expires - 1, bytes: use_at(holds, expires - 1) })
  }

  Forecast { holds, peaks }
}

fn use_at(holds: [Hold], time: Int) -> Int {
  claim result == used(holds, time)

  holds.sum(hold => hold.bytes_at(time))
}

// The most that's ever in use.
pub fn Forecast.peak(self) -> Int {
  var most = 0
  for peak in @peaks { most = max(most, peak.bytes) }
  most
}

// Returns the earliest start, from the plan's own on, at which it never runs out of space. Returns
// none if no scheduled expiry makes enough room.
pub fn Forecast.earliest_start(self, capacity: Bytes, plan: Plan) -> Second? {
  var start = plan.start
  for peak in @peaks {
    spare = capacity - peak.bytes
    if spare >= plan.bytes() { continue }
    if spare < 0 or peak.time == long_run { return none }

    // The scan may only have run for as long as the spare bytes last.
    start = max(start, peak.time + 1 - spare / plan.rate)
  }

  start
}
