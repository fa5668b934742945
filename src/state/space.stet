// How much of the capacity the scans need, at each time.
part of state

// The bytes that all scans have or were promised at this time.
pub spec fn State.used_at(self, time: Int) -> Int {
  @scans.entries().sum(entry => held(entry.1.hold(), time))
}

pub spec fn State.never_overflows(self) -> Bool {
  every time: Int { @used_at(time) <= @capacity }
}

// Whether a scan with this plan's rate and duration would fit at every time, if it began at
// `start`.
pub spec fn State.has_room(self, plan: Plan, start: Int) -> Bool {
  every time: Int {
    @used_at(time) + produced(plan.rate, plan.duration, start, time) <= @capacity
  }
}

// Whether `offer` is the first start with room, of those from `first` on, or none if none has room.
pub spec fn State.is_earliest(self, plan: Plan, first: Int, offer: Int?) -> Bool {
  (offer is none or (offer is some(start) and start >= first and @has_room(plan, start)))
    and every other: Second {
      if other >= first and is_sooner(other, offer) { not @has_room(plan, other) }
    }
}

// Any start is sooner than none at all.
pub spec fn is_sooner(start: Int, than: Int?) -> Bool {
  other = than else return true
  start < other
}

pub spec fn held_by(row: Scan?, time: Int) -> Int {
  scan = row else return 0
  held(scan.hold(), time)
}

pub fn State.forecast(self) -> Forecast {
  claim every time: Int { used(result.holds, time) == @used_at(time) }

  Forecast(@map_scans((_, scan) => scan.hold()))
}

// Whether every stored and promised byte has room, at every time.
pub fn State.fits(self) -> Bool {
  claim result == @never_overflows()

  @forecast().peak() <= @capacity
}

pub proof fn new_state_never_overflows() { claim State {}.never_overflows() }
