// What it means for the delay report to be true. None of this runs.
part of delays

// ## The datasets

spec fn is_uncollected(scan: Scan, now: Int) -> Bool {
  has_ended = scan.stage is :finished(_)
    or (scan.stage is :admitted and scan.plan.start + scan.plan.duration <= now)
  has_ended and size_of(scan) > 0
}

spec fn size_of(scan: Scan) -> Int {
  promised = if scan.stage is :admitted { scan.plan.rate * scan.plan.duration } else { 0 }
  max(scan.stored + scan.incoming + scan.mending, promised)
}

spec fn is_true_dataset(dataset: Dataset, now: Int) -> Bool {
  is_uncollected(dataset.scan, now)
    and dataset.frees.in_all == size_of(dataset.scan)
    and dataset.frees.at_once
      == size_of(dataset.scan) - dataset.scan.stored - dataset.scan.incoming - dataset.scan.mending
}

// The list has every uncollected dataset once, and no others.
spec fn lists_uncollected(state: State, now: Int, datasets: [Dataset]) -> Bool {
  (every id: Text {
    if state.scans.row(id) is some(scan) and is_uncollected(scan, now) {
      any dataset in datasets { dataset.id == id }
    }
  })
    and (every dataset in datasets {
      state.scans.row(dataset.id) == dataset.scan and is_true_dataset(dataset, now)
    })
    and every j in 0..datasets.size {
      every i in 0..j { datasets[i].id != datasets[j].id }
    }
}

spec fn is_largest_first(datasets: [Dataset]) -> Bool {
  every j in 0..datasets.size {
    every i in 0..j { datasets[i].frees.in_all >= datasets[j].frees.in_all }
  }
}

// The room that the report counts on is just what forecasts gain once the scan is collected.
pub proof fn collecting_frees_its_room(dataset: Dataset, now: Second, expiry: Second, time: Int) {
  require is_true_dataset(dataset, now) and time >= now
  claim held(Scan { ..dataset.scan, stage: :collected(expiry) }.hold(), time)
    == held(dataset.scan.hold(), time) - Total.of(dataset.frees).at(time, expiry)
}

// ## The bookings

spec fn is_booked(scan: Scan, now: Int) -> Bool {
  scan.stage is :admitted and now < scan.plan.start + scan.plan.duration
}

// The list has every booked scan and no others, with the largest first.
spec fn lists_bookings(state: State, now: Int, bookings: [Booking]) -> Bool {
  (every id: Text {
    if state.scans.row(id) is some(scan) and is_booked(scan, now) {
      any booking in bookings { booking.id == id }
    }
  })
    and (every booking in bookings {
      state.scans.row(booking.id) == booking.scan
        and is_booked(booking.scan, now)
        and booking.bytes == size_of(booking.scan)
    })
    and every j in 0..bookings.size {
      every i in 0..j { bookings[i].bytes >= bookings[j].bytes }
    }
}

// ## The delays

spec fn first_start(scan: Scan, now: Int) -> Int { max(scan.plan.start, now) }

spec fn is_delayed(state: State, now: Int, scan: Scan) -> Bool {
  scan.stage is :waiting and not state.has_room(scan.plan, first_start(scan, now))
}

// The list has every delayed scan, and no others.
spec fn lists_delayed(state: State, now: Int, delays: [Delay]) -> Bool {
  (every id: Text {
    if state.scans.row(id) is some(scan) and is_delayed(state, now, scan) {
      any delay in delays { delay.id == id }
    }
  })
    and every delay in delays {
      state.scans.row(delay.id) == delay.scan and is_delayed(state, now, delay.scan)
    }
}

// Whether the plan would fit at `start`, if datasets with this much room were collected now.
spec fn would_fit(state: State, now: Int, freed: Total, plan: Plan, start: Int) -> Bool {
  every time: Int {
    state.used_at(time) + produced(plan.rate, plan.duration, start, time)
      <= state.capacity + freed.at(time, now + state.retention)
  }
}

// Whether the scan could then start sooner than this.
spec fn would_beat(state: State, now: Int, freed: Total, scan: Scan, than: Int?) -> Bool {
  any start: Second {
    start >= first_start(scan, now)
      and is_sooner(start, than)
      and would_fit(state, now, freed, scan.plan, start)
  }
}

spec fn is_true_delay(state: State, now: Int, rooms: [Room], delay: Delay) -> Bool {
  has_true_starts(state, now, rooms, delay) and has_true_reasons(state, now, rooms, delay)
}

// Collecting the group gives the start `if_collected`, and collecting everything gives none sooner.
spec fn has_true_starts(state: State, now: Int, rooms: [Room], delay: Delay) -> Bool {
  group = total_of_group(rooms, delay.reasons)
  first = first_start(delay.scan, now)
  state.is_earliest(delay.scan.plan, first, delay.earliest)
    and not would_beat(state, now, total_of_all(rooms), delay.scan, delay.if_collected)
    and (delay.if_collected is none
      or (delay.if_collected is some(best)
        and best >= first
        and would_fit(state, now, group, delay.scan.plan, best)))
}

// Each dataset that would help alone is named. Any other that's named is needed by its group.
spec fn has_true_reasons(state: State, now: Int, rooms: [Room], delay: Delay) -> Bool {
  group = total_of_group(rooms, delay.reasons)
  delay.reasons.size == rooms.size and every rank, room in rooms {
    match delay.reasons[rank] {
      :in_group => delay.if_collected is some(best)
        and is_sooner(best, delay.earliest)
        and not would_fit(state, now, group.without(room), delay.scan.plan, best)
      :alone => would_beat(state, now, Total.of(room), delay.scan, delay.earliest)
      :not_named => not would_beat(state, now, Total.of(room), delay.scan, delay.earliest)
    }
  }
}
