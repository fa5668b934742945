fn scan(rate: Rate, duration: Seconds, start: Second) -> Plan { Plan { rate, duration, start } }

fn earliest(holds: List<Hold>, plan: Plan) -> Second? { Forecast(holds).earliest_start(100, plan) }

test "a scan may fill the storage to the last byte" {
  expect earliest([], scan(10, 10, 7)) == 7
  expect earliest([], scan(101, 1, 7)) is none
}

test "a scan may start before an expiry that it only needs later" {
  collected = Hold { taken: 70, expires: 50 }
  expect earliest([collected], scan(10, 8, 0)) == 47
  expect earliest([collected], scan(40, 2, 0)) == 50
  expect earliest([collected], scan(10, 3, 0)) == 0
}

test "data with no expiry is never counted on" {
  expect earliest([Hold { taken: 70 }], scan(31, 1, last_second)) is none
}

test "a scan can't use space that's promised for later, since its own data may stay" {
  expect earliest([Hold { promised: scan(10, 7, 1_000_000) }], scan(31, 1, 0)) is none
}

test "expiries may tie, and come in any order" {
  holds: List<Hold> = [
    Hold { taken: 40, expires: 90 },
    Hold { taken: 30, expires: 20 },
    Hold { taken: 30, expires: 20 },
  ]

  expect earliest(holds, scan(60, 1, 0)) == 20
  expect earliest(holds, scan(61, 1, 0)) == 90
}

// ## A model that steps through every second

type Small = Int where 0 <= it <= 12
data SmallPlan { rate: Small, duration: Small, start: Small }
data SmallHold { taken: Small, promised: SmallPlan?, expires: Small? }

const model_seconds = 40

fn SmallPlan.plan(self) -> Plan { scan(@rate + 1, @duration + 1, @start) }

fn SmallHold.hold(self) -> Hold {
  Hold {
    taken: @taken,
    promised: @promised?.plan(),
    expires: if @expires is some(time) { time } else { none },
  }
}

// It begins at second -1, when every hold still has what it has taken.
fn model_peak(holds: [Hold]) -> Int {
  var totals = List.filled(model_seconds + 1, 0)
  for hold in holds {
    var written = 0
    for time in -1..(hold.expires else model_seconds) {
      if hold.promised is some(plan) and plan.start <= time < plan.start + plan.duration {
        written += plan.rate
      }

      totals[time + 1] += max(written, hold.taken)
    }
  }

  totals.max() else 0
}

test "the forecast agrees with the model" (small: List<SmallHold>, wanted: SmallPlan, spare: u8) {
  holds = small.map(each => each.hold())
  plan = wanted.plan()
  capacity = model_peak(holds) + spare

  var expected: Second? = none
  for start in reverse plan.start..=13 {
    added = Hold { promised: Plan { ..plan, start } }
    if model_peak(holds + [added]) <= capacity { expected = start }
  }

  expect Forecast(holds).earliest_start(capacity, plan) == expected
}

test "the peak agrees with the model" (small: List<SmallHold>) {
  holds = small.map(each => each.hold())
  expect Forecast(holds).peak() == model_peak(holds)
}
