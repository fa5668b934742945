import server/scenarios { wait }
import ./scenes {
  admin, admit, admitted, collect, declare, finished, moment, path_of, scientist, with_server,
}

test "an operator sees whose dataset is in the way, until it's collected" with scenarios {
  with_server(() => {
    (ann, bob, operator) = (scientist("ann"), scientist("bob"), admin())
    (large, _) = (finished(ann, 60), finished(bob, 5))
    expect operator.get("/delays").body == `{"datasets":[],"scans":[],"bookings":[]}`

    scan = path_of(declare(bob, 50, 1))
    seen = operator.get("/delays")
    expect seen.int_at("datasets.size") == 1 and "/scans/{seen.text_at("datasets.0.id")}" == large
    expect seen.text_at("datasets.0.owner") == "ann" and seen.int_at("datasets.0.bytes") == 60
    expect seen.int_at("datasets.0.scans_delayed") == 1
    expect "/scans/{seen.text_at("scans.0.id")}" == scan and seen.text_at("scans.0.owner") == "bob"
    expect seen.text_at("scans.0.delayed_by.0") == seen.text_at("datasets.0.id")
    expect seen.json_at("scans.0.earliest_start") == "null"
    expect seen.text_at("scans.0.earliest_start_if_collected").starts_with("2027-03-01T10:00")
    expect seen.int_at("scans.0.bytes_to_collect") == 15
    expect bob.get("/delays").status() == 403

    // The scan still has to wait for the expiry, but no more collecting would shorten that.
    expires_at = collect(ann, large).text_at("expires_at")
    later = operator.get("/delays")
    expect later.int_at("datasets.size") == 0
    expect later.text_at("scans.0.earliest_start") == expires_at
  })
}

test "datasets that only delay a scan together are all shown" with scenarios {
  with_server(() => {
    ann = scientist("ann")
    for bytes in [30, 2, 40, 20] { _ = finished(ann, bytes) }
    expect declare(ann, 70, 1).status() == 202

    seen = admin().get("/delays")
    expect seen.int_at("scans.0.bytes_to_collect") == 62 and seen.int_at("datasets.size") == 2
    expect (seen.int_at("datasets.0.bytes"), seen.int_at("datasets.1.bytes")) == (40, 30)
  })
}

test "each dataset that would be enough by itself is shown" with scenarios {
  with_server(() => {
    ann = scientist("ann")
    for bytes in [50, 30, 10, 9] { _ = finished(ann, bytes) }
    expect declare(ann, 11, 1).status() == 202
    expect admin().get("/delays").int_at("datasets.size") == 3
  })
}

test "a scan is only blamed once it has run its time" with scenarios {
  with_server(() => {
    ann = scientist("ann")
    expect declare(ann, 1, 90).status() == 201 and declare(ann, 20, 1).status() == 202
    expect admin().get("/delays").int_at("datasets.size") == 0
    wait(90s)
    expect admin().get("/delays").text_at("datasets.0.status") == "admitted"
  })
}

test "an overdue scan is named if finishing it would beat an expiry" with scenarios {
  with_server(() => {
    (ann, bob) = (scientist("ann"), scientist("bob"))
    expires_at = collect(bob, finished(bob, 40)).text_at("expires_at")
    overdue = admitted(ann, 60)
    expect scenes.upload(ann, overdue, "a", 10).status() == 201
    wait(10m)
    scan = path_of(declare(bob, 30, 1))

    seen = admin().get("/delays")
    expect seen.text_at("scans.0.earliest_start") == expires_at
    expect seen.int_at("datasets.size") == 1 and seen.text_at("datasets.0.owner") == "ann"
    expect seen.text_at("scans.0.earliest_start_if_collected").starts_with("2027-03-01T09:10")

    expect ann.post("{overdue}/finish", "").status() == 200
    expect collect(ann, overdue).status() == 200
    expect admit(bob, scan).status() == 200
  })
}

test "a small overdue scan is named, and a larger dataset that would expire too late isn't"
    with scenarios {
  with_server(() => {
    (ann, bob) = (scientist("ann"), scientist("bob"))
    expect collect(bob, finished(bob, 30)).status() == 200
    (_, overdue) = (finished(bob, 50), admitted(ann, 20))
    wait(10m)
    expect declare(bob, 20, 1).status() == 202

    seen = admin().get("/delays")
    expect seen.int_at("datasets.size") == 1 and seen.int_at("scans.0.delayed_by.size") == 1
    for field in ["datasets.0.id", "scans.0.delayed_by.0"] {
      expect "/scans/{seen.text_at(field)}" == overdue
    }
  })
}

test "a scan names its 20 largest blockers, and the report lists them all" with scenarios {
  with_server(() => {
    ann = scientist("ann")
    for _ in 0..21 { _ = admitted(ann, 4) }
    largest = admitted(ann, 16)
    wait(1s)
    for bytes in [4, 5] { expect declare(ann, bytes, 1).status() == 202 }

    seen = admin().get("/delays")
    expect seen.int_at("datasets.size") == 22 and seen.int_at("scans.0.delayed_by.size") == 20
    expect "/scans/{seen.text_at("scans.0.delayed_by.0")}" == largest
    expect seen.int_at("datasets.0.scans_delayed") == 2
    expect seen.int_at("datasets.21.scans_delayed") == 1
  })
}

test "a booking for the far future is shown once a scan has to wait" with scenarios {
  with_server(capacity: 1_000, () => {
    mistake = declare(scientist("ann"), 100, 10, moment("2072-01-08T00:00:00Z"))
    expect mistake.status() == 201
    expect admin().get("/delays").body == `{"datasets":[],"scans":[],"bookings":[]}`

    expect declare(scientist("bob"), 1, 1).status() == 202
    seen = admin().get("/delays")
    expect seen.int_at("datasets.size") == 0 and seen.int_at("bookings.size") == 1
    expect seen.json_at("bookings.0")
      == `{"id":`
        + mistake.json_at("id")
        + `,"owner":"ann","label":"ann's sample",`
        + `"start":"2072-01-08T00:00:00Z","bytes":1000}`
  })
}

test "bookings are largest first, then oldest, and leave out a scan that has run its time"
    with scenarios {
  with_server(capacity: 1_000, () => {
    (ann, in_an_hour) = (scientist("ann"), moment("2027-03-01T10:01:00Z"))
    scans = [200, 300, 200].map(bytes => path_of(declare(ann, bytes, 1, in_an_hour)))
    _ = admitted(ann, 100)
    wait(1m)
    (early, order, sizes) =
      each((350, [2, 1, 0], [350, 300, 200]), (150, [1, 0, 2], [300, 200, 200]))
    expect scenes.upload(ann, scans[2], "a", early).status() == 201
    expect declare(scientist("bob"), 550 - early, 1).status() == 202

    seen = admin().get("/delays")
    expect seen.int_at("bookings.size") == 3
    for i, n in order {
      expect "/scans/{seen.text_at("bookings.{i}.id")}" == scans[n]
      expect seen.int_at("bookings.{i}.bytes") == sizes[i]
    }
  })
}

// ## A model that collects datasets, and then tries every start at every second

type Few = Int where 0 <= it <= 5
type Time = Int where 0 <= it <= 20
type Kind = waiting | admitted | overdue | finished | collected

// `time` is its start, or a collected dataset's expiry. Either may have passed.
data Drawn { kind: Kind, rate: Few, seconds: Few, time: Time, stored: Time, incoming: Few }
type DrawnScans = List<Drawn> where it.size <= 12

const present = 8
const last_change = 20  // Nothing expires after this, so no later start is any better.
const horizon = 27      // By now every scan has run its time.

fn Drawn.scan(self) -> Scan {
  start = if @kind is :waiting | :admitted { @time } else { 0 }
  plan = Plan { rate: @rate + 1, duration: @seconds + 1, start }
  scan = Scan { owner: "ann", label: "bone", plan }
  match @kind {
    :waiting => scan
    :admitted => Scan { ..scan, stage: :admitted, stored: @stored, incoming: @incoming }
    :overdue => Scan { ..scan, stage: :admitted, stored: @stored / 2 }
    :finished => Scan { ..scan, stage: :finished(present), stored: @stored }
    :collected => Scan { ..scan, stage: :collected(@time), stored: @stored }
  }
}

data World { scans: List<Scan>, capacity: Int, retention: Int }

fn written(plan: Plan, start: Int, time: Int) -> Int {
  plan.rate * (time - start + 1).clamp(0, plan.duration)
}

fn model_use(scans: [Scan], time: Int) -> Int {
  scans.sum(scan => match scan.stage {
    :admitted => max(scan.stored + scan.incoming, written(scan.plan, scan.plan.start, time))
    :collected(expires) if expires <= time => 0
    else => scan.stored + scan.incoming
  })
}

fn World.size_of(self, n: Int) -> Int { model_use([@scans[n]], horizon) }

// The plan's earliest start, once the scans with these numbers have been collected.
fn World.start_after(self, collected: [Int], plan: Plan) -> Second? {
  var scans = copy @scans
  for n in collected { scans[n].stage = :collected(present + @retention) }
  for start in max(plan.start, present)..=last_change {
    needs = List.filled_by(horizon, time => model_use(scans, time) + written(plan, start, time))
    if needs.all(bytes => bytes <= @capacity) { return start }
  }

  none
}

fn World.numbers_where(self, keep: fn(Scan) -> Bool) -> List<Int> {
  List.filled_by(@scans.size, n => n).filter(n => keep(@scans[n]))
}

fn World.largest_uncollected(self) -> List<Int> {
  ended = @numbers_where(scan => {
    scan.stage is :finished(_)
      or (scan.stage is :admitted and scan.plan.start + scan.plan.duration <= present)
  })

  ended.filter(n => @size_of(n) > 0).sorted_by(n => -@size_of(n))
}

fn World.largest_booked(self) -> List<Int> {
  booked = @numbers_where(scan => {
    scan.stage is :admitted and present < scan.plan.start + scan.plan.duration
  })

  booked.sorted_by(n => (-@size_of(n), n))
}

fn World.blockers(self, plan: Plan) -> List<Int> {
  all = @largest_uncollected()
  (earliest, best) = (@start_after([], plan), @start_after(all, plan))
  var together = copy all
  for smallest in all.reversed() {
    others = together.filter(n => n != smallest)
    if @start_after(others, plan) == best { together = others }
  }

  all.filter(n => together.has(n) or @start_after([n], plan) != earliest)
}

fn number(id: Str) -> Int { id.to_int() else panic("it's a scan's number") }

fn check_report(drawn: [Drawn], spare: Int, retention: Int) {
  scans = drawn.map(each => each.scan())
  peak = List.filled_by(horizon, time => model_use(scans, time - 1)).max() else 0
  world = World { scans, capacity: peak + spare, retention }
  var state = State { capacity: world.capacity, retention }
  for n, scan in scans { state.scans.put(n.zero_pad(2), scan) }

  found = report(state, Moment.from_seconds(present) + 500ms)
  expect found.uncollected.map(dataset => number(dataset.id)) == world.largest_uncollected()
  expect found.delays.map(delay => number(delay.id)) == world.numbers_where(scan => {
    scan.stage is :waiting and world.start_after([], scan.plan) != max(scan.plan.start, present)
  })

  booked = if found.delays.is_empty() { List<Int>() } else { world.largest_booked() }
  expect found.bookings.map(booking => (number(booking.id), booking.bytes))
    == booked.map(n => (n, world.size_of(n)))

  for delay in found.delays {
    plan = scans[number(delay.id)].plan
    named = delay.blockers(scans.size).map(rank => number(found.uncollected[rank].id))
    expect delay.earliest == world.start_after([], plan)
    expect named == world.blockers(plan)
    expect delay.if_collected == world.start_after(world.largest_uncollected(), plan)
    expect delay.if_collected == world.start_after(named, plan)

    best = delay.if_collected else horizon
    needs = List.filled_by(horizon, time => model_use(scans, time) + written(plan, best, time))
    expect delay.bytes_to_collect == max(0, (needs.max() else 0) - world.capacity)
  }
}

test "the report agrees with the model" (others: DrawnScans, wanted: Drawn, spare: Few, kept: Few) {
  // The same scan waits for now and for its drawn start, so that most worlds have a delay.
  waiting = Drawn { ..wanted, kind: :waiting }
  check_report(others + [waiting, Drawn { ..waiting, time: 0 }], spare, retention: kept + 1)
}
