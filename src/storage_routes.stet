// The routes that report on the storage as a whole.
import json { Json }
import time { Timestamp }
import server/http { Request }
import server/members
import server/verbs { Verbs }
import ./access { Operator, Scientist }
import ./delays { Booking, Dataset, Delay, Report }
import ./forecast { Plan }
import ./scan { Scan, status }
import ./state { database }
import ./units { Rate, Seconds }
import ./ledger
import ./queue
import ./replies

pub fn add_routes(edit router: http.Router<Text>) {
  router.read("GET /storage", storage)
  router.read("GET /forecast", try_plan)
  router.read("GET /delays", show_delays)
}

fn storage(_: Scientist, request: Request) -> ledger.Ledger {
  database.read(request, state => ledger.of(state))
}

data Question is http.Query { bytes_per_second: Rate, seconds: Seconds, start: Timestamp? }

fn try_plan(_: Scientist, request: Request, asked: Question) -> replies.Answer {
  start = units.start_from(asked.start, Clock.now())
  plan = Plan { rate: asked.bytes_per_second, duration: asked.seconds, start }
  database.read(request, state => replies.try_plan(state, plan))
}

data DatasetView {
  id: Text,
  owner: Text,
  label: Text,
  status: Text,
  bytes: Int,
  ended_at: Timestamp,
  scans_delayed: Int,
}

data DelayView {
  id: Text,
  owner: Text,
  label: Text,
  bytes: Int,
  start: Timestamp,
  latest_start: Timestamp?,
  queue_position: Int?,
  earliest_start: Timestamp?,
  earliest_start_if_collected: Timestamp?,
  bytes_to_collect: Int,
  delayed_by: List<Text>,
}

DelayView is Json { writes_null = true }

data BookingView { id: Text, owner: Text, label: Text, start: Timestamp, bytes: Int }

data DelaysView is Json {
  datasets: List<DatasetView>,
  scans: List<DelayView>,
  bookings: List<BookingView>,
}

// Thousands of scans could each be delayed by thousands of datasets.
const max_named_blockers = 20

fn show_delays(_: Operator, request: Request) -> DelaysView {
  (now, everyone) = (Clock.now(), database.members())
  database.read(request, state => {
    (report, positions) = (delays.report(state, now), queue.positions(state, now))
    DelaysView {
      datasets: datasets_in_the_way(report, everyone),
      scans: report.delays.map(delay => delay_view(report.uncollected, delay, positions, everyone)),
      bookings: report.bookings.map(booking => booking_view(booking, everyone)),
    }
  })
}

fn datasets_in_the_way(report: Report, everyone: members.Members) -> List<DatasetView> {
  // A dataset is listed if it delays some scan, and only then.
  claim every rank, dataset in report.uncollected {
    if report.delays.any(delay => delay.names(rank)) {
      any shown in result { shown.id == dataset.id }
    }
  }

  claim every shown in result {
    any rank, dataset in report.uncollected {
      shown.id == dataset.id and report.delays.any(delay => delay.names(rank))
    }
  }

  var datasets = List<DatasetView>()
  for rank, dataset in report.uncollected {
    scans_delayed = report.delays.count(delay => delay.names(rank))
    if scans_delayed == 0 { continue }
    datasets.push(DatasetView {
      id: dataset.id,
      owner: owner_name(everyone, dataset.scan),
      label: dataset.scan.label,
      status: status(dataset.scan.stage),
      bytes: dataset.frees.in_all,
      ended_at: units.timestamp(dataset.ended),
      scans_delayed,
    })
  }

  datasets
}

fn delay_view(
  uncollected: [Dataset],
  delay: Delay,
  positions: Map<Text, Int>,
  everyone: members.Members,
) -> DelayView {
  DelayView {
    id: delay.id,
    owner: owner_name(everyone, delay.scan),
    label: delay.scan.label,
    bytes: delay.scan.plan.bytes(),
    start: units.timestamp(delay.scan.plan.start),
    latest_start: delay.scan.entry.map(entry => units.timestamp(entry.latest_start)),
    queue_position: positions.get(delay.id),
    earliest_start: delay.earliest.map(units.timestamp),
    earliest_start_if_collected: delay.if_collected.map(units.timestamp),
    bytes_to_collect: delay.bytes_to_collect,
    delayed_by: delay.blockers(max_named_blockers).map(rank => uncollected[rank].id),
  }
}

fn booking_view(booking: Booking, everyone: members.Members) -> BookingView {
  BookingView {
    id: booking.id,
    owner: owner_name(everyone, booking.scan),
    label: booking.scan.label,
    start: units.timestamp(booking.scan.plan.start),
    bytes: booking.bytes,
  }
}

// A member who joined after the request began has no name in `everyone` yet, and is shown by id.
fn owner_name(everyone: members.Members, scan: Scan) -> Text {
  everyone.get(scan.owner)?.name else scan.owner
}
