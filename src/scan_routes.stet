// The routes by which scientists take a scan from its declaration to its collection.
import json { Json }
import time { Timestamp }
import server/http { Request, Response, SignedIn }
import server/jobs
import server/saved_state
import server/verbs { Verbs }
import ./access { Scientist }
import ./admission
import ./collection
import ./forecast { Forecast, Plan }
import ./scan { Label, Scan, status }
import ./state { State, database }
import ./units { Rate, Seconds }

pub fn add_routes(edit router: http.Router<Text>) {
  router.write("POST /scans", declare)
  router.read("GET /scans", list)
  router.read("GET /scans/:id", show)
  router.write("POST /scans/:id/admit", admit)
  router.write("DELETE /scans/:id", cancel)
  router.write("POST /scans/:id/finish", finish)

  // This has room for a checksum of every file.
  router.with(http.Options { max_body: 4_000_000 }, group => {
    group.write("POST /scans/:id/confirm", confirm)
  })

  router.background(() => {
    jobs.when_due(
      database,
      state => state.scans.times(it => it.removal),
      (state, tx, id) => collection.release(edit state, tx.now, id),
    )
  })
}

data ScanView {
  id: Text,
  label: Text,
  status: Text,
  bytes_per_second: Int,
  seconds: Int,
  bytes: Int,
  stored: Int,
  files: Int,
  start: Timestamp,
  earliest_start: Timestamp?? = none,  // only while it waits, and null if no start fits yet
  expires_at: Timestamp? = none,
}

ScanView is Json

fn view(state: State, forecast: Forecast, now: Moment, id: Str, scan: Scan) -> ScanView {
  var shown = ScanView {
    id,
    label: scan.label,
    status: status(scan.stage),
    bytes_per_second: scan.plan.rate,
    seconds: scan.plan.duration,
    bytes: scan.plan.bytes(),
    stored: scan.stored,
    files: state.files.count_under(id),
    start: units.timestamp(scan.plan.start),
  }

  if scan.stage is :waiting {
    earliest = forecast.earliest_start(state.capacity, scan.wanted_plan(units.second_of(now)))
    shown.earliest_start = some(earliest.map(units.timestamp))
  }

  if scan.stage is :collected(expires) { shown.expires_at = units.timestamp(expires) }
  shown
}

fn own_view(state: State, user_id: Str, now: Moment, id: Str) -> ScanView {
  view(state, state.forecast(), now, id, access.own_scan(state, user_id, id))
}

// A scan that wasn't admitted gets 202, so that a script can tell by the status alone.
fn decision(state: State, tx: saved_state.Tx, id: Str, if_admitted: u16) -> Response {
  shown = own_view(state, tx.user_id, tx.now, id)
  http.json_of(if shown.earliest_start is none { if_admitted } else { 202 }, shown)
}

data NewScan is Json { label: Label, bytes_per_second: Rate, seconds: Seconds, start: Timestamp? }

fn declare(scientist: Scientist, request: Request, new: NewScan) -> Response {
  database.write(request, scientist.caller, (state, tx) => {
    start = units.start_from(new.start, tx.now)
    plan = Plan { rate: new.bytes_per_second, duration: new.seconds, start }
    id = tx.new_id()
    admission.declare(edit state, tx, id, new.label, plan)
    decision(state, tx, id, if_admitted: 201)
  })
}

data NewStart is Json { start: Timestamp? }

fn admit(scientist: Scientist, request: Request, id: Str, new: NewStart) -> Response {
  database.write(request, scientist.caller, (state, tx) => {
    admission.admit(edit state, tx, id, units.start_from(new.start, tx.now))
    decision(state, tx, id, if_admitted: 200)
  })
}

fn cancel(caller: SignedIn<Text>, request: Request, id: Str) -> Response {
  database.write(request, caller, (state, tx) => {
    admission.cancel(edit state, tx, id)
    http.empty(204)
  })
}

fn finish(caller: SignedIn<Text>, request: Request, id: Str) -> Response {
  database.write(request, caller, (state, tx) => {
    tx.allow_when_full()  // This and `confirm` are how space gets freed.
    collection.finish(edit state, tx, id)
    http.json_of(200, own_view(state, tx.user_id, tx.now, id))
  })
}

data Checksums is Json { sha256: Map<Text, Text> }

fn confirm(caller: SignedIn<Text>, request: Request, id: Str, sent: Checksums) -> Response {
  database.write(request, caller, (state, tx) => {
    tx.allow_when_full()
    collection.confirm(edit state, tx, id, sent.sha256)
    http.json_of(200, own_view(state, tx.user_id, tx.now, id))
  })
}

fn show(caller: SignedIn<Text>, request: Request, id: Str) -> ScanView {
  now = Clock.now()
  database.read(request, state => own_view(state, caller.id, now, id))
}

data ScanList is Json { scans: List<ScanView> }

fn list(caller: SignedIn<Text>, request: Request) -> ScanList {
  now = Clock.now()
  database.read(request, state => {
    forecast = state.forecast()
    rows = state.scans.all_with_key(it => it.owner, caller.id)
    ScanList { scans: rows.map(row => view(state, forecast, now, row.key(), row.value())) }
  })
}
