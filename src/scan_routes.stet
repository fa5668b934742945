// The routes by which scientists take a scan from its declaration to its collection.
import json { Json }
import time { Timestamp }
import server/http { Request, Response, SignedIn }
import server/jobs
import server/rules
import server/saved_state { Tx }
import server/verbs { Verbs }
import ./access { Scientist }
import ./admission
import ./collection
import ./forecast { Plan }
import ./queue
import ./removal
import ./replies
import ./room
import ./scan { FileLimit, Label, Scan, max_files_each }
import ./state { State, database }
import ./units { Rate, Seconds }

pub fn add_routes(edit router: http.Router<Text>) {
  router.write("POST /scans", declare)
  router.read("GET /scans", list)
  router.read("GET /scans/:id", show)
  router.write("POST /scans/:id/admit", admit)
  router.write("DELETE /scans/:id", cancel)
  router.write("POST /scans/:id/finish", finish)
  router.write("POST /scans/:id/unconfirm", unconfirm)

  // This has room for a checksum of every file.
  router.with(http.Options { max_body: 4_000_000 }, group => {
    group.write("POST /scans/:id/confirm", confirm)
  })

  router.background(() => room.keep_catching_up())
  router.background(() => {
    jobs.when_due(
      database,
      state => state.scans.times(it => it.removal),
      (state, tx, id) => removal.take_step(edit state, tx.now, id),
    )
  })
}

// A scan that wasn't admitted gets 202, so that a script can tell by the status alone.
fn decision(state: State, tx: Tx, id: Str, if_admitted: u16) -> Response {
  shown = replies.own_scan(state, tx.user_id, tx.now, id)
  http.json_of(if shown.earliest_start is none { if_admitted } else { 202 }, shown)
}

data NewScan is Json {
  label: Label,
  bytes_per_second: Rate,
  seconds: Seconds,
  start: Timestamp?,
  latest_start: Timestamp?,
  max_files: FileLimit?,
}

fn declare(scientist: Scientist, request: Request, new: NewScan) -> Response {
  database.write(request, scientist.caller, (state, tx) => {
    queue.check_served(state)
    id = tx.new_id()
    save_new_scan(edit state, tx, id, new)
  })
}

fn save_new_scan(edit state: State, tx: Tx, id: Str, new: NewScan) -> Response {
  claim succeeds
    == (admission.is_in_order(units.start_from(new.start, tx.now), new.latest_start)
      and admission.is_within_limits(
        old state,
        tx.user_id,
        new.bytes_per_second * new.seconds,
        new.max_files else 10_000,
      ))

  // The scan is the one in the request, and the status says truly whether it was admitted.
  spec asked = Scan {
    owner: tx.user_id,
    label: new.label,
    plan: Plan {
      rate: new.bytes_per_second,
      duration: new.seconds,
      start: units.start_from(new.start, tx.now),
    },
    max_files: new.max_files else 10_000,
  }

  claim if succeeds {
    state.scans.row(id) is some(scan)
      and admission.is_decision(
        old state,
        tx.now,
        asked,
        new.latest_start?.moment().seconds(),
        scan,
      )
      and result.status == if scan.stage is :admitted { 201 } else { 202 }
  }

  start = units.start_from(new.start, tx.now)
  plan = Plan { rate: new.bytes_per_second, duration: new.seconds, start }
  max_files = new.max_files else max_files_each
  admission.declare(edit state, tx, id, new.label, plan, max_files, new.latest_start)
  decision(state, tx, id, if_admitted: 201)
}

data NewStart is Json { start: Timestamp?, latest_start: Timestamp? }

fn admit(scientist: Scientist, request: Request, id: Str, new: NewStart) -> Response {
  database.write(request, scientist.caller, (state, tx) => {
    queue.check_served(state)
    save_new_start(edit state, tx, id, new)
  })
}

fn save_new_start(edit state: State, tx: Tx, id: Str, new: NewStart) -> Response {
  spec start = units.start_from(new.start, tx.now)
  claim succeeds
    == (admission.is_own_waiting_scan(old state, tx.user_id, id)
      and admission.is_in_order(start, new.latest_start))
  claim if succeeds and (old state).scans.row(id) is some(was) {
    state.scans.row(id) is some(scan)
      and admission.is_decision(
        old state,
        tx.now,
        Scan { ..was, plan: Plan { ..was.plan, start } },
        new.latest_start?.moment().seconds(),
        scan,
      )
      and result.status == if scan.stage is :admitted { 200 } else { 202 }
  }

  admission.admit(edit state, tx, id, units.start_from(new.start, tx.now), new.latest_start)
  decision(state, tx, id, if_admitted: 200)
}

fn cancel(caller: SignedIn<Text>, request: Request, id: Str) -> Response {
  room.write(request, caller, (state, tx) => {
    admission.cancel(edit state, tx, id)
    http.empty(204)
  })
}

fn finish(caller: SignedIn<Text>, request: Request, id: Str) -> Response {
  room.write(request, caller, (state, tx) => {
    tx.allow_when_full()  // This and `confirm` are how space gets freed.
    collection.finish(edit state, tx, id)
    http.json_of(200, replies.own_scan(state, tx.user_id, tx.now, id))
  })
}

data Checksums is Json { sha256: Map<Text, Text> }

fn confirm(
  caller: SignedIn<Text>,
  request: Request,
  id: Str,
  sent: http.Later<Checksums>,
) -> Response {
  // A request needs twice its own memory while it waits for the store, so the checksums aren't kept
  // for that long. They're read here so that a bad body holds up nobody, and again in the change.
  _ = sent.read()
  room.write(request, caller, (state, tx) => {
    tx.allow_when_full()
    collection.confirm(edit state, tx, id, sent.read().sha256)
    http.json_of(200, replies.own_scan(state, tx.user_id, tx.now, id))
  })
}

fn unconfirm(caller: SignedIn<Text>, request: Request, id: Str) -> Response {
  // A stored reply would say that the files stay, though they may have been confirmed again since.
  database.write(request, rules.caller(caller).ignore_idempotency_key(), (state, tx) => {
    tx.allow_when_full()  // The dataset could expire before the disk has room.
    collection.unconfirm(edit state, tx, id)
    http.json_of(200, replies.own_scan(state, tx.user_id, tx.now, id))
  })
}

fn show(caller: SignedIn<Text>, request: Request, id: Str) -> replies.ScanView {
  now = Clock.now()
  database.read(request, state => replies.own_scan(state, caller.id, now, id))
}

fn list(caller: SignedIn<Text>, request: Request) -> replies.ScanList {
  now = Clock.now()
  database.read(request, state => replies.own_scans(state, caller.id, now))
}
