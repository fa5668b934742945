import cores
import tasks
import time
import server/scenarios {
  DiskFault, Reply, TestClient, count_files_containing, day, kill, move_clock, start, wait,
}
import ./forecast { Plan }
import ./scenes {
  admin, admitted, admitted_from, collect, contents, declare, declare_until, files_counted,
  finished, ledger, next_second, path_of, queued, scientist, time_at, upload, with_scientists,
  with_server,
}

with scenarios

test "finishing gives up the rest of the promise, and ends the uploads" {
  with_server(() => {
    (ann, bo) = (scientist("ann"), scientist("bo"))
    scan = admitted(ann, 60)
    expect bo.post("{scan}/finish", "").status() == 404
    expect bo.post("{path_of(declare(bo, 41, 1))}/finish", "").text_at("error") == "not_admitted"

    _ = tasks.all(
      () => upload(ann.with_slow_body(10s), scan, "a", 25),
      () => {
        wait(5s)
        expect ann.post("{scan}/finish", "").text_at("error") == "upload_in_progress"
      },
    )

    for _ in 0..2 {
      expect ann.post("{scan}/finish", "").text_at("status") == "finished"
    }

    expect ledger(ann) == (25, 0, 75)
    expect upload(ann, scan, "b", 1).text_at("error") == "not_admitted"
  })
}

test "a scan counts as its max_files until it finishes, and then as its files until it's removed" {
  with_server(() => {
    ann = scientist("ann")
    scan = path_of(scenes.declare_files(ann, 100, max_files: 4))
    expect scenes.declare_files(ann, 1, max_files: 6).status() == 202
    for name in ["a", "b"] { expect upload(ann, scan, name, 1).status() == 201 }
    expect files_counted(ann) == 10 and ann.get("/storage").int_at("max_files") == 5_000_000

    expect ann.post("{scan}/finish", "").status() == 200 and files_counted(ann) == 8
    expect collect(ann, scan).status() == 200 and files_counted(ann) == 8
    wait(61m)
    expect files_counted(ann) == 6
    move_clock(day * 7)
    wait(5s)
    expect files_counted(ann) == 0
  })
}

test "only its owner can download a file" {
  with_server(() => {
    (ann, bo) = (scientist("ann"), scientist("bo"))
    scan = finished(ann, 30)
    expect ann.get("{scan}/files").body == `{"files":[{"name":"frames.h5","bytes":30}]}`
    expect ann.get("{scan}/files/frames.h5").body == contents(30)
    expect ann.get("{scan}/files/other").status() == 404
    for stranger in [bo, scenes.admin()] {
      expect stranger.get("{scan}/files").status() == 404
      expect stranger.get("{scan}/files/frames.h5").status() == 404
      expect scenes.confirm(stranger, scan, [("frames.h5", contents(30))]).status() == 404
    }
  })
}

test "a confirmation needs a finished scan, and a good copy of every file" {
  with_server(() => {
    ann = scientist("ann")
    scan = admitted(ann, 10)
    for name in ["a", "b"] { expect upload(ann, scan, name, 2).status() == 201 }
    expect collect(ann, scan).text_at("error") == "not_finished"
    expect ann.post("{scan}/finish", "").status() == 200

    expect scenes.confirm(ann, scan, []).text_at("error") == "incomplete_download"
    expect scenes.confirm(ann, scan, [("a", "xx")]).text_at("field") == "b"
    expect scenes.confirm(ann, scan, [("a", "xx"), ("b", "x")]).text_at("field") == "b"
    expect scenes.confirm(ann, scan, [("a", "xx"), ("c", "xx")]).text_at("field") == "b"
    expect ann.get(scan).text_at("status") == "finished"

    expires_at = collect(ann, scan).text_at("expires_at")
    expect expires_at.starts_with("2027-03-01T10:00")
    wait(1m)
    expect collect(ann, scan).text_at("expires_at") == expires_at
  })
}

test "a forecast counts on a dataset's space only once its download is confirmed" {
  with_server(() => {
    (ann, bo) = (scientist("ann"), scientist("bo"))
    dataset = finished(ann, 60)
    scan = path_of(declare(bo, 80, 1))
    expect ann.get("{dataset}/files/frames.h5").status() == 200
    expect bo.get(scan).json_at("earliest_start") == "null"

    expires_at = collect(ann, dataset).text_at("expires_at")
    expect bo.get(scan).text_at("earliest_start") == expires_at
    expect bo.post("{scan}/admit", `{}`).status() == 202
    expect scenes.admit(bo, scan, expires_at).status() == 200
    expect ledger(bo) == (60, 20, 20) and bo.get("/storage").int_at("promised") == 80
  })
}

test "a collected dataset is deleted at its expiry, and an uncollected one never is" {
  with_server(() => {
    ann = scientist("ann")
    (collected, uncollected) = (finished(ann, 60), finished(ann, 30))
    expect collect(ann, collected).status() == 200

    wait(59m)
    expect ann.get("{collected}/files/frames.h5").body == contents(60)
    expect count_files_containing(contents(60)) == 1
    wait(2m)
    expect ann.get(collected).status() == 404 and ledger(ann) == (30, 0, 70)
    expect count_files_containing(contents(60)) == 0

    move_clock(day * 400)
    wait(1m)
    expect scenes.log_in("ann").get("{uncollected}/files/frames.h5").body == contents(30)
  })
}

type Step = finish | confirm | expire
type Transfer = download | resend | upload

// Leaves a transfer of `frames.h5`, or of another file, under way for half a minute.
fn hold_open(client: TestClient, scan: Str, transfer: Transfer) {
  match transfer {
    :download => scenes.begin_download(client, "{scan}/files/frames.h5")
    :resend => _ = upload(client.with_slow_body(30s), scan, "frames.h5", 500_000)
    :upload => _ = upload(client.with_slow_body(30s).with_timeout(3s), scan, "more", 500_000)
  }
}

test "bytes that the ledger calls free are free on the disk, whatever is still under way" {
  with_server(() => {
    (transfer, before) = (each(Transfer.all), each(Step.all))
    kill()
    start(["CAPACITY=1MB"])
    (ann, at_first) = (scientist("ann"), scenes.free_on_disk())
    scan = admitted(ann, 1_000_000)
    expect upload(ann, scan, "frames.h5", 500_000).status() == 201

    for step in Step.all {
      _ = tasks.all(
        () => if step == before { hold_open(ann, scan, transfer) },
        () => {
          wait(6s)
          match step {
            :finish => { expect ann.post("{scan}/finish", "").status() == 200 }
            :confirm => { expect collect(ann, scan).status() == 200 }
            :expire => move_clock(1h)
          }

          wait(5s)
          stored = if step is :expire { 0 } else { 500_000 }
          expect ledger(ann) == (stored, 0, 1_000_000 - stored)
          expect at_first - scenes.free_on_disk() < stored + 20_000  // The rest is the store's own.
        },
      )
    }
  })
}

test "a slow download is only cut off by its file's expiry" {
  with_server(() => {
    (later, has_expired) = each((59m, false), (1h, true))
    kill()
    start(["CAPACITY=1MB"])
    ann = scientist("ann")
    scan = finished(ann, 1_000_000)
    scenes.begin_download(ann, "{scan}/files/frames.h5")
    expect collect(ann, scan).status() == 200
    move_clock(later)
    wait(5s)

    reply = scenarios.write_bytes("download", "", 5s)
    expect reply.is_closed() == has_expired
    expect reply.bytes().ends_with(contents(1_000_000)) == not has_expired
  })
}

test "a scan can start on space that expires while it runs, even if the server is down then" {
  with_server(() => {
    (ann, bo) = (scientist("ann"), scientist("bo"))
    expires_at = collect(ann, finished(ann, 60)).text_at("expires_at")

    // There are 40 bytes to spare, which last this scan 40 seconds.
    offer = declare(bo, 1, 100)
    (scan, earliest) = (path_of(offer), offer.text_at("earliest_start"))
    expect (moment(expires_at) - moment(earliest)) == 40s
    expect scenes.admit(bo, scan, time.format(moment(earliest) - 1s)).status() == 202
    expect scenes.admit(bo, scan, earliest).status() == 200
    expect declare(ann, 1, 1).json_at("earliest_start") == "null"

    expect upload(bo, scan, "a", 40).status() == 201
    expect upload(bo, scan, "b", 1).text_at("error") == "no_room"
    kill()
    move_clock(1h)
    start([])
    expect upload(bo, scan, "b", 60).status() == 201
    expect ledger(bo) == (100, 0, 0)
  })
}

test "an upload waits while a late job frees the space that it was promised" {
  with_server(() => {
    (ann, bo) = (scientist("ann"), scientist("bo"))
    expiries = List.filled_by(5, _ => collect(ann, finished(ann, 20)).text_at("expires_at"))
    scan = path_of(declare(bo, 100, 1, expiries[4]))
    scenarios.set_disk_fault(:slow(1s))
    move_clock(61m)

    statuses = tasks.map_index(3, i => upload(bo, scan, "f{i}", 40).status())
    expect statuses.sorted() == [201, 201, 409] and ledger(bo) == (80, 20, 0)
  })
}

// Five datasets fill the storage and expire together. Returns a scan that's promised their space.
fn promise_expiring_space(bob: TestClient) -> Text {
  ann = scientist("ann")
  datasets = List.filled_by(5, _ => finished(ann, 200))
  expiries = datasets.map(dataset => collect(ann, dataset).text_at("expires_at"))
  promise = declare(bob, 1_000, 1, expiries[4])
  expect promise.status() == 201 and expiries[0] == expiries[4]
  path_of(promise)
}

test "a promised upload waits out removals that take ten minutes" {
  with_server(() => {
    scenes.restart(["CAPACITY=1000"])
    bob = scientist("bob")
    scan = promise_expiring_space(bob)

    // Each removal takes two minutes, or else it fails and is tried again.
    scenarios.set_disk_fault(each(DiskFault.slow(2m), DiskFault.full))
    move_clock(1h)
    _ = tasks.all(
      () => {
        began = scenarios.now()
        expect upload(bob.with_timeout(1h), scan, "a", 1_000).status() == 201
        expect scenarios.now() - began >= 600_000
      },
      () => {
        wait(10m)
        scenarios.set_disk_fault(:ok)
      },
    )
  })
}

test "a promised upload can wait for hours, however many scans there are" {
  set_time_limit(5m)
  cores.at_most(1)  // Each core's timers tick throughout.
  with_server(() => {
    scenes.restart(["CAPACITY=1000"])
    bob = scientist("bob")
    scan = promise_expiring_space(bob)
    for other in [scientist("cy"), scientist("di")] {
      for _ in 0..1_000 {
        expect scenes.declare_files(other, 1, max_files: 1).status() == 202
      }
    }

    scenarios.set_disk_fault(:full)
    move_clock(1h)
    _ = tasks.all(
      () => {
        expect upload(bob.with_timeout(24h), scan, "a", 1_000).status() == 201
      },
      () => {
        for _ in 0..12 { wait(10m) }  // In a longer wait, the clock would jump.
        scenarios.set_disk_fault(:ok)
      },
    )
  })
}

test "a large dataset's removal goes on after a crash, and it can't be unconfirmed halfway" {
  set_time_limit(5m)
  with_scientists((ann, bob, _) => {
    dataset = admitted(ann, 1_000)
    for n in 0..1_001 {
      expect upload(ann, dataset, "f{n}", min(n, 1)).status() == 201
    }

    expect ann.post("{dataset}/finish", "").status() == 200
    expect collect(ann, dataset).status() == 200
    his = path_of(declare_until(bob, 1_000, 1, scenes.this_second() + 1h))

    scenarios.set_disk_fault(:slow(5s))
    move_clock(100s)
    scenarios.wait_for(1m, () => ann.get(dataset).int_at("files") < 1_001)
    kill()
    scenarios.set_disk_fault(:ok)
    move_clock(-1m)
    start([])
    expect ann.get(dataset).int_at("files") is 1 | 501
    expect is_conflict(take_back(ann, dataset), "expired")

    move_clock(1m)
    expect upload(bob, his, "a", 1_000).status() == 201
    expect ann.get(dataset).status() == 404 and ledger(bob) == (1_000, 0, 0)
  })
}

fn moment(text: Str) -> Moment { time.parse(text) else panic("it's a time") }

test "a waiting scan lapses a week after its start, and an admitted one doesn't" {
  with_server(() => {
    ann = scientist("ann")
    (running, waiting) = (admitted(ann, 60), path_of(declare(ann, 60, 1)))
    move_clock(day * 7 - 2m)
    wait(1m)
    expect ann.get(waiting).status() == 200
    wait(2m)
    expect ann.get(waiting).status() == 404 and ann.get(running).text_at("status") == "admitted"
  })
}

// ## Taking back a confirmation

// Ann has just confirmed a dataset of 900 bytes. The scene is given her, Bob, the dataset's path
// and that second.
fn with_confirmed(scene: fn(TestClient, TestClient, Text, Moment)) {
  with_scientists((ann, bob, _) => {
    dataset = finished(ann, 900)
    t = next_second()
    expect time_at(collect(ann, dataset), "expires_at") == t + 100s
    scene(ann, bob, dataset, t)
  })
}

fn wait_until(moment: Moment) { wait(moment - Moment.from_ms(scenarios.checkpoint().at)) }
fn take_back(client: TestClient, scan: Str) -> Reply { client.post("{scan}/unconfirm", "") }
fn download(client: TestClient, scan: Str) -> Reply { client.get("{scan}/files/frames.h5") }

fn is_conflict(reply: Reply, code: Str) -> Bool {
  reply.status() == 409 and reply.text_at("error") == code
}

test "an unconfirmed dataset outlasts a crash and its old expiry, and takes no uploads" {
  with_confirmed((ann, _, dataset, t) => {
    wait_until(t + 10s)
    reply = take_back(ann, dataset)
    expect reply.status() == 200 and reply.text_at("status") == "finished"
    expect not reply.contains("expires_at")
    if each(false, true) { scenarios.power_loss() } else { kill() }
    start([])

    wait_until(t + 200s)
    expect download(ann, dataset).body == contents(900)
    expect ledger(ann) == (900, 0, 100) and files_counted(ann) == 1
    expect is_conflict(upload(ann, dataset, "more", 1), "not_admitted")
  })
}

test "an unconfirmed dataset needs every checksum again, and gets the whole retention time" {
  with_confirmed((ann, _, dataset, t) => {
    wait_until(t + 10s)
    (first, second) = (take_back(ann, dataset), take_back(ann, dataset))
    expect first.status() == 200 and second.status() == 200 and first.body == second.body

    wait_until(t + 50s)
    expect is_conflict(scenes.confirm(ann, dataset, [("frames.h5", "x")]), "incomplete_download")
    again = collect(ann, dataset)
    expect again.status() == 200 and time_at(again, "expires_at") == t + 150s
    wait_until(t + 149s)
    expect download(ann, dataset).body == contents(900)
    wait_until(t + 155s)
    expect download(ann, dataset).status() == 404
  })
}

test "offers, forecasts and the report stop counting on an unconfirmed dataset's space" {
  with_confirmed((ann, bob, dataset, t) => {
    (his, operator) = (declare(bob, 500, 1), admin())
    expect his.status() == 202 and time_at(his, "earliest_start") == t + 100s
    expect operator.get("/delays").int_at("datasets.size") == 0

    wait_until(t + 10s)
    expect take_back(ann, dataset).status() == 200
    for path in [path_of(his), "/forecast?bytes_per_second=500&seconds=1"] {
      expect bob.get(path).json_at("earliest_start") == "null"
    }

    report = operator.get("/delays")
    expect "/scans/{report.text_at("datasets.0.id")}" == dataset
    expect time_at(report, "scans.0.earliest_start_if_collected") == t + 110s
    expect scenes.admit(bob, path_of(his), his.text_at("earliest_start")).status() == 202
  })
}

test "the report shows an unconfirmed dataset as it did before, with the time that it finished" {
  with_scientists((ann, bob, _) => {
    dataset = finished(ann, 900)
    expect declare(bob, 500, 1).status() == 202
    at_first = admin().get("/delays").json_at("datasets.0")
    for _ in 0..2 {
      wait(10s)
      for _ in 0..2 { expect collect(ann, dataset).status() == 200 }
      scenes.restart([])
      expect take_back(ann, dataset).status() == 200
      expect admin().get("/delays").json_at("datasets.0") == at_first
    }
  })
}

test "a dataset that an older version confirmed counts as finished when it's unconfirmed" {
  var state = State {}
  plan = Plan { rate: 1, duration: 1, start: 0 }
  state.scans.put("scan", Scan { owner: "ann", label: "bone", plan, stage: :collected(2_000) })
  unconfirm(edit state, saved_state.fake_tx("ann", Moment.from_seconds(1_000)), "scan")
  expect state.scans.get("scan")?.stage == :finished(1_000)
}

test "the queue waits for an unconfirmed dataset to be confirmed again" {
  with_confirmed((ann, bob, dataset, t) => {
    wait_until(t + 10s)
    expect take_back(ann, dataset).status() == 200
    his = declare_until(bob, 500, 1, t + 1h)
    expect his.status() == 202 and his.int_at("queue_position") == 1

    wait_until(t + 20s)
    expect collect(ann, dataset).status() == 200 and admitted_from(bob, path_of(his)) == t + 120s
  })
}

test "only its owner can unconfirm a scan, whatever their role, and only once it has finished" {
  with_confirmed((ann, bob, dataset, t) => {
    for stranger in [bob, admin()] { expect take_back(stranger, dataset).status() == 404 }
    expect time_at(ann.get(dataset), "expires_at") == t + 100s
    for (bytes, status) in [(50, 201), (500, 202)] {
      unfinished = declare(ann, bytes, 1)
      expect unfinished.status() == status
      expect is_conflict(take_back(ann, path_of(unfinished)), "not_finished")
    }

    expect scenes.set_role(admin(), "ann", "guest") == 204
    expect take_back(ann, dataset).status() == 200
  })
}

test "a dataset can be unconfirmed in its last second, even if that's saved after its expiry" {
  with_confirmed((ann, _, dataset, t) => {
    wait_until(t + 99.5s)
    scenarios.set_disk_fault(each(DiskFault.ok, DiskFault.slow(1s)))
    expect take_back(ann, dataset).status() == 200
    scenarios.set_disk_fault(:ok)
    wait_until(t + 105s)
    expect download(ann, dataset).body == contents(900)
  })
}

test "it's too late to unconfirm from the second of the expiry, even if the job is late" {
  with_confirmed((ann, _, dataset, t) => {
    if each(false, true) {
      move_clock(100s)  // The job is still asleep.
      expect is_conflict(take_back(ann, dataset), "expired")
    }

    wait_until(t + 105s)
    expect download(ann, dataset).status() == 404 and take_back(ann, dataset).status() == 404
  })
}

test "a dataset can't be unconfirmed while a scan is promised its space, even its owner's" {
  with_confirmed((ann, bob, dataset, t) => {
    owner = each(ann, bob)
    (spare, extra) = (admitted(owner, 100), path_of(declare_until(owner, 1, 1, t + 1h)))
    expect admitted_from(owner, extra) == t + 100s
    totals = ann.get("/storage").body
    expect is_conflict(take_back(ann, dataset), "space_promised")
    expect time_at(ann.get(dataset), "expires_at") == t + 100s
    expect ann.get("/storage").body == totals

    // Either promise has room beside the dataset, without the other.
    expect owner.delete(each(spare, extra)).status() == 204
    expect take_back(ann, dataset).status() == 200
  })
}

test "a scan that a confirmation admitted keeps its promise when the owner tries to unconfirm" {
  with_scientists((ann, bob, _) => {
    (dataset, his) = (finished(ann, 900), queued(bob, 500))
    t = next_second()
    expect collect(ann, dataset).status() == 200
    expect is_conflict(take_back(ann, dataset), "space_promised")
    wait_until(t + 100s)
    expect upload(bob, his, "a", 500).status() == 201 and ledger(bob) == (500, 0, 500)
  })
}

test "whatever fails, an unconfirmed dataset and a new scan don't get the same space" {
  set_time_limit(5m)
  with_confirmed((ann, bob, dataset, t) => {
    (hers, his) = simulate(() => {
      tasks.all(() => take_back(ann, dataset), () => declare_until(bob, 500, 1, t + 1h))
    })

    move_clock(100s)
    wait(5s)
    if hers.end is :status(200) { expect download(ann, dataset).body == contents(900) }
    if his.end is :status(201) {
      expect upload(bob, path_of(his), "a", 500).status() == 201 and ledger(bob) == (500, 0, 500)
    }
  })
}

test "whatever fails, files stay if either of two last-moment requests to unconfirm got 200" {
  set_time_limit(5m)
  with_confirmed((ann, _, dataset, t) => {
    wait_until(t + 99.99s)
    replies = simulate(() => tasks.map_index(2, _ => take_back(ann, dataset)))
    scenarios.power_loss()
    start([])
    wait(5s)
    if replies.any(reply => reply.end is :status(200)) {
      expect download(ann, dataset).body == contents(900)
    }
  })
}

test "datasets that are unconfirmed together don't get the same space" {
  with_scientists((ann, bob, cy) => {
    datasets = [ann, bob].map(owner => (owner, finished(owner, 400)))
    for (owner, dataset) in datasets { expect collect(owner, dataset).status() == 200 }
    expect declare_until(cy, 600, 1, scenes.this_second() + 1h).status() == 201
    statuses = simulate(only: [], () => {
      tasks.map(datasets, ((owner, dataset)) => take_back(owner, dataset).status())
    })

    expect statuses.sorted() == [200, 409] and ledger(cy) == (800, 200, 0)
  })
}

test "a repeated idempotency key doesn't confirm again" {
  with_scientists((ann, _, _) => {
    (dataset, keyed) = (finished(ann, 900), ann.with_header("idempotency-key", "confirm"))
    files: List<(Text, Text)> = [("frames.h5", contents(900))]
    first = scenes.confirm(keyed, dataset, files)
    expect first.status() == 200 and take_back(ann, dataset).status() == 200
    expect scenes.confirm(keyed, dataset, files).body == first.body
    expect ann.get(dataset).text_at("status") == "finished"
  })
}

test "an unconfirm that repeats a key acts on the scan as it is now" {
  with_confirmed((ann, bob, dataset, t) => {
    keyed = ann.with_header("idempotency-key", "K")
    wait_until(t + 10s)
    expect take_back(keyed, dataset).status() == 200
    wait_until(t + 20s)
    expect time_at(collect(ann, dataset), "expires_at") == t + 120s

    is_promised = each(false, true)
    wait_until(t + 25s)
    if is_promised {
      his = declare_until(bob, 500, 1, t + 1h)
      expect his.status() == 201 and time_at(his, "start") == t + 120s
    }

    wait_until(t + 30s)
    (reply, shown) = (take_back(keyed, dataset), ann.get(dataset))
    if is_promised {
      expect is_conflict(reply, "space_promised") and time_at(shown, "expires_at") == t + 120s
    } else {
      expect reply.status() == 200 and shown.text_at("status") == "finished"
      expect not shown.contains("expires_at")
      scenes.restart([])
      wait_until(t + 200s)
      expect download(ann, dataset).body == contents(900)
    }
  })
}

type Key = no_key | first | second | too_long
type Ask = confirm(Key) | unconfirm(Key) | finish(Key) | restart

fn with_key(client: TestClient, key: Key) -> TestClient {
  if key is :no_key { return client }
  client.with_header("idempotency-key", key.name.repeat(if key is :too_long { 100 } else { 1 }))
}

test "whatever keys came before, an unconfirm gets 200 and the files then stay" (
  earlier: [Ask; 6],
  key: Key,
) {
  set_time_limit(5m)
  with_confirmed((ann, _, dataset, _) => {
    for ask in earlier {
      match ask {
        :confirm(sent) => _ = collect(with_key(ann, sent), dataset)
        :unconfirm(sent) => _ = take_back(with_key(ann, sent), dataset)
        :finish(sent) => _ = with_key(ann, sent).post("{dataset}/finish", "")
        :restart => scenes.restart([])
      }
    }

    expect take_back(with_key(ann, key), dataset).status() == 200
    move_clock(day)
    wait(5s)
    expect download(ann, dataset).body == contents(900)
  })
}

test "a dataset can be unconfirmed on a full disk" {
  with_confirmed((ann, _, dataset, t) => {
    scenes.fill_disk()
    expect take_back(ann, dataset).status() == 200
    wait_until(t + 105s)
    expect download(ann, dataset).body == contents(900)
  })
}
