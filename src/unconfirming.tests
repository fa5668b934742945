// Taking back a confirmation.
import tasks
import server/saved_state
import server/scenarios { DiskFault, TestClient, day, kill, move_clock, start, wait }
import ./collection
import ./forecast { Plan }
import ./scan { Scan }
import ./state { State }
import ./scenes {
  admin, admit, admitted, admitted_from, collect, confirm, contents, declare, download,
  files_counted, fill_disk, finished, is_conflict, ledger, next_second, path_of, queued, restart,
  set_role, take_back, this_second, time_at, upload, wait_until, with_key, with_scientists,
}

with scenarios

// Ann has just confirmed a dataset of 900 bytes. The scene is given her, Bob, the dataset's path
// and that second.
fn with_confirmed(scene: fn(TestClient, TestClient, Text, Moment)) {
  with_scientists((ann, bob, _) => {
    dataset = finished(ann, 900)
    t = next_second()
    expect time_at(collect(ann, dataset), "expires_at") == t + 100s
    scene(ann, bob, dataset, t)
  })
}

test "an unconfirmed dataset outlasts a crash and its old expiry, and takes no uploads" {
  with_confirmed((ann, _, dataset, t) => {
    wait_until(t + 10s)
    reply = take_back(ann, dataset)
    expect reply.status() == 200 and reply.text_at("status") == "finished"
    expect not reply.contains("expires_at")
    if each(false, true) { scenarios.power_loss() } else { kill() }
    start([])

    wait_until(t + 200s)
    expect download(ann, dataset).body == contents(900)
    expect ledger(ann) == (900, 0, 100) and files_counted(ann) == 1
    expect is_conflict(upload(ann, dataset, "more", 1), "not_admitted")
  })
}

test "an unconfirmed dataset needs every checksum again, and gets the whole retention time" {
  with_confirmed((ann, _, dataset, t) => {
    wait_until(t + 10s)
    (first, second) = (take_back(ann, dataset), take_back(ann, dataset))
    expect first.status() == 200 and second.status() == 200 and first.body == second.body

    wait_until(t + 50s)
    expect is_conflict(confirm(ann, dataset, [("frames.h5", "x")]), "incomplete_download")
    again = collect(ann, dataset)
    expect again.status() == 200 and time_at(again, "expires_at") == t + 150s
    wait_until(t + 149s)
    expect download(ann, dataset).body == contents(900)
    wait_until(t + 155s)
    expect download(ann, dataset).status() == 404
  })
}

test "offers, forecasts and the report stop counting on an unconfirmed dataset's space" {
  with_confirmed((ann, bob, dataset, t) => {
    (his, operator) = (declare(bob, 500, 1), admin())
    expect his.status() == 202 and time_at(his, "earliest_start") == t + 100s
    expect operator.get("/delays").int_at("datasets.size") == 0

    wait_until(t + 10s)
    expect take_back(ann, dataset).status() == 200
    for path in [path_of(his), "/forecast?bytes_per_second=500&seconds=1"] {
      expect bob.get(path).json_at("earliest_start") == "null"
    }

    report = operator.get("/delays")
    expect "/scans/{report.text_at("datasets.0.id")}" == dataset
    expect time_at(report, "scans.0.earliest_start_if_collected") == t + 110s
    expect admit(bob, path_of(his), time_at(his, "earliest_start")).status() == 202
  })
}

test "the report shows an unconfirmed dataset as it did before, with the time that it finished" {
  with_scientists((ann, bob, _) => {
    dataset = finished(ann, 900)
    expect declare(bob, 500, 1).status() == 202
    at_first = admin().get("/delays").json_at("datasets.0")
    for _ in 0..2 {
      wait(10s)
      for _ in 0..2 { expect collect(ann, dataset).status() == 200 }
      restart([])
      expect take_back(ann, dataset).status() == 200
      expect admin().get("/delays").json_at("datasets.0") == at_first
    }
  })
}

test "a dataset that an older version confirmed counts as finished when it's unconfirmed" {
  var state = State {}
  plan = Plan { rate: 1, duration: 1, start: 0 }
  state.scans.put("scan", Scan { owner: "ann", label: "bone", plan, stage: :collected(2_000) })
  collection.unconfirm(edit state, saved_state.fake_tx("ann", Moment.from_seconds(1_000)), "scan")
  expect state.scans.get("scan")?.stage == :finished(1_000)
}

test "the queue waits for an unconfirmed dataset to be confirmed again" {
  with_confirmed((ann, bob, dataset, t) => {
    wait_until(t + 10s)
    expect take_back(ann, dataset).status() == 200
    his = declare(bob, 500, 1, latest: t + 1h)
    expect his.status() == 202 and his.int_at("queue_position") == 1

    wait_until(t + 20s)
    expect collect(ann, dataset).status() == 200 and admitted_from(bob, path_of(his)) == t + 120s
  })
}

test "only its owner can unconfirm a scan, whatever their role, and only once it has finished" {
  with_confirmed((ann, bob, dataset, t) => {
    for outsider in [bob, admin()] { expect take_back(outsider, dataset).status() == 404 }
    expect time_at(ann.get(dataset), "expires_at") == t + 100s
    for (bytes, status) in [(50, 201), (500, 202)] {
      unfinished = declare(ann, bytes, 1)
      expect unfinished.status() == status
      expect is_conflict(take_back(ann, path_of(unfinished)), "not_finished")
    }

    expect set_role(admin(), "ann", "guest") == 204
    expect take_back(ann, dataset).status() == 200
  })
}

test "a dataset can be unconfirmed in its last second, even if that's saved after its expiry" {
  with_confirmed((ann, _, dataset, t) => {
    wait_until(t + 99.5s)
    scenarios.set_disk_fault(each(DiskFault.ok, DiskFault.slow(1s)))
    expect take_back(ann, dataset).status() == 200
    scenarios.set_disk_fault(:ok)
    wait_until(t + 105s)
    expect download(ann, dataset).body == contents(900)
  })
}

test "it's too late to unconfirm from the second of the expiry, even if the job is late" {
  with_confirmed((ann, _, dataset, t) => {
    if each(false, true) {
      move_clock(100s)  // The job is still asleep.
      expect is_conflict(take_back(ann, dataset), "expired")
    }

    wait_until(t + 105s)
    expect download(ann, dataset).status() == 404 and take_back(ann, dataset).status() == 404
  })
}

test "a dataset can't be unconfirmed while a scan is promised its space, even its owner's" {
  with_confirmed((ann, bob, dataset, t) => {
    owner = each(ann, bob)
    (spare, extra) = (admitted(owner, 100), path_of(declare(owner, 1, 1, latest: t + 1h)))
    expect admitted_from(owner, extra) == t + 100s
    totals = ann.get("/storage").body
    expect is_conflict(take_back(ann, dataset), "space_promised")
    expect time_at(ann.get(dataset), "expires_at") == t + 100s
    expect ann.get("/storage").body == totals

    // Either promise has room beside the dataset, without the other.
    expect owner.delete(each(spare, extra)).status() == 204
    expect take_back(ann, dataset).status() == 200
  })
}

test "a scan that a confirmation admitted keeps its promise when the owner tries to unconfirm" {
  with_scientists((ann, bob, _) => {
    (dataset, his) = (finished(ann, 900), queued(bob, 500))
    t = next_second()
    expect collect(ann, dataset).status() == 200
    expect is_conflict(take_back(ann, dataset), "space_promised")
    wait_until(t + 100s)
    expect upload(bob, his, "a", 500).status() == 201 and ledger(bob) == (500, 0, 500)
  })
}

test "whatever fails, an unconfirmed dataset and a new scan don't get the same space" {
  set_time_limit(5m)
  with_confirmed((ann, bob, dataset, t) => {
    (hers, his) = simulate(() => {
      tasks.all(() => take_back(ann, dataset), () => declare(bob, 500, 1, latest: t + 1h))
    })

    move_clock(100s)
    wait(5s)
    if hers.end is :status(200) { expect download(ann, dataset).body == contents(900) }
    if his.end is :status(201) {
      expect upload(bob, path_of(his), "a", 500).status() == 201 and ledger(bob) == (500, 0, 500)
    }
  })
}

test "whatever fails, files stay if either of two last-moment requests to unconfirm got 200" {
  set_time_limit(5m)
  with_confirmed((ann, _, dataset, t) => {
    wait_until(t + 99.99s)
    replies = simulate(() => tasks.map_index(2, _ => take_back(ann, dataset)))
    scenarios.power_loss()
    start([])
    wait(5s)
    if replies.any(reply => reply.end is :status(200)) {
      expect download(ann, dataset).body == contents(900)
    }
  })
}

test "datasets that are unconfirmed together don't get the same space" {
  with_scientists((ann, bob, cy) => {
    datasets = [ann, bob].map(owner => (owner, finished(owner, 400)))
    for (owner, dataset) in datasets { expect collect(owner, dataset).status() == 200 }
    expect declare(cy, 600, 1, latest: this_second() + 1h).status() == 201
    statuses = simulate(only: [], () => {
      tasks.map(datasets, ((owner, dataset)) => take_back(owner, dataset).status())
    })

    expect statuses.sorted() == [200, 409] and ledger(cy) == (800, 200, 0)
  })
}

test "a repeated idempotency key doesn't confirm again" {
  with_scientists((ann, _, _) => {
    (dataset, keyed) = (finished(ann, 900), with_key(ann, "confirm"))
    files: List<(Text, Text)> = [("frames.h5", contents(900))]
    first = confirm(keyed, dataset, files)
    expect first.status() == 200 and take_back(ann, dataset).status() == 200
    expect confirm(keyed, dataset, files).body == first.body
    expect ann.get(dataset).text_at("status") == "finished"
  })
}

test "an unconfirm that repeats a key acts on the scan as it is now" {
  with_confirmed((ann, bob, dataset, t) => {
    keyed = with_key(ann, "K")
    wait_until(t + 10s)
    expect take_back(keyed, dataset).status() == 200
    wait_until(t + 20s)
    expect time_at(collect(ann, dataset), "expires_at") == t + 120s

    is_promised = each(false, true)
    wait_until(t + 25s)
    if is_promised {
      his = declare(bob, 500, 1, latest: t + 1h)
      expect his.status() == 201 and time_at(his, "start") == t + 120s
    }

    wait_until(t + 30s)
    (reply, shown) = (take_back(keyed, dataset), ann.get(dataset))
    if is_promised {
      expect is_conflict(reply, "space_promised") and time_at(shown, "expires_at") == t + 120s
    } else {
      expect reply.status() == 200 and shown.text_at("status") == "finished"
      expect not shown.contains("expires_at")
      restart([])
      wait_until(t + 200s)
      expect download(ann, dataset).body == contents(900)
    }
  })
}

type Key = no_key | first | second | too_long
type Ask = confirm(Key) | unconfirm(Key) | finish(Key) | restart

fn Key.sent_by(self, client: TestClient) -> TestClient {
  if self is :no_key { return client }
  with_key(client, @name.repeat(if self is :too_long { 100 } else { 1 }))
}

test "whatever keys came before, an unconfirm gets 200 and the files then stay" (
  earlier: [Ask; 6],
  key: Key,
) {
  set_time_limit(5m)
  with_confirmed((ann, _, dataset, _) => {
    for ask in earlier {
      match ask {
        :confirm(used) => _ = collect(used.sent_by(ann), dataset)
        :unconfirm(used) => _ = take_back(used.sent_by(ann), dataset)
        :finish(used) => _ = used.sent_by(ann).post("{dataset}/finish", "")
        :restart => restart([])
      }
    }

    expect take_back(key.sent_by(ann), dataset).status() == 200
    move_clock(day)
    wait(5s)
    expect download(ann, dataset).body == contents(900)
  })
}

test "a dataset can be unconfirmed on a full disk" {
  with_confirmed((ann, _, dataset, t) => {
    fill_disk()
    expect take_back(ann, dataset).status() == 200
    wait_until(t + 105s)
    expect download(ann, dataset).body == contents(900)
  })
}
