// These tests run the real server on a simulated network, disk and clock.
import tasks
import server/access_test { Customer }
import server/request_search
import server/scenarios { anonymous, kill, set_disk_fault, start, checkpoint }
import ./scenes {
  admin, admitted, declare, fill_disk, ledger, path_of, scientist, set_role, sign_up, with_server,
}

test "only an operator can let someone declare scans" with scenarios {
  with_server(() => {
    body = `{"label":"bone","bytes_per_second":1,"seconds":1}`
    (ann, bo) = (sign_up("ann"), scientist("bo"))
    expect ann.post("/scans", body).status() == 403
    expect set_role(ann, "ann", "scientist") == 403 and set_role(bo, "ann", "scientist") == 403

    expect set_role(admin(), "bo", "operator") == 204
    expect set_role(bo, "nobody", "scientist") == 404 and set_role(bo, "admin", "guest") == 403
    expect set_role(bo, "ann", "scientist") == 204
    expect ann.post("/scans", body).status() == 201

    expect set_role(admin(), "bo", "guest") == 204
    expect bo.post("/scans", body).status() == 403
  })
}

test "a scan's size is its rate times its duration" with scenarios {
  with_server(() => {
    body = `{"label":"bone","bytes_per_second":10,"seconds":6,"start":"2027-03-02T08:00:00Z"}`
    expect anonymous().post("/scans", body).status() == 401
    scan = scientist("ann").post("/scans", body)
    expect scan.int_at("bytes") == 60 and scan.text_at("start") == "2027-03-02T08:00:00Z"
  })
}

test "a declaration that's out of range is refused" with scenarios {
  with_server(() => {
    ann = scientist("ann")
    for body in [
      `{"label":"","bytes_per_second":1,"seconds":1}`,
      `{"label":"a","bytes_per_second":0,"seconds":1}`,
      `{"label":"a","bytes_per_second":1000000000001,"seconds":1}`,
      `{"label":"a","bytes_per_second":1,"seconds":0}`,
      `{"label":"a","bytes_per_second":1,"seconds":2592001}`,
      `{"label":"a","bytes_per_second":1,"seconds":1,"start":"soon"}`,
      `{"label":"a","bytes_per_second":1,"seconds":1,"start":"9999-12-31T23:59:59-01:00"}`,
      `{"label":"a","bytes_per_second":1,"seconds":1,"max_files":0}`,
      `{"label":"a","bytes_per_second":1,"seconds":1,"max_files":10001}`,
    ] {
      expect ann.post("/scans", body).status() == 400
    }
  })
}

test "a scan that doesn't fit waits, and is admitted once there's room" with scenarios {
  with_server(() => {
    (ann, bo) = (scientist("ann"), scientist("bo"))
    first = admitted(ann, 60)
    waiting = declare(bo, 1, 41)
    second = path_of(waiting)
    expect waiting.status() == 202 and waiting.text_at("status") == "waiting"
    expect waiting.json_at("earliest_start") == "null"
    expect bo.post("{second}/admit", `{}`).status() == 202

    // A waiting scan holds nothing.
    _ = admitted(ann, 40)

    expect bo.delete(first).status() == 404 and bo.get(first).status() == 404
    expect ann.delete(first).status() == 204
    expect bo.get(second).text_at("earliest_start").starts_with("2027-03-01T09:")
    expect bo.post("{second}/admit", `{}`).status() == 200
    expect bo.post("{second}/admit", `{}`).text_at("error") == "not_waiting"
    expect bo.get("/scans").int_at("scans.size") == 1
    expect bo.get("/scans").text_at("scans.0.status") == "admitted"
  })
}

test "a scan that's larger than the storage is refused" with scenarios {
  with_server(() => {
    ann = scientist("ann")
    expect declare(ann, 101, 1).status() == 422
    expect declare(ann, 1_000_000_000_000, 2_592_000).status() == 422
  })
}

test "a start in the past means now, and one in the far future is kept" with scenarios {
  with_server(() => {
    ann = scientist("ann")
    expect declare(ann, 1, 1, "1901-01-01T00:00:00Z").text_at("start").starts_with("2027-03-01T09:")
    expect declare(ann, 1, 9, "9999-12-31T23:59:59.9Z").text_at("start") == "9999-12-31T23:59:59Z"
  })
}

test "scans that are declared together don't get the same space" with scenarios {
  with_server(() => {
    clients = [scientist("ann"), scientist("bo"), scientist("cy")]
    statuses =
      simulate(only: [], () => tasks.map(clients, client => declare(client, 5, 8).status()))
    expect statuses.sorted() == [201, 201, 202]
  })
}

test "the capacity can't be lowered below what's promised" with scenarios {
  with_server(() => {
    ann = scientist("ann")
    _ = admitted(ann, 60)
    kill()
    since = checkpoint()
    start(["CAPACITY=59"])
    expect since.exit_codes() == [2]
    expect since.was_logged("60 bytes are already stored or promised")

    start(["CAPACITY=60"])
    expect declare(ann, 1, 1).status() == 202
  })
}

test "only an admitted scan reserves space" with scenarios {
  with_server(() => {
    ann = scientist("ann")
    expect ledger(ann) == (0, 0, 100)
    first = admitted(ann, 60)
    expect declare(ann, 41, 1).status() == 202
    expect ann.get("/forecast?bytes_per_second=4&seconds=10").json_at("fits") == "true"
    expect ann.get("/forecast?bytes_per_second=41&seconds=1").body
      == `{"bytes":41,"fits":false,"earliest_start":null}`
    expect ledger(ann) == (0, 60, 40)

    expect ann.delete(first).status() == 204
    expect ledger(ann) == (0, 0, 100)
    expect sign_up("bo").get("/storage").status() == 403
  })
}

test "an account may have 5,000 idempotency keys in a day" with scenarios {
  set_time_limit(5m)
  with_server(() => {
    (ann, bo) = (scientist("ann"), scientist("bo"))
    first = declare(with_key(ann, 0), 1, 1)
    finish = "{path_of(first)}/finish"
    for n in 1..5_000 { expect with_key(ann, n).post(finish, "").status() == 200 }
    expect with_key(ann, 5_000).post(finish, "").status() == 429

    expect declare(with_key(ann, 0), 1, 1).body == first.body
    expect scenes.upload(with_key(ann, 5_000), admitted(ann, 1), "a", 1).status() == 201
    expect declare(with_key(bo, 5_000), 1, 1).status() == 201

    scenarios.move_clock(23h)
    expect with_key(ann, 5_000).post(finish, "").status() == 429
    scenarios.move_clock(1h)
    scenarios.wait(1m)  // The store removes expired keys in the background.
    expect with_key(ann, 5_000).post(finish, "").status() == 200
  })
}

fn with_key(client: scenarios.TestClient, key: Int) -> scenarios.TestClient {
  client.with_header("idempotency-key", "key-{key}")
}

// Each customer has a scan at every stage that a request can move on from.
fn set_up_customer(name: Str) -> Customer {
  (owner, spare, operator) = (scientist(name), scenes.log_in(name), admin())
  expect scenes.collect(owner, scenes.finished(owner, 5)).status() == 200
  _ = scenes.finished(owner, 4)
  expect scenes.upload(owner, admitted(owner, 3), "{name}.h5", 1).status() == 201
  _ = admitted(owner, 1)
  expect owner.post("{path_of(declare(owner, 100, 1))}/admit", `{}`).status() == 202
  expect owner.get("/forecast?bytes_per_second=1&seconds=1").status() == 200
  Customer {
    people: [owner],
    staff: [operator],
    staff_only: ["/delays", "/members/*"],
    leavers: [(spare, spare.new_request("POST", "/logout", ""))],
  }
}

test "each route keeps scientists apart" with scenarios {
  set_time_limit(5m)

  // Everyone shares the storage, and so its totals.
  access_test.run(with_server, set_up_customer, [:shared_reply("GET /storage")])
}

test "no sequence of requests breaks a rule" (seed: request_search.Seed) with scenarios {
  request_search.run(with_server, seed, set_up_customer)
}

test "the capacity can't be raised beyond the disk" with scenarios {
  with_server(() => {
    kill()
    since = checkpoint()
    start(["CAPACITY=1PB"])
    expect since.exit_codes() == [2] and since.was_logged("the disk only has room for")
  })
}

test "the server warns if the disk beyond its capacity can't hold MAX_FILES files" with scenarios {
  with_server(() => {
    (capacity, max_files, warns) =
      each(("100MB", 90_000, false), ("100MB", 110_000, true), ("900MB", 90_000, true))
    since = checkpoint()
    scenes.restart(["CAPACITY={capacity}", "MAX_FILES={max_files}"])  // The disk has 1 GB.
    expect since.was_logged("less than MAX_FILES") == warns
    expect admin().get("/storage").int_at("max_files") == max_files
  })
}

test "when no write succeeds, the server still starts and data can be downloaded" with scenarios {
  with_server(() => {
    ann = scientist("ann")
    scan = scenes.finished(ann, 60)
    kill()
    set_disk_fault(:full)
    start([])
    expect ann.get("{scan}/files/frames.h5").body == scenes.contents(60)
  })
}

test "with a full disk, the server takes new settings, and each way to free space works"
    with scenarios {
  with_server(() => {
    ann = scientist("ann")
    (scan, unused) = (admitted(ann, 60), admitted(ann, 10))

    // If a change makes this scene's journal end where the next test describes, add or drop a file.
    for name in ["a", "b"] { expect scenes.upload(ann, scan, name, 25).status() == 201 }
    scenarios.send_sigterm()
    scenarios.wait_for(1m, () => not scenarios.program_is_running())
    fill_disk()
    (setting, capacity) =
      each(("CAPACITY=100", 100), ("CAPACITY=70", 70), ("RETENTION_SECONDS=1", 100))
    start([setting])

    expect scenes.log_in("ann").delete(unused).status() == 204
    expect ann.post("{scan}/finish", "").status() == 200
    expect scenes.collect(ann, scan).status() == 200
    scenarios.move_clock(1h)
    scenarios.wait(5s)
    expect ledger(ann) == (0, 0, capacity)
  })
}

// After some stops, the store takes no write until it has room to copy its journal. That depends
// on where the journal ends, so this tries many lengths.
test "after any crash on a full disk, the server starts and data can be downloaded" with scenarios {
  with_server(() => {
    (ann, since) = (scientist("ann"), checkpoint())
    for _ in 0..60 {
      scan = scenes.finished(ann, 1)
      kill()
      free = scenes.free_on_disk()
      fill_disk()
      start([])
      expect ann.get("{scan}/files/frames.h5").body == "x"

      kill()
      scenarios.main_host().edit_disk(disk => { disk.free_bytes = free })
      start([])
    }

    expect since.was_logged("nothing can be written until the copy is made")
  })
}
