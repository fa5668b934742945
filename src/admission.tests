import tasks
import server/scenarios { anonymous, wait }
import ./scenes {
  admitted, collect, files_counted, moment, path_of, restart, scientist, upload, with_server,
}

with scenarios

// ## Space

test "a scan's size is its rate times its duration" {
  with_server(() => {
    body = `{"label":"bone","bytes_per_second":10,"seconds":6,"start":"2027-03-02T08:00:00Z"}`
    expect anonymous().post("/scans", body).status() == 401
    scan = scientist("ann").post("/scans", body)
    expect scan.int_at("bytes") == 60 and scan.text_at("start") == "2027-03-02T08:00:00Z"
  })
}

test "a declaration that's out of range is refused" {
  with_server(() => {
    ann = scientist("ann")
    for body in [
      `{"label":"","bytes_per_second":1,"seconds":1}`,
      `{"label":"a","bytes_per_second":0,"seconds":1}`,
      `{"label":"a","bytes_per_second":1000000000001,"seconds":1}`,
      `{"label":"a","bytes_per_second":1,"seconds":0}`,
      `{"label":"a","bytes_per_second":1,"seconds":2592001}`,
      `{"label":"a","bytes_per_second":1,"seconds":1,"start":"soon"}`,
      `{"label":"a","bytes_per_second":1,"seconds":1,"start":"9999-12-31T23:59:59-01:00"}`,
      `{"label":"a","bytes_per_second":1,"seconds":1,"max_files":0}`,
      `{"label":"a","bytes_per_second":1,"seconds":1,"max_files":10001}`,
    ] {
      expect ann.post("/scans", body).status() == 400
    }
  })
}

test "a scan that doesn't fit waits, and is admitted once there's room" {
  with_server(() => {
    (ann, bob) = (scientist("ann"), scientist("bob"))
    first = admitted(ann, 60)
    waiting = scenes.declare(bob, 1, 41)
    second = path_of(waiting)
    expect waiting.status() == 202 and waiting.text_at("status") == "waiting"
    expect waiting.json_at("earliest_start") == "null"
    expect scenes.admit(bob, second).status() == 202

    // A waiting scan holds nothing.
    _ = admitted(ann, 40)

    expect bob.delete(first).status() == 404 and bob.get(first).status() == 404
    expect ann.delete(first).status() == 204
    expect bob.get(second).text_at("earliest_start").starts_with("2027-03-01T09:")
    expect scenes.admit(bob, second).status() == 200
    expect scenes.admit(bob, second).text_at("error") == "not_waiting"
    expect bob.get("/scans").int_at("scans.size") == 1
    expect bob.get("/scans").text_at("scans.0.status") == "admitted"
  })
}

test "a scan that's larger than the storage is refused" {
  with_server(() => {
    ann = scientist("ann")
    expect scenes.declare(ann, 101, 1).status() == 422
    expect scenes.declare(ann, 1_000_000_000_000, 2_592_000).status() == 422
  })
}

test "a start in the past means now, and one in the far future is kept" {
  with_server(() => {
    ann = scientist("ann")
    expect scenes.declare(ann, 1, 1, moment("1901-01-01T00:00:00Z"))
      .text_at("start")
      .starts_with("2027-03-01T09:")
    expect scenes.declare(ann, 1, 9, moment("9999-12-31T23:59:59.9Z")).text_at("start")
      == "9999-12-31T23:59:59Z"
  })
}

test "scans that are declared together don't get the same space" {
  with_server(() => {
    clients = [scientist("ann"), scientist("bob"), scientist("cy")]
    statuses =
      simulate(only: [], () => tasks.map(clients, client => scenes.declare(client, 5, 8).status()))
    expect statuses.sorted() == [201, 201, 202]
  })
}

// ## The limit on all scans' files together

test "a declaration is refused if its files would take the total above MAX_FILES" {
  with_server(capacity: 1_000, max_files: 10, () => {
    (ann, bob) = (scientist("ann"), scientist("bob"))
    hers = scenes.declare(ann, 100, 1, max_files: 6)
    expect hers.status() == 201
    for refused in [scenes.declare(bob, 100, 1, max_files: 5), scenes.declare(bob, 100, 1)] {
      expect refused.status() == 409 and refused.text_at("error") == "no_room_for_files"
    }

    expect bob.get("/scans").int_at("scans.size") == 0
    too_large = scenes.declare(bob, 1_001, 1)
    expect too_large.status() == 422 and too_large.text_at("error") == "too_large"
    his = scenes.declare(bob, 100, 1, max_files: 4)
    storage = bob.get("/storage")
    expect his.status() == 201 and storage.int_at("reserved") == 200
    expect storage.int_at("max_files") == 10 and storage.int_at("files_counted") == 10
    expect bob.get("/forecast?bytes_per_second=800&seconds=1").json_at("fits") == "true"

    for n in 0..6 { expect upload(ann, path_of(hers), "f{n}", 1).status() == 201 }
    seventh = upload(ann, path_of(hers), "f6", 1)
    expect seventh.status() == 409 and seventh.text_at("error") == "too_many_files"
    expect upload(ann, path_of(hers), "f0", 1).status() == 200

    for n in 0..2 { expect upload(bob, path_of(his), "f{n}", 1).status() == 201 }
    expect bob.post("{path_of(his)}/finish", "").status() == 200 and files_counted(bob) == 8
    expect collect(bob, path_of(his)).status() == 200 and files_counted(bob) == 8
    wait(61m)
    expect files_counted(bob) == 6
  })
}

test "lowering MAX_FILES below the total only stops new declarations" {
  with_server(capacity: 1_000, max_files: 10, () => {
    (ann, bob) = (scientist("ann"), scientist("bob"))
    (hers, his) =
      (scenes.declare(ann, 1_000, 1, max_files: 4), scenes.declare(bob, 100, 1, max_files: 6))
    expect hers.status() == 201 and his.status() == 202 and files_counted(ann) == 10

    restart(["CAPACITY=1000", "MAX_FILES=3"])
    expect ann.get("/storage").int_at("max_files") == 3 and files_counted(ann) == 10
    expect ann.delete(path_of(hers)).status() == 204 and files_counted(ann) == 6
    expect scenes.declare(ann, 1, 1, max_files: 1).text_at("error") == "no_room_for_files"

    expect bob.get(path_of(his)).text_at("earliest_start").starts_with("2027-03-01T09:00")
    expect scenes.admit(bob, path_of(his)).status() == 200
    for n in 0..6 { expect upload(bob, path_of(his), "f{n}", 1).status() == 201 }
  })
}

test "scans that are declared together don't get the same room for files" {
  with_server(max_files: 10, () => {
    clients = [scientist("ann"), scientist("bob"), scientist("cy")]
    statuses = simulate(only: [], () => {
      tasks.map(clients, client => scenes.declare(client, 1, 1, max_files: 4).status())
    })

    expect statuses.sorted() == [201, 201, 409] and files_counted(clients[0]) == 8
  })
}
