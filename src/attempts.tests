// Uploads that have to wait for their room, and those that end before their file is saved.
import cores
import tasks
import server/scenarios { DiskFault, TestClient, kill, move_clock, start, wait }
import ./scenes {
  admit, admitted, begin_request, collect, contents, declare, download, finished, is_refused_on,
  ledger, log_in, path_of, scientist, time_at, upload, with_scientists, with_server,
}

with scenarios

// ## Waiting for room

test "a scan can start on space that expires while it runs, even if the server is down then" {
  with_server(() => {
    (ann, bob) = (scientist("ann"), scientist("bob"))
    expires_at = time_at(collect(ann, finished(ann, 60)), "expires_at")

    // There are 40 bytes to spare, which last this scan 40 seconds.
    offer = declare(bob, 1, 100)
    (scan, earliest) = (path_of(offer), time_at(offer, "earliest_start"))
    expect expires_at - earliest == 40s
    expect admit(bob, scan, earliest - 1s).status() == 202
    expect admit(bob, scan, earliest).status() == 200
    expect declare(ann, 1, 1).json_at("earliest_start") == "null"

    expect upload(bob, scan, "a", 40).status() == 201
    expect upload(bob, scan, "b", 1).text_at("error") == "no_room"
    kill()
    move_clock(1h)
    start([])
    expect upload(bob, scan, "b", 60).status() == 201
    expect ledger(bob) == (100, 0, 0)
  })
}

test "an upload waits while a late job frees the space that it was promised" {
  with_server(() => {
    (ann, bob) = (scientist("ann"), scientist("bob"))
    expiries = List.filled_by(5, _ => time_at(collect(ann, finished(ann, 20)), "expires_at"))
    scan = path_of(declare(bob, 100, 1, expiries[4]))
    scenarios.set_disk_fault(:slow(1s))
    move_clock(61m)

    statuses = tasks.map_index(3, i => upload(bob, scan, "f{i}", 40).status())
    expect statuses.sorted() == [201, 201, 409] and ledger(bob) == (80, 20, 0)
  })
}

// Five datasets fill the storage and expire together. Returns a scan that's promised their space.
fn promise_expiring_space(bob: TestClient) -> Text {
  ann = scientist("ann")
  datasets = List.filled_by(5, _ => finished(ann, 200))
  expiries = datasets.map(dataset => time_at(collect(ann, dataset), "expires_at"))
  promise = declare(bob, 1_000, 1, expiries[4])
  expect promise.status() == 201 and expiries[0] == expiries[4]
  path_of(promise)
}

test "a promised upload waits out removals that take ten minutes" {
  with_server(capacity: 1_000, () => {
    bob = scientist("bob")
    scan = promise_expiring_space(bob)

    // Each removal takes two minutes, or else it fails and is tried again.
    scenarios.set_disk_fault(each(DiskFault.slow(2m), DiskFault.full))
    move_clock(1h)
    _ = tasks.all(
      () => {
        began = scenarios.now()
        expect upload(bob.with_timeout(1h), scan, "a", 1_000).status() == 201
        expect scenarios.now() - began >= 600_000
      },
      () => {
        wait(10m)
        scenarios.set_disk_fault(:ok)
      },
    )
  })
}

test "a promised upload can wait for hours, however many scans there are" {
  set_time_limit(5m)
  cores.at_most(1)  // Each core's timers tick throughout.
  with_server(capacity: 1_000, () => {
    bob = scientist("bob")
    scan = promise_expiring_space(bob)
    for other in [scientist("cy"), scientist("di")] {
      for _ in 0..1_000 { expect declare(other, 1, 1, max_files: 1).status() == 202 }
    }

    scenarios.set_disk_fault(:full)
    move_clock(1h)
    _ = tasks.all(
      () => {
        expect upload(bob.with_timeout(24h), scan, "a", 1_000).status() == 201
      },
      () => {
        for _ in 0..12 { wait(10m) }  // In a longer wait, the clock would jump.
        scenarios.set_disk_fault(:ok)
      },
    )
  })
}

// ## Being cut off

type Ending = hang_up | crash | log_out

test "an upload that's cut off can be sent again" {
  with_server(() => {
    ending = each(Ending.all)
    ann = scientist("ann")
    scan = admitted(ann, 100)
    session = log_in("ann")
    detector = session.with_slow_body(10s).with_timeout(if ending is :hang_up { 5s } else { 20s })
    _ = tasks.all(
      () => {
        expect upload(detector, scan, "a", 100).end is not :status(201)
      },
      () => {
        wait(5s)
        match ending {
          :hang_up => {}
          :crash => {
            kill()
            start([])
          }
          :log_out => { expect session.post("/logout", "").status() == 204 }
        }
      },
    )

    expect ledger(ann) == (0, 100, 0)
    expect upload(ann, scan, "a", 100).status() == 201
  })
}

test "an upload that's cut off and never retried gives its bytes back" {
  with_server(() => {
    ann = scientist("ann")
    scan = admitted(ann, 10)
    expect upload(ann.with_slow_body(10s).with_timeout(5s), scan, "a", 90).end is :gave_up
    wait(2s)
    expect ledger(ann) == (0, 10, 90)
    expect ann.post("{scan}/finish", "").status() == 200
  })
}

test "a silent upload gets 408 after a minute, and blocks its retry until then" {
  with_scientists((ann, _, _) => {
    scan = admitted(ann, 20)
    begin_request("silent", ann, "PUT", "{scan}/files/a", "content-length: 10\r\n\r\nx")
    for pause in [30s, 29s] {
      wait(pause)
      retry = upload(ann, scan, "a", 10)
      expect retry.status() == 409 and retry.text_at("error") == "upload_in_progress"
    }

    wait(2s)
    expect is_refused_on("silent", 408) and upload(ann, scan, "a", 10).status() == 201
  })
}

// This runs many times, with a crash, a power loss, a full disk or a failed sync at each write.
test "whatever fails, an acknowledged file is kept and the promise still holds" {
  set_time_limit(5m)
  with_server(() => {
    ann = scientist("ann")
    scan = admitted(ann, 100)
    replies = simulate(() => tasks.map_index(2, i => upload(ann, scan, "f{i}", 50)))
    for i, reply in replies {
      if reply.end is :status(201) { expect download(ann, scan, "f{i}").body == contents(50) }
    }

    // An attempt whose connection was reset may still be writing to a slow disk.
    wait(2s)
    for i in 0..2 {
      was_saved = download(ann, scan, "f{i}").status() == 200
      expect upload(ann, scan, "f{i}", 50).status() == if was_saved { 200 } else { 201 }
    }

    expect ledger(ann) == (100, 0, 0)
  })
}
