import tasks
import server/scenarios { kill, start, wait }
import ./scenes { admitted, declare, ledger, path_of, scientist, upload, with_server }

with scenarios

test "an upload turns reserved bytes into stored ones" {
  with_server(() => {
    (ann, bo) = (scientist("ann"), scientist("bo"))
    scan = admitted(ann, 60)
    expect upload(ann, scan, "a.h5", 25).int_at("bytes") == 25
    expect upload(ann, scan, "empty", 0).status() == 201
    expect ledger(ann) == (25, 35, 40) and ann.get(scan).int_at("files") == 2

    expect upload(bo, scan, "b.h5", 1).status() == 404
    expect upload(bo, scan, "a.h5", 25).status() == 404
    expect upload(ann, scan, each(".hidden", "-rf", "a%20b"), 1).status() == 400
    expect upload(bo, path_of(declare(bo, 41, 1)), "a.h5", 1).text_at("error") == "not_admitted"
    expect ann.delete(scan).text_at("error") == "has_files"
  })
}

test "a file can be sent again, but not replaced" {
  with_server(() => {
    ann = scientist("ann")
    scan = admitted(ann, 100)
    first = upload(ann, scan, "a", 100)
    again = upload(ann, scan, "a", 100)
    expect first.status() == 201 and again.status() == 200 and again.body == first.body

    for other in ["y", "y".repeat(100)] {
      expect ann.put("{scan}/files/a", other, :text).text_at("error") == "name_taken"
    }

    expect ledger(ann) == (100, 0, 0)
  })
}

// MAX_FILES is sized by what a file's own rows take.
test "an upload saves no more rows with an idempotency key than without" {
  with_server(() => {
    ann = scientist("ann")
    (scan, keyed) = (admitted(ann, 100), ann.with_header("idempotency-key", "one"))
    var rows = List<Int>()
    for n, client in [ann, ann, keyed] {
      expect upload(client, scan, "f{n}", n).status() == 201
      rows.push(scenarios.stored_rows().size)
    }

    expect rows[2] - rows[1] == rows[1] - rows[0]
    expect upload(keyed, scan, "f2", 2).status() == 200
  })
}

test "a scan that overruns gets only space that nobody was promised" {
  with_server(() => {
    (ann, bo) = (scientist("ann"), scientist("bo"))
    (small, large) = (admitted(ann, 10), admitted(bo, 60))
    expect upload(ann, small, "a", 41).text_at("error") == "no_room"
    expect upload(ann, small, "a", 40).status() == 201
    expect upload(bo, large, "a", 60).status() == 201
  })
}

fn make_ann(role: Str) { expect scenes.set_role(scenes.admin(), "ann", role) == 204 }

test "a guest can upload their scan's declared size, and no more" {
  with_server(() => {
    scenes.restart(["CAPACITY=1000"])
    ann = scientist("ann")
    scan = admitted(ann, 100)
    make_ann("guest")
    expect upload(ann, scan, "a", 60).status() == 201
    refused = upload(ann, scan, "b", each(41, 1_001))
    expect refused.status() == 403 and refused.text_at("error") == "over_declared_size"
    expect upload(ann, scan, "c", 40).status() == 201
    expect upload(ann, scan, "a", 60).status() == 200

    make_ann("scientist")
    expect upload(ann, scan, "b", 41).status() == 201
    make_ann("guest")
    expect upload(ann, scan, "b", 41).status() == 200
  })
}

test "a guest's uploads can't exceed the declared size together" {
  with_server(() => {
    ann = scientist("ann")
    scan = admitted(ann, 10)
    make_ann("guest")
    statuses = tasks.map_index(3, i => upload(ann.with_slow_body(10s), scan, "f{i}", 4).status())
    expect statuses.sorted() == [201, 201, 403]
  })
}

test "an upload whose sender is made a guest halfway has to be sent again" {
  with_server(() => {
    ann = scientist("ann")
    scan = admitted(ann, 10)
    _ = tasks.all(
      () => {
        expect upload(ann.with_slow_body(10s), scan, "a", 10).text_at("error") == "right_ended"
      },
      () => {
        wait(5s)
        make_ann("guest")
      },
    )

    expect upload(ann, scan, "a", 10).status() == 201
  })
}

test "uploads that are under way count against the space" {
  with_server(() => {
    ann = scientist("ann")
    scan = admitted(ann, 100)
    _ = tasks.all(
      () => {
        expect upload(ann.with_slow_body(10s), scan, "a", 70).status() == 201
      },
      () => {
        wait(5s)
        expect upload(ann, scan, "a", 1).text_at("error") == "upload_in_progress"
        expect upload(ann, scan, "b", 31).text_at("error") == "no_room"
        expect upload(ann, scan, "b", 30).status() == 201
        expect ledger(ann) == (30, 70, 0)
      },
    )
  })
}

test "a scan may have the files that it declared, counting those that are arriving" {
  with_server(() => {
    ann = scientist("ann")
    expect declare(ann, 1, 1).int_at("max_files") == 10_000
    scan = path_of(scenes.declare_files(ann, 10, max_files: 2))
    expect ann.get(scan).int_at("max_files") == 2

    statuses = tasks.map_index(3, i => upload(ann.with_slow_body(10s), scan, "f{i}", 2).status())
    expect statuses.sorted() == [201, 201, 409]
    expect upload(ann, scan, "extra", 0).text_at("error") == "too_many_files"
  })
}

test "an account may have 100 requests open at once, whatever the others have" {
  with_server(() => {
    kill()
    start(["CAPACITY=1000"])
    (ann, bo) = (scientist("ann"), scientist("bo"))
    (hers, his) = (admitted(ann, 201), admitted(bo, 1))
    _ = tasks.all(
      () => {
        statuses =
          tasks.map_index(100, i => upload(ann.with_slow_body(10s), hers, "f{i}", 2).status())
        expect statuses.all(status => status == 201)
      },
      () => {
        wait(5s)
        expect upload(ann, hers, "extra", 1).status() == 429
        expect upload(bo, his, "a", 1).status() == 201
      },
    )

    expect upload(ann, hers, "extra", 1).status() == 201
  })
}

type Ending = hang_up | crash | log_out

test "an upload that's cut off can be sent again" {
  with_server(() => {
    ending = each(Ending.all)
    ann = scientist("ann")
    scan = admitted(ann, 100)
    session = scenes.log_in("ann")
    detector = session.with_slow_body(10s).with_timeout(if ending is :hang_up { 5s } else { 20s })
    _ = tasks.all(
      () => {
        expect upload(detector, scan, "a", 100).end is not :status(201)
      },
      () => {
        wait(5s)
        match ending {
          :hang_up => {}
          :crash => {
            kill()
            start([])
          }
          :log_out => { expect session.post("/logout", "").status() == 204 }
        }
      },
    )

    expect ledger(ann) == (0, 100, 0)
    expect upload(ann, scan, "a", 100).status() == 201
  })
}

// This runs many times, with a crash, a power loss, a full disk or a failed sync at each write.
test "whatever fails, an acknowledged file is kept and the promise still holds" {
  set_time_limit(5m)
  with_server(() => {
    ann = scientist("ann")
    scan = admitted(ann, 100)
    replies = simulate(() => tasks.map_index(2, i => upload(ann, scan, "f{i}", 50)))
    for i, reply in replies {
      if reply.end is :status(201) {
        expect ann.get("{scan}/files/f{i}").body == scenes.contents(50)
      }
    }

    // An attempt whose connection was reset may still be writing to a slow disk.
    wait(2s)
    for i in 0..2 {
      was_saved = ann.get("{scan}/files/f{i}").status() == 200
      expect upload(ann, scan, "f{i}", 50).status() == if was_saved { 200 } else { 201 }
    }

    expect ledger(ann) == (100, 0, 0)
  })
}

test "of two uploads with one name, one is saved" {
  with_server(() => {
    ann = scientist("ann")
    scan = admitted(ann, 100)
    sizes = [10, 20]
    statuses = simulate(only: [], () => tasks.map(sizes, n => upload(ann, scan, "a", n).status()))
    expect statuses.sorted() == [201, 409]
    saved = if statuses[0] == 201 { 10 } else { 20 }
    expect ann.get("{scan}/files/a").body.size == saved and ledger(ann) == (saved, 100 - saved, 0)
  })
}

test "an upload that's cut off and never retried gives its bytes back" {
  with_server(() => {
    ann = scientist("ann")
    scan = admitted(ann, 10)
    expect upload(ann.with_slow_body(10s).with_timeout(5s), scan, "a", 90).end is :gave_up
    wait(2s)
    expect ledger(ann) == (0, 10, 90)
    expect ann.post("{scan}/finish", "").status() == 200
  })
}

// Whether the reply on this connection has arrived, and has this status and code.
fn is_refused_on(connection: Str, status: Int, code: Str = "") -> Bool {
  reply = scenarios.write_bytes(connection, "", 1s).bytes()
  reply.starts_with("HTTP/1.1 {status} ") and reply.contains(code)
}

test "an upload needs a Content-Length, even if the file is being sent again" {
  scenes.with_scientists((ann, _, _) => {
    scan = admitted(ann, 20)
    chunked = "transfer-encoding: chunked\r\n\r\na\r\n{scenes.contents(10)}\r\n0\r\n\r\n"
    for connection, status in [201, 200] {
      scenes.begin_request("{connection}", ann, "PUT", "{scan}/files/a", chunked)
      expect is_refused_on("{connection}", 411, "length_required")
      expect upload(ann, scan, "a", 10).status() == status
    }
  })
}

test "a silent upload gets 408 after a minute, and blocks its retry until then" {
  scenes.with_scientists((ann, _, _) => {
    scan = admitted(ann, 20)
    scenes.begin_request("silent", ann, "PUT", "{scan}/files/a", "content-length: 10\r\n\r\nx")
    for pause in [30s, 29s] {
      wait(pause)
      retry = upload(ann, scan, "a", 10)
      expect retry.status() == 409 and retry.text_at("error") == "upload_in_progress"
    }

    wait(2s)
    expect is_refused_on("silent", 408) and upload(ann, scan, "a", 10).status() == 201
  })
}

test "a download is only resumed with If-Range" {
  scenes.with_scientists((ann, _, _) => {
    file = "{admitted(ann, 10)}/files/a"
    expect ann.call_with_bytes("PUT", file, "0123456789").status() == 201
    resuming = ann.with_header("range", "bytes=4-")
    whole = resuming.get(file)
    expect whole.status() == 200 and whole.body == "0123456789"
    rest = resuming.with_header("if-range", whole.header("etag")).get(file)
    expect rest.status() == 206 and rest.body == "456789"
  })
}

test "a download is cut off if its owner's role is lowered" {
  with_server(() => {
    scenes.restart(["CAPACITY=1MB"])
    ann = scientist("ann")
    scenes.begin_download(ann, "{scenes.finished(ann, 1_000_000)}/files/frames.h5")
    wait(1s)
    make_ann("guest")
    wait(35s)
    reply = scenarios.write_bytes("download", "", 5s)
    expect reply.is_closed() and not reply.bytes().ends_with(scenes.contents(1_000_000))
  })
}
