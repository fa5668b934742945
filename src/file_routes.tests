import server/scenarios { move_clock, wait }
import ./scenes {
  admin, admitted, begin_download, begin_request, collect, confirm, contents, download, finished,
  is_refused_on, ledger, scientist, set_role, upload, with_key, with_scientists, with_server,
}

with scenarios

// ## Sending a file

test "a file can be sent again, but not replaced" {
  with_server(() => {
    ann = scientist("ann")
    scan = admitted(ann, 100)
    first = upload(ann, scan, "a", 100)
    again = upload(ann, scan, "a", 100)
    expect first.status() == 201 and again.status() == 200 and again.body == first.body

    for other in ["y", "y".repeat(100)] {
      expect ann.put("{scan}/files/a", other, :text).text_at("error") == "name_taken"
    }

    expect ledger(ann) == (100, 0, 0)
  })
}

// MAX_FILES is sized by what a file's own rows take.
test "an upload saves no more rows with an idempotency key than without" {
  with_server(() => {
    ann = scientist("ann")
    (scan, keyed) = (admitted(ann, 100), with_key(ann, "one"))
    var rows = List<Int>()
    for n, client in [ann, ann, keyed] {
      expect upload(client, scan, "f{n}", n).status() == 201
      rows.push(scenarios.stored_rows().size)
    }

    expect rows[2] - rows[1] == rows[1] - rows[0]
    expect upload(keyed, scan, "f2", 2).status() == 200
  })
}

test "an upload needs a Content-Length, even if the file is being sent again" {
  with_scientists((ann, _, _) => {
    scan = admitted(ann, 20)
    chunked = "transfer-encoding: chunked\r\n\r\na\r\n{contents(10)}\r\n0\r\n\r\n"
    for connection, status in [201, 200] {
      begin_request("{connection}", ann, "PUT", "{scan}/files/a", chunked)
      expect is_refused_on("{connection}", 411, "length_required")
      expect upload(ann, scan, "a", 10).status() == status
    }
  })
}

// ## Downloading

test "only its owner can download a file" {
  with_server(() => {
    (ann, bob) = (scientist("ann"), scientist("bob"))
    scan = finished(ann, 30)
    expect ann.get("{scan}/files").body == `{"files":[{"name":"frames.h5","bytes":30}]}`
    expect download(ann, scan).body == contents(30)
    expect download(ann, scan, "other").status() == 404
    for outsider in [bob, admin()] {
      expect outsider.get("{scan}/files").status() == 404
      expect download(outsider, scan).status() == 404
      expect confirm(outsider, scan, [("frames.h5", contents(30))]).status() == 404
    }
  })
}

test "a slow download is only cut off by its file's expiry" {
  with_server(capacity: 1_000_000, () => {
    (later, has_expired) = each((59m, false), (1h, true))
    ann = scientist("ann")
    scan = finished(ann, 1_000_000)
    begin_download(ann, "{scan}/files/frames.h5")
    expect collect(ann, scan).status() == 200
    move_clock(later)
    wait(5s)

    reply = scenarios.write_bytes("download", "", 5s)
    expect reply.is_closed() == has_expired
    expect reply.bytes().ends_with(contents(1_000_000)) == not has_expired
  })
}

test "a download is only resumed with If-Range" {
  with_scientists((ann, _, _) => {
    file = "{admitted(ann, 10)}/files/a"
    expect ann.call_with_bytes("PUT", file, "0123456789").status() == 201
    resuming = ann.with_header("range", "bytes=4-")
    whole = resuming.get(file)
    expect whole.status() == 200 and whole.body == "0123456789"
    rest = resuming.with_header("if-range", whole.header("etag")).get(file)
    expect rest.status() == 206 and rest.body == "456789"
  })
}

test "a download is cut off if its owner's role is lowered" {
  with_server(capacity: 1_000_000, () => {
    ann = scientist("ann")
    begin_download(ann, "{finished(ann, 1_000_000)}/files/frames.h5")
    wait(1s)
    expect set_role(admin(), "ann", "guest") == 204
    wait(35s)
    reply = scenarios.write_bytes("download", "", 5s)
    expect reply.is_closed() and not reply.bytes().ends_with(contents(1_000_000))
  })
}
