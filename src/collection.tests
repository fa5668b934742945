// Finishing and confirming. unconfirming.tests has the taking back of a confirmation.
import tasks
import server/scenarios { wait }
import ./scenes {
  admit, admitted, collect, declare, download, finished, ledger, moment, path_of, scientist, upload,
  with_server,
}

with scenarios

test "finishing gives up the rest of the promise, and ends the uploads" {
  with_server(() => {
    (ann, bob) = (scientist("ann"), scientist("bob"))
    scan = admitted(ann, 60)
    expect bob.post("{scan}/finish", "").status() == 404
    expect bob.post("{path_of(declare(bob, 41, 1))}/finish", "").text_at("error") == "not_admitted"

    _ = tasks.all(
      () => upload(ann.with_slow_body(10s), scan, "a", 25),
      () => {
        wait(5s)
        expect ann.post("{scan}/finish", "").text_at("error") == "upload_in_progress"
      },
    )

    for _ in 0..2 {
      expect ann.post("{scan}/finish", "").text_at("status") == "finished"
    }

    expect ledger(ann) == (25, 0, 75)
    expect upload(ann, scan, "b", 1).text_at("error") == "not_admitted"
  })
}

test "a confirmation needs a finished scan, and a good copy of every file" {
  with_server(() => {
    ann = scientist("ann")
    scan = admitted(ann, 10)
    for name in ["a", "b"] { expect upload(ann, scan, name, 2).status() == 201 }
    expect collect(ann, scan).text_at("error") == "not_finished"
    expect ann.post("{scan}/finish", "").status() == 200

    expect scenes.confirm(ann, scan, []).text_at("error") == "incomplete_download"
    expect scenes.confirm(ann, scan, [("a", "xx")]).text_at("field") == "b"
    expect scenes.confirm(ann, scan, [("a", "xx"), ("b", "x")]).text_at("field") == "b"
    expect scenes.confirm(ann, scan, [("a", "xx"), ("c", "xx")]).text_at("field") == "b"
    expect ann.get(scan).text_at("status") == "finished"

    expires_at = collect(ann, scan).text_at("expires_at")
    expect expires_at.starts_with("2027-03-01T10:00")
    wait(1m)
    expect collect(ann, scan).text_at("expires_at") == expires_at
  })
}

test "a forecast counts on a dataset's space only once its download is confirmed" {
  with_server(() => {
    (ann, bob) = (scientist("ann"), scientist("bob"))
    dataset = finished(ann, 60)
    scan = path_of(declare(bob, 80, 1))
    expect download(ann, dataset).status() == 200
    expect bob.get(scan).json_at("earliest_start") == "null"

    expires_at = collect(ann, dataset).text_at("expires_at")
    expect bob.get(scan).text_at("earliest_start") == expires_at
    expect admit(bob, scan).status() == 202
    expect admit(bob, scan, moment(expires_at)).status() == 200
    expect ledger(bob) == (60, 20, 20) and bob.get("/storage").int_at("promised") == 80
  })
}
