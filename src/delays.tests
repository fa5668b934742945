import server/scenarios { wait }
import ./scenes { admin, admitted, collect, declare, finished, path_of, scientist, with_server }

with scenarios

test "an operator sees whose dataset is in the way, until it's collected" {
  with_server(() => {
    (ann, bo, operator) = (scientist("ann"), scientist("bo"), admin())
    (large, _) = (finished(ann, 60), finished(bo, 5))
    expect operator.get("/delays").body == `{"datasets":[],"scans":[]}`

    scan = path_of(declare(bo, 50, 1))
    seen = operator.get("/delays")
    expect seen.int_at("datasets.size") == 1 and "/scans/{seen.text_at("datasets.0.id")}" == large
    expect seen.text_at("datasets.0.owner") == "ann" and seen.int_at("datasets.0.bytes") == 60
    expect seen.int_at("datasets.0.scans_delayed") == 1
    expect "/scans/{seen.text_at("scans.0.id")}" == scan and seen.text_at("scans.0.owner") == "bo"
    expect seen.text_at("scans.0.delayed_by.0") == seen.text_at("datasets.0.id")
    expect seen.json_at("scans.0.earliest_start") == "null"
    expect seen.text_at("scans.0.earliest_start_if_collected").starts_with("2027-03-01T10:00")
    expect seen.int_at("scans.0.bytes_to_collect") == 15
    expect bo.get("/delays").status() == 403

    // The scan still has to wait for the expiry, but no more collecting would shorten that.
    expires_at = collect(ann, large).text_at("expires_at")
    later = operator.get("/delays")
    expect later.int_at("datasets.size") == 0
    expect later.text_at("scans.0.earliest_start") == expires_at
  })
}

test "datasets that only delay a scan together are all shown" {
  with_server(() => {
    ann = scientist("ann")
    for bytes in [30, 2, 40, 20] { _ = finished(ann, bytes) }
    expect declare(ann, 70, 1).status() == 202

    seen = admin().get("/delays")
    expect seen.int_at("scans.0.bytes_to_collect") == 62 and seen.int_at("datasets.size") == 2
    expect (seen.int_at("datasets.0.bytes"), seen.int_at("datasets.1.bytes")) == (40, 30)
  })
}

test "each dataset that would be enough by itself is shown" {
  with_server(() => {
    ann = scientist("ann")
    for bytes in [50, 30, 10, 9] { _ = finished(ann, bytes) }
    expect declare(ann, 11, 1).status() == 202
    expect admin().get("/delays").int_at("datasets.size") == 3
  })
}

test "a scan is only blamed once it has run its time" {
  with_server(() => {
    ann = scientist("ann")
    expect declare(ann, 1, 90).status() == 201 and declare(ann, 20, 1).status() == 202
    expect admin().get("/delays").int_at("datasets.size") == 0
    wait(90s)
    expect admin().get("/delays").text_at("datasets.0.status") == "admitted"
  })
}
