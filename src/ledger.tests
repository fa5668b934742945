// The totals of bytes and files.
import server/scenarios { day, move_clock, wait }
import ./scenes {
  admitted, collect, declare, files_counted, ledger, path_of, scientist, sign_up, upload,
  with_server,
}

with scenarios

test "only an admitted scan reserves space" {
  with_server(() => {
    ann = scientist("ann")
    expect ledger(ann) == (0, 0, 100)
    first = admitted(ann, 60)
    expect declare(ann, 41, 1).status() == 202
    expect ann.get("/forecast?bytes_per_second=4&seconds=10").json_at("fits") == "true"
    expect ann.get("/forecast?bytes_per_second=41&seconds=1").body
      == `{"bytes":41,"fits":false,"earliest_start":null}`
    expect ledger(ann) == (0, 60, 40)

    expect ann.delete(first).status() == 204
    expect ledger(ann) == (0, 0, 100)
    expect sign_up("bob").get("/storage").status() == 403
  })
}

test "a scan counts as its max_files until it finishes, and then as its files until it's removed" {
  with_server(() => {
    ann = scientist("ann")
    scan = path_of(declare(ann, 100, 1, max_files: 4))
    expect declare(ann, 1, 1, max_files: 6).status() == 202
    for name in ["a", "b"] { expect upload(ann, scan, name, 1).status() == 201 }
    expect files_counted(ann) == 10 and ann.get("/storage").int_at("max_files") == 5_000_000

    expect ann.post("{scan}/finish", "").status() == 200 and files_counted(ann) == 8
    expect collect(ann, scan).status() == 200 and files_counted(ann) == 8
    wait(61m)
    expect files_counted(ann) == 6
    move_clock(day * 7)
    wait(5s)
    expect files_counted(ann) == 0
  })
}
