// Starting on a disk that has no room.
import server/scenarios { checkpoint, kill, set_disk_fault, start }
import ./scenes {
  admitted, collect, contents, download, fill_disk, finished, free_on_disk, ledger, log_in,
  scientist, upload, with_server,
}

with scenarios

test "when no write succeeds, the server still starts and data can be downloaded" {
  with_server(() => {
    ann = scientist("ann")
    scan = finished(ann, 60)
    kill()
    set_disk_fault(:full)
    start([])
    expect download(ann, scan).body == contents(60)
  })
}

test "with a full disk, the server takes new settings, and each way to free space works" {
  with_server(() => {
    ann = scientist("ann")
    (scan, unused) = (admitted(ann, 60), admitted(ann, 10))

    // If a change makes this scene's journal end where the next test describes, add or drop a file.
    for name in ["a", "b"] { expect upload(ann, scan, name, 25).status() == 201 }
    scenarios.send_sigterm()
    scenarios.wait_for(1m, () => not scenarios.program_is_running())
    fill_disk()
    (setting, capacity) =
      each(("CAPACITY=100", 100), ("CAPACITY=70", 70), ("RETENTION_SECONDS=1", 100))
    start([setting])

    expect log_in("ann").delete(unused).status() == 204
    expect ann.post("{scan}/finish", "").status() == 200
    expect collect(ann, scan).status() == 200
    scenarios.move_clock(1h)
    scenarios.wait(5s)
    expect ledger(ann) == (0, 0, capacity)
  })
}

// After some stops, the store takes no write until it has room to copy its journal. That depends
// on where the journal ends, so this tries many lengths.
test "after any crash on a full disk, the server starts and data can be downloaded" {
  with_server(() => {
    (ann, since) = (scientist("ann"), checkpoint())
    for _ in 0..60 {
      scan = finished(ann, 1)
      kill()
      free = free_on_disk()
      fill_disk()
      start([])
      expect download(ann, scan).body == "x"

      kill()
      scenarios.main_host().edit_disk(disk => { disk.free_bytes = free })
      start([])
    }

    expect since.was_logged("nothing can be written until the copy is made")
  })
}
