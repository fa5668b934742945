// Starting on a disk that has no room.
import server/scenarios { checkpoint, kill, set_disk_fault, start }
import ./scenes {
  admitted, collect, contents, download, fill_disk, finished, free_on_disk, ledger, log_in,
  scientist, set_free_on_disk, upload, with_server,
}

with scenarios

test "when no write succeeds, the server still starts and data can be downloaded" {
  with_server(() => {
    ann = scientist("ann")
    scan = finished(ann, 60)
    kill()
    set_disk_fault(:full)
    start([])
    expect download(ann, scan).body == contents(60)
  })
}

// After some stops, the store logs this, and takes no write until it has room to copy its journal.
// That depends on where the journal ends.
const needs_copy = "nothing can be written until the copy is made"

// Stops the server cleanly, fills the disk, and starts it with this setting. If the store needs a
// copy, this lets it make one and tries again, so that no scene depends on its journal's length.
fn restart_on_full_disk(setting: Str, old_settings: [Text]) {
  for _ in 0..3 {
    scenarios.send_sigterm()
    scenarios.wait_for(1m, () => not scenarios.program_is_running())
    (free, since) = (free_on_disk(), checkpoint())
    fill_disk()
    start([setting])
    if not since.was_logged(needs_copy) { return }

    // A new setting can't be saved then, so the server exits.
    if not old_settings.has(setting) { expect since.exit_codes() == [1] }
    set_free_on_disk(free)
    start(old_settings)
  }

  panic("the store needs a copy after every clean stop")
}

test "with a full disk, the server takes new settings, and each way to free space works" {
  with_server(() => {
    ann = scientist("ann")
    (scan, unused) = (admitted(ann, 60), admitted(ann, 10))
    expect upload(ann, scan, "a", 50).status() == 201
    (setting, capacity) =
      each(("CAPACITY=100", 100), ("CAPACITY=70", 70), ("RETENTION_SECONDS=1", 100))
    restart_on_full_disk(setting, ["CAPACITY=100", "RETENTION_SECONDS=3600"])

    expect log_in("ann").delete(unused).status() == 204
    expect ann.post("{scan}/finish", "").status() == 200
    expect collect(ann, scan).status() == 200
    scenarios.move_clock(1h)
    scenarios.wait(5s)
    expect ledger(ann) == (0, 0, capacity)
  })
}

// This tries many lengths of journal, so that some need a copy.
test "after any crash on a full disk, the server starts and data can be downloaded" {
  with_server(() => {
    (ann, since) = (scientist("ann"), checkpoint())
    for _ in 0..60 {
      scan = finished(ann, 1)
      kill()
      free = free_on_disk()
      fill_disk()
      start([])
      expect download(ann, scan).body == "x"

      kill()
      set_free_on_disk(free)
      start([])
    }

    expect since.was_logged(needs_copy)
  })
}
