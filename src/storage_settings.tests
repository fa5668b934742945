import server/scenarios { checkpoint, kill, start }
import ./scenes {
  admin, admitted, collect, declare, finished, ledger, next_second, restart, scientist, time_at,
  with_server,
}

with scenarios

test "a start takes a new capacity and retention time" {
  with_server(() => {
    restart(["CAPACITY=1MB", "RETENTION_SECONDS=100"])
    ann = scientist("ann")
    (dataset, t) = (finished(ann, 1), next_second())
    expect time_at(collect(ann, dataset), "expires_at") == t + 100s
    expect ledger(ann) == (1, 0, 999_999)
  })
}

test "the capacity can't be lowered below what's promised" {
  with_server(() => {
    ann = scientist("ann")
    _ = admitted(ann, 60)
    kill()
    since = checkpoint()
    start(["CAPACITY=59"])
    expect since.exit_codes() == [2]
    expect since.was_logged("60 bytes are already stored or promised")

    start(["CAPACITY=60"])
    expect declare(ann, 1, 1).status() == 202
  })
}

test "the capacity can't be raised beyond the disk" {
  with_server(() => {
    kill()
    since = checkpoint()
    start(["CAPACITY=1PB"])
    expect since.exit_codes() == [2] and since.was_logged("the disk only has room for")
  })
}

test "the server warns if the disk beyond its capacity can't hold MAX_FILES files" {
  with_server(() => {
    (capacity, max_files, warns) =
      each(("100MB", 90_000, false), ("100MB", 110_000, true), ("900MB", 90_000, true))
    since = checkpoint()
    restart(["CAPACITY={capacity}", "MAX_FILES={max_files}"])  // The disk has 1 GB.
    expect since.was_logged("less than MAX_FILES") == warns
    expect admin().get("/storage").int_at("max_files") == max_files
  })
}
