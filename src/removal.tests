// The server's removal of expired datasets and lapsed scans.
import tasks
import server/scenarios { TestClient, count_files_containing, day, kill, move_clock, start, wait }
import ./scenes {
  admitted, begin_download, collect, contents, declare, download, finished, free_on_disk,
  is_conflict, ledger, log_in, path_of, scientist, take_back, this_second, upload, with_scientists,
  with_server,
}

with scenarios

test "a collected dataset is deleted at its expiry, and an uncollected one never is" {
  with_server(() => {
    ann = scientist("ann")
    (collected, uncollected) = (finished(ann, 60), finished(ann, 30))
    expect collect(ann, collected).status() == 200

    wait(59m)
    expect download(ann, collected).body == contents(60)
    expect count_files_containing(contents(60)) == 1
    wait(2m)
    expect ann.get(collected).status() == 404 and ledger(ann) == (30, 0, 70)
    expect count_files_containing(contents(60)) == 0

    move_clock(day * 400)
    wait(1m)
    expect download(log_in("ann"), uncollected).body == contents(30)
  })
}

type Step = finish | confirm | expire
type Transfer = download | resend | upload

// Leaves a transfer of `frames.h5`, or of another file, under way for half a minute.
fn hold_open(client: TestClient, scan: Str, transfer: Transfer) {
  match transfer {
    :download => begin_download(client, "{scan}/files/frames.h5")
    :resend => _ = upload(client.with_slow_body(30s), scan, "frames.h5", 500_000)
    :upload => _ = upload(client.with_slow_body(30s).with_timeout(3s), scan, "more", 500_000)
  }
}

test "bytes that the ledger calls free are free on the disk, whatever is still under way" {
  with_server(capacity: 1_000_000, () => {
    (transfer, before) = (each(Transfer.all), each(Step.all))
    (ann, at_first) = (scientist("ann"), free_on_disk())
    scan = admitted(ann, 1_000_000)
    expect upload(ann, scan, "frames.h5", 500_000).status() == 201

    for step in Step.all {
      _ = tasks.all(
        () => if step == before { hold_open(ann, scan, transfer) },
        () => {
          wait(6s)
          match step {
            :finish => { expect ann.post("{scan}/finish", "").status() == 200 }
            :confirm => { expect collect(ann, scan).status() == 200 }
            :expire => move_clock(1h)
          }

          wait(5s)
          stored = if step is :expire { 0 } else { 500_000 }
          expect ledger(ann) == (stored, 0, 1_000_000 - stored)
          expect at_first - free_on_disk() < stored + 20_000  // The rest is the store's own.
        },
      )
    }
  })
}

test "a large dataset's removal goes on after a crash, and it can't be unconfirmed halfway" {
  set_time_limit(5m)
  with_scientists((ann, bob, _) => {
    dataset = admitted(ann, 1_000)
    for n in 0..1_001 {
      expect upload(ann, dataset, "f{n}", min(n, 1)).status() == 201
    }

    expect ann.post("{dataset}/finish", "").status() == 200
    expect collect(ann, dataset).status() == 200
    his = path_of(declare(bob, 1_000, 1, latest: this_second() + 1h))

    scenarios.set_disk_fault(:slow(5s))
    move_clock(100s)
    scenarios.wait_for(1m, () => ann.get(dataset).int_at("files") < 1_001)
    kill()
    scenarios.set_disk_fault(:ok)
    move_clock(-1m)
    start([])
    expect ann.get(dataset).int_at("files") is 1 | 501
    expect is_conflict(take_back(ann, dataset), "expired")

    move_clock(1m)
    expect upload(bob, his, "a", 1_000).status() == 201
    expect ann.get(dataset).status() == 404 and ledger(bob) == (1_000, 0, 0)
  })
}

test "a waiting scan lapses a week after its start, and an admitted one doesn't" {
  with_server(() => {
    ann = scientist("ann")
    (running, waiting) = (admitted(ann, 60), path_of(declare(ann, 60, 1)))
    move_clock(day * 7 - 2m)
    wait(1m)
    expect ann.get(waiting).status() == 200
    wait(2m)
    expect ann.get(waiting).status() == 404 and ann.get(running).text_at("status") == "admitted"
  })
}
