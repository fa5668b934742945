import tasks
import server/scenarios { TestClient, main_host, wait }
import ./scenes {
  admin, admitted, admitted_from, collect, confirm, contents, declare, download, finished, ledger,
  next_second, path_of, restart, send, set_role, this_second, time_at, upload, with_scientists,
}

with scenarios

type Damage = removed | cut_short | altered

// The paths of the stored copies, including any that are still arriving.
fn copies() -> List<Text> {
  paths = main_host().edit_disk(disk => disk.files.keys())
  paths.filter(path => path.contains("/blobs/") and not path.ends_with("/-kit"))
}

fn damage(path: Str, how: Damage) {
  var bytes = scenarios.read_file_bytes(path) else return
  middle = bytes.size / 2
  match how {
    :removed => return scenarios.remove_file(path)
    :cut_short => bytes.truncate(middle)
    :altered => if not bytes.is_empty() { bytes[middle] +%= 1 }
  }

  scenarios.write_file(path, bytes)
}

fn damage_all(how: Damage) {
  for path in copies() { damage(path, how) }
}

type Setting = admitted | at_max_files | guest | finished | collected

test "the right bytes mend a lost or damaged file, and change nothing else" {
  set_time_limit(5m)
  with_scientists((ann, bob, _) => {
    (setting, how) = (each(Setting.all), each(Damage.all))
    scan = path_of(declare(ann, 100, 1, max_files: if setting is :at_max_files { 1 } else { 9 }))
    first = send(ann, scan, "hello")
    if setting is :guest { expect set_role(admin(), "ann", "guest") == 204 }
    if setting is :finished | :collected { expect ann.post("{scan}/finish", "").status() == 200 }
    if setting is :collected { expect collect(ann, scan).status() == 200 }
    (shown, totals) = (ann.get(scan), bob.get("/storage"))
    expect shown.int_at("stored") == 5 and shown.int_at("files") == 1

    wait(10s)
    damage_all(how)
    expect send(ann, scan, "world").text_at("error") == "name_taken"
    again = send(ann, scan, "hello")
    expect again.status() == 200 and again.body == first.body
    for _ in 0..2 {
      expect bob.get("/storage").body == totals.body and ann.get(scan).body == shown.body
      expect download(ann, scan).body == "hello"
      restart([])
    }

    wait(95s)
    expect copies().size == if setting is :collected { 0 } else { 1 }
  })
}

test "a large file with one byte altered in the middle is mended" {
  set_time_limit(5m)
  with_scientists(capacity: 10_000_000, (ann, _, _) => {
    (scan, body) = (admitted(ann, 3_000_000), contents(3_000_000))
    expect send(ann, scan, body).status() == 201
    damage_all(:altered)
    expect send(ann, scan, body).status() == 200 and download(ann, scan).body == body
  })
}

test "with no space free, an intact file gets 200, and mending takes nobody's promise" {
  with_scientists((ann, bob, _) => {
    (hers, body) = (admitted(ann, 600), contents(600))
    expect send(ann, hers, body).status() == 201 and ann.post("{hers}/finish", "").status() == 200
    his = admitted(bob, 400)
    expect ledger(ann) == (600, 400, 0)
    expect send(ann.with_slow_body(10s).with_timeout(5s), hers, body).end is :gave_up
    expect download(ann, hers).body == body and send(ann, hers, body).status() == 200

    damage_all(:altered)
    expect send(ann, hers, "y".repeat(600)).text_at("error") == "name_taken"
    _ = tasks.all(
      () => {
        expect send(ann.with_slow_body(10s), hers, body).text_at("error") == "no_room"
      },
      () => {
        wait(5s)
        expect upload(bob, his, "a", 400).status() == 201
      },
    )
  })
}

test "a mend can use its own scan's promise, but gives way to an upload that needs it" {
  with_scientists((ann, bob, _) => {
    (hers, body) = (admitted(ann, 100), contents(50))
    _ = admitted(bob, 900)
    expect send(ann, hers, body).status() == 201
    damage_all(:altered)
    expect send(ann, hers, body).status() == 200

    damage_all(:altered)
    _ = tasks.all(
      () => {
        expect send(ann.with_slow_body(10s), hers, body).text_at("error") == "no_room"
      },
      () => {
        wait(2s)
        expect upload(ann, hers, "extra", 51).text_at("error") == "no_room"
        expect upload(ann.with_timeout(1s), hers, "promised", 50).status() == 201
        wait(2s)
        expect copies().size == 2 and ledger(bob) == (100, 900, 0)
      },
    )
  })
}

// Ann has a finished dataset of one file of 400 bytes. The scene is given her, Bob and its path.
fn with_dataset(scene: fn(TestClient, TestClient, Text)) {
  with_scientists((ann, bob, _) => {
    dataset = admitted(ann, 400)
    expect send(ann, dataset, frame).status() == 201
    expect ann.post("{dataset}/finish", "").status() == 200
    scene(ann, bob, dataset)
  })
}

const frame = contents(400)

test "a lost file is mended even with no space free" {
  with_dataset((ann, bob, dataset) => {
    _ = admitted(bob, 600)
    damage_all(:removed)
    expect send(ann, dataset, frame).status() == 200 and download(ann, dataset).body == frame
  })
}

test "a damaged file of over half the capacity needs a larger one, or its copy deleted" {
  with_scientists((ann, _, _) => {
    (dataset, body) = (admitted(ann, 600), contents(600))
    expect send(ann, dataset, body).status() == 201
    expect ann.post("{dataset}/finish", "").status() == 200
    damage_all(:altered)
    for settings in [List<Text>(), ["CAPACITY=1199"]] {
      restart(settings)
      refused = send(ann, dataset, body)
      expect refused.status() == 409 and refused.text_at("error") == "no_room"
    }

    is_deleted = each(false, true)
    if is_deleted { damage_all(:removed) }
    restart([if is_deleted { "CAPACITY=1000" } else { "CAPACITY=1200" }])
    expect send(ann, dataset, body).status() == 200 and download(ann, dataset).body == body
  })
}

test "a mend can have a dataset's space from the second of its expiry, even if the job is late" {
  with_dataset((ann, bob, dataset) => {
    damage_all(:altered)
    his = finished(bob, 600)
    t = next_second()
    expect time_at(collect(bob, his), "expires_at") == t + 100s
    wait(99s)
    refused = send(ann, dataset, frame)
    expect refused.status() == 409 and refused.text_at("error") == "no_room"

    is_down = each(false, true)
    if is_down { scenarios.kill() }
    scenarios.move_clock(1s)  // The job is still asleep.
    if is_down { scenarios.start(["RETENTION_SECONDS=1000"]) }
    expect this_second() == t + 100s
    expect send(ann, dataset, frame).status() == 200 and download(ann, dataset).body == frame
    expect bob.get(his).status() == 404 and ledger(bob) == (400, 0, 600)
  })
}

test "a lost file is still listed, and its dataset can only be confirmed with its receipt" {
  with_scientists((ann, _, _) => {
    dataset = admitted(ann, 10)
    files: List<(Text, Text)> = [("a", "hello"), ("b", "world")]
    for (name, body) in files {
      expect send(ann, dataset, body, name).status() == 201
      if name == "a" { damage_all(:removed) }
    }

    expect ann.post("{dataset}/finish", "").status() == 200
    expect ann.get("{dataset}/files").int_at("files.size") == 2
    expect download(ann, dataset, "a").status() == 503
    partial = confirm(ann, dataset, files[1..])
    expect partial.status() == 409 and partial.text_at("error") == "incomplete_download"
    expect partial.text_at("field") == "a"
    canceled = ann.delete(dataset)
    expect canceled.status() == 409 and canceled.text_at("error") == "has_files"
    expect confirm(ann, dataset, files).status() == 200
  })
}

test "an upload that has to wait for an expiry cuts off its scan's mend, even of a lost file" {
  with_scientists((ann, bob, _) => {
    (hers, his) = (admitted(ann, 400), admitted(bob, 600))
    expect send(ann, hers, frame).status() == 201
    damage_all(:removed)
    expect upload(bob, his, "a", 600).status() == 201
    expect bob.post("{his}/finish", "").status() == 200 and collect(bob, his).status() == 200
    _ = tasks.all(
      () => {
        expect send(ann.with_slow_body(10s), hers, frame).text_at("error") == "no_room"
      },
      () => {
        wait(2s)
        scenarios.move_clock(100s)  // The job is still asleep.
        expect upload(ann, hers, "extra", 1).status() == 201
      },
    )
  })
}

test "a mend holds its room, and the queue gets that back however the mend ends" {
  with_dataset((ann, bob, dataset) => {
    damage_all(:altered)
    (body, timeout, is_killed) = each(
      (frame, 20s, false),
      ("y".repeat(400), 20s, false),
      (frame, 5s, false),
      (frame, 20s, true),
    )
    (_, his) = tasks.all(
      () => send(ann.with_slow_body(10s).with_timeout(timeout), dataset, body),
      () => {
        wait(2s)
        expect ledger(bob) == (400, 400, 200)
        expect send(ann, dataset, frame).text_at("error") == "upload_in_progress"
        queued = scenes.queued(bob, 600)
        if is_killed { restart([]) }
        queued
      },
    )

    wait(2s)
    expect admitted_from(bob, his) is not none and copies().size == 1
  })
}

test "a file that expires while it's being sent again gets 404, and leaves the disk" {
  with_dataset((ann, bob, dataset) => {
    expect collect(ann, dataset).status() == 200
    his = path_of(declare(bob, 1_000, 1, latest: this_second() + 1h))
    if each(false, true) { damage_all(each(Damage.all)) }
    wait(95s)
    _ = tasks.all(
      () => {
        expect send(ann.with_slow_body(20s), dataset, frame).status() == 404
      },
      () => {
        wait(7s)
        expect copies().is_empty() and upload(bob, his, "a", 1_000).status() == 201
      },
    )
  })
}

// This runs many times, with a crash, a power loss, a full disk or a failed sync at each write.
test "whatever fails, a file that two detectors send again downloads if either got 200" {
  set_time_limit(5m)
  with_dataset((ann, bob, dataset) => {
    is_good = each(false, true)
    if not is_good { damage_all(:altered) }
    replies = simulate(() => tasks.map_index(2, _ => send(ann, dataset, frame)))
    wait(2s)  // An attempt whose connection was reset may still be writing to a slow disk.
    scenarios.power_loss()
    scenarios.start([])
    if is_good or replies.any(reply => reply.end is :status(200)) {
      expect download(ann, dataset).body == frame
    }

    expect ledger(bob) == (400, 0, 600) and send(ann, dataset, frame).status() == 200
  })
}

type Step =
  | send_right
  | send_wrong
  | hang_up
  | damage(Damage)
  | damage_while_sending(Damage)
  | finish
  | confirm
  | make_guest
  | promise_the_rest
  | lose_power

test "whatever happens, a receipt's file downloads, and a good copy stays good" (steps: [Step; 6]) {
  set_time_limit(5m)
  with_scientists((ann, bob, _) => {
    (scan, body) = (admitted(ann, 100), contents(60))
    (first, slow) = (send(ann, scan, body), ann.with_slow_body(2s))
    for step in steps {
      var is_owed = download(ann, scan).body == body
      match step {
        :send_right => {
          has_room = is_owed or copies().is_empty() or bob.get("/scans").int_at("scans.size") == 0
          reply = send(ann, scan, body)
          expect if has_room {
            reply.body == first.body
          } else {
            reply.text_at("error") == "no_room"
          }

          is_owed = has_room
        }
        :send_wrong => {
          expect send(ann, scan, "y".repeat(60)).text_at("error") == "name_taken"
        }
        :hang_up => _ = send(slow.with_timeout(1s), scan, body)
        :damage(how) => {
          damage_all(how)
          is_owed = false
        }
        :damage_while_sending(how) => {
          stored = copies()
          (reply, _) = tasks.all(
            () => send(slow, scan, body),
            () => {
              wait(1s)
              for path in stored { damage(path, how) }
            },
          )

          is_owed = reply.status() == 200
        }
        :finish => _ = ann.post("{scan}/finish", "")
        :confirm => _ = confirm(ann, scan, [("frames.h5", body)])
        :make_guest => _ = set_role(admin(), "ann", "guest")
        :promise_the_rest => if ledger(bob).2 > 0 { _ = admitted(bob, ledger(bob).2) }
        :lose_power => {
          scenarios.power_loss()
          scenarios.start([])
        }
      }

      if is_owed { expect download(ann, scan).body == body }
      wait(2s)
      expect ledger(bob).0 == 60 and copies().size <= 1
    }
  })
}
