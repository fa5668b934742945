import tasks
import server/scenarios { Reply, TestClient, day, move_clock, wait }
import ./scenes {
  admin, admit, admitted, admitted_from, collect, declare, fill_disk, finished, free_on_disk,
  ledger, next_second, path_of, queued, restart, set_free_on_disk, set_role, this_second, time_at,
  upload, with_key, with_scientists,
}

with scenarios

// Each scan's position if it's queued, and otherwise its status.
fn standing(client: TestClient, scans: [Text]) -> Text {
  scans
    .map(scan => {
      shown = client.get(scan)
      if shown.text_at("status") != "waiting" {
        expect not shown.contains("queue_position") and not shown.contains("latest_start")
      } else if shown.json_at("queue_position") != "null" {
        return shown.json_at("queue_position")
      }

      shown.text_at("status")
    })
    .join(" ")
}

fn waits_unqueued(reply: Reply) -> Bool {
  reply.status() == 202
    and reply.json_at("latest_start") == "null"
    and reply.json_at("queue_position") == "null"
}

// ## Joining

test "a scan takes the earliest start that fits, up to its latest_start" {
  with_scientists((ann, bob, cy) => {
    dataset = finished(ann, 900)
    t = next_second()
    expect collect(ann, dataset).status() == 200
    first = declare(bob, 50, 10, latest: t + 97s)
    expect first.status() == 202 and first.int_at("queue_position") == 1
    expect time_at(first, "earliest_start") == t + 98s and time_at(first, "latest_start") == t + 97s

    scan = path_of(first)
    expect admit(bob, scan, start: t + 60s, latest: t + 59s).status() == 400
    expect admit(bob, scan, latest: t - 60s).status() == 400
    expect bob.get(scan).body == first.body

    his = admit(bob, scan, latest: t + 98s)
    expect his.status() == 200 and time_at(his, "start") == t + 98s
    late = declare(cy, 50, 10, latest: t + 500s)
    expect late.status() == 201 and time_at(late, "start") == t + 100s
  })
}

test "a latest_start is rounded down to a second, which can't be over" {
  with_scientists((ann, bob, _) => {
    hers = admitted(ann, 1_000)
    t = next_second()
    wait(500ms)
    for past in [t - 1ms, Moment.from_seconds(-1)] {
      refused = declare(bob, 1_001, 1, latest: past)
      expect refused.status() == 400 and refused.text_at("field") == "latest_start"
      expect admit(bob, hers, latest: past).status() == 404
    }

    expect bob.get("/scans").int_at("scans.size") == 0
    scan = path_of(declare(bob, 1, 1, latest: t + 100ms))
    expect time_at(bob.get(scan), "latest_start") == t
    expect admit(bob, scan, start: t - 2s, latest: t - 1s).status() == 400
    expect admit(bob, scan, start: t + 5.9s, latest: t + 5.1s).status() == 202
    far = bob.post("{scan}/admit", `{"latest_start":"9999-12-31T23:59:59.9Z"}`)
    expect far.text_at("latest_start") == "9999-12-31T23:59:59Z"
  })
}

test "a scan keeps its place until it leaves the queue, and is removed a week after its latest_start" {
  with_scientists((ann, bob, _) => {
    hers = admitted(ann, 1_000)
    t = next_second()
    (a, b, c) = (queued(bob, 100), queued(bob, 100), queued(bob, 100))
    extended = admit(bob, a, latest: t + day * 10)
    expect extended.status() == 202 and extended.int_at("queue_position") == 1
    expect waits_unqueued(bob.post("{a}/admit", each(`{}`, `{"latest_start":null}`)))
    expect standing(bob, [a, b, c]) == "waiting 1 2"
    unqueued = admin().get("/delays")
    expect unqueued.json_at("scans.0.latest_start") == "null"
    expect unqueued.json_at("scans.0.queue_position") == "null"
    expect admit(bob, a, latest: t + day * 10).int_at("queue_position") == 3

    restart([])
    for listed in [bob.get("/scans"), admin().get("/delays")] {
      for i, (position, latest) in [(3, t + day * 10), (1, t + 1h), (2, t + 1h)] {
        expect listed.int_at("scans.{i}.queue_position") == position
        expect time_at(listed, "scans.{i}.latest_start") == latest
      }
    }

    move_clock(2h)
    expect standing(bob, [a, b, c]) == "1 waiting waiting"
    for scan in [b, c] { expect time_at(bob.get(scan), "latest_start") == t + 1h }
    move_clock(day * 7 - 62m)
    wait(1m)
    expect standing(bob, [a, b, c]) == "1 waiting waiting"
    wait(2m)
    expect bob.get(b).status() == 404 and bob.get(c).status() == 404

    move_clock(day)
    canceled_at = next_second()
    expect ann.delete(hers).status() == 204 and admitted_from(bob, a) == canceled_at
  })
}

test "a scan whose latest_start is over goes to the back if it's queued again" {
  with_scientists((ann, bob, _) => {
    _ = admitted(ann, 1_000)
    t = next_second()
    (lapsed, behind) = (path_of(declare(bob, 1, 1, latest: t)), queued(bob, 1))
    wait(1s)
    expect admit(bob, lapsed, latest: t + 1h).status() == 202
    expect standing(bob, [lapsed, behind]) == "2 1" and ledger(bob) == (0, 1_000, 0)
  })
}

test "an admit that leaves out the start moves it to now, and one that repeats it keeps it" {
  with_scientists((ann, bob, _) => {
    (hers, t, keeps_start) = (admitted(ann, 900), next_second(), each(false, true))
    declared = declare(bob, 500, 1, start: t + day, latest: t + day * 2)
    expect declared.status() == 202

    his = path_of(declared)
    extended = admit(bob, his, start: if keeps_start { t + day } else { none }, latest: t + day * 3)
    expect extended.status() == 202 and extended.int_at("queue_position") == 1
    expect time_at(extended, "start") == if keeps_start { t + day } else { t }

    canceled_at = next_second()
    expect ann.delete(hers).status() == 204
    expect admitted_from(bob, his) == if keeps_start { t + day } else { canceled_at }
  })
}

// ## Being admitted

test "a cancel admits the queued scan, and not one that only waits" {
  with_scientists((ann, bob, cy) => {
    hers = admitted(ann, 1_000)
    his = queued(bob, 600)
    expect standing(bob, [his]) == "1" and bob.get(his).json_at("earliest_start") == "null"
    unqueued = declare(cy, 300, 1)
    expect waits_unqueued(unqueued)

    t = next_second()
    expect ann.delete(hers).status() == 204
    if each(false, true) {
      scenarios.kill()
      move_clock(1m)
      scenarios.start([])
    }

    expect admitted_from(bob, his) == t and standing(cy, [path_of(unqueued)]) == "waiting"
    expect ledger(ann) == (0, 600, 400) and declare(ann, 500, 1).status() == 202
  })
}

test "the queue is served in order, and a scan that doesn't fit stops nobody" {
  with_scientists((ann, bob, cy) => {
    (first, second) = (admitted(ann, 500), admitted(ann, 500))
    his = [700, 400, 200, 100].map(bytes => queued(bob, bytes))
    expect ann.delete(first).status() == 204
    expect standing(bob, his) == "1 admitted 2 admitted"
    expect ann.post("{second}/finish", "").status() == 200
    expect standing(bob, his) == "1 admitted admitted admitted"
    expect cy.delete(admitted(cy, 300)).status() == 204
    expect bob.delete(his[1]).status() == 204
    expect standing(bob, his[..1]) == "admitted" and ledger(bob) == (0, 1_000, 0)
  })
}

test "a confirmation admits scans at the starts that its expiry allows, and they can upload" {
  with_scientists((ann, bob, cy) => {
    dataset = finished(ann, 900)
    scans = [(bob, queued(bob, 50, 10), 98s), (cy, queued(cy, 50, 10), 100s)]
    t = next_second()
    expect collect(ann, dataset).status() == 200
    _ = tasks.map(scans, ((owner, scan, delay)) => {
      expect admitted_from(owner, scan) == t + delay
      wait(delay - 1s)
      for n in 0..10 {
        expect next_second() == t + delay + 1s * n
        expect upload(owner, scan, "f{n}", 50).status() == 201
      }
    })
  })
}

test "a guest's scan is passed over until their role is raised, and a latest_start lasts its second" {
  with_scientists((ann, bob, cy) => {
    (operator, hers, his) = (admin(), admitted(ann, 1_000), queued(bob, 600))
    t = next_second()
    brief = path_of(declare(cy, 300, 1, latest: t))
    expect set_role(operator, "bob", "guest") == 204
    (delay, outcome) = each((500ms, "admitted"), (1s, "waiting"))
    wait(delay)
    expect ann.delete(hers).status() == 204
    expect standing(cy, [brief]) == outcome and time_at(cy.get(brief), "start") == t
    expect standing(bob, [his]) == "1"

    expect set_role(operator, "bob", each("scientist", "operator")) == 204
    expect admitted_from(bob, his) == this_second()
  })
}

test "an upload that's given up makes room, and so does a larger capacity" {
  with_scientists((ann, bob, cy) => {
    hers = admitted(ann, 100)
    (_, (small, large)) = tasks.all(
      () => {
        expect upload(ann.with_slow_body(10s).with_timeout(5s), hers, "a", 900).end is :gave_up
      },
      () => {
        wait(2s)
        (queued(bob, 500), queued(cy, 1_000))
      },
    )

    // Once the server sees that, it gives the upload up within a second, or at the retry.
    wait(10ms)
    if each(false, true) {
      wait(2s)
      expect standing(bob, [small]) == "admitted"
    }

    expect upload(ann, hers, "a", 900).text_at("error") == "no_room"
    expect standing(bob, [small]) == "admitted" and standing(cy, [large]) == "1"
    restart(["CAPACITY=2000"])
    expect standing(cy, [large]) == "admitted"
  })
}

test "whatever fails, no newcomer gets the room that a cancel makes for the queue" {
  set_time_limit(5m)
  with_scientists((ann, bob, cy) => {
    (hers, running) = (admitted(ann, 999), admitted(cy, 1))
    (unqueued, his) = (path_of(declare(cy, 600, 1)), queued(bob, 600))
    replies = simulate(() => tasks.map_index(4, n => match n {
      0 => ann.delete(hers)
      1 => declare(cy, 600, 1)
      2 => admit(cy, unqueued)
      else => upload(cy, running, "a", 600)
    }))

    expect replies[1..].all(reply => reply.end is not :status(200 | 201))
    if replies[0].end is not :status(204) { expect ann.delete(hers).status() is 204 | 404 }
    expect standing(bob, [his]) == "admitted" and ledger(bob) == (0, 601, 399)
  })
}

test "a start gives the queue a cut-off upload's bytes and a larger capacity together" {
  with_scientists((ann, bob, _) => {
    hers = admitted(ann, 500)
    (capacity, outcome) = each((1_000, "1 admitted"), (1_500, "admitted 1"))
    _ = tasks.all(
      () => upload(ann.with_slow_body(10s), hers, "a", 1_000),
      () => {
        wait(2s)
        his = [queued(bob, 1_000), queued(bob, 500)]
        restart(["CAPACITY={capacity}"])
        expect standing(bob, his) == outcome
      },
    )
  })
}

// Queues nearly a megabyte of scans, and returns the path of the last.
fn queue_many(client: TestClient) -> Text {
  (latest, label) = (this_second() + 1h, "🦴".repeat(200))
  replies =
    List.filled_by(900, _ => declare(client, 1, 1, latest: latest, max_files: 1, label: label))
  expect replies.all(reply => reply.status() == 202)
  path_of(replies[899])
}

test "on a full disk, the queue stops nobody from making room, and still has it first" {
  set_time_limit(5m)
  with_scientists(capacity: 1_900, (ann, bob, cy) => {
    (unused, dataset, running) = (admitted(ann, 1_800), finished(ann, 50), admitted(cy, 10))
    idle = List.filled_by(40, _ => admitted(ann, 1))
    _ = queue_many(cy)
    (unqueued, last) = (path_of(declare(cy, 1, 1)), queue_many(bob))
    free = free_on_disk()
    fill_disk()
    keyed = with_key(ann, "cancel")
    for _ in 0..2 { expect keyed.delete(unused).status() == 204 }
    expect collect(ann, dataset).status() == 200
    statuses = tasks.map(idle, scan => ann.post("{scan}/finish", "").status())
    expect statuses == List.filled(40, 200)
    expect collect(ann, idle[0]).status() == 200

    set_free_on_disk(free)
    expect standing(bob, [last]) == "1800"
    for newcomer in [
      declare(cy, 1, 1),
      admit(cy, unqueued),
      upload(cy, running, "a", 11),
      ann.post("{dataset}/unconfirm", ""),
    ] {
      expect newcomer.status() == 507 and newcomer.text_at("error") == "full"
    }

    // It takes no room to unconfirm an empty dataset, or one that's only finished.
    for scan in idle[..2] { expect ann.post("{scan}/unconfirm", "").status() == 200 }

    if each(false, true) { restart([]) } else { wait(2s) }
    expect standing(bob, [last]) == "admitted" and ledger(bob) == (50, 1_810, 40)
    expect upload(cy, running, "a", 11).status() == 201
    expect ann.post("{dataset}/unconfirm", "").status() == 200
  })
}
