import json
import time
import server/scenarios { Reply, TestClient, checkpoint, day, move_clock, wait }
import ./scenes { admin, admitted, collect, declare, finished, ledger, path_of, restart, scientist }

with scenarios

// The server has room for 1,000 bytes, and keeps collected data for 100 seconds. The scene is given
// Ann, Bob and Cy.
fn with_scientists(scene: fn(TestClient, TestClient, TestClient)) {
  scenes.with_server(() => {
    restart(["CAPACITY=1000", "RETENTION_SECONDS=100"])
    scene(scientist("ann"), scientist("bob"), scientist("cy"))
  })
}

// Waits until a second has just begun, so that the next few requests all fall in it.
fn next_second() -> Moment {
  wait(Duration.from_ms(1_000 - checkpoint().at % 1_000))
  this_second()
}

fn this_second() -> Moment { Moment.from_seconds(checkpoint().at / 1_000) }

fn declare_until(client: TestClient, rate: Int, seconds: Int, latest: Moment) -> Reply {
  body = json.object().put("label", "bone").put("bytes_per_second", rate).put("seconds", seconds)
  client.post("/scans", body.put("latest_start", time.format(latest)).finish())
}

// Returns the path of a scan that didn't fit, and may start within an hour.
fn queued(client: TestClient, rate: Int, seconds: Int = 1) -> Text {
  reply = declare_until(client, rate, seconds, this_second() + 1h)
  expect reply.status() == 202 and reply.text_at("status") == "waiting"
  path_of(reply)
}

fn admit_until(client: TestClient, scan: Str, latest: Moment, start: Moment? = none) -> Reply {
  var body = json.object().put("latest_start", time.format(latest))
  if start is some(first) { body = body.put("start", time.format(first)) }
  client.post("{scan}/admit", body.finish())
}

fn time_at(reply: Reply, path: Str) -> Moment? { time.parse(reply.text_at(path)) }

// Each scan's position if it's queued, and otherwise its status.
fn standing(client: TestClient, scans: [Text]) -> Text {
  scans
    .map(scan => {
      shown = client.get(scan)
      if shown.text_at("status") != "waiting" {
        expect not shown.contains("queue_position") and not shown.contains("latest_start")
      } else if shown.json_at("queue_position") != "null" {
        return shown.json_at("queue_position")
      }

      shown.text_at("status")
    })
    .join(" ")
}

fn waits_unqueued(reply: Reply) -> Bool {
  reply.status() == 202
    and reply.json_at("latest_start") == "null"
    and reply.json_at("queue_position") == "null"
}

// ## Joining

test "a scan takes the earliest start that fits, up to its latest_start" {
  with_scientists((ann, bob, cy) => {
    dataset = finished(ann, 900)
    t = next_second()
    expect collect(ann, dataset).status() == 200
    first = declare_until(bob, 50, 10, t + 97s)
    expect first.status() == 202 and first.int_at("queue_position") == 1
    expect time_at(first, "earliest_start") == t + 98s and time_at(first, "latest_start") == t + 97s

    scan = path_of(first)
    expect admit_until(bob, scan, t + 59s, start: t + 60s).status() == 400
    expect admit_until(bob, scan, t - 60s).status() == 400
    expect bob.get(scan).body == first.body

    his = admit_until(bob, scan, t + 98s)
    expect his.status() == 200 and time_at(his, "start") == t + 98s
    late = declare_until(cy, 50, 10, t + 500s)
    expect late.status() == 201 and time_at(late, "start") == t + 100s
  })
}

test "a latest_start is rounded down to a second, which can't be over" {
  with_scientists((ann, bob, _) => {
    hers = admitted(ann, 1_000)
    t = next_second()
    wait(500ms)
    for past in [t - 1ms, Moment.from_seconds(-1)] {
      refused = declare_until(bob, 1_001, 1, past)
      expect refused.status() == 400 and refused.text_at("field") == "latest_start"
      expect admit_until(bob, hers, past).status() == 404
    }

    expect bob.get("/scans").int_at("scans.size") == 0
    scan = path_of(declare_until(bob, 1, 1, t + 100ms))
    expect time_at(bob.get(scan), "latest_start") == t
    expect admit_until(bob, scan, t - 1s, start: t - 2s).status() == 400
    expect admit_until(bob, scan, t + 5.1s, start: t + 5.9s).status() == 202
    far = bob.post("{scan}/admit", `{"latest_start":"9999-12-31T23:59:59.9Z"}`)
    expect far.text_at("latest_start") == "9999-12-31T23:59:59Z"
  })
}

test "a scan keeps its place until it leaves the queue, and is removed a week after its latest_start" {
  with_scientists((ann, bob, _) => {
    _ = admitted(ann, 1_000)
    t = next_second()
    (a, b, c) = (queued(bob, 100), queued(bob, 100), queued(bob, 100))
    extended = admit_until(bob, a, t + day * 10)
    expect extended.status() == 202 and extended.int_at("queue_position") == 1
    expect waits_unqueued(bob.post("{a}/admit", each(`{}`, `{"latest_start":null}`)))
    expect standing(bob, [a, b, c]) == "waiting 1 2"
    unqueued = admin().get("/delays")
    expect unqueued.json_at("scans.0.latest_start") == "null"
    expect unqueued.json_at("scans.0.queue_position") == "null"
    expect admit_until(bob, a, t + day * 10).int_at("queue_position") == 3

    restart([])
    for listed in [bob.get("/scans"), admin().get("/delays")] {
      for i, (position, latest) in [(3, t + day * 10), (1, t + 1h), (2, t + 1h)] {
        expect listed.int_at("scans.{i}.queue_position") == position
        expect time_at(listed, "scans.{i}.latest_start") == latest
      }
    }

    move_clock(2h)
    expect standing(bob, [a, b, c]) == "1 waiting waiting"
    for scan in [b, c] { expect time_at(bob.get(scan), "latest_start") == t + 1h }
    move_clock(day * 7 - 62m)
    wait(1m)
    expect standing(bob, [a, b, c]) == "1 waiting waiting"
    wait(2m)
    expect bob.get(b).status() == 404 and bob.get(c).status() == 404
  })
}

test "a scan whose latest_start is over goes to the back if it's queued again" {
  with_scientists((ann, bob, _) => {
    _ = admitted(ann, 1_000)
    t = next_second()
    (lapsed, behind) = (path_of(declare_until(bob, 1, 1, t)), queued(bob, 1))
    wait(1s)
    expect admit_until(bob, lapsed, t + 1h).status() == 202
    expect standing(bob, [lapsed, behind]) == "2 1" and ledger(bob) == (0, 1_000, 0)
  })
}
