// The limits that main.stet sets for each account.
import tasks
import server/scenarios { wait }
import ./scenes { admitted, declare, path_of, scientist, upload, with_key, with_server }

with scenarios

test "an account may have 5,000 idempotency keys in a day" {
  set_time_limit(5m)
  with_server(() => {
    (ann, bob) = (scientist("ann"), scientist("bob"))
    first = declare(with_key(ann, "0"), 1, 1)
    finish = "{path_of(first)}/finish"
    for n in 1..5_000 { expect with_key(ann, "{n}").post(finish, "").status() == 200 }
    expect with_key(ann, "5000").post(finish, "").status() == 429

    expect declare(with_key(ann, "0"), 1, 1).body == first.body
    expect upload(with_key(ann, "5000"), admitted(ann, 1), "a", 1).status() == 201
    expect declare(with_key(bob, "5000"), 1, 1).status() == 201

    scenarios.move_clock(23h)
    expect with_key(ann, "5000").post(finish, "").status() == 429
    scenarios.move_clock(1h)
    scenarios.wait(1m)  // The store removes expired keys in the background.
    expect with_key(ann, "5000").post(finish, "").status() == 200
  })
}

test "an account may have 100 requests open at once, whatever the others have" {
  with_server(capacity: 1_000, () => {
    (ann, bob) = (scientist("ann"), scientist("bob"))
    (hers, his) = (admitted(ann, 201), admitted(bob, 1))
    _ = tasks.all(
      () => {
        statuses =
          tasks.map_index(100, i => upload(ann.with_slow_body(10s), hers, "f{i}", 2).status())
        expect statuses.all(status => status == 201)
      },
      () => {
        wait(5s)
        expect upload(ann, hers, "extra", 1).status() == 429
        expect upload(bob, his, "a", 1).status() == 201
      },
    )

    expect upload(ann, hers, "extra", 1).status() == 201
  })
}
