// Who may call each route.
import server/access_test { Customer }
import server/request_search
import server/scenarios
import ./scenes {
  admin, admit, admitted, collect, declare, finished, log_in, path_of, scientist, set_role, sign_up,
  upload, with_server,
}

with scenarios

test "only an operator can let someone declare scans" {
  with_server(() => {
    body = `{"label":"bone","bytes_per_second":1,"seconds":1}`
    (ann, bob) = (sign_up("ann"), scientist("bob"))
    expect ann.post("/scans", body).status() == 403
    expect set_role(ann, "ann", "scientist") == 403 and set_role(bob, "ann", "scientist") == 403

    expect set_role(admin(), "bob", "operator") == 204
    expect set_role(bob, "nobody", "scientist") == 404 and set_role(bob, "admin", "guest") == 403
    expect set_role(bob, "ann", "scientist") == 204
    expect ann.post("/scans", body).status() == 201

    expect set_role(admin(), "bob", "guest") == 204
    expect bob.post("/scans", body).status() == 403
  })
}

// Each customer has a scan at every stage that a request can move on from.
fn set_up_customer(name: Str) -> Customer {
  (owner, spare, operator) = (scientist(name), log_in(name), admin())
  expect collect(owner, finished(owner, 5)).status() == 200
  _ = finished(owner, 4)
  expect upload(owner, admitted(owner, 3), "{name}.h5", 1).status() == 201
  _ = admitted(owner, 1)
  expect admit(owner, path_of(declare(owner, 100, 1))).status() == 202
  expect owner.get("/forecast?bytes_per_second=1&seconds=1").status() == 200
  Customer {
    people: [owner],
    staff: [operator],
    staff_only: ["/delays", "/members/*"],
    leavers: [(spare, spare.new_request("POST", "/logout", ""))],
  }
}

test "each route keeps scientists apart" {
  set_time_limit(5m)

  // Everyone shares the storage, and so its totals.
  access_test.run(with_server, set_up_customer, [:shared_reply("GET /storage")])
}

test "no sequence of requests breaks a rule" (seed: request_search.Seed) {
  request_search.run(with_server, seed, set_up_customer)
}
