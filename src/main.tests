// These tests run the real server on a simulated network, disk and clock.
import server/scenarios { anonymous }
import ./scenes { admin, scientist, set_role, sign_up, with_server }

test "only an operator can let someone declare scans" with scenarios {
  with_server(() => {
    body = `{"label":"bone","bytes_per_second":1,"seconds":1}`
    (ann, bo) = (sign_up("ann"), scientist("bo"))
    expect ann.post("/scans", body).status() == 403
    expect set_role(ann, "ann", "scientist") == 403 and set_role(bo, "ann", "scientist") == 403

    expect set_role(admin(), "bo", "operator") == 204
    expect set_role(bo, "nobody", "scientist") == 404 and set_role(bo, "admin", "guest") == 403
    expect set_role(bo, "ann", "scientist") == 204
    expect ann.post("/scans", body).status() == 202

    expect set_role(admin(), "bo", "guest") == 204
    expect bo.post("/scans", body).status() == 403
  })
}

test "a scan's size is its rate times its duration" with scenarios {
  with_server(() => {
    body = `{"label":"bone","bytes_per_second":10,"seconds":6,"start":"2027-03-02T08:00:00Z"}`
    expect anonymous().post("/scans", body).status() == 401
    scan = scientist("ann").post("/scans", body)
    expect scan.int_at("bytes") == 60 and scan.text_at("start") == "2027-03-02T08:00:00Z"
  })
}

test "a declaration that's out of range is refused" with scenarios {
  with_server(() => {
    ann = scientist("ann")
    for body in [
      `{"label":"","bytes_per_second":1,"seconds":1}`,
      `{"label":"a","bytes_per_second":0,"seconds":1}`,
      `{"label":"a","bytes_per_second":1000000000001,"seconds":1}`,
      `{"label":"a","bytes_per_second":1,"seconds":0}`,
      `{"label":"a","bytes_per_second":1,"seconds":2592001}`,
      `{"label":"a","bytes_per_second":1,"seconds":1,"start":"soon"}`,
      `{"label":"a","bytes_per_second":1,"seconds":1,"start":"9999-12-31T23:59:59-01:00"}`,
    ] {
      expect ann.post("/scans", body).status() == 400
    }
  })
}
