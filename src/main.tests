// These tests run the real server on a simulated network, disk and clock.
import server/scenarios { TestClient, anonymous, as_user }

fn with_server(scene: fn()) { scenarios.run(main, scene) }

fn sign_up(name: Str) -> TestClient {
  as_user(name).with_login(anonymous().post("/join", "name={name}&password={name}+password", :form))
}

test "a scan's size is its rate times its duration" with scenarios {
  with_server(() => {
    body = `{"label":"bone","bytes_per_second":10,"seconds":6,"start":"2027-03-02T08:00:00Z"}`
    expect anonymous().post("/scans", body).status() == 401
    scan = sign_up("ann").post("/scans", body)
    expect scan.int_at("bytes") == 60 and scan.text_at("start") == "2027-03-02T08:00:00Z"
  })
}

test "a declaration that's out of range is refused" with scenarios {
  with_server(() => {
    ann = sign_up("ann")
    for body in [
      `{"label":"","bytes_per_second":1,"seconds":1}`,
      `{"label":"a","bytes_per_second":0,"seconds":1}`,
      `{"label":"a","bytes_per_second":1000000000001,"seconds":1}`,
      `{"label":"a","bytes_per_second":1,"seconds":0}`,
      `{"label":"a","bytes_per_second":1,"seconds":2592001}`,
      `{"label":"a","bytes_per_second":1,"seconds":1,"start":"soon"}`,
      `{"label":"a","bytes_per_second":1,"seconds":1,"start":"9999-12-31T23:59:59-01:00"}`,
    ] {
      expect ann.post("/scans", body).status() == 400
    }
  })
}
