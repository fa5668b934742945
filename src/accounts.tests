import json
import server/scenarios { Reply, TestClient, anonymous, as_user, day, move_clock, wait }
import ./scenes { admin, sign_up, with_server }

with scenarios

fn join_as(name: Str) -> Reply {
  anonymous().post("/join", json.object().put("name", name).put("password", "long enough").finish())
}

// ## Roles

test "a member who is named by an email address can be made a scientist" {
  with_server(() => {
    at_sign = each("@", "%40")
    for name in ["ann@lab.org", "Ann.Lee+x@Lab.org", "a@b"] {
      member = as_user(name).with_login(join_as(name))
      scenes.restart([])
      expect scenes.set_role(admin(), name.replace("@", at_sign), "scientist") == 204
      expect member.get("/storage").status() == 200
    }

    expect scenes.set_role(admin(), "nobody{at_sign}lab.org", "scientist") == 404
  })
}

test "any name that can join can be given a role" {
  with_server(() => {
    operator = admin()
    parts = ["", "a", "É", "@", "@lab.org", ".", "/", "\\", "%2F", "+", " ", "?", ";"]
    for first in parts {
      for second in parts {
        for name in ["{first}{second}", "x{first}y{second}z"] {
          joined = join_as(name)
          if joined.status() is 400 | 409 { continue }
          expect scenes.set_role(operator, name.percent_encode(), "scientist") == 204
          expect as_user("member").with_login(joined).get("/storage").status() == 200
        }
      }
    }
  })
}

// ## Strangers

fn strangers_join(count: Size) -> List<TestClient> {
  List.filled_by(count, n => {
    if n == 500 { scenes.restart([]) }  // One address may only join 600 times at once.
    sign_up("stranger{n}")
  })
}

fn can_log_in(name: Str) -> Bool {
  anonymous().post("/login", "name={name}&password={name}+password", :form).status() == 200
}

test "1,000 accounts may have never had a role, and each of those lasts a week" {
  set_time_limit(5m)
  with_server(() => {
    (ann, _) = (scenes.scientist("ann"), scenes.scientist("bob"))
    dataset = scenes.finished(ann, 5)
    expect scenes.set_role(admin(), "ann", "guest") == 204
    var strangers = strangers_join(1_000)
    rows = scenarios.stored_rows()
    expect join_as("late").status() == 429 and scenarios.stored_rows() == rows
    scenes.restart([])
    expect join_as("late").status() == 429 and can_log_in("ann") and can_log_in("bob")

    expect scenes.set_role(admin(), "stranger1", "guest") == 204
    expect join_as("late").status() == 429
    for role in ["scientist", "guest"] { expect scenes.set_role(admin(), "stranger0", role) == 204 }
    strangers[0] = sign_up("late")
    expect join_as("later").status() == 429

    move_clock(day * 6)
    wait(5s)
    for stranger in strangers { expect can_log_in(stranger.name) }
    move_clock(day * 2)
    wait(5s)
    for stranger in strangers { expect stranger.get("/scans").status() == 401 }
    expect not can_log_in("stranger1") and join_as("stranger1").status() == 200
    expect ann.get("{dataset}/files/frames.h5").body == scenes.contents(5)
    expect can_log_in("stranger0")
  })
}
