import json
import server/scenarios { Reply, anonymous, as_user }
import ./scenes { admin, with_server }

with scenarios

fn join_as(name: Str) -> Reply {
  anonymous().post("/join", json.object().put("name", name).put("password", "long enough").finish())
}

// ## Roles

test "a member who is named by an email address can be made a scientist" {
  with_server(() => {
    at_sign = each("@", "%40")
    for name in ["ann@lab.org", "Ann.Lee+x@Lab.org", "a@b"] {
      member = as_user(name).with_login(join_as(name))
      scenes.restart([])
      expect scenes.set_role(admin(), name.replace("@", at_sign), "scientist") == 204
      expect member.get("/storage").status() == 200
    }

    expect scenes.set_role(admin(), "nobody{at_sign}lab.org", "scientist") == 404
  })
}

test "any name that can join can be given a role" {
  with_server(() => {
    operator = admin()
    parts = ["", "a", "É", "@", "@lab.org", ".", "/", "\\", "%2F", "+", " ", "?", ";"]
    for first in parts {
      for second in parts {
        for name in ["{first}{second}", "x{first}y{second}z"] {
          joined = join_as(name)
          if joined.status() is 400 | 409 { continue }
          expect scenes.set_role(operator, name.percent_encode(), "scientist") == 204
          expect as_user("member").with_login(joined).get("/storage").status() == 200
        }
      }
    }
  })
}
