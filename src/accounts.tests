import json
import tasks
import server/scenarios { Reply, TestClient, anonymous, as_user, day, move_clock, wait }
import ./scenes {
  admin, contents, download, finished, next_second, restart, scientist, sign_up, with_server,
}

with scenarios

fn join_as(name: Str) -> Reply {
  anonymous().post("/join", json.object().put("name", name).put("password", "long enough").finish())
}

// ## Roles

test "a member who is named by an email address can be made a scientist" {
  with_server(() => {
    at_sign = each("@", "%40")
    for name in ["ann@lab.org", "Ann.Lee+x@Lab.org", "a@b"] {
      member = as_user(name).with_login(join_as(name))
      restart([])
      expect scenes.set_role(admin(), name.replace("@", at_sign), "scientist") == 204
      expect member.get("/storage").status() == 200
    }

    expect scenes.set_role(admin(), "nobody{at_sign}lab.org", "scientist") == 404
  })
}

test "any name that can join can be given a role" {
  with_server(() => {
    operator = admin()
    parts = ["", "a", "É", "@", "@lab.org", ".", "/", "\\", "%2F", "+", " ", "?", ";"]
    for first in parts {
      for second in parts {
        for name in ["{first}{second}", "x{first}y{second}z"] {
          joined = join_as(name)
          if joined.status() is 400 | 409 { continue }
          expect scenes.set_role(operator, name.percent_encode(), "scientist") == 204
          expect as_user("member").with_login(joined).get("/storage").status() == 200
        }
      }
    }
  })
}

// ## Sessions

test "an account has 20 sessions at most, and each lasts 30 days" {
  with_server(() => {
    first = scientist("ann")
    others = List.filled_by(20, _ => scenes.log_in("ann"))
    expect first.get("/storage").status() == 401
    for (later, status) in [(0s, 200), (day * 30 - 1m, 200), (2m, 401)] {
      move_clock(later)
      for session in others { expect session.get("/storage").status() == status }
    }
  })
}

// ## Strangers

fn strangers_join(count: Size) -> List<TestClient> {
  List.filled_by(count, n => {
    if n == 500 { restart([]) }  // One address may only join 600 times at once.
    sign_up("stranger{n}")
  })
}

fn can_log_in(name: Str) -> Bool {
  anonymous().post("/login", "name={name}&password={name}+password", :form).status() == 200
}

test "1,000 accounts may have never had a role, and each of those lasts a week" {
  set_time_limit(5m)
  with_server(() => {
    (ann, _) = (scientist("ann"), scientist("bob"))
    dataset = finished(ann, 5)
    expect scenes.set_role(admin(), "ann", "guest") == 204
    var strangers = strangers_join(1_000)
    rows = scenarios.stored_rows()
    expect join_as("late").status() == 429 and scenarios.stored_rows() == rows
    restart([])
    expect join_as("late").status() == 429 and can_log_in("ann") and can_log_in("bob")

    expect scenes.set_role(admin(), "stranger1", "guest") == 204
    expect join_as("late").status() == 429
    for role in ["scientist", "guest"] { expect scenes.set_role(admin(), "stranger0", role) == 204 }
    strangers[0] = sign_up("late")
    expect join_as("later").status() == 429

    move_clock(day * 6)
    wait(5s)
    for stranger in strangers { expect can_log_in(stranger.name) }
    move_clock(day * 2)
    wait(5s)
    for stranger in strangers { expect stranger.get("/scans").status() == 401 }
    expect not can_log_in("stranger1") and join_as("stranger1").status() == 200
    expect download(ann, dataset).body == contents(5)
    expect can_log_in("stranger0")
  })
}

test "strangers who join together don't pass the limit" {
  set_time_limit(5m)
  with_server(() => {
    _ = strangers_join(998)
    statuses = tasks.map_index(8, n => join_as("late{n}").status())
    expect statuses.count(it => it == 200) == 2 and statuses.count(it => it == 429) == 6
  })
}

test "a stranger lasts a week, and stays if they're told that they were let in at its very end" {
  set_time_limit(5m)
  with_server(() => {
    (operator, t) = (admin(), next_second())
    (ann, bob) = (sign_up("ann"), sign_up("bob"))
    move_clock(day * 7 - 5s)
    wait(t + day * 7 - 1ms - Moment.from_ms(scenarios.checkpoint().at))
    expect bob.get("/scans").status() == 200
    status = simulate(only: [], () => scenes.set_role(operator, "ann", "scientist"))
    wait(1s)
    expect (status, ann.get("/scans").status()) is (204, 200) | (404, 401)
    expect bob.get("/scans").status() == 401
  })
}

type Person = ann | bob
type Step = join(Person) | log_in(Person) | give(Person, Role) | pass_three_days | restart

// The days since each account joined, or none if it has ever had a role.
type Ages = Map<Text, Int?>

fn take_step(edit ages: Ages, step: Step) {
  match step {
    :join(person) => {
      reply = anonymous().post("/join", "name={person.name}&password={person.name}+password", :form)
      expect reply.status() == if ages.has(person.name) { 409 } else { 200 }
      if not ages.has(person.name) { ages[person.name] = 0 }
    }
    :log_in(person) => { expect can_log_in(person.name) == ages.has(person.name) }
    :give(person, role) => {
      expect scenes.set_role(admin(), person.name, role.name)
        == if ages.has(person.name) { 204 } else { 404 }
      if ages.has(person.name) and role is not :guest { ages[person.name] = none }
    }
    :pass_three_days => {
      move_clock(day * 3)
      wait(5s)
      for _, edit age in ages { age = age.map(days => days + 3) }
      ages.retain((_, age) => (age else 0) < 7)
    }
    :restart => restart([])
  }
}

test "whatever happens, just the accounts that never had a role go, and they leave nothing saved" (
  steps: [Step; 8],
) {
  set_time_limit(5m)
  with_server(() => {
    var ages = Ages()
    first_id = join_as("first").text_at("id")
    for step in steps { take_step(edit ages, step) }
    for _ in 0..3 { take_step(edit ages, :pass_three_days) }
    for person in Person.all { take_step(edit ages, :log_in(person)) }
    expect scenarios.stored_rows("kit_people").size == ages.size + 1  // and the first operator
    expect not scenarios.stored_rows().any(row => "{row.key} {row.value}".contains(first_id))
  })
}
