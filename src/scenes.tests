// Steps that the scenario tests share.
import json
import server/scenarios { TestClient, anonymous, as_user }
import ./main

pub fn with_server(scene: fn()) {
  scenarios.run(main.main, settings: ["ADMIN_NAME=admin", "ADMIN_PASSWORD=admin password"], scene)
}

fn enter(path: Str, name: Str) -> TestClient {
  as_user(name).with_login(anonymous().post(path, "name={name}&password={name}+password", :form))
}

pub fn sign_up(name: Str) -> TestClient { enter("/join", name) }
pub fn log_in(name: Str) -> TestClient { enter("/login", name) }
pub fn admin() -> TestClient { log_in("admin") }

pub fn set_role(operator: TestClient, name: Str, role: Str) -> Int {
  operator.put("/members/{name}/role", json.object().put("role", role).finish()).status()
}

pub fn scientist(name: Str) -> TestClient {
  client = sign_up(name)
  expect set_role(admin(), name, "scientist") == 204
  client
}
