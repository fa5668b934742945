// Steps that the scenario tests share.
import codec
import json
import sha256
import time
import server/scenarios { Reply, TestClient, anonymous, as_user, checkpoint, main_host, wait }
import ./main

// Unless the scene says otherwise, the server has room for 100 bytes, and keeps collected data for
// an hour.
pub fn with_server(
  capacity: Int = 100,
  retention: Int = 3_600,
  max_files: Int? = none,
  scene: fn(),
) {
  var settings: List<Text> = [
    "CAPACITY={capacity}",
    "RETENTION_SECONDS={retention}",
    "ADMIN_NAME=admin",
    "ADMIN_PASSWORD=admin password",
  ]
  if max_files is some(count) { settings.push("MAX_FILES={count}") }
  scenarios.run(main.main, settings: settings, scene)
}

// This server keeps collected data for 100 seconds. The scene is given Ann, Bob and Cy.
pub fn with_scientists(capacity: Int = 1_000, scene: fn(TestClient, TestClient, TestClient)) {
  with_server(capacity, retention: 100, () => {
    scene(scientist("ann"), scientist("bob"), scientist("cy"))
  })
}

pub fn restart(settings: [Text]) {
  scenarios.kill()
  scenarios.start(settings)
}

fn enter(path: Str, name: Str) -> TestClient {
  as_user(name).with_login(anonymous().post(path, "name={name}&password={name}+password", :form))
}

pub fn sign_up(name: Str) -> TestClient { enter("/join", name) }
pub fn log_in(name: Str) -> TestClient { enter("/login", name) }
pub fn admin() -> TestClient { log_in("admin") }

pub fn with_key(client: TestClient, key: Str) -> TestClient {
  client.with_header("idempotency-key", key)
}

pub fn set_role(operator: TestClient, name: Str, role: Str) -> Int {
  operator.put("/members/{name}/role", json.object().put("role", role).finish()).status()
}

pub fn scientist(name: Str) -> TestClient {
  client = sign_up(name)
  expect set_role(admin(), name, "scientist") == 204
  client
}

pub fn declare(
  client: TestClient,
  rate: Int,
  seconds: Int,
  start: Moment? = none,
  latest: Moment? = none,
  max_files: Int? = none,
  label: Str? = none,
) -> Reply {
  var body = times(start, latest).put("bytes_per_second", rate).put("seconds", seconds)
  if max_files is some(count) { body = body.put("max_files", count) }
  client.post("/scans", body.put("label", label else "{client.name}'s sample").finish())
}

pub fn admit(
  client: TestClient,
  scan: Str,
  start: Moment? = none,
  latest: Moment? = none,
) -> Reply {
  client.post("{scan}/admit", times(start, latest).finish())
}

fn times(start: Moment?, latest: Moment?) -> json.Writer {
  var body = json.object()
  if start is some(first) { body = body.put("start", time.format(first)) }
  if latest is some(last) { body = body.put("latest_start", time.format(last)) }
  body
}

// Returns the path of a scan that's admitted now, and may upload all of its bytes at once.
pub fn admitted(client: TestClient, bytes: Int) -> Text {
  reply = declare(client, bytes, 1)
  expect reply.status() == 201
  path_of(reply)
}

pub fn path_of(scan: Reply) -> Text { "/scans/{scan.text_at("id")}" }

// The stored, reserved and free bytes.
pub fn ledger(client: TestClient) -> (Int, Int, Int) {
  storage = client.get("/storage")
  (storage.int_at("stored"), storage.int_at("reserved"), storage.int_at("free"))
}

pub fn files_counted(client: TestClient) -> Int { client.get("/storage").int_at("files_counted") }

pub fn contents(bytes: Int) -> Text { "x".repeat(bytes) }

// The name of a dataset's file, in the scenes where it only has one.
const frames = "frames.h5"

pub fn send(client: TestClient, scan: Str, body: Str, name: Str = frames) -> Reply {
  client.call_with_bytes("PUT", "{scan}/files/{name}", body)
}

pub fn upload(client: TestClient, scan: Str, name: Str, bytes: Int) -> Reply {
  send(client, scan, contents(bytes), name)
}

pub fn download(client: TestClient, scan: Str, name: Str = frames) -> Reply {
  client.get("{scan}/files/{name}")
}

// Returns the path of a finished scan that has one file, of this size.
pub fn finished(client: TestClient, bytes: Int) -> Text {
  scan = admitted(client, bytes)
  expect upload(client, scan, frames, bytes).status() == 201
  expect client.post("{scan}/finish", "").status() == 200
  scan
}

// Confirms a copy that has these names and contents.
pub fn confirm(client: TestClient, scan: Str, files: [(Text, Text)]) -> Reply {
  checksums = Map.of(files, ((name, body)) => (name, codec.hex(sha256.sha256(body))))
  client.post("{scan}/confirm", json.object().put("sha256", checksums).finish())
}

// Downloads every file, and confirms what came.
pub fn collect(client: TestClient, scan: Str) -> Reply {
  listing = client.get("{scan}/files")
  names = List.filled_by(listing.int_at("files.size"), i => listing.text_at("files.{i}.name"))
  confirm(client, scan, names.map(name => (name, download(client, scan, name).body)))
}

pub fn free_on_disk() -> Int { main_host().edit_disk(disk => disk.free_bytes) }

pub fn set_free_on_disk(bytes: Int) {
  main_host().edit_disk(disk => { disk.free_bytes = bytes })
}

// Unlike `set_disk_fault`, this leaves the store the room that it has set aside for itself.
pub fn fill_disk() { set_free_on_disk(0) }

// Writes a request's first lines and then `rest` on this connection, and reads none of the reply.
pub fn begin_request(connection: Str, client: TestClient, method: Str, path: Str, rest: Str) {
  headers = client.headers.map(((name, value)) => "{name}: {value}\r\n").join("")
  request = "{method} {path} HTTP/1.1\r\nhost: localhost\r\n{headers}{rest}"
  _ = scenarios.write_bytes_until(connection, request, 0s, _ => true)
}

// Asks for a file on the connection "download".
pub fn begin_download(client: TestClient, path: Str) {
  begin_request("download", client, "GET", path, "\r\n")
}

// Waits until a second has just begun, so that the next few requests all fall in it.
pub fn next_second() -> Moment {
  wait(Duration.from_ms(1_000 - checkpoint().at % 1_000))
  this_second()
}

pub fn this_second() -> Moment { Moment.from_seconds(checkpoint().at / 1_000) }

// Returns the path of a scan that didn't fit, and may start within an hour.
pub fn queued(client: TestClient, rate: Int, seconds: Int = 1) -> Text {
  reply = declare(client, rate, seconds, latest: this_second() + 1h)
  expect reply.status() == 202 and reply.text_at("status") == "waiting"
  path_of(reply)
}

pub fn moment(text: Str) -> Moment { time.parse(text) else panic("it's a time") }
pub fn time_at(reply: Reply, path: Str) -> Moment { moment(reply.text_at(path)) }

// The scan's start, or none if it isn't admitted.
pub fn admitted_from(client: TestClient, scan: Str) -> Moment? {
  shown = client.get(scan)
  if shown.text_at("status") == "admitted" { time_at(shown, "start") } else { none }
}

pub fn wait_until(moment: Moment) { wait(moment - Moment.from_ms(checkpoint().at)) }
pub fn take_back(client: TestClient, scan: Str) -> Reply { client.post("{scan}/unconfirm", "") }

pub fn is_conflict(reply: Reply, code: Str) -> Bool {
  reply.status() == 409 and reply.text_at("error") == code
}

// Whether the reply on this connection has arrived, and has this status and code.
pub fn is_refused_on(connection: Str, status: Int, code: Str = "") -> Bool {
  reply = scenarios.write_bytes(connection, "", 1s).bytes()
  reply.starts_with("HTTP/1.1 {status} ") and reply.contains(code)
}
