"""Starts the built server that PROGRAM names, on PORT and in the current folder, and calls it."""
import http.client, json, os, subprocess, threading, time
from concurrent.futures import ThreadPoolExecutor

local = threading.local()


def launch(capacity, retention, **settings):
    env = dict(os.environ, CAPACITY=str(capacity), RETENTION_SECONDS=str(retention),
               ADMIN_NAME="admin", ADMIN_PASSWORD="admin password", **settings)
    return subprocess.Popen([os.environ["PROGRAM"]], env=env, stdout=subprocess.PIPE,
                            stderr=open("server.log", "a"))


def start(capacity, retention, **settings):
    server = launch(capacity, retention, **settings)
    assert server.stdout.readline(), open("server.log").read()
    local.__dict__.clear()
    return server


def send(token, method, path, body=None, headers={}):
    if not hasattr(local, "connection"):
        local.connection = http.client.HTTPConnection("127.0.0.1", int(os.environ["PORT"]))
    headers = dict(headers, **({"authorization": "Bearer " + token} if token else {}))
    if isinstance(body, dict):
        body, headers["content-type"] = json.dumps(body), "application/json"
    local.connection.request(method, path, body, headers)
    return local.connection.getresponse()


def call(status, *request):
    response = send(*request)
    body = response.read()
    assert response.status == status, (request[1:3], response.status, body[:300])
    return json.loads(body) if body else None


def admin():
    return call(200, None, "POST", "/login", {"name": "admin", "password": "admin password"})["token"]


def log_in(name):
    return call(200, None, "POST", "/login", {"name": name, "password": "a long password"})["token"]


def guest(name):
    return call(200, None, "POST", "/join", {"name": name, "password": "a long password"})["token"]


def scientist(name):
    token = guest(name)
    call(204, admin(), "PUT", f"/members/{name}/role", {"role": "scientist"})
    return token


def declare(status, token, size, start=None, **more):
    plan = {"label": "x" * 200, "bytes_per_second": size, "seconds": 1, "start": start, **more}
    return "/scans/" + call(status, token, "POST", "/scans", plan)["id"]


def in_an_hour():
    return time.strftime("%Y-%m-%dT%H:%M:%SZ", time.gmtime(time.time() + 3600))


def fill(token, scan, count):
    """Uploads one-byte files with the costliest names, and returns their confirmation."""
    names = [os.urandom(100).hex() for _ in range(count)]  # Similar ones take less memory.
    receipts = each(names, lambda name: call(201, token, "PUT", f"{scan}/files/{name}", b"x"))
    return {"sha256": {receipt["name"]: receipt["sha256"] for receipt in receipts}}


def collect(token, scan, checksums):
    assert len(call(200, token, "GET", scan + "/files")["files"]) == len(checksums["sha256"])
    call(200, token, "POST", scan + "/finish")
    call(200, token, "POST", scan + "/confirm", checksums)


def queue_costliest(owners, count):
    """Queues scans of one byte, whose labels are as long as they can be."""
    label = lambda: "".join(chr(0x1F300 + byte) for byte in os.urandom(200))
    each(range(count), lambda n: declare(202, owners[n % len(owners)], 1, label=label(),
                                         max_files=1, latest_start=in_an_hour()))


def each(items, work):
    with ThreadPoolExecutor(16) as pool:
        return list(pool.map(work, items))


def timed(what, work):
    began = time.monotonic()
    result = work()
    print(f"{time.monotonic() - began:7.3f} s  {what}", flush=True)
    return result
