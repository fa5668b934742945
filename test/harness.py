"""Starts the built server that PROGRAM names, on PORT and in the current folder, and calls it."""
import contextlib, http.client, json, os, subprocess, tempfile, threading, time
from concurrent.futures import ThreadPoolExecutor
from pathlib import Path

local = threading.local()


class Server:
    """Runs for the length of a `with` block. The settings are environment variables."""

    def __init__(self, **settings):
        self.settings = {"ADMIN_NAME": "admin", "ADMIN_PASSWORD": "admin password", **settings}

    def __enter__(self):
        self.start()
        return self

    def __exit__(self, *_):
        self.kill()

    def try_to_start(self, **changed):
        """Returns whether it's listening."""
        self.settings.update(changed)
        env = dict(os.environ, **{name: str(value) for name, value in self.settings.items()})
        self.process = subprocess.Popen([os.environ["PROGRAM"]], env=env, stdout=subprocess.PIPE,
                                        stderr=open("server.log", "a"))
        reconnect()
        return bool(self.process.stdout.readline())

    def start(self, **changed):
        assert self.try_to_start(**changed), log()

    def kill(self):
        self.process.kill()
        self.process.wait()

    def restart(self, **changed):
        self.process.terminate()
        assert self.process.wait() == 0
        self.start(**changed)


def log():
    return Path("server.log").read_text()


@contextlib.contextmanager
def by_hand(port):
    """Gives a script in slow/ what `stet test --scripts` would: a program, a port and a folder."""
    os.environ.setdefault("PROGRAM", str(Path(__file__).resolve().parent.parent / "tmp/main"))
    os.environ.setdefault("PORT", str(port))
    before = os.getcwd()
    with tempfile.TemporaryDirectory() as folder:
        os.chdir(folder)
        try:
            yield
        finally:
            os.chdir(before)


def reconnect(source="127.0.0.1"):
    """This thread's next request opens a new connection, from this address."""
    local.connection = http.client.HTTPConnection("127.0.0.1", int(os.environ["PORT"]),
                                                  source_address=(source, 0))


def send(token, method, path, body=None, headers={}):
    if not hasattr(local, "connection"):
        reconnect()
    headers = dict(headers, **({"authorization": "Bearer " + token} if token else {}))
    if isinstance(body, dict):
        body, headers["content-type"] = json.dumps(body), "application/json"
    local.connection.request(method, path, body, headers)
    return local.connection.getresponse()


def call(status, *request):
    response = send(*request)
    body = response.read()
    assert response.status == status, (request[1:3], response.status, body[:300])
    return json.loads(body) if body else None


def admin():
    return call(200, None, "POST", "/login", {"name": "admin", "password": "admin password"})["token"]


def log_in(name):
    return call(200, None, "POST", "/login", {"name": name, "password": "a long password"})["token"]


def guest(name):
    return call(200, None, "POST", "/join", {"name": name, "password": "a long password"})["token"]


def scientist(name):
    token = guest(name)
    call(204, admin(), "PUT", f"/members/{name}/role", {"role": "scientist"})
    return token


def declare(status, token, size, start=None, **more):
    plan = {"label": "x" * 200, "bytes_per_second": size, "seconds": 1, "start": start, **more}
    return "/scans/" + call(status, token, "POST", "/scans", plan)["id"]


def in_an_hour():
    return time.strftime("%Y-%m-%dT%H:%M:%SZ", time.gmtime(time.time() + 3600))


def fill(token, scan, count):
    """Uploads one-byte files with the costliest names, and returns their confirmation."""
    names = [os.urandom(100).hex() for _ in range(count)]  # Similar ones take less memory.
    receipts = each(names, lambda name: call(201, token, "PUT", f"{scan}/files/{name}", b"x"))
    return {"sha256": {receipt["name"]: receipt["sha256"] for receipt in receipts}}


def collect(token, scan, checksums):
    assert len(call(200, token, "GET", scan + "/files")["files"]) == len(checksums["sha256"])
    call(200, token, "POST", scan + "/finish")
    call(200, token, "POST", scan + "/confirm", checksums)


def costliest_label():
    return "".join(chr(0x1F300 + byte) for byte in os.urandom(200))


class LongQueue:
    """Five accounts, and the scans of one byte that they queue while there's no room."""

    def __init__(self):
        self.length, self.owners = 0, [scientist(f"owner{n}") for n in range(5)]

    def add(self, count, label=costliest_label):
        self.length += count
        each(range(count), lambda n: declare(202, self.owners[n % 5], 1, label=label(),
                                             max_files=1, latest_start=in_an_hour()))

    def check_admitted(self, count):
        """This many have been admitted, and the rest still wait."""
        lists = [call(200, owner, "GET", "/scans")["scans"] for owner in self.owners]
        statuses = sorted(scan["status"] for scans in lists for scan in scans)
        assert statuses == ["admitted"] * count + ["waiting"] * (self.length - count)


def each(items, work):
    with ThreadPoolExecutor(16) as pool:
        return list(pool.map(work, items))


def timed(what, work):
    began = time.monotonic()
    result = work()
    print(f"{time.monotonic() - began:7.3f} s  {what}", flush=True)
    return result
