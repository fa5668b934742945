#!/usr/bin/env python3
"""Takes a server with the least memory to all of its limits at once, and checks that members can
still log in, list, cancel and confirm, and that their data is then removed.

Each stranger has one session, or as many as the argument says."""
import http.client, os, sys, time
from harness import (call, collect, declare, each, fill, local, log_in, queue_costliest,
                     scientist, start, timed)

CAPACITY, QUEUED = 10_000_000, 4996
sessions = int(sys.argv[1]) if sys.argv[1:] else 1


def stranger(n, status=200):
    """One address may only join 600 times at once."""
    local.connection = http.client.HTTPConnection("127.0.0.1", int(os.environ["PORT"]),
                                                  source_address=(f"127.0.1.{n % 64 + 1}", 0))
    login = {"name": os.urandom(32).hex(), "password": "a long password"}
    call(status, None, "POST", "/join", login)
    for _ in range(sessions - 1 if status == 200 else 0):
        call(200, None, "POST", "/login", login)


def everything_is_freed():
    ann, owners = scientist("ann"), [scientist(f"owner{n}") for n in range(5)]
    files = call(200, ann, "GET", "/storage")["max_files"] - QUEUED - 1
    hers = declare(201, ann, CAPACITY - files, max_files=1)
    sizes = {declare(201, ann, size, max_files=size): size for size in [10_000, 10_000, files - 20_000]}
    each(range(1000), stranger)
    each(range(1000), lambda n: stranger(n, 429))
    confirmations = {scan: fill(ann, scan, size) for scan, size in sizes.items()}
    queue_costliest(owners, QUEUED)

    local.__dict__.clear()  # That connection may have been idle for too long.
    ann = log_in("ann")
    timed("cancel", lambda: call(204, ann, "DELETE", hers))
    assert [scan["status"] for scan in call(200, owners[1], "GET", "/scans")["scans"]] == ["admitted"] * 999
    for scan, checksums in confirmations.items():
        timed("collect", lambda: collect(log_in("ann"), scan, checksums))

    deadline = time.monotonic() + 60
    while call(200, ann, "GET", "/storage")["stored"] > 0:
        assert time.monotonic() < deadline, "the expired datasets weren't removed"
        time.sleep(0.5)
    assert "task stopped" not in open("server.log").read()


server = start(CAPACITY, retention=5, STET_MEMORY="64M")
try:
    everything_is_freed()
finally:
    server.kill()
    server.wait()
