#!/usr/bin/env python3
"""Takes a server with the least memory to all of its limits at once, and checks that members can
still log in, list, cancel and confirm, and that their data is then removed.

slow/many_sessions.py gives it other arguments."""
import http.client, os, sys, time
from harness import (call, collect, declare, each, fill, local, log_in, queue_costliest,
                     scientist, start, timed)

CAPACITY = 10_000_000
megabytes, queued, sessions = map(int, sys.argv[1:] or [64, 4996, 1])  # The sessions are each stranger's.


def stranger(n, status=200):
    """One address may only join 600 times at once."""
    local.connection = http.client.HTTPConnection("127.0.0.1", int(os.environ["PORT"]),
                                                  source_address=(f"127.0.1.{n % 64 + 1}", 0))
    login = {"name": os.urandom(32).hex(), "password": "a long password"}
    call(status, None, "POST", "/join", login)
    for _ in range(sessions - 1 if status == 200 else 0):
        call(200, None, "POST", "/login", login)


def everything_is_freed():
    ann, owners = scientist("ann"), [scientist(f"owner{n}") for n in range(5)]
    files = call(200, ann, "GET", "/storage")["max_files"] - queued - 1
    hers = declare(201, ann, CAPACITY - files, max_files=1)
    sizes = {declare(201, ann, size, max_files=size): size for size in [10_000, 10_000, files - 20_000]}
    each(range(1000), stranger)
    each(range(1000), lambda n: stranger(n, 429))
    confirmations = {scan: fill(ann, scan, size) for scan, size in sizes.items()}
    queue_costliest(owners, queued)

    local.__dict__.clear()  # That connection may have been idle for too long.
    ann = log_in("ann")
    timed("cancel", lambda: call(204, ann, "DELETE", hers))
    scans = [scan for owner in owners for scan in call(200, owner, "GET", "/scans")["scans"]]
    assert [scan["status"] for scan in scans] == ["admitted"] * queued
    for scan, checksums in confirmations.items():
        timed("collect", lambda: collect(log_in("ann"), scan, checksums))

    deadline = time.monotonic() + 60
    while call(200, ann, "GET", "/storage")["stored"] > 0:
        assert time.monotonic() < deadline, "the expired datasets weren't removed"
        time.sleep(0.5)
    assert "task stopped" not in open("server.log").read()


server = start(CAPACITY, retention=5, STET_MEMORY=f"{megabytes}M")
try:
    everything_is_freed()
finally:
    server.kill()
    server.wait()
