#!/usr/bin/env python3
"""Takes a server with the least memory to all of its limits at once, and checks that members can
still log in, list, cancel and confirm, and that their data is then removed."""
import os, time
from harness import (LongQueue, Server, call, collect, declare, each, fill, log, log_in, reconnect,
                     scientist, timed)

CAPACITY = 10_000_000


def stranger(n, status, sessions):
    reconnect(f"127.0.1.{n % 64 + 1}")  # One address may only join 600 times at once.
    login = {"name": os.urandom(32).hex(), "password": "a long password"}
    call(status, None, "POST", "/join", login)
    for _ in range(sessions - 1):
        call(200, None, "POST", "/login", login)


def everything_is_freed(queued, sessions_each):
    ann, queue = scientist("ann"), LongQueue()
    files = call(200, ann, "GET", "/storage")["max_files"] - queued - 1
    hers = declare(201, ann, CAPACITY - files, max_files=1)
    sizes = {declare(201, ann, size, max_files=size): size for size in [10_000, 10_000, files - 20_000]}
    each(range(1000), lambda n: stranger(n, 200, sessions_each))
    each(range(1000), lambda n: stranger(n, 429, sessions=0))
    confirmations = {scan: fill(ann, scan, size) for scan, size in sizes.items()}
    queue.add(queued)

    reconnect()  # The last connection may have been idle for too long.
    ann = log_in("ann")
    timed("cancel", lambda: call(204, ann, "DELETE", hers))
    queue.check_admitted(queued)
    for scan, checksums in confirmations.items():
        timed("collect", lambda: collect(log_in("ann"), scan, checksums))

    deadline = time.monotonic() + 60
    while call(200, ann, "GET", "/storage")["stored"] > 0:
        assert time.monotonic() < deadline, "the expired datasets weren't removed"
        time.sleep(0.5)
    assert "task stopped" not in log()


def check(memory, queued, sessions_each):
    with Server(CAPACITY=CAPACITY, RETENTION_SECONDS=5, STET_MEMORY=memory):
        everything_is_freed(queued, sessions_each)


if __name__ == "__main__":
    check("64M", queued=4996, sessions_each=1)
