#!/usr/bin/env python3
"""Checks that one cancel admits a queue of 4,000 scans, and is answered within five seconds."""
import time
from harness import call, declare, each, in_an_hour, scientist, start, timed


def queue_is_admitted(label, folder, **settings):
    server = start(4000, retention=100, DATA=folder)
    try:
        ann, owners = scientist("ann"), [scientist(f"owner{n}") for n in range(4)]
        hers = declare(201, ann, 4000)
        each(owners * 1000,
             lambda owner: declare(202, owner, 1, label=label, max_files=1, latest_start=in_an_hour()))
        if settings:
            server.terminate()
            assert server.wait() == 0
            server = start(4000, retention=100, DATA=folder, **settings)

        began = time.monotonic()
        timed("cancel", lambda: call(204, ann, "DELETE", hers))
        assert time.monotonic() - began < 5
        for owner in owners:
            scans = call(200, owner, "GET", "/scans")["scans"]
            assert [scan["status"] for scan in scans] == ["admitted"] * 1000
    finally:
        server.kill()
        server.wait()


queue_is_admitted("x", "data")

# The least memory that the server starts with.
queue_is_admitted("🦴" * 200, "long_labels", STET_MEMORY="64M")
