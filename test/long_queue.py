#!/usr/bin/env python3
"""Checks that one cancel admits thousands of queued scans, and is answered within five seconds."""
import time
from harness import LongQueue, Server, call, costliest_label, declare, scientist, timed

LEAST_MEMORY = {"STET_MEMORY": "64M"}


def cancel_admits_queue(name, length, room, label, at_first={}, after_restart={}):
    with Server(CAPACITY=room, DATA=name, **at_first) as server:
        ann, queue = scientist("ann"), LongQueue()
        hers = declare(201, ann, room)
        queue.add(length, label)
        if after_restart:
            server.restart(**after_restart)

        began = time.monotonic()
        timed(name, lambda: call(204, ann, "DELETE", hers))
        assert time.monotonic() - began < 5
        assert call(200, ann, "GET", "/storage")["reserved"] == room
        queue.check_admitted(room)


cancel_admits_queue("short_labels", 4000, room=4000, label=lambda: "x")
cancel_admits_queue("memory_lowered", 4000, room=4000, label=costliest_label, after_restart=LEAST_MEMORY)
cancel_admits_queue("some_fit", 4900, room=1000, label=costliest_label, at_first=LEAST_MEMORY)
