#!/usr/bin/env python3
"""Checks that one scientist's files can't use up the memory that another's promise needs."""
import json, os
from harness import Server, admin, call, declare, each, log, scientist, send


def upload_costliest(token, scan):
    name, key = os.urandom(100).hex(), os.urandom(127).hex()  # Similar ones take less memory.
    call(201, token, "PUT", f"{scan}/files/{name}", b"", {"idempotency-key": key})


def fill(token):
    """Declares scans until one is refused, and gives each all the files that it may have."""
    plan = {"label": "x", "bytes_per_second": 1, "seconds": 1}
    while (reply := send(token, "POST", "/scans", plan)).status == 201:
        scan = "/scans/" + json.load(reply)["id"]
        each(range(10_000), lambda _: upload_costliest(token, scan))
    assert (reply.status, json.load(reply)["error"]) == (409, "no_room_for_files"), reply.status


def promise_is_kept():
    ann, bob = scientist("ann"), scientist("bob")
    his = declare(201, bob, 9360, max_files=9360)
    fill(ann)
    assert call(200, bob, "GET", "/storage")["files_counted"] == 29_360
    each(range(9360), lambda n: call(201, bob, "PUT", f"{his}/files/{n}", b"x"))
    assert "the memory only has room" not in log()


def setting_is_obeyed():
    assert call(200, admin(), "GET", "/storage")["max_files"] == 50_000
    assert "WARNING: the memory only has room for" in log()


with Server(CAPACITY=10_000, STET_MEMORY="64M"):
    promise_is_kept()

with Server(CAPACITY=10_000, STET_MEMORY="64M", MAX_FILES=50_000):
    setting_is_obeyed()
