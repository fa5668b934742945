#!/usr/bin/env python3
"""Lets 32 datasets of 10,000 files expire while the server is down, and then uploads into their
space. It takes a few minutes. After `stet build`, run it as slow/many_expiries.py."""
import hashlib, sys, time
from pathlib import Path

sys.path.insert(0, str(Path(__file__).resolve().parent.parent / "test"))
from harness import Server, by_hand, call, declare, each, scientist, timed

DATASETS, RETENTION = 32, 20
files = {f"{n:0200}": b"x" if n == 0 else b"" for n in range(10_000)}
checksums = {"sha256": {name: hashlib.sha256(body).hexdigest() for name, body in files.items()}}


def finished(token):
    scan = declare(201, token, 1)
    each(files, lambda name: call(201, token, "PUT", f"{scan}/files/{name}", files[name]))
    call(200, token, "POST", scan + "/finish")
    return scan


with by_hand(port=8093), Server(CAPACITY=DATASETS, RETENTION_SECONDS=RETENTION) as server:
    ann, bob = scientist("ann"), scientist("bob")
    for dataset in [finished(ann) for _ in range(DATASETS)]:
        last_expiry = call(200, ann, "POST", dataset + "/confirm", checksums)["expires_at"]
    scan = declare(201, bob, DATASETS, last_expiry)

    server.kill()
    time.sleep(RETENTION + 1)
    server.start()
    timed("upload", lambda: call(201, bob, "PUT", scan + "/files/a", b"x" * DATASETS))
