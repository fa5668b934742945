#!/usr/bin/env python3
"""Lets 32 datasets of 10,000 files expire while the server is down, and then uploads into their
space. It takes a few minutes. After `stet build`, run it as slow/many_expiries.py."""
import hashlib, os, sys, tempfile, time
from pathlib import Path

project = Path(__file__).resolve().parent.parent
sys.path.insert(0, str(project / "test"))
from harness import call, declare, each, scientist, start, timed

DATASETS, RETENTION = 32, 20
files = {f"{n:0200}": b"x" if n == 0 else b"" for n in range(10_000)}
checksums = {"sha256": {name: hashlib.sha256(body).hexdigest() for name, body in files.items()}}


def finished(token):
    scan = declare(201, token, 1)
    each(files, lambda name: call(201, token, "PUT", f"{scan}/files/{name}", files[name]))
    call(200, token, "POST", scan + "/finish")
    return scan


os.environ.setdefault("PROGRAM", str(project / "tmp/main"))
os.environ.setdefault("PORT", "8093")
with tempfile.TemporaryDirectory() as folder:
    os.chdir(folder)
    server = start(DATASETS, RETENTION)
    try:
        ann, bo = scientist("ann"), scientist("bo")
        for dataset in [finished(ann) for _ in range(DATASETS)]:
            last_expiry = call(200, ann, "POST", dataset + "/confirm", checksums)["expires_at"]
        scan = declare(201, bo, DATASETS, last_expiry)

        server.kill()
        server.wait()
        time.sleep(RETENTION + 1)
        server = start(DATASETS, RETENTION)
        timed("upload", lambda: call(201, bo, "PUT", scan + "/files/a", b"x" * DATASETS))
    finally:
        server.kill()
        server.wait()
