#!/usr/bin/env python3
"""Runs the built server at its limits: a large file, 10,000 files in a scan, and 5,000 scans."""
import hashlib, os, time
from harness import Server, admin, call, declare, each, scientist, send, timed

CAPACITY = 1 << 27


def wait_until_empty(token):
    for _ in range(600):
        on_disk = sum(len(files) for _, _, files in os.walk("data/blobs"))
        if call(200, token, "GET", "/storage")["free"] == CAPACITY and on_disk < 10:
            return
        time.sleep(0.1)
    raise AssertionError("the expired files weren't deleted")


def large_file(server, ann):
    chunk, count = os.urandom(1 << 20), 128
    scan = declare(201, ann, count << 20)
    path, length = scan + "/files/volume.h5", {"content-length": str(count << 20)}
    receipt = call(201, ann, "PUT", path, (chunk for _ in range(count)), length)
    server.kill()
    server.start()

    download, checksum = send(ann, "GET", path), hashlib.sha256()
    while part := download.read(1 << 20):
        checksum.update(part)
    assert checksum.hexdigest() == receipt["sha256"]
    call(200, ann, "POST", scan + "/finish")
    call(200, ann, "POST", scan + "/confirm", {"sha256": {"volume.h5": checksum.hexdigest()}})
    wait_until_empty(ann)


def many_files(server, ann):
    names = [f"{n:0200}" for n in range(10_000)]
    scan = declare(201, ann, 200 * len(names))
    each(names, lambda name: call(201, ann, "PUT", f"{scan}/files/{name}", name.encode()))
    assert call(409, ann, "PUT", scan + "/files/extra", b"")["error"] == "too_many_files"
    assert len(call(200, ann, "GET", scan + "/files")["files"]) == len(names)
    call(200, ann, "POST", scan + "/finish")
    checksums = {name: hashlib.sha256(name.encode()).hexdigest() for name in names}
    server.restart(RETENTION_SECONDS=3600)
    call(200, ann, "POST", scan + "/confirm", {"sha256": checksums})
    timed("unconfirm them", lambda: call(200, ann, "POST", scan + "/unconfirm"))
    server.restart(RETENTION_SECONDS=1)
    timed("confirm them", lambda: call(200, ann, "POST", scan + "/confirm", {"sha256": checksums}))
    timed("remove them", lambda: wait_until_empty(ann))


def many_scans(server, ann):
    """There are 2,000 collected datasets, 1,000 uncollected, 1,000 running and 1,000 waiting."""
    server.restart(RETENTION_SECONDS=3600)
    owners = [scientist(f"owner{n}") for n in range(5)]
    small_plan = {"label": "x", "bytes_per_second": 1, "seconds": 1}

    def land(n):
        token = owners[n % 3]
        scan = declare(201, token, 1, max_files=1)
        receipt = call(201, token, "PUT", scan + "/files/a", b"x")
        call(200, token, "POST", scan + "/finish")
        if n < 2000:
            call(200, token, "POST", scan + "/confirm", {"sha256": {"a": receipt["sha256"]}})
        return scan

    datasets = each(range(3000), land)
    running = each(range(1000), lambda _: declare(201, owners[3], 1, max_files=1))
    assert call(409, owners[3], "POST", "/scans", small_plan)["error"] == "too_many_scans"
    each(range(1000), lambda _: declare(202, owners[4], CAPACITY, max_files=1))
    assert call(409, ann, "POST", "/scans", small_plan)["error"] == "too_many_scans"

    timed("upload", lambda: call(201, owners[3], "PUT", running[0] + "/files/a", b"x"))
    assert len(timed("list", lambda: call(200, owners[4], "GET", "/scans"))["scans"]) == 1000
    storage = timed("storage", lambda: call(200, ann, "GET", "/storage"))
    assert (storage["stored"], storage["reserved"]) == (3001, 999)
    time.sleep(2)  # The running scans are then overdue.
    operator = admin()
    delays = timed("delays", lambda: call(200, operator, "GET", "/delays"))
    assert (len(delays["datasets"]), len(delays["scans"])) == (2000, 1000)
    kept = timed("unconfirm", lambda: call(200, owners[0], "POST", datasets[0] + "/unconfirm"))
    assert kept["status"] == "finished"


def main():
    with Server(CAPACITY=CAPACITY, RETENTION_SECONDS=1) as server:
        ann = scientist("ann")
        timed("a file of 128 MiB", lambda: large_file(server, ann))
        timed("10,000 files", lambda: many_files(server, ann))
        timed("5,000 scans", lambda: many_scans(server, ann))


main()
