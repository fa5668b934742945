#!/usr/bin/env python3
"""Checks that the server refuses too little memory, and frees what it accepts with the least."""
import calendar, os, time
from harness import Server, call, collect, declare, fill, in_an_hour, log, log_in, scientist

CAPACITY = 10_000_000


def is_refused(memory):
    server = Server(CAPACITY=CAPACITY, STET_MEMORY=memory)
    if server.try_to_start():
        server.kill()
    assert server.process.wait() == 2 and "at least 64M" in log(), memory
    assert os.listdir() == ["server.log"]
    os.remove("server.log")


def promised_space_is_freed():
    ann, bob = scientist("ann"), scientist("bob")
    scans = [declare(201, ann, 10_000) for _ in range(2)]
    confirmations = [fill(ann, scan, 10_000) for scan in scans]
    ann = log_in("ann")
    for scan, checksums in zip(scans, confirmations):
        collect(ann, scan, checksums)

    his = declare(201, bob, CAPACITY, max_files=1, latest_start=in_an_hour())
    begins = calendar.timegm(time.strptime(call(200, bob, "GET", his)["start"], "%Y-%m-%dT%H:%M:%SZ"))
    time.sleep(max(begins - time.time(), 0))
    call(201, bob, "PUT", his + "/files/a", b"x" * CAPACITY)
    assert time.time() < begins + 20
    for scan, checksums in zip(scans, confirmations):
        call(404, ann, "GET", f"{scan}/files/{max(checksums['sha256'])}")


for memory in ["28M", "32M", "48M", "56M", "63M"]:
    is_refused(memory)

with Server(CAPACITY=CAPACITY, RETENTION_SECONDS=5, STET_MEMORY="64M"):
    promised_space_is_freed()
