#!/usr/bin/env python3
"""Checks that one account can't use up what the built server needs for the others."""
import os, resource, socket, time
from harness import Server, call, declare, scientist

MIB = 1 << 20


def leave_open(token, request_line, rest):
    connection = socket.socket()
    connection.setsockopt(socket.SOL_SOCKET, socket.SO_RCVBUF, 4096)
    connection.connect(("127.0.0.1", int(os.environ["PORT"])))
    head = f"{request_line} HTTP/1.1\r\nhost: localhost\r\nauthorization: Bearer {token}\r\n"
    connection.sendall((head + rest).encode())
    return connection


def slow_transfers():
    """Each transfer keeps a file open, and the server may only have so many."""
    ann, bob = scientist("ann"), scientist("bob")
    hers, his = declare(201, ann, 17 * MIB), declare(201, bob, 2)
    call(201, ann, "PUT", hers + "/files/volume", b"x" * 16 * MIB)
    kinds = {
        "download": lambda n: leave_open(ann, f"GET {hers}/files/volume", "\r\n"),
        "upload": lambda n: leave_open(ann, f"PUT {hers}/files/{n}", "content-length: 2\r\n\r\nx"),
    }
    for name, begin in kinds.items():
        connections = [begin(n) for n in range(600)]
        time.sleep(2)
        call(201, bob, "PUT", f"{his}/files/{name}", b"x")
        for connection in connections:
            connection.close()
        time.sleep(1)


resource.setrlimit(resource.RLIMIT_NOFILE, (2048, 2048))
with Server(CAPACITY=32 * MIB):
    slow_transfers()
