#!/usr/bin/env python3
"""Has the built server refuse an upload whose body only ends when its client closes the socket."""
import os
import socket

import client
from client import Server, call, download

with Server({"capacity": 100, "keep_percent": 0}, {"a": {"capacity": 1000}}):
    call("PUT", "/files/y", b"y" * 200)
    with socket.create_connection(("127.0.0.1", int(os.environ["PORT"]))) as raw:
        raw.sendall(f"PUT /files/y HTTP/1.0\r\nAuthorization: Bearer {client.token}\r\n\r\nnew bytes".encode())
        raw.shutdown(socket.SHUT_WR)
        assert raw.makefile("rb").readline().split()[1] == b"411"
    assert download("y") == b"y" * 200
