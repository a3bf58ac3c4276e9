#!/usr/bin/env python3
"""Unplugs a linked disk under the built server, which is restarted while the disk is away."""
import json
import os
import pathlib
import socket

import client
from client import all_asleep, call, connect, disks, log_in, send, start, wait_for


def status_of(method, name, body=None):
    connection = connect()
    connection.request(method, f"/files/{name}", body, {"Authorization": f"Bearer {client.token}"})
    return connection.getresponse().status


def check_body_that_ends_by_closing():
    with socket.create_connection(("127.0.0.1", int(os.environ["PORT"]))) as raw:
        raw.sendall(f"PUT /files/y HTTP/1.0\r\nAuthorization: Bearer {client.token}\r\n\r\nnew bytes".encode())
        raw.shutdown(socket.SHUT_WR)
        assert raw.makefile("rb").readline().split()[1] == b"411"


def check_away():
    assert status_of("GET", "y") == 503 and status_of("PUT", "w", b"w" * 150) == 503
    wait_for(all_asleep)
    assert disks()["a"]["used"] == 800
    assert {file["name"]: file["disk"] for file in call("GET", "/files")["files"]} == {"held": "ssd", "y": "a"}
    assert send("GET", "/files/held").read() == b"h" * 50


setup = {
    "awake": {"name": "ssd", "capacity": 100, "keep_percent": 0},
    "sleeping": [{"name": "a", "capacity": 1000, "idle_seconds": 4}],
}
pathlib.Path("disks.json").write_text(json.dumps(setup))
folder = pathlib.Path("drives/a").absolute()
folder.mkdir(parents=True)
os.makedirs("data/disks")
os.symlink(folder, "data/disks/a")
os.environ["MORE_DATA"] = str(folder.parent)
server = start()
try:
    log_in()
    call("PUT", "/files/x", b"x" * 600)
    call("PUT", "/files/y", b"y" * 200)
    check_body_that_ends_by_closing()
    wait_for(all_asleep)
    call("PUT", "/files/held", b"h" * 50)
    send("DELETE", "/files/x")

    folder.rename("unplugged")
    check_away()
    folder.mkdir()
    server.kill()
    server.wait()
    server = start()
    check_away()
    assert pathlib.Path("server.log").read_text().count("disk a is away") == 2

    folder.rmdir()
    os.rename("unplugged", folder)
    assert send("GET", "/files/y").read() == b"y" * 200
    wait_for(all_asleep)
    assert call("GET", "/info/held")["disk"] == "a" and disks()["a"]["used"] == 250
    assert status_of("PUT", "z", b"z" * 700) == 201
    assert disks()["a"]["used"] == 950 == sum(blob.stat().st_size for blob in folder.iterdir())
finally:
    server.kill()
