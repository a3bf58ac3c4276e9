#!/usr/bin/env python3
"""Unplugs a linked disk under the built server, which is restarted while the disk is away."""
import os
import pathlib

from client import Server, all_asleep, bytes_on, call, disks, download, request, send, wait_for


def check_away():
    assert request("GET", "/files/y").status == 503
    assert request("PUT", "/files/w", b"w" * 150).status == 503
    wait_for(all_asleep)
    assert disks()["a"]["used"] == 800
    assert {file["name"]: file["disk"] for file in call("GET", "/files")["files"]} == {"held": "ssd", "y": "a"}
    assert download("held") == b"h" * 50


folder = pathlib.Path("drives/a").absolute()
folder.mkdir(parents=True)
os.makedirs("data/disks")
os.symlink(folder, "data/disks/a")
os.environ["MORE_DATA"] = str(folder.parent)
with Server({"capacity": 100, "keep_percent": 0}, {"a": {"capacity": 1000}}) as server:
    call("PUT", "/files/x", b"x" * 600)
    call("PUT", "/files/y", b"y" * 200)
    wait_for(all_asleep)
    call("PUT", "/files/held", b"h" * 50)
    send("DELETE", "/files/x")

    folder.rename("unplugged")
    check_away()
    folder.mkdir()
    server.restart()
    check_away()
    assert pathlib.Path("server.log").read_text().count("disk a is away") == 2

    folder.rmdir()
    os.rename("unplugged", folder)
    assert download("y") == b"y" * 200
    wait_for(all_asleep)
    assert call("GET", "/info/held")["disk"] == "a" and disks()["a"]["used"] == 250
    assert send("PUT", "/files/z", b"z" * 700).status == 201
    assert disks()["a"]["used"] == 950 == bytes_on("a")
