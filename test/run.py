#!/usr/bin/env python3
"""Runs the built server on real files, sockets and time, with a large file and a full history.

LARGE_MIB sets the size of the large file.
"""
import hashlib
import os

from client import Server, all_asleep, bytes_on, call, disks, download, in_parallel, send, wait_for

MIB = 1 << 20
LARGE_MIB = int(os.environ.get("LARGE_MIB", 256))
LARGE = LARGE_MIB * MIB
SMALL_FILES = 200
MAX_DOWNLOADS = 20_000


def hash_of(name):
    reply, digest = send("GET", f"/files/{name}"), hashlib.sha256()
    while chunk := reply.read(MIB):
        digest.update(chunk)
    return digest.hexdigest()


def upload_large(name):
    block, digest = os.urandom(MIB), hashlib.sha256()
    for _ in range(LARGE_MIB):
        digest.update(block)
    saved = call("PUT", f"/files/{name}", (block for _ in range(LARGE_MIB)), {"Content-Length": str(LARGE)})
    assert saved["sha256"] == digest.hexdigest()
    return saved


def check_large_move():
    first = upload_large("film/1")
    wait_for(all_asleep)
    second = upload_large("film/2")
    assert (first["disk"], second["disk"]) == ("left", "right")

    def peek_at_both():
        for name in ["film/1", "film/2"]:
            send("GET", f"/files/{name}", headers={"Range": "bytes=0-9"}).read()

    peek_at_both()
    wait_for(all_asleep)
    assert call("POST", "/plans")["plan"]["files"] == 1
    peek_at_both()
    wait_for(lambda: peek_at_both() or call("GET", "/plans")["plans"][0]["files_moved"] == 1)
    assert (hash_of("film/1"), hash_of("film/2")) == (first["sha256"], second["sha256"])


def check_full_history():
    for number in range(SMALL_FILES):
        call("PUT", f"/files/photos/{number}", b"%1000d" % number)

    def check_photo(turn, connection):
        number = turn % SMALL_FILES
        assert download(f"photos/{number}", connection) == b"%1000d" % number

    in_parallel(MAX_DOWNLOADS, check_photo)
    wait_for(lambda: disks()["ssd"]["used"] <= 50_000)
    wait_for(all_asleep)
    call("POST", "/plans")


def check_folders():
    for name, disk in disks().items():
        size = bytes_on(name)
        assert size == disk["used"] <= disk["capacity"], (size, disk)


sleeper = {"capacity": 2 * LARGE + MIB, "wake_joules": 10_000}
with Server({"capacity": 100_000}, {"left": sleeper, "right": sleeper}) as server:
    check_large_move()
    check_full_history()

    before = (disks(), call("GET", "/files?limit=1000"))
    server.restart()
    assert (disks(), call("GET", "/files?limit=1000")) == before
    check_folders()

    server.process.terminate()
    assert server.process.wait(30) == 0
