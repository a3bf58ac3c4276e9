#!/usr/bin/env python3
"""Has the built server rename a file that has the longest name and every recorded download."""
import concurrent.futures
import json
import pathlib
import time

from client import all_asleep, call, connect, disks, log_in, send, start, wait_for

MAX_DOWNLOADS = 20_000
NAMES = [letter * 1024 for letter in "abcdef"]


def download(first):
    connection = connect()
    for _ in range(first, MAX_DOWNLOADS, 32):
        send("GET", f"/files/{NAMES[0]}", connection=connection).read()


def rename(old, new):
    began = time.monotonic()
    renamed = call("POST", "/rename", json.dumps({"from": old, "to": new}), {"Content-Type": "application/json"})
    print(f"renamed in {time.monotonic() - began:.3f} s")
    return renamed


setup = {
    "awake": {"name": "ssd", "capacity": 1000, "keep_percent": 0, "shelf_percent": 30},
    "sleeping": [{"name": "a", "capacity": 5000, "idle_seconds": 4}],
}
pathlib.Path("disks.json").write_text(json.dumps(setup))
server = start()
try:
    log_in()
    saved = call("PUT", f"/files/{NAMES[0]}", b"." * 100)
    call("PUT", "/files/film", b"." * 2000)
    wait_for(lambda: disks()["ssd"]["used"] == 0)
    with concurrent.futures.ThreadPoolExecutor(32) as pool:
        list(pool.map(download, range(32)))
    wait_for(all_asleep)

    asleep = disks()
    for old, new in zip(NAMES, NAMES[1:]):
        assert rename(old, new) == {**saved, "name": new, "disk": "a"}
    server.kill()
    server.wait()
    server = start()
    assert disks() == asleep
    assert [file["name"] for file in call("GET", "/files")["files"]] == [NAMES[-1], "film"]
    assert call("POST", "/plans")["plan"]["downloads_replayed"] == MAX_DOWNLOADS
    assert send("GET", f"/files/{NAMES[-1]}").read() == b"." * 100
finally:
    server.kill()
