#!/usr/bin/env python3
"""Has the built server rename a file that has the longest name and every recorded download."""
import time

from client import Server, all_asleep, call, disks, download, in_parallel, post_json, wait_for

MAX_DOWNLOADS = 20_000
NAMES = [letter * 1024 for letter in "abcdef"]


def rename(old, new):
    began = time.monotonic()
    renamed = post_json("/rename", {"from": old, "to": new})
    print(f"renamed in {time.monotonic() - began:.3f} s")
    return renamed


with Server({"capacity": 1000, "keep_percent": 0, "shelf_percent": 30}, {"a": {"capacity": 5000}}) as server:
    saved = call("PUT", f"/files/{NAMES[0]}", b"." * 100)
    call("PUT", "/files/film", b"." * 2000)
    wait_for(lambda: disks()["ssd"]["used"] == 0)
    in_parallel(MAX_DOWNLOADS, lambda _, connection: download(NAMES[0], connection))
    wait_for(all_asleep)

    asleep = disks()
    for old, new in zip(NAMES, NAMES[1:]):
        assert rename(old, new) == {**saved, "name": new, "disk": "a"}
    server.restart()
    assert disks() == asleep
    assert [file["name"] for file in call("GET", "/files")["files"]] == [NAMES[-1], "film"]
    assert call("POST", "/plans")["plan"]["downloads_replayed"] == MAX_DOWNLOADS
    assert download(NAMES[-1]) == b"." * 100
