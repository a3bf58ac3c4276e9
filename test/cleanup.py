#!/usr/bin/env python3
"""Has the built server take an upload that needs the space of thousands of deleted files.

FILES sets how many are deleted in the second round.
"""
import concurrent.futures
import json
import os
import pathlib
import time

from client import all_asleep, call, connect, disks, log_in, send, start, wait_for

FILE_BYTES = 2000


def for_each_file(count, method, body=None):
    def work(first):
        connection = connect()
        for number in range(first, count, 16):
            send(method, f"/files/{number}", body, connection=connection).read()

    with concurrent.futures.ThreadPoolExecutor(16) as pool:
        list(pool.map(work, range(16)))


def check_upload_after_clearing(count, size):
    os.mkdir(f"{count}")
    os.chdir(f"{count}")
    setup = {
        "awake": {"name": "ssd", "capacity": 1000, "keep_percent": 0},
        "sleeping": [{"name": "a", "capacity": count * FILE_BYTES, "idle_seconds": 4}],
    }
    pathlib.Path("disks.json").write_text(json.dumps(setup))
    server = start()
    try:
        log_in()
        for_each_file(count, "PUT", b"." * FILE_BYTES)
        wait_for(all_asleep)
        for_each_file(count, "DELETE")
        before = disks()["a"]
        assert before["used"] == before["capacity"]

        began = time.monotonic()
        assert send("PUT", "/files/new", b"." * size).status == 201
        print(f"{size} bytes after {count} deletions took {time.monotonic() - began:.2f} s")
        wait_for(all_asleep)
        after = disks()["a"]
        assert after["wakeups"] == {**before["wakeups"], "cleanup": 1, "total": before["wakeups"]["total"] + 1}
        assert after["used"] == size == sum(blob.stat().st_size for blob in pathlib.Path("data/disks/a").iterdir())
    finally:
        server.kill()
        server.wait()
        os.chdir("..")


check_upload_after_clearing(5000, 9_000_000)
check_upload_after_clearing(int(os.environ.get("FILES", 30_000)), 2000)
