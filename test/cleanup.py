#!/usr/bin/env python3
"""Has the built server take an upload that needs the space of thousands of deleted files.

FILES sets how many are deleted in the second round.
"""
import os
import time

from client import Server, all_asleep, bytes_on, disks, in_parallel, send, wait_for

FILE_BYTES = 2000


def for_each_file(count, method, body=None):
    def change(number, connection):
        send(method, f"/files/{number}", body, connection=connection).read()

    in_parallel(count, change, callers=16)


def check_upload_after_clearing(count, size):
    os.mkdir(f"{count}")
    os.chdir(f"{count}")
    with Server({"capacity": 1000, "keep_percent": 0}, {"a": {"capacity": count * FILE_BYTES}}):
        for_each_file(count, "PUT", b"." * FILE_BYTES)
        wait_for(all_asleep)
        for_each_file(count, "DELETE")
        before = disks()["a"]
        assert before["used"] == before["capacity"]

        began = time.monotonic()
        assert send("PUT", "/files/new", b"." * size).status == 201
        print(f"{size} bytes after {count} deletions took {time.monotonic() - began:.2f} s")
        wait_for(all_asleep)
        after = disks()["a"]
        assert after["wakeups"] == {**before["wakeups"], "cleanup": 1, "total": before["wakeups"]["total"] + 1}
        assert after["used"] == size == bytes_on("a")
    os.chdir("..")


check_upload_after_clearing(5000, 9_000_000)
check_upload_after_clearing(int(os.environ.get("FILES", 30_000)), 2000)
