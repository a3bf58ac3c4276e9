#!/usr/bin/env python3
"""Has the built server plan in time, from a full history that's nearly all a photo frame's."""
import threading
import time

from client import Server, all_asleep, call, download, in_parallel, plan_within, wait_for

QUICK_DOWNLOADS = 19_900
FILES = {"a": {"photo": 1000}, "b": {"film": 100, "old1": 600}, "c": {"subs": 100, "old2": 600}}
VISITS = [["old1"], ["old2"]] + [["film", "subs"]] * 3


def store_files():
    for disk, files in FILES.items():
        wait_for(all_asleep)
        for name, size in files.items():
            assert call("PUT", f"/files/{name}", b"." * size)["disk"] == disk


def show_photos(stop):
    while not stop.wait(1):
        download("photo")


def make_visits():
    for number, names in enumerate(VISITS):
        time.sleep(6 if number > 0 else 0)
        for name in names:
            download(name)


with Server({"capacity": 0}, {name: {"capacity": 1000} for name in FILES}):
    store_files()
    in_parallel(QUICK_DOWNLOADS, lambda _, connection: download("photo", connection))
    stop = threading.Event()
    threading.Thread(target=show_photos, args=[stop], daemon=True).start()
    try:
        make_visits()
        plan = plan_within(2)
    finally:
        stop.set()

    assert plan and plan["downloads_replayed"] > QUICK_DOWNLOADS and plan["files"] == 1, plan

    # A stall of this machine could wake the frame's disk again, both before and after.
    # src/grouping.tests has the exact counts.
    assert plan["before"]["wakeups"] - plan["after"]["wakeups"] == 3, plan
