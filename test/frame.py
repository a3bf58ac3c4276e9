#!/usr/bin/env python3
"""Has the built server plan in time, from a full history that's nearly all a photo frame's."""
import concurrent.futures
import json
import pathlib
import threading
import time

from client import all_asleep, call, connect, log_in, send, start, wait_for

QUICK_DOWNLOADS = 19_900
FILES = {"a": {"photo": 1000}, "b": {"film": 100, "old1": 600}, "c": {"subs": 100, "old2": 600}}
VISITS = [["old1"], ["old2"]] + [["film", "subs"]] * 3


def store_files():
    for disk, files in FILES.items():
        wait_for(all_asleep)
        for name, size in files.items():
            assert call("PUT", f"/files/{name}", b"." * size)["disk"] == disk


def download_quickly(first):
    connection = connect()
    for _ in range(first, QUICK_DOWNLOADS, 32):
        send("GET", "/files/photo", connection=connection).read()


def show_photos(stop):
    while not stop.wait(1):
        send("GET", "/files/photo").read()


def make_visits():
    for number, names in enumerate(VISITS):
        time.sleep(6 if number > 0 else 0)
        for name in names:
            send("GET", f"/files/{name}").read()


setup = {
    "awake": {"name": "ssd", "capacity": 0},
    "sleeping": [{"name": name, "capacity": 1000, "idle_seconds": 4} for name in FILES],
}
pathlib.Path("disks.json").write_text(json.dumps(setup))
server = start()
stop = threading.Event()
try:
    log_in()
    store_files()
    with concurrent.futures.ThreadPoolExecutor(32) as pool:
        list(pool.map(download_quickly, range(32)))
    threading.Thread(target=show_photos, args=[stop], daemon=True).start()
    make_visits()

    began = time.monotonic()
    plan = call("POST", "/plans")["plan"]
    seconds = time.monotonic() - began
    print(f"planned in {seconds:.3f} s")
    assert seconds < 2
    assert plan and plan["downloads_replayed"] > QUICK_DOWNLOADS and plan["files"] == 1, plan

    # A stall of this machine could wake the frame's disk again, both before and after.
    # src/grouping.tests has the exact counts.
    assert plan["before"]["wakeups"] - plan["after"]["wakeups"] == 3, plan
finally:
    stop.set()
    server.kill()
