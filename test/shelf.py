#!/usr/bin/env python3
"""Has the built server shelve a frame's photos in time, from a full history, and keep them there."""
import concurrent.futures
import json
import os
import pathlib
import subprocess
import time

from client import all_asleep, call, connect, disks, log_in, send, start, wait_for

QUICK_DOWNLOADS = 19_900
PHOTOS = [f"photo{number}" for number in range(10)]


def write_setup(**shares):
    setup = {
        "awake": {"name": "ssd", "capacity": 1000, **shares},
        "sleeping": [{"name": "a", "capacity": 5000, "idle_seconds": 4}],
    }
    pathlib.Path("disks.json").write_text(json.dumps(setup))


def check_refusal(**shares):
    write_setup(**shares)
    ended = subprocess.run([os.environ["PROGRAM"]], env=dict(os.environ, DATA="data"), capture_output=True, timeout=30)
    assert ended.returncode == 2 and b"add up to over 100" in ended.stderr, ended
    assert not pathlib.Path("data").exists()


def store_files():
    for name in PHOTOS:
        call("PUT", f"/files/{name}", b"." * 25)
    assert call("PUT", "/files/film", b"." * 2000)["disk"] == "a"
    wait_for(lambda: disks()["ssd"]["used"] == 0)


def download_quickly(first):
    connection = connect()
    for turn in range(first, QUICK_DOWNLOADS, 32):
        send("GET", f"/files/{PHOTOS[turn % 10]}", connection=connection).read()


def show_photos():
    for second in range(30):
        send("GET", f"/files/{PHOTOS[second % 10]}").read()
        if second == 15:
            send("GET", "/files/film").read()
        time.sleep(1)


def shelved():
    return [file["name"] for file in call("GET", "/files")["files"] if file["shelved"]]


check_refusal(shelf_percent=30, keep_percent=71)
check_refusal(shelf_percent=51)
write_setup(shelf_percent=30, keep_percent=0)
server = start()
try:
    log_in()
    store_files()
    with concurrent.futures.ThreadPoolExecutor(32) as pool:
        list(pool.map(download_quickly, range(32)))
    show_photos()
    wait_for(all_asleep)

    began = time.monotonic()
    plan = call("POST", "/plans")["plan"]
    seconds = time.monotonic() - began
    print(f"planned in {seconds:.3f} s")
    assert seconds < 2
    assert plan["downloads_replayed"] == QUICK_DOWNLOADS + 31, plan
    assert plan["after"] == {"wakeups": 1, "joules": 220}, plan
    assert call("GET", "/moves")["moves"] == [{"name": name, "size": 25, "from": "a", "to": "ssd"} for name in PHOTOS]

    send("GET", "/files/film").read()
    wait_for(lambda: shelved() == PHOTOS)
    server.kill()
    server.wait()
    write_setup(shelf_percent=30, keep_percent=70)
    server = start()
    assert shelved() == PHOTOS and disks()["ssd"]["shelf"] == {"capacity": 300, "used": 250}
finally:
    server.kill()
