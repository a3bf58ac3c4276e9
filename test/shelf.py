#!/usr/bin/env python3
"""Has the built server shelve a frame's photos in time, from a full history, and keep them there."""
import os
import pathlib
import subprocess
import time

from client import Server, all_asleep, call, disks, download, in_parallel, plan_within, wait_for, write_disks

QUICK_DOWNLOADS = 19_900
PHOTOS = [f"photo{number}" for number in range(10)]
SLEEPING = {"a": {"capacity": 5000}}


def ssd_with(**shares):
    return {"capacity": 1000, **shares}


def check_refusal(**shares):
    write_disks(ssd_with(**shares), SLEEPING)
    ended = subprocess.run([os.environ["PROGRAM"]], env=dict(os.environ, DATA="data"), capture_output=True, timeout=30)
    assert ended.returncode == 2 and b"add up to over 100" in ended.stderr, ended
    assert not pathlib.Path("data").exists()


def store_files():
    for name in PHOTOS:
        call("PUT", f"/files/{name}", b"." * 25)
    assert call("PUT", "/files/film", b"." * 2000)["disk"] == "a"
    wait_for(lambda: disks()["ssd"]["used"] == 0)


def show_photos():
    for second in range(30):
        download(PHOTOS[second % 10])
        if second == 15:
            download("film")
        time.sleep(1)


def shelved():
    return [file["name"] for file in call("GET", "/files")["files"] if file["shelved"]]


check_refusal(shelf_percent=30, keep_percent=71)
check_refusal(shelf_percent=51)
with Server(ssd_with(shelf_percent=30, keep_percent=0), SLEEPING) as server:
    store_files()
    in_parallel(QUICK_DOWNLOADS, lambda turn, connection: download(PHOTOS[turn % 10], connection))
    show_photos()
    wait_for(all_asleep)

    plan = plan_within(2)
    assert plan["downloads_replayed"] == QUICK_DOWNLOADS + 31, plan
    assert plan["after"] == {"wakeups": 1, "joules": 220}, plan
    assert call("GET", "/moves")["moves"] == [{"name": name, "size": 25, "from": "a", "to": "ssd"} for name in PHOTOS]

    download("film")
    wait_for(lambda: shelved() == PHOTOS)
    write_disks(ssd_with(shelf_percent=30, keep_percent=70), SLEEPING)
    server.restart()
    assert shelved() == PHOTOS and disks()["ssd"]["shelf"] == {"capacity": 300, "used": 250}
