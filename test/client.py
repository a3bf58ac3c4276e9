"""What the scripts share: running the built server, and calling it as its owner.

A script starts in an empty folder, with the program in PROGRAM and a free port in PORT.
"""
import concurrent.futures
import http.client
import json
import os
import pathlib
import subprocess
import time

OWNER = {"name": "olga", "password": "a long password"}

token = ""


def write_disks(ssd, sleeping):
    """Takes the fields of the awake disk, and those of each sleeping disk by its name."""
    setup = {
        "awake": {"name": "ssd", **ssd},
        "sleeping": [{"name": name, "idle_seconds": 4, **fields} for name, fields in sleeping.items()],
    }
    pathlib.Path("disks.json").write_text(json.dumps(setup))


class Server:
    """Runs the server for a `with` block, in which the owner is logged in."""

    def __init__(self, ssd, sleeping):
        write_disks(ssd, sleeping)

    def __enter__(self):
        self.start()
        try:
            log_in()
        except BaseException:
            self.kill()
            raise
        return self

    def __exit__(self, *_):
        self.kill()

    def start(self):
        settings = dict(os.environ, OWNER_NAME=OWNER["name"], OWNER_PASSWORD=OWNER["password"], DATA="data")
        with open("server.log", "a") as log:
            self.process = subprocess.Popen([os.environ["PROGRAM"]], env=settings, stdout=subprocess.PIPE, stderr=log)
        assert self.process.stdout.readline().startswith(b"ready"), open("server.log").read()

    def kill(self):
        self.process.kill()
        self.process.wait()

    def restart(self):
        self.kill()
        self.start()


def connect():
    return http.client.HTTPConnection("127.0.0.1", int(os.environ["PORT"]), timeout=120)


def request(method, path, body=None, headers={}, connection=None):
    """Returns the reply, whatever its status."""
    connection = connection or connect()
    login = {"Authorization": f"Bearer {token}"} if token else {}
    connection.request(method, path, body, {**login, **headers})
    return connection.getresponse()


def send(method, path, body=None, headers={}, connection=None):
    """Returns the reply, which has to be a success."""
    reply = request(method, path, body, headers, connection)
    assert reply.status < 300, (method, path, reply.status, reply.read())
    return reply


def call(method, path, body=None, headers={}):
    return json.load(send(method, path, body, headers))


def post_json(path, value):
    return call("POST", path, json.dumps(value), {"Content-Type": "application/json"})


def download(name, connection=None):
    return send("GET", f"/files/{name}", connection=connection).read()


def log_in():
    global token
    token = ""
    token = post_json("/login", OWNER)["token"]


def in_parallel(count, action, callers=32):
    """Calls action(number, connection) for each number below count. Each caller has one connection."""

    def work(first):
        connection = connect()
        for number in range(first, count, callers):
            action(number, connection)

    with concurrent.futures.ThreadPoolExecutor(callers) as pool:
        list(pool.map(work, range(callers)))


def plan_within(limit_seconds):
    began = time.monotonic()
    plan = call("POST", "/plans")["plan"]
    seconds = time.monotonic() - began
    print(f"planned in {seconds:.3f} s")
    assert seconds < limit_seconds
    return plan


def disks():
    return {disk["name"]: disk for disk in call("GET", "/disks")["disks"]}


def bytes_on(disk):
    """Returns the bytes that are really in a disk's folder."""
    return sum(blob.stat().st_size for blob in pathlib.Path("data/disks", disk).iterdir())


def wait_for(condition):
    deadline = time.monotonic() + 120
    while not condition():
        assert time.monotonic() < deadline, disks()
        time.sleep(0.1)


def all_asleep():
    return all(disk["power"] != "running" for disk in disks().values())
