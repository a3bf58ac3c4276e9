"""What the scripts share: starting the built server, and calling it as its owner."""
import http.client
import json
import os
import subprocess
import time

token = ""


def start():
    settings = dict(os.environ, OWNER_NAME="olga", OWNER_PASSWORD="a long password", DATA="data")
    with open("server.log", "a") as log:
        server = subprocess.Popen([os.environ["PROGRAM"]], env=settings, stdout=subprocess.PIPE, stderr=log)
    assert server.stdout.readline().startswith(b"ready"), open("server.log").read()
    return server


def connect():
    return http.client.HTTPConnection("127.0.0.1", int(os.environ["PORT"]), timeout=120)


def send(method, path, body=None, headers={}, connection=None):
    connection = connection or connect()
    login = {"Authorization": f"Bearer {token}"} if token else {}
    connection.request(method, path, body, {**login, **headers})
    reply = connection.getresponse()
    assert reply.status < 300, (method, path, reply.status, reply.read())
    return reply


def call(method, path, body=None, headers={}):
    return json.load(send(method, path, body, headers))


def log_in():
    global token
    token = ""
    login = json.dumps({"name": "olga", "password": "a long password"})
    token = call("POST", "/login", login, {"Content-Type": "application/json"})["token"]


def disks():
    return {disk["name"]: disk for disk in call("GET", "/disks")["disks"]}


def wait_for(condition):
    deadline = time.monotonic() + 120
    while not condition():
        assert time.monotonic() < deadline, disks()
        time.sleep(0.1)


def all_asleep():
    return all(disk["power"] != "running" for disk in disks().values())
