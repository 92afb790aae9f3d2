# What the scripts share: running the built server, calling it, and a plain model of a recall. PROGRAM
# is the server, PORT and the next port are free, and DATABASE_URL is empty.
import copy
import http.client
import json
import os
import random
import socket
import subprocess
import time

PORTS = [int(os.environ["PORT"]), int(os.environ["PORT"]) + 1]
ADMIN = {"name": "admin", "password": "admin mixes loud"}
GROUPS = ["fader", "mute", "gain", "eq", "sends"]
RANGE = {"fader": {"min": -1440, "max": 100}, "gain": {"min": -200, "max": 600}}
rng = random.Random(1)
servers = []


def start(port):
    settings = {"PORT": str(port), "ADMIN_NAME": ADMIN["name"], "ADMIN_PASSWORD": ADMIN["password"]}
    server = subprocess.Popen([os.environ["PROGRAM"]], env={**os.environ, **settings})
    servers.append(server)
    while server.poll() is None:
        try:
            return socket.create_connection(("127.0.0.1", port)).close()
        except ConnectionRefusedError:
            time.sleep(0.05)
    raise AssertionError("the server didn't start")


def stop_all():
    while servers:
        server = servers.pop()
        server.kill()
        server.wait()


def call(token, method, path, body=None, status=200, port=PORTS[0], retry_key=None, or_code=None):
    headers = {"Content-Type": "application/json"}
    if retry_key:
        headers["Idempotency-Key"] = retry_key
    if token:
        headers["Authorization"] = f"Bearer {token}"
    connection = http.client.HTTPConnection("127.0.0.1", port, timeout=60)
    connection.request(method, path, None if body is None else json.dumps(body), headers)
    response = connection.getresponse()
    text = response.read()
    connection.close()
    if response.status == 409 and json.loads(text)["code"] == or_code:
        return json.loads(text)
    assert response.status == status, (method, path, response.status, text[:300])
    return json.loads(text) if text else None


def new_show(engineer):
    """Returns a new session's path, and the key of its console."""
    path = "/sessions/" + call(engineer, "POST", "/sessions", {"name": "Tour"}, 201)["id"]
    return path, new_console(engineer, path, "FOH")


def new_console(engineer, path, name):
    console = call(engineer, "POST", f"{path}/consoles", {"name": name, "range": RANGE}, 201)
    proof = {"password": ADMIN["password"]}
    return call(engineer, "POST", f"{path}/consoles/{console['id']}/key", proof, 201)["key"]


def random_state(labels, bands, buses):
    def level():
        return rng.randint(-10_000, 10_000)

    def flag():
        return rng.random() < 0.5

    def band():
        return {"shape": "high_shelf", "hz": 200_000, "gain": level(), "q": 100_000, "on": flag()}

    return {
        label: {
            "fader": rng.randint(RANGE["fader"]["min"], RANGE["fader"]["max"]),
            "mute": flag(),
            "gain": rng.randint(RANGE["gain"]["min"], RANGE["gain"]["max"]),
            "eq": [band() for _ in range(bands)],
            "sends": {bus: {"level": level(), "on": flag()} for bus in buses},
        }
        for label in labels
    }


def recalled(live, snapshot, cue):
    after = copy.copy(live)
    for label in set(cue["scope"]["channels"]) - set(cue["safe"]):
        after[label] = {**live[label], **{g: snapshot[label][g] for g in cue["scope"]["groups"]}}
    return after


def escaped_label(n):
    """Returns a name of 32 bytes, each of which takes six in JSON."""
    return "".join(chr(0x10 + int(digit)) for digit in f"{n:032}")
