"""Starts the built server and calls it, for the scripts here and in slow/."""
import http.client
import json
import os
import subprocess
import time

PROGRAM = os.environ.get("PROGRAM", "tmp/main")
PORT = int(os.environ.get("PORT", 8093))
ENGINEERS = ["ann", "bo", "cy"]
MAINTAINERS = ["ci"]


def token(name):
    return f"{name}-0123456789abcdef"


class Server:
    """Runs for the length of a `with` block."""

    def __init__(self, capacity, data="data", log="server.log"):
        self.data = os.environ.get("DATA", data)
        self.log = log
        self.settings = {
            "CAPACITY": str(capacity),
            "DATA": self.data,
            "ENGINEER_TOKENS": ",".join(f"{name}:{token(name)}" for name in ENGINEERS),
            "MAINTAINER_TOKENS": ",".join(f"{name}:{token(name)}" for name in MAINTAINERS),
            "PORT": str(PORT),
        }

    def __enter__(self):
        self.start()
        return self

    def __exit__(self, *_):
        self.kill()

    def start(self):
        with open(self.log, "a") as log:
            self.process = subprocess.Popen(
                [PROGRAM], env=os.environ | self.settings, stdout=subprocess.PIPE, stderr=log
            )
        assert self.process.stdout.readline(), "the server didn't start"

    def kill(self):
        self.process.kill()
        self.process.wait()

    def restart(self):
        self.kill()
        self.start()

    def stop(self):
        self.process.terminate()
        assert self.process.wait(30) == 0, "the server didn't stop cleanly"


class Client:
    """One connection, for one thread. A body that's a dict is sent as JSON."""

    def __init__(self):
        self.connection = http.client.HTTPConnection("127.0.0.1", PORT, timeout=120)

    def send(self, who, method, path, body=None, expected=(200, 201)):
        """Returns the response with its body unread."""
        headers = {"authorization": "Bearer " + token(who)}
        if isinstance(body, dict):
            body = json.dumps(body)
            headers["content-type"] = "application/json"
        self.connection.request(method, path, body, headers)
        response = self.connection.getresponse()
        assert response.status in expected, (path, response.status, response.read())
        return response

    def call(self, who, method, path, body=None, expected=(200, 201)):
        """Returns the reply's JSON, or None if it's empty."""
        return json.loads(self.send(who, method, path, body, expected).read() or "null")


def timed(who, method, path, body=None, expected=(200, 201), within=None):
    """Makes one call on a new connection, and prints how long it took. `within` is in seconds."""
    began = time.monotonic()
    reply = Client().call(who, method, path, body, expected)
    took = time.monotonic() - began
    print(f"{took:7.3f}s {method} {path}")
    assert within is None or took < within, (path, took)
    return reply
