#!/usr/bin/env python3
"""Takes the built server to its real limits: 100,000 hunts of one engineer's, and a million builds.

It's too slow for the gate, and needs about 5 GB of disk. Run it from the project's top:

    stet build && slow/full_limits.py
"""
import http.client
import json
import os
import subprocess
import tempfile
import time
from concurrent.futures import ProcessPoolExecutor

HUNTS = 100_000
BUILDS = 1_000_000
CAPACITY = BUILDS + 10  # Each build is one byte, so the count runs out first.
WORKERS = 32
PORT = int(os.environ.get("PORT", 8093))
TOKENS = {"ann": "ann-0123456789abcdef", "ci": "ci-0123456789abcdef"}
NEW_HUNT = {"platform": "linux", "good": 0, "bad": 1}


def connect():
    return http.client.HTTPConnection("127.0.0.1", PORT, timeout=120)


def call(connection, who, method, path, body=None, expected=201):
    headers = {"authorization": "Bearer " + TOKENS[who]}
    if isinstance(body, dict):
        body = json.dumps(body)
        headers["content-type"] = "application/json"
    connection.request(method, path, body, headers)
    response = connection.getresponse()
    reply = response.read()
    assert response.status == expected, (path, response.status, reply)
    return json.loads(reply or "null")


def upload_builds(worker):
    connection = connect()
    for change in range(worker, BUILDS, WORKERS):
        call(connection, "ci", "PUT", f"/builds/linux/{change}", b"x")


def open_and_close_hunts(worker):
    connection = connect()
    for _ in range(worker, HUNTS, WORKERS):
        hunt = call(connection, "ann", "POST", "/hunts", NEW_HUNT)
        call(connection, "ann", "POST", f"/hunts/{hunt['id']}/close", expected=200)


def ask_over_every_build():
    """Hunts that have builds to try mustn't slow CI's polls."""
    connection, paths = connect(), []
    for _ in range(10):
        hunt = call(connection, "ci", "POST", "/hunts", NEW_HUNT | {"bad": BUILDS - 1})
        paths.append(f"/hunts/{hunt['id']}")
        hunt = call(connection, "ci", "PUT", f"{paths[-1]}/rebuild", expected=200)
        assert hunt["suggestion"] and hunt["waiting_for"] is None

    began = time.monotonic()
    assert call(connection, "ci", "GET", "/rebuilds/linux", expected=200)["rebuilds"] == []
    call(connection, "ci", "POST", "/rebuilds/linux/claim", {"seconds": 1}, 204)
    print(f"listing and claiming among a million builds took {time.monotonic() - began:.3f}s")
    for path in paths:
        call(connection, "ci", "POST", f"{path}/close", expected=200)


def check_limits():
    with ProcessPoolExecutor(WORKERS) as pool:
        list(pool.map(upload_builds, range(WORKERS)))
        list(pool.map(open_and_close_hunts, range(WORKERS)))

    assert call(connect(), "ann", "POST", "/hunts", NEW_HUNT, 409)["error"] == "too_many_hunts"
    ask_over_every_build()
    path = f"/hunts/{call(connect(), 'ci', 'POST', '/hunts', NEW_HUNT)['id']}/copy"
    assert call(connect(), "ann", "POST", path, expected=409)["error"] == "too_many_hunts"
    call(connect(), "ci", "POST", path)

    newest = f"/builds/linux/{BUILDS}"
    assert call(connect(), "ci", "PUT", newest, b"x", 507)["error"] == "too_many_files"
    assert call(connect(), "ci", "PUT", "/builds/linux/1", b"x", 200)["removed"] == []

    # This is a byte over the capacity, so it takes another build's place.
    began = time.monotonic()
    removed = call(connect(), "ci", "PUT", newest, b"x" * 11)["removed"]
    print(f"thinning a million builds took {time.monotonic() - began:.1f}s")
    assert removed == [{"platform": "linux", "change": 2}]
    usage = call(connect(), "ann", "GET", "/archive", expected=200)
    assert usage == {"builds": BUILDS, "bytes_used": CAPACITY, "capacity": CAPACITY}


if __name__ == "__main__":
    with tempfile.TemporaryDirectory() as folder:
        settings = {
            "CAPACITY": str(CAPACITY),
            "DATA": os.environ.get("DATA", folder),
            "ENGINEER_TOKENS": "ann:" + TOKENS["ann"],
            "MAINTAINER_TOKENS": "ci:" + TOKENS["ci"],
            "PORT": str(PORT),
        }
        server = subprocess.Popen(
            [os.environ.get("PROGRAM", "tmp/main")],
            env=os.environ | settings,
            stdout=subprocess.PIPE,
            stderr=subprocess.DEVNULL,
        )
        try:
            assert server.stdout.readline(), "the server didn't start"
            check_limits()
        finally:
            server.kill()
            server.wait()
