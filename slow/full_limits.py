#!/usr/bin/env python3
"""Takes the built server to its real limits: 100,000 hunts of one engineer's, and a million builds.

It's too slow for the gate, and needs about 5 GB of disk. Run it from the project's top:

    stet build && slow/full_limits.py
"""
import os
import sys
import tempfile
from concurrent.futures import ProcessPoolExecutor

sys.path.append(os.path.join(os.path.dirname(__file__), "..", "test"))
from archive_server import Client, Server, timed

HUNTS = 100_000
BUILDS = 1_000_000
CAPACITY = BUILDS + 10  # Each build is one byte, so the count runs out first.
WORKERS = 32
NEW_HUNT = {"platform": "linux", "good": 0, "bad": 1}


def upload_builds(worker):
    client = Client()
    for change in range(worker, BUILDS, WORKERS):
        client.call("ci", "PUT", f"/builds/linux/{change}", b"x", expected=[201])


def open_and_close_hunts(worker):
    client = Client()
    for _ in range(worker, HUNTS, WORKERS):
        hunt = client.call("ann", "POST", "/hunts", NEW_HUNT, expected=[201])
        client.call("ann", "POST", f"/hunts/{hunt['id']}/close", expected=[200])


def ask_over_every_build():
    """Hunts that have builds to try mustn't slow CI's polls."""
    client, paths = Client(), []
    for _ in range(10):
        hunt = client.call("ci", "POST", "/hunts", NEW_HUNT | {"bad": BUILDS - 1}, expected=[201])
        paths.append(f"/hunts/{hunt['id']}")
        hunt = client.call("ci", "PUT", f"{paths[-1]}/rebuild", expected=[200])
        assert hunt["suggestion"] and hunt["waiting_for"] is None

    assert timed("ci", "GET", "/rebuilds/linux", expected=[200])["rebuilds"] == []
    timed("ci", "POST", "/rebuilds/linux/claim", {"seconds": 1}, expected=[204])
    for path in paths:
        client.call("ci", "POST", f"{path}/close", expected=[200])


def check_limits():
    with ProcessPoolExecutor(WORKERS) as pool:
        list(pool.map(upload_builds, range(WORKERS)))
        list(pool.map(open_and_close_hunts, range(WORKERS)))

    assert timed("ann", "POST", "/hunts", NEW_HUNT, expected=[409])["error"] == "too_many_hunts"
    ask_over_every_build()
    path = f"/hunts/{timed('ci', 'POST', '/hunts', NEW_HUNT, expected=[201])['id']}/copy"
    assert timed("ann", "POST", path, expected=[409])["error"] == "too_many_hunts"
    timed("ci", "POST", path, expected=[201])

    newest = f"/builds/linux/{BUILDS}"
    assert timed("ci", "PUT", newest, b"x", expected=[507])["error"] == "too_many_files"
    assert timed("ci", "PUT", "/builds/linux/1", b"x", expected=[200])["removed"] == []

    # This is a byte over the capacity, so it takes another build's place.
    removed = timed("ci", "PUT", newest, b"x" * 11, expected=[201])["removed"]
    assert removed == [{"platform": "linux", "change": 2}]
    usage = timed("ann", "GET", "/archive", expected=[200])
    assert usage == {"builds": BUILDS, "bytes_used": CAPACITY, "capacity": CAPACITY}


if __name__ == "__main__":
    with tempfile.TemporaryDirectory() as folder, Server(CAPACITY, data=folder, log=os.devnull):
        check_limits()
