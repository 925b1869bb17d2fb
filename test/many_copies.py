#!/usr/bin/env python3
"""Runs the built server with hundreds of copies of a hunt that has many unusable reports.

REPORTS raises the size, up to 10,000.
"""
import os
import time

from archive_server import Client, Server, timed

REPORTS = int(os.environ.get("REPORTS", 1000))
CLOSED_COPIES = 240
WAITING_COPIES = 100
PROMPTLY = 2  # seconds
ANNS_CHANGE = REPORTS + 50
CYS_CHANGE = 20_005

call = Client().call  # All the work that leads up to the restart shares one connection.


def ask(who, good, bad):
    """Returns the id of a new hunt with rebuilding on."""
    hunt = call(who, "POST", "/hunts", {"platform": "linux", "good": good, "bad": bad})
    return call(who, "PUT", f"/hunts/{hunt['id']}/rebuild")["id"]


def listed():
    rebuilds = timed("ci", "GET", "/rebuilds/linux", within=PROMPTLY)["rebuilds"]
    return [(entry["change"], entry["hunts"]) for entry in rebuilds]


def claimed():
    body = {"seconds": 86_400}
    return timed("ci", "POST", "/rebuilds/linux/claim", body, within=PROMPTLY)["change"]


def everyday_work(anns):
    """Returns kinds of work on Ann's hunt and its builds, which leave them as they were."""
    hunt, build = f"/hunts/{anns}", f"/builds/linux/{ANNS_CHANGE}"

    def hunt_beside():
        call("cy", "POST", f"/hunts/{ask('cy', 0, REPORTS + 100)}/close")

    return {
        "showing it": lambda: call("ann", "GET", hunt),
        "its suspects": lambda: call("ann", "GET", f"{hunt}/suspects"),
        "listing hunts": lambda: call("ann", "GET", "/hunts?limit=1"),
        "listing builds": lambda: call("ann", "GET", "/builds/linux?limit=1000"),
        "a verdict": lambda: call("ann", "PUT", f"{hunt}/reports/1", {"verdict": "unusable"}),
        "taking one back": lambda: call("ann", "DELETE", f"{hunt}/reports/{ANNS_CHANGE}"),
        "another hunt": hunt_beside,
        "CI's list": lambda: call("ci", "GET", "/rebuilds/linux"),
        "a repair": lambda: call("ci", "PUT", "/builds/linux/1", b"x"),
        "a mark": lambda: (
            call("ci", "PUT", f"{build}/unbuildable", {"reason": "link error"}, expected=[204]),
            call("ci", "DELETE", f"{build}/unbuildable", expected=[204]),
        ),
        "an upload and a deletion": lambda: (
            call("ci", "PUT", "/builds/linux/30000", b"x"),
            call("ci", "DELETE", "/builds/linux/30000", expected=[204]),
        ),
    }


def time_taken(work):
    began = time.monotonic()
    work()
    return time.monotonic() - began


with Server(capacity=1_000_000) as server:
    for change in [*range(REPORTS + 1), REPORTS + 100, 20_000, 20_010]:
        call("ci", "PUT", f"/builds/linux/{change}", b"x")
    anns, cys = ask("ann", 0, REPORTS + 100), ask("cy", 20_000, 20_010)
    for change in range(1, REPORTS + 1):
        call("ann", "PUT", f"/hunts/{anns}/reports/{change}", {"verdict": "unusable"})
    shown = timed("ann", "GET", f"/hunts/{anns}", within=PROMPTLY)
    kinds = everyday_work(anns)
    usual = {name: min(time_taken(work) for _ in range(5)) for name, work in kinds.items()}

    for _ in range(CLOSED_COPIES):
        copied = call("bo", "POST", f"/hunts/{anns}/copy")
        call("bo", "POST", f"/hunts/{copied['id']}/close")
    assert timed("ann", "GET", f"/hunts/{anns}", within=PROMPTLY) == shown
    assert listed() == [(ANNS_CHANGE, [anns]), (CYS_CHANGE, [cys])]
    assert claimed() == CYS_CHANGE

    # Closed copies slow nothing. A busy machine may, so one quick try is enough.
    slowed = [
        name
        for name, work in kinds.items()
        if all(time_taken(work) > 3 * usual[name] + 0.005 for _ in range(100))
    ]
    assert slowed == [], slowed

    bos = [call("bo", "POST", f"/hunts/{anns}/copy")["id"] for _ in range(WAITING_COPIES)]
    for copied in bos:
        call("bo", "PUT", f"/hunts/{copied}/rebuild")

    server.restart()
    assert timed("ann", "GET", f"/hunts/{anns}", within=PROMPTLY) == shown
    assert listed() == [(ANNS_CHANGE, [anns, *bos]), (CYS_CHANGE, [cys])]
    assert claimed() == ANNS_CHANGE
