#!/usr/bin/env python3
"""Runs the built server with many builds and one large one, on real sockets and files.

BUILDS, REPORTS, MARKS and LARGE_MIB raise the sizes, for a run by hand. REPORTS must stay below
BUILDS - 2.
"""
import contextlib
import hashlib
import os
import time
from concurrent.futures import ThreadPoolExecutor

from archive_server import Client, Server, timed

BUILDS = int(os.environ.get("BUILDS", 5000))
REPORTS = int(os.environ.get("REPORTS", 500))
MARKS = int(os.environ.get("MARKS", 2000))
LARGE_MIB = int(os.environ.get("LARGE_MIB", 128))
MEBIBYTE = os.urandom(1 << 20)
LARGE_SIZE = LARGE_MIB << 20
SMALL_SIZE = 10
UPLOADERS = 16
OPEN_HUNTS = 100
LAST_CHANGE = 999_999_999_999_999


def large_files(server):
    found = set()
    for entry in os.scandir(os.path.join(server.data, "blobs")):
        with contextlib.suppress(FileNotFoundError):  # The server may be freeing it.
            if entry.is_file() and entry.stat().st_size >= LARGE_SIZE:
                found.add(entry.name)
    return found


def upload_small_builds(first):
    client = Client()
    for change in range(first, BUILDS, UPLOADERS):
        client.call("ci", "PUT", f"/builds/linux/{change}", b"%010d" % change)


def hunt_for(culprit):
    """Returns a finished hunt that began with the whole archive."""
    hunt = timed("ann", "POST", "/hunts", {"platform": "linux", "good": 0, "bad": BUILDS - 1})
    while suggestion := hunt["suggestion"]:
        build = Client().send("ann", "GET", suggestion["download"]).read()
        verdict = "good" if int(build) < culprit else "bad"
        path = f"/hunts/{hunt['id']}/reports/{suggestion['change']}"
        hunt = timed("ann", "PUT", path, {"verdict": verdict})
    assert len(hunt["reports"]) <= BUILDS.bit_length()
    return hunt


def report_on_many(who, verdict):
    """Returns the path of a new hunt, which has given that verdict on changes 1 to REPORTS."""
    hunt = timed(who, "POST", "/hunts", {"platform": "linux", "good": 0, "bad": REPORTS + 2})
    path, client = f"/hunts/{hunt['id']}", Client()
    for change in range(1, REPORTS + 1):
        client.call(who, "PUT", f"{path}/reports/{change}", {"verdict": verdict})
    return path


def copy_and_close(path):
    original, copied = timed("ann", "GET", path), timed("ann", "POST", f"{path}/copy")
    assert copied == original | {"id": copied["id"], "engineer": "ann", "copied_from": original["id"]}
    timed("ann", "POST", f"/hunts/{copied['id']}/close")


def set_many_verdicts_aside():
    """Leaves every build usable again, and no hunt open."""
    anns, others = report_on_many("ann", "bad"), report_on_many("ci", "unusable")
    widened = timed("ann", "GET", anns)
    assert widened["doubtful"] == list(range(1, REPORTS + 1))
    assert timed("ann", "GET", f"{anns}/suspects")["count"] == REPORTS + 2
    newest = timed("ann", "GET", "/hunts?engineer=ann")["hunts"][0]
    assert newest["remaining"] == widened["remaining"]

    for path in [anns, others]:
        copy_and_close(path)

    # This makes room for one more report, which contradicts all the rest.
    timed("ann", "DELETE", f"{anns}/reports/1")
    corrected = timed("ann", "PUT", f"{anns}/reports/{REPORTS + 1}", {"verdict": "good"})
    assert len(corrected["reports"]) == 1 and corrected["answer"]["count"] == 1

    client = Client()
    for change in range(1, REPORTS + 1):
        client.call("ci", "DELETE", f"/builds/linux/{change}/unusable", expected=[204])
    for path in [anns, others]:
        timed("ci", "POST", f"{path}/close")


def mark_changes(first):
    client = Client()
    for change in range(first + 1, MARKS + 1, UPLOADERS):
        path = f"/builds/mac/{change}/unbuildable"
        client.call("ci", "PUT", path, {"reason": "x" * 500}, expected=[204])


def claim_all(_worker):
    client, claimed = Client(), []
    while True:
        body = {"seconds": 86_400}
        reply = client.call("ci", "POST", "/rebuilds/mac/claim", body, [200, 204])
        if not reply:
            return claimed
        claimed.append(reply["change"])


def rebuild_in_widest_ranges(pool):
    """Leaves no build on mac, and no hunt open."""
    timed("ci", "PUT", f"/builds/mac/{LAST_CHANGE}", b"x")
    list(pool.map(mark_changes, range(UPLOADERS)))

    client, paths, awaited = Client(), [], []
    for bad in range(LAST_CHANGE, LAST_CHANGE - 2 * OPEN_HUNTS, -2):
        new_hunt = {"platform": "mac", "good": 0, "bad": bad}
        hunt = client.call("ann", "POST", "/hunts", new_hunt)
        paths.append(f"/hunts/{hunt['id']}")
        hunt = client.call("ann", "PUT", f"{paths[-1]}/rebuild")
        assert hunt["waiting_for"] == (MARKS + bad) // 2
        awaited.append(hunt["waiting_for"])

    assert timed("ann", "PUT", f"{paths[0]}/rebuild")["answer"]["changes"][0]["reason"] == "x" * 500
    listed = timed("ann", "GET", "/rebuilds/mac")["rebuilds"]
    assert [entry["change"] for entry in listed] == sorted(awaited)
    assert timed("ci", "POST", "/rebuilds/mac/claim", {"seconds": 86_400})["change"] == awaited[0]
    assert sorted(sum(pool.map(claim_all, range(4)), [])) == sorted(awaited[1:])

    timed("ci", "PUT", f"/builds/mac/{awaited[0]}", b"x")
    assert timed("ann", "GET", paths[0])["suggestion"]["change"] == awaited[0]
    assert timed("ann", "GET", "/rebuilds/mac")["rebuilds"] == []

    for path in paths:
        client.call("ann", "POST", f"{path}/close")
    for change in [awaited[0], LAST_CHANGE]:
        client.call("ci", "DELETE", f"/builds/mac/{change}", expected=[204])


with Server(capacity=LARGE_SIZE + BUILDS // 2 * SMALL_SIZE) as server:
    with ThreadPoolExecutor(UPLOADERS) as pool:
        list(pool.map(upload_small_builds, range(UPLOADERS)))
        rebuild_in_widest_ranges(pool)

    set_many_verdicts_aside()

    culprit = BUILDS // 3
    hunt = hunt_for(culprit)
    assert [suspect["change"] for suspect in hunt["answer"]["changes"]] == [culprit]
    timed("ann", "POST", "/hunts", {"platform": "linux", "good": 100, "bad": 200})

    # This one upload takes the place of half of the others.
    uploaded = timed("ci", "PUT", f"/builds/linux/{BUILDS}", (MEBIBYTE for _ in range(LARGE_MIB)))
    removed = {build["change"] for build in uploaded["removed"]}
    assert len(removed) == BUILDS - BUILDS // 2
    assert removed.isdisjoint([0, culprit - 1, culprit, *range(100, 201)])

    sent, received = hashlib.sha256(), hashlib.sha256()
    for _ in range(LARGE_MIB):
        sent.update(MEBIBYTE)
    download = Client().send("ann", "GET", f"/builds/linux/{BUILDS}")
    received.update(download.read(1000))

    # The same bytes take that file's place while it's being downloaded.
    replaced = large_files(server)
    repaired = timed("ci", "PUT", f"/builds/linux/{BUILDS}", (MEBIBYTE for _ in range(LARGE_MIB)))
    assert repaired == {"build": uploaded["build"], "removed": []}
    deadline = time.monotonic() + 60
    while replaced <= large_files(server):
        assert time.monotonic() < deadline, "a spare copy stayed on the disk"
        time.sleep(0.1)
    assert len(large_files(server)) == 1

    while chunk := download.read(1 << 20):
        received.update(chunk)
    assert received.hexdigest() == sent.hexdigest() == uploaded["build"]["sha256"]

    # These have to fit in a full archive. They're far apart, so that a small build goes for each.
    for change in [2 * BUILDS, 3 * BUILDS, 4 * BUILDS]:
        assert len(timed("ci", "PUT", f"/builds/linux/{change}", b"%010d" % change)["removed"]) == 1

    server.restart()
    usage = timed("ann", "GET", "/archive")
    assert usage["bytes_used"] == usage["capacity"]
    assert timed("ann", "GET", f"/hunts/{hunt['id']}") == hunt
    server.stop()
