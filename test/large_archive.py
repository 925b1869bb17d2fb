#!/usr/bin/env python3
"""Runs the built server with many builds and one large one, on real sockets and files.

BUILDS, REPORTS, MARKS and LARGE_MIB raise the sizes, for a run by hand. REPORTS must stay below
BUILDS - 2.
"""
import contextlib
import hashlib
import http.client
import json
import os
import subprocess
import time
from concurrent.futures import ThreadPoolExecutor

BUILDS = int(os.environ.get("BUILDS", 5000))
REPORTS = int(os.environ.get("REPORTS", 500))
MARKS = int(os.environ.get("MARKS", 2000))
LARGE_MIB = int(os.environ.get("LARGE_MIB", 128))
TOKENS = {"ann": "ann-0123456789abcdef", "ci": "ci-0123456789abcdef"}
MEBIBYTE = os.urandom(1 << 20)
LARGE_SIZE = LARGE_MIB << 20
SMALL_SIZE = 10
UPLOADERS = 16
OPEN_HUNTS = 100
LAST_CHANGE = 999_999_999_999_999


def start():
    settings = {
        "CAPACITY": str(LARGE_SIZE + BUILDS // 2 * SMALL_SIZE),
        "ENGINEER_TOKENS": "ann:" + TOKENS["ann"],
        "MAINTAINER_TOKENS": "ci:" + TOKENS["ci"],
    }
    with open("server.log", "a") as log:
        server = subprocess.Popen(
            [os.environ["PROGRAM"]], env=os.environ | settings, stdout=subprocess.PIPE, stderr=log
        )
    assert server.stdout.readline(), "the server didn't start"
    return server


def connect():
    return http.client.HTTPConnection("127.0.0.1", int(os.environ["PORT"]), timeout=120)


def send(connection, who, method, path, body=None, expected=(200, 201)):
    headers = {"authorization": "Bearer " + TOKENS[who]}
    if isinstance(body, dict):
        body = json.dumps(body)
        headers["content-type"] = "application/json"
    connection.request(method, path, body, headers)
    response = connection.getresponse()
    assert response.status in expected, (path, response.status, response.read())
    return response


def call(who, method, path, body=None):
    began = time.monotonic()
    reply = json.load(send(connect(), who, method, path, body))
    print(f"{time.monotonic() - began:7.3f}s {method} {path}")
    return reply


def large_files():
    found = set()
    for entry in os.scandir(os.path.join(os.environ.get("DATA", "data"), "blobs")):
        with contextlib.suppress(FileNotFoundError):  # The server may be freeing it.
            if entry.is_file() and entry.stat().st_size >= LARGE_SIZE:
                found.add(entry.name)
    return found


def upload_small_builds(first):
    connection = connect()
    for change in range(first, BUILDS, UPLOADERS):
        send(connection, "ci", "PUT", f"/builds/linux/{change}", b"%010d" % change).read()


def hunt_for(culprit):
    """Returns a finished hunt that began with the whole archive."""
    hunt = call("ann", "POST", "/hunts", {"platform": "linux", "good": 0, "bad": BUILDS - 1})
    while suggestion := hunt["suggestion"]:
        build = send(connect(), "ann", "GET", suggestion["download"]).read()
        verdict = "good" if int(build) < culprit else "bad"
        path = f"/hunts/{hunt['id']}/reports/{suggestion['change']}"
        hunt = call("ann", "PUT", path, {"verdict": verdict})
    assert len(hunt["reports"]) <= BUILDS.bit_length()
    return hunt


def report_on_many(who, verdict):
    """Returns the path of a new hunt, which has given that verdict on changes 1 to REPORTS."""
    hunt = call(who, "POST", "/hunts", {"platform": "linux", "good": 0, "bad": REPORTS + 2})
    path, connection = f"/hunts/{hunt['id']}", connect()
    for change in range(1, REPORTS + 1):
        send(connection, who, "PUT", f"{path}/reports/{change}", {"verdict": verdict}).read()
    return path


def copy_and_close(path):
    original, copied = call("ann", "GET", path), call("ann", "POST", f"{path}/copy")
    assert copied == original | {"id": copied["id"], "engineer": "ann", "copied_from": original["id"]}
    call("ann", "POST", f"/hunts/{copied['id']}/close")


def set_many_verdicts_aside():
    """Leaves every build usable again, and no hunt open."""
    anns, others = report_on_many("ann", "bad"), report_on_many("ci", "unusable")
    widened = call("ann", "GET", anns)
    assert widened["doubtful"] == list(range(1, REPORTS + 1))
    assert call("ann", "GET", f"{anns}/suspects")["count"] == REPORTS + 2
    assert call("ann", "GET", "/hunts?engineer=ann")["hunts"][0]["remaining"] == widened["remaining"]

    for path in [anns, others]:
        copy_and_close(path)

    # This makes room for one more report, which contradicts all the rest.
    call("ann", "DELETE", f"{anns}/reports/1")
    corrected = call("ann", "PUT", f"{anns}/reports/{REPORTS + 1}", {"verdict": "good"})
    assert len(corrected["reports"]) == 1 and corrected["answer"]["count"] == 1

    connection = connect()
    for change in range(1, REPORTS + 1):
        send(connection, "ci", "DELETE", f"/builds/linux/{change}/unusable", expected=[204]).read()
    for path in [anns, others]:
        call("ci", "POST", f"{path}/close")


def mark_changes(first):
    connection = connect()
    for change in range(first + 1, MARKS + 1, UPLOADERS):
        path = f"/builds/mac/{change}/unbuildable"
        send(connection, "ci", "PUT", path, {"reason": "x" * 500}, expected=[204]).read()


def claim_all(_worker):
    connection, claimed = connect(), []
    while True:
        body = {"seconds": 86_400}
        reply = send(connection, "ci", "POST", "/rebuilds/mac/claim", body, [200, 204]).read()
        if not reply:
            return claimed
        claimed.append(json.loads(reply)["change"])


def rebuild_in_widest_ranges(pool):
    """Leaves no build on mac, and no hunt open."""
    call("ci", "PUT", f"/builds/mac/{LAST_CHANGE}", b"x")
    list(pool.map(mark_changes, range(UPLOADERS)))

    connection, paths, awaited = connect(), [], []
    for bad in range(LAST_CHANGE, LAST_CHANGE - 2 * OPEN_HUNTS, -2):
        new_hunt = {"platform": "mac", "good": 0, "bad": bad}
        hunt = json.load(send(connection, "ann", "POST", "/hunts", new_hunt))
        paths.append(f"/hunts/{hunt['id']}")
        hunt = json.load(send(connection, "ann", "PUT", f"{paths[-1]}/rebuild"))
        assert hunt["waiting_for"] == (MARKS + bad) // 2
        awaited.append(hunt["waiting_for"])

    assert call("ann", "PUT", f"{paths[0]}/rebuild")["answer"]["changes"][0]["reason"] == "x" * 500
    listed = call("ann", "GET", "/rebuilds/mac")["rebuilds"]
    assert [entry["change"] for entry in listed] == sorted(awaited)
    assert call("ci", "POST", "/rebuilds/mac/claim", {"seconds": 86_400})["change"] == awaited[0]
    assert sorted(sum(pool.map(claim_all, range(4)), [])) == sorted(awaited[1:])

    call("ci", "PUT", f"/builds/mac/{awaited[0]}", b"x")
    assert call("ann", "GET", paths[0])["suggestion"]["change"] == awaited[0]
    assert call("ann", "GET", "/rebuilds/mac")["rebuilds"] == []

    for path in paths:
        send(connection, "ann", "POST", f"{path}/close").read()
    for change in [awaited[0], LAST_CHANGE]:
        send(connection, "ci", "DELETE", f"/builds/mac/{change}", expected=[204]).read()


server = start()
try:
    with ThreadPoolExecutor(UPLOADERS) as pool:
        list(pool.map(upload_small_builds, range(UPLOADERS)))
        rebuild_in_widest_ranges(pool)

    set_many_verdicts_aside()

    culprit = BUILDS // 3
    hunt = hunt_for(culprit)
    assert [suspect["change"] for suspect in hunt["answer"]["changes"]] == [culprit]
    call("ann", "POST", "/hunts", {"platform": "linux", "good": 100, "bad": 200})

    # This one upload takes the place of half of the others.
    uploaded = call("ci", "PUT", f"/builds/linux/{BUILDS}", (MEBIBYTE for _ in range(LARGE_MIB)))
    removed = {build["change"] for build in uploaded["removed"]}
    assert len(removed) == BUILDS - BUILDS // 2
    assert removed.isdisjoint([0, culprit - 1, culprit, *range(100, 201)])

    sent, received = hashlib.sha256(), hashlib.sha256()
    for _ in range(LARGE_MIB):
        sent.update(MEBIBYTE)
    download = send(connect(), "ann", "GET", f"/builds/linux/{BUILDS}")
    received.update(download.read(1000))

    # The same bytes take that file's place while it's being downloaded.
    replaced = large_files()
    repaired = call("ci", "PUT", f"/builds/linux/{BUILDS}", (MEBIBYTE for _ in range(LARGE_MIB)))
    assert repaired == {"build": uploaded["build"], "removed": []}
    deadline = time.monotonic() + 60
    while replaced <= large_files():
        assert time.monotonic() < deadline, "a spare copy stayed on the disk"
        time.sleep(0.1)
    assert len(large_files()) == 1

    while chunk := download.read(1 << 20):
        received.update(chunk)
    assert received.hexdigest() == sent.hexdigest() == uploaded["build"]["sha256"]

    # These have to fit in a full archive. They're far apart, so that a small build goes for each.
    for change in [2 * BUILDS, 3 * BUILDS, 4 * BUILDS]:
        assert len(call("ci", "PUT", f"/builds/linux/{change}", b"%010d" % change)["removed"]) == 1

    server.kill()
    server.wait()
    server = start()
    usage = call("ann", "GET", "/archive")
    assert usage["bytes_used"] == usage["capacity"]
    assert call("ann", "GET", f"/hunts/{hunt['id']}") == hunt

    server.terminate()
    assert server.wait(30) == 0, "the server didn't stop cleanly"
finally:
    server.kill()
