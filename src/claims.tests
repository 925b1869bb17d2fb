// Workers' claims on the changes in CI's list.
import json
import tasks
import time
import server/scenarios { wait }
import ./scenes {
  ask, awaited, claim_for, client, close_hunt, delete_build, is_refused, list_rebuilds, mark,
  put_build, rebuild_off, rebuild_on, restart, show_hunt, start_hunt, stock, thinned_for, unmark,
  with_five_builds,
}

with scenarios

// Returns the change that was claimed.
fn claimed(seconds: Int) -> Int? {
  reply = claim_for("linux", seconds)
  if reply.status() == 204 { none } else { reply.int_at("change") }
}

// Returns a listed change's `claimed_until`, as JSON.
fn claim_on(change: Int) -> Text {
  page = list_rebuilds("linux", "?from={change}")
  expect page.int_at("rebuilds.0.change") == change
  page.json_at("rebuilds.0.claimed_until")
}

test "the most wanted change is claimed first, and a claim outlasts restarts and hunts" {
  with_five_builds(() => {
    anns = ask("ann", "linux", 30, 40)
    bos = ask("bo", "linux", 30, 40)
    for good in [10, 40] { _ = ask("cy", "linux", good, good + 10) }
    expect list_rebuilds("linux").json_at("rebuilds.1")
      == `{"change":35,"hunts":IDS,"claimed_until":null}`.replace("IDS", json.encode([anns, bos]))

    asked_at = Clock.now()
    first = claim_for("linux", 3600)
    expect first.status() == 200 and first.int_at("change") == 35
    expect first.body == list_rebuilds("linux").json_at("rebuilds.1")
    until = time.parse(first.text_at("claimed_until")) else panic("it's a time")
    expect asked_at.round_down(1ms) <= until - 1h <= Clock.now()

    expect claimed(3600) == 45 and claimed(60) == 15 and claimed(60) is none
    restart()
    expect claimed(60) is none

    expect close_hunt("ann", anns).status() == 200 and rebuild_off("bo", bos).status() == 200
    expect awaited("linux") == [15, 45] and claimed(60) is none
    expect rebuild_on("bo", bos).status() == 200
    expect claim_on(35) == first.json_at("claimed_until")

    wait(1m)
    expect claim_on(15) == "null" and claimed(60) == 15
    expect mark("linux", 45, "link error").status() == 204 and unmark("linux", 45).status() == 204
    expect claimed(60) == 45
  })
}

test "a claim runs for all of its time, whatever happens on another platform" {
  with_five_builds(() => {
    stock("mac", [30])
    for platform in ["linux", "mac"] { _ = ask("ann", platform, 30, 40) }
    expect claimed(86_400) == 35 and claim_for("mac", 1).int_at("change") == 35
    expect mark("mac", 35, "no SDK").status() == 204
    stock("mac", [35])
    expect unmark("linux", 35).status() == 204  // There's no mark to end.

    wait(24h - 1s)
    expect claimed(1) is none
    wait(1s)
    expect claimed(1) == 35
  })
}

test "a claim outlasts a refused upload, and ends with one that's stored" {
  with_five_builds(capacity: 50, scene: () => {
    bos = start_hunt("bo", "linux", 10, 20)
    anns = ask("ann", "linux", 30, 40)
    until = claim_for("linux", 3600).json_at("claimed_until")
    expect is_refused(put_build("linux", 35, "ten bytes!"), 507, "archive_full")
    expect claim_on(35) == until

    expect close_hunt("bo", bos).status() == 200
    expect thinned_for("linux", 35) == [20]
    expect show_hunt(anns).int_at("suggestion.change") == 35

    expect close_hunt("ann", anns).status() == 200
    expect delete_build("linux", 35).status() == 204
    _ = ask("ann", "linux", 30, 40)
    expect claim_on(35) == "null"
  })
}

test "only a maintainer claims, for 1 to 86,400 seconds" {
  with_five_builds(() => {
    _ = ask("ann", "linux", 30, 40)
    expect client("ann").post("/rebuilds/linux/claim", `{"seconds":60}`).status() == 403
    for body in [`{"seconds":0}`, `{"seconds":86401}`, `{"seconds":1.5}`, `{}`] {
      expect client("ci").post("/rebuilds/linux/claim", body).status() == 400
    }

    expect claim_on(35) == "null" and claim_for("mac", 60).status() == 204
  })
}

test "a worker that retries under its key gets the same change" {
  with_five_builds(() => {
    for good in [10, 30] { _ = ask("ann", "linux", good, good + 10) }
    worker = client("ci").with_header("idempotency-key", "k")
    for _ in 0..2 {
      expect worker.post("/rebuilds/linux/claim", `{"seconds":60}`).int_at("change") == 35
    }

    expect claim_on(15) == "null"
  })
}

test "workers that ask together get different changes" {
  with_five_builds(() => {
    for good in [10, 30] { _ = ask("ann", "linux", good, good + 10) }
    if each(false, true) {
      expect claimed(1) == 35
      wait(1s)
    }

    changes = simulate(only: [], () => tasks.map_index(4, _ => claimed(3600)))
    expect changes.filter_map(it => it).sorted() == [15, 35]
  })
}

test "whatever fails, a change that a worker was given isn't given to another" {
  with_five_builds(() => {
    _ = ask("ann", "linux", 30, 40)
    replies = simulate(() => tasks.map_index(2, _ => claim_for("linux", 86_400)))
    given = (replies + [claim_for("linux", 86_400)]).count(reply => reply.end is :status(200))
    expect given <= 1 and claim_on(35) != "null"
  })
}
