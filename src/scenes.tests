// Helpers for tests that run the real server on a simulated network, disk and clock.
import json
import server/scenarios { Reply, TestClient, as_user, kill, start }
import ./hunts { Quota }
import ./main

fn token(name: Str) -> Text { "{name}-0123456789abcdef" }

// Ann, Bo and Cy are engineers, and "ci" is a maintainer.
fn settings_for(capacity: Int) -> List<Text> {
  [
    "CAPACITY={capacity}",
    "ENGINEER_TOKENS=ann:{token("ann")},bo:{token("bo")},cy:{token("cy")}",
    "MAINTAINER_TOKENS=ci:{token("ci")}",
  ]
}

pub fn with_capacity(bytes: Int, scene: fn()) {
  scenarios.run(main.main, settings: settings_for(bytes), scene)
}

fn serve_with_low_limits() -> u8 {
  main.serve(4, Quota { open_hunts: 2, hunts: 3 }) catch _ { return 1 }
  0
}

// The archive takes four builds, and each engineer may have two open hunts and three in all.
pub fn with_low_limits(capacity: Int, scene: fn()) {
  scenarios.run(serve_with_low_limits, settings: settings_for(capacity), scene)
}

pub fn with_server(scene: fn()) { with_capacity(1_000_000, scene) }

pub fn client(name: Str) -> TestClient {
  as_user(name).with_header("authorization", "Bearer {token(name)}")
}

pub fn put_build(platform: Str, change: Int, contents: Str) -> Reply {
  client("ci").call_with_bytes("PUT", "/builds/{platform}/{change}", contents)
}

pub fn is_refused(reply: Reply, status: Int, code: Str) -> Bool {
  reply.status() == status and reply.text_at("error") == code
}

// Uploads a build of ten bytes for each change.
pub fn stock(platform: Str, changes: [Int]) {
  for change in changes {
    expect put_build(platform, change, change.zero_pad(10)).status() == 201
  }
}

// Returns the `change` of each item of a list in a reply.
pub fn changes_at(reply: Reply, path: Str) -> List<Int> {
  List.filled_by(reply.int_at("{path}.size"), i => reply.int_at("{path}.{i}.change"))
}

pub fn stored(platform: Str) -> List<Int> {
  changes_at(client("ann").get("/builds/{platform}?limit=1000"), "builds")
}

pub fn open_hunt(name: Str, platform: Str, good: Int, bad: Int) -> Reply {
  body = json.object().put("platform", platform).put("good", good).put("bad", bad).finish()
  client(name).post("/hunts", body)
}

pub fn close_hunt(name: Str, id: Str) -> Reply { client(name).post("/hunts/{id}/close", "") }

pub fn copy_hunt(name: Str, id: Str) -> Reply { client(name).post("/hunts/{id}/copy", "") }

pub fn reports_of(hunt: Reply) -> List<Text> {
  List.filled_by(hunt.int_at("reports.size"), i => {
    "{hunt.int_at("reports.{i}.change")} {hunt.text_at("reports.{i}.verdict")}"
  })
}

pub fn remaining(hunt: Reply) -> (Int, Int) {
  (hunt.int_at("remaining.good"), hunt.int_at("remaining.bad"))
}

pub fn judge(name: Str, id: Str, change: Int, verdict: Str) -> Reply {
  client(name).put("/hunts/{id}/reports/{change}", json.object().put("verdict", verdict).finish())
}

pub fn take_back(name: Str, id: Str, change: Int) -> Reply {
  client(name).delete("/hunts/{id}/reports/{change}")
}

pub fn mark(platform: Str, change: Int, reason: Str) -> Reply {
  body = json.object().put("reason", reason).finish()
  client("ci").put("/builds/{platform}/{change}/unbuildable", body)
}

pub fn unmark(platform: Str, change: Int) -> Reply {
  client("ci").delete("/builds/{platform}/{change}/unbuildable")
}

// Linux has five builds of ten bytes, from 10 to 50.
pub fn with_five_builds(scene: fn(), capacity: Int = 100) {
  with_capacity(capacity, () => {
    stock("linux", [10, 20, 30, 40, 50])
    scene()
  })
}

pub fn show_hunt(id: Str) -> Reply { client("ann").get("/hunts/{id}") }

pub fn restart() {
  kill()
  start([])
}

pub fn rebuild_on(name: Str, id: Str) -> Reply { client(name).put("/hunts/{id}/rebuild", "") }

pub fn rebuild_off(name: Str, id: Str) -> Reply { client(name).delete("/hunts/{id}/rebuild") }

// Opens a hunt with rebuilding on, and returns its id.
pub fn ask(name: Str, platform: Str, good: Int, bad: Int) -> Text {
  id = open_hunt(name, platform, good, bad).text_at("id")
  expect rebuild_on(name, id).status() == 200
  id
}

pub fn waiting_for(hunt: Reply) -> Int? {
  if hunt.json_at("waiting_for") == "null" { none } else { hunt.int_at("waiting_for") }
}

pub fn awaited(platform: Str) -> List<Int> {
  changes_at(client("ann").get("/rebuilds/{platform}?limit=1000"), "rebuilds")
}

pub fn claim_for(platform: Str, seconds: Int) -> Reply {
  client("ci").post("/rebuilds/{platform}/claim", json.object().put("seconds", seconds).finish())
}

// Ann hunts from 10 to 50, and gives these verdicts. It returns her hunt's id.
pub fn anns_hunt(verdicts: [(Int, Str)]) -> Text {
  id = open_hunt("ann", "linux", 10, 50).text_at("id")
  for (change, verdict) in verdicts { expect judge("ann", id, change, verdict).status() == 200 }
  id
}

pub fn answers_31_to_40(hunt: Reply) -> Bool {
  changes_at(hunt, "answer.changes") == List.filled_by(10, i => 31 + i)
}

pub fn delete_build(change: Int) -> Int { client("ci").delete("/builds/linux/{change}").status() }

pub fn is_unusable(change: Int) -> Bool {
  client("ci").get("/builds/linux?from={change}").json_at("builds.0.unusable") == "true"
}

pub fn clear(change: Int) {
  expect client("ci").delete("/builds/linux/{change}/unusable").status() == 204
}

// Cy reports a build unusable, in a hunt that's then closed.
pub fn find_unusable(change: Int) {
  id = open_hunt("cy", "linux", 10, 50).text_at("id")
  expect judge("cy", id, change, "unusable").status() == 200
  expect close_hunt("cy", id).status() == 200
}

pub fn replace_build(change: Int, contents: Str) {
  expect delete_build(change) == 204 and put_build("linux", change, contents).status() == 201
}
