// Helpers for tests that run the real server on a simulated network, disk and clock.
//
// There are four kinds: scenes to begin in, requests, lookups, and steps that set a test up. Each
// request, lookup or step that's about a platform is told which.
import json
import server/scenarios { Reply, TestClient, as_user, kill, start }
import ./hunts { Quota }
import ./main

// Scenes to begin in. Ann, Bo and Cy are engineers, and "ci" is a maintainer.

pub fn with_capacity(bytes: Int, scene: fn()) {
  scenarios.run(main.main, settings: settings_for(bytes), scene)
}

pub fn with_server(scene: fn()) { with_capacity(1_000_000, scene) }

// The archive takes four builds, and each engineer may have two open hunts and three in all.
pub fn with_low_limits(capacity: Int, scene: fn()) {
  scenarios.run(serve_with_low_limits, settings: settings_for(capacity), scene)
}

// Linux is stocked with five builds, from 10 to 50.
pub fn with_five_builds(scene: fn(), capacity: Int = 100, contents: Str? = none) {
  with_capacity(capacity, () => {
    stock("linux", [10, 20, 30, 40, 50], contents)
    scene()
  })
}

// Ann and Bo each hunt through those five builds, and the scene gets their hunts' ids.
pub fn with_two_hunts(scene: fn(Str, Str), capacity: Int = 100, anns_verdicts: [(Int, Str)] = []) {
  with_five_builds(capacity: capacity, scene: () => {
    anns = start_hunt("ann", "linux", 10, 50, anns_verdicts)
    scene(anns, start_hunt("bo", "linux", 10, 50))
  })
}

fn serve_with_low_limits() -> u8 {
  main.serve(4, Quota { open_hunts: 2, hunts: 3 }) catch _ { return 1 }
  0
}

fn settings_for(capacity: Int) -> List<Text> {
  [
    "CAPACITY={capacity}",
    "ENGINEER_TOKENS=ann:{token("ann")},bo:{token("bo")},cy:{token("cy")}",
    "MAINTAINER_TOKENS=ci:{token("ci")}",
  ]
}

fn token(name: Str) -> Text { "{name}-0123456789abcdef" }

pub fn client(name: Str) -> TestClient {
  as_user(name).with_header("authorization", "Bearer {token(name)}")
}

// Requests. Each sends one, and returns its reply without checking it.

pub fn put_build(platform: Str, change: Int, contents: Str) -> Reply {
  client("ci").call_with_bytes("PUT", "/builds/{platform}/{change}", contents)
}

pub fn delete_build(platform: Str, change: Int) -> Reply {
  client("ci").delete("/builds/{platform}/{change}")
}

pub fn clear(platform: Str, change: Int) -> Reply {
  client("ci").delete("/builds/{platform}/{change}/unusable")
}

pub fn mark(platform: Str, change: Int, reason: Str) -> Reply {
  body = json.object().put("reason", reason).finish()
  client("ci").put("/builds/{platform}/{change}/unbuildable", body)
}

pub fn unmark(platform: Str, change: Int) -> Reply {
  client("ci").delete("/builds/{platform}/{change}/unbuildable")
}

pub fn open_hunt(name: Str, platform: Str, good: Int, bad: Int) -> Reply {
  body = json.object().put("platform", platform).put("good", good).put("bad", bad).finish()
  client(name).post("/hunts", body)
}

pub fn copy_hunt(name: Str, id: Str) -> Reply { client(name).post("/hunts/{id}/copy", "") }

pub fn close_hunt(name: Str, id: Str) -> Reply { client(name).post("/hunts/{id}/close", "") }

pub fn show_hunt(id: Str) -> Reply { client("ann").get("/hunts/{id}") }

pub fn list_suspects(id: Str, query: Str = "") -> Reply {
  client("bo").get("/hunts/{id}/suspects{query}")
}

pub fn judge(name: Str, id: Str, change: Int, verdict: Str) -> Reply {
  client(name).put("/hunts/{id}/reports/{change}", json.object().put("verdict", verdict).finish())
}

pub fn take_back(name: Str, id: Str, change: Int) -> Reply {
  client(name).delete("/hunts/{id}/reports/{change}")
}

pub fn rebuild_on(name: Str, id: Str) -> Reply { client(name).put("/hunts/{id}/rebuild", "") }

pub fn rebuild_off(name: Str, id: Str) -> Reply { client(name).delete("/hunts/{id}/rebuild") }

pub fn list_rebuilds(platform: Str, query: Str = "") -> Reply {
  client("bo").get("/rebuilds/{platform}{query}")
}

pub fn claim_for(platform: Str, seconds: Int) -> Reply {
  client("ci").post("/rebuilds/{platform}/claim", json.object().put("seconds", seconds).finish())
}

// Lookups. Each returns a plain value, from a reply or from the server, and changes nothing.

pub fn is_refused(reply: Reply, status: Int, code: Str) -> Bool {
  reply.status() == status and reply.text_at("error") == code
}

// Returns the `change` of each item of a list in a reply.
pub fn changes_at(reply: Reply, path: Str) -> List<Int> {
  List.filled_by(reply.int_at("{path}.size"), i => reply.int_at("{path}.{i}.change"))
}

pub fn reports_of(hunt: Reply) -> List<Text> {
  List.filled_by(hunt.int_at("reports.size"), i => {
    "{hunt.int_at("reports.{i}.change")} {hunt.text_at("reports.{i}.verdict")}"
  })
}

pub fn remaining(hunt: Reply) -> (Int, Int) {
  (hunt.int_at("remaining.good"), hunt.int_at("remaining.bad"))
}

// Whether the hunt's answer is every change from `first` through `last`.
pub fn answer_is(hunt: Reply, first: Int, last: Int) -> Bool {
  changes_at(hunt, "answer.changes") == List.filled_by(last - first + 1, i => first + i)
}

pub fn waiting_for(hunt: Reply) -> Int? {
  if hunt.json_at("waiting_for") == "null" { none } else { hunt.int_at("waiting_for") }
}

pub fn stored(platform: Str) -> List<Int> {
  changes_at(client("ann").get("/builds/{platform}?limit=1000"), "builds")
}

// The build has to be stored.
pub fn is_unusable(platform: Str, change: Int) -> Bool {
  page = client("bo").get("/builds/{platform}?from={change}")
  unusable = page.json_at("builds.0.unusable")
  expect page.int_at("builds.0.change") == change and unusable is "true" | "false"
  unusable == "true"
}

pub fn awaited(platform: Str) -> List<Int> {
  changes_at(list_rebuilds(platform, "?limit=1000"), "rebuilds")
}

// Steps that set a test up. Each expects all of its requests to succeed, and one that opens a hunt
// for the test to use returns its id.

pub fn restart() {
  kill()
  start([])
}

// Uploads a build for each change. Without `contents`, that's the change's number in ten bytes.
pub fn stock(platform: Str, changes: [Int], contents: Str? = none) {
  for change in changes {
    number = change.zero_pad(10)
    expect put_build(platform, change, contents else number[..]).status() == 201
  }
}

// Uploads a build of ten bytes, and returns the changes whose builds were removed for it.
pub fn thinned_for(platform: Str, change: Int) -> List<Int> {
  uploaded = put_build(platform, change, "ten bytes!")
  expect uploaded.status() == 201
  changes_at(uploaded, "removed")
}

pub fn replace_build(platform: Str, change: Int, contents: Str) {
  expect delete_build(platform, change).status() == 204
  expect put_build(platform, change, contents).status() == 201
}

pub fn start_hunt(
  name: Str,
  platform: Str,
  good: Int,
  bad: Int,
  verdicts: [(Int, Str)] = [],
) -> Text {
  id = open_hunt(name, platform, good, bad).text_at("id")
  for (change, verdict) in verdicts { expect judge(name, id, change, verdict).status() == 200 }
  id
}

// Starts a hunt with rebuilding on.
pub fn ask(name: Str, platform: Str, good: Int, bad: Int) -> Text {
  id = start_hunt(name, platform, good, bad)
  expect rebuild_on(name, id).status() == 200
  id
}

// Cy reports these builds unusable, in a hunt from 10 to 50 that's then closed.
pub fn find_unusable(platform: Str, changes: [Int]) {
  id = start_hunt("cy", platform, 10, 50)
  for change in changes { expect judge("cy", id, change, "unusable").status() == 200 }
  expect close_hunt("cy", id).status() == 200
}
