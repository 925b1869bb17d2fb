// Tests of the whole server: races, faults, access and generated requests.
import tasks
import server/access_test { Customer }
import server/request_search
import server/scenarios
import ./scenes {
  awaited, changes_at, claim_for, clear, client, close_hunt, copy_hunt, delete_build, is_unusable,
  judge, mark, open_hunt, put_build, rebuild_off, rebuild_on, remaining, show_hunt, start_hunt,
  stock, stored, take_back, unmark, with_capacity, with_server,
}

with scenarios

test "when a hunt opens during an upload, its suggestion is never thinned" {
  with_capacity(40, () => {
    stock("linux", [0, 5, 10, 100])
    (opened, uploaded) = simulate(
      only: [],
      () => tasks.all(
        () => open_hunt("ann", "linux", 0, 10),
        () => put_build("linux", 200, "ten bytes!"),
      ),
    )

    expect uploaded.status() == 201
    if opened.json_at("suggestion") == "null" {
      expect stored("linux") == [0, 10, 100, 200]
    } else {
      expect stored("linux") == [0, 5, 10, 200]
    }
  })
}

test "uploads at the same time stay within the capacity" {
  with_capacity(40, () => {
    stock("linux", [0, 10, 20, 100])
    replies =
      simulate(only: [], () => tasks.map_index(3, i => put_build("linux", 50 + i, "ten bytes!")))
    expect replies.all(reply => reply.int_at("removed.size") == 1)
    expect client("ann").get("/archive").int_at("bytes_used") == 40
  })
}

test "of two verdicts that contradict each other, only one is taken" {
  with_server(() => {
    stock("linux", [0, 1, 2, 3])
    id = start_hunt("ann", "linux", 0, 3)
    (bad, good) = simulate(
      only: [],
      () => tasks.all(
        () => judge("ann", id, 1, "bad").status(),
        () => judge("ann", id, 2, "good").status(),
      ),
    )

    expect [bad, good].sorted() == [200, 409]
    expect remaining(show_hunt(id)) == if bad == 200 { (0, 1) } else { (2, 3) }
  })
}

test "a copy that's made during a verdict and a clearing is of one moment" {
  with_server(() => {
    stock("linux", [0, 1, 2, 3])
    id = start_hunt("ann", "linux", 0, 3, [(1, "unusable")])
    (copied, judged, cleared) = simulate(
      only: [],
      () => tasks.all(
        () => copy_hunt("bo", id),
        () => judge("ann", id, 2, "bad"),
        () => clear("linux", 1),
      ),
    )

    expect copied.status() == 201 and judged.status() == 200 and cleared.status() == 204
    expect (changes_at(copied, "reports"), remaining(copied)) is ([1], (0, 3)) | ([1, 2], (0, 2))
    expect show_hunt(copied.text_at("id")).json_at("reports") == copied.json_at("reports")
    expect changes_at(show_hunt(id), "reports") == [1, 2]
    expect not is_unusable("linux", 1)
  })
}

test "whatever fails, a copy that's retried is made once, with its findings" {
  with_server(() => {
    stock("linux", [0, 10, 20])
    id = start_hunt("ann", "linux", 0, 20, [(10, "unusable")])
    bo = client("bo").with_header("idempotency-key", "k")
    first = simulate(() => bo.post("/hunts/{id}/copy", ""))

    retried = bo.post("/hunts/{id}/copy", "")
    expect retried.status() == 201 and (first.end is not :status(201) or first.body == retried.body)
    expect client("bo").get("/hunts?engineer=bo").int_at("hunts.size") == 1
    expect take_back("ann", id, 10).status() == 200
    expect is_unusable("linux", 10)
  })
}

test "whatever fails, a build is thinned only for an upload that's kept" {
  with_capacity(30, () => {
    stock("linux", [0, 10, 20])
    reply = simulate(() => put_build("linux", 30, "0000000030"))

    held = stored("linux")
    expect held == [0, 20, 30] or (held == [0, 10, 20] and reply.end is not :status(201))
    for change in held {
      expect client("ann").get("/builds/linux/{change}").body == change.zero_pad(10)
    }

    stock_again = put_build("linux", 30, "0000000030")
    expect stock_again.status() == if held.has(30) { 200 } else { 201 }
  })
}

test "whatever fails, a hunt and the team agree on whether a build was found unusable" {
  with_server(() => {
    stock("linux", [0, 10, 20])
    id = start_hunt("ann", "linux", 0, 20)
    reply = simulate(() => judge("ann", id, 10, "unusable"))

    is_reported = changes_at(show_hunt(id), "reports") == [10]
    expect is_reported or reply.end is not :status(200)
    expect is_unusable("linux", 10) == is_reported
  })
}

// Everyone is on one team, so each "customer" is the same people, with a platform of its own.
fn set_up_team(name: Str) -> Customer {
  stock(name, [0, 1, 2, 3, 4, 5, 6])
  expect delete_build(name, 6).status() == 204
  id = start_hunt("ann", name, 0, 5)
  expect copy_hunt("bo", id).status() == 201
  expect judge("ann", id, 2, "unusable").status() == 200
  expect clear(name, 2).status() == 204
  expect judge("ann", id, 1, "good").status() == 200
  expect take_back("ann", id, 1).status() == 200
  expect close_hunt("bo", start_hunt("bo", name, 1, 4)).status() == 200
  expect rebuild_off("ann", id).status() == 200 and rebuild_on("ann", id).status() == 200
  expect mark(name, 6, "link error").status() == 204 and unmark(name, 7).status() == 204
  expect awaited(name) == [] and claim_for(name, 60).status() == 204
  Customer {
    people: [client("ci"), client("ann"), client("bo")],
    refused: [(client("ann"), "PUT DELETE /builds/*"), (client("ann"), "POST /rebuilds/*")],
  }
}

test "strangers get nothing, and engineers can't change the builds" {
  set_time_limit(5m)
  access_test.run(with_server, set_up_team, [:shared("/*")])
}

// The archive is nearly full, so that the uploads thin it.
test "no sequence of requests breaks a rule" (seed: request_search.Seed) {
  set_time_limit(5m)
  request_search.run(scene => with_capacity(150, scene), seed, set_up_team)
}
