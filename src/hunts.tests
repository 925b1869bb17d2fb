import server/scenarios { anonymous }
import ./scenes {
  client, close_hunt, is_refused, judge, open_hunt, remaining, show_hunt, start_hunt, stock,
  with_server,
}

with scenarios

test "a hunt is opened once for each idempotency key, and the whole team can see it" {
  with_server(() => {
    stock("linux", [10, 20])
    ann = client("ann").with_header("idempotency-key", "k")
    body = `{"platform":"linux","good":10,"bad":20,"title":"Loops hang"}`
    opened = ann.post("/hunts", body)
    id = opened.text_at("id")
    expect opened.status() == 201 and ann.post("/hunts", body).text_at("id") == id

    seen = client("bo").get("/hunts/{id}")
    expect seen.text_at("engineer") == "ann" and seen.text_at("title") == "Loops hang"
    expect remaining(seen) == (10, 20)
    expect client("bo").get("/hunts").int_at("hunts.size") == 1
    expect client("bo").get("/hunts/nothing").status() == 404
    expect anonymous().get("/hunts/{id}").status() == 401
  })
}

test "a hunt needs a known platform and a range of changes that have happened" {
  with_server(() => {
    stock("linux", [10, 30])
    stock("mac", [20])
    expect is_refused(open_hunt("ann", "linux", 10, 10), 400, "bad_range")
    expect is_refused(open_hunt("ann", "linux", 30, 10), 400, "bad_range")
    expect open_hunt("ann", "linux", -1, 10).status() == 400
    expect is_refused(open_hunt("ann", "lin", 10, 30), 409, "unknown_platform")
    expect is_refused(open_hunt("ann", "linux", 10, 31), 409, "unknown_change")
    expect open_hunt("ann", "mac", 5, 30).status() == 201
  })
}

test "its engineer or a maintainer may close a hunt, and may say so twice" {
  with_server(() => {
    stock("linux", [10, 20])
    for closer in ["ann", "ci"] {
      id = start_hunt("ann", "linux", 10, 20)
      expect is_refused(close_hunt("bo", id), 403, "not_yours")
      for _ in 0..2 { expect close_hunt(closer, id).json_at("open") == "false" }
    }
  })
}

test "hunts are listed newest first, and can be filtered" {
  with_server(() => {
    stock("linux", [10, 20])
    ids = ["ann", "bo", "ann"].map(name => start_hunt(name, "linux", 10, 20))
    expect close_hunt("ann", ids[2]).status() == 200

    bo = client("bo")
    first = bo.get("/hunts?limit=2")
    expect first.text_at("hunts.0.id") == ids[2] and first.text_at("hunts.1.id") == ids[1]
    expect bo.get("/hunts?from={first.text_at("next")}").text_at("hunts.0.id") == ids[0]

    filtered = bo.get("/hunts?open=true&engineer=ann")
    expect filtered.int_at("hunts.size") == 1 and filtered.text_at("hunts.0.id") == ids[0]
  })
}

test "an engineer with too many open hunts has to close one" {
  with_server(() => {
    stock("linux", [10, 20])
    ids = List.filled_by(100, _ => start_hunt("ann", "linux", 10, 20))
    expect is_refused(open_hunt("ann", "linux", 10, 20), 409, "too_many_open_hunts")
    expect open_hunt("bo", "linux", 10, 20).status() == 201
    expect close_hunt("ann", ids[0]).status() == 200
    expect open_hunt("ann", "linux", 10, 20).status() == 201
  })
}

test "a hunt suggests a build for its platform that nobody has found unusable" {
  with_server(() => {
    stock("linux", [0, 20, 45, 70, 100])
    stock("mac", [50])
    opened = open_hunt("ann", "linux", 0, 100)
    id = opened.text_at("id")
    expect client("ann").get(opened.text_at("suggestion.download")).body == "0000000045"

    expect judge("bo", start_hunt("bo", "linux", 20, 70), 45, "unusable").status() == 200
    expect show_hunt(id).int_at("suggestion.change") == 70
    expect judge("ann", id, 70, "good").json_at("suggestion") == "null"

    stock("linux", [80])
    expect show_hunt(id).int_at("suggestion.change") == 80
    expect close_hunt("ann", id).json_at("suggestion") == "null"
  })
}
