// What becomes of a hunt when a build that it rests on is found unusable.
import tasks
import server/scenarios { start }
import ./scenes {
  answer_is, changes_at, clear, client, close_hunt, delete_build, is_refused, is_unusable, judge,
  list_suspects, open_hunt, put_build, remaining, replace_build, reports_of, restart, show_hunt,
  start_hunt, stock, stored, take_back, thinned_for, with_five_builds, with_two_hunts,
}

with scenarios

// Expects that range everywhere that it's shown, and an answer of every change in it.
fn expect_answer(id: Str, good: Int, bad: Int, doubtful: Str) {
  hunt = show_hunt(id)
  expect remaining(hunt) == (good, bad) and hunt.json_at("doubtful") == doubtful
  expect hunt.json_at("suggestion") == "null" and hunt.int_at("answer.count") == bad - good
  expect answer_is(hunt, good + 1, bad)
  expect list_suspects(id).body == hunt.json_at("answer")

  listed = client("ann").get("/hunts?engineer={hunt.text_at("engineer")}")
  expect listed.json_at("hunts.0.remaining") == hunt.json_at("remaining")
}

fn expect_no_answer(id: Str, doubtful: Str) {
  expect show_hunt(id).json_at("answer") == "null" and show_hunt(id).json_at("doubtful") == doubtful
  expect is_refused(list_suspects(id), 409, "unusable_build")
}

// Ann has reported 30 good and 40 bad, and then Bo has reported 40 unusable.
fn with_40_set_aside(capacity: Int, scene: fn(Str, Str)) {
  with_two_hunts(
    capacity: capacity,
    anns_verdicts: [(30, "good"), (40, "bad")],
    scene: (anns, bos) => {
      expect judge("bo", bos, 40, "unusable").status() == 200
      scene(anns, bos)
    },
  )
}

test "a verdict is set aside once its build is found unusable, also after a restart" {
  with_40_set_aside(50, (anns, _) => {
    expect_answer(anns, 30, 50, "[40]")
    hunt = show_hunt(anns)
    expect reports_of(hunt) == ["30 good", "40 bad"]
    for i, change in changes_at(hunt, "answer.changes") {
      expect hunt.text_at("answer.changes.{i}.build") == match change {
        40 => "unusable"
        50 => "stored"
        else => "missing"
      }
    }

    restart()
    expect show_hunt(anns).body == hunt.body
    expect_answer(anns, 30, 50, "[40]")
  })
}

test "a verdict counts again once its build is usable again" {
  is_cleared = each(false, true)
  with_40_set_aside(50, (anns, bos) => {
    if is_cleared {
      expect clear("linux", 40).status() == 204
    } else {
      expect take_back("bo", bos, 40).status() == 200
    }

    expect_answer(anns, 30, 40, "[]")
  })
}

test "a verdict on a broken build stays set aside once a mended one has taken its place" {
  with_40_set_aside(50, (anns, bos) => {
    expect close_hunt("ann", anns).status() == 200 and close_hunt("bo", bos).status() == 200
    replace_build("linux", 40, "mended")
    expect clear("linux", 40).status() == 204
    expect_answer(anns, 30, 50, "[40]")

    restart()
    expect_answer(anns, 30, 50, "[40]")
  })
}

test "a verdict counts again if the same file was put back, and then cleared" {
  with_40_set_aside(50, (anns, bos) => {
    expect close_hunt("ann", anns).status() == 200 and close_hunt("bo", bos).status() == 200
    replace_build("linux", 40, "0000000040")
    expect clear("linux", 40).status() == 204
    expect_answer(anns, 30, 40, "[]")
  })
}

test "a build can't be cleared between its deletion and its next upload" {
  is_same_file = each(false, true)
  with_40_set_aside(50, (anns, bos) => {
    expect close_hunt("ann", anns).status() == 200 and close_hunt("bo", bos).status() == 200
    expect delete_build("linux", 40).status() == 204
    expect_answer(anns, 30, 50, "[40]")

    refused = clear("linux", 40)
    expect is_refused(refused, 409, "no_build") and refused.text_at("message").contains("upload")
    expect clear("linux", 45).status() == 204
    expect_answer(anns, 30, 50, "[40]")

    uploaded = put_build("linux", 40, if is_same_file { "0000000040" } else { "ten bytes!" })
    expect uploaded.status() == 201 and uploaded.json_at("build.unusable") == "true"
    expect_answer(anns, 30, 50, "[40]")

    expect clear("linux", 40).status() == 204
    expect not is_unusable("linux", 40)
    if is_same_file {
      expect_answer(anns, 30, 40, "[]")
    } else {
      expect_answer(anns, 30, 50, "[40]")
    }
  })
}

test "a build that was thinned can't be cleared" {
  with_40_set_aside(50, (anns, bos) => {
    expect close_hunt("ann", anns).status() == 200 and close_hunt("bo", bos).status() == 200
    expect thinned_for("linux", 60) == [40]
    expect is_refused(clear("linux", 40), 409, "no_build")
    expect_answer(anns, 30, 50, "[40]")
  })
}

test "the same bytes for a stored build change no verdict, and thin nothing" {
  with_40_set_aside(50, (anns, _) => {
    start(["CAPACITY=30"])
    uploaded = put_build("linux", 40, "0000000040")
    expect uploaded.status() == 200 and uploaded.json_at("build.unusable") == "true"
    expect stored("linux") == [10, 20, 30, 40, 50]
    expect_answer(anns, 30, 50, "[40]")

    expect clear("linux", 40).status() == 204
    expect_answer(anns, 30, 40, "[]")
  })
}

test "a mended build can be the end of a new hunt, but doesn't stand in for an old one's" {
  with_40_set_aside(50, (anns, bos) => {
    expect take_back("bo", bos, 40).status() == 200
    earlier = start_hunt("ann", "linux", 30, 40)
    expect judge("bo", bos, 40, "unusable").status() == 200
    for id in [anns, bos, earlier] { expect close_hunt("ci", id).status() == 200 }
    replace_build("linux", 40, "mended")
    expect clear("linux", 40).status() == 204

    expect_no_answer(earlier, "[40]")
    expect_answer(start_hunt("ann", "linux", 30, 40), 30, 40, "[]")
  })
}

test "an open hunt's verdict counts again once it's repeated on the mended build, and no sooner" {
  with_40_set_aside(60, (anns, bos) => {
    stock("linux", [35])
    expect close_hunt("bo", bos).status() == 200 and judge("ann", anns, 35, "bad").status() == 200
    replace_build("linux", 40, "mended")
    expect judge("ann", anns, 40, "bad").status() == 200
    expect clear("linux", 40).status() == 204
    expect judge("ann", anns, 35, "good").status() == 200
    expect_answer(anns, 35, 50, "[40]")
    expect is_refused(delete_build("linux", 50), 409, "build_in_use")

    expect judge("ann", anns, 40, "bad").status() == 200
    expect_answer(anns, 35, 40, "[]")
  })
}

test "a file that had gone when it was reported is taken to be replaced by any upload" {
  with_two_hunts(capacity: 50, anns_verdicts: [(30, "good"), (40, "bad")], scene: (anns, bos) => {
    for change in [40, 30] { expect judge("bo", bos, change, "bad").status() == 200 }
    expect close_hunt("ann", anns).status() == 200
    expect delete_build("linux", 40).status() == 204
    expect judge("bo", bos, 40, "unusable").status() == 200
    expect put_build("linux", 40, "mended").status() == 201
    expect take_back("bo", bos, 40).status() == 200
    expect_answer(anns, 30, 50, "[40]")
  })
}

test "a verdict that contradicts only a set-aside one takes its place for good" {
  with_40_set_aside(60, (anns, bos) => {
    stock("linux", [44])
    expect show_hunt(anns).int_at("suggestion.change") == 44
    expect is_refused(judge("ann", anns, 45, "good"), 409, "no_build")
    expect reports_of(show_hunt(anns)) == ["30 good", "40 bad"]

    expect judge("ann", anns, 44, "good").status() == 200
    hunt = show_hunt(anns)
    expect reports_of(hunt) == ["30 good", "44 good"]
    expect_answer(anns, 44, 50, "[]")

    expect take_back("bo", bos, 40).status() == 200
    expect show_hunt(anns).body == hunt.body
  })
}

test "an open hunt protects the builds that its range has widened to" {
  with_40_set_aside(50, (_, bos) => {
    expect close_hunt("bo", bos).status() == 200
    expect is_refused(delete_build("linux", 50), 409, "build_in_use")
    expect is_refused(put_build("linux", 60, "a".repeat(20)), 507, "archive_full")
    expect stored("linux") == [10, 20, 30, 40, 50]

    expect thinned_for("linux", 60) == [20]
  })
}

test "a closed hunt's range widens too, but protects nothing" {
  with_two_hunts(capacity: 50, anns_verdicts: [(30, "good"), (40, "bad")], scene: (anns, bos) => {
    expect close_hunt("ann", anns).status() == 200
    expect judge("bo", bos, 40, "unusable").status() == 200
    expect show_hunt(anns).json_at("open") == "false"
      and reports_of(show_hunt(anns)) == ["30 good", "40 bad"]
    expect_answer(anns, 30, 50, "[40]")

    expect close_hunt("bo", bos).status() == 200
    expect delete_build("linux", 50).status() == 204
  })
}

test "the range falls back to the nearest verdict that still counts" {
  with_two_hunts(capacity: 50, anns_verdicts: [(30, "good"), (40, "bad")], scene: (anns, bos) => {
    expect judge("ann", anns, 20, "good").status() == 200
    expect judge("bo", bos, 30, "unusable").status() == 200
    expect_answer(anns, 20, 40, "[30]")
    expect judge("bo", bos, 20, "unusable").status() == 200
    expect_answer(anns, 10, 40, "[20,30]")
  })
}

test "there's no answer while the range ends at an unusable build that the hunt was opened with" {
  with_five_builds(capacity: 50, scene: () => {
    anns = start_hunt("ann", "linux", 10, 40)
    bos = start_hunt("bo", "linux", 10, 50, [(40, "unusable")])
    expect show_hunt(anns).int_at("suggestion.change") == 20
    expect_no_answer(anns, "[40]")

    expect judge("ann", anns, 20, "good").status() == 200
    expect judge("ann", anns, 30, "good").json_at("suggestion") == "null"
    expect_no_answer(anns, "[40]")
    expect close_hunt("bo", bos).status() == 200
    expect is_refused(delete_build("linux", 40), 409, "build_in_use")

    expect judge("ann", anns, 30, "bad").status() == 200
    expect_answer(anns, 20, 30, "[]")
  })
}

test "a closed hunt has no answer while its range has fallen back to an unusable end" {
  with_five_builds(capacity: 50, scene: () => {
    anns = start_hunt("ann", "linux", 20, 50)
    bos = start_hunt("bo", "linux", 10, 50)
    expect judge("ann", anns, 30, "good").status() == 200
    expect close_hunt("ann", anns).status() == 200
    expect judge("bo", bos, 20, "unusable").status() == 200
    expect_answer(anns, 30, 50, "[]")

    expect judge("bo", bos, 30, "unusable").status() == 200
    expect_no_answer(anns, "[20,30]")
    expect take_back("bo", bos, 20).status() == 200
    expect_answer(anns, 20, 50, "[30]")
  })
}

test "an engineer can report their hunt's own end unusable, and take that back" {
  with_five_builds(capacity: 50, scene: () => {
    anns = start_hunt("ann", "linux", 10, 50, [(30, "good"), (40, "good"), (50, "unusable")])
    if each(false, true) { restart() }
    hunt = show_hunt(anns)
    expect reports_of(hunt) == ["30 good", "40 good", "50 unusable"]
    expect remaining(hunt) == (40, 50) and hunt.json_at("suggestion") == "null"
    expect_no_answer(anns, "[50]")
    expect is_unusable("linux", 50)
    expect is_refused(open_hunt("bo", "linux", 10, 50), 409, "unusable_build")
    expect is_refused(delete_build("linux", 50), 409, "build_in_use")

    expect take_back("ann", anns, 50).status() == 200
    expect_answer(anns, 40, 50, "[]")
    expect show_hunt(anns).text_at("answer.changes.9.build") == "stored"
  })
}

test "an end that's cleared stays unusable only in the hunt that reports it" {
  with_five_builds(capacity: 50, scene: () => {
    bos = start_hunt("bo", "linux", 40, 50)
    anns = start_hunt("ann", "linux", 10, 50, [(30, "good"), (40, "good"), (50, "unusable")])
    expect_no_answer(bos, "[50]")

    expect clear("linux", 50).status() == 204
    expect_answer(bos, 40, 50, "[]")
    expect_no_answer(anns, "[50]")

    expect take_back("ann", anns, 50).status() == 200
    expect_answer(anns, 40, 50, "[]")
  })
}

test "a hunt answers once it has moved past the end that it reported unusable" {
  with_five_builds(capacity: 50, scene: () => {
    anns = start_hunt("ann", "linux", 10, 50)
    reported = judge("ann", anns, 10, "unusable")
    expect reported.status() == 200
    expect reported.json_at("doubtful") == "[10]" and reported.int_at("suggestion.change") == 30
    expect is_refused(judge("ann", anns, 10, "good"), 409, "outside_range")

    expect judge("ann", anns, 30, "good").status() == 200
    expect judge("ann", anns, 40, "bad").status() == 200
    expect_answer(anns, 30, 40, "[]")

    bos = start_hunt("bo", "linux", 15, 50)
    expect is_refused(judge("bo", bos, 15, "unusable"), 409, "no_build")
    expect is_refused(judge("bo", bos, 10, "unusable"), 409, "outside_range")
    expect is_refused(judge("bo", bos, 50, "bad"), 409, "outside_range")
  })
}

test "a report on a hunt's own end sets aside other hunts' verdicts" {
  with_two_hunts(capacity: 50, anns_verdicts: [(30, "good"), (40, "bad")], scene: (anns, _) => {
    bos = start_hunt("bo", "linux", 10, 40, [(40, "unusable")])
    expect_answer(anns, 30, 50, "[40]")
  })
}

test "a build that's unusable on another platform sets nothing aside" {
  with_two_hunts(capacity: 100, anns_verdicts: [(30, "good"), (40, "bad")], scene: (anns, _) => {
    stock("mac", [10, 20, 30, 40, 50])
    on_mac = start_hunt("bo", "mac", 10, 50, [(40, "unusable")])
    expect_answer(anns, 30, 40, "[]")
  })
}

test "when a build becomes usable as its verdict is contradicted, only one of the two counts" {
  with_40_set_aside(60, (anns, bos) => {
    stock("linux", [44])
    (judged, taken_back) = simulate(
      only: [],
      () => tasks.all(() => judge("ann", anns, 44, "good"), () => take_back("bo", bos, 40)),
    )

    expect taken_back.status() == 200
    if judged.status() == 200 {
      expect reports_of(show_hunt(anns)) == ["30 good", "44 good"]
      expect_answer(anns, 44, 50, "[]")
    } else {
      expect is_refused(judged, 409, "contradiction")
      expect_answer(anns, 30, 40, "[]")
    }
  })
}

test "when a range widens during a deletion, a build that it's shown to have is never removed" {
  with_five_builds(capacity: 50, scene: () => {
    anns = start_hunt("ann", "linux", 10, 50, [(30, "good"), (40, "bad")])
    bos = start_hunt("bo", "linux", 30, 45)
    (widened, deleted) = simulate(
      only: [],
      () => tasks.all(
        () => {
          expect judge("bo", bos, 40, "unusable").status() == 200
          show_hunt(anns)
        },
        () => delete_build("linux", 50),
      ),
    )

    expect remaining(widened) == (30, 50)
    was_stored = widened.text_at("answer.changes.19.build") == "stored"
    expect deleted.status() == if was_stored { 409 } else { 204 }
  })
}
