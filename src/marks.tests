// Changes that are marked unbuildable.
import tasks
import server/scenarios
import ./scenes {
  answer_is, client, close_hunt, delete_build, is_refused, list_suspects, mark, open_hunt,
  put_build, restart, show_hunt, start_hunt, stock, unmark, with_five_builds,
}

with scenarios

const missing_35 = `{"change":35,"build":"missing","other_platforms":[]}`

fn suspect(id: Str, change: Int) -> Text {
  list_suspects(id, "?from={change}").json_at("changes.0")
}

test "a marked suspect has the latest reason, until it's unmarked" {
  with_five_builds(() => {
    id = start_hunt("ann", "linux", 30, 40)
    expect mark("mac", 35, "no SDK").status() == 204
    expect suspect(id, 35) == missing_35

    for reason in ["timeout", "link error"] { expect mark("linux", 35, reason).status() == 204 }
    restart()
    expect suspect(id, 35)
      == `{"change":35,"build":"unbuildable","other_platforms":[],"reason":"link error"}`

    for _ in 0..2 { expect unmark("linux", 35).status() == 204 }
    expect suspect(id, 35) == missing_35
    expect unmark("linux", 40).status() == 204
  })
}

test "storing a build ends its mark for good, and a refused upload doesn't" {
  with_five_builds(() => {
    id = start_hunt("ann", "linux", 30, 40)
    expect mark("linux", 35, "link error").status() == 204
    expect is_refused(put_build("linux", 35, "x".repeat(100)), 507, "archive_full")
    expect suspect(id, 35).contains("unbuildable")

    stock("linux", [35])
    expect suspect(id, 35) == `{"change":35,"build":"stored","other_platforms":[]}`
    expect close_hunt("ann", id).status() == 200
    expect delete_build("linux", 35).status() == 204
    expect suspect(id, 35) == missing_35
  })
}

test "a mark sets no verdict aside, and doesn't stop a hunt from opening" {
  with_five_builds(() => {
    id = start_hunt("ann", "linux", 10, 50, [(30, "good"), (40, "bad")])
    expect close_hunt("ann", id).status() == 200
    expect is_refused(mark("linux", 40, "link error"), 409, "build_exists")

    expect delete_build("linux", 40).status() == 204
    expect mark("linux", 40, "link error").status() == 204
    shown = show_hunt(id)
    expect shown.json_at("doubtful") == "[]"
    expect answer_is(shown, 31, 40)
    expect shown.text_at("answer.changes.9.build") == "unbuildable"
    expect open_hunt("bo", "linux", 30, 40).status() == 201
  })
}

test "only a maintainer marks or unmarks, with a reason of 1 to 500 bytes" {
  with_five_builds(() => {
    path = "/builds/linux/35/unbuildable"
    expect client("ann").put(path, `{"reason":"link error"}`).status() == 403
    expect client("ann").delete(path).status() == 403
    expect client("ci").put(path, `{}`).status() == 400
    for reason in ["", "é".repeat(250) + "x"] { expect mark("linux", 35, reason).status() == 400 }
    for reason in ["x", "é".repeat(250)] { expect mark("linux", 35, reason).status() == 204 }
  })
}

test "a mark that races with an upload doesn't outlast the build" {
  with_five_builds(() => {
    id = start_hunt("ann", "linux", 30, 40)
    expect close_hunt("ann", id).status() == 200
    (marked, uploaded) = simulate(
      only: [],
      () => tasks.all(() => mark("linux", 35, "flaky"), () => put_build("linux", 35, "ten bytes!")),
    )

    expect uploaded.status() == 201
    expect marked.status() == 204 or is_refused(marked, 409, "build_exists")
    expect delete_build("linux", 35).status() == 204
    expect suspect(id, 35) == missing_35
  })
}
