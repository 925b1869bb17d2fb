// Carrying on from a copy of another hunt.
import json
import server/scenarios { anonymous }
import ./scenes {
  answer_is, awaited, clear, client, close_hunt, copy_hunt, delete_build, find_unusable, is_refused,
  is_unusable, judge, list_rebuilds, list_suspects, put_build, rebuild_on, remaining, replace_build,
  reports_of, restart, show_hunt, start_hunt, take_back, with_five_builds,
}

with scenarios

test "a copy is the caller's, and begins where the original stands, also after a restart" {
  with_five_builds(() => {
    body = `{"platform":"linux","good":10,"bad":50,"title":"slow link"}`
    anns = client("ann").post("/hunts", body).text_at("id")
    original = judge("ann", anns, 30, "good")
    copied = copy_hunt("bo", anns)
    bos = copied.text_at("id")
    expect copied.status() == 201 and bos != anns
    expect copied.text_at("engineer") == "bo" and copied.text_at("title") == "slow link"
    expect copied.text_at("platform") == "linux"
    expect copied.json_at("opened_with") == `{"good":10,"bad":50}`
    expect reports_of(copied) == ["30 good"] and remaining(copied) == (30, 50)
    expect copied.int_at("suggestion.change") == 40
    expect copied.text_at("copied_from") == anns and original.json_at("copied_from") == "null"

    if each(false, true) { restart() }
    expect show_hunt(bos).body == copied.body and show_hunt(anns).body == original.body
    listed = client("cy").get("/hunts?engineer=bo")
    expect listed.int_at("hunts.size") == 1 and listed.text_at("hunts.0.id") == bos
    expect not listed.contains("copied_from")
  })
}

test "a hunt and its copy each go their own way" {
  with_five_builds(() => {
    anns = start_hunt("ann", "linux", 10, 50, [(30, "good")])
    bos = copy_hunt("bo", anns).text_at("id")
    expect answer_is(judge("bo", bos, 40, "bad"), 31, 40)
    expect show_hunt(anns).json_at("open") == "true"
    expect show_hunt(anns).int_at("suggestion.change") == 40

    expect remaining(take_back("ann", anns, 30)) == (10, 50)
    expect remaining(show_hunt(bos)) == (30, 40)
    expect is_refused(judge("ann", bos, 20, "good"), 403, "not_yours")
  })
}

test "a closed hunt's copy needs no builds for its verdicts, and protects and asks for its own" {
  with_five_builds(() => {
    anns = start_hunt("ann", "linux", 10, 50, [(30, "good"), (40, "bad")])
    expect rebuild_on("ann", anns).status() == 200 and close_hunt("ann", anns).status() == 200
    expect delete_build("linux", 40).status() == 204

    copied = copy_hunt("ann", anns)
    id = copied.text_at("id")
    expect copied.json_at("open") == "true" and copied.json_at("rebuild") == "false"
    expect reports_of(copied) == ["30 good", "40 bad"]
    expect answer_is(copied, 31, 40) and copied.text_at("answer.changes.9.build") == "missing"
    expect delete_build("linux", 30).status() == 409 and delete_build("linux", 20).status() == 204

    expect rebuild_on("ann", id).status() == 200 and awaited("linux") == [35]
    expect list_rebuilds("linux").json_at("rebuilds.0.hunts") == json.encode([id])
    expect show_hunt(anns).json_at("open") == "false"
  })
}

test "a copy's verdicts can be corrected, and it can be copied in turn" {
  with_five_builds(() => {
    anns = start_hunt("ann", "linux", 10, 50, [(30, "good"), (40, "bad")])
    expect close_hunt("ann", anns).status() == 200
    bos = copy_hunt("bo", anns).text_at("id")
    corrected = judge("bo", bos, 30, "bad")
    expect remaining(corrected) == (10, 30) and corrected.int_at("suggestion.change") == 20

    cys = copy_hunt("cy", bos)
    expect reports_of(cys) == ["30 bad", "40 bad"] and cys.text_at("copied_from") == bos
    expect answer_is(show_hunt(anns), 31, 40)
  })
}

test "a copy needs a token, a hunt and room, and is made once for each idempotency key" {
  with_five_builds(() => {
    anns = start_hunt("ann", "linux", 10, 50)
    expect anonymous().post("/hunts/{anns}/copy", "").status() == 401
    expect copy_hunt("bo", "nothing").status() == 404

    cy = client("cy").with_header("idempotency-key", "k")
    first = cy.post("/hunts/{anns}/copy", "")
    expect first.status() == 201
    expect cy.post("/hunts/{anns}/copy", "").text_at("id") == first.text_at("id")
    expect client("cy").get("/hunts?engineer=cy").int_at("hunts.size") == 1

    bos = List.filled_by(100, _ => start_hunt("bo", "linux", 10, 50))
    expect is_refused(copy_hunt("bo", anns), 409, "too_many_open_hunts")
    expect close_hunt("bo", bos[0]).status() == 200
    copied = copy_hunt("bo", anns)
    expect copied.status() == 201 and reports_of(copied) == []
    expect copied.int_at("suggestion.change") == 30
  })
}

test "a hunt can be copied and corrected once all of its platform's builds have gone" {
  with_five_builds(() => {
    anns = start_hunt("ann", "linux", 10, 50, [(30, "good"), (40, "bad")])
    expect close_hunt("ci", anns).status() == 200
    for change in [10, 20, 30, 40, 50] { expect delete_build("linux", change).status() == 204 }

    copied = copy_hunt("bo", anns)
    expect copied.status() == 201 and answer_is(copied, 31, 40)
    expect remaining(judge("bo", copied.text_at("id"), 40, "good")) == (40, 50)
    expect remaining(take_back("bo", copied.text_at("id"), 40)) == (30, 50)
  })
}

test "a verdict that's set aside is copied so, and counts again once its build is cleared" {
  with_five_builds(() => {
    anns = start_hunt("ann", "linux", 10, 50, [(30, "good"), (40, "bad")])
    find_unusable("linux", [40])
    copied = copy_hunt("bo", anns)
    expect reports_of(copied) == ["30 good", "40 bad"]
    expect remaining(copied) == (30, 50) and copied.json_at("doubtful") == "[40]"

    expect clear("linux", 40).status() == 204
    expect answer_is(show_hunt(copied.text_at("id")), 31, 40)
  })
}

test "a copy rests on a mended build only if its original tried that file" {
  with_five_builds(() => {
    on_broken = start_hunt("ann", "linux", 10, 50, [(30, "good"), (40, "bad")])
    expect close_hunt("ann", on_broken).status() == 200
    find_unusable("linux", [40])
    replace_build("linux", 40, "mended")
    expect clear("linux", 40).status() == 204
    on_mended = start_hunt("ann", "linux", 10, 50, [(30, "good"), (40, "bad")])
    expect answer_is(copy_hunt("bo", on_mended), 31, 40)

    copied = copy_hunt("bo", on_broken)
    expect remaining(copied) == (30, 50) and copied.json_at("doubtful") == "[40]"
    expect answer_is(judge("bo", copied.text_at("id"), 40, "bad"), 31, 40)
    expect remaining(show_hunt(on_broken)) == (30, 50)
  })
}

test "a hunt with an unusable end can be copied, and the copy has no answer either" {
  with_five_builds(() => {
    anns = start_hunt("ann", "linux", 10, 50, [(20, "bad")])
    expect close_hunt("ann", anns).status() == 200
    find_unusable("linux", [10])
    if each(false, true) {
      replace_build("linux", 10, "mended")
      expect clear("linux", 10).status() == 204
    }

    copied = copy_hunt("bo", anns)
    expect copied.status() == 201 and copied.json_at("doubtful") == "[10]"
    expect copied.json_at("answer") == "null"
    expect is_refused(list_suspects(copied.text_at("id")), 409, "unusable_build")
  })
}

test "a build stays unusable until both a hunt and its copy take the report back" {
  with_five_builds(() => {
    anns = start_hunt("ann", "linux", 10, 50, [(30, "unusable")])
    hunts = [("ann", copy anns), ("bo", copy_hunt("bo", anns).text_at("id"))]
    first = each(0, 1)
    expect reports_of(take_back(hunts[first].0, hunts[first].1, 30)) == []
    restart()
    (name, id) = hunts[1 - first]
    expect is_unusable("linux", 30) and reports_of(show_hunt(id)) == ["30 unusable"]
    expect take_back(name, id, 30).status() == 200 and not is_unusable("linux", 30)
  })
}

test "copying doesn't undo a maintainer's clearing, though repeating the report does" {
  with_five_builds(() => {
    anns = start_hunt("ann", "linux", 10, 50, [(30, "unusable")])
    expect clear("linux", 30).status() == 204
    copied = copy_hunt("bo", anns)
    expect reports_of(copied) == ["30 unusable"] and copied.int_at("suggestion.change") == 20
    expect not is_unusable("linux", 30)
    expect judge("bo", copied.text_at("id"), 30, "unusable").status() == 200
    expect is_unusable("linux", 30)
  })
}

test "a copied report is of the file that was reported, though that has gone" {
  with_five_builds(() => {
    witness = start_hunt("ann", "linux", 10, 50, [(30, "good"), (40, "bad")])
    expect close_hunt("ann", witness).status() == 200
    anns = start_hunt("ann", "linux", 10, 50, [(40, "unusable"), (30, "bad")])
    expect delete_build("linux", 40).status() == 204
    expect copy_hunt("bo", anns).status() == 201 and take_back("ann", anns, 40).status() == 200

    contents = each("0000000040", "mended")
    expect put_build("linux", 40, contents).status() == 201 and is_unusable("linux", 40)
    expect clear("linux", 40).status() == 204
    expect remaining(show_hunt(witness)) == (30, if contents == "mended" { 50 } else { 40 })
  })
}
