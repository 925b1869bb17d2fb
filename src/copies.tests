// Carrying on from a copy of another hunt.
import json
import server/scenarios { Reply, anonymous }
import ./scenes {
  awaited, changes_at, client, close_hunt, copy_hunt, is_refused, judge, open_hunt, rebuild_on,
  remaining, reports_of, restart, show_hunt, take_back, with_five_builds,
}

with scenarios

// Ann hunts from 10 to 50, and gives these verdicts. It returns her hunt's id.
fn anns_hunt(verdicts: [(Int, Str)]) -> Text {
  id = open_hunt("ann", "linux", 10, 50).text_at("id")
  for (change, verdict) in verdicts { expect judge("ann", id, change, verdict).status() == 200 }
  id
}

fn answers_31_to_40(hunt: Reply) -> Bool {
  changes_at(hunt, "answer.changes") == List.filled_by(10, i => 31 + i)
}

fn delete_build(change: Int) -> Int { client("ci").delete("/builds/linux/{change}").status() }

test "a copy is the caller's, and begins where the original stands, also after a restart" {
  with_five_builds(() => {
    body = `{"platform":"linux","good":10,"bad":50,"title":"slow link"}`
    anns = client("ann").post("/hunts", body).text_at("id")
    original = judge("ann", anns, 30, "good")
    copied = copy_hunt("bo", anns)
    bos = copied.text_at("id")
    expect copied.status() == 201 and bos != anns
    expect copied.text_at("engineer") == "bo" and copied.text_at("title") == "slow link"
    expect copied.text_at("platform") == "linux"
    expect copied.json_at("opened_with") == `{"good":10,"bad":50}`
    expect reports_of(copied) == ["30 good"] and remaining(copied) == (30, 50)
    expect copied.int_at("suggestion.change") == 40
    expect copied.text_at("copied_from") == anns and original.json_at("copied_from") == "null"

    if each(false, true) { restart() }
    expect show_hunt(bos).body == copied.body and show_hunt(anns).body == original.body
    listed = client("cy").get("/hunts?engineer=bo")
    expect listed.int_at("hunts.size") == 1 and listed.text_at("hunts.0.id") == bos
    expect not listed.contains("copied_from")
  })
}

test "a hunt and its copy each go their own way" {
  with_five_builds(() => {
    anns = anns_hunt([(30, "good")])
    bos = copy_hunt("bo", anns).text_at("id")
    expect answers_31_to_40(judge("bo", bos, 40, "bad"))
    expect show_hunt(anns).json_at("open") == "true"
    expect show_hunt(anns).int_at("suggestion.change") == 40

    expect remaining(take_back("ann", anns, 30)) == (10, 50)
    expect remaining(show_hunt(bos)) == (30, 40)
    expect is_refused(judge("ann", bos, 20, "good"), 403, "not_yours")
  })
}

test "a closed hunt's copy needs no builds for its verdicts, and protects and asks for its own" {
  with_five_builds(() => {
    anns = anns_hunt([(30, "good"), (40, "bad")])
    expect rebuild_on("ann", anns).status() == 200 and close_hunt("ann", anns).status() == 200
    expect delete_build(40) == 204

    copied = copy_hunt("ann", anns)
    id = copied.text_at("id")
    expect copied.json_at("open") == "true" and copied.json_at("rebuild") == "false"
    expect reports_of(copied) == ["30 good", "40 bad"]
    expect answers_31_to_40(copied) and copied.text_at("answer.changes.9.build") == "missing"
    expect delete_build(30) == 409 and delete_build(20) == 204

    expect rebuild_on("ann", id).status() == 200 and awaited("linux") == [35]
    expect client("ci").get("/rebuilds/linux").json_at("rebuilds.0.hunts") == json.encode([id])
    expect show_hunt(anns).json_at("open") == "false"
  })
}

test "a copy's verdicts can be corrected, and it can be copied in turn" {
  with_five_builds(() => {
    anns = anns_hunt([(30, "good"), (40, "bad")])
    expect close_hunt("ann", anns).status() == 200
    bos = copy_hunt("bo", anns).text_at("id")
    corrected = judge("bo", bos, 30, "bad")
    expect remaining(corrected) == (10, 30) and corrected.int_at("suggestion.change") == 20

    cys = copy_hunt("cy", bos)
    expect reports_of(cys) == ["30 bad", "40 bad"] and cys.text_at("copied_from") == bos
    expect answers_31_to_40(show_hunt(anns))
  })
}

test "a copy needs a token, a hunt and room, and is made once for each idempotency key" {
  with_five_builds(() => {
    anns = anns_hunt([])
    expect anonymous().post("/hunts/{anns}/copy", "").status() == 401
    expect copy_hunt("bo", "nothing").status() == 404

    cy = client("cy").with_header("idempotency-key", "k")
    first = cy.post("/hunts/{anns}/copy", "")
    expect first.status() == 201
    expect cy.post("/hunts/{anns}/copy", "").text_at("id") == first.text_at("id")
    expect client("cy").get("/hunts?engineer=cy").int_at("hunts.size") == 1

    bos = List.filled_by(100, _ => open_hunt("bo", "linux", 10, 50).text_at("id"))
    expect is_refused(copy_hunt("bo", anns), 409, "too_many_open_hunts")
    expect close_hunt("bo", bos[0]).status() == 200
    copied = copy_hunt("bo", anns)
    expect copied.status() == 201 and reports_of(copied) == []
    expect copied.int_at("suggestion.change") == 30
  })
}

test "a hunt can be copied and corrected once all of its platform's builds have gone" {
  with_five_builds(() => {
    anns = anns_hunt([(30, "good"), (40, "bad")])
    expect close_hunt("ci", anns).status() == 200
    for change in [10, 20, 30, 40, 50] { expect delete_build(change) == 204 }

    copied = copy_hunt("bo", anns)
    expect copied.status() == 201 and answers_31_to_40(copied)
    expect remaining(judge("bo", copied.text_at("id"), 40, "good")) == (40, 50)
    expect remaining(take_back("bo", copied.text_at("id"), 40)) == (30, 50)
  })
}
