// Asking CI for builds, by its list of the changes that hunts wait for.
import json
import server/scenarios
import ./scenes {
  answer_is, ask, awaited, changes_at, close_hunt, delete_build, find_unusable, judge,
  list_rebuilds, mark, rebuild_off, rebuild_on, show_hunt, start_hunt, stock, waiting_for,
  with_five_builds,
}

with scenarios

test "CI builds one change after another, until the hunt has one suspect" {
  with_five_builds(() => {
    id = start_hunt("ann", "linux", 10, 50, [(30, "good")])
    stuck = judge("ann", id, 40, "bad")
    expect stuck.json_at("rebuild") == "false" and waiting_for(stuck) is none
    expect list_rebuilds("linux").body == `{"rebuilds":[],"next":null}`

    asked = rebuild_on("ann", id)
    expect waiting_for(asked) == 35
    expect answer_is(asked, 31, 40)

    for (change, verdict, next) in [(35, "bad", some(32)), (32, "good", 33), (33, "bad", none)] {
      expect awaited("linux") == [change]
      expect list_rebuilds("linux").json_at("rebuilds.0.hunts") == json.encode([id])
      stock("linux", [change])
      shown = show_hunt(id)
      expect shown.int_at("suggestion.change") == change and waiting_for(shown) is none
      expect awaited("linux") == []
      expect waiting_for(judge("ann", id, change, verdict)) == next
    }

    expect changes_at(show_hunt(id), "answer.changes") == [33] and awaited("linux") == []
  })
}

test "a hunt leaves the list once no change is buildable for it" {
  with_five_builds(() => {
    id = ask("ann", "linux", 30, 33)
    for change in [31, 32] {
      expect waiting_for(show_hunt(id)) == change
      expect mark("linux", change, "link error").status() == 204
    }

    shown = show_hunt(id)
    expect waiting_for(shown) is none and awaited("linux") == []
    expect changes_at(shown, "answer.changes") == [31, 32, 33]
    expect List.filled_by(3, i => shown.text_at("answer.changes.{i}.build"))
      == ["unbuildable", "unbuildable", "missing"]

    expect mark("mac", 45, "no SDK").status() == 204
    expect waiting_for(show_hunt(ask("bo", "linux", 40, 50))) == 45
  })
}

test "the list has each change once, with its hunts oldest first, and comes in pages" {
  with_five_builds(() => {
    anns = start_hunt("ann", "linux", 30, 40)
    bos = ask("bo", "linux", 30, 40)
    expect rebuild_on("ann", anns).status() == 200
    for good in [40, 10] { _ = ask("cy", "linux", good, good + 10) }
    expect awaited("linux") == [15, 35, 45] and awaited("mac") == []
    expect list_rebuilds("linux").json_at("rebuilds.1.hunts") == json.encode([anns, bos])

    first = list_rebuilds("linux", "?limit=2")
    expect changes_at(first, "rebuilds") == [15, 35] and first.int_at("next") == 45
    last = list_rebuilds("linux", "?from=35&limit=2")
    expect changes_at(last, "rebuilds") == [35, 45] and last.json_at("next") == "null"
    expect list_rebuilds("linux", "?limit=0").status() == 400
    expect list_rebuilds("linux", "?limit=1001").status() == 400

    expect close_hunt("ann", anns).status() == 200
    expect list_rebuilds("linux").json_at("rebuilds.1.hunts") == json.encode([bos])
    expect rebuild_off("bo", bos).status() == 200
    expect awaited("linux") == [15, 45]
  })
}

test "the list follows what other hunts find unusable" {
  with_five_builds(() => {
    anns = ask("ann", "linux", 10, 50)
    asked = show_hunt(anns)
    expect asked.int_at("suggestion.change") == 30 and waiting_for(asked) is none
    expect judge("ann", anns, 30, "good").status() == 200
    expect waiting_for(judge("ann", anns, 40, "bad")) == 35

    bos = start_hunt("bo", "linux", 10, 50, [(30, "unusable")])
    expect show_hunt(anns).int_at("suggestion.change") == 20 and awaited("linux") == []
    expect waiting_for(judge("ann", anns, 20, "good")) == 25

    expect close_hunt("ann", anns).status() == 200 and close_hunt("bo", bos).status() == 200
    expect delete_build("linux", 30).status() == 204
    expect waiting_for(show_hunt(ask("cy", "linux", 20, 40))) == 25
  })
}

test "a hunt over every change there could be waits for the middle one" {
  with_five_builds(() => {
    stock("mac", [999_999_999_999_999])
    id = ask("ann", "mac", 0, 999_999_999_999_999)
    expect waiting_for(show_hunt(id)) == 499_999_999_999_999
    expect awaited("mac") == [499_999_999_999_999] and awaited("linux") == []
  })
}

test "each hunt on the list keeps away from the unusable builds in its own range" {
  with_five_builds(contents: "a", scene: () => {
    find_unusable("linux", [20, 40])
    anns = ask("ann", "linux", 10, 30)
    bos = ask("bo", "linux", 30, 50)
    cys = ask("cy", "linux", 10, 50)
    expect waiting_for(show_hunt(anns)) == 15 and waiting_for(show_hunt(bos)) == 35
    expect show_hunt(cys).int_at("suggestion.change") == 30
    expect waiting_for(judge("cy", cys, 30, "unusable")) == 25

    listed = list_rebuilds("linux")
    expect changes_at(listed, "rebuilds") == [15, 25, 35]
    for i, id in [anns, cys, bos] {
      expect listed.json_at("rebuilds.{i}.hunts") == json.encode([id])
    }
  })
}
