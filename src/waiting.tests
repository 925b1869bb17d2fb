import server/scenarios
import ./scenes {
  answer_is, ask, clear, close_hunt, delete_build, is_refused, judge, mark, open_hunt, rebuild_off,
  rebuild_on, restart, show_hunt, stock, take_back, unmark, waiting_for, with_five_builds,
}

test "the farthest change is the one that trying them all would find" {
  width = each(1..10)
  range = Range { good: 100, bad: 100 + width }
  inside = List.filled_by(width - 1, i => Change(101 + i))
  for bits in 0..(1 << inside.size) {
    blocked = inside.filter(change => ((bits >> (change - 101)) & 1) == 1)
    expected = inside.filter(change => not blocked.has(change)).min_by(change => {
      distances = (blocked + [range.good, range.bad]).map(other => (other - change).abs())
      nearest = distances.min() else panic("a range has two ends")
      (-nearest, (2 * change - range.good - range.bad).abs(), change)
    })

    expect farthest(range, blocked.reversed() + blocked) == expected
  }
}

test "a hunt waits for another change as they're marked and unmarked" with scenarios {
  with_five_builds(() => {
    id = ask("ann", "linux", 30, 40)
    expect mark("linux", 35, "link error").status() == 204
    shown = show_hunt(id)
    expect waiting_for(shown) == 33
    expect answer_is(shown, 31, 40)
    expect shown.text_at("answer.changes.4.build") == "unbuildable"
    expect shown.text_at("answer.changes.4.reason") == "link error"

    expect mark("linux", 33, "timeout").status() == 204
    before = show_hunt(id)
    expect waiting_for(before) == 37
    restart()
    expect show_hunt(id).body == before.body

    expect unmark("linux", 35).status() == 204
    expect waiting_for(show_hunt(id)) == 36
    stock("linux", [33])
    expect show_hunt(id).int_at("suggestion.change") == 33

    expect close_hunt("ann", id).status() == 200
    expect delete_build("linux", 33).status() == 204
    expect show_hunt(id).json_at("answer.changes.2")
      == `{"change":33,"build":"missing","other_platforms":[]}`
  })
}

test "a hunt doesn't wait for a build that was deleted and then marked" with scenarios {
  with_five_builds(() => {
    expect delete_build("linux", 40).status() == 204
    expect mark("linux", 40, "link error").status() == 204
    expect waiting_for(show_hunt(ask("cy", "linux", 30, 50))) == 35
  })
}

test "a hunt waits even while an end is unusable" with scenarios {
  with_five_builds(() => {
    shown = judge("ann", ask("ann", "linux", 30, 40), 40, "unusable")
    expect waiting_for(shown) == 35 and shown.json_at("answer") == "null"
  })
}

test "a hunt doesn't wait for a build that it reported, even once that's cleared" with scenarios {
  with_five_builds(() => {
    id = ask("ann", "linux", 20, 40)
    expect waiting_for(judge("ann", id, 30, "unusable")) == 25
    expect clear("linux", 30).status() == 204
    expect waiting_for(show_hunt(id)) == 25
    expect waiting_for(take_back("ann", id, 30)) is none
  })
}

test "only its engineer turns rebuilding on or off, and only while the hunt is open"
    with scenarios {
  with_five_builds(() => {
    opened = open_hunt("ann", "linux", 30, 40)
    id = opened.text_at("id")
    expect opened.json_at("rebuild") == "false" and waiting_for(opened) is none
    for _ in 0..2 { expect rebuild_off("ann", id).body == opened.body }
    for _ in 0..2 { expect waiting_for(rebuild_on("ann", id)) == 35 }
    expect rebuild_off("ann", id).body == opened.body
    expect rebuild_on("ann", id).json_at("rebuild") == "true"
    expect rebuild_on("ann", "nothing").status() == 404

    for other in ["bo", "ci"] {
      expect is_refused(rebuild_on(other, id), 403, "not_yours")
      expect is_refused(rebuild_off(other, id), 403, "not_yours")
    }

    closed = close_hunt(each("ann", "ci"), id)
    expect closed.json_at("rebuild") == "true" and waiting_for(closed) is none
    expect is_refused(rebuild_on("ann", id), 409, "hunt_closed")
    expect is_refused(rebuild_off("ann", id), 409, "hunt_closed")
  })
}
