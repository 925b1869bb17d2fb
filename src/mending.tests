// What becomes of a broken file, and of the one that takes its place.
import tasks
import server/scenarios { becomes_true, count_files_containing }
import ./scenes {
  answer_is, ask, awaited, changes_at, claim_for, clear, close_hunt, copy_hunt, delete_build,
  find_unusable, is_refused, is_unusable, judge, list_rebuilds, list_suspects, mark, put_build,
  remaining, replace_build, restart, show_hunt, start_hunt, stock, stored, take_back, thinned_for,
  with_five_builds,
}

with scenarios

const first_file = "0000000030"  // what 30 is stocked with
const second_file = "mended 030"

test "a mended build isn't thinned until it's cleared" {
  with_five_builds(capacity: 50, scene: () => {
    find_unusable("linux", [30])
    replace_build("linux", 30, second_file)
    restart()
    expect thinned_for("linux", 60) == [50] and is_unusable("linux", 30)
    expect clear("linux", 30).status() == 204
    expect thinned_for("linux", 31) == [30]
  })
}

test "a build isn't spared if the same file was put back, or the new one is reported" {
  with_five_builds(capacity: 50, scene: () => {
    find_unusable("linux", [30])
    contents = each(first_file, second_file)
    replace_build("linux", 30, contents)
    if contents == second_file { find_unusable("linux", [30]) }
    restart()
    expect thinned_for("linux", 60) == [30]
  })
}

test "a mended build can be deleted, and is spared again if it's put back" {
  with_five_builds(capacity: 50, scene: () => {
    find_unusable("linux", [30])
    for _ in 0..2 { replace_build("linux", 30, second_file) }
    expect thinned_for("linux", 60) == [50]
  })
}

test "a mended build is spared again once its own report is taken back" {
  with_five_builds(capacity: 50, scene: () => {
    find_unusable("linux", [30])
    replace_build("linux", 30, second_file)
    bos = start_hunt("bo", "linux", 10, 50, [(30, "unusable")])
    expect take_back("bo", bos, 30).status() == 200 and close_hunt("bo", bos).status() == 200
    expect thinned_for("linux", 60) == [50]
  })
}

test "any file mends a build that was reported once it had gone" {
  with_five_builds(capacity: 50, scene: () => {
    anns = start_hunt("ann", "linux", 10, 50, [(30, "good"), (40, "good")])
    expect delete_build("linux", 30).status() == 204
    expect judge("ann", anns, 30, "unusable").status() == 200
    expect close_hunt("ann", anns).status() == 200
    expect put_build("linux", 30, each(first_file, second_file)).status() == 201
    expect thinned_for("linux", 60) == [50]
  })
}

fn is_refused_as_broken(contents: Str) -> Bool {
  is_refused(put_build("linux", 30, contents), 409, "broken_file")
}

// Cy reports 30 unusable, and a maintainer replaces it, clears it and deletes it.
fn mend_and_delete() {
  find_unusable("linux", [30])
  replace_build("linux", 30, second_file)
  expect clear("linux", 30).status() == 204
  expect delete_build("linux", 30).status() == 204
}

test "a file that was replaced while it was reported is never stored there again" {
  with_five_builds(() => {
    mend_and_delete()
    bos = ask("bo", "linux", 29, 31)
    expect claim_for("linux", 3600).int_at("change") == 30
    listed = list_rebuilds("linux").body
    restart()

    expect is_refused_as_broken(first_file)
    expect awaited("linux") == [30] and list_rebuilds("linux").body == listed
    expect becomes_true(1m, () => count_files_containing(first_file) == 0)
    expect put_build("mac", 30, first_file).status() == 201
    expect put_build("linux", 60, first_file).status() == 201

    expect put_build("linux", 30, second_file).status() == 201
    expect show_hunt(bos).int_at("suggestion.change") == 30
    expect is_refused(put_build("linux", 30, first_file), 409, "build_exists")
  })
}

test "a broken file's refusal thins nothing, and leaves a mark as it was" {
  with_five_builds(capacity: 50, scene: () => {
    mend_and_delete()
    stock("linux", [60])
    expect mark("linux", 30, "link error").status() == 204
    bos = start_hunt("bo", "linux", each(10, 29), 60)  // From 10, nothing may go.
    suspects = list_suspects(bos).body

    expect is_refused_as_broken(first_file) and stored("linux") == [10, 20, 40, 50, 60]
    expect list_suspects(bos).body == suspects
  })
}

test "a reported file may be put back, and isn't refused if it's cleared before it's replaced" {
  with_five_builds(() => {
    find_unusable("linux", [30])
    replace_build("linux", 30, first_file)
    expect is_unusable("linux", 30)
    expect clear("linux", 30).status() == 204
    replace_build("linux", 30, second_file)
    replace_build("linux", 30, first_file)
    expect not is_unusable("linux", 30)
  })
}

test "a file is refused just if a report of it stood as it was replaced" {
  with_five_builds(() => {
    anns = start_hunt("ann", "linux", 10, 50, [(30, "unusable"), (40, "good")])
    expect delete_build("linux", 30).status() == 204
    standing = each("none", "Ann's", "Ann's, repeated", "a copy's", "a copy's of a repeated one")
    if standing.contains("repeated") {
      for _ in 0..2 { expect judge("ann", anns, 30, "unusable").status() == 200 }
    }

    if standing.contains("copy") { expect copy_hunt("bo", anns).status() == 201 }
    if not standing.contains("Ann") { expect take_back("ann", anns, 30).status() == 200 }
    expect put_build("linux", 30, second_file).status() == 201

    expect take_back("ann", anns, 30).status() == 200 and delete_build("linux", 30).status() == 204
    if standing == "none" {
      expect put_build("linux", 30, first_file).status() == 201
    } else {
      expect is_refused_as_broken(first_file)
    }
  })
}

test "each of a change's broken files is refused, even while it's still unusable" {
  with_five_builds(() => {
    find_unusable("linux", [30])
    replace_build("linux", 30, second_file)
    find_unusable("linux", [30])
    replace_build("linux", 30, second_file)
    for contents in ["unreported", "the fourth", "unreported"] {
      replace_build("linux", 30, contents)
    }

    if each(false, true) { expect clear("linux", 30).status() == 204 }
    expect delete_build("linux", 30).status() == 204
    expect is_refused_as_broken(first_file) and is_refused_as_broken(second_file)
  })
}

test "when a reported file races its replacement, it's refused just if it lost" {
  with_five_builds(() => {
    find_unusable("linux", [30])
    expect delete_build("linux", 30).status() == 204
    (first, second) = simulate(
      only: [],
      () => tasks.all(
        () => put_build("linux", 30, first_file).status(),
        () => put_build("linux", 30, second_file).status(),
      ),
    )

    expect [first, second].sorted() == [201, 409] and delete_build("linux", 30).status() == 204
    expect put_build("linux", 30, first_file).status() == first
  })
}

test "whatever fails, a reported file is refused once its replacement has been stored" {
  with_five_builds(() => {
    find_unusable("linux", [30])
    expect delete_build("linux", 30).status() == 204
    _ = simulate(() => put_build("linux", 30, second_file))
    was_replaced = delete_build("linux", 30).status() == 204
    expect is_refused_as_broken(first_file) == was_replaced
  })
}

test "a verdict on a replaced file counts again only once there's a build to try" {
  with_five_builds(() => {
    anns = start_hunt("ann", "linux", 10, 50, [(30, "good"), (40, "bad")])
    expect close_hunt("ann", anns).status() == 200
    mend_and_delete()
    expect delete_build("linux", 40).status() == 204

    cys = copy_hunt("cy", anns).text_at("id")
    before = show_hunt(cys).body
    for verdict in ["good", "bad"] {
      expect is_refused(judge("cy", cys, 30, verdict), 409, "no_build")
      expect show_hunt(cys).body == before
    }

    expect remaining(show_hunt(cys)) == (10, 40) and show_hunt(cys).json_at("doubtful") == "[30]"
    expect judge("cy", cys, 40, "bad").status() == 200

    expect put_build("linux", 30, second_file).status() == 201
    repeated = judge("cy", cys, 30, "good")
    expect answer_is(repeated, 31, 40) and repeated.json_at("doubtful") == "[]"
  })
}

test "nor does it count by way of an unusable report, or of being taken back" {
  with_five_builds(() => {
    anns = start_hunt("ann", "linux", 10, 50, [(30, "good"), (40, "good")])
    mend_and_delete()
    step = if each(false, true) {
      judge("ann", anns, 30, "unusable")
    } else {
      take_back("ann", anns, 30)
    }

    expect step.status() == 200
    expect is_refused(judge("ann", anns, 30, "good"), 409, "no_build")
  })
}

test "an unusable report on a replaced file can't be corrected without a build" {
  with_five_builds(() => {
    anns = start_hunt("ann", "linux", 10, 50, [(30, "unusable"), (20, "bad")])
    replace_build("linux", 30, second_file)
    is_cleared = each(false, true)
    if is_cleared { expect clear("linux", 30).status() == 204 }
    expect delete_build("linux", 30).status() == 204
    expect is_refused(judge("ann", anns, 30, "bad"), 409, "no_build")

    expect put_build("linux", 30, second_file).status() == 201
    expect is_unusable("linux", 30) != is_cleared
    expect judge("ann", anns, 30, "bad").json_at("doubtful") == "[]"
  })
}

test "a verdict on the new file can be corrected after that has gone" {
  with_five_builds(() => {
    find_unusable("linux", [30])
    replace_build("linux", 30, second_file)
    expect clear("linux", 30).status() == 204
    anns = start_hunt("ann", "linux", 10, 50, [(30, each("good", "unusable")), (40, "good")])
    expect delete_build("linux", 30).status() == 204 and take_back("ann", anns, 40).status() == 200
    expect remaining(judge("ann", anns, 30, "bad")) == (10, 30)
  })
}

test "putting the new file back doesn't replace it, though the first is still reported" {
  with_five_builds(() => {
    find_unusable("linux", [30])
    replace_build("linux", 30, second_file)
    anns = start_hunt("ann", "linux", 10, 50, [(30, "unusable"), (20, "bad")])
    replace_build("linux", 30, second_file)
    expect clear("linux", 30).status() == 204
    expect delete_build("linux", 30).status() == 204
    expect judge("ann", anns, 30, "bad").json_at("doubtful") == "[]"
  })
}

test "a verdict that would stay set aside needs no build" {
  with_five_builds(() => {
    anns = start_hunt("ann", "linux", 10, 50, [(30, "bad"), (20, "bad")])
    find_unusable("linux", [30])
    replace_build("linux", 30, second_file)
    expect delete_build("linux", 30).status() == 204
    expect judge("ann", anns, 30, "bad").json_at("doubtful") == "[30]"
    expect take_back("ann", anns, 20).status() == 200
    expect is_refused(judge("ann", anns, 30, "good"), 409, "unusable_build")
  })
}

test "reporting the new file and taking that back doesn't let it stand in for a hunt's end" {
  with_five_builds(() => {
    anns = start_hunt("ann", "linux", 30, 40)
    expect close_hunt("ann", anns).status() == 200
    find_unusable("linux", [30])
    replace_build("linux", 30, second_file)
    expect clear("linux", 30).status() == 204

    bos = copy_hunt("bo", anns).text_at("id")
    expect judge("bo", bos, 30, "unusable").status() == 200
    taken_back = take_back("bo", bos, 30)
    expect taken_back.json_at("doubtful") == "[30]" and taken_back.json_at("answer") == "null"
  })
}

test "a file that had already gone when it was first reported isn't refused" {
  with_five_builds(contents: "a", scene: () => {
    anns = start_hunt("ann", "linux", 10, 50, [(30, "good"), (40, "good")])
    expect delete_build("linux", 30).status() == 204
    expect judge("ann", anns, 30, "unusable").status() == 200
    expect close_hunt("ann", anns).status() == 200

    stock("linux", [30], "b")
    expect clear("linux", 30).status() == 204 and delete_build("linux", 30).status() == 204
    expect put_build("linux", 30, "a").status() == 201 and not is_unusable("linux", 30)
  })
}

test "once a report is repeated with no file stored, the same file ends verdicts but mends nothing" {
  with_five_builds(capacity: 5, contents: "a", scene: () => {
    anns = start_hunt("ann", "linux", 10, 50, [(30, "good"), (40, "bad")])
    expect close_hunt("ann", anns).status() == 200
    bos = start_hunt("bo", "linux", 10, 50, [(30, "unusable"), (40, "good")])
    expect delete_build("linux", 30).status() == 204
    expect judge("bo", bos, 30, "unusable").status() == 200
    expect close_hunt("bo", bos).status() == 200
    restart()

    expect put_build("linux", 30, "a").status() == 201
    expect changes_at(put_build("linux", 60, "a"), "removed") == [30]
    expect put_build("linux", 30, "a").status() == 201 and clear("linux", 30).status() == 204
    expect remaining(show_hunt(anns)) == (10, 40) and show_hunt(anns).json_at("doubtful") == "[30]"
  })
}
