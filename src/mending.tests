// What becomes of a broken file, and of the one that takes its place.
import tasks
import server/scenarios { becomes_true, count_files_containing }
import ./scenes {
  anns_hunt, answers_31_to_40, remaining, ask, awaited, claim_for, client, copy_hunt, is_refused,
  mark, show_hunt, stock, stored, changes_at, clear, close_hunt, delete_build, find_unusable,
  is_unusable, judge, open_hunt, put_build, replace_build, restart, take_back, with_five_builds,
}

with scenarios

const first_file = "0000000030"  // what 30 is stocked with
const second_file = "mended 030"

fn thinned_for(change: Int) -> List<Int> {
  changes_at(put_build("linux", change, "ten bytes!"), "removed")
}

test "a mended build isn't thinned until it's cleared" {
  with_five_builds(capacity: 50, scene: () => {
    find_unusable(30)
    replace_build(30, second_file)
    restart()
    expect thinned_for(60) == [50] and is_unusable(30)
    clear(30)
    expect thinned_for(31) == [30]
  })
}

test "a build isn't spared if the same file was put back, or the new one is reported" {
  with_five_builds(capacity: 50, scene: () => {
    find_unusable(30)
    contents = each(first_file, second_file)
    replace_build(30, contents)
    if contents == second_file { find_unusable(30) }
    restart()
    expect thinned_for(60) == [30]
  })
}

test "a mended build can be deleted, and is spared again if it's put back" {
  with_five_builds(capacity: 50, scene: () => {
    find_unusable(30)
    for _ in 0..2 { replace_build(30, second_file) }
    expect thinned_for(60) == [50]
  })
}

test "a mended build is spared again once its own report is taken back" {
  with_five_builds(capacity: 50, scene: () => {
    find_unusable(30)
    replace_build(30, second_file)
    bos = open_hunt("bo", "linux", 10, 50).text_at("id")
    expect judge("bo", bos, 30, "unusable").status() == 200
    expect take_back("bo", bos, 30).status() == 200 and close_hunt("bo", bos).status() == 200
    expect thinned_for(60) == [50]
  })
}

test "any file mends a build that was reported once it had gone" {
  with_five_builds(capacity: 50, scene: () => {
    anns = anns_hunt([(30, "good"), (40, "good")])
    expect delete_build(30) == 204 and judge("ann", anns, 30, "unusable").status() == 200
    expect close_hunt("ann", anns).status() == 200
    expect put_build("linux", 30, each(first_file, second_file)).status() == 201
    expect thinned_for(60) == [50]
  })
}

fn is_broken(contents: Str) -> Bool {
  is_refused(put_build("linux", 30, contents), 409, "broken_file")
}

// Cy reports 30 unusable, and a maintainer replaces it, clears it and deletes it.
fn mend_and_delete() {
  find_unusable(30)
  replace_build(30, second_file)
  clear(30)
  expect delete_build(30) == 204
}

test "a file that was replaced while it was reported is never stored there again" {
  with_five_builds(() => {
    mend_and_delete()
    bos = ask("bo", "linux", 29, 31)
    expect claim_for("linux", 3600).int_at("change") == 30
    listed = client("ci").get("/rebuilds/linux").body
    restart()

    expect is_broken(first_file)
    expect awaited("linux") == [30] and client("ci").get("/rebuilds/linux").body == listed
    expect becomes_true(1m, () => count_files_containing(first_file) == 0)
    expect put_build("mac", 30, first_file).status() == 201
    expect put_build("linux", 60, first_file).status() == 201

    expect put_build("linux", 30, second_file).status() == 201
    expect show_hunt(bos).int_at("suggestion.change") == 30
    expect is_refused(put_build("linux", 30, first_file), 409, "build_exists")
  })
}

test "a broken file's refusal thins nothing, and leaves a mark as it was" {
  with_five_builds(capacity: 50, scene: () => {
    mend_and_delete()
    stock("linux", [60])
    expect mark("linux", 30, "link error").status() == 204
    bos = open_hunt("bo", "linux", each(10, 29), 60).text_at("id")  // From 10, nothing may go.
    suspects = client("bo").get("/hunts/{bos}/suspects").body

    expect is_broken(first_file) and stored("linux") == [10, 20, 40, 50, 60]
    expect client("bo").get("/hunts/{bos}/suspects").body == suspects
  })
}

test "a reported file may be put back, and isn't refused if it's cleared before it's replaced" {
  with_five_builds(() => {
    find_unusable(30)
    replace_build(30, first_file)
    expect is_unusable(30)
    clear(30)
    replace_build(30, second_file)
    replace_build(30, first_file)
    expect not is_unusable(30)
  })
}

test "a file is refused just if a report of it stood as it was replaced" {
  with_five_builds(() => {
    anns = anns_hunt([(30, "unusable"), (40, "good")])
    expect delete_build(30) == 204
    standing = each("none", "Ann's", "Ann's, repeated", "a copy's", "a copy's of a repeated one")
    if standing.contains("repeated") {
      for _ in 0..2 { expect judge("ann", anns, 30, "unusable").status() == 200 }
    }

    if standing.contains("copy") { expect copy_hunt("bo", anns).status() == 201 }
    if not standing.contains("Ann") { expect take_back("ann", anns, 30).status() == 200 }
    expect put_build("linux", 30, second_file).status() == 201

    expect take_back("ann", anns, 30).status() == 200 and delete_build(30) == 204
    if standing == "none" {
      expect put_build("linux", 30, first_file).status() == 201
    } else {
      expect is_broken(first_file)
    }
  })
}

test "each of a change's broken files is refused, even while it's still unusable" {
  with_five_builds(() => {
    find_unusable(30)
    replace_build(30, second_file)
    find_unusable(30)
    replace_build(30, second_file)
    for contents in ["unreported", "the fourth", "unreported"] { replace_build(30, contents) }
    if each(false, true) { clear(30) }
    expect delete_build(30) == 204 and is_broken(first_file) and is_broken(second_file)
  })
}

test "when a reported file races its replacement, it's refused just if it lost" {
  with_five_builds(() => {
    find_unusable(30)
    expect delete_build(30) == 204
    (first, second) = simulate(
      only: [],
      () => tasks.all(
        () => put_build("linux", 30, first_file).status(),
        () => put_build("linux", 30, second_file).status(),
      ),
    )

    expect [first, second].sorted() == [201, 409] and delete_build(30) == 204
    expect put_build("linux", 30, first_file).status() == first
  })
}

test "whatever fails, a reported file is refused once its replacement has been stored" {
  with_five_builds(() => {
    find_unusable(30)
    expect delete_build(30) == 204
    _ = simulate(() => put_build("linux", 30, second_file))
    was_replaced = delete_build(30) == 204
    expect is_broken(first_file) == was_replaced
  })
}

test "a verdict on a replaced file counts again only once there's a build to try" {
  with_five_builds(() => {
    anns = anns_hunt([(30, "good"), (40, "bad")])
    expect close_hunt("ann", anns).status() == 200
    mend_and_delete()
    expect delete_build(40) == 204

    cys = copy_hunt("cy", anns).text_at("id")
    before = show_hunt(cys).body
    for verdict in ["good", "bad"] {
      expect is_refused(judge("cy", cys, 30, verdict), 409, "no_build")
      expect show_hunt(cys).body == before
    }

    expect remaining(show_hunt(cys)) == (10, 40) and show_hunt(cys).json_at("doubtful") == "[30]"
    expect judge("cy", cys, 40, "bad").status() == 200

    expect put_build("linux", 30, second_file).status() == 201
    repeated = judge("cy", cys, 30, "good")
    expect answers_31_to_40(repeated) and repeated.json_at("doubtful") == "[]"
  })
}

test "nor does it count by way of an unusable report, or of being taken back" {
  with_five_builds(() => {
    anns = anns_hunt([(30, "good"), (40, "good")])
    mend_and_delete()
    step = if each(false, true) {
      judge("ann", anns, 30, "unusable")
    } else {
      take_back("ann", anns, 30)
    }

    expect step.status() == 200
    expect is_refused(judge("ann", anns, 30, "good"), 409, "no_build")
  })
}

test "an unusable report on a replaced file can't be corrected without a build" {
  with_five_builds(() => {
    anns = anns_hunt([(30, "unusable"), (20, "bad")])
    replace_build(30, second_file)
    is_cleared = each(false, true)
    if is_cleared { clear(30) }
    expect delete_build(30) == 204
    expect is_refused(judge("ann", anns, 30, "bad"), 409, "no_build")

    expect put_build("linux", 30, second_file).status() == 201 and is_unusable(30) != is_cleared
    expect judge("ann", anns, 30, "bad").json_at("doubtful") == "[]"
  })
}

test "a verdict on the new file can be corrected after that has gone" {
  with_five_builds(() => {
    find_unusable(30)
    replace_build(30, second_file)
    clear(30)
    anns = anns_hunt([(30, each("good", "unusable")), (40, "good")])
    expect delete_build(30) == 204 and take_back("ann", anns, 40).status() == 200
    expect remaining(judge("ann", anns, 30, "bad")) == (10, 30)
  })
}

test "putting the new file back doesn't replace it, though the first is still reported" {
  with_five_builds(() => {
    find_unusable(30)
    replace_build(30, second_file)
    anns = anns_hunt([(30, "unusable"), (20, "bad")])
    replace_build(30, second_file)
    clear(30)
    expect delete_build(30) == 204
    expect judge("ann", anns, 30, "bad").json_at("doubtful") == "[]"
  })
}

test "a verdict that would stay set aside needs no build" {
  with_five_builds(() => {
    anns = anns_hunt([(30, "bad"), (20, "bad")])
    find_unusable(30)
    replace_build(30, second_file)
    expect delete_build(30) == 204
    expect judge("ann", anns, 30, "bad").json_at("doubtful") == "[30]"
    expect take_back("ann", anns, 20).status() == 200
    expect is_refused(judge("ann", anns, 30, "good"), 409, "unusable_build")
  })
}

test "reporting the new file and taking that back doesn't let it stand in for a hunt's end" {
  with_five_builds(() => {
    anns = open_hunt("ann", "linux", 30, 40).text_at("id")
    expect close_hunt("ann", anns).status() == 200
    find_unusable(30)
    replace_build(30, second_file)
    clear(30)

    bos = copy_hunt("bo", anns).text_at("id")
    expect judge("bo", bos, 30, "unusable").status() == 200
    taken_back = take_back("bo", bos, 30)
    expect taken_back.json_at("doubtful") == "[30]" and taken_back.json_at("answer") == "null"
  })
}
