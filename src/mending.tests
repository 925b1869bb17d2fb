// What becomes of a broken file, and of the one that takes its place.
import server/scenarios
import ./scenes {
  anns_hunt, changes_at, clear, close_hunt, delete_build, find_unusable, is_unusable, judge,
  open_hunt, put_build, replace_build, restart, take_back, with_five_builds,
}

with scenarios

const first_file = "0000000030"  // what 30 is stocked with
const second_file = "mended 030"

fn thinned_for(change: Int) -> List<Int> {
  changes_at(put_build("linux", change, "ten bytes!"), "removed")
}

test "a mended build isn't thinned until it's cleared" {
  with_five_builds(capacity: 50, scene: () => {
    find_unusable(30)
    replace_build(30, second_file)
    restart()
    expect thinned_for(60) == [50] and is_unusable(30)
    clear(30)
    expect thinned_for(31) == [30]
  })
}

test "a build isn't spared if the same file was put back, or the new one is reported" {
  with_five_builds(capacity: 50, scene: () => {
    find_unusable(30)
    contents = each(first_file, second_file)
    replace_build(30, contents)
    if contents == second_file { find_unusable(30) }
    restart()
    expect thinned_for(60) == [30]
  })
}

test "a mended build can be deleted, and is spared again if it's put back" {
  with_five_builds(capacity: 50, scene: () => {
    find_unusable(30)
    for _ in 0..2 { replace_build(30, second_file) }
    expect thinned_for(60) == [50]
  })
}

test "a mended build is spared again once its own report is taken back" {
  with_five_builds(capacity: 50, scene: () => {
    find_unusable(30)
    replace_build(30, second_file)
    bos = open_hunt("bo", "linux", 10, 50).text_at("id")
    expect judge("bo", bos, 30, "unusable").status() == 200
    expect take_back("bo", bos, 30).status() == 200 and close_hunt("bo", bos).status() == 200
    expect thinned_for(60) == [50]
  })
}

test "any file mends a build that was reported once it had gone" {
  with_five_builds(capacity: 50, scene: () => {
    anns = anns_hunt([(30, "good"), (40, "good")])
    expect delete_build(30) == 204 and judge("ann", anns, 30, "unusable").status() == 200
    expect close_hunt("ann", anns).status() == 200
    expect put_build("linux", 30, each(first_file, second_file)).status() == 201
    expect thinned_for(60) == [50]
  })
}
