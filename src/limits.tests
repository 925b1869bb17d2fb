// The limits on hunts and builds, set low. slow/full_limits.py reaches the real ones.
import tasks
import server/scenarios { becomes_true, count_files_containing }
import ./scenes {
  client, close_hunt, copy_hunt, delete_build, is_refused, open_hunt, put_build, restart,
  start_hunt, stock, stored, thinned_for, with_low_limits,
}

with scenarios

fn open_and_close(name: Str) {
  expect close_hunt(name, start_hunt(name, "linux", 10, 20)).status() == 200
}

test "closed hunts count toward an engineer's limit in all, also after a restart" {
  with_low_limits(1000, () => {
    stock("linux", [10, 20])
    for _ in 0..3 { open_and_close("ann") }
    expect is_refused(open_hunt("ann", "linux", 10, 20), 409, "too_many_hunts")

    restart()
    expect is_refused(open_hunt("ann", "linux", 10, 20), 409, "too_many_hunts")
    expect client("ann").get("/hunts").int_at("hunts.size") == 3
    expect open_hunt("bo", "linux", 10, 20).status() == 201
  })
}

test "of two hunts that race for an engineer's last, only one is opened" {
  with_low_limits(1000, () => {
    stock("linux", [10, 20])
    for _ in 0..2 { open_and_close("ann") }
    statuses =
      simulate(only: [], () => tasks.map_index(2, _ => open_hunt("ann", "linux", 10, 20).status()))
    expect statuses.sorted() == [201, 409]
  })
}

test "a copy counts toward its caller's limits, and not those of the original's engineer" {
  with_low_limits(1000, () => {
    stock("linux", [10, 20])
    anns = start_hunt("ann", "linux", 10, 20)
    copies = List.filled_by(2, _ => copy_hunt("bo", anns).text_at("id"))
    expect is_refused(copy_hunt("bo", anns), 409, "too_many_open_hunts")
    expect is_refused(open_hunt("bo", "linux", 10, 20), 409, "too_many_open_hunts")

    for id in copies { expect close_hunt("bo", id).status() == 200 }
    open_and_close("bo")
    expect is_refused(copy_hunt("bo", anns), 409, "too_many_hunts")
    expect copy_hunt("bo", "nothing").status() == 404
    expect copy_hunt("ann", anns).status() == 201
  })
}

test "of two copies that race for an engineer's last hunt, only one is made" {
  with_low_limits(1000, () => {
    stock("linux", [10, 20])
    id = start_hunt("ann", "linux", 10, 20)
    statuses = simulate(only: [], () => tasks.map_index(2, _ => copy_hunt("ann", id).status()))
    expect statuses.sorted() == [201, 409]
  })
}

test "an archive with all the builds it may have takes another only once one is deleted" {
  with_low_limits(1000, () => {
    stock("linux", [0, 10, 20])
    stock("mac", [10])
    expect is_refused(put_build("linux", 30, "one too many"), 507, "too_many_files")
    expect stored("linux") == [0, 10, 20]
    expect becomes_true(1m, () => count_files_containing("one too many") == 0)
    expect put_build("linux", 20, "0000000020").status() == 200

    expect delete_build("mac", 10).status() == 204
    stock("linux", [30])
    expect stored("linux") == [0, 10, 20, 30]
  })
}

test "it still takes an upload that the capacity makes it thin for" {
  with_low_limits(40, () => {
    stock("linux", [0, 10, 20, 100])
    expect thinned_for("linux", 200) == [10]
    expect stored("linux") == [0, 20, 100, 200]
  })
}

test "of two uploads that race for the last place, only one is stored" {
  with_low_limits(1000, () => {
    stock("linux", [0, 10, 20])
    statuses =
      simulate(only: [], () => tasks.map_index(2, i => put_build("linux", 30 + i, "abc").status()))
    expect statuses.sorted() == [201, 507]
    expect stored("linux") == [0, 10, 20, if statuses[0] == 201 { 30 } else { 31 }]
  })
}
