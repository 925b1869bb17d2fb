import server/scenarios { becomes_true, count_files_containing, send_sigterm, start }
import ./scenes {
  changes_at, clear, client, close_hunt, delete_build, find_unusable, is_refused, judge, open_hunt,
  put_build, remaining, start_hunt, stock, stored, take_back, thinned_for, with_capacity,
}

with scenarios

test "a full archive thins itself to take an upload, and frees the file" {
  with_capacity(50, () => {
    stock("linux", [0, 40, 50, 60, 100])
    expect client("ann").get("/archive").body == `{"builds":5,"bytes_used":50,"capacity":50}`
    expect count_files_containing("0000000050") == 1

    expect thinned_for("linux", 120) == [50]
    expect stored("linux") == [0, 40, 60, 100, 120]
    expect client("ann").get("/builds/linux/50").status() == 404
    expect becomes_true(1m, () => count_files_containing("0000000050") == 0)
  })
}

test "the upload itself is kept, even if it would be the least missed" {
  with_capacity(40, () => {
    stock("linux", [0, 2, 50, 100, 1])
    expect stored("linux") == [0, 1, 50, 100]
  })
}

test "an open hunt protects its remaining range, on its own platform" {
  with_capacity(80, () => {
    stock("linux", [0, 10, 11, 12, 100])
    stock("mac", [0, 11, 150])
    id = start_hunt("ann", "linux", 10, 100)
    stock("linux", [200])
    expect stored("linux") == [0, 10, 11, 12, 100, 200] and stored("mac") == [0, 150]

    expect judge("ann", id, 11, "good").status() == 200
    stock("linux", [300])
    expect stored("linux") == [0, 11, 12, 100, 200, 300]

    expect close_hunt("ann", id).status() == 200
    stock("linux", [400])
    expect stored("linux") == [0, 12, 100, 200, 300, 400]
  })
}

test "an upload that can't fit is refused, and nothing is removed for it" {
  with_capacity(50, () => {
    stock("linux", [0, 10, 20, 30, 40])
    expect open_hunt("ann", "linux", 20, 40).status() == 201
    expect is_refused(put_build("linux", 50, "eleven long"), 507, "archive_full")
    expect put_build("linux", 50, "a".repeat(51)).status() == 413
    expect put_build("linux", 40, "0000000040").status() == 200
    expect stored("linux") == [0, 10, 20, 30, 40]
  })
}

test "an unusable build goes first once no hunt needs it, and is remembered" {
  with_capacity(50, () => {
    stock("linux", [0, 1, 2, 50, 100])
    id = start_hunt("ann", "linux", 2, 100, [(50, "unusable")])
    expect is_refused(delete_build("linux", 50), 409, "build_in_use")
    expect close_hunt("ann", id).status() == 200

    expect thinned_for("linux", 200) == [50]
    expect is_refused(open_hunt("bo", "linux", 50, 100), 409, "unusable_build")
  })
}

test "mistaken reports can't empty a platform" {
  with_capacity(100, () => {
    stock("linux", [10, 20, 30, 40, 50])
    stock("mac", [11, 12, 13, 14, 15])
    find_unusable("linux", [10, 20, 30, 40, 50])

    for i, (platform, change) in [
      ("linux", 20),
      ("linux", 30),
      ("linux", 40),
      ("mac", 12),
      ("mac", 14),
    ] {
      removed = put_build("mac", 16 + i, "ten bytes!").json_at("removed")
      expect removed == "[\{\"platform\":\"{platform}\",\"change\":{change}}]"
    }

    for change in [10, 50] { expect clear("linux", change).status() == 204 }
    expect open_hunt("bo", "linux", 10, 50).status() == 201
  })
}

test "a platform's oldest or newest build goes only once an upload is beyond it" {
  with_capacity(20, () => {
    stock("linux", [10, 50])
    find_unusable("linux", [10, 50])
    expect is_refused(put_build("mac", 1, "ten bytes!"), 507, "archive_full")
    expect is_refused(put_build("linux", 30, "ten bytes!"), 507, "archive_full")
    expect stored("linux") == [10, 50]

    (uploaded, removed) = each((60, 50), (5, 10))
    expect thinned_for("linux", uploaded) == [removed]
  })
}

test "a range that widens again takes in changes whose builds are gone" {
  with_capacity(50, () => {
    stock("linux", [0, 1, 2, 3, 4])
    id = start_hunt("ann", "linux", 0, 4)
    for change in [1, 2, 3] { expect judge("ann", id, change, "good").status() == 200 }
    stock("linux", [10, 20])
    expect stored("linux") == [0, 3, 4, 10, 20]

    expect remaining(take_back("ann", id, 3)) == (2, 4)
    expect remaining(judge("ann", id, 2, "unusable")) == (1, 4)
    expect changes_at(judge("ann", id, 3, "bad"), "answer.changes") == [2, 3]
  })
}

test "a lower capacity takes effect at the next upload" {
  with_capacity(50, () => {
    stock("linux", [0, 10, 20, 30, 40])
    send_sigterm()
    start(["CAPACITY=30"])
    expect stored("linux").size == 5
    stock("linux", [50])
    expect stored("linux") == [0, 20, 50]
  })
}

test "a maintainer can delete a build that no hunt needs, and upload another in its place" {
  with_capacity(50, () => {
    stock("linux", [0, 10, 20])
    expect open_hunt("ann", "linux", 10, 20).status() == 201
    expect is_refused(delete_build("linux", 10), 409, "build_in_use")
    expect client("ann").delete("/builds/linux/0").status() == 403
    expect delete_build("linux", 0).status() == 204
    expect delete_build("linux", 0).status() == 404
    expect put_build("linux", 0, "mended").status() == 201
  })
}
