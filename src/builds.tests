import server/scenarios { anonymous, power_loss, start }
import ./scenes {
  changes_at, client, is_refused, put_build, stock, stored, with_five_builds, with_server,
}

with scenarios

test "an upload survives a power loss, can be repeated, and is never replaced" {
  with_server(() => {
    first = put_build("linux", 7, "abc")
    expect first.status() == 201 and first.int_at("build.size") == 3
    expect first.text_at("build.sha256")
      == "ba7816bf8f01cfea414140de5dae2223b00361a396177a9cb410ff61f20015ad"

    power_loss()
    start([])
    expect put_build("linux", 7, "abc").status() == 200
    expect is_refused(put_build("linux", 7, "abd"), 409, "build_exists")
    expect put_build("mac", 7, "abd").status() == 201
  })
}

test "only a maintainer may upload" {
  with_server(() => {
    expect anonymous().call_with_bytes("PUT", "/builds/linux/1", "abc").status() == 401
    expect client("eve").call_with_bytes("PUT", "/builds/linux/1", "abc").status() == 401
    expect client("ann").call_with_bytes("PUT", "/builds/linux/1", "abc").status() == 403
  })
}

test "a build needs contents, a platform and a change" {
  with_server(() => {
    expect is_refused(put_build("linux", 1, ""), 400, "empty_build")
    expect put_build("Linux", 1, "abc").status() == 404
    expect put_build("linux", -1, "abc").status() == 404
    expect put_build("linux", 1_000_000_000_000_000, "abc").status() == 404
  })
}

test "an engineer downloads exactly what was uploaded" {
  with_server(() => {
    contents: List<u8> = [0x7f, 0, 0xff, 0xfe, 10]
    expect client("ci").call_with_bytes("PUT", "/builds/linux/7", contents).status() == 201
    expect client("ann").get("/builds/linux/7").bytes() == contents
    expect client("ann").get("/builds/mac/7").status() == 404
    expect anonymous().get("/builds/linux/7").status() == 401
  })
}

test "a platform's builds are listed in order, a page at a time" {
  with_server(() => {
    stock("linux", [100, 9, 10])
    stock("linux-arm", [5, 200])
    expect stored("linux") == [9, 10, 100] and stored("mac") == []

    first = client("ann").get("/builds/linux?limit=2")
    expect changes_at(first, "builds") == [9, 10] and first.int_at("next") == 100
    last = client("ann").get("/builds/linux?limit=1&from=100")
    expect changes_at(last, "builds") == [100] and last.json_at("next") == "null"
  })
}

test "a download is resumed only with the ETag of the latest upload" {
  with_five_builds(contents: "a", scene: () => {
    stock("linux", [60], "abcdef")
    ranged = client("ann").with_header("range", "bytes=2-")
    whole = ranged.get("/builds/linux/60")
    expect whole.status() == 200 and whole.body == "abcdef"

    resuming = ranged.with_header("if-range", whole.header("etag"))
    rest = resuming.get("/builds/linux/60")
    expect rest.status() == 206 and rest.body == "cdef"

    expect put_build("linux", 60, "abcdef").status() == 200
    again = resuming.get("/builds/linux/60")
    expect again.status() == 200 and again.body == "abcdef"
  })
}
