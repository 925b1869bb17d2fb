import server/scenarios { anonymous, power_loss, start }
import ./scenes { client, is_refused, put_build, with_server }

with scenarios

test "an upload survives a power loss, can be repeated, and is never replaced" {
  with_server(() => {
    first = put_build("linux", 7, "abc")
    expect first.status() == 201 and first.int_at("size") == 3
    expect first.text_at("sha256")
      == "ba7816bf8f01cfea414140de5dae2223b00361a396177a9cb410ff61f20015ad"

    power_loss()
    start([])
    expect put_build("linux", 7, "abc").status() == 200
    expect is_refused(put_build("linux", 7, "abd"), 409, "build_exists")
    expect put_build("mac", 7, "abd").status() == 201
  })
}

test "only a maintainer may upload" {
  with_server(() => {
    expect anonymous().call_with_bytes("PUT", "/builds/linux/1", "abc").status() == 401
    expect client("eve").call_with_bytes("PUT", "/builds/linux/1", "abc").status() == 401
    expect client("ann").call_with_bytes("PUT", "/builds/linux/1", "abc").status() == 403
  })
}

test "a build needs contents, a platform and a change" {
  with_server(() => {
    expect is_refused(put_build("linux", 1, ""), 400, "empty_build")
    expect put_build("Linux", 1, "abc").status() == 404
    expect put_build("linux", -1, "abc").status() == 404
    expect put_build("linux", 1_000_000_000_000_000, "abc").status() == 404
  })
}
