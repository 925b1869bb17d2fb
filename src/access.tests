import server/scenarios { as_user, start }
import ./scenes { client, start_hunt, with_five_builds }

test "a name in both lists is one person, and each token has its own role" with scenarios {
  with_five_builds(contents: "a", scene: () => {
    second_token = "ann-fedcba9876543210"
    start(["MAINTAINER_TOKENS=ann:{second_token}"])
    as_maintainer = as_user("ann").with_header("authorization", "Bearer {second_token}")

    id = start_hunt("ann", "linux", 10, 50)
    expect as_maintainer.put("/hunts/{id}/reports/30", `{"verdict":"good"}`).status() == 200
    expect client("ann").call_with_bytes("PUT", "/builds/linux/60", "a").status() == 403
    expect as_maintainer.call_with_bytes("PUT", "/builds/linux/60", "a").status() == 201
  })
}
