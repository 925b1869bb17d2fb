import server/scenarios
import ./scenes {
  changes_at, clear, client, close_hunt, is_refused, is_unusable, judge, open_hunt, remaining,
  start_hunt, stock, take_back, with_five_builds, with_two_hunts,
}

with scenarios

test "verdicts narrow only their own hunt, and can be taken back" {
  with_two_hunts((anns, bos) => {
    expect remaining(judge("ann", anns, 40, "bad")) == (10, 40)
    narrowed = judge("ann", anns, 20, "good")
    expect remaining(narrowed) == (20, 40) and changes_at(narrowed, "reports") == [20, 40]
    expect remaining(client("bo").get("/hunts/{bos}")) == (10, 50)
    expect remaining(take_back("ann", anns, 40)) == (20, 50)
  })
}

test "a verdict that can't be right is refused" {
  with_two_hunts((anns, _) => {
    expect judge("ann", anns, 30, "bad").status() == 200
    expect is_refused(judge("ann", anns, 40, "good"), 409, "contradiction")
    expect is_refused(judge("ann", anns, 10, "good"), 409, "outside_range")
    expect is_refused(judge("ann", anns, 9, "unusable"), 409, "outside_range")
    expect is_refused(judge("ann", anns, 25, "good"), 409, "no_build")
    expect judge("ann", anns, 20, "fine").status() == 400
    for other in ["bo", "ci"] {
      expect is_refused(judge(other, anns, 20, "good"), 403, "not_yours")
      expect is_refused(take_back(other, anns, 30), 403, "not_yours")
    }

    expect remaining(close_hunt("ann", anns)) == (10, 30)
    expect is_refused(judge("ann", anns, 20, "good"), 409, "hunt_closed")
    expect is_refused(judge("ann", anns, 50, "unusable"), 409, "hunt_closed")
    expect is_refused(take_back("ann", anns, 30), 409, "hunt_closed")
  })
}

test "nobody can call a build good or bad once it's found unusable" {
  with_two_hunts((anns, bos) => {
    expect remaining(judge("bo", bos, 30, "unusable")) == (10, 50)
    expect close_hunt("bo", bos).status() == 200
    expect is_unusable("linux", 30)

    for verdict in ["good", "bad"] {
      expect is_refused(judge("ann", anns, 30, verdict), 409, "unusable_build")
    }

    expect is_refused(open_hunt("ann", "linux", 30, 50), 409, "unusable_build")
    expect is_refused(open_hunt("ann", "linux", 10, 30), 409, "unusable_build")

    stock("mac", [30])
    expect open_hunt("ann", "mac", 10, 30).status() == 201
  })
}

test "a build is usable again once all who reported it take that back" {
  with_two_hunts((anns, bos) => {
    expect judge("ann", anns, 30, "unusable").status() == 200
    expect judge("bo", bos, 30, "unusable").status() == 200
    expect is_refused(judge("ann", anns, 30, "good"), 409, "unusable_build")
    expect take_back("bo", bos, 30).status() == 200
    expect is_refused(judge("bo", bos, 30, "good"), 409, "unusable_build")
    expect remaining(judge("ann", anns, 30, "good")) == (30, 50)
    expect remaining(judge("bo", bos, 30, "bad")) == (10, 30)
  })
}

test "a maintainer can say that a build is usable after all" {
  with_two_hunts((anns, bos) => {
    expect judge("bo", bos, 30, "unusable").status() == 200
    expect client("ann").delete("/builds/linux/30/unusable").status() == 403
    expect clear("linux", 30).status() == 204
    expect remaining(judge("ann", anns, 30, "good")) == (30, 50)
  })
}

test "a report that was cleared makes its build unusable again if it's repeated" {
  with_two_hunts((_, bos) => {
    expect judge("bo", bos, 30, "unusable").status() == 200
    expect clear("linux", 30).status() == 204
    expect judge("bo", bos, 20, "good").status() == 200
    expect not is_unusable("linux", 30)

    expect judge("bo", bos, 30, "unusable").status() == 200
    expect is_unusable("linux", 30)
  })
}

test "a verdict that's set aside can be repeated, or corrected to unusable" {
  with_two_hunts((anns, bos) => {
    expect judge("ann", anns, 30, "good").json_at("doubtful") == "[]"
    expect judge("bo", bos, 30, "unusable").status() == 200

    repeated = judge("ann", anns, 30, "good")
    expect remaining(repeated) == (10, 50) and repeated.json_at("doubtful") == "[30]"
    corrected = judge("ann", anns, 30, "unusable")
    expect remaining(corrected) == (10, 50) and corrected.json_at("doubtful") == "[]"
  })
}

test "a verdict that's wrong in several ways gets the refusal that comes first" {
  with_five_builds(contents: "a", scene: () => {
    anns = start_hunt("ann", "linux", 10, 50, [(30, "bad")])
    _ = start_hunt("bo", "linux", 10, 50, [(40, "unusable")])
    for change in [40, 45] {
      expect is_refused(judge("ann", anns, change, "good"), 409, "contradiction")
    }

    expect is_refused(judge("ann", anns, 55, "good"), 409, "outside_range")
    expect close_hunt("ann", anns).status() == 200
    expect is_refused(judge("ann", anns, 55, "good"), 409, "hunt_closed")
    expect is_refused(judge("bo", anns, 55, "good"), 403, "not_yours")
  })
}
