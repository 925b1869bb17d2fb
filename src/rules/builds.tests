test "only maintainers add or remove builds, and nobody replaces one" {
  user = each("ann", "ci")
  expect is_allowed(user, state => state.builds.remove(("linux", 9))) == (user == "ci")
  expect is_allowed(user, state => state.builds.put(("mac", 9), build_of("new"))) == (user == "ci")
  expect not is_allowed(user, state => state.builds.put(("linux", 9), build_of("second")))
}

test "a stored build may get a fresh copy of its bytes, and nothing else" {
  var before = first_state()
  before.builds.insert(("mac", 1), build_of("a".repeat(50)))  // It's now over its capacity.
  key: (Platform, Change) = ("linux", 4)  // This is hunted, and its finding has no hash.
  expect broken_rule(before, "ci", state => state.builds.put(key, build_of("first"))) is none

  later = Build { ..build_of("first"), uploaded_at: Moment.epoch() + 1s }
  broken = broken_rule(before, "ci", state => state.builds.put(key, each(build_of("other"), later)))
  expect broken is some(rule) and rule.contains("bytes never change")
}

test "a new build leaves the archive within its capacity" {
  expect is_allowed("ci", state => state.builds.put(("mac", 9), build_of("fifth")))
  expect breaks("capacity", "ci", state => state.builds.put(("mac", 9), build_of("eighth")))
  expect is_allowed("ci", state => {
    state.builds.put(("mac", 9), build_of("ten bytes!"))
    state.builds.remove(("linux", 8))
  })
}

test "an archive that's over its capacity may lose builds, but gains one only if it then fits" {
  var before = first_state()
  before.builds.insert(("mac", 1), build_of("a".repeat(50)))
  expect broken_rule(before, "ci", state => state.builds.remove(("linux", 9))) is none

  removed: (Platform, Change) = each(("linux", 8), ("mac", 1))
  broken = broken_rule(before, "ci", state => {
    state.builds.remove(removed)
    state.builds.put(("mac", 0), build_of("a"))
    state.builds.put(("mac", 2), build_of("a"))
  })

  expect (broken is none) == (removed.0 == "mac")
}

test "a build in an open hunt's range is never removed" {
  change = each(1..10)
  expect is_allowed("ci", state => state.builds.remove(("linux", change)))
    == (change < 2 or change > 6)
}

test "nor is one that an open hunt's range has widened to" {
  var before = first_state()
  report(edit before, "open", 5, :bad)
  report(edit before, "bo's", 5, :bad)
  expect broken_rule(before, "ci", state => state.builds.remove(("linux", 6))) is none

  report_with_finding(edit before, "bo's", 5)
  _ = before.hunts.update("bo's", it => it.close())
  expect broken_rule(before, "ci", state => state.builds.remove(("linux", 6))) is not none
}

test "thinning keeps a platform's oldest and newest builds, counting the upload" {
  removed: Change = each(1, 8, 9)
  uploaded: (Platform, Change) = each(("linux", 0), ("linux", 10), ("arm", 0), ("mac", 10))
  is_broken = breaks("oldest and newest", "ci", state => {
    state.builds.remove(("linux", removed))
    state.builds.put(uploaded, build_of("new"))
  })

  expect is_broken != ((removed, uploaded) is (8, _) | (1, ("linux", 0)) | (9, ("linux", 10)))
}

test "thinning spares a mended build, though a maintainer may delete it" {
  var before = state_without_4()
  for id in ["open", "bo's"] { _ = before.hunts.update(id, it => it.close()) }
  contents = each("first", "other")
  before.builds.put(("linux", 4), build_of(contents))

  // A finding with no hash may be of the stored file, unless another has been uploaded since.
  has_hash = each(false, true)
  if not has_hash {
    before.findings.put(("linux", 4, "bo's"), Finding { engineer: "bo" })
  }

  if contents == "other" { before.editions.put(("linux", 4), 1) }

  is_thinned = each(false, true)
  broken = broken_rule(before, "ci", state => {
    state.builds.remove(("linux", 4))
    if is_thinned { state.builds.put(("mac", 1), build_of("new")) }
  })

  expect (broken is not none) == (is_thinned and contents == "other")
}
