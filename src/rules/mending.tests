fn list_as_broken(edit state: State, files: [Text]) {
  state.broken_files.put(("linux", 4), files.map(it => build_of(it).file.sha256))
}

test "a file is broken for good just if it's replaced while it's reported" {
  var before = state_without_4()
  list_as_broken(edit before, ["older"])
  contents = each("first", "other")
  files: List<Text> = each(["older"], ["first"], ["older", "first"], ["older", "first", "third"])
  broken = broken_rule(before, "ci", state => {
    state.builds.put(("linux", 4), build_of(contents))
    if contents == "other" { state.editions.put(("linux", 4), 1) }
    list_as_broken(edit state, files)
  })

  expect (broken is none)
    == (files == if contents == "first" { ["older"] } else { ["older", "first"] })
  expect broken_rule(before, "ci", state => list_as_broken(edit state, ["older", "first"]))
    is not none
  expect broken_rule(before, "ci", state => state.broken_files.remove(("linux", 4))) is not none
}

test "a broken file is never stored again" {
  var before = state_without_4()
  remove_bos_finding(edit before)
  list_as_broken(edit before, ["first"])
  platform: Platform = each("linux", "mac")
  contents = each("first", "other")
  broken = broken_rule(before, "ci", state => state.builds.put((platform, 4), build_of(contents)))
  expect (broken is not none) == (platform == "linux" and contents == "first")
}

test "an edition ends just when its unusable build is replaced" {
  contents = each("first", "other")
  ends_edition = each(false, true)
  broken = broken_rule(state_without_4(), "ci", state => {
    state.builds.put(("linux", 4), build_of(contents))
    if ends_edition { state.editions.put(("linux", 4), 1) }
    if contents == "other" { list_as_broken(edit state, ["first"]) }
  })

  expect (broken is none) == (ends_edition == (contents == "other"))
  expect breaks("an edition ends", "ci", state => state.editions.put(("linux", 4), 1))

  var before = first_state()
  before.editions.put(("linux", 4), 1)
  expect broken_rule(before, "ci", state => state.editions.remove(("linux", 4))) is not none
}

test "a hunt tries only the latest edition, while it's stored and usable" {
  var before = first_state()
  report(edit before, "open", 3, :good)
  for change in [2, 3] { before.editions.put(("linux", change), 1) }
  is_usable = each(false, true)
  if not is_usable {
    before.findings.put(("linux", 3, "x"), Finding { engineer: "bo" })
  }

  is_stored = each(false, true)
  if not is_stored { before.builds.remove(("linux", 3)) }

  change: Change = each(2, 3)
  edition = each(1, 2)
  broken = broken_rule(before, "ann", state => {
    _ = state.hunts.update("open", hunt => hunt.set_edition_tried(change, edition))
  })

  // The hunt was opened with 2, so it can't have tried that since.
  expect (broken is none) == (is_stored and is_usable and change == 3 and edition == 1)
}

test "an unusable report may be of the latest edition, unless it's on one of the hunt's ends" {
  var before = first_state()
  change: Change = each(2, 3)
  before.editions.put(("linux", change), 1)
  broken = broken_rule(before, "ann", state => {
    report_with_finding(edit state, "open", change)
    _ = state.hunts.update("open", hunt => hunt.set_edition_tried(change, 1))
  })

  expect (broken is none) == (change == 3)
}
