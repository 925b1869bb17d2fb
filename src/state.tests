// These tests break each rule in `State.rules` on purpose. The routes never do, so nothing else
// would notice if a rule were weakened or removed.
import ./hunt { Verdict }

// There's room for the first state's nine builds, and one more.
with settings.Given = settings.give(Capacity { bytes: 50 })

fn build_of(contents: Str) -> Build {
  Build { file: attachments.fake_file(contents), uploaded_at: Moment.epoch() }
}

fn hunt_of(engineer: Str, good: Change, bad: Change) -> Hunt {
  Hunt(engineer, "linux", "", Range { good, bad })
}

// There are builds of changes 1 to 9. Ann has an open hunt from 2 to 6 and a closed one, and Bo
// found 4 unusable in a hunt from 3 to 6.
fn first_state() -> State {
  var state = State {}, closed = hunt_of("ann", 1, 9)
  for change in 1..=9 { state.builds.insert(("linux", change), build_of("first")) }
  closed.close()
  state.hunts.insert("closed", closed)
  state.hunts.insert("open", hunt_of("ann", 2, 6))
  state.hunts.insert("bo's", hunt_of("bo", 3, 6))
  find_unusable(edit state, "bo's", 4)
  state
}

// Returns the first rule that `user` breaks by making this edit. "ci" is a maintainer.
fn broken_rule(before: State, user: Str, make_edit: fn(edit State)) -> Text? {
  role = if user == "ci" { access.maintainer_role } else { 0 }
  var after = copy before, tx = saved_state.fake_tx(user, Moment.epoch(), role)
  make_edit(edit after)
  saved_state.run_rules(before, after, edit tx)
  "{try tx.broken_rule}"
}

fn is_allowed(user: Str, make_edit: fn(edit State)) -> Bool {
  broken_rule(first_state(), user, make_edit) is none
}

fn breaks(rule: Str, user: Str, make_edit: fn(edit State)) -> Bool {
  broken_rule(first_state(), user, make_edit) is some(broken) and broken.contains(rule)
}

// These two edit only the hunt, and leave the findings as they were.
fn report(edit state: State, id: Str, change: Change, verdict: Verdict) {
  _ = state.hunts.update(id, hunt => hunt.report(change, verdict, _ => false)) catch _ {
    panic("it's refused")
  }
}

fn withdraw(edit state: State, id: Str, change: Change) {
  _ = state.hunts.update(id, hunt => hunt.withdraw(change)) catch _ { panic("it's refused") }
}

fn find_unusable(edit state: State, id: Str, change: Change) {
  report(edit state, id, change, :unusable)
  hunt = state.hunts.get(id) else panic("there's such a hunt")
  state.findings.put(("linux", change, id), Finding { engineer: hunt.engineer })
}

fn turn_rebuilding_on(edit state: State, id: Str) {
  _ = state.hunts.update(id, hunt => hunt.set_rebuilding(true)) catch _ { panic("it's refused") }
}

fn remove_bos_finding(edit state: State) { state.findings.remove(("linux", 4, "bo's")) }

test "only maintainers add or remove builds, and nobody replaces one" {
  user = each("ann", "ci")
  expect is_allowed(user, state => state.builds.remove(("linux", 9))) == (user == "ci")
  expect is_allowed(user, state => state.builds.put(("mac", 9), build_of("new"))) == (user == "ci")
  expect not is_allowed(user, state => state.builds.put(("linux", 9), build_of("second")))
}

test "a stored build may get a fresh copy of its bytes, and nothing else" {
  var before = first_state()
  before.builds.insert(("mac", 1), build_of("a".repeat(50)))  // It's now over its capacity.
  key: (Platform, Change) = ("linux", 4)  // This is hunted, and its finding has no hash.
  expect broken_rule(before, "ci", state => state.builds.put(key, build_of("first"))) is none

  later = Build { ..build_of("first"), uploaded_at: Moment.epoch() + 1s }
  broken = broken_rule(before, "ci", state => state.builds.put(key, each(build_of("other"), later)))
  expect broken is some(rule) and rule.contains("bytes never change")
}

test "a new build leaves the archive within its capacity" {
  expect is_allowed("ci", state => state.builds.put(("mac", 9), build_of("fifth")))
  expect breaks("capacity", "ci", state => state.builds.put(("mac", 9), build_of("eighth")))
  expect is_allowed("ci", state => {
    state.builds.put(("mac", 9), build_of("ten bytes!"))
    state.builds.remove(("linux", 8))
  })
}

test "an archive that's over its capacity may lose builds, but gains one only if it then fits" {
  var before = first_state()
  before.builds.insert(("mac", 1), build_of("a".repeat(50)))
  expect broken_rule(before, "ci", state => state.builds.remove(("linux", 9))) is none

  removed: (Platform, Change) = each(("linux", 8), ("mac", 1))
  broken = broken_rule(before, "ci", state => {
    state.builds.remove(removed)
    state.builds.put(("mac", 0), build_of("a"))
    state.builds.put(("mac", 2), build_of("a"))
  })

  expect (broken is none) == (removed.0 == "mac")
}

test "a build in an open hunt's range is never removed" {
  change = each(1..10)
  expect is_allowed("ci", state => state.builds.remove(("linux", change)))
    == (change < 2 or change > 6)
}

test "nor is one that an open hunt's range has widened to" {
  var before = first_state()
  report(edit before, "open", 5, :bad)
  report(edit before, "bo's", 5, :bad)
  expect broken_rule(before, "ci", state => state.builds.remove(("linux", 6))) is none

  find_unusable(edit before, "bo's", 5)
  _ = before.hunts.update("bo's", it => it.close())
  expect broken_rule(before, "ci", state => state.builds.remove(("linux", 6))) is not none
}

test "thinning keeps a platform's oldest and newest builds, counting the upload" {
  removed: Change = each(1, 8, 9)
  uploaded: (Platform, Change) = each(("linux", 0), ("linux", 10), ("arm", 0), ("mac", 10))
  is_broken = breaks("oldest and newest", "ci", state => {
    state.builds.remove(("linux", removed))
    state.builds.put(uploaded, build_of("new"))
  })

  expect is_broken != ((removed, uploaded) is (8, _) | (1, ("linux", 0)) | (9, ("linux", 10)))
}

test "only its engineer changes a hunt, though a maintainer may close it" {
  user = each("ann", "bo", "ci")
  expect is_allowed(user, state => report(edit state, "open", 3, :good)) == (user == "ann")
  expect is_allowed(user, state => state.hunts.put("new", hunt_of("ann", 1, 2))) == (user == "ann")
  expect is_allowed(user, state => _ = state.hunts.update("open", it => it.close()))
    == (user != "bo")
  expect is_allowed(user, state => turn_rebuilding_on(edit state, "open")) == (user == "ann")
  expect not is_allowed(user, state => state.hunts.put("open", hunt_of("bo", 2, 6)))
  expect not is_allowed(user, state => state.hunts.remove("open"))
}

test "a closed hunt never changes" {
  expect not is_allowed("ann", state => state.hunts.put("closed", hunt_of("ann", 1, 9)))
}

test "an unusable build is never called good or bad" {
  verdict = each(Verdict.good, Verdict.bad)
  expect not is_allowed("ann", state => report(edit state, "open", 4, verdict))
  expect is_allowed("ann", state => find_unusable(edit state, "open", 4))
  expect not is_allowed("ann", state => state.hunts.put("new", hunt_of("ann", 4, 9)))
  expect not is_allowed("ann", state => state.hunts.put("new", hunt_of("ann", 1, 4)))
}

test "a new verdict drops only set-aside ones" {
  var before = first_state()
  report(edit before, "open", 3, :bad)
  is_set_aside = each(false, true)
  if is_set_aside {
    before.hunts.insert("other", hunt_of("bo", 1, 9))
    find_unusable(edit before, "other", 3)
  }

  // This is a route that tells the hunt that every build is unusable.
  broken = broken_rule(before, "ann", state => {
    _ = state.hunts.update("open", hunt => hunt.report(5, :good, _ => true)) catch _ {
      panic("it's refused")
    }
  })

  expect (broken is none) == is_set_aside
  expect broken_rule(before, "ann", state => withdraw(edit state, "open", 3)) is none
}

test "only its engineer or a maintainer takes back a finding" {
  user = each("ann", "bo", "ci")
  rule = "only its engineer or a maintainer takes back"
  expect breaks(rule, user, state => remove_bos_finding(edit state)) == (user == "ann")
  forged = Finding { engineer: "bo" }
  expect breaks(rule, user, state => state.findings.put(("linux", 5, "x"), forged))
    == (user != "bo")
}

test "an unusable report makes its build unusable" {
  rule = "an unusable report makes its build unusable"
  expect is_allowed("ann", state => find_unusable(edit state, "open", 3))
  expect breaks(rule, "ann", state => report(edit state, "open", 3, :unusable))

  // Bo's finding won't do for Ann's report, since he may take it back.
  expect breaks(rule, "ann", state => report(edit state, "open", 4, :unusable))
}

test "a finding stands only while its report does" {
  rule = "a finding stands only while its report does"
  key: (Platform, Change, Text) = each(("linux", 5, "bo's"), ("mac", 4, "bo's"), ("linux", 4, "x"))
  expect breaks(rule, "bo", state => state.findings.put(key, Finding { engineer: "bo" }))
  expect breaks(rule, "bo", state => withdraw(edit state, "bo's", 4))
  expect is_allowed("bo", state => {
    withdraw(edit state, "bo's", 4)
    remove_bos_finding(edit state)
  })
}

test "a finding goes only with its report, or when it's cleared" {
  rule = "a finding goes only with its report"
  expect breaks(rule, "bo", state => remove_bos_finding(edit state))
  expect is_allowed("ci", state => remove_bos_finding(edit state))
  expect breaks(rule, "ci", state => {
    remove_bos_finding(edit state)
    if each(false, true) {
      state.builds.remove(("linux", 9))
    } else {
      _ = state.hunts.update("bo's", it => it.close())
    }
  })
}

test "a clearing takes all of a build's findings" {
  var before = first_state()
  find_unusable(edit before, "open", 4)
  expect broken_rule(before, "ci", state => remove_bos_finding(edit state)) is not none
  expect broken_rule(before, "ci", state => _ = state.findings.remove_range(:under(("linux", 4))))
    is none
}

test "a hunt whose finding was cleared can go on" {
  var before = first_state()
  remove_bos_finding(edit before)
  expect broken_rule(before, "bo", state => report(edit state, "bo's", 5, :good)) is none
}

// The build of 4 has been deleted. Bo's finding is of a file that held "first".
fn state_without_4() -> State {
  var state = first_state()
  sha256 = copy build_of("first").file.sha256
  state.findings.put(("linux", 4, "bo's"), Finding { engineer: "bo", sha256 })
  state.builds.remove(("linux", 4))
  state
}

test "a build is cleared only while it's stored, though its report can always be taken back" {
  broken = broken_rule(state_without_4(), "ci", state => remove_bos_finding(edit state))
  expect broken is some(rule) and rule.contains("cleared only while it's stored")

  taken_back = broken_rule(state_without_4(), "bo", state => {
    withdraw(edit state, "bo's", 4)
    remove_bos_finding(edit state)
  })

  expect taken_back is none
}

fn list_as_broken(edit state: State, files: [Text]) {
  state.broken_files.put(("linux", 4), files.map(it => build_of(it).file.sha256))
}

test "a file is broken for good just if it's replaced while it's reported" {
  var before = state_without_4()
  list_as_broken(edit before, ["older"])
  contents = each("first", "other")
  files: List<Text> = each(["older"], ["first"], ["older", "first"], ["older", "first", "third"])
  broken = broken_rule(before, "ci", state => {
    state.builds.put(("linux", 4), build_of(contents))
    if contents == "other" { state.editions.put(("linux", 4), 1) }
    list_as_broken(edit state, files)
  })

  expect (broken is none)
    == (files == if contents == "first" { ["older"] } else { ["older", "first"] })
  expect broken_rule(before, "ci", state => list_as_broken(edit state, ["older", "first"]))
    is not none
  expect broken_rule(before, "ci", state => state.broken_files.remove(("linux", 4))) is not none
}

test "a broken file is never stored again" {
  var before = state_without_4()
  remove_bos_finding(edit before)
  list_as_broken(edit before, ["first"])
  platform: Platform = each("linux", "mac")
  contents = each("first", "other")
  broken = broken_rule(before, "ci", state => state.builds.put((platform, 4), build_of(contents)))
  expect (broken is not none) == (platform == "linux" and contents == "first")
}

test "an edition ends just when its unusable build is replaced" {
  contents = each("first", "other")
  ends_edition = each(false, true)
  broken = broken_rule(state_without_4(), "ci", state => {
    state.builds.put(("linux", 4), build_of(contents))
    if ends_edition { state.editions.put(("linux", 4), 1) }
    if contents == "other" { list_as_broken(edit state, ["first"]) }
  })

  expect (broken is none) == (ends_edition == (contents == "other"))
  expect breaks("an edition ends", "ci", state => state.editions.put(("linux", 4), 1))

  var before = first_state()
  before.editions.put(("linux", 4), 1)
  expect broken_rule(before, "ci", state => state.editions.remove(("linux", 4))) is not none
}

test "thinning spares a mended build, though a maintainer may delete it" {
  var before = state_without_4()
  for id in ["open", "bo's"] { _ = before.hunts.update(id, it => it.close()) }
  contents = each("first", "other")
  before.builds.put(("linux", 4), build_of(contents))

  // A finding with no hash may be of the stored file, unless another has been uploaded since.
  has_hash = each(false, true)
  if not has_hash {
    before.findings.put(("linux", 4, "bo's"), Finding { engineer: "bo" })
  }

  if contents == "other" { before.editions.put(("linux", 4), 1) }

  is_thinned = each(false, true)
  broken = broken_rule(before, "ci", state => {
    state.builds.remove(("linux", 4))
    if is_thinned { state.builds.put(("mac", 1), build_of("new")) }
  })

  expect (broken is not none) == (is_thinned and contents == "other")
}

test "a hunt tries only the latest edition, while it's stored and usable" {
  var before = first_state()
  report(edit before, "open", 3, :good)
  for change in [2, 3] { before.editions.put(("linux", change), 1) }
  is_usable = each(false, true)
  if not is_usable {
    before.findings.put(("linux", 3, "x"), Finding { engineer: "bo" })
  }

  is_stored = each(false, true)
  if not is_stored { before.builds.remove(("linux", 3)) }

  change: Change = each(2, 3)
  edition = each(1, 2)
  broken = broken_rule(before, "ann", state => {
    _ = state.hunts.update("open", hunt => hunt.set_edition_tried(change, edition))
  })

  // The hunt was opened with 2, so it can't have tried that since.
  expect (broken is none) == (is_stored and is_usable and change == 3 and edition == 1)
}

test "an unusable report may be of the latest edition, unless it's on one of the hunt's ends" {
  var before = first_state()
  change: Change = each(2, 3)
  before.editions.put(("linux", change), 1)
  broken = broken_rule(before, "ann", state => {
    find_unusable(edit state, "open", change)
    _ = state.hunts.update("open", hunt => hunt.set_edition_tried(change, 1))
  })

  expect (broken is none) == (change == 3)
}

test "a new verdict or hunt is never on an earlier edition" {
  var before = first_state()
  before.editions.put(("linux", 3), 1)
  expect broken_rule(before, "ann", state => report(edit state, "open", 3, :good)) is not none
  expect broken_rule(before, "ann", state => state.hunts.put("new", hunt_of("ann", 3, 9)))
    is not none
}

fn copy_for_cy(edit state: State, from: Str) {
  original = state.hunts.get(from) else panic("there's such a hunt")
  state.hunts.insert("cy's", original.copy_for("cy", from))
}

const faithful = "a copy begins just as its original stands"

test "a copy has its original's verdicts, on the same files" {
  var before = first_state()
  report(edit before, "open", 4, :good)  // This is set aside.
  _ = before.hunts.update("open", hunt => hunt.set_edition_tried(2, 1))
  before.editions.put(("linux", 2), 2)
  expect broken_rule(before, "cy", state => copy_for_cy(edit state, "open")) is none

  broken = broken_rule(before, "cy", state => {
    copy_for_cy(edit state, "open")
    match each(0..3) {
      0 => report(edit state, "cy's", 5, :bad)
      1 => withdraw(edit state, "cy's", 4)
      else => _ = state.hunts.update("cy's", hunt => hunt.set_edition_tried(2, 2))
    }
  })

  expect broken is some(rule) and rule.contains(faithful)
}

test "a hunt can't pass for a copy of another" {
  forged = each(
    hunt_of("ann", 2, 6).copy_for("cy", "nothing"),
    hunt_of("ann", 4, 6).copy_for("cy", "open"),
    Hunt("ann", "mac", "", Range { good: 2, bad: 6 }).copy_for("cy", "open"),
  )

  expect breaks(faithful, "cy", state => state.hunts.insert("cy's", forged))
}

test "a copy has just its original's findings, of the same files" {
  var before = state_without_4()
  is_cleared = each(false, true)
  if is_cleared { remove_bos_finding(edit before) }

  contents = each("", "first", "other")  // There's no finding for "".
  broken = broken_rule(before, "cy", state => {
    copy_for_cy(edit state, "bo's")
    finding = Finding { engineer: "cy", sha256: build_of(contents).file.sha256 }
    if contents != "" { state.findings.put(("linux", 4, "cy's"), finding) }
  })

  expect (broken is none) == (contents == if is_cleared { "" } else { "first" })
}

test "a hunt and its copy never change together" {
  rule = "a hunt and its copy never change together"
  var before = first_state()
  before.hunts.insert("cy's own", hunt_of("cy", 2, 6))
  copied = broken_rule(before, "cy", state => {
    copy_for_cy(edit state, "cy's own")
    _ = state.hunts.update("cy's own", it => it.close())
  })

  expect copied is some(broken) and broken.contains(rule)

  copy_for_cy(edit before, "cy's own")
  ids: List<Text> = each(["cy's"], ["cy's own"], ["cy's", "cy's own"])
  reported = broken_rule(before, "cy", state => {
    for id in ids { report(edit state, id, 3, :good) }
  })

  expect (reported is none) == (ids.size == 1)
}

test "a copy's own verdicts are held to the rules, as any hunt's are" {
  var before = first_state()
  copy_for_cy(edit before, "open")
  expect broken_rule(before, "cy", state => report(edit state, "cy's", 5, :good)) is none
  expect broken_rule(before, "cy", state => report(edit state, "cy's", 4, each(Verdict.all)))
    is not none
}

test "only maintainers mark or unmark" {
  user = each("ann", "ci")
  var before = first_state()
  before.marks.put(("mac", 1), "link error")
  expect is_allowed(user, state => state.marks.put(("mac", 1), "link error")) == (user == "ci")
  expect (broken_rule(before, user, state => state.marks.remove(("mac", 1))) is none)
    == (user == "ci")
}

test "a stored build is never marked unbuildable" {
  expect breaks("never marked", "ci", state => state.marks.put(("linux", 1), "link error"))

  var before = first_state()
  before.marks.put(("mac", 1), "link error")
  ends_mark = each(false, true)
  broken = broken_rule(before, "ci", state => {
    state.builds.put(("mac", 1), build_of("new"))
    if ends_mark { state.marks.remove(("mac", 1)) }
  })

  expect (broken is none) == ends_mark
}

test "a change to a mark or a claim can't pass for a clearing" {
  expect breaks("a finding goes only with its report", "ci", state => {
    remove_bos_finding(edit state)
    if each(false, true) {
      state.marks.put(("mac", 1), "link error")
    } else {
      add_claim(edit state, 1h)
    }
  })
}

// The tests' changes are all made at the epoch.
fn add_claim(edit state: State, left: Duration) {
  state.claims.put(("mac", 1), Moment.epoch() + left)
}

test "only maintainers claim" {
  user = each("ann", "ci")
  expect is_allowed(user, state => add_claim(edit state, 1h)) == (user == "ci")
}

test "a claim is neither replaced nor dropped until its time is up" {
  left = each(0s, 1ms)
  var before = first_state()
  add_claim(edit before, left)
  broken = broken_rule(before, "ci", state => {
    if each(false, true) { add_claim(edit state, 1h) } else { state.claims.remove(("mac", 1)) }
  })

  expect (broken is none) == (left == 0s)
}

test "a stored or marked change has no claim" {
  var before = first_state()
  if each(false, true) { add_claim(edit before, 1h) }
  keeps_claim = each(false, true)
  broken = broken_rule(before, "ci", state => {
    if each(false, true) {
      state.builds.put(("mac", 1), build_of("new"))
    } else {
      state.marks.put(("mac", 1), "link error")
    }

    if keeps_claim { add_claim(edit state, 1h) } else { state.claims.remove(("mac", 1)) }
  })

  expect (broken is none) == not keeps_claim
  expect breaks("has no claim", "ci", state => state.claims.put(("linux", 1), Moment.epoch() + 1h))
}
