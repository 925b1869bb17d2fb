// These tests break each rule in `State.rules` on purpose. The routes never do, so nothing else
// would notice if a rule were weakened or removed.
import ./hunt { Verdict }

fn build_of(contents: Str) -> Build {
  Build { file: attachments.fake_file(contents), uploaded_at: Moment.epoch() }
}

fn hunt_of(engineer: Str, good: Change, bad: Change) -> Hunt {
  Hunt(engineer, "linux", "", Range { good, bad })
}

// There are builds of changes 1 to 9, Bo found 4 unusable, and Ann has an open hunt from 2 to 6 and
// a closed one.
fn first_state() -> State {
  var state = State {}, closed = hunt_of("ann", 1, 9)
  for change in 1..=9 { state.builds.insert(("linux", change), build_of("first")) }
  closed.close()
  state.hunts.insert("closed", closed)
  state.hunts.insert("open", hunt_of("ann", 2, 6))
  state.findings.insert(("linux", 4, "bo's"), Finding { engineer: "bo" })
  state
}

fn is_allowed(user: Str, make_edit: fn(edit State)) -> Bool {
  is_allowed_from(first_state(), user, make_edit)
}

// Returns whether the rules let `user` make this edit. "ci" is a maintainer.
fn is_allowed_from(before: State, user: Str, make_edit: fn(edit State)) -> Bool {
  role = if user == "ci" { access.maintainer_role } else { 0 }
  var after = copy before, tx = saved_state.fake_tx(user, Moment.epoch(), role)
  make_edit(edit after)
  saved_state.run_rules(before, after, edit tx)
  tx.broken_rule is none
}

fn report(edit state: State, change: Change, verdict: Verdict) {
  _ = state.hunts.update("open", hunt => hunt.report(change, verdict, _ => false)) catch _ {
    panic("it's refused")
  }
}

test "only maintainers add or remove builds, and nobody replaces one" {
  user = each("ann", "ci")
  expect is_allowed(user, state => state.builds.remove(("linux", 9))) == (user == "ci")
  expect is_allowed(user, state => state.builds.put(("mac", 9), build_of("new"))) == (user == "ci")
  expect not is_allowed(user, state => state.builds.put(("linux", 9), build_of("second")))
}

test "a build in an open hunt's range is never removed" {
  change = each(1..10)
  expect is_allowed("ci", state => state.builds.remove(("linux", change)))
    == (change < 2 or change > 6)
}

test "nor is one that an open hunt's range has widened to" {
  var before = first_state()
  report(edit before, 5, :bad)
  expect is_allowed_from(before, "ci", state => state.builds.remove(("linux", 6)))

  before.findings.insert(("linux", 5, "bo's"), Finding { engineer: "bo" })
  expect not is_allowed_from(before, "ci", state => state.builds.remove(("linux", 6)))
}

test "only its engineer changes a hunt, though a maintainer may close it" {
  user = each("ann", "bo", "ci")
  expect is_allowed(user, state => report(edit state, 3, :good)) == (user == "ann")
  expect is_allowed(user, state => state.hunts.put("new", hunt_of("ann", 1, 2))) == (user == "ann")
  expect is_allowed(user, state => _ = state.hunts.update("open", it => it.close()))
    == (user != "bo")
  expect not is_allowed(user, state => state.hunts.put("open", hunt_of("bo", 2, 6)))
  expect not is_allowed(user, state => state.hunts.remove("open"))
}

test "a closed hunt never changes" {
  expect not is_allowed("ann", state => state.hunts.put("closed", hunt_of("ann", 1, 9)))
}

test "an unusable build is never called good or bad" {
  verdict = each(Verdict.all)
  expect is_allowed("ann", state => report(edit state, 4, verdict)) == (verdict is :unusable)
  expect not is_allowed("ann", state => state.hunts.put("new", hunt_of("ann", 4, 9)))
  expect not is_allowed("ann", state => state.hunts.put("new", hunt_of("ann", 1, 4)))
}

test "only its engineer or a maintainer takes back a finding" {
  user = each("ann", "bo", "ci")
  expect is_allowed(user, state => state.findings.remove(("linux", 4, "bo's"))) == (user != "ann")
  forged = Finding { engineer: "bo" }
  expect is_allowed(user, state => state.findings.put(("linux", 5, "x"), forged)) == (user == "bo")
}
