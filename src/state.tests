// Helpers for the tests in rules/, which break each of the store's rules on purpose. The routes
// never do, so nothing else would notice if a rule were weakened or removed.

fn build_of(contents: Str) -> Build {
  Build { file: attachments.fake_file(contents), uploaded_at: Moment.epoch() }
}

fn hunt_of(engineer: Str, good: Change, bad: Change) -> Hunt {
  Hunt(engineer, "linux", "", Range { good, bad })
}

// There are builds of changes 1 to 9. Ann has an open hunt from 2 to 6 and a closed one, and Bo
// found 4 unusable in a hunt from 3 to 6.
fn first_state() -> State {
  var state = State {}, closed = hunt_of("ann", 1, 9)
  for change in 1..=9 { state.builds.insert(("linux", change), build_of("first")) }
  closed.close()
  state.hunts.insert("closed", closed)
  state.hunts.insert("open", hunt_of("ann", 2, 6))
  state.hunts.insert("bo's", hunt_of("bo", 3, 6))
  report_with_finding(edit state, "bo's", 4)
  state
}

// Returns the first rule that `user` breaks by making this edit. "ci" is a maintainer.
fn broken_rule(before: State, user: Str, make_edit: fn(edit State)) -> Text? {
  role = if user == "ci" { access.maintainer_role } else { 0 }
  var after = copy before, tx = saved_state.fake_tx(user, Moment.epoch(), role)
  make_edit(edit after)

  // There's room for the first state's nine builds, and one more.
  with settings.Given = settings.give(Capacity { bytes: 50 }) {
    saved_state.run_rules(before, after, edit tx)
  }

  "{try tx.broken_rule}"
}

fn is_allowed(user: Str, make_edit: fn(edit State)) -> Bool {
  broken_rule(first_state(), user, make_edit) is none
}

fn breaks(rule: Str, user: Str, make_edit: fn(edit State)) -> Bool {
  broken_rule(first_state(), user, make_edit) is some(broken) and broken.contains(rule)
}

// These two edit only the hunt, and leave the findings as they were.
fn report(edit state: State, id: Str, change: Change, verdict: Verdict) {
  _ = state.hunts.update(id, hunt => hunt.report(change, verdict, _ => false)) catch _ {
    panic("it's refused")
  }
}

fn withdraw(edit state: State, id: Str, change: Change) {
  _ = state.hunts.update(id, hunt => hunt.withdraw(change)) catch _ { panic("it's refused") }
}

fn report_with_finding(edit state: State, id: Str, change: Change) {
  report(edit state, id, change, :unusable)
  hunt = state.hunts.get(id) else panic("there's such a hunt")
  state.findings.put(("linux", change, id), Finding { engineer: hunt.engineer })
}

fn turn_rebuilding_on(edit state: State, id: Str) {
  _ = state.hunts.update(id, hunt => hunt.set_rebuilding(true)) catch _ { panic("it's refused") }
}

fn remove_bos_finding(edit state: State) { state.findings.remove(("linux", 4, "bo's")) }

// The build of 4 has been deleted. Bo's finding is of a file that held "first".
fn state_without_4() -> State {
  var state = first_state()
  sha256 = copy build_of("first").file.sha256
  state.findings.put(("linux", 4, "bo's"), Finding { engineer: "bo", sha256 })
  state.builds.remove(("linux", 4))
  state
}

// The tests' changes are all made at the epoch.
fn add_claim(edit state: State, left: Duration) {
  state.claims.put(("mac", 1), Moment.epoch() + left)
}
