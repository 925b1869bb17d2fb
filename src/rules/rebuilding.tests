test "only maintainers mark or unmark" {
  user = each("ann", "ci")
  var before = first_state()
  before.marks.put(("mac", 1), "link error")
  expect is_allowed(user, state => state.marks.put(("mac", 1), "link error")) == (user == "ci")
  expect (broken_rule(before, user, state => state.marks.remove(("mac", 1))) is none)
    == (user == "ci")
}

test "a stored build is never marked unbuildable" {
  expect breaks("never marked", "ci", state => state.marks.put(("linux", 1), "link error"))

  var before = first_state()
  before.marks.put(("mac", 1), "link error")
  ends_mark = each(false, true)
  broken = broken_rule(before, "ci", state => {
    state.builds.put(("mac", 1), build_of("new"))
    if ends_mark { state.marks.remove(("mac", 1)) }
  })

  expect (broken is none) == ends_mark
}

test "only maintainers claim" {
  user = each("ann", "ci")
  expect is_allowed(user, state => add_claim(edit state, 1h)) == (user == "ci")
}

test "a claim is neither replaced nor dropped until its time is up" {
  left = each(0s, 1ms)
  var before = first_state()
  add_claim(edit before, left)
  broken = broken_rule(before, "ci", state => {
    if each(false, true) { add_claim(edit state, 1h) } else { state.claims.remove(("mac", 1)) }
  })

  expect (broken is none) == (left == 0s)
}

test "a stored or marked change has no claim" {
  var before = first_state()
  if each(false, true) { add_claim(edit before, 1h) }
  keeps_claim = each(false, true)
  broken = broken_rule(before, "ci", state => {
    if each(false, true) {
      state.builds.put(("mac", 1), build_of("new"))
    } else {
      state.marks.put(("mac", 1), "link error")
    }

    if keeps_claim { add_claim(edit state, 1h) } else { state.claims.remove(("mac", 1)) }
  })

  expect (broken is none) == not keeps_claim
  expect breaks("has no claim", "ci", state => state.claims.put(("linux", 1), Moment.epoch() + 1h))
}
