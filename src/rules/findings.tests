test "only its engineer or a maintainer takes back a finding" {
  user = each("ann", "bo", "ci")
  rule = "only its engineer or a maintainer takes back"
  expect breaks(rule, user, state => remove_bos_finding(edit state)) == (user == "ann")
  forged = Finding { engineer: "bo" }
  expect breaks(rule, user, state => state.findings.put(("linux", 5, "x"), forged))
    == (user != "bo")
}

test "an unusable report makes its build unusable" {
  rule = "an unusable report makes its build unusable"
  expect is_allowed("ann", state => report_with_finding(edit state, "open", 3))
  expect breaks(rule, "ann", state => report(edit state, "open", 3, :unusable))

  // Bo's finding won't do for Ann's report, since he may take it back.
  expect breaks(rule, "ann", state => report(edit state, "open", 4, :unusable))
}

test "a finding stands only while its report does" {
  rule = "a finding stands only while its report does"
  key: (Platform, Change, Text) = each(("linux", 5, "bo's"), ("mac", 4, "bo's"), ("linux", 4, "x"))
  expect breaks(rule, "bo", state => state.findings.put(key, Finding { engineer: "bo" }))
  expect breaks(rule, "bo", state => withdraw(edit state, "bo's", 4))
  expect is_allowed("bo", state => {
    withdraw(edit state, "bo's", 4)
    remove_bos_finding(edit state)
  })
}

test "a finding goes only with its report, or when it's cleared" {
  rule = "a finding goes only with its report"
  expect breaks(rule, "bo", state => remove_bos_finding(edit state))
  expect is_allowed("ci", state => remove_bos_finding(edit state))
  expect breaks(rule, "ci", state => {
    remove_bos_finding(edit state)
    if each(false, true) {
      state.builds.remove(("linux", 9))
    } else {
      _ = state.hunts.update("bo's", it => it.close())
    }
  })
}

test "a clearing takes all of a build's findings" {
  var before = first_state()
  report_with_finding(edit before, "open", 4)
  expect broken_rule(before, "ci", state => remove_bos_finding(edit state)) is not none
  expect broken_rule(before, "ci", state => _ = state.findings.remove_range(:under(("linux", 4))))
    is none
}

test "a hunt whose finding was cleared can go on" {
  var before = first_state()
  remove_bos_finding(edit before)
  expect broken_rule(before, "bo", state => report(edit state, "bo's", 5, :good)) is none
}

test "a build is cleared only while it's stored, though its report can always be taken back" {
  broken = broken_rule(state_without_4(), "ci", state => remove_bos_finding(edit state))
  expect broken is some(rule) and rule.contains("cleared only while it's stored")

  taken_back = broken_rule(state_without_4(), "bo", state => {
    withdraw(edit state, "bo's", 4)
    remove_bos_finding(edit state)
  })

  expect taken_back is none
}

test "a change to a mark or a claim can't pass for a clearing" {
  expect breaks("a finding goes only with its report", "ci", state => {
    remove_bos_finding(edit state)
    if each(false, true) {
      state.marks.put(("mac", 1), "link error")
    } else {
      add_claim(edit state, 1h)
    }
  })
}
