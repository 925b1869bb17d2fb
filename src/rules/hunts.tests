test "only its engineer changes a hunt, though a maintainer may close it" {
  user = each("ann", "bo", "ci")
  expect is_allowed(user, state => report(edit state, "open", 3, :good)) == (user == "ann")
  expect is_allowed(user, state => state.hunts.put("new", hunt_of("ann", 1, 2))) == (user == "ann")
  expect is_allowed(user, state => _ = state.hunts.update("open", it => it.close()))
    == (user != "bo")
  expect is_allowed(user, state => turn_rebuilding_on(edit state, "open")) == (user == "ann")
  expect not is_allowed(user, state => state.hunts.put("open", hunt_of("bo", 2, 6)))
  expect not is_allowed(user, state => state.hunts.remove("open"))
}

test "a closed hunt never changes" {
  expect not is_allowed("ann", state => state.hunts.put("closed", hunt_of("ann", 1, 9)))
}

test "an unusable build is never called good or bad" {
  verdict = each(Verdict.good, Verdict.bad)
  expect not is_allowed("ann", state => report(edit state, "open", 4, verdict))
  expect is_allowed("ann", state => report_with_finding(edit state, "open", 4))
  expect not is_allowed("ann", state => state.hunts.put("new", hunt_of("ann", 4, 9)))
  expect not is_allowed("ann", state => state.hunts.put("new", hunt_of("ann", 1, 4)))
}

test "a new verdict drops only set-aside ones" {
  var before = first_state()
  report(edit before, "open", 3, :bad)
  is_set_aside = each(false, true)
  if is_set_aside {
    before.hunts.insert("other", hunt_of("bo", 1, 9))
    report_with_finding(edit before, "other", 3)
  }

  // This is a route that tells the hunt that every build is unusable.
  broken = broken_rule(before, "ann", state => {
    _ = state.hunts.update("open", hunt => hunt.report(5, :good, _ => true)) catch _ {
      panic("it's refused")
    }
  })

  expect (broken is none) == is_set_aside
  expect broken_rule(before, "ann", state => withdraw(edit state, "open", 3)) is none
}

test "a new verdict or hunt is never on an earlier edition" {
  var before = first_state()
  before.editions.put(("linux", 3), 1)
  expect broken_rule(before, "ann", state => report(edit state, "open", 3, :good)) is not none
  expect broken_rule(before, "ann", state => state.hunts.put("new", hunt_of("ann", 3, 9)))
    is not none
}

fn copy_for_cy(edit state: State, from: Str) {
  original = state.hunts.get(from) else panic("there's such a hunt")
  state.hunts.insert("cy's", original.copy_for("cy", from))
}

const faithful = "a copy begins just as its original stands"

test "a copy has its original's verdicts, on the same files" {
  var before = first_state()
  report(edit before, "open", 4, :good)  // This is set aside.
  _ = before.hunts.update("open", hunt => hunt.set_edition_tried(2, 1))
  before.editions.put(("linux", 2), 2)
  expect broken_rule(before, "cy", state => copy_for_cy(edit state, "open")) is none

  broken = broken_rule(before, "cy", state => {
    copy_for_cy(edit state, "open")
    match each(0..3) {
      0 => report(edit state, "cy's", 5, :bad)
      1 => withdraw(edit state, "cy's", 4)
      else => _ = state.hunts.update("cy's", hunt => hunt.set_edition_tried(2, 2))
    }
  })

  expect broken is some(rule) and rule.contains(faithful)
}

test "a hunt can't pass for a copy of another" {
  forged = each(
    hunt_of("ann", 2, 6).copy_for("cy", "nothing"),
    hunt_of("ann", 4, 6).copy_for("cy", "open"),
    Hunt("ann", "mac", "", Range { good: 2, bad: 6 }).copy_for("cy", "open"),
  )

  expect breaks(faithful, "cy", state => state.hunts.insert("cy's", forged))
}

test "a copy has just its original's findings, of the same files" {
  var before = state_without_4()
  is_cleared = each(false, true)
  if is_cleared { remove_bos_finding(edit before) }

  contents = each("", "first", "other")  // There's no finding for "".
  broken = broken_rule(before, "cy", state => {
    copy_for_cy(edit state, "bo's")
    finding = Finding { engineer: "cy", sha256: build_of(contents).file.sha256 }
    if contents != "" { state.findings.put(("linux", 4, "cy's"), finding) }
  })

  expect (broken is none) == (contents == if is_cleared { "" } else { "first" })
}

test "a hunt and its copy never change together" {
  rule = "a hunt and its copy never change together"
  var before = first_state()
  before.hunts.insert("cy's own", hunt_of("cy", 2, 6))
  copied = broken_rule(before, "cy", state => {
    copy_for_cy(edit state, "cy's own")
    _ = state.hunts.update("cy's own", it => it.close())
  })

  expect copied is some(broken) and broken.contains(rule)

  copy_for_cy(edit before, "cy's own")
  ids: List<Text> = each(["cy's"], ["cy's own"], ["cy's", "cy's own"])
  reported = broken_rule(before, "cy", state => {
    for id in ids { report(edit state, id, 3, :good) }
  })

  expect (reported is none) == (ids.size == 1)
}

test "a copy's own verdicts are held to the rules, as any hunt's are" {
  var before = first_state()
  copy_for_cy(edit before, "open")
  expect broken_rule(before, "cy", state => report(edit state, "cy's", 5, :good)) is none
  expect broken_rule(before, "cy", state => report(edit state, "cy's", 4, each(Verdict.all)))
    is not none
}
