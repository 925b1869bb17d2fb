fn hunt_between(good: Change, bad: Change) -> Hunt { Hunt("ann", "linux", "", Range { good, bad }) }

test "good and bad verdicts narrow the range, and unusable ones don't" {
  var hunt = hunt_between(0, 100)
  hunt.report(50, :unusable)
  expect hunt.remaining(_ => false) == Range { good: 0, bad: 100 }

  hunt.report(25, :good)
  hunt.report(75, :bad)
  hunt.report(10, :good)
  expect hunt.remaining(_ => false) == Range { good: 25, bad: 75 }
}

test "a verdict that's corrected or taken back no longer counts" {
  var hunt = hunt_between(0, 100)
  hunt.report(50, :good)
  hunt.report(50, :bad)
  expect hunt.remaining(_ => false) == Range { good: 0, bad: 50 }

  hunt.report(25, :bad)
  hunt.report(25, :unusable)
  expect hunt.remaining(_ => false) == Range { good: 0, bad: 50 }

  hunt.withdraw(50)
  expect hunt.remaining(_ => false) == Range { good: 0, bad: 100 }
}

test "a verdict that's refused changes nothing" {
  var hunt = hunt_between(10, 100)
  hunt.report(40, :good)
  hunt.report(60, :bad)
  before = copy hunt
  expect hunt.report(70, :good) fails :contradiction
  expect hunt.report(30, :bad) fails :contradiction
  expect hunt.report(each(9, 10, 100, 101), each(Verdict.all)) fails :outside_range
  expect hunt == before
}

test "a closed hunt takes no verdicts, and gives none back" {
  var hunt = hunt_between(0, 100)
  hunt.report(50, :good)
  hunt.close()
  expect hunt.report(75, :good) fails :closed
  expect hunt.withdraw(50) fails :closed
}

test "a hunt that has all the reports it may can still correct one" {
  reports = Map.of_pairs(List.filled_by(max_reports, i => (Change(i + 1), Verdict.unusable)))
  var hunt = Hunt { ..hunt_between(0, 20_000), reports }
  expect hunt.report(15_000, :good) fails :too_many_reports
  hunt.report(5, :good)
  expect hunt.remaining(_ => false).good == 5
}
