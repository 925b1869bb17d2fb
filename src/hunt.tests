pub fn hunt_between(good: Change, bad: Change) -> Hunt {
  Hunt("ann", "linux", "", Range { good, bad })
}

test "good and bad verdicts narrow the range, and unusable ones don't" {
  var hunt = hunt_between(0, 100)
  hunt.report(50, :unusable, _ => false)
  expect hunt.remaining(_ => false) == Range { good: 0, bad: 100 }

  hunt.report(25, :good, _ => false)
  hunt.report(75, :bad, _ => false)
  hunt.report(10, :good, _ => false)
  expect hunt.remaining(_ => false) == Range { good: 25, bad: 75 }
}

test "a verdict that's corrected or taken back no longer counts" {
  var hunt = hunt_between(0, 100)
  hunt.report(50, :good, _ => false)
  hunt.report(50, :bad, _ => false)
  expect hunt.remaining(_ => false) == Range { good: 0, bad: 50 }

  hunt.report(25, :bad, _ => false)
  hunt.report(25, :unusable, _ => false)
  expect hunt.remaining(_ => false) == Range { good: 0, bad: 50 }

  hunt.withdraw(50)
  expect hunt.remaining(_ => false) == Range { good: 0, bad: 100 }
}

test "a verdict that's refused changes nothing" {
  var hunt = hunt_between(10, 100)
  hunt.report(40, :good, _ => false)
  hunt.report(60, :bad, _ => false)
  before = copy hunt
  expect hunt.report(70, :good, _ => false) fails :contradiction
  expect hunt.report(30, :bad, _ => false) fails :contradiction
  expect hunt.report(each(9, 101), each(Verdict.all), _ => false) fails :outside_range
  expect hunt.report(each(10, 100), each(:good, :bad), _ => false) fails :outside_range
  expect hunt == before
}

test "a verdict replaces the set-aside ones that it contradicts, unless one that counts does too" {
  var hunt = hunt_between(0, 100)
  for change in [20, 40, 60] { hunt.report(change, :good, _ => false) }
  hunt.report(80, :bad, _ => false)
  before = copy hunt
  expect hunt.report(30, :bad, change => change == 60) fails :contradiction
  expect hunt == before

  hunt.report(30, :bad, change => change != 30)
  expect hunt.reports.keys().sorted() == [20, 30, 80]
  expect hunt.remaining(_ => false) == Range { good: 20, bad: 30 }
}

test "a closed hunt takes no verdicts, and gives none back" {
  var hunt = hunt_between(0, 100)
  hunt.report(50, :good, _ => false)
  hunt.close()
  expect hunt.report(75, :good, _ => false) fails :closed
  expect hunt.withdraw(50) fails :closed
}

test "a hunt that has all the reports it may can still correct one" {
  reports = Map.of_pairs(List.filled_by(max_reports, i => (Change(i + 1), Verdict.unusable)))
  var hunt = Hunt { ..hunt_between(0, 20_000), reports }
  expect hunt.report(15_000, :good, _ => false) fails :too_many_reports
  expect hunt.report(20_000, :unusable, _ => false) fails :too_many_reports
  hunt.report(5, :good, _ => false)
  expect hunt.remaining(_ => false).good == 5
}
