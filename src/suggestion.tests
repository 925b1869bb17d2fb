import ./hunt { Verdict, hunt_between }

fn suggest(hunt: Hunt, usable: [Change]) -> Change? {
  best(hunt, hunt.remaining(_ => false), usable)
}

test "the suggestion splits the changes most evenly, however the builds are spread" {
  hunt = hunt_between(0, 100)
  expect suggest(hunt, [1, 2, 3, 4, 70]) == 70
  expect suggest(hunt, [60, 99, 40]) == 40
  expect suggest(hunt, [0, 100, 200]) is none and suggest(hunt, []) is none
}

test "the suggestion keeps away from a build that the hunt couldn't use" {
  var hunt = hunt_between(0, 100)
  hunt.report(50, :unusable, _ => false)
  expect suggest(hunt, [10, 25, 49, 51, 90]) == 25
  expect suggest(hunt, [50, 51]) == 51
  expect suggest(hunt, [50]) is none
}

test "a change whose verdict is set aside still counts as tried" {
  var hunt = hunt_between(0, 100)
  hunt.report(50, each(Verdict.good, Verdict.bad), _ => false)
  expect best(hunt, hunt.remaining(change => change == 50), [10, 25, 49, 51, 90]) == 25
}

// Hunts among 1,023 builds, and returns how many it tried.
fn tries_to_find(culprit: Int, is_broken: fn(Int) -> Bool) -> Int {
  builds = List.filled_by(1023, i => Change(i + 1))
  var hunt = hunt_between(0, 1024)
  while suggest(hunt, builds) is some(change) {
    hunt.report(
      change,
      if is_broken(change) { :unusable } else if change < culprit { :good } else { :bad },
      _ => false,
    )
  }

  expect hunt.remaining(_ => false) == Range { good: culprit - 1, bad: culprit }
  hunt.reports.size
}

test "ten tries find any culprit among 1,024 changes" {
  for culprit in 1..=1024 { expect tries_to_find(culprit, _ => false) == 10 }
}

test "a run of 200 broken builds costs only a few more tries" {
  for culprit in [1, 300, 700, 1024] {
    expect tries_to_find(culprit, change => 400 <= change < 600) <= 14
  }
}
