import random

fn held(platform: Platform, changes: [Change]) -> List<Holding> {
  changes.map(change => Holding {
    platform,
    change,
    size: 10,
    is_usable: true,
    is_protected: false,
  })
}

fn removed_changes(holdings: [Holding], bytes: Size) -> List<Int>? {
  (try plan(holdings, bytes)).map(at => Int(holdings[at].change))
}

test "the build that leaves the narrowest gap goes first, and no more go than have to" {
  holdings = held("linux", [0, 1, 100, 102, 104, 200])
  expect removed_changes(holdings, 0) == some([])
  expect removed_changes(holdings, 10) == some([102])
  expect removed_changes(holdings, 11) == some([102, 1])
}

test "a dense run is thinned evenly" {
  expect removed_changes(held("linux", [0, 1, 2, 3, 4, 5, 6, 7, 8]), 60) == some([1, 3, 5, 7, 2, 6])
}

test "each platform has its own gaps, and keeps its oldest and newest builds" {
  holdings = held("linux", [0, 50, 100]) + held("mac", [101, 102, 300])
  expect removed_changes(holdings, 20) == some([50, 102])
  expect removed_changes(holdings, 21) is none and removed_changes([], 1) is none
}

test "an unusable build goes first, and doesn't stand in for a usable one" {
  var holdings = held("linux", [0, 1, 2, 50, 60, 70])
  holdings[2].is_usable = false
  expect removed_changes(holdings, 20) == some([2, 60])

  holdings[2].is_protected = true
  expect removed_changes(holdings, 10) == some([60])
}

// A slow model, which measures every gap afresh for each removal.
fn plain_plan(holdings: [Holding], bytes: Int) -> List<Holding>? {
  var left = copy holdings, removed = List<Holding>()
  while removed.sum(it => it.size) < bytes {
    options = left.filter(it => not it.is_protected).filter_map(it => {
      stored = left.filter(other => other.platform == it.platform).map(other => other.change)
      if stored.min() == it.change or stored.max() == it.change { return none }
      if not it.is_usable { return (0, it.change, it.platform) }
      others = left
        .filter(other => other.is_usable and other.platform == it.platform)
        .map(other => other.change)
      older = try others.filter(change => change < it.change).max()
      newer = try others.filter(change => change > it.change).min()
      (newer - older, it.change, it.platform)
    })

    (_, change, platform) = try options.min()
    at = left.find_where(it => it.change == change and it.platform == platform)
      else panic("it's held")
    removed.push(left.remove(at))
  }

  removed
}

test "the plan agrees with the slow model" (seed: u64) {
  var rng = random.new(seed), holdings = List<Holding>()
  for platform in ["linux", "mac"] {
    for change in 0..rng.below(60) {
      if rng.below(3) == 0 { continue }
      holdings.push(Holding {
        platform,
        change,
        size: 1 + rng.below(9),
        is_usable: rng.below(8) > 0,
        is_protected: rng.below(6) == 0,
      })
    }
  }

  bytes = rng.below(holdings.sum(it => it.size) + 1)
  expect plan(holdings, bytes).map(places => places.map(at => holdings[at]))
    == plain_plan(holdings, bytes)
}
