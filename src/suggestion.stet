// Which build a hunt should try next.
import ./hunt { Hunt }
import ./names { Change }

// Returns the build that's farthest from every change that the hunt has tried, out of the `usable`
// ones. That's the one nearest the middle of the range, until the hunt meets an unusable build.
// Those come in runs, so it then moves well away instead of trying the build next door.
//
// A tie goes to the build that's nearer the middle, and then to the older one.
pub fn best(hunt: Hunt, usable: [Change]) -> Change? {
  // There's a suggestion whenever a usable build could narrow the range, and it's such a build.
  claim (result is not none) == any change in usable { is_worth_trying(hunt, change) }
  claim if result is some(change) { usable.has(change) and is_worth_trying(hunt, change) }

  // Until the hunt meets an unusable build, no other would leave fewer suspects at worst.
  claim if result is some(chosen)
      and every _, verdict in hunt.reports { verdict is not :unusable } {
    every other in usable {
      if is_worth_trying(hunt, other) { most_left(hunt, chosen) <= most_left(hunt, other) }
    }
  }

  range = hunt.remaining
  tried = hunt.reports.keys().filter(change => range.surrounds(change)).sorted()
  usable
    .filter(change => range.surrounds(change) and not hunt.reports.has(change))
    .min_by(change => {
      at = tried.partition_point(other => other < change)
      below = tried.get(at - 1) else range.good
      above = tried.get(at) else range.bad
      (-min(change - below, above - change), max(change - range.good, range.bad - change), change)
    })
}

spec fn is_worth_trying(hunt: Hunt, change: Change) -> Bool {
  hunt.remaining.good < change < hunt.remaining.bad and hunt.reports.get(change) != :unusable
}

spec fn most_left(hunt: Hunt, change: Change) -> Int {
  max(change - hunt.remaining.good, hunt.remaining.bad - change)
}
