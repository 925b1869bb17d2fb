// Which build a hunt should try next.
import ./hunt { Hunt, Range }
import ./names { Change }

// Returns the build that's farthest from every change that the hunt has tried, out of the `usable`
// ones in its remaining `range`. That's the one nearest the middle, until the hunt meets an
// unusable build. Those come in runs, so it then moves well away instead of trying the build next
// door.
//
// A tie goes to the build that's nearer the middle, and then to the older one.
pub fn best(hunt: Hunt, range: Range, usable: [Change]) -> Change? {
  // There's a suggestion whenever a usable build could narrow the range, and it's such a build.
  claim (result is not none) == any change in usable { is_worth_trying(hunt, range, change) }
  claim if result is some(change) { usable.has(change) and is_worth_trying(hunt, range, change) }

  // If the hunt has tried nothing inside its range, no other would leave fewer suspects at worst.
  claim if result is some(chosen)
      and every change, _ in hunt.reports { not range.surrounds(change) } {
    every other in usable {
      if is_worth_trying(hunt, range, other) { most_left(range, chosen) <= most_left(range, other) }
    }
  }

  tried = hunt.reports.keys().filter(change => range.surrounds(change)).sorted()
  usable
    .filter(change => range.surrounds(change) and not hunt.reports.has(change))
    .min_by(change => {
      at = tried.partition_point(other => other < change)
      below = tried.get(at - 1) else range.good
      above = tried.get(at) else range.bad
      rank(range, below, change, above)
    })
}

// The lowest rank wins. `below` and `above` are the nearest changes to keep away from.
pub fn rank(range: Range, below: Change, change: Change, above: Change) -> (Int, Int, Change) {
  (-min(change - below, above - change), max(change - range.good, range.bad - change), change)
}

spec fn is_worth_trying(hunt: Hunt, range: Range, change: Change) -> Bool {
  range.good < change < range.bad and not hunt.reports.has(change)
}

pub spec fn most_left(range: Range, change: Change) -> Int {
  max(change - range.good, range.bad - change)
}
