// Which build a hunt should try next.
import ./hunt { Hunt }
import ./names { Change }

// Returns the build that's farthest from every change that the hunt has tried, out of the `usable`
// ones. That's the one nearest the middle of the range, until the hunt meets an unusable build.
// Those come in runs, so it then moves well away instead of trying the build next door.
//
// A tie goes to the build that's nearer the middle, and then to the older one.
pub fn best(hunt: Hunt, usable: [Change]) -> Change? {
  range = hunt.remaining
  tried = hunt.reports.keys().filter(change => range.surrounds(change)).sorted()
  usable
    .filter(change => range.surrounds(change) and not hunt.reports.has(change))
    .min_by(change => {
      at = tried.partition_point(other => other < change)
      below = tried.get(at - 1) else range.good
      above = tried.get(at) else range.bad
      (-min(change - below, above - change), max(change - range.good, range.bad - change), change)
    })
}
