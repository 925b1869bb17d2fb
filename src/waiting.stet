// Which change a hunt waits for CI to build.
import ./hunt { Hunt, Range }
import ./names { Change }
import ./state { State }
import ./suggestion

// This is worked out each time, since any verdict, upload or mark can change it.
pub fn awaited(state: State, hunt: Hunt) -> Change? {
  if not hunt.is_open or not hunt.wants_rebuilds { return none }
  range = state.remaining(hunt)
  if has_build_to_try(state, hunt, range) { return none }
  farthest(range, obstacles(state, hunt, range))
}

// CI's list asks this of many hunts, so it stops at the first build, and doesn't look for the best.
fn has_build_to_try(state: State, hunt: Hunt, range: Range) -> Bool {
  platform = hunt.platform
  for row in state.builds.all().after((platform, range.good)).before((platform, range.bad)) {
    (_, change) = row.key()
    if not hunt.reports.has(change) and not state.is_unusable(platform, change) { return true }
  }

  false
}

// The changes inside the range that aren't buildable, for a hunt that has no build to try. Any
// stored build there is either reported or unusable, so the builds needn't be read.
fn obstacles(state: State, hunt: Hunt, range: Range) -> List<Change> {
  good = (hunt.platform, range.good)
  bad = (hunt.platform, range.bad)
  reported = hunt.reports.keys().filter(change => range.surrounds(change))
  unusable = state.findings.all().after(good).before(bad).keys().map(key => key.1)
  marked = state.marks.all().after(good).before(bad).keys().map(key => key.1)
  reported + unusable + marked
}

// Returns the change inside the range that's farthest from its ends and from every obstacle. That's
// in the middle of a gap between two of those, so the range's width doesn't matter.
fn farthest(range: Range, obstacles: [Change]) -> Change? {
  walls = (obstacles + [range.good, range.bad]).sorted()
  var best: (Int, Int, Change)? = none
  for at in 1..walls.size {
    (below, above) = (walls[at - 1], walls[at])
    if above - below < 2 { continue }
    half = (above - below) / 2
    rank = min(
      suggestion.rank(range, below, below + half, above),
      suggestion.rank(range, below, above - half, above),
    )

    if best is not some(lowest) or rank < lowest { best = rank }
  }

  best?.2
}
