// The store's rules on adding, repairing and removing builds.
part of state

fn keep_build_rules(before: State, after: State, edit tx: Tx) {
  by_maintainer = after.builds.all_changes(before.builds, (_, _, _) => access.is_maintainer(tx))
  kept_by_maintainer = tx.keeps_rule("only maintainers add or remove builds", by_maintainer)
  proved require kept_by_maintainer

  kept_bytes = tx.keeps_rule("a stored build's bytes never change", keeps_bytes(before, after))
  proved require kept_bytes

  kept_hunted = tx.keeps_rule(
    "a build in an open hunt's range is never removed",
    keeps_hunted_builds(before, after),
  )
  proved require kept_hunted

  // What's removed along with an upload was thinned. Otherwise, a maintainer asked for it.
  adds_none = adds_no_build(before, after)
  kept_spared = tx.keeps_rule(
    "thinning keeps a platform's oldest and newest builds, and mended ones",
    adds_none or keeps_spared_builds(before, after),
  )
  proved require kept_spared

  // A change that adds no build is let off, since the capacity may have been lowered.
  kept_capacity = tx.keeps_rule(
    "a new build leaves the archive within its capacity",
    adds_none or is_within(capacity(), before, after),
  )
  proved require kept_capacity
}

fn keeps_bytes(before: State, after: State) -> Bool {
  after.builds.all_changes(before.builds, (_, was, now) => {
    was is not some(earlier) or now is not some(build) or build.is_same_as(earlier)
  })
}

fn keeps_hunted_builds(before: State, after: State) -> Bool {
  // Most changes remove nothing, and needn't read the hunts.
  if after.builds.all_changes(before.builds, (_, _, now) => now is not none) { return true }

  protection = before.protection()
  after.builds.all_changes(before.builds, ((platform, change), _, now) => {
    now is not none or not protection.covers(platform, change)
  })
}

fn adds_no_build(before: State, after: State) -> Bool {
  after.builds.all_changes(before.builds, (_, was, now) => was is not none or now is none)
}

fn keeps_spared_builds(before: State, after: State) -> Bool {
  after.builds.all_changes(before.builds, (key, _, now) => {
    now is not none or may_thin(before, after, key)
  })
}

// A table is slow to search once many of its rows are edited, so `after` is asked only of a build
// that was its platform's oldest or newest.
fn may_thin(before: State, after: State, key: (Platform, Change)) -> Bool {
  not before.is_mended(key)
    and (before.is_between_builds(key.0, key.1) or after.is_between_builds(key.0, key.1))
}

fn is_within(room: Capacity, before: State, after: State) -> Bool {
  claim if after.builds.sum_change(before.builds, it => it.size()) is some(growth) {
    result == (before.bytes_used() + growth <= room.bytes)
  }

  i128(before.bytes_used()) + after.builds.total_change(before.builds, it => it.size())
    <= room.bytes
}
