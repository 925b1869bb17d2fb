// Lookups on the tables. They only read the store.
part of state

pub fn State.bytes_used(self) -> Size {
  // A proof can't see what an index adds up.
  tested claim result == @builds.all().values().sum(build => build.size())

  @builds.sum_by(it => it.bytes, whole_archive)
}

// The latest change that has a build for any platform.
pub fn State.newest_change(self) -> Change? {
  @builds.all_by(it => it.change).reversed().limit(1).keys().first()?.1
}

// Whether the platform has stored builds on both sides of the change, usable or not.
fn State.is_between_builds(self, platform: Platform, change: Change) -> Bool {
  claim result == @has_builds_around(platform, change)

  older = @builds.all().under(platform).before((platform, change)).limit(1).keys()
  newer = @builds.all().under(platform).after((platform, change)).limit(1).keys()
  prove every key in older {
    @builds.row(key) is not none and key.0 == platform and key.1 < change
  }

  prove every key in newer {
    @builds.row(key) is not none and key.0 == platform and key.1 > change
  }

  prove every other: Change {
    if other < change and @builds.row((platform, other)) is not none { not older.is_empty() }
  }

  prove every other: Change {
    if other > change and @builds.row((platform, other)) is not none { not newer.is_empty() }
  }

  not older.is_empty() and not newer.is_empty()
}

pub spec fn State.has_builds_around(self, platform: Platform, change: Change) -> Bool {
  (any older: Change {
    older < change and @builds.row((platform, older)) is not none
  })
    and any newer: Change {
      newer > change and @builds.row((platform, newer)) is not none
    }
}

pub fn State.is_unusable(self, platform: Platform, change: Change) -> Bool {
  claim result == @has_finding(platform, change)

  @findings.count_under((platform, change)) > 0
}

// What claims mean by an unusable build.
pub spec fn State.has_finding(self, platform: Platform, change: Change) -> Bool {
  any id: Text { @findings.row((platform, change, id)) is not none }
}

pub spec fn State.has_usable_build(self, platform: Platform, change: Change) -> Bool {
  @builds.row((platform, change)) is not none and not @has_finding(platform, change)
}

// The changes from `first` through `last` that have a build which nobody has found unusable.
pub fn State.usable_builds(self, platform: Platform, first: Change, last: Change) -> List<Change> {
  claim every change: Change {
    result.has(change) == (first <= change <= last and @has_usable_build(platform, change))
  }

  keys = @builds.all().from((platform, first)).through((platform, last)).keys()
  prove every key in keys { @builds.row(key) is not none }
  prove every key in keys { key.0 == platform }
  prove every key in keys { first <= key.1 <= last }
  prove every change: Change {
    if first <= change <= last and @builds.row((platform, change)) is not none {
      keys.has((platform, change))
    }
  }

  changes = keys.map(key => key.1)
  prove every change: Change { changes.has(change) == keys.has((platform, change)) }
  changes.filter(change => not @is_unusable(platform, change))
}

// Whether the range surrounds a usable build that the hunt hasn't tried. CI's list asks this of
// many hunts, so it stops at the first such build.
pub fn State.has_build_to_try(self, hunt: Hunt, range: Range) -> Bool {
  claim result == any change: Change {
    range.surrounds(change)
      and not hunt.reports.has(change)
      and @has_usable_build(hunt.platform, change)
  }

  platform = hunt.platform
  for row in @builds.all().after((platform, range.good)).before((platform, range.bad)) {
    (_, change) = row.key()
    if not hunt.reports.has(change) and not @is_unusable(platform, change) { return true }
  }

  false
}

// The unusable changes inside the range, whether or not they have builds. A change has a finding
// for each copy of a hunt that reported it, so this reads only its first, and then skips to the
// next.
pub fn State.unusable_inside(self, platform: Platform, range: Range) -> List<Change> {
  claim every change: Change {
    result.has(change) == (range.surrounds(change) and @has_finding(platform, change))
  }

  claim result.strictly_sorted((a, b) => a < b)

  var found = List<Change>(), last = range.good
  loop {
    invariant range.good <= last < range.bad and found.strictly_sorted((a, b) => a < b)
    invariant every change: Change {
      found.has(change) == (range.good < change <= last and @has_finding(platform, change))
    }

    var next = @any_unusable(platform, Range { good: last, bad: range.bad }) else return found

    // That's the oldest, but a proof doesn't know the order of a loop over an index, so look again.
    while next > last + 1
        and @any_unusable(platform, Range { good: last, bad: next }) is some(older) {
      next = older
    }

    found.push(next)
    last = next
  }
}

fn State.any_unusable(self, platform: Platform, range: Range) -> Change? {
  claim if result is some(found) { range.surrounds(found) and @has_finding(platform, found) }
  claim every change: Change {
    if range.surrounds(change) and @has_finding(platform, change) { result is not none }
  }

  inside = @findings
    .all_by(it => it.build)
    .from((platform, range.good + 1))
    .through((platform, range.bad - 1))
  for row in inside {
    key = row.key()
    prove @findings.row(key) is not none
    prove key.0 == platform
    return key.1
  }

  none
}

pub fn State.marked_inside(self, platform: Platform, range: Range) -> List<Change> {
  claim every change: Change {
    result.has(change) == (range.surrounds(change) and @marks.row((platform, change)) is not none)
  }

  keys = @marks.all().after((platform, range.good)).before((platform, range.bad)).keys()
  prove every key in keys { @marks.row(key) is not none }
  prove every key in keys { key.0 == platform }
  prove every key in keys { range.surrounds(key.1) }
  prove every change: Change {
    if range.surrounds(change) and @marks.row((platform, change)) is not none {
      keys.has((platform, change))
    }
  }

  keys.map(key => key.1)
}

// Returns none unless a claim on the change is running.
pub fn State.claimed_until(self, key: (Platform, Change), now: Moment) -> Moment? {
  until = try @claims.get(key)
  if now < until { until } else { none }
}
