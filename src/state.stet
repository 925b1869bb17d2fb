// The stored data, and the rules that every change to it has to pass.
part rules/builds, rules/findings, rules/hunts, rules/mending, rules/rebuilding

import settings
import server/attachments
import server/saved_state { Tx }
import server/store
import ./access
import ./hunt { Hunt, Range }
import ./names { Change, Edition, Platform, Reason }

pub data Build { file: attachments.File, uploaded_at: Moment }

pub fn Build.size(self) -> Size { @file.blob.size }

// Whether the two differ only in which copy of the same bytes they have.
pub fn Build.is_same_as(self, other: Build) -> Bool {
  @file.sha256 == other.file.sha256
    and @size() == other.size()
    and @uploaded_at == other.uploaded_at
}

// The most that the builds may add up to.
pub data Capacity { bytes: Size }

pub fn capacity() -> Capacity { settings.Given<Capacity>.get() }

pub data BuildIndexes { change: store.Index<Change>, bytes: store.Index<Text> }

const whole_archive = "all"  // the one key of the `bytes` index

pub BuildIndexes is store.Indexes<(Platform, Change), Build> {
  fn add_keys(edit self, key: (Platform, Change), build: Build) {
    @change.add(key.1)
    @bytes.add_amount(whole_archive, build.file.blob.size)
  }
}

pub data HuntIndexes {
  engineer: store.Index<Text>,
  open_by_engineer: store.Index<Text>,
  rebuilding_by_platform: store.Index<Platform>,
}

pub HuntIndexes is store.Indexes<Text, Hunt> {
  fn add_keys(edit self, _id: Text, hunt: Hunt) {
    @engineer.add(hunt.engineer)
    if hunt.is_open { @open_by_engineer.add(hunt.engineer) }
    if hunt.is_open and hunt.wants_rebuilds { @rebuilding_by_platform.add(hunt.platform) }
  }
}

// An engineer found a build unusable.
pub data Finding {
  engineer: Text,
  // That of the file that was stored when the report came, if that's known.
  sha256: Text? = none,
  // What the report had been of, if it was repeated while no file was stored.
  earlier_sha256: Text? = none,
}

// The hash of the file that's reported, if that's known.
pub fn Finding.file(self) -> Text? { @sha256 else @earlier_sha256 }

// This has the same order as the table's own keys, whose order a proof can't follow.
pub data FindingIndexes { build: store.Index<(Platform, Change)> }

pub FindingIndexes is store.Indexes<(Platform, Change, Text), Finding> {
  fn add_keys(edit self, key: (Platform, Change, Text), _finding: Finding) {
    @build.add((key.0, key.1))
  }
}

pub type State {
  pub builds: store.Table<(Platform, Change), Build, store.InMemory, BuildIndexes> = store.Table(),
  pub hunts: store.Table<Text, Hunt, store.InMemory, HuntIndexes> = store.Table(),
  // By platform, change and hunt. A finding outlasts both its hunt's closing and its build's
  // removal.
  pub findings: store.Table<(Platform, Change, Text), Finding, store.InMemory, FindingIndexes> =
    store.Table(),
  // The latest edition of each change's build, unless that's 0. It too outlasts the build.
  pub editions: store.Table<(Platform, Change), Edition> = store.Table(),
  // The hashes of each change's files that were replaced while they were reported unusable.
  pub broken_files: store.Table<(Platform, Change), List<Text>> = store.Table(),
  // The changes that are marked unbuildable.
  pub marks: store.Table<(Platform, Change), Reason> = store.Table(),
  // When the latest claim on each change is up. The row stays after that, so use `claimed_until`.
  pub claims: store.Table<(Platform, Change), Moment> = store.Table(),
}

pub State is store.Tables

pub const database = saved_state.Database<State>.new()

pub fn State.bytes_used(self) -> Size {
  // A proof can't see what an index adds up.
  tested claim result == @builds.all().values().sum(build => build.size())

  @builds.sum_by(it => it.bytes, whole_archive)
}

// A verdict counts only while its build is usable, so this can change though the hunt doesn't.
pub fn State.remaining(self, hunt: Hunt) -> Range {
  claim every culprit: Int {
    @could_blame(hunt, culprit) == (result.good < culprit <= result.bad)
  }

  hunt.remaining(change => @tried_unusable(hunt, change))
}

// The ends of a hunt's range whose builds are unusable. It can only have been opened with those.
pub fn State.unusable_ends(self, hunt: Hunt, range: Range) -> List<Change> {
  [range.good, range.bad].filter(change => @tried_unusable(hunt, change))
}

// Whether every verdict that counts would be true if `culprit` had begun the bug.
pub spec fn State.could_blame(self, hunt: Hunt, culprit: Int) -> Bool {
  hunt.opened_with.good < culprit <= hunt.opened_with.bad
    and every change, verdict in hunt.reports {
      verdict is :unusable
        or @is_discredited(hunt, change)
        or (verdict is :bad) == (change >= culprit)
    }
}

// Whether the change is inside the remaining range of an open hunt on that platform, which is so if
// the hunt could blame it or the next one.
pub spec fn State.is_hunted(self, platform: Platform, change: Change) -> Bool {
  any id: Text {
    @hunts.row(id) is some(hunt)
      and hunt.is_open
      and hunt.platform == platform
      and (@could_blame(hunt, change) or @could_blame(hunt, change + 1))
  }
}

// The remaining ranges of the open hunts, whose builds mustn't be removed.
pub type Protection { ranges: List<(Platform, Range)> }

pub fn State.protection(self) -> Protection {
  claim every platform: Platform, change: Change {
    result.covers(platform, change) == @is_hunted(platform, change)
  }

  open_hunts = @hunts.all_by(it => it.open_by_engineer).values()
  Protection { ranges: open_hunts.map(hunt => (hunt.platform, @remaining(hunt))) }
}

pub fn Protection.covers(self, platform: Platform, change: Change) -> Bool {
  @ranges.any(((hunted, range)) => range.includes(change) and hunted == platform)
}

// The latest change that has a build for any platform.
pub fn State.newest_change(self) -> Change? {
  @builds.all_by(it => it.change).reversed().limit(1).keys().first()?.1
}

// Whether the platform has stored builds on both sides of the change, usable or not.
fn State.is_between_builds(self, platform: Platform, change: Change) -> Bool {
  claim result == @has_builds_around(platform, change)

  older = @builds.all().under(platform).before((platform, change)).limit(1).keys()
  newer = @builds.all().under(platform).after((platform, change)).limit(1).keys()
  prove every key in older {
    @builds.row(key) is not none and key.0 == platform and key.1 < change
  }

  prove every key in newer {
    @builds.row(key) is not none and key.0 == platform and key.1 > change
  }

  prove every other: Change {
    if other < change and @builds.row((platform, other)) is not none { not older.is_empty() }
  }

  prove every other: Change {
    if other > change and @builds.row((platform, other)) is not none { not newer.is_empty() }
  }

  not older.is_empty() and not newer.is_empty()
}

pub spec fn State.has_builds_around(self, platform: Platform, change: Change) -> Bool {
  (any older: Change {
    older < change and @builds.row((platform, older)) is not none
  })
    and any newer: Change {
      newer > change and @builds.row((platform, newer)) is not none
    }
}

pub fn State.is_unusable(self, platform: Platform, change: Change) -> Bool {
  claim result == @has_finding(platform, change)

  @findings.count_under((platform, change)) > 0
}

// What claims mean by an unusable build.
pub spec fn State.has_finding(self, platform: Platform, change: Change) -> Bool {
  any id: Text { @findings.row((platform, change, id)) is not none }
}

pub fn State.edition(self, platform: Platform, change: Change) -> Edition {
  @editions.get((platform, change)) else 0
}

// Whether the build that the hunt called good or bad, or was opened with, is unusable. One that was
// replaced while it was unusable stays so, whatever becomes of the build that took its place. So
// does one that the hunt itself reports unusable, even if a maintainer has cleared it.
pub fn State.tried_unusable(self, hunt: Hunt, change: Change) -> Bool {
  claim result == @is_discredited(hunt, change)

  @is_unusable(hunt.platform, change)
    or @tried_replaced(hunt, change)
    or hunt.calls_unusable(hunt.platform, change)
}

// Whether the file that the hunt tried was replaced while it was unusable.
pub fn State.tried_replaced(self, hunt: Hunt, change: Change) -> Bool {
  hunt.edition_tried(change) < @edition(hunt.platform, change)
}

// What claims mean by a hunt's word that rests on an unusable build.
pub spec fn State.is_discredited(self, hunt: Hunt, change: Change) -> Bool {
  @has_finding(hunt.platform, change)
    or (hunt.editions.get(change) else 0) < (@editions.row((hunt.platform, change)) else 0)
    or hunt.reports.get(change) == :unusable
}

// Whether this build would take the place of a reported one, and isn't known to be the same file.
// A file that's listed as broken has had its place taken already.
pub fn State.is_replacement(self, key: (Platform, Change), build: Build) -> Bool {
  claim result == any id: Text {
    @findings.row((key.0, key.1, id)) is some(finding)
      and finding.sha256 != build.file.sha256
      and not (finding.sha256 is some(sha256) and @is_broken_file(key, sha256))
  }

  found = @findings.all().under(key).to_list()
  prove every entry in found {
    entry.0.0 == key.0 and entry.0.1 == key.1 and identical(@findings.row(entry.0), some(entry.1))
  }

  found.any(((_, finding)) => {
    sha256 = finding.sha256 else return true
    sha256 != build.file.sha256 and not @is_broken_file(key, sha256)
  })
}

// The hashes of the reported files that this build would take the place of, perhaps with repeats.
pub fn State.files_replaced(self, key: (Platform, Change), build: Build) -> List<Text> {
  claim every sha256: Text {
    result.has(sha256)
      == (sha256 != build.file.sha256 and any id: Text {
        @findings.row((key.0, key.1, id)) is some(finding) and finding.file() == sha256
      })
  }

  found = @findings.all().under(key).to_list()
  prove every entry in found {
    entry.0.0 == key.0 and entry.0.1 == key.1 and identical(@findings.row(entry.0), some(entry.1))
  }

  prove every id: Text {
    if @findings.row((key.0, key.1, id)) is some(finding) {
      found.has(((key.0, key.1, id), finding))
    }
  }

  found.filter_map(((_, finding)) => finding.file()).filter(it => it != build.file.sha256)
}

pub fn State.is_broken_file(self, key: (Platform, Change), sha256: Str) -> Bool {
  @broken_files.get(key) is some(hashes) and hashes.has(sha256)
}

// Whether a file that nobody has reported has taken an unusable build's place. Only the edition
// shows that for a finding that was saved without its file's hash.
pub fn State.is_mended(self, key: (Platform, Change)) -> Bool {
  claim result == @has_mended_build(key.0, key.1)

  if @edition(key.0, key.1) == 0 or not @is_unusable(key.0, key.1) { return false }
  build = @builds.get(key) else return false
  for row in @findings.all().under(key) {
    invariant every other, finding in _rest.rows_left() {
      other.0 == key.0 and other.1 == key.1 and identical(@findings.row(other), some(finding))
    }

    prove identical(@findings.row((key.0, key.1, row.key().2)), some(row.value()))
    if row.value().file() == build.file.sha256 { return false }
  }

  true
}

pub spec fn State.has_mended_build(self, platform: Platform, change: Change) -> Bool {
  @builds.row((platform, change)) is some(build)
    and @has_finding(platform, change)
    and (@editions.row((platform, change)) else 0) > 0
    and every id: Text {
      @findings.row((platform, change, id)) is not some(finding)
        or finding.file() != build.file.sha256
    }
}

pub spec fn State.has_usable_build(self, platform: Platform, change: Change) -> Bool {
  @builds.row((platform, change)) is not none and not @has_finding(platform, change)
}

// The changes from `first` through `last` that have a build which nobody has found unusable.
pub fn State.usable_builds(self, platform: Platform, first: Change, last: Change) -> List<Change> {
  claim every change: Change {
    result.has(change) == (first <= change <= last and @has_usable_build(platform, change))
  }

  keys = @builds.all().from((platform, first)).through((platform, last)).keys()
  prove every key in keys { @builds.row(key) is not none }
  prove every key in keys { key.0 == platform }
  prove every key in keys { first <= key.1 <= last }
  prove every change: Change {
    if first <= change <= last and @builds.row((platform, change)) is not none {
      keys.has((platform, change))
    }
  }

  changes = keys.map(key => key.1)
  prove every change: Change { changes.has(change) == keys.has((platform, change)) }
  changes.filter(change => not @is_unusable(platform, change))
}

// Returns none unless a claim on the change is running.
pub fn State.claimed_until(self, key: (Platform, Change), now: Moment) -> Moment? {
  until = try @claims.get(key)
  if now < until { until } else { none }
}

pub State is saved_state.Stored {
  keeps_files = true

  // Each subject's rules have a file in rules/. All are proved for every route, and are also
  // checked as each change is saved.
  fn rules(before: State, after: State, edit tx: Tx) {
    // A new table won't compile until it's listed here, as a reminder to give it rules.
    State { builds: _, hunts: _, findings: _, editions: _, broken_files: _, marks: _, claims: _ } =
      after

    keep_build_rules(before, after, edit tx)
    keep_hunt_rules(before, after, edit tx)
    keep_finding_rules(before, after, edit tx)
    keep_mending_rules(before, after, edit tx)
    keep_rebuilding_rules(before, after, edit tx)

    // The rules on findings rest on this. And without a `proved require` of its own, this function
    // would have to prove those above for any change, instead of leaving them to each route.
    if not tx.skips_proof {
      proved require if before.is_valid() { after.is_valid() }
    }
  }
}
