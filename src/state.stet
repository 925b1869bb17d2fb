// The stored data, and the rules that every change to it has to pass.
import settings
import server/attachments
import server/saved_state { Tx }
import server/store
import ./access
import ./hunt { Hunt, Range }
import ./names { Change, Edition, Platform, Reason }

pub data Build { file: attachments.File, uploaded_at: Moment }

pub fn Build.size(self) -> Size { @file.blob.size }

// Whether the two differ only in which copy of the same bytes they have.
pub fn Build.is_same_as(self, other: Build) -> Bool {
  @file.sha256 == other.file.sha256
    and @size() == other.size()
    and @uploaded_at == other.uploaded_at
}

// The most that the builds may add up to.
pub data Capacity { bytes: Size }

pub fn capacity() -> Capacity { settings.Given<Capacity>.get() }

pub data BuildIndexes { change: store.Index<Change>, bytes: store.Index<Text> }

const whole_archive = "all"  // the one key of the `bytes` index

pub BuildIndexes is store.Indexes<(Platform, Change), Build> {
  fn add_keys(edit self, key: (Platform, Change), build: Build) {
    @change.add(key.1)
    @bytes.add_amount(whole_archive, build.file.blob.size)
  }
}

pub data HuntIndexes {
  engineer: store.Index<Text>,
  open_by_engineer: store.Index<Text>,
  rebuilding_by_platform: store.Index<Platform>,
}

pub HuntIndexes is store.Indexes<Text, Hunt> {
  fn add_keys(edit self, _id: Text, hunt: Hunt) {
    @engineer.add(hunt.engineer)
    if hunt.is_open { @open_by_engineer.add(hunt.engineer) }
    if hunt.is_open and hunt.wants_rebuilds { @rebuilding_by_platform.add(hunt.platform) }
  }
}

// An engineer found a build unusable.
pub data Finding {
  engineer: Text,
  // That of the file that was stored when the report came, if that's known.
  sha256: Text? = none,
  // What the report had been of, if it was repeated while no file was stored.
  earlier_sha256: Text? = none,
}

// The hash of the file that's reported, if that's known.
pub fn Finding.file(self) -> Text? { @sha256 else @earlier_sha256 }

// This has the same order as the table's own keys, whose order a proof can't follow.
pub data FindingIndexes { build: store.Index<(Platform, Change)> }

pub FindingIndexes is store.Indexes<(Platform, Change, Text), Finding> {
  fn add_keys(edit self, key: (Platform, Change, Text), _finding: Finding) {
    @build.add((key.0, key.1))
  }
}

pub type State {
  pub builds: store.Table<(Platform, Change), Build, store.InMemory, BuildIndexes> = store.Table(),
  pub hunts: store.Table<Text, Hunt, store.InMemory, HuntIndexes> = store.Table(),
  // By platform, change and hunt. A finding outlasts both its hunt's closing and its build's
  // removal.
  pub findings: store.Table<(Platform, Change, Text), Finding, store.InMemory, FindingIndexes> =
    store.Table(),
  // The latest edition of each change's build, unless that's 0. It too outlasts the build.
  pub editions: store.Table<(Platform, Change), Edition> = store.Table(),
  // The hashes of each change's files that were replaced while they were reported unusable.
  pub broken_files: store.Table<(Platform, Change), List<Text>> = store.Table(),
  // The changes that are marked unbuildable.
  pub marks: store.Table<(Platform, Change), Reason> = store.Table(),
  // When the latest claim on each change is up. The row stays after that, so use `claimed_until`.
  pub claims: store.Table<(Platform, Change), Moment> = store.Table(),
}

pub State is store.Tables

pub const database = saved_state.Database<State>.new()

pub fn State.bytes_used(self) -> Size {
  // A proof can't see what an index adds up.
  tested claim result == @builds.all().values().sum(build => build.size())

  @builds.sum_by(it => it.bytes, whole_archive)
}

// Whether the builds fit in the capacity, after a change from `before`.
fn State.is_within(self, capacity: Capacity, before: State) -> Bool {
  claim if @builds.sum_change(before.builds, it => it.size()) is some(growth) {
    result == (before.bytes_used() + growth <= capacity.bytes)
  }

  i128(before.bytes_used()) + @builds.total_change(before.builds, it => it.size()) <= capacity.bytes
}

// A verdict counts only while its build is usable, so this can change though the hunt doesn't.
pub fn State.remaining(self, hunt: Hunt) -> Range {
  claim every culprit: Int {
    @could_blame(hunt, culprit) == (result.good < culprit <= result.bad)
  }

  hunt.remaining(change => @tried_unusable(hunt, change))
}

// The ends of a hunt's range whose builds are unusable. It can only have been opened with those.
pub fn State.unusable_ends(self, hunt: Hunt, range: Range) -> List<Change> {
  [range.good, range.bad].filter(change => @tried_unusable(hunt, change))
}

// Whether every verdict that counts would be true if `culprit` had begun the bug.
pub spec fn State.could_blame(self, hunt: Hunt, culprit: Int) -> Bool {
  hunt.opened_with.good < culprit <= hunt.opened_with.bad
    and every change, verdict in hunt.reports {
      verdict is :unusable
        or @is_discredited(hunt, change)
        or (verdict is :bad) == (change >= culprit)
    }
}

// Whether the change is inside the remaining range of an open hunt on that platform, which is so if
// the hunt could blame it or the next one.
pub spec fn State.is_hunted(self, platform: Platform, change: Change) -> Bool {
  any id: Text {
    @hunts.row(id) is some(hunt)
      and hunt.is_open
      and hunt.platform == platform
      and (@could_blame(hunt, change) or @could_blame(hunt, change + 1))
  }
}

// The remaining ranges of the open hunts, whose builds mustn't be removed.
pub type Protection { ranges: List<(Platform, Range)> }

pub fn State.protection(self) -> Protection {
  claim every platform: Platform, change: Change {
    result.covers(platform, change) == @is_hunted(platform, change)
  }

  open_hunts = @hunts.all_by(it => it.open_by_engineer).values()
  Protection { ranges: open_hunts.map(hunt => (hunt.platform, @remaining(hunt))) }
}

pub fn Protection.covers(self, platform: Platform, change: Change) -> Bool {
  @ranges.any(((hunted, range)) => range.includes(change) and hunted == platform)
}

// The latest change that has a build for any platform.
pub fn State.newest_change(self) -> Change? {
  @builds.all_by(it => it.change).reversed().limit(1).keys().first()?.1
}

// Whether the platform has stored builds on both sides of the change, usable or not.
fn State.is_between_builds(self, platform: Platform, change: Change) -> Bool {
  claim result == @has_builds_around(platform, change)

  older = @builds.all().under(platform).before((platform, change)).limit(1).keys()
  newer = @builds.all().under(platform).after((platform, change)).limit(1).keys()
  prove every key in older {
    @builds.row(key) is not none and key.0 == platform and key.1 < change
  }

  prove every key in newer {
    @builds.row(key) is not none and key.0 == platform and key.1 > change
  }

  prove every other: Change {
    if other < change and @builds.row((platform, other)) is not none { not older.is_empty() }
  }

  prove every other: Change {
    if other > change and @builds.row((platform, other)) is not none { not newer.is_empty() }
  }

  not older.is_empty() and not newer.is_empty()
}

pub spec fn State.has_builds_around(self, platform: Platform, change: Change) -> Bool {
  (any older: Change {
    older < change and @builds.row((platform, older)) is not none
  })
    and any newer: Change {
      newer > change and @builds.row((platform, newer)) is not none
    }
}

pub fn State.is_unusable(self, platform: Platform, change: Change) -> Bool {
  claim result == @has_finding(platform, change)

  @findings.count_under((platform, change)) > 0
}

// What claims mean by an unusable build.
pub spec fn State.has_finding(self, platform: Platform, change: Change) -> Bool {
  any id: Text { @findings.row((platform, change, id)) is not none }
}

pub fn State.edition(self, platform: Platform, change: Change) -> Edition {
  @editions.get((platform, change)) else 0
}

// Whether the build that the hunt called good or bad, or was opened with, is unusable. One that was
// replaced while it was unusable stays so, whatever becomes of the build that took its place. So
// does one that the hunt itself reports unusable, even if a maintainer has cleared it.
pub fn State.tried_unusable(self, hunt: Hunt, change: Change) -> Bool {
  claim result == @is_discredited(hunt, change)

  @is_unusable(hunt.platform, change)
    or @tried_replaced(hunt, change)
    or hunt.calls_unusable(hunt.platform, change)
}

// Whether the file that the hunt tried was replaced while it was unusable.
pub fn State.tried_replaced(self, hunt: Hunt, change: Change) -> Bool {
  hunt.edition_tried(change) < @edition(hunt.platform, change)
}

// What claims mean by a hunt's word that rests on an unusable build.
pub spec fn State.is_discredited(self, hunt: Hunt, change: Change) -> Bool {
  @has_finding(hunt.platform, change)
    or (hunt.editions.get(change) else 0) < (@editions.row((hunt.platform, change)) else 0)
    or hunt.reports.get(change) == :unusable
}

// Whether this build would take the place of a reported one, and isn't known to be the same file.
// A file that's listed as broken has had its place taken already.
pub fn State.is_replacement(self, key: (Platform, Change), build: Build) -> Bool {
  claim result == any id: Text {
    @findings.row((key.0, key.1, id)) is some(finding)
      and finding.sha256 != build.file.sha256
      and not (finding.sha256 is some(sha256) and @is_broken_file(key, sha256))
  }

  found = @findings.all().under(key).to_list()
  prove every entry in found {
    entry.0.0 == key.0 and entry.0.1 == key.1 and identical(@findings.row(entry.0), some(entry.1))
  }

  found.any(((_, finding)) => {
    sha256 = finding.sha256 else return true
    sha256 != build.file.sha256 and not @is_broken_file(key, sha256)
  })
}

// The hashes of the reported files that this build would take the place of, perhaps with repeats.
pub fn State.files_replaced(self, key: (Platform, Change), build: Build) -> List<Text> {
  claim every sha256: Text {
    result.has(sha256)
      == (sha256 != build.file.sha256 and any id: Text {
        @findings.row((key.0, key.1, id)) is some(finding) and finding.file() == sha256
      })
  }

  found = @findings.all().under(key).to_list()
  prove every entry in found {
    entry.0.0 == key.0 and entry.0.1 == key.1 and identical(@findings.row(entry.0), some(entry.1))
  }

  prove every id: Text {
    if @findings.row((key.0, key.1, id)) is some(finding) {
      found.has(((key.0, key.1, id), finding))
    }
  }

  found.filter_map(((_, finding)) => finding.file()).filter(it => it != build.file.sha256)
}

pub fn State.is_broken_file(self, key: (Platform, Change), sha256: Str) -> Bool {
  @broken_files.get(key) is some(hashes) and hashes.has(sha256)
}

// Whether a file that nobody has reported has taken an unusable build's place. Only the edition
// shows that for a finding that was saved without its file's hash.
pub fn State.is_mended(self, key: (Platform, Change)) -> Bool {
  claim result == @has_mended_build(key.0, key.1)

  if @edition(key.0, key.1) == 0 or not @is_unusable(key.0, key.1) { return false }
  build = @builds.get(key) else return false
  for row in @findings.all().under(key) {
    invariant every other, finding in _rest.rows_left() {
      other.0 == key.0 and other.1 == key.1 and identical(@findings.row(other), some(finding))
    }

    prove identical(@findings.row((key.0, key.1, row.key().2)), some(row.value()))
    if row.value().file() == build.file.sha256 { return false }
  }

  true
}

pub spec fn State.has_mended_build(self, platform: Platform, change: Change) -> Bool {
  @builds.row((platform, change)) is some(build)
    and @has_finding(platform, change)
    and (@editions.row((platform, change)) else 0) > 0
    and every id: Text {
      @findings.row((platform, change, id)) is not some(finding)
        or finding.file() != build.file.sha256
    }
}

pub spec fn State.has_usable_build(self, platform: Platform, change: Change) -> Bool {
  @builds.row((platform, change)) is not none and not @has_finding(platform, change)
}

// The changes from `first` through `last` that have a build which nobody has found unusable.
pub fn State.usable_builds(self, platform: Platform, first: Change, last: Change) -> List<Change> {
  claim every change: Change {
    result.has(change) == (first <= change <= last and @has_usable_build(platform, change))
  }

  keys = @builds.all().from((platform, first)).through((platform, last)).keys()
  prove every key in keys { @builds.row(key) is not none }
  prove every key in keys { key.0 == platform }
  prove every key in keys { first <= key.1 <= last }
  prove every change: Change {
    if first <= change <= last and @builds.row((platform, change)) is not none {
      keys.has((platform, change))
    }
  }

  changes = keys.map(key => key.1)
  prove every change: Change { changes.has(change) == keys.has((platform, change)) }
  changes.filter(change => not @is_unusable(platform, change))
}

// Returns none unless a claim on the change is running.
pub fn State.claimed_until(self, key: (Platform, Change), now: Moment) -> Moment? {
  until = try @claims.get(key)
  if now < until { until } else { none }
}

pub State is saved_state.Stored {
  keeps_files = true

  fn rules(before: State, after: State, edit tx: Tx) {
    // A new table won't compile until it's listed here.
    State { builds, hunts, findings, editions, broken_files, marks, claims } = after

    by_maintainer = builds.all_changes(before.builds, (_, _, _) => access.is_maintainer(tx))
    kept_by_maintainer = tx.keeps_rule("only maintainers add or remove builds", by_maintainer)
    proved require kept_by_maintainer

    same_bytes = builds.all_changes(before.builds, (_, was, now) => {
      was is not some(earlier) or now is not some(build) or build.is_same_as(earlier)
    })

    kept_same_bytes = tx.keeps_rule("a stored build's bytes never change", same_bytes)
    proved require kept_same_bytes

    hunted_stay = keeps_hunted_builds(before, after)
    kept_hunted_stay =
      tx.keeps_rule("a build in an open hunt's range is never removed", hunted_stay)
    proved require kept_hunted_stay

    // What's removed along with an upload was thinned. Otherwise, a maintainer asked for it.
    adds_none = builds.all_changes(before.builds, (_, was, now) => was is not none or now is none)
    spared_stay = adds_none
      or builds.all_changes(
        before.builds,
        (key, _, now) => now is not none or may_thin(before, after, key),
      )
    kept_spared_stay = tx.keeps_rule(
      "thinning keeps a platform's oldest and newest builds, and mended ones",
      spared_stay,
    )
    proved require kept_spared_stay

    // A change that adds no build is let off, since the capacity may have been lowered.
    fits = adds_none or after.is_within(capacity(), before)
    kept_fits = tx.keeps_rule("a new build leaves the archive within its capacity", fits)
    proved require kept_fits

    closed_is_final = hunts.all_old_rows(before.hunts, hunt => hunt.is_open)
    kept_closed_is_final = tx.keeps_rule("a closed hunt never changes", closed_is_final)
    proved require kept_closed_is_final

    by_engineer = hunts.all_changes(before.hunts, (_, was, now) => may_change_hunt(tx, was, now))
    kept_by_engineer = tx.keeps_rule(
      "only its engineer changes a hunt, though a maintainer may close it",
      by_engineer,
    )
    proved require kept_by_engineer

    // A new copy has tried nothing itself, so this rule stands in for those on what a hunt tries.
    are_faithful = hunts.all_changes(before.hunts, (id, was, now) => {
      now is not some(hunt) or not is_new_copy(was, hunt) or is_faithful(before, after, id, hunt)
    })

    kept_are_faithful = tx.keeps_rule("a copy begins just as its original stands", are_faithful)
    proved require kept_are_faithful

    // Making a copy is a change to it too.
    stay_apart = hunts.all_changes(before.hunts, (id, _, now) => {
      now is not some(hunt)
        or hunt.copied_from is not some(from)
        or hunts.all_changes(before.hunts, (other, _, _) => other == id or other != from)
    })

    kept_stay_apart = tx.keeps_rule("a hunt and its copy never change together", stay_apart)
    proved require kept_stay_apart

    only_usable = hunts.all_changes(before.hunts, (_, was, now) => {
      now is not some(hunt) or is_new_copy(was, hunt) or judges_only_usable(after, was, hunt)
    })

    kept_only_usable = tx.keeps_rule("an unusable build is never called good or bad", only_usable)
    proved require kept_only_usable

    counted_stay = hunts.all_changes(before.hunts, (_, was, now) => {
      was is not some(earlier)
        or now is not some(hunt)
        or drops_only_set_aside(before, earlier, hunt)
    })

    kept_counted_stay = tx.keeps_rule("a new verdict drops only set-aside ones", counted_stay)
    proved require kept_counted_stay

    own_findings = findings.all_changes(before.findings, (_, was, now) => {
      (was is not some(finding) or finding.engineer == tx.user_id or access.is_maintainer(tx))
        and (now is not some(added) or added.engineer == tx.user_id)
    })

    tx.guard_rule("only its engineer or a maintainer takes back a finding", own_findings)

    are_shared = hunts.all_changes(before.hunts, (id, was, now) => {
      now is not some(hunt) or is_new_copy(was, hunt) or has_new_findings(after, id, was, hunt)
    })

    kept_are_shared = tx.keeps_rule("an unusable report makes its build unusable", are_shared)
    proved require kept_are_shared

    // This can be broken by saving a finding, or by changing its hunt.
    are_backed = findings.all_changes(before.findings, (key, _, now) => {
      now is none or after.is_reported(key)
    })
      and hunts.all_changes(before.hunts, (id, was, now) => {
        was is not some(hunt) or has_no_stale_findings(after, id, hunt, now)
      })

    tx.guard_rule("a finding stands only while its report does", are_backed)

    // A clearing does nothing else, so removing a build or closing a hunt can't pass for one.
    may_clear = access.is_maintainer(tx)
      and builds.all_changes(before.builds, (_, _, _) => false)
      and hunts.all_changes(before.hunts, (_, _, _) => false)
      and marks.all_changes(before.marks, (_, _, _) => false)
      and claims.all_changes(before.claims, (_, _, _) => false)
    findings_last = findings.all_changes(before.findings, (key, _, now) => {
      now is not none
        or not after.is_reported(key)
        or (may_clear and not after.is_unusable(key.0, key.1))
    })

    kept_findings_last =
      tx.keeps_rule("a finding goes only with its report, or when it's cleared", findings_last)
    proved require kept_findings_last

    // A clearing vouches for the stored file, so there has to be one.
    clears_stored = findings.all_changes(before.findings, (key, _, now) => {
      now is not none or not after.is_reported(key) or builds.has((key.0, key.1))
    })

    kept_clears_stored = tx.keeps_rule("a build is cleared only while it's stored", clears_stored)
    proved require kept_clears_stored

    // This can be broken by adding a build, or by changing an edition.
    editions_follow = builds.all_changes(before.builds, (key, was, now) => {
      was is not none
        or now is not some(build)
        or not before.is_replacement(key, build)
        or after.edition(key.0, key.1) > before.edition(key.0, key.1)
    })
      and editions.all_changes(before.editions, (key, _, _) => {
        after.edition(key.0, key.1) > before.edition(key.0, key.1)
          and not before.builds.has(key)
          and builds.get(key) is some(build)
          and before.is_replacement(key, build)
      })

    kept_editions_follow =
      tx.keeps_rule("an edition ends just when its unusable build is replaced", editions_follow)
    proved require kept_editions_follow

    // This can be broken by adding a build, or by changing a list of broken files.
    broken_follow = builds.all_changes(before.builds, (key, was, now) => {
      was is not none
        or now is not some(build)
        or (not after.is_broken_file(key, build.file.sha256)
          and before.files_replaced(key, build).all(it => after.is_broken_file(key, it)))
    })
      and broken_files.all_changes(before.broken_files, (key, was, now) => {
        (was is not some(earlier) or earlier.all(it => after.is_broken_file(key, it)))
          and now is some(hashes)
          and not before.builds.has(key)
          and builds.get(key) is some(build)
          and hashes.all(
            it => before.is_broken_file(key, it) or before.files_replaced(key, build).has(it)
          )
      })

    kept_broken_follow = tx.keeps_rule(
      "a file is kept out for good just if it's replaced while it's reported",
      broken_follow,
    )
    proved require kept_broken_follow

    none_revived = hunts.all_changes(before.hunts, (_, was, now) => {
      now is not some(hunt) or is_new_copy(was, hunt) or tries_only_current(after, was, hunt)
    })

    kept_none_revived = tx.keeps_rule(
      "a hunt tries only the latest edition, while it's stored and usable",
      none_revived,
    )
    proved require kept_none_revived

    maintainer_marks = marks.all_changes(before.marks, (_, _, _) => access.is_maintainer(tx))
    kept_maintainer_marks = tx.keeps_rule("only maintainers mark or unmark", maintainer_marks)
    proved require kept_maintainer_marks

    // This can be broken by saving a mark, or by adding a build.
    only_missing = marks.all_changes(
      before.marks,
      (key, _, now) => now is none or not builds.has(key),
    ) and builds.all_changes(before.builds, (key, was, _) => was is not none or not marks.has(key))

    kept_only_missing = tx.keeps_rule("a stored build is never marked unbuildable", only_missing)
    proved require kept_only_missing

    maintainer_claims = claims.all_changes(before.claims, (_, _, _) => access.is_maintainer(tx))
    kept_maintainer_claims = tx.keeps_rule("only maintainers claim", maintainer_claims)
    proved require kept_maintainer_claims

    // A change has one row, so this is what keeps two of its claims from running at once.
    claims_last = claims.all_changes(before.claims, (key, was, now) => {
      was is not some(until)
        or until <= tx.now
        or (now is none and (builds.has(key) or marks.has(key)))
    })

    kept_claims_last =
      tx.keeps_rule("a claim runs until its time is up, or it's stored or marked", claims_last)
    proved require kept_claims_last

    // This can be broken by saving a claim or a mark, or by adding a build.
    only_unsettled = claims.all_changes(before.claims, (key, _, now) => {
      now is none or not (builds.has(key) or marks.has(key))
    })
      and marks.all_changes(before.marks, (key, _, now) => now is none or not claims.has(key))
      and builds.all_changes(before.builds, (key, was, _) => was is not none or not claims.has(key))

    kept_only_unsettled = tx.keeps_rule("a stored or marked change has no claim", only_unsettled)
    proved require kept_only_unsettled

    if not tx.skips_proof {
      proved require if before.is_valid() { after.is_valid() }
      proved require if before.is_valid() { own_findings and are_backed }
    }
  }
}

// Each finding has an unusable report behind it, by the same engineer and on the same platform.
spec fn State.is_valid(self) -> Bool {
  every platform: Platform, change: Change, id: Text {
    if @findings.row((platform, change, id)) is some(finding) {
      @hunts.row(id) is some(hunt)
        and hunt.engineer == finding.engineer
        and hunt.platform == platform
        and hunt.reports.get(change) == :unusable
    }
  }
}

pub proof fn new_state_is_valid() { claim State {}.is_valid() }

// Whether the hunt in a finding's key reports that build unusable.
fn State.is_reported(self, key: (Platform, Change, Text)) -> Bool {
  (platform, change, id) = key
  @hunts.get(id) is some(hunt) and hunt.calls_unusable(platform, change)
}

fn is_new_copy(was: Hunt?, hunt: Hunt) -> Bool { was is none and hunt.copied_from is not none }

// Whether a new copy has its original's verdicts and findings, on the same files.
fn is_faithful(before: State, after: State, id: Str, hunt: Hunt) -> Bool {
  from = hunt.copied_from else return false
  original = before.hunts.get(from) else return false
  hunt.platform == original.platform
    and hunt.opened_with == original.opened_with
    and hunt.reports == original.reports
    and hunt.editions == original.editions
    and hunt.reports.all((change, verdict) => {
      key = (hunt.platform, change, id)
      verdict is not :unusable
        or if before.findings.get((hunt.platform, change, from)) is some(found) {
          after.findings.get(key) is some(copied)
            and copied == Finding { ..found, engineer: copied.engineer }
        } else {
          after.findings.has(key) == before.findings.has(key)
        }
    })
}

// The reports that the hunt already had aren't tested, since a maintainer may have cleared them.
fn has_new_findings(state: State, id: Str, was: Hunt?, hunt: Hunt) -> Bool {
  hunt.reports.all((change, verdict) => {
    verdict is not :unusable
      or (was is some(earlier) and earlier.calls_unusable(hunt.platform, change))
      or state.findings.has((hunt.platform, change, id))
  })
}

fn has_no_stale_findings(state: State, id: Str, was: Hunt, now: Hunt?) -> Bool {
  was.reports.all((change, verdict) => {
    verdict is not :unusable
      or (now is some(hunt) and hunt.calls_unusable(was.platform, change))
      or not state.findings.has((was.platform, change, id))
  })
}

fn keeps_hunted_builds(before: State, after: State) -> Bool {
  // Most changes remove nothing, and needn't read the hunts.
  if after.builds.all_changes(before.builds, (_, _, now) => now is not none) { return true }

  protection = before.protection()
  after.builds.all_changes(before.builds, ((platform, change), _, now) => {
    now is not none or not protection.covers(platform, change)
  })
}

// A table is slow to search once many of its rows are edited, so `after` is asked only of a build
// that was its platform's oldest or newest.
fn may_thin(before: State, after: State, key: (Platform, Change)) -> Bool {
  not before.is_mended(key)
    and (before.is_between_builds(key.0, key.1) or after.is_between_builds(key.0, key.1))
}

// Verdicts that the hunt already had aren't tested, since they're set aside while they can't count.
fn judges_only_usable(state: State, was: Hunt?, hunt: Hunt) -> Bool {
  ends = [hunt.opened_with.good, hunt.opened_with.bad]
  if was is none and ends.any(change => state.tried_unusable(hunt, change)) { return false }

  hunt.reports.all((change, verdict) => {
    verdict is :unusable
      or (was is some(earlier) and earlier.reports.get(change) == verdict)
      or not state.tried_unusable(hunt, change)
  })
}

// A new hunt's ends needn't be stored, and an unusable report may be on an unusable build.
fn tries_only_current(state: State, was: Hunt?, hunt: Hunt) -> Bool {
  hunt.editions.all((change, edition) => {
    (was is some(earlier) and earlier.edition_tried(change) == edition)
      or (edition == state.edition(hunt.platform, change)
        and (not state.is_unusable(hunt.platform, change)
          or hunt.calls_unusable(hunt.platform, change))
        and (was is none
          or (hunt.reports.has(change)
            and hunt.opened_with.surrounds(change)
            and state.builds.has((hunt.platform, change)))))
  })
}

// A change that gives no new verdict may take any back.
fn drops_only_set_aside(state: State, was: Hunt, hunt: Hunt) -> Bool {
  hunt.reports.all((change, verdict) => was.reports.get(change) == verdict)
    or was.reports.all((change, verdict) => {
      hunt.reports.has(change) or (verdict is not :unusable and state.tried_unusable(was, change))
    })
}

fn may_change_hunt(tx: Tx, was: Hunt?, now: Hunt?) -> Bool {
  new_hunt = now else return false
  old_hunt = was else return access.owns(tx, new_hunt)
  if access.owns(tx, old_hunt) and access.owns(tx, new_hunt) { return true }

  var closed = copy old_hunt
  closed.close()
  access.is_maintainer(tx) and new_hunt == closed
}
