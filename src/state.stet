// The stored data. What follows from it is in state/, and the rules that every change to it has to
// pass are in rules/.
part state/lookups, state/mending, state/ranges
part rules/builds, rules/findings, rules/hunts, rules/mending, rules/rebuilding

import error
import settings
import server/attachments
import server/saved_state { Tx }
import server/store
import ./access
import ./hunt { Hunt, Range, Verdict }
import ./names { Change, Edition, Platform, Reason }

pub data Build { file: attachments.File, uploaded_at: Moment }

pub fn Build.size(self) -> Size { @file.blob.size }

// Whether the two differ only in which copy of the same bytes they have.
pub fn Build.is_same_as(self, other: Build) -> Bool {
  @file.sha256 == other.file.sha256
    and @size() == other.size()
    and @uploaded_at == other.uploaded_at
}

// The most that the builds may add up to.
pub data Capacity { bytes: Size }

pub fn capacity() -> Capacity { settings.Given<Capacity>.get() }

pub data BuildIndexes { change: store.Index<Change>, bytes: store.Index<Text> }

const whole_archive = "all"  // the one key of the `bytes` index

pub BuildIndexes is store.Indexes<(Platform, Change), Build> {
  fn add_keys(edit self, key: (Platform, Change), build: Build) {
    @change.add(key.1)
    @bytes.add_amount(whole_archive, build.file.blob.size)
  }
}

pub data HuntIndexes {
  engineer: store.Index<Text>,
  open_by_engineer: store.Index<Text>,
  rebuilding_by_platform: store.Index<Platform>,
}

pub HuntIndexes is store.Indexes<Text, Hunt> {
  fn add_keys(edit self, _id: Text, hunt: Hunt) {
    @engineer.add(hunt.engineer)
    if hunt.is_open { @open_by_engineer.add(hunt.engineer) }
    if hunt.is_open and hunt.wants_rebuilds { @rebuilding_by_platform.add(hunt.platform) }
  }
}

// An engineer found a build unusable. The hashes say which file that was, if it's known, and
// state/mending.stet explains why there are two.
pub data Finding { engineer: Text, sha256: Text? = none, earlier_sha256: Text? = none }

// This has the same order as the table's own keys, whose order a proof can't follow.
pub data FindingIndexes { build: store.Index<(Platform, Change)> }

pub FindingIndexes is store.Indexes<(Platform, Change, Text), Finding> {
  fn add_keys(edit self, key: (Platform, Change, Text), _finding: Finding) {
    @build.add((key.0, key.1))
  }
}

pub type State {
  pub builds: store.Table<(Platform, Change), Build, store.InMemory, BuildIndexes> = store.Table(),
  pub hunts: store.Table<Text, Hunt, store.InMemory, HuntIndexes> = store.Table(),
  // By platform, change and hunt. A finding outlasts both its hunt's closing and its build's
  // removal.
  pub findings: store.Table<(Platform, Change, Text), Finding, store.InMemory, FindingIndexes> =
    store.Table(),
  // The latest edition of each change's build, unless that's 0. It too outlasts the build.
  pub editions: store.Table<(Platform, Change), Edition> = store.Table(),
  // The hashes of each change's files that were replaced while they were reported unusable.
  pub broken_files: store.Table<(Platform, Change), List<Text>> = store.Table(),
  // The changes that are marked unbuildable.
  pub marks: store.Table<(Platform, Change), Reason> = store.Table(),
  // When the latest claim on each change is up. The row stays after that, so use `claimed_until`.
  pub claims: store.Table<(Platform, Change), Moment> = store.Table(),
}

pub State is store.Tables

pub const database = saved_state.Database<State>.new()

pub State is saved_state.Stored {
  keeps_files = true

  // Each subject's rules have a file in rules/. All are proved for every route, and are also
  // checked as each change is saved.
  fn rules(before: State, after: State, edit tx: Tx) {
    // A new table won't compile until it's listed here, as a reminder to give it rules.
    State { builds: _, hunts: _, findings: _, editions: _, broken_files: _, marks: _, claims: _ } =
      after

    keep_build_rules(before, after, edit tx)
    keep_hunt_rules(before, after, edit tx)
    keep_finding_rules(before, after, edit tx)
    keep_mending_rules(before, after, edit tx)
    keep_rebuilding_rules(before, after, edit tx)

    // The rules on findings rest on this. And without a `proved require` of its own, this function
    // would have to prove those above for any change, instead of leaving them to each route.
    if not tx.skips_proof {
      proved require if before.is_valid() { after.is_valid() }
    }
  }
}
