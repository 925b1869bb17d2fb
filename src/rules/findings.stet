// The store's rules on findings, which tie what the team knows to the hunts' unusable reports.
part of state

fn keep_finding_rules(before: State, after: State, edit tx: Tx) {
  are_own = changes_only_own_findings(before, after, tx)
  tx.guard_rule("only its engineer or a maintainer takes back a finding", are_own)

  kept_shared =
    tx.keeps_rule("an unusable report makes its build unusable", reports_are_shared(before, after))
  proved require kept_shared

  are_backed = findings_are_backed(before, after)
  tx.guard_rule("a finding stands only while its report does", are_backed)

  kept_lasting = tx.keeps_rule(
    "a finding goes only with its report, or when it's cleared",
    findings_last(before, after, tx),
  )
  proved require kept_lasting

  kept_stored =
    tx.keeps_rule("a build is cleared only while it's stored", clears_only_stored(before, after))
  proved require kept_stored

  // The two rules with a `guard_rule` are proved here, since they depend on the rows already saved.
  if not tx.skips_proof {
    proved require if before.is_valid() { are_own and are_backed }
  }
}

fn changes_only_own_findings(before: State, after: State, tx: Tx) -> Bool {
  after.findings.all_changes(before.findings, (_, was, now) => {
    (was is not some(finding) or finding.engineer == tx.user_id or access.is_maintainer(tx))
      and (now is not some(added) or added.engineer == tx.user_id)
  })
}

fn reports_are_shared(before: State, after: State) -> Bool {
  after.hunts.all_changes(before.hunts, (id, was, now) => {
    now is not some(hunt) or is_new_copy(was, hunt) or has_new_findings(after, id, was, hunt)
  })
}

// The reports that the hunt already had aren't tested, since a maintainer may have cleared them.
fn has_new_findings(state: State, id: Str, was: Hunt?, hunt: Hunt) -> Bool {
  hunt.reports.all((change, verdict) => {
    verdict is not :unusable
      or (was is some(earlier) and earlier.calls_unusable(hunt.platform, change))
      or state.findings.has((hunt.platform, change, id))
  })
}

// This can be broken by saving a finding, or by changing its hunt.
fn findings_are_backed(before: State, after: State) -> Bool {
  after.findings.all_changes(
    before.findings,
    (key, _, now) => now is none or after.is_reported(key),
  )
    and after.hunts.all_changes(before.hunts, (id, was, now) => {
      was is not some(hunt) or has_no_stale_findings(after, id, hunt, now)
    })
}

// Whether the hunt in a finding's key reports that build unusable.
fn State.is_reported(self, key: (Platform, Change, Text)) -> Bool {
  (platform, change, id) = key
  @hunts.get(id) is some(hunt) and hunt.calls_unusable(platform, change)
}

fn has_no_stale_findings(state: State, id: Str, was: Hunt, now: Hunt?) -> Bool {
  was.reports.all((change, verdict) => {
    verdict is not :unusable
      or (now is some(hunt) and hunt.calls_unusable(was.platform, change))
      or not state.findings.has((was.platform, change, id))
  })
}

fn findings_last(before: State, after: State, tx: Tx) -> Bool {
  // A clearing does nothing else, so removing a build or closing a hunt can't pass for one.
  may_clear = access.is_maintainer(tx)
    and after.builds.all_changes(before.builds, (_, _, _) => false)
    and after.hunts.all_changes(before.hunts, (_, _, _) => false)
    and after.marks.all_changes(before.marks, (_, _, _) => false)
    and after.claims.all_changes(before.claims, (_, _, _) => false)
  after.findings.all_changes(before.findings, (key, _, now) => {
    now is not none
      or not after.is_reported(key)
      or (may_clear and not after.is_unusable(key.0, key.1))
  })
}

// A clearing vouches for the stored file, so there has to be one.
fn clears_only_stored(before: State, after: State) -> Bool {
  after.findings.all_changes(before.findings, (key, _, now) => {
    now is not none or not after.is_reported(key) or after.builds.has((key.0, key.1))
  })
}

// Each finding has an unusable report behind it, by the same engineer and on the same platform.
spec fn State.is_valid(self) -> Bool {
  every platform: Platform, change: Change, id: Text {
    if @findings.row((platform, change, id)) is some(finding) {
      @hunts.row(id) is some(hunt)
        and hunt.engineer == finding.engineer
        and hunt.platform == platform
        and hunt.reports.get(change) == :unusable
    }
  }
}

pub proof fn new_state_is_valid() { claim State {}.is_valid() }
