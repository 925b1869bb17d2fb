// The store's rules on marks and claims.
part of state

fn keep_rebuilding_rules(before: State, after: State, edit tx: Tx) {
  maintainer_marks = after.marks.all_changes(before.marks, (_, _, _) => access.is_maintainer(tx))
  kept_marks = tx.keeps_rule("only maintainers mark or unmark", maintainer_marks)
  proved require kept_marks

  kept_missing =
    tx.keeps_rule("a stored build is never marked unbuildable", marks_only_missing(before, after))
  proved require kept_missing

  maintainer_claims = after.claims.all_changes(before.claims, (_, _, _) => access.is_maintainer(tx))
  kept_claims = tx.keeps_rule("only maintainers claim", maintainer_claims)
  proved require kept_claims

  kept_lasting = tx.keeps_rule(
    "a claim runs until its time is up, or it's stored or marked",
    claims_last(before, after, tx.now),
  )
  proved require kept_lasting

  kept_unsettled =
    tx.keeps_rule("a stored or marked change has no claim", claims_only_unsettled(before, after))
  proved require kept_unsettled
}

// This can be broken by saving a mark, or by adding a build.
fn marks_only_missing(before: State, after: State) -> Bool {
  State { builds, marks, .. } = after
  marks.all_changes(before.marks, (key, _, now) => now is none or not builds.has(key))
    and builds.all_changes(before.builds, (key, was, _) => was is not none or not marks.has(key))
}

// A change has one row, so this is what keeps two of its claims from running at once.
fn claims_last(before: State, after: State, time: Moment) -> Bool {
  after.claims.all_changes(before.claims, (key, was, now) => {
    was is not some(until)
      or until <= time
      or (now is none and (after.builds.has(key) or after.marks.has(key)))
  })
}

// This can be broken by saving a claim or a mark, or by adding a build.
fn claims_only_unsettled(before: State, after: State) -> Bool {
  State { builds, marks, claims, .. } = after
  claims.all_changes(before.claims, (key, _, now) => {
    now is none or not (builds.has(key) or marks.has(key))
  })
    and marks.all_changes(before.marks, (key, _, now) => now is none or not claims.has(key))
    and builds.all_changes(before.builds, (key, was, _) => was is not none or not claims.has(key))
}
