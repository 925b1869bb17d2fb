// The store's rules on hunts, their copies and their verdicts.
part of state

fn keep_hunt_rules(before: State, after: State, edit tx: Tx) {
  were_open = after.hunts.all_old_rows(before.hunts, hunt => hunt.is_open)
  kept_closed = tx.keeps_rule("a closed hunt never changes", were_open)
  proved require kept_closed

  kept_by_engineer = tx.keeps_rule(
    "only its engineer changes a hunt, though a maintainer may close it",
    after.hunts.all_changes(before.hunts, (_, was, now) => may_change_hunt(tx, was, now)),
  )
  proved require kept_by_engineer

  // A new copy has tried nothing itself, so this rule stands in for those on what a hunt tries.
  kept_faithful =
    tx.keeps_rule("a copy begins just as its original stands", copies_are_faithful(before, after))
  proved require kept_faithful

  kept_apart =
    tx.keeps_rule("a hunt and its copy never change together", copies_stay_apart(before, after))
  proved require kept_apart

  kept_usable = tx.keeps_rule(
    "an unusable build is never called good or bad",
    verdicts_are_usable(before, after),
  )
  proved require kept_usable

  kept_counted =
    tx.keeps_rule("a new verdict drops only set-aside ones", keeps_counted_verdicts(before, after))
  proved require kept_counted
}

fn may_change_hunt(tx: Tx, was: Hunt?, now: Hunt?) -> Bool {
  new_hunt = now else return false
  old_hunt = was else return access.owns(tx, new_hunt)
  if access.owns(tx, old_hunt) and access.owns(tx, new_hunt) { return true }

  var closed = copy old_hunt
  closed.close()
  access.is_maintainer(tx) and new_hunt == closed
}

fn copies_are_faithful(before: State, after: State) -> Bool {
  after.hunts.all_changes(before.hunts, (id, was, now) => {
    now is not some(hunt) or not is_new_copy(was, hunt) or is_faithful(before, after, id, hunt)
  })
}

fn is_new_copy(was: Hunt?, hunt: Hunt) -> Bool { was is none and hunt.copied_from is not none }

// Whether a new copy has its original's verdicts and findings, on the same files.
fn is_faithful(before: State, after: State, id: Str, hunt: Hunt) -> Bool {
  from = hunt.copied_from else return false
  original = before.hunts.get(from) else return false
  hunt.platform == original.platform
    and hunt.opened_with == original.opened_with
    and hunt.reports == original.reports
    and hunt.editions == original.editions
    and hunt.reports.all((change, verdict) => {
      key = (hunt.platform, change, id)
      verdict is not :unusable
        or if before.findings.get((hunt.platform, change, from)) is some(found) {
          after.findings.get(key) is some(copied)
            and copied == Finding { ..found, engineer: copied.engineer }
        } else {
          after.findings.has(key) == before.findings.has(key)
        }
    })
}

// Making a copy is a change to it too.
fn copies_stay_apart(before: State, after: State) -> Bool {
  after.hunts.all_changes(before.hunts, (id, _, now) => {
    now is not some(hunt)
      or hunt.copied_from is not some(from)
      or after.hunts.all_changes(before.hunts, (other, _, _) => other == id or other != from)
  })
}

fn verdicts_are_usable(before: State, after: State) -> Bool {
  after.hunts.all_changes(before.hunts, (_, was, now) => {
    now is not some(hunt) or is_new_copy(was, hunt) or judges_only_usable(after, was, hunt)
  })
}

// Verdicts that the hunt already had aren't tested, since they're set aside while they can't count.
fn judges_only_usable(state: State, was: Hunt?, hunt: Hunt) -> Bool {
  ends = [hunt.opened_with.good, hunt.opened_with.bad]
  if was is none and ends.any(change => state.tried_unusable(hunt, change)) { return false }

  hunt.reports.all((change, verdict) => {
    verdict is :unusable
      or (was is some(earlier) and earlier.reports.get(change) == verdict)
      or not state.tried_unusable(hunt, change)
  })
}

fn keeps_counted_verdicts(before: State, after: State) -> Bool {
  after.hunts.all_changes(before.hunts, (_, was, now) => {
    was is not some(earlier) or now is not some(hunt) or drops_only_set_aside(before, earlier, hunt)
  })
}

// A change that gives no new verdict may take any back.
fn drops_only_set_aside(state: State, was: Hunt, hunt: Hunt) -> Bool {
  hunt.reports.all((change, verdict) => was.reports.get(change) == verdict)
    or was.reports.all((change, verdict) => {
      hunt.reports.has(change) or (verdict is not :unusable and state.tried_unusable(was, change))
    })
}
