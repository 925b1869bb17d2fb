// Recording verdicts, along with what they tell the rest of the team about a build.
import error
import server/saved_state { Tx }
import ./access
import ./hunt { Hunt, Verdict, can_both_hold, max_reports }
import ./names { Change, Platform }
import ./state { State }

// Gives or corrects a hunt's verdict on a change, and returns the hunt as it's now stored. If it
// fails, the store discards the whole change.
pub fn record(edit state: State, tx: Tx, id: Str, change: Change, verdict: Verdict) -> Hunt {
  claim if succeeds {
    identical(state.hunts.row(id), some(result)) and result.reports.get(change) == verdict
  }

  claim state.hunts.differs_only_at((old state).hunts, id)

  // This holds for a repeated report too, even if a maintainer had cleared the first.
  claim if succeeds and verdict is :unusable { state.has_finding(result.platform, change) }

  // The finding is of the file that's stored, if any is.
  claim if succeeds and verdict is :unusable {
    state.findings.row((result.platform, change, id)) is some(finding)
      and finding.sha256 == state.builds.row((result.platform, change))?.file.sha256
  }

  // Repeating a report doesn't forget which file it was of.
  claim if succeeds
      and verdict is :unusable
      and state.builds.row((result.platform, change)) is none
      and (old state).findings.row((result.platform, change, id)) is some(was) {
    state.findings.row((result.platform, change, id)) is some(finding)
      and finding.last_known_file() == was.last_known_file()
  }

  // A good or bad verdict on a usable build counts, even if it repeats one on an earlier edition.
  claim if succeeds
      and verdict is not :unusable
      and not state.has_finding(result.platform, change) {
    not state.is_discredited(result, change)
  }

  // With no build to try, nothing that's said makes up for a verdict on a replaced file.
  claim if succeeds
      and (old state).hunts.row(id) is some(was)
      and state.builds.row((was.platform, change)) is none
      and (old state).tried_replaced(was, change) {
    state.tried_replaced(result, change)
  }

  // No other verdict is set aside by it, or counts again.
  claim if succeeds and (old state).hunts.row(id) is some(was) {
    every other: Change {
      other == change
        or state.is_discredited(result, other) == (old state).is_discredited(was, other)
    }
  }

  // No other verdict is lost, unless it was set aside and can't be true along with the new one.
  claim if succeeds and (old state).hunts.row(id) is some(was) {
    every other, earlier in was.reports {
      other == change
        or result.reports.get(other) == earlier
        or ((old state).is_discredited(was, other)
          and not can_both_hold(change, verdict, other, earlier))
    }
  }

  // Set-aside verdicts never stand in the way of one on a build that's stored and usable. Nor does
  // the build's having gone stand in the way of a correction, unless its file was replaced.
  claim if (old state).hunts.row(id) is some(was)
      and was.engineer == tx.user_id
      and has_room_for(was, change)
      and ((old state).builds.row((was.platform, change)) is not none
        or (was.reports.has(change)
          and was.edition_tried(change) == (old state).edition(was.platform, change)))
      and (verdict is :unusable or not (old state).has_finding(was.platform, change))
      and every other, earlier in was.reports {
        other == change
          or (old state).tried_unusable(was, other)
          or can_both_hold(change, verdict, other, earlier)
      } {
    succeeds
  }

  // An engineer can always say that a stored build which their hunt might rest on is unusable.
  claim if verdict is :unusable
      and (old state).hunts.row(id) is some(was)
      and was.engineer == tx.user_id
      and was.reports.size < max_reports
      and was.is_open
      and was.opened_with.good <= change <= was.opened_with.bad
      and (old state).builds.row((was.platform, change)) is not none {
    succeeds
  }

  stored = error.found(state.hunts.get(id))
  access.permit_hunt_edit(tx, stored)
  earlier = copy stored.reports.get(change)
  var hunt = copy stored
  hunt.report(change, verdict, other => state.tried_unusable(stored, other)) catch refusal {
    fail refusal.to_error()
  }

  // This comes before the checks, or a hunt's own finding would stop it correcting that report.
  update_finding(edit state, (hunt.platform, change, id), tx.user_id, verdict)

  // A first verdict needs a build to try, and so does one that stands in for a replaced file's.
  if earlier is none or state.would_count_again(hunt, change, verdict) {
    check_stored(state, hunt.platform, change)
  }

  // Nobody newly calls an unusable build good or bad, though a set-aside verdict may be repeated.
  if verdict is not :unusable and earlier != verdict { check_usable(state, hunt.platform, change) }

  state.tie_verdict_to_edition(edit hunt, change, verdict)
  state.hunts.put(id, hunt)
  hunt
}

spec fn has_room_for(hunt: Hunt, change: Change) -> Bool {
  hunt.is_open
    and hunt.opened_with.good < change < hunt.opened_with.bad
    and hunt.reports.size < max_reports
}

fn update_finding(
  edit state: State,
  key: (Platform, Change, Text),
  engineer: Str,
  verdict: Verdict,
) {
  if verdict is :unusable {
    state.findings.put(key, state.new_finding(key, engineer))
  } else {
    state.findings.remove(key)
  }
}

fn check_stored(state: State, platform: Platform, change: Change) {
  if not state.builds.has((platform, change)) {
    fail error.conflict("this change has no build for the hunt's platform", code: "no_build")
  }
}

pub fn check_usable(state: State, platform: Platform, change: Change) {
  if state.is_unusable(platform, change) {
    fail error.conflict("the build of change {change} was found unusable", code: "unusable_build")
  }
}

// Takes back a hunt's verdict on a change, and returns the hunt as it's now stored.
pub fn withdraw(edit state: State, tx: Tx, id: Str, change: Change) -> Hunt {
  claim succeeds
    == ((old state).hunts.row(id) is some(was) and was.is_open and was.engineer == tx.user_id)
  claim if succeeds and (old state).hunts.row(id) is some(was) {
    identical(state.hunts.row(id), some(result)) and every other: Change {
      result.reports.get(other) == if other == change { none } else { was.reports.get(other) }
    }
  }

  claim state.hunts.differs_only_at((old state).hunts, id)

  var hunt = error.found(state.hunts.get(id))
  access.permit_hunt_edit(tx, hunt)
  hunt.withdraw(change) catch refusal { fail refusal.to_error() }
  state.findings.remove((hunt.platform, change, id))
  state.hunts.put(id, hunt)
  hunt
}

// For a build that was reported by mistake, or has since been replaced. Each hunt keeps its own
// report.
pub fn clear(edit state: State, platform: Platform, change: Change) {
  claim fails
    == ((old state).has_finding(platform, change)
      and (old state).builds.row((platform, change)) is none)
  claim every other: (Platform, Change) {
    state.has_finding(other.0, other.1)
      == ((fails or other != (platform, change)) and (old state).has_finding(other.0, other.1))
  }

  // Without its findings, the next upload couldn't be told from the file that was reported.
  if state.is_unusable(platform, change) and not state.builds.has((platform, change)) {
    fail error.conflict("this build has no stored file, so upload one first", code: "no_build")
  }

  _ = state.findings.remove_range(:under((platform, change)))
}
