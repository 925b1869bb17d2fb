// Recording verdicts, along with what they tell the rest of the team about a build.
import error
import server/saved_state { Tx }
import ./access
import ./hunt { Hunt, Refusal, Verdict, can_both_hold, max_reports }
import ./names { Change, Platform }
import ./state { Build, Finding, State }

// Gives or corrects a hunt's verdict on a change, and returns the hunt as it's now stored. If it
// fails, the store discards the whole change.
pub fn record(edit state: State, tx: Tx, id: Str, change: Change, verdict: Verdict) -> Hunt {
  claim if succeeds {
    identical(state.hunts.row(id), some(result)) and result.reports.get(change) == verdict
  }

  claim state.hunts.differs_only_at((old state).hunts, id)

  // This holds for a repeated report too, even if a maintainer had cleared the first.
  claim if succeeds and verdict is :unusable { state.has_finding(result.platform, change) }

  // The finding is of the file that's stored, if any is.
  claim if succeeds and verdict is :unusable {
    state.findings.row((result.platform, change, id)) is some(finding)
      and finding.sha256 == state.builds.row((result.platform, change))?.file.sha256
  }

  // Repeating a report doesn't forget which file it was of.
  claim if succeeds
      and verdict is :unusable
      and state.builds.row((result.platform, change)) is none
      and (old state).findings.row((result.platform, change, id)) is some(was) {
    state.findings.row((result.platform, change, id)) is some(finding)
      and finding.file() == was.file()
  }

  // A good or bad verdict on a usable build counts, even if it repeats one on an earlier edition.
  claim if succeeds
      and verdict is not :unusable
      and not state.has_finding(result.platform, change) {
    not state.is_discredited(result, change)
  }

  // With no build to try, nothing that's said makes up for a verdict on a replaced file.
  claim if succeeds
      and (old state).hunts.row(id) is some(was)
      and state.builds.row((was.platform, change)) is none
      and (old state).tried_replaced(was, change) {
    state.tried_replaced(result, change)
  }

  // No other verdict is set aside by it, or counts again.
  claim if succeeds and (old state).hunts.row(id) is some(was) {
    every other: Change {
      other == change
        or state.is_discredited(result, other) == (old state).is_discredited(was, other)
    }
  }

  // No other verdict is lost, unless it was set aside and can't be true along with the new one.
  claim if succeeds and (old state).hunts.row(id) is some(was) {
    every other, earlier in was.reports {
      other == change
        or result.reports.get(other) == earlier
        or ((old state).is_discredited(was, other)
          and not can_both_hold(change, verdict, other, earlier))
    }
  }

  // Set-aside verdicts never stand in the way of one on a build that's stored and usable. Nor does
  // the build's having gone stand in the way of a correction, unless its file was replaced.
  claim if (old state).hunts.row(id) is some(was)
      and was.engineer == tx.user_id
      and has_room_for(was, change)
      and ((old state).builds.row((was.platform, change)) is not none
        or (was.reports.has(change)
          and was.edition_tried(change) == (old state).edition(was.platform, change)))
      and (verdict is :unusable or not (old state).has_finding(was.platform, change))
      and every other, earlier in was.reports {
        other == change
          or (old state).tried_unusable(was, other)
          or can_both_hold(change, verdict, other, earlier)
      } {
    succeeds
  }

  // An engineer can always say that a stored build which their hunt might rest on is unusable.
  claim if verdict is :unusable
      and (old state).hunts.row(id) is some(was)
      and was.engineer == tx.user_id
      and was.reports.size < max_reports
      and was.is_open
      and was.opened_with.good <= change <= was.opened_with.bad
      and (old state).builds.row((was.platform, change)) is not none {
    succeeds
  }

  stored = error.found(state.hunts.get(id))
  access.permit_report(tx, stored)
  earlier = copy stored.reports.get(change)
  platform = copy stored.platform
  var hunt = copy stored
  hunt.report(change, verdict, other => state.tried_unusable(stored, other)) catch refusal {
    fail explain(refusal)
  }

  // A verdict can be corrected even if its build has been thinned since.
  is_stored = state.builds.has((platform, change))
  if earlier is none and not is_stored { fail no_build() }

  if verdict is :unusable {
    sha256 = copy state.builds.get((platform, change))?.file.sha256
    key = (platform, change, id)
    earlier_sha256 = if sha256 is none { state.findings.get(key)?.file() } else { none }
    state.findings.put(key, Finding { engineer: tx.user_id, sha256, earlier_sha256 })

    // It's of the stored file, but nothing can stand in for one that the hunt was opened with.
    if is_stored and hunt.opened_with.surrounds(change) {
      hunt.set_edition_tried(change, state.edition(platform, change))
    }
  } else if earlier != verdict {
    state.findings.remove((platform, change, id))
    rely_on(state, edit hunt, change)
  } else if not state.is_unusable(platform, change) {
    rely_on(state, edit hunt, change)  // The engineer may have tried a later edition.
  }

  // But one on a replaced file counts again only if there's a build to try.
  if not is_stored and hunt.edition_tried(change) != stored.edition_tried(change) {
    fail no_build()
  }

  state.hunts.put(id, hunt)
  hunt
}

fn no_build() -> error.Error {
  error.conflict("this change has no build for the hunt's platform", code: "no_build")
}

spec fn has_room_for(hunt: Hunt, change: Change) -> Bool {
  hunt.is_open
    and hunt.opened_with.good < change < hunt.opened_with.bad
    and hunt.reports.size < max_reports
}

// Takes back a hunt's verdict on a change, and returns the hunt as it's now stored.
pub fn withdraw(edit state: State, tx: Tx, id: Str, change: Change) -> Hunt {
  claim succeeds
    == ((old state).hunts.row(id) is some(was) and was.is_open and was.engineer == tx.user_id)
  claim if succeeds and (old state).hunts.row(id) is some(was) {
    identical(state.hunts.row(id), some(result)) and every other: Change {
      result.reports.get(other) == if other == change { none } else { was.reports.get(other) }
    }
  }

  claim state.hunts.differs_only_at((old state).hunts, id)

  var hunt = error.found(state.hunts.get(id))
  access.permit_report(tx, hunt)
  hunt.withdraw(change) catch refusal { fail explain(refusal) }
  state.findings.remove((hunt.platform, change, id))
  state.hunts.put(id, hunt)
  hunt
}

// If a new build takes the place of an unusable one, what was said of that never counts again, and
// its file is never stored again.
pub fn note_upload(edit state: State, key: (Platform, Change), build: Build) {
  if state.is_replacement(key, build) { state.editions.put(key, state.edition(key.0, key.1) + 1) }
  replaced = state.files_replaced(key, build)
  if not replaced.is_empty() { list_as_broken(edit state, key, replaced) }
}

fn list_as_broken(edit state: State, key: (Platform, Change), files: [Text]) {
  claim state.broken_files.differs_only_at((old state).broken_files, key)
  claim state.broken_files.row(key) is some(hashes) and every sha256: Text {
    hashes.has(sha256) == ((old state).is_broken_file(key, sha256) or files.has(sha256))
  }

  var hashes = state.broken_files.get(key) else []
  for at, file in files {
    invariant every sha256: Text {
      hashes.has(sha256) == (state.is_broken_file(key, sha256) or files[..at].has(sha256))
    }

    hashes.push_unique(file)
  }

  state.broken_files.put(key, hashes)
}

// For a build that was reported by mistake, or has since been replaced. Each hunt keeps its own
// report.
pub fn clear(edit state: State, platform: Platform, change: Change) {
  claim fails
    == ((old state).has_finding(platform, change)
      and (old state).builds.row((platform, change)) is none)
  claim every other: (Platform, Change) {
    state.has_finding(other.0, other.1)
      == ((fails or other != (platform, change)) and (old state).has_finding(other.0, other.1))
  }

  // Without its findings, the next upload couldn't be told from the file that was reported.
  if state.is_unusable(platform, change) and not state.builds.has((platform, change)) {
    fail error.conflict("this build has no stored file, so upload one first", code: "no_build")
  }

  _ = state.findings.remove_range(:under((platform, change)))
}

// Ties the hunt's word on a change to the latest edition of its build, which has to be usable.
pub fn rely_on(state: State, edit hunt: Hunt, change: Change) {
  if state.is_unusable(hunt.platform, change) {
    fail error.conflict("the build of change {change} was found unusable", code: "unusable_build")
  }

  hunt.set_edition_tried(change, state.edition(hunt.platform, change))
}

pub fn explain(refusal: Refusal) -> error.Error {
  match refusal {
    :closed => error.conflict("the hunt is closed", code: "hunt_closed")
    :outside_range => error.conflict(
      "the change isn't between the two that the hunt was opened with",
      code: "outside_range",
    )
    :contradiction => error.conflict(
      "a good change would come after a bad one, so take a verdict back first",
      code: "contradiction",
    )
    :too_many_reports => error.conflict("the hunt has too many reports", code: "too_many_reports")
  }
}
