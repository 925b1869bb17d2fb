// Recording verdicts, along with what they tell the rest of the team about a build.
import error
import server/saved_state { Tx }
import ./access
import ./hunt { Hunt, Refusal, Verdict, can_both_hold, max_reports }
import ./names { Change, Platform }
import ./state { Finding, State }

// Gives or corrects a hunt's verdict on a change, and returns the hunt as it's now stored. If it
// fails, the store discards the whole change.
pub fn record(edit state: State, tx: Tx, id: Str, change: Change, verdict: Verdict) -> Hunt {
  claim if succeeds {
    identical(state.hunts.row(id), some(result)) and result.reports.get(change) == verdict
  }

  // This holds for a repeated report too, even if a maintainer had cleared the first.
  claim if succeeds and verdict is :unusable { state.has_finding(result.platform, change) }

  // No other verdict is lost, unless it was set aside and can't be true along with the new one.
  claim if succeeds and (old state).hunts.row(id) is some(was) {
    every other, earlier in was.reports {
      other == change
        or result.reports.get(other) == earlier
        or ((old state).has_finding(was.platform, other)
          and not can_both_hold(change, verdict, other, earlier))
    }
  }

  // Set-aside verdicts never stand in the way of one on a build that's stored and usable.
  claim if (old state).hunts.row(id) is some(was)
      and was.engineer == tx.user_id
      and has_room_for(was, change)
      and (old state).builds.row((was.platform, change)) is not none
      and (verdict is :unusable or not (old state).has_finding(was.platform, change))
      and every other, earlier in was.reports {
        other == change
          or (old state).is_unusable(was.platform, other)
          or can_both_hold(change, verdict, other, earlier)
      } {
    succeeds
  }

  var hunt = error.found(state.hunts.get(id))
  access.permit_report(tx, hunt)
  earlier = copy hunt.reports.get(change)
  platform = copy hunt.platform
  hunt.report(change, verdict, other => state.is_unusable(platform, other)) catch refusal {
    fail explain(refusal)
  }

  // A verdict can be corrected even if its build has been thinned since.
  if earlier is none and not state.builds.has((platform, change)) {
    fail error.conflict("this change has no build for the hunt's platform", code: "no_build")
  }

  if verdict is :unusable {
    state.findings.put((platform, change, id), Finding { engineer: tx.user_id })
  } else if earlier != verdict {
    state.findings.remove((platform, change, id))
    check_usable(state, platform, change)
  }

  state.hunts.put(id, hunt)
  hunt
}

spec fn has_room_for(hunt: Hunt, change: Change) -> Bool {
  hunt.is_open
    and hunt.opened_with.good < change < hunt.opened_with.bad
    and hunt.reports.size < max_reports
}

// Takes back a hunt's verdict on a change, and returns the hunt as it's now stored.
pub fn withdraw(edit state: State, tx: Tx, id: Str, change: Change) -> Hunt {
  claim succeeds
    == ((old state).hunts.row(id) is some(was) and was.is_open and was.engineer == tx.user_id)
  claim if succeeds and (old state).hunts.row(id) is some(was) {
    identical(state.hunts.row(id), some(result)) and every other: Change {
      result.reports.get(other) == if other == change { none } else { was.reports.get(other) }
    }
  }

  var hunt = error.found(state.hunts.get(id))
  access.permit_report(tx, hunt)
  hunt.withdraw(change) catch refusal { fail explain(refusal) }
  state.findings.remove((hunt.platform, change, id))
  state.hunts.put(id, hunt)
  hunt
}

// For a build that was reported by mistake, or has been made again. Each hunt keeps its own report.
pub fn clear(edit state: State, platform: Platform, change: Change) {
  claim every other: (Platform, Change) {
    state.has_finding(other.0, other.1)
      == (other != (platform, change) and (old state).has_finding(other.0, other.1))
  }

  _ = state.findings.remove_range(:under((platform, change)))
}

pub fn check_usable(state: State, platform: Platform, change: Change) {
  if state.is_unusable(platform, change) {
    fail error.conflict("the build of change {change} was found unusable", code: "unusable_build")
  }
}

fn explain(refusal: Refusal) -> error.Error {
  match refusal {
    :closed => error.conflict("the hunt is closed", code: "hunt_closed")
    :outside_range => error.conflict(
      "the change isn't between the two that the hunt was opened with",
      code: "outside_range",
    )
    :contradiction => error.conflict(
      "a good change would come after a bad one, so take a verdict back first",
      code: "contradiction",
    )
    :too_many_reports => error.conflict("the hunt has too many reports", code: "too_many_reports")
  }
}
