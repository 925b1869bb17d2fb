// What CI is asked to build, and what it says back.
import error
import json { Json }
import ./names { Change, Platform, Reason }
import ./state { State }
import ./waiting { awaited_by, waits_for }

// A change that hunts are waiting for. They're oldest first.
pub data Rebuild { change: Change, hunts: List<Text>, claimed_until: Moment? }
pub Rebuild is Json { writes_null = true }

// Returns every change that's awaited on the platform, in ascending order.
pub fn list(state: State, platform: Platform, now: Moment) -> List<Rebuild> {
  // No waiting hunt is left out, and each entry has just the hunts that wait for it.
  claim every id: Text {
    if awaited_by(state, platform, id) is some(change) {
      any entry in result { entry.change == change and entry.hunts.has(id) }
    }
  }

  claim every entry in result {
    not entry.hunts.is_empty()
      and every id in entry.hunts { waits_for(state, platform, id, entry.change) }
  }

  claim every at in 1..result.size { result[at - 1].change < result[at].change }
  claim every entry in result {
    match state.claims.row((platform, entry.change)) {
      some(until) if now < until => entry.claimed_until == until
      else => entry.claimed_until is none
    }
  }

  // A hunt that asks is never left with nothing to try and no request, while a build could help it.
  claim every id: Text, wanted: Change {
    if state.hunts.row(id) is some(hunt)
        and hunt.platform == platform
        and hunt.is_open
        and hunt.wants_rebuilds
        and waiting.is_buildable(state, hunt, wanted)
        and waiting.awaited(state, hunt) returns _ {
      (any change: Change { state.could_narrow(hunt, change) })
        or any entry in result { entry.hunts.has(id) }
    }
  }

  // CI is never asked for a build that's stored, unusable or marked.
  claim every entry in result { is_lacking(state, platform, entry.change) }

  rebuilds = hunts_by_change(state, platform).map((change, hunts) => {
    Rebuild { change, hunts, claimed_until: state.claimed_until((platform, change), now) }
  })

  rebuilds.sorted_by(it => it.change)
}

spec fn is_lacking(state: State, platform: Platform, change: Change) -> Bool {
  state.builds.row((platform, change)) is none
    and not state.has_finding(platform, change)
    and state.marks.row((platform, change)) is none
}

fn hunts_by_change(state: State, platform: Platform) -> Map<Change, List<Text>> {
  claim every id: Text {
    if awaited_by(state, platform, id) is some(change) {
      result.get(change) is some(ids) and ids.has(id)
    }
  }

  claim every change, ids in result {
    not ids.is_empty()
      and is_lacking(state, platform, change)
      and every id in ids { waits_for(state, platform, id, change) }
  }

  asking = state.hunts.all_with_key(it => it.rebuilding_by_platform, platform).keys()
  prove every id: Text {
    if awaited_by(state, platform, id) is not none { asking.has(id) }
  }

  awaited = waiting.awaited_by_each(state, platform, asking)
  var found = Map<Change, List<Text>>()
  for at, id in asking {
    invariant every i in 0..at {
      if awaited_by(state, platform, asking[i]) is some(change) {
        found.get(change) is some(ids) and ids.has(asking[i])
      }
    }

    change = awaited[at] else continue
    found.get_or_insert(change, []).push(id)
  }

  found
}

// Claims the unclaimed change that the most hunts wait for, and on a tie the newer.
pub fn claim_next(
  edit state: State,
  platform: Platform,
  now: Moment,
  length: Duration,
) -> Rebuild? {
  spec listed = list(old state, platform, now)
  claim (result is none) == every entry in listed { entry.claimed_until is not none }
  claim if result is some(chosen) {
    (any entry in listed {
      entry.change == chosen.change and entry.hunts == chosen.hunts
    })
      and every entry in listed {
        entry.claimed_until is not none
          or entry.hunts.size < chosen.hunts.size
          or (entry.hunts.size == chosen.hunts.size and entry.change <= chosen.change)
      }
  }

  // The worker is given a change only once its last claim is up, and is told what was saved.
  claim if result is some(chosen) {
    ((old state).claims.row((platform, chosen.change)) is not some(until) or until <= now)
      and chosen.claimed_until == now + length
      and state.claims.row((platform, chosen.change)) == chosen.claimed_until
  }

  claim every key: (Platform, Change) {
    (result is some(chosen) and key == (platform, chosen.change))
      or state.claims.row(key) == (old state).claims.row(key)
  }

  unclaimed = list(state, platform, now).filter(it => it.claimed_until is none)
  chosen = try unclaimed.max_by(it => (it.hunts.size, it.change))
  state.claims.put((platform, chosen.change), now + length)
  Rebuild { ..chosen, claimed_until: now + length }
}

// Says that a change won't build, or replaces the reason.
pub fn mark(edit state: State, key: (Platform, Change), reason: Reason) {
  claim succeeds == ((old state).builds.row(key) is none)
  claim if succeeds { state.marks.row(key) == reason }
  claim state.marks.differs_only_at((old state).marks, key)

  // It touches nothing that a hunt's suspects follow from.
  claim identical(state, State { ..old state, marks: state.marks, claims: state.claims })

  if state.builds.has(key) {
    fail error.conflict("a build is stored for this change", code: "build_exists")
  }

  state.marks.put(key, reason)
  state.claims.remove(key)
}

// A change that has been built is no longer unbuildable or claimed, even if that build goes again.
pub fn end_mark_and_claim(edit state: State, key: (Platform, Change)) {
  state.marks.remove(key)
  state.claims.remove(key)
}
