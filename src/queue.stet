// What CI is asked to build, and what it says back.
import error
import json { Json }
import ./names { Change, Platform, Reason }
import ./state { State }
import ./waiting

// A change that hunts are waiting for. They're oldest first.
pub data Rebuild { change: Change, hunts: List<Text>, claimed_until: Moment? }
pub Rebuild is Json { writes_null = true }

// Returns every change that's awaited on the platform, in ascending order.
pub fn list(state: State, platform: Platform, now: Moment) -> List<Rebuild> {
  var hunts_by_change = Map<Change, List<Text>>()
  for id in state.hunts.all_with_key(it => it.rebuilding_by_platform, platform).keys() {
    hunt = state.hunts.get(id) else panic("an index has only stored hunts")
    change = waiting.awaited(state, hunt) else continue
    hunts_by_change.get_or_insert(change, []).push(id)
  }

  rebuilds = hunts_by_change.map((change, hunts) => {
    Rebuild { change, hunts, claimed_until: state.claimed_until((platform, change), now) }
  })

  rebuilds.sorted_by(it => it.change)
}

// Claims the unclaimed change that the most hunts wait for, and on a tie the newer.
pub fn claim_next(
  edit state: State,
  platform: Platform,
  now: Moment,
  length: Duration,
) -> Rebuild? {
  unclaimed = list(state, platform, now).filter(it => it.claimed_until is none)
  chosen = try unclaimed.max_by(it => (it.hunts.size, it.change))
  state.claims.put((platform, chosen.change), now + length)
  Rebuild { ..chosen, claimed_until: now + length }
}

// Says that a change won't build, or replaces the reason.
pub fn mark(edit state: State, key: (Platform, Change), reason: Reason) {
  if state.builds.has(key) {
    fail error.conflict("a build is stored for this change", code: "build_exists")
  }

  state.marks.put(key, reason)
  state.claims.remove(key)
}

// A change that has been built is no longer unbuildable or claimed, even if that build goes again.
pub fn note_upload(edit state: State, key: (Platform, Change)) {
  state.marks.remove(key)
  state.claims.remove(key)
}
