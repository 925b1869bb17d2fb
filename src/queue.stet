// What CI is asked to build, and what it says back.
import error
import json { Json }
import ./names { Change, Platform, Reason }
import ./state { State }
import ./waiting

// A change that hunts are waiting for. They're oldest first.
pub data Rebuild { change: Change, hunts: List<Text> }
pub Rebuild is Json { writes_null = true }

// Returns every change that's awaited on the platform, in ascending order.
pub fn list(state: State, platform: Platform) -> List<Rebuild> {
  var hunts_by_change = Map<Change, List<Text>>()
  for id in state.hunts.all_with_key(it => it.rebuilding_by_platform, platform).keys() {
    hunt = state.hunts.get(id) else panic("an index has only stored hunts")
    change = waiting.awaited(state, hunt) else continue
    hunts_by_change.get_or_insert(change, []).push(id)
  }

  hunts_by_change.map((change, hunts) => Rebuild { change, hunts }).sorted_by(it => it.change)
}

// Says that a change won't build, or replaces the reason.
pub fn mark(edit state: State, key: (Platform, Change), reason: Reason) {
  if state.builds.has(key) {
    fail error.conflict("a build is stored for this change", code: "build_exists")
  }

  state.marks.put(key, reason)
}

// A change that has been built is no longer unbuildable, even if that build goes again.
pub fn note_upload(edit state: State, key: (Platform, Change)) { state.marks.remove(key) }
