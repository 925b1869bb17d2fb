// What CI is asked to build, and what it says back.
import error
import ./names { Change, Platform, Reason }
import ./state { State }

// Says that a change won't build, or replaces the reason.
pub fn mark(edit state: State, key: (Platform, Change), reason: Reason) {
  if state.builds.has(key) {
    fail error.conflict("a build is stored for this change", code: "build_exists")
  }

  state.marks.put(key, reason)
}

// A change that has been built is no longer unbuildable, even if that build goes again.
pub fn note_upload(edit state: State, key: (Platform, Change)) { state.marks.remove(key) }
