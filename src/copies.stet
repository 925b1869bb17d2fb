// Starting a hunt from a copy of another.
import error
import ./hunt { Hunt }
import ./state { Finding, State }

// Stores a copy of the hunt `from` under the new `id`, and returns it.
pub fn add(edit state: State, engineer: Str, from: Str, id: Str) -> Hunt {
  hunt = error.found(state.hunts.get(from)).copy_for(engineer, from)
  state.hunts.insert(id, hunt)
  copy_findings(edit state, from, id, hunt)
  hunt
}

// The copy gets its own findings, which outlast the original's being taken back. Each is of the
// file that was reported, whatever is stored now, and a report that was cleared gets none.
fn copy_findings(edit state: State, from: Str, id: Str, hunt: Hunt) {
  for change, verdict in hunt.reports {
    if verdict is :unusable and state.findings.get((hunt.platform, change, from)) is some(found) {
      finding = Finding { engineer: hunt.engineer, sha256: found.sha256 }
      state.findings.put((hunt.platform, change, id), finding)
    }
  }
}
