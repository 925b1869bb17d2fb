// Starting a hunt from a copy of another.
import error
import ./hunt { Hunt }
import ./names { Change, Platform }
import ./state { Finding, State }

// Stores a copy of the hunt `from` under the new `id`, and returns it.
pub fn add(edit state: State, engineer: Str, from: Str, id: Str) -> Hunt {
  claim succeeds == ((old state).hunts.row(from) is not none)
  claim if succeeds and (old state).hunts.row(from) is some(original) {
    identical(state.hunts.row(id), some(result))
      and result.engineer == engineer
      and result.is_open
      and not result.wants_rebuilds
      and result.copied_from == from
      and result.platform == original.platform
      and result.title == original.title
      and result.opened_with == original.opened_with
      and result.reports == original.reports
  }

  // Every hunt that was there is left as it was.
  claim every other: Text {
    if (old state).hunts.row(other) is some(was) { identical(state.hunts.row(other), some(was)) }
  }

  // Copying makes no build usable or unusable, so no other hunt's answer moves.
  claim every platform: Platform, change: Change {
    state.has_finding(platform, change) == (old state).has_finding(platform, change)
  }

  // The copy neither trusts a build that the original doubts, nor has to try one again.
  claim if succeeds and (old state).hunts.row(from) is some(original) {
    every change: Change {
      state.is_discredited(result, change) == (old state).is_discredited(original, change)
    }
  }

  claim if succeeds and (old state).hunts.row(from) is some(original) {
    every culprit: Int {
      state.could_blame(result, culprit) == (old state).could_blame(original, culprit)
    }
  }

  hunt = error.found(state.hunts.get(from)).copy_for(engineer, from)
  state.hunts.insert(id, hunt)
  copy_findings(edit state, from, id, hunt)
  hunt
}

// The copy gets its own findings, which outlast the original's being taken back. Each is of the
// file that was reported, whatever is stored now, and a report that was cleared gets none.
fn copy_findings(edit state: State, from: Str, id: Str, hunt: Hunt) {
  require from != id
  claim every key: (Platform, Change, Text) {
    identical(state.findings.row(key), finding_after(old state, from, id, hunt, key))
  }

  for change, verdict in hunt.reports {
    invariant every key: (Platform, Change, Text) {
      identical(
        state.findings.row(key),
        if _rest.has(key.1) {
          (old state).findings.row(key)
        } else {
          finding_after(old state, from, id, hunt, key)
        },
      )
    }

    if verdict is :unusable and state.findings.get((hunt.platform, change, from)) is some(found) {
      finding = Finding { ..found, engineer: hunt.engineer }
      state.findings.put((hunt.platform, change, id), finding)
    }
  }
}

// What's under `key` once the copy has its findings.
spec fn finding_after(
  before: State,
  from: Str,
  id: Str,
  hunt: Hunt,
  key: (Platform, Change, Text),
) -> Finding? {
  if key.2 == id
      and hunt.calls_unusable(key.0, key.1)
      and before.findings.row((key.0, key.1, from)) is some(found) {
    Finding { ..found, engineer: hunt.engineer }
  } else {
    before.findings.row(key)
  }
}
