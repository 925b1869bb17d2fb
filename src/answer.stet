// A hunt's answer: every change that could be responsible, whether or not it has a build.
import json { Json }
import ./hunt { Hunt, Range }
import ./names { Change, PageSize, Platform }
import ./state { State }

pub type BuildStatus = stored | unusable | missing

// `other_platforms` have a usable build of the change, so a hunt there may get further.
pub data Suspect { change: Change, build: BuildStatus, other_platforms: List<Platform> }

// A range may hold any number of changes, so they come in pages. `count` covers all of the pages,
// and `next` is the `from` of the next one.
pub data Suspects { count: Int, changes: List<Suspect>, next: Change? }
pub Suspects is Json { writes_null = true }

// Returns none while an end of the range is unusable, since the bug might have begun beyond it.
pub fn suspects(state: State, hunt: Hunt, from: Change, limit: PageSize) -> Suspects? {
  // A page has exactly the changes from `from` up to `next` that could be responsible.
  claim if result is some(page) {
    every suspect in page.changes { state.could_blame(hunt, suspect.change) }
  }

  claim every change: Int {
    if result is some(page)
        and state.could_blame(hunt, change)
        and from <= change < (page.next else change + 1) {
      any suspect in page.changes { suspect.change == change }
    }
  }

  claim if result is some(page) and page.next is some(next) { next > from }

  // No change is let off on the word of an unusable build, and only that withholds an answer.
  claim (result is not none) == every change: Int {
    state.could_blame(hunt, change) or has_alibi(state, hunt, change)
  }

  range = state.remaining(hunt)
  if not state.unusable_ends(hunt.platform, range).is_empty() {
    // Nothing rules out the change on the far side of that end.
    prove not has_alibi(state, hunt, range.good) or not has_alibi(state, hunt, range.bad + 1)
    return none
  }

  first = max(from, range.good + 1)
  end = min(first + limit, range.bad + 1)
  var changes = List<Suspect>()
  for change in first..end { changes.push(describe(state, hunt, change)) }

  Suspects {
    count: range.bad - range.good,
    changes,
    next: if end <= range.bad { end } else { none },
  }
}

// Whether a usable build shows that the bug hadn't begun by this change, or had begun before it.
spec fn has_alibi(state: State, hunt: Hunt, change: Int) -> Bool {
  (change <= hunt.opened_with.good and not state.has_finding(hunt.platform, hunt.opened_with.good))
    or (change > hunt.opened_with.bad
      and not state.has_finding(hunt.platform, hunt.opened_with.bad))
    or any witness, verdict in hunt.reports {
      not state.has_finding(hunt.platform, witness)
        and ((verdict is :good and change <= witness) or (verdict is :bad and change > witness))
    }
}

fn describe(state: State, hunt: Hunt, change: Change) -> Suspect {
  platforms = state.builds.all_with_key(it => it.change, change).keys().map(key => key.0)
  build: BuildStatus = if not platforms.has(hunt.platform) {
    :missing
  } else if state.is_unusable(hunt.platform, change) or hunt.reports.get(change) == :unusable {
    :unusable
  } else {
    :stored
  }

  others =
    platforms.filter(other => other != hunt.platform and not state.is_unusable(other, change))
  Suspect { change, build, other_platforms: others }
}
