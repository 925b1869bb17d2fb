// A hunt's answer: every change that could be responsible, whether or not it has a build.
import json { Json }
import ./hunt { Hunt, Range }
import ./names { Change, PageSize, Platform, Reason }
import ./state { State }

pub type BuildStatus = stored | unusable | missing | unbuildable

// `other_platforms` have a usable build of the change, so a hunt there may get further.
pub data Suspect {
  change: Change,
  build: BuildStatus,
  other_platforms: List<Platform>,
  reason: Reason?,  // This is left out unless the change is unbuildable.
}

pub Suspect is Json

// A range may hold any number of changes, so they come in pages. `count` covers all of the pages,
// and `next` is the `from` of the next one.
pub data Suspects { count: Int, changes: List<Suspect>, next: Change? }
pub Suspects is Json { writes_null = true }

// Returns none while an end of the range is unusable, since the bug might have begun beyond it.
pub fn suspects(state: State, hunt: Hunt, from: Change, limit: PageSize) -> Suspects? {
  // A page has exactly the changes from `from` up to `next` that could be responsible.
  claim if result is some(page) {
    every suspect in page.changes { state.could_blame(hunt, suspect.change) }
  }

  claim every change: Int {
    if result is some(page)
        and state.could_blame(hunt, change)
        and from <= change < (page.next else change + 1) {
      any suspect in page.changes { suspect.change == change }
    }
  }

  claim if result is some(page) and page.next is some(next) { next > from }

  // It's in ascending order, and is full unless it's the last.
  claim if result is some(page) {
    page.changes.size <= limit
      and (page.next is none or page.changes.size == limit)
      and every i, suspect in page.changes {
        from <= suspect.change and suspect.change == page.changes[0].change + i
      }
  }

  claim if result is some(page) {
    page.count == range_list(0, hunt.opened_with.bad + 1).count(it => state.could_blame(hunt, it))
  }

  claim if result is some(page) {
    every suspect in page.changes { is_described(state, hunt, suspect) }
  }

  // No change is let off on the word of an unusable build, and only that withholds an answer.
  claim (result is not none) == every change: Int {
    state.could_blame(hunt, change) or has_alibi(state, hunt, change)
  }

  // The builds on both sides of an answer are usable, for the team and in the hunt's own reports.
  claim every edge: Change {
    if result is not none and state.could_blame(hunt, edge) != state.could_blame(hunt, edge + 1) {
      not state.has_finding(hunt.platform, edge) and hunt.reports.get(edge) != :unusable
    }
  }

  range = state.remaining(hunt)
  if not state.unusable_ends(hunt, range).is_empty() {
    // Nothing rules out the change on the far side of that end.
    prove not has_alibi(state, hunt, range.good) or not has_alibi(state, hunt, range.bad + 1)
    return none
  }

  proof count_suspects(state, hunt, range, hunt.opened_with.bad + 1)

  first = max(from, range.good + 1)
  end = min(first + limit, range.bad + 1)
  var changes = List<Suspect>()
  for change in first..end { changes.push(describe(state, hunt, change)) }

  Suspects {
    count: range.bad - range.good,
    changes,
    next: if end <= range.bad { end } else { none },
  }
}

proof fn count_suspects(state: State, hunt: Hunt, range: Range, end: Int) {
  require 0 <= end <= hunt.opened_with.bad + 1
  require every it: Int {
    state.could_blame(hunt, it) == (range.good < it <= range.bad)
  }

  claim range_list(0, end).count(it => state.could_blame(hunt, it))
    == max(0, min(end - 1, range.bad) - range.good)
  decreases end

  if end > 0 { count_suspects(state, hunt, range, end - 1) }
}

// Whether a usable build shows that the bug hadn't begun by this change, or had begun before it.
spec fn has_alibi(state: State, hunt: Hunt, change: Int) -> Bool {
  (change <= hunt.opened_with.good and not state.is_discredited(hunt, hunt.opened_with.good))
    or (change > hunt.opened_with.bad and not state.is_discredited(hunt, hunt.opened_with.bad))
    or any witness, verdict in hunt.reports {
      not state.is_discredited(hunt, witness)
        and ((verdict is :good and change <= witness) or (verdict is :bad and change > witness))
    }
}

// A hunt goes on showing its own report of an unusable build, even after a maintainer has cleared
// it.
spec fn is_described(state: State, hunt: Hunt, suspect: Suspect) -> Bool {
  change = suspect.change
  is_stored = state.builds.row((hunt.platform, change)) is not none
  mark = state.marks.row((hunt.platform, change))
  (suspect.build is :missing) == (not is_stored and mark is none)
    and (suspect.build is :unbuildable) == (not is_stored and mark is not none)
    and suspect.reason == (if is_stored { none } else { mark })
    and (suspect.build is :stored)
      == (state.has_usable_build(hunt.platform, change) and hunt.reports.get(change) != :unusable)
    and every other: Platform {
      suspect.other_platforms.has(other)
        == (other != hunt.platform and state.has_usable_build(other, change))
    }
}

fn describe(state: State, hunt: Hunt, change: Change) -> Suspect {
  claim result.change == change and is_described(state, hunt, result)

  keys = state.builds.all_with_key(it => it.change, change).keys()
  prove every key in keys { key.1 == change }

  platforms = keys.map(key => key.0)
  prove every platform: Platform {
    platforms.has(platform) == (state.builds.row((platform, change)) is not none)
  }

  is_stored = platforms.has(hunt.platform)
  reason = if is_stored { none } else { state.marks.get((hunt.platform, change)) }
  build: BuildStatus = if not is_stored {
    if reason is none { :missing } else { :unbuildable }
  } else if state.is_unusable(hunt.platform, change) or hunt.reports.get(change) == :unusable {
    :unusable
  } else {
    :stored
  }

  others =
    platforms.filter(other => other != hunt.platform and not state.is_unusable(other, change))
  Suspect { change, build, other_platforms: others, reason }
}
