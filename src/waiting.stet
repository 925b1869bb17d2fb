// Which change a hunt waits for CI to build. `awaited` defines that for one hunt, and
// waiting/many_hunts.stet gets the same answers quickly for many.
part waiting/many_hunts

import ./hunt { Hunt, Range }
import ./names { Change, Platform }
import ./state { State }
import ./suggestion { most_left }

// This is worked out each time, since any verdict, upload or mark can change it.
pub fn awaited(state: State, hunt: Hunt) -> Change? {
  // An asking hunt with nothing to try waits whenever a change is buildable, and for such a change.
  claim (result is not none)
    == (hunt.is_open
      and hunt.wants_rebuilds
      and (every change: Change { not state.could_narrow(hunt, change) })
      and any change: Change { is_buildable(state, hunt, change) })
  claim if result is some(change) { is_buildable(state, hunt, change) }

  // No other is farther from the changes that aren't buildable, or is as far and wins the tie.
  claim every other: Change, distance: Int {
    if result is some(chosen) and distance >= 1 and has_room(state, hunt, other, distance) {
      has_room(
        state,
        hunt,
        chosen,
        if wins_tie(state.remaining(hunt), chosen, other) { distance } else { distance + 1 },
      )
    }
  }

  range = try stuck_range(state, hunt)
  blocked = obstacles(state, hunt, range, state.unusable_inside(hunt.platform, range))
  prove every change: Change {
    is_buildable(state, hunt, change) == (range.surrounds(change) and not blocked.has(change))
  }

  prove every change: Change {
    is_buildable(state, hunt, change) == is_clear(range, blocked, change, 1)
  }

  prove every change: Change, distance: Int {
    if distance >= 1 {
      has_room(state, hunt, change, distance) == is_clear(range, blocked, change, distance)
    }
  } by {
    prove every other in blocked { not is_buildable(state, hunt, other) }
  }

  farthest(range, blocked)
}

pub spec fn is_buildable(state: State, hunt: Hunt, change: Change) -> Bool {
  state.could_blame(hunt, change)
    and state.could_blame(hunt, change + 1)
    and not hunt.reports.has(change)
    and state.builds.row((hunt.platform, change)) is none
    and not state.has_finding(hunt.platform, change)
    and state.marks.row((hunt.platform, change)) is none
}

// Whether every change that isn't buildable is at least `distance` from this one.
spec fn has_room(state: State, hunt: Hunt, change: Change, distance: Int) -> Bool {
  every near: Change {
    if change - distance < near < change + distance { is_buildable(state, hunt, near) }
  }
}

// A tie goes to the change that's nearer the middle, and then to the older one.
spec fn wins_tie(range: Range, change: Change, other: Change) -> Bool {
  most_left(range, change) < most_left(range, other)
    or (most_left(range, change) == most_left(range, other) and change <= other)
}

// Claims elsewhere have two ways to name what `awaited` gives for the hunt with this id, if that's
// on the platform. `awaited_by` calls it, and so suits a claim's condition, as in "if it waits for
// this change, it's listed".
pub spec fn awaited_by(state: State, platform: Platform, id: Str) -> Change? {
  if state.hunts.row(id) is some(hunt) and hunt.platform == platform {
    awaited(state, hunt)
  } else {
    none
  }
}

// `waits_for` suits a conclusion, as in "if it's listed, it waits for this change". CI's list never
// calls `awaited`, so a proof can't know that the call would return. This asks for the same answer
// if it does, and for a buildable change either way.
pub spec fn waits_for(state: State, platform: Platform, id: Str, wanted: Change?) -> Bool {
  state.hunts.row(id) is some(hunt)
    and hunt.platform == platform
    and (wanted is not some(change) or is_buildable(state, hunt, change))
    and if awaited(state, hunt) returns shown { wanted == shown }
}

// Returns the remaining range of a hunt that asks CI, if it has no build to try.
fn stuck_range(state: State, hunt: Hunt) -> Range? {
  if not hunt.is_open or not hunt.wants_rebuilds { return none }
  range = state.remaining(hunt)
  if state.has_build_to_try(hunt, range) { none } else { range }
}

// The changes inside the range that aren't buildable, for a hunt that has no build to try. Any
// stored build there is either reported or unusable, so the builds needn't be read.
fn obstacles(state: State, hunt: Hunt, range: Range, unusable: List<Change>) -> List<Change> {
  proved require every change: Change {
    unusable.has(change) == (range.surrounds(change) and state.has_finding(hunt.platform, change))
  }

  claim every change: Change {
    result.has(change)
      == (range.surrounds(change)
        and (hunt.reports.has(change)
          or state.has_finding(hunt.platform, change)
          or state.marks.row((hunt.platform, change)) is not none))
  }

  hunt.reports.keys().filter(change => range.surrounds(change))
    + unusable
    + state.marked_inside(hunt.platform, range)
}

// Returns the change inside the range that's farthest from its ends and from every obstacle. That's
// in the middle of a gap between two of those, so the range's width doesn't matter.
fn farthest(range: Range, obstacles: [Change]) -> Change? {
  proved require every change in obstacles { range.surrounds(change) }
  claim if result is some(chosen) { is_clear(range, obstacles, chosen, 1) }
  claim every other: Change, distance: Int {
    if distance >= 1 and is_clear(range, obstacles, other, distance) {
      result is some(chosen)
        and is_clear(
          range,
          obstacles,
          chosen,
          if wins_tie(range, chosen, other) { distance } else { distance + 1 },
        )
    }
  }

  walls = (obstacles + [range.good, range.bad]).sorted()
  var best: (Int, Int, Change)? = none
  for at in 1..walls.size {
    invariant if best is some(lowest) {
      lowest.0 < 0
        and lowest.1 == most_left(range, lowest.2)
        and is_clear(range, obstacles, lowest.2, -lowest.0)
    }

    invariant every other: Change, distance: Int {
      if distance >= 1 and is_clear(range, obstacles, other, distance) and other <= walls[at - 1] {
        best is some(lowest)
          and (distance < -lowest.0 or (distance == -lowest.0 and wins_tie(range, lowest.2, other)))
      }
    }

    (below, above) = (walls[at - 1], walls[at])
    if above - below < 2 { continue }
    half = (above - below) / 2
    rank = min(
      suggestion.rank(range, below, below + half, above),
      suggestion.rank(range, below, above - half, above),
    )

    if best is not some(lowest) or rank < lowest { best = rank }
  }

  best?.2
}

// Whether the change is inside the range, and at least `distance` from its ends and every obstacle.
spec fn is_clear(range: Range, obstacles: [Change], change: Change, distance: Int) -> Bool {
  range.good <= change - distance
    and change + distance <= range.bad
    and every other in obstacles { other <= change - distance or change + distance <= other }
}
