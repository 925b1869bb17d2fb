// The quick way to CI's list, which is proved to agree with `awaited`. Hunts' ranges may overlap,
// as copies' do, so it reads the unusable builds once for them all.
part of waiting

// Returns what each of these hunts on the platform waits for.
pub fn awaited_by_each(state: State, platform: Platform, ids: [Text]) -> List<Change?> {
  proved require every id in ids {
    state.hunts.row(id) is some(hunt) and hunt.platform == platform
  }

  claim result.size == ids.size
  claim every at, id in ids { waits_for(state, platform, id, result[at]) }

  ranges = ids.map(id => stuck_range(state, try state.hunts.get(id)))
  span = span_of(ranges) else return List.filled(ids.size, none)
  unusable = state.unusable_inside(platform, span)
  var found = List<Change?>()
  for at, id in ids {
    invariant found.size == at
    invariant every i in 0..at { waits_for(state, platform, ids[i], found[i]) }

    range = ranges[at] else {
      found.push(none)
      continue
    }

    hunt = state.hunts.get(id) else panic("it's stored")
    inside = unusable.filter(change => range.surrounds(change))
    prove inside.strictly_sorted((a, b) => a < b)
    prove if state.unusable_inside(platform, range) returns own { identical(inside, own) } by {
      same_members_sorted(inside, state.unusable_inside(platform, range), (a, b) => a < b)
    }

    change = farthest(range, obstacles(state, hunt, range, inside))
    prove waits_for(state, platform, id, change)
    found.push(change)
  }

  found
}

// The narrowest range that holds all of these, if there are any.
fn span_of(ranges: [Range?]) -> Range? {
  claim every item in ranges {
    item is not some(range)
      or (result is some(span) and span.good <= range.good and range.bad <= span.bad)
  }

  var span: Range? = none
  for item in ranges {
    range = item else continue
    so_far = span else range
    span = Range { good: min(so_far.good, range.good), bad: max(so_far.bad, range.bad) }
  }

  span
}
