// What thinning's claims about positions in a list mean for the stored builds.
part of archive

spec fn key_of(holding: Holding) -> BuildKey { (holding.platform, holding.change) }

// The holdings are the stored builds and the upload, in the order of their keys.
spec fn are_listed(state: State, upload: BuildKey, holdings: [Holding]) -> Bool {
  state.builds.row(upload) is none
    and (every k in 0..holdings.size {
      every i in 0..k { key_of(holdings[i]) < key_of(holdings[k]) }
    })
    and (every key: BuildKey {
      if key == upload or state.builds.row(key) is not none {
        any holding in holdings { key_of(holding) == key }
      }
    })
    and every holding in holdings {
      key = key_of(holding)
      (key == upload or (state.builds.row(key) is some(build) and holding.size == build.size()))
        and holding.is_usable == not state.has_finding(key.0, key.1)
        and holding.is_protected == (key == upload or is_spared(state, key))
    }
}

spec fn are_keys_at(holdings: [Holding], places: [Size], keys: [BuildKey]) -> Bool {
  keys.size == places.size
    and every i, at in places { at < holdings.size and keys[i] == key_of(holdings[at]) }
}

spec fn has_upload(was: State, upload: BuildKey, now: State) -> Bool {
  was.builds.row(upload) is none
    and now.builds.row(upload) is not none
    and now.builds.differs_only_at(was.builds, upload)
    and identical(now.hunts, was.hunts)
    and identical(now.findings, was.findings)
    and identical(now.editions, was.editions)
}

proof fn upload_is_listed(was: State, upload: BuildKey, now: State, holdings: [Holding]) {
  require has_upload(was, upload, now), holdings.size == now.builds.entries().size
  require every at, holding in holdings { key_of(holding) == now.builds.entries()[at].0 }
  require every holding in holdings {
    holding.size == size_of(now, key_of(holding))
      and holding.is_usable == not now.has_finding(holding.platform, holding.change)
      and holding.is_protected == (key_of(holding) == upload or is_spared(now, key_of(holding)))
  }

  claim are_listed(was, upload, holdings)

  prove every key: BuildKey { now.is_hunted(key.0, key.1) == was.is_hunted(key.0, key.1) }
  prove every key: BuildKey {
    key == upload or now.has_mended_build(key.0, key.1) == was.has_mended_build(key.0, key.1)
  }
}

proof fn same_gone(
  state: State,
  upload: BuildKey,
  holdings: [Holding],
  places: [Size],
  keys: [BuildKey],
) {
  require are_listed(state, upload, holdings), are_keys_at(holdings, places, keys)
  claim every at in 0..holdings.size { places.has(at) == keys.has(key_of(holdings[at])) }
}

proof fn same_edges(
  state: State,
  upload: BuildKey,
  holdings: [Holding],
  places: [Size],
  keys: [BuildKey],
  at: Size,
) {
  require are_listed(state, upload, holdings),
    are_keys_at(holdings, places, keys),
    at < holdings.size
  claim every other in 0..holdings.size {
    if thinning.is_edge(holdings, places, at, other) {
      is_edge(state, upload, keys, (holdings[at].platform, holdings[other].change))
        and (other < at) == (holdings[other].change < holdings[at].change)
        and (other > at) == (holdings[other].change > holdings[at].change)
    }
  }

  claim every change: Change {
    if is_edge(state, upload, keys, (holdings[at].platform, change)) {
      any other in 0..holdings.size {
        thinning.is_edge(holdings, places, at, other) and holdings[other].change == change
      }
    }
  }
}

proof fn same_inner(state: State, upload: BuildKey, holdings: [Holding], at: Size) {
  require are_listed(state, upload, holdings), at < holdings.size
  claim thinning.is_inner(holdings, at) == is_inner(state, upload, key_of(holdings[at]))
}

proof fn same_may_go(state: State, upload: BuildKey, holdings: [Holding], at: Size) {
  require are_listed(state, upload, holdings), at < holdings.size
  claim thinning.may_go(holdings, at) == may_go(state, upload, key_of(holdings[at]))

  same_edges(state, upload, holdings, [], [], at)
  same_inner(state, upload, holdings, at)
}

proof fn same_gap(
  state: State,
  upload: BuildKey,
  holdings: [Holding],
  places: [Size],
  keys: [BuildKey],
  at: Size,
  width: Int,
) {
  require are_listed(state, upload, holdings),
    are_keys_at(holdings, places, keys),
    at < holdings.size
  claim thinning.leaves_at_most(holdings, places, at, width)
    == leaves_at_most(state, upload, keys, key_of(holdings[at]), width)

  same_edges(state, upload, holdings, places, keys, at)
}

proof fn same_next(
  state: State,
  upload: BuildKey,
  holdings: [Holding],
  places: [Size],
  keys: [BuildKey],
  at: Size,
) {
  require are_listed(state, upload, holdings),
    are_keys_at(holdings, places, keys),
    at < holdings.size
  require thinning.is_next(holdings, places, at)
  claim is_next(state, upload, keys, key_of(holdings[at]))

  key = key_of(holdings[at])
  same_gone(state, upload, holdings, places, keys)
  prove every other: BuildKey, width: Int {
    if may_go(state, upload, other)
        and not keys.has(other)
        and leaves_at_most(state, upload, keys, other, width) {
      wins_tie = key.1 < other.1 or (key.1 == other.1 and key.0 <= other.0)
      leaves_at_most(state, upload, keys, key, if wins_tie { width } else { width - 1 })
    }
  } by {
    if holdings.find_where(it => key_of(it) == other) is some(rival) {
      same_may_go(state, upload, holdings, rival)
      same_gap(state, upload, holdings, places, keys, rival, width)
      same_gap(state, upload, holdings, places, keys, at, width)
      same_gap(state, upload, holdings, places, keys, at, width - 1)
    }
  }
}

proof fn same_removable_bytes(was: State, upload: BuildKey, now: State, holdings: [Holding]) {
  require has_upload(was, upload, now), are_listed(was, upload, holdings)
  require holdings.size == now.builds.entries().size
  require every at, holding in holdings { key_of(holding) == now.builds.entries()[at].0 }
  claim thinning.removable_bytes(holdings) == removable_bytes(was, upload)

  entries = now.builds.entries()
  prove every at in 0..holdings.size {
    thinning.may_go(holdings, at) == may_go(was, upload, entries[at].0)
  } by {
    same_may_go(was, upload, holdings, at)
  }

  prove every at in 0..holdings.size {
    if may_go(was, upload, entries[at].0) { holdings[at].size == entries[at].1.size() }
  }

  prove thinning.removable_bytes(holdings)
    == entries.sum(entry => if may_go(was, upload, entry.0) { entry.1.size() } else { 0 })
}

proof fn plan_is_followed(
  state: State,
  upload: BuildKey,
  holdings: [Holding],
  places: [Size],
  keys: [BuildKey],
) {
  require are_listed(state, upload, holdings), are_keys_at(holdings, places, keys)
  require thinning.are_removable(holdings, places)
  require every step, at in places { thinning.is_next(holdings, places[..step], at) }
  claim every k in 0..keys.size {
    every i in 0..k { keys[i] != keys[k] }
  }

  claim every step, key in keys {
    may_go(state, upload, key) and is_next(state, upload, keys[..step], key)
  } by {
    same_may_go(state, upload, holdings, places[step])
    same_next(state, upload, holdings, places[..step], keys[..step], places[step])
  }

  claim thinning.bytes_at(holdings, places) == bytes_of(state, keys)
  claim keys.is_empty()
    or thinning.bytes_at(holdings, places[..places.size - 1])
      == bytes_of(state, keys[..keys.size - 1])
}

// A platform's first and last holdings aren't inner ones, so they're still there.
proof fn outermost_stay(
  was: State,
  upload: BuildKey,
  holdings: [Holding],
  keys: [BuildKey],
  now: State,
) {
  require are_listed(was, upload, holdings), every key in keys { is_inner(was, upload, key) }
  require every key: BuildKey {
    if is_held(was, upload, key) and not keys.has(key) { now.builds.row(key) is not none }
  }

  claim every key in keys { now.has_builds_around(key.0, key.1) } by {
    if holdings.find_where(it => it.platform == key.0) is some(first)
        and holdings.find_last_where(it => it.platform == key.0) is some(last) {
      same_inner(was, upload, holdings, first)
      same_inner(was, upload, holdings, last)
      prove holdings[first].change < key.1
        and now.builds.row((key.0, holdings[first].change)) is not none
      prove holdings[last].change > key.1
        and now.builds.row((key.0, holdings[last].change)) is not none
    }
  }
}
