// Adding, repairing and removing builds, within the archive's capacity.
part proofs/archive

import error
import server/attachments
import ./names { Change, Platform }
import ./state { Build, Capacity, State }
import ./thinning { Holding }

type BuildKey = (Platform, Change)

// Stores a new build, and returns the keys of those that were removed to make room for it. If
// there can't be room, it fails, and the store discards the whole change.
pub fn add(
  edit state: State,
  key: BuildKey,
  take build: Build,
  capacity: Capacity,
) -> List<BuildKey> {
  claim every platform: Platform, change: Change {
    if (old state).is_hunted(platform, change)
        and (old state).builds.row((platform, change)) is not none {
      state.builds.row((platform, change)) is not none
    }
  }

  // No platform is left without builds as old and as new as those that it had.
  claim if succeeds {
    every removed in result { state.has_builds_around(removed.0, removed.1) }
  }

  // The upload is stored, and no other build changes but those that it lists.
  claim if succeeds {
    (old state).builds.row(key) is none and identical(state.builds.row(key), some(old build))
  }

  claim every other: BuildKey {
    if succeeds and other != key {
      identical(
        state.builds.row(other),
        if result.has(other) { none } else { (old state).builds.row(other) },
      )
    }
  }

  // What's freed makes room for the upload, and would be too little without the last build to go.
  // So nothing is removed while there's room.
  spec needed = (old state).bytes_used() + (old build).size() - capacity.bytes
  claim if succeeds {
    bytes_of(old state, result) >= needed
      and (result.is_empty() or bytes_of(old state, result[..result.size - 1]) < needed)
  }

  claim if succeeds {
    state.builds.sum_change((old state).builds, it => it.size())
      == (old build).size() - bytes_of(old state, result)
  }

  claim fails == (removable_bytes(old state, key) < needed)

  claim if succeeds {
    every step, removed in result {
      may_go(old state, key, removed) and is_next(old state, key, result[..step], removed)
    }
  }

  excess = state.bytes_used() + build.size() - capacity.bytes
  spec was = state
  state.builds.insert(key, build)
  if excess <= 0 { return [] }

  holdings = list_holdings(state, key)
  proof upload_is_listed(was, key, state, holdings)
  proof same_removable_bytes(was, key, state, holdings)
  places = thinning.plan(holdings, excess)
    else fail error.new(507, "too few builds may be removed to make room", code: "archive_full")

  removed = places.map(at => (holdings[at].platform, holdings[at].change))
  proof plan_is_followed(was, key, holdings, places, removed)
  proof sum_same(removed, it => size_of(was, it), it => size_of(state, it))
  remove_all(edit state, removed)
  proof outermost_stay(was, key, holdings, removed, state)
  removed
}

spec fn is_held(state: State, upload: BuildKey, key: BuildKey) -> Bool {
  key == upload or state.builds.row(key) is not none
}

// Whether this is a usable build, counting the `upload` and leaving out those that are `gone`.
spec fn is_edge(state: State, upload: BuildKey, gone: [BuildKey], key: BuildKey) -> Bool {
  is_held(state, upload, key) and not state.has_finding(key.0, key.1) and not gone.has(key)
}

// Whether the platform has builds on both sides of this one, usable or not, counting the `upload`.
spec fn is_inner(state: State, upload: BuildKey, key: BuildKey) -> Bool {
  (platform, change) = key
  (any older: Change { older < change and is_held(state, upload, (platform, older)) })
    and any newer: Change { newer > change and is_held(state, upload, (platform, newer)) }
}

// Whether a hunt needs the build, or it's a mended one that's waiting to be cleared.
spec fn is_spared(state: State, key: BuildKey) -> Bool {
  state.is_hunted(key.0, key.1) or state.has_mended_build(key.0, key.1)
}

// A stored build may go, unless it's spared, or it's its platform's oldest or newest, or its oldest
// or newest usable one.
spec fn may_go(state: State, upload: BuildKey, key: BuildKey) -> Bool {
  (platform, change) = key
  state.builds.row(key) is not none
    and not is_spared(state, key)
    and is_inner(state, upload, key)
    and (state.has_finding(platform, change)
      or ((any older: Change {
        older < change and is_edge(state, upload, [], (platform, older))
      })
        and any newer: Change {
          newer > change and is_edge(state, upload, [], (platform, newer))
        }))
}

// Whether removing this build, after those that are `gone`, would leave a gap of `width` or less.
spec fn leaves_at_most(
  state: State,
  upload: BuildKey,
  gone: [BuildKey],
  key: BuildKey,
  width: Int,
) -> Bool {
  (platform, change) = key
  if state.has_finding(platform, change) { return width >= 0 }
  any older: Change, newer: Change {
    older < change < newer
      and newer - older <= width
      and is_edge(state, upload, gone, (platform, older))
      and is_edge(state, upload, gone, (platform, newer))
  }
}

// No other build that may go would leave a narrower gap than this one, or would win a tie with it.
spec fn is_next(state: State, upload: BuildKey, gone: [BuildKey], key: BuildKey) -> Bool {
  opaque
  every other: BuildKey, width: Int {
    if may_go(state, upload, other)
        and not gone.has(other)
        and leaves_at_most(state, upload, gone, other, width) {
      wins_tie = key.1 < other.1 or (key.1 == other.1 and key.0 <= other.0)
      leaves_at_most(state, upload, gone, key, if wins_tie { width } else { width - 1 })
    }
  }
}

spec fn size_of(state: State, key: BuildKey) -> Int {
  if state.builds.row(key) is some(build) { build.size() } else { 0 }
}

spec fn bytes_of(state: State, keys: [BuildKey]) -> Int { keys.sum(key => size_of(state, key)) }

pub spec fn removable_bytes(state: State, upload: BuildKey) -> Int {
  state.builds.entries()
    .sum(entry => if may_go(state, upload, entry.0) { entry.1.size() } else { 0 })
}

fn remove_all(edit state: State, keys: [BuildKey]) {
  proved require every k in 0..keys.size {
    every i in 0..k { keys[i] != keys[k] }
  }

  claim every key: BuildKey {
    identical(state.builds.row(key), if keys.has(key) { none } else { (old state).builds.row(key) })
  }

  claim state.builds.sum_change((old state).builds, it => it.size()) == -bytes_of(old state, keys)

  for done, key in keys {
    invariant every other: BuildKey {
      identical(
        state.builds.row(other),
        if keys[..done].has(other) { none } else { (old state).builds.row(other) },
      )
    }

    invariant state.builds.sum_change((old state).builds, it => it.size())
      == -bytes_of(old state, keys[..done])

    state.builds.remove(key)
  }
}

// The new build narrows its neighbors' gaps, but is protected, so that an accepted upload is kept.
fn list_holdings(state: State, new_key: BuildKey) -> List<Holding> {
  claim thinning.is_in_order(result)
  claim result.size == state.builds.entries().size
  claim every at, holding in result { key_of(holding) == state.builds.entries()[at].0 }
  claim every holding in result {
    holding.size == size_of(state, key_of(holding))
      and holding.is_usable == not state.has_finding(holding.platform, holding.change)
      and holding.is_protected == (key_of(holding) == new_key or is_spared(state, key_of(holding)))
  }

  protection = state.protection()
  spec entries = state.builds.entries()
  var holdings = List<Holding>()
  for row in state.builds.all() {
    invariant holdings.size + _rest.rows_left().size() == entries.size
    invariant every i, entry in entries {
      (_rest.rows_left().get(entry.0) is not none) == (i >= holdings.size)
    }

    invariant every key, build in _rest.rows_left() {
      identical(state.builds.row(key), some(build))
    }

    invariant every at, holding in holdings { key_of(holding) == entries[at].0 }

    (platform, change) = row.key()
    prove (platform, change) == entries[holdings.size].0
    is_usable = not state.is_unusable(platform, change)
    holdings.push(Holding {
      platform,
      change,
      size: row.value().size(),
      is_usable,
      is_protected: (platform, change) == new_key
        or protection.covers(platform, change)
        or (not is_usable and state.is_mended((platform, change))),
    })
  }

  holdings
}

// Gives a stored build a fresh copy of its bytes, in case the disk has lost or damaged the old one,
// which the store then frees. Returns the build as it's now stored.
pub fn repair(edit state: State, key: BuildKey, file: attachments.File) -> Build {
  claim succeeds
    == ((old state).builds.row(key) is some(was)
      and was.file.sha256 == file.sha256
      and was.size() == file.blob.size)
  claim if succeeds {
    identical(state.builds.row(key), some(result)) and identical(result.file, file)
  }

  // No other build, and no hunt, finding or edition, is touched.
  claim state.builds.differs_only_at((old state).builds, key)
  claim identical(state, State { ..old state, builds: state.builds })

  stored = error.found(state.builds.get(key))
  repaired = Build { ..stored, file }
  if not repaired.is_same_as(stored) {
    fail error.conflict("a different build is stored for this change", code: "build_exists")
  }

  state.builds.put(key, repaired)
  repaired
}

pub fn remove(edit state: State, platform: Platform, change: Change) {
  claim if (old state).is_hunted(platform, change) { fails }

  // Any other stored build can be deleted.
  claim succeeds
    == ((old state).builds.row((platform, change)) is not none
      and not (old state).is_hunted(platform, change))
  claim if succeeds { state.builds.row((platform, change)) is none }
  claim every key: BuildKey {
    (succeeds and key == (platform, change))
      or identical(state.builds.row(key), (old state).builds.row(key))
  }

  if not state.builds.has((platform, change)) { fail error.not_found() }
  if state.protection().covers(platform, change) {
    fail error.conflict("an open hunt needs this build", code: "build_in_use")
  }

  state.builds.remove((platform, change))
}
