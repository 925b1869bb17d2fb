// Adding and removing builds, within the archive's capacity.
import error
import ./names { Change, Platform }
import ./state { Build, State }
import ./thinning { Holding }

// The most that the builds may add up to.
pub data Capacity { bytes: Size }

// Stores a new build, and returns the keys of those that were removed to make room for it. If there
// can't be room, it fails, and the store discards the whole change.
pub fn add(
  edit state: State,
  key: (Platform, Change),
  take build: Build,
  capacity: Capacity,
) -> List<(Platform, Change)> {
  claim every platform: Platform, change: Change {
    if (old state).is_hunted(platform, change)
        and (old state).builds.row((platform, change)) is not none {
      state.builds.row((platform, change)) is not none
    }
  }

  // The upload is stored, and no other build changes but those that it lists.
  claim if succeeds {
    (old state).builds.row(key) is none and identical(state.builds.row(key), some(old build))
  }

  claim every other: (Platform, Change) {
    if succeeds and other != key {
      identical(
        state.builds.row(other),
        if result.has(other) { none } else { (old state).builds.row(other) },
      )
    }
  }

  state.builds.insert(key, build)
  excess = state.bytes_used() - capacity.bytes
  if excess <= 0 { return [] }

  holdings = list_holdings(state, key)
  places = thinning.plan(holdings, excess)
    else fail error.new(507, "too few builds may be removed to make room", code: "archive_full")

  removed = places.map(at => (holdings[at].platform, holdings[at].change))
  remove_all(edit state, removed)
  removed
}

fn remove_all(edit state: State, keys: [(Platform, Change)]) {
  claim every key: (Platform, Change) {
    identical(state.builds.row(key), if keys.has(key) { none } else { (old state).builds.row(key) })
  }

  for key in keys { state.builds.remove(key) }
}

// The new build narrows its neighbors' gaps, but is protected, so that an accepted upload is kept.
fn list_holdings(state: State, new_key: (Platform, Change)) -> List<Holding> {
  claim thinning.is_in_order(result)
  claim every holding in result {
    if state.is_hunted(holding.platform, holding.change)
        or (holding.platform, holding.change) == new_key {
      holding.is_protected
    }
  }

  protection = state.protection()
  holdings = state.builds.all().keys().map(((platform, change)) => {
    build = state.builds.get((platform, change)) else panic("its key was just listed")
    Holding {
      platform,
      change,
      size: build.file.blob.size,
      is_usable: not state.is_unusable(platform, change),
      is_protected: (platform, change) == new_key or protection.covers(platform, change),
    }
  })

  spec entries = state.builds.entries()
  prove holdings.size == entries.size
  prove every at, holding in holdings { (holding.platform, holding.change) == entries[at].0 }
  prove every k in 0..entries.size {
    every i in 0..k { entries[i].0 < entries[k].0 }
  }

  holdings
}

pub fn remove(edit state: State, platform: Platform, change: Change) {
  claim if (old state).is_hunted(platform, change) { fails }
  claim every key: (Platform, Change) {
    (succeeds and key == (platform, change))
      or identical(state.builds.row(key), (old state).builds.row(key))
  }

  if not state.builds.has((platform, change)) { fail error.not_found() }
  if state.protection().covers(platform, change) {
    fail error.conflict("an open hunt needs this build", code: "build_in_use")
  }

  state.builds.remove((platform, change))
}
