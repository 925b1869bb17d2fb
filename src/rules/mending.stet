// The store's rules on editions and broken files, which state/mending.stet explains.
part of state

fn keep_mending_rules(before: State, after: State, edit tx: Tx) {
  kept_editions = tx.keeps_rule(
    "an edition ends just when its unusable build is replaced",
    editions_follow_uploads(before, after),
  )
  proved require kept_editions

  kept_broken = tx.keeps_rule(
    "a file is kept out for good just if it's replaced while it's reported",
    broken_files_follow_uploads(before, after),
  )
  proved require kept_broken

  kept_latest = tx.keeps_rule(
    "a hunt tries only the latest edition, while it's stored and usable",
    hunts_try_only_latest(before, after),
  )
  proved require kept_latest
}

// This can be broken by adding a build, or by changing an edition.
fn editions_follow_uploads(before: State, after: State) -> Bool {
  after.builds.all_changes(before.builds, (key, was, now) => {
    was is not none
      or now is not some(build)
      or not before.is_replacement(key, build)
      or after.edition(key.0, key.1) > before.edition(key.0, key.1)
  })
    and after.editions.all_changes(before.editions, (key, _, _) => {
      after.edition(key.0, key.1) > before.edition(key.0, key.1)
        and not before.builds.has(key)
        and after.builds.get(key) is some(build)
        and before.is_replacement(key, build)
    })
}

// This can be broken by adding a build, or by changing a list of broken files.
fn broken_files_follow_uploads(before: State, after: State) -> Bool {
  after.builds.all_changes(before.builds, (key, was, now) => {
    was is not none
      or now is not some(build)
      or (not after.is_broken_file(key, build.file.sha256)
        and before.files_replaced(key, build).all(it => after.is_broken_file(key, it)))
  })
    and after.broken_files.all_changes(before.broken_files, (key, was, now) => {
      (was is not some(earlier) or earlier.all(it => after.is_broken_file(key, it)))
        and now is some(hashes)
        and not before.builds.has(key)
        and after.builds.get(key) is some(build)
        and hashes.all(
          it => before.is_broken_file(key, it) or before.files_replaced(key, build).has(it)
        )
    })
}

fn hunts_try_only_latest(before: State, after: State) -> Bool {
  after.hunts.all_changes(before.hunts, (_, was, now) => {
    now is not some(hunt) or is_new_copy(was, hunt) or tries_only_latest(after, was, hunt)
  })
}

// A new hunt's ends needn't be stored, and an unusable report may be on an unusable build.
fn tries_only_latest(state: State, was: Hunt?, hunt: Hunt) -> Bool {
  hunt.editions.all((change, edition) => {
    (was is some(earlier) and earlier.edition_tried(change) == edition)
      or (edition == state.edition(hunt.platform, change)
        and (not state.is_unusable(hunt.platform, change)
          or hunt.calls_unusable(hunt.platform, change))
        and (was is none
          or (hunt.reports.has(change)
            and hunt.opened_with.surrounds(change)
            and state.builds.has((hunt.platform, change)))))
  })
}
