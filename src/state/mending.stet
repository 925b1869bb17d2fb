// What follows when another file is uploaded in place of one that's reported unusable.
//
// A change has one build at a time, but may have had several files. Replacing a reported one has
// three effects, and rules/mending.stet and rules/builds.stet hold every route to them.
// - A new *edition* of the build begins. A hunt remembers which edition it tried, so its verdict on
//   the old file stays set aside even once the build is cleared.
// - The old file is listed as *broken*, and is never stored again for that platform and change.
// - The build is *mended*, so thinning spares it until it's usable or the new file is reported.
//
// A report doesn't say which file its engineer tried, so it's taken to be of the one that's stored
// as it comes. If none is, the archive can't be sure, and the effects treat that doubt differently.
// - Editions go by a finding's `certain_file`. Without one, any upload begins an edition, since
//   setting a sound verdict aside only widens an answer, while counting a false one misleads.
// - Broken files and mended builds go by its `last_known_file`. Repeating a report shouldn't let a
//   broken file back in, or make that same file pass for a mended one. With no known file, nothing
//   is listed as broken, and any upload is a mended build.
part of state

// Which file a report is of.

// Returns the finding for a report that's being made now. `key` ends with its hunt's id.
pub fn State.new_finding(self, key: (Platform, Change, Text), engineer: Str) -> Finding {
  if @builds.get((key.0, key.1)) is some(build) {
    Finding { engineer, sha256: build.file.sha256 }
  } else {
    Finding { engineer, earlier_sha256: @findings.get(key)?.last_known_file() }
  }
}

// The hash of the file that was stored when the report last came. Early releases saved none.
fn Finding.certain_file(self) -> Text? { @sha256 }

// The same, or if no file was stored, the one that the report had been of until then.
pub fn Finding.last_known_file(self) -> Text? { @sha256 else @earlier_sha256 }

// What an upload does.

pub fn State.refuse_broken_file(self, key: (Platform, Change), build: Build) {
  if @is_broken_file(key, build.file.sha256) {
    fail error.conflict("this file was found unusable, and was replaced", code: "broken_file")
  }
}

// Begins an edition and lists the old files as broken, if this new build takes their place.
pub fn State.retire_reported_files(edit self, key: (Platform, Change), build: Build) {
  if @is_replacement(key, build) { @editions.put(key, @edition(key.0, key.1) + 1) }
  replaced = @files_replaced(key, build)
  if not replaced.is_empty() { @list_as_broken(key, replaced) }
}

// Editions.

pub fn State.edition(self, platform: Platform, change: Change) -> Edition {
  @editions.get((platform, change)) else 0
}

// Whether this build would take the place of a reported one, and isn't known to be the same file.
// A file that's listed as broken has had its place taken already.
fn State.is_replacement(self, key: (Platform, Change), build: Build) -> Bool {
  claim result == any id: Text {
    @findings.row((key.0, key.1, id)) is some(finding)
      and finding.sha256 != build.file.sha256
      and not (finding.sha256 is some(sha256) and @is_broken_file(key, sha256))
  }

  found = @findings.all().under(key).to_list()
  prove every entry in found {
    entry.0.0 == key.0 and entry.0.1 == key.1 and identical(@findings.row(entry.0), some(entry.1))
  }

  found.any(((_, finding)) => {
    sha256 = finding.certain_file() else return true
    sha256 != build.file.sha256 and not @is_broken_file(key, sha256)
  })
}

// Whether the file that the hunt tried was replaced while it was unusable.
pub fn State.tried_replaced(self, hunt: Hunt, change: Change) -> Bool {
  hunt.edition_tried(change) < @edition(hunt.platform, change)
}

// Whether this verdict would count, where the hunt's last was on a file that has been replaced.
pub fn State.would_count_again(self, hunt: Hunt, change: Change, verdict: Verdict) -> Bool {
  verdict is not :unusable
    and @tried_replaced(hunt, change)
    and not @is_unusable(hunt.platform, change)
}

// A new hunt is taken to have tried the latest editions of its two ends, stored or not.
pub fn State.tie_ends_to_editions(self, edit hunt: Hunt) {
  Range { good, bad } = copy hunt.opened_with
  hunt.set_edition_tried(good, @edition(hunt.platform, good))
  hunt.set_edition_tried(bad, @edition(hunt.platform, bad))
}

// A verdict is taken to be on the stored file, if there is one, with two exceptions. Nothing can
// stand in for a file that the hunt was opened with. And a good or bad verdict that's repeated
// while its build is unusable stays on the file that it was on.
pub fn State.tie_verdict_to_edition(self, edit hunt: Hunt, change: Change, verdict: Verdict) {
  if @builds.has((hunt.platform, change))
      and hunt.opened_with.surrounds(change)
      and (verdict is :unusable or not @is_unusable(hunt.platform, change)) {
    hunt.set_edition_tried(change, @edition(hunt.platform, change))
  }
}

// Broken files.

pub fn State.is_broken_file(self, key: (Platform, Change), sha256: Str) -> Bool {
  @broken_files.get(key) is some(hashes) and hashes.has(sha256)
}

// The hashes of the reported files that this build would take the place of, perhaps with repeats.
fn State.files_replaced(self, key: (Platform, Change), build: Build) -> List<Text> {
  claim every sha256: Text {
    result.has(sha256)
      == (sha256 != build.file.sha256 and any id: Text {
        @findings.row((key.0, key.1, id)) is some(finding) and finding.last_known_file() == sha256
      })
  }

  found = @findings.all().under(key).to_list()
  prove every entry in found {
    entry.0.0 == key.0 and entry.0.1 == key.1 and identical(@findings.row(entry.0), some(entry.1))
  }

  prove every id: Text {
    if @findings.row((key.0, key.1, id)) is some(finding) {
      found.has(((key.0, key.1, id), finding))
    }
  }

  found
    .filter_map(((_, finding)) => finding.last_known_file())
    .filter(it => it != build.file.sha256)
}

fn State.list_as_broken(edit self, key: (Platform, Change), files: [Text]) {
  claim @broken_files.differs_only_at((old self).broken_files, key)
  claim @broken_files.row(key) is some(hashes) and every sha256: Text {
    hashes.has(sha256) == ((old self).is_broken_file(key, sha256) or files.has(sha256))
  }

  var hashes = @broken_files.get(key) else []
  for at, file in files {
    invariant every sha256: Text {
      hashes.has(sha256) == (@is_broken_file(key, sha256) or files[..at].has(sha256))
    }

    hashes.push_unique(file)
  }

  @broken_files.put(key, hashes)
}

// Mended builds.

// Whether a file that nobody has reported has taken an unusable build's place. Only the edition
// shows that for a finding that was saved without its file's hash.
pub fn State.is_mended(self, key: (Platform, Change)) -> Bool {
  claim result == @has_mended_build(key.0, key.1)

  if @edition(key.0, key.1) == 0 or not @is_unusable(key.0, key.1) { return false }
  build = @builds.get(key) else return false
  for row in @findings.all().under(key) {
    invariant every other, finding in _rest.rows_left() {
      other.0 == key.0 and other.1 == key.1 and identical(@findings.row(other), some(finding))
    }

    prove identical(@findings.row((key.0, key.1, row.key().2)), some(row.value()))
    if row.value().last_known_file() == build.file.sha256 { return false }
  }

  true
}

pub spec fn State.has_mended_build(self, platform: Platform, change: Change) -> Bool {
  @builds.row((platform, change)) is some(build)
    and @has_finding(platform, change)
    and (@editions.row((platform, change)) else 0) > 0
    and every id: Text {
      @findings.row((platform, change, id)) is not some(finding)
        or finding.last_known_file() != build.file.sha256
    }
}
