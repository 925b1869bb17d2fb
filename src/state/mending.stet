// Editions, broken files and mended builds.
part of state

pub fn State.edition(self, platform: Platform, change: Change) -> Edition {
  @editions.get((platform, change)) else 0
}

// Whether the file that the hunt tried was replaced while it was unusable.
pub fn State.tried_replaced(self, hunt: Hunt, change: Change) -> Bool {
  hunt.edition_tried(change) < @edition(hunt.platform, change)
}

// Whether this build would take the place of a reported one, and isn't known to be the same file.
// A file that's listed as broken has had its place taken already.
pub fn State.is_replacement(self, key: (Platform, Change), build: Build) -> Bool {
  claim result == any id: Text {
    @findings.row((key.0, key.1, id)) is some(finding)
      and finding.sha256 != build.file.sha256
      and not (finding.sha256 is some(sha256) and @is_broken_file(key, sha256))
  }

  found = @findings.all().under(key).to_list()
  prove every entry in found {
    entry.0.0 == key.0 and entry.0.1 == key.1 and identical(@findings.row(entry.0), some(entry.1))
  }

  found.any(((_, finding)) => {
    sha256 = finding.sha256 else return true
    sha256 != build.file.sha256 and not @is_broken_file(key, sha256)
  })
}

// The hashes of the reported files that this build would take the place of, perhaps with repeats.
pub fn State.files_replaced(self, key: (Platform, Change), build: Build) -> List<Text> {
  claim every sha256: Text {
    result.has(sha256)
      == (sha256 != build.file.sha256 and any id: Text {
        @findings.row((key.0, key.1, id)) is some(finding) and finding.file() == sha256
      })
  }

  found = @findings.all().under(key).to_list()
  prove every entry in found {
    entry.0.0 == key.0 and entry.0.1 == key.1 and identical(@findings.row(entry.0), some(entry.1))
  }

  prove every id: Text {
    if @findings.row((key.0, key.1, id)) is some(finding) {
      found.has(((key.0, key.1, id), finding))
    }
  }

  found.filter_map(((_, finding)) => finding.file()).filter(it => it != build.file.sha256)
}

pub fn State.is_broken_file(self, key: (Platform, Change), sha256: Str) -> Bool {
  @broken_files.get(key) is some(hashes) and hashes.has(sha256)
}

// Whether a file that nobody has reported has taken an unusable build's place. Only the edition
// shows that for a finding that was saved without its file's hash.
pub fn State.is_mended(self, key: (Platform, Change)) -> Bool {
  claim result == @has_mended_build(key.0, key.1)

  if @edition(key.0, key.1) == 0 or not @is_unusable(key.0, key.1) { return false }
  build = @builds.get(key) else return false
  for row in @findings.all().under(key) {
    invariant every other, finding in _rest.rows_left() {
      other.0 == key.0 and other.1 == key.1 and identical(@findings.row(other), some(finding))
    }

    prove identical(@findings.row((key.0, key.1, row.key().2)), some(row.value()))
    if row.value().file() == build.file.sha256 { return false }
  }

  true
}

pub spec fn State.has_mended_build(self, platform: Platform, change: Change) -> Bool {
  @builds.row((platform, change)) is some(build)
    and @has_finding(platform, change)
    and (@editions.row((platform, change)) else 0) > 0
    and every id: Text {
      @findings.row((platform, change, id)) is not some(finding)
        or finding.file() != build.file.sha256
    }
}
