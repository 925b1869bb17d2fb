// Which of a hunt's verdicts count, the range that they leave, and the builds that it protects.
part of state

// Whether the build that the hunt called good or bad, or was opened with, is unusable. One that was
// replaced while it was unusable stays so, whatever becomes of the build that took its place. So
// does one that the hunt itself reports unusable, even if a maintainer has cleared it.
pub fn State.tried_unusable(self, hunt: Hunt, change: Change) -> Bool {
  claim result == @is_discredited(hunt, change)

  @is_unusable(hunt.platform, change)
    or @tried_replaced(hunt, change)
    or hunt.calls_unusable(hunt.platform, change)
}

// What claims mean by a hunt's word that rests on an unusable build.
pub spec fn State.is_discredited(self, hunt: Hunt, change: Change) -> Bool {
  @has_finding(hunt.platform, change)
    or (hunt.editions.get(change) else 0) < (@editions.row((hunt.platform, change)) else 0)
    or hunt.reports.get(change) == :unusable
}

// A verdict counts only while its build is usable, so this can change though the hunt doesn't.
pub fn State.remaining(self, hunt: Hunt) -> Range {
  claim every culprit: Int {
    @could_blame(hunt, culprit) == (result.good < culprit <= result.bad)
  }

  hunt.remaining(change => @tried_unusable(hunt, change))
}

// Whether every verdict that counts would be true if `culprit` had begun the bug.
pub spec fn State.could_blame(self, hunt: Hunt, culprit: Int) -> Bool {
  hunt.opened_with.good < culprit <= hunt.opened_with.bad
    and every change, verdict in hunt.reports {
      verdict is :unusable
        or @is_discredited(hunt, change)
        or (verdict is :bad) == (change >= culprit)
    }
}

// Whether the change has a usable build that the hunt hasn't tried, with suspects on both sides.
pub spec fn State.could_narrow(self, hunt: Hunt, change: Change) -> Bool {
  @has_usable_build(hunt.platform, change)
    and not hunt.reports.has(change)
    and @could_blame(hunt, change)
    and @could_blame(hunt, change + 1)
}

// The ends of a hunt's range whose builds are unusable. It can only have been opened with those.
pub fn State.unusable_ends(self, hunt: Hunt, range: Range) -> List<Change> {
  [range.good, range.bad].filter(change => @tried_unusable(hunt, change))
}

// Whether the change is inside the remaining range of an open hunt on that platform, which is so if
// the hunt could blame it or the next one.
pub spec fn State.is_hunted(self, platform: Platform, change: Change) -> Bool {
  any id: Text {
    @hunts.row(id) is some(hunt)
      and hunt.is_open
      and hunt.platform == platform
      and (@could_blame(hunt, change) or @could_blame(hunt, change + 1))
  }
}

// The remaining ranges of the open hunts, whose builds mustn't be removed.
pub type Protection { ranges: List<(Platform, Range)> }

pub fn State.protection(self) -> Protection {
  claim every platform: Platform, change: Change {
    result.covers(platform, change) == @is_hunted(platform, change)
  }

  open_hunts = @hunts.all_by(it => it.open_by_engineer).values()
  Protection { ranges: open_hunts.map(hunt => (hunt.platform, @remaining(hunt))) }
}

pub fn Protection.covers(self, platform: Platform, change: Change) -> Bool {
  @ranges.any(((hunted, range)) => range.includes(change) and hunted == platform)
}
