// One hunt for a regression: its verdicts, and the changes that they leave under suspicion.
import json { Json }
import server/store
import ./names { Change, Platform }

// Only a hunt that a script runs through a very long broken stretch could come near this.
pub const max_reports = 10_000

pub type Verdict = good | bad | unusable
pub Verdict is Json

// The bug is absent at `good` and present at `bad`.
pub data Range { good: Change, bad: Change } where good < bad

// Whether a verdict on this change would narrow the range.
pub fn Range.surrounds(self, change: Int) -> Bool { @good < change < @bad }

// Whether a hunt still needs this change's build. It needs both ends, to confirm its answer.
pub fn Range.includes(self, change: Int) -> Bool { @good <= change <= @bad }

pub type Title = Text where it.size <= 500

pub type Hunt {
  pub readonly engineer: Text,
  pub readonly platform: Platform,
  pub readonly title: Title,
  pub readonly opened_with: Range,
  pub readonly reports: Map<Change, Verdict>,
  pub readonly remaining: Range,
  pub readonly is_open: Bool,
}
  // The remaining range agrees with every verdict.
  claim @opened_with.good <= @remaining.good and @remaining.bad <= @opened_with.bad
  claim every change, verdict in @reports {
    @opened_with.good < change < @opened_with.bad
      and (verdict is not :good or change <= @remaining.good)
      and (verdict is not :bad or change >= @remaining.bad)
  }

  // Each end was judged good or bad, so it's never one that this hunt found unusable.
  claim @remaining.good == @opened_with.good or @reports.get(@remaining.good) == :good
  claim @remaining.bad == @opened_with.bad or @reports.get(@remaining.bad) == :bad

pub Hunt is store.Row

// Whether everything that the engineer has said would be true if `culprit` had begun the bug.
pub spec fn Hunt.could_blame(self, culprit: Int) -> Bool {
  @opened_with.good < culprit <= @opened_with.bad and every change, verdict in @reports {
    verdict is :unusable or (verdict is :bad) == (change >= culprit)
  }
}

pub proof fn range_is_the_suspects(hunt: Hunt, culprit: Int) {
  claim hunt.could_blame(culprit) == (hunt.remaining.good < culprit <= hunt.remaining.bad)
}

pub type Refusal = closed | outside_range | contradiction | too_many_reports

pub fn Hunt.new(engineer: Str, platform: Platform, title: Title, range: Range) -> Hunt {
  Hunt {
    engineer,
    platform,
    title,
    opened_with: range,
    reports: Map(),
    remaining: range,
    is_open: true,
  }
}

// Records a verdict, in place of any earlier one on that change.
pub fn Hunt.report(edit self, change: Change, verdict: Verdict) {
  claim if fails { identical(self, old self) }
  claim if succeeds { old @is_open and @reports.get(change) == verdict }
  claim every other: Change {
    other == change or @reports.get(other) == (old @reports).get(other)
  }

  claim @opened_with == old @opened_with

  // A verdict on a change inside the range is always taken, while there's room for it.
  claim if old @is_open
      and (old @remaining).surrounds(change)
      and (old @reports).size < max_reports {
    succeeds
  }

  if not @is_open { fail Refusal.closed }
  if not @opened_with.surrounds(change) { fail Refusal.outside_range }
  if @reports.size >= max_reports and not @reports.has(change) { fail Refusal.too_many_reports }

  var reports = copy @reports
  reports[change] = verdict
  @remaining = narrowed(@opened_with, reports)
  @reports = reports
}

// Takes back the verdict on a change, which may widen the range again.
pub fn Hunt.withdraw(edit self, change: Change) {
  claim succeeds == old @is_open
  claim if succeeds { not @reports.has(change) } else { identical(self, old self) }
  claim every other: Change {
    other == change or @reports.get(other) == (old @reports).get(other)
  }

  claim @opened_with == old @opened_with

  if not @is_open { fail Refusal.closed }

  var reports = copy @reports
  _ = reports.swap_remove(change)
  @remaining = narrowed(@opened_with, reports)
  @reports = reports
}

pub fn Hunt.close(edit self) { @is_open = false }

// Returns the range from the last good change to the first bad one.
fn narrowed(start: Range, reports: Map<Change, Verdict>) -> Range {
  claim if succeeds { start.good <= result.good and result.bad <= start.bad }
  claim if succeeds {
    result.good == start.good or reports.get(result.good) == :good
  }

  claim if succeeds { result.bad == start.bad or reports.get(result.bad) == :bad }
  claim if succeeds {
    every change, verdict in reports {
      (verdict is not :good or change <= result.good)
        and (verdict is not :bad or change >= result.bad)
    }
  }

  // It fails only if something good comes no earlier than something bad.
  claim if fails {
    any late, first in reports { first is :good and late >= start.bad }
      or any early, second in reports { second is :bad and early <= start.good }
      or any late, first in reports {
        first is :good and any early, second in reports { second is :bad and late >= early }
      }
  }

  var good = start.good, bad = start.bad
  for change, verdict in reports {
    invariant good == start.good or reports.get(good) == :good
    invariant bad == start.bad or reports.get(bad) == :bad

    match verdict {
      :good => good = max(good, change)
      :bad => bad = min(bad, change)
      :unusable => {}
    }
  }

  if good >= bad { fail Refusal.contradiction }
  Range { good, bad }
}
