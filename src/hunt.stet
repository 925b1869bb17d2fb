// One hunt for a regression: its verdicts, and the changes that they leave under suspicion.
import json { Json }
import server/store
import ./names { Change, Platform }

// Only a hunt that a script runs through a very long broken stretch could come near this.
pub const max_reports = 10_000

pub type Verdict = good | bad | unusable
pub Verdict is Json

// The bug is absent at `good` and present at `bad`.
pub data Range { good: Change, bad: Change } where good < bad

// Whether the change could have begun the bug.
pub fn Range.suspects(self, change: Int) -> Bool { @good < change <= @bad }

// Whether a verdict on this change would narrow the range.
pub fn Range.surrounds(self, change: Int) -> Bool { @good < change < @bad }

// Whether a hunt still needs this change's build. It needs both ends, to confirm its answer.
pub fn Range.includes(self, change: Int) -> Bool { @good <= change <= @bad }

pub type Title = Text where it.size <= 500

pub type Hunt {
  pub readonly engineer: Text,
  pub readonly platform: Platform,
  pub readonly title: Title,
  pub readonly opened_with: Range,
  pub readonly reports: Map<Change, Verdict>,
  pub readonly remaining: Range,
  pub readonly is_open: Bool,
}

pub Hunt is store.Row

pub type Refusal = closed | outside_range | contradiction | too_many_reports

pub fn Hunt.new(engineer: Str, platform: Platform, title: Title, range: Range) -> Hunt {
  Hunt {
    engineer,
    platform,
    title,
    opened_with: range,
    reports: Map(),
    remaining: range,
    is_open: true,
  }
}

// Records a verdict, in place of any earlier one on that change.
pub fn Hunt.report(edit self, change: Change, verdict: Verdict) {
  if not @is_open { fail Refusal.closed }
  if not @opened_with.surrounds(change) { fail Refusal.outside_range }
  if @reports.size >= max_reports and not @reports.has(change) { fail Refusal.too_many_reports }

  var reports = copy @reports
  reports[change] = verdict
  @remaining = narrowed(@opened_with, reports)
  @reports = reports
}

// Takes back the verdict on a change, which may widen the range again.
pub fn Hunt.withdraw(edit self, change: Change) {
  if not @is_open { fail Refusal.closed }

  var reports = copy @reports
  _ = reports.swap_remove(change)
  @remaining = narrowed(@opened_with, reports)
  @reports = reports
}

pub fn Hunt.close(edit self) { @is_open = false }

// Returns the range from the last good change to the first bad one.
fn narrowed(start: Range, reports: Map<Change, Verdict>) -> Range {
  var good = start.good, bad = start.bad
  for change, verdict in reports {
    match verdict {
      :good => good = max(good, change)
      :bad => bad = min(bad, change)
      :unusable => {}
    }
  }

  if good >= bad { fail Refusal.contradiction }
  Range { good, bad }
}
