// One hunt for a regression: its verdicts, and the changes that they leave under suspicion.
import error
import json { Json }
import server/store
import ./names { Change, Edition, Platform }

// Only a hunt that a script runs through a very long broken stretch could come near this.
pub const max_reports = 10_000

pub type Verdict = good | bad | unusable
pub Verdict is Json

// The bug is absent at `good` and present at `bad`.
pub data Range { good: Change, bad: Change } where good < bad
pub Range is Json

// Whether a verdict on this change would narrow the range.
pub fn Range.surrounds(self, change: Int) -> Bool { @good < change < @bad }

// Whether a hunt still needs this change's build. It needs both ends, to confirm its answer.
pub fn Range.includes(self, change: Int) -> Bool { @good <= change <= @bad }

// A hunt's two ends were called good and bad as it was opened, so they can only turn out unusable.
fn Range.takes(self, change: Change, verdict: Verdict) -> Bool {
  if verdict is :unusable { @includes(change) } else { @surrounds(change) }
}

pub type Title = Text where it.size <= 500

pub type Hunt {
  pub readonly engineer: Text,
  pub readonly platform: Platform,
  pub readonly title: Title,
  pub readonly opened_with: Range,
  pub readonly reports: Map<Change, Verdict>,
  // The range if every verdict counted. Others' findings may widen it, so use `remaining`.
  narrowest: Range,
  pub readonly is_open: Bool,
  // The edition of each build that it gave a verdict on, or was opened with, unless that's 0.
  pub readonly editions: Map<Change, Edition> = Map(),
  // Whether it asks CI for a build when it has none to try.
  pub readonly wants_rebuilds: Bool = false,
  // The id of the hunt that it began as a copy of.
  pub readonly copied_from: Text? = none,
}
  // All the verdicts agree with each other, so any that are set aside can count again.
  claim @opened_with.good <= @narrowest.good and @narrowest.bad <= @opened_with.bad
  claim every change, verdict in @reports {
    @opened_with.good <= change <= @opened_with.bad
      and (verdict is :unusable or @opened_with.good < change < @opened_with.bad)
      and (verdict is not :good or change <= @narrowest.good)
      and (verdict is not :bad or change >= @narrowest.bad)
  }

  // Each end is one that the hunt was opened with, or was judged good or bad.
  claim @narrowest.good == @opened_with.good or @reports.get(@narrowest.good) == :good
  claim @narrowest.bad == @opened_with.bad or @reports.get(@narrowest.bad) == :bad

// Saved hunts have `narrowest` under its first name, from before verdicts could be set aside.
pub Hunt is store.Row { narrowest as "remaining" }

// Returns the range that the verdicts leave, once those on unusable builds are set aside.
pub fn Hunt.remaining(self, is_unusable: pure fn(Change) -> Bool) -> Range {
  claim @opened_with.good <= result.good and result.bad <= @opened_with.bad
  claim every change, verdict in @reports {
    is_unusable(change)
      or ((verdict is not :good or change <= result.good)
        and (verdict is not :bad or change >= result.bad))
  }

  // Each end is one that the hunt was opened with, or has a verdict that counts.
  claim result.good == @opened_with.good
    or (@reports.get(result.good) == :good and not is_unusable(result.good))
  claim result.bad == @opened_with.bad
    or (@reports.get(result.bad) == :bad and not is_unusable(result.bad))

  // This spares a list of hunts from reading all their reports.
  if not is_unusable(@narrowest.good) and not is_unusable(@narrowest.bad) { return @narrowest }

  Range {
    good: @changes_called(:good).last_where(it => not is_unusable(it)) else @opened_with.good,
    bad: @changes_called(:bad).first_where(it => not is_unusable(it)) else @opened_with.bad,
  }
}

// In ascending order.
fn Hunt.changes_called(self, verdict: Verdict) -> List<Change> {
  @reports.filter_map((change, given) => if given == verdict { change } else { none }).sorted()
}

pub fn Hunt.edition_tried(self, change: Change) -> Edition { @editions.get(change) else 0 }

pub fn Hunt.set_edition_tried(edit self, change: Change, edition: Edition) {
  if edition != @edition_tried(change) { @editions[change] = edition }
}

pub fn Hunt.calls_unusable(self, platform: Platform, change: Change) -> Bool {
  @platform == platform and @reports.get(change) == :unusable
}

// Why a hunt won't take a verdict, give one back, or turn rebuilding on or off.
pub type Refusal = closed | outside_range | contradiction | too_many_reports

pub fn Refusal.to_error(self) -> error.Error {
  match self {
    :closed => error.conflict("the hunt is closed", code: "hunt_closed")
    :outside_range => error.conflict(
      "the change isn't between the two that the hunt was opened with",
      code: "outside_range",
    )
    :contradiction => error.conflict(
      "a good change would come after a bad one, so take a verdict back first",
      code: "contradiction",
    )
    :too_many_reports => error.conflict("the hunt has too many reports", code: "too_many_reports")
  }
}

pub fn Hunt.new(engineer: Str, platform: Platform, title: Title, range: Range) -> Hunt {
  Hunt {
    engineer,
    platform,
    title,
    opened_with: range,
    reports: Map(),
    narrowest: range,
    is_open: true,
  }
}

// Returns a copy for `engineer` to carry on with. `id` is this hunt's own.
pub fn Hunt.copy_for(self, engineer: Str, id: Str) -> Hunt {
  Hunt { ..self, engineer, is_open: true, wants_rebuilds: false, copied_from: id }
}

// Records a verdict, in place of any earlier one on that change, and of any set-aside ones that it
// contradicts.
pub fn Hunt.report(
  edit self,
  change: Change,
  verdict: Verdict,
  is_unusable: pure fn(Change) -> Bool,
) {
  claim if fails { identical(self, old self) }
  claim if succeeds { old @is_open and @reports.get(change) == verdict }

  // No other verdict is lost, unless it was set aside and can't be true along with the new one.
  claim every other: Change {
    other == change
      or @reports.get(other) == (old @reports).get(other)
      or ((old @reports).get(other) is some(earlier)
        and is_unusable(other)
        and not can_both_hold(change, verdict, other, earlier)
        and not @reports.has(other))
  }

  claim @opened_with == old @opened_with

  // A verdict that fits all those that count is always taken, while there's room for it.
  claim if old @is_open
      and @opened_with.takes(change, verdict)
      and (old @reports).size < max_reports
      and every other, earlier in old @reports {
        other == change or is_unusable(other) or can_both_hold(change, verdict, other, earlier)
      } {
    succeeds
  }

  if not @is_open { fail Refusal.closed }
  if not @opened_with.takes(change, verdict) { fail Refusal.outside_range }
  if @reports.size >= max_reports and not @reports.has(change) { fail Refusal.too_many_reports }

  var reports = @reports.filter((other, earlier) => {
    is_contradicted = match (verdict, earlier) {
      (:good, :bad) => other < change
      (:bad, :good) => other > change
      else => false
    }

    not (is_contradicted and is_unusable(other))
  })

  reports[change] = verdict
  @narrowest = narrowed(@opened_with, reports)
  @reports = reports
}

// Whether both verdicts could be true of one bug.
pub spec fn can_both_hold(change: Int, verdict: Verdict, other: Int, earlier: Verdict) -> Bool {
  verdict is :unusable
    or earlier is :unusable
    or verdict == earlier
    or if verdict is :good { change < other } else { other < change }
}

// Takes back the verdict on a change, which may widen the range again.
pub fn Hunt.withdraw(edit self, change: Change) {
  claim succeeds == old @is_open
  claim if succeeds { not @reports.has(change) } else { identical(self, old self) }
  claim every other: Change {
    other == change or @reports.get(other) == (old @reports).get(other)
  }

  claim @opened_with == old @opened_with

  if not @is_open { fail Refusal.closed }

  var reports = copy @reports
  _ = reports.swap_remove(change)
  @narrowest = narrowed(@opened_with, reports)
  @reports = reports
}

pub fn Hunt.set_rebuilding(edit self, is_on: Bool) {
  if not @is_open { fail Refusal.closed }
  @wants_rebuilds = is_on
}

pub fn Hunt.close(edit self) { @is_open = false }

// Returns the range from the last good change to the first bad one.
fn narrowed(start: Range, reports: Map<Change, Verdict>) -> Range {
  claim if succeeds { start.good <= result.good and result.bad <= start.bad }
  claim if succeeds {
    result.good == start.good or reports.get(result.good) == :good
  }

  claim if succeeds { result.bad == start.bad or reports.get(result.bad) == :bad }
  claim if succeeds {
    every change, verdict in reports {
      (verdict is not :good or change <= result.good)
        and (verdict is not :bad or change >= result.bad)
    }
  }

  // It fails only if something good comes no earlier than something bad.
  claim if fails {
    any late, first in reports { first is :good and late >= start.bad }
      or any early, second in reports { second is :bad and early <= start.good }
      or any late, first in reports {
        first is :good and any early, second in reports { second is :bad and late >= early }
      }
  }

  var good = start.good, bad = start.bad
  for change, verdict in reports {
    invariant good == start.good or reports.get(good) == :good
    invariant bad == start.bad or reports.get(bad) == :bad

    match verdict {
      :good => good = max(good, change)
      :bad => bad = min(bad, change)
      :unusable => {}
    }
  }

  if good >= bad { fail Refusal.contradiction }
  Range { good, bad }
}
