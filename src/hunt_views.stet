// What clients are told about a hunt.
import format
import json { Json }
import ./answer { Suspects }
import ./hunt { Hunt, Range, Verdict }
import ./names { Change, Platform, max_page_size }
import ./state { State }
import ./suggestion { most_left }
import ./waiting

pub data Summary is Json {
  id: Text,
  engineer: Text,
  platform: Platform,
  title: Text,
  open: Bool,
  remaining: Range,
}

pub fn summary(state: State, id: Str, hunt: Hunt) -> Summary {
  claim every culprit: Int {
    state.could_blame(hunt, culprit) == (result.remaining.good < culprit <= result.remaining.bad)
  }

  Summary {
    id,
    engineer: hunt.engineer,
    platform: hunt.platform,
    title: hunt.title,
    open: hunt.is_open,
    remaining: state.remaining(hunt),
  }
}

data Report { change: Change, verdict: Verdict }

data Suggestion { change: Change, download: Text }

pub data HuntView {
  summary: format.Flat<Summary>,
  opened_with: Range,
  copied_from: Text?,
  reports: List<Report>,
  // The changes whose verdicts are set aside, and any end of the remaining range that's unusable.
  doubtful: List<Change>,
  suggestion: Suggestion?,
  answer: Suspects?,  // There's none while there's a suggestion, or an end is unusable.
  rebuild: Bool,
  waiting_for: Change?,
}

pub HuntView is Json { writes_null = true }

pub fn view(state: State, id: Str, hunt: Hunt) -> HuntView {
  claim before suggestion.best(_, searched, _) { searched == state.remaining(hunt) }
  claim result.summary.value == summary(state, id, hunt)

  // An open hunt has a suggestion whenever a build could narrow it, and it's such a build.
  claim (result.suggestion is not none)
    == (hunt.is_open and any change: Change { state.could_narrow(hunt, change) })
  claim if result.suggestion is some(next) {
    state.could_narrow(hunt, next.change)
      and next.download == "/builds/{hunt.platform}/{next.change}"
  }

  // If the hunt has tried nothing inside its range, no other would leave fewer suspects at worst.
  claim every other: Change {
    if result.suggestion is some(next)
        and state.could_narrow(hunt, other)
        and every tried, _ in hunt.reports { not result.summary.value.remaining.surrounds(tried) } {
      most_left(result.summary.value.remaining, next.change)
        <= most_left(result.summary.value.remaining, other)
    }
  }

  claim result.answer
    == if result.suggestion is none { answer.suspects(state, hunt, 0, max_page_size) } else { none }

  claim every change: Change {
    result.doubtful.has(change) == is_doubtful(state, hunt, change)
  }

  claim result.rebuild == hunt.wants_rebuilds and result.waiting_for == waiting.awaited(state, hunt)
  claim result.copied_from == hunt.copied_from
  claim result.doubtful.is_sorted()
  claim every change: Change, verdict: Verdict {
    result.reports.has(Report { change, verdict }) == (hunt.reports.get(change) == verdict)
  }

  range = state.remaining(hunt)
  next = next_build(state, hunt, range)
  HuntView {
    summary: format.Flat(summary(state, id, hunt)),
    opened_with: hunt.opened_with,
    copied_from: hunt.copied_from,
    reports: list_reports(hunt),
    doubtful: list_doubtful(state, hunt, range),
    suggestion: next.map(change => Suggestion {
      change,
      download: "/builds/{hunt.platform}/{change}",
    }),
    answer: if next is none { answer.suspects(state, hunt, 0, max_page_size) } else { none },
    rebuild: hunt.wants_rebuilds,
    waiting_for: waiting.awaited(state, hunt),
  }
}

// Whether the build that the hunt tried is unusable, though it has called it good or bad, or was
// opened with it and still has a suspect next to it.
spec fn is_doubtful(state: State, hunt: Hunt, change: Change) -> Bool {
  state.is_discredited(hunt, change)
    and (hunt.reports.get(change) is some(:good | :bad)
      or (change == hunt.opened_with.good and state.could_blame(hunt, change + 1))
      or (change == hunt.opened_with.bad and state.could_blame(hunt, change)))
}

fn list_reports(hunt: Hunt) -> List<Report> {
  claim every change: Change, verdict: Verdict {
    result.has(Report { change, verdict }) == (hunt.reports.get(change) == verdict)
  }

  hunt.reports.map((change, verdict) => Report { change, verdict }).sorted_by(it => it.change)
}

fn list_doubtful(state: State, hunt: Hunt, range: Range) -> List<Change> {
  proved require state.remaining(hunt) returns _ and range == state.remaining(hunt)
  claim every change: Change { result.has(change) == is_doubtful(state, hunt, change) }
  claim result.is_sorted()

  set_aside = hunt.reports
    .filter((change, verdict) => verdict is not :unusable and state.tried_unusable(hunt, change))
    .keys()
  prove every change: Change {
    set_aside.has(change)
      == (state.is_discredited(hunt, change) and hunt.reports.get(change) is some(:good | :bad))
  }

  ends = state.unusable_ends(hunt, range)

  prove range.bad == hunt.opened_with.bad or not state.is_discredited(hunt, range.bad)
  (set_aside + ends).sorted()
}

// This is worked out each time, since an upload or another hunt's report can change it.
fn next_build(state: State, hunt: Hunt, range: Range) -> Change? {
  if not hunt.is_open { return none }
  suggestion.best(hunt, range, state.usable_builds(hunt.platform, range.good, range.bad))
}
