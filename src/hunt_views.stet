// What clients are told about a hunt.
import format
import json { Json }
import ./answer { Suspects }
import ./hunt { Hunt, Range, Verdict }
import ./names { Change, Platform, max_page_size }
import ./state { State }
import ./suggestion

pub data Summary is Json {
  id: Text,
  engineer: Text,
  platform: Platform,
  title: Text,
  open: Bool,
  remaining: Range,
}

pub fn summary(state: State, id: Str, hunt: Hunt) -> Summary {
  Summary {
    id,
    engineer: hunt.engineer,
    platform: hunt.platform,
    title: hunt.title,
    open: hunt.is_open,
    remaining: state.remaining(hunt),
  }
}

data Report { change: Change, verdict: Verdict }

data Suggestion { change: Change, download: Text }

pub data HuntView {
  summary: format.Flat<Summary>,
  opened_with: Range,
  reports: List<Report>,
  // The changes whose verdicts are set aside, and any end of the remaining range that's unusable.
  doubtful: List<Change>,
  suggestion: Suggestion?,
  answer: Suspects?,  // There's none while there's a suggestion, or an end is unusable.
}

pub HuntView is Json { writes_null = true }

pub fn view(state: State, id: Str, hunt: Hunt) -> HuntView {
  claim before suggestion.best(_, searched, _) { searched == state.remaining(hunt) }

  range = state.remaining(hunt)
  next = next_build(state, hunt, range)
  HuntView {
    summary: format.Flat(summary(state, id, hunt)),
    opened_with: hunt.opened_with,
    reports: hunt.reports
      .map((change, verdict) => Report { change, verdict })
      .sorted_by(it => it.change),
    doubtful: (set_aside(state, hunt) + state.unusable_ends(hunt.platform, range)).sorted(),
    suggestion: next.map(change => Suggestion {
      change,
      download: "/builds/{hunt.platform}/{change}",
    }),
    answer: if next is none { answer.suspects(state, hunt, 0, max_page_size) } else { none },
  }
}

fn set_aside(state: State, hunt: Hunt) -> List<Change> {
  hunt.reports
    .filter(
      (change, verdict) => verdict is not :unusable and state.is_unusable(hunt.platform, change)
    )
    .keys()
}

// This is worked out each time, since an upload or another hunt's report can change it.
fn next_build(state: State, hunt: Hunt, range: Range) -> Change? {
  if not hunt.is_open { return none }
  suggestion.best(hunt, range, state.usable_builds(hunt.platform, range.good, range.bad))
}
