// What clients are told about a hunt.
import format
import json { Json }
import ./answer { Suspects }
import ./hunt { Hunt, Range, Verdict }
import ./names { Change, Platform, max_page_size }
import ./state { State }
import ./suggestion

pub data Summary is Json {
  id: Text,
  engineer: Text,
  platform: Platform,
  title: Text,
  open: Bool,
  remaining: Range,
}

pub fn summary(id: Str, hunt: Hunt) -> Summary {
  Summary {
    id,
    engineer: hunt.engineer,
    platform: hunt.platform,
    title: hunt.title,
    open: hunt.is_open,
    remaining: hunt.remaining,
  }
}

data Report { change: Change, verdict: Verdict }

data Suggestion { change: Change, download: Text }

pub data HuntView {
  summary: format.Flat<Summary>,
  opened_with: Range,
  reports: List<Report>,
  // The ends of the remaining range that someone found unusable after this hunt had judged them.
  doubtful: List<Change>,
  suggestion: Suggestion?,
  answer: Suspects?,  // There's an answer whenever there's no suggestion.
}

pub HuntView is Json { writes_null = true }

pub fn view(state: State, id: Str, hunt: Hunt) -> HuntView {
  ends = [hunt.remaining.good, hunt.remaining.bad]
  next = next_build(state, hunt)
  HuntView {
    summary: format.Flat(summary(id, hunt)),
    opened_with: hunt.opened_with,
    reports: hunt.reports
      .map((change, verdict) => Report { change, verdict })
      .sorted_by(it => it.change),
    doubtful: ends.filter(change => state.is_unusable(hunt.platform, change)),
    suggestion: next.map(change => Suggestion {
      change,
      download: "/builds/{hunt.platform}/{change}",
    }),
    answer: if next is none { answer.suspects(state, hunt, 0, max_page_size) } else { none },
  }
}

// This is worked out each time, since an upload or another hunt's report can change it.
fn next_build(state: State, hunt: Hunt) -> Change? {
  if not hunt.is_open { return none }
  suggestion.best(hunt, state.usable_builds(hunt.platform, hunt.remaining.good, hunt.remaining.bad))
}
