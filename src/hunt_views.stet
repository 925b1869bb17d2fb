// What clients are told about a hunt.
import format
import json { Json }
import ./hunt { Hunt, Range, Verdict }
import ./names { Change, Platform }
import ./state { State }

pub data Summary is Json {
  id: Text,
  engineer: Text,
  platform: Platform,
  title: Text,
  open: Bool,
  remaining: Range,
}

pub fn summary(id: Str, hunt: Hunt) -> Summary {
  Summary {
    id,
    engineer: hunt.engineer,
    platform: hunt.platform,
    title: hunt.title,
    open: hunt.is_open,
    remaining: hunt.remaining,
  }
}

data Report { change: Change, verdict: Verdict }

pub data HuntView {
  summary: format.Flat<Summary>,
  opened_with: Range,
  reports: List<Report>,
  // The ends of the remaining range that someone found unusable after this hunt had judged them.
  doubtful: List<Change>,
}

pub HuntView is Json { writes_null = true }

pub fn view(state: State, id: Str, hunt: Hunt) -> HuntView {
  ends = [hunt.remaining.good, hunt.remaining.bad]
  HuntView {
    summary: format.Flat(summary(id, hunt)),
    opened_with: hunt.opened_with,
    reports: hunt.reports
      .map((change, verdict) => Report { change, verdict })
      .sorted_by(it => it.change),
    doubtful: ends.filter(change => state.is_unusable(hunt.platform, change)),
  }
}
