// What clients are told about a hunt.
import format
import json { Json }
import ./hunt { Hunt, Range }
import ./names { Platform }

pub data Summary is Json {
  id: Text,
  engineer: Text,
  platform: Platform,
  title: Text,
  open: Bool,
  remaining: Range,
}

pub fn summary(id: Str, hunt: Hunt) -> Summary {
  Summary {
    id,
    engineer: hunt.engineer,
    platform: hunt.platform,
    title: hunt.title,
    open: hunt.is_open,
    remaining: hunt.remaining,
  }
}

pub data HuntView { summary: format.Flat<Summary>, opened_with: Range }
pub HuntView is Json { writes_null = true }

pub fn view(id: Str, hunt: Hunt) -> HuntView {
  HuntView { summary: format.Flat(summary(id, hunt)), opened_with: hunt.opened_with }
}
