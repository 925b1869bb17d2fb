// Runs random days in a small archive against both the server and a plain model, which is written
// from SPEC.md and NOTES.md and calls none of the server's code.
import random
import server/scenarios { kill, start }
import ./scenes {
  changes_at, client, close_hunt, judge, open_hunt, put_build, stored, take_back, with_capacity,
}

const platforms: List<Text> = ["linux", "mac"]
const engineers: List<Text> = ["ann", "bo"]
const last_change = 24
const room = 14  // in builds, which are all one size

data ModelHunt {
  id: Text,
  engineer: Text,
  platform: Text,
  good: Int,
  bad: Int,
  culprit: Int,
  verdicts: List<(Int, Text)> = [],
  is_open: Bool = true,
}

type Model { builds: List<(Text, Int)> = [], hunts: List<ModelHunt> = [] }

fn ModelHunt.suspects(self) -> List<Int> {
  List.filled_by(@bad - @good, i => @good + 1 + i).filter(suspect => {
    @verdicts.all(((change, verdict)) => {
      verdict == "unusable" or (verdict == "bad") == (change >= suspect)
    })
  })
}

fn Model.is_unusable(self, platform: Str, change: Int) -> Bool {
  @hunts.any(hunt => hunt.platform == platform and hunt.verdicts.has((change, "unusable")))
}

fn Model.held(self, platform: Str) -> List<Int> {
  @builds.filter(build => build.0 == platform).map(build => build.1).sorted()
}

fn Model.usable(self, platform: Str) -> List<Int> {
  @held(platform).filter(change => not @is_unusable(platform, change))
}

// Returns none if the build may not be removed.
fn Model.gap_without(self, platform: Str, change: Int) -> Int? {
  for hunt in @hunts {
    if not hunt.is_open or hunt.platform != platform { continue }
    if hunt.suspects().has(change) or hunt.suspects().has(change + 1) { return none }
  }

  if @is_unusable(platform, change) { return 0 }
  usable = @usable(platform)
  (try usable.first_where(other => other > change))
    - (try usable.last_where(other => other < change))
}

fn Model.suggestion(self, hunt: ModelHunt) -> Int? {
  if not hunt.is_open { return none }
  suspects = hunt.suspects()
  tried = hunt.verdicts.map(it => it.0) + [hunt.good, hunt.bad]
  choices = @usable(hunt.platform).filter(change => suspects.has(change) and not tried.has(change))
  choices.min_by(change => {
    distance = tried.map(other => (other - change).abs()).min() else panic("a hunt has two ends")
    (-distance, max(suspects.count(it => it <= change), suspects.count(it => it > change)))
  })
}

fn Model.upload(edit self, platform: Str, change: Int) {
  status = put_build(platform, change, "x").status()
  if @held(platform).has(change) {
    expect status == 200
    return
  }

  @builds.push((platform, change))
  if @builds.size > room {
    older =
      @builds[..room].filter_map(((name, number)) => (try @gap_without(name, number), number, name))
    (_, number, name) = older.min() else {
      expect status == 507
      _ = @builds.pop()
      return
    }

    @builds.retain(build => build != (name, number))
  }

  expect status == 201
}

fn Model.open(edit self, edit rng: random.Rng, platform: Str) {
  engineer = engineers[rng.below(2)]
  good = rng.below(last_change)
  bad = good + 1 + rng.below(last_change - good)
  reply = open_hunt(engineer, platform, good, bad)
  is_allowed = not @held(platform).is_empty()
    and @builds.any(build => build.1 >= bad)
    and not @is_unusable(platform, good)
    and not @is_unusable(platform, bad)

  expect reply.status() == if is_allowed { 201 } else { 409 }
  if not is_allowed { return }
  culprit = good + 1 + rng.below(bad - good)
  @hunts.push(ModelHunt { id: reply.text_at("id"), engineer, platform, good, bad, culprit })
}

// An engineer who never gives a wrong verdict takes a step in the hunt.
fn Model.work_on(edit self, edit rng: random.Rng, at: Int) {
  hunt = copy @hunts[at]
  if not hunt.is_open { return }
  if rng.below(5) == 0 and rng.choice(hunt.verdicts) is some((change, _)) {
    expect take_back(hunt.engineer, hunt.id, change).status() == 200
    @hunts[at].verdicts.retain(it => it.0 != change)
  } else if @suggestion(hunt) is some(change) {
    verdict = if rng.below(3) == 0 {
      "unusable"
    } else if change < hunt.culprit {
      "good"
    } else {
      "bad"
    }

    expect judge(hunt.engineer, hunt.id, change, verdict).status() == 200
    @hunts[at].verdicts.push((change, verdict))
  } else {
    expect close_hunt(hunt.engineer, hunt.id).status() == 200
    @hunts[at].is_open = false
  }
}

fn Model.compare(self) {
  for platform in platforms { expect stored(platform) == @held(platform) }
  for hunt in @hunts.last_items(3) {
    shown = client("ann").get("/hunts/{hunt.id}")
    if @suggestion(hunt) is some(change) {
      expect shown.int_at("suggestion.change") == change
    } else {
      answer = changes_at(shown, "answer.changes")
      expect answer == hunt.suspects() and answer.has(hunt.culprit)
    }
  }
}

test "the server agrees with a plain model" with scenarios {
  set_time_limit(120s)
  var rng = random.new(each(0..20)), model = Model {}
  with_capacity(room, () => {
    for step in 0..100 {
      platform = platforms[rng.below(2)]
      roll = if step < room { 0 } else { rng.below(40) }
      if roll < 15 {
        model.upload(platform, rng.below(last_change + 1))
      } else if roll < 21 {
        model.open(edit rng, platform)
      } else if roll == 21 {
        kill()
        start([])
      } else if not model.hunts.is_empty() {
        model.work_on(edit rng, rng.below(model.hunts.size))
      }

      model.compare()
    }
  })
}
