// Runs random days in a small archive against both the server and a plain model, which is written
// from SPEC.md and NOTES.md and calls none of the server's code.
import json
import random
import server/scenarios { wait }
import ./scenes {
  changes_at, claim_for, clear, client, close_hunt, copy_hunt, delete_build, is_refused, judge,
  list_rebuilds, mark, open_hunt, put_build, rebuild_off, rebuild_on, remaining, restart, show_hunt,
  start_hunt, take_back, unmark, waiting_for, with_capacity,
}

const platforms: List<Text> = ["linux", "mac"]
const engineers: List<Text> = ["ann", "bo"]
const last_change = 24
const room = 14  // in builds of the average size

data ModelHunt {
  id: Text,
  engineer: Text,
  platform: Text,
  good: Int,
  bad: Int,
  culprit: Int?,  // This is none if its engineer reports at random.
  verdicts: List<(Int, Text)> = [],
  cleared: List<Int> = [],  // the changes that it found unusable, until a maintainer said otherwise
  // By change, the size of the file that it last found unusable.
  files_reported: Map<Int, Int> = Map(),
  reported_unseen: Set<Int> = Set(),  // the changes that it last found unusable with none stored
  replaced: List<Int> = [],  // the changes whose unusable builds were replaced since it tried them
  is_open: Bool = true,
  rebuild: Bool = false,
  copied_from: Text? = none,
}

data ModelBuild { platform: Text, change: Int, size: Int }

type Model {
  capacity: Int,
  builds: List<ModelBuild> = [],
  hunts: List<ModelHunt> = [],
  last_sizes: Map<(Text, Int), Int> = Map(),
  broken: Set<ModelBuild> = Set(),
  marks: Map<(Text, Int), Text> = Map(),
  hours_claimed: Map<(Text, Int), Int> = Map(),  // what's left of each running claim
}

fn ModelHunt.forget(edit self, change: Int) {
  @verdicts.retain(it => it.0 != change)
  @cleared.retain(it => it != change)
}

fn ModelHunt.holds_unusable(self, platform: Str, change: Int) -> Bool {
  @platform == platform and @verdicts.has((change, "unusable")) and not @cleared.has(change)
}

fn Model.bytes_used(self) -> Int { @builds.sum(build => build.size) }

fn Model.set_aside(self, hunt: ModelHunt) -> List<Int> {
  hunt.verdicts
    .filter(((change, verdict)) => verdict != "unusable" and @tried_unusable(hunt, change))
    .map(it => it.0)
}

fn Model.tried_unusable(self, hunt: ModelHunt, change: Int) -> Bool {
  @is_unusable(hunt.platform, change)
    or hunt.replaced.has(change)
    or hunt.verdicts.has((change, "unusable"))
}

fn Model.suspects(self, hunt: ModelHunt) -> List<Int> {
  set_aside = @set_aside(hunt)
  List.filled_by(hunt.bad - hunt.good, i => hunt.good + 1 + i).filter(suspect => {
    hunt.verdicts.all(((change, verdict)) => {
      verdict == "unusable" or set_aside.has(change) or (verdict == "bad") == (change >= suspect)
    })
  })
}

// The changes that the hunt was opened with, which are unusable and still border on its suspects.
fn Model.unusable_ends(self, hunt: ModelHunt) -> List<Int> {
  suspects = @suspects(hunt)
  [hunt.good, hunt.bad].filter(end => {
    @tried_unusable(hunt, end) and (suspects.has(end) or suspects.has(end + 1))
  })
}

fn Model.is_unusable(self, platform: Str, change: Int) -> Bool {
  @hunts.any(hunt => hunt.holds_unusable(platform, change))
}

// The sizes of the files that the standing reports on a change are of.
fn Model.reported_files(self, platform: Str, change: Int) -> List<Int> {
  @hunts
    .filter(hunt => hunt.holds_unusable(platform, change))
    .filter_map(hunt => hunt.files_reported.get(change))
}

fn Model.size_held(self, platform: Str, change: Int) -> Int? {
  @builds.first_where(it => it.platform == platform and it.change == change)?.size
}

fn Model.held(self, platform: Str) -> List<Int> {
  @builds.filter(build => build.platform == platform).map(build => build.change).sorted()
}

fn Model.usable(self, platform: Str) -> List<Int> {
  @held(platform).filter(change => not @is_unusable(platform, change))
}

fn Model.is_needed(self, platform: Str, change: Int) -> Bool {
  @hunts.any(hunt => {
    hunt.is_open
      and hunt.platform == platform
      and (@suspects(hunt).has(change) or @suspects(hunt).has(change + 1))
  })
}

// Returns none if the build may not be removed.
fn Model.gap_without(self, platform: Str, change: Int) -> Int? {
  if @is_needed(platform, change) { return none }
  if @held(platform).first() == change or @held(platform).last() == change { return none }
  if @is_unusable(platform, change) {
    is_mended = not @reported_files(platform, change).has(try @size_held(platform, change))
    return if is_mended { none } else { 0 }
  }

  usable = @usable(platform)
  (try usable.first_where(other => other > change))
    - (try usable.last_where(other => other < change))
}

fn Model.suggestion(self, hunt: ModelHunt) -> Int? {
  if not hunt.is_open { return none }
  suspects = @suspects(hunt)
  tried = hunt.verdicts.map(it => it.0) + [hunt.good, hunt.bad]
  choices = @usable(hunt.platform).filter(change => suspects.has(change) and not tried.has(change))
  choices.min_by(change => {
    distance = tried.map(other => (other - change).abs()).min() else panic("a hunt has two ends")
    (-distance, max(suspects.count(it => it <= change), suspects.count(it => it > change)))
  })
}

fn Model.is_buildable(self, hunt: ModelHunt, change: Int) -> Bool {
  suspects = @suspects(hunt)
  suspects.has(change)
    and suspects.has(change + 1)
    and not hunt.verdicts.any(it => it.0 == change)
    and not @held(hunt.platform).has(change)
    and not @is_unusable(hunt.platform, change)
    and not @marks.has((hunt.platform, change))
}

fn Model.waiting_for(self, hunt: ModelHunt) -> Int? {
  if not hunt.is_open or not hunt.rebuild or @suggestion(hunt) is not none { return none }
  suspects = @suspects(hunt)
  buildable = suspects.filter(change => @is_buildable(hunt, change))
  buildable.min_by(change => {
    var distance = 1
    while buildable.has(change - distance) and buildable.has(change + distance) { distance += 1 }
    (-distance, max(suspects.count(it => it <= change), suspects.count(it => it > change)))
  })
}

// Each awaited change, with the ids of its hunts.
fn Model.rebuilds(self, platform: Str) -> List<(Int, List<Text>)> {
  waits = @hunts.filter(it => it.platform == platform).map(it => (@waiting_for(it), it.id))
  List
    .filled_by(last_change, change => {
      (Int(change), waits.filter(it => it.0 == change).map(it => it.1))
    })
    .filter(it => not it.1.is_empty())
}

// What the hunt's answer should say about a suspect.
fn Model.describe(self, hunt: ModelHunt, change: Int) -> Text {
  reason = @marks.get((hunt.platform, change))
  build = if reason is not none {
    "unbuildable"
  } else if not @held(hunt.platform).has(change) {
    "missing"
  } else if @is_unusable(hunt.platform, change) or hunt.cleared.has(change) {
    "unusable"
  } else {
    "stored"
  }

  others = platforms.filter(other => other != hunt.platform and @usable(other).has(change))
  fields = json.object().put("change", change).put("build", build).put("other_platforms", others)
  if reason is some(text) { fields.put("reason", text).finish() } else { fields.finish() }
}

fn Model.upload(edit self, platform: Str, change: Int, size: Int) {
  reply = put_build(platform, change, "x".repeat(size))
  if @size_held(platform, change) is some(held) {
    expect reply.status() == if held == size { 200 } else { 409 }
    return
  }

  if @broken.has(ModelBuild { platform, change, size }) {
    expect is_refused(reply, 409, "broken_file")
    return
  }

  before = copy @builds
  var removed = List<Text>()
  @builds.push(ModelBuild { platform, change, size })
  while @bytes_used() > @capacity {
    options = @builds[..@builds.size - 1].filter_map(
      it => (try @gap_without(it.platform, it.change), it.change, it.platform)
    )
    (_, number, name) = options.min() else {
      expect is_refused(reply, 507, "archive_full")
      @builds = before
      return
    }

    @builds.retain(it => it.platform != name or it.change != number)
    removed.push(json.object().put("platform", name).put("change", number).finish())
  }

  expect reply.status() == 201 and reply.json_at("removed") == "[{removed.join(",")}]"

  // Two files of the same size are the same here.
  for reported in @reported_files(platform, change) {
    if reported != size { @broken.add(ModelBuild { platform, change, size: reported }) }
  }

  is_different = @last_sizes.get((platform, change)) != size
    or @hunts.any(
      hunt => hunt.holds_unusable(platform, change) and hunt.reported_unseen.has(change)
    )
  if @is_unusable(platform, change) and is_different {
    for edit hunt in @hunts {
      if hunt.platform == platform { hunt.replaced.push_unique(change) }
    }
  }

  @last_sizes[(platform, change)] = size
  _ = @marks.swap_remove((platform, change))
  _ = @hours_claimed.swap_remove((platform, change))
}

// A verdict that's given while its build is usable is on the file that's stored now. So is an
// unusable one, but that doesn't change which files the hunt was opened with.
fn Model.add_verdict(edit self, at: Int, change: Int, verdict: Str) {
  @hunts[at].verdicts.push((change, verdict))
  if @size_held(@hunts[at].platform, change) is some(size) {
    @hunts[at].files_reported[change] = size
    _ = @hunts[at].reported_unseen.swap_remove(change)
  } else {
    @hunts[at].reported_unseen.add(change)
  }

  hunt = @hunts[at]
  is_on_stored = if verdict == "unusable" {
    @held(hunt.platform).has(change) and hunt.good < change < hunt.bad
  } else {
    not @is_unusable(hunt.platform, change)
  }

  if is_on_stored { @hunts[at].replaced.retain(it => it != change) }
}

// A maintainer clears a build that some hunt has reported on, whatever its verdict was.
fn Model.clear(edit self, edit rng: random.Rng) {
  reported = @hunts.flat_map(hunt => hunt.verdicts.map(it => (hunt.platform, it.0)))
  (platform, change) = rng.choice(reported) else return
  reply = clear(platform, change)
  if @is_unusable(platform, change) and not @held(platform).has(change) {
    expect is_refused(reply, 409, "no_build")
    return
  }

  expect reply.status() == 204
  for edit hunt in @hunts {
    if hunt.platform == platform and hunt.verdicts.has((change, "unusable")) {
      hunt.cleared.push_unique(change)
    }
  }
}

fn Model.open(edit self, edit rng: random.Rng, platform: Str) {
  engineer = engineers[rng.below(2)]
  good = rng.below(last_change)
  bad = good + 1 + rng.below(last_change - good)
  reply = open_hunt(engineer, platform, good, bad)
  is_allowed = not @held(platform).is_empty()
    and @builds.any(build => build.change >= bad)
    and not @is_unusable(platform, good)
    and not @is_unusable(platform, bad)

  expect reply.status() == if is_allowed { 201 } else { 409 }
  if not is_allowed { return }
  culprit = good + 1 + rng.below(bad - good)
  @hunts.push(ModelHunt { id: reply.text_at("id"), engineer, platform, good, bad, culprit })
}

// Opens a hunt that has to be allowed, for an engineer who will report at random.
fn Model.start_hunt(edit self, engineer: Str, platform: Str, good: Int, bad: Int) {
  id = start_hunt(engineer, platform, good, bad)
  @hunts.push(ModelHunt { id, engineer, platform, good, bad, culprit: none })
}

fn Model.close(edit self, at: Int) {
  expect close_hunt(@hunts[at].engineer, @hunts[at].id).status() == 200
  @hunts[at].is_open = false
}

// Someone carries on from any of the newest hunts, open or closed.
fn Model.carry_on(edit self, edit rng: random.Rng, newest_hunts: Size) {
  original = copy rng.choice(@hunts.last_items(newest_hunts)) else return
  engineer = engineers[rng.below(2)]
  reply = copy_hunt(engineer, original.id)
  expect reply.status() == 201
  @hunts.push(ModelHunt {
    ..original,
    id: reply.text_at("id"),
    engineer,
    is_open: true,
    rebuild: false,
    copied_from: original.id,
  })
}

// An engineer who never gives a wrong verdict takes a step in the hunt.
fn Model.work_on(edit self, edit rng: random.Rng, at: Int) {
  hunt = copy @hunts[at]
  if not hunt.is_open { return }
  culprit = hunt.culprit else panic("this engineer is hunting a real bug")
  if rng.below(5) == 0 and rng.choice(hunt.verdicts) is some((change, _)) {
    expect take_back(hunt.engineer, hunt.id, change).status() == 200
    @hunts[at].forget(change)
  } else if @suggestion(hunt) is some(change) {
    verdict = if rng.below(3) == 0 { "unusable" } else if change < culprit { "good" } else { "bad" }

    expect judge(hunt.engineer, hunt.id, change, verdict).status() == 200
    @add_verdict(at, change, verdict)
  } else {
    @close(at)
  }
}

fn Model.compare(self, newest_hunts: Size = 3) {
  expect client("ann").get("/archive").int_at("bytes_used") == @bytes_used()
  for platform in platforms {
    listed = client("ann").get("/builds/{platform}")
    expect changes_at(listed, "builds") == @held(platform)
    for i, change in @held(platform) {
      expect listed.json_at("builds.{i}.unusable") == "{@is_unusable(platform, change)}"
    }
  }

  for hunt in @hunts.last_items(newest_hunts) {
    shown = show_hunt(hunt.id)
    suspects = @suspects(hunt)
    unusable_ends = @unusable_ends(hunt)
    expect remaining(shown) == (suspects[0] - 1, suspects[suspects.size - 1])
    expect shown.json_at("rebuild") == "{hunt.rebuild}" and waiting_for(shown) == @waiting_for(hunt)
    expect shown.json_at("copied_from") == json.encode(hunt.copied_from)
    expect changes_at(shown, "reports") == hunt.verdicts.map(it => it.0).sorted()
    expect shown.json_at("doubtful") == json.encode((@set_aside(hunt) + unusable_ends).sorted())

    if @suggestion(hunt) is some(change) {
      expect shown.int_at("suggestion.change") == change
    } else if unusable_ends.is_empty() {
      answer = changes_at(shown, "answer.changes")
      expect answer == suspects and shown.int_at("answer.count") == suspects.size
      expect shown.json_at("answer.changes")
        == "[{suspects.map(it => @describe(hunt, it)).join(",")}]"
      if hunt.culprit is some(culprit) { expect answer.has(culprit) }
    } else {
      expect shown.json_at("suggestion") == "null" and shown.json_at("answer") == "null"
    }
  }
}

test "the server agrees with a plain model" with scenarios {
  set_time_limit(120s)
  max_size = each(1, 9)
  var rng = random.new(each(0..20)), model = Model { capacity: room * (max_size + 1) / 2 }
  with_capacity(model.capacity, () => {
    for step in 0..100 {
      platform = platforms[rng.below(2)]
      roll = if step < room { 0 } else { rng.below(42) }
      if roll < 15 {
        model.upload(platform, rng.below(last_change + 1), 1 + rng.below(max_size))
      } else if roll < 21 {
        model.open(edit rng, platform)
      } else if roll == 21 {
        restart()
      } else if roll >= 40 {
        model.clear(edit rng)
      } else if not model.hunts.is_empty() {
        model.work_on(edit rng, rng.below(model.hunts.size))
      }

      model.compare()
    }
  })
}

// An engineer gives any verdict on any of the hunt's builds, even its ends, or takes one back.
fn Model.report_anything(edit self, edit rng: random.Rng, at: Int) {
  hunt = copy @hunts[at]
  change = hunt.good + rng.below(hunt.bad - hunt.good + 1)
  verdict = ["good", "bad", "unusable"][rng.below(3)]
  @hunts[at].forget(change)
  if rng.below(4) == 0 {
    expect take_back(hunt.engineer, hunt.id, change).status() == 200
    return
  }

  contradicted = hunt.verdicts.filter(((other, earlier)) => {
    (verdict == "good" and earlier == "bad" and other < change)
      or (verdict == "bad" and earlier == "good" and other > change)
  })

  is_stored = @held(hunt.platform).has(change)
  would_count = verdict != "unusable" and not @is_unusable(hunt.platform, change)
  is_news = verdict != "unusable" and not hunt.verdicts.has((change, verdict))
  refusal = if verdict != "unusable" and [hunt.good, hunt.bad].has(change) {
    "outside_range"
  } else if contradicted.any(it => not @set_aside(hunt).has(it.0)) {
    "contradiction"
  } else if not is_stored and not hunt.verdicts.any(it => it.0 == change) {
    "no_build"
  } else if is_news and @is_unusable(hunt.platform, change) {
    "unusable_build"
  } else if would_count and not is_stored and hunt.replaced.has(change) {
    "no_build"
  } else {
    expect judge(hunt.engineer, hunt.id, change, verdict).status() == 200
    @hunts[at].verdicts.retain(it => not contradicted.has(it))
    if not hunt.holds_unusable(hunt.platform, change) {
      _ = @hunts[at].files_reported.swap_remove(change)
    }

    @add_verdict(at, change, verdict)
    return
  }

  expect is_refused(judge(hunt.engineer, hunt.id, change, verdict), 409, refusal)
  @hunts[at] = hunt
}

fn Model.delete(edit self, platform: Str, change: Int) {
  status = if not @held(platform).has(change) {
    404
  } else if @is_needed(platform, change) {
    409
  } else {
    204
  }

  expect delete_build(platform, change).status() == status
  if status == 204 {
    @builds.retain(it => it.platform != platform or it.change != change)
  }
}

// A maintainer tries to delete a build, and uploads one of that size if it has gone.
fn Model.replace_build(edit self, platform: Str, change: Int, size: Int) {
  @delete(platform, change)
  if not @held(platform).has(change) { @upload(platform, change, size) }
}

test "the server agrees with the model when hunts disagree about their builds" with scenarios {
  set_time_limit(120s)
  max_size = each(1, 2)
  var rng = random.new(each(0..20)), model = Model { capacity: room * max_size }
  with_capacity(model.capacity, () => {
    for change in 0..10 { model.upload("linux", change, 1) }
    for (engineer, good, bad) in [("ann", 0, 9), ("bo", 1, 6), ("ann", 3, 8)] {
      model.start_hunt(engineer, "linux", good, bad)
    }

    for _ in 0..60 {
      model.report_anything(edit rng, rng.below(model.hunts.size))
      if rng.below(5) == 0 { model.clear(edit rng) }
      model.replace_build("linux", rng.below(10), 1 + rng.below(max_size))
      model.compare()
    }
  })
}

test "the server agrees with the model when hunts are copied, and then disagree" with scenarios {
  set_time_limit(120s)
  var rng = random.new(each(0..20)), model = Model { capacity: 2 * room }
  with_capacity(model.capacity, () => {
    for change in 0..10 { model.upload("linux", change, 1) }
    for (good, bad) in [(0, 9), (2, 7)] { model.start_hunt("ann", "linux", good, bad) }

    // Only the newest two hunts are open, so that builds can be replaced.
    for step in 1..=60 {
      if step % 8 == 0 {
        model.carry_on(edit rng, model.hunts.size)
        model.close(model.hunts.size - 3)
      }

      model.report_anything(edit rng, model.hunts.size - 1 - rng.below(2))
      if rng.below(4) == 0 { model.clear(edit rng) }
      model.replace_build("linux", rng.below(10), 1 + rng.below(2))
      model.compare(model.hunts.size)
    }
  })
}

test "the server agrees with the model when builds go, and old files come back" with scenarios {
  set_time_limit(120s)
  var rng = random.new(each(0..30)), model = Model { capacity: each(7, 100) }
  with_capacity(model.capacity, () => {
    for change in 0..4 { model.upload("linux", change, 1) }
    model.start_hunt("ann", "linux", 0, 3)

    // Each hunt is closed before the maintainers work, and one of the last three is then copied.
    for _ in 0..16 {
      for _ in 0..4 { model.report_anything(edit rng, model.hunts.size - 1) }
      model.close(model.hunts.size - 1)

      for _ in 0..4 {
        match rng.below(6) {
          0 => model.delete("linux", 1 + rng.below(2))
          1..=2 => model.clear(edit rng)
          else => model.replace_build("linux", rng.below(4), 1 + rng.below(3))
        }
      }

      model.carry_on(edit rng, 3)
      model.compare()
    }
  })
}

fn Model.set_rebuild(edit self, at: Int, is_on: Bool) {
  hunt = copy @hunts[at]
  reply = if is_on {
    rebuild_on(hunt.engineer, hunt.id)
  } else {
    rebuild_off(hunt.engineer, hunt.id)
  }

  expect reply.status() == if hunt.is_open { 200 } else { 409 }
  if hunt.is_open { @hunts[at].rebuild = is_on }
}

fn Model.mark(edit self, platform: Str, change: Int, reason: Str) {
  is_stored = @held(platform).has(change)
  expect mark(platform, change, reason).status() == if is_stored { 409 } else { 204 }
  if is_stored { return }
  @marks[(platform, change)] = reason
  _ = @hours_claimed.swap_remove((platform, change))
}

fn Model.claim_for(edit self, platform: Str, hours: Int) {
  reply = claim_for(platform, hours * 3600)
  unclaimed = @rebuilds(platform).filter(it => not @hours_claimed.has((platform, it.0)))
  (_, change) = unclaimed.map(it => (it.1.size, it.0)).max() else {
    expect reply.status() == 204
    return
  }

  expect reply.int_at("change") == change
  @hours_claimed[(platform, change)] = hours
}

// CI uploads a listed change, which has to help every hunt that was waiting for it.
fn Model.rebuild(edit self, platform: Str, change: Int, hunts: [Text]) {
  @upload(platform, change, 1)
  if not @held(platform).has(change) { return }
  for id in hunts { expect show_hunt(id).int_at("suggestion.change") == change }
}

fn Model.compare_rebuilds(self, platform: Str) {
  listed = list_rebuilds(platform)
  rebuilds = @rebuilds(platform)
  expect changes_at(listed, "rebuilds") == rebuilds.map(it => it.0)
  for i, (change, hunts) in rebuilds {
    expect listed.json_at("rebuilds.{i}.hunts") == json.encode(hunts)
    expect (listed.json_at("rebuilds.{i}.claimed_until") != "null")
      == @hours_claimed.has((platform, change))
  }
}

test "the server agrees with the model while CI rebuilds changes" with scenarios {
  set_time_limit(120s)
  var rng = random.new(each(0..20)), model = Model { capacity: 10 }
  with_capacity(model.capacity, () => {
    for platform in platforms {
      for change in [0, last_change / 2, last_change] { model.upload(platform, change, 1) }
    }

    for step in 0..120 {
      platform = platforms[rng.below(4) / 3]
      listed = rng.choice(model.rebuilds(platform))
      recent = model.hunts.size - 1 - rng.below(4)
      match rng.below(21) {
        0..=2 => {
          count = model.hunts.size
          model.open(edit rng, platform)
          if model.hunts.size > count { model.set_rebuild(count, true) }
        }
        3 => if recent >= 0 { model.set_rebuild(recent, rng.below(2) == 0) }
        4..=6 => if listed is some((change, hunts)) { model.rebuild(platform, change, hunts) }
        7 => model.mark(platform, rng.below(last_change + 1), "step {step}")
        8 => if listed is some((change, _)) { model.mark(platform, change, "step {step}") }
        9 => if rng.choice(model.marks.keys()) is some((marked_on, change)) {
          expect unmark(marked_on, change).status() == 204
          _ = model.marks.swap_remove((marked_on, change))
        }
        10..=11 => model.claim_for(platform, 1 + rng.below(2))
        12 => {
          if rng.below(2) == 0 { restart() }
          wait(1h)
          model.hours_claimed = Map.of_pairs(
            model.hours_claimed.filter_map((key, hours) => if hours > 1 {
              (key, hours - 1)
            } else {
              none
            })
          )
        }
        13 => model.upload(platform, rng.below(last_change + 1), 1)
        14 => model.clear(edit rng)
        15 => model.carry_on(edit rng, model.hunts.size)
        else => if not model.hunts.is_empty() {
          model.work_on(edit rng, rng.below(model.hunts.size))
        }
      }

      model.compare()
      for each_platform in platforms { model.compare_rebuilds(each_platform) }
    }
  })
}
