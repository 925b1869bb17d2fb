// A team hunts one real bug through files that really are sound or broken. Nothing here says how
// the server should keep track of them, but only what its answers have to be.
import random
import server/scenarios
import ./scenes {
  changes_at, clear, client, close_hunt, copy_hunt, delete_build, is_refused, is_unusable, judge,
  list_suspects, open_hunt, put_build, restart, take_back, with_server,
}

const last_change = 7

// What an engineer believes of a change, and the file that they learned it from.
data Belief { change: Int, is_bad: Bool, file: Text }

data TeamHunt { id: Text, good: Int, bad: Int, beliefs: List<Belief>, is_open: Bool = true }

type Team {
  culprit: Int,
  files: List<Text>,           // by change
  exposed: Set<Text> = Set(),  // the broken files that someone has reported unusable
  hunts: List<TeamHunt> = [],
}

fn is_broken(file: Str) -> Bool { file.starts_with("broken") }

fn new_file(edit rng: random.Rng) -> Text {
  "{if rng.below(2) == 0 { "broken" } else { "sound" }} {rng.below(1 << 40)}"
}

// A broken file may seem good or bad, wherever the bug began.
fn Team.try_build(self, edit rng: random.Rng, change: Int) -> Belief {
  file = client("ann").get("/builds/linux/{change}").body
  expect file == @files[change]
  is_bad = if is_broken(file) { rng.below(2) == 0 } else { change >= @culprit }
  Belief { change, is_bad, file }
}

fn Team.open(edit self, edit rng: random.Rng) {
  good = rng.below(last_change - 1)
  bad = good + 2 + rng.below(last_change - good - 1)
  beliefs = [@try_build(edit rng, good), @try_build(edit rng, bad)]
  if beliefs[0].is_bad or not beliefs[1].is_bad { return }

  reply = open_hunt("ann", "linux", good, bad)
  if is_unusable("linux", good) or is_unusable("linux", bad) {
    expect is_refused(reply, 409, "unusable_build")
  } else {
    @hunts.push(TeamHunt { id: reply.text_at("id"), good, bad, beliefs })
  }
}

// Whoever copies a hunt takes on what its engineer believed, and tries nothing again.
fn Team.carry_on(edit self, edit rng: random.Rng) {
  original = copy rng.choice(@hunts) else return
  @hunts.push(TeamHunt {
    ..original,
    id: copy_hunt("ann", original.id).text_at("id"),
    is_open: true,
  })
}

// An engineer tries any of a hunt's builds, perhaps again. Nobody is fooled by an exposed file.
fn Team.report(edit self, edit rng: random.Rng, at: Int) {
  hunt = copy @hunts[at]
  change = hunt.good + 1 + rng.below(hunt.bad - hunt.good - 1)
  belief = @try_build(edit rng, change)
  if @exposed.has(belief.file) { return }

  reply = judge("ann", hunt.id, change, if belief.is_bad { "bad" } else { "good" })
  if reply.status() != 200 {
    expect reply.text_at("error") is "contradiction" | "unusable_build"
    return
  }

  // While a build is unusable, a verdict on it can only be repeated, and stays what it was.
  if is_unusable("linux", change) { return }
  kept = changes_at(reply, "reports") + [hunt.good, hunt.bad]
  @hunts[at].beliefs.retain(it => it.change != change and kept.has(it.change))
  @hunts[at].beliefs.push(belief)
}

// Bo reports a build unusable, rightly or not. Unless a hunt needs it, a maintainer may delete it
// and upload it again, and uploads a new file only for a broken one. They may try to clear it too
// soon, in between. If a sound file is then stored, the report may be ended in either way.
fn Team.doubt(edit self, edit rng: random.Rng) {
  change = 1 + rng.below(last_change - 1)
  opened = open_hunt("bo", "linux", 0, last_change)
  id = opened.text_at("id")
  expect judge("bo", id, change, "unusable").status() == 200
  if is_broken(@files[change]) { @exposed.add(@files[change]) }
  @check_answers()

  // Bo's own hunt has to move past the build, or it would keep it from being deleted.
  if rng.below(2) == 0 or judge("bo", id, change + 1, "good").status() != 200 {
    expect close_hunt("bo", id).status() == 200
  }

  deleted = delete_build("linux", change)
  if deleted.status() == 204 {
    if rng.below(2) == 0 { _ = clear("linux", change) }
    if is_broken(@files[change]) and rng.below(4) > 0 { @files[change] = new_file(edit rng) }
    expect put_build("linux", change, @files[change]).status() == 201
  } else {
    expect is_refused(deleted, 409, "build_in_use")
  }

  if not is_broken(@files[change]) and take_back("bo", id, change).status() != 200 {
    expect clear("linux", change).status() == 204
  }

  expect close_hunt("bo", id).status() == 200
}

fn Team.check_answers(self) {
  for hunt in @hunts {
    reply = list_suspects(hunt.id)
    if reply.status() != 200 {
      expect is_refused(reply, 409, "unusable_build")
      expect hunt.beliefs.any(it => is_broken(it.file) or is_unusable("linux", it.change))
      continue
    }

    // Only a broken file that nobody has exposed yet may mislead a hunt.
    suspects = changes_at(reply, "changes")
    if hunt.beliefs.all(it => not is_broken(it.file) or @exposed.has(it.file)) {
      expect suspects.has(@culprit)
    }

    // What a sound file showed counts, whenever its build isn't said to be unusable.
    for belief in hunt.beliefs {
      if not is_broken(belief.file) and not is_unusable("linux", belief.change) {
        expect suspects.all(suspect => belief.is_bad == (belief.change >= suspect))
      }
    }
  }
}

test "no answer leaves out the culprit on the word of a file that was found broken" with scenarios {
  set_time_limit(120s)
  makes_copies = each(false, true)
  var rng = random.new(each(0..20))
  files = List.filled_by(last_change + 1, _ => new_file(edit rng))
  var team = Team { culprit: 1 + rng.below(last_change), files }
  with_server(() => {
    for change, file in team.files { expect put_build("linux", change, file).status() == 201 }
    for _ in 0..60 {
      roll = rng.below(20)
      at = team.hunts.find_where(hunt => hunt.is_open) else {
        if roll < 6 {
          team.doubt(edit rng)
        } else if roll < 12 and makes_copies {
          team.carry_on(edit rng)
        } else {
          team.open(edit rng)
        }

        team.check_answers()
        continue
      }

      if roll < 12 {
        team.report(edit rng, at)
      } else if roll < 16 {
        team.doubt(edit rng)
      } else if roll < 19 {
        expect close_hunt("ann", team.hunts[at].id).status() == 200
        team.hunts[at].is_open = false
      } else {
        restart()
      }

      team.check_answers()
    }
  })
}
