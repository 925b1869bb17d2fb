// Uploading a build's bytes again, which repairs a file that's lost or damaged on the disk.
import io
import random
import tasks
import server/scenarios {
  becomes_true, power_loss, read_file_bytes, remove_file, send_sigterm, set_disk_fault, start, wait,
  write_file,
}
import ./scenes {
  changes_at, client, close_hunt, delete_build, is_refused, judge, open_hunt, put_build, stock,
  stored, with_capacity, with_five_builds,
}

with scenarios

type Damage = lost | cut_short | altered

// The store keeps each upload in a file of its own, which begins with the upload's bytes.
fn files_on_disk() -> List<Text> {
  names = io.list_names("data/blobs") catch _ { panic("the server has made this folder") }
  names.filter(name => not name.starts_with("-")).map(name => "data/blobs/{name}")
}

fn damage_file(contents: Str, damage: Damage) {
  for path in files_on_disk() {
    var bytes = read_file_bytes(path) else continue
    if not bytes.starts_with(contents) { continue }
    match damage {
      :lost => remove_file(path)
      :cut_short => write_file(path, bytes[..contents.size / 2])
      :altered => {
        bytes[0] ^= 1
        write_file(path, bytes)
      }
    }
  }
}

fn downloads(change: Int, contents: Str) -> Bool {
  reply = client("ann").get("/builds/linux/{change}")
  reply.end is :status(200) and reply.body == contents
}

test "the same bytes repair a lost or damaged file, even inside an open hunt's range" {
  damage = each(Damage.all)
  with_five_builds(capacity: 50, scene: () => {
    expect open_hunt("ann", "linux", 10, 50).status() == 201
    listed = client("ann").get("/builds/linux")
    damage_file("0000000030", damage)
    expect client("ann").get("/builds/linux/30").status() == 503
    expect is_refused(put_build("linux", 30, "ten bytes!"), 409, "build_exists")

    wait(1s)
    repaired = put_build("linux", 30, "0000000030")
    expect repaired.status() == 200 and repaired.json_at("removed") == "[]"
    expect repaired.json_at("build") == listed.json_at("builds.2")
    expect downloads(30, "0000000030")

    power_loss()
    start([])
    expect downloads(30, "0000000030")
    expect client("ann").get("/builds/linux").body == listed.body
    expect client("ann").get("/archive").int_at("bytes_used") == 50
    expect becomes_true(1m, () => files_on_disk().size == 5)
  })
}

test "a build can be repaired even if it's larger than a lowered capacity" {
  with_capacity(50, () => {
    stock("linux", [10, 20])
    damage_file("0000000020", :lost)
    send_sigterm()
    start(["CAPACITY=5"])

    expect put_build("linux", 20, "0000000020").status() == 200
    expect downloads(20, "0000000020") and stored("linux") == [10, 20]
    expect is_refused(put_build("linux", 20, "ten bytes!"), 409, "build_exists")
    expect put_build("linux", 30, "0000000030").status() == 413
  })
}

test "an upload that repeats an idempotency key is stored like any other" {
  with_capacity(50, () => {
    ci = client("ci").with_header("idempotency-key", "linux-30-0123456789")
    expect ci.call_with_bytes("PUT", "/builds/linux/30", "0000000030").status() == 201
    is_deleted = each(false, true)
    if is_deleted {
      expect delete_build("linux", 30).status() == 204
    } else {
      damage_file("0000000030", :lost)
    }

    again = ci.call_with_bytes("PUT", "/builds/linux/30", "0000000030")
    expect downloads(30, "0000000030") and again.status() == if is_deleted { 201 } else { 200 }
  })
}

// What the archive has taken for a change, and whether the disk has harmed it since.
data Kept { contents: Text, is_damaged: Bool = false }

// The contents of the files that were reported unusable, and of those that were then replaced.
data Faulty { reported: Set<Text> = Set(), replaced: Set<Text> = Set() }

// All that the team can see, apart from the builds' bytes.
fn overview(hunts: [Text]) -> List<Text> {
  paths: List<Text> = ["/archive", "/builds/linux"]
  (paths + hunts.map(id => "/hunts/{id}")).map(path => client("ann").get(path).body)
}

// CI uploads one of a change's two possible files, perhaps under the key that it used before.
fn upload_any(
  edit rng: random.Rng,
  edit kept: Map<Int, Kept>,
  edit faulty: Faulty,
  hunts: [Text],
  change: Int,
) {
  version = rng.below(2)
  contents = "build {change}.{version};"
  var ci = client("ci")
  if rng.below(2) == 0 {
    ci = ci.with_header("idempotency-key", "linux-{change}-{version}")
  }

  before = overview(hunts)
  reply = ci.call_with_bytes("PUT", "/builds/linux/{change}", contents)

  if kept.get(change) is some(earlier) {
    expect overview(hunts) == before
    if earlier.contents != contents {
      expect is_refused(reply, 409, "build_exists")
      return
    }

    expect reply.status() == 200 and reply.json_at("removed") == "[]"
  } else if faulty.replaced.has(contents) {
    expect is_refused(reply, 409, "broken_file") and overview(hunts) == before
    return
  } else if reply.status() != 201 {
    expect is_refused(reply, 507, "archive_full")
    return
  }

  other_file = "build {change}.{1 - version};"
  if faulty.reported.has(other_file) { faulty.replaced.add(other_file) }

  removed = changes_at(reply, "removed")
  kept.retain((other, _) => not removed.has(other))
  kept[change] = Kept { contents }
}

// Ann opens a hunt that ends at the change, and gives one verdict. Either may be refused.
fn hunt_any(
  edit rng: random.Rng,
  kept: Map<Int, Kept>,
  edit faulty: Faulty,
  edit hunts: List<Text>,
  change: Int,
) {
  opened = open_hunt("ann", "linux", rng.below(change + 1), change)
  if opened.status() != 201 { return }
  id = opened.text_at("id")
  hunts.push(id)
  tried = change - rng.below(2)
  verdict = ["good", "bad", "unusable"][rng.below(3)]
  if judge("ann", id, tried, verdict).status() == 200 and verdict == "unusable" {
    faulty.reported.add((kept.get(tried) else panic("a first verdict needs a build")).contents)
  }

  if rng.below(4) > 0 { expect close_hunt("ann", id).status() == 200 }
}

test "whatever became of its file, a build downloads whole from its latest successful upload" {
  set_time_limit(120s)
  var rng = random.new(each(0..10)), kept = Map<Int, Kept>(), hunts = List<Text>()
  var faulty = Faulty {}
  with_capacity(50, () => {
    for _ in 0..80 {
      change = rng.below(6)
      match rng.below(20) {
        0..=9 => upload_any(edit rng, edit kept, edit faulty, hunts, change)
        10..=13 => if edit kept.get(change) is some(build) {
          damage_file(build.contents, Damage.all[rng.below(3)])
          build.is_damaged = true
        }
        14..=16 => hunt_any(edit rng, kept, edit faulty, edit hunts, change)
        17 | 18 => if delete_build("linux", change).status() == 204 { _ = kept.swap_remove(change) }
        else => {
          power_loss()
          start(["CAPACITY={30 + 10 * rng.below(3)}"])
        }
      }

      expect stored("linux") == kept.keys().sorted()
      for held, build in kept { expect build.is_damaged or downloads(held, build.contents) }
    }

    for change, build in kept {
      expect put_build("linux", change, build.contents).status() == 200
    }

    expect becomes_true(1m, () => files_on_disk().size == kept.size)
  })
}

test "a download that begins as its build is uploaded again gets the whole build" {
  with_capacity(50, () => {
    stock("linux", [30])
    results = simulate(only: [], () => tasks.map_index(4, i => {
      if i < 2 {
        put_build("linux", 30, "0000000030").status() == 200
      } else {
        every _ in 0..5 { downloads(30, "0000000030") }
      }
    }))

    expect results.all(it => it)
    expect becomes_true(1m, () => files_on_disk().size == 1)
  })
}

test "a download whose file fails it gets the one that has since taken its place" {
  with_capacity(50, () => {
    stock("linux", [30])
    damage_file("0000000030", each(:cut_short, :altered))
    set_disk_fault(:stalled(files_on_disk()[0]))
    (is_whole, _) = tasks.all(
      () => downloads(30, "0000000030"),
      () => {
        wait(1s)
        expect put_build("linux", 30, "0000000030").status() == 200
        wait(5s)
        set_disk_fault(:ok)
      },
    )

    expect is_whole
  })
}

test "whatever fails during an upload of the same bytes, the build stays whole" {
  with_capacity(50, () => {
    stock("linux", [30])
    is_lost = each(false, true)
    if is_lost { damage_file("0000000030", :lost) }
    reply = simulate(() => put_build("linux", 30, "0000000030"))
    expect downloads(30, "0000000030") or (is_lost and reply.end is not :status(200))

    // The store frees the file of an upload that panicked only when it next starts.
    if reply.end is not :status(200) { start([]) }
    expect becomes_true(1m, () => files_on_disk().size <= 1)
  })
}
