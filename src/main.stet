// An archive of compiler builds, for finding the change that began a bug.
//
// What must never happen, and what stops it. `State.rules` is proved for every route, and is also
// checked as each change is saved.
// - Someone other than a maintainer adds or removes a build, or a build's bytes change.
//   `State.rules` refuses that.
// - An upload succeeds, but its build can't be downloaded. The claims on `archive.add` and
//   `archive.repair` say that its file is kept, and repair.tests harms the files on the disk.
// - A build in an open hunt's range is removed, or an upload goes over the capacity. `State.rules`
//   refuses that too.
// - Thinning takes a platform's oldest or newest build, or a mended one that's waiting to be
//   cleared. `State.rules` refuses that too.
// - Someone changes the reports of another's hunt, or of a closed one, or a new verdict drops one
//   that counts. `State.rules` refuses that too.
// - Making a copy changes the original, or a verdict in one of the two changes the other, or a copy
//   rests on a file that its original didn't try. `State.rules` refuses that too.
// - A build that was reported unusable is called good or bad, or becomes usable again unasked, or
//   is cleared with no file to vouch for. `State.rules` refuses that too.
// - A verdict on an unusable build counts again because another file has taken its place, or is
//   repeated when there's no build to try. `State.rules` refuses that too.
// - A file that was replaced while it was reported is stored again. `State.rules` refuses that too.
// - An answer rests on an unusable build, or leaves out a change that could be responsible, or an
//   unusable build is suggested. The claims on `answer.suspects` and `hunt_views.view` rule that
//   out.
// - Thinning goes on once there's room, or passes over a build that would be missed less. The
//   claims on `archive.add` rule that out.
// - CI is asked for a build that wouldn't help, or isn't asked for one that would. The claims on
//   `builds.store_new`, `waiting.awaited` and `queue.list` rule that out.
// - Copies of a hunt stop it being shown, or stop CI's list. test/many_copies.py times those.
// - Two workers hold a claim on one change at once. `State.rules` refuses that.

import cores
import settings
import system
import server/attachments
import server/config
import server/http
import server/saved_state
import ./access
import ./builds
import ./hunts { Quota }
import ./rebuilds
import ./reports
import ./state { database, Capacity }

const max_builds = 1_000_000
const hunt_quota = Quota { open_hunts: 100, hunts: 100_000 }

fn add_routes(edit router: http.Router<Text>) {
  builds.add_routes(edit router)
  hunts.add_routes(edit router)
  reports.add_routes(edit router)
  rebuilds.add_routes(edit router)
  router.health("/healthz", () => true)
}

// There's no default, since builds are deleted to stay within it.
fn capacity_from_settings() -> Capacity {
  bytes = settings.size("CAPACITY", :binary, min: 1, max: system.no_limit, unit: 1)
    else fail settings.invalid("CAPACITY", "is required: the space for builds, such as 500GiB")

  Capacity { bytes }
}

fn main() { serve(max_builds, hunt_quota) }

// The limits are parameters so that a test can reach them.
pub fn serve(most_builds: Int, quota: Quota) {
  system.private_file_modes()  // so that this machine's other users can't read what it saves
  host = settings.host("HOST") else "127.0.0.1"
  port = settings.port("PORT") else 8080
  team = access.team_from_settings()
  capacity = capacity_from_settings()
  http_config = http.Config {
    max_body: 65_536,
    staff_role: access.maintainer_role,
    logged_params: ["id", "platform", "change"],
  }

  // Check the settings first, since opening the data may upgrade it, and that can't be undone.
  http_config.validate(host)
  files = attachments.Options {
    max_bytes_per_owner: system.no_limit,
    max_files_per_owner: most_builds,
  }

  // An upload and all that is thinned for it have to be saved together, however many rows that is.
  options = saved_state.Options { files, max_change_bytes: system.no_limit }
  with saved_state.Store = database.open(options),
      settings.Given = settings.give(capacity),
      settings.Given = settings.give(quota) {
    cores.each(config.core_count(port), _ => {
      http.serve(
        host,
        port,
        http_config,
        request => team.sign_in(request),
        http.coded_errors,
        add_routes,
        store: database.upkeep(),
      )
    })
  }
}
