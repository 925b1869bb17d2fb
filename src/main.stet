// An archive of compiler builds, for finding the change that began a bug.
//
// This is what holds each of the numbered rules in NOTES.md. The store's rules are proved for every
// route, and are also checked as each change is saved.
//
// Builds
// - Who may change them, which must stay, and the capacity (1 to 4): rules/builds.stet.
// - That an upload can be downloaded (1): the claims on `archive.add` and `archive.repair` say that
//   its file is kept, and repair.tests harms the files on the disk.
// - Which are thinned, and how many (3): the claims on `archive.add` and `builds.store_new`.
//
// Hunts
// - What an answer lists (5): the claims on `answer.suspects`.
// - Who may change a hunt, what a copy begins with, and what a verdict may drop (6 and 7):
//   rules/hunts.stet.
// - That copies don't hold up a hunt or CI (8): test/many_copies.py times them.
//
// Unusable builds (9)
// - When a build becomes unusable, and when that ends: rules/findings.stet.
// - That nobody calls one good or bad: rules/hunts.stet.
// - That a replaced file never counts again or comes back: rules/mending.stet.
// - That no answer rests on one, and none is suggested: the claims on `answer.suspects` and
//   `hunt_views.view`.
//
// Rebuilding
// - What CI is asked for (10 and 11): the claims on `waiting.awaited`, `queue.list` and
//   `builds.store_new`.
// - That a change has one claim at a time (12): rules/rebuilding.stet.

import cores
import settings
import system
import server/attachments
import server/config
import server/http
import server/saved_state
import ./access
import ./builds
import ./hunts { Quota }
import ./rebuilds
import ./reports
import ./state { database, Capacity }

const max_builds = 1_000_000
const hunt_quota = Quota { open_hunts: 100, hunts: 100_000 }

fn add_routes(edit router: http.Router<Text>) {
  builds.add_routes(edit router)
  hunts.add_routes(edit router)
  reports.add_routes(edit router)
  rebuilds.add_routes(edit router)
  router.health("/healthz", () => true)
}

// There's no default, since builds are deleted to stay within it.
fn capacity_from_settings() -> Capacity {
  bytes = settings.size("CAPACITY", :binary, min: 1, max: system.no_limit, unit: 1)
    else fail settings.invalid("CAPACITY", "is required: the space for builds, such as 500GiB")

  Capacity { bytes }
}

fn main() { serve(max_builds, hunt_quota) }

// The limits are parameters so that a test can reach them.
pub fn serve(most_builds: Int, quota: Quota) {
  system.private_file_modes()  // so that this machine's other users can't read what it saves
  host = settings.host("HOST") else "127.0.0.1"
  port = settings.port("PORT") else 8080
  team = access.team_from_settings()
  capacity = capacity_from_settings()
  http_config = http.Config {
    max_body: 65_536,
    staff_role: access.maintainer_role,
    logged_params: ["id", "platform", "change"],
  }

  // Check the settings first, since opening the data may upgrade it, and that can't be undone.
  http_config.validate(host)
  files = attachments.Options {
    max_bytes_per_owner: system.no_limit,
    max_files_per_owner: most_builds,
  }

  // An upload and all that is thinned for it have to be saved together, however many rows that is.
  options = saved_state.Options { files, max_change_bytes: system.no_limit }
  with saved_state.Store = database.open(options),
      settings.Given = settings.give(capacity),
      settings.Given = settings.give(quota) {
    cores.each(config.core_count(port), _ => {
      http.serve(
        host,
        port,
        http_config,
        request => team.sign_in(request),
        http.coded_errors,
        add_routes,
        store: database.upkeep(),
      )
    })
  }
}
