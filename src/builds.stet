// The routes for the archive's builds.
import error
import json { Json }
import server/attachments
import server/http { Created, Request, Response, SignedIn, Staff }
import server/rules
import server/verbs { Verbs }
import ./access
import ./archive
import ./names { Change, PageSize, Platform }
import ./queue
import ./state { capacity, database, Build, Capacity, State }
import ./waiting

const max_build_bytes = 16 << 30

// One upload may thin most of the archive, as it does after the capacity has been lowered.
const upload_limits = http.Options {
  max_body: max_build_bytes,
  stream_body: true,
  time_limit: 2h,
  cpu: 60s,
  memory: 2 << 30,
}

// A deletion works out every open hunt's range, which takes a lookup for each set-aside verdict.
const delete_limits = http.Options { cpu: upload_limits.cpu, memory: upload_limits.memory }

pub fn add_routes(edit router: http.Router<Text>) {
  router.read("GET /builds/:platform", list)
  router.stream("GET /builds/:platform/:change", download)
  router.read("GET /archive", show_usage)
  router.with(delete_limits, group => group.write("DELETE /builds/:platform/:change", delete))
  router.with(upload_limits, group => group.write_stream("PUT /builds/:platform/:change", upload))
}

data BuildView is Json {
  change: Change,
  size: Int,
  sha256: Text,
  uploaded_at: Moment,
  unusable: Bool,
}

fn view(state: State, platform: Platform, change: Change, build: Build) -> BuildView {
  BuildView {
    change,
    size: build.size(),
    sha256: build.file.sha256,
    uploaded_at: build.uploaded_at,
    unusable: state.is_unusable(platform, change),
  }
}

data Wanted is http.Query { from: Change = 0, limit: PageSize = 100 }

// `next` is the `from` of the next page.
data BuildPage { builds: List<BuildView>, next: Change? }
BuildPage is Json { writes_null = true }

fn list(_: SignedIn<Text>, request: Request, platform: Platform, wanted: Wanted) -> BuildPage {
  database.read(request, state => {
    var builds = List<BuildView>()
    for row in state.builds.all().under(platform).from((platform, wanted.from)) {
      (_, change) = row.key()
      if builds.size == wanted.limit { return BuildPage { builds, next: change } }
      builds.push(view(state, platform, change, row.value()))
    }

    BuildPage { builds, next: none }
  })
}

fn download(
  _: SignedIn<Text>,
  edit out: http.Stream,
  request: Request,
  platform: Platform,
  change: Change,
) {
  name = "{platform}-{change}"
  loop {
    build = error.found(database.state().builds.get((platform, change)))
    attachments.send(
      request,
      database.upload_folder(),
      build.file,
      "application/octet-stream",
      name,
      edit out,
    ) catch failure {
      // A repair may have freed the file before it was opened.
      has_changed = database.state().builds.get((platform, change)) != some(build)
      if has_changed and out.status() == 0 { continue }
      fail failure
    }

    return
  }
}

data BuildName { platform: Platform, change: Change }
data Uploaded is Json { build: BuildView, removed: List<BuildName> }

fn upload(
  caller: Staff<Text>,
  edit out: http.Stream,
  request: Request,
  platform: Platform,
  change: Change,
) {
  // A stored build can be repaired even if the capacity has since been lowered below its size.
  stored_size = database.state().builds.get((platform, change))?.size() else 0
  attachments.receive(
    request,
    // A repeat has to store its bytes too, since the first one's may have gone.
    rules.staff(caller).ignore_idempotency_key(),
    database.upload_folder(),
    min(max_build_bytes, max(capacity().bytes, stored_size)),
    edit out,
    database,
    (_, _) => "archive",  // The files belong to the team, whoever uploads them.
    (state, tx, file) => {
      access.permit_upload(tx)  // A proof can't tell the caller's role from `rules.staff`.
      error.check(file.blob.size > 0, "a build can't be empty", code: "empty_build")
      if state.builds.has((platform, change)) {
        repaired = archive.repair(edit state, (platform, change), file)
        return http.json_of(200, Uploaded {
          build: view(state, platform, change, repaired),
          removed: [],
        })
      }

      build = Build { file, uploaded_at: tx.now }
      removed = store_new(edit state, (platform, change), build, capacity())
      Created(Uploaded {
        build: view(state, platform, change, build),
        removed: removed.map(key => BuildName { platform: key.0, change: key.1 }),
      }).respond()
    },
  )
}

// Returns the keys of the builds that were removed to make room.
fn store_new(
  edit state: State,
  key: (Platform, Change),
  build: Build,
  room: Capacity,
) -> List<(Platform, Change)> {
  // It becomes the one build that could narrow each hunt that was waiting for it, and so is
  // suggested.
  claim every id: Text, change: Change {
    if succeeds and waiting.awaited_by(old state, key.0, id) == key.1 {
      state.hunts.row(id) is some(hunt)
        and hunt.is_open
        and state.could_narrow(hunt, change) == (change == key.1)
    }
  }

  // It's refused just if its file is broken, or removing all that may go wouldn't make room.
  claim fails
    == ((old state).is_broken_file(key, build.file.sha256)
      or archive.removable_bytes(old state, key)
        < (old state).bytes_used() + build.size() - room.bytes)

  state.refuse_broken_file(key, build)
  removed = archive.add(edit state, key, build, room)
  state.retire_reported_files(key, build)
  queue.end_mark_and_claim(edit state, key)
  removed
}

fn delete(caller: Staff<Text>, request: Request, platform: Platform, change: Change) -> Response {
  database.write(request, caller, (state, _) => {
    archive.remove(edit state, platform, change)
    http.empty(204)
  })
}

data Usage is Json { builds: Int, bytes_used: Int, capacity: Int }

fn show_usage(_: SignedIn<Text>) -> Usage {
  state = database.state()
  Usage { builds: state.builds.size(), bytes_used: state.bytes_used(), capacity: capacity().bytes }
}
