// The routes for the archive's builds.
import error
import json { Json }
import server/attachments
import server/http { Created, Request, Response, SignedIn, Staff }
import server/verbs { Verbs }
import ./archive
import ./names { Change, PageSize, Platform }
import ./state { capacity, database, Build, State }
import ./verdicts

const max_build_bytes = 16 << 30

// One upload may thin most of the archive, as it does after the capacity has been lowered.
const upload_limits = http.Options {
  max_body: max_build_bytes,
  stream_body: true,
  time_limit: 2h,
  cpu: 60s,
  memory: 2 << 30,
}

// A deletion works out every open hunt's range, which takes a lookup for each set-aside verdict.
const delete_limits = http.Options { cpu: upload_limits.cpu, memory: upload_limits.memory }

pub fn add_routes(edit router: http.Router<Text>) {
  router.read("GET /builds/:platform", list)
  router.stream("GET /builds/:platform/:change", download)
  router.read("GET /archive", show_usage)
  router.with(delete_limits, group => group.write("DELETE /builds/:platform/:change", delete))
  router.with(upload_limits, group => group.write_stream("PUT /builds/:platform/:change", upload))
}

data BuildView is Json {
  change: Change,
  size: Int,
  sha256: Text,
  uploaded_at: Moment,
  unusable: Bool,
}

fn view(state: State, platform: Platform, change: Change, build: Build) -> BuildView {
  BuildView {
    change,
    size: build.size(),
    sha256: build.file.sha256,
    uploaded_at: build.uploaded_at,
    unusable: state.is_unusable(platform, change),
  }
}

data Wanted is http.Query { from: Change = 0, limit: PageSize = 100 }

// `next` is the `from` of the next page.
data BuildPage { builds: List<BuildView>, next: Change? }
BuildPage is Json { writes_null = true }

fn list(_: SignedIn<Text>, request: Request, platform: Platform, wanted: Wanted) -> BuildPage {
  database.read(request, state => {
    var builds = List<BuildView>()
    for row in state.builds.all().under(platform).from((platform, wanted.from)) {
      (_, change) = row.key()
      if builds.size == wanted.limit { return BuildPage { builds, next: change } }
      builds.push(view(state, platform, change, row.value()))
    }

    BuildPage { builds, next: none }
  })
}

fn download(
  _: SignedIn<Text>,
  edit out: http.Stream,
  request: Request,
  platform: Platform,
  change: Change,
) {
  build = error.found(database.state().builds.get((platform, change)))
  name = "{platform}-{change}"
  attachments.send(
    request,
    database.upload_folder(),
    build.file,
    "application/octet-stream",
    name,
    edit out,
  )
}

data BuildName { platform: Platform, change: Change }
data Uploaded is Json { build: BuildView, removed: List<BuildName> }

fn upload(
  caller: Staff<Text>,
  edit out: http.Stream,
  request: Request,
  platform: Platform,
  change: Change,
) {
  attachments.receive(
    request,
    caller,
    database.upload_folder(),
    min(max_build_bytes, capacity().bytes),
    edit out,
    database,
    (_, _) => "archive",  // The files belong to the team, whoever uploads them.
    (state, tx, file) => {
      error.check(file.blob.size > 0, "a build can't be empty", code: "empty_build")
      if state.builds.get((platform, change)) is some(stored) {
        if stored.file.sha256 != file.sha256 {
          fail error.conflict("a different build is stored for this change", code: "build_exists")
        }

        return http.json_of(200, Uploaded {
          build: view(state, platform, change, stored),
          removed: [],
        })
      }

      build = Build { file, uploaded_at: tx.now }
      removed = archive.add(edit state, (platform, change), build, capacity())
      verdicts.note_upload(edit state, (platform, change), build)
      Created(Uploaded {
        build: view(state, platform, change, build),
        removed: removed.map(key => BuildName { platform: key.0, change: key.1 }),
      }).respond()
    },
  )
}

fn delete(caller: Staff<Text>, request: Request, platform: Platform, change: Change) -> Response {
  database.write(request, caller, (state, _) => {
    archive.remove(edit state, platform, change)
    http.empty(204)
  })
}

data Usage is Json { builds: Int, bytes_used: Int, capacity: Int }

fn show_usage(_: SignedIn<Text>) -> Usage {
  state = database.state()
  Usage { builds: state.builds.size(), bytes_used: state.bytes_used(), capacity: capacity().bytes }
}
