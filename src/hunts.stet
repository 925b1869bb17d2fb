// The routes for hunts.
import error
import json { Json }
import settings
import server/http { Created, Request, Response, SignedIn }
import server/verbs { Verbs }
import ./access
import ./answer { Suspects }
import ./copies
import ./hunt { Hunt, Range, Title }
import ./hunt_views { HuntView, Summary }
import ./names { Change, PageSize, Platform, max_page_size }
import ./state { database, State }
import ./verdicts

// The most hunts that one engineer may have open, and in all.
pub data Quota { open_hunts: Int, hunts: Int }

pub fn add_routes(edit router: http.Router<Text>) {
  router.write("POST /hunts", open)
  router.read("GET /hunts", list)
  router.read("GET /hunts/:id", show)
  router.read("GET /hunts/:id/suspects", list_suspects)
  router.write("POST /hunts/:id/copy", open_copy)
  router.write("POST /hunts/:id/close", close)
}

data NewHunt is Json { platform: Platform, good: Change, bad: Change, title: Title = "" }

fn open(caller: SignedIn<Text>, request: Request, new: NewHunt) -> Response {
  error.check(new.good < new.bad, "the good change must come before the bad one", code: "bad_range")
  range = Range { good: new.good, bad: new.bad }
  database.write(request, caller, (state, tx) => {
    check_quota(state, tx.user_id)
    check_archive_covers(state, new.platform, range)
    verdicts.check_usable(state, new.platform, range.good)
    verdicts.check_usable(state, new.platform, range.bad)
    var hunt = Hunt(tx.user_id, new.platform, new.title, range)
    state.tie_ends_to_editions(edit hunt)
    id = tx.new_id()
    state.hunts.insert(id, hunt)
    Created(hunt_views.view(state, id, hunt)).respond()
  })
}

fn open_copy(caller: SignedIn<Text>, request: Request, id: Str) -> Response {
  database.write(request, caller, (state, tx) => {
    _ = error.found(state.hunts.get(id))
    check_quota(state, tx.user_id)
    new_id = tx.new_id()
    hunt = copies.add(edit state, tx.user_id, id, new_id)
    Created(hunt_views.view(state, new_id, hunt)).respond()
  })
}

fn check_quota(state: State, engineer: Str) {
  quota = settings.Given<Quota>.get()
  if state.hunts.count_by(it => it.open_by_engineer, engineer) >= quota.open_hunts {
    fail error.conflict("you have too many open hunts, so close one", code: "too_many_open_hunts")
  }

  if state.hunts.count_by(it => it.engineer, engineer) >= quota.hunts {
    fail error.conflict("you have opened as many hunts as one engineer may", code: "too_many_hunts")
  }
}

// The two ends needn't be stored, since one may have been thinned after the engineer tried it. But
// a mistyped number mustn't protect every build that's still to come.
fn check_archive_covers(state: State, platform: Platform, range: Range) {
  if state.builds.count_under(platform) == 0 {
    fail error.conflict("there are no builds for this platform", code: "unknown_platform")
  }

  if state.newest_change() is some(newest) and range.bad > newest {
    fail error.conflict("the newest change with a build is {newest}", code: "unknown_change")
  }
}

data Wanted is http.Query {
  from: Text = "",
  limit: PageSize = 100,
  open: Bool? = none,
  engineer: Text? = none,
}

// `next` is the `from` of the next page.
data HuntPage { hunts: List<Summary>, next: Text? }
HuntPage is Json { writes_null = true }

fn list(_: SignedIn<Text>, request: Request, wanted: Wanted) -> HuntPage {
  database.read(request, state => {
    page = state.hunts.all().reversed().page(wanted.from, wanted.limit, (id, hunt) => {
      if wanted.open is some(is_open) and hunt.is_open != is_open { return none }
      if wanted.engineer is some(engineer) and hunt.engineer != engineer { return none }
      hunt_views.summary(state, id, hunt)
    })

    HuntPage { hunts: page.items, next: page.next }
  })
}

fn show(_: SignedIn<Text>, request: Request, id: Str) -> HuntView {
  database.read(request, state => hunt_views.view(state, id, error.found(state.hunts.get(id))))
}

data WantedSuspects is http.Query { from: Change = 0, limit: PageSize = max_page_size }

fn list_suspects(_: SignedIn<Text>, request: Request, id: Str, wanted: WantedSuspects) -> Suspects {
  database.read(request, state => {
    answer.suspects(state, error.found(state.hunts.get(id)), wanted.from, wanted.limit)
      else fail error.conflict(
        "the range ends at an unusable build that the hunt was opened with",
        code: "unusable_build",
      )
  })
}

fn close(caller: SignedIn<Text>, request: Request, id: Str) -> Response {
  database.write(request, caller, (state, tx) => {
    var hunt = error.found(state.hunts.get(id))
    access.permit_close(tx, hunt)
    if hunt.is_open {
      hunt.close()
      state.hunts.put(id, hunt)
    }

    http.json_of(200, hunt_views.view(state, id, hunt))
  })
}
