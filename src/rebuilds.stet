// The routes for having CI build changes again.
import error
import json { Json }
import server/http { Request, Response, SignedIn, Staff }
import server/verbs { Verbs }
import ./access
import ./hunt_views
import ./names { Change, PageSize, Platform, Reason }
import ./queue { Rebuild }
import ./state { database }

// The list works out the range of every hunt that asks, as a deletion does for every open one.
const queue_limits = http.Options { cpu: 60s }

pub fn add_routes(edit router: http.Router<Text>) {
  router.write("PUT /hunts/:id/rebuild", turn_on)
  router.write("DELETE /hunts/:id/rebuild", turn_off)
  router.with(queue_limits, group => {
    group.read("GET /rebuilds/:platform", list)
    group.write("POST /rebuilds/:platform/claim", claim_next)
  })

  router.write("PUT /builds/:platform/:change/unbuildable", mark)
  router.write("DELETE /builds/:platform/:change/unbuildable", unmark)
}

fn turn_on(caller: SignedIn<Text>, request: Request, id: Str) -> Response {
  set_rebuilding(caller, request, id, is_on: true)
}

fn turn_off(caller: SignedIn<Text>, request: Request, id: Str) -> Response {
  set_rebuilding(caller, request, id, is_on: false)
}

fn set_rebuilding(caller: SignedIn<Text>, request: Request, id: Str, is_on: Bool) -> Response {
  database.write(request, caller, (state, tx) => {
    var hunt = error.found(state.hunts.get(id))
    access.permit_hunt_edit(tx, hunt)
    hunt.set_rebuilding(is_on) catch refusal { fail refusal.to_error() }
    state.hunts.put(id, hunt)
    http.json_of(200, hunt_views.view(state, id, hunt))
  })
}

data Wanted is http.Query { from: Change = 0, limit: PageSize = 100 }

// `next` is the `from` of the next page.
data RebuildPage { rebuilds: List<Rebuild>, next: Change? }
RebuildPage is Json { writes_null = true }

fn list(_: SignedIn<Text>, request: Request, platform: Platform, wanted: Wanted) -> RebuildPage {
  now = Clock.now()
  database.read(request, state => {
    rest = queue.list(state, platform, now).filter(it => it.change >= wanted.from)
    RebuildPage { rebuilds: rest.first_items(wanted.limit), next: rest.get(wanted.limit)?.change }
  })
}

type ClaimSeconds = Int where 1 <= it <= 86_400
data NewClaim is Json { seconds: ClaimSeconds }

fn claim_next(
  caller: Staff<Text>,
  request: Request,
  platform: Platform,
  new: NewClaim,
) -> Response {
  database.write(request, caller, (state, tx) => {
    claimed = queue.claim_next(edit state, platform, tx.now, Duration.from_seconds(new.seconds))
      else return http.empty(204)
    http.json_of(200, claimed)
  })
}

data NewMark is Json { reason: Reason }

fn mark(
  caller: Staff<Text>,
  request: Request,
  platform: Platform,
  change: Change,
  new: NewMark,
) -> Response {
  database.write(request, caller, (state, _) => {
    queue.mark(edit state, (platform, change), new.reason)
    http.empty(204)
  })
}

fn unmark(caller: Staff<Text>, request: Request, platform: Platform, change: Change) -> Response {
  database.write(request, caller, (state, _) => {
    state.marks.remove((platform, change))
    http.empty(204)
  })
}
