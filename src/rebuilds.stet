// The routes for having CI build changes again.
import json { Json }
import server/http { Request, Response, Staff }
import server/verbs { Verbs }
import ./names { Change, Platform, Reason }
import ./queue
import ./state { database }

pub fn add_routes(edit router: http.Router<Text>) {
  router.write("PUT /builds/:platform/:change/unbuildable", mark)
  router.write("DELETE /builds/:platform/:change/unbuildable", unmark)
}

data NewMark is Json { reason: Reason }

fn mark(
  caller: Staff<Text>,
  request: Request,
  platform: Platform,
  change: Change,
  new: NewMark,
) -> Response {
  database.write(request, caller, (state, _) => {
    queue.mark(edit state, (platform, change), new.reason)
    http.empty(204)
  })
}

fn unmark(caller: Staff<Text>, request: Request, platform: Platform, change: Change) -> Response {
  database.write(request, caller, (state, _) => {
    state.marks.remove((platform, change))
    http.empty(204)
  })
}
