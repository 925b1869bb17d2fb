// The routes for verdicts, and for what they tell the rest of the team about a build.
import json { Json }
import server/http { Request, Response, SignedIn, Staff }
import server/verbs { Verbs }
import ./hunt { Verdict }
import ./hunt_views
import ./names { Change, Platform }
import ./state { database }
import ./verdicts

pub fn add_routes(edit router: http.Router<Text>) {
  router.write("PUT /hunts/:id/reports/:change", report)
  router.write("DELETE /hunts/:id/reports/:change", withdraw)
  router.write("DELETE /builds/:platform/:change/unusable", clear_findings)
}

data NewReport is Json { verdict: Verdict }

fn report(
  caller: SignedIn<Text>,
  request: Request,
  id: Str,
  change: Change,
  new: NewReport,
) -> Response {
  database.write(request, caller, (state, tx) => {
    hunt = verdicts.record(edit state, tx, id, change, new.verdict)
    http.json_of(200, hunt_views.view(state, id, hunt))
  })
}

fn withdraw(caller: SignedIn<Text>, request: Request, id: Str, change: Change) -> Response {
  database.write(request, caller, (state, tx) => {
    hunt = verdicts.withdraw(edit state, tx, id, change)
    http.json_of(200, hunt_views.view(state, id, hunt))
  })
}

fn clear_findings(
  caller: Staff<Text>,
  request: Request,
  platform: Platform,
  change: Change,
) -> Response {
  database.write(request, caller, (state, _) => {
    verdicts.clear(edit state, platform, change)
    http.empty(204)
  })
}
