// The routes for verdicts, and for what they tell the rest of the team about a build.
import error
import json { Json }
import server/http { Request, Response, SignedIn, Staff }
import server/verbs { Verbs }
import ./access
import ./hunt { Refusal, Verdict }
import ./hunt_views
import ./names { Change, Platform }
import ./state { database, Finding, State }

pub fn add_routes(edit router: http.Router<Text>) {
  router.write("PUT /hunts/:id/reports/:change", report)
  router.write("DELETE /hunts/:id/reports/:change", withdraw)
  router.write("DELETE /builds/:platform/:change/unusable", clear_findings)
}

data NewReport is Json { verdict: Verdict }

fn report(
  caller: SignedIn<Text>,
  request: Request,
  id: Str,
  change: Change,
  new: NewReport,
) -> Response {
  database.write(request, caller, (state, tx) => {
    var hunt = error.found(state.hunts.get(id))
    access.permit_report(tx, hunt)
    earlier = copy hunt.reports.get(change)
    platform = copy hunt.platform
    hunt.report(change, new.verdict, other => state.is_unusable(platform, other)) catch refusal {
      fail explain(refusal)
    }

    // A verdict can be corrected even if its build has been thinned since.
    if earlier is none and not state.builds.has((hunt.platform, change)) {
      fail error.conflict("this change has no build for the hunt's platform", code: "no_build")
    }

    if new.verdict is :unusable {
      state.findings.put((hunt.platform, change, id), Finding { engineer: tx.user_id })
    } else if earlier != new.verdict {
      state.findings.remove((hunt.platform, change, id))
      check_usable(state, hunt.platform, change)
    }

    state.hunts.put(id, hunt)
    http.json_of(200, hunt_views.view(state, id, hunt))
  })
}

fn withdraw(caller: SignedIn<Text>, request: Request, id: Str, change: Change) -> Response {
  database.write(request, caller, (state, tx) => {
    var hunt = error.found(state.hunts.get(id))
    access.permit_report(tx, hunt)
    hunt.withdraw(change) catch refusal { fail explain(refusal) }
    state.findings.remove((hunt.platform, change, id))
    state.hunts.put(id, hunt)
    http.json_of(200, hunt_views.view(state, id, hunt))
  })
}

// For a build that was reported by mistake, or has been made again. Each hunt keeps its own report.
fn clear_findings(
  caller: Staff<Text>,
  request: Request,
  platform: Platform,
  change: Change,
) -> Response {
  database.write(request, caller, (state, _) => {
    _ = state.findings.remove_range(:under((platform, change)))
    http.empty(204)
  })
}

pub fn check_usable(state: State, platform: Platform, change: Change) {
  if state.is_unusable(platform, change) {
    fail error.conflict("the build of change {change} was found unusable", code: "unusable_build")
  }
}

fn explain(refusal: Refusal) -> error.Error {
  match refusal {
    :closed => error.conflict("the hunt is closed", code: "hunt_closed")
    :outside_range => error.conflict(
      "the change isn't between the two that the hunt was opened with",
      code: "outside_range",
    )
    :contradiction => error.conflict(
      "a good change would come after a bad one, so take a verdict back first",
      code: "contradiction",
    )
    :too_many_reports => error.conflict("the hunt has too many reports", code: "too_many_reports")
  }
}
