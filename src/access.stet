// Who may do what. Everyone with a token is on one team, and may read everything.
import error
import server/auth
import server/config
import server/http
import server/saved_state { Tx }
import ./hunt { Hunt }

pub const maintainer_role = 1

// A maintainer may do all that an engineer may, and also looks after the builds.
pub type Team { engineers: config.Tokens, maintainers: config.Tokens }

pub fn team_from_settings() -> Team {
  Team {
    engineers: config.tokens_from_env("ENGINEER_TOKENS"),
    maintainers: config.tokens_from_env("MAINTAINER_TOKENS"),
  }
}

pub fn Team.sign_in(self, request: http.SignInRequest) -> auth.SignIn<Text> {
  if auth.verify_token(request.bearer(), @maintainers) is some(proof) {
    return auth.by_proof(proof, maintainer_role)
  }

  auth.by_token(request.bearer(), @engineers)
}

pub fn is_maintainer(tx: Tx) -> Bool { tx.role >= maintainer_role }

pub fn permit_upload(tx: Tx) {
  if not is_maintainer(tx) { fail error.forbidden() }
}

pub fn owns(tx: Tx, hunt: Hunt) -> Bool { hunt.engineer == tx.user_id }

// Only its engineer gives a hunt's verdicts, takes them back, or turns rebuilding on or off.
pub fn permit_hunt_edit(tx: Tx, hunt: Hunt) {
  if not owns(tx, hunt) {
    fail error.forbidden("this isn't your hunt", code: "not_yours")
  }
}

// A forgotten hunt keeps its builds from being thinned, so a maintainer may close anyone's.
pub fn permit_close(tx: Tx, hunt: Hunt) {
  if not is_maintainer(tx) { permit_hunt_edit(tx, hunt) }
}
