// Signing up and logging in. Accounts can't be deleted, since a study's record names its observers.
import error
import settings
import sha256
import server/account
import server/http { Anyone, NoLimit, Request, Response, SignedIn }
import server/members
import server/verbs { Verbs }
import ./state { database }

pub fn add_routes(edit router: http.Router<Text>) {
  router.write("POST /logout", log_out)

  // These hash a password, so they get a longer time limit.
  router.with(members.slow, group => {
    group.write("POST /join", join)
    group.write("POST /login", log_in)
  })
}

// The code that signing up needs, if the server has one.
pub type JoinCode { secret: settings.Secret? }

pub fn JoinCode.from_env() -> JoinCode { JoinCode { secret: settings.secret("JOIN_CODE") } }

fn JoinCode.admits(self, request: Request) -> Bool {
  secret = @secret else return true

  // It's missing, or isn't text.
  sent = account.text_in(request, "join_code") catch _ { return false }

  // Comparing hashes keeps the time from telling how long the code is.
  sha256.constant_time_eq(sha256.sha256(sent), sha256.sha256(secret.expose()))
}

// server/members limits these two itself.
fn join(_: Anyone<NoLimit>, request: Request) -> Response {
  claim before members.sign_up_and_log_in(_, _, _, _) { JoinCode.admits returned true }

  // This comes first, so that a stranger can't learn which names are taken.
  if not settings.Given<JoinCode>.get().admits(request) {
    fail error.forbidden("signing up needs the lab's join code", code: "bad_join_code")
  }

  members.sign_up_and_log_in(request, members.login_in(request, "name"), database, (_, member) => {
    // No lead could add them, since `by_name` skips an email address that isn't confirmed.
    error.check(not member.unconfirmed, "choose a name with no @ in it", code: "bad_name")
    member.to_member().to_response()
  })
}

fn log_in(_: Anyone<NoLimit>, request: Request) -> Response {
  members.log_in_by_name(request, database)
}

fn log_out(caller: SignedIn<Text>, request: Request) -> Response {
  members.log_out(request, caller, database)
}
