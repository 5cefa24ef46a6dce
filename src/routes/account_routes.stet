// Signing up, logging in and out, changing a password, and telling who sent a request.
import error
import json { Json }
import settings { Given }
import unicode
import server/account { Password }
import server/auth
import server/http { Anyone, Later, NoLimit, Request, Response, SignedIn }
import server/members
import server/verbs { Verbs }
import ../joining { JoinPolicy }
import ../state { database }
import ./requests

const log_out_all_route = "POST /logout-all"

pub fn add_routes(edit router: http.Router<Text>) {
  router.write("POST /logout", log_out)
  router.write(log_out_all_route, log_out_everywhere)

  // These hash a password, so they get a longer time limit.
  router.with(members.slow, group => {
    group.write("POST /join", join)
    group.write("POST /login", log_in)
    group.write("POST /password", change_password)
  })
}

// The greatest multiple of `calls_per_tenant` that the library lets a caller have.
const max_tenant_size = 1_000_000

pub fn sign_in(request: http.SignInRequest) -> auth.SignIn<Text> {
  signed_in = members.identify_caller(request, database.members())

  // A thief can hold all of an account's `calls_per_tenant` open, which mustn't keep their token
  // alive.
  is_ending_tokens = request.without_body().path == requests.path_of(log_out_all_route)
  if is_ending_tokens { signed_in.with_tenant_size(_ => max_tenant_size) } else { signed_in }
}

// server/members limits the rate of these two itself.
fn join(_: Anyone<NoLimit>, request: Request) -> Response {
  claim before members.sign_up_and_log_in(_, _, _, _) { JoinPolicy.admits returned true }

  // The code is checked first, so that nobody without it learns which names are taken. One that
  // can't be read as text counts as missing.
  sent = account.text_if_sent(request, "code") catch _ { none }
  if not Given<JoinPolicy>.get().admits(sent) {
    fail error.forbidden("The join code is missing or wrong.", code: "bad_code")
  }

  members.sign_up_and_log_in(request, members.login_in(request, "name"), database, (_, member) => {
    // Nobody could add them to a team, since this server sends no mail to confirm an address.
    if member.unconfirmed {
      fail error.bad_request("Choose a name with no @ in it.", code: "bad_name")
    }

    member.to_member().to_response()
  })
}

fn log_in(_: Anyone<NoLimit>, request: Request) -> Response {
  members.log_in_by_name(request, database)
}

fn log_out(caller: SignedIn<Text>, request: Request) -> Response {
  members.log_out(request, caller, database)
}

// This is a `change`, which ignores idempotency keys, since a thief could have used up the key.
fn log_out_everywhere(caller: SignedIn<Text>) {
  database.change(caller, (_, tx) => {
    members.end_sessions(edit tx, caller.id, members.as_self(), database)
    tx.allow_when_full()
  })
}

data PasswordChange is Json { old_password: Password, new_password: Password }

// The same body as plain text, since a Password can't be compared.
type PasswordTexts { old_password: Text, new_password: Text }
PasswordTexts is Json

// It's a password's NFC form that's hashed, so retyping an accent doesn't make a new one.
fn PasswordTexts.are_same(self) -> Bool { unicode.nfc(@old_password) == unicode.nfc(@new_password) }

// server/members slows guesses, ends all of the caller's tokens and adds a new one to the reply.
fn change_password(
  caller: SignedIn<Text>,
  request: Request,
  texts: Later<PasswordTexts>,
  change: Later<PasswordChange>,
) -> Response {
  PasswordChange { old_password, new_password } = change.read()
  if texts.read().are_same() {
    fail error.bad_request("The new password is the same as the old one.", code: "same_password")
  }

  members.new_password(request, caller, old_password, new_password, database, (draft, member) => {
    draft.tx.allow_when_full()  // or a thief could keep their way in by filling the server
    member.to_response()
  })
}
