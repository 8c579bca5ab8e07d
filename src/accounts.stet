// Signing up, logging in and out, and changing a password.
import error
import settings { Given }
import unicode
import server/account
import server/http { Anyone, NoLimit, Request, Response, SignedIn }
import server/members
import server/rate
import server/verbs { Verbs }
import ./join_code { JoinCode }
import ./state { database, store_options }

pub fn add_routes(edit router: http.Router<Text>) {
  router.write("POST /logout", log_out)

  // These hash a password, so they get a longer time limit.
  router.with(members.slow, group => {
    group.write("POST /join", join)
    group.write("POST /login", log_in)
    group.write("POST /password", change_password)
  })
}

// server/members limits the rate of sign-ups, and `tries` adds those that lack the code.
fn join(_: Anyone<NoLimit>, request: Request) -> Response {
  // While there's a code, only a request that has it is signed up.
  claim before members.sign_up_by_name(signed_up, _) {
    any Given<JoinCode?>.get returned given {
      given is not some(code) or any account.text_if_sent(asked, field) returned sent {
        identical(asked, signed_up)
          and field == "code"
          and sent is some(text)
          and code.matches(text)
      }
    }
  }

  code = Given<JoinCode?>.get() else return members.sign_up_by_name(request, database)
  is_invited = has_code(request, code)

  // Past the limit, a right guess gets the same reply as a wrong one.
  source = "{request.source()}"
  receipt = rate.try_charge(tries, source, 1) else fail rate.over_limit_error(tries, source)
  if not is_invited {
    rate.commit(take receipt)
    fail error.forbidden("The join code is missing or wrong.", code: "bad_join_code")
  }

  joined = members.sign_up_by_name(request, database) catch e {
    rate.refund(tries, take receipt)
    fail e
  }

  rate.commit(take receipt)
  joined
}

// The library's limit on sign-ups only counts those that succeed. This is the same limit, with a
// count of its own that also has the tries that lack the code. Don't name it "joins", since the
// library would then charge each sign-up to it a second time.
const hourly_tries = store_options.members.max_hourly_sign_ups_per_ip
const tries = rate.Rate { name: "join code tries", n: hourly_tries, per: 1h, burst: hourly_tries }

// A body that can't be read, or whose `code` isn't text, doesn't have it.
fn has_code(request: Request, code: JoinCode) -> Bool {
  sent = account.text_if_sent(request, "code") catch error.Error { status: 400 | 415, .. } { none }
  sent is some(text) and code.matches(text)
}

// server/members limits the rate of this itself.
fn log_in(_: Anyone<NoLimit>, request: Request) -> Response {
  members.log_in_by_name(request, database)
}

// server/members limits guesses at the old password, and ends every session in the same change that
// saves the new one.
fn change_password(caller: SignedIn<Text>, request: Request) -> Response {
  old_password = account.password_in(request, "old_password")
  new_password = account.password_in(request, "new_password")
  error.check(
    not is_own_name(request, caller),
    "the password can't be the name that you sign in with",
    code: "bad_password",
  )
  members.new_password(request, caller, old_password, new_password, database, (_, member) => {
    member.to_response()
  })
}

// The library refuses such a password at /join, but not when it's changed. One that has a NUL can't
// be read as text, and isn't a name either.
fn is_own_name(request: Request, caller: SignedIn<Text>) -> Bool {
  password = account.text_in(request, "new_password") catch error.Error { status: 400, .. } {
    return false
  }

  member = database.members().get(caller.id) else panic("an account is never removed")
  unicode.name_key(password) == unicode.name_key(member.name)
}

fn log_out(caller: SignedIn<Text>, request: Request) -> Response {
  members.log_out(request, caller, database)
}
