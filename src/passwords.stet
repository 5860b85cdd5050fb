// The routes for choosing a password, with a code that src/letters.stet mails. Mail at sea is slow,
// so codes last a long time, counted from when they're sent.
import json { Json }
import server/account
import server/http { Anyone, NoLimit, Request, Response }
import server/members
import server/members_sql
import server/password_reset
import server/verbs { Verbs }
import ./accounts
import ./invitations

pub const reset_days = 3
pub const reset_lifetime = 24h * reset_days

// Asking again mustn't end a code that's still on its way. Until they use one, a member is sent at
// most one an hour, and as many work at once as can be sent in one's lifetime.
const reset_interval = 1h
pub const max_reset_codes = 24 * reset_days + 1

pub fn add_routes(edit router: http.Router<Text>) {
  router.write("POST /password/forgot", request_code)
  router.with(members.slow, group => group.write("POST /password", set_password))
}

data Forgot is Json { email: Text }

// The library would replace an invitee's invitation, so it's only told of someone with a password.
// It's called for any address, so that the reply, its time and the limit don't give one away.
fn request_code(_: Anyone<NoLimit>, request: Request, forgot: Forgot) -> Response {
  name = match members_sql.by_name(forgot.email) {
    some(member) if not member.invited => member.name
    else => ""
  }

  password_reset.request_code(request, name, accounts.store, min_interval: reset_interval)
  http.empty(202)
}

data NewPassword is Json { code: Text, password: account.Password }

fn set_password(_: Anyone<NoLimit>, request: Request, new: NewPassword) -> Response {
  password_reset.finish(request, new.code, new.password, accounts.store, (tx, member) => {
    invitations.accept(edit tx, member.id)
    http.empty(204)
  })
}
