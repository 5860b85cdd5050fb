// Accounts and their sessions. An account is named by an email address, and lasts from one cruise
// to the next.
import json { Json }
import server/account
import server/http { Anyone, NoLimit, Request, Response, SignedIn }
import server/members
import server/members_sql
import server/verbs { Verbs }

pub const store = members_sql.Accounts { options: members.Options { names: :confirmed_emails } }

// The role of the accounts that the operator adds, which may create cruises.
pub const organizer_role = 1

pub fn add_routes(edit router: http.Router<Text>) {
  router.with(members.slow, group => group.write("POST /login", log_in))
  router.write("POST /logout", log_out)
}

data Credentials is Json { email: Text, password: account.Password }

// The library slows down anyone who guesses, and adds the session's token to the reply.
fn log_in(_: Anyone<NoLimit>, request: Request, given: Credentials) -> Response {
  members.log_in(request, members.Login(given.email, given.password), store, (_, member) => {
    http.json(200, json.object().put("id", member.id).put("email", member.name).finish())
  })
}

fn log_out(caller: SignedIn<Text>, request: Request) -> Response {
  members.log_out(request, caller, store)
}
