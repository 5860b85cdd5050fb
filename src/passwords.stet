// Choosing a password with a code that comes by mail. Mail at sea is slow, so codes last a long
// time, counted from when they're sent.
import json { Json }
import server/account
import server/http { Anyone, NoLimit, Request, Response }
import server/members
import server/password_reset
import server/verbs { Verbs }
import ./accounts

const invitation_days = 30

pub fn add_routes(edit router: http.Router<Text>) {
  router.with(members.slow, group => group.write("POST /password", set_password))
}

data NewPassword is Json { code: Text, password: account.Password }

fn set_password(_: Anyone<NoLimit>, request: Request, new: NewPassword) -> Response {
  password_reset.finish(request, new.code, new.password, accounts.store, (_, _) => http.empty(204))
}

// Sends the queued mail until the server stops.
pub fn mail_codes(sender: Str) {
  password_reset.mail_codes(
    sender,
    accounts.store,
    code => "You've been added to a cruise in the CTD Bottle Trip Planner.\n\n{instructions(code, invitation_days)}",
    subject: "You're invited to a cruise's bottle planner",
    invitation_lifetime: 24h * invitation_days,
  )
}

fn instructions(code: Str, days: Int) -> Text {
  """
    To choose a password, send it with this code to POST /password.
    The code works once, within {days} days.

    Code: {code}
    """
}
