// Choosing a password with a code that comes by mail. Mail at sea is slow, so codes last a long
// time, counted from when they're sent.
import error
import json { Json }
import smtp
import server/account
import server/http { Anyone, NoLimit, Request, Response }
import server/jobs
import server/mail
import server/members
import server/members_sql
import server/password_reset
import server/verbs { Verbs }
import ./accounts
import ./invitations

const reset_days = 3
const reset_lifetime = 24h * reset_days

// Asking again mustn't end a code that's still on its way. A member is sent at most one an hour,
// and as many work at once as can be sent in one's lifetime.
const reset_interval = 1h
const max_reset_codes = 24 * reset_days + 1

pub fn add_routes(edit router: http.Router<Text>) {
  router.write("POST /password/forgot", request_code)
  router.with(members.slow, group => group.write("POST /password", set_password))
}

data Forgot is Json { email: Text }

// The library would replace an invitee's invitation, so it's only told of someone with a password.
// It's called for any address, so that the reply, its time and the limit don't give one away.
fn request_code(_: Anyone<NoLimit>, request: Request, forgot: Forgot) -> Response {
  name = match members_sql.by_name(forgot.email) {
    some(member) if not member.invited => member.name
    else => ""
  }

  password_reset.request_code(request, name, accounts.store, min_interval: reset_interval)
  http.empty(202)
}

data NewPassword is Json { code: Text, password: account.Password }

fn set_password(_: Anyone<NoLimit>, request: Request, new: NewPassword) -> Response {
  password_reset.finish(request, new.code, new.password, accounts.store, (tx, member) => {
    invitations.accept(edit tx, member.id)
    http.empty(204)
  })
}

pub type PublicUrl = Text
  where (it.starts_with("http://") or it.starts_with("https://"))
    and not it.char_list().any(c => c.is_space())

// Who a mail is from, and the server that it tells its reader to go to.
pub data Letterhead { sender: smtp.Address, public_url: PublicUrl? }

// Sends the queued mail until the server stops.
pub fn mail_codes(letterhead: Letterhead) {
  password_reset.send_codes(
    accounts.store,
    (member, code) => mail_code(letterhead, member, code),
    lifetime: reset_lifetime,
    invitation_lifetime: invitations.lifetime,
    max_valid_codes: max_reset_codes,
    goes_to_name: true,
  )
}

// One try. The library makes another, with a new code, if this fails.
fn mail_code(letterhead: Letterhead, member: members.Member, code: Str) {
  address = smtp.Address.parse_international(member.name)
    else fail jobs.give_up(error.other("the account's name isn't an address"))
  details = login_details(letterhead.public_url, member.name, code)
  (subject, text) = if member.invited {
    ("You're invited to a cruise's bottle planner", invitation_text(details))
  } else {
    ("Reset your password for the bottle planner", reset_text(details))
  }

  message = smtp.Mail {
    sender: smtp.Mailbox { name: "", address: letterhead.sender },
    to: [smtp.Mailbox { name: "", address }],
    subject,
    text,
  }

  jobs.require_sent(
    if member.invited {
      invitations.try_to_mail(member.id, code, message)
    } else {
      mail.try_send("", message)
    }
  )
}

fn reset_text(details: Str) -> Text {
  "If you didn't ask for a new password, ignore this mail.\n\n{instructions(details, reset_days)}"
}

fn invitation_text(details: Str) -> Text {
  "You've been added to a cruise in the CTD Bottle Trip Planner.\n\n{instructions(details, invitations.days)}"
}

fn instructions(details: Str, days: Int) -> Text {
  """
    To choose a password, send it with this code to POST /password.
    The code works once, within {days} days.

    {details}
    """
}

// The mail's own headers may spell the address another way, which wouldn't log in.
fn login_details(public_url: PublicUrl?, email: Str, code: Str) -> Text {
  server_line = if public_url is some(url) { "Server: {url}\n" } else { "" }
  "{server_line}Log in as: {email}\nCode: {code}"
}
