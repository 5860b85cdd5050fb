// The two mails that the server sends, each with a code for choosing a password.
import error
import smtp
import server/jobs
import server/mail
import server/members
import server/password_reset
import ./accounts
import ./invitations
import ./passwords

pub type PublicUrl = Text
  where (it.starts_with("http://") or it.starts_with("https://"))
    and not it.char_list().any(c => c.is_space())

// Who a mail is from, and the server that it tells its reader to go to.
pub data Letterhead { sender: smtp.Address, public_url: PublicUrl? }

// ## What they say
// Each gives the address to log in with, since its own headers may spell that another way.

data Letter { subject: Text, text: Text }

fn Letterhead.invitation(self, email: Str, code: Str) -> Letter {
  Letter {
    subject: "You're invited to a cruise's bottle planner",
    text: """
      You've been added to a cruise in the CTD Bottle Trip Planner.

      To choose a password, send it with this code to POST /password.
      The code works once, within {invitations.days} days.

      {@server_line()}Log in as: {email}
      Code: {code}
      """,
  }
}

fn Letterhead.reset(self, email: Str, code: Str) -> Letter {
  Letter {
    subject: "Reset your password for the bottle planner",
    text: """
      If you didn't ask for a new password, ignore this mail.

      To choose a password, send it with this code to POST /password.
      The code works once, within {passwords.reset_days} days.

      {@server_line()}Log in as: {email}
      Code: {code}
      """,
  }
}

fn Letterhead.server_line(self) -> Text {
  if @public_url is some(url) { "Server: {url}\n" } else { "" }
}

// ## Sending them

// Sends the queued mail until the server stops.
pub fn send_queued(letterhead: Letterhead) {
  password_reset.send_codes(
    accounts.store,
    (member, code) => mail_code(letterhead, member, code),
    lifetime: passwords.reset_lifetime,
    invitation_lifetime: invitations.lifetime,
    max_valid_codes: passwords.max_reset_codes,
    goes_to_name: true,
  )
}

// One try. The library makes another, with a new code, if this fails.
fn mail_code(letterhead: Letterhead, member: members.Member, code: Str) {
  email = member.name
  verdict = if member.invited {
    message = letterhead.address_to(email, letterhead.invitation(email, code))
    invitations.try_to_mail(member.id, code, message)
  } else {
    mail.try_send("", letterhead.address_to(email, letterhead.reset(email, code)))
  }

  jobs.require_sent(verdict)
}

fn Letterhead.address_to(self, email: Str, take letter: Letter) -> smtp.Mail {
  address = smtp.Address.parse_international(email)
    else fail jobs.give_up(error.other("the account's name isn't an address"))
  smtp.Mail {
    sender: smtp.Mailbox { name: "", address: @sender },
    to: [smtp.Mailbox { name: "", address }],
    subject: letter.subject,
    text: letter.text,
  }
}
