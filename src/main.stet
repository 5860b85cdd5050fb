// Plans where a CTD rosette fires its bottles. NOTES.md has the rules that must always hold, and
// README.md says how each is checked.

import backoff
import cores
import settings
import smtp
import system
import server/account
import server/config
import server/db { Db }
import server/http
import server/mail
import server/members
import server/members_sql
import server/password_reset
import server/session
import server/session_sql
import ./accounts
import ./casts
import ./cruises
import ./database
import ./firing_sheet
import ./invitations
import ./letters
import ./passwords
import ./people
import ./requests

// Only `casts.update` saves a cast or a request, so its rules hold after every route. The others
// here write the cruises, their people and the invitations.
claim never uses Db.write except [
  casts.update,
  cruises.add_cruise,
  invitations.accept,
  invitations.add,
  invitations.replace,
  invitations.try_to_mail,
  people.add_person,
  people.remove_person,
]

// The library has these ways to give someone a new invitation, and each ends their last. Only a
// chief's two routes invite, and a reset code is only asked for someone who has a password.
claim never uses password_reset.invite except [people.add_person, people.replace_invitation]

claim never uses password_reset.queue_code except [
  password_reset.invite,
  password_reset.request_code,
]

claim never uses password_reset.invite_by_hand

claim before password_reset.request_code(name: name) {
  name == "" or any members_sql.by_name(_) returned some(member) {
    member.name == name and not member.invited
  }
}

fn add_routes(edit router: http.Router<Text>, letterhead: letters.Letterhead) {
  accounts.add_routes(edit router)
  cruises.add_routes(edit router)
  firing_sheet.add_routes(edit router)
  passwords.add_routes(edit router)
  people.add_routes(edit router)
  router.with(casts.planning, group => {
    casts.add_routes(edit group)
    requests.add_routes(edit group)
  })

  router.background(() => letters.send_queued(letterhead))
  router.health("/healthz", () => true)
}

fn mail_relay() -> mail.Relay {
  relay = mail.relay("SMTP")
  if settings.has("SMTP_LOGIN") { relay.with_login_from_env("SMTP_LOGIN") } else { relay }
}

fn public_url() -> letters.PublicUrl? {
  given = try settings.text("PUBLIC_URL")
  letters.PublicUrl.of(copy Str(given)) else fail config.invalid(
    "PUBLIC_URL",
    "it has to begin with http:// or https://, and have no white space",
  )
}

// After a power cut the database may still be coming up, and that mustn't stop the server.
fn add_organizer() {
  backoff.retry(
    () => members.add_admin_from_env(
      "CHIEF_EMAIL",
      "CHIEF_PASSWORD",
      accounts.store,
      accounts.organizer_role,
    ),
    e => e.status >= 503,
    max_attempts: 10,
  )
}

fn main() {
  system.private_file_modes()
  host = settings.host("HOST") else "127.0.0.1"
  port = settings.port("PORT") else 8080
  http_config = http.Config { max_body: 65_536 }

  // Check the settings first, since a migration can't be undone.
  http_config.validate(host)
  _ = mail_relay()
  from = settings.text("MAIL_FROM") else fail config.invalid("MAIL_FROM", "it isn't set")
  sender = smtp.Address.parse(from) else fail config.invalid("MAIL_FROM", "it isn't an address")
  letterhead = letters.Letterhead { sender, public_url: public_url() }

  // Every write to a cruise locks it as its caller is admitted, so they take turns.
  var opened = db.open_from_settings(db.all_read_committed())
  opened.migrate<database.Migrations>()

  account.reserve_hash_memory()
  session.bearer_only()
  with Db = opened, session.Sessions = session_sql.in_db() {
    add_organizer()
    cores.each(config.core_count(port), _ => {
      with mail.Transport = mail_relay() {
        http.serve(
          host,
          port,
          http_config,
          request => members_sql.identify_caller(request, accounts.store),
          http.json_errors,
          router => add_routes(edit router, letterhead),
        )
      }
    })
  }
}
