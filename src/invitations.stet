// Inviting someone ends their last invitation, which may still be on its way. So this records what
// became of each, and how long it has to be left alone. An account has a row until it has a
// password.
// - `kept_until` is when it expires, or when it's clear that it can't be mailed. Adding the person
//   again waits for that.
// - `arrives_by` is when the last mail that may have left has had time to arrive. Everything waits
//   for that.
// - `is_confirmed` is whether the relay has confirmed the newest invitation.
// A marked restore ends their codes, and src/database.stet then brings these up to date.
import error
import json { Json }
import smtp
import sql { Row }
import server/db { Tx }
import server/mail
import server/members
import server/password_reset
import ./access
import ./accounts

pub const days = 30
pub const lifetime = 24h * days

// How long the library keeps trying to send a mail.
const retry_time = 72h

// How long a mail is given to arrive, before another may replace it.
const arrival_time = 72h

pub type Status = active | sending | invited | expired | not_mailed
pub Status is Json, Row

pub data Pending is Row { member_id: Text, status: Status }

// Has a row for each account that has no password yet. The others are `active`.
pub fn pending() -> sql.Rows<Pending> {
  """
    select member_id, case
      when is_confirmed and kept_until > now() then 'invited'
      when is_confirmed then 'expired'
      when greatest(kept_until, arrives_by) > now() then 'sending'
      else 'not_mailed' end as status
    from {access.invitations()}
    """
}

// Call this in the change that sets their password.
pub fn accept(edit tx: Tx, member_id: Str) {
  tx.execute("delete from {access.invitations()} where member_id = {member_id}")
}

// Returns the account for an address that has no password yet, and invites its owner unless they
// have an invitation already. Any chief may invite, since the code goes only to the address itself.
pub fn invite_once(edit tx: Tx, email: Str) -> members.Member {
  // An account may have some addresses that mail can't be sent to.
  if smtp.Address.parse_international(email) is none {
    fail error.bad_request("Mail can't be sent to that address.", code: "bad_name")
  }

  // If another chief was adding the same newcomer just then, a second try finds their account.
  try_to_invite(edit tx, email) catch error.Error { status: 409, .. } {
    try_to_invite(edit tx, email)
  }
}

// The invitation is undone unless it can be recorded, so no other can come in between.
fn try_to_invite(edit tx: Tx, email: Str) -> members.Member {
  tx.savepoint(nested => {
    member = password_reset.invite(edit nested, email, members.allowed_by_app(), accounts.store)
    recorded = nested.execute_and_count("""
      insert into {access.invitations()} (member_id, kept_until)
      values ({member.id}, now() + {retry_time})
      on conflict (member_id) do update set kept_until = excluded.kept_until, is_confirmed = false
      where greatest(invitation.kept_until, invitation.arrives_by) <= now()
      """)
    if recorded == 0 { nested.rollback() }
    member
  })
}

// Ends an invitation and queues a new one. A refusal fails the change, which undoes both. Inviting
// comes first because it locks the account, so chiefs of different cruises take turns.
pub fn invite_again(edit tx: Tx, email: Str) {
  member = password_reset.invite(
    edit tx,
    email,
    members.allowed_by_app(),
    accounts.store,
  ) catch error.Error { status: 409, .. } {
    fail error.conflict("They already have a password.", code: "has_password")
  }

  recorded = tx.execute_and_count("""
    update {access.invitations()} set kept_until = now() + {retry_time}, is_confirmed = false
    where member_id = {member.id}
      and (is_confirmed or kept_until <= now()) and (arrives_by is null or arrives_by <= now())
    """)
  if recorded == 0 {
    fail error.conflict("Their last invitation may still be on its way.", code: "on_its_way")
  }
}

// Returns none unless a mail to this member may still be on its way.
fn arrives_by(member_id: Str) -> Moment? {
  db.one<Moment>("""
    select arrives_by from {access.invitations()}
    where member_id = {member_id} and arrives_by > now()
    """)
}

// Makes one try at mailing an invitation, and records it. The link or the server may fail once the
// relay has the mail, so it counts as on its way from the start, until it's known not to have left.
pub fn try_to_mail(member_id: Str, code: Str, take message: smtp.Mail) -> error.Verdict<Text> {
  expires_at = Clock.now() + lifetime  // The code was made just now, however long the relay takes.
  earlier = arrives_by(member_id)
  record(member_id, "arrives_by = now() + {arrival_time}")

  // Nobody can replace it now, but a chief may have done so since the code was made.
  if not password_reset.is_valid_code(code, accounts.store) {
    return :give_up(error.other("the invitation has been replaced or used"), none)
  }

  verdict = mail.try_send("", message)
  record(member_id, match verdict {
    :done(_) =>
      "arrives_by = now() + {arrival_time}, kept_until = {expires_at}, is_confirmed = true"
    :outcome_unknown(_) => "arrives_by = now() + {arrival_time}"
    :retry(_) | :busy(_) => "arrives_by = {earlier}"

    // After a crash, the library may try again though the relay has confirmed an earlier try.
    :give_up(_, _) =>
      "arrives_by = {earlier}, kept_until = case when is_confirmed then kept_until else now() end"
  })

  verdict
}

fn record(member_id: Str, changes: sql.Assign<access.Invitations, sql.Everyone>) {
  db.transaction(tx => {
    tx.execute("update {access.invitations()} set {changes} where member_id = {member_id}")
  })
}
