// An invitation's life. Inviting someone ends their last code, which may still be on its way. So an
// account that has no password yet has a row that says what became of its invitation:
// - `is_confirmed` is whether the relay has confirmed the newest one.
// - `kept_until` is when a confirmed one expires, or when the tries at any other are over.
// - `arrives_by` is when the last mail that may have left has had time to arrive.
//
// These are the steps from one status to another. Neither `add` nor `replace` ends an invitation
// that `is_on_its_way`. They differ on purpose in that `add` also leaves one that `is_working`.
//
//     Step           From                               To
//     add            no account, expired, not_mailed    sending
//     replace        invited, expired, not_mailed       sending
//     try_to_mail    sending                            invited, not_mailed
//     accept         any, with a code that works        active
//     end_restored   invited                            expired
//                    sending, if its tries are over     not_mailed
//     (time passes)  invited                            expired
//                    sending                            not_mailed
import error
import json { Json }
import smtp
import sql { Row }
import server/db { Tx }
import server/mail
import server/members
import server/password_reset
import ./access
import ./accounts

pub const days = 30
pub const lifetime = 24h * days

// How long the library keeps trying to send a mail.
const retry_time = 72h

// How long a mail is given to arrive, before another may replace it.
const arrival_time = 72h

// ## States

pub type Status = active | sending | invited | expired | not_mailed
pub Status is Json, Row

// The relay has confirmed it, and it hasn't expired.
const is_working: Sql = "(invitation.is_confirmed and invitation.kept_until > now())"

// The library is still trying to hand it to the relay.
const is_being_tried: Sql = "(not invitation.is_confirmed and invitation.kept_until > now())"

// A mail may have left, confirmed or not, and hasn't had its time to arrive.
const is_in_transit: Sql = "coalesce(invitation.arrives_by > now(), false)"

const is_on_its_way: Sql = "({is_being_tried} or {is_in_transit})"

pub data Pending is Row { member_id: Text, status: Status }

// Has a row for each account that has no password yet. The others are `active`.
pub fn pending() -> sql.Rows<Pending> {
  """
    select member_id, case
      when {is_working} then 'invited'
      when is_confirmed then 'expired'
      when {is_on_its_way} then 'sending'
      else 'not_mailed' end as status
    from {access.invitations()}
    """
}

// ## Adding and replacing

// The address has an account that can't be invited. Either its owner has a password, or another
// chief was creating it just then.
pub data AddressTaken { refusal: error.Error }

// Locks the address's account, or creates it. Then ends its code, and queues a mail with a new one.
fn queue_new_code(edit tx: Tx, email: Str) -> members.Member {
  password_reset.invite(edit tx, email, members.allowed_by_app(), accounts.store) catch refusal {
    if refusal.status == 409 { fail AddressTaken { refusal } }
    fail refusal
  }
}

// Returns the address's account, and invites its owner unless they have an invitation that's
// working or on its way. Fails with AddressTaken if they have a password. Any chief may invite,
// since the code goes only to the address itself.
pub fn add(edit tx: Tx, email: Str) -> members.Member {
  // An account may have some addresses that mail can't be sent to.
  if smtp.Address.parse_international(email) is none {
    fail error.bad_request("Mail can't be sent to that address.", code: "bad_name")
  }

  // If another chief was adding the same newcomer just then, a second try finds their account.
  try_to_add(edit tx, email) catch AddressTaken(_) { try_to_add(edit tx, email) }
}

// The new code is undone unless it can be recorded, so no other can come in between.
fn try_to_add(edit tx: Tx, email: Str) -> members.Member {
  tx.savepoint(nested => {
    member = queue_new_code(edit nested, email)
    recorded = nested.execute_and_count("""
      insert into {access.invitations()} (member_id, kept_until)
      values ({member.id}, now() + {retry_time})
      on conflict (member_id) do update set kept_until = excluded.kept_until, is_confirmed = false
      where not ({is_on_its_way}) and not ({is_working})
      """)
    if recorded == 0 { nested.rollback() }
    member
  })
}

// Ends an invitation and queues a new one, unless it's on its way. A refusal fails the change,
// which undoes both. The code comes first because that locks the account, so chiefs of different
// cruises take turns.
pub fn replace(edit tx: Tx, email: Str) {
  member = queue_new_code(edit tx, email) catch AddressTaken(_) {
    fail error.conflict("They already have a password.", code: "has_password")
  }

  recorded = tx.execute_and_count("""
    update {access.invitations()} set kept_until = now() + {retry_time}, is_confirmed = false
    where member_id = {member.id} and not ({is_on_its_way})
    """)
  if recorded == 0 {
    fail error.conflict("Their last invitation may still be on its way.", code: "on_its_way")
  }
}

// ## Mailing

// Makes one try at mailing an invitation, and records it. The link or the server may fail once the
// relay has the mail, so it counts as on its way from the start, until it's known not to have left.
pub fn try_to_mail(member_id: Str, code: Str, take message: smtp.Mail) -> error.Verdict<Text> {
  expires_at = Clock.now() + lifetime  // The code was made just now, however long the relay takes.
  earlier = in_transit_until(member_id)
  record(member_id, "arrives_by = now() + {arrival_time}")

  // Nobody can replace it now, but a chief may have done so since the code was made.
  if not password_reset.is_valid_code(code, accounts.store) {
    return :give_up(error.other("the invitation has been replaced or used"), none)
  }

  verdict = mail.try_send("", message)
  record(member_id, match verdict {
    :done(_) =>
      "arrives_by = now() + {arrival_time}, kept_until = {expires_at}, is_confirmed = true"
    :outcome_unknown(_) => "arrives_by = now() + {arrival_time}"
    :retry(_) | :busy(_) => "arrives_by = {earlier}"

    // After a crash, the library may try again though the relay has confirmed an earlier try.
    :give_up(_, _) =>
      "arrives_by = {earlier}, kept_until = case when is_confirmed then kept_until else now() end"
  })

  verdict
}

// Returns none unless a mail to this member is in transit.
fn in_transit_until(member_id: Str) -> Moment? {
  db.one<Moment>("""
    select arrives_by from {access.invitations()}
    where member_id = {member_id} and {is_in_transit}
    """)
}

fn record(member_id: Str, changes: sql.Assign<access.Invitations, sql.Everyone>) {
  db.transaction(tx => {
    tx.execute("update {access.invitations()} set {changes} where member_id = {member_id}")
  })
}

// ## Ending

// Call this in the change that sets their password.
pub fn accept(edit tx: Tx, member_id: Str) {
  tx.execute("delete from {access.invitations()} where member_id = {member_id}")
}

// This runs at the first start on a backup that's marked as a copy. The library ends every code
// then, so none is left to wait for. Mail that's still queued gets a new one, and keeps its time.
pub const end_restored: Sql = """
  update invitation
  set arrives_by = null, kept_until = case when is_confirmed then now() else kept_until end
  """
