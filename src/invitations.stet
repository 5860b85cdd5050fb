// Inviting someone ends their last invitation, which may still be on its way. So this records how
// long each has to be left alone: until it expires, or until it's clear that it can't be mailed.
import error
import sql
import server/db { Tx }
import server/members
import server/password_reset
import ./access
import ./accounts

pub const days = 30
pub const lifetime = 24h * days

// How long the library keeps trying to send a mail.
const retry_time = 72h

// Returns the account for an address that has no password yet, and invites its owner unless they
// have an invitation already. Any chief may invite, since the code goes only to the address itself.
pub fn invite_once(edit tx: Tx, email: Str) -> members.Member {
  // If another chief was adding the same newcomer just then, a second try finds their account.
  try_to_invite(edit tx, email) catch error.Error { status: 409, .. } {
    try_to_invite(edit tx, email)
  }
}

// The invitation is undone unless it can be recorded, so no other can come in between.
fn try_to_invite(edit tx: Tx, email: Str) -> members.Member {
  tx.savepoint(nested => {
    member = password_reset.invite(edit nested, email, members.allowed_by_app(), accounts.store)
    recorded = nested.execute_and_count("""
      insert into {access.invitations()} (member_id, kept_until)
      values ({member.id}, now() + {retry_time})
      on conflict (member_id) do update set kept_until = excluded.kept_until
      where invitation.kept_until <= now()
      """)
    if recorded == 0 { nested.rollback() }
    member
  })
}

// Records how one try at mailing an invitation ended.
pub fn record_try(member_id: Str, verdict: error.Verdict<Text>) {
  kept_until: sql.Assign<access.Invitations, sql.Everyone> = match verdict {
    :done(_) => "kept_until = now() + {lifetime}"
    :give_up(_, _) => "kept_until = now()"
    :retry(_) | :busy(_) | :outcome_unknown(_) =>
      "kept_until = least(kept_until, now() + {retry_time})"
  }

  db.transaction(tx => {
    tx.execute("update {access.invitations()} set {kept_until} where member_id = {member_id}")
  })
}
