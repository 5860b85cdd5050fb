// The routes for a cruise's people, whom a chief adds by address.
import error
import json { Json }
import sql { Row }
import server/db { Page, Tx }
import server/http { Created }
import server/members
import server/members_sql
import server/owned
import server/row_ids
import server/verbs { Verbs }
import ./access { Aboard, Chief, Role }
import ./invitations

pub fn add_routes(edit router: http.Router<Text>) {
  router.change_after("POST /cruises/:cruise/people", look_up, add_person)
  router.query("GET /cruises/:cruise/people", list_people)
  router.change("DELETE /cruises/:cruise/people/:id", remove_person)
  router.change("POST /cruises/:cruise/people/:id/invitation", replace_invitation)
}

data Person is Json { id: Text, email: Text, role: Role }

// A repeated reply shows a chief only the address that they sent.
Person is row_ids.Searchable {
  skip id
  skip email
}

data NewPerson is Json { email: Text, role: Role }

data Newcomer { email: Text, role: Role, account: members.Member? }

// The library can't find an account by its address inside a transaction.
fn look_up(_: Chief, take _key: http.CallKey, new: NewPerson) -> Newcomer {
  Newcomer { email: new.email, role: new.role, account: members_sql.by_name(new.email) }
}

// Someone who is already on the cruise gets the new role.
fn add_person(chief: Chief, edit tx: Tx, new: Newcomer) -> Created<Person> {
  member = account_for(edit tx, new)
  refuse_self(chief, member.id)
  tx.execute("""
    insert into {chief.seats()} (who, role) values ({member.id}, {new.role})
    on conflict (tenant, who) do update set role = excluded.role
    """)
  Created(Person { id: member.id, email: member.name, role: new.role })
}

// A returning visitor keeps their account.
fn account_for(edit tx: Tx, new: Newcomer) -> members.Member {
  if new.account is some(member) and not member.invited { return member }

  // They may have chosen a password since they were looked up.
  invitations.add(edit tx, new.email) catch invitations.AddressTaken(taken) {
    new.account else fail taken.refusal
  }
}

data Listed is Json, Row { id: Text, email: Text, role: Role, status: invitations.Status }

fn list_people(caller: Aboard, edit tx: Tx, paging: owned.Wanted<100>) -> Page<Listed> {
  people: sql.Rows<Listed> = """
    select member.id, member.name as email, st_seat.role,
      coalesce(pending.status, {invitations.Status.active}) as status
    from {caller.seats()} join {members_sql.member_names()} member on member.id = st_seat.who
      left join {invitations.pending()} pending on pending.member_id = member.id
    """
  tx.page<Listed>(people, "email, id", paging.page())
}

fn replace_invitation(chief: Chief, edit tx: Tx, id: Str) -> http.Response {
  email = error.found(tx.one<Text>("""
    select member.name
    from {chief.aboard.seats()} join {members_sql.member_names()} member on member.id = st_seat.who
    where member.id = {id}
    """))
  invitations.replace(edit tx, email)
  http.empty(202)
}

// Their requests stay, for a chief to keep or withdraw.
fn remove_person(chief: Chief, edit tx: Tx, id: Str) {
  refuse_self(chief, id)
  tx.must_change("delete from {chief.seats()} where who = {id}")
}

// A cruise's writes take turns, so this leaves it with at least one chief.
fn refuse_self(chief: Chief, id: Str) {
  if id == chief.aboard.id {
    fail error.conflict(
      "Only another chief can change your place on the cruise.",
      code: "own_place",
    )
  }
}
