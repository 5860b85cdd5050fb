// Who is calling, and which rows they may reach. Each cruise is a tenant, and a statement takes
// each table from one of these functions, so a handler can't reach another cruise's rows.

import error
import json { Json }
import sql { Row }
import server/db { Tx }
import server/db_group
import server/http { SignedIn }
import server/owned
import server/row_ids
import server/tables { Admits, OfTenant }
import server/verbs
import ./accounts

// ## Callers

// Someone who may create cruises.
pub type Organizer = verbs.HasRole<Text, accounts.organizer_role>

// A chief plans the casts, a scientist requests water, and the deck crew only read.
pub type Role = chief | scientist | crew
pub Role is Json, Row

pub data Seat is Row { role: Role }
pub type Seats = tables.Seats<Seat>

data InCruise { cruise: Text }

// Someone who is on the path's cruise. Anyone else gets 404. In a change, admitting them locks the
// cruise.
pub check Aboard { cruise: owned.Tenant, pub readonly id: Text, pub readonly role: Role }

pub Aboard is verbs.Caller<Text> {
  checks = ["aboard"]
  fn admit(take by: SignedIn<Text>, given: InCruise, edit tx: Tx) -> Aboard {
    board(edit tx, by, given)
  }
}

// One of the path's cruise's chiefs. Its other people get 403.
pub check Chief { pub readonly aboard: Aboard }

pub Chief is verbs.Caller<Text> {
  checks = ["aboard", "chief"]
  fn admit(take by: SignedIn<Text>, given: InCruise, edit tx: Tx) -> Chief {
    aboard = board(edit tx, by, given)
    aboard.check_is_chief()
    Chief { aboard }
  }
}

pub fn Aboard.check_is_chief(self) {
  claim succeeds == (@role is :chief)

  if @role is not :chief { fail error.forbidden("Only a chief scientist can do that.") }
}

fn board(edit tx: Tx, by: SignedIn<Text>, given: InCruise) -> Aboard {
  (cruise, seat) = Seats.admit_in(edit tx, by.owner(), given.cruise)
  Aboard { cruise, id: by.id, role: seat.role }
}

// ## Cruises

pub type Cruises {}

Cruises is tables.OfTenant {
  name = "cruise"
  tenant_column = "id"
}

pub Cruises is row_ids.Table {
  fn column() -> row_ids.Column { Cruises.whole().ids_in("id") }
}

// Returns where to insert the row of a new cruise, whose chief is `organizer`.
pub fn new_cruise(edit tx: Tx, organizer: Organizer) -> sql.Writable<Cruises> {
  Cruises.writable(owned.create_tenant(edit tx, organizer.caller.owner(), Role.chief.name))
}

pub fn cruises_of(caller: SignedIn<Text>) -> sql.Rows<Cruises> {
  Cruises.readable_in(Seats.tenants_of(caller.owner()))
}

pub fn Aboard.cruise_row(self) -> sql.Rows<Cruises> { Cruises.readable(@cruise) }

// ## People

pub fn Aboard.seats(self) -> sql.Rows<Seats> { Seats.readable(@cruise) }
pub fn Chief.seats(self) -> sql.Writable<Seats> { Seats.writable(@aboard.cruise) }

// ## Casts and their requests

pub type Casts {}

Casts is tables.OfTenant {
  name = "ctd_cast"
  tenant_column = "cruise_id"
}

pub Casts is row_ids.Table {
  Key = Int
  fn column() -> row_ids.Column { Casts.whole().ids_in("id") }
}

pub type Requests {}

Requests is tables.OfTenant {
  name = "depth_request"
  tenant_column = "cruise_id"
  fixed = ["author_id"]
}

pub Requests is row_ids.Table {
  Key = Int
  fn column() -> row_ids.Column { Requests.whole().ids_in("id") }
}

pub fn Aboard.casts(self) -> sql.Rows<Casts> { Casts.readable(@cruise) }
pub fn Aboard.requests(self) -> sql.Rows<Requests> { Requests.readable(@cruise) }

// The only way to write a cast or its requests.
pub fn Aboard.cast_key(self, id: Int) -> db_group.Key {
  if @role is :crew { fail error.forbidden("The deck crew can't change a cast.") }
  db_group.owned_tables(Casts.writable(@cruise))
    .with_table(Requests.writable(@cruise))
    .key(["{id}"])
}

// ## Invitations

// An invitation belongs to an account, whichever cruises it's on. A reply shows only its status.
pub type Invitations {}
Invitations is tables.Shared { name = "invitation" }

pub fn invitations() -> sql.Writable<Invitations, sql.Everyone> { Invitations.rows() }
