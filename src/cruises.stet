// The routes for cruises.
import json { Json }
import sql { Row }
import server/db { Page, Tx }
import server/http { Created, SignedIn }
import server/owned
import server/row
import server/row_ids { Id }
import server/verbs { Verbs }
import ./access { Aboard, Cruises, Organizer }
import ./budget { BottleSize }
import ./planner { Decimeters, Spacing }
import ./sampling { Name }

pub fn add_routes(edit router: http.Router<Text>) {
  router.change("POST /cruises", add_cruise)
  router.read("GET /cruises", list_cruises)
  router.query("GET /cruises/:cruise", show_cruise)
}

// The spacing, the margin and the bottle size are what each new cast starts with.
pub data Cruise {
  id: Id<Cruises>,
  name: Text,
  spacing_dm: Spacing,
  margin_dm: Decimeters,
  bottle_ml: BottleSize?,
}

pub Cruise is Json { writes_null = true }
pub Cruise is Row

data NewCruise is Json {
  name: Name,
  spacing_dm: Spacing,
  margin_dm: Decimeters,
  bottle_ml: BottleSize? = none,
}

fn add_cruise(organizer: Organizer, edit tx: Tx, new: NewCruise) -> Created<Cruise> {
  cruises = access.new_cruise(edit tx, organizer)
  Created(row.required(tx.execute_one<Cruise>("""
    insert into {cruises} (name, spacing_dm, margin_dm, bottle_ml)
    values ({new.name}, {new.spacing_dm}, {new.margin_dm}, {new.bottle_ml}) returning *
    """)))
}

fn list_cruises(caller: SignedIn<Text>, paging: owned.Wanted<100>) -> Page<Cruise> {
  db.page<Cruise>(access.cruises_of(caller), "name, id", paging.page())
}

pub fn show_cruise(caller: Aboard, edit tx: Tx) -> Cruise {
  row.required(tx.one<Cruise>("select * from {caller.cruise_row()}"))
}
