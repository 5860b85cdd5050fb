// The routes for casts, and the one function that changes them.
import error
import json { Json }
import sql { Row }
import server/db { Page, Tx }
import server/db_group
import server/http { Created }
import server/owned
import server/row_ids { Id }
import server/verbs { Verbs }
import ./access { Aboard, Casts, Chief }
import ./cruises
import ./planner { Bottles, Decimeters, Spacing }
import ./sampling { Cast, Depths, Name, Sampling, Settings }

// For the routes that call `update`. The hardest full cast takes longer to plan than a request's
// usual 250 ms, and a cast that couldn't be planned couldn't be changed at all.
pub const planning = http.Options { cpu: 10s }

pub fn add_routes(edit router: http.Router<Text>) {
  router.change("POST /cruises/:cruise/casts", add_cast)
  router.query("GET /cruises/:cruise/casts", list_casts)
  router.query("GET /cruises/:cruise/casts/:cast", show_cast)
  router.change("PATCH /cruises/:cruise/casts/:cast", revise_cast)
  router.change("DELETE /cruises/:cruise/casts/:cast", delete_cast)
}

// Locks the cast and its requests, changes them, plans again and saves. Returns them as saved.
pub fn update(
  edit tx: Tx,
  caller: Aboard,
  id: Int,
  change: pure fn(edit Sampling) fails error.Error,
) -> Sampling {
  (_, saved) = db_group.update(
    edit tx,
    caller.cast_key(id),
    Sampling {},
    tables,
    has_no_orphans,
    group => { change_and_replan(edit group, change) },
  )
  saved
}

fn change_and_replan(edit group: Sampling, change: pure fn(edit Sampling) fails error.Error) {
  claim if succeeds and group.cast is some(cast) {
    sampling.is_best_plan(cast, group.requests.values())
  }

  change(edit group)
  group.replan()
}

fn tables(edit group: Sampling, edit declared: db_group.Tables) {
  declared.row("ctd_cast (cruise_id, id)", edit group.cast)
  declared.rows("depth_request (cruise_id, cast_id, id)", edit group.requests)
}

fn has_no_orphans(group: Sampling) -> Bool { group.cast is not none or group.requests.is_empty() }

pub data CastView {
  id: Id<Casts>,
  name: Text,
  bottom_dm: Int,
  margin_dm: Int,
  spacing_dm: Int,
  bottles: Int,
  firings_dm: Depths,
}

pub CastView is Json, Row

data NewCast is Json {
  name: Name,
  bottom_dm: Decimeters,
  bottles: Bottles,
  margin_dm: Decimeters? = none,
  spacing_dm: Spacing? = none,
}

fn add_cast(chief: Chief, edit tx: Tx, new: NewCast) -> Created<CastView> {
  cruise = cruises.show_cruise(chief.aboard, edit tx)
  settings = Settings {
    name: new.name,
    bottom_dm: new.bottom_dm,
    margin_dm: new.margin_dm else cruise.margin_dm,
    spacing_dm: new.spacing_dm else cruise.spacing_dm,
    bottles: new.bottles,
  }

  id = db_group.next_id(edit tx, "ctd_cast (id)")
  _ = update(edit tx, chief.aboard, id, group => group.cast = Cast { settings })
  Created(show_cast(chief.aboard, edit tx, id))
}

fn list_casts(caller: Aboard, edit tx: Tx, paging: owned.Wanted<100>) -> Page<CastView> {
  tx.page<CastView>(caller.casts(), "id", paging.page())
}

pub fn show_cast(caller: Aboard, edit tx: Tx, cast: Int) -> CastView {
  error.found(tx.find<CastView>(caller.casts(), cast))
}

fn revise_cast(chief: Chief, edit tx: Tx, cast: Int, patch: http.Patch<Settings>) -> CastView {
  _ = update(edit tx, chief.aboard, cast, group => {
    edit found = group.cast else fail error.not_found()
    found.settings = patch.applied_to(found.settings)
  })

  show_cast(chief.aboard, edit tx, cast)
}

fn delete_cast(chief: Chief, edit tx: Tx, cast: Int) {
  _ = update(edit tx, chief.aboard, cast, group => {
    if group.cast is none { fail error.not_found() }
    group = Sampling {}
  })
}
