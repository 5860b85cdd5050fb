// The routes for casts, and the one function that changes them.
import error
import json { Json }
import sql { Row }
import server/db { Page, Tx }
import server/db_group
import server/http { Created }
import server/owned
import server/row_ids { Id }
import server/verbs { Verbs }
import ./access { Aboard, Casts, Chief }
import ./budget { BottleSize }
import ./cruises
import ./lock
import ./planner { Bottles, Decimeters, Spacing }
import ./sampling { Cast, Counts, Depths, Name, Request, Sampling, Settings }

// For the routes that call `update`. The hardest full cast takes longer to plan than a request's
// usual 250 ms, and a cast that couldn't be planned couldn't be changed at all.
pub const planning = http.Options { cpu: 10s }

pub fn add_routes(edit router: http.Router<Text>) {
  router.change("POST /cruises/:cruise/casts", add_cast)
  router.query("GET /cruises/:cruise/casts", list_casts)
  router.query("GET /cruises/:cruise/casts/:cast", show_cast)
  router.change("PATCH /cruises/:cruise/casts/:cast", revise_cast)
  router.change("DELETE /cruises/:cruise/casts/:cast", delete_cast)
}

// A `refusal` is for a change that was saved all the same. Only a revision can get one.
pub data Updated { saved: Sampling, refusal: error.Error? }

// Takes the database's lock on the cast and its requests, changes them, plans again unless the cast
// stays locked, and saves.
// `change` is given the caller, since the rules are proved without knowing what its route tested.
pub fn update(
  edit tx: Tx,
  caller: Aboard,
  id: Int,
  change: pure fn(edit Sampling, Aboard) fails error.Error,
) -> Updated {
  claim if succeeds { change_and_replan returned _ and caller.role is not :crew }
  claim before change_and_replan(_, who, _) { who.id == caller.id and who.role == caller.role }

  (refusal, saved) = db_group.update(
    edit tx,
    caller.cast_key(id),
    Sampling {},
    tables,
    has_no_orphans,
    group => {
      // The rules see the cast just as it was loaded, and just as it will be saved.
      claim before change_and_replan(loaded, _, _) { identical(loaded, old group) }
      claim if succeeds {
        any change_and_replan(planned, _, _) returned _ { identical(planned, group) }
      }

      change_and_replan(edit group, caller, change)
    },
  )
  Updated { saved, refusal }
}

// These are the rules about what's saved. They're proved for each `change` that any route passes.
fn change_and_replan(
  edit group: Sampling,
  caller: Aboard,
  change: pure fn(edit Sampling, Aboard) fails error.Error,
) -> error.Error? {
  // A cast that stays locked isn't planned again. It has these rules from the change that locked
  // it, and each later change keeps them.
  claim if succeeds and (not stays_locked(old group, group) or (old group).keeps_rules()) {
    group.keeps_rules()
  }

  // Whatever was loaded, no sheet that can be downloaded sends the rosette into the seabed.
  claim if succeeds and group.cast is some(cast) and cast.unsafe_bottom_dm is none {
    sampling.is_safe(cast)
  }

  // Only a chief releases a sheet that's withheld.
  claim if succeeds
      and caller.role is not :chief
      and (old group).cast?.unsafe_bottom_dm is some(depth) {
    group.cast?.unsafe_bottom_dm == depth
  }

  // A locked cast isn't deleted, and until it's unlocked, nothing on its sheet changes.
  claim if succeeds and (old group).cast is some(before) and before.settings.is_locked {
    group.cast is some(after)
      and if after.settings.is_locked {
        after.settings == Settings { ..before.settings, bottom_dm: after.settings.bottom_dm }
          and after.firings_dm == before.firings_dm
          and after.bottles_at == before.bottles_at
          and group.requests.entry_list() == (old group).requests.entry_list()
      }
  }

  // The planner isn't told any volume or bottle size, and what it chooses is what's saved.
  claim if succeeds and not stays_locked(old group, group) and group.cast is some(cast) {
    cast.firings_dm.value == planner.plan(
      cast.settings.limits(),
      group.requests.values().map(request => request.window()),
    )
  }

  // Only a chief creates, revises, locks, unlocks or deletes a cast.
  claim if succeeds and caller.role is not :chief {
    group.cast?.settings == (old group).cast?.settings
  }

  // Nobody edits a request, and only its author or a chief removes it.
  claim every id, before in (old group).requests {
    if succeeds {
      if group.requests.get(id) is some(after) {
        after.as_sent() == before.as_sent()
      } else {
        caller.role is :chief or before.author_id == caller.id
      }
    }
  }

  // Nobody asks in another's name.
  claim every id, request in group.requests {
    if succeeds and not (old group).requests.has(id) { request.author_id == caller.id }
  }

  // A cast never grows past the size that it can be planned at.
  claim if succeeds { group.requests.size <= max((old group).requests.size, 500) }

  // The change comes first, so that a call which would be refused anyway gets that refusal.
  loaded = copy group
  change(edit group, caller)
  if lock.applies(loaded, group) { return lock.enforce(loaded, edit group) }

  group.replan()
  prove every id, request in group.requests {
    loaded.requests.has(id) or request.author_id == caller.id
  }

  group.rebudget()
  none
}

spec fn stays_locked(before: Sampling, after: Sampling) -> Bool {
  (before.cast is some(loaded) and loaded.settings.is_locked)
    and (after.cast is some(saved) and saved.settings.is_locked)
}

fn tables(edit group: Sampling, edit declared: db_group.Tables) {
  declared.row("ctd_cast (cruise_id, id)", edit group.cast)
  declared.rows("depth_request (cruise_id, cast_id, id)", edit group.requests)
}

fn has_no_orphans(group: Sampling) -> Bool { group.cast is not none or group.requests.is_empty() }

pub data CastView {
  id: Id<Casts>,
  name: Text,
  bottom_dm: Int,
  margin_dm: Int,
  spacing_dm: Int,
  bottles: Int,
  bottle_ml: BottleSize?,
  is_locked: Bool,
  firings_dm: Depths,
  bottles_at: Counts,
  unsafe_bottom_dm: Int?,
}

pub CastView is Json { writes_null = true }
pub CastView is Row

data NewCast is Json {
  name: Name,
  bottom_dm: Decimeters,
  bottles: Bottles,
  margin_dm: Decimeters? = none,
  spacing_dm: Spacing? = none,
  bottle_ml: BottleSize? = none,
}

fn add_cast(chief: Chief, edit tx: Tx, new: NewCast) -> Created<CastView> {
  cruise = cruises.show_cruise(chief.aboard, edit tx)
  settings = Settings {
    name: new.name,
    bottom_dm: new.bottom_dm,
    margin_dm: new.margin_dm else cruise.margin_dm,
    spacing_dm: new.spacing_dm else cruise.spacing_dm,
    bottles: new.bottles,
    bottle_ml: new.bottle_ml else cruise.bottle_ml,
  }

  id = db_group.next_id(edit tx, "ctd_cast (id)")
  _ = update(edit tx, chief.aboard, id, (group, who) => {
    who.check_is_chief()
    group.cast = Cast { settings }
  })

  Created(show_cast(chief.aboard, edit tx, id))
}

fn list_casts(caller: Aboard, edit tx: Tx, paging: owned.Wanted<100>) -> Page<CastView> {
  tx.page<CastView>(caller.casts(), "id", paging.page())
}

pub fn show_cast(caller: Aboard, edit tx: Tx, cast: Int) -> CastView {
  error.found(tx.find<CastView>(caller.casts(), cast))
}

// An `Attempt` is committed even if it's refused, as `lock.enforce` needs for an unsafe bottom.
fn revise_cast(
  chief: Chief,
  edit tx: Tx,
  cast: Int,
  patch: http.Patch<Settings>,
) -> http.Attempt<CastView> {
  updated = update(edit tx, chief.aboard, cast, (group, who) => {
    // Revising a cast costs nobody their request.
    claim identical(group.requests, (old group).requests)

    // A revision that leaves out the bottom counts as sending the unsafe one, if there is one.
    claim before http.Patch<Settings>.applied_to(_, current) {
      (old group).cast is some(was)
        and current.bottom_dm == (was.unsafe_bottom_dm else was.settings.bottom_dm)
    }

    claim if succeeds {
      any http.Patch<Settings>.applied_to returned revised { group.cast?.settings == revised }
    }

    who.check_is_chief()
    edit found = group.cast else fail error.not_found()
    lock.move_unsafe_bottom_to_settings(edit found)
    found.settings = patch.applied_to(found.settings)
  })

  if updated.refusal is some(refusal) { return :refused(refusal) }
  :passed(show_cast(chief.aboard, edit tx, cast))
}

fn delete_cast(chief: Chief, edit tx: Tx, cast: Int) {
  _ = update(edit tx, chief.aboard, cast, (group, who) => {
    who.check_is_chief()
    if group.cast is none { fail error.not_found() }
    group = Sampling {}
  })
}
