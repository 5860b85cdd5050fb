// A cast and its depth requests as one value, and how it's planned and budgeted again after a
// change. src/lock.stet has what happens instead while it's locked.
import error
import json { Json }
import maps
import sql { Row }
import ./budget { BottleSize, Demand, Supply, Volume }
import ./planner { Bottles, Decimeters, Limits, Spacing, Window }

// All of a cast's requests are loaded and planned again at each change.
pub const max_requests = 500

pub type Name = Text where 1 <= it.char_count() <= 100

// What a chief may set.
pub data Settings {
  name: Name,
  bottom_dm: Decimeters,
  margin_dm: Decimeters,
  spacing_dm: Spacing,
  bottles: Bottles,
  bottle_ml: BottleSize? = none,  // Without it, the cast has no budget.
  is_locked: Bool = false,
}

pub Settings is Json, Row

// Shallowest first. A group can only store a list as JSON.
pub type Depths = json.AsText<List<Int>>

// How many bottles each firing closes, in the same order.
pub type Counts = json.AsText<List<Int>>

pub data Cast {
  settings: Settings,
  firings_dm: Depths = json.AsText([]),
  bottles_at: Counts = json.AsText([]),

  // The latest bottom that was refused as too shallow for the locked firings. While there is one,
  // nobody gets the sheet.
  unsafe_bottom_dm: Decimeters? = none,
}

pub Cast is Row

pub data Request {
  author_id: Text,
  lab: Name,
  depth_dm: Decimeters,
  tolerance_dm: Decimeters,
  volume_ml: Volume = 0,
  is_covered: Bool = false,
  source_dm: Int? = none,
  is_supplied: Bool? = none,
}

pub Request is Row

// `cast` is none before the cast is created, and once it's deleted.
pub data Sampling { cast: Cast? = none, requests: Map<Int, Request> = Map() }

pub fn Settings.limits(self) -> Limits {
  claim result.bottom == @bottom_dm and result.margin == @margin_dm
  claim result.spacing == @spacing_dm and result.bottles == @bottles

  Limits { bottom: @bottom_dm, margin: @margin_dm, spacing: @spacing_dm, bottles: @bottles }
}

// The request as its author sent it, without what planning has marked on it.
pub spec fn Request.as_sent(self) -> Request {
  Request { ..self, is_covered: false, source_dm: none, is_supplied: none }
}

pub fn Request.window(self) -> Window {
  claim result.depth == @depth_dm and result.tolerance == @tolerance_dm

  Window { depth: @depth_dm, tolerance: @tolerance_dm }
}

// Age goes by id, since a withdrawal reorders the Map. A request that has no id yet is the newest.
fn Request.demand(self, id: Int) -> Demand {
  claim result.source == @source_dm and result.volume == @volume_ml
  claim result.serial == if maps.is_temporary(id) { Int.max_value() } else { id }

  serial = if maps.is_temporary(id) { Int.max_value() } else { id }
  Demand { source: @source_dm, volume: @volume_ml, serial }
}

fn demands_of(requests: Map<Int, Request>) -> List<Demand> {
  requests.entry_list().map(entry => entry.value.demand(entry.key))
}

fn Cast.supply(self, bottle_ml: BottleSize) -> Supply {
  claim result.firings == @firings_dm.value
  claim result.bottles == @settings.bottles and result.bottle_ml == bottle_ml

  Supply { firings: @firings_dm.value, bottles: @settings.bottles, bottle_ml }
}

// ## Adding and withdrawing requests

pub fn Sampling.add_request(edit self, request: Request) {
  claim succeeds == (old @cast is not none and (old @requests).size < max_requests)

  // It's added last, as it was sent, and nothing else changes.
  claim if succeeds { @requests.values() == (old @requests).values() + [request] }
  claim every id, before in old @requests { @requests.get(id) == before }
  claim @cast == old @cast
  claim if fails { identical(self, old self) }

  if @cast is none { fail error.not_found() }
  if @requests.size >= max_requests {
    fail error.conflict("The cast has as many requests as it can take.", code: "cast_full")
  }

  maps.add(edit @requests, request)
}

pub fn Sampling.withdraw(edit self, id: Int, caller_id: Str, is_chief: Bool) {
  claim succeeds
    == ((old @requests).get(id) is some(request) and (is_chief or request.author_id == caller_id))
  claim every other: Int {
    @requests.get(other) == if succeeds and other == id { none } else { (old @requests).get(other) }
  }

  claim @cast == old @cast

  request = @requests.get(id) else fail error.not_found()
  if not is_chief and request.author_id != caller_id {
    fail error.forbidden("Only its author or a chief scientist can withdraw a request.")
  }

  _ = @requests.swap_remove(id)
}

// ## The rules

// No firing is below the bottom less the margin.
pub spec fn is_safe(cast: Cast) -> Bool {
  every firing in cast.firings_dm.value {
    firing + cast.settings.margin_dm <= cast.settings.bottom_dm
  }
}

// The firings keep the cast's limits, each mark is true, and no other firings would earn more
// marks.
pub spec fn is_best_plan(cast: Cast, requests: [Request]) -> Bool {
  planner.is_allowed(cast.settings.limits(), cast.firings_dm.value)
    and (every request in requests {
      request.is_covered == planner.is_covered(request.window(), cast.firings_dm.value)
    })
    and every other: List<Int> {
      if planner.is_allowed(cast.settings.limits(), other) {
        requests.count(request => planner.is_covered(request.window(), other))
          <= requests.count(request => request.is_covered)
      }
    }
}

// Just the covered requests have a source. It's their nearest firing, and within their tolerance.
pub spec fn has_true_source(request: Request, firings: [Int]) -> Bool {
  opaque
  source = request.source_dm else return not request.is_covered
  request.is_covered
    and budget.is_source(firings, request.depth_dm, source)
    and (source - request.depth_dm).abs() <= request.tolerance_dm
}

// No other sharing of the bottles is better, and each mark is true.
pub spec fn is_best_budget(cast: Cast, requests: Map<Int, Request>) -> Bool {
  sharing = cast.bottles_at.value
  bottle_ml = cast.settings.bottle_ml
    else return sharing.size == cast.firings_dm.value.size
      and (every bottles in sharing { bottles == 1 })
      and every _, request in requests { request.is_supplied is none }

  budget.is_best_sharing(cast.supply(bottle_ml), sharing, demands_of(requests))
    and every id, request in requests {
      request.is_supplied == budget.gets_water(
        cast.supply(bottle_ml),
        sharing,
        demands_of(requests),
        request.demand(id),
      )
    }
}

// Nobody is promised a bottle or a milliliter that won't come up.
pub spec fn keeps_promises(cast: Cast, requests: [Request]) -> Bool {
  cast.bottles_at.value.size == cast.firings_dm.value.size
    and cast.bottles_at.value.sum() <= cast.settings.bottles
    and (every request in requests {
      if request.is_supplied == true { request.source_dm is not none }
    })
    and every at, firing in cast.firings_dm.value {
      promised_at(requests, firing) <= cast.bottles_at.value[at] * (cast.settings.bottle_ml else 0)
    }
}

spec fn promised_at(requests: [Request], firing: Int) -> Int {
  requests.sum(request => if request.is_supplied == true and request.source_dm == firing {
    request.volume_ml
  } else {
    0
  })
}

// All the rules about a cast's plan and its budget.
pub spec fn Sampling.keeps_rules(self) -> Bool {
  cast = @cast else return true
  is_best_plan(cast, @requests.values())
    and cast.firings_dm.value.is_sorted()
    and (every _, request in @requests { has_true_source(request, cast.firings_dm.value) })
    and is_best_budget(cast, @requests)
    and keeps_promises(cast, @requests.values())
}

// ## Planning

// Chooses the firings again, and marks each request.
pub fn Sampling.replan(edit self) {
  claim if @cast is some(cast) {
    is_best_plan(cast, @requests.values()) and cast.firings_dm.value.is_sorted()
  }

  claim if @cast is some(cast) {
    every _, request in @requests { has_true_source(request, cast.firings_dm.value) }
  }

  // The firings depend on nothing but the limits and the windows, so not on any volume.
  claim if @cast is some(cast) {
    cast.firings_dm.value
      == planner.plan(cast.settings.limits(), @requests.values().map(request => request.window()))
  }

  // Nobody's request is dropped or bent to fit the plan, and nor are the chief's settings.
  claim @cast?.settings == (old @cast)?.settings
  claim @cast?.unsafe_bottom_dm == (old @cast)?.unsafe_bottom_dm
  claim @requests.size == (old @requests).size
  claim every id: Int { @requests.has(id) == (old @requests).has(id) }
  claim every id, request in @requests {
    (old @requests).get(id) is some(before) and request.as_sent() == before.as_sent()
  }

  edit cast = @cast else return
  windows = @requests.values().map(request => request.window())
  firings = planner.plan(cast.settings.limits(), windows)
  for _, edit request in @requests { request.mark(firings) }
  cast.firings_dm.value = firings

  spec marked = @requests.values()
  proof marks_are_best(cast.settings.limits(), marked, windows, cast.firings_dm.value)
}

fn Request.mark(edit self, firings: [Int]) {
  proved require every firing in firings { firing >= 0 }
  claim @is_covered == planner.is_covered(@window(), firings) and has_true_source(self, firings)
  claim self == Request { ..old self, is_covered: @is_covered, source_dm: @source_dm }

  @is_covered = firings.any(firing => @window().has(firing))
  @source_dm = if @is_covered { budget.source(firings, @depth_dm) } else { none }
}

pub proof fn marks_are_best(
  limits: Limits,
  requests: [Request],
  windows: [Window],
  firings: [Int],
) {
  require requests.size == windows.size,
    every i in 0..requests.size { requests[i].window() == windows[i] }
  require every request in requests {
    request.is_covered == planner.is_covered(request.window(), firings)
  }

  require every other: List<Int> {
    if planner.is_allowed(limits, other) {
      planner.coverage(windows, other) <= planner.coverage(windows, firings)
    }
  }

  claim every other: List<Int> {
    if planner.is_allowed(limits, other) {
      requests.count(request => planner.is_covered(request.window(), other))
        <= requests.count(request => request.is_covered)
    }
  }

  prove planner.coverage(windows, firings) == requests.count(request => request.is_covered)
  prove every other: List<Int> {
    planner.coverage(windows, other)
      == requests.count(request => planner.is_covered(request.window(), other))
  }
}

// ## Budgeting

// Shares the bottles among the firings that `replan` chose, and marks who is supplied.
pub fn Sampling.rebudget(edit self) {
  proved require if @cast is some(cast) {
    planner.is_allowed(cast.settings.limits(), cast.firings_dm.value)
      and cast.firings_dm.value.is_sorted()
  }

  claim if @cast is some(cast) { is_best_budget(cast, @requests) }
  claim if @cast is some(cast) { keeps_promises(cast, @requests.values()) }

  // Nothing else changes, so no firing moves, and no request gains or loses its cover.
  claim @cast?.settings == (old @cast)?.settings
  claim @cast?.unsafe_bottom_dm == (old @cast)?.unsafe_bottom_dm
  claim @cast?.firings_dm == (old @cast)?.firings_dm
  claim @requests.size == (old @requests).size
  claim every at in 0..@requests.size {
    @requests.key_at(at) == (old @requests).key_at(at)
      and @requests.value_at(at) == Request {
        ..(old @requests).value_at(at),
        is_supplied: @requests.value_at(at).is_supplied,
      }
  }

  edit cast = @cast else return
  bottle_ml = cast.settings.bottle_ml else {
    cast.bottles_at.value = List.filled(cast.firings_dm.value.size, 1)
    for _, edit request in @requests { request.is_supplied = none }
    return
  }

  supply = cast.supply(bottle_ml)
  demands = demands_of(@requests)
  bottles_at = budget.share(supply, demands)
  for id, edit request in @requests {
    request.is_supplied = budget.is_supplied(supply, bottles_at, demands, request.demand(id))
  }

  prove demands_of(@requests) == demands
  prove every at in 0..supply.firings.size {
    promised_at(@requests.values(), supply.firings[at]) <= bottles_at[at] * bottle_ml
  } by {
    budget.never_overdraws(supply, bottles_at, demands, at)
  }

  cast.bottles_at.value = bottles_at
}
