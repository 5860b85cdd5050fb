// Shares out a cast's water. Every volume is in whole milliliters.
import ./planner { Bottles }

part proofs/budget

pub type BottleSize = Int where 1 <= it <= 100_000
pub type Volume = Int where 0 <= it <= 1_000_000

// The water that a cast can bring up. `firings` are shallowest first.
pub data Supply { firings: List<Int>, bottles: Bottles, bottle_ml: BottleSize }

// What one request asks for. It has no source if it isn't covered, and an older one has a lower
// `serial`.
pub data Demand { source: Int?, volume: Volume, serial: Int }

// ## The rules, in the words of NOTES.md

pub spec fn is_source(firings: [Int], depth: Int, source: Int) -> Bool {
  firings.has(source) and every firing in firings {
    (source - depth).abs() < (firing - depth).abs()
      or ((source - depth).abs() == (firing - depth).abs() and source >= firing)
  }
}

pub spec fn is_valid(supply: Supply) -> Bool {
  supply.firings.size <= supply.bottles and every j in 0..supply.firings.size {
    every i in 0..j { supply.firings[i] < supply.firings[j] }
  }
}

pub spec fn is_sharing(supply: Supply, sharing: [Int]) -> Bool {
  sharing.size == supply.firings.size
    and (every bottles in sharing { bottles >= 1 })
    and sharing.sum() <= supply.bottles
}

// `other` is `demand` itself, or is taken before it at the same source.
spec fn is_up_to(other: Demand, demand: Demand) -> Bool {
  other.source == demand.source
    and (other.volume < demand.volume
      or (other.volume == demand.volume and other.serial <= demand.serial))
}

spec fn volume_up_to(demands: [Demand], demand: Demand) -> Int {
  demands.sum(other => if is_up_to(other, demand) { other.volume } else { 0 })
}

// `source` is a firing, and its bottles give at least `ml`.
spec fn holds(supply: Supply, sharing: [Int], source: Int?, ml: Int) -> Bool {
  any at in 0..min(sharing.size, supply.firings.size) {
    source == supply.firings[at] and ml <= sharing[at] * supply.bottle_ml
  }
}

pub spec fn gets_water(supply: Supply, sharing: [Int], demands: [Demand], demand: Demand) -> Bool {
  holds(supply, sharing, demand.source, volume_up_to(demands, demand))
}

pub spec fn count_supplied(supply: Supply, sharing: [Int], demands: [Demand]) -> Int {
  demands.count(demand => gets_water(supply, sharing, demands, demand))
}

// At the deepest firing where they differ, `sharing` closes more.
spec fn leans_deeper(sharing: [Int], other: [Int]) -> Bool {
  ours = sharing.last() else return true
  theirs = other.last() else return true
  ours > theirs
    or (ours == theirs and leans_deeper(sharing[..sharing.size - 1], other[..other.size - 1]))
}

spec fn wins_tie(sharing: [Int], other: [Int]) -> Bool {
  sharing.sum() < other.sum() or (sharing.sum() == other.sum() and leans_deeper(sharing, other))
}

pub spec fn is_best_sharing(supply: Supply, sharing: [Int], demands: [Demand]) -> Bool {
  is_sharing(supply, sharing) and every other: List<Int> {
    if is_sharing(supply, other) {
      count_supplied(supply, other, demands) < count_supplied(supply, sharing, demands)
        or (count_supplied(supply, other, demands) == count_supplied(supply, sharing, demands)
          and wins_tie(sharing, other))
    }
  }
}

// ## Who is supplied

// Returns the firing that a covered request for `depth` draws from.
pub fn source(firings: [Int], depth: Int) -> Int? {
  claim if result is some(found) { is_source(firings, depth, found) } else { firings.is_empty() }

  firings.min_by(firing => ((firing - depth).abs(), -firing))
}

// A firing serves its smallest requests first, so once one goes dry, so do all that follow it. A
// request is therefore supplied exactly if its source holds its volume and all of those before it.
fn water_needed(demands: [Demand], demand: Demand) -> Int {
  claim result == volume_up_to(demands, demand)

  demands
    .filter(
      other => other.source == demand.source
        and (other.volume, other.serial) <= (demand.volume, demand.serial)
    )
    .sum(other => other.volume)
}

pub fn is_supplied(supply: Supply, bottles_at: [Int], demands: [Demand], demand: Demand) -> Bool {
  proved require is_valid(supply), is_sharing(supply, bottles_at)
  claim result == gets_water(supply, bottles_at, demands, demand)

  at = supply.firings.find(demand.source else return false) else return false
  water_needed(demands, demand) <= bottles_at[at] * supply.bottle_ml
}

// ## Sharing the spare bottles

// A request's source, and the water that it has to hold.
data Need { source: Int?, ml: Int }

// A sharing among the shallowest firings.
type Draft { bottles_at: List<Int>, closed: Int, supplied: Int }

// Returns how many bottles to close at each firing. A spare bottle may help nobody until it's
// joined by others, so they can't be handed out one at a time. Instead this adds the firings from
// the surface down, and keeps the best draft for each number of spares that it may use.
pub fn share(supply: Supply, demands: [Demand]) -> List<Int> {
  proved require is_valid(supply)
  claim is_best_sharing(supply, result, demands)

  needs = demands.map(demand => Need { source: demand.source, ml: water_needed(demands, demand) })
  spares = supply.bottles - supply.firings.size
  var best = List.filled(spares + 1, Draft { bottles_at: [], closed: 0, supplied: 0 })
  for at, firing in supply.firings {
    invariant best.size == spares + 1
    invariant every allowed, draft in best { is_best(supply, needs, draft, at, allowed) }

    gains = List.filled_by(spares + 1, extra => {
      needs.count(need => need.source == firing and need.ml <= (1 + extra) * supply.bottle_ml)
    })

    spec before = best
    best = List.filled_by(spares + 1, allowed => with_another_firing(best, gains, allowed))
    prove every allowed, draft in best { is_best(supply, needs, draft, at + 1, allowed) } by {
      stays_best(supply, needs, before, gains, at, allowed, draft)
    }
  }

  prove every sharing: List<Int> {
    score(supply, needs, sharing) == count_supplied(supply, sharing, demands)
  }

  best[spares].bottles_at
}

// Returns the best draft that has one more firing, and uses at most `allowed` spares. `gains` has
// how many requests that firing supplies with each number of them.
fn with_another_firing(best: [Draft], gains: [Int], allowed: Int) -> Draft {
  proved require 0 <= allowed < best.size, allowed < gains.size
  claim is_best_step(best, gains, allowed, extra_of(result), result)

  var chosen = 0, supplied = best[allowed].supplied + gains[0], closed = best[allowed].closed + 1
  for extra in 1..allowed + 1 {
    // `supplied` and `closed` are what the number that's chosen so far would give.
    invariant 0 <= chosen < extra
      and supplied == best[allowed - chosen].supplied + gains[chosen]
      and closed == best[allowed - chosen].closed + 1 + chosen

    above = best[allowed - extra]
    (now_supplied, now_closed) = (above.supplied + gains[extra], above.closed + 1 + extra)

    // The new firing is the deepest, so a tie goes to the draft that gives it more.
    if now_supplied > supplied or (now_supplied == supplied and now_closed <= closed) {
      chosen = extra
      supplied = now_supplied
      closed = now_closed
    }
  }

  Draft { bottles_at: best[allowed - chosen].bottles_at + [1 + chosen], closed, supplied }
}
