// Shares out a cast's water. Every volume is in whole milliliters.
import ./planner { Bottles }

pub type BottleSize = Int where 1 <= it <= 100_000
pub type Volume = Int where 0 <= it <= 1_000_000

// Returns the firing that a covered request for `depth` draws from.
pub fn source(firings: [Int], depth: Int) -> Int? {
  firings.min_by(firing => ((firing - depth).abs(), -firing))
}

// The water that a cast can bring up. `firings` are shallowest first.
pub data Supply { firings: List<Int>, bottles: Bottles, bottle_ml: BottleSize }

// What one request asks for. It has no source if it isn't covered, and an older one has a lower
// `serial`.
pub data Demand { source: Int?, volume: Volume, serial: Int }

// A firing serves its smallest requests first, so once one goes dry, so do all that follow it. A
// request is therefore supplied exactly if its source holds its volume and all of those before it.
fn water_needed(demands: [Demand], demand: Demand) -> Int {
  demands
    .filter(
      other => other.source == demand.source
        and (other.volume, other.serial) <= (demand.volume, demand.serial)
    )
    .sum(other => other.volume)
}

pub fn is_supplied(supply: Supply, bottles_at: [Int], demands: [Demand], demand: Demand) -> Bool {
  at = supply.firings.find(demand.source else return false) else return false
  water_needed(demands, demand) <= bottles_at[at] * supply.bottle_ml
}

// A request's source, and the water that it has to hold.
data Need { source: Int?, ml: Int }

// A sharing among the shallowest firings.
type Draft { bottles_at: List<Int>, closed: Int, supplied: Int }

// Returns how many bottles to close at each firing. A spare bottle may help nobody until it's
// joined by others, so they can't be handed out one at a time. Instead this adds the firings from
// the surface down, and keeps the best draft for each number of spares that it may use.
pub fn share(supply: Supply, demands: [Demand]) -> List<Int> {
  require supply.firings.size <= supply.bottles

  needs = demands.map(demand => Need { source: demand.source, ml: water_needed(demands, demand) })
  spares = supply.bottles - supply.firings.size
  var best = List.filled(spares + 1, Draft { bottles_at: [], closed: 0, supplied: 0 })
  for firing in supply.firings {
    gains = List.filled_by(spares + 1, extra => {
      needs.count(need => need.source == firing and need.ml <= (1 + extra) * supply.bottle_ml)
    })

    best = List.filled_by(spares + 1, allowed => with_another_firing(best, gains, allowed))
  }

  best[spares].bottles_at
}

// Returns the best draft that has one more firing, and uses at most `allowed` spares. `gains` has
// how many requests that firing supplies with each number of them.
fn with_another_firing(best: [Draft], gains: [Int], allowed: Int) -> Draft {
  var chosen = 0, supplied = -1, closed = 0
  for extra in 0..allowed + 1 {
    above = best[allowed - extra]
    (now_supplied, now_closed) = (above.supplied + gains[extra], above.closed + 1 + extra)

    // The new firing is the deepest, so a tie goes to the draft that gives it more.
    if now_supplied > supplied or (now_supplied == supplied and now_closed <= closed) {
      chosen = extra
      supplied = now_supplied
      closed = now_closed
    }
  }

  Draft { bottles_at: best[allowed - chosen].bottles_at + [1 + chosen], closed, supplied }
}
