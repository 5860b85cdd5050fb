// A slow, plain planner for very shallow casts. It's written from the words of SPEC.md and
// NOTES.md, and shares no code with the real one.
import ./planner { Limits, Window }

pub fn is_within(window: Window, firing: Int) -> Bool {
  (firing - window.depth).abs() <= window.tolerance
}

// Lower is better: more requests, then fewer bottles, then shallower firings from the deepest up.
fn rank(windows: [Window], firings: [Int]) -> (Int, Int, List<Int>) {
  covered = windows.count(window => firings.any(firing => is_within(window, firing)))
  (-covered, firings.size, firings.reversed())
}

// Tries every plan that begins with `firings`.
fn best_after(limits: Limits, windows: [Window], firings: List<Int>) -> List<Int> {
  var best = copy firings
  if firings.size == limits.bottles { return best }
  for depth in 0..=limits.bottom - limits.margin {
    if firings.all(firing => depth - firing >= limits.spacing) {
      other = best_after(limits, windows, firings + [depth])
      if rank(windows, other) < rank(windows, best) { best = other }
    }
  }

  best
}

// The middle of the depths that would suit every request that `firing` serves.
pub fn middle(windows: [Window], firing: Int) -> Int {
  served = windows.filter(window => is_within(window, firing))
  top = served.map(window => window.depth - window.tolerance).max() else panic("it serves nobody")
  base = served.map(window => window.depth + window.tolerance).min() else panic("it serves nobody")
  (top + base) / 2
}

pub fn plan(limits: Limits, windows: [Window]) -> List<Int> {
  var firings = best_after(limits, windows, []), lowest = limits.bottom - limits.margin
  for at in reverse 0..firings.size {
    while firings[at] < lowest and firings[at] < middle(windows, firings[at]) { firings[at] += 1 }
    lowest = firings[at] - limits.spacing
  }

  firings
}

// Whether firings that were planned for another bottom keep rule 1 within `limits`.
pub fn is_safe(limits: Limits, firings: [Int]) -> Bool {
  firings.all(firing => firing + limits.margin <= limits.bottom)
}

// Whether they keep rule 5.
pub fn covers_most(limits: Limits, windows: [Window], firings: [Int]) -> Bool {
  rank(windows, firings).0 <= rank(windows, best_after(limits, windows, [])).0
}

// ## The water budget

// Looks outward from the depth that was named, a decimeter at a time, and below it first.
pub fn source(window: Window, firings: [Int]) -> Int? {
  for distance in 0..=window.tolerance {
    for depth in [window.depth + distance, window.depth - distance] {
      if firings.has(depth) { return depth }
    }
  }

  none
}

// Lists of these are oldest first.
pub data Order { source: Int?, volume: Int }

// Returns the positions of the orders that `firing` supplies from `water`, as they're taken.
pub fn taken(orders: [Order], firing: Int, water: Int) -> List<Int> {
  var left = water, supplied = List<Int>()
  for at in List.filled_by(orders.size, at => at).sorted_by(at => (orders[at].volume, at)) {
    if orders[at].source == firing and orders[at].volume <= left {
      left -= orders[at].volume
      supplied.push(at)
    }
  }

  supplied
}

pub fn all_taken(orders: [Order], firings: [Int], bottles_at: [Int], bottle_ml: Int) -> List<Int> {
  var supplied = List<Int>()
  for at, firing in firings {
    supplied += taken(orders, firing, bottles_at[at] * bottle_ml)
  }

  supplied
}

// Every way to close at most `bottles` at this many firings, with at least one at each.
fn sharings(firings: Int, bottles: Int) -> List<List<Int>> {
  if firings == 0 { return [[]] }
  var all = List<List<Int>>()
  for last in 1..=bottles {
    for rest in sharings(firings - 1, bottles - last) { all.push(rest + [last]) }
  }

  all
}

// Higher is better: more requests, then fewer bottles, then more bottles from the deepest up.
pub fn share(orders: [Order], firings: [Int], bottles: Int, bottle_ml: Int) -> List<Int> {
  sharings(firings.size, bottles)
      .max_by(way => (all_taken(orders, firings, way, bottle_ml).size, -way.sum(), way.reversed()))
    else panic("there are more firings than bottles")
}

// Hands out a firing's water a milliliter at a time. Returns the position and the amount of each
// order that draws from its `nth` bottle, counting from 0.
pub fn draws(
  orders: [Order],
  firing: Int,
  bottles: Int,
  bottle_ml: Int,
  nth: Int,
) -> List<(Int, Int)> {
  var poured = 0, drawn = List<(Int, Int)>()
  for at in taken(orders, firing, bottles * bottle_ml) {
    var ml = 0
    for _ in 0..orders[at].volume {
      if poured / bottle_ml == nth { ml += 1 }
      poured += 1
    }

    if ml > 0 or (orders[at].volume == 0 and nth == 0) { drawn.push((at, ml)) }
  }

  drawn
}
