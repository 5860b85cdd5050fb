// Chooses a cast's firing depths. Every depth and distance is in whole decimeters, measured down
// from the surface.

// The deepest ocean is just under 11,000 m.
pub const max_depth = 120_000

// The largest rosettes carry 36 or 48.
pub const max_bottles = 64

pub type Decimeters = Int where 0 <= it <= max_depth
pub type Spacing = Int where 1 <= it <= max_depth
pub type Bottles = Int where 1 <= it <= max_bottles

pub data Limits { bottom: Decimeters, margin: Decimeters, spacing: Spacing, bottles: Bottles }

// This is negative if the margin leaves no water to fire in.
fn Limits.deepest(self) -> Int { @bottom - @margin }

// The depths that would satisfy one request.
pub data Window { depth: Decimeters, tolerance: Decimeters }

fn Window.top(self) -> Int { max(@depth - @tolerance, 0) }
fn Window.base(self) -> Int { @depth + @tolerance }
pub fn Window.has(self, firing: Int) -> Bool { @top() <= firing <= @base() }

// A plan that's built from the surface down. `last` is its deepest firing. With no firings, that's
// one spacing above the surface, so that the first can be anywhere.
type Draft { firings: List<Int>, last: Int, covered: Int }

// Returns firing depths, shallowest first, that cover as many windows as any could, with as few
// bottles as that takes.
pub fn plan(limits: Limits, windows: [Window]) -> List<Int> {
  centered(limits, windows, search(limits, windows))
}

// What a draft can still gain depends only on its last firing, and the shallower that is the
// better. So for each number of bottles it's enough to keep a frontier: the drafts that cover more
// than every draft that ends above them. There's at most one for each number of windows.
fn search(limits: Limits, windows: [Window]) -> List<Int> {
  var frontier: List<Draft> = [no_firings(limits)], best = no_firings(limits)
  for _ in 0..limits.bottles {
    frontier = with_another_bottle(limits, windows, frontier)
    for draft in frontier {
      if draft.covered > best.covered { best = draft }
    }

    if best.covered == windows.size { break }
  }

  best.firings
}

fn no_firings(limits: Limits) -> Draft { Draft { firings: [], last: -limits.spacing, covered: 0 } }

// Returns the frontier for one more bottle.
fn with_another_bottle(limits: Limits, windows: [Window], frontier: [Draft]) -> List<Draft> {
  var next: List<Draft> = [no_firings(limits)], most = 0
  for depth in depths_to_try(limits, windows, frontier) {
    if best_ending_at(limits, windows, frontier, depth) is some(draft) and draft.covered > most {
      most = draft.covered
      next.push(draft)
    }
  }

  next
}

// A firing loses nothing by moving up until it meets the top of a window, or comes within the
// spacing of the firing before it. So only those depths need trying. They're shallowest first.
fn depths_to_try(limits: Limits, windows: [Window], frontier: [Draft]) -> List<Int> {
  depths = windows.map(window => window.top()) + frontier.map(draft => draft.last + limits.spacing)
  depths.filter(depth => depth <= limits.deepest()).sorted()
}

// Returns the best draft that adds a firing at `depth` to one on the frontier, if any has room.
fn best_ending_at(limits: Limits, windows: [Window], frontier: [Draft], depth: Int) -> Draft? {
  tops = windows.filter(window => window.has(depth)).map(window => window.top()).sorted()
  var chosen: Int? = none, covered = -1
  for at, draft in frontier {
    if draft.last + limits.spacing > depth { continue }

    // A window that has `depth` is already covered unless it begins below the last firing.
    total = draft.covered + count_below(tops, draft.last)
    if total > covered {
      chosen = at
      covered = total
    }
  }

  Draft { firings: frontier[try chosen].firings + [depth], last: depth, covered }
}

fn count_below(sorted_depths: [Int], depth: Int) -> Int {
  sorted_depths.size - sorted_depths.partition_point(each => each <= depth)
}

// The search leaves each firing at the top edge of a tolerance. This lowers each toward the middle
// of what it covers, as far as there's room, so that a lone request gets the depth that it named.
fn centered(limits: Limits, windows: [Window], take firings: List<Int>) -> List<Int> {
  for at in reverse 0..firings.size {
    lowest = if at + 1 < firings.size { firings[at + 1] - limits.spacing } else { limits.deepest() }
    firings[at] = max(firings[at], min(middle_of_shared(windows, firings[at]), lowest))
  }

  firings
}

// Returns the middle of the depths that are shared by all the windows that have `firing`.
fn middle_of_shared(windows: [Window], firing: Int) -> Int {
  var top = -max_depth, base = 2 * max_depth
  for window in windows {
    if window.has(firing) {
      top = max(top, window.depth - window.tolerance)
      base = min(base, window.base())
    }
  }

  (top + base) / 2
}
