// Chooses a cast's firing depths. Every depth and distance is in whole decimeters, measured down
// from the surface.

part proofs/planner

// The deepest ocean is just under 11,000 m.
pub const max_depth = 120_000

// The largest rosettes carry 36 or 48.
pub const max_bottles = 64

pub type Decimeters = Int where 0 <= it <= max_depth
pub type Spacing = Int where 1 <= it <= max_depth
pub type Bottles = Int where 1 <= it <= max_bottles

pub data Limits { bottom: Decimeters, margin: Decimeters, spacing: Spacing, bottles: Bottles }

// This is negative if the margin leaves no water to fire in.
fn Limits.deepest(self) -> Int { @bottom - @margin }

// The depths that would satisfy one request.
pub data Window { depth: Decimeters, tolerance: Decimeters }

fn Window.top(self) -> Int { max(@depth - @tolerance, 0) }
fn Window.base(self) -> Int { @depth + @tolerance }
pub fn Window.has(self, firing: Int) -> Bool { @top() <= firing <= @base() }

// ## The rules, in the spec's words

pub spec fn is_allowed(limits: Limits, firings: [Int]) -> Bool {
  firings.size <= limits.bottles
    and (every firing in firings { 0 <= firing <= limits.bottom - limits.margin })
    and every j in 0..firings.size {
      every i in 0..j {
        firings[j] - firings[i] >= limits.spacing or firings[i] - firings[j] >= limits.spacing
      }
    }
}

pub spec fn is_covered(window: Window, firings: [Int]) -> Bool {
  any firing in firings {
    -window.tolerance <= firing - window.depth <= window.tolerance
  }
}

pub spec fn coverage(windows: [Window], firings: [Int]) -> Int {
  windows.count(window => is_covered(window, firings))
}

// ## Ties and placement, as NOTES.md has them

// Like `is_allowed`, for any number of firings that are listed shallowest first.
spec fn is_spaced(limits: Limits, firings: [Int]) -> Bool {
  (every firing in firings { 0 <= firing <= limits.bottom - limits.margin })
    and every j in 0..firings.size {
      every i in 0..j { firings[j] - firings[i] >= limits.spacing }
    }
}

spec fn last_of(limits: Limits, firings: [Int]) -> Int {
  if firings.size == 0 { -limits.spacing } else { firings[firings.size - 1] }
}

// No plan that covers as many has fewer firings, or as many that end higher up.
spec fn wins_ties(limits: Limits, windows: [Window], firings: [Int]) -> Bool {
  every other: List<Int> {
    if is_spaced(limits, other) and coverage(windows, other) >= coverage(windows, firings) {
      firings.size < other.size
        or (firings.size == other.size and last_of(limits, firings) <= last_of(limits, other))
    }
  }
}

// Each firing is still in every window that it was in.
spec fn keeps_windows(windows: [Window], before: [Int], after: [Int]) -> Bool {
  after.size == before.size and every i in 0..after.size {
    every window in windows {
      if (before[i] - window.depth).abs() <= window.tolerance {
        (after[i] - window.depth).abs() <= window.tolerance
      }
    }
  }
}

// `firing` is a decimeter or more above the middle of the depths that suit every window it's in.
spec fn is_above_middle(windows: [Window], firing: Int) -> Bool {
  any a in windows {
    (firing - a.depth).abs() <= a.tolerance and every b in windows {
      if (firing - b.depth).abs() <= b.tolerance {
        (a.depth - a.tolerance) + (b.depth + b.tolerance) >= 2 * (firing + 1)
      }
    }
  }
}

// The margin or the next firing keeps this one from going any deeper.
spec fn is_held_up(limits: Limits, firings: [Int], at: Int) -> Bool {
  0 <= at < firings.size
    and firings[at]
      == if at + 1 < firings.size {
        firings[at + 1] - limits.spacing
      } else {
        limits.bottom - limits.margin
      }
}

// ## The search

// A plan that's built from the surface down. `last` is its deepest firing. With no firings, that's
// one spacing above the surface, so that the first can be anywhere.
type Draft { firings: List<Int>, last: Int, covered: Int }

// Returns firing depths, shallowest first, that cover as many windows as any could, with as few
// bottles as that takes.
pub fn plan(limits: Limits, windows: [Window]) -> List<Int> {
  claim is_allowed(limits, result) and result.is_sorted()
  claim every other: List<Int> {
    if is_allowed(limits, other) { coverage(windows, other) <= coverage(windows, result) }
  }

  // No bottle is wasted.
  claim every other: List<Int> {
    if is_allowed(limits, other) and coverage(windows, other) == coverage(windows, result) {
      result.size <= other.size
    }
  }

  // It's the plan that wins ties, with each firing lowered inside the windows that it was in.
  claim any highest: List<Int> {
    is_allowed(limits, highest)
      and wins_ties(limits, windows, highest)
      and coverage(windows, highest) == coverage(windows, result)
      and keeps_windows(windows, highest, result)
  }

  claim every at, firing in result {
    if is_above_middle(windows, firing) { is_held_up(limits, result, at) }
  }

  firings = search(limits, windows)
  proof fewest_in_any_order(limits, windows, firings)
  proof beats_any_order(limits, windows, coverage(windows, firings))
  centered(limits, windows, firings)
}

// What a draft can still gain depends only on its last firing, and the shallower that is the
// better. So for each number of bottles it's enough to keep a frontier: the drafts that cover more
// than every draft that ends above them. There's at most one for each number of windows.
fn search(limits: Limits, windows: [Window]) -> List<Int> {
  claim is_spaced(limits, result) and result.size <= limits.bottles
  claim every other: List<Int> {
    if is_spaced(limits, other) and other.size <= limits.bottles {
      coverage(windows, other) <= coverage(windows, result)
    }
  }

  claim wins_ties(limits, windows, result)

  var frontier: List<Draft> = [no_firings(limits)], best = no_firings(limits)
  for used in 0..limits.bottles {
    invariant every draft in frontier {
      is_sound(limits, windows, draft) and draft.firings.size <= used
    }

    invariant every draft in frontier { draft.covered <= best.covered }

    // This is why no other plan does better.
    invariant is_complete(limits, windows, frontier, used)

    // `best` only changes in the first round that covers more, so it has the fewest bottles. Drafts
    // that end deeper cover more, so no plan that ties with it ends higher up.
    invariant wins_ties(limits, windows, best.firings)

    spec before = frontier
    spec most_before = best.covered
    frontier = with_another_bottle(limits, windows, frontier)
    proof stays_complete(limits, windows, before, frontier, used)
    for at, draft in frontier {
      invariant is_sound(limits, windows, best) and best.firings.size <= used + 1
      invariant every i in 0..at { frontier[i].covered <= best.covered }

      invariant best.covered >= most_before and wins_ties(limits, windows, best.firings)

      if draft.covered > best.covered { best = draft }
    }

    if best.covered == windows.size { break }
  }

  best.firings
}

fn no_firings(limits: Limits) -> Draft { Draft { firings: [], last: -limits.spacing, covered: 0 } }

// Returns the frontier for one more bottle.
fn with_another_bottle(limits: Limits, windows: [Window], frontier: [Draft]) -> List<Draft> {
  proved require every draft in frontier { is_sound(limits, windows, draft) }
  claim every draft in result {
    is_sound(limits, windows, draft) and grew_from(frontier, draft)
  }

  claim matches_each_step(limits, windows, frontier, result)
  claim deeper_covers_more(result)

  var next: List<Draft> = [no_firings(limits)], most = 0
  depths = depths_to_try(limits, windows, frontier)
  for at, depth in depths {
    invariant next.size > 0 and next[next.size - 1].covered == most
    invariant every i in at..depths.size { next[next.size - 1].last <= depths[i] }
    invariant every draft in next {
      draft.covered <= most and draft.last <= next[next.size - 1].last
    }

    invariant every i in 0..at {
      every draft in frontier {
        if draft.last + limits.spacing <= depths[i] {
          has_match(next, depths[i], draft.covered + gain(windows, draft.last, depths[i]))
        }
      }
    }

    if best_ending_at(limits, windows, frontier, depth) is some(draft) and draft.covered > most {
      most = draft.covered
      next.push(draft)
    }
  }

  next
}

// A firing loses nothing by moving up until it meets the top of a window, or comes within the
// spacing of the firing before it. So only those depths need trying. They're shallowest first.
fn depths_to_try(limits: Limits, windows: [Window], frontier: [Draft]) -> List<Int> {
  proved require every draft in frontier { draft.last >= -limits.spacing }
  claim every depth in result { 0 <= depth <= limits.bottom - limits.margin }
  claim every j in 0..result.size {
    every i in 0..j { result[i] <= result[j] }
  }

  claim every draft in frontier {
    every depth: Int {
      if is_worth_trying(limits, windows, draft, depth) { result.has(depth) }
    }
  }

  depths = windows.map(window => window.top()) + frontier.map(draft => draft.last + limits.spacing)
  depths.filter(depth => depth <= limits.deepest()).sorted()
}

// Returns the best draft that adds a firing at `depth` to one on the frontier, if any has room.
fn best_ending_at(limits: Limits, windows: [Window], frontier: [Draft], depth: Int) -> Draft? {
  proved require 0 <= depth <= limits.bottom - limits.margin
  proved require every draft in frontier { is_sound(limits, windows, draft) }
  claim if result is some(found) {
    found.last == depth and is_sound(limits, windows, found) and grew_from(frontier, found)
  }

  claim every draft in frontier {
    if draft.last + limits.spacing <= depth {
      result is some(found) and found.covered >= draft.covered + gain(windows, draft.last, depth)
    }
  }

  tops = windows.filter(window => window.has(depth)).map(window => window.top()).sorted()
  var chosen: Int? = none, covered = -1
  for at, draft in frontier {
    invariant if chosen is some(i) {
      0 <= i < at
        and frontier[i].last + limits.spacing <= depth
        and covered == frontier[i].covered + gain(windows, frontier[i].last, depth)
    } else {
      covered == -1
    }

    invariant every i in 0..at {
      if frontier[i].last + limits.spacing <= depth {
        chosen is not none
          and covered >= frontier[i].covered + gain(windows, frontier[i].last, depth)
      }
    }

    if draft.last + limits.spacing > depth { continue }

    // A window that has `depth` is already covered unless it begins below the last firing.
    total = draft.covered + count_below(tops, draft.last)
    prove total == draft.covered + gain(windows, draft.last, depth)
    if total > covered {
      chosen = at
      covered = total
    }
  }

  base = frontier[try chosen]
  proof adds_gain(limits, windows, base.firings, depth)
  Draft { firings: base.firings + [depth], last: depth, covered }
}

fn count_below(sorted_depths: [Int], depth: Int) -> Int {
  proved require sorted_depths.is_sorted()
  claim result == sorted_depths.count(each => each > depth)

  sorted_depths.size - sorted_depths.partition_point(each => each <= depth)
}

// The search leaves each firing at the top edge of a tolerance. This lowers each toward the middle
// of what it covers, as far as there's room, so that a lone request gets the depth that it named.
fn centered(limits: Limits, windows: [Window], take firings: List<Int>) -> List<Int> {
  proved require is_spaced(limits, firings)
  claim is_spaced(limits, result) and result.size == (old firings).size
  claim coverage(windows, result) >= coverage(windows, old firings)
  claim keeps_windows(windows, old firings, result)
  claim every at, firing in result {
    if is_above_middle(windows, firing) { is_held_up(limits, result, at) }
  }

  for at in reverse 0..firings.size {
    // No firing leaves a window that it was in.
    invariant firings.size == (old firings).size and every i in 0..firings.size {
      every window in windows {
        if window.has((old firings)[i]) { window.has(firings[i]) }
      }
    }

    lowest = if at + 1 < firings.size { firings[at + 1] - limits.spacing } else { limits.deepest() }
    firings[at] = lowered(windows, firings[at], lowest)
  }

  firings
}

// On its way down a firing may enter more windows, which moves the middle of what they share.
fn lowered(windows: [Window], firing: Int, lowest: Int) -> Int {
  proved require 0 <= firing <= lowest <= max_depth
  claim firing <= result <= lowest
  claim result == lowest or not is_above_middle(windows, result)
  claim every window in windows {
    if window.has(firing) { window.has(result) }
  }

  var depth = firing
  loop {
    next = min(middle_of_shared(windows, depth), lowest)
    if next <= depth { return depth }
    depth = next
  }
}

// Returns the middle of the depths that are shared by all the windows that have `firing`.
fn middle_of_shared(windows: [Window], firing: Int) -> Int {
  proved require 0 <= firing <= max_depth
  claim every window in windows {
    if window.has(firing) { result <= window.base() }
  }

  claim if is_above_middle(windows, firing) { result > firing }

  var top = -max_depth, base = 2 * max_depth
  for at, window in windows {
    invariant every i in 0..at {
      if windows[i].has(firing) {
        base <= windows[i].base() and top >= windows[i].depth - windows[i].tolerance
      }
    }

    invariant base == 2 * max_depth
      or any i in 0..at { windows[i].has(firing) and base == windows[i].base() }

    if window.has(firing) {
      top = max(top, window.depth - window.tolerance)
      base = min(base, window.base())
    }
  }

  (top + base) / 2
}
