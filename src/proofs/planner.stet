// Why the search finds the best plan. Each frontier is *sound*, in that its drafts keep the rules
// and are scored correctly, and *complete*, in that any plan with that many bottles is matched by
// a draft that ends no deeper and covers no fewer.
part of planner

spec fn top_of(window: Window) -> Int { max(window.depth - window.tolerance, 0) }

// How many more windows are covered by a firing at `depth`, after one at `last`.
spec fn gain(windows: [Window], last: Int, depth: Int) -> Int {
  windows.count(window => last < top_of(window) <= depth <= window.depth + window.tolerance)
}

spec fn is_sound(limits: Limits, windows: [Window], draft: Draft) -> Bool {
  is_spaced(limits, draft.firings)
    and draft.last == last_of(limits, draft.firings)
    and draft.covered == coverage(windows, draft.firings)
}

spec fn has_match(frontier: [Draft], last: Int, covered: Int) -> Bool {
  any draft in frontier { draft.last <= last and draft.covered >= covered }
}

spec fn is_complete(limits: Limits, windows: [Window], frontier: [Draft], bottles: Int) -> Bool {
  every other: List<Int> {
    if is_spaced(limits, other) and other.size <= bottles {
      has_match(frontier, last_of(limits, other), coverage(windows, other))
    }
  }
}

spec fn is_worth_trying(limits: Limits, windows: [Window], draft: Draft, depth: Int) -> Bool {
  draft.last + limits.spacing <= depth <= limits.bottom - limits.margin
    and (depth == draft.last + limits.spacing or any window in windows { depth == top_of(window) })
}

spec fn grew_from(frontier: [Draft], draft: Draft) -> Bool {
  draft.firings.size == 0
    or any before in frontier { draft.firings.size == before.firings.size + 1 }
}

// `next` matches the empty plan, and each draft of `frontier` with a firing that's worth trying.
spec fn matches_each_step(
  limits: Limits,
  windows: [Window],
  frontier: [Draft],
  next: [Draft],
) -> Bool {
  has_match(next, -limits.spacing, 0) and every draft in frontier {
    every depth: Int {
      if is_worth_trying(limits, windows, draft, depth) {
        has_match(next, depth, draft.covered + gain(windows, draft.last, depth))
      }
    }
  }
}

// Where a firing at `depth` stops if it moves up to the first window's top, or else to `highest`.
spec fn raised(windows: [Window], highest: Int, depth: Int) -> Int {
  claim highest <= result and (result <= depth or result == highest)
  claim result == highest or any window in windows { result == top_of(window) }
  claim every window in windows {
    if top_of(window) <= depth { top_of(window) <= result }
  }

  window = windows.last() else return highest
  rest = raised(windows[..windows.size - 1], highest, depth)
  if top_of(window) <= depth { max(rest, top_of(window)) } else { rest }
}

proof fn adds_gain(limits: Limits, windows: [Window], firings: [Int], depth: Int) {
  require is_spaced(limits, firings), last_of(limits, firings) + limits.spacing <= depth
  claim coverage(windows, firings + [depth])
    == coverage(windows, firings) + gain(windows, last_of(limits, firings), depth)
}

// The frontier matches the plan without its last firing. Adding that firing to the match, raised to
// a depth that's tried, gains at least as much.
proof fn matches_one_more(
  limits: Limits,
  windows: [Window],
  frontier: [Draft],
  next: [Draft],
  bottles: Int,
  other: List<Int>,
) {
  require is_complete(limits, windows, frontier, bottles)
  require matches_each_step(limits, windows, frontier, next)
  require every draft in frontier { draft.last >= -limits.spacing }
  require is_spaced(limits, other), 0 < other.size <= bottles + 1
  claim has_match(next, last_of(limits, other), coverage(windows, other))

  spec start = other[..other.size - 1]
  spec depth = other[other.size - 1]
  spec last = last_of(limits, start)
  adds_gain(limits, windows, start, depth)
  if frontier.first_where(each => each.last <= last and each.covered >= coverage(windows, start))
      is some(draft) {
    spec higher = raised(windows, draft.last + limits.spacing, depth)
    prove gain(windows, draft.last, higher) >= gain(windows, last, depth)
  }
}

proof fn stays_complete(
  limits: Limits,
  windows: [Window],
  frontier: [Draft],
  next: [Draft],
  bottles: Int,
) {
  require is_complete(limits, windows, frontier, bottles)
  require matches_each_step(limits, windows, frontier, next)
  require every draft in frontier { draft.last >= -limits.spacing }
  claim is_complete(limits, windows, next, bottles + 1)

  prove every other: List<Int> {
    if is_spaced(limits, other) and 0 < other.size <= bottles + 1 {
      has_match(next, last_of(limits, other), coverage(windows, other))
    }
  } by {
    matches_one_more(limits, windows, frontier, next, bottles, other)
  }
}

// Sorting a plan changes neither whether it's allowed nor what it covers.
proof fn beats_any_order(limits: Limits, windows: [Window], covered: Int) {
  require every other: List<Int> {
    if is_spaced(limits, other) and other.size <= limits.bottles {
      coverage(windows, other) <= covered
    }
  }

  claim every other: List<Int> {
    if is_allowed(limits, other) { coverage(windows, other) <= covered }
  }

  prove every other: List<Int> {
    if is_allowed(limits, other) { coverage(windows, other) <= covered }
  } by {
    spec sorted = other.sorted()
    prove coverage(windows, sorted) == coverage(windows, other)
  }
}

// ## Ties

spec fn deeper_covers_more(frontier: [Draft]) -> Bool {
  every a in frontier {
    every b in frontier {
      if a.covered <= b.covered { a.last <= b.last }
    }
  }
}

proof fn fewest_in_any_order(limits: Limits, windows: [Window], firings: [Int]) {
  require wins_ties(limits, windows, firings)
  claim every other: List<Int> {
    if is_allowed(limits, other) and coverage(windows, other) >= coverage(windows, firings) {
      firings.size <= other.size
    }
  }

  prove every other: List<Int> {
    if is_allowed(limits, other) and coverage(windows, other) >= coverage(windows, firings) {
      firings.size <= other.size
    }
  } by {
    spec sorted = other.sorted()
    prove coverage(windows, sorted) == coverage(windows, other)
    prove is_spaced(limits, sorted)
  }
}
