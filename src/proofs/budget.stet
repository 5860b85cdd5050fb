// Why `share` finds the best sharing. Each draft beats every other sharing among the same firings
// that uses no more spares than it's allowed, and still does if both get the same next firing.
part of budget

spec fn is_met(supply: Supply, sharing: [Int], need: Need) -> Bool {
  holds(supply, sharing, need.source, need.ml)
}

spec fn score(supply: Supply, needs: [Need], sharing: [Int]) -> Int {
  opaque
  needs.count(need => is_met(supply, sharing, need))
}

// How many needs are met by closing `bottles` at `firing`.
spec fn gain(supply: Supply, needs: [Need], firing: Int, bottles: Int) -> Int {
  needs.count(need => need.source == firing and need.ml <= bottles * supply.bottle_ml)
}

spec fn fits(sharing: [Int], firings: Int, spares: Int) -> Bool {
  sharing.size == firings
    and (every bottles in sharing { bottles >= 1 })
    and sharing.sum() <= firings + spares
}

spec fn beats(supply: Supply, needs: [Need], sharing: [Int], other: [Int]) -> Bool {
  score(supply, needs, sharing) > score(supply, needs, other)
    or (score(supply, needs, sharing) == score(supply, needs, other) and wins_tie(sharing, other))
}

spec fn is_best(supply: Supply, needs: [Need], draft: Draft, firings: Int, spares: Int) -> Bool {
  fits(draft.bottles_at, firings, spares)
    and draft.closed == draft.bottles_at.sum()
    and draft.supplied == score(supply, needs, draft.bottles_at)
    and every other: List<Int> {
      if fits(other, firings, spares) { beats(supply, needs, draft.bottles_at, other) }
    }
}

// `draft` extends one of `best`, and no other way to do so is better.
spec fn is_best_step(best: [Draft], gains: [Int], allowed: Int, chosen: Int, draft: Draft) -> Bool {
  0 <= chosen <= allowed < best.size
    and allowed < gains.size
    and draft.bottles_at == best[allowed - chosen].bottles_at + [1 + chosen]
    and draft.supplied == best[allowed - chosen].supplied + gains[chosen]
    and draft.closed == best[allowed - chosen].closed + 1 + chosen
    and every extra in 0..allowed + 1 {
      is_ahead(draft.supplied, draft.closed, chosen, best[allowed - extra], gains[extra], extra)
    }
}

spec fn is_ahead(
  supplied: Int,
  closed: Int,
  chosen: Int,
  above: Draft,
  gained: Int,
  extra: Int,
) -> Bool {
  supplied > above.supplied + gained
    or (supplied == above.supplied + gained
      and (closed < above.closed + 1 + extra
        or (closed == above.closed + 1 + extra and chosen >= extra)))
}

proof fn adds_gain(supply: Supply, needs: [Need], sharing: [Int], bottles: Int) {
  require is_valid(supply), sharing.size < supply.firings.size
  claim score(supply, needs, sharing + [bottles])
    == score(supply, needs, sharing) + gain(supply, needs, supply.firings[sharing.size], bottles)
}

// Without its deepest firing, `other` is beaten by one of `best`.
proof fn beats_one(
  supply: Supply,
  needs: [Need],
  best: [Draft],
  gains: [Int],
  at: Int,
  allowed: Int,
  chosen: Int,
  draft: Draft,
  other: List<Int>,
) {
  require is_valid(supply), 0 <= at < supply.firings.size
  require every spares, each in best { is_best(supply, needs, each, at, spares) }
  require every extra, each in gains { each == gain(supply, needs, supply.firings[at], 1 + extra) }
  require is_best_step(best, gains, allowed, chosen, draft)
  require fits(other, at + 1, allowed)
  claim beats(supply, needs, draft.bottles_at, other)

  spec start = other[..at]
  spec extra = other[at] - 1
  spec rival = best[allowed - extra]
  spec base = best[allowed - chosen]
  prove beats(supply, needs, rival.bottles_at, start)
  prove is_ahead(draft.supplied, draft.closed, chosen, rival, gains[extra], extra)
  adds_gain(supply, needs, start, 1 + extra)
  adds_gain(supply, needs, base.bottles_at, 1 + chosen)
}

proof fn stays_best(
  supply: Supply,
  needs: [Need],
  best: [Draft],
  gains: [Int],
  at: Int,
  allowed: Int,
  draft: Draft,
) {
  require is_valid(supply), 0 <= at < supply.firings.size
  require every spares, each in best { is_best(supply, needs, each, at, spares) }
  require every extra, each in gains { each == gain(supply, needs, supply.firings[at], 1 + extra) }
  require is_best_step(best, gains, allowed, extra_of(draft), draft)
  claim is_best(supply, needs, draft, at + 1, allowed)

  spec chosen = extra_of(draft)
  adds_gain(supply, needs, best[allowed - chosen].bottles_at, 1 + chosen)
  prove every other: List<Int> {
    if fits(other, at + 1, allowed) { beats(supply, needs, draft.bottles_at, other) }
  } by {
    beats_one(supply, needs, best, gains, at, allowed, chosen, draft, other)
  }
}

// The spares that a draft gives its deepest firing.
spec fn extra_of(draft: Draft) -> Int { (draft.bottles_at.last() else 1) - 1 }

// ## No firing is overdrawn

// Of the demands that are supplied from `firing`, returns the one that's taken last.
spec fn last_supplied(
  supply: Supply,
  sharing: [Int],
  demands: [Demand],
  firing: Int,
  among: [Demand],
) -> Demand? {
  claim if result is some(last) {
    last.source == firing and gets_water(supply, sharing, demands, last)
  }

  claim every demand in among {
    if demand.source == firing and gets_water(supply, sharing, demands, demand) {
      result is some(last) and is_up_to(demand, last)
    }
  }

  demand = among.last() else return none
  rest = last_supplied(supply, sharing, demands, firing, among[..among.size - 1])
  if demand.source != firing or not gets_water(supply, sharing, demands, demand) { return rest }
  if rest is some(last) and is_up_to(demand, last) { rest } else { demand }
}

pub proof fn never_overdraws(supply: Supply, sharing: [Int], demands: [Demand], at: Int) {
  require is_valid(supply), is_sharing(supply, sharing), 0 <= at < sharing.size
  claim demands.sum(
    demand => if demand.source == supply.firings[at]
        and gets_water(supply, sharing, demands, demand) {
      demand.volume
    } else {
      0
    }
  ) <= sharing[at] * supply.bottle_ml

  spec firing = supply.firings[at]
  if last_supplied(supply, sharing, demands, firing, demands) is some(last) {
    prove volume_up_to(demands, last) <= sharing[at] * supply.bottle_ml
    sum_le(
      demands,
      demand => if demand.source == firing and gets_water(supply, sharing, demands, demand) {
        demand.volume
      } else {
        0
      },
      other => if is_up_to(other, last) { other.volume } else { 0 },
    )
  }
}
