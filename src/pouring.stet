// Who draws how much from each bottle of a cast that has a budget.
import ./budget { BottleSize, Volume }
import ./casts { CastView }
import ./requests { RequestView }

pub data Draw { request: RequestView, ml: Volume }
pub data Bottle { depth: Int, draws: List<Draw>, left_ml: Int }

// ## The rules

spec fn total(draws: [Draw]) -> Int { draws.sum(draw => draw.ml) }

spec fn share_of(id: Int, draws: [Draw]) -> Int {
  draws.sum(draw => if draw.request.id.value == id { draw.ml } else { 0 })
}

spec fn given_to(id: Int, closed: [Bottle]) -> Int {
  closed.sum(bottle => share_of(id, bottle.draws))
}

spec fn is_supplied_from(request: RequestView, depth: Int) -> Bool {
  request.is_supplied == true and request.source_dm == depth
}

// It gives no more than it holds, and only to requests that are supplied from its depth.
spec fn is_honest(bottle: Bottle, bottle_ml: Int, asked: [RequestView]) -> Bool {
  bottle.left_ml >= 0
    and total(bottle.draws) + bottle.left_ml == bottle_ml
    and are_from(bottle.draws, bottle.depth, asked)
}

spec fn are_from(draws: [Draw], depth: Int, asked: [RequestView]) -> Bool {
  every draw in draws {
    asked.has(draw.request) and is_supplied_from(draw.request, depth)
  }
}

spec fn promised_at(depth: Int, asked: [RequestView]) -> Int {
  asked.sum(request => if is_supplied_from(request, depth) { request.volume_ml } else { 0 })
}

// What's proved of a cast as it's saved: its firings differ, and each has the water it promised.
spec fn has_enough(planned: CastView, bottle_ml: Int, asked: [RequestView]) -> Bool {
  (firings, bottles_at) = (planned.firings_dm.value, planned.bottles_at.value)
  bottles_at.size == firings.size
    and (every j in 0..firings.size {
      every i in 0..j { firings[i] < firings[j] }
    })
    and every at in 0..firings.size {
      bottles_at[at] >= 1 and promised_at(firings[at], asked) <= bottles_at[at] * bottle_ml
    }
}

// The volume of the request that has this id, if it's supplied from one of `firings`.
spec fn owed_to(id: Int, firings: [Int], asked: [RequestView]) -> Int {
  asked.sum(request => {
    if request.id.value == id and (any depth in firings { is_supplied_from(request, depth) }) {
      request.volume_ml
    } else {
      0
    }
  })
}

// ## Pouring

// Returns each bottle that's closed, deepest first.
pub fn bottles(planned: CastView, bottle_ml: BottleSize, asked: [RequestView]) -> List<Bottle> {
  claim every bottle in result { is_honest(bottle, bottle_ml, asked) }
  claim if has_enough(planned, bottle_ml, asked) { result.size == planned.bottles_at.value.sum() }
  claim every id: Int {
    if has_enough(planned, bottle_ml, asked) {
      given_to(id, result) == owed_to(id, planned.firings_dm.value, asked)
    }
  }

  var closed = List<Bottle>()
  for at, depth in reverse planned.firings_dm.value {
    // Everyone who is supplied from the firings that are done has had all their water.
    invariant every id: Int {
      if has_enough(planned, bottle_ml, asked) {
        given_to(id, closed) == owed_to(id, planned.firings_dm.value[at..], asked)
      }
    }

    prove every id: Int {
      if has_enough(planned, bottle_ml, asked) {
        owed_to(id, planned.firings_dm.value[at..], asked)
          == owed_to(id, planned.firings_dm.value[at + 1..], asked) + owed_to(id, [depth], asked)
      }
    } by {
      adds_firing(id, planned.firings_dm.value, at, asked)
    }

    closed += pour(line_at(depth, asked), depth, planned.bottles_at.value[at], bottle_ml)
  }

  closed
}

proof fn adds_firing(id: Int, firings: [Int], at: Int, asked: [RequestView]) {
  require 0 <= at < firings.size, every i in at + 1..firings.size { firings[at] < firings[i] }
  claim owed_to(id, firings[at..], asked)
    == owed_to(id, firings[at + 1..], asked) + owed_to(id, [firings[at]], asked)
}

// Returns the whole volume of each request that's supplied from `depth`, in drawing order.
fn line_at(depth: Int, asked: [RequestView]) -> List<Draw> {
  claim are_from(result, depth, asked) and total(result) == promised_at(depth, asked)
  claim every id: Int { share_of(id, result) == owed_to(id, [depth], asked) }

  asked
    .filter(request => request.is_supplied == true and request.source_dm == depth)
    .sorted_by(request => (request.volume_ml, request.id.value))
    .map(request => Draw { request, ml: request.volume_ml })
}

// Returns the bottles of one firing.
fn pour(line: [Draw], depth: Int, count: Int, bottle_ml: BottleSize) -> List<Bottle> {
  claim result.size == max(count, 0)
  claim every bottle in result { is_poured(bottle, depth, bottle_ml, line) }
  claim every id: Int {
    if total(line) <= count * bottle_ml { given_to(id, result) == share_of(id, line) }
  }

  var poured = List<Bottle>(), waiting = copy line
  for done in 0..count {
    invariant poured.size == done and are_among(waiting, line)
    invariant total(waiting) == max(total(line) - done * bottle_ml, 0)
    invariant every id: Int {
      given_to(id, poured) + share_of(id, waiting) == share_of(id, line)
    }

    poured.push(pour_one(edit waiting, depth, bottle_ml))
  }

  poured
}

spec fn are_among(draws: [Draw], line: [Draw]) -> Bool {
  every draw in draws {
    any owed in line { owed.request == draw.request }
  }
}

spec fn is_poured(bottle: Bottle, depth: Int, bottle_ml: Int, line: [Draw]) -> Bool {
  bottle.depth == depth
    and bottle.left_ml >= 0
    and total(bottle.draws) + bottle.left_ml == bottle_ml
    and are_among(bottle.draws, line)
}

// Serves those who are waiting from one full bottle, and leaves what they're still owed.
fn pour_one(edit waiting: List<Draw>, depth: Int, bottle_ml: BottleSize) -> Bottle {
  claim is_poured(result, depth, bottle_ml, old waiting) and are_among(waiting, old waiting)
  claim total(waiting) == max(total(old waiting) - bottle_ml, 0)
  claim every id: Int {
    share_of(id, result.draws) + share_of(id, waiting) == share_of(id, old waiting)
  }

  var draws = List<Draw>(), still_waiting = List<Draw>(), left_ml: Int = bottle_ml
  for at, owed in waiting {
    invariant left_ml >= 0 and total(draws) + left_ml == bottle_ml
    invariant total(draws) + total(still_waiting) == total(waiting[..at])

    // Nobody is left waiting while the bottle has water.
    invariant left_ml == 0 or total(still_waiting) == 0
    invariant every id: Int {
      share_of(id, draws) + share_of(id, still_waiting) == share_of(id, waiting[..at])
    }

    ml = min(owed.ml, left_ml)
    if ml > 0 or owed.ml == 0 { draws.push(Draw { request: owed.request, ml }) }
    if ml < owed.ml {
      still_waiting.push(Draw { request: owed.request, ml: owed.ml - ml })
    }

    left_ml -= ml
  }

  waiting = still_waiting
  Bottle { depth, draws, left_ml }
}
