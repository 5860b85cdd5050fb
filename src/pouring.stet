// Who draws how much from each bottle of a cast that has a budget.
import ./budget { BottleSize, Volume }
import ./casts { CastView }
import ./requests { RequestView }

pub data Draw { request: RequestView, ml: Volume }
pub data Bottle { depth: Int, draws: List<Draw>, left_ml: Int }

// Returns each bottle that's closed, deepest first.
pub fn bottles(planned: CastView, bottle_ml: BottleSize, asked: [RequestView]) -> List<Bottle> {
  var closed = List<Bottle>()
  for at, depth in reverse planned.firings_dm.value {
    closed += pour(line_at(depth, asked), depth, planned.bottles_at.value[at], bottle_ml)
  }

  closed
}

// Returns the whole volume of each request that's supplied from `depth`, in drawing order.
fn line_at(depth: Int, asked: [RequestView]) -> List<Draw> {
  asked
    .filter(request => request.is_supplied == true and request.source_dm == depth)
    .sorted_by(request => (request.volume_ml, request.id.value))
    .map(request => Draw { request, ml: request.volume_ml })
}

// Returns the bottles of one firing.
fn pour(line: [Draw], depth: Int, count: Int, bottle_ml: BottleSize) -> List<Bottle> {
  var poured = List<Bottle>(), waiting = copy line
  for _ in 0..count { poured.push(pour_one(edit waiting, depth, bottle_ml)) }
  poured
}

// Serves those who are waiting from one full bottle, and leaves what they're still owed.
fn pour_one(edit waiting: List<Draw>, depth: Int, bottle_ml: BottleSize) -> Bottle {
  var draws = List<Draw>(), still_waiting = List<Draw>(), left_ml: Int = bottle_ml
  for owed in waiting {
    ml = min(owed.ml, left_ml)
    if ml > 0 or owed.ml == 0 { draws.push(Draw { request: owed.request, ml }) }
    if ml < owed.ml {
      still_waiting.push(Draw { request: owed.request, ml: owed.ml - ml })
    }

    left_ml -= ml
  }

  waiting = still_waiting
  Bottle { depth, draws, left_ml }
}
