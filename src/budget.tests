import random
import ./model

test "the source is the nearest firing, or the deeper of two that are equally near" {
  expect [0, 1499, 1500, 2000, 9000].map(depth => source([1000, 2000], depth))
    == [1000, 1000, 2000, 2000, 2000]
}

// Each is a source and a volume, oldest first.
fn demands_for(asked: [(Int, Int)]) -> List<Demand> {
  List.filled_by(asked.size, at => Demand { source: asked[at].0, volume: asked[at].1, serial: at })
}

fn shared_out(firings: List<Int>, bottles: Bottles, asked: [(Int, Int)]) -> List<Int> {
  share(Supply { firings, bottles, bottle_ml: 10 }, demands_for(asked))
}

test "each firing closes a bottle, and a spare is closed only if it helps" {
  expect shared_out([], 24, []) == []
  expect shared_out([1, 2], 24, [(1, 0), (2, 10)]) == [1, 1]
  expect shared_out([1, 2], 3, [(1, 25), (2, 5)]) == [1, 1]
  expect shared_out([1, 2], 2, [(1, 11), (1, 11), (2, 999)]) == [1, 1]
}

test "spares go where they supply the most, even if the first of them supplies nobody" {
  expect shared_out([1, 2], 5, [(1, 20), (1, 20), (2, 11), (2, 40)]) == [2, 2]
  expect shared_out([1, 2], 4, [(1, 10), (1, 10), (1, 10), (2, 11)]) == [2, 2]
  expect shared_out([1, 2], 4, [(1, 25), (2, 0)]) == [3, 1]
}

test "of sharings that tie, the one with the most at the deepest firings wins" {
  expect shared_out([1, 2, 3], 4, [(1, 11), (2, 11), (3, 11)]) == [1, 1, 2]
  expect shared_out([1, 2, 3], 5, [(1, 11), (2, 11), (3, 11)]) == [1, 2, 2]
  expect shared_out([1, 2, 3], 4, [(1, 11), (2, 11), (3, 1)]) == [1, 2, 1]
}

test "the largest numbers fit" {
  demands = demands_for(List.filled(500, (1, 1_000_000)))
  expect share(Supply { firings: [1], bottles: 64, bottle_ml: 100_000 }, demands) == [60]
  expect share(Supply { firings: [1], bottles: 64, bottle_ml: 1 }, demands) == [1]
}

fn expect_as_modeled(supply: Supply, demands: [Demand]) {
  orders = demands.map(demand => model.Order { source: demand.source, volume: demand.volume })
  bottles_at = share(supply, demands.reversed())
  expect bottles_at == model.share(orders, supply.firings, supply.bottles, supply.bottle_ml)

  taken = model.all_taken(orders, supply.firings, bottles_at, supply.bottle_ml)
  for at, demand in demands {
    expect is_supplied(supply, bottles_at, demands, demand) == taken.has(at)
  }
}

test "it shares and supplies as the plain model does" (seed: u64) {
  var rng = random.new(seed)
  firings = List.filled_by(1 + rng.below(4), at => at)
  supply = Supply { firings, bottles: firings.size + rng.below(7), bottle_ml: 1 + rng.below(6) }
  demands = List.filled_by(rng.below(14), serial => Demand {
    source: firings.get(rng.below(firings.size + 1)),
    volume: rng.below(9),
    serial,
  })

  expect_as_modeled(supply, demands)
}

test "it agrees with the plain model for every four requests at three firings" {
  choices = [0, 1, 2].flat_map(firing => [0, 1, 3, 5].map(volume => (firing, volume)))
  supply = Supply { firings: [0, 1, 2], bottles: each(3..7), bottle_ml: 2 }
  for i, first in choices {
    for j, second in choices[..=i] {
      for k, third in choices[..=j] {
        for fourth in choices[..=k] {
          expect_as_modeled(supply, demands_for([first, second, third, fourth]))
        }
      }
    }
  }
}
