import random
import ./model

fn window(depth: Decimeters, tolerance: Decimeters = 0) -> Window { Window { depth, tolerance } }

fn cast_with(bottles: Bottles, spacing: Spacing = 10) -> Limits {
  Limits { bottom: 1000, margin: 100, spacing, bottles }
}

test "nothing is fired unless it covers a request" {
  expect plan(cast_with(24), []) == []
  expect plan(cast_with(24), [window(901), window(5000, 100)]) == []
  expect plan(Limits { ..cast_with(24), margin: 1001 }, [window(0, 2000)]) == []
}

test "a firing may be at the surface, at the margin, or exactly the spacing from another" {
  expect plan(cast_with(24), [window(900), window(0), window(10)]) == [0, 10, 900]
  expect plan(cast_with(24), [window(950, 50)]) == [900]
  expect plan(cast_with(24), [window(100), window(109)]) == [100]
}

test "a scarce bottle goes where it covers the most" {
  expect plan(cast_with(1), [window(100), window(500), window(510, 10)]) == [500]
}

test "the most popular depth is passed over if two others cover more" {
  windows = [
    window(100),
    window(150, 50),
    window(150, 50),
    window(250, 50),
    window(250, 50),
    window(300),
  ]
  expect plan(cast_with(2), windows) == [100, 300]
}

test "the spacing can force a firing that's at neither a window's edge nor its middle" {
  expect plan(cast_with(3), [window(100), window(112, 7), window(120)]) == [100, 110, 120]
}

test "a lone request gets the depth that it named" {
  expect plan(cast_with(24), [window(20, 50), window(500, 50)]) == [20, 500]
}

test "a shared firing is in the middle of what its requests have in common" {
  expect plan(cast_with(24), [window(500, 50), window(560, 30)]) == [540]
}

test "a firing stops short of the middle at the margin, or at the spacing from the next" {
  expect plan(cast_with(24), [window(920, 50)]) == [900]
  expect plan(cast_with(24, spacing: 30), [window(490, 15), window(510)]) == [480, 510]
}

test "the largest numbers fit" {
  limits = Limits { bottom: max_depth, margin: 0, spacing: max_depth, bottles: max_bottles }
  expect plan(limits, [window(0), window(max_depth), window(max_depth, max_depth)])
    == [0, max_depth]
}

// ## A plain model
// It's written from the spec's words, and tries every plan for a very shallow cast.

type Shallow = Int where 0 <= it <= 16
type Few = Int where 1 <= it <= 5
type Slack = Int where 0 <= it <= 4

fn count_covered(windows: [Window], firings: [Int]) -> Int {
  windows.count(each => firings.any(firing => (firing - each.depth).abs() <= each.tolerance))
}

// Returns the best score of any plan that begins with `firings`. More requests are better, and then
// fewer bottles.
fn best_score(limits: Limits, windows: [Window], firings: List<Int>) -> (Int, Int) {
  var best = (count_covered(windows, firings), -firings.size)
  if firings.size == limits.bottles { return best }
  for depth in 0..=limits.bottom - limits.margin {
    if firings.all(firing => depth - firing >= limits.spacing) {
      score = best_score(limits, windows, firings + [depth])
      if score > best { best = score }
    }
  }

  best
}

test "it does as well as trying every plan" (
  bottom: Shallow,
  margin: Slack,
  spacing: Few,
  bottles: Few,
  requests: [(Shallow, Slack)],
) {
  limits = Limits { bottom, margin, spacing, bottles }
  windows = requests.map(((depth, tolerance)) => window(depth, tolerance))
  firings = plan(limits, windows)

  expect firings.all(firing => 0 <= firing <= bottom - margin)
  for at in 1..firings.size { expect firings[at] - firings[at - 1] >= spacing }
  expect (count_covered(windows, firings), -firings.size) == best_score(limits, windows, [])
}

test "the order of the requests doesn't matter" (
  spacing: Few,
  bottles: Few,
  requests: [(Shallow, Slack)],
) {
  windows = requests.map(((depth, tolerance)) => window(depth, tolerance))
  limits = cast_with(bottles, spacing)
  expect plan(limits, windows) == plan(limits, windows.reversed())
}

// ## Ties and placement

test "of two plans that tie, the one whose deepest firing can be shallowest wins" {
  expect plan(cast_with(1), [window(500), window(100)]) == [100]

  // Both plans end at 500, so the firing above decides.
  expect plan(cast_with(2), [window(300), window(500), window(200), window(500)]) == [200, 500]
}

test "a firing is placed among all the requests that it serves, even those that have another" {
  windows = [window(50, 50), window(170, 130), window(200)]
  expect plan(cast_with(24), windows) == [70, 200]
}

type Wide = Int where 0 <= it <= 9
type Handful = List<(Shallow, Wide)> where it.size <= 8

test "it chooses and places the same plan as the plain model" (
  bottom: Shallow,
  margin: Slack,
  spacing: Few,
  bottles: Few,
  requests: Handful,
) {
  limits = Limits { bottom, margin, spacing, bottles }
  windows = requests.map(((depth, tolerance)) => window(depth, tolerance))
  expect plan(limits, windows) == model.plan(limits, windows)
}

test "it agrees with the plain model for every three requests in a tiny cast" {
  choices = [0, 1, 2, 3, 4, 5, 6, 7].flat_map(depth => [0, 1, 3].map(slack => window(depth, slack)))
  limits = Limits { bottom: 7, margin: 1, spacing: each(1, 2, 3), bottles: each(1, 2, 3) }
  for i, first in choices {
    for j, second in choices[..=i] {
      for third in choices[..=j] {
        windows = [first, second, third]
        expect plan(limits, windows) == model.plan(limits, windows)
      }
    }
  }
}

test "in a crowded cast, only the margin or the spacing keeps a firing from its middle" (
  seed: u64,
) {
  var rng = random.new(seed)
  limits = Limits {
    bottom: 400,
    margin: 20,
    spacing: 1 + rng.below(30),
    bottles: 1 + rng.below(24),
  }

  windows = List.filled_by(40, _ => window(rng.below(420), rng.below(1 + rng.below(80))))
  firings = plan(limits, windows)
  for at, firing in firings {
    middle = model.middle(windows, firing)
    if firing < middle { expect firing == 380 or firings.has(firing + limits.spacing) }
    if firing > middle { expect at > 0 and firing == firings[at - 1] + limits.spacing }
  }
}
