import random
import ./fixtures { bridle_to, point, spot_at }

// Returns what the legs need if the beams carry nothing else.
fn needs_alone(bridle: Bridle, tolerance: Tolerance) -> List<Need> {
  needs(bridle, tolerance, Loads {})
}

test "gives each leg's length, tolerance, tension and share" {
  expect needs_alone(bridle_to([(-3000, 0, 4000), (8000, 0, 6000)]), 25) == [
    Need { length: 5000, shortest: 4975, longest: 5025, tension: 800, share: 500 },
    Need { length: 10_000, shortest: 9975, longest: 10_025, tension: 600, share: 500 },
  ]
}

test "a leg needs a piece, however wide the tolerance is" {
  expect needs_alone(bridle_to([(-3, 0, 4), (3, 0, 4)]), 25)[0].shortest == 1
}

test "refuses a spread past 120 degrees" {
  expect needs_alone(bridle_to([(-1732, 0, 1000), (1732, 0, 1000)]), 0).size == 2
  expect needs_alone(bridle_to([(-1733, 0, 1000), (1732, 0, 1000)]), 0) fails Refusal.too_wide(_)
}

test "refuses an apex that isn't below every spot" {
  expect needs_alone(
    bridle_to([(-100, 0, 4000), (3000, 0, each(0, -1))]),
    25,
  ) fails Refusal.not_below(1)
}

test "refuses three legs to one straight beam" {
  expect needs_alone(
    bridle_to([(-3000, 0, 4000), (500, 0, 4000), (3000, 0, 4000)]),
    25,
  ) fails Refusal.in_line
}

test "refuses an apex that a leg would have to push" {
  expect needs_alone(bridle_to([(3000, 0, 4000), (6000, 0, 4000)]), 25) fails Refusal.swings(
    point(3000, 0, -1000)
  )
  expect needs_alone(
    bridle_to([(-2000, 3000, 4000), (2000, 3000, 4000), (0, 6000, 4000)]),
    25,
  ) fails Refusal.swings(point(0, 3000, -1000))
}

test "a two-leg apex may be beside its spots by the tolerance, or by a millimeter" {
  expect needs_alone(bridle_to([(-3000, 25, 4000), (3000, 25, 4000)]), 25).size == 2
  expect needs_alone(bridle_to([(-3000, 26, 4000), (3000, 26, 4000)]), 25) fails Refusal.swings(
    point(0, 26, 0)
  )
  expect needs_alone(bridle_to([(-3000, 0, 4000), (3000, 1, 4000)]), 0).size == 2
}

test "a dead hang's tension and share are the whole load" {
  (drop, load) = (each(1, 4000, 500_000), each(1, 999, 1_000_000))
  expect needs_alone(bridle_to([(0, 0, drop)], load), 0)
    == [Need { length: drop, shortest: drop, longest: drop, tension: load, share: load }]
}

test "a dead hang may be beside its spot by the tolerance, or by a millimeter" {
  expect needs_alone(bridle_to([(0, 25, 4000)]), 25)[0].tension == 1000
  expect needs_alone(bridle_to([(0, 26, 4000)]), 25) fails Refusal.swings(point(0, 26, 0))
  expect needs_alone(bridle_to([(1, 0, 4000)]), 0)[0].tension == 1000
  expect needs_alone(bridle_to([(2, 0, 4000)]), 0) fails Refusal.swings(point(2, 0, 0))
}

test "a leg of three may carry the whole load, and no more" {
  load = each(1, 1000, 1_000_000)
  under = bridle_to([(3000, 0, 4000), (0, 3000, 4000), (0, 0, 4000)], load)
  expect needs_alone(under, 0).map(need => need.tension) == [0, 0, load]

  // Each leg is a hair more than three times as long as its drop.
  flat = bridle_to([(2830, 0, 1000), (-1415, 2450, 1000), (-1415, -2450, 1000)])
  expect needs_alone(flat, 0) fails Refusal.too_flat(0, 1001)
}

// The apex swings under the first beam. Rounding that leg's length and its drop apart adds 1 kg.
test "a leg that hangs straight down carries exactly the load, however short it is" {
  for drop in 5..100 {
    bridle = bridle_to([(1, 2, drop), (drop, 2, drop), (1, drop, drop)], load: 1_000_000)
    spots = bridle.spots.map(spot => spot_at(spot.beam.name, Point { ..spot.at, z: 400_000 }))
    raised = Bridle { ..bridle, apex: point(0, 0, 400_000 - drop), spots }
    expect needs_alone(raised, 25).map(need => need.tension) == [1_000_000, 0, 0]
  }
}

test "names the leg that makes a bridle too flat, wherever it's listed" {
  var points: List<(Int, Int, Int)> = [(-4000, 500, 900), (-4000, -500, 900)]
  at = each(0..3)
  points.insert(at, (900, 0, 1200))
  expect needs_alone(bridle_to(points), 0) fails Refusal.too_flat(at, 1070)
}

// Returns a distance of any order of magnitude.
fn any_distance(edit rng: random.Rng) -> Int { 1 + rng.below([3, 30, 3000, 500_000][rng.below(4)]) }

test "the most lopsided drawings are solved or refused, with no panic" {
  var rng = random.new(3), solved = 0
  for _ in 0..30_000 {
    points = List.filled_by(2 + rng.below(2), _ => {
      (x, y, z) = (any_distance(edit rng), any_distance(edit rng), any_distance(edit rng))
      (x * (rng.below(3) - 1), y * (rng.below(3) - 1), z)
    })

    found = needs_alone(bridle_to(points), 25) catch refusal {
      expect refusal != :unsolved
      continue
    }

    expect found.sum(need => need.tension) >= 1000
    solved += 1
  }

  expect solved > 3000
}

// The spots are from a millimeter to a few meters from one place or one line.
test "in a drawing that passes, a leg that's 1 mm short moves under a quarter of the load" {
  var rng = random.new(21), passed = 0
  for _ in 0..3000 {
    gap = 1 + rng.below([10, 100, 1000, 3000][rng.below(4)])
    drops = List.filled_by(3, _ => 6000 + rng.below(6000))
    (back, reach) = (rng.below(gap), 1000 + rng.below(5000))
    bridle = if rng.below(2) == 0 {
      bridle_to([(0, gap - back, drops[0]), (0, -back, drops[1])])
    } else {
      bridle_to([(0, gap - back, drops[0]), (-reach, -back, drops[1]), (reach, -back, drops[2])])
    }

    lengths = needs_alone(bridle, 0).map(need => need.length) catch _ { continue }
    for short in 0..lengths.size {
      var shorter = copy lengths
      shorter[short] -= 1
      (before, after) = (tensions_on(bridle, lengths), tensions_on(bridle, shorter))
      for leg, tension in after { expect tension - before[leg] < bridle.load / 4 }
    }

    passed += 1
  }

  expect passed > 500
}

fn tensions_on(bridle: Bridle, lengths: [Int]) -> List<Int> {
  rest = balance.find(bridle.spots, lengths.map(length => length * length))
  forces.in_legs(rest.strands, bridle.load).map(force => force.tension)
}

// The beams are level, and make a right angle, so each pull is the load times a simple fraction.
// The second is a whole number, and the other two end in a half.
test "a pull that's a whole number is counted as that, in any order of the legs" {
  var rng = random.new(29)
  (step, kilograms) = (each(1, 10, 400), each(1, 11, 9999))
  for _ in 0..300 {
    (x, y) = (1 + 2 * rng.below(40), 2 + 2 * rng.below(40))
    (far, height) = (rng.below(600_000) - 400_000, step * (150 + rng.below(500)))
    var legs = [
      (point(far, far, far + height), (200 - x - y) * kilograms),
      (point(far, far + 200 * step, far + height), y * kilograms),
      (point(far + 200 * step, far, far + height), x * kilograms),
    ]
    rng.shuffle(edit legs)
    bridle = Bridle {
      name: "M",
      apex: point(far + x * step, far + y * step, far),
      load: 100 * kilograms,
      spots: legs.map(((at, _)) => spot_at("{at}", at)),
    }

    pulls = forces.in_legs(as_drawn(bridle).strands, bridle.load)
    for leg, (_, halves) in legs { expect (2 * pulls[leg].upward - halves).abs() <= 1 }
  }
}
