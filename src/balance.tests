import random
import ./fixtures { point, spots_at }

// The third leg is a millimeter too long, so it's slack.
const squares: List<Int> = [5000 * 5000, 5000 * 5000, 5001 * 5001]

fn roof() -> Spots {
  spots_at([(-3000, 0, 4000), (3000, 0, 4000), (0, 3000, 4000)])
}

// Returns a balance on the legs in `squares` that has this apex, in millimeters, and these pull
// factors.
fn guess(apex: (F64, F64, F64), factors: [Int]) -> Balance {
  at = Offset { x: span(apex.0), y: span(apex.1), z: span(apex.2) }
  strands = List.filled_by(3, leg => Strand {
    to_beam: at.to(roof()[leg].at),
    length: squares[leg].isqrt() * millimeter,
    pull_factor: factors[leg],
  })

  Balance { apex: at, spread: 0.0, strands }
}

test "finds where the legs hang, and which is slack" {
  balance = find(roof(), squares)
  expect balance.apex.nearest_point() == point(0, 0, 0)
  expect balance.strands.map(strand => strand.pull_factor)
    == [whole_factor / 2, whole_factor / 2, 0]
}

test "the check turns down a wrong apex, and wrong pull factors" {
  expect guess((0.0, 0.0, 0.0), [1, 1, 0]).passes_check(roof(), squares)
  wrong = each(
    guess((0.0, 0.0, 0.002), [1, 1, 0]),   // Legs that pull aren't taut.
    guess((0.0, 0.0, -0.002), [1, 1, 0]),  // They're stretched.
    guess((0.0, 0.002, 0.0), [1, 1, 0]),   // It would swing back.
    guess((0.0, 0.0, 8000.0), [1, 1, 0]),  // It's upside down, so the legs hold nothing up.
    guess((0.0, 0.0, 0.0), [99_999, 100_000, 0]),
    guess((0.0, 0.0, 0.0), [whole_factor, whole_factor, 1]),  // The slack leg pulls.
    guess((0.0, 0.0, 0.0), [0, 0, 0]),
  )
  expect not wrong.passes_check(roof(), squares)
}

test "the check turns down legs of other lengths" {
  other: List<Int> = [5000 * 5000, 5000 * 5000, 5002 * 5002]
  expect not find(roof(), other).passes_check(roof(), squares)
}

test "half a millimeter is rounded away from zero" {
  half = millimeter / 2
  expect Offset { x: half, y: -half, z: half - 1 }.nearest_point() == point(1, -1, 0)
}

// Every leg reaches the wanted apex, so they do meet.
test "the solver's answer passes the check, at any size and anywhere in the arena" {
  var rng = random.new(8)
  (width, depth) = (each(10, 10_000, 500_000), each(10, 10_000, 500_000))
  (height, spare) = (each(10, 10_000, 500_000), each(1, 3, 300, 1_000_000))
  for _ in 0..300 {
    (x, y, z) = (rng.below(500_000) - 250_000, rng.below(500_000) - 250_000, -rng.below(500_000))
    spots = spots_at(List.filled_by(2 + rng.below(2), _ => {
      (
        x + rng.below(width) - width / 2,
        y + rng.below(depth) - depth / 2,
        z + 1 + rng.below(height),
      )
    }))

    if geometry.is_in_line(spots, leg_length: 0) { continue }

    drawn = spots.map(spot => Int(geometry.square(point(x, y, z), spot.at)))
    built = drawn.map(square => (square.isqrt() + 1 + rng.below(spare)).pow(2))
    expect find(spots, drawn) succeeds
    expect find(spots, built) succeeds
  }
}

test "a wild answer from the solver is turned down, with no panic" {
  expect span(each(4_000_001.0, -4_000_001.0, F64.infinity(), F64(-1).sqrt())) fails :unsolved
  expect Offset { x: span(-4_000_000.0), y: 0, z: 0 }.to(point(500_000, 0, 0)).x == max_span
}
