import random
import ./fixtures { point, point_beam, straight_beam }
import ./placement_model

fn places(apex: (Int, Int), beams: [Beam]) -> List<(Int, Int, Int)> {
  target_places(apex, beams.map(beam => Target.beam(beam)))
}

fn target_places(apex: (Int, Int), targets: [Target]) -> List<(Int, Int, Int)> {
  find_spots(point(apex.0, apex.1, 0), targets).map(spot => (spot.at.x, spot.at.y, spot.at.z))
}

fn halfway(beam: Beam) -> Target { :spot(Spot(beam, Fraction { part: 1, whole: 2 }, "half")) }

test "a leg takes its beam's nearest spot as seen from above, which may be an end" {
  low = (0, 0, 5000)
  high = (8000, 0, 9000)
  beam = each(straight_beam(low, high), straight_beam(high, low))
  expect places((2000, 700), [beam]) == [(2000, 0, 6000)]
  expect places((-1, 700), [beam]) == [low]
  expect places((9000, -700), [beam]) == [high]
}

test "a point has only one spot" {
  expect places((2000, 700), [point_beam("A", point(1, 2, 3))]) == [(1, 2, 3)]
}

test "a spot is rounded only once it's found, and halves go upward" {
  expect places((0, 5), [straight_beam((0, 0, 0), (10, 10, 10))]) == [(3, 3, 3)]
  expect places((0, -5), [straight_beam((0, 0, 0), (-10, -10, -10))]) == [(-2, -2, -2)]

  // At the rounded spot, this beam would be 3000 mm high.
  expect places((0, 5), [straight_beam((0, 0, 0), (10, 10, 10_000))]) == [(3, 3, 2500)]
}

test "each of three legs takes its nearest spot" {
  beams = [
    straight_beam((-9000, -3000, 5000), (9000, -3000, 5000)),
    straight_beam((0, 4000, 5000), (4000, 0, 5000)),
    straight_beam((0, 4000, 5000), (-4000, 0, 5000)),
  ]
  expect places((0, 0), beams) == [(0, -3000, 5000), (2000, 2000, 5000), (-2000, 2000, 5000)]
}

test "the second of two legs goes where the line through the apex crosses its beam" {
  first = point_beam("A", point(0, 0, 5000))
  second = straight_beam((6000, 0, 5000), (6000, 3000, 8000))
  expect places((4000, 1000), [first, second]) == [(0, 0, 5000), (6000, 1500, 6500)]
  expect places((4000, 1000), [second, first]) == [(6000, 1500, 6500), (0, 0, 5000)]

  // An end counts, but a crossing that's just past it or behind the apex doesn't.
  expect places((4000, 2000), [first, second])[1] == (6000, 3000, 8000)
  expect places((4000, 2001), [first, second])[1] == (6000, 2001, 7001)
  expect places((8000, 2000), [first, second])[1] == (6000, 2000, 7000)
}

test "both legs take their nearest spots if the line runs along the beam" {
  beams = [
    straight_beam((-9000, 0, 5000), (-2000, 0, 5000)),
    straight_beam((9000, 0, 5000), (3000, 0, 5000)),
  ]
  expect places((0, 0), beams) == [(-2000, 0, 5000), (3000, 0, 5000)]
}

// From the rounded spot, the line would cross at -4492 3000.
test "the line starts from the first leg's exact spot" {
  beams = [straight_beam((0, 0, 9), (10, 10, 9)), straight_beam((-9000, 3000, 9), (9000, 3000, 9))]
  expect places((0, 5), beams) == [(3, 3, 9), (-2995, 3000, 9)]
}

test "a leg to a named spot doesn't slide, even if the line through the apex crosses its beam" {
  first = Target.beam(point_beam("A", point(0, 0, 5000)))
  named = halfway(straight_beam((6000, -3000, 5000), (6000, 3000, 8000)))
  expect target_places((4000, 1000), [named]) == [(6000, 0, 6500)]
  expect target_places((4000, 1000), [first, named]) == [(0, 0, 5000), (6000, 0, 6500)]
  expect target_places((4000, 1000), [named, first]) == [(6000, 0, 6500), (0, 0, 5000)]
}

// Before it's rounded, this spot is the one in the test of exact spots, at 2.5 2.5.
test "the line starts from a named spot's rounded coordinates, as it does from a point" {
  named = halfway(straight_beam((0, 0, 9), (5, 5, 9)))
  other = Target.beam(straight_beam((-9000, 3000, 9), (9000, 3000, 9)))
  expect target_places((0, 5), [named, other]) == [(3, 3, 9), (-4492, 3000, 9)]
  expect target_places((0, 5), [other, named]) == [(-4492, 3000, 9), (3, 3, 9)]
}

// Puts a named spot in place of some of the straight beams, and gives the model a point there.
fn expect_named_spots_to_act_as_points(apex: Site, beams: [Beam], edit rng: random.Rng) {
  var targets = beams.map(beam => Target.beam(beam)), with_points = copy beams
  for leg, beam in beams {
    if not beam.is_straight() or rng.below(2) == 0 { continue }
    expect length_of(beam) == placement_model.length(beam)
    along = rng.below(length_of(beam) + 1)
    targets[leg] = :spot(named_spot("N", beam, along))
    with_points[leg] = point_beam("N", placement_model.named_spot(beam, along))
  }

  expect find_spots(apex, targets).map(spot => spot.at) == placement_model.spots(apex, with_points)
}

// A small grid is full of ties, ends and parallels. A step of 250,000 reaches the arena's corners.
test "the spots are those of a model in exact fractions" {
  var rng = random.new(21), naming_rng = random.new(22)
  (reach, step) = each((2, 1), (6, 1), (2, 250_000), (500_000, 1))
  for _ in 0..3000 {
    sites = List.filled_by(7, _ => {
      [x, y, z] = List.filled_by(3, _ => (rng.below(2 * reach + 1) - reach) * step) else never
      point(x, y, z)
    })

    beams = List.filled_by([1, 2, 2, 2, 3][rng.below(5)], at => {
      (from, to) = (sites[2 * at], sites[2 * at + 1])
      is_point = rng.below(5) == 0 or (from.x == to.x and from.y == to.y)
      Beam { name: "B{at}", from, to: if is_point { from } else { to } }
    })

    expect find_spots(sites[6], beams.map(beam => Target.beam(beam))).map(spot => spot.at)
      == placement_model.spots(sites[6], beams)
    expect_named_spots_to_act_as_points(sites[6], beams, edit naming_rng)
  }
}
