import ./fixtures { point, point_beam, straight_beam }

fn places(apex: (Int, Int), beams: [Beam]) -> List<(Int, Int, Int)> {
  find_spots(point(apex.0, apex.1, 0), beams).map(spot => (spot.at.x, spot.at.y, spot.at.z))
}

test "a leg takes its beam's nearest spot as seen from above, which may be an end" {
  low = (0, 0, 5000)
  high = (8000, 0, 9000)
  beam = each(straight_beam(low, high), straight_beam(high, low))
  expect places((2000, 700), [beam]) == [(2000, 0, 6000)]
  expect places((-1, 700), [beam]) == [low]
  expect places((9000, -700), [beam]) == [high]
}

test "a point has only one spot" {
  expect places((2000, 700), [point_beam("A", point(1, 2, 3))]) == [(1, 2, 3)]
}

test "a spot is rounded only once it's found, and halves go upward" {
  expect places((0, 5), [straight_beam((0, 0, 0), (10, 10, 10))]) == [(3, 3, 3)]
  expect places((0, -5), [straight_beam((0, 0, 0), (-10, -10, -10))]) == [(-2, -2, -2)]

  // At the rounded spot, this beam would be 3000 mm high.
  expect places((0, 5), [straight_beam((0, 0, 0), (10, 10, 10_000))]) == [(3, 3, 2500)]
}

test "each of three legs takes its nearest spot" {
  beams = [
    straight_beam((-9000, -3000, 5000), (9000, -3000, 5000)),
    straight_beam((0, 4000, 5000), (4000, 0, 5000)),
    straight_beam((0, 4000, 5000), (-4000, 0, 5000)),
  ]
  expect places((0, 0), beams) == [(0, -3000, 5000), (2000, 2000, 5000), (-2000, 2000, 5000)]
}
