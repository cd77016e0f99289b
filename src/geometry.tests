import ./fixtures { point, spot_at, spots_at }

const origin = Point { x: 0, y: 0, z: 0 }

test "a distance is rounded to the nearest millimeter" {
  expect distance(origin, point(3000, 0, -4000)) == 5000
  expect distance(origin, point(1, 1, 0)) == 1
  expect distance(origin, point(1, 1, 1)) == 2
  expect distance(point(-500_000, -500_000, -500_000), point(500_000, 500_000, 500_000))
    == 1_732_051
}

test "exactly 120 degrees is allowed, and a millimeter more isn't" {
  exact = spots_at([(100_000, 100_000, 0), (-100_000, 0, 100_000)])
  expect (spread(vector(origin), exact) - 120.0).abs() < 1e-9
  expect not is_too_wide(origin, exact)
  expect is_too_wide(origin, spots_at([(100_000, 100_000, 0), (-100_000, 0, 99_999)]))
}

test "legs of 3 and 5 across a span of 7 are at exactly 120 degrees" {
  spots = spots_at([(0, 0, 0), (7000, 0, 0)])
  expect not are_lengths_too_wide([3000, 5000], spots)
  expect are_lengths_too_wide([3000, 4999], spots)
}

test "the spread of three legs is that of the widest pair" {
  left = (-2000, 0, 1000)
  right = (2000, 0, 1000)
  up = (0, 500, 1000)
  spots = spots_at(each([left, right, up], [left, up, right], [up, left, right]))
  expect spread(vector(origin), spots).to_fixed(1) == "126.9"
  expect is_too_wide(origin, spots)
}

test "the exact test agrees with the measured angle" (apex: Point, a: rig.Site, b: rig.Site) {
  spots = [spot_at("A", a), spot_at("B", b)]
  degrees = spread(vector(apex), spots)
  if apex != a and apex != b and (degrees - 120.0).abs() > 1e-9 {
    expect is_too_wide(apex, spots) == (degrees > 120.0)
  }
}

test "finds spots that are in line, seen from above" {
  expect is_in_line(spots_at([(5, 5, 9000), (5, 5, 7000)]), 59)
  expect not is_in_line(spots_at([(5, 5, 9000), (8, 5, 9000)]), 59)
  expect is_in_line(spots_at([(0, 0, 9000), (1000, 333, 8000), (3000, 1000, 9000)]), 59)
  expect not is_in_line(spots_at([(0, 0, 9000), (1000, 3, 9000), (3000, 0, 9000)]), 59)
}

test "the limit is a twentieth of the leg, fraction included, or 2 mm if that's more" {
  expect is_in_line(spots_at([(0, 0, 9), (2, 0, 9)]), each(1, 40))
  expect not is_in_line(spots_at([(0, 0, 9), (2, 1, 9)]), each(1, 44))
  expect is_in_line(spots_at([(0, 0, 9), (2, 1, 9)]), 45)

  left = (0, 0, 9)
  middle = (6000, 500, 9)
  right = (9000, 0, 9)
  spots = spots_at(each([left, middle, right], [middle, left, right], [left, right, middle]))
  expect is_in_line(spots, 10_000) and not is_in_line(spots, 9999)
  expect not is_in_line(spots_at([left]), 10_000)
}
