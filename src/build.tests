import ./fixtures { bridle_to, even_bridle, point, stock_of }

fn legs_of(lengths: [Int], rating: Int = 9000) -> List<Leg> {
  lengths.map(length => Leg { needed: length, counts: [1], length, rating })
}

fn hang_anywhere(bridle: Bridle, legs: [Leg]) -> Built {
  hang_up(bridle, legs, rig.max_amount, Loads {})
}

test "a leg is as long as all its pieces, and as strong as the weakest" {
  stock = stock_of([(3000, 9, 2000), (500, 9, 100), (700, 9, 1500)])
  expect Leg(stock, [2, 0, 1], 6690)
    == Leg { needed: 6690, counts: [2, 0, 1], length: 6700, rating: 1500 }
}

test "the apex and the tensions are those of the pieces, and not of the drawing" {
  built = hang_anywhere(bridle_to([(-2000, 0, 3000), (3000, 0, 3000)]), legs_of([3000, 4000]))
  expect built.apex == point(-200, 0, 600) and built.spread.to_fixed(1) == "90.0"
  expect built.forces == [Force { tension: 800, upward: 640 }, Force { tension: 600, upward: 360 }]
}

test "a leg may carry its rating, and no more" {
  bridle = even_bridle()
  expect hang_anywhere(bridle, legs_of([5000, 5000], rating: 625)).forces[0].tension == 625
  expect hang_anywhere(bridle, legs_of([5000, 5000], rating: 624)) fails Fault.over_rating(0, 625)
}

test "short pieces can spread a bridle past 120 degrees" {
  bridle = bridle_to([(-1732, 0, 1000), (1732, 0, 1000)])
  expect hang_anywhere(bridle, legs_of([2000, 2000])).apex == point(0, 0, 0)
  expect hang_anywhere(bridle, legs_of([2000, 1999])) fails Fault.too_wide(_)
}

test "rounding the apex doesn't hide a slack leg that's past 120 degrees" {
  bridle = bridle_to([(-12, 6, 2), (9, -19, 18), (4, -3, 15)])
  expect hang_anywhere(bridle, legs_of([15, 34, 15])) fails Fault.too_wide(_)
}

test "legs that are built at exactly 120 degrees are allowed" {
  bridle = bridle_to([(-700, 0, 1000), (0, 0, 1000)])
  expect hang_anywhere(bridle, legs_of([300, 500])).spread.to_fixed(6) == "120.000000"
}

test "legs that only just meet are too wide, though they hold nothing up" {
  bridle = bridle_to([(-3000, 0, 100), (3000, 0, each(100, 2600))])
  half = geometry.distance(bridle.spots[0].at, bridle.spots[1].at) / 2
  expect hang_anywhere(bridle, legs_of([half, half])) fails Fault.too_wide(_)
}

test "short pieces may not meet, or not below the beams" {
  expect hang_anywhere(
    bridle_to([(-30, 0, 40), (30, 0, 40)]),
    legs_of([25, 25]),
  ) fails Fault.too_short
  expect hang_anywhere(
    bridle_to([(-3000, 0, 1), (100, 0, 4000)]),
    legs_of([3000, 3990]),
  ) fails Fault.too_short
}

// It hangs at -200 0 600, which is 632.46 mm away.
test "the apex may hang as far away as the limit, to the nearest millimeter, and no farther" {
  (bridle, legs) = (bridle_to([(-2000, 0, 3000), (3000, 0, 3000)]), legs_of([3000, 4000]))
  expect hang_up(bridle, legs, 632, Loads {}) succeeds
  expect hang_up(bridle, legs, 631, Loads {}) fails Fault.too_far(632, 631)
}

test "lengths can be tried without pieces, for every fault but a leg's rating" {
  bridle = bridle_to([(-2000, 0, 3000), (3000, 0, 3000)])
  expect forces_on(bridle, [3000, 4000], 632, Loads {})
    == [Force { tension: 800, upward: 640 }, Force { tension: 600, upward: 360 }]
  expect forces_on(bridle, [3000, 4000], 631, Loads {}) is none
  expect forces_on(bridle, [2600, 2600], 9000, Loads {}) is none
}
