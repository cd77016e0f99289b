const light = Need { length: 100, shortest: 90, longest: 110, tension: 300, share: 500 }
const heavy = Need { length: 200, shortest: 190, longest: 210, tension: 800, share: 500 }

test "each of two legs has its own length and rating" {
  pair = NeedPair([light, heavy])
  expect pair.longest() == LegLengths { first: 110, second: 210 }
  expect pair.built_ratings([Force { tension: 600, upward: 0 }, Force { tension: 700, upward: 0 }])
    == Ratings { first: 600, second: 800 }
  expect pair.for_real_legs(1, 2) == [1, 2]
}

test "a dead hang's stand-in has no length, is rated as the real leg is, and is left out again" {
  pair = NeedPair([heavy])
  expect pair.longest() == LegLengths { first: 210, second: 0 }
  expect pair.drawn_ratings() == Ratings { first: 800, second: 800 }
  expect pair.built_ratings([Force { tension: 900, upward: 0 }])
    == Ratings { first: 900, second: 900 }
  expect pair.for_real_legs(1, 2) == [1]
}
