import ./fixtures { all_of, stock_of }

// Every piece is 1000 mm long. Takes each kind's count and rating, and each leg's tension.
fn traded(counts: Counts, kinds: [(Int, Int)], tensions: [Int]) -> Counts {
  stock = stock_of(kinds.map(((count, rating)) => (1000, count, rating)))
  needs = tensions.map(tension => Need { length: 1000, shortest: 1, longest: 9000, tension })
  trade_down(counts, stock, all_of(stock), needs)
}

test "a leg takes the weakest pieces that will do, as far as they go" {
  expect traded([[4, 0, 0, 0]], [(4, 2000), (2, 900), (9, 499), (1, 500)], [500]) == [[1, 2, 0, 1]]
}

test "a piece that one leg gives back can free a stronger one from another" {
  expect traded([[1, 0, 0], [0, 1, 0]], [(1, 2000), (1, 1000), (1, 600)], [900, 500])
    == [[0, 1, 0], [0, 0, 1]]
}

test "a piece isn't traded for one that's as strong, or that another leg has" {
  counts: Counts = [[0, 1, 0], [0, 0, 1]]
  expect traded(counts, [(1, 2000), (1, 2000), (1, 600)], [500, 500]) == counts
}
