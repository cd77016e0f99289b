import ./fixtures { all_of, stock_of }

// Follows the best choice each time, and returns how many of each kind that takes.
fn best(kinds: [(Int, Int, Int)], length: Int, tolerance: Int, tension: Int = 1) -> List<Int>? {
  stock = stock_of(kinds)
  left = all_of(stock)
  need = Need { length, shortest: length - tolerance, longest: length + tolerance, tension }
  table = Table(stock, left, need)
  _ = try table.least_cost()
  var counts = List.filled(stock.size, 0), partial = Partial {}, steps = Steps { left: 0 }
  while table.choices(partial, left, edit steps)[0].move is :add(kind, count, next) {
    counts[kind] = count
    partial = next
  }

  counts
}

test "finds a length that taking the longest piece first would miss" {
  expect best([(5000, 9, 1), (3000, 9, 1)], 6000, 0) == [0, 2]
}

test "prefers fewer pieces, and then the closer length" {
  expect best([(1000, 9, 1), (2020, 9, 1)], 2000, 25) == [0, 1]
  expect best([(2020, 9, 1), (1990, 9, 1)], 2000, 25) == [0, 1]
}

test "the tolerance includes its ends" {
  expect best([(each(1975, 2025), 1, 1)], 2000, 25) == [1]
  expect best([(each(1974, 2026), 1, 1)], 2000, 25) is none
}

test "takes as many pieces as there are, and no more" {
  count = each(1..20)
  expect best([(100, count, 1)], 100 * count, 0) == [count]
  expect best([(100, count - 1, 1)], 100 * count, 0) is none
}

test "takes the weakest piece that's strong enough" {
  expect best([(2000, 1, 3000), (2000, 1, 999), (2000, 1, 1000)], 2000, 0, tension: 1000)
    == [0, 0, 1]
}
