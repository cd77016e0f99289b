import random
import ./fixtures { all_of, stock_of }
import ./steps { OutOfSteps }

fn rated(first: Int, second: Int) -> Ratings { Ratings { first, second } }

fn lengths(first: Int, second: Int) -> LegLengths { LegLengths { first, second } }

fn split_with(
  kinds: [(Int, Int, Int)],
  ratings: Ratings,
  leg_lengths: LegLengths,
  order: Order,
  max_steps: Int = 1_000_000,
) -> Split? {
  stock = stock_of(kinds)
  left = all_of(stock)
  var steps = Steps { left: max_steps }
  longest = lengths(leg_lengths.first + 3, leg_lengths.second + 5)
  Splitter(stock, left, ratings, longest, order, edit steps)
    .split(stock, left, leg_lengths, edit steps)
}

test "one leg gives up its best pieces if the other can't do without them" {
  kinds: List<(Int, Int, Int)> = [(500, 1, 1), (2500, 1, 1), (1000, 3, 1), (700, 1, 1)]
  expect split_with(kinds, rated(1, 1), lengths(3000, 1200), each(Order.all))
    == Split { first: [0, 0, 3, 0], second: [1, 0, 0, 1] }
}

test "the strong pieces of a length go to the leg that needs them" {
  kinds: List<(Int, Int, Int)> = [(1000, 2, 900), (1000, 3, 500)]
  order = each(Order.all)
  expect split_with(kinds, rated(500, 900), lengths(3000, 2000), order)
    == Split { first: [0, 3], second: [2, 0] }
  expect split_with(kinds, rated(900, 500), lengths(2000, 3000), order)
    == Split { first: [2, 0], second: [0, 3] }
  expect split_with(kinds, rated(900, 500), lengths(3000, 2000), order) is none
}

test "legs that don't compete get their fewest pieces" {
  kinds: List<(Int, Int, Int)> = [(5000, 9, 1), (3000, 9, 1), (100, 99, 1)]
  expect split_with(kinds, rated(1, 1), lengths(6000, 5100), each(Order.all))
    == Split { first: [0, 2, 0], second: [1, 0, 1] }
}

test "lists each leg's lengths, by their pieces and then by how far off they are" {
  stock = stock_of([(100, 1, 1), (48, 2, 2), (103, 1, 2)])
  var steps = Steps { left: 9000 }
  splitter = Splitter(stock, [1, 2, 1], rated(1, 2), lengths(105, 105), :longest_first, edit steps)
  need = Need { length: 97, shortest: 90, longest: 105, tension: 1 }
  (firsts, seconds) = splitter.options(need, need)
  expect firsts.map(option => option.length) == [100, 103, 96]
  expect seconds.map(option => option.length) == [103, 96]
}

test "it stops before it makes tables that would take too many steps" {
  expect split_with(
    [(1, 9, 1)],
    rated(1, 1),
    lengths(9000, 9),
    :longest_first,
    max_steps: 9000,
  ) fails OutOfSteps {}
}

test "agrees with the picker on whether two legs can be made" {
  var rng = random.new(25), made = 0
  for _ in 0..1000 {
    kinds = List.filled_by(6, _ => (1 + rng.below(12), rng.below(4), 1 + rng.below(3)))
    (ratings, leg_lengths) =
      (rated(1 + rng.below(3), 1 + rng.below(2)), lengths(1 + rng.below(30), 1 + rng.below(30)))
    needs = [(leg_lengths.first, ratings.first), (leg_lengths.second, ratings.second)].map(
      ((length, tension)) => Need { length, shortest: length, longest: length, tension }
    )
    split = split_with(kinds, ratings, leg_lengths, Order.all[rng.below(2)])
    stock = stock_of(kinds)
    _ = picker.pick(stock, all_of(stock), needs) catch shortage {
      expect shortage != :gave_up and split is none
      continue
    }

    expect split is not none
    made += 1
  }

  expect 200 < made < 800
}
