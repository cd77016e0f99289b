import random
import ./drawing
import ./fixtures { all_of, bridle_to, even_bridle, stock_of }
import ./loads { Loads }

fn find_with(
  bridle: Bridle,
  kinds: [(Int, Int, Int)],
  apex_limit: Int,
  max_steps: Int = default_max_steps,
) -> Counts? {
  (stock, loads) = (stock_of(kinds), Loads {})
  left = all_of(stock)
  supply = Supply { stock, left, loads, tolerance: 50, apex_limit }
  find(bridle, supply, drawing.needs(bridle, 50, loads), max_steps)
}

test "of the choices that pass, it takes the fewest pieces" {
  kinds: List<(Int, Int, Int)> = [(5040, 2, 900), (2505, 4, 900), (1000, 10, 900)]
  expect find_with(even_bridle(), kinds, apex_limit: 50) == [[1, 0, 0], [1, 0, 0]]
  expect find_with(even_bridle(), kinds, apex_limit: 20) == [[0, 2, 0], [0, 2, 0]]
  expect find_with(even_bridle(), kinds, apex_limit: 0) == [[0, 0, 5], [0, 0, 5]]
  expect find_with(even_bridle(), kinds[..2], apex_limit: 0) is none
}

test "pieces have to be rated for the tension both as drawn and as built" {
  expect find_with(even_bridle(), [(4950, 2, 628), (5040, 2, 624)], apex_limit: 100) is none
  expect find_with(even_bridle(), [(4950, 2, 629), (5040, 2, 624)], apex_limit: 100)
    == [[1, 0], [1, 0]]
}

// It needs 98 mm, since it's drawn off to one side, but hangs closest on 90.
test "a dead hang may pass on pieces that aren't the closest" {
  bridle = bridle_to([(40, 0, 90)])
  expect find_with(bridle, [(98, 1, 1000), (45, 2, 1000)], apex_limit: 40) == [[0, 2]]
}

test "wherever the steps run out, it never says that every choice was ruled out" {
  kinds: List<(Int, Int, Int)> = [(5040, 2, 900), (2505, 4, 900), (1000, 10, 900)]
  var answers = List<Counts>()
  for max_steps in 80_000..90_000 by 50 {
    found = find_with(
      even_bridle(),
      kinds,
      apex_limit: 0,
      max_steps: max_steps,
    ) catch OutOfSteps(_) {
      expect answers.is_empty()
      continue
    }

    answers.push(found else panic("some pieces pass"))
  }

  expect 0 < answers.size < 200
}

// Each leg needs some of the few short pieces to make up what the long ones leave.
test "a stock that's slow to divide in one order is settled in the other" {
  set_time_limit(120s)
  kinds: List<(Int, Int, Int)> = [
    (11, 20, 2000),
    (2353, 25, 2000),
    (83, 27, 2000),
    (81, 8, 2000),
    (4681, 8, 2000),
    (20, 11, 2000),
  ]
  bridle = bridle_to([(-18_000, 0, 24_000), (18_000, 0, 24_000)])
  expect find_with(bridle, kinds, apex_limit: 100, max_steps: 25_000_000) is none
}

// Some stocks are barely enough for the legs, and some limits on the apex rule out most choices.
test "six lengths of steel and a tolerance of 50 take no more than a tenth of the steps" {
  set_time_limit(120s)
  var rng = random.new(27), found = 0
  for _ in 0..150 {
    var lengths: List<Int> = [9144, 6096, 3048, 1524, 914, 762, 610, 457, 305, 95]
    rng.shuffle(edit lengths)
    most = [4, 12, 100][rng.below(3)]
    kinds = (lengths[..6] + lengths[..6]).map(
      length => (length, rng.below(most), 600 + 200 * rng.below(5))
    )
    drop = min(kinds.sum(kind => kind.0 * kind.1) * 2 / 5, 3000 + rng.below(20_000))
    reaches = List.filled_by(2, _ => drop / 20 + rng.below(drop * 3 / 4))
    bridle = bridle_to([(-reaches[0], 0, drop), (reaches[1], 0, drop)])
    apex_limit = [0, 10, 100][rng.below(3)]
    if find_with(bridle, kinds, apex_limit, default_max_steps / 10) is not none { found += 1 }
  }

  expect 30 < found < 120
}
