import random
import ./fixtures { all_of, bridle_to, even_bridle, random_bridle, stock_of, with_ratings }
import ./refusal { Overload }
import ./rig { Bridle, Kind, Point }

test "bridles are served in order, and one that's refused takes nothing" {
  even = even_bridle()
  half_stocked = bridle_to([(-3000, 0, 4000), (5000, 0, 12_000)])
  show = plan_show(Rig {
    tolerance: 0,
    stock: stock_of([(5000, 5, 1000)]),
    bridles: [even, half_stocked, even, even],
  })

  expect show.outcomes[0] is :hung(_) and show.outcomes[2] is :hung(_)
  expect show.outcomes[1] == :refused(:no_makeup(1, 13_000))
  expect show.outcomes[3] == :refused(:too_few_pieces)
  expect show.left == [1]
}

test "a beam's load adds up over the show, and a bridle that's refused adds nothing" {
  even = with_ratings(even_bridle(), [900, 800])
  loads: List<Int> = [1000, 602, 600, 2]
  too_long = Bridle { ..even, apex: Point { x: 0, y: 0, z: -2000 } }
  show = plan_show(Rig {
    tolerance: 0,
    stock: stock_of([(5000, 9, 1000)]),
    bridles: [too_long] + loads.map(load => Bridle { ..even, load }),
  })

  expect show.outcomes[0] is :refused(:no_makeup(_, _))
  expect show.outcomes[1] is :hung(_) and show.outcomes[3] is :hung(_)
  expect show.outcomes[each(2, 4)]
    == :refused(:overloads(Overload { leg: 1, total: 801, rating: 800 }))
}

// Judges a bridle from the numbers that go on its sheet, with none of the program's own geometry.
// The apex is rounded to a millimeter, and the forces to a kilogram.
fn expect_to_hang(bridle: Bridle, built: Built, stock: [Kind], tolerance: Int) {
  var directions = List<List<F64>>(), pull = [0.0, 0.0, 0.0], error = 0.0
  for at, spot in bridle.spots {
    (leg, force) = (built.legs[at], built.forces[at])
    var length = 0
    for kind, count in leg.counts {
      length += count * stock[kind].length
      if count > 0 { expect force.tension <= stock[kind].rating }
    }

    expect (F64(length) - size_of(offset(bridle.apex, spot.at))).abs() <= F64(tolerance) + 0.5

    reach = size_of(offset(built.apex, spot.at))
    expect reach < F64(length) + 1.0 and force.tension >= 0
    if force.tension > 0 { expect reach > F64(length) - 1.0 }

    direction = offset(built.apex, spot.at).map(part => part / reach)
    leg_error = 1.0 + F64(force.tension) / reach
    expect (F64(force.tension) * direction[2] - F64(force.upward)).abs() < 1.0 + leg_error
    for axis in 0..3 { pull[axis] += F64(force.tension) * direction[axis] }
    error += leg_error
    directions.push(direction)
  }

  expect size_of([pull[0], pull[1], pull[2] - F64(bridle.load)]) < error
  expect built.forces.sum(force => force.upward) == bridle.load
  for a in directions {
    for b in directions {
      expect a[0] * b[0] + a[1] * b[1] + a[2] * b[2] > -0.5 - 1e-12
    }
  }
}

fn offset(from: Point, to: Point) -> List<F64> {
  [F64(to.x - from.x), F64(to.y - from.y), F64(to.z - from.z)]
}

fn size_of(parts: [F64]) -> F64 { parts.sum(part => part * part).sqrt() }

test "every bridle of a random show is in balance, within its ratings and made from the stock" {
  var rng = random.new(4), hung = 0
  tolerance = each(10, 50, 400)
  for _ in 0..20 {
    lengths = [6096, 3048, 1524, 762, 610, 95, 95, 95, 95]  // A tight tolerance takes many links.
    stock = stock_of(lengths.map(length => (length, rng.below(25), 1000 + rng.below(2000))))
    bridles = List.filled_by(10, _ => random_bridle(edit rng))
    show = plan_show(Rig { tolerance, stock, bridles })
    var left = all_of(stock)
    for at, outcome in show.outcomes {
      :hung(built) = outcome else continue
      expect_to_hang(bridles[at], built, stock, tolerance)
      for leg in built.legs {
        for kind, count in leg.counts { left[kind] -= count }
      }

      hung += 1
    }

    expect left == show.left and left.all(count => count >= 0)
  }

  expect hung > 30
}

// At this size, the tolerance and the rounding are as large as the legs.
test "tiny bridles don't panic, or show a spread past 120 degrees" {
  var rng = random.new(5), hung = 0
  for _ in 0..30_000 {
    points = List.filled_by(
      2 + rng.below(2),
      _ => (rng.below(41) - 20, rng.below(41) - 20, 1 + rng.below(20)),
    )
    stock = stock_of(List.filled_by(3, _ => (1 + rng.below(40), rng.below(4), 1 + rng.below(3000))))
    show = plan_show(Rig { tolerance: rng.below(40), stock, bridles: [bridle_to(points)] })
    expect show.outcomes[0] is not :refused(:unsolved | :as_built(:unsolved, _))
    :hung(built) = show.outcomes[0] else continue
    expect built.spread < 120.0 + 1e-9
    hung += 1
  }

  expect hung > 3000
}
