import random
import ./build { Leg }
import ./fixtures { all_of, bridle_to, even_bridle, point, random_bridle, stock_of, with_ratings }
import ./loads { Loads }
import ./picker { Counts }
import ./refusal { Overload }
import ./rig { Kind, Tolerance }
import ./geometry

// The apex may hang anywhere, unless a test gives a limit.
fn plan_with(
  bridle: Bridle,
  kinds: [(Int, Int, Int)],
  tolerance: Tolerance = 50,
  apex_limit: Int = rig.max_amount,
) -> Built {
  stock = stock_of(kinds)
  left = all_of(stock)
  loads = Loads {}
  plan_bridle(bridle, Supply { stock, left, loads, tolerance, apex_limit })
}

fn counts_with(bridle: Bridle, kinds: [(Int, Int, Int)]) -> Counts {
  plan_with(bridle, kinds).legs.map(leg => leg.counts)
}

test "plans a bridle from the pieces that are rated for it" {
  expect counts_with(even_bridle(), [(5000, 2, 624), (3000, 2, 625), (1000, 9, 625)])
    == [[0, 1, 2], [0, 1, 2]]
}

test "tells a missing length from a weak one, and from too few pieces" {
  expect plan_with(even_bridle(), []) fails Refusal.no_makeup(0, 5000)
  expect plan_with(even_bridle(), [(4949, 2, 1000)]) fails Refusal.no_makeup(0, 5000)
  expect plan_with(even_bridle(), [(5000, 2, 624)]) fails Refusal.over_rating(0, 625)
  expect plan_with(even_bridle(), [(5000, 1, 1000)]) fails Refusal.too_few_pieces
}

test "a leg that's overloaded only as built gets stronger or longer pieces, or is refused" {
  short = (4950, 2, 625)
  expect plan_with(even_bridle(), [short]) fails Refusal.as_built(:over_rating(0, 629), :ruled_out)
  expect counts_with(even_bridle(), [short, (2475, 4, 700)]) == [[0, 2], [0, 2]]
  expect counts_with(even_bridle(), [short, (2510, 4, 625)]) == [[0, 2], [0, 2]]
}

// As drawn, its legs carry 601 and 901 kg. The fewest pieces within 25 mm leave one of them slack.
test "a narrow bridle gets closer pieces if the fewest would put its whole load on one leg" {
  bridle = bridle_to([(-600, 0, 12_000), (400, 0, 12_000)], load: 1500)
  lengths: List<Int> = [6096, 3048, 1524, 610, 95]
  built = plan_with(bridle, lengths.map(length => (length, 100, 1000)), tolerance: each(10, 25, 50))
  expect built.forces.all(force => 0 < force.tension <= 1000)
}

test "an apex that would hang too far away gets other pieces, or is refused" {
  long = (5040, 2, 1000)
  exact = (2500, 4, 1000)
  expect plan_with(even_bridle(), [long, exact], apex_limit: 50).apex == point(0, 0, -50)
  expect plan_with(even_bridle(), [long, exact], apex_limit: each(0, 49)).apex == point(0, 0, 0)
  expect plan_with(even_bridle(), [long], apex_limit: 49) fails Refusal.as_built(
    :too_far(50, 49),
    :ruled_out,
  )
}

// Its legs need 12,010 and 15,008 mm. The weak piece is closer, so no other retry passes it over.
test "pieces that are both overloaded and too far away still get stronger ones tried" {
  bridle = bridle_to([(-500, 0, 12_000), (500, 0, 15_000)])
  kinds: List<(Int, Int, Int)> = [(12_020, 1, 510), (12_045, 1, 1000), (15_038, 1, 1000)]
  expect plan_with(bridle, kinds, apex_limit: 100).legs.map(leg => leg.length) == [12_045, 15_038]
}

test "a bridle that's too wide only as built gets longer pieces, or is refused" {
  bridle = bridle_to([(-1732, 0, 1000), (1732, 0, 1000)])
  expect plan_with(bridle, [(1990, 2, 2000)]) fails Refusal.as_built(:too_wide(_), :ruled_out)
  expect counts_with(bridle, [(1990, 2, 2000), (1010, 4, 2000)]) == [[0, 2], [0, 2]]
}

// Its legs need 2001.3 mm, so pieces of the nearest length are short, and spread past 120 degrees.
test "a bridle gets longer pieces if the needed length was rounded down" {
  bridle = bridle_to([(-1733, 0, 1001), (1733, 0, 1001)])
  expect counts_with(bridle, [(2001, 2, 2000), (2021, 2, 2000)]) == [[0, 1], [0, 1]]
}

test "a bridle that's drawn too wide is refused, even if long pieces would narrow it" {
  bridle = bridle_to([(-1740, 0, 1000), (1740, 0, 1000)])
  expect plan_with(bridle, [(2050, 2, 2000)]) fails Refusal.too_wide(_)
}

test "three legs that are nearly flat are refused, whatever the stock" {
  bridle = bridle_to([(5000, 0, 100), (-2500, 4330, 100), (-2500, -4330, 100)])
  expect plan_with(bridle, [(5001, each(0, 3), each(5000, 1_000_000))]) fails Refusal.too_flat(
    0,
    16_670,
  )
}

// As drawn, its legs are 3000 mm long, and each carries just under the load.
test "a bridle that's too flat only as built gets longer pieces, or is refused" {
  bridle = bridle_to([(2828, 0, 1002), (-1414, 2449, 1002), (-1414, -2449, 1002)])
  short = (2995, 3, each(1000, 9000))
  expect plan_with(bridle, [short]) fails Refusal.as_built(:too_flat(0, 1013), :might_pass)
  expect counts_with(bridle, [short, (1505, 6, 1000)]) == [[0, 2], [0, 2], [0, 2]]
}

test "pieces that are both overloaded and too flat still get stronger ones tried" {
  bridle = bridle_to([(2828, 0, 1002), (-1414, 2449, 1002), (-1414, -2449, 1002)])
  counts = counts_with(bridle, [(2998, 2, 2000), (3000, 1, 1000), (3020, 1, 2000)])
  expect counts.sorted() == [[0, 0, 1], [1, 0, 0], [1, 0, 0]]
}

test "a long piece can leave a lightly loaded leg slack" {
  bridle = bridle_to([(-3000, -10, 4000), (3000, -10, 4000), (0, 3000, 4000)])
  built = plan_with(bridle, [(5000, 2, 700), (5040, 1, 334)])
  expect built.apex == point(0, -10, 0)
  expect built.forces.map(force => force.tension) == [625, 625, 0]
}

// As drawn, its third leg is 8544 mm long and carries 8 kg. Its share is 334 kg.
test "a lightly loaded leg needs pieces that are rated for its share" {
  bridle = bridle_to([(-3000, -10, 4000), (3000, -10, 4000), (0, 3000, 8000)])
  steel = (5000, 2, 700)
  expect plan_with(bridle, [steel]) fails Refusal.no_makeup(2, 8544)
  expect plan_with(bridle, [steel, (8544, 1, 7)]) fails Refusal.over_rating(2, 8)
  expect plan_with(bridle, [steel, (8544, 1, each(8, 333))]) fails Refusal.under_share(2, 334)
  expect counts_with(bridle, [steel, (8544, 1, 333), (4272, 2, 334)])[2] == [0, 0, 2]
}

test "a beam that's overloaded as drawn is refused after the drawing's faults, and before the stock" {
  expect plan_with(with_ratings(even_bridle(), [500, 499]), []) fails Refusal.overloads(Overload {
    leg: 1,
    total: 500,
    rating: 499,
  })

  expect plan_with(with_ratings(even_bridle(), [1, 1]), []) fails Refusal.overloads(Overload {
    leg: 0,
    ..,
  })

  expect plan_with(with_ratings(even_bridle(), [500, 500]), []) fails Refusal.no_makeup(0, 5000)

  flat = bridle_to([(5000, 0, 100), (-2500, 4330, 100), (-2500, -4330, 100)])
  expect plan_with(with_ratings(flat, [1]), []) fails Refusal.too_flat(_, _)
}

test "pulls are rounded as on the sheet before they're held against a rating" {
  bridle = Bridle { ..even_bridle(), load: 1001 }
  steel = (5000, 2, 1000)
  expect plan_with(with_ratings(bridle, [501, 500]), [steel]).forces.map(force => force.upward)
    == [501, 500]
  expect plan_with(with_ratings(bridle, [500, 501]), [steel]) fails Refusal.overloads(Overload {
    leg: 0,
    total: 501,
    ..,
  })
}

test "a beam that's overloaded only as built gets other pieces, or is refused after other faults" {
  bridle = with_ratings(even_bridle(), [500, 500])
  uneven: List<(Int, Int, Int)> = [(5000, 1, 2000), (5040, 1, 2000)]
  expect plan_with(bridle, uneven) fails Refusal.as_built(
    :overloads(Overload { total: 506, rating: 500, .. }),
    :ruled_out,
  )

  expect plan_with(bridle, uneven, apex_limit: 10) fails Refusal.as_built(
    :too_far(_, _),
    :ruled_out,
  )
  expect plan_with(bridle, uneven + [(2500, 2, 2000)]).legs.map(leg => leg.length) == [5000, 5000]
}

test "a dead hang gets pieces that are rated for its load, and hang it close enough" {
  bridle = bridle_to([(0, 0, 4000)])
  expect plan_with(bridle, [(4000, 1, 999)]) fails Refusal.over_rating(0, 1000)
  expect counts_with(bridle, [(4000, 1, 999), (4040, 1, 1000)]) == [[0, 1]]
  expect plan_with(bridle, [(4040, 1, 1000), (2000, 2, 1000)], apex_limit: 39).apex
    == point(0, 0, 0)
}

// The spots surround the apex, and no leg leans more than 45 degrees.
test "a sound bridle is hung if the stock has a piece for each leg" {
  var rng = random.new(9)
  reach = each(2000, 20_000)
  for _ in 0..150 {
    [a, b, c, d] = List.filled_by(4, _ => reach / 4 + rng.below(reach / 4)) else never
    [p, q, r] = List.filled_by(3, _ => reach + rng.below(reach)) else never
    bridle = if rng.below(2) == 0 {
      bridle_to([(a, b, p), (-a, -b, q)])
    } else {
      bridle_to([(a, 0, p), (-b, c, q), (-c, -d, r)])
    }

    lengths =
      bridle.spots.map(spot => geometry.distance(bridle.apex, spot.at) + rng.below(101) - 50)
    expect plan_with(bridle, lengths.map(length => (length, 1, 1500))) succeeds
  }
}

// Every piece is rated for just what the exact lengths need, so there's little room to be off.
test "a bridle that's hung on exact lengths isn't refused for more stock or a wider tolerance" {
  var rng = random.new(11), tried = 0
  for _ in 0..300 {
    bridle = random_bridle(edit rng)
    lengths = bridle.spots.map(spot => geometry.distance(bridle.apex, spot.at))
    halves = lengths.flat_map(length => [length / 2, length - length / 2])
    exact = plan_with(bridle, halves.map(half => (half, 1, 9000)), tolerance: 0) catch _ {
      continue
    }

    rating = 1 + (exact.forces.map(force => force.tension).max() else never)
    var kinds = halves.map(half => (half, 1, rating))
    _ = plan_with(bridle, kinds, tolerance: 0) catch _ { continue }

    // These tempt the search, since one of them makes a whole leg.
    tolerance = [5, 50, 400][rng.below(3)]
    for length in lengths + lengths {
      kinds.push((length - tolerance + rng.below(2 * tolerance + 1), 1, rating))
    }

    expect plan_with(bridle, kinds, tolerance) succeeds
    away = geometry.distance(bridle.apex, exact.apex)
    expect plan_with(bridle, kinds, tolerance, apex_limit: away) succeeds
    tried += 1
  }

  expect tried > 150
}

test "a bridle that's drawn as wide as it may be is hung, if there are longer pieces for it" {
  var rng = random.new(13)
  for _ in 0..300 {
    drop = 500 + rng.below(5000)
    reach = (3 * drop * drop).isqrt()
    bridle = bridle_to([(-reach, 0, drop), (reach, 0, drop)])
    length = geometry.distance(bridle.apex, bridle.spots[0].at)
    offsets: List<Int> = [-rng.below(50), 0, 1 + rng.below(50)]
    expect plan_with(bridle, offsets.map(offset => (length + offset, 2, 2000))) succeeds
  }
}

// Returns every way to make one leg that's long enough and strong enough for the drawing.
fn every_leg(stock: [Kind], need: Need) -> List<Leg> {
  var ways: Counts = [[]]
  for kind in stock {
    most = if kind.rating >= max(need.tension, need.share) { kind.count } else { 0 }
    ways = ways.flat_map(way => List.filled_by(most + 1, count => way + [count]))
  }

  legs = ways.map(way => Leg(stock, way, need.length))
  legs.filter(leg => need.shortest <= leg.length <= need.longest)
}

// Tries every way to make all the legs, and returns the number of pieces in each that passes.
fn passing_sizes(bridle: Bridle, supply: Supply, needs: [Need]) -> List<Int> {
  var choices: List<List<Leg>> = [[]]
  for need in needs {
    legs = every_leg(supply.stock, need)
    choices = choices.flat_map(earlier => legs.map(leg => earlier + [leg]))
  }

  choices.filter_map(legs => {
    for kind, free in supply.left {
      if legs.sum(leg => leg.counts[kind]) > free { return none }
    }

    _ = build.hang_up(bridle, legs, supply.apex_limit, supply.loads) catch _ { return none }
    legs.sum(leg => leg.counts.sum())
  })
}

// The tolerance is large for the legs, and the ratings are close to the drawing's forces, so the
// first pieces often fail, and with every kind of fault.
test "one or two legs are hung just if some choice of the free pieces passes" {
  set_time_limit(120s)
  var rng = random.new(23), hung = 0, ruled_out = 0
  for _ in 0..4000 {
    (left_reach, right_reach, drop) = (rng.below(150), 20 + rng.below(150), 80 + rng.below(150))
    var bridle = if rng.below(5) == 0 {
      bridle_to([(rng.below(25), 0, drop / 2)])
    } else {
      bridle_to([(-left_reach, 0, drop), (right_reach, 0, drop + rng.below(40))])
    }

    (tolerance, loads) = (rng.below(25), Loads {})
    if rng.below(4) == 0 {
      bridle = with_ratings(bridle, [1000 * right_reach / (left_reach + right_reach) + 30])
    }

    needs = drawing.needs(bridle, tolerance, loads) catch _ { continue }
    lengths = List.filled_by(4, at => 5 + rng.below([20, 60, 100, 160][at]))
    stock = stock_of(List.filled_by(5, at => {
      rating = needs[rng.below(needs.size)].least_rating() + [0, 15, 50, 1000][rng.below(4)]
      (lengths[if at < 4 { at } else { rng.below(4) }], rng.below(4), rating)
    }))

    left = all_of(stock)
    supply = Supply { stock, left, loads, tolerance, apex_limit: rng.below(2 * tolerance + 2) }
    sizes = passing_sizes(bridle, supply, needs)
    _ = plan_bridle(bridle, supply) catch refusal {
      expect sizes.is_empty()
      expect refusal is not :gave_up | :as_built(_, :might_pass)
      if refusal is :as_built(_, :ruled_out) { ruled_out += 1 }
      continue
    }

    expect not sizes.is_empty()
    hung += 1
  }

  expect hung > 500 and ruled_out > 200
}
