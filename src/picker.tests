import random
import ./fixtures { all_of, stock_of }

fn exactly(lengths: [Int]) -> List<Need> {
  lengths.map(length => Need { length, shortest: length, longest: length, tension: 1 })
}

test "one leg gives up its best pieces if another can't do without them" {
  stock = stock_of([(500, 1, 1), (2500, 1, 1), (1000, 3, 1), (700, 1, 1)])
  expect pick(stock, all_of(stock), exactly([3000, 1200])) == [[0, 0, 3, 0], [1, 0, 0, 1]]
}

test "says why it found nothing" {
  stock = stock_of([(1000, 9, 1), (300, 1, 1)])
  expect pick(stock, [9, 1], exactly([1000, 1500])) fails Shortage.no_makeup(1)
  expect pick(stock, [9, 1], exactly([5000, 5000])) fails Shortage.too_few
  expect pick(stock, [9, 1], exactly([1300, 2300])) fails Shortage.too_few
  expect pick(stock, [9, 1], exactly([1300, 2300]), max_steps: 3) fails Shortage.gave_up
}

// Returns the number of pieces and the millimeters off, or none if the counts break a rule.
fn score(stock: [Kind], needs: [Need], counts: Counts) -> (Int, Int)? {
  var pieces = 0, off = 0
  for leg, need in needs {
    var length = 0
    for at, kind in stock {
      if counts[leg][at] > 0 and (kind.rating < need.tension or kind.rating < need.share) {
        return none
      }

      if counts.sum(taken => taken[at]) > kind.count { return none }
      length += counts[leg][at] * kind.length
      pieces += counts[leg][at]
    }

    if length < need.shortest or length > need.longest { return none }
    off += (length - need.length).abs()
  }

  (pieces, off)
}

// Tries every way to give each single piece to a leg, or to none.
fn best_score(stock: [Kind], needs: [Need]) -> (Int, Int)? {
  var pieces = List<Int>(), scores = List<(Int, Int)>()
  for at, kind in stock { pieces.grow_by(kind.count, at) }
  places = needs.size + 1
  for way in 0..places.pow(pieces.size) {
    var counts = List.filled(places, List.filled(stock.size, 0))
    for index, kind in pieces { counts[way / places.pow(index) % places][kind] += 1 }
    if score(stock, needs, counts[..needs.size]) is some(found) { scores.push(found) }
  }

  scores.min()
}

test "agrees with trying every way to share out the pieces" {
  var rng = random.new(2), solved = 0
  for _ in 0..300 {
    stock = stock_of(
      List.filled_by(3, at => (1 + rng.below(6), rng.below(2) + 1 + at / 2, 1 + rng.below(4)))
    )
    needs = List.filled_by(2 + rng.below(2), _ => {
      length = 3 + rng.below(6)
      Need {
        length,
        shortest: length - rng.below(3),
        longest: length + rng.below(3),
        tension: rng.below(3),
        share: rng.below(3),
      }
    })

    counts = pick(stock, all_of(stock), needs) catch shortage {
      expect shortage != :gave_up and best_score(stock, needs) is none
      continue
    }

    expect score(stock, needs, counts) is some(found) and best_score(stock, needs) == found
    solved += 1
  }

  expect 75 < solved < 275
}

// The first leg's best pieces are 9 + 1, and they leave the second leg only its worst.
test "a search that runs out of steps uses the best pieces that it has found" {
  stock = stock_of([(9, 1, 1), (5, 2, 1), (2, 9, 1), (1, 1, 1)])
  needs = exactly([10, 9])
  var answers = List<Counts>()
  for max_steps in 0..100 {
    answers.push(pick(stock, all_of(stock), needs, max_steps) catch :gave_up { continue })
  }

  answers.dedup()
  expect answers == [[[1, 0, 0, 1], [0, 1, 2, 0]], [[0, 2, 0, 0], [1, 0, 0, 0]]]
}

test "wherever the steps run out, the pieces keep the rules, and more steps are never worse" {
  var rng = random.new(6), cut_short = 0
  for _ in 0..200 {
    stock = stock_of(List.filled_by(6, _ => (1 + rng.below(12), 1 + rng.below(3), 1)))
    needs = List.filled_by(2 + rng.below(2), _ => {
      length = 8 + rng.below(12)
      Need { length, shortest: length - rng.below(2), longest: length + rng.below(2), tension: 1 }
    })

    best = score(stock, needs, pick(stock, all_of(stock), needs) catch _ { continue })
    var so_far: (Int, Int)? = none
    for max_steps in 0..400 by 10 {
      counts = pick(stock, all_of(stock), needs, max_steps) catch shortage {
        expect shortage == :gave_up and so_far is none
        continue
      }

      found = score(stock, needs, counts) else panic("the pieces break a rule")
      if so_far is some(earlier) { expect found <= earlier }
      if found != best { cut_short += 1 }
      so_far = found
    }
  }

  expect cut_short > 50
}

test "legs that don't compete get their best pieces, however few steps are allowed" {
  stock = stock_of([(9, 2, 1), (5, 4, 1), (2, 9, 1), (1, 2, 1)])
  expect pick(stock, all_of(stock), exactly([10, 9]), max_steps: 0) == [[1, 0, 0, 1], [1, 0, 0, 0]]
}

test "it only gives up if the legs' own best pieces clash" {
  var rng = random.new(10), gave_up = 0
  for _ in 0..500 {
    stock = stock_of(List.filled_by(5, _ => (1 + rng.below(12), 1 + rng.below(3), 1)))
    needs = exactly(List.filled_by(2 + rng.below(2), _ => 8 + rng.below(12)))
    _ = pick(stock, all_of(stock), needs, max_steps: 0) catch shortage {
      if shortage != :gave_up { continue }

      var alone = Counts()
      for need in needs { alone.append(pick(stock, all_of(stock), [need])) }
      expect score(stock, needs, alone) is none
      gave_up += 1
      continue
    }
  }

  expect gave_up > 50
}

fn roughly(lengths: [Int], tolerance: Int) -> List<Need> {
  lengths.map(length => Need {
    length,
    shortest: length - tolerance,
    longest: length + tolerance,
    tension: 1,
  })
}

// The legs need 51 m of the 97 m in stock.
test "an ordinary stock isn't given up on because the first leg's best pieces don't suit the rest" {
  lengths: List<Int> = [15_240, 9144, 3048, 1524, 762, 610, 457, 305, 95]
  counts: List<Int> = [2, 1, 8, 10, 9, 8, 7, 7, 8]
  stock = stock_of(List.filled_by(lengths.size, at => (lengths[at], counts[at], 1)))
  needs = roughly([17_177, 16_775, 16_818], 10)
  expect score(stock, needs, pick(stock, all_of(stock), needs)) is not none
}

// Each leg is made from a shop's own shelves, so there's an answer. Some shops list every piece on
// a line of its own, which multiplies the ways to make a leg.
test "a bridle that takes no more than half of a shop's pieces isn't given up on" {
  set_time_limit(120s)
  var rng = random.new(12)
  sizes: List<Int> = [15_240, 9144, 6096, 3048, 1524, 762, 610, 457, 305, 95]
  is_itemized = each(false, true)
  for _ in 0..1000 {
    kinds = sizes.map(size => (size, rng.below(if size > 5000 { 3 } else { 13 }), 1))
    var pieces = kinds.flat_map(((size, count, _)) => List.filled(count, size))
    stock = stock_of(if is_itemized { pieces.map(size => (size, 1, 1)) } else { kinds })
    rng.shuffle(edit pieces)
    lengths = pieces.chunks(pieces.size / 6).map(leg => leg.sum())
    needs = roughly(lengths[..2 + rng.below(2)], [5, 10, 25][rng.below(3)])
    expect score(stock, needs, pick(stock, all_of(stock), needs, max_steps: 100_000)) is not none
  }
}
