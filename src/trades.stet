// Trades a bridle's pieces for the weakest of the same lengths that will do, which saves the strong
// ones for later bridles. No leg's length changes, so the bridle hangs just as it did.
import ./makeup { Need, has_none_stronger }
import ./picker { Counts, is_part_of, is_pick, taken }
import ./rig { Kind }

// A leg gives back pieces of the kind `strong`, and takes as many of the kind `weak`.
data Trade { leg: Int, strong: Int, weak: Int }

// Whether no leg has a piece while a weaker one of that length that meets its need is left over.
pub spec fn are_weakest(counts: [List<Int>], stock: [Kind], left: [Int], needs: [Need]) -> Bool {
  counts.size == needs.size and every leg, need in needs {
    every weak, kind in stock {
      if kind.rating >= need.least_rating() and taken(counts, weak) < (left.get(weak) else 0) {
        has_none_stronger(counts[leg], stock, kind)
      }
    }
  }
}

pub fn trade_down(take counts: Counts, stock: [Kind], left: [Int], needs: [Need]) -> Counts {
  proved require is_part_of(left, stock) and is_pick(counts, stock, left, needs)
  claim is_pick(result, stock, left, needs) and are_weakest(result, stock, left, needs)

  // What one leg gives back may be weaker than what another has, so this goes on until it's done.
  loop {
    invariant is_pick(counts, stock, left, needs)

    spare = List.filled_by(left.size, kind => left[kind] - counts.sum(leg => leg[kind]))
    Trade { leg, strong, weak } = find_trade(counts, stock, spare, needs) else return counts
    pieces = min(counts[leg][strong], spare[weak])
    spec before = counts[leg]
    counts[leg][strong] -= pieces
    proof makeup.adding_pieces(before, counts[leg], stock, strong, -pieces)
    spec between = counts[leg]
    counts[leg][weak] += pieces
    proof makeup.adding_pieces(between, counts[leg], stock, weak, pieces)
  }
}

// `spare` says how many of each kind the bridle leaves.
fn find_trade(counts: Counts, stock: [Kind], spare: [Int], needs: [Need]) -> Trade? {
  proved require counts.size == needs.size and spare.size == stock.size
  proved require every leg in counts { leg.size == stock.size }
  claim if result is some(Trade { leg, strong, weak }) {
    0 <= leg < needs.size
      and 0 <= strong < stock.size
      and is_spare(weak, stock, spare, stock[strong].length, needs[leg])
      and stock[weak].rating < stock[strong].rating
  } else {
    every leg, need in needs {
      every weak, kind in stock {
        if is_spare(weak, stock, spare, kind.length, need) {
          has_none_stronger(counts[leg], stock, kind)
        }
      }
    }
  }

  for leg, need in needs {
    for strong, count in counts[leg] {
      if count == 0 { continue }
      weak = weakest_spare(stock, spare, stock[strong].length, need) else continue
      if stock[weak].rating < stock[strong].rating { return Trade { leg, strong, weak } }
    }
  }

  none
}

spec fn is_spare(at: Int, stock: [Kind], spare: [Int], length: Int, need: Need) -> Bool {
  stock.get(at) is some(kind)
    and (spare.get(at) else 0) > 0
    and kind.length == length
    and kind.rating >= need.least_rating()
}

fn weakest_spare(stock: [Kind], spare: [Int], length: Int, need: Need) -> Int? {
  proved require spare.size == stock.size
  claim if result is some(weakest) { is_spare(weakest, stock, spare, length, need) }
  claim every at, kind in stock {
    if is_spare(at, stock, spare, length, need) {
      result is some(weakest) and stock[weakest].rating <= kind.rating
    }
  }

  var weakest: Int? = none
  for at, kind in stock {
    if spare[at] <= 0 or kind.length != length or kind.rating < need.least_rating() { continue }
    if weakest is some(known) and stock[known].rating <= kind.rating { continue }
    weakest = at
  }

  weakest
}
