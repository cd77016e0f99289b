// The ways to make up one leg from stock. Taking the longest piece that fits can miss a length that
// shorter pieces would make, so this solves it as a bounded knapsack problem.
part proofs/makeup

import ./rig { Kind }
import ./steps { Steps }

// A makeup's cost is this for each piece, and 1 for each millimeter that it's off. It's more than
// three legs can be off together, so fewer pieces always win.
pub const piece_cost = 3 * rig.max_amount + 1

pub const impossible = 1 << 60

// A leg should be `length` long, and may be from `shortest` to `longest`. Every piece has to be
// rated for `tension`, and for the leg's `share` of the load.
pub data Need { length: Int, shortest: Int, longest: Int, tension: Int, share: Int = 0 }

pub fn Need.least_rating(self) -> Int { max(@tension, @share) }

// Returns what the leg needs in order to be built just this long, where it carries `tension`.
pub fn Need.fixed_at(self, length: Int, tension: Int) -> Need {
  Need { ..self, shortest: length, longest: length, tension: max(@tension, tension) }
}

// A leg has a piece at least. No two points are this far apart, even with the tolerance, so no real
// cost is `impossible`.
pub spec fn Need.is_in_range(self) -> Bool {
  @shortest >= 1 and 0 <= @length <= @longest <= 100 * rig.max_reach
}

pub fn Need.allows(self, kind: Kind) -> Bool {
  kind.length <= @longest and kind.rating >= @least_rating()
}

// The total length of `counts[at]` pieces of each kind.
pub spec fn length_of(counts: [Int], stock: [Kind]) -> Int {
  range_list(0, stock.size).sum(at => (counts.get(at) else 0) * stock[at].length)
}

// Whether there's a count for each kind, and every piece is rated for `weight`.
pub spec fn is_rated(counts: [Int], stock: [Kind], weight: Int) -> Bool {
  counts.size == stock.size
    and every at, count in counts { count == 0 or (count > 0 and stock[at].rating >= weight) }
}

pub spec fn is_makeup(counts: [Int], stock: [Kind], need: Need) -> Bool {
  is_rated(counts, stock, need.least_rating())
    and need.shortest <= length_of(counts, stock) <= need.longest
}

// Whether none of the pieces that are as long as `kind` is stronger than it.
pub spec fn has_none_stronger(counts: [Int], stock: [Kind], kind: Kind) -> Bool {
  every at, other in stock {
    if other.length == kind.length and other.rating > kind.rating { (counts.get(at) else 0) <= 0 }
  }
}

pub spec fn is_within(counts: [Int], left: [Int]) -> Bool {
  counts.size == left.size and every kind, free in left { counts[kind] <= free }
}

// Whether there's any way at all to make the leg from free pieces.
pub spec fn can_make(stock: [Kind], left: [Int], need: Need) -> Bool {
  any counts: List<Int> { is_makeup(counts, stock, need) and is_within(counts, left) }
}

// A leg in progress, which is `length` long so far. It may still take the kinds from `row` on.
pub data Partial { row: Int = 0, length: Int = 0 }

pub type Move = finish | add(kind: Int, count: Int, next: Partial)

// `least_cost` is that of the move and the cheapest way to finish the leg after it.
pub data Choice { move: Move, cost: Int, least_cost: Int }

// `kind` is a position in the stock.
data Row { kind: Int, length: Int }

// `costs[row][length]` is the least that it costs to finish that Partial.
pub type Table { rows: List<Row>, costs: List<List<Int>> }

// Whether the table offers only pieces that the leg may take, and only lengths that it may end at.
pub spec fn Table.is_for(self, stock: [Kind], need: Need) -> Bool {
  (every row in @rows { is_row_for(row, stock, need) })
    and @costs.size == @rows.size + 1
    and every length, cost in @costs[@rows.size] {
      if cost < impossible { need.shortest <= length <= need.longest }
    }
}

spec fn is_row_for(row: Row, stock: [Kind], need: Need) -> Bool {
  0 <= row.kind < stock.size
    and row.length == stock[row.kind].length
    and stock[row.kind].rating >= need.least_rating()
}

// `left` says how many pieces of each kind are free.
pub fn Table.new(stock: [Kind], left: [Int], need: Need) -> Table {
  claim result.is_for(stock, need) and result.is_complete(stock, left, need)

  var rows = List<Row>()
  for at, kind in stock {
    invariant rows == usable_rows(stock, left, need, at)

    if left[at] > 0 and need.allows(kind) { rows.push(Row { kind: at, length: kind.length }) }
  }

  // Ties go to earlier rows, which saves the stronger pieces for legs that need them.
  rows.sort_by(row => (-row.length, stock[row.kind].rating))

  var costs: List<List<Int>> = [
    List.filled_by(need.longest + 1, length => {
      if length >= need.shortest { (length - need.length).abs() } else { impossible }
    }),
  ]
  for at, row in reverse rows {
    invariant costs.size == rows.size - at + 1 and is_last_row(costs[0], need)
    invariant every done in 1..costs.size {
      later = rows[rows.size - done]
      covers(costs[done], costs[done - 1], later.length, left.get(later.kind) else 0)
    }

    costs.push(with_pieces(costs[costs.size - 1], row.length, left[row.kind]))
  }

  costs.reverse()
  Table { rows, costs }
}

// Returns what the costs become once up to `count` more pieces may be used. Any number of them is
// a sum of batches of 1, 2, 4 and so on, so each batch needs just one pass.
pub fn with_pieces(take costs: List<Int>, piece_length: Int, count: Int) -> List<Int> {
  proved require piece_length > 0 and count >= 0
  claim covers(result, old costs, piece_length, count)

  var left = min(count, costs.size / piece_length), batch = 1
  spec most = left
  while left > 0 {
    invariant 0 <= left <= most and 1 <= batch and (left == 0 or batch <= most - left + 1)

    // The batches so far add up to any count that's no more than their total.
    invariant covers(costs, old costs, piece_length, most - left)

    batch = min(batch, left)
    for length in 0..costs.size - batch * piece_length {
      costs[length] = min(costs[length], costs[length + batch * piece_length] + batch * piece_cost)
    }

    left -= batch
    batch *= 2
  }

  costs
}

// Returns the cost of the best makeup, or none if the leg can't be made.
pub fn Table.least_cost(self) -> Int? {
  if @costs[0][0] < impossible { @costs[0][0] } else { none }
}

// Whether a move ends the leg at a length that it may have, or adds free pieces from a later row.
pub spec fn Table.offers(self, move: Move, from: Partial, left: [Int]) -> Bool {
  match move {
    :finish => @costs.get(@rows.size)?.get(from.length) is some(cost) and cost < impossible
    :add(kind, count, next) => @rows.get(next.row - 1) is some(row)
      and next.row > from.row
      and kind == row.kind
      and 0 < count <= (left.get(kind) else 0)
      and next.length == from.length + count * row.length
  }
}

// Returns the moves after which the leg can be finished, best first, and charges a step for each
// that it looks at. If other legs have taken pieces from `left` since the table was made, a choice
// may cost more than it says, or lead nowhere.
pub fn Table.choices(self, partial: Partial, left: [Int], edit steps: Steps) -> List<Choice> {
  proved require every free in left { free >= 0 }
  proved require partial.row >= 0 and partial.length >= 0 and @has_lengths()
  claim every choice in result { @offers(choice.move, partial, left) }
  claim @lists_all(result, partial, left) and steps.left <= old steps.left

  var choices = List<Choice>()
  finished = @costs[@rows.size]
  if finished[partial.length] < impossible {
    cost = finished[partial.length]
    choices.push(Choice { move: :finish, cost, least_cost: cost })
  }

  for at in partial.row..@rows.size {
    invariant every done in partial.row..at {
      @lists_row(choices, partial, done, left.get(@rows[done].kind) else 0)
    }

    row = @rows[at]
    most = min(left[row.kind], (finished.size - 1 - partial.length) / row.length)
    steps.charge(1 + most)
    for count in reverse 1..most + 1 {
      next = Partial { row: at + 1, length: partial.length + count * row.length }
      rest = @costs[next.row][next.length]
      if rest < impossible {
        cost = count * piece_cost
        choices.push(Choice { move: :add(row.kind, count, next), cost, least_cost: cost + rest })
      }
    }
  }

  choices.sort_by_int(choice => choice.least_cost)
  choices
}
