// Why a table misses no way to make up a leg.
part of makeup

// The rows for the first `kinds` kinds of stock, before they're sorted.
spec fn usable_rows(stock: [Kind], left: [Int], need: Need, kinds: Int) -> [Row] {
  claim every row in result {
    is_row_for(row, stock, need) and row.kind < kinds and (left.get(row.kind) else 0) > 0
  }

  claim have_own_kinds(result)

  kind = stock.get(kinds - 1) else return []
  before = usable_rows(stock, left, need, kinds - 1)
  is_usable = (left.get(kinds - 1) else 0) > 0 and need.allows(kind)
  if is_usable { before + [Row { kind: kinds - 1, length: kind.length }] } else { before }
}

spec fn have_own_kinds(rows: [Row]) -> Bool {
  every second, b in rows {
    every first, a in rows { first == second or a.kind != b.kind }
  }
}

// Whether ending the leg costs the millimeters that it's off, at each length that it may have.
spec fn is_last_row(costs: [Int], need: Need) -> Bool {
  costs.size == need.longest + 1 and every length, cost in costs {
    cost == if length >= need.shortest { (length - need.length).abs() } else { impossible }
  }
}

// Whether no cost is more than that of adding up to `count` pieces and going on from `after`.
pub spec fn covers(costs: [Int], after: [Int], piece_length: Int, count: Int) -> Bool {
  costs.size == after.size and every length, cost in costs {
    every pieces in 0..count + 1 {
      if after.get(length + pieces * piece_length) is some(rest) {
        cost <= rest + pieces * piece_cost
      }
    }
  }
}

pub spec fn Table.has_lengths(self) -> Bool {
  every row in @rows { row.length > 0 }
}

// Whether the table has one row for each usable kind, and its costs allow for all its free pieces.
pub spec fn Table.is_complete(self, stock: [Kind], left: [Int], need: Need) -> Bool {
  is_permutation(@rows, usable_rows(stock, left, need, stock.size))
    and have_own_kinds(@rows)
    and @costs.size == @rows.size + 1
    and is_last_row(@costs[@rows.size], need)
    and every at, row in @rows {
      covers(@costs[at], @costs[at + 1], row.length, left.get(row.kind) else 0)
    }
}

// Whether the table says that a leg of this length can be finished from `row` on.
spec fn Table.is_open(self, row: Int, length: Int) -> Bool {
  @costs.get(row)?.get(length) is some(cost)
    and cost < impossible
    and @costs.get(@rows.size) is some(finished)
    and length < finished.size
}

spec fn Table.lists_finish(self, choices: [Choice], from: Partial) -> Bool {
  if @is_open(@rows.size, from.length) {
    any choice in choices { choice.move is :finish }
  }
}

// Whether there's a choice for each count of one row's pieces after which the leg can be finished.
spec fn Table.lists_row(self, choices: [Choice], from: Partial, at: Int, most: Int) -> Bool {
  @rows.get(at) is some(row) and every count in 1..most + 1 {
    if @is_open(at + 1, from.length + count * row.length) {
      any choice in choices {
        choice.move is :add(_, added, next) and added == count and next.row == at + 1
      }
    }
  }
}

// Whether no move that could lead to a finished leg is left out.
pub spec fn Table.lists_all(self, choices: [Choice], from: Partial, left: [Int]) -> Bool {
  @lists_finish(choices, from) and every at, row in @rows {
    if at >= from.row { @lists_row(choices, from, at, left.get(row.kind) else 0) }
  }
}

// The length of those of the pieces that are in the rows before `row`.
spec fn length_before(rows: [Row], counts: [Int], row: Int) -> Int {
  rows[..row.clamp(0, rows.size)].sum(it => (counts.get(it.kind) else 0) * it.length)
}

// Whether the table shows that the leg can be finished at each step of making it from `counts`.
pub spec fn Table.knows(self, counts: [Int]) -> Bool {
  every row in 0..@rows.size + 1 { @is_open(row, length_before(@rows, counts, row)) }
}

pub proof fn no_piece_is_longer(counts: [Int], stock: [Kind], need: Need) {
  require is_makeup(counts, stock, need)
  claim every at, kind in stock { counts[at] == 0 or need.allows(kind) }
}

proof fn rows_have_every_piece(counts: [Int], stock: [Kind], left: [Int], need: Need, kinds: Int) {
  require is_makeup(counts, stock, need) and is_within(counts, left) and 0 <= kinds <= stock.size
  claim usable_rows(stock, left, need, kinds).sum(it => (counts.get(it.kind) else 0) * it.length)
    == range_list(0, kinds).sum(at => (counts.get(at) else 0) * stock[at].length)

  no_piece_is_longer(counts, stock, need)
  if kinds > 0 { rows_have_every_piece(counts, stock, left, need, kinds - 1) }
}

// Every piece is a millimeter long at least, which bounds the cost of those from `row` on.
proof fn cost_is_bounded(
  table: Table,
  counts: [Int],
  stock: [Kind],
  left: [Int],
  need: Need,
  row: Int,
) {
  require table.is_for(stock, need) and table.is_complete(stock, left, need) and need.is_in_range()
  require is_makeup(counts, stock, need) and is_within(counts, left) and 0 <= row <= table.rows.size
  decreases table.rows.size - row

  spec length = length_before(table.rows, counts, row)
  claim 0 <= length <= need.longest and table.costs[row].size == need.longest + 1
  claim table.costs[row][length] <= need.longest + (need.longest - length) * piece_cost

  prove length >= 0
  if row == table.rows.size {
    rows_have_every_piece(counts, stock, left, need, stock.size)
  } else {
    cost_is_bounded(table, counts, stock, left, need, row + 1)
    (count, piece_length) = (counts[table.rows[row].kind], table.rows[row].length)
    prove 0 <= count <= count * piece_length
    prove table.costs[row][length]
      <= table.costs[row + 1][length + count * piece_length] + count * piece_cost
  }
}

pub proof fn knows_every_makeup(
  table: Table,
  counts: [Int],
  stock: [Kind],
  left: [Int],
  need: Need,
) {
  require table.is_for(stock, need) and table.is_complete(stock, left, need) and need.is_in_range()
  require is_makeup(counts, stock, need) and is_within(counts, left)
  claim table.knows(counts)

  prove every row in 0..table.rows.size + 1 {
    table.is_open(row, length_before(table.rows, counts, row))
  } by {
    cost_is_bounded(table, counts, stock, left, need, row)
  }
}

pub proof fn misses_no_makeup(table: Table, stock: [Kind], left: [Int], need: Need) {
  require table.is_for(stock, need) and table.is_complete(stock, left, need) and need.is_in_range()
  claim if can_make(stock, left, need) { table.least_cost() is not none }

  prove every counts: List<Int> {
    if is_makeup(counts, stock, need) and is_within(counts, left) { table.is_open(0, 0) }
  } by {
    knows_every_makeup(table, counts, stock, left, need)
  }
}

pub proof fn adding_pieces(before: [Int], after: [Int], stock: [Kind], kind: Int, count: Int) {
  require before.size == stock.size and 0 <= kind < stock.size
  require after == before.with_item_at(kind, before[kind] + count)
  claim length_of(after, stock) == length_of(before, stock) + count * stock[kind].length

  sum_differs_at(
    range_list(0, stock.size),
    kind,
    at => (before.get(at) else 0) * stock[at].length,
    at => (after.get(at) else 0) * stock[at].length,
  )
}

// Whether a leg has just those of `counts` that are in the rows before `partial.row`.
pub spec fn Table.leads_to(self, counts: [Int], partial: Partial) -> Bool {
  0 <= partial.row <= @rows.size and partial.length == length_before(@rows, counts, partial.row)
}

// How many of `counts` a leg has yet to take of one kind.
pub spec fn Table.owed(self, counts: [Int], partial: Partial, kind: Int) -> Int {
  is_later = any at, row in @rows { at >= partial.row and row.kind == kind }
  if is_later { counts.get(kind) else 0 } else { 0 }
}

// Whether a move ends the leg, or takes the next of `counts`.
pub spec fn Table.follows(self, move: Move, counts: [Int]) -> Bool {
  if move is :add(kind, count, next) {
    counts.get(kind) == count and @leads_to(counts, next)
  } else {
    true
  }
}

// One of the choices takes the next of `counts`, or ends the leg. `skipped` has passed over the
// rows that it takes nothing from.
pub proof fn has_next_move(
  table: Table,
  choices: [Choice],
  counts: [Int],
  left: [Int],
  from: Partial,
  skipped: Partial,
) {
  require table.knows(counts) and table.lists_all(choices, from, left)
  require every choice in choices { table.offers(choice.move, from, left) }
  require table.leads_to(counts, skipped)
    and skipped.row >= from.row
    and skipped.length == from.length
  require every at, row in table.rows {
    if at >= from.row {
      counts.get(row.kind) is some(count) and 0 <= count <= (left.get(row.kind) else 0)
    }
  }

  decreases table.rows.size - skipped.row
  claim any choice in choices { table.follows(choice.move, counts) }

  if table.rows.get(skipped.row) is some(row) {
    count = counts[row.kind]
    prove table.is_open(skipped.row + 1, from.length + count * row.length)
    if count == 0 {
      has_next_move(table, choices, counts, left, from, Partial { ..skipped, row: skipped.row + 1 })
    }
  }
}
