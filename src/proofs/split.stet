// Why a Splitter misses no way to make two legs.
part of split

// No two points are this far apart, even with the tolerance, so no real cost is `impossible`.
pub spec fn is_in_range(longest: LegLengths) -> Bool {
  0 <= longest.first <= 100 * rig.max_reach and 0 <= longest.second <= 100 * rig.max_reach
}

pub spec fn LegLengths.is_within(self, longest: LegLengths) -> Bool {
  0 <= @first <= longest.first and 0 <= @second <= longest.second
}

// How many of `counts` have this length, and at least this rating.
spec fn pieces_in(counts: [Int], stock: [Kind], length: Int, rating: Int) -> Int {
  range_list(0, stock.size).sum(at => {
    if stock[at].length == length and stock[at].rating >= rating {
      counts.get(at) else 0
    } else {
      0
    }
  })
}

// Whether the length of every piece that could be used is listed, and none is listed twice.
spec fn are_lengths_of(
  lengths: [Int],
  stock: [Kind],
  left: [Int],
  rating: Int,
  longest: Int,
) -> Bool {
  (every length in lengths { length > 0 and lengths.count_of(length) == 1 })
    and every at, kind in stock {
      if (left.get(at) else 0) > 0 and kind.rating >= rating and kind.length <= longest {
        lengths.has(kind.length)
      }
    }
}

spec fn Shelf.has_free_pieces(
  self,
  stock: [Kind],
  left: [Int],
  lengths: [Int],
  rating: Int,
) -> Bool {
  @counts.size == lengths.size
    and every row, length in lengths { @counts[row] == pieces_in(left, stock, length, rating) }
}

// Whether the costs allow for all the shelf's pieces.
spec fn Shelf.is_complete(self, lengths: [Int], longest: Int) -> Bool {
  @counts.size == lengths.size
    and @costs.size == lengths.size + 1
    and longest >= 0
    and @costs[lengths.size].size == longest + 1
    and @costs[lengths.size][longest] == 0
    and every row, length in lengths {
      length > 0 and covers(@costs[row], @costs[row + 1], length, @counts[row])
    }
}

spec fn Splitter.is_complete(self) -> Bool {
  is_in_range(@longest)
    and @first.is_complete(@lengths, @longest.first)
    and @second.is_complete(@lengths, @longest.second)
    and @either.is_complete(@lengths, @longest.first + @longest.second)
}

pub spec fn Splitter.is_for(
  self,
  stock: [Kind],
  left: [Int],
  ratings: Ratings,
  longest: LegLengths,
) -> Bool {
  weaker = min(ratings.first, ratings.second)
  @ratings == ratings
    and @longest == longest
    and @is_complete()
    and is_part_of(left, stock)
    and are_lengths_of(@lengths, stock, left, weaker, longest.first + longest.second)
    and @first.has_free_pieces(stock, left, @lengths, ratings.first)
    and @second.has_free_pieces(stock, left, @lengths, ratings.second)
    and @either.has_free_pieces(stock, left, @lengths, weaker)
}

// Whether the costs say that `length` can be made from `row` on.
spec fn Shelf.is_open(self, row: Int, length: Int) -> Bool {
  @costs.get(row) is some(costs)
    and costs.get(costs.size - 1 - length) is some(cost)
    and cost < impossible
}

// Whether `length` can be made from `row` on, at no more cost than if every piece were 1 mm long.
spec fn Shelf.is_cheap(self, row: Int, length: Int, longest: Int) -> Bool {
  @costs.get(row) is some(costs)
    and costs.size == longest + 1
    and costs.get(longest - length) is some(cost)
    and cost <= length * piece_cost
}

spec fn Shelf.lists_openings(
  self,
  counts: [Int],
  row: Int,
  piece_length: Int,
  length: Int,
) -> Bool {
  every count in 0..(@counts.get(row) else 0) + 1 {
    if count * piece_length <= length and @is_open(row + 1, length - count * piece_length) {
      counts.has(count)
    }
  }
}

// Whether the rows from `row` on have enough pieces to make legs of lengths `a` and `b`.
spec fn Splitter.can_divide(self, row: Int, a: Int, b: Int) -> Bool {
  decreases @lengths.size - row

  length = @lengths.get(row) else return a == 0 and b == 0
  any first in 0..(@first.counts.get(row) else 0) + 1 {
    any second in 0..(@second.counts.get(row) else 0) + 1 {
      first + second <= (@either.counts.get(row) else 0)
        and first * length <= a
        and second * length <= b
        and @can_divide(row + 1, a - first * length, b - second * length)
    }
  }
}

// Whether they do once the legs have taken `first` and `second` from `row`.
spec fn Splitter.can_divide_after(self, row: Int, a: Int, b: Int, first: Int, second: Int) -> Bool {
  @lengths.get(row) is some(length)
    and 0 <= first <= (@first.counts.get(row) else 0)
    and 0 <= second <= (@second.counts.get(row) else 0)
    and first + second <= (@either.counts.get(row) else 0)
    and first * length <= a
    and second * length <= b
    and @can_divide(row + 1, a - first * length, b - second * length)
}

spec fn Splitter.is_cheap(self, row: Int, a: Int, b: Int) -> Bool {
  @first.is_cheap(row, a, @longest.first)
    and @second.is_cheap(row, b, @longest.second)
    and @either.is_cheap(row, a + b, @longest.first + @longest.second)
}

// If the legs can divide the rows, then no shelf's costs rule them out.
proof fn shelves_are_open(splitter: Splitter, row: Int, a: Int, b: Int) {
  require splitter.is_complete() and 0 <= row <= splitter.lengths.size
  require a <= splitter.longest.first and b <= splitter.longest.second
  decreases splitter.lengths.size - row
  claim if splitter.can_divide(row, a, b) { splitter.is_cheap(row, a, b) }

  Splitter { lengths, longest, .. } = splitter
  if lengths.get(row) is some(length) {
    prove every first in 0..splitter.first.counts[row] + 1 {
      every second in 0..splitter.second.counts[row] + 1 {
        if splitter.can_divide_after(row, a, b, first, second) { splitter.is_cheap(row, a, b) }
      }
    } by {
      shelves_are_open(splitter, row + 1, a - first * length, b - second * length)
    }
  }
}

proof fn openings_miss_nothing(
  splitter: Splitter,
  row: Int,
  a: Int,
  b: Int,
  firsts: [Int],
  seconds: [Int],
) {
  require splitter.is_complete() and 0 <= row < splitter.lengths.size
  require a <= splitter.longest.first and b <= splitter.longest.second
  require splitter.first.lists_openings(firsts, row, splitter.lengths[row], a)
  require splitter.second.lists_openings(seconds, row, splitter.lengths[row], b)
  require every first in firsts {
    every second in seconds { not splitter.can_divide_after(row, a, b, first, second) }
  }

  claim not splitter.can_divide(row, a, b)

  length = splitter.lengths[row]
  prove every first in 0..splitter.first.counts[row] + 1 {
    every second in 0..splitter.second.counts[row] + 1 {
      if splitter.can_divide_after(row, a, b, first, second) {
        firsts.has(first) and seconds.has(second)
      }
    }
  } by {
    shelves_are_open(splitter, row + 1, a - first * length, b - second * length)
  }
}

// The length of those of `counts` that have one of these lengths.
spec fn length_in(counts: [Int], stock: [Kind], lengths: [Int]) -> Int {
  range_list(0, stock.size).sum(at => {
    if lengths.has(stock[at].length) { (counts.get(at) else 0) * stock[at].length } else { 0 }
  })
}

proof fn row_adds_its_pieces(counts: [Int], stock: [Kind], lengths: [Int], row: Int) {
  require is_rated(counts, stock, 0)
    and 0 <= row < lengths.size
    and lengths.count_of(lengths[row]) == 1
  claim length_in(counts, stock, lengths[row..])
    == pieces_in(counts, stock, lengths[row], 0) * lengths[row]
      + length_in(counts, stock, lengths[row + 1..])
  claim length_in(counts, stock, lengths[row + 1..]) >= 0
    and pieces_in(counts, stock, lengths[row], 0) >= 0

  length = lengths[row]
  prove not lengths[row + 1..].has(length)
  sum_scaled(
    range_list(0, stock.size),
    length,
    at => if stock[at].length == length and stock[at].rating >= 0 {
      counts.get(at) else 0
    } else {
      0
    },
    at => if stock[at].length == length { (counts.get(at) else 0) * stock[at].length } else { 0 },
  )
}

// Counting a split's pieces length by length gives a way to divide the rows.
proof fn split_divides_rows(
  splitter: Splitter,
  stock: [Kind],
  left: [Int],
  split: Split,
  leg_lengths: LegLengths,
  row: Int,
) {
  require splitter.is_for(stock, left, splitter.ratings, splitter.longest)
  require is_split(split, stock, left, splitter.ratings, leg_lengths)
    and 0 <= row <= splitter.lengths.size
  decreases splitter.lengths.size - row

  spec a = length_in(split.first, stock, splitter.lengths[row..])
  spec b = length_in(split.second, stock, splitter.lengths[row..])
  claim splitter.can_divide(row, a, b)

  if splitter.lengths.get(row) is some(length) {
    split_divides_rows(splitter, stock, left, split, leg_lengths, row + 1)
    row_adds_its_pieces(split.first, stock, splitter.lengths, row)
    row_adds_its_pieces(split.second, stock, splitter.lengths, row)
    first = pieces_in(split.first, stock, length, 0)
    second = pieces_in(split.second, stock, length, 0)
    pieces_are_free(split, stock, left, splitter.ratings, leg_lengths, length)
    prove splitter.can_divide_after(row, a, b, first, second)
  }
}

proof fn pieces_are_free(
  split: Split,
  stock: [Kind],
  left: [Int],
  ratings: Ratings,
  leg_lengths: LegLengths,
  length: Int,
) {
  require is_split(split, stock, left, ratings, leg_lengths)

  spec first = pieces_in(split.first, stock, length, 0)
  spec second = pieces_in(split.second, stock, length, 0)
  claim first <= pieces_in(left, stock, length, ratings.first)
  claim second <= pieces_in(left, stock, length, ratings.second)
  claim first + second <= pieces_in(left, stock, length, min(ratings.first, ratings.second))
}

proof fn lengths_have_every_piece(
  counts: [Int],
  stock: [Kind],
  left: [Int],
  lengths: [Int],
  rating: Int,
  longest: Int,
) {
  require are_lengths_of(lengths, stock, left, rating, longest) and is_rated(counts, stock, rating)
  require makeup.is_within(counts, left) and length_of(counts, stock) <= longest
  claim length_in(counts, stock, lengths) == length_of(counts, stock)

  prove every at, kind in stock { counts[at] == 0 or kind.length <= longest }
}

proof fn misses_no_split(
  splitter: Splitter,
  stock: [Kind],
  left: [Int],
  ratings: Ratings,
  leg_lengths: LegLengths,
) {
  require splitter.is_for(stock, left, ratings, splitter.longest)
    and leg_lengths.is_within(splitter.longest)
  claim if can_split(stock, left, ratings, leg_lengths) {
    splitter.can_divide(0, leg_lengths.first, leg_lengths.second)
  }

  weaker = min(ratings.first, ratings.second)
  total = splitter.longest.first + splitter.longest.second
  prove every split: Split {
    if is_split(split, stock, left, ratings, leg_lengths) {
      splitter.can_divide(0, leg_lengths.first, leg_lengths.second)
    }
  } by {
    split_divides_rows(splitter, stock, left, split, leg_lengths, 0)
    lengths_have_every_piece(split.first, stock, left, splitter.lengths, weaker, total)
    lengths_have_every_piece(split.second, stock, left, splitter.lengths, weaker, total)
  }
}

pub spec fn has_length(options: [Option], length: Int) -> Bool {
  any option in options { option.length == length }
}

spec fn Shelf.lists_options(self, options: [Option], need: Need) -> Bool {
  every length in need.shortest..need.longest + 1 {
    if @is_open(0, length) { has_length(options, length) }
  }
}

pub spec fn Splitter.lists_options(
  self,
  firsts: [Option],
  seconds: [Option],
  first: Need,
  second: Need,
) -> Bool {
  @first.lists_options(firsts, first) and @second.lists_options(seconds, second)
}

// Any lengths that the legs can have together are among their options.
pub proof fn misses_no_option(
  splitter: Splitter,
  stock: [Kind],
  left: [Int],
  options: (List<Option>, List<Option>),
  first: Need,
  second: Need,
  leg_lengths: LegLengths,
) {
  require splitter.is_for(stock, left, splitter.ratings, splitter.longest)
  require splitter.lists_options(options.0, options.1, first, second)
  require leg_lengths.is_within(splitter.longest)
    and can_split(stock, left, splitter.ratings, leg_lengths)
  require first.shortest <= leg_lengths.first <= first.longest
  require second.shortest <= leg_lengths.second <= second.longest
  claim has_length(options.0, leg_lengths.first) and has_length(options.1, leg_lengths.second)

  misses_no_split(splitter, stock, left, splitter.ratings, leg_lengths)
  shelves_are_open(splitter, 0, leg_lengths.first, leg_lengths.second)
}
