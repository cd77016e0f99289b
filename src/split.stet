// Splits the free pieces between two legs of exact lengths. Unlike picker.stet, it counts the
// pieces of one length together, and its tables serve every length, so it's cheap to ask often.
part proofs/split

import ./makeup { Need, covers, impossible, is_rated, length_of, piece_cost }
import ./picker { is_part_of }
import ./rig { Kind }
import ./steps { Steps }

pub data LegLengths { first: Int, second: Int }

// What each leg's pieces have to be rated for.
pub data Ratings { first: Int, second: Int }

// How many pieces of one length each leg takes.
data Portion { piece_length: Int, first: Int, second: Int }

// How many pieces of each kind each leg takes.
pub data Split { first: List<Int>, second: List<Int> }

// A length that a leg could have. `cost` is the least for its pieces, and for how far off it is.
pub data Option { length: Int, cost: Int }

// Whether each leg's pieces have its rating and add up to its length, and no piece is used twice.
pub spec fn is_split(
  split: Split,
  stock: [Kind],
  left: [Int],
  ratings: Ratings,
  leg_lengths: LegLengths,
) -> Bool {
  is_rated(split.first, stock, ratings.first)
    and is_rated(split.second, stock, ratings.second)
    and length_of(split.first, stock) == leg_lengths.first
    and length_of(split.second, stock) == leg_lengths.second
    and left.size == stock.size
    and every kind, free in left { split.first[kind] + split.second[kind] <= free }
}

pub spec fn can_split(
  stock: [Kind],
  left: [Int],
  ratings: Ratings,
  leg_lengths: LegLengths,
) -> Bool {
  any split: Split { is_split(split, stock, left, ratings, leg_lengths) }
}

// Which length of piece is divided first: the one with the fewest millimeters in stock, or the
// longest. A search finds pieces in either order, but not always as soon.
pub type Order = scarcest_first | longest_first

// The free pieces that are rated for some weight. There are `counts[row]` of each of a Splitter's
// lengths. `costs[row]` has the least cost of making each length from that row and the later ones.
//
// It runs backward, from the longest length down to 0, so that `makeup.with_pieces` can fill it in.
// That takes an index for the length that's built so far, and here every leg is taken to end at the
// last index. So a leg with `length` still to go is that far from the end.
type Shelf { counts: List<Int>, costs: List<List<Int>> }

// `lengths` has each length of piece, in the order that they're divided. `either` has the pieces
// that either leg is rated for, and reaches the two legs' total length.
pub type Splitter {
  pub readonly ratings: Ratings,
  pub readonly longest: LegLengths,
  lengths: List<Int>,
  first: Shelf,
  second: Shelf,
  either: Shelf,
}

// `left` says how many of each kind are free. It makes legs up to `longest`, from pieces that have
// their `ratings`.
pub fn Splitter.new(
  stock: [Kind],
  left: [Int],
  ratings: Ratings,
  longest: LegLengths,
  order: Order,
  edit steps: Steps,
) -> Splitter {
  proved require is_part_of(left, stock) and is_in_range(longest)
  claim if succeeds { result.is_for(stock, left, ratings, longest) }

  (weaker, total) = (min(ratings.first, ratings.second), longest.first + longest.second)
  var lengths = usable_lengths(stock, left, weaker, total)
  steps.spend((lengths.size + 1) * (stock.size + 2 * total))
  lengths.sort_by_int(length => match order {
    :scarcest_first => length * count_free(stock, left, length, weaker)
    :longest_first => -length
  })

  Splitter {
    ratings,
    longest,
    lengths,
    first: Shelf(stock, left, lengths, ratings.first, longest.first),
    second: Shelf(stock, left, lengths, ratings.second, longest.second),
    either: Shelf(stock, left, lengths, weaker, total),
  }
}

fn usable_lengths(stock: [Kind], left: [Int], rating: Int, longest: Int) -> List<Int> {
  proved require left.size == stock.size
  claim are_lengths_of(result, stock, left, rating, longest)

  var lengths = List<Int>()
  for at, kind in stock {
    if left[at] > 0 and kind.rating >= rating and kind.length <= longest {
      lengths.push_unique(kind.length)
    }
  }

  lengths
}

fn Shelf.new(stock: [Kind], left: [Int], lengths: [Int], rating: Int, longest: Int) -> Shelf {
  proved require is_part_of(left, stock) and longest >= 0 and every length in lengths { length > 0 }
  claim result.has_free_pieces(stock, left, lengths, rating)
    and result.is_complete(lengths, longest)

  counts = lengths.map(length => count_free(stock, left, length, rating))
  var costs: List<List<Int>> = [
    List.filled_by(longest + 1, at => if at == longest { 0 } else { impossible }),
  ]
  for row, length in reverse lengths {
    invariant costs.size == lengths.size - row + 1
    invariant every done in 1..costs.size {
      covers(
        costs[done],
        costs[done - 1],
        lengths[lengths.size - done],
        counts[lengths.size - done],
      )
    }

    costs.push(makeup.with_pieces(costs[costs.size - 1], length, counts[row]))
  }

  costs.reverse()
  Shelf { counts, costs }
}

fn count_free(stock: [Kind], left: [Int], length: Int, rating: Int) -> Int {
  proved require is_part_of(left, stock)
  claim result == pieces_in(left, stock, length, rating) and result >= 0

  var count = 0
  for at, kind in stock {
    if kind.length == length and kind.rating >= rating { count += left[at] }
  }

  count
}

// Returns the least cost of making `length` from `row` on, or none if that can't be done.
fn Shelf.cost(self, row: Int, length: Int) -> Int? {
  claim (result is not none) == @is_open(row, length)

  cost = try @costs[row].get(@costs[row].size - 1 - length)
  if cost < impossible { cost } else { none }
}

// Returns the lengths that each leg could have by itself, cheapest first.
pub fn Splitter.options(self, first: Need, second: Need) -> (List<Option>, List<Option>) {
  claim every option in result.0 { first.shortest <= option.length <= first.longest }
  claim every option in result.1 { second.shortest <= option.length <= second.longest }
  claim @lists_options(result.0, result.1, first, second)

  (@first.options(first), @second.options(second))
}

fn Shelf.options(self, need: Need) -> List<Option> {
  claim every option in result { need.shortest <= option.length <= need.longest }
  claim @lists_options(result, need)

  var options = List<Option>()
  for length in need.shortest..need.longest + 1 {
    cost = @cost(0, length) else continue
    options.push(Option { length, cost: cost + (length - need.length).abs() })
  }

  options.sort_by_int(option => option.cost)
  options
}

// Returns pieces for legs of exactly these lengths, or none if there are none. It tries the choices
// that lead to fewer pieces first.
pub fn Splitter.split(
  self,
  stock: [Kind],
  left: [Int],
  leg_lengths: LegLengths,
  edit steps: Steps,
) -> Split? {
  proved require @is_for(stock, left, @ratings, @longest) and leg_lengths.is_within(@longest)
  claim if succeeds {
    if result is some(split) {
      is_split(split, stock, left, @ratings, leg_lengths)
    } else {
      not can_split(stock, left, @ratings, leg_lengths)
    }
  }

  proof misses_no_split(self, stock, left, @ratings, leg_lengths)
  portions = try @divide_from(0, leg_lengths, edit steps)
  first_wants = Map.of(portions, portion => (portion.piece_length, portion.first))
  second_wants = Map.of(portions, portion => (portion.piece_length, portion.second))

  // The leg that needs stronger pieces goes first, since the other can use any that it leaves.
  var free = copy left
  if @ratings.first >= @ratings.second {
    first = take_pieces(stock, edit free, first_wants, @ratings.first, leg_lengths.first)
    Split {
      first,
      second: take_pieces(stock, edit free, second_wants, @ratings.second, leg_lengths.second),
    }
  } else {
    second = take_pieces(stock, edit free, second_wants, @ratings.second, leg_lengths.second)
    Split {
      first: take_pieces(stock, edit free, first_wants, @ratings.first, leg_lengths.first),
      second,
    }
  }
}

// Returns a portion for each length of piece from `row` on, or none if the legs can't both be made.
fn Splitter.divide_from(
  self,
  row: Int,
  leg_lengths: LegLengths,
  edit steps: Steps,
) -> List<Portion>? {
  proved require @is_complete() and 0 <= row <= @lengths.size and leg_lengths.is_within(@longest)
  claim if succeeds and result is none {
    not @can_divide(row, leg_lengths.first, leg_lengths.second)
  }

  proof shelves_are_open(self, row, leg_lengths.first, leg_lengths.second)
  if @either.cost(row, leg_lengths.first + leg_lengths.second) is none { return none }
  length = @lengths.get(row) else return []

  firsts = @first.openings(row, length, leg_lengths.first, edit steps)
  seconds = @second.openings(row, length, leg_lengths.second, edit steps)
  for tried, first in firsts {
    invariant every earlier in firsts[..tried] {
      every second in seconds {
        not @can_divide_after(row, leg_lengths.first, leg_lengths.second, earlier, second)
      }
    }

    steps.spend(seconds.size)
    for done, second in seconds {
      invariant every earlier in seconds[..done] {
        not @can_divide_after(row, leg_lengths.first, leg_lengths.second, first, earlier)
      }

      if first + second > @either.counts[row] { continue }
      rest = LegLengths {
        first: leg_lengths.first - first * length,
        second: leg_lengths.second - second * length,
      }

      later = @divide_from(row + 1, rest, edit steps) else continue
      return later + [Portion { piece_length: length, first, second }]
    }
  }

  proof openings_miss_nothing(self, row, leg_lengths.first, leg_lengths.second, firsts, seconds)
  none
}

// Returns each count of a row's pieces after which a leg could be finished, cheapest first.
fn Shelf.openings(self, row: Int, piece_length: Int, length: Int, edit steps: Steps) -> List<Int> {
  proved require piece_length > 0 and length >= 0 and 0 <= row < @counts.size
  claim if succeeds { @lists_openings(result, row, piece_length, length) }
  claim if succeeds {
    every count in result { 0 <= count * piece_length <= length }
  }

  most = min(@counts[row], length / piece_length)
  steps.spend(1 + most)
  var counts = List<Int>()
  for count in 0..most + 1 {
    if @cost(row + 1, length - count * piece_length) is not none { counts.push(count) }
  }

  counts.sort_by_int(count => {
    count * piece_cost + (@cost(row + 1, length - count * piece_length) else panic("it's open"))
  })

  counts
}

// Takes rated pieces out of `free`, as many of each length as are `wanted`. They make up `length`.
fn take_pieces(
  stock: [Kind],
  edit free: List<Int>,
  take wanted: Map<Int, Int>,
  rating: Int,
  length: Int,
) -> List<Int> {
  proved require is_part_of(free, stock)
  claim is_rated(result, stock, rating) and length_of(result, stock) == length
  claim is_part_of(free, stock) and every at, count in result { count == (old free)[at] - free[at] }

  var counts = List<Int>(), total = 0
  for at, kind in stock {
    invariant total == range_list(0, at).sum(done => (counts.get(done) else 0) * stock[done].length)

    edit owed = wanted.get_or_insert(kind.length, 0)
    count = if kind.rating >= rating and owed > 0 { min(owed, free[at]) } else { 0 }
    counts.push(count)
    free[at] -= count
    owed -= count
    total += count * kind.length
  }

  if total != length { panic("the wanted pieces are free") }
  counts
}
