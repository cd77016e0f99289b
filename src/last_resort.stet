// Tries every choice of pieces for a bridle of one or two legs. How it hangs depends only on its
// legs' lengths, so this tries each pair of those, and looks for pieces for the pairs that pass.
part proofs/last_resort

import ./build { Leg }
import ./forces { Force }
import ./makeup { Need, piece_cost }
import ./need_pair { NeedPair }
import ./picker { Counts, is_part_of, is_pick }
import ./rig { Bridle, Kind }
import ./split { LegLengths, Option, Order, Ratings, Split, Splitter, can_split, is_split }
import ./steps { OutOfSteps, Steps }
import ./supply { Supply, can_hang, meet }

// This many steps take about a second at most.
const default_max_steps = 100_000_000

// Working out how a pair of lengths would hang takes about as long as this many steps.
const steps_per_hang = 250

// What stays the same throughout a search.
data Job { bridle: read Bridle, supply: read Supply, needs: NeedPair, order: Order }

data Answer { split: Split, cost: Int }

// There's a Splitter for each pair of ratings that the legs have needed.
type Splitters = Map<Ratings, Splitter>

// Returns pieces that pass, and few of them, or none if every choice is ruled out. Fails if it runs
// out of steps before it can tell.
pub fn find(
  bridle: Bridle,
  supply: Supply,
  needs: [Need],
  max_steps: Int = default_max_steps,
) -> Counts? {
  proved require is_part_of(supply.left, supply.stock) and needs.size == bridle.spots.size <= 2
  proved require every need in needs { need.is_in_range() }
  claim if succeeds {
    if result is some(counts) {
      is_pick(counts, supply.stock, supply.left, needs)
    } else {
      not can_hang(bridle, supply, needs)
    }
  }

  // A few stocks are very slow to divide in one order, but quick in the other.
  for order in Order.all {
    job = Job { bridle, supply, needs: NeedPair(needs), order }
    var best: Answer? = none, steps = Steps { left: max_steps }
    job.try_all(edit best, edit steps) catch _ {
      if best is none { continue }
    }

    proof misses_no_choice(job, needs)
    split = (try best).split
    return job.needs.for_real_legs(split.first, split.second)
  }

  fail OutOfSteps {}
}

// Tries each pair of lengths that could cost less than the best so far.
fn Job.try_all(self, edit best: Answer?, edit steps: Steps) {
  proved require @is_ready() and best is none
  claim @is_good(best)
  claim if succeeds and best is none { @is_hopeless() }

  ratings = @rounded_up(@needs.drawn_ratings())
  drawn = @splitter_for(ratings, edit steps)
  (firsts, seconds) = drawn.options(@needs.first, @needs.second)
  proof options_are_enough(self, drawn, firsts, seconds)
  var splitters = Map.of_pairs([(ratings, drawn)])
  for tried, first in firsts {
    invariant @is_good(best) and @has_own(splitters)
    invariant if best is none { @rules_out(firsts[..tried], seconds) }

    for done, second in seconds {
      invariant if best is none {
        @rules_out(firsts[..tried], seconds) and @rules_out([first], seconds[..done])
      }

      if best is some(answer) and first.cost + second.cost >= answer.cost { break }

      leg_lengths = LegLengths { first: first.length, second: second.length }
      split = @try_lengths(leg_lengths, edit splitters, edit steps) else continue
      off = (leg_lengths.first - @needs.first.length).abs()
        + (leg_lengths.second - @needs.second.length).abs()
      cost = (split.first.sum() + split.second.sum()) * piece_cost + off
      if best is some(answer) and answer.cost <= cost { continue }
      best = Answer { split, cost }
    }
  }
}

// Returns pieces that pass and have just these lengths, or none if there are none.
fn Job.try_lengths(
  self,
  leg_lengths: LegLengths,
  edit splitters: Splitters,
  edit steps: Steps,
) -> Split? {
  proved require @is_ready() and @allows(leg_lengths) and @has_own(splitters)
  claim @has_own(splitters)
  claim if succeeds {
    if result is some(split) {
      is_split(split, @supply.stock, @supply.left, @needs.drawn_ratings(), leg_lengths)
    } else {
      not @can_have(leg_lengths)
    }
  }

  steps.spend(steps_per_hang)
  pulls = try @forces_on(leg_lengths)
  needed = @needs.built_ratings(pulls)
  ratings = @rounded_up(needed)
  proof same_pieces_will_do(@supply.stock, @supply.left, needed, ratings, leg_lengths)
  if not splitters.has(ratings) { splitters[ratings] = @splitter_for(ratings, edit steps) }
  splitters[ratings].split(@supply.stock, @supply.left, leg_lengths, edit steps)
}

fn Job.forces_on(self, leg_lengths: LegLengths) -> List<Force>? {
  lengths = @needs.for_real_legs(leg_lengths.first, leg_lengths.second)
  build.forces_on(@bridle, lengths, @supply.apex_limit, @supply.loads)
}

// Rounding up to ratings in the stock lets most pairs of lengths share a Splitter.
fn Job.rounded_up(self, ratings: Ratings) -> Ratings {
  Ratings {
    first: weakest_for(@supply.stock, ratings.first),
    second: weakest_for(@supply.stock, ratings.second),
  }
}

// Returns the lowest rating in the stock that's enough for `weight`, or else one above them all.
fn weakest_for(stock: [Kind], weight: Int) -> Int {
  claim is_rounded_up(result, weight, stock)

  var weakest = Int.max_value()
  for kind in stock {
    if kind.rating >= weight { weakest = min(weakest, kind.rating) }
  }

  weakest
}

fn Job.splitter_for(self, ratings: Ratings, edit steps: Steps) -> Splitter {
  proved require @is_ready()
  claim if succeeds { @is_own(result, ratings) }

  Splitter(@supply.stock, @supply.left, ratings, @needs.longest(), @order, edit steps)
}
