// Picks the pieces for all the legs of a bridle together, since the best pieces for one leg may be
// the only ones that would do for another. It's a branch-and-bound search. Unless the legs compete
// for pieces, the first answer that it reaches is the best, and it stops there.
part proofs/picker

import ./makeup { Choice, Move, Need, Partial, Table, can_make, is_makeup, is_rated, length_of }
import ./rig { Kind }
import ./steps { OutOfSteps, Steps }

// Sharing out scarce pieces can take exponential time. This many steps take under a second.
const default_max_steps = 20_000_000

pub type Shortage =
  | no_makeup(leg: Int)  // Even with all the free stock, this leg can't be made.
  | too_few              // Each leg can be made, but not all of them at once.
  | gave_up

// For each leg, how many pieces of each kind it takes.
pub type Counts = List<List<Int>>

// How many pieces of one kind the legs take between them.
pub spec fn taken(counts: [List<Int>], kind: Int) -> Int { counts.sum(leg => leg.get(kind) else 0) }

// Whether `left` says how many pieces of each kind are free.
pub spec fn is_part_of(left: [Int], stock: [Kind]) -> Bool {
  left.size == stock.size and every count in left { count >= 0 }
}

// Whether these pieces meet every leg's need, and no piece is used twice.
pub spec fn is_pick(counts: [List<Int>], stock: [Kind], left: [Int], needs: [Need]) -> Bool {
  counts.size == needs.size
    and (every leg, need in needs { is_makeup(counts[leg], stock, need) })
    and every kind, free in left { taken(counts, kind) <= free }
}

// Whether there's any way at all to make all the legs from free pieces.
pub spec fn can_pick(stock: [Kind], left: [Int], needs: [Need]) -> Bool {
  any counts: Counts { is_pick(counts, stock, left, needs) }
}

// What stays the same throughout a search. There's a table and a least cost for each need.
data Job { stock: [Kind], left: [Int], needs: [Need], tables: [Table], least_costs: [Int] }

data Answer { counts: Counts, cost: Int }

type Search { left: List<Int>, counts: Counts, steps: Steps, best: Answer? = none }

// Returns the fewest pieces that meet the needs, and of those the closest in length. If it runs out
// of steps, it also tries making the legs one at a time, and returns the best that it has found.
// `left` says how many of each kind are free.
pub fn pick(
  stock: [Kind],
  left: [Int],
  needs: [Need],
  max_steps: Int = default_max_steps,
) -> Counts {
  proved require is_part_of(left, stock) and every need in needs { need.is_in_range() }
  claim if succeeds { is_pick(result, stock, left, needs) }
  claim if fails Shortage.no_makeup(leg) {
    0 <= leg < needs.size and not can_make(stock, left, needs[leg])
  }

  claim if fails shortage { shortage is :gave_up or not can_pick(stock, left, needs) }

  tables = needs.map(need => Table(stock, left, need))
  var least_costs = List<Int>()
  for leg, table in tables {
    proof makeup.misses_no_makeup(table, stock, left, needs[leg])
    least_costs.push(table.least_cost() else fail Shortage.no_makeup(leg))
  }

  proof picks_fit_free_length(stock, left, needs)
  if free_length(stock, left, needs) < needs.sum(need => need.shortest) { fail Shortage.too_few }

  counts = List.filled(needs.size, List.filled(stock.size, 0))
  var search = Search { left: copy left, counts, steps: Steps { left: max_steps } }
  job = Job { stock, left, needs, tables, least_costs }
  search.extend(job, 0, Partial {}, 0) catch OutOfSteps(_) {
    if leg_by_leg(stock, left, needs) is some(answer)
        and answer.cost < (search.best?.cost else Int.max_value()) {
      return answer.counts
    }

    return (search.best else fail Shortage.gave_up).counts
  }

  (search.best else fail Shortage.too_few).counts
}

// Gives each leg in turn the best of the pieces that are left, in the first order of legs that
// works. The search can spend all its steps below one unlucky choice for its first leg.
fn leg_by_leg(stock: [Kind], left: [Int], needs: [Need]) -> Answer? {
  proved require is_part_of(left, stock) and every need in needs { need.is_in_range() }
  claim if result is some(answer) { is_pick(answer.counts, stock, left, needs) }

  if needs.is_empty() { return Answer { counts: [], cost: 0 } }

  for first, need in needs {
    own = try best_alone(stock, left, need)
    left_over = List.filled_by(left.size, kind => left[kind] - own.counts[0][kind])
    others = leg_by_leg(stock, left_over, needs[..first] + needs[first + 1..]) else continue
    return Answer {
      counts: others.counts[..first] + own.counts + others.counts[first..],
      cost: own.cost + others.cost,
    }
  }

  none
}

// A lone leg has nothing to compete with, so its first answer is the best. With no steps to spend,
// the search stops there.
fn best_alone(stock: [Kind], left: [Int], need: Need) -> Answer? {
  proved require is_part_of(left, stock) and need.is_in_range()
  claim if result is some(answer) { is_pick(answer.counts, stock, left, [need]) }

  (needs, tables) = ([need], [Table(stock, left, need)])
  least_costs = [try tables[0].least_cost()]
  counts: Counts = [List.filled(stock.size, 0)]
  var search = Search { left: copy left, counts, steps: Steps { left: 0 } }
  job = Job { stock, left, needs, tables, least_costs }
  search.extend(job, 0, Partial {}, 0) catch OutOfSteps(_) {}
  search.best
}

// The length of all the free pieces that any of the legs could use.
fn free_length(stock: [Kind], left: [Int], needs: [Need]) -> i128 {
  claim result == range_list(0, stock.size).sum(at => usable_length(stock, left, needs, at))

  var total: i128 = 0
  for at, kind in stock {
    if needs.any(need => need.allows(kind)) { total += left[at] * kind.length }
  }

  total
}

// Tries each way to finish `leg` and the legs after it that could beat the best answer so far. If
// it runs out of steps, it fails, and only `best` is of any further use.
fn Search.extend(edit self, job: Job, leg: Int, partial: Partial, spent: Int) {
  proved require job.is_ready() and 0 <= leg <= job.needs.size
  proved require @has_every_piece(job) and is_up_to(@counts, job, leg, partial.length)
  proved require is_good(@best, job) and partial.row >= 0 and partial.length >= 0
  claim is_good(@best, job)
  claim if succeeds { @counts == old @counts and @left == old @left }
  claim if old @best is not none { @best is not none }

  // It only comes back with nothing if there's nothing to find.
  claim if succeeds and can_finish(job, @left, leg, partial) { @best is not none }

  if leg == job.tables.size {
    @best = Answer { counts: @counts, cost: spent }
    return
  }

  later_legs = job.least_costs[leg + 1..].sum()
  choices = job.tables[leg].choices(partial, @left, edit @steps)
  proof one_choice_can_finish(job, @left, leg, partial, choices)
  for tried, choice in choices {
    invariant @counts == old @counts and @left == old @left and is_good(@best, job)
    invariant if @best is none {
      old @best is none and every earlier in choices[..tried] {
        not can_finish_after(job, @left, leg, earlier.move)
      }
    }

    if @best is some(best) and spent + choice.least_cost + later_legs >= best.cost { return }

    match choice.move {
      :finish => @extend(job, leg + 1, Partial {}, spent + choice.cost)
      :add(kind, count, next) => {
        spec before = @counts[leg]
        @counts[leg][kind] += count
        @left[kind] -= count
        proof makeup.adding_pieces(before, @counts[leg], job.stock, kind, count)
        @extend(job, leg, next, spent + choice.cost)
        @left[kind] += count
        @counts[leg][kind] -= count
      }
    }

    // The best choice is always tried, so only legs that compete can be cut short.
    @steps.check()
  }
}
