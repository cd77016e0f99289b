// Picks the pieces for all the legs of a bridle together, since the best pieces for one leg may be
// the only ones that would do for another. It's a branch-and-bound search. Unless the legs compete
// for pieces, the first answer that it reaches is the best, and it stops there.
import ./makeup { Need, Partial, Table, is_makeup, is_rated, length_of }
import ./rig { Kind }

// Sharing out scarce pieces can take exponential time. This many steps take under a second.
const default_max_steps = 20_000_000

pub type Shortage =
  | no_makeup(leg: Int)  // Even with all the free stock, this leg can't be made.
  | too_few              // Each leg can be made, but not all of them at once.
  | gave_up

// For each leg, how many pieces of each kind it takes.
pub type Counts = List<List<Int>>

// How many pieces of one kind the legs take between them.
pub spec fn taken(counts: [List<Int>], kind: Int) -> Int { counts.sum(leg => leg.get(kind) else 0) }

// Whether `left` says how many pieces of each kind are free.
pub spec fn is_part_of(left: [Int], stock: [Kind]) -> Bool {
  left.size == stock.size and every count in left { count >= 0 }
}

// Whether these pieces meet every leg's need, and no piece is used twice.
pub spec fn is_pick(counts: [List<Int>], stock: [Kind], left: [Int], needs: [Need]) -> Bool {
  counts.size == needs.size
    and (every leg, need in needs { is_makeup(counts[leg], stock, need) })
    and every kind, free in left { taken(counts, kind) <= free }
}

// What stays the same throughout a search. There's a table and a least cost for each need.
data Job { stock: [Kind], left: [Int], needs: [Need], tables: [Table], least_costs: [Int] }

spec fn Job.is_ready(self) -> Bool {
  is_part_of(@left, @stock)
    and @tables.size == @needs.size
    and every leg, need in @needs { @tables[leg].is_for(@stock, need) }
}

data Answer { counts: Counts, cost: Int }

type Search {
  left: List<Int>,
  counts: Counts,
  max_steps: Int,
  steps: Int = 0,
  best: Answer? = none,
}

// Returns the fewest pieces that meet the needs, and of those the closest in length. If it runs out
// of steps, it returns the best that it has found. `left` says how many of each kind are free.
pub fn pick(
  stock: [Kind],
  left: [Int],
  needs: [Need],
  max_steps: Int = default_max_steps,
) -> Counts {
  proved require is_part_of(left, stock)
  claim if succeeds { is_pick(result, stock, left, needs) }

  tables = needs.map(need => Table(stock, left, need))
  var least_costs = List<Int>()
  for leg, table in tables {
    least_costs.push(table.least_cost() else fail Shortage.no_makeup(leg))
  }

  if free_length(stock, left, needs) < needs.sum(need => need.shortest) { fail Shortage.too_few }

  counts = List.filled(needs.size, List.filled(stock.size, 0))
  var search = Search { left: copy left, counts, max_steps }
  search.extend(Job { stock, left, needs, tables, least_costs }, 0, Partial {}, 0)
  if search.best is some(answer) { return answer.counts }
  fail if search.steps > max_steps { Shortage.gave_up } else { Shortage.too_few }
}

// The length of all the free pieces that any of the legs could use.
fn free_length(stock: [Kind], left: [Int], needs: [Need]) -> i128 {
  var total: i128 = 0
  for at, kind in stock {
    if needs.any(need => need.allows(kind)) { total += left[at] * kind.length }
  }

  total
}

// Whether each piece is either free or in one leg, which it's rated for.
spec fn Search.has_every_piece(self, job: Job) -> Bool {
  is_part_of(@left, job.stock)
    and @counts.size == job.needs.size
    and (every leg, need in job.needs { is_rated(@counts[leg], job.stock, need.tension) })
    and every kind, free in job.left { @left.get(kind) == free - taken(@counts, kind) }
}

// Whether the legs before `leg` are finished, it's `length` long, and those after it aren't begun.
spec fn is_up_to(counts: [List<Int>], job: Job, leg: Int, length: Int) -> Bool {
  counts.size == job.needs.size and every at, need in job.needs {
    so_far = length_of(counts[at], job.stock)
    if at < leg {
      need.shortest <= so_far <= need.longest
    } else {
      so_far == if at == leg { length } else { 0 }
    }
  }
}

spec fn is_good(best: Answer?, job: Job) -> Bool {
  if best is some(answer) { is_pick(answer.counts, job.stock, job.left, job.needs) } else { true }
}

// Tries each way to finish `leg` and the legs after it that could beat the best answer so far.
fn Search.extend(edit self, job: Job, leg: Int, partial: Partial, spent: Int) {
  proved require job.is_ready() and 0 <= leg <= job.needs.size
  proved require @has_every_piece(job) and is_up_to(@counts, job, leg, partial.length)
  proved require is_good(@best, job)
  claim is_good(@best, job)
  claim @counts == old @counts and @left == old @left

  if leg == job.tables.size {
    @best = Answer { counts: @counts, cost: spent }
    return
  }

  later_legs = job.least_costs[leg + 1..].sum()
  choices = job.tables[leg].choices(partial, @left, edit @steps)
  for choice in choices {
    invariant @counts == old @counts and @left == old @left and is_good(@best, job)

    if @best is some(best) and spent + choice.least_cost + later_legs >= best.cost { return }

    match choice.move {
      :finish => @extend(job, leg + 1, Partial {}, spent + choice.cost)
      :add(kind, count, next) => {
        spec before = @counts[leg]
        @counts[leg][kind] += count
        @left[kind] -= count
        proof makeup.adding_pieces(before, @counts[leg], job.stock, kind, count)
        @extend(job, leg, next, spent + choice.cost)
        @left[kind] += count
        @counts[leg][kind] -= count
      }
    }

    // The best choice is always tried, so only legs that compete can be cut short.
    if @steps > @max_steps { return }
  }
}
