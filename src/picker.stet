// Picks the pieces for all the legs of a bridle together, since the best pieces for one leg may be
// the only ones that would do for another. It's a branch-and-bound search. Unless the legs compete
// for pieces, the first answer that it reaches is the best, and it stops there.
import ./makeup { Need, Partial, Table }
import ./rig { Kind }

// Sharing out scarce pieces can take exponential time. This many steps take under a second.
const default_max_steps = 20_000_000

pub type Shortage =
  | no_makeup(leg: Int)  // Even with all the free stock, this leg can't be made.
  | too_few              // Each leg can be made, but not all of them at once.
  | gave_up

// For each leg, how many pieces of each kind it takes.
pub type Counts = List<List<Int>>

data Answer { counts: Counts, cost: Int }

type Search {
  left: List<Int>,
  counts: Counts,
  max_steps: Int,
  steps: Int = 0,
  best: Answer? = none,
}

// Returns the fewest pieces that meet the needs, and of those the closest in length. If it runs out
// of steps, it returns the best that it has found. `left` says how many of each kind are free.
pub fn pick(
  stock: [Kind],
  left: [Int],
  needs: [Need],
  max_steps: Int = default_max_steps,
) -> Counts {
  tables = needs.map(need => Table(stock, left, need))
  var least_costs = List<Int>()
  for leg, table in tables {
    least_costs.push(table.least_cost() else fail Shortage.no_makeup(leg))
  }

  if free_length(stock, left, needs) < needs.sum(need => need.shortest) { fail Shortage.too_few }

  counts = List.filled(needs.size, List.filled(stock.size, 0))
  var search = Search { left: copy left, counts, max_steps }
  search.extend(tables, least_costs, 0, Partial {}, 0)
  if search.best is some(answer) { return answer.counts }
  fail if search.steps > max_steps { Shortage.gave_up } else { Shortage.too_few }
}

// The length of all the free pieces that any of the legs could use.
fn free_length(stock: [Kind], left: [Int], needs: [Need]) -> i128 {
  var total: i128 = 0
  for at, kind in stock {
    if needs.any(need => need.allows(kind)) { total += left[at] * kind.length }
  }

  total
}

// Tries each way to finish `leg` and the legs after it that could beat the best answer so far.
fn Search.extend(
  edit self,
  tables: [Table],
  least_costs: [Int],
  leg: Int,
  partial: Partial,
  spent: Int,
) {
  if leg == tables.size {
    @best = Answer { counts: @counts, cost: spent }
    return
  }

  later_legs = least_costs[leg + 1..].sum()
  choices = tables[leg].choices(partial, @left, edit @steps)
  for choice in choices {
    if @best is some(best) and spent + choice.least_cost + later_legs >= best.cost { return }

    match choice.move {
      :finish => @extend(tables, least_costs, leg + 1, Partial {}, spent + choice.cost)
      :add(kind, count, next) => {
        @counts[leg][kind] = count
        @left[kind] -= count
        @extend(tables, least_costs, leg, next, spent + choice.cost)
        @left[kind] += count
        @counts[leg][kind] = 0
      }
    }

    // The best choice is always tried, so only legs that compete can be cut short.
    if @steps > @max_steps { return }
  }
}
