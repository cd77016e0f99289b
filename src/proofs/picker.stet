// What's true partway through a search, and why it misses no way to share out the pieces.
part of picker

spec fn Job.is_ready(self) -> Bool {
  is_part_of(@left, @stock) and @tables.size == @needs.size and every leg, need in @needs {
    need.is_in_range()
      and @tables[leg].is_for(@stock, need)
      and @tables[leg].is_complete(@stock, @left, need)
  }
}

// Whether each piece is either free or in one leg, which it's rated for.
spec fn Search.has_every_piece(self, job: Job) -> Bool {
  is_part_of(@left, job.stock)
    and @counts.size == job.needs.size
    and (every leg, need in job.needs { is_rated(@counts[leg], job.stock, need.least_rating()) })
    and every kind, free in job.left { @left.get(kind) == free - taken(@counts, kind) }
}

// Whether the legs before `leg` are finished, it's `length` long, and those after it aren't begun.
spec fn is_up_to(counts: [List<Int>], job: Job, leg: Int, length: Int) -> Bool {
  counts.size == job.needs.size and every at, need in job.needs {
    so_far = length_of(counts[at], job.stock)
    if at < leg {
      need.shortest <= so_far <= need.longest
    } else {
      so_far == if at == leg { length } else { 0 }
    }
  }
}

spec fn is_good(best: Answer?, job: Job) -> Bool {
  if best is some(answer) { is_pick(answer.counts, job.stock, job.left, job.needs) } else { true }
}

// Whether the search is on its way to `pick`, and the rest of those pieces are still in `left`.
spec fn is_on_the_way(
  pick: [List<Int>],
  job: Job,
  left: [Int],
  leg: Int,
  partial: Partial,
) -> Bool {
  table = job.tables.get(leg) else return true
  counts = pick.get(leg) else return true
  table.leads_to(counts, partial) and every kind, free in left {
    table.owed(counts, partial, kind) + taken(pick[leg + 1..], kind) <= free
  }
}

// Whether some choice of pieces for all the legs can still be reached from here.
spec fn can_finish(job: Job, left: [Int], leg: Int, partial: Partial) -> Bool {
  any pick: Counts {
    is_pick(pick, job.stock, job.left, job.needs) and is_on_the_way(pick, job, left, leg, partial)
  }
}

spec fn can_finish_after(job: Job, left: [Int], leg: Int, move: Move) -> Bool {
  match move {
    :finish => can_finish(job, left, leg + 1, Partial {})
    :add(kind, count, next) => left.get(kind) is some(free)
      and can_finish(job, left.with_item_at(kind, free - count), leg, next)
  }
}

proof fn leg_can_begin(pick: Counts, job: Job, left: [Int], leg: Int) {
  require job.is_ready() and is_pick(pick, job.stock, job.left, job.needs) and 0 <= leg <= pick.size
  require every kind, free in left { taken(pick[leg..], kind) <= free }
  claim can_finish(job, left, leg, Partial {})

  if leg < pick.size {
    prove every kind, free in left {
      job.tables[leg].owed(pick[leg], Partial {}, kind) + taken(pick[leg + 1..], kind) <= free
    }
  }
}

proof fn one_choice_can_finish(
  job: Job,
  left: [Int],
  leg: Int,
  partial: Partial,
  choices: [Choice],
) {
  require job.is_ready() and 0 <= leg < job.needs.size and is_part_of(left, job.stock)
  require job.tables[leg].lists_all(choices, partial, left)
  require every choice in choices { job.tables[leg].offers(choice.move, partial, left) }
  claim if can_finish(job, left, leg, partial) {
    any choice in choices { can_finish_after(job, left, leg, choice.move) }
  }

  table = job.tables[leg]
  prove every pick: Counts {
    if is_pick(pick, job.stock, job.left, job.needs)
        and is_on_the_way(pick, job, left, leg, partial) {
      any choice in choices { can_finish_after(job, left, leg, choice.move) }
    }
  } by {
    leg_is_within_stock(pick, job.stock, job.left, job.needs, leg)
    makeup.knows_every_makeup(table, pick[leg], job.stock, job.left, job.needs[leg])
    makeup.has_next_move(table, choices, pick[leg], left, partial, partial)
    prove every choice in choices {
      if table.follows(choice.move, pick[leg]) { can_finish_after(job, left, leg, choice.move) }
    } by {
      move_stays_on_the_way(pick, job, left, leg, partial, choice.move)
    }
  }
}

proof fn leg_is_within_stock(pick: Counts, stock: [Kind], left: [Int], needs: [Need], leg: Int) {
  require is_pick(pick, stock, left, needs) and left.size == stock.size and 0 <= leg < pick.size
  claim makeup.is_within(pick[leg], left)
  claim every kind in 0..left.size { taken(pick[leg + 1..], kind) >= 0 }
}

proof fn move_stays_on_the_way(
  pick: Counts,
  job: Job,
  left: [Int],
  leg: Int,
  from: Partial,
  move: Move,
) {
  require job.is_ready() and 0 <= leg < job.needs.size and is_part_of(left, job.stock)
  require is_pick(pick, job.stock, job.left, job.needs)
    and is_on_the_way(pick, job, left, leg, from)
  require job.tables[leg].offers(move, from, left) and job.tables[leg].follows(move, pick[leg])
  claim can_finish_after(job, left, leg, move)

  table = job.tables[leg]
  match move {
    :finish => leg_can_begin(pick, job, left, leg + 1)
    :add(kind, count, next) => {
      prove table.owed(pick[leg], from, kind) == count and table.owed(pick[leg], next, kind) == 0
      prove every other in 0..left.size {
        table.owed(pick[leg], next, other) <= table.owed(pick[leg], from, other)
      }
    }
  }
}

spec fn usable_length(stock: [Kind], left: [Int], needs: [Need], at: Int) -> Int {
  kind = stock.get(at) else return 0
  if needs.any(need => need.allows(kind)) { (left.get(at) else 0) * kind.length } else { 0 }
}

// Adding up the pieces kind by kind gives the same length as adding them up leg by leg.
proof fn legs_are_long_enough(pick: [List<Int>], stock: [Kind], needs: [Need]) {
  require pick.size == needs.size and every leg, need in needs { is_makeup(pick[leg], stock, need) }
  decreases pick.size
  claim needs.sum(need => need.shortest)
    <= range_list(0, stock.size).sum(at => taken(pick, at) * stock[at].length)

  if pick.last() is some(last) {
    others = pick[..pick.size - 1]
    legs_are_long_enough(others, stock, needs[..pick.size - 1])
    prove every at, kind in stock {
      taken(pick, at) * kind.length
        == taken(others, at) * kind.length + (last.get(at) else 0) * kind.length
    }

    prove range_list(0, stock.size).sum(at => taken(pick, at) * stock[at].length)
      == range_list(0, stock.size).sum(at => taken(others, at) * stock[at].length)
        + length_of(last, stock)
  }
}

proof fn picks_fit_free_length(stock: [Kind], left: [Int], needs: [Need]) {
  require is_part_of(left, stock)

  spec free = range_list(0, stock.size).sum(at => usable_length(stock, left, needs, at))
  claim if can_pick(stock, left, needs) { needs.sum(need => need.shortest) <= free }

  prove every pick: Counts {
    if is_pick(pick, stock, left, needs) { needs.sum(need => need.shortest) <= free }
  } by {
    legs_are_long_enough(pick, stock, needs)
    prove every leg, need in needs {
      every at, kind in stock { pick[leg][at] == 0 or need.allows(kind) }
    } by {
      makeup.no_piece_is_longer(pick[leg], stock, need)
    }

    prove every at, kind in stock {
      taken(pick, at) * kind.length <= usable_length(stock, left, needs, at)
    }
  }
}
