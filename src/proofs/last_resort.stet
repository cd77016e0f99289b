// Why a search that finds nothing has ruled out every choice of pieces.
part of last_resort

spec fn Job.is_ready(self) -> Bool {
  is_part_of(@supply.left, @supply.stock)
    and 0 <= @needs.first.shortest
    and 0 <= @needs.second.shortest
    and split.is_in_range(@needs.longest())
}

spec fn Job.is_for(self, needs: [Need]) -> Bool {
  @is_ready()
    and needs.size == @bridle.spots.size <= 2
    and (every need in needs { need.is_in_range() })
    and @needs.is_for(needs)
}

spec fn Job.allows(self, leg_lengths: LegLengths) -> Bool {
  @needs.first.shortest <= leg_lengths.first <= @needs.first.longest
    and @needs.second.shortest <= leg_lengths.second <= @needs.second.longest
}

spec fn Job.is_own(self, splitter: Splitter, ratings: Ratings) -> Bool {
  splitter.is_for(@supply.stock, @supply.left, ratings, @needs.longest())
}

spec fn Job.has_own(self, splitters: Splitters) -> Bool {
  every ratings, splitter in splitters { @is_own(splitter, ratings) }
}

spec fn Job.is_good(self, best: Answer?) -> Bool {
  answer = best else return true
  any leg_lengths: LegLengths {
    @allows(leg_lengths)
      and is_split(answer.split, @supply.stock, @supply.left, @needs.drawn_ratings(), leg_lengths)
  }
}

// Whether some free pieces of these lengths would pass.
spec fn Job.can_have(self, leg_lengths: LegLengths) -> Bool {
  @forces_on(leg_lengths) is some(pulls)
    and pulls.size > 0
    and can_split(@supply.stock, @supply.left, @needs.built_ratings(pulls), leg_lengths)
}

spec fn Job.rules_out(self, firsts: [Option], seconds: [Option]) -> Bool {
  every first in firsts {
    every second in seconds {
      not @can_have(LegLengths { first: first.length, second: second.length })
    }
  }
}

spec fn Job.is_hopeless(self) -> Bool {
  every leg_lengths: LegLengths { not (@allows(leg_lengths) and @can_have(leg_lengths)) }
}

// Whether the same pieces are rated for `rating` as for `weight`.
spec fn is_rounded_up(rating: Int, weight: Int, stock: [Kind]) -> Bool {
  rating >= weight and every kind in stock { kind.rating < weight or kind.rating >= rating }
}

proof fn same_pieces_will_do(
  stock: [Kind],
  left: [Int],
  needed: Ratings,
  ratings: Ratings,
  leg_lengths: LegLengths,
) {
  require every kind in stock { kind.rating < needed.first or kind.rating >= ratings.first }
  require every kind in stock { kind.rating < needed.second or kind.rating >= ratings.second }
  claim if can_split(stock, left, needed, leg_lengths) {
    can_split(stock, left, ratings, leg_lengths)
  }
}

proof fn options_are_enough(
  job: Job,
  drawn: Splitter,
  firsts: List<Option>,
  seconds: List<Option>,
) {
  require job.is_ready() and job.is_own(drawn, drawn.ratings)
  require is_rounded_up(drawn.ratings.first, job.needs.first.least_rating(), job.supply.stock)
  require is_rounded_up(drawn.ratings.second, job.needs.second.least_rating(), job.supply.stock)
  require drawn.lists_options(firsts, seconds, job.needs.first, job.needs.second)
  claim if job.rules_out(firsts, seconds) { job.is_hopeless() }

  Supply { stock, left, .. } = job.supply
  prove every leg_lengths: LegLengths {
    if job.allows(leg_lengths) and job.can_have(leg_lengths) {
      split.has_length(firsts, leg_lengths.first) and split.has_length(seconds, leg_lengths.second)
    }
  } by {
    if job.forces_on(leg_lengths) is some(pulls) {
      split.misses_no_option(
        drawn,
        stock,
        left,
        (firsts, seconds),
        job.needs.first,
        job.needs.second,
        leg_lengths,
      )
    }
  }
}

proof fn misses_no_choice(job: Job, needs: [Need]) {
  require job.is_for(needs)
  claim if job.is_hopeless() { not can_hang(job.bridle, job.supply, needs) }

  Job { bridle, supply, .. } = job
  prove every legs: List<Leg> {
    if meet(legs, needs, supply)
        and build.would_pass(bridle, legs, supply.apex_limit, supply.loads) {
      not job.is_hopeless()
    }
  } by {
    if build.forces_on(bridle, legs.map(leg => leg.length), supply.apex_limit, supply.loads)
        is some(pulls) {
      passing_legs_are_a_split(job, needs, legs, pulls)
    }
  }
}

proof fn passing_legs_are_a_split(job: Job, needs: [Need], legs: [Leg], pulls: List<Force>) {
  require job.is_for(needs) and meet(legs, needs, job.supply)
  require build.forces_on(
    job.bridle,
    legs.map(leg => leg.length),
    job.supply.apex_limit,
    job.supply.loads,
  ) is some(found) and found == pulls
  require pulls.size == legs.size and every at, leg in legs { pulls[at].tension <= leg.rating }
  claim not job.is_hopeless()

  Supply { stock, left, .. } = job.supply
  lengths = LegLengths { first: legs[0].length, second: legs.get(1)?.length else 0 }
  ratings = job.needs.built_ratings(pulls)
  pieces = Split {
    first: legs[0].counts,
    second: legs.get(1)?.counts else legs[0].counts.map(_ => 0),
  }

  prove is_split(pieces, stock, left, ratings, lengths)
}
