// Plans all the bridles of a show, in order, from one stock and under one roof.
import ./build { Built, Leg }
import ./geometry { is_over_120 }
import ./loads { Loads, can_carry, pull_on }
import ./plan
import ./plan_rules { hides_no_pieces, is_sound, is_true_of, spares_strong_pieces }
import ./refusal { Refusal }
import ./rig { Beam, Bridle, Rig }
import ./supply { Supply, used_by_legs }

pub type Outcome = hung(Built) | refused(Refusal)

// There's an outcome for each bridle. `left` says how many of each kind of stock weren't used.
pub data Show { outcomes: List<Outcome>, left: List<Int> }

pub spec fn used_by(outcomes: [Outcome], kind: Int) -> Int {
  outcomes.sum(outcome => if outcome is :hung(built) { used_by_legs(built.legs, kind) } else { 0 })
}

// What the bridles that are hung put on a beam.
pub spec fn carried_by(beam: Beam, bridles: [Bridle], outcomes: [Outcome]) -> Int {
  last = outcomes.last() else return 0
  earlier = carried_by(beam, bridles, outcomes[..outcomes.size - 1])
  if last is :hung(built) and bridles.get(outcomes.size - 1) is some(bridle) {
    earlier + pull_on(beam, bridle.spots, built.forces)
  } else {
    earlier
  }
}

// What the sheet relies on, of the claims on `plan_show`.
pub spec fn Show.is_plan_of(self, rig: Rig) -> Bool {
  @outcomes.size == rig.bridles.size
    and @left.size == rig.stock.size
    and (every at, outcome in @outcomes {
      if outcome is :hung(built) {
        is_sound(built, rig.bridles[at], rig.stock, rig.tolerance, rig.apex_limit())
      }
    })
    and (every beam: Beam { can_carry(beam, carried_by(beam, rig.bridles, @outcomes)) })
    and every at, kind in rig.stock {
      0 <= @left[at] and @left[at] == kind.count - used_by(@outcomes, at)
    }
}

// Whether a refusal's reason is true of a bridle, given the stock that the `earlier` ones left,
// and what they put on the beams.
spec fn is_fair(refusal: Refusal, bridle: Bridle, rig: Rig, earlier: [Outcome]) -> Bool {
  opaque

  any supply: Supply {
    is_left_by(supply, rig, earlier) and is_fair_given(refusal, bridle, supply)
  }
}

spec fn is_fair_given(refusal: Refusal, bridle: Bridle, supply: Supply) -> Bool {
  opaque

  is_true_of(refusal, bridle, supply) and hides_no_pieces(refusal, bridle, supply)
}

// Whether a bridle takes no stronger pieces than it has to, of those that the `earlier` ones left.
spec fn is_sparing(built: Built, bridle: Bridle, rig: Rig, earlier: [Outcome]) -> Bool {
  opaque

  any supply: Supply {
    is_left_by(supply, rig, earlier) and spares_strong_pieces(built, bridle, supply)
  }
}

spec fn is_left_by(supply: Supply, rig: Rig, earlier: [Outcome]) -> Bool {
  identical(supply.stock, rig.stock[..])
    and supply.tolerance == rig.tolerance
    and supply.apex_limit == rig.apex_limit()
    and supply.left.size == rig.stock.size
    and (every at, kind in rig.stock { supply.left[at] == kind.count - used_by(earlier, at) })
    and every beam: Beam {
      supply.loads.on(beam) == carried_by(beam, rig.bridles, earlier)
    }
}

pub fn plan_show(rig: Rig) -> Show {
  claim result.outcomes.size == rig.bridles.size and result.left.size == rig.stock.size
  claim every at, outcome in result.outcomes {
    if outcome is :hung(built) {
      is_sound(built, rig.bridles[at], rig.stock, rig.tolerance, rig.apex_limit())
    }
  }

  claim every at, bridle in rig.bridles {
    if is_over_120(bridle.apex, bridle.spots) { result.outcomes[at] is :refused(_) }
  }

  // A bridle is only refused for a reason that's true of it, and that hides no pieces that pass.
  claim every at, outcome in result.outcomes {
    if outcome is :refused(refusal) {
      is_fair(refusal, rig.bridles[at], rig, result.outcomes[..at])
    }
  }

  // No leg has a piece while its bridle leaves a weaker one of that length that would do.
  claim every at, outcome in result.outcomes {
    if outcome is :hung(built) {
      is_sparing(built, rig.bridles[at], rig, result.outcomes[..at])
    }
  }

  // No piece is used twice, and a refused bridle takes none.
  claim every at, kind in rig.stock {
    used_by(result.outcomes, at) <= kind.count
      and result.left[at] == kind.count - used_by(result.outcomes, at)
  }

  // No beam carries more than its rating, over the whole show.
  claim every beam: Beam {
    can_carry(beam, carried_by(beam, rig.bridles, result.outcomes))
  }

  var outcomes = List<Outcome>(), left = rig.stock.map(kind => Int(kind.count)), loads = Loads {}
  for bridle in rig.bridles {
    // Each piece is either still free or in a bridle that's been hung.
    invariant every at, kind in rig.stock {
      at < left.size and left[at] >= 0 and left[at] == kind.count - used_by(outcomes, at)
    }

    invariant every beam: Beam {
      loads.on(beam) == carried_by(beam, rig.bridles, outcomes) and can_carry(beam, loads.on(beam))
    }

    invariant every at, outcome in outcomes {
      if outcome is :refused(refusal) { is_fair(refusal, rig.bridles[at], rig, outcomes[..at]) }
    }

    invariant every at, outcome in outcomes {
      if outcome is :hung(built) { is_sparing(built, rig.bridles[at], rig, outcomes[..at]) }
    }

    supply = Supply {
      stock: rig.stock,
      left,
      loads,
      tolerance: rig.tolerance,
      apex_limit: rig.apex_limit(),
    }

    built = plan.plan_bridle(bridle, supply) catch refusal {
      prove is_left_by(supply, rig, outcomes)
      prove is_fair_given(refusal, bridle, supply)
      prove is_fair(refusal, bridle, rig, outcomes)
      outcomes.push(:refused(refusal))
      continue
    }

    prove is_left_by(supply, rig, outcomes)
    prove is_sparing(built, bridle, rig, outcomes)
    left = left_after(built.legs, left)
    loads.add(bridle.spots, built.forces)
    spec earlier = outcomes
    spec pulls = built.forces
    outcomes.push(:hung(built))
    prove identical(outcomes[..outcomes.size - 1], earlier)
    prove every beam: Beam {
      carried_by(beam, rig.bridles, outcomes)
        == carried_by(beam, rig.bridles, earlier) + pull_on(beam, bridle.spots, pulls)
    }
  }

  Show { outcomes, left }
}

fn left_after(legs: [Leg], left: [Int]) -> List<Int> {
  claim result.size == left.size
  claim every at, count in result { count == left[at] - used_by_legs(legs, at) }

  var after = List<Int>()
  for at, count in left { after.push(count - legs.sum(leg => leg.counts[at])) }

  after
}
