// Hangs a bridle on the picker's fewest pieces. If they fail as built, it asks the picker again,
// for stronger, then longer, and then closer ones. That's quick, but it can miss pieces that pass.
part proofs/retries

import ./build { Built, Leg, is_fault_of }
import ./makeup { Need, can_make }
import ./picker { Shortage, can_pick, is_part_of }
import ./refusal { Fault }
import ./rig { Bridle }
import ./supply { Supply, legs_of, meet, passes }

pub type Miss =
  | shortage(Shortage)  // The picker found no pieces to try.
  | fault(Fault)        // It found some, and this was wrong with them as built.

// If it fails with a fault, that's the fault of the closest pieces.
pub fn hang(bridle: Bridle, supply: Supply, needs: [Need]) -> Built {
  proved require is_part_of(supply.left, supply.stock)
    and every need in needs { need.is_in_range() and need.shortest <= need.length }
  proved require tightened(needs, supply.tolerance) == needs
  claim if succeeds { passes(result, bridle, supply, needs) }
  claim if fails miss {
    match miss {
      :shortage(shortage) => is_short(shortage, supply, needs)
      :fault(fault) => closest_have(fault, bridle, supply, needs)
    }
  }

  try_fewest(bridle, supply, needs) catch Miss.fault(fault) {
    // Short pieces flatten a bridle, so it may be sound if no leg is short. A needed length may
    // have been rounded down, so it can take a millimeter more.
    for extra in 0..=1 {
      none_short = needs.map(need => Need { ..need, shortest: need.length + extra })
      return try_fewest(bridle, supply, none_short) catch _ { continue }
    }

    retry_closer(bridle, supply, needs, fault)
  }
}

// Hangs the bridle on the fewest pieces that meet these needs. While that overloads a leg, it tries
// stronger ones.
fn try_fewest(bridle: Bridle, supply: Supply, drawn: [Need]) -> Built {
  proved require is_part_of(supply.left, supply.stock)
    and every need in drawn { need.is_in_range() }
  claim if succeeds { passes(result, bridle, supply, drawn) }
  claim if fails miss {
    match miss {
      :shortage(shortage) => is_short(shortage, supply, drawn)
      :fault(fault) => can_happen(fault, bridle, supply, drawn)
    }
  }

  var needs = copy drawn, overload: Fault? = none
  loop {
    invariant if overload is some(fault) {
      can_happen(fault, bridle, supply, drawn)
    } else {
      needs == drawn
    }

    invariant needs.size == drawn.size and every at, need in needs {
      need == Need { ..drawn[at], tension: need.tension } and need.tension >= drawn[at].tension
    }

    counts = picker.pick(supply.stock, supply.left, needs) catch shortage {
      fail if overload is some(fault) { Miss.fault(fault) } else { Miss.shortage(shortage) }
    }

    legs = legs_of(counts, needs, supply)
    return build.hang_up(bridle, legs, supply.apex_limit, supply.loads) catch fault {
      // A leg that's too flat may be overloaded as well.
      :over_rating(leg, tension) | :too_flat(leg, tension) = fault else fail Miss.fault(fault)
      if tension <= legs[leg].rating { fail Miss.fault(fault) }

      // This rules out the leg's weakest kind of piece, so the loop ends.
      needs[leg].tension = tension
      overload = fault
      continue
    }
  }
}

// The fewest pieces can be off in ways that move the apex, or put the load on one leg. This tries
// closer ones, by a binary search for the tightest margin that the stock can meet, and stops at any
// that pass.
fn retry_closer(bridle: Bridle, supply: Supply, needs: [Need], first_fault: Fault) -> Built {
  proved require is_part_of(supply.left, supply.stock)
    and every need in needs { need.is_in_range() }
  proved require tightened(needs, supply.tolerance) == needs
  proved require can_happen(first_fault, bridle, supply, needs)
  claim if succeeds { passes(result, bridle, supply, needs) }
  claim if fails miss {
    miss is :fault(fault) and closest_have(fault, bridle, supply, needs)
  }

  var fault = first_fault, too_tight = -1, too_loose = Int(supply.tolerance)
  while too_loose - too_tight > 1 {
    invariant -1 <= too_tight < too_loose <= supply.tolerance
    invariant can_happen(fault, bridle, supply, tightened(needs, too_loose))
    invariant too_tight == -1 or is_out_of_reach(supply, tightened(needs, too_tight))

    margin = (too_tight + too_loose) / 2
    return try_fewest(bridle, supply, tightened(needs, margin)) catch miss {
      match miss {
        :shortage(_) => too_tight = margin
        :fault(closer_fault) => {
          fault = closer_fault
          too_loose = margin
        }
      }

      continue
    }
  }

  fail Miss.fault(fault)
}

// Returns the same needs, except that no leg may be more than `margin` from its length.
fn tightened(needs: [Need], margin: Int) -> List<Need> {
  proved require 0 <= margin <= rig.max_amount and every need in needs { need.is_in_range() }
  claim never panics

  needs.map(need => Need {
    ..need,
    shortest: max(need.shortest, need.length - margin),
    longest: min(need.longest, need.length + margin),
  })
}
