// Plans one bridle: checks the drawing, picks its pieces, and checks what they'd build.
import ./build { Built, Leg, is_fault_of, is_made_of, is_safe, would_pass }
import ./drawing
import ./forces { Force }
import ./geometry { are_in_line, is_distance, is_over_120 }
import ./last_resort
import ./loads { Loads }
import ./makeup { Need, Table, can_make, has_none_stronger, is_rated }
import ./picker { Counts, Shortage, can_pick, is_part_of, is_pick }
import ./refusal { Fault, Refusal }
import ./rig { Bridle, Kind, Tolerance }
import ./supply {
  Supply, are_free, can_hang, hanging_needs_a_pick, legs_of, meet, passes, used_by_legs,
}
import ./trades

// Every rule about a single bridle.
pub spec fn is_sound(
  built: Built,
  bridle: Bridle,
  stock: [Kind],
  tolerance: Int,
  apex_limit: Int,
) -> Bool {
  not is_over_120(bridle.apex, bridle.spots)
    and is_safe(built, bridle, apex_limit)
    and every at, leg in built.legs {
      is_distance(leg.needed, bridle.apex, bridle.spots[at].at)
        and not are_in_line(bridle.spots, leg.needed)
        and is_made_of(leg, stock)
        and (leg.length - leg.needed).abs() <= tolerance
        and leg.rating * bridle.spots.size >= bridle.load
    }
}

// Whether no leg has a piece while a weaker one of that length that would do is left over.
pub spec fn spares_strong_pieces(built: Built, bridle: Bridle, supply: Supply) -> Bool {
  drawing.needs(bridle, supply.tolerance, supply.loads) returns needs
    and has_weakest_pieces(built, supply, needs)
}

spec fn has_weakest_pieces(built: Built, supply: Supply, needs: [Need]) -> Bool {
  needs.size == built.legs.size
    and built.forces.size == built.legs.size
    and every at, leg in built.legs {
      every weak, kind in supply.stock {
        if would_do(kind, needs[at], built.forces[at])
            and used_by_legs(built.legs, weak) < (supply.left.get(weak) else 0) {
          has_none_stronger(leg.counts, supply.stock, kind)
        }
      }
    }
}

// Whether a piece is rated for a leg's share, and for its tension both as drawn and as built.
spec fn would_do(kind: Kind, drawn: Need, built: Force) -> Bool {
  kind.rating >= drawn.share and kind.rating >= drawn.tension and kind.rating >= built.tension
}

// Whether a refusal's reason is true of the bridle, and of the stock that's free.
pub spec fn is_true_of(refusal: Refusal, bridle: Bridle, supply: Supply) -> Bool {
  drawing.is_wrong_with(refusal, bridle, supply.tolerance, supply.loads)
    or (drawing.needs(bridle, supply.tolerance, supply.loads) returns needs
      and if refusal is :as_built(fault, _) {
        closest_have(fault, bridle, supply, needs)
      } else {
        is_wrong_with_stock(refusal, bridle, supply, needs)
      })
}

spec fn is_wrong_with_stock(
  refusal: Refusal,
  bridle: Bridle,
  supply: Supply,
  needs: [Need],
) -> Bool {
  Supply { stock, left, .. } = supply
  match refusal {
    :no_makeup(leg, length) => needs.get(leg) is some(need)
      and length == need.length
      and not can_make(stock, left, Need { ..need, tension: 0, share: 0 })
    :over_rating(leg, tension) => needs.get(leg) is some(need)
      and tension == need.tension
      and not can_make(stock, left, Need { ..need, share: 0 })
    :under_share(leg, share) => needs.get(leg) is some(need)
      and share == need.share
      and share > need.tension
      and not can_make(stock, left, need)
    :too_few_pieces => not can_pick(stock, left, needs)
    :gave_up => search_gives_up(supply, needs)
    :as_built(fault, _) => can_happen(fault, bridle, supply, needs)
    else => false
  }
}

spec fn search_gives_up(supply: Supply, needs: [Need]) -> Bool {
  is_part_of(supply.left, supply.stock)
    and (every need in needs { need.is_in_range() })
    and picker.pick(supply.stock, supply.left, needs) fails :gave_up
}

// Whether free pieces that come as close to the needed lengths as any can have this fault.
spec fn closest_have(fault: Fault, bridle: Bridle, supply: Supply, needs: [Need]) -> Bool {
  (every need in needs { need.is_in_range() }) and any margin in 0..=supply.tolerance {
    can_happen(fault, bridle, supply, tightened(needs, margin))
      and (margin == 0 or is_out_of_reach(supply, tightened(needs, margin - 1)))
  }
}

spec fn is_out_of_reach(supply: Supply, needs: [Need]) -> Bool {
  not can_pick(supply.stock, supply.left, needs) or search_gives_up(supply, needs)
}

// Returns the same needs, except that no leg may be more than `margin` from its length.
fn tightened(needs: [Need], margin: Int) -> List<Need> {
  proved require 0 <= margin <= rig.max_amount and every need in needs { need.is_in_range() }
  claim never panics

  needs.map(need => Need {
    ..need,
    shortest: max(need.shortest, need.length - margin),
    longest: min(need.longest, need.length + margin),
  })
}

// Whether some free pieces of the right lengths have this fault. Others might not.
spec fn can_happen(fault: Fault, bridle: Bridle, supply: Supply, needs: [Need]) -> Bool {
  any legs: List<Leg> {
    meet(legs, needs, supply) and is_fault_of(fault, bridle, legs, supply.apex_limit, supply.loads)
  }
}

// If free pieces would hang a soundly drawn bridle, its refusal has to say that they might. With
// one or two legs, it may only be refused at all if the last search runs out of steps.
pub spec fn hides_no_pieces(refusal: Refusal, bridle: Bridle, supply: Supply) -> Bool {
  if drawing.needs(bridle, supply.tolerance, supply.loads) returns needs
      and can_hang(bridle, supply, needs) {
    refusal is :gave_up | :as_built(_, :might_pass)
      and (needs.size > 2 or last_search_gives_up(bridle, supply, needs))
  }
}

spec fn last_search_gives_up(bridle: Bridle, supply: Supply, needs: [Need]) -> Bool {
  is_part_of(supply.left, supply.stock)
    and needs.size == bridle.spots.size <= 2
    and (every need in needs { need.is_in_range() })
    and last_resort.find(bridle, supply, needs) fails _
}

pub fn plan_bridle(bridle: Bridle, supply: Supply) -> Built {
  proved require is_part_of(supply.left, supply.stock)
  claim if succeeds {
    is_sound(result, bridle, supply.stock, supply.tolerance, supply.apex_limit)
  }

  claim if succeeds { are_free(result.legs, supply.left) }
  claim if succeeds { supply.loads.has_room_for(bridle.spots, result.forces) }
  claim if succeeds { spares_strong_pieces(result, bridle, supply) }
  claim if fails refusal { is_true_of(refusal, bridle, supply) }
  claim if fails refusal { hides_no_pieces(refusal, bridle, supply) }

  needs = drawing.needs(bridle, supply.tolerance, supply.loads)
  proof hanging_needs_a_pick(bridle, supply, needs)
  built = fit_with_retries(bridle, supply, needs) catch refusal {
    fit_any_pieces(bridle, supply, needs, refusal)
  }

  with_weakest_pieces(built, bridle, supply, needs)
}

// The retries can miss pieces that pass, so one or two legs get every choice tried. If that finds
// none, the retries' refusal stands.
fn fit_any_pieces(bridle: Bridle, supply: Supply, needs: [Need], refusal: Refusal) -> Built {
  proved require is_part_of(supply.left, supply.stock) and needs.size == bridle.spots.size
  proved require every need in needs { need.is_in_range() }
  claim if succeeds { passes(result, bridle, supply, needs) }
  claim if fails final {
    identical(final, refusal)
      or (refusal is :as_built(fault, _)
        and identical(final, Refusal.as_built(fault, :ruled_out))
        and not can_hang(bridle, supply, needs))
  }

  claim if fails _ and needs.size <= 2 and refusal is :gave_up | :as_built(_, _) {
    not can_hang(bridle, supply, needs) or last_search_gives_up(bridle, supply, needs)
  }

  if needs.size > 2 or refusal is not :gave_up | :as_built(_, _) { fail refusal }

  found = last_resort.find(bridle, supply, needs) catch _ { fail refusal }
  counts = found
    else fail if refusal is :as_built(fault, _) {
      Refusal.as_built(fault, :ruled_out)
    } else {
      refusal
    }

  build.hang_up(bridle, legs_of(counts, needs, supply), supply.apex_limit, supply.loads) catch _ {
    panic("the search only returns pieces that pass")
  }
}

// Only once a bridle is built is it known how strong its pieces have to be.
fn with_weakest_pieces(take built: Built, bridle: Bridle, supply: Supply, drawn: [Need]) -> Built {
  proved require is_part_of(supply.left, supply.stock)
    and every need in drawn { need.is_in_range() }
  proved require passes(built, bridle, supply, drawn)
  claim passes(result, bridle, supply, drawn) and has_weakest_pieces(result, supply, drawn)

  needs = List.filled_by(drawn.size, at => {
    drawn[at].fixed_at(built.legs[at].length, built.forces[at].tension)
  })

  counts = trades.trade_down(built.legs.map(leg => leg.counts), supply.stock, supply.left, needs)
  legs = legs_of(counts, needs, supply)
  prove legs.map(leg => leg.length) == built.legs.map(leg => leg.length)
  prove legs.map(leg => leg.length * leg.length) == built.legs.map(leg => leg.length * leg.length)
  built.legs = legs
  built
}

fn fit_with_retries(bridle: Bridle, supply: Supply, needs: [Need]) -> Built {
  proved require is_part_of(supply.left, supply.stock)
    and every need in needs { need.is_in_range() and need.shortest <= need.length }
  proved require tightened(needs, supply.tolerance) == needs
  claim if succeeds { passes(result, bridle, supply, needs) }
  claim if fails refusal {
    if refusal is :as_built(fault, others) {
      others == :might_pass and closest_have(fault, bridle, supply, needs)
    } else {
      is_wrong_with_stock(refusal, bridle, supply, needs)
        and (refusal is :gave_up or not can_pick(supply.stock, supply.left, needs))
    }
  }

  fit(bridle, supply, needs) catch Refusal.as_built(fault, _) {
    // Short pieces flatten a bridle, so it may be sound if no leg is short. A needed length may
    // have been rounded down, so it can take a millimeter more.
    for extra in 0..=1 {
      none_short = needs.map(need => Need { ..need, shortest: need.length + extra })
      return fit(bridle, supply, none_short) catch _ { continue }
    }

    fit_closer(bridle, supply, needs, fault)
  }
}

// The fewest pieces can be off in ways that move the apex, or put the load on one leg. This tries
// closer ones, by a binary search for the tightest margin that the stock can meet, and stops at any
// that pass.
fn fit_closer(bridle: Bridle, supply: Supply, needs: [Need], first_fault: Fault) -> Built {
  proved require is_part_of(supply.left, supply.stock)
    and every need in needs { need.is_in_range() }
  proved require tightened(needs, supply.tolerance) == needs
  proved require can_happen(first_fault, bridle, supply, needs)
  claim if succeeds { passes(result, bridle, supply, needs) }
  claim if fails refusal {
    refusal is :as_built(fault, :might_pass) and closest_have(fault, bridle, supply, needs)
  }

  var fault = first_fault, too_tight = -1, too_loose = Int(supply.tolerance)
  while too_loose - too_tight > 1 {
    invariant -1 <= too_tight < too_loose <= supply.tolerance
    invariant can_happen(fault, bridle, supply, tightened(needs, too_loose))
    invariant too_tight == -1 or is_out_of_reach(supply, tightened(needs, too_tight))

    margin = (too_tight + too_loose) / 2
    return fit(bridle, supply, tightened(needs, margin)) catch refusal {
      if refusal is :as_built(closer_fault, _) {
        fault = closer_fault
        too_loose = margin
      } else {
        too_tight = margin
      }

      continue
    }
  }

  fail Refusal.as_built(fault, :might_pass)
}

// Builds the bridle from the best pieces. While that overloads a leg, it tries stronger ones.
fn fit(bridle: Bridle, supply: Supply, drawn: [Need]) -> Built {
  proved require is_part_of(supply.left, supply.stock)
    and every need in drawn { need.is_in_range() }
  claim if succeeds { passes(result, bridle, supply, drawn) }
  claim if fails refusal { is_wrong_with_stock(refusal, bridle, supply, drawn) }
  claim if fails refusal {
    refusal is :as_built(_, _) | :gave_up or not can_pick(supply.stock, supply.left, drawn)
  }

  var needs = copy drawn, overload: Fault? = none
  loop {
    invariant if overload is some(fault) {
      can_happen(fault, bridle, supply, drawn)
    } else {
      needs == drawn
    }

    invariant needs.size == drawn.size and every at, need in needs {
      need == Need { ..drawn[at], tension: need.tension } and need.tension >= drawn[at].tension
    }

    counts = picker.pick(supply.stock, supply.left, needs) catch shortage {
      fail if overload is some(fault) {
        Refusal.as_built(fault, :might_pass)
      } else {
        explain(shortage, supply, needs)
      }
    }

    legs = legs_of(counts, needs, supply)
    return build.hang_up(bridle, legs, supply.apex_limit, supply.loads) catch fault {
      // A leg that's too flat may be overloaded as well.
      :over_rating(leg, tension) | :too_flat(leg, tension) =
        fault else fail Refusal.as_built(fault, :might_pass)
      if tension <= legs[leg].rating { fail Refusal.as_built(fault, :might_pass) }

      // This rules out the leg's weakest kind of piece, so the loop ends.
      needs[leg].tension = tension
      overload = fault
      continue
    }
  }
}

fn explain(shortage: Shortage, supply: Supply, needs: [Need]) -> Refusal {
  proved require every need in needs { need.is_in_range() }
  claim if result is :no_makeup(leg, _) {
    not can_make(supply.stock, supply.left, Need { ..needs[leg], tension: 0, share: 0 })
  }

  match shortage {
    :no_makeup(leg) => {
      need = needs[leg]
      if has_no_makeup(supply, Need { ..need, tension: 0, share: 0 }) {
        :no_makeup(leg, need.length)
      } else if need.tension >= need.share or has_no_makeup(supply, Need { ..need, share: 0 }) {
        :over_rating(leg, need.tension)
      } else {
        :under_share(leg, need.share)
      }
    }
    :too_few => :too_few_pieces
    :gave_up => :gave_up
  }
}

fn has_no_makeup(supply: Supply, need: Need) -> Bool {
  proved require need.is_in_range()
  claim if result { not can_make(supply.stock, supply.left, need) }

  table = Table(supply.stock, supply.left, need)
  proof makeup.misses_no_makeup(table, supply.stock, supply.left, need)
  table.least_cost() is none
}
