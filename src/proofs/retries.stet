// What's known of the free pieces when the retries hang nothing.
part of retries

// Whether a shortage is true of the free pieces.
pub spec fn is_short(shortage: Shortage, supply: Supply, needs: [Need]) -> Bool {
  match shortage {
    :no_makeup(leg) => needs.get(leg) is some(need)
      and not can_make(supply.stock, supply.left, need)
      and not can_pick(supply.stock, supply.left, needs)
    :too_few => not can_pick(supply.stock, supply.left, needs)
    :gave_up => search_gives_up(supply, needs)
  }
}

pub spec fn search_gives_up(supply: Supply, needs: [Need]) -> Bool {
  is_part_of(supply.left, supply.stock)
    and (every need in needs { need.is_in_range() })
    and picker.pick(supply.stock, supply.left, needs) fails :gave_up
}

// Whether free pieces that come as close to the needed lengths as any can have this fault.
pub spec fn closest_have(fault: Fault, bridle: Bridle, supply: Supply, needs: [Need]) -> Bool {
  (every need in needs { need.is_in_range() }) and any margin in 0..=supply.tolerance {
    can_happen(fault, bridle, supply, tightened(needs, margin))
      and (margin == 0 or is_out_of_reach(supply, tightened(needs, margin - 1)))
  }
}

spec fn is_out_of_reach(supply: Supply, needs: [Need]) -> Bool {
  not can_pick(supply.stock, supply.left, needs) or search_gives_up(supply, needs)
}

// Whether some free pieces of the right lengths have this fault. Others might not.
spec fn can_happen(fault: Fault, bridle: Bridle, supply: Supply, needs: [Need]) -> Bool {
  any legs: List<Leg> {
    meet(legs, needs, supply) and is_fault_of(fault, bridle, legs, supply.apex_limit, supply.loads)
  }
}
