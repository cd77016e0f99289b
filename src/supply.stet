// What a bridle has to work with, and what it means for legs to be made from that.
import ./build { Built, Leg, is_made_of, is_safe, would_pass }
import ./loads { Loads }
import ./makeup { Need, is_rated }
import ./picker { Counts, can_pick, is_pick }
import ./rig { Bridle, Kind, Tolerance }

// The stock, how many of each kind are still free, what the beams already carry, and how far off a
// leg and the apex may be.
pub data Supply {
  stock: [Kind],
  left: [Int],
  loads: read Loads,
  tolerance: Tolerance,
  apex_limit: Int,
}

pub fn legs_of(counts: Counts, needs: [Need], supply: Supply) -> List<Leg> {
  proved require is_pick(counts, supply.stock, supply.left, needs)
  claim meet(result, needs, supply) and every at, leg in result { leg.counts == counts[at] }
  claim every kind in 0..supply.left.size {
    used_by_legs(result, kind) == picker.taken(counts, kind)
  }

  var legs = List<Leg>()
  for at, need in needs { legs.push(Leg(supply.stock, counts[at], need.length)) }
  legs
}

pub spec fn used_by_legs(legs: [Leg], kind: Int) -> Int {
  legs.sum(leg => leg.counts.get(kind) else 0)
}

// Whether all the pieces of these legs are free, and none is in two of them.
pub spec fn are_free(legs: [Leg], left: [Int]) -> Bool {
  every kind, free in left { used_by_legs(legs, kind) <= free }
}

// Whether these legs are made of free pieces, and have the lengths and ratings that are needed.
pub spec fn meet(legs: [Leg], needs: [Need], supply: Supply) -> Bool {
  legs.size == needs.size and are_free(legs, supply.left) and every at, leg in legs {
    leg.needed == needs[at].length
      and is_made_of(leg, supply.stock)
      and needs[at].shortest <= leg.length <= needs[at].longest
      and is_rated(leg.counts, supply.stock, needs[at].least_rating())
  }
}

// Whether a bridle is safe as it's built, on free pieces that meet these needs.
pub spec fn passes(built: Built, bridle: Bridle, supply: Supply, needs: [Need]) -> Bool {
  is_safe(built, bridle, supply.apex_limit)
    and meet(built.legs, needs, supply)
    and supply.loads.has_room_for(bridle.spots, built.forces)
}

// Whether any choice of the free pieces would hang the bridle.
pub spec fn can_hang(bridle: Bridle, supply: Supply, needs: [Need]) -> Bool {
  any legs: List<Leg> {
    meet(legs, needs, supply) and would_pass(bridle, legs, supply.apex_limit, supply.loads)
  }
}

// Legs that meet the needs are a way to pick the pieces.
pub proof fn hanging_needs_a_pick(bridle: Bridle, supply: Supply, needs: [Need]) {
  require needs.size == bridle.spots.size
  claim if can_hang(bridle, supply, needs) { can_pick(supply.stock, supply.left, needs) }

  prove every legs: List<Leg> {
    if meet(legs, needs, supply) { can_pick(supply.stock, supply.left, needs) }
  } by {
    prove is_pick(legs.map(leg => leg.counts), supply.stock, supply.left, needs)
  }
}
