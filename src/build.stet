// Checks a bridle as it's built. Its pieces are a little off the needed lengths, which moves the
// apex, and changes the spread and the tensions.
import ./balance { Balance, is_nearest }
import ./forces { Force, are_forces_in }
import ./geometry { is_distance, is_farther_than, is_over_120, lengths_are_over_120 }
import ./loads { Loads }
import ./makeup { is_rated, length_of }
import ./refusal { Fault }
import ./rig { Bridle, Kind, Point }

// Float rounding may add this many degrees to a measured spread of exactly 120.
const spread_error = 1e-9

// `counts` says how many pieces of each kind the leg takes, `length` is their total, and `rating`
// is that of the weakest.
pub data Leg { needed: Int, counts: List<Int>, length: Int, rating: Int }

// `apex` is where it really hangs. The legs and the forces are in the order of the bridle's spots.
// `balance` is what the apex and the forces were rounded from.
pub data Built { apex: Point, spread: F64, legs: List<Leg>, forces: List<Force>, balance: Balance }

// Whether the leg's length is that of its pieces, and its rating is that of the weakest.
pub spec fn is_made_of(leg: Leg, stock: [Kind]) -> Bool {
  leg.length == length_of(leg.counts, stock)
    and is_rated(leg.counts, stock, leg.rating)
    and (leg.length == 0
      or any at, count in leg.counts { count > 0 and stock[at].rating == leg.rating })
}

pub fn Leg.new(stock: [Kind], take counts: List<Int>, needed: Int) -> Leg {
  require counts.size == stock.size and counts.all(count => count >= 0)
  claim is_made_of(result, stock) and result.needed == needed and result.counts == old counts

  var length = 0, rating = rig.max_amount
  for at, kind in stock {
    invariant length
      == range_list(0, at).sum(done => (counts.get(done) else 0) * stock[done].length)
    invariant (length == 0 and rating == rig.max_amount)
      or any done in 0..at { counts[done] > 0 and stock[done].rating == rating }

    length += counts[at] * kind.length
    if counts[at] > 0 { rating = min(rating, kind.rating) }
  }

  Leg { needed, counts, length, rating }
}

pub spec fn is_safe(built: Built, bridle: Bridle, apex_limit: Int) -> Bool {
  built.legs.size == bridle.spots.size
    and built.forces.size == bridle.spots.size
    and not is_over_120(built.apex, bridle.spots)
    and not lengths_are_over_120(built.legs.map(leg => leg.length), bridle.spots)
    and built.balance.is_at_rest(bridle.spots, built.legs.map(leg => leg.length * leg.length))
    and is_nearest(built.apex, built.balance.apex)
    and not is_farther_than(apex_limit, bridle.apex, built.apex)
    and are_forces_in(built.forces, built.balance.strands, bridle.load)
    and (bridle.spots.size < 3 or every force in built.forces { force.tension <= bridle.load })
    and every at, leg in built.legs { built.forces[at].tension <= leg.rating }
}

// Whether legs of these lengths have no fault, and are rated for what they'd carry.
pub spec fn would_pass(bridle: Bridle, legs: [Leg], apex_limit: Int, loads: Loads) -> Bool {
  forces_on(bridle, legs.map(leg => leg.length), apex_limit, loads) is some(pulls)
    and pulls.size == legs.size
    and every at, leg in legs { pulls[at].tension <= leg.rating }
}

// Whether a fault is true of the bridle when it's built from these legs.
pub spec fn is_fault_of(
  fault: Fault,
  bridle: Bridle,
  legs: [Leg],
  apex_limit: Int,
  loads: Loads,
) -> Bool {
  spots = bridle.spots
  lengths = legs.map(leg => leg.length)
  match fault {
    :too_short | :too_wide(_) | :unsolved => is_fault_of_shape(fault, bridle, lengths)
    :too_flat(at, tension) => balance_on(bridle, lengths) returns rest
      and forces.is_too_flat(rest.strands, at, tension, bridle.load)
    :over_rating(at, tension) => legs.get(at) is some(leg)
      and tension > leg.rating
      and balance_on(bridle, lengths) returns rest
      and forces.carries(rest.strands, at, tension, bridle.load)
    :too_far(away, limit) => limit == apex_limit
      and away > limit
      and balance_on(bridle, lengths) returns rest
      and is_distance(away, bridle.apex, rest.apex.nearest_point())
    :overloads(overload) => balance_on(bridle, lengths) returns rest and any pulls: List<Force> {
      are_forces_in(pulls, rest.strands, bridle.load) and loads.would_have(overload, spots, pulls)
    }
  }
}

spec fn is_fault_of_shape(fault: Fault, bridle: Bridle, lengths: [Int]) -> Bool {
  spots = bridle.spots
  match fault {
    :too_short => balance_on(bridle, lengths) fails :too_short
      or (balance_on(bridle, lengths) returns rest
        and any spot in spots { spot.at.z <= rest.apex.nearest_point().z })
    :too_wide(_) => lengths_are_over_120(lengths, spots)
      or (balance_on(bridle, lengths) returns rest
        and (rest.spread > 120.0 or is_over_120(rest.apex.nearest_point(), spots)))
    :unsolved => balance_on(bridle, lengths) fails :unsolved
    else => false
  }
}

// Returns how the load hangs on legs of these lengths, whether or not that's safe.
fn balance_on(bridle: Bridle, lengths: [Int]) -> Balance {
  claim if succeeds {
    result.is_at_rest(bridle.spots, lengths.map(length => length * length))
  }

  balance.find(bridle.spots, lengths.map(length => length * length))
}

// Hangs the load on these legs, and fails with a Fault if that isn't safe. `loads` is what the
// beams already carry.
pub fn hang_up(bridle: Bridle, legs: [Leg], apex_limit: Int, loads: Loads) -> Built {
  require legs.size == bridle.spots.size
  claim if succeeds { is_safe(result, bridle, apex_limit) and result.legs == legs }
  claim if succeeds { loads.has_room_for(bridle.spots, result.forces) }
  claim succeeds == would_pass(bridle, legs, apex_limit, loads)
  claim if fails fault { is_fault_of(fault, bridle, legs, apex_limit, loads) }

  rest = settle(bridle, legs.map(leg => leg.length))
  prove legs.map(leg => leg.length).map(length => length * length)
    == legs.map(leg => leg.length * leg.length)
  pulls = forces.in_legs(rest.strands, bridle.load)

  // An overloaded leg comes first, so that stronger pieces get tried whatever else is wrong.
  for at, force in pulls {
    if force.tension <= legs[at].rating { continue }
    if force.is_too_flat_for(bridle) { fail Fault.too_flat(at, force.tension) }
    fail Fault.over_rating(at, force.tension)
  }

  apex = rest.apex.nearest_point()
  check_limits(bridle, apex, pulls, apex_limit, loads)
  Built { apex, spread: rest.spread, legs: copy legs, forces: pulls, balance: rest }
}

// Returns what legs of these lengths would carry, or none if no pieces could make that safe.
pub fn forces_on(bridle: Bridle, lengths: [Int], apex_limit: Int, loads: Loads) -> List<Force>? {
  rest = settle(bridle, lengths) catch _ { return none }
  pulls = forces.in_legs(rest.strands, bridle.load)
  check_limits(bridle, rest.apex.nearest_point(), pulls, apex_limit, loads) catch _ { return none }
  pulls
}

// Returns how legs of these lengths hang, if they meet below the beams and aren't too wide.
fn settle(bridle: Bridle, lengths: [Int]) -> Balance {
  claim if succeeds {
    balance_on(bridle, lengths) returns rest and identical(rest, result)
  }

  claim if succeeds {
    result.is_at_rest(bridle.spots, lengths.map(length => length * length))
  }

  claim if succeeds { not lengths_are_over_120(lengths, bridle.spots) }
  claim if succeeds { not is_over_120(result.apex.nearest_point(), bridle.spots) }
  claim if fails fault { is_fault_of_shape(fault, bridle, lengths) }

  spots = bridle.spots
  rest = balance_on(bridle, lengths) catch failure {
    fail match failure {
      :too_short => Fault.too_short
      :unsolved => Fault.unsolved
    }
  }

  apex = rest.apex.nearest_point()

  // The lengths give the exact angles of taut legs, but a slack leg's has to be measured. The
  // rounded apex is what a reader of the sheet would check.
  if geometry.are_lengths_too_wide(lengths, spots)
      or rest.spread > 120.0 + spread_error
      or geometry.is_too_wide(apex, spots) {
    fail Fault.too_wide(rest.spread)
  }

  if spots.any(spot => spot.at.z <= apex.z) { fail Fault.too_short }
  rest
}

inline fn check_limits(bridle: Bridle, apex: Point, pulls: [Force], apex_limit: Int, loads: Loads) {
  if pulls.find_where(force => force.is_too_flat_for(bridle)) is some(at) {
    fail Fault.too_flat(at, pulls[at].tension)
  }

  away = geometry.distance(bridle.apex, apex)
  if away > apex_limit { fail Fault.too_far(away, apex_limit) }
  if loads.find_overload(bridle.spots, pulls) is some(overload) { fail Fault.overloads(overload) }
}
