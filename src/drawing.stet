// Checks a bridle as it's drawn, with legs of exactly the right length, and says what each needs.
import ./balance { Balance, Offset, is_nearest, millimeter }
import ./forces { Force, are_forces_in }
import ./geometry { are_in_line, is_distance, is_over_120, squared_distance, vector }
import ./loads { Loads }
import ./makeup { Need }
import ./refusal { Refusal }
import ./rig { Bridle, Point, Spot, Tolerance }

// Whether `need` is for the leg to this spot, and allows just the lengths within the tolerance.
pub spec fn is_need_of(need: Need, apex: Point, spot: Spot, tolerance: Int) -> Bool {
  is_distance(need.length, apex, spot.at)
    and need.shortest == max(need.length - tolerance, 1)
    and need.longest == need.length + tolerance
    and need.is_in_range()
}

// Whether `apex` is more than the tolerance from `wanted`, or than 1 mm, to the nearest millimeter.
spec fn is_far(apex: Offset, wanted: Point, tolerance: Int) -> Bool {
  x = apex.x - wanted.x * millimeter
  y = apex.y - wanted.y * millimeter
  z = apex.z - wanted.z * millimeter
  limit = max(tolerance, 1) * millimeter + millimeter / 2
  x * x + y * y + z * z >= limit * limit
}

// Whether a refusal's reason is true of the drawing.
pub spec fn is_wrong_with(refusal: Refusal, bridle: Bridle, tolerance: Int, loads: Loads) -> Bool {
  match refusal {
    :not_below(leg) => bridle.spots.get(leg) is some(spot) and spot.at.z <= bridle.apex.z
    :too_wide(_) => is_over_120(bridle.apex, bridle.spots)
    :in_line => any spot in bridle.spots {
      are_in_line(bridle.spots, geometry.distance(bridle.apex, spot.at))
    }
    :swings(to) => as_drawn(bridle) returns rest
      and is_nearest(to, rest.apex)
      and is_far(rest.apex, bridle.apex, tolerance)
    :too_flat(leg, tension) =>
      as_drawn(bridle) returns rest and forces.is_too_flat(rest.strands, leg, tension, bridle.load)
    :overloads(overload) => as_drawn(bridle) returns rest and any pulls: List<Force> {
      are_forces_in(pulls, rest.strands, bridle.load)
        and loads.would_have(overload, bridle.spots, pulls)
    }
    :unsolved => as_drawn(bridle) fails _
    else => false
  }
}

fn as_drawn(bridle: Bridle) -> Balance {
  claim if succeeds {
    result.is_at_rest(
      bridle.spots,
      bridle.spots.map(spot => squared_distance(bridle.apex, spot.at)),
    )
  }

  balance.find(bridle.spots, bridle.spots.map(spot => geometry.square(bridle.apex, spot.at)))
}

// `loads` is what the beams already carry.
pub fn needs(bridle: Bridle, tolerance: Tolerance, loads: Loads) -> List<Need> {
  claim if is_over_120(bridle.apex, bridle.spots) { fails }
  claim if succeeds {
    result.size == bridle.spots.size
      and every leg, need in result { is_need_of(need, bridle.apex, bridle.spots[leg], tolerance) }
  }

  claim if succeeds {
    as_drawn(bridle) returns rest
      and not is_far(rest.apex, bridle.apex, tolerance)
      and every leg, need in result { forces.carries(rest.strands, leg, need.tension, bridle.load) }
  }

  claim if succeeds and bridle.spots.size == 3 {
    every need in result { need.tension <= bridle.load }
  }

  // The share is the least whole weight that would hold up the load if every leg carried it.
  claim if succeeds {
    every need in result {
      (need.share - 1) * bridle.spots.size < bridle.load <= need.share * bridle.spots.size
    }
  }

  claim if succeeds {
    every need in result { not are_in_line(bridle.spots, need.length) }
  }

  claim if succeeds {
    every spot in bridle.spots { spot.at.z > bridle.apex.z }
  }

  claim if fails refusal { is_wrong_with(refusal, bridle, tolerance, loads) }

  (apex, spots) = (bridle.apex, bridle.spots)
  if spots.find_where(spot => spot.at.z <= apex.z) is some(leg) { fail Refusal.not_below(leg) }
  if geometry.is_too_wide(apex, spots) {
    fail Refusal.too_wide(geometry.spread(vector(apex), spots))
  }

  if has_spots_in_line(bridle) { fail Refusal.in_line }

  rest = as_drawn(bridle) catch _ { fail Refusal.unsolved }

  // An apex that isn't between its spots swings until it is. A millimeter is always allowed,
  // since the line between two of them may pass through no whole-millimeter point.
  too_far = i128(max(tolerance, 1)) * millimeter + millimeter / 2
  if rest.apex.to(apex).squared() >= too_far * too_far {
    fail Refusal.swings(rest.apex.nearest_point())
  }

  pulls = forces.in_legs(rest.strands, bridle.load)
  if pulls.find_where(force => force.is_too_flat_for(bridle)) is some(leg) {
    fail Refusal.too_flat(leg, pulls[leg].tension)
  }

  if loads.find_overload(spots, pulls) is some(overload) { fail Refusal.overloads(overload) }

  List.filled_by(spots.size, leg => need_of(bridle, spots[leg], tolerance, pulls[leg].tension))
}

// The limit grows with a leg's length, so the longest leg decides for them all.
fn has_spots_in_line(bridle: Bridle) -> Bool {
  claim result == any spot in bridle.spots {
    are_in_line(bridle.spots, geometry.distance(bridle.apex, spot.at))
  }

  lengths = bridle.spots.map(spot => geometry.distance(bridle.apex, spot.at))
  longest = lengths.max() else never
  prove every length in lengths {
    if are_in_line(bridle.spots, length) { are_in_line(bridle.spots, longest) }
  } by {
    geometry.limit_grows(bridle.spots, length, longest)
  }

  geometry.is_in_line(bridle.spots, longest)
}

fn need_of(bridle: Bridle, spot: Spot, tolerance: Tolerance, tension: Int) -> Need {
  claim is_need_of(result, bridle.apex, spot, tolerance)

  length = geometry.distance(bridle.apex, spot.at)
  Need {
    length,
    shortest: max(length - tolerance, 1),
    longest: length + tolerance,
    tension,
    // Steel stretches, so even a slack leg may pull.
    share: bridle.load.ceil_div(bridle.spots.size),
  }
}
