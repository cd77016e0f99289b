// Checks a bridle as it's drawn, with legs of exactly the right length, and says what each needs.
import ./balance { millimeter }
import ./forces
import ./geometry { is_distance, is_over_120, vector }
import ./makeup { Need }
import ./refusal { Refusal }
import ./rig { Beam, Bridle, Point, Tolerance }

// Whether `need` is for the leg to this beam, and allows just the lengths within the tolerance.
pub spec fn is_need_of(need: Need, apex: Point, beam: Beam, tolerance: Int) -> Bool {
  is_distance(need.length, apex, beam.at)
    and need.shortest == max(need.length - tolerance, 1)
    and need.longest == need.length + tolerance
    and need.is_in_range()
}

pub fn needs(bridle: Bridle, tolerance: Tolerance) -> List<Need> {
  claim if is_over_120(bridle.apex, bridle.beams) { fails }
  claim if succeeds {
    result.size == bridle.beams.size
      and every leg, need in result { is_need_of(need, bridle.apex, bridle.beams[leg], tolerance) }
  }

  (apex, beams) = (bridle.apex, bridle.beams)
  if beams.find_where(beam => beam.at.z <= apex.z) is some(leg) { fail Refusal.not_below(leg) }
  if geometry.is_too_wide(apex, beams) {
    fail Refusal.too_wide(geometry.spread(vector(apex), beams))
  }

  if geometry.is_in_line(beams) { fail Refusal.in_line }

  rest = balance.find(beams, beams.map(beam => geometry.square(apex, beam.at))) catch _ {
    fail Refusal.unsolved
  }

  // An apex that isn't between its beam points swings until it is. A millimeter is always allowed,
  // since the line between two of them may pass through no whole-millimeter point.
  too_far = i128(max(tolerance, 1)) * millimeter + millimeter / 2
  if rest.apex.to(apex).squared() >= too_far * too_far {
    fail Refusal.swings(rest.apex.nearest_point())
  }

  pulls = forces.in_legs(rest.strands, bridle.load)
  List.filled_by(beams.size, leg => {
    length = geometry.distance(apex, beams[leg].at)
    Need {
      length,
      shortest: max(length - tolerance, 1),
      longest: length + tolerance,
      tension: pulls[leg].tension,
    }
  })
}
