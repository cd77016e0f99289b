// Lengths and angles between whole-millimeter points. The yes-or-no tests are worked out in
// integers, so that float rounding can't let a bridle through.
import vectors { Vec3, vec3 }
import extra/space
import ./rig { Point, Spot }

// Spots that are this close to a line, in millimeters, may be on it but for their rounding.
const rounding_width = 2

// Spots are also too near a line if they're within one part in this many of a leg's length.
const parts_of_leg = 20

pub fn vector(point: Point) -> Vec3<F64> { vec3(F64(point.x), F64(point.y), F64(point.z)) }

pub spec fn squared_distance(a: Point, b: Point) -> Int {
  (a.x - b.x) * (a.x - b.x) + (a.y - b.y) * (a.y - b.y) + (a.z - b.z) * (a.z - b.z)
}

// Returns the square of the distance.
pub fn square(a: Point, b: Point) -> Size {
  claim result == squared_distance(a, b)

  (x, y, z) = (a.x - b.x, a.y - b.y, a.z - b.z)
  x * x + y * y + z * z
}

// Whether `length` is within half a millimeter of the distance from `a` to `b`.
pub spec fn is_distance(length: Int, a: Point, b: Point) -> Bool {
  length >= 0
    and (length == 0 or (2 * length - 1) * (2 * length - 1) <= 4 * squared_distance(a, b))
    and 4 * squared_distance(a, b) <= (2 * length + 1) * (2 * length + 1)
}

// Returns the distance to the nearest millimeter.
pub fn distance(a: Point, b: Point) -> Int {
  claim is_distance(result, a, b)

  squared = square(a, b)
  root = squared.isqrt()
  if squared > root * root + root { root + 1 } else { root }
}

// Whether `a` is more than `limit` from `b`, to the nearest millimeter.
pub spec fn is_farther_than(limit: Int, a: Point, b: Point) -> Bool {
  limit < 0 or 4 * squared_distance(a, b) > (2 * limit + 1) * (2 * limit + 1)
}

// Whether two legs spread past 120 degrees, given the squares of their lengths p and q and of the
// span r between their spots. By the law of cosines, that's when r² - p² - q² > pq.
pub spec fn opens_past_120(p_squared: Int, q_squared: Int, r_squared: Int) -> Bool {
  excess = r_squared - p_squared - q_squared
  excess > 0 and excess * excess > p_squared * q_squared
}

fn is_triangle_too_wide(p_squared: Size, q_squared: Size, r_squared: Size) -> Bool {
  claim result == opens_past_120(p_squared, q_squared, r_squared)

  excess = i128(r_squared - p_squared - q_squared)
  excess > 0 and excess * excess > i128(p_squared) * q_squared
}

pub spec fn is_over_120(apex: Point, spots: [Spot]) -> Bool {
  any a in spots {
    any b in spots {
      opens_past_120(
        squared_distance(apex, a.at),
        squared_distance(apex, b.at),
        squared_distance(a.at, b.at),
      )
    }
  }
}

// Whether any two of the legs from `apex` spread past 120 degrees.
pub fn is_too_wide(apex: Point, spots: [Spot]) -> Bool {
  claim result == is_over_120(apex, spots)

  spots.any(
    a => spots.any(
      b => is_triangle_too_wide(square(apex, a.at), square(apex, b.at), square(a.at, b.at))
    )
  )
}

pub spec fn lengths_are_over_120(lengths: [Int], spots: [Spot]) -> Bool {
  lengths.size == spots.size and any second, q in lengths {
    any first, p in lengths {
      opens_past_120(p * p, q * q, squared_distance(spots[first].at, spots[second].at))
    }
  }
}

// Whether any two legs of these lengths would spread past 120 degrees when taut.
pub fn are_lengths_too_wide(lengths: [Int], spots: [Spot]) -> Bool {
  require lengths.size == spots.size
  claim result == lengths_are_over_120(lengths, spots)

  for second, q in lengths {
    // Without this, the prover needs a long search.
    invariant every done in 0..second {
      every first, p in lengths {
        not opens_past_120(
          p * p,
          lengths[done] * lengths[done],
          squared_distance(spots[first].at, spots[done].at),
        )
      }
    }

    for first, p in lengths {
      if is_triangle_too_wide(p * p, q * q, square(spots[first].at, spots[second].at)) {
        return true
      }
    }
  }

  false
}

// Returns the widest angle between two legs, in degrees.
pub fn spread(apex: Vec3<F64>, spots: [Spot]) -> F64 {
  var widest = 0.0
  for index, a in spots {
    for b in spots[..index] {
      widest = max(widest, space.angle_between(vector(a.at) - apex, vector(b.at) - apex))
    }
  }

  widest.to_degrees()
}

// Whether a gap is no more than 2 mm, or than a twentieth of `leg_length`. Its square is
// `over / under`. The numbers are spelled out, so that a slip in the code's constants is caught.
spec fn is_narrow(over: Int, under: Int, leg_length: Int) -> Bool {
  (least_width, parts) = (2, 20)
  over <= least_width * least_width * under
    or parts * parts * over <= leg_length * leg_length * under
}

// Whether, seen from above, the gap from `point` to the line through `a` and `b` is narrow.
spec fn is_near_line(point: Point, a: Point, b: Point, leg_length: Int) -> Bool {
  twice_area = (b.x - a.x) * (point.y - a.y) - (b.y - a.y) * (point.x - a.x)
  is_narrow(twice_area * twice_area, squared_in_plan(a, b), leg_length)
}

spec fn squared_in_plan(a: Point, b: Point) -> Int {
  (a.x - b.x) * (a.x - b.x) + (a.y - b.y) * (a.y - b.y)
}

// Whether the spots are too near one place or one line for a bridle with a leg of this length.
pub spec fn are_in_line(spots: [Spot], leg_length: Int) -> Bool {
  match spots {
    [a, b] => is_narrow(squared_in_plan(a.at, b.at), 1, leg_length)
    [a, b, c] => is_near_line(c.at, a.at, b.at, leg_length)
      or is_near_line(a.at, b.at, c.at, leg_length)
      or is_near_line(b.at, c.at, a.at, leg_length)
    else => false
  }
}

pub proof fn limit_grows(spots: [Spot], shorter: Int, longer: Int) {
  require 0 <= shorter <= longer
  claim if are_in_line(spots, shorter) { are_in_line(spots, longer) }

  prove shorter * shorter <= longer * longer
}

// Whether, seen from above, two spots are nearly in one place or three are nearly in one line.
// The steel's stretch, or a piece that's slightly off, then decides what each leg carries.
pub fn is_in_line(spots: rig.Spots, leg_length: Int) -> Bool {
  claim result == are_in_line(spots, leg_length)

  if spots.size == 1 { return false }

  corners = spots.map(spot => Point { ..spot.at, z: 0 })
  (a, b) = (corners[0], corners[1])
  c = corners.get(2) else return is_within_limit(square(a, b), 1, leg_length)

  twice_area = i128((b.x - a.x) * (c.y - a.y) - (b.y - a.y) * (c.x - a.x))
  is_within_limit(twice_area * twice_area, square(a, b), leg_length)
    or is_within_limit(twice_area * twice_area, square(b, c), leg_length)
    or is_within_limit(twice_area * twice_area, square(c, a), leg_length)
}

fn is_within_limit(over: i128, under: i128, leg_length: Int) -> Bool {
  claim result == is_narrow(over, under, leg_length)

  over <= rounding_width * rounding_width * under
    or parts_of_leg * parts_of_leg * over <= under * leg_length * leg_length
}
