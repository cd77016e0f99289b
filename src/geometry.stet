// Lengths and angles between whole-millimeter points. The yes-or-no tests are worked out in
// integers, so that float rounding can't let a bridle through.
import vectors { Vec3, vec3 }
import extra/space
import ./rig { Point, Spot }

// Spots that are this close to a line, in millimeters, may be on it but for their rounding.
const rounding_width = 2

pub fn vector(point: Point) -> Vec3<F64> { vec3(F64(point.x), F64(point.y), F64(point.z)) }

pub spec fn squared_distance(a: Point, b: Point) -> Int {
  (a.x - b.x) * (a.x - b.x) + (a.y - b.y) * (a.y - b.y) + (a.z - b.z) * (a.z - b.z)
}

// Returns the square of the distance.
pub fn square(a: Point, b: Point) -> Size {
  claim result == squared_distance(a, b)

  (x, y, z) = (a.x - b.x, a.y - b.y, a.z - b.z)
  x * x + y * y + z * z
}

// Whether `length` is within half a millimeter of the distance from `a` to `b`.
pub spec fn is_distance(length: Int, a: Point, b: Point) -> Bool {
  length >= 0
    and (length == 0 or (2 * length - 1) * (2 * length - 1) <= 4 * squared_distance(a, b))
    and 4 * squared_distance(a, b) <= (2 * length + 1) * (2 * length + 1)
}

// Returns the distance to the nearest millimeter.
pub fn distance(a: Point, b: Point) -> Int {
  claim is_distance(result, a, b)

  squared = square(a, b)
  root = squared.isqrt()
  if squared > root * root + root { root + 1 } else { root }
}

// Whether `a` is more than `limit` from `b`, to the nearest millimeter.
pub spec fn is_farther_than(limit: Int, a: Point, b: Point) -> Bool {
  limit < 0 or 4 * squared_distance(a, b) > (2 * limit + 1) * (2 * limit + 1)
}

// Whether two legs spread past 120 degrees, given the squares of their lengths p and q and of the
// span r between their spots. By the law of cosines, that's when r² - p² - q² > pq.
pub spec fn opens_past_120(p_squared: Int, q_squared: Int, r_squared: Int) -> Bool {
  excess = r_squared - p_squared - q_squared
  excess > 0 and excess * excess > p_squared * q_squared
}

fn is_triangle_too_wide(p_squared: Size, q_squared: Size, r_squared: Size) -> Bool {
  claim result == opens_past_120(p_squared, q_squared, r_squared)

  excess = i128(r_squared - p_squared - q_squared)
  excess > 0 and excess * excess > i128(p_squared) * q_squared
}

pub spec fn is_over_120(apex: Point, spots: [Spot]) -> Bool {
  any a in spots {
    any b in spots {
      opens_past_120(
        squared_distance(apex, a.at),
        squared_distance(apex, b.at),
        squared_distance(a.at, b.at),
      )
    }
  }
}

// Whether any two of the legs from `apex` spread past 120 degrees.
pub fn is_too_wide(apex: Point, spots: [Spot]) -> Bool {
  claim result == is_over_120(apex, spots)

  spots.any(
    a => spots.any(
      b => is_triangle_too_wide(square(apex, a.at), square(apex, b.at), square(a.at, b.at))
    )
  )
}

pub spec fn lengths_are_over_120(lengths: [Int], spots: [Spot]) -> Bool {
  lengths.size == spots.size and any second, q in lengths {
    any first, p in lengths {
      opens_past_120(p * p, q * q, squared_distance(spots[first].at, spots[second].at))
    }
  }
}

// Whether any two legs of these lengths would spread past 120 degrees when taut.
pub fn are_lengths_too_wide(lengths: [Int], spots: [Spot]) -> Bool {
  require lengths.size == spots.size
  claim result == lengths_are_over_120(lengths, spots)

  for second, q in lengths {
    // Without this, the prover needs a long search.
    invariant every done in 0..second {
      every first, p in lengths {
        not opens_past_120(
          p * p,
          lengths[done] * lengths[done],
          squared_distance(spots[first].at, spots[done].at),
        )
      }
    }

    for first, p in lengths {
      if is_triangle_too_wide(p * p, q * q, square(spots[first].at, spots[second].at)) {
        return true
      }
    }
  }

  false
}

// Returns the widest angle between two legs, in degrees.
pub fn spread(apex: Vec3<F64>, spots: [Spot]) -> F64 {
  var widest = 0.0
  for index, a in spots {
    for b in spots[..index] {
      widest = max(widest, space.angle_between(vector(a.at) - apex, vector(b.at) - apex))
    }
  }

  widest.to_degrees()
}

// Whether a gap is no more than 2 mm, or than a twentieth of `leg`. Its square is `over / under`.
spec fn is_narrow(over: Int, under: Int, leg: Int) -> Bool {
  over <= 2 * 2 * under or 20 * 20 * over <= leg * leg * under
}

// Whether, seen from above, the gap from `point` to the line through `a` and `b` is narrow.
spec fn is_near_line(point: Point, a: Point, b: Point, leg: Int) -> Bool {
  twice_area = (b.x - a.x) * (point.y - a.y) - (b.y - a.y) * (point.x - a.x)
  is_narrow(twice_area * twice_area, squared_in_plan(a, b), leg)
}

spec fn squared_in_plan(a: Point, b: Point) -> Int {
  (a.x - b.x) * (a.x - b.x) + (a.y - b.y) * (a.y - b.y)
}

// Whether the spots are too near one place or one line for a bridle with a leg that's `leg` long.
pub spec fn are_in_line(spots: [Spot], leg: Int) -> Bool {
  match spots {
    [a, b] => is_narrow(squared_in_plan(a.at, b.at), 1, leg)
    [a, b, c] => is_near_line(c.at, a.at, b.at, leg)
      or is_near_line(a.at, b.at, c.at, leg)
      or is_near_line(b.at, c.at, a.at, leg)
    else => false
  }
}

// Whether, seen from above, two spots are nearly in one place or three are nearly in one line.
// The steel's stretch, or a piece that's slightly off, then decides how the legs share the load.
pub fn is_in_line(spots: rig.Spots, leg: Int) -> Bool {
  claim result == are_in_line(spots, leg)

  if spots.size == 1 { return false }

  corners = spots.map(spot => Point { ..spot.at, z: 0 })
  (a, b) = (corners[0], corners[1])
  c = corners.get(2) else return is_within_limit(square(a, b), 1, leg)

  twice_area = i128((b.x - a.x) * (c.y - a.y) - (b.y - a.y) * (c.x - a.x))
  is_within_limit(twice_area * twice_area, square(a, b), leg)
    or is_within_limit(twice_area * twice_area, square(b, c), leg)
    or is_within_limit(twice_area * twice_area, square(c, a), leg)
}

fn is_within_limit(over: i128, under: i128, leg: Int) -> Bool {
  claim result == is_narrow(over, under, leg)

  over <= rounding_width * rounding_width * under or 20 * 20 * over <= under * leg * leg
}
