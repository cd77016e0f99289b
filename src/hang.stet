// Where an apex comes to rest on legs of given lengths. Steel pulls but can't push, so that's the
// lowest point that every leg reaches, and a leg with length to spare hangs slack.
import vectors { Vec3, vec3 }
import extra/dual { Dual }
import extra/space { Mat3 }

type Vector = Vec3<F64>

// A leg reaches a point that's this far past its end, in millimeters. It covers float rounding.
const reach_error = 1e-6

// Newton's method stops after a step this short, in millimeters. The error that's left is about its
// square. Legs that barely meet only halve the error at each step, and need some 30 of them.
const last_step = 1e-3
const max_steps = 100

const down = vec3(0.0, 0.0, -1.0)

pub data Leg { anchor: Vector, length: F64 }

// Seen from above, the apex is the average of the anchors, weighted by `weights`. The sideways
// pulls cancel when each leg's tension per unit of length is in proportion to its weight. A slack
// leg's weight is 0.
pub data Rest { apex: Vector, weights: List<F64> }

// Returns none if the legs are too short to meet. The anchors mustn't be in line, seen from above.
pub fn settle(legs: [Leg]) -> Rest? {
  for first in 0..legs.size {
    rest = on_one_leg(legs, first)
    if all_reach(legs, rest.apex) { return rest }
  }

  for second in 1..legs.size {
    for first in 0..second {
      if on_two_legs(legs, first, second) is some(rest) and all_reach(legs, rest.apex) {
        return rest
      }
    }
  }

  [a, b, c] = legs else return none
  on_three_legs(a, b, c)
}

fn all_reach(legs: [Leg], point: Vector) -> Bool {
  legs.all(leg => (leg.anchor - point).length() <= leg.length + reach_error)
}

fn on_one_leg(legs: [Leg], taut: Int) -> Rest {
  Rest {
    apex: legs[taut].anchor + down * legs[taut].length,
    weights: List.filled_by(legs.size, index => if index == taut { 1.0 } else { 0.0 }),
  }
}

// Two taut legs can swing in a circle around the line between their anchors, and rest at its
// bottom. Returns none if they don't meet, or if one of them would have to push.
fn on_two_legs(legs: [Leg], first: Int, second: Int) -> Rest? {
  (a, b) = (legs[first], legs[second])

  // Measured from the far anchor, a much shorter leg would be lost in the rounding.
  if a.length > b.length { return on_two_legs(legs, second, first) }

  span = b.anchor - a.anchor
  along = (1.0 + (a.length * a.length - b.length * b.length) / span.length_squared()) / 2.0
  radius_squared = a.length * a.length - along * along * span.length_squared()
  if radius_squared < 0.0 { return none }

  to_bottom = span.cross(down).cross(span).normalize() else panic("the anchors aren't in line")
  offset = span * along + to_bottom * radius_squared.sqrt()
  weight = offset.xy().dot(span.xy()) / span.xy().length_squared()
  if not (0.0 <= weight <= 1.0) { return none }

  var weights = List.filled(legs.size, 0.0)
  weights[first] = 1.0 - weight
  weights[second] = weight
  Rest { apex: a.anchor + offset, weights }
}

// This is for legs of which none can be slack. Returns none if they don't meet.
fn on_three_legs(a: Leg, b: Leg, c: Leg) -> Rest? {
  apex = try lower_meeting_point(a, b, c)
  (to_a, to_b, to_c) = ((a.anchor - apex).xy(), (b.anchor - apex).xy(), (c.anchor - apex).xy())
  areas = [to_b.cross(to_c), to_c.cross(to_a), to_a.cross(to_b)]
  whole = areas[0] + areas[1] + areas[2]

  // Only rounding can make a weight negative, since that leg would have been found slack.
  Rest { apex, weights: areas.map(area => max(area / whole, 0.0)) }
}

// Three taut legs meet at two points, which mirror each other in the plane of the anchors. Newton's
// method never crosses that plane, so it finds the lower point if it starts below.
fn lower_meeting_point(a: Leg, b: Leg, c: Leg) -> Vector? {
  normal = (b.anchor - a.anchor).cross(c.anchor - a.anchor).normalize()
    else panic("the anchors aren't in line")
  var point = a.anchor + normal * if normal.z < 0.0 { a.length } else { -a.length }
  for _ in 0..max_steps {
    [x, y, z] = Dual.variables([point.x, point.y, point.z])
    at = vec3(x, y, z)
    (p, q, r) = (overreach(a, at), overreach(b, at), overreach(c, at))
    slopes = Mat3 {
      x: vec3(p.d[0], q.d[0], r.d[0]),
      y: vec3(p.d[1], q.d[1], r.d[1]),
      z: vec3(p.d[2], q.d[2], r.d[2]),
    }

    step = (try slopes.inverse()).apply(vec3(p.v, q.v, r.v))
    point -= step
    if step.length() < last_step { return point }
  }

  none
}

// How far a point is past the end of a leg, as a difference of squares. It's 0 where the leg is
// taut.
fn overreach(leg: Leg, point: Vec3<Dual<F64, 3>>) -> Dual<F64, 3> {
  offset = vec3(point.x - leg.anchor.x, point.y - leg.anchor.y, point.z - leg.anchor.z)
  offset.length_squared() - leg.length * leg.length
}
