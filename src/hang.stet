// Where an apex comes to rest on legs of given lengths. Steel pulls but can't push, so that's the
// lowest point that every leg reaches, and a leg with length to spare hangs slack.
import vectors { Vec3, vec3 }

type Vector = Vec3<F64>

// A leg reaches a point that's this far past its end, in millimeters. It covers float rounding.
const reach_error = 1e-6

const down = vec3(0.0, 0.0, -1.0)

pub data Leg { anchor: Vector, length: F64 }

// Seen from above, the apex is the average of the anchors, weighted by `weights`. The sideways
// pulls cancel when each leg's tension per unit of length is in proportion to its weight. A slack
// leg's weight is 0.
pub data Rest { apex: Vector, weights: List<F64> }

// Returns none if the legs are too short to meet. The anchors mustn't be in line, seen from above.
pub fn settle(legs: [Leg]) -> Rest? {
  for first in 0..legs.size {
    rest = on_one_leg(legs, first)
    if all_reach(legs, rest.apex) { return rest }
  }

  for second in 1..legs.size {
    for first in 0..second {
      if on_two_legs(legs, first, second) is some(rest) and all_reach(legs, rest.apex) {
        return rest
      }
    }
  }

  none
}

fn all_reach(legs: [Leg], point: Vector) -> Bool {
  legs.all(leg => (leg.anchor - point).length() <= leg.length + reach_error)
}

fn on_one_leg(legs: [Leg], taut: Int) -> Rest {
  Rest {
    apex: legs[taut].anchor + down * legs[taut].length,
    weights: List.filled_by(legs.size, index => if index == taut { 1.0 } else { 0.0 }),
  }
}

// Two taut legs can swing in a circle around the line between their anchors, and rest at its
// bottom. Returns none if they don't meet, or if one of them would have to push.
fn on_two_legs(legs: [Leg], first: Int, second: Int) -> Rest? {
  (a, b) = (legs[first], legs[second])
  span = b.anchor - a.anchor
  along = (1.0 + (a.length * a.length - b.length * b.length) / span.length_squared()) / 2.0
  radius_squared = a.length * a.length - along * along * span.length_squared()
  if radius_squared < 0.0 { return none }

  to_bottom = span.cross(down).cross(span).normalize() else panic("the anchors aren't in line")
  offset = span * along + to_bottom * radius_squared.sqrt()
  weight = offset.xy().dot(span.xy()) / span.xy().length_squared()
  if not (0.0 <= weight <= 1.0) { return none }

  var weights = List.filled(legs.size, 0.0)
  weights[first] = 1.0 - weight
  weights[second] = weight
  Rest { apex: a.anchor + offset, weights }
}
