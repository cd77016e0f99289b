// What each leg carries, in whole kilograms.
import ./hang { Leg, Rest }
import ./rig { Weight }

// A tension is rounded up, but not by float rounding alone: 500.0000001 kg is 500 kg.
const tension_error = 1e-6

// `upward` is the part of the tension that holds up the load.
pub data Force { tension: Int, upward: Int }

pub spec fn hold_up(forces: [Force], load: Int) -> Bool {
  forces.sum(force => force.upward) == load
    and every force in forces { 0 <= force.upward <= force.tension }
}

// Returns the force in each leg. The apex has to be below every anchor.
pub fn in_legs(legs: [Leg], rest: Rest, load: Weight) -> List<Force> {
  require legs.size > 0
  claim result.size == legs.size
  claim hold_up(result, load)

  lifts = List.filled_by(legs.size, at => rest.weights[at] * (legs[at].anchor.z - rest.apex.z))
  scale = F64(load) / lifts.sum()
  var forces = List<Force>(), exact_held = 0.0, held = 0
  for at, leg in legs {
    invariant forces.size == at and hold_up(forces, held) and 0 <= held <= load

    // Rounding the running total, and not each pull, keeps the pulls adding up to the load.
    exact_held += lifts[at] * scale
    now_held = if at == legs.size - 1 {
      load
    } else {
      exact_held.round().to_int(held, load) else panic("no leg pulls down")
    }

    upward = now_held - held
    tension = (rest.weights[at] * leg.length * scale - tension_error).ceil().to_int()
      else panic("the apex is below the anchors")
    forces.push(Force { tension: max(tension, upward), upward })
    held = now_held
  }

  forces
}
