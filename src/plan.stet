// Plans one bridle: checks the drawing, picks its pieces, and checks what they'd build.
import ./build { Built, Leg, is_made_of, is_safe }
import ./drawing
import ./geometry { is_distance, is_over_120 }
import ./makeup { Need, Table }
import ./picker { Counts, Shortage }
import ./refusal { Fault, Refusal }
import ./rig { Bridle, Kind, Tolerance }

// The stock, how many of each kind are still free, and how far off a leg may be.
pub data Supply { stock: [Kind], left: [Int], tolerance: Tolerance }

// Every rule about a single bridle.
pub spec fn is_sound(built: Built, bridle: Bridle, stock: [Kind], tolerance: Int) -> Bool {
  not is_over_120(bridle.apex, bridle.beams)
    and is_safe(built, bridle)
    and every at, leg in built.legs {
      is_distance(leg.needed, bridle.apex, bridle.beams[at].at)
        and is_made_of(leg, stock)
        and (leg.length - leg.needed).abs() <= tolerance
    }
}

// Fails with a Refusal.
pub fn plan_bridle(bridle: Bridle, supply: Supply) -> Built {
  claim if succeeds { is_sound(result, bridle, supply.stock, supply.tolerance) }

  needs = drawing.needs(bridle, supply.tolerance)
  fit(bridle, supply, needs) catch Refusal.as_built(fault) {
    // Short pieces flatten a bridle, so it may be sound if no leg is short. If not, the first
    // fault says more than the second would.
    none_short = needs.map(need => Need { ..need, shortest: need.length })
    fit(bridle, supply, none_short) catch _ { fail Refusal.as_built(fault) }
  }
}

// Builds the bridle from the best pieces. While that overloads a leg, it tries stronger ones.
fn fit(bridle: Bridle, supply: Supply, drawn: [Need]) -> Built {
  claim if succeeds { is_safe(result, bridle) and meet(result.legs, drawn, supply) }

  var needs = copy drawn, overload: Fault? = none
  loop {
    counts = picker.pick(supply.stock, supply.left, needs) catch shortage {
      fail if overload is some(fault) {
        Refusal.as_built(fault)
      } else {
        explain(shortage, supply, needs)
      }
    }

    return build.hang_up(bridle, checked_legs(counts, drawn, supply)) catch fault {
      :over_rating(leg, tension) = fault else fail Refusal.as_built(fault)

      // This rules out the leg's weakest kind of piece, so the loop ends.
      needs[leg].tension = tension
      overload = fault
      continue
    }
  }
}

spec fn meet(legs: [Leg], needs: [Need], supply: Supply) -> Bool {
  legs.size == needs.size and every at, leg in legs {
    leg.needed == needs[at].length
      and is_made_of(leg, supply.stock)
      and (leg.length - leg.needed).abs() <= supply.tolerance
  }
}

// The picker's search isn't proved, so this adds up its answer again.
fn checked_legs(counts: Counts, needs: [Need], supply: Supply) -> List<Leg> {
  claim meet(result, needs, supply)

  var legs = List<Leg>()
  for at, need in needs {
    leg = Leg(supply.stock, counts[at], need.length)
    if (leg.length - leg.needed).abs() > supply.tolerance { panic("a leg is out of tolerance") }
    legs.push(leg)
  }

  legs
}

fn explain(shortage: Shortage, supply: Supply, needs: [Need]) -> Refusal {
  match shortage {
    :no_makeup(leg) => {
      unloaded = Table(supply.stock, supply.left, Need { ..needs[leg], tension: 0 })
      if unloaded.least_cost() is none {
        :no_makeup(leg, needs[leg].length)
      } else {
        :over_rating(leg, needs[leg].tension)
      }
    }
    :too_few => :too_few_pieces
    :gave_up => :gave_up
  }
}
