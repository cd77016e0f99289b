// Where each leg meets its beam. Apart from a named spot's distance, all of this is seen from
// above. It's exact until a Spot is made.
import ./geometry { is_distance }
import ./rig { Beam, Fraction, Site, Spot, is_along }

// What a bridle names for one leg: a beam to find a spot on, or a spot that's already fixed.
pub type Target = beam(Beam) | spot(Spot)

// An offset as it's seen from above.
data Arrow { x: i128, y: i128 }

fn arrow(from: Site, to: Site) -> Arrow { Arrow { x: to.x - from.x, y: to.y - from.y } }

fn Arrow.dot(self, other: Arrow) -> i128 { @x * other.x + @y * other.y }

fn Arrow.cross(self, other: Arrow) -> i128 { @x * other.y - @y * other.x }

// Returns the beam's length, slope included, to the nearest millimeter.
pub fn length_of(beam: Beam) -> Int { geometry.distance(beam.from, beam.to) }

// Returns the spot that's `along` millimeters from a straight beam's first end.
pub fn named_spot(name: Str, beam: Beam, along: Int) -> Spot {
  require beam.is_straight() and 0 <= along <= length_of(beam)
  claim result.name() == name and result.beam == beam
  claim any way: Fraction {
    way.part == along
      and is_distance(Int(way.whole), beam.from, beam.to)
      and is_along(result.at, beam, way)
  }

  Spot(beam, Fraction { part: along, whole: length_of(beam) }, own_name: name)
}

// Returns the spot for each leg of a bridle whose apex is wanted at `apex`.
pub fn find_spots(apex: Site, targets: [Target]) -> List<Spot> {
  // Each leg goes to its own beam, and one to a named spot goes there, wherever the apex is.
  claim result.size == targets.size and every leg, target in targets {
    match target {
      :beam(beam) => result[leg].beam == beam and result[leg].own_name is none
      :spot(spot) => result[leg] == spot
    }
  }

  if targets is [first, second] {
    if second is :beam(beam) and crossing(beam, heading(first, apex), apex) is some(way) {
      return [nearest_spot(first, apex), Spot(beam, way)]
    }

    if first is :beam(beam) and crossing(beam, heading(second, apex), apex) is some(way) {
      return [Spot(beam, way), nearest_spot(second, apex)]
    }
  }

  targets.map(target => nearest_spot(target, apex))
}

fn nearest_spot(target: Target, apex: Site) -> Spot {
  match target {
    :beam(beam) => Spot(beam, nearest(beam, apex))
    :spot(spot) => spot
  }
}

// Returns how far along the beam its nearest spot to the apex is.
fn nearest(beam: Beam, apex: Site) -> Fraction {
  run = arrow(beam.from, beam.to)
  whole = run.dot(run)
  if whole == 0 { return Fraction { part: 0, whole: 1 } }

  Fraction { part: arrow(beam.from, apex).dot(run).clamp(0, whole), whole }
}

// Returns the direction to the apex from the target's nearest spot. From a beam it's scaled up to
// whole numbers, since rounding that spot would turn the line. A named spot is already rounded.
fn heading(target: Target, apex: Site) -> Arrow {
  match target {
    :spot(spot) => arrow(spot.at, apex)
    :beam(beam) => {
      (run, to_apex) = (arrow(beam.from, beam.to), arrow(beam.from, apex))
      Fraction { part, whole } = nearest(beam, apex)
      Arrow { x: to_apex.x * whole - run.x * part, y: to_apex.y * whole - run.y * part }
    }
  }
}

// Returns how far along the beam it's crossed by a line that goes on from the apex. There's no
// single crossing if the beam is a point, or if the line has no direction or has the beam's.
fn crossing(beam: Beam, direction: Arrow, apex: Site) -> Fraction? {
  (run, to_apex) = (arrow(beam.from, beam.to), arrow(beam.from, apex))
  turn = run.cross(direction)
  (part, whole) = (to_apex.cross(direction) * turn.sign(), turn.abs())
  is_behind = to_apex.cross(run) * turn.sign() < 0
  if whole == 0 or is_behind or not (0 <= part <= whole) { return none }

  Fraction { part, whole }
}
