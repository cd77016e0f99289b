// Where each leg meets its beam. All of this is seen from above, and is exact until a Spot is made.
import ./rig { Beam, Fraction, Site, Spot }

// An offset as it's seen from above.
data Arrow { x: i128, y: i128 }

fn arrow(from: Site, to: Site) -> Arrow { Arrow { x: to.x - from.x, y: to.y - from.y } }

fn Arrow.dot(self, other: Arrow) -> i128 { @x * other.x + @y * other.y }

fn Arrow.cross(self, other: Arrow) -> i128 { @x * other.y - @y * other.x }

// Returns the spot for each leg of a bridle whose apex is wanted at `apex`.
pub fn find_spots(apex: Site, beams: [Beam]) -> List<Spot> {
  claim result.map(spot => spot.beam) == beams

  if beams is [first, second] {
    (near_first, near_second) = (nearest(first, apex), nearest(second, apex))
    if crossing(second, heading(first, near_first, apex), apex) is some(way) {
      return [Spot(first, near_first), Spot(second, way)]
    }

    if crossing(first, heading(second, near_second, apex), apex) is some(way) {
      return [Spot(first, way), Spot(second, near_second)]
    }
  }

  beams.map(beam => Spot(beam, nearest(beam, apex)))
}

// Returns how far along the beam its nearest spot to the apex is.
fn nearest(beam: Beam, apex: Site) -> Fraction {
  run = arrow(beam.from, beam.to)
  whole = run.dot(run)
  if whole == 0 { return Fraction { part: 0, whole: 1 } }

  Fraction { part: arrow(beam.from, apex).dot(run).clamp(0, whole), whole }
}

// Returns the direction to the apex from the spot that's `way` along the beam. It's scaled up to
// whole numbers, since rounding that spot would turn the line.
fn heading(beam: Beam, way: Fraction, apex: Site) -> Arrow {
  (run, to_apex) = (arrow(beam.from, beam.to), arrow(beam.from, apex))
  Arrow { x: to_apex.x * way.whole - run.x * way.part, y: to_apex.y * way.whole - run.y * way.part }
}

// Returns how far along the beam it's crossed by a line that goes on from the apex. There's no
// single crossing if the beam is a point, or if the line has no direction or has the beam's.
fn crossing(beam: Beam, direction: Arrow, apex: Site) -> Fraction? {
  (run, to_apex) = (arrow(beam.from, beam.to), arrow(beam.from, apex))
  turn = run.cross(direction)
  (part, whole) = (to_apex.cross(direction) * turn.sign(), turn.abs())
  is_behind = to_apex.cross(run) * turn.sign() < 0
  if whole == 0 or is_behind or not (0 <= part <= whole) { return none }

  Fraction { part, whole }
}
