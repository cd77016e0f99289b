// Where each leg meets its beam. All of this is seen from above, and is exact until a Spot is made.
import ./rig { Beam, Fraction, Site, Spot }

// An offset as it's seen from above.
data Arrow { x: i128, y: i128 }

fn arrow(from: Site, to: Site) -> Arrow { Arrow { x: to.x - from.x, y: to.y - from.y } }

fn Arrow.dot(self, other: Arrow) -> i128 { @x * other.x + @y * other.y }

// Returns the spot for each leg of a bridle whose apex is wanted at `apex`.
pub fn find_spots(apex: Site, beams: [Beam]) -> List<Spot> {
  claim result.map(spot => spot.beam) == beams

  beams.map(beam => Spot(beam, nearest(beam, apex)))
}

// Returns how far along the beam its nearest spot to the apex is.
fn nearest(beam: Beam, apex: Site) -> Fraction {
  run = arrow(beam.from, beam.to)
  whole = run.dot(run)
  if whole == 0 { return Fraction { part: 0, whole: 1 } }

  Fraction { part: arrow(beam.from, apex).dot(run).clamp(0, whole), whole }
}
