// Where a bridle hangs, in whole numbers. The solver in hang.stet works in floats, and isn't
// proved, so its answer is only used if it meets the conditions of a load at rest, which are tested
// exactly.
import ./geometry { vector }
import ./hang
import ./rig { Point, Spot, Spots }

// Lengths here are in picometers, which keeps about as many digits as the solver has.
pub const millimeter = 1_000_000_000

// The solver's answer may be off by this much.
pub const micron = millimeter / 1000

// A leg that carries the whole load has about this pull factor.
pub const whole_factor = 1 << 48

const max_span = 9 * rig.max_reach * millimeter

pub type Span = Int where -max_span <= it <= max_span
pub type PullFactor = Int where 0 <= it <= 2 * whole_factor

pub data Offset { x: Span, y: Span, z: Span }

// A leg as it hangs. It pulls on the apex with a force that's in proportion to `pull_factor` times
// `to_beam`, so a slack leg's factor is 0.
pub data Strand { to_beam: Offset, length: Span, pull_factor: PullFactor }

// `apex` is measured from the origin, and `spread` is the widest angle between two legs, in
// degrees.
pub data Balance { apex: Offset, spread: F64, strands: List<Strand> }

pub type Failure = too_short | unsolved

// Whether `length` is no more than a micron short of the root of `squared`.
spec fn reaches(length: Int, squared: Int) -> Bool {
  squared <= (length + micron) * (length + micron)
}

// Whether `length` is within a micron of the root of `squared`.
spec fn is_root(length: Int, squared: Int) -> Bool {
  length >= 0 and reaches(length, squared) and (length - micron) * (length - micron) <= squared
}

// Whether a leg of the right length reaches from the apex to its beam, and only pulls if it's taut.
spec fn is_strung(strand: Strand, apex: Offset, spot: Point, squared_length: Int) -> Bool {
  Offset { x, y, z } = strand.to_beam
  (apex.x + x, apex.y + y, apex.z + z)
      == (spot.x * millimeter, spot.y * millimeter, spot.z * millimeter)
    and is_root(strand.length, squared_length * millimeter * millimeter)
    and reaches(strand.length, x * x + y * y + z * z)
    and (strand.pull_factor == 0 or is_root(strand.length, x * x + y * y + z * z))
}

// Whether some leg pulls, the sideways pulls cancel, and what's left isn't downward, all to within
// a micron of the apex.
spec fn pulls_cancel(strands: [Strand]) -> Bool {
  factors = strands.sum(strand => strand.pull_factor)
  factors > 0
    and strands.sum(strand => strand.pull_factor * strand.to_beam.x).abs() <= factors * micron
    and strands.sum(strand => strand.pull_factor * strand.to_beam.y).abs() <= factors * micron
    and strands.sum(strand => strand.pull_factor * strand.to_beam.z) >= -factors * micron
}

// Whether this is how a load hangs from `spots`. `squares` has the square of each leg's length in
// millimeters, since a leg as it's drawn isn't a whole number of them.
pub spec fn Balance.is_at_rest(self, spots: [Spot], squares: [Int]) -> Bool {
  @strands.size == spots.size
    and squares.size == spots.size
    and (every at, strand in @strands { is_strung(strand, @apex, spots[at].at, squares[at]) })
    and pulls_cancel(@strands)
}

// The spots mustn't be in line, seen from above.
pub fn find(spots: Spots, squares: [Int]) -> Balance fails Failure {
  require squares.size == spots.size
  claim if succeeds { result.is_at_rest(spots, squares) }

  legs = List.filled_by(spots.size, at => hang.Leg {
    anchor: vector(spots[at].at),
    length: F64(squares[at]).sqrt(),
  })

  rest = hang.settle(legs) else fail Failure.too_short
  apex = Offset { x: span(rest.apex.x), y: span(rest.apex.y), z: span(rest.apex.z) }
  var strands = List<Strand>()
  for at, spot in spots {
    // A taut leg that hangs straight down is as long as its drop. If the two were rounded apart, it
    // could seem to carry more than the whole load.
    to_beam = apex.to(spot.at)
    is_plumb = to_beam.x == 0 and to_beam.y == 0 and rest.weights[at] > 0.0
    strands.push(Strand {
      to_beam,
      length: if is_plumb { to_beam.z } else { span(legs[at].length) },
      pull_factor: (rest.weights[at] * F64(whole_factor)).round().to_int(0, 2 * whole_factor)
        else fail Failure.unsolved,
    })
  }

  balance = Balance { apex, spread: geometry.spread(rest.apex, spots), strands }
  if not balance.passes_check(spots, squares) { fail Failure.unsolved }
  balance
}

// It leaves room to measure from there to any spot, however wrong the solver is.
fn span(millimeters: F64) -> Span {
  limit = max_span - rig.max_reach * millimeter
  (millimeters * F64(millimeter)).round().to_int(-limit, limit) else fail Failure.unsolved
}

pub fn Offset.to(self, point: Point) -> Offset {
  Offset {
    x: point.x * millimeter - @x,
    y: point.y * millimeter - @y,
    z: point.z * millimeter - @z,
  }
}

pub fn Offset.squared(self) -> i128 { i128(@x) * @x + i128(@y) * @y + i128(@z) * @z }

// Whether `point` is within half a millimeter of `apex`, along each axis.
pub spec fn is_nearest(point: Point, apex: Offset) -> Bool {
  (point.x * millimeter - apex.x).abs() <= millimeter / 2
    and (point.y * millimeter - apex.y).abs() <= millimeter / 2
    and (point.z * millimeter - apex.z).abs() <= millimeter / 2
}

pub fn Offset.nearest_point(self) -> Point {
  claim is_nearest(result, self)

  Point { x: nearest(@x), y: nearest(@y), z: nearest(@z) }
}

fn nearest(span: Span) -> Int { (span + span.sign() * (millimeter / 2)) / millimeter }

fn Balance.passes_check(self, spots: Spots, squares: [Int]) -> Bool {
  require @strands.size == spots.size and squares.size == spots.size
  claim result == @is_at_rest(spots, squares)

  var factors: i128 = 0, x: i128 = 0, y: i128 = 0, z: i128 = 0
  for at, strand in @strands {
    (longest, shortest) = (i128(strand.length) + micron, i128(strand.length) - micron)
    (most, least) = (longest * longest, shortest * shortest)
    wanted = i128(squares[at]) * millimeter * millimeter
    reach = strand.to_beam.squared()
    if strand.to_beam != @apex.to(spots[at].at) or strand.length < 0 { return false }
    if not (least <= wanted <= most) { return false }
    if reach > most or (strand.pull_factor > 0 and reach < least) { return false }

    factors += strand.pull_factor
    x += i128(strand.pull_factor) * strand.to_beam.x
    y += i128(strand.pull_factor) * strand.to_beam.y
    z += i128(strand.pull_factor) * strand.to_beam.z
  }

  factors > 0
    and x.abs() <= factors * micron
    and y.abs() <= factors * micron
    and z >= -factors * micron
}
