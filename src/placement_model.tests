// Where legs go, worked out slowly in exact fractions, with none of the program's own code.
import big { Integer }
import ./rig { Beam, Point }

// The point whose coordinates are `parts` divided by `whole`, which is above zero.
data Exact { parts: List<Integer>, whole: Integer }

pub fn spots(apex: Point, beams: [Beam]) -> List<Point> {
  var found = beams.map(beam => nearest(beam, apex))
  if beams.size == 2 {
    if crossing(found[0], apex, beams[1]) is some(spot) {
      found[1] = spot
    } else if crossing(found[1], apex, beams[0]) is some(spot) {
      found[0] = spot
    }
  }

  found.map(spot => Point { x: rounded(spot, 0), y: rounded(spot, 1), z: rounded(spot, 2) })
}

// Returns the point that a spot `along` millimeters from the beam's first end stands for.
pub fn named_spot(beam: Beam, along: Int) -> Point {
  spot = mix(beam, integer(length(beam) - along), integer(along))
  Point { x: rounded(spot, 0), y: rounded(spot, 1), z: rounded(spot, 2) }
}

// No whole number's root is near enough to a half for a float to round it the wrong way.
pub fn length(beam: Beam) -> Int {
  (from, to) = (beam.from, beam.to)
  squared = (to.x - from.x).pow(2) + (to.y - from.y).pow(2) + (to.z - from.z).pow(2)
  F64(squared).sqrt().round().to_int() else panic("it's in the arena")
}

fn nearest(beam: Beam, apex: Point) -> Exact {
  (from, to) = (beam.from, beam.to)
  past_from = (apex.x - from.x) * (to.x - from.x) + (apex.y - from.y) * (to.y - from.y)
  short_of_to = (apex.x - to.x) * (from.x - to.x) + (apex.y - to.y) * (from.y - to.y)
  if past_from <= 0 { return mix(beam, integer(1), integer(0)) }
  if short_of_to <= 0 { return mix(beam, integer(0), integer(1)) }
  mix(beam, integer(short_of_to), integer(past_from))
}

// The line crosses the beam once if the beam's ends aren't on the same side of it, or both on it.
fn crossing(start: Exact, apex: Point, beam: Beam) -> Exact? {
  (x, y) = offset(start, apex)
  [from_side, to_side] = [beam.from, beam.to].map(end => {
    x.mul_int(end.y - apex.y).sub(y.mul_int(end.x - apex.x))
  }) else never

  if from_side.sign() == to_side.sign() { return none }

  spot = mix(beam, to_side.abs(), from_side.abs())
  (spot_x, spot_y) = offset(spot, apex)
  if spot_x.mul(x).add(spot_y.mul(y)).sign() > 0 { none } else { spot }
}

// Returns the weighted average of the beam's ends.
fn mix(beam: Beam, from_weight: Integer, to_weight: Integer) -> Exact {
  ends = [(beam.from.x, beam.to.x), (beam.from.y, beam.to.y), (beam.from.z, beam.to.z)]
  Exact {
    parts: ends.map(((from, to)) => from_weight.mul_int(from).add(to_weight.mul_int(to))),
    whole: from_weight.add(to_weight),
  }
}

// Returns the direction from the apex to the spot.
fn offset(spot: Exact, apex: Point) -> (Integer, Integer) {
  (spot.parts[0].sub(spot.whole.mul_int(apex.x)), spot.parts[1].sub(spot.whole.mul_int(apex.y)))
}

fn rounded(spot: Exact, axis: Int) -> Int {
  part = spot.parts[axis]
  nearest_whole = part.div_rounded(spot.whole, if part.negative { :half_down } else { :half_up })
  nearest_whole?.to_int() else panic("it's on the beam")
}

fn integer(number: Int) -> Integer { Integer.from_int(number) }
