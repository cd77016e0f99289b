// What a rigger enters: the stock, the beams and the bridles to hang from them. Lengths are
// whole millimeters, weights are whole kilograms, and z points up.

// The ranges are far beyond any arena. They keep the arithmetic on angles exact.
pub const max_reach = 500_000
pub const max_amount = 1_000_000

// This is wider than a Site, since a bridle with long pieces hangs lower than it was drawn.
pub type Coordinate = Int where -10 * max_reach <= it <= 10 * max_reach

pub data Point { x: Coordinate, y: Coordinate, z: Coordinate }

// A point that a rigger may enter.
pub type Site = Point
  where it.x.abs() <= max_reach and it.y.abs() <= max_reach and it.z.abs() <= max_reach

pub type Length = Int where 1 <= it <= max_amount
pub type Tolerance = Int where 0 <= it <= max_amount
pub type Weight = Int where 1 <= it <= max_amount
pub type Count = Int where 0 <= it <= max_amount

// One kind of steel or sling. `rating` is its working load limit.
pub data Kind { name: Text, length: Length, count: Count, rating: Weight }

// A straight beam, or a point, whose ends are the same. `rating` is the most that it may carry.
pub data Beam { name: Text, from: Site, to: Site, rating: Weight? = none }

pub fn Beam.is_straight(self) -> Bool { @from != @to }

// How much of the way from a beam's first end to its second.
pub data Fraction { part: i128, whole: i128 } where 0 <= part <= whole and whole > 0

// Where a leg meets its beam. Only a named spot has `own_name`.
pub type Spot { pub readonly beam: Beam, pub readonly at: Site, pub readonly own_name: Text? }
  // No leg can go anywhere but to its beam, to the nearest millimeter.
  claim any way: Fraction { is_along(@at, @beam, way) }

pub spec fn is_along(at: Point, beam: Beam, way: Fraction) -> Bool {
  is_rounded(at.x, beam.from.x, beam.to.x, way)
    and is_rounded(at.y, beam.from.y, beam.to.y, way)
    and is_rounded(at.z, beam.from.z, beam.to.z, way)
}

// Whether `value` is the nearest whole number to the one that's `way` from `from` to `to`. Halves
// go upward.
spec fn is_rounded(value: Int, from: Int, to: Int, way: Fraction) -> Bool {
  exact = from * (way.whole - way.part) + to * way.part
  -way.whole < 2 * (value * way.whole - exact) <= way.whole
}

pub fn Spot.new(take beam: Beam, way: Fraction, take own_name: Text? = none) -> Spot {
  claim result.beam == old beam and is_along(result.at, result.beam, way)
  claim result.own_name == old own_name

  at = Point {
    x: between(beam.from.x, beam.to.x, way),
    y: between(beam.from.y, beam.to.y, way),
    z: between(beam.from.z, beam.to.z, way),
  }

  Spot { beam, at, own_name }
}

// What a leg to this spot goes by.
pub fn Spot.name(self) -> Str { @own_name else @beam.name }

fn between(from: Coordinate, to: Coordinate, way: Fraction) -> Int {
  claim is_rounded(result, from, to, way)

  from + Int((2 * way.part * (to - from) + way.whole).floor_div(2 * way.whole))
}

// A bridle has one leg for each of its spots. With just one, it's a dead hang.
pub type Spots = List<Spot> where 1 <= it.size <= 3

pub data Bridle { name: Text, apex: Site, load: Weight, spots: Spots }

pub data Rig {
  tolerance: Tolerance,
  apex_tolerance: Tolerance? = none,
  stock: List<Kind>,
  beams: List<Beam> = [],
  bridles: List<Bridle>,
}

// How far an apex may hang from where it's wanted.
pub fn Rig.apex_limit(self) -> Int { @apex_tolerance else max(2 * @tolerance, 25) }

pub Point is Shown {
  fn text(self) -> Text { "{@x} {@y} {@z}" }
}
