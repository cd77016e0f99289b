// What a rigger enters: the stock, the beam points and the bridles to hang from them. Lengths are
// whole millimeters, weights are whole kilograms, and z points up.

// The ranges are far beyond any arena. They keep the arithmetic on angles exact.
pub const max_reach = 500_000
pub const max_amount = 1_000_000

// This is wider than a Site, since a bridle with long pieces hangs lower than it was drawn.
pub type Coordinate = Int where -10 * max_reach <= it <= 10 * max_reach

pub data Point { x: Coordinate, y: Coordinate, z: Coordinate }

// A point that a rigger may enter.
pub type Site = Point
  where it.x.abs() <= max_reach and it.y.abs() <= max_reach and it.z.abs() <= max_reach

pub type Length = Int where 1 <= it <= max_amount
pub type Tolerance = Int where 0 <= it <= max_amount
pub type Weight = Int where 1 <= it <= max_amount
pub type Count = Int where 0 <= it <= max_amount

// One kind of steel or sling. `rating` is its working load limit.
pub data Kind { name: Text, length: Length, count: Count, rating: Weight }

// Where a leg meets the roof, which is also called its beam point.
pub data Spot { name: Text, at: Site }

// A bridle has one leg for each of its spots. With just one, it's a dead hang.
pub type Spots = List<Spot> where 1 <= it.size <= 3

pub data Bridle { name: Text, apex: Site, load: Weight, spots: Spots }

pub data Rig {
  tolerance: Tolerance,
  apex_tolerance: Tolerance? = none,
  stock: List<Kind>,
  bridles: List<Bridle>,
}

// How far an apex may hang from where it's wanted.
pub fn Rig.apex_limit(self) -> Int { @apex_tolerance else max(2 * @tolerance, 25) }

pub Point is Shown {
  fn text(self) -> Text { "{@x} {@y} {@z}" }
}
