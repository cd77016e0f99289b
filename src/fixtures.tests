// Short ways for tests to write the parts of a rig.
import random
import ./rig { Beam, Bridle, Fraction, Kind, Point, Spot, Weight }

pub fn point(x: Int, y: Int, z: Int) -> Point { Point { x, y, z } }

pub fn point_beam(name: Str, at: Point) -> Beam { Beam { name, from: at, to: at } }

pub fn straight_beam(from: (Int, Int, Int), to: (Int, Int, Int)) -> Beam {
  Beam { name: "S", from: point(from.0, from.1, from.2), to: point(to.0, to.1, to.2) }
}

// Returns the one spot of a beam that's a point.
pub fn spot_at(name: Str, at: Point) -> Spot {
  Spot(point_beam(name, at), Fraction { part: 0, whole: 1 })
}

// Returns spots named A, B and C.
pub fn spots_at(points: [(Int, Int, Int)]) -> List<Spot> {
  List.filled_by(points.size, index => {
    (x, y, z) = points[index]
    spot_at(["A", "B", "C"][index], point(x, y, z))
  })
}

// Returns stock from each kind's length, count and rating.
pub fn stock_of(kinds: [(Int, Int, Int)]) -> List<Kind> {
  kinds.map(((length, count, rating)) => Kind { name: "s{length}", length, count, rating })
}

// Returns how many of each kind are free before any is used.
pub fn all_of(stock: [Kind]) -> List<Int> { stock.map(kind => Int(kind.count)) }

// Returns a bridle whose apex is wanted at the origin.
pub fn bridle_to(points: [(Int, Int, Int)], load: Int = 1000) -> Bridle {
  Bridle { name: "M", apex: point(0, 0, 0), load, spots: spots_at(points) }
}

// Its legs are 5000 mm long, and carry 625 kg.
pub fn even_bridle() -> Bridle { bridle_to([(-3000, 0, 4000), (3000, 0, 4000)]) }

// Returns the bridle with these ratings on its first beams, which have to be points.
pub fn with_ratings(bridle: Bridle, ratings: [Weight]) -> Bridle {
  var spots = copy bridle.spots
  for leg, rating in ratings {
    spots[leg] = Spot(Beam { ..spots[leg].beam, rating }, Fraction { part: 0, whole: 1 })
  }

  Bridle { ..bridle, spots }
}

// Returns a bridle of an arena's size. Some are too wide, or can't hang where they're wanted.
pub fn random_bridle(edit rng: random.Rng) -> Bridle {
  (x, y, drop) = (rng.below(5000), rng.below(5000), 1000 + rng.below(8000))
  var points: List<(Int, Int, Int)> = [(x, y, drop + rng.below(2000))]
  if rng.below(2) == 0 {
    points.push((-x / 2, -y / 2, drop))
  } else {
    points.push((-rng.below(5000), rng.below(2000), drop))
    points.push((rng.below(2000), -rng.below(5000), drop + rng.below(2000)))
  }

  bridle_to(points, load: 1 + rng.below(2500))
}
