// Short ways for tests to write points, beams and stock.
import ./rig { Beam, Kind, Point }

pub fn point(x: Int, y: Int, z: Int) -> Point { Point { x, y, z } }

// Returns beam points named A, B and C.
pub fn beams_at(points: [(Int, Int, Int)]) -> List<Beam> {
  List.filled_by(points.size, index => {
    (x, y, z) = points[index]
    Beam { name: ["A", "B", "C"][index], at: point(x, y, z) }
  })
}

// Returns stock from each kind's length, count and rating.
pub fn stock_of(kinds: [(Int, Int, Int)]) -> List<Kind> {
  kinds.map(((length, count, rating)) => Kind { name: "s{length}", length, count, rating })
}
