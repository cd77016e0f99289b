// Short ways for tests to write the parts of a rig.
import ./rig { Beam, Bridle, Kind, Point }

pub fn point(x: Int, y: Int, z: Int) -> Point { Point { x, y, z } }

// Returns beam points named A, B and C.
pub fn beams_at(points: [(Int, Int, Int)]) -> List<Beam> {
  List.filled_by(points.size, index => {
    (x, y, z) = points[index]
    Beam { name: ["A", "B", "C"][index], at: point(x, y, z) }
  })
}

// Returns stock from each kind's length, count and rating.
pub fn stock_of(kinds: [(Int, Int, Int)]) -> List<Kind> {
  kinds.map(((length, count, rating)) => Kind { name: "s{length}", length, count, rating })
}

// Returns a bridle whose apex is wanted at the origin.
pub fn bridle_to(points: [(Int, Int, Int)], load: Int = 1000) -> Bridle {
  Bridle { name: "M", apex: point(0, 0, 0), load, beams: beams_at(points) }
}
