// Short ways for tests to write points and beams.
import ./rig { Beam, Point }

pub fn point(x: Int, y: Int, z: Int) -> Point { Point { x, y, z } }

// Returns beam points named A, B and C.
pub fn beams_at(points: [(Int, Int, Int)]) -> List<Beam> {
  List.filled_by(points.size, index => {
    (x, y, z) = points[index]
    Beam { name: ["A", "B", "C"][index], at: point(x, y, z) }
  })
}
