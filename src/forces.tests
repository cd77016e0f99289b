import vectors { vec3 }
import ./balance { millimeter, whole_factor }
import ./hang

fn scaled(number: F64, scale: Int) -> Int {
  (number * F64(scale)).round().to_int() else panic("it's finite")
}

// Returns the legs from an apex at the origin.
fn strands_to(anchors: [(F64, F64, F64)]) -> List<Strand> {
  legs =
    anchors.map(((x, y, z)) => hang.Leg { anchor: vec3(x, y, z), length: vec3(x, y, z).length() })
  rest = hang.settle(legs) else panic("the legs meet at the origin")
  List.filled_by(legs.size, at => {
    (x, y, z) = anchors[at]
    Strand {
      to_beam: Offset {
        x: scaled(x, millimeter),
        y: scaled(y, millimeter),
        z: scaled(z, millimeter),
      },
      length: scaled(legs[at].length, millimeter),
      pull_factor: scaled(rest.weights[at], whole_factor),
    }
  })
}

// Returns each leg's tension and upward pull.
fn forces_to(anchors: [(F64, F64, F64)], load: Weight) -> List<(Int, Int)> {
  in_legs(strands_to(anchors), load).map(force => (force.tension, force.upward))
}

fn sideways_to(anchors: [(F64, F64, F64)], load: Weight) -> List<Int> {
  List.filled_by(anchors.size, leg => sideways(strands_to(anchors), leg, load))
}

test "an even bridle matches the rigger's table" {
  // At 60, 90 and 120 degrees, each leg carries 0.577, 0.707 and 1 times the load.
  root_3 = F64(3).sqrt()
  expect forces_to([(-1.0, 0.0, root_3), (1.0, 0.0, root_3)], 1000) == [(578, 500), (578, 500)]
  expect forces_to([(-1.0, 0.0, 1.0), (1.0, 0.0, 1.0)], 1000) == [(708, 500), (708, 500)]
  expect forces_to([(-root_3, 0.0, 1.0), (root_3, 0.0, 1.0)], 1000) == [(1000, 500), (1000, 500)]
}

test "the steeper leg carries more" {
  expect forces_to([(-3.0, 0.0, 4.0), (4.0, 0.0, 3.0)], 1000) == [(800, 640), (600, 360)]
}

test "a leg that's straight up carries it all" {
  expect forces_to([(0.0, 0.0, 4.0), (4.0, 0.0, 3.0)], 1000) == [(1000, 1000), (0, 0)]
  expect forces_to([(4.0, 0.0, 3.0), (0.0, 0.0, 4.0)], 1000) == [(0, 0), (1000, 1000)]
}

test "three legs share a load that doesn't divide evenly" {
  expect forces_to([(3.0, 0.0, 4.0), (-3.0, 4.0, 4.0), (0.0, -4.0, 4.0)], 1000)
    == [(417, 333), (534, 334), (472, 333)]
}

test "a sideways pull is rounded up, unless it's a whole number" {
  size = each(1.0, 1000.0, 100_000.0)
  anchors = [(-3.0 * size, 0.0, 4.0 * size), (3.0 * size, 0.0, 4.0 * size)]
  expect sideways_to(anchors, 1000) == [375, 375]
  expect sideways_to(anchors, 1001) == [376, 376]
  expect sideways_to(anchors, 1_000_000) == [375_000, 375_000]
}

test "a sideways pull counts both directions, and a leg that's slack or straight up has none" {
  expect sideways_to([(3.0, 0.0, 4.0), (-3.0, 4.0, 4.0), (0.0, -4.0, 4.0)], 1000) == [250, 417, 334]
  expect sideways_to([(0.0, 0.0, 4.0), (4.0, 0.0, 3.0)], 1000) == [0, 0]
}
