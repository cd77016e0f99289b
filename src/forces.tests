import vectors { vec3 }
import ./balance { Offset, millimeter, whole_share }
import ./hang

fn scaled(number: F64, scale: Int) -> Int {
  (number * F64(scale)).round().to_int() else panic("it's finite")
}

// Returns each leg's tension and upward pull, for an apex at the origin.
fn forces_to(anchors: [(F64, F64, F64)], load: Weight) -> List<(Int, Int)> {
  legs =
    anchors.map(((x, y, z)) => hang.Leg { anchor: vec3(x, y, z), length: vec3(x, y, z).length() })
  rest = hang.settle(legs) else panic("the legs meet at the origin")
  strands = List.filled_by(legs.size, at => {
    (x, y, z) = anchors[at]
    Strand {
      to_beam: Offset {
        x: scaled(x, millimeter),
        y: scaled(y, millimeter),
        z: scaled(z, millimeter),
      },
      length: scaled(legs[at].length, millimeter),
      share: scaled(rest.weights[at], whole_share),
    }
  })

  in_legs(strands, load).map(force => (force.tension, force.upward))
}

test "an even bridle matches the rigger's table" {
  // At 60, 90 and 120 degrees, each leg carries 0.577, 0.707 and 1 times the load.
  root_3 = F64(3).sqrt()
  expect forces_to([(-1.0, 0.0, root_3), (1.0, 0.0, root_3)], 1000) == [(578, 500), (578, 500)]
  expect forces_to([(-1.0, 0.0, 1.0), (1.0, 0.0, 1.0)], 1000) == [(708, 500), (708, 500)]
  expect forces_to([(-root_3, 0.0, 1.0), (root_3, 0.0, 1.0)], 1000) == [(1000, 500), (1000, 500)]
}

test "the steeper leg carries more" {
  expect forces_to([(-3.0, 0.0, 4.0), (4.0, 0.0, 3.0)], 1000) == [(800, 640), (600, 360)]
}

test "a leg that's straight up carries it all" {
  expect forces_to([(0.0, 0.0, 4.0), (4.0, 0.0, 3.0)], 1000) == [(1000, 1000), (0, 0)]
  expect forces_to([(4.0, 0.0, 3.0), (0.0, 0.0, 4.0)], 1000) == [(0, 0), (1000, 1000)]
}

test "three legs share a load that doesn't divide evenly" {
  expect forces_to([(3.0, 0.0, 4.0), (-3.0, 4.0, 4.0), (0.0, -4.0, 4.0)], 1000)
    == [(417, 333), (534, 334), (472, 333)]
}
