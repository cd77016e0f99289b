import random

fn leg(x: F64, y: F64, z: F64, length: F64) -> Leg { Leg { anchor: vec3(x, y, z), length } }

fn expect_rest(legs: [Leg], apex: Vector, weights: [F64]) {
  rest = settle(legs) else panic("the legs should meet")
  expect (rest.apex - apex).length() < 1e-6
  for index, weight in weights { expect (rest.weights[index] - weight).abs() < 1e-9 }
}

test "two equal legs hang midway" {
  legs = [leg(0.0, 0.0, 9000.0, 5000.0), leg(0.0, 6000.0, 9000.0, 5000.0)]
  expect_rest(legs, vec3(0.0, 3000.0, 5000.0), [0.5, 0.5])
}

test "two legs hang from beams at different heights" {
  legs = [leg(-3000.0, 0.0, 4000.0, 5000.0), leg(5000.0, 0.0, 12000.0, 13000.0)]
  expect_rest(legs, vec3(0.0, 0.0, 0.0), [0.625, 0.375])
}

test "a leg that's too long hangs slack" {
  legs = [leg(0.0, 0.0, 9000.0, 5001.0), leg(3000.0, 0.0, 9000.0, 4000.0)]
  expect_rest(legs, vec3(3000.0, 0.0, 5000.0), [0.0, 1.0])
}

test "legs that are too short don't meet" {
  expect settle([leg(0.0, 0.0, 0.0, 2999.0), leg(6000.0, 0.0, 0.0, 3000.0)]) is none
}

test "three legs meet below the beams, in whichever order they're given" {
  a = leg(3000.0, 0.0, 4000.0, 5000.0)
  b = leg(-3000.0, 4000.0, 12000.0, 13000.0)
  c = leg(0.0, -4000.0, 3000.0, 5000.0)
  third = 1.0 / 3.0
  expect_rest(each([a, b, c], [a, c, b], [c, b, a]), vec3(0.0, 0.0, 0.0), [third, third, third])
}

test "a third leg that's too long leaves the load to the other two" {
  legs = [
    leg(-3000.0, 0.0, 4000.0, 5000.0),
    leg(0.0, 3000.0, 4000.0, 5001.0),
    leg(3000.0, 0.0, 4000.0, 5000.0),
  ]
  expect_rest(legs, vec3(0.0, 0.0, 0.0), [0.5, 0.0, 0.5])
}

test "three legs may meet in pairs, and yet not all together" {
  expect settle([
    leg(-1000.0, 0.0, 0.0, 1100.0),
    leg(1000.0, 0.0, 0.0, 1100.0),
    leg(0.0, 1732.0, 0.0, 1100.0),
  ]) is none
}

// No other point meets these conditions, so they judge the answer without solving for it again.
fn expect_balance(legs: [Leg], rest: Rest) {
  var pull = vec3(0.0, 0.0, 0.0), tensions = 0.0
  for index, leg in legs {
    to_anchor = leg.anchor - rest.apex
    expect rest.weights[index] >= 0.0
    expect to_anchor.length() < leg.length + 1e-4
    if rest.weights[index] > 0.0 { expect to_anchor.length() > leg.length - 1e-4 }
    pull += to_anchor * rest.weights[index]
    tensions += leg.length * rest.weights[index]
  }

  expect pull.z > 0.0 and pull.xy().length() < 1e-6 * tensions
}

test "a very short leg meets a very long one" {
  anchors = [vec3(-1.0, 0.0, 379_071.0), vec3(10.0, 0.0, 1.0)]
  legs = anchors.map(anchor => Leg { anchor, length: anchor.length() })
  expect_rest(legs, vec3(0.0, 0.0, 0.0), [10.0 / 11.0, 1.0 / 11.0])
}

test "legs of any shape and size come to rest in balance" {
  var rng = random.new(1)
  (width, depth) = (each(100.0, 10_000.0, 1e6), each(100.0, 10_000.0, 1e6))
  (height, spare) = (each(100.0, 10_000.0, 1e6), each(0.0, 1.0, 300.0))
  for _ in 0..300 {
    // Every leg reaches the origin, so they do meet.
    legs = List.filled_by(2 + rng.below(2), _ => {
      anchor =
        vec3(width * (rng.float() - 0.5), depth * (rng.float() - 0.5), height * (0.2 + rng.float()))
      Leg { anchor, length: anchor.length() + spare * rng.float() }
    })

    expect_balance(legs, settle(legs) else panic("the legs should meet"))
  }
}
