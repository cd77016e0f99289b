fn leg(x: F64, y: F64, z: F64, length: F64) -> Leg { Leg { anchor: vec3(x, y, z), length } }

fn expect_rest(legs: [Leg], apex: Vector, weights: [F64]) {
  rest = settle(legs) else panic("the legs should meet")
  expect (rest.apex - apex).length() < 1e-6
  for index, weight in weights { expect (rest.weights[index] - weight).abs() < 1e-9 }
}

test "two equal legs hang midway" {
  legs = [leg(0.0, 0.0, 9000.0, 5000.0), leg(0.0, 6000.0, 9000.0, 5000.0)]
  expect_rest(legs, vec3(0.0, 3000.0, 5000.0), [0.5, 0.5])
}

test "two legs hang from beams at different heights" {
  legs = [leg(-3000.0, 0.0, 4000.0, 5000.0), leg(5000.0, 0.0, 12000.0, 13000.0)]
  expect_rest(legs, vec3(0.0, 0.0, 0.0), [0.625, 0.375])
}

test "a leg that's too long hangs slack" {
  legs = [leg(0.0, 0.0, 9000.0, 5001.0), leg(3000.0, 0.0, 9000.0, 4000.0)]
  expect_rest(legs, vec3(3000.0, 0.0, 5000.0), [0.0, 1.0])
}

test "legs that are too short don't meet" {
  expect settle([leg(0.0, 0.0, 0.0, 2999.0), leg(6000.0, 0.0, 0.0, 3000.0)]) is none
}
