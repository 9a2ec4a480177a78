test "a steady error gives a proportional step and then a ramp" {
  var controller = Pi(Gains { proportional: 2.0, integral: 1.0 }, 500ms, 10.0)
  for expected in [20.0, 22.0, 24.0] {
    expect controller.output(4.0) == expected
    expect controller.follow(expected) == 4.0
  }
}

test "running backward recovers a textbook controller's errors" (errors: List<i16>, p: u8, i: u8) {
  direction = each(1.0, -1.0)
  gains = Gains { proportional: direction * F64(p), integral: direction * (F64(i) + 1.0) }
  var controller = Pi(gains, 100ms, 7.0), area = 0.0
  for error in errors {
    area += F64(error) * 0.1
    output = 7.0 + gains.proportional * F64(error) + gains.integral * area
    expect (controller.follow(output) - F64(error)).abs() < 1e-6
  }
}

test "it leaves an actuator's limit as soon as the error changes sign" {
  var controller = Pi(Gains { proportional: 2.0, integral: 1.0 }, 1s, 0.0)
  for _ in 0..1000 { _ = controller.follow(min(controller.output(50.0), 100.0)) }
  expect controller.output(1.0) > 100.0
  expect controller.output(-1.0) < 100.0
}

fn can_reverse(proportional: F64, integral: F64) -> Bool {
  Pi(Gains { proportional, integral }, 1s, 0.0).is_reversible()
}

test "only finite gains of one sign, with integral action, can be run backward" {
  expect can_reverse(2.0, 1.0) and can_reverse(-2.0, -1.0) and can_reverse(0.0, 1.0)
  expect not can_reverse(2.0, each(0.0, -1.0, F64.nan(), F64.infinity()))
  expect not can_reverse(each(-2.0, F64.nan(), F64.infinity()), 1.0)
}
