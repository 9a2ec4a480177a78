const gains = Gains { proportional: 2.0, integral: 0.5 }
const percent = Limits { low: 0.0, high: 100.0 }

fn outputs_for(edit driver: Driver, errors: [F64]) -> List<F64> {
  var outputs = List<F64>()
  for error in errors {
    output = driver.command(error, percent) else panic("it's small")
    driver.follow(output)
    outputs.push(output)
  }

  outputs
}

fn taking_over(applied: F64) -> Driver {
  var driver = Driver.at_rest(Gains { proportional: 1.0, integral: 1.0 }, 1s, 0.0)
  driver.hand_over(gains, 1s, applied)
  driver
}

test "from rest it answers an error at once" {
  var driver = Driver.at_rest(gains, 1s, 30.0)
  expect outputs_for(edit driver, [10.0, 10.0, 12.0]) == [55.0, 60.0, 70.0]
}

test "taking over gives no proportional kick for the error that was already there" {
  var driver = taking_over(30.0)
  expect outputs_for(edit driver, [10.0, 10.0, 12.0]) == [30.0, 35.0, 45.0]
}

test "it takes over from manual control in the same way" {
  var driver = Driver.at_rest(gains, 1s, 0.0)
  _ = outputs_for(edit driver, [3.0])
  driver.follow(30.0)
  expect outputs_for(edit driver, [10.0, 10.0, 12.0]) == [30.0, 35.0, 45.0]
}

test "only the last accepted command before a sample counts" {
  var driver = taking_over(30.0)
  expect driver.command(99.0, percent) == 30.0
  expect driver.command(10.0, percent) == 30.0
  expect driver.command(F64.max_value(), percent) is none
  driver.follow(30.0)
  expect driver.command(10.0, percent) == 35.0
}

test "taking over with a large error gives a steady ramp, even near a limit" {
  var rising = taking_over(10.0), falling = taking_over(90.0)
  expect outputs_for(edit rising, [40.0, 40.0, 40.0]) == [10.0, 30.0, 50.0]
  expect outputs_for(edit falling, [-40.0, -40.0, -40.0]) == [90.0, 70.0, 50.0]
}

// It asks for 20 more than its integral term of 30, for an error of 4.
fn after_brisk_one(applied: F64) -> Driver {
  var driver = Driver.at_rest(Gains { proportional: 4.0, integral: 1.0 }, 1s, 30.0)
  expect driver.command(4.0, percent) == 50.0
  driver.hand_over(gains, 1s, applied)
  driver
}

test "the output that an error caused goes as that error does, and comes back faded" {
  var halved = after_brisk_one(50.0), cleared = after_brisk_one(50.0)
  expect outputs_for(edit halved, [4.0, 2.0]) == [50.0, 41.0]
  expect outputs_for(edit cleared, [4.0, 0.0, 4.0]) == [50.0, 30.0, 49.6]
}

test "a carryover fades all the way to zero" {
  var driver = after_brisk_one(50.0)
  _ = outputs_for(edit driver, List.filled(4000, 4.0))
  expect driver.carryover.output == 0.0
}

test "output that the caller added stays, and output that the caller held back isn't taken off" {
  (applied, on_target) = each((60.0, 40.0), (35.0, 30.0), (20.0, 20.0))
  var driver = after_brisk_one(applied)
  expect outputs_for(edit driver, [0.0, 0.0]) == [applied, on_target]
}

test "a command that's applied as given keeps even the sign of an integral term of zero" {
  var driver = Driver.at_rest(gains, 1s, -0.0)
  expect driver.command(4.0, percent) == 10.0
  driver.hand_over(gains, 1s, 10.0)
  expect driver.controller.integral_term.bits() == (-0.0).bits()
}

test "a second handover doesn't tie a fault's output to the error that came after it" {
  var driver = after_brisk_one(50.0)
  expect driver.command(1.0, percent) == 50.0
  driver.hand_over(gains, 1s, 50.0)
  expect outputs_for(edit driver, [1.0, 1.0]) == [50.0, 35.5]
}

test "taking over before any sample carries on from the start" {
  var driver = Driver.at_rest(Gains { proportional: 4.0, integral: 1.0 }, 1s, 30.0)
  driver.hand_over_now(gains, 1s)
  expect outputs_for(edit driver, [10.0, 10.0, 12.0]) == [30.0, 35.0, 45.0]
}

test "taking over just before a sample, or just after it, is the same as taking over at it" {
  applied = each(50.0, 60.0, 35.0, 20.0)
  var at_sample = each(Driver.at_rest(gains, 1s, 30.0), after_brisk_one(50.0))
  if each(true, false) { expect at_sample.command(8.0, percent) == 50.0 }
  var before = copy at_sample, after = copy at_sample
  next = Gains { proportional: 1.0, integral: 1.0 }

  at_sample.hand_over(next, 1s, applied)
  for _ in 0..each(1, 2) { before.hand_over_now(next, 1s) }
  before.follow(applied)
  after.follow(applied)
  after.hand_over_now(next, 1s)
  expect before == at_sample and after == at_sample
}

test "the old controller's command leaves nothing behind if the new one is asked instead" {
  var driver = Driver.at_rest(Gains { proportional: 4.0, integral: 1.0 }, 1s, 30.0)
  expect outputs_for(edit driver, [4.0]) == [50.0]
  expect driver.command(99.0, percent) == 100.0
  driver.hand_over_now(gains, 1s)
  expect outputs_for(edit driver, [4.0, 4.0, 0.0]) == [50.0, 52.0, 34.4]
}
