const gains = Gains { proportional: 2.0, integral: 0.5 }
const limits = Limits { low: 0.0, high: 100.0 }

fn outputs_for(edit driver: Driver, errors: [F64]) -> List<F64> {
  var outputs = List<F64>()
  for error in errors {
    output = driver.command(error) else panic("it's small")
    driver.follow(output, limits)
    outputs.push(output)
  }

  outputs
}

test "from rest it answers an error at once" {
  var driver = Driver.at_rest(gains, 1s, 30.0)
  expect outputs_for(edit driver, [10.0, 10.0, 12.0]) == [55.0, 60.0, 70.0]
}

test "taking over gives no proportional kick for the error that was already there" {
  var driver = Driver.taking_over(gains, 1s, 30.0)
  expect outputs_for(edit driver, [10.0, 10.0, 12.0]) == [30.0, 35.0, 45.0]
}

test "it takes over from manual control in the same way" {
  var driver = Driver.at_rest(gains, 1s, 0.0)
  _ = outputs_for(edit driver, [3.0])
  driver.follow(30.0, limits)
  expect outputs_for(edit driver, [10.0, 10.0, 12.0]) == [30.0, 35.0, 45.0]
}

test "only the last accepted command before a sample counts" {
  var driver = Driver.taking_over(gains, 1s, 30.0)
  expect driver.command(99.0) == 30.0
  expect driver.command(10.0) == 30.0
  expect driver.command(F64.max_value()) is none
  driver.follow(30.0, limits)
  expect driver.command(10.0) == 35.0
}

test "an integral term beyond a limit is kept while it offsets a large error" {
  var rising = Driver.taking_over(gains, 1s, 10.0), falling = Driver.taking_over(gains, 1s, 90.0)
  expect outputs_for(edit rising, [40.0, 40.0, 40.0]) == [10.0, 30.0, 50.0]
  expect outputs_for(edit falling, [-40.0, -40.0, -40.0]) == [90.0, 70.0, 50.0]
}
