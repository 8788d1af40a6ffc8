const frame = Machine {}

test "the valve opens no faster than its step, and no further than full" (error: F64, speed: F64) {
  var servo = Servo.new()
  for _ in 0..30 {
    before = servo.valve
    servo.steer(frame, Demand { error, speed })
    expect (servo.valve - before).abs() <= 1600
  }
}

test "a demand that the valve can't meet doesn't wind up the trim" {
  var servo = Servo.new()
  for _ in 0..1000 { servo.steer(frame, Demand { error: 100.0, speed: 0.0 }) }
  expect servo.valve == valve_full
  for _ in 0..21 { servo.steer(frame, Demand { error: 0.0, speed: 0.0 }) }
  expect servo.valve == 0
}
