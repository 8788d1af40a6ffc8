const frame = Machine {}

test "the valve opens no faster than its step, and no further than full" (error: F64, speed: F64) {
  var servo = Servo.new()
  for _ in 0..30 {
    before = servo.valve
    servo.steer(frame, Demand { mode: :position, error, speed })
    expect (servo.valve - before).abs() <= 1600
  }
}

test "a demand that the valve can't meet doesn't wind up the trim" {
  sign = each(1, -1)
  var servo = Servo.new()
  for _ in 0..1000 {
    servo.steer(frame, Demand { mode: :position, error: 100.0 * F64(sign), speed: 0.0 })
  }

  expect servo.valve == sign * valve_full
  for _ in 0..21 {
    servo.steer(frame, Demand { mode: :position, error: 0.0, speed: 0.0 })
  }

  expect servo.valve == 0
}

test "an urgent change of mode repeats the command too, and fades in a quarter of the time" {
  var servo = Servo.new()
  for _ in 0..30 {
    servo.steer(frame, Demand { mode: :force, error: 0.0, speed: 5.0 })
  }

  commands = List.filled_by(6, at => {
    servo.steer(frame, Demand { mode: :position, error: 0.0, speed: 0.0, is_urgent: at == 0 })
    servo.valve
  })

  expect commands == [3277, 2622, 1966, 1311, 655, 0]
}

test "a change of mode repeats the command, and then fades to the new one" {
  var servo = Servo.new()
  for _ in 0..10 {
    servo.steer(frame, Demand { mode: :position, error: 0.0, speed: 5.0 })
  }

  expect servo.valve == 3277

  commands = List.filled_by(21, _ => {
    servo.steer(frame, Demand { mode: :force, error: 0.0, speed: -5.0 })
    servo.valve
  })

  expect commands[0] == 3277 and commands[10] == 0 and commands[20] == -3277
  for at in 1..21 { expect 327 <= commands[at - 1] - commands[at] <= 329 }
}
