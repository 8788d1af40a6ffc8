// Each setting moves what it says it does, and by as much. The readings are written out, with no
// noise, so that a test can stand on each side of an edge.

import beamrig { Driver, Machine, Mode, Quantity, Reading, Thresholds, hold, ramp }
import /tests/support/bench { driver_at_zero }
import /tests/support/draws { Level }

fn at(force: Quantity, travel: Quantity, stretch: Quantity? = none) -> Reading {
  Reading { force, travel, stretch }
}

// Gives the driver readings that go in a straight line from one to another.
fn glide(edit driver: Driver, from: Reading, to: Reading, ticks: Int) {
  for tick in 1..=ticks {
    share = F64(tick) / F64(ticks)
    var reading = at(partway(from.force, to.force, share), partway(from.travel, to.travel, share))
    if (from.stretch, to.stretch) is (some(start), some(end)) {
      reading.stretch = partway(start, end, share)
    }

    _ = driver.tick(reading)
  }
}

fn partway(from: F64, to: F64, share: F64) -> F64 { from + share * (to - from) }

// A driver that has seen a beam of 10,000 N/mm take 10,000 N.
fn loaded(thresholds: Thresholds) -> Driver {
  var driver = driver_at_zero(thresholds)
  glide(edit driver, at(0.0, 0.0), at(10_000.0, 1.0), 1000)
  driver
}

test "a break takes `break_share` of the load, and `min_break_drop`" (share: Level, drop: Level) {
  thresholds = Thresholds { break_share: F64(share) / 16.0, min_break_drop: 500.0 * F64(drop) }
  loss = max(625.0 * F64(share), 500.0 * F64(drop))
  ticks = each(1, 200)
  for (left, is_broken) in [(10_001.0 - loss, false), (10_000.0 - loss, true)] {
    var driver = loaded(thresholds)
    glide(edit driver, at(10_000.0, 1.0), at(left, 1.0), ticks)
    expect (driver.break_report is not none) == is_broken
  }
}

test "a tear in a retreat is judged by `break_share` too" (share: Level) {
  var driver = loaded(Thresholds { break_share: F64(share) / 16.0 })

  // The load falls five times as fast as a sound beam's would, so most of that is the tear's.
  glide(edit driver, at(10_000.0, 1.0), at(0.0, 0.8), 200)
  expect driver.break_report is some(report)
    and 1.25 <= (10_000.0 - report.detected.force) / (625.0 * F64(share)) <= 1.7
}

test "force control chases a tear until it has hidden `break_share` of the load" (share: Level) {
  // The low `min_stiffness` keeps the driver from halting on the flat line first.
  hidden = 625.0 * F64(share) - 300.0
  for (chase, is_halted) in [(0.98 * hidden, false), (1.02 * hidden, true)] {
    var driver = loaded(Thresholds { break_share: F64(share) / 16.0, min_stiffness: 100.0 })
    driver.start(hold(:force, 10s))
    _ = driver.tick(at(9700.0, 1.0))
    glide(edit driver, at(9700.0, 1.0), at(9700.0, 1.0 + chase / 10_000.0), 50)
    expect (driver.halt == :gave_way) == is_halted
  }
}

test "a crack and a later tear are one fall, unless `tear_pause` passes between them" (
  pause: Level,
) {
  ticks = 200 * pause
  for (wait, travel) in [(ticks - 30, 1.0), (ticks + 10, 1.1)] {
    var driver = loaded(Thresholds { tear_pause: ticks * 1ms })
    _ = driver.tick(at(9000.0, 1.0))
    glide(edit driver, at(9000.0, 1.0), at(10_000.0, 1.1), 10)
    glide(edit driver, at(10_000.0, 1.1), at(10_000.0, 1.1), wait)
    glide(edit driver, at(10_000.0, 1.1), at(0.0, 1.1), 200)
    expect driver.break_report is some(report) and report.before.travel == travel
  }
}

test "a loss that takes longer than `tear_pause` is softening" (pause: Level) {
  ticks = 200 * pause

  // The ram dithers by enough to explain each tick's loss, while the beam loses 4,000 N.
  for (ticks_per_drop, is_broken) in [(ticks / 2, true), (2 * ticks, false)] {
    var driver = loaded(Thresholds { tear_pause: ticks * 1ms })
    for tick in 1..=20 * ticks_per_drop {
      force = 10_000.0 - 200.0 * F64(tick) / F64(ticks_per_drop)
      _ = driver.tick(at(force, 1.0 - 0.0005 * F64(tick % 2)))
    }

    expect (driver.break_report is not none) == is_broken
  }
}

test "a peak comes out once the force is `turning_gate` below it" (gate: Level) {
  turning_gate = 30.0 * F64(gate)
  var driver = loaded(Thresholds { turning_gate })
  expect driver.tick(at(10_001.0 - turning_gate, 0.97)).turning_point is none
  expect driver.tick(at(10_000.0 - turning_gate, 0.97)).turning_point is some(point)
    and point.sample.force == 10_000.0
}

test "force control halts under a quarter of `min_stiffness`" (level: Level) {
  min_stiffness = 300.0 * F64(level)
  for (share, is_halted) in [(0.26, false), (0.24, true)] {
    var driver = driver_at_zero(Thresholds { min_stiffness })
    driver.start(ramp(:force, to: 50_000.0, rate: 1000.0))
    glide(edit driver, at(0.0, 0.0), at(10.0 * share * min_stiffness, 10.0), 1000)
    expect (driver.halt == :gave_way) == is_halted
  }
}

test "a hold only gives way if the ram is faster than `max_creep_rate`" (level: Level) {
  max_creep_rate = 0.05 * F64(level)
  for (share, is_halted) in [(0.99, false), (1.5, true)] {
    var driver = loaded(Thresholds { max_creep_rate })
    driver.start(hold(:force, 1m))
    glide(edit driver, at(10_000.0, 1.0), at(10_000.0, 1.0 + 20.0 * share * max_creep_rate), 20_000)
    expect (driver.halt == :gave_way) == is_halted
  }
}

test "the stiffness takes ten strides, which go by the noise and `min_stiffness`" {
  (travel_noise, min_stiffness, stride) = each((0.01, 500.0, 0.2), (0.0005, 50.0, 0.1))
  var driver = driver_at_zero(Thresholds { min_stiffness }, Machine { travel_noise })
  glide(edit driver, at(0.0, 0.0), at(0.0, 9.9 * stride), 9900)
  expect driver.stiffness() is none
  glide(edit driver, at(0.0, 9.9 * stride), at(0.0, 10.1 * stride), 200)
  expect driver.stiffness() is not none
}

test "a stretch that stands still has only slipped under a load of `contact_force`" (level: Level) {
  contact_force = 30.0 * F64(level)
  for (load, is_touching) in [(contact_force - 1.0, false), (contact_force, true)] {
    force = each(load, -load)
    var driver = Driver(Machine {}, at(force, 0.0, 0.0), Thresholds { contact_force })
    glide(edit driver, at(force, 0.0, 0.0), at(force, 1.0, 0.0), 100)
    expect (driver.grip() is :slipped(_)) == is_touching
  }
}

test "stretch control is only pushing at air under `contact_force`" (level: Level) {
  contact_force = 30.0 * F64(level)
  for (load, is_touching) in [(contact_force - 1.0, false), (contact_force, true)] {
    force = each(load, -load)
    var driver = Driver(Machine {}, at(force, 0.0, 0.0), Thresholds { contact_force })
    driver.start(ramp(:stretch, to: 1.0, rate: 0.1))
    glide(edit driver, at(force, 0.0, 0.0), at(force, 2.0, 0.06), 200)
    expect (driver.halt is none) == is_touching
  }
}

test "a clip-on is trusted from `min_stretch_ratio` to `max_stretch_ratio`" (
  low: Level,
  high: Level,
) {
  (least, most) = (0.02 * F64(low), 0.17 * F64(high))
  thresholds = Thresholds { min_stretch_ratio: least, max_stretch_ratio: most }
  for (ratio, is_trusted) in [
    (0.95 * least, false),
    (least, true),
    (most, true),
    (1.05 * most, false),
  ] {
    var driver = Driver(Machine {}, at(1000.0, 0.0, 0.0), thresholds)
    glide(edit driver, at(1000.0, 0.0, 0.0), at(1000.0, 10.0, 10.0 * ratio), 100)
    expect (driver.grip() == :gripping) == is_trusted
  }
}

test "a clip-on may drift either way by `stretch_drift` and `stretch_noise`" (
  drift: Level,
  noise: Level,
) {
  (stretch_drift, stretch_noise) = (0.01 * F64(drift), 0.01 * F64(noise))
  span = 2.0 * (stretch_drift + stretch_noise)
  for (creep, is_trusted) in [(span, true), (span + 0.001, false)] {
    var driver =
      driver_at_zero(Thresholds { stretch_drift }, Machine { stretch_noise }, stretch: 0.0)
    glide(edit driver, at(0.0, 0.0, 0.0), at(0.0, 0.0, creep), 100)
    expect (driver.grip() == :gripping) == is_trusted
  }
}

test "a ramp ends within the noise of its own sensor" (mode: Mode, level: Level) {
  noise = 0.001 * F64(level)
  machine = match mode {
    :position => Machine { travel_noise: noise }
    :force => Machine { force_noise: noise }
    :stretch => Machine { stretch_noise: noise }
  }

  var driver = driver_at_zero(Thresholds { stretch_drift: 1.0 }, machine, stretch: 0.0)
  driver.start(ramp(mode, to: 0.0, rate: 1.0))
  for (error, is_running) in [(1.01 * noise, true), (0.99 * noise, false)] {
    _ = driver.tick(at(error, error, error))
    expect driver.is_running() == is_running
  }
}

test "the valve's gain goes by `bandwidth` and `top_speed`, and at first `frame_stiffness`" (
  speed: Level,
  band: Level,
  frame: Level,
) {
  machine = Machine {
    top_speed: 30.0 * F64(speed),
    bandwidth: 10.0 * F64(band),
    frame_stiffness: 30_000.0 * F64(frame),
  }

  // Either way, the ram is 0.01 mm short.
  (mode, reading) =
    each((Mode.position, at(0.0, -0.01)), (Mode.force, at(-300.0 * F64(frame), 0.0)))
  var driver = driver_at_zero(machine: machine)
  driver.start(hold(mode, 1s))
  glide(edit driver, at(0.0, 0.0), at(0.0, 0.0), 200)
  share = 0.01 * machine.bandwidth / machine.top_speed
  expect F64(driver.tick(reading).valve).is_near(share * 32_767.0, 0.51)
}

test "the valve is trimmed by no more than `max_null_offset`" (level: Level) {
  max_null_offset = 0.005 * F64(level)
  travel = each(-0.01, 0.01)
  var driver = driver_at_zero(machine: Machine { max_null_offset })
  glide(edit driver, at(0.0, travel), at(0.0, travel), 2000)
  trim = F64(driver.tick(at(0.0, 0.0)).valve)
  expect trim.is_near(-travel.sign() * max_null_offset * 32_767.0, 0.51)
}

test "a hold, and the samples' times, go by `period`" (level: Level) {
  period = level * 500us
  var driver = driver_at_zero(machine: Machine { period })
  driver.start(hold(:position, 10 * period))
  for tick in 1..=10 {
    expect driver.is_running() and driver.tick(at(0.0, 0.0)).sample.time == tick * period
  }

  expect not driver.is_running()
}
