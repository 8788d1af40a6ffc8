// Segments with limits of their own.

import beamrig { Bounds, Driver, Halt, Limits, Machine, Reading, cycles, hold, ramp }
import beamrig/rig { Beam }
import /tests/support/bench { Bench, driver_at_zero }

const too_far = Halt.beyond_limit(:travel, :upper)

fn travel_under(upper: F64) -> Limits { Limits { travel: Bounds { upper } } }

test "a travel limit stops force control from chasing a slow tear, which is then reported" {
  var bench = Bench(Beam { break_deflection: 1.0, collapse_time: 10s })
  ticks = bench.run(ramp(:force, to: 30_000.0, rate: 2000.0, limits: travel_under(1.5)))
  ending = bench.ending()
  expect bench.driver.halt == too_far and ending.reason == :halted(too_far)
  expect ticks.find_where(tick => tick.output.sample.travel > 1.5) == ticks.size - 1
  expect ending.sample.force.is_near(12_500.0, 100.0)
  expect ticks[ticks.size - 1].output.valve == ticks[ticks.size - 2].output.valve

  expect bench.wait(3000).all(tick => tick.travel <= 1.52)
  expect bench.driver.halt == :broke and bench.report().mode == :force
  expect bench.ending() == ending
}

test "limits outlast their segment, and go when the driver halts" {
  var bench = Bench()
  _ = bench.run(ramp(:force, to: 9000.0, rate: 2000.0, limits: travel_under(1.0)))
  expect bench.ending().reason == :finished and bench.ending().sample.travel.is_near(0.945, 0.003)

  _ = bench.wait(500)
  bench.driver.clear_halt()  // There's none to clear, so this changes nothing.
  bench.rig.crack(0.1)
  _ = bench.wait(100)
  expect bench.driver.halt == too_far and bench.ending().reason == :finished

  bench.driver.clear_halt()
  expect bench.driver.start(
    ramp(:position, to: 0.0, rate: 1.0, limits: travel_under(0.98))
  ) fails :stops_at_once
  expect bench.wait(100).any(tick => tick.output.sample.travel > 1.0) and bench.driver.halt is none

  _ = bench.run(ramp(:position, to: 0.0, rate: 1.0))
  expect bench.ending().reason == :finished and bench.driver.halt is none
}

test "limits go when another segment starts, even if it's the running ramp" {
  var bench = Bench(), plain = Bench()
  bench.driver.start(ramp(:position, to: 1.0, rate: 1.0, limits: travel_under(0.2)))
  ticks = bench.wait(100) + bench.run(ramp(:position, to: 1.0, rate: 1.0))
  expect ticks == plain.run(ramp(:position, to: 1.0, rate: 1.0))
}

test "the running ramp takes new limits, and keeps them if the next are refused" {
  var bench = Bench()
  bench.driver.start(ramp(:position, to: 1.0, rate: 1.0))
  _ = bench.wait(100)
  bench.driver.start(ramp(:position, to: 1.0, rate: 1.0, limits: travel_under(0.2)))
  expect bench.driver.start(
    ramp(:position, to: 1.0, rate: 1.0, limits: travel_under(0.05))
  ) fails :stops_at_once
  _ = bench.wait(200)
  expect bench.driver.halt == too_far and bench.ending().sample.travel.is_near(0.2, 0.002)
}

const narrow = Limits { force: Bounds { upper: 50.0 }, travel: Bounds { lower: -0.01 } }

fn halt_on(force: F64, travel: F64) -> Halt? {
  var driver = driver_at_zero()
  driver.start(ramp(:position, to: 1.0, rate: 0.1, limits: narrow))
  _ = driver.tick(Reading { force, travel })
  driver.halt
}

test "a reading has to be beyond a limit, the force is named first, and the frame's range wins" {
  expect halt_on(50.0, 0.0) is none and halt_on(0.0, -0.01) is none
  expect halt_on(50.0, -0.02) == :beyond_limit(:travel, :lower)
  expect halt_on(50.5, -0.02) == :beyond_limit(:force, :upper)
  expect halt_on(100_001.0, 0.0) == :over_force
}

test "a limit wins over an end condition" {
  var driver = driver_at_zero()
  driver.start(ramp(:position, 1.0, 0.1, until: :at_or_above(:force, 50.0), limits: narrow))
  force = each(50.0, 50.5)
  _ = driver.tick(Reading { force, travel: 0.0 })
  expect driver.ending?.reason
    == if force == 50.0 { :met_condition } else { :halted(:beyond_limit(:force, :upper)) }
}

test "limits that are equal or the wrong way around are refused" {
  bounds = Bounds { lower: 50.0, upper: each(50.0, -50.0) }
  limits = each(Limits { force: bounds }, Limits { travel: bounds }, Limits { stretch: bounds })
  var driver = driver_at_zero(stretch: 0.0)
  expect driver.start(
    each(ramp(:position, 1.0, 0.1, limits: limits), hold(:force, 1s, none, limits))
  ) fails :limits_out_of_order
}

test "a break wins over a limit" {
  var bench = Bench()
  _ = bench.run(ramp(:force, to: 5000.0, rate: 20_000.0))
  bench.driver.start(hold(:force, 1s, limits: Limits { force: Bounds { lower: 4000.0 } }))
  bench.rig.snap()
  _ = bench.wait(2)
  expect bench.ending().reason == :halted(:broke) and bench.ending().sample.force < 4000.0
}

test "giving way wins over a limit" {
  var plain = Bench(Beam { hardening: 0.0 }), limited = Bench(Beam { hardening: 0.0 })
  ticks = plain.run(ramp(:force, to: 20_000.0, rate: 5000.0))
  limits = travel_under(ticks[ticks.size - 2].output.sample.travel)
  _ = limited.run(ramp(:force, to: 20_000.0, rate: 5000.0, limits: limits))
  expect limited.ending() == plain.ending() and limited.driver.halt == :gave_way
  expect limited.ending().sample.travel > ticks[ticks.size - 2].output.sample.travel
}

test "a limit wins over a load that's gone" {
  var driver = Driver(Machine {}, Reading { force: 0.0, travel: 1.0 })
  limits = Limits { travel: Bounds { lower: 0.9 } }
  driver.start(cycles(:position, low: 1.0, high: 2.0, rate: 1.0, count: 3, limits: limits))
  for (force, travel) in [(200.0, 2.0), (0.0, 1.0), (0.0, 2.0), (0.0, 0.5)] {
    _ = driver.tick(Reading { force, travel })
  }

  expect driver.halt == :beyond_limit(:travel, :lower) and driver.cycle_count == 1
}

const stretch_limit = Limits { stretch: Bounds { upper: 0.015 } }

test "a stretch limit halts a position ramp" {
  var bench = Bench()
  _ = bench.run(ramp(:position, to: 1.0, rate: 0.5, limits: stretch_limit))
  expect bench.driver.halt == :beyond_limit(:stretch, :upper)
  expect 0.51 <= bench.ending().sample.travel <= 0.53
}

test "a slip halts the test while a stretch limit is in force, even once its segment has ended" {
  segment = hold(each(:position, :force), each(5ms, 1s), limits: stretch_limit)
  var bench = Bench()
  bench.driver.start(segment)
  _ = bench.wait(10)
  bench.rig.slip_clip(0.02)
  _ = bench.tick()
  expect bench.driver.halt == :lost_stretch

  bench.driver.clear_halt()
  expect bench.driver.start(segment) fails :no_stretch
  _ = bench.wait(10)
  expect bench.driver.halt is none
}
