import beamrig { Driver, Machine, Reading, cycles, hold, ramp }
import beamrig/rig { Beam }
import /tests/support/bench { Bench, driver_at_zero }
import /tests/support/draws { Sense }

test "force control halts on a beam that yields flat without breaking" (seed: u64) {
  var bench = Bench(Beam { hardening: 0.0, break_deflection: 40.0 }, seed)
  _ = bench.run(ramp(:force, to: 20_000.0, rate: 5000.0))
  expect bench.driver.halt == :gave_way and bench.driver.break_report is none

  // It yielded at 1.575 mm.
  expect bench.wait(500).all(tick => tick.output.mode == :position and tick.travel < 3.0)
}

test "force control halts in an empty frame" (seed: u64) {
  var bench = Bench(Beam { slack: 100.0 }, seed)
  _ = bench.run(ramp(:force, to: 5000.0, rate: each(100.0, 50_000.0)))
  expect bench.driver.halt == :gave_way
  expect bench.wait(500).all(tick => tick.travel.abs() < 1.5)
}

test "an overload halts the ram, which can then only back off" (seed: u64) {
  sense = each(Sense.all)
  var bench = Bench(Beam { stiffness: 100_000.0, yield_force: 1e6 }, seed)
  _ = bench.run(ramp(:position, to: sense.sign * 5.0, rate: 10.0))
  expect bench.driver.halt == :over_force

  // The valve takes 7 ms to close, in which the ram goes 0.07 mm further, at 67 kN/mm.
  expect bench.wait(200).all(tick => tick.force.abs() < 104_700.0)

  bench.driver.clear_halt()
  expect bench.run(ramp(:position, to: sense.sign * 5.0, rate: 10.0)).size < 10
  expect bench.driver.halt == :over_force

  bench.driver.clear_halt()
  _ = bench.run(ramp(:position, to: 0.0, rate: 10.0))
  expect bench.driver.halt is none and bench.rig.force.abs() < 100.0
}

test "a ramp that the ram can't keep up with still halts on an overload" {
  sense = each(Sense.all)
  var bench = Bench(Beam { stiffness: 3000.0, yield_force: 1e6, break_deflection: 100.0 })

  // The setpoint gets to 39 mm, which would take 115 kN, long before the ram gets to the limit.
  ticks =
    bench.run(ramp(:position, to: sense.sign * 39.0, rate: each(50.0, 1000.0))) + bench.wait(200)
  expect bench.driver.halt == :over_force
  expect ticks.all(tick => tick.force.abs() < 101_500.0)
}

test "a ramp that backs off may end with the force still beyond the range" (seed: u64) {
  sense = each(Sense.all)
  var bench = Bench(Beam { stiffness: 100_000.0, yield_force: 1e6 }, seed)
  while bench.rig.force.abs() < 104_000.0 {
    bench.rig.drive(if sense == :tension { 3000 } else { -3000 })
  }

  bench.driver = Driver(Machine {}, bench.rig.read())
  _ = bench.run(ramp(:position, to: sense.sign * 1.52, rate: each(0.1, 1000.0)))
  expect bench.driver.halt is none and bench.rig.force.abs() > 100_000.0
}

test "force control works on the softest beam, and halts at the end of the travel" (seed: u64) {
  var bench = Bench(Beam { stiffness: 500.0, yield_force: 1e6, break_deflection: 100.0 }, seed)
  _ = bench.run(ramp(:force, to: 40_000.0, rate: 5000.0))
  expect bench.driver.halt == :over_travel
  expect bench.wait(200).all(tick => tick.travel < 50.2)
}

test "a target beyond the machine's range is refused, and the running segment carries on" {
  var driver = driver_at_zero()
  driver.start(hold(:force, 1s))
  segment = each(
    ramp(:force, to: 100_000.0, rate: 1.0),
    ramp(:position, to: -50.0, rate: 1.0),
    cycles(:force, low: -100_000.0, high: 0.0, rate: 1.0, count: 1),
    cycles(:position, low: 0.0, high: 51.0, rate: 1.0, count: 1),
  )

  expect driver.start(segment) fails :out_of_range
  expect driver.is_running()
}

test "force control halts if the force stands still for ten samples after the ram has turned" {
  var driver = Driver(Machine {}, Reading { force: 5000.0, travel: 0.0 })
  sense = each(Sense.all)
  for at in 1..=100 {
    _ = driver.tick(Reading { force: 5000.0, travel: sense.sign * 0.011 * F64(at) })
  }

  driver.start(ramp(:force, to: 0.0, rate: 1000.0))
  for at in 1..=10 {
    expect driver.halt is none
    _ = driver.tick(Reading { force: 5000.0, travel: sense.sign * 0.011 * F64(100 - at) })
  }

  expect driver.halt == :gave_way
}

// README.md gives these figures.
test "at full speed, the ram coasts well past the force limit" {
  (stiffness, peak) = each((10_000.0, 103_000.0), (100_000.0, 114_000.0), (1e9, 120_000.0))
  var bench = Bench(Beam { stiffness, yield_force: 1e6, break_deflection: 100.0 })
  ticks = bench.run(ramp(:position, to: 40.0, rate: 1000.0)) + bench.wait(200)
  expect bench.driver.halt == :over_force
  expect ticks.map(tick => tick.force).max() is some(force) and force.is_near(peak, 1000.0)
}
