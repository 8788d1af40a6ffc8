import beamrig { hold, ramp }
import beamrig/rig { Beam }
import /tests/support/bench { Bench }

test "a new driver holds the ram still against the valve's leak" {
  var bench = Bench()
  ticks = bench.wait(3000)
  expect ticks.all(tick => tick.travel.abs() < 0.006)
  expect ticks[2000..].all(tick => tick.travel.abs() < 0.0005)
}

test "a ramp keeps its rate, and stops at its target" (seed: u64) {
  var bench = Bench(Beam {}, seed)
  target = each(1.0, -1.0)
  ticks = bench.run(ramp(:position, to: target, rate: 1.0))
  for at in 100..950 {
    expect ticks[at].travel.is_near(target * F64(at) / 1000.0, 0.007)
  }

  expect 1000 <= ticks.size < 1400
  expect bench.wait(300).all(tick => tick.travel.is_near(target, 0.002))
}

test "a ramp that's too fast for the valve still gets there, and doesn't fly past" {
  var bench = Bench(Beam { slack: 100.0 })
  ticks = bench.run(ramp(:position, to: 20.0, rate: 1000.0))
  expect ticks.all(tick => tick.travel < 20.1)
  expect bench.rig.travel.is_near(20.0, 0.002)
}

test "a hold lasts its time, rounded up to a tick" {
  var bench = Bench()
  expect bench.run(hold(:position, 250ms)).size == 250
  expect bench.run(hold(:position, 1500us)).size == 2
  expect bench.run(hold(:position, 0s)).size == 1
}

test "a hold that interrupts a ramp stays where the ram was" {
  var bench = Bench(Beam { slack: 100.0 })
  bench.driver.start(ramp(:position, to: 20.0, rate: 1000.0))
  reached = bench.wait(100)[99].travel
  _ = bench.run(hold(:position, 1s))
  expect bench.rig.travel.is_near(reached, 0.005)
}

test "a hold that's started afresh on every tick keeps the ram still" {
  var bench = Bench(Beam { stiffness: 100_000.0, yield_force: 1e6 })
  for _ in 0..60_000 {
    bench.driver.start(hold(:position, 1s))
    _ = bench.tick()
  }

  expect bench.driver.halt is none
  expect bench.rig.force.abs() < 100.0
}
