// Beams that soften slowly in a long hold.

import beamrig { Mode, hold, ramp }
import beamrig/rig { Beam }
import ./bench { Bench }

fn held_in(mode: Mode, time: Duration) -> Bench {
  var bench = Bench(Beam { wear: 0.01 })
  bench.load(10_000.0)
  bench.driver.start(hold(mode, time))
  bench
}

// Checks the running estimate, and that of a break at this moment.
fn expect_stiffness(bench: Bench, least: F64, most: F64) {
  expect bench.driver.stiffness() is some(stiffness) and least <= stiffness <= most

  var snapped = copy bench
  snapped.rig.snap()
  _ = snapped.wait(2)
  expect snapped.report().stiffness is some(stiffness) and least <= stiffness <= most
}

test "a force hold of an hour runs to its end, and keeps the stiffness" {
  set_time_limit(120s)
  var bench = held_in(:force, 1h)
  while bench.driver.is_running() {
    sample = bench.tick().output.sample
    expect sample.force.is_near(10_000.0, 100.0)
    if sample.time == 20m { expect_stiffness(bench, 6000.0, 10_500.0) }
  }

  expect bench.ending().reason == :finished
  expect_stiffness(bench, 6000.0, 10_500.0)
}

test "a long stretch hold keeps the stiffness" {
  var bench = held_in(:stretch, 20m)
  while bench.driver.is_running() { _ = bench.tick() }
  expect bench.ending().reason == :finished
  expect_stiffness(bench, 4000.0, 10_500.0)
}

test "a beam that yields flat still halts force control" {
  var bench = Bench(Beam { hardening: 0.0, break_deflection: 40.0 })
  ticks = bench.run(ramp(:force, to: 16_000.0, rate: 5000.0)) + bench.wait(1000)
  expect bench.driver.halt == :gave_way and ticks.all(tick => tick.travel < 2.6)
}

test "a slow tear still halts a force hold, and is reported" {
  var bench = Bench(Beam { collapse_time: each(5s, 20s) })
  bench.load(10_000.0)
  bench.driver.start(hold(:force, 1m))
  _ = bench.wait(1000)
  bench.rig.snap()
  expect bench.wait(25_000).all(tick => tick.travel <= 1.7) and bench.driver.halt == :broke
  expect bench.report().before.force.is_near(10_000.0, 200.0)
}
