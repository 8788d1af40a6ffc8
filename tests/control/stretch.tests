import beamrig { cycles, hold, ramp }
import beamrig/rig { Beam }
import /tests/support/bench { Bench }

test "a stretch ramp keeps its rate along a flat yield, where force control can't go" (seed: u64) {
  stretch_ratio = each(0.015, 0.15)
  var bench = Bench(Beam { hardening: 0.0, stretch_ratio }, seed)
  ticks = bench.run(ramp(:stretch, to: 3.0 * stretch_ratio, rate: 2.0 * stretch_ratio))
  expect bench.driver.halt is none
  for at in 300..1450 {
    deflection = ticks[at].travel - ticks[at].force / 200_000.0
    expect deflection.is_near(F64(at) / 500.0, 0.03)
  }
}

test "stretch can be cycled" (seed: u64) {
  var bench = Bench(Beam {}, seed)
  ticks = bench.run(cycles(:stretch, low: -0.02, high: 0.02, rate: 0.2, count: 4))
  expect bench.driver.cycle_count == 4 and ticks.all(tick => tick.force.abs() < 6900.0)
}

test "a skid in stretch control halts on its tick, with no step and no chase" (seed: u64) {
  var bench = Bench(Beam {}, seed)
  bench.driver.start(ramp(:stretch, to: 0.04, rate: 0.04))
  before = bench.wait(500)[499]
  bench.rig.slip_clip(-0.02)
  ticks = bench.wait(500)
  expect before.output.mode == :stretch and ticks[0].output.mode == :position
  expect ticks[0].output.valve == before.output.valve
  expect ticks.all(tick => tick.travel.is_near(before.travel, 0.03))
  expect bench.driver.halt == :lost_stretch

  bench.driver.clear_halt()
  expect bench.driver.start(hold(:stretch, 1s)) fails :no_stretch
  expect bench.driver.start(hold(:force, 1s)) succeeds
}

test "a skid past a limit doesn't complete a cycle" {
  var bench = Bench()
  bench.driver.start(cycles(:stretch, low: 0.0, high: 0.02, rate: 0.1, count: 1))
  while bench.rig.force < 6600.0 { _ = bench.tick() }
  while bench.rig.force > 5000.0 { _ = bench.tick() }
  bench.rig.slip_clip(-0.05)
  _ = bench.wait(100)
  expect bench.driver.cycle_count == 0
}

test "stretch control doesn't chase a loose clip-on far" (seed: u64) {
  var bench = Bench(Beam {}, seed)
  bench.driver.start(ramp(:stretch, to: 0.04, rate: 0.04))
  before = bench.wait(500)[499]
  bench.rig.loosen_clip()
  expect bench.wait(500).all(tick => tick.travel < before.travel + 0.4)
  expect bench.driver.halt == :lost_stretch
}

test "stretch control halts in an empty frame" (seed: u64) {
  var bench = Bench(Beam { slack: 100.0 }, seed)
  _ = bench.run(ramp(:stretch, to: 0.04, rate: 0.04))
  expect bench.driver.halt == :gave_way and bench.rig.travel < 1.0
}
