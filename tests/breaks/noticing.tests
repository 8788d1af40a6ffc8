import beamrig { Driver, Machine, Mode, Reading, hold, ramp }
import beamrig/rig { Beam }
import /tests/support/bench { Bench }
import /tests/support/draws { Sense }

test "a break ends force control on its tick, and the ram stays where it was" (seed: u64) {
  sense = each(Sense.all)
  var bench = Bench(Beam { break_deflection: 1.2 }, seed)
  ticks = bench.run(ramp(:force, to: sense.sign * 14_000.0, rate: 10_000.0))
  [before, broken] = ticks.last_items(2) else panic("the ramp was too short")
  expect before.force.abs() > 11_900.0 and before.output.mode == :force
  expect broken.force == 0.0 and broken.output.mode == :position
  expect broken.output.valve == before.output.valve
  expect bench.driver.halt == :broke
  expect bench.wait(1000).all(tick => tick.travel.is_near(broken.travel, 0.02))

  report = bench.report()
  expect report.mode == :force and report.detected.time == ticks.size * 1ms
  expect report.before.force.is_near(sense.sign * 12_000.0, 30.0)
  expect report.greatest_force == report.before.force
  expect report.detected.travel.is_near(sense.sign * 1.26, 0.003)
  expect report.stiffness is some(stiffness) and stiffness.is_near(9524.0, 300.0)
}

test "a beam that tears slowly is caught once it has lost a fifth of its load" (seed: u64) {
  var bench = Bench(Beam { break_deflection: 1.2, collapse_time: each(5ms, 50ms, 500ms) }, seed)
  _ = bench.run(ramp(:position, to: 3.0, rate: 1.0))
  report = bench.report()
  expect report.mode == :position and report.before.force.is_near(12_000.0, 40.0)
  expect 7000.0 < report.detected.force <= 0.8 * report.before.force
}

test "force control doesn't chase a tear, which would hide it" (seed: u64) {
  var bench = Bench(Beam { break_deflection: 1.2, collapse_time: each(5ms, 30ms, 100ms) }, seed)
  ticks = bench.run(ramp(:force, to: 14_000.0, rate: 10_000.0)) + bench.wait(300)
  expect bench.driver.halt == :broke

  // The tear starts at 1.26 mm. Chased until the load was a fifth down, the slowest got to 2.5 mm.
  expect ticks.all(tick => tick.travel < 1.76)
}

test "a beam that cracked in position control can then be loaded or unloaded by force" (seed: u64) {
  var bench = Bench(Beam { hardening: 0.0 }, seed)
  _ = bench.run(ramp(:position, to: 3.0, rate: 5.0))
  bench.rig.crack(0.15)
  _ = bench.run(hold(:position, 100ms))
  _ = bench.run(ramp(:force, to: each(0.0, 14_000.0), rate: 20_000.0))
  expect bench.driver.halt is none
}

test "a break is caught in a hold, and while the ram is backing off" (seed: u64) {
  var bench = Bench(Beam {}, seed)
  _ = bench.run(ramp(:force, to: 10_000.0, rate: 20_000.0))
  bench.driver.start(each(hold(:force, 1s), ramp(:force, to: 1000.0, rate: 50_000.0)))
  _ = bench.wait(150)
  bench.rig.snap()
  expect bench.wait(2).map(tick => tick.output.mode) == [Mode.force, :position]
  expect bench.report().greatest_force >= 9990.0
}

test "yielding, unloading and reversing aren't breaks" (seed: u64) {
  var bench = Bench(Beam { hardening: each(0.0, 2000.0), slack: each(0.0, 0.3) }, seed)
  rate = each(5.0, 40.0)
  for to in [3.0, -3.0, 0.0] { _ = bench.run(ramp(:position, to, rate)) }
  expect bench.driver.break_report is none
}

test "touching a stiff beam and backing off isn't a break" (seed: u64) {
  var bench = Bench(Beam { stiffness: 100_000.0, slack: 0.5 }, seed)
  _ = bench.run(ramp(:position, to: each(0.504, 0.51, 0.53), rate: 2.0))
  _ = bench.run(ramp(:position, to: 0.0, rate: 2.0))
  expect bench.driver.break_report is none
}

test "a small crack isn't a break, and force control makes up the load" (seed: u64) {
  var bench = Bench(Beam {}, seed)
  _ = bench.run(ramp(:force, to: 10_000.0, rate: 20_000.0))
  bench.rig.crack(0.1)
  expect bench.run(hold(:force, 1s)).all(tick => tick.force < 10_150.0)
  expect bench.driver.halt is none and bench.rig.force.is_near(10_000.0, 15.0)
}

// Says whether one force followed by another is a break, with the ram standing still.
fn is_break(before: F64, after: F64) -> Bool {
  var driver = Driver(Machine {}, Reading { force: before, travel: 1.0 })
  _ = driver.tick(Reading { force: after, travel: 1.0 })
  driver.break_report is not none
}

test is_break {
  10_000.0, 8000.0    => true
  10_000.0, 8001.0    => false
  -10_000.0, -8000.0  => true
  -10_000.0, -8001.0  => false
  10_000.0, -10_000.0 => true
  10_000.0, 20_000.0  => false
  500.0, 300.0        => true
  500.0, 301.0        => false
  199.0, 0.0          => false
}

test "after a break the halt has to be cleared, and then only position can be controlled" {
  var bench = Bench(Beam { break_deflection: 1.2 })
  _ = bench.run(ramp(:force, to: 14_000.0, rate: 20_000.0))
  report = bench.report()
  expect bench.driver.start(ramp(:position, to: 0.0, rate: 5.0)) fails :halted(:broke)

  bench.driver.clear_halt()
  expect bench.driver.start(hold(:force, 1s)) fails :specimen_is_broken
  _ = bench.run(ramp(:position, to: 0.0, rate: 5.0))
  expect bench.rig.travel.abs() < 0.002 and bench.driver.halt is none
  expect bench.report() == report
}
