// Beams that shed their load over many ticks.

import beamrig { Driver, Reading, Segment, cycles, hold, ramp }
import beamrig/rig { Beam }
import /tests/support/bench { Bench, driver_at_zero }
import /tests/support/draws { Sense }

const overload = ramp(:force, to: 30_000.0, rate: 2000.0)

// Runs a segment, and goes on ticking for two seconds after it.
fn run_out(beam: Beam, segment: Segment) -> Bench {
  var bench = Bench(beam)
  _ = bench.run(segment)
  _ = bench.wait(2000)
  bench
}

test "a tear in a force ramp is reported from the top of its fall" {
  collapse_time = each(150ms, 200ms, 300ms, 500ms, 1s)
  report = run_out(Beam { break_deflection: 1.0, collapse_time }, overload).report()
  expect report.before.force.is_near(report.greatest_force, 0.06 * report.greatest_force)
  expect report.mode == :force
}

test "a tear after a yield is reported from the top of its fall, in tension or compression" {
  (to, load) = each((30_000.0, 19_166.0), (-30_000.0, -19_168.0))
  report = run_out(Beam { collapse_time: 300ms }, ramp(:force, to, rate: 2000.0)).report()
  expect report.before.force.is_near(load, 0.03 * load.abs()) and report.mode == :force
}

test "a quick tear in a force ramp is reported from its very start" {
  collapse_time = each(0ms, 10ms, 20ms, 50ms, 100ms, 150ms, 300ms)
  report = run_out(Beam { break_deflection: 1.0, collapse_time }, overload).report()
  expect report.before.force.is_near(10_000.0, 50.0) and report.before.travel.is_near(1.05, 0.01)
  expect report.stiffness is some(stiffness) and stiffness.is_near(9524.0, 300.0)
  expect report.mode == :force
}

test "a tear in force cycles is reported from the top of its fall" {
  beam = Beam { break_deflection: 1.0, wear: 0.03, collapse_time: 200ms }
  wave = cycles(:force, low: 1000.0, high: 9000.0, rate: 16_000.0, count: 50)
  report = run_out(beam, wave).report()
  expect 8400.0 < report.before.force < 9100.0 and report.cycle_count == 2
  expect report.mode == :force
}

test "a tear under a steady force is reported at that force" {
  var bench = Bench(Beam { collapse_time: 150ms })
  _ = bench.run(ramp(:force, to: 10_000.0, rate: 20_000.0))
  _ = bench.wait(500)
  bench.rig.snap()
  _ = bench.wait(2000)
  report = bench.report()
  expect report.before.force.is_near(10_000.0, 300.0) and report.mode == :force
}

test "a beam that gave way, and is snapped later, gets the report of the snap" {
  var bench = Bench(Beam { hardening: 0.0 })
  _ = bench.run(overload)
  expect bench.driver.halt == :gave_way

  _ = bench.wait(1000)
  bench.driver.clear_halt()
  _ = bench.run(ramp(:force, to: 5000.0, rate: 5000.0))
  _ = bench.run(hold(:position, 1s))
  bench.rig.snap()
  _ = bench.wait(2000)
  report = bench.report()
  expect report.mode == :position and report.before.force.is_near(5000.0, 50.0)
  expect report.greatest_force.is_near(15_000.0, 50.0)
}

test "a snap is reported from its own moment, however soon it follows a crack or a halt" {
  var bench = Bench()
  bench.driver.start(ramp(:force, to: 14_000.0, rate: 10_000.0))
  _ = bench.wait(1000)
  bench.rig.crack(each(0.05, 0.19))
  _ = bench.wait(200)
  load = bench.rig.force
  bench.rig.snap()
  _ = bench.wait(2)
  expect bench.report().before.force.is_near(load, 30.0)
}

// A force ramp gets to 10,000 N, and then loses just under a break's worth in a tick.
fn halted_by_crack(sense: Sense) -> Driver {
  var driver = driver_at_zero()
  driver.start(ramp(:force, to: sense.sign * 30_000.0, rate: 10_000.0))
  for at in 1..=1000 {
    _ = driver.tick(Reading {
      force: sense.sign * 10.0 * F64(at),
      travel: sense.sign * F64(at) / 1000.0,
    })
  }

  _ = driver.tick(Reading { force: sense.sign * 8005.0, travel: sense.sign * 1.001 })
  expect driver.halt == :gave_way
  driver
}

test "a crack that the beam survives isn't part of a later snap, even if the ram never moves" {
  sense = each(Sense.all)
  var driver = halted_by_crack(sense)
  for _ in 0..each(1, 1000) {
    _ = driver.tick(Reading { force: sense.sign * 8005.0, travel: sense.sign * 1.001 })
  }

  _ = driver.tick(Reading { force: 0.0, travel: sense.sign * 1.001 })
  expect driver.break_report is some(report) and report.before.force == sense.sign * 8005.0
}

test "a break over two ticks is reported from its start, though the first halts the driver" {
  sense = each(Sense.all)
  var driver = halted_by_crack(sense)
  _ = driver.tick(Reading { force: sense.sign * each(0.0, 6000.0), travel: sense.sign * 1.002 })
  expect driver.break_report is some(report)
    and report.before.force == sense.sign * 10_000.0
    and report.mode == :force
}

test "the ram follows a tear only so far" {
  // It starts at 1.05 mm.
  (collapse_time, limit) = each((50ms, 1.2), (100ms, 1.32), (200ms, 1.34), (300ms, 2.1), (1s, 1.8))
  var bench = Bench(Beam { break_deflection: 1.0, collapse_time })
  expect (bench.run(overload) + bench.wait(2000)).all(tick => tick.travel < limit)
}

test "a stiff beam's tear is reported, though the halted ram's return takes off most of its load" {
  var bench = Bench(Beam { stiffness: 30_000.0, collapse_time: 900ms }, 256)
  _ = bench.run(ramp(:force, to: -5000.0, rate: 20_000.0))
  bench.driver.start(ramp(:force, to: -30_000.0, rate: 4000.0))
  _ = bench.wait(100)
  bench.rig.snap()
  _ = bench.wait(1500)
  report = bench.report()
  expect report.before.force.is_near(report.greatest_force, 250.0)
}

test "noise in the travel doesn't excuse the start of a stiff beam's tear" (seed: u64) {
  var bench = Bench(Beam { stiffness: 30_000.0, collapse_time: 900ms }, seed)
  _ = bench.run(ramp(:position, to: 0.2, rate: 1.0))
  _ = bench.wait(300)
  load = bench.rig.force
  bench.rig.snap()
  _ = bench.wait(1000)
  expect bench.report().before.force.is_near(load, 150.0)
}

const position_cycles = cycles(:position, low: 0.3, high: 1.0, rate: 1.4, count: 50)

test "a tear that spans the turn of a position cycle halts the test, and counts no cycle" {
  beam = Beam { break_deflection: 0.94, collapse_time: each(200ms, 300ms) }
  bench = run_out(beam, position_cycles)
  expect bench.driver.halt == :broke and bench.driver.cycle_count == 0

  report = bench.report()
  expect report.mode == :position and 9000.0 < report.before.force < 9500.0
  expect report.cycle_count == 0
}

test "a slower tear in position cycles is caught when the ram comes back" {
  beam = Beam { break_deflection: 0.94, collapse_time: each(500ms, 700ms, 1s) }
  report = run_out(beam, position_cycles).report()
  expect 9000.0 < report.before.force < 9500.0 and report.cycle_count == 1
}

test "a beam that only wears lasts all of those cycles" {
  bench = run_out(Beam { wear: 0.03 }, position_cycles)
  expect bench.driver.cycle_count == 50
  expect bench.driver.halt is none and bench.driver.break_report is none
}
