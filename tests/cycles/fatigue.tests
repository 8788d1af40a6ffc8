// Cycles with a fatigue stop.

import beamrig { Bounds, Driver, EndCondition, EndReason, Limits, Reading, cycles, hold, ramp }
import beamrig/rig { Beam }
import /tests/support/bench { Bench, driver_at_zero }

test "position cycles end as softened on the first that's down to half of the second's stiffness" {
  var bench = Bench(Beam { wear: 0.03 })
  ticks =
    bench.run(cycles(:position, low: 0.3, high: 1.0, rate: 1.4, count: 100, fatigue_stop: 0.5))
  expect bench.ending().reason == :softened
  expect bench.driver.cycle_count == 20 and bench.driver.halt is none

  records = ticks.filter_map(tick => tick.output.cycle)
  expect records[1].force.greatest.is_near(8900.0, 20.0)
  expect records[1].force.least.is_near(2610.0, 20.0)
  for (number, stiffness) in [(2, 8980.0), (19, 4510.0), (20, 4330.0)] {
    expect records[number - 1].stiffness is some(found) and found.is_near(stiffness, 20.0)
  }
}

test "softening wins over finishing" {
  (count, reason) = each((20, EndReason.softened), (19, EndReason.finished))
  var bench = Bench(Beam { wear: 0.03 })
  _ = bench.run(cycles(:position, low: 0.3, high: 1.0, rate: 1.4, count, fatigue_stop: 0.5))
  expect bench.ending().reason == reason and bench.driver.cycle_count == count
}

test "force cycles end before the beam breaks, just as their last cycle would" {
  var bench = Bench(Beam { wear: 0.01 }), plain = Bench(Beam { wear: 0.01 })
  ticks = bench.run(cycles(:force, 1000.0, 9000.0, rate: 16_000.0, count: 100, fatigue_stop: 0.5))
  expect bench.ending().reason == :softened and bench.driver.cycle_count == 33
  expect ticks == plain.run(cycles(:force, 1000.0, 9000.0, rate: 16_000.0, count: 33))
  expect bench.wait(500) == plain.wait(500) and not bench.rig.is_broken
}

test "without the stop, they break it in the 48th" {
  var bench = Bench(Beam { wear: 0.01 })
  _ = bench.run(cycles(:force, 1000.0, 9000.0, rate: 16_000.0, count: 100))
  expect bench.report().cycle_count == 47
}

test "in compression, cycles that end as softened keep their greatest load" {
  var bench = Bench(Beam { wear: 0.01 })
  _ = bench.run(cycles(:force, -9000.0, -1000.0, rate: 16_000.0, count: 100, fatigue_stop: 0.5))
  expect bench.ending().reason == :softened and bench.driver.cycle_count == 33

  _ = bench.wait(1000)
  expect bench.driver.halt is none and bench.rig.force.is_near(-9000.0, 50.0)
}

test "cycles on a tearing beam end as softened, unless the load is gone first" {
  (share, counted, reason) =
    each((0.5, 5, EndReason.softened), (0.01, 6, EndReason.halted(:load_gone)))
  var bench = Bench(Beam { break_deflection: 0.94, collapse_time: 5s })
  ticks = bench.run(cycles(:position, 0.1, 1.0, rate: 2.0, count: 100, fatigue_stop: share))
  expect bench.ending().reason == reason and bench.driver.cycle_count == counted
  expect ticks.count(tick => tick.output.cycle is not none) == counted
}

// Runs force cycles of 64 N that stop at a half, and gives each of them one of these travels.
fn stroked(edit driver: Driver, strokes: [F64], until: EndCondition? = none) -> EndReason? {
  driver.start(cycles(:force, low: 0.0, high: 64.0, rate: 1.0, count: 9, until, fatigue_stop: 0.5))
  for stroke in strokes {
    _ = driver.tick(Reading { force: 64.0, travel: 0.0 })
    _ = driver.tick(Reading { force: 0.0, travel: -stroke / 1024.0 })
  }

  driver.ending?.reason
}

fn outcome(strokes: [F64], until: EndCondition? = none) -> EndReason? {
  var driver = driver_at_zero()
  stroked(edit driver, strokes, until)
}

test "the second cycle is the reference, and exactly the share of it is enough" {
  expect outcome([1.0, 2.0, 3.9]) is none
  expect outcome([1.0, 2.0, 4.0]) == :softened
  expect outcome([8.0, 2.0, 1.0, 3.0, 4.0]) == :softened
  expect outcome([8.0, 2.0, 1.0, 3.0]) is none
}

test "a missing stiffness stops nothing" {
  expect outcome([1.0, 2.0, 0.0]) is none
  expect outcome([1.0, 0.0, 1.0, 4.0]) is none
  expect outcome([0.0, 2.0, 0.0, 4.0]) == :softened
}

test "an end condition wins over softening" {
  expect outcome([1.0, 2.0, 4.0], until: :at_or_below(:travel, -4.0 / 1024.0)) == :met_condition
}

test "each segment takes its own reference" {
  var driver = driver_at_zero()
  expect stroked(edit driver, [1.0, 1.0]) is none
  expect stroked(edit driver, [2.0, 2.0, 3.0]) is none
  expect stroked(edit driver, [2.0, 2.0, 4.0]) == :softened
}

// README.md begins with this.
test "a beam is seated, fatigued and broken" {
  var bench = Bench(Beam { slack: 2.0, wear: 0.01 })
  limits = Limits { travel: Bounds { upper: 8.0 } }
  _ = bench.run(ramp(:position, to: 5.0, rate: 0.5, until: :at_or_above(:force, 500.0)))
  expect bench.ending().reason == :met_condition and bench.rig.travel.is_near(2.05, 0.005)

  _ = bench.run(cycles(:force, 1000.0, 9000.0, 16_000.0, 100, limits: limits, fatigue_stop: 0.5))
  expect bench.ending().reason == :softened

  _ = bench.run(hold(:force, 2s, limits: limits))
  _ = bench.run(ramp(:force, to: 30_000.0, rate: 2000.0, limits: limits))
  expect bench.ending().reason == :halted(:broke) and bench.report().cycle_count == 32
  expect bench.report().before.force.is_near(15_700.0, 50.0)
}
