// Position cycles on a beam that has stopped carrying a load.

import beamrig { Driver, Halt, Reading, Thresholds, cycles, ramp }
import beamrig/rig { Beam }
import /tests/support/bench { Bench, driver_at_zero }

test "position cycles halt at the end of the first one in which a torn beam carried nothing" {
  (low, high, count, counted) = each((0.1, 1.0, 100, 6), (0.1, 1.0, 7, 6), (-1.0, -0.1, 100, 7))
  var bench = Bench(Beam { break_deflection: 0.94, collapse_time: 5s })
  ticks = bench.run(cycles(:position, low, high, rate: 2.0, count))
  expect bench.driver.cycle_count == counted and bench.driver.halt == :load_gone
  expect ticks.last() is some(last) and last.output.sample.travel <= low

  _ = bench.wait(2000)
  expect bench.driver.break_report is none

  back = ramp(:position, to: 0.0, rate: 2.0)
  expect bench.driver.start(back) fails :halted(:load_gone)
  bench.driver.clear_halt()
  _ = bench.run(back)
  expect bench.driver.halt is none and bench.rig.travel.abs() < 0.002
}

test "position cycles halt on a beam that has worn out" {
  var bench = Bench(Beam { wear: 0.03 })
  _ = bench.run(cycles(:position, low: 0.1, high: 1.0, rate: 2.0, count: 100))
  expect 85 <= bench.driver.cycle_count <= 89
  expect bench.driver.halt == :load_gone and bench.driver.break_report is none
}

test "position cycles that never meet the beam are all counted" {
  var bench = Bench(Beam { slack: 2.0 })
  _ = bench.run(cycles(:position, low: 0.1, high: 1.0, rate: 2.0, count: 10))
  expect bench.driver.cycle_count == 10 and bench.driver.halt is none
}

// Starts cycles from 1 to 2 mm, and gives them a force at each limit in turn. The ram is always on
// the move, by more than enough to explain any load that's lost.
fn cycled(edit driver: Driver, forces: [F64]) -> (Int, Halt?) {
  driver.start(cycles(:position, low: 1.0, high: 2.0, rate: 1.0, count: 100))
  for at, force in forces {
    _ = driver.tick(Reading { force, travel: if at % 2 == 0 { 2.0 } else { 1.0 } })
  }

  (driver.cycle_count, driver.halt)
}

fn outcome(forces: [F64], thresholds: Thresholds = Thresholds {}) -> (Int, Halt?) {
  var driver = driver_at_zero(thresholds)
  cycled(edit driver, forces)
}

test "a load of `min_break_drop` has to be followed by one of `contact_force` in each cycle" {
  expect outcome([200.0, 0.0, 99.0, 0.0]) == (1, some(Halt.load_gone))
  expect outcome([200.0, 0.0, 99.0]) == (1, none)
  expect outcome([199.0, 0.0, 0.0, 0.0]) == (2, none)
  expect outcome([200.0, 0.0, 100.0, 0.0, 0.0, -100.0]) == (3, none)
  expect outcome([200.0, 0.0, 100.0, 0.0, 0.0, 0.0]) == (2, some(Halt.load_gone))
  expect outcome([0.0, 0.0, 0.0, -200.0, 0.0, 0.0]) == (2, some(Halt.load_gone))
}

test "the cycle that first meets the load is counted, even if that's under `contact_force`" {
  thresholds = Thresholds { contact_force: 500.0 }
  expect outcome([300.0, 0.0, 300.0, 0.0], thresholds) == (1, some(Halt.load_gone))
}

test "a load in an earlier segment asks nothing of the next one" {
  var driver = driver_at_zero()
  expect cycled(edit driver, [5000.0, 0.0]) == (1, none)
  expect cycled(edit driver, [0.0, 0.0, 0.0, 0.0]) == (3, none)
}

test "another reason on the same tick wins" {
  var driver = driver_at_zero()
  expect cycled(edit driver, [5000.0, 0.0, 0.0]) == (1, none)
  _ = driver.tick(Reading { force: 0.0, travel: -51.0 })
  expect driver.halt == :over_travel and driver.cycle_count == 1
}

test "force cycles need no more load than their limits" {
  var driver = driver_at_zero()
  driver.start(cycles(:force, low: 10.0, high: 50.0, rate: 1.0, count: 2))
  for force in [250.0, 0.0, 50.0, 0.0] {
    _ = driver.tick(Reading { force, travel: force / 10_000.0 })
  }

  expect driver.cycle_count == 2 and driver.halt is none
}
