import beamrig { Reading, cycles, ramp }
import beamrig/rig { Beam, Hydraulics }
import /tests/support/bench { Bench, Tick, driver_at_zero }

// Counts the times that the true force went up to one limit and then down to the other.
fn swings(ticks: [Tick], low: F64, high: F64) -> Int {
  sides =
    ticks.filter(tick => tick.force <= low or tick.force >= high).map(tick => tick.force >= high)
  var count = 0
  for at in 1..sides.size { count += Int(sides[at - 1] and not sides[at]) }
  count
}

test "force cycles reach both limits, and go little further, as the beam softens" (seed: u64) {
  // Either way, the beam loses about 400 N/mm in each cycle.
  (low, wear) = each((1000.0, 0.03), (-8000.0, 0.013))
  var bench = Bench(Beam { wear }, seed)
  ticks = bench.run(cycles(:force, low, high: 8000.0, rate: 50_000.0, count: 10))
  expect bench.driver.cycle_count == 10 and bench.driver.halt is none
  expect swings(ticks, low + 10.0, 7990.0) == 10
  expect ticks[300..].all(tick => low - 80.0 < tick.force < 8080.0)
  expect bench.driver.stiffness() is some(stiffness) and stiffness < 6500.0
}

test "cycles that are too fast for the valve are slowed, and not cut short" {
  var bench = Bench(Beam { slack: 100.0 })
  ticks = bench.run(cycles(:position, low: -5.0, high: 5.0, rate: 10_000.0, count: 3))
  expect bench.driver.cycle_count == 3
  expect ticks.size > 1100 and ticks.all(tick => tick.travel.abs() < 5.1)
}

test "no cycle counts if the pump can't reach the high limit" {
  var bench = Bench(hydraulics: Hydraulics { stall_force: 7900.0 })
  bench.driver.start(cycles(:force, low: 1000.0, high: 8000.0, rate: 50_000.0, count: 3))
  _ = bench.wait(3000)
  expect bench.driver.cycle_count == 0 and bench.driver.is_running()
}

test "a break on the way down doesn't pass for the low limit" {
  var bench = Bench()
  bench.driver.start(cycles(:force, low: 1000.0, high: 8000.0, rate: 20_000.0, count: 5))
  while bench.driver.cycle_count < 2 { _ = bench.tick() }
  while bench.rig.force < 7990.0 { _ = bench.tick() }
  while bench.rig.force > 6000.0 { _ = bench.tick() }
  bench.rig.snap()
  _ = bench.wait(100)
  expect bench.driver.cycle_count == 2 and bench.report().cycle_count == 2
}

test "a high limit that an earlier segment reached doesn't count" {
  var bench = Bench()
  wave = cycles(:position, low: 0.0, high: 1.0, rate: 5.0, count: 1)
  bench.driver.start(wave)
  while bench.rig.travel < 0.9995 { _ = bench.tick() }
  while bench.rig.travel > 0.5 { _ = bench.tick() }
  expect bench.run(wave).any(tick => tick.travel >= 0.9995)
  expect bench.driver.cycle_count == 1
}

test "the count runs on from one segment to the next" {
  var bench = Bench()
  _ = bench.run(cycles(:position, low: 0.1, high: 0.5, rate: 5.0, count: 2))
  _ = bench.run(ramp(:force, to: 0.0, rate: 10_000.0))
  _ = bench.run(cycles(:force, low: 500.0, high: 3000.0, rate: 20_000.0, count: 3))
  expect bench.driver.cycle_count == 5
}

// The cycles from 1 mm to 2 mm that the driver counts in these readings.
fn counted(travels: [F64]) -> Int {
  var driver = driver_at_zero()
  driver.start(cycles(:position, low: 1.0, high: 2.0, rate: 1.0, count: 2))
  for travel in travels { _ = driver.tick(Reading { force: 0.0, travel }) }
  driver.cycle_count
}

test counted {
  [2.0, 1.0]                     => 1
  [1.0, 2.0]                     => 0
  [1.99999, 1.0]                 => 0
  [2.0, 1.00001]                 => 0
  [2.0, 1.5, 2.0, 1.0, 1.5, 1.0] => 1
  [3.0, 0.0, 3.0, 0.0, 3.0, 0.0] => 2
}

test "cycles that end with the setpoint at speed leave the valve closed" {
  var driver = driver_at_zero()
  driver.start(cycles(:position, low: 1.0, high: 2.0, rate: 10.0, count: 1))
  for travel in [2.0, 1.0] { _ = driver.tick(Reading { force: 0.0, travel }) }
  expect not driver.is_running()
  valves = List.filled_by(100, _ => driver.tick(Reading { force: 0.0, travel: 1.0 }).valve)
  expect valves[99] == 0
}

test "limits that are equal or out of order are refused" {
  var bench = Bench()
  expect bench.driver.start(
    cycles(:force, low: each(5.0, 6.0), high: 5.0, rate: 1.0, count: 1)
  ) fails :limits_out_of_order
}

test "each cycle gives a peak and a valley, which are at its limits" (seed: u64) {
  var bench = Bench(Beam {}, seed)
  ticks = bench.run(cycles(:force, low: 1000.0, high: 8000.0, rate: 50_000.0, count: 3))
    + bench.run(ramp(:force, to: 2000.0, rate: 50_000.0))

  points = ticks.filter_map(tick => tick.output.turning_point)
  expect points.size == 6
  for at, point in points {
    expect point.sample == ticks[point.sample.time.ms() - 1].output.sample
    expect if at % 2 == 0 {
      point.turn == :peak and 8000.0 <= point.sample.force < 8080.0
    } else {
      point.turn == :valley and 920.0 < point.sample.force <= 1000.0
    }
  }
}
