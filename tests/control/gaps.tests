// Force control across a gap between the ram and the beam.

import beamrig { Driver, Machine, Thresholds, cycles, ramp }
import beamrig/rig { Beam, Hydraulics }
import /tests/support/beams { in_series }
import /tests/support/bench { Bench, Tick }
import /tests/support/draws { Percent, Sense, Tenths, log_between }

fn greatest_load(ticks: [Tick]) -> F64 {
  ticks.map(tick => tick.output.sample.force.abs()).max() else panic("no ticks")
}

test "a force ramp doesn't strike the beam across a gap" {
  slack = each(0.0, 0.02, 0.05, 0.09, 0.5)
  var bench = Bench(Beam { stiffness: each(1000.0, 10_000.0, 100_000.0), slack })
  ticks = bench.run(ramp(:force, to: each(1000.0, -1000.0), rate: each(1000.0, 10_000.0)))
  expect greatest_load(ticks + bench.wait(1000)) <= 1500.0
  if slack <= 0.05 { expect bench.driver.halt is none and ticks.size <= 2000 }
  if slack == 0.5 { expect bench.driver.halt == :gave_way }
}

test "force cycles that reverse through a small gap run to their end, in good time" {
  (slack, longest) = each((0.0, 5800), (0.04, 9000))
  var bench = Bench(Beam { stiffness: each(10_000.0, 100_000.0), slack })
  ticks = bench.run(ramp(:position, to: 0.07, rate: 0.2))
    + bench.run(cycles(:force, low: -5000.0, high: 5000.0, rate: 20_000.0, count: 5))
  expect bench.driver.cycle_count == 5 and ticks.size <= longest
  expect greatest_load(ticks) <= 5500.0
}

fn loose_beam(stiffness: Tenths, slack: F64) -> Beam {
  Beam { stiffness: log_between(500.0, 100_000.0, stiffness), slack, break_deflection: 100.0 }
}

// What the ram did before a force ramp, which is all that the driver knows of the stiffness.
type Past = nothing | moved_in_gap(Tenths) | loaded_other_way(Tenths)

data Crossing { stiffness: Tenths, past: Past, load: Tenths, pace: Tenths, sense: Sense }

// Runs a force ramp across the gap, and returns the bench and how far the force passed the target.
fn Crossing.run(self, slack: F64, seed: u64) -> (Bench, F64) {
  beam = loose_beam(@stiffness, slack)
  var bench = Bench(beam, seed)
  travels: List<F64> = match @past {
    :nothing => []
    :moved_in_gap(place) => [slack, -slack, slack * (0.18 * F64(place) - 1.0)]
    :loaded_other_way(load) => [-slack - log_between(50.0, 10_000.0, load) / in_series(beam)]
  }

  for travel in travels {
    _ = bench.run(ramp(:position, to: @sense.sign * travel, rate: 2.0))
    _ = bench.wait(300)
  }

  load = log_between(20.0, 14_000.0, @load)
  ticks = bench.run(
    ramp(:force, to: @sense.sign * load, rate: log_between(1000.0, 10_000.0, @pace))
  ) + bench.wait(500)
  furthest = ticks.map(tick => @sense.sign * tick.output.sample.force).max() else panic("no ticks")
  (bench, furthest - load)
}

test "no gap takes a force ramp 500 N past its target, whether or not it halts" (
  crossing: Crossing,
  slack: Percent,
  seed: u64,
) {
  expect crossing.run(0.006 * F64(slack), seed).1 <= 500.0
}

test "a force ramp crosses a gap of up to 0.08 mm, and ends" (
  crossing: Crossing,
  gap: Percent,
  seed: u64,
) {
  // A new test begins in the middle, and only crosses half of the play.
  slack = 0.0008 * F64(gap) * if crossing.past is :nothing { 1.0 } else { 0.5 }
  expect crossing.run(slack, seed).0.driver.halt is none
}

test "force cycles of any size reverse through a gap of up to 0.08 mm, and don't strike" (
  stiffness: Tenths,
  gap: Percent,
  pull: Tenths,
  push: Tenths,
  pace: Tenths,
  seed: u64,
) {
  (low, high) = (-log_between(20.0, 5000.0, push), log_between(20.0, 5000.0, pull))
  var bench = Bench(loose_beam(stiffness, 0.0004 * F64(gap)), seed)
  _ = bench.wait(1000)
  ticks = bench.run(cycles(:force, low, high, rate: log_between(1000.0, 10_000.0, pace), count: 3))
  expect bench.driver.cycle_count == 3
  expect ticks.all(tick => low - 500.0 <= tick.output.sample.force <= high + 500.0)
}

// The ram coasts after a halt, so the worst gap is one that's barely too wide.
test "a ram that's halted just short of the stiffest beam doesn't strike it" {
  var bench = Bench(Beam { stiffness: 100_000.0, slack: 0.001 * F64(each(80..250)) })
  ticks = bench.run(ramp(:force, to: each(20.0, -20.0), rate: 10_000.0)) + bench.wait(300)
  expect greatest_load(ticks) <= 520.0
}

// Under load, so great a leak overshoots by itself until the trim has found it.
test "the greatest leak neither stalls the ram in a gap nor makes it strike" (seed: u64) {
  hydraulics = Hydraulics { null_offset: each(0.02, -0.02) }
  var seated = Bench(Beam { stiffness: 100_000.0 }, seed, hydraulics)
  var apart = Bench(Beam { stiffness: 100_000.0, slack: 0.05 }, seed, hydraulics)
  segment = ramp(:force, to: 1000.0, rate: 10_000.0)
  expect greatest_load(apart.run(segment)) <= max(greatest_load(seated.run(segment)), 1500.0)
  expect apart.driver.halt is none
}

test "force control can take over from a ram that's nearing the beam at 0.5 mm/s" (
  distance: Tenths,
  seed: u64,
) {
  var bench = Bench(Beam { stiffness: 100_000.0, slack: 0.5 }, seed)
  bench.driver.start(ramp(:position, to: 1.0, rate: 0.5))
  while bench.rig.travel < 0.499 - 0.002 * F64(distance) { _ = bench.tick() }
  ticks = bench.run(ramp(:force, to: 20.0, rate: 10_000.0)) + bench.wait(300)
  expect bench.driver.halt is none and greatest_load(ticks) <= 520.0
}

test "the ram crawls at 0.5 mm/s, which goes by `contact_force`, and halts in an empty frame" {
  (contact_force, speed) = each((100.0, 0.5), (40.0, 0.2))
  var bench = Bench(Beam { slack: 100.0 })
  bench.driver = Driver(Machine {}, bench.rig.read(), Thresholds { contact_force })
  _ = bench.wait(1000)
  ticks = bench.run(ramp(:force, to: 5000.0, rate: 10_000.0))
  expect (ticks[300].travel - ticks[100].travel).is_near(0.2 * speed, 0.002)
  expect bench.driver.halt == :gave_way and 0.15 <= bench.rig.travel <= 0.2
}

test "the leak doesn't keep a new test's light ramp at the edge of contact" (seed: u64) {
  var bench = Bench(Beam { stiffness: 100_000.0, slack: each(0.0, 0.002) }, seed)
  expect bench.run(ramp(:force, to: each(-150.0, -400.0), rate: 10_000.0)).size <= 2000
}
