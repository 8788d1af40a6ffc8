// Beams that soften slowly in a long hold.

import beamrig { Mode, hold, ramp }
import beamrig/rig { Beam }
import /tests/support/beams { bench_of }
import /tests/support/bench { Bench }
import /tests/support/draws { Sense, Tenths, log_between }

fn held_in(mode: Mode, time: Duration) -> Bench {
  var bench = Bench(Beam { wear: 0.01 })
  bench.load(10_000.0)
  bench.driver.start(hold(mode, time))
  bench
}

// Checks the running estimate, and that of a break at this moment.
fn expect_stiffness(bench: Bench, least: F64, most: F64) {
  expect bench.driver.stiffness() is some(stiffness) and least <= stiffness <= most

  var snapped = copy bench
  snapped.rig.snap()
  _ = snapped.wait(2)
  expect snapped.report().stiffness is some(stiffness) and least <= stiffness <= most
}

test "a force hold of an hour runs to its end, and keeps the stiffness" {
  set_time_limit(120s)
  var bench = held_in(:force, 1h)
  while bench.driver.is_running() {
    sample = bench.tick().output.sample
    expect sample.force.is_near(10_000.0, 100.0)
    if sample.time == 20m { expect_stiffness(bench, 6000.0, 10_500.0) }
  }

  expect bench.ending().reason == :finished
  expect_stiffness(bench, 6000.0, 10_500.0)
}

test "a long stretch hold keeps the stiffness" {
  var bench = held_in(:stretch, 20m)
  bench.finish()
  expect bench.ending().reason == :finished
  expect_stiffness(bench, 4000.0, 10_500.0)
}

test "unloading after a long hold measures the stiffness again" {
  (mode, least, most) = each((Mode.force, 8300.0, 8700.0), (Mode.stretch, 4700.0, 5000.0))
  var bench = held_in(mode, 20m)
  bench.finish()
  expect bench.driver.stiffness() is some(kept) and 9200.0 <= kept <= 9400.0

  _ = bench.run(ramp(:force, to: 1000.0, rate: 2000.0))
  expect bench.driver.stiffness() is some(measured) and least <= measured <= most
}

test "a beam that yields flat still halts force control" {
  var bench = Bench(Beam { hardening: 0.0, break_deflection: 40.0 })
  ticks = bench.run(ramp(:force, to: 16_000.0, rate: 5000.0)) + bench.wait(1000)
  expect bench.driver.halt == :gave_way and ticks.all(tick => tick.travel < 2.6)
}

test "a slow tear still halts a force hold, and is reported" {
  var bench = Bench(Beam { collapse_time: each(5s, 20s) })
  bench.load(10_000.0)
  bench.driver.start(hold(:force, 1m))
  _ = bench.wait(1000)
  bench.rig.snap()
  expect bench.wait(25_000).all(tick => tick.travel <= 1.7) and bench.driver.halt == :broke
  expect bench.report().before.force.is_near(10_000.0, 200.0)
}

// Softens the beam on each tick, so that it would deflect at this speed under a steady force.
fn creep(edit bench: Bench, speed: F64, ticks: Size) {
  for _ in 0..ticks {
    deflection = bench.rig.travel - bench.rig.force / 200_000.0
    bench.rig.crack(speed / 1000.0 / deflection.abs())
    _ = bench.tick()
  }
}

test "no creep of under 0.001 mm/s halts a hold, or changes the stiffness then or afterward" (
  mode: Mode,
  sense: Sense,
  firmness: Tenths,
  haste: Tenths,
  has_ended: Bool,
  seed: u64,
) {
  beam = Beam { stiffness: log_between(1000.0, 30_000.0, firmness) }
  var bench = bench_of(beam, 0s, seed)
  bench.load(sense.sign * 10_000.0)
  measured = bench.driver.stiffness() else panic("no stiffness")
  bench.driver.start(hold(mode, if has_ended { 1ms } else { 1h }))
  creep(edit bench, 0.00009 * F64(1 + haste), 60_000)
  expect bench.driver.halt is none

  // The stride that was under way may still end, by noise. So may one on the way down.
  (least, most) = (0.9 * measured - 300.0, 1.1 * measured + 300.0)
  expect_stiffness(bench, least, most)
  _ = bench.run(ramp(:position, to: bench.rig.travel - sense.sign * 0.015, rate: 0.1))
  expect_stiffness(bench, least, most)
}

test "a beam that creeps faster than that gives way" {
  (speed, ticks) = each((0.002, 500_000), (0.005, 130_000))
  var bench = Bench()
  bench.load(10_000.0)
  creep(edit bench, speed, ticks)
  expect bench.driver.halt == :gave_way
}

test "steps of less than a stride, with long holds between, still show the stiffness" {
  var bench = Bench(Beam { stiffness: 100_000.0 })
  for step in 1..=28 {
    bench.load(500.0 * F64(step))
    _ = bench.run(hold(:force, 20s))
  }

  expect bench.driver.stiffness() is some(stiffness) and stiffness.is_near(66_667.0, 3000.0)
}
