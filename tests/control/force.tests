import beamrig { Mode, hold, ramp }
import beamrig/rig { Beam }
import /tests/support/beams { in_series }
import /tests/support/bench { Bench }
import /tests/support/draws { Sense }

test "a force ramp keeps its rate on soft and stiff beams, with no tuning by hand" (seed: u64) {
  stiffness = each(1000.0, 10_000.0, 100_000.0)
  beam = Beam { stiffness, break_deflection: 100.0 }
  var bench = Bench(beam, seed)
  ticks = bench.run(ramp(:force, to: 10_000.0, rate: 5000.0))
  for at in 500..1950 { expect ticks[at].force.is_near(5.0 * F64(at), 100.0) }
  expect bench.run(hold(:force, 500ms)).all(tick => tick.force.is_near(10_000.0, 40.0))

  actual = in_series(beam)
  expect bench.driver.stiffness() is some(found) and found.is_near(actual, 0.03 * actual + 200.0)
}

test "the stiffness is unknown until the ram has moved" {
  var bench = Bench()
  _ = bench.run(hold(:force, 1s))
  expect bench.driver.stiffness() is none
}

test "the ramp keeps its rate when the beam yields to a sixth of its stiffness" (seed: u64) {
  var bench = Bench(Beam {}, seed)
  ticks = bench.run(ramp(:force, to: 18_000.0, rate: 2000.0))
  for at in 500..8900 { expect ticks[at].force.is_near(2.0 * F64(at), 120.0) }

  // The ramp begins at a noisy reading, which can put all of it 12 N out. Gains that hadn't been
  // retuned would be 190 N out.
  for at in 8200..8900 { expect ticks[at].force.is_near(2.0 * F64(at), 25.0) }
  expect bench.driver.stiffness() is some(found) and found.is_near(1653.0, 250.0)
}

test "a beam that has yielded flat can be unloaded by force, though it springs back stiff" (
  seed: u64,
) {
  var bench = Bench(Beam { hardening: 0.0 }, seed)
  _ = bench.run(ramp(:position, to: 3.0, rate: 2.0))
  expect bench.driver.stiffness() is some(found) and found.abs() < 250.0

  ticks = bench.run(ramp(:force, to: 0.0, rate: 10_000.0))
  for at in 0..1450 {
    expect ticks[at].force.is_near(15_000.0 - 10.0 * F64(at), 400.0)
  }

  expect bench.rig.force.abs() < 25.0
}

test "changing mode in mid-ramp repeats the valve command, and the ramp goes smoothly on" (
  seed: u64,
) {
  var bench = Bench(Beam {}, seed)
  bench.driver.start(ramp(:position, to: 1.4, rate: 1.0))
  var last = bench.wait(400)[399]
  for mode in [Mode.force, :position, :force, :position] {
    bench.driver.start(
      if mode == :force {
        ramp(mode, to: 14_000.0, rate: 9500.0)
      } else {
        ramp(mode, to: 1.4, rate: 1.0)
      }
    )

    ticks = bench.wait(200)
    expect last.output.mode != mode and ticks[0].output.mode == mode
    expect ticks[0].output.valve == last.output.valve
    expect ticks.all(tick => (tick.output.valve - last.output.valve).abs() < 150)
    last = ticks[199]
  }
}

test "a force hold on a stiff beam that has just been seated keeps its force" {
  var bench = Bench(Beam { stiffness: 100_000.0, slack: 0.5 })
  _ = bench.run(ramp(:position, to: 0.5045, rate: 0.5))
  _ = bench.wait(200)
  expect bench.run(hold(:force, 2s)).all(tick => tick.force.is_near(300.0, 50.0))
}

test "a stiff beam that has yielded flat can be unloaded slowly by force" {
  var bench = Bench(Beam { stiffness: 100_000.0, hardening: 0.0 })
  _ = bench.run(ramp(:position, to: 2.5, rate: 2.0))
  _ = bench.wait(200)
  ticks = bench.run(ramp(:force, to: 14_000.0, rate: 1000.0))
  expect bench.driver.halt is none
  expect ticks.all(tick => tick.force > 13_950.0 and tick.travel < 2.51)
}

type Stiffness = Int where 1 <= it <= 100  // In kN/mm.
type Microns = Int where 0 <= it <= 100
type Past = air | flat_yield | hardening_yield

// Leaves a beam at rest under load. The travel that led there says little of its stiffness.
fn bench_after(past: Past, stiffness: F64, sense: Sense, beyond: F64, seed: u64) -> Bench {
  beam = Beam { stiffness, yield_force: 2000.0, break_deflection: 100.0 }
  compliance = 1.0 / in_series(beam)
  (specimen, travel) = match past {
    :air => (Beam { ..beam, slack: 0.5 + beyond }, 0.5 + 400.0 * compliance)
    :flat_yield => (Beam { ..beam, hardening: 0.0 }, 0.7 + 2000.0 * compliance)
    :hardening_yield => (Beam { ..beam, hardening: 300.0 }, 0.7 + 2000.0 * compliance)
  }

  var bench = Bench(specimen, seed)
  _ = bench.run(ramp(:position, to: sense.sign * (travel + beyond), rate: 1.0))
  _ = bench.wait(1000)
  bench
}

test "force control takes over smoothly on any beam, whatever the ram went through before" (
  past: Past,
  stiffness: Stiffness,
  beyond: Microns,
  seed: u64,
) {
  sense = each(Sense.all)
  var bench = bench_after(past, 1000.0 * F64(stiffness), sense, 0.001 * F64(beyond), seed)
  start = sense.sign * bench.rig.force
  ticks = bench.run(ramp(:force, to: sense.sign * (start - 200.0), rate: 1000.0))
  expect ticks.all(tick => start - 300.0 < sense.sign * tick.force < start + 100.0)
  expect bench.wait(500).all(tick => (sense.sign * tick.force).is_near(start - 200.0, 50.0))
  expect bench.driver.halt is none
}

test "a crack in a position hold doesn't leave force control sluggish" (seed: u64) {
  var bench = Bench(Beam {}, seed)
  _ = bench.run(ramp(:position, to: 0.5, rate: 2.0))
  _ = bench.wait(1000)
  bench.rig.crack(0.1)
  _ = bench.wait(100)
  start = bench.rig.force
  ticks = bench.run(ramp(:force, to: start + 1000.0, rate: 1000.0))
  for at in 0..900 { expect ticks[at].force.is_near(start + F64(at), 60.0) }
}

test "a soft beam that has yielded doesn't give way as it's unloaded by force" {
  var bench = bench_after(:hardening_yield, 1000.0, :compression, beyond: 0.001, seed: 128)
  _ = bench.run(ramp(:force, to: bench.rig.force + 200.0, rate: 1000.0))
  expect bench.driver.halt is none
}
