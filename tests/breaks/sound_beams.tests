// Beams that lose load without breaking.

import beamrig { Driver, Machine, Reading, Thresholds, cycles, ramp }
import beamrig/rig { Beam, Rig }
import /tests/support/bench { Bench, driver_at_zero }
import /tests/support/draws { Percent, SignedTenths }

type Grade = Int where 0 <= it <= 2

// It goes to one travel, and may then cycle from there through a span.
data Move { to: SignedTenths, span: Grade, speed: Grade }
type Moves = List<Move> where it.size <= 5

data Material {
  stiffness: Grade,
  yield_force: Grade,
  hardening: Grade,
  wear: Grade,
  has_slack: Bool,
}

fn Material.beam(self) -> Beam {
  Beam {
    stiffness: [3000.0, 10_000.0, 60_000.0][@stiffness],
    yield_force: [6000.0, 15_000.0, 50_000.0][@yield_force],
    hardening: [0.0, 500.0, 2000.0][@hardening],
    wear: [0.0, 0.03, 0.1][@wear],
    slack: if @has_slack { 0.3 } else { 0.0 },
    break_deflection: 100.0,
  }
}

test "a beam that yields, wears, unloads or reverses isn't reported as broken" (
  material: Material,
  preload: SignedTenths,
  moves: Moves,
  seed: u64,
) {
  var bench = Bench(material.beam(), seed)
  _ = bench.run(ramp(:position, to: 0.2 * F64(preload), rate: 10.0))
  bench.driver = Driver(Machine {}, bench.rig.read())
  expect_no_break(edit bench, moves)
}

// Noise makes a light touch and fast wear likelier to pass for a break. README.md has those limits.
test "a noisy travel sensor makes no break, if `min_break_drop` is above what it can hide" (
  material: Material,
  noise: Grade,
  moves: Moves,
  seed: u64,
) {
  machine = Machine { travel_noise: [0.002, 0.005, 0.01][noise] }
  beam = Beam { ..material.beam(), slack: 0.0, wear: 0.0 }
  hidden = 2.0 * machine.travel_noise * beam.stiffness + 2.0 * machine.force_noise
  var rig = Rig(machine, beam, seed: seed)
  driver = Driver(machine, rig.read(), Thresholds { min_break_drop: max(hidden, 200.0) })
  var bench = Bench { rig, driver }
  expect_no_break(edit bench, moves)
}

fn expect_no_break(edit bench: Bench, moves: [Move]) {
  for move in moves {
    (to, rate) = (0.3 * F64(move.to), [2.0, 10.0, 40.0][move.speed])
    _ = bench.run(ramp(:position, to, rate))
    if move.span > 0 {
      span = if move.span == 1 { 0.1 } else { 1.5 }
      _ = bench.run(cycles(:position, low: to - span, high: to, rate, count: 3))
    }
  }

  expect bench.driver.break_report is none
}

test "a beam may spring back nearly twice as steeply as it took up its load" {
  var driver = driver_at_zero()
  for at in 0..=1000 {
    _ = driver.tick(Reading { force: 10.0 * F64(at), travel: F64(at) / 1000.0 })
  }

  for at in 0..1000 {
    force = max(10_000.0 - 19.0 * F64(at), 0.0)
    _ = driver.tick(Reading { force, travel: 1.0 - F64(at) / 1000.0 })
  }

  expect driver.break_report is none
}

test "touching a stiff beam with barely the load of the smallest break isn't one" {
  var bench = Bench(Beam { stiffness: 100_000.0, slack: 0.3 }, 0)
  _ = bench.run(ramp(:position, to: 0.30225, rate: 0.5))
  _ = bench.run(ramp(:position, to: 0.0, rate: 0.5))
  expect bench.driver.break_report is none
}

test "a crack and the wear of later cycles don't add up to a break" (seed: u64) {
  var bench = Bench(Beam { wear: 0.03 }, seed)
  bench.driver.start(cycles(:position, low: 0.3, high: 1.0, rate: 5.0, count: 20))
  _ = bench.wait(each(200, 300, 400, 500))
  bench.rig.crack(0.1)
  bench.finish()
  expect bench.driver.halt is none and bench.driver.cycle_count == 20
}

test "force control may touch a stiff beam lightly across a gap, and back off" {
  var bench = Bench(Beam { stiffness: 100_000.0, slack: 0.5 }, 10755470978511583067)
  bench.driver.start(ramp(:position, to: 1.0, rate: 0.5))
  while bench.rig.travel < 0.497 { _ = bench.tick() }
  _ = bench.run(ramp(:force, to: 20.0, rate: 10_000.0))
  _ = bench.wait(300)
  expect bench.driver.break_report is none
}

test "no light touch is a break, however wide the gap and however fast the ram leaves" (
  gap: Percent,
  stiffness: Percent,
  step: Percent,
  extra: Percent,
) {
  (edge, slope) = (0.01 * F64(gap), 1000.0 * F64(stiffness))
  var driver = driver_at_zero()
  for at in 1..=1000 {
    _ = driver.tick(Reading { force: 0.0, travel: edge * F64(at) / 1000.0 })
  }

  peak = 199 + extra
  for load in 1..=peak / step + 1 {
    force = F64(min(load * step, peak))
    _ = driver.tick(Reading { force, travel: edge + force / slope })
  }

  _ = driver.tick(Reading { force: 0.0, travel: edge })
  expect driver.break_report is none
}
