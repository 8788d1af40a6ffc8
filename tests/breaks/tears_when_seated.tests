// Tears in a test that began under load, or that has a low `break_share`.

import beamrig { Mode, Thresholds, cycles, hold, ramp }
import beamrig/rig { Beam }
import /tests/support/beams { bench_of }
import /tests/support/bench { Bench }
import /tests/support/draws { Tenths }
import /tests/support/tearing { expect_tear_reported, watch }

// Tears the beam as the position falls slowly, or in a stretch hold.
fn expect_tear_at(edit bench: Bench, load: F64, mode: Mode) {
  bench.load(load)
  if mode == :position {
    bench.driver.start(ramp(:position, to: 0.0, rate: 0.1))
  } else {
    bench.driver.start(hold(mode, 1m))
    _ = bench.wait(1000)
  }

  bench.rig.snap()
  bench.finish()
  expect bench.driver.halt == :broke
  expect bench.report().before.force.is_near(load, 0.05 * load) and bench.report().mode == mode
}

test "a seated beam's tear is reported from where it began" {
  (seat, load, collapse_time, mode) = each(
    (500.0, 5000.0, 1s, Mode.position),
    (2000.0, 14_000.0, 1s, Mode.position),
    (500.0, 5000.0, 8s, Mode.stretch),
  )

  var bench = Bench(Beam { collapse_time }, u64(each(1..=20)))
  bench.seat(seat)
  expect_tear_at(edit bench, load, mode)
}

test "a low `break_share` doesn't hide a tear" {
  (collapse_time, mode) = each((500ms, Mode.position), (5s, Mode.stretch))
  thresholds = Thresholds { break_share: 0.05 }
  var bench = Bench(Beam { collapse_time }, u64(each(1..=20)), thresholds: thresholds)
  expect_tear_at(edit bench, 3000.0, mode)
}

test "a beam that yielded as it was seated may spring back steeply" {
  var bench = Bench(Beam { yield_force: 400.0, break_deflection: 40.0 }, u64(each(1..=20)))
  bench.seat(500.0, Thresholds { break_share: each(0.2, 0.05) })
  bench.load(5000.0)
  _ = bench.run(ramp(:position, to: 0.0, rate: 0.1))
  expect bench.driver.halt is none and bench.driver.break_report is none
}

test "no springback from an unseen yield is a break, or the start of a later tear" (
  seat: Tenths,
  yield_share: Tenths,
  wariness: Tenths,
  pace: Tenths,
  is_cycled: Bool,
  seed: u64,
) {
  force = 700.0 + 50.0 * F64(seat)
  beam = Beam { yield_force: force * (0.5 + 0.06 * F64(yield_share)) }
  var bench = bench_of(beam, 50ms, seed)
  bench.seat(force, Thresholds { break_share: 0.2 - 0.015 * F64(wariness) })
  bench.load(6500.0)

  (top, rate) = (bench.rig.travel, 0.1 + 0.07 * F64(pace))
  if is_cycled {
    _ = bench.run(cycles(:position, top - 1.0, top, rate: 10.0 * rate, count: 2))
    _ = bench.run(ramp(:position, to: top, rate: 10.0 * rate))
  }

  bench.driver.start(ramp(:position, to: 0.0, rate))

  // The springback is over within 0.3 mm, and the tear is a second after that.
  _ = bench.wait((300.0 / rate + 900.0).to_int_clamped(0, 10_000))
  before = watch(edit bench, 100)
  expect_tear_reported(edit bench, before, 200)
}
