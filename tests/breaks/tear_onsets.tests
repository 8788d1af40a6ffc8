// Tears that are made up at random. The simulated frame knows when each began, so the report is
// compared with that, whatever the driver did on the way down.

import beamrig { Mode, Segment, cycles, hold, ramp }
import beamrig/rig { Beam }
import /tests/support/beams { Kind, beam_of, bench_of, full_scale }
import /tests/support/bench { Bench }
import /tests/support/draws { Sense, Tenths }
import /tests/support/tearing { expect_tear_reported, watch }

type Moment = Int where 0 <= it <= 1000
type Slowness = Int where 1 <= it <= 16

// Tears the beam in 100 ticks' time. A `next` segment starts on the tear's first tick.
fn expect_true_report(edit bench: Bench, next: Segment? = none) {
  before = watch(edit bench, 100)
  if next is some(segment) { bench.driver.start(segment) }
  expect_tear_reported(edit bench, before, 1500)
}

test "a tear in a rising ramp or a hold is reported from where its fall began" (
  kind: Kind,
  mode: Mode,
  sense: Sense,
  is_held: Bool,
  collapse: Tenths,
  moment: Moment,
  seed: u64,
) {
  scale = full_scale(kind, mode, sense)
  var bench = bench_of(beam_of(kind), collapse * 100ms, seed)
  _ = bench.run(ramp(mode, to: 0.5 * scale, rate: 2.0 * scale.abs()))
  bench.driver.start(ramp(mode, to: 3.0 * scale, rate: 0.4 * scale.abs()))
  _ = bench.wait(moment)
  if is_held { _ = bench.run(hold(mode, 100ms)) }
  expect_true_report(edit bench)
}

test "a tear at any point of a cycle is reported from where its fall began" (
  kind: Kind,
  mode: Mode,
  sense: Sense,
  collapse: Tenths,
  cycles_before: Tenths,
  moment: Moment,
  seed: u64,
) {
  scale = full_scale(kind, mode, sense)
  (low, high) = (min(0.55 * scale, scale), max(0.55 * scale, scale))
  var bench = bench_of(beam_of(kind), collapse * 30ms, seed)
  _ = bench.run(ramp(mode, to: 0.55 * scale, rate: 2.0 * scale.abs()))
  bench.driver.start(cycles(mode, low, high, rate: scale.abs(), count: 100))
  _ = bench.wait(1000 * cycles_before + moment)
  expect_true_report(edit bench)
}

test "a tear in a falling ramp is reported from where its fall began" (
  kind: Kind,
  mode: Mode,
  sense: Sense,
  collapse: Tenths,
  moment: Moment,
  slowness: Slowness,
  seed: u64,
) {
  scale = full_scale(kind, mode, sense)
  var bench = bench_of(beam_of(kind), collapse * slowness * 7500us, seed)
  _ = bench.run(ramp(mode, to: scale, rate: 2.0 * scale.abs()))
  bench.driver.start(ramp(mode, to: 0.0, rate: 1.6 * scale.abs() / F64(slowness)))
  before = watch(edit bench, (moment + 100) * slowness / 4)
  expect_tear_reported(edit bench, before.last_items(100), 1500)
}

test "a tear that starts with a change of mode is reported in the new one" (
  kind: Kind,
  from: Mode,
  to: Mode,
  collapse: Tenths,
  seed: u64,
) {
  scale = full_scale(kind, from, :tension)
  var bench = bench_of(beam_of(kind), collapse * 30ms, seed)
  _ = bench.run(ramp(from, to: 0.6 * scale, rate: 2.0 * scale))
  expect_true_report(edit bench, hold(to, 1s))
}

test "a beam that gave way, and breaks later, is reported from that later break" (
  is_cracked: Bool,
  reloaded_in: Mode?,
  collapse: Tenths,
  moment: Moment,
  seed: u64,
) {
  var bench = bench_of(Beam { hardening: 0.0 }, collapse * 100ms, seed)
  _ = bench.run(ramp(:force, to: if is_cracked { 10_000.0 } else { 30_000.0 }, rate: 10_000.0))
  if is_cracked { bench.rig.crack(0.19) }
  _ = bench.wait(600 + moment)
  expect bench.driver.halt == :gave_way

  if reloaded_in is some(mode) {
    bench.driver.clear_halt()
    _ = bench.run(ramp(:force, to: 5000.0, rate: 10_000.0))
    _ = bench.run(hold(mode, 600ms))
  }

  expect_true_report(edit bench)
}
