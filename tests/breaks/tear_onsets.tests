// Tears that are made up at random. The simulated frame knows when each began, so the report is
// compared with that, whatever the driver did on the way down.

import beamrig { Mode, Sample, Segment, cycles, hold, ramp }
import beamrig/rig { Beam }
import /tests/support/bench { Bench }

pub type Kind = soft | usual | stiff | yielding | wearing
pub type Sense = tension | compression
pub type Tenths = Int where 0 <= it <= 10
type Moment = Int where 0 <= it <= 1000
type Slowness = Int where 1 <= it <= 16

pub table beam_of(kind: Kind) -> Beam {
  :soft     => Beam { stiffness: 3000.0 }
  :usual    => Beam {}
  :stiff    => Beam { stiffness: 30_000.0 }
  :yielding => Beam { yield_force: 7000.0, hardening: 3000.0 }
  :wearing  => Beam { wear: 0.03 }
}

// The beam only breaks when it's told to.
pub fn bench_of(beam: Beam, collapse_time: Duration, seed: u64) -> Bench {
  Bench(Beam { ..beam, break_deflection: 100.0, collapse_time }, seed)
}

// The mode's value when the beam, new and elastic, carries 10,000 N.
pub fn full_scale(kind: Kind, mode: Mode, sense: Sense) -> F64 {
  beam = beam_of(kind)
  force = if sense == :tension { 10_000.0 } else { -10_000.0 }
  match mode {
    :position => force / beam.stiffness + force / 200_000.0
    :force => force
    :stretch => beam.stretch_ratio * force / beam.stiffness
  }
}

// A sample, with the stiffness that the driver had found by then, and the mode that it went on in.
pub data Seen { sample: Sample, stiffness: F64?, mode: Mode }

pub fn watch(edit bench: Bench, ticks: Size) -> List<Seen> {
  List.filled_by(ticks, _ => {
    stiffness = bench.driver.stiffness()
    output = bench.tick().output
    Seen { sample: output.sample, stiffness, mode: output.mode }
  })
}

// Tears the beam in 100 ticks' time. A `next` segment starts on the tear's first tick.
fn expect_true_report(edit bench: Bench, next: Segment? = none) {
  before = watch(edit bench, 100)
  if next is some(segment) { bench.driver.start(segment) }
  expect_tear_reported(edit bench, before, 1500)
}

// Tears the beam now. The report has to be of one moment, which is neither well before the tear nor
// partway down it. Force control may raise the load a little after the tear has begun.
pub fn expect_tear_reported(edit bench: Bench, before: [Seen], ticks: Size) {
  expect bench.driver.break_report is none

  bench.rig.snap()
  after = watch(edit bench, ticks)
  expect bench.driver.halt == :broke

  report = bench.report()
  top = after.map(seen => seen.sample.force.abs()).max() else panic("no ticks")
  expect report.before.force.abs().is_near(top, 0.02 * top + 250.0)
  expect (before + after).any(
    seen => seen.sample == report.before and seen.stiffness == report.stiffness
  )
  expect report.mode == after[0].mode
}

test "a tear in a rising ramp or a hold is reported from where its fall began" (
  kind: Kind,
  mode: Mode,
  sense: Sense,
  is_held: Bool,
  collapse: Tenths,
  moment: Moment,
  seed: u64,
) {
  scale = full_scale(kind, mode, sense)
  var bench = bench_of(beam_of(kind), collapse * 100ms, seed)
  _ = bench.run(ramp(mode, to: 0.5 * scale, rate: 2.0 * scale.abs()))
  bench.driver.start(ramp(mode, to: 3.0 * scale, rate: 0.4 * scale.abs()))
  _ = bench.wait(moment)
  if is_held { _ = bench.run(hold(mode, 100ms)) }
  expect_true_report(edit bench)
}

test "a tear at any point of a cycle is reported from where its fall began" (
  kind: Kind,
  mode: Mode,
  sense: Sense,
  collapse: Tenths,
  cycles_before: Tenths,
  moment: Moment,
  seed: u64,
) {
  scale = full_scale(kind, mode, sense)
  (low, high) = (min(0.55 * scale, scale), max(0.55 * scale, scale))
  var bench = bench_of(beam_of(kind), collapse * 30ms, seed)
  _ = bench.run(ramp(mode, to: 0.55 * scale, rate: 2.0 * scale.abs()))
  bench.driver.start(cycles(mode, low, high, rate: scale.abs(), count: 100))
  _ = bench.wait(1000 * cycles_before + moment)
  expect_true_report(edit bench)
}

test "a tear in a falling ramp is reported from where its fall began" (
  kind: Kind,
  mode: Mode,
  sense: Sense,
  collapse: Tenths,
  moment: Moment,
  slowness: Slowness,
  seed: u64,
) {
  scale = full_scale(kind, mode, sense)
  var bench = bench_of(beam_of(kind), collapse * slowness * 7500us, seed)
  _ = bench.run(ramp(mode, to: scale, rate: 2.0 * scale.abs()))
  bench.driver.start(ramp(mode, to: 0.0, rate: 1.6 * scale.abs() / F64(slowness)))
  before = watch(edit bench, (moment + 100) * slowness / 4)
  expect_tear_reported(edit bench, before.last_items(100), 1500)
}

test "a tear that starts with a change of mode is reported in the new one" (
  kind: Kind,
  from: Mode,
  to: Mode,
  collapse: Tenths,
  seed: u64,
) {
  scale = full_scale(kind, from, :tension)
  var bench = bench_of(beam_of(kind), collapse * 30ms, seed)
  _ = bench.run(ramp(from, to: 0.6 * scale, rate: 2.0 * scale))
  expect_true_report(edit bench, hold(to, 1s))
}

test "a beam that gave way, and breaks later, is reported from that later break" (
  is_cracked: Bool,
  reloaded_in: Mode?,
  collapse: Tenths,
  moment: Moment,
  seed: u64,
) {
  var bench = bench_of(Beam { hardening: 0.0 }, collapse * 100ms, seed)
  _ = bench.run(ramp(:force, to: if is_cracked { 10_000.0 } else { 30_000.0 }, rate: 10_000.0))
  if is_cracked { bench.rig.crack(0.19) }
  _ = bench.wait(600 + moment)
  expect bench.driver.halt == :gave_way

  if reloaded_in is some(mode) {
    bench.driver.clear_halt()
    _ = bench.run(ramp(:force, to: 5000.0, rate: 10_000.0))
    _ = bench.run(hold(mode, 600ms))
  }

  expect_true_report(edit bench)
}
