// The clip-on goes on and comes off at random moments.

import beamrig { Quantity, Reading, cycles, ramp }
import beamrig/rig { Beam }
import /tests/support/bench { Bench, Tick }

type Offset = Int where -5000 <= it <= 5000  // In microns.
data Change { after: u8, offset: Offset, stray: Quantity? }
type Changes = List<Change> where it.size <= 12

// Fits the clip-on somewhere new, and ticks once.
fn refit(edit bench: Bench, offset: Offset) {
  bench.driver.take_off_clip_on()
  bench.rig.slip_clip(0.001 * F64(offset))
  bench.driver.fit_clip_on()
  _ = bench.tick()
}

test "coming off and going on, in mid-cycle, raises no alarm and changes no valve command" (
  changes: Changes,
  seed: u64,
) {
  var left_on = Bench(Beam { stretch_ratio: each(0.011, 0.19), slack: 0.05, wear: 0.01 }, seed)
  left_on.driver.start(
    each(
      cycles(:position, low: -2.0, high: 2.0, rate: 30.0, count: 100),
      cycles(:force, low: -1000.0, high: 9000.0, rate: 50_000.0, count: 100),
    )
  )

  var bench = copy left_on
  for at, change in changes {
    is_on = at % 2 == 1
    if is_on {
      bench.rig.slip_clip(0.001 * F64(change.offset))
      bench.driver.fit_clip_on()
    } else {
      bench.driver.take_off_clip_on()
    }

    for _ in 0..change.after {
      own = bench.rig.read()
      reading = if is_on { own } else { Reading { ..own, stretch: change.stray } }
      (output, usual) = (bench.tick_with(reading).output, left_on.tick().output)
      expect output.valve == usual.valve and output.cycle == usual.cycle
      expect output.sample.stretch == if is_on { own.stretch } else { none }
    }
  }

  expect bench.driver.is_running()
}

test "a small skid is caught on the very next tick after a fitting" (offset: Offset, seed: u64) {
  var bench = Bench(Beam {}, seed)
  bench.driver.start(ramp(:force, to: 10_000.0, rate: 10_000.0))
  _ = bench.wait(500)
  refit(edit bench, offset)
  bench.rig.slip_clip(each(0.003, -0.003))
  _ = bench.tick()
  expect bench.driver.grip() == :slipped(502ms)
}

test "a clip-on that's fitted loosely is caught within 0.2 mm" (offset: Offset, seed: u64) {
  var bench = Bench(Beam {}, seed)
  _ = bench.run(ramp(:position, to: 0.7, rate: 5.0))
  refit(edit bench, offset)
  bench.rig.loosen_clip()
  _ = bench.run(ramp(:position, to: each(0.9, 0.5), rate: each(0.2, 5.0)))
  expect bench.driver.grip() is :slipped(_)
}

// Ramps the stretch by what's worth 6,000 N, at this rate in N/s, from a clip-on that's had a tick.
fn ramp_by_stretch(edit bench: Bench, ratio: F64, rate: F64) -> List<Tick> {
  from = bench.tick().output.sample.stretch else panic("the clip-on is off")
  bench.run(ramp(:stretch, to: from + 0.6 * ratio, rate: rate / 10_000.0 * ratio)) + bench.wait(300)
}

fn early_lag(ticks: [Tick], rate: F64) -> F64 {
  var lag = 0.0
  for at, tick in ticks[..200] {
    lag = max(lag, ticks[0].force + rate * F64(at) / 1000.0 - tick.force)
  }

  lag
}

// Either clip-on's slope is unknown until the ram has moved. In 30,000 seeds, the worst lags of the
// two were within 20 N of each other, and just under these limits.
test "a stretch ramp after a fitting sets off as a test's first does, and soon keeps up" (
  offset: Offset,
  seed: u64,
) {
  (ratio, rate, lag) = each((0.03, 6700.0, 350.0), (0.03, 20_000.0, 660.0), (0.19, 20_000.0, 250.0))
  var left_on = Bench(Beam { stretch_ratio: ratio }, seed)
  _ = left_on.wait(1000)
  var unmoved = copy left_on
  _ = left_on.run(ramp(:position, to: 0.5, rate: 2.0))
  _ = left_on.wait(200)
  var bench = copy left_on
  refit(edit bench, offset)
  _ = left_on.tick()

  ticks = ramp_by_stretch(edit bench, ratio, rate)
  expect bench.ending().reason == :finished and bench.driver.halt is none
  expect early_lag(ticks, rate) < lag
  expect early_lag(ramp_by_stretch(edit unmoved, ratio, rate), rate) < lag

  usual = ramp_by_stretch(edit left_on, ratio, rate)
  for at in 200..min(ticks.size, usual.size) {
    expect ticks[at].force.is_near(usual[at].force, 60.0)
  }
}

// In the air the stretch doesn't follow the ram, so the slope that's found there is far too low.
test "what a clip-on showed before it came off has no say once it's fitted again" (
  offset: Offset,
  seed: u64,
) {
  beam = Beam { slack: 1.0, stretch_ratio: 0.19 }
  var runs = List<List<Tick>>()
  for was_on in [true, false] {
    var bench = Bench(beam, seed, has_stretch: was_on)
    _ = bench.run(ramp(:position, to: 0.9, rate: 5.0))
    bench.driver.take_off_clip_on()
    _ = bench.run(ramp(:position, to: 1.5, rate: 5.0))
    bench.has_stretch = true
    refit(edit bench, offset)
    runs.push(ramp_by_stretch(edit bench, beam.stretch_ratio, 20_000.0))
    expect bench.ending().reason == :finished
  }

  expect runs[0].map(tick => tick.output.valve) == runs[1].map(tick => tick.output.valve)
}
