// A segment that stops itself mustn't hide a break, make one up, or strike the beam.

import beamrig { Bounds, EndCondition, Limits, Mode, Segment, Sensor, hold, ramp }
import beamrig/rig { Beam }
import /tests/support/beams { Kind, beam_of, bench_of, full_scale }
import /tests/support/bench { Bench }
import /tests/support/draws { Sense, Tenths }
import /tests/support/tearing { expect_tear_reported, watch }

table mode_of(sensor: Sensor) -> Mode {
  :force   => :force
  :travel  => :position
  :stretch => :stretch
}

data Stop { sensor: Sensor, is_limit: Bool }

// Gives a segment an end condition or a limit at this value.
fn Stop.on(self, segment: Segment, value: F64, is_upper: Bool) -> Segment {
  if not @is_limit {
    until: EndCondition = if is_upper {
      :at_or_above(@sensor, value)
    } else {
      :at_or_below(@sensor, value)
    }

    return Segment { ..segment, until }
  }

  bounds = if is_upper { Bounds { upper: value } } else { Bounds { lower: value } }
  limits = match @sensor {
    :force => Limits { force: bounds }
    :travel => Limits { travel: bounds }
    :stretch => Limits { stretch: bounds }
  }

  Segment { ..segment, limits }
}

data Leg { mode: Mode, stop: Stop, level: Tenths, pace: Tenths, pause: Tenths }
type Legs = List<Leg> where it.size <= 6

test "a sound beam that's stopped, and then sent back, isn't reported as broken" (
  kind: Kind,
  sense: Sense,
  legs: Legs,
  seed: u64,
) {
  var bench = bench_of(beam_of(kind), 0s, seed)
  _ = bench.run(ramp(:position, to: 0.3 * full_scale(kind, :position, sense), rate: 10.0))
  for at, leg in legs {
    is_loading = at % 2 == 0
    scale = full_scale(kind, leg.mode, sense)
    to = if is_loading { 1.2 * scale } else { 0.1 * scale }
    segment = ramp(leg.mode, to, rate: (0.5 + 0.45 * F64(leg.pace)) * scale.abs())
    value = (0.2 + 0.09 * F64(leg.level)) * full_scale(kind, mode_of(leg.stop.sensor), sense)
    _ = bench.run(
      leg.stop.on(segment, value, is_loading == (sense == :tension))
    ) catch :stops_at_once {
      []
    }

    _ = bench.wait(leg.pause * leg.pause)
    expect bench.driver.halt is none | some(:beyond_limit(_, _))
    bench.driver.clear_halt()
  }

  _ = bench.wait(600)
  expect bench.driver.break_report is none and bench.driver.grip() == :gripping
}

test "a tear is reported from its start, wherever on the way down the segment stops" (
  mode: Mode,
  sense: Sense,
  is_limit: Bool,
  is_on_force: Bool,
  depth: Tenths,
  collapse: Tenths,
  seed: u64,
) {
  scale = full_scale(:usual, mode, sense)
  var bench = bench_of(Beam {}, collapse * 100ms, seed)
  _ = bench.run(ramp(mode, to: 0.8 * scale, rate: 2.0 * scale.abs()))
  _ = bench.wait(100)

  segment = each(hold(mode, 1m), ramp(mode, to: 3.0 * scale, rate: 0.1 * scale.abs()))
  (stop, share) = if is_on_force {
    (Stop { sensor: :force, is_limit }, 0.98 - 0.02 * F64(depth))
  } else {
    (Stop { sensor: :travel, is_limit }, 1.03 + 0.05 * F64(depth))
  }

  value = share * 0.8 * full_scale(:usual, mode_of(stop.sensor), sense)
  bench.driver.start(stop.on(segment, value, is_on_force != (sense == :tension)))
  before = watch(edit bench, 100)
  expect_tear_reported(edit bench, before, 1500)
}

// Runs a force ramp across a gap with a stop on the way, and returns the greatest load.
fn peak_across(beam: Beam, to: F64, rate: F64, stop: Stop, value: F64, seed: u64) -> F64 {
  var bench = Bench(beam, seed)
  _ = bench.wait(1000)
  ticks = bench.run(stop.on(ramp(:force, to, rate), value, is_upper: to > 0.0)) + bench.wait(300)
  ticks.map(tick => tick.force.abs()).max() else panic("no ticks")
}

test "no stop takes a force ramp 500 N past its target across a gap" (
  sense: Sense,
  is_limit: Bool,
  is_on_force: Bool,
  gap: Tenths,
  level: Tenths,
  target: Tenths,
  pace: Tenths,
  seed: u64,
) {
  beam = Beam { stiffness: each(1000.0, 10_000.0, 100_000.0), slack: 0.017 * F64(gap) }
  (sensor, value) = if is_on_force {
    (Sensor.force, 100.0 + 65.0 * F64(level))  // Noise may already meet less, which is refused.
  } else {
    (Sensor.travel, 0.005 + 0.017 * F64(level))
  }

  (to, rate) = (300.0 + 300.0 * F64(target), 1000.0 + 900.0 * F64(pace))
  expect peak_across(
    beam,
    sense.sign * to,
    rate,
    Stop { sensor, is_limit },
    sense.sign * value,
    seed,
  ) <= to + 500.0
}

// With the usual fade, this got to 3,925 N.
test "a limit that halts the ram as it makes up a crawl's lag doesn't overload the stiffest beam" {
  beam = Beam { stiffness: 100_000.0, slack: 0.115 }
  stop = Stop { sensor: :force, is_limit: true }
  expect peak_across(beam, to: 3000.0, rate: 10_000.0, stop, value: 700.0, seed: 5) <= 3000.0
}

// README.md gives the figures in the rest of this file.
test "the ram coasts past a stop, further if that changes the mode, and comes back" (
  mode: Mode,
  is_limit: Bool,
  place: Tenths,
  seed: u64,
) {
  (speed, same_mode, new_mode) =
    each((0.5, 0.004, 0.008), (2.0, 0.012, 0.03), (10.0, 0.06, 0.13), (1000.0, 0.65, 0.7))
  scale = full_scale(:usual, mode, :tension) / full_scale(:usual, :position, :tension)
  (stop, travel) = (Stop { sensor: :travel, is_limit }, 2.0 + 0.0137 * F64(place))
  var bench = bench_of(Beam { yield_force: 1e6 }, 0s, seed)
  _ = bench.run(stop.on(ramp(mode, to: 9.0 * scale, rate: speed * scale), travel, is_upper: true))

  coast = if is_limit and mode != :position { new_mode } else { same_mode }
  noise = if mode == :stretch { 0.015 } else { 0.0 }
  expect bench.wait(1000).all(tick => tick.travel <= travel + coast + noise)

  // The force's noise is worth 0.001 mm, both in the value that's kept and in following it.
  expect bench.rig.travel.is_near(bench.ending().sample.travel, 0.003 + noise)
}

test "a force ramp that's making up a crawl's lag passes a stop by up to 2,000 N" (
  is_limit: Bool,
  stiffness: Tenths,
  gap: Tenths,
  level: Tenths,
  seed: u64,
) {
  beam = Beam { stiffness: 1000.0 + 9900.0 * F64(stiffness), slack: 0.017 * F64(gap) }
  (stop, force) = (Stop { sensor: :force, is_limit }, 100.0 + 100.0 * F64(level))
  expect peak_across(beam, to: 50_000.0, rate: 10_000.0, stop, force, seed) <= force + 2000.0
}
