// Whole tests that are made up at random.

import beamrig { Driver, Machine, Mode, Reading, Segment, Thresholds, cycles, hold, ramp }
import beamrig/rig { Beam, Hydraulics, Rig }
import /tests/support/beams { Kind, value_at }
import /tests/support/bench { Bench }
import /tests/support/draws { Level, SignedTenths }

type Pace = Level

type Step =
  | ramp(Mode, SignedTenths, Pace)
  | hold(Mode)
  | cycle(Mode, Pace)
  | interrupt(Mode, SignedTenths, u8)

type Steps = List<Step> where it.size <= 8

// These are further apart than the beams that the tests of tears use.
table sound_beam(kind: Kind) -> Beam {
  :soft     => Beam { stiffness: 1500.0, break_deflection: 100.0 }
  :usual    => Beam {}
  :stiff    => Beam { stiffness: 60_000.0, yield_force: 1e6 }
  :yielding => Beam { yield_force: 6000.0, hardening: 3000.0 }
  :wearing  => Beam { wear: 0.02 }
}

// Its scale is a deflection of 1 mm.
fn segment_of(beam: Beam, step: Step) -> Segment {
  match step {
    :ramp(mode, to, pace) => {
      scale = value_at(beam, mode, beam.stiffness)
      ramp(mode, to: scale * F64(to) / 10.0, rate: scale * F64(pace))
    }
    :hold(mode) => hold(mode, 200ms)
    :cycle(mode, pace) => {
      scale = value_at(beam, mode, beam.stiffness)
      cycles(mode, low: -0.3 * scale, high: 0.8 * scale, rate: scale * F64(pace), count: 1)
    }
    :interrupt(mode, to, _) => segment_of(beam, :ramp(mode, to, 5))
  }
}

test "a sound beam raises no alarm, and its break is then caught" (
  kind: Kind,
  steps: Steps,
  seed: u64,
) {
  beam = sound_beam(kind)
  var bench = Bench(beam, seed), ticks = bench.wait(1)

  // A very short ramp can end while the ram is still coasting, so the last hold brings it to rest.
  for step in steps + [Step.ramp(:force, 7, 4), Step.hold(:force)] {
    if step is :interrupt(_, _, after) {
      bench.driver.start(segment_of(beam, step))
      ticks += bench.wait(after)
    } else {
      ticks += bench.run(segment_of(beam, step))
    }
  }

  expect bench.driver.halt is none and bench.driver.grip() == :gripping
  expect bench.driver.cycle_count == steps.count(step => step is :cycle(_, _))

  bench.rig.snap()
  broke_at = bench.rig.travel
  ticks += bench.wait(200)
  expect bench.driver.halt == :broke
  expect ticks.last_items(200).all(tick => tick.travel.is_near(broke_at, 0.03))
  for at in 1..ticks.size {
    (before, after) = (ticks[at - 1].output, ticks[at].output)
    expect (after.valve - before.valve).abs() <= if after.mode == before.mode { 1600 } else { 0 }
  }
}

test "another frame, at another tick rate, needs only its own description" (seed: u64) {
  machine = Machine {
    period: each(250us, 4ms),
    top_speed: 200.0,
    frame_stiffness: 40_000.0,
    bandwidth: 25.0,
    max_valve_step: 4000,
    force_noise: 0.5,
    travel_noise: 0.002,
  }

  var rig = Rig(
    machine,
    Beam { stiffness: 200.0, break_deflection: 5.0 },
    Hydraulics { valve_lag: 6ms },
    seed,
  )
  var driver = Driver(machine, rig.read(), Thresholds {
    min_stiffness: 20.0,
    min_break_drop: 10.0,
    contact_force: 5.0,
  })

  for segment in [
    cycles(:force, low: 100.0, high: 800.0, rate: 2000.0, count: 2),
    ramp(:force, to: 2000.0, rate: 1000.0),
  ] {
    driver.start(segment)
    while driver.is_running() { rig.drive(driver.tick(rig.read()).valve) }
  }

  expect driver.grip() == :gripping
  expect driver.break_report is some(report)
    and report.cycle_count == 2
    and report.before.force.is_near(1000.0, 6.0)
}

type Call = start(Segment) | clear_halt | fit_clip_on | take_off_clip_on | tick(Reading)

test "wild settings and readings leave the stiffness finite" (
  machine: Machine,
  thresholds: Thresholds,
  first: Reading,
  calls: List<Call>,
) {
  var driver = Driver(machine, first, thresholds)
  for call in calls {
    match call {
      :start(segment) => driver.start(segment) catch _ {}
      :clear_halt => driver.clear_halt()
      :fit_clip_on => driver.fit_clip_on() catch _ {}
      :take_off_clip_on => driver.take_off_clip_on() catch _ {}
      :tick(reading) => _ = driver.tick(reading)
    }

    expect (driver.stiffness() else 0.0).is_finite()
  }
}
