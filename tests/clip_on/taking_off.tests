// Taking the clip-on off during a test.

import beamrig { Bounds, Limits, hold, ramp }
import /tests/support/bench { Bench }

const stretch_limit = Limits { stretch: Bounds { upper: 0.1 } }

test "a clip-on that's taken off before a break hasn't slipped, and changes no valve command" {
  var bench = Bench()
  _ = bench.run(ramp(:position, to: 0.5, rate: 0.5))
  var left_on = copy bench
  bench.driver.take_off_clip_on()
  bench.has_stretch = false

  to_break = ramp(:force, to: 30_000.0, rate: 2000.0)
  ticks = bench.run(to_break) + bench.wait(500)
  others = left_on.run(to_break) + left_on.wait(500)
  expect ticks.map(tick => tick.output.valve) == others.map(tick => tick.output.valve)

  report = bench.report()
  expect report.before.force.is_near(19_160.0, 20.0)
  expect report.before.stretch is none and report.detected.stretch is none
  expect bench.driver.grip() == :absent
}

test "it can't be taken off in stretch control, even between segments" {
  var bench = Bench()
  bench.driver.start(ramp(:stretch, to: 0.015, rate: 0.02))
  expect bench.driver.take_off_clip_on() fails :in_stretch_control
  _ = bench.wait(300)
  expect bench.driver.take_off_clip_on() fails :in_stretch_control
  bench.finish()
  _ = bench.wait(100)
  expect bench.driver.take_off_clip_on() fails :in_stretch_control
  expect bench.driver.grip() == :gripping and bench.ending().reason == :finished

  // The next tick leaves stretch control, and needs no stretch for that.
  bench.driver.start(hold(:force, 1s))
  bench.driver.take_off_clip_on()
  expect bench.tick().output.mode == :force and bench.driver.halt is none
}

test "it can't be taken off under a limit on the stretch, which outlasts its segment" {
  var bench = Bench()
  _ = bench.run(hold(:position, 100ms, limits: stretch_limit))
  _ = bench.wait(100)
  expect bench.driver.take_off_clip_on() fails :stretch_is_watched
  expect bench.driver.grip() == :gripping
}

test "it can't be taken off under an end condition on the stretch, until that segment has ended" {
  var bench = Bench()
  bench.driver.start(ramp(:position, to: 1.0, rate: 0.5, until: :at_or_above(:stretch, 0.05)))
  _ = bench.wait(500)
  expect bench.driver.take_off_clip_on() fails :stretch_is_watched
  expect bench.driver.grip() == :gripping
  bench.finish()

  bench.driver.take_off_clip_on()
  bench.driver.take_off_clip_on()
  expect bench.driver.start(hold(:stretch, 1s)) fails :no_stretch
  expect bench.driver.start(hold(:position, 1s, limits: stretch_limit)) fails :no_stretch
  expect bench.driver.start(hold(:force, 1s, until: :at_or_above(:stretch, 0.0))) fails :no_stretch
  expect bench.ending().reason == :finished and bench.ending().sample.stretch is not none
}

test "it can be taken off once stretch control has halted, and the halt stays" {
  var bench = Bench()
  _ = bench.run(ramp(:stretch, to: 0.2, rate: 0.2, limits: stretch_limit))
  bench.driver.take_off_clip_on()
  _ = bench.wait(100)
  expect bench.driver.grip() == :absent and bench.driver.halt == :beyond_limit(:stretch, :upper)
}

test "a turning point from before it was taken off keeps its stretch" {
  var bench = Bench()
  _ = bench.run(ramp(:position, to: 0.5, rate: 5.0))
  _ = bench.wait(100)
  bench.driver.take_off_clip_on()
  ticks = bench.run(ramp(:position, to: 0.0, rate: 5.0))
  expect ticks.all(tick => tick.output.sample.stretch is none)
  expect ticks.filter_map(tick => tick.output.turning_point) is [peak]
    and peak.sample.stretch is some(stretch)
    and stretch.is_near(0.0143, 0.0005)
}

test "taking off a clip-on that has slipped doesn't hide the slip" {
  var bench = Bench()
  bench.rig.slip_clip(0.02)
  _ = bench.tick()
  bench.driver.take_off_clip_on()
  expect bench.driver.grip() == :slipped(1ms)
}
