// Fitting the clip-on during a test.

import beamrig { Bounds, Limits, Quantity, Reading, cycles, hold, ramp }
import beamrig/rig { Beam }
import /tests/support/bench { Bench, Tick }

const slow_ramp = ramp(:position, to: 1.0, rate: 0.5)

fn have_no_stretch(ticks: [Tick]) -> Bool { ticks.all(tick => tick.output.sample.stretch is none) }

test "a clip-on that's fitted once the beam is seated is followed from the next tick" {
  var bench = Bench(Beam { slack: 2.0 }, has_stretch: false)
  _ = bench.run(ramp(:position, to: 10.0, rate: 0.5, until: :at_or_above(:force, 500.0)))
  _ = bench.wait(1000)
  bench.has_stretch = true
  expect have_no_stretch(bench.wait(10))

  by_stretch = ramp(:stretch, to: 0.02, rate: 0.02)
  expect bench.driver.start(by_stretch) fails :no_stretch
  bench.driver.fit_clip_on()
  expect bench.driver.start(by_stretch) fails :no_stretch
  expect bench.driver.grip() == :absent

  reading = bench.rig.read()
  expect bench.tick_with(reading).output.sample.stretch == reading.stretch
  expect reading.stretch is some(stretch) and 0.0013 <= stretch <= 0.0017
  _ = bench.run(by_stretch)
  expect bench.ending().reason == :finished and 6600.0 <= bench.ending().sample.force <= 6750.0
  expect bench.driver.halt is none
}

test "one that's off for fatigue cycles may read anything, and go back on at any value" {
  var bench = Bench()
  _ = bench.run(ramp(:position, to: 0.5, rate: 0.5))
  bench.driver.take_off_clip_on()
  bench.driver.start(cycles(:force, 1000.0, 9000.0, rate: 16_000.0, count: 5))
  wild: List<Quantity?> = [3.0, -3.0, none]
  var ticks = List<Tick>()
  while bench.driver.is_running() {
    ticks.push(bench.tick_with(Reading { ..bench.rig.read(), stretch: wild[ticks.size % 3] }))
  }

  expect bench.driver.cycle_count == 5 and have_no_stretch(ticks)

  bench.driver.fit_clip_on()
  bench.rig.slip_clip(0.5)
  expect bench.tick().output.sample.stretch is some(stretch) and stretch.is_near(0.503, 0.0005)
  ticks = bench.run(ramp(:stretch, to: 0.52, rate: 0.02))
  expect ticks.size <= 1100 and ticks.all(tick => tick.output.sample.force <= 6800.0)
  expect bench.ending().reason == :finished and 6600.0 <= bench.ending().sample.force <= 6750.0
  expect bench.driver.halt is none
}

test "a fitting whose reading has no stretch comes to nothing, and the next one is watched" {
  var bench = Bench(has_stretch: false)
  bench.driver.start(slow_ramp)
  _ = bench.wait(400)
  bench.driver.fit_clip_on()
  _ = bench.tick()
  bench.has_stretch = true
  expect have_no_stretch(bench.wait(399)) and bench.driver.grip() == :absent

  bench.driver.fit_clip_on()
  expect bench.wait(400).all(tick => tick.output.sample.stretch is not none)
  bench.rig.slip_clip(0.02)
  expect have_no_stretch(bench.wait(1)) and bench.driver.grip() == :slipped(1201ms)
  bench.finish()
  expect bench.ending().reason == :finished
}

test "fitting one that's trusted changes nothing, and taking it off cancels a fitting" {
  var bench = Bench(), ticks = List<Tick>()
  var left_alone = copy bench
  bench.driver.start(slow_ramp)
  while bench.driver.is_running() {
    bench.driver.fit_clip_on()
    ticks.push(bench.tick())
  }

  expect ticks == left_alone.run(slow_ramp)

  bench.driver.take_off_clip_on()
  bench.driver.fit_clip_on()
  bench.driver.take_off_clip_on()
  expect have_no_stretch(bench.wait(100))
}

test "it can be taken off and fitted while halted, which clears nothing" {
  var bench = Bench()
  limits = Limits { force: Bounds { upper: 5000.0 } }
  _ = bench.run(ramp(:position, to: 1.0, rate: 0.5, limits: limits))
  ending = bench.ending()
  expect ending.reason == :halted(:beyond_limit(:force, :upper))

  bench.driver.take_off_clip_on()
  _ = bench.wait(100)
  bench.driver.fit_clip_on()
  expect bench.tick().output.sample.stretch is not none
  expect bench.driver.halt == :beyond_limit(:force, :upper) and bench.ending() == ending
  bench.driver.clear_halt()
  expect bench.driver.start(hold(:stretch, 1s)) succeeds
}

test "one that has slipped can't be fitted again, even once it has been taken off" {
  var bench = Bench()
  bench.rig.slip_clip(0.02)
  _ = bench.tick()
  if each(false, true) { bench.driver.take_off_clip_on() }
  expect bench.driver.fit_clip_on() fails :has_slipped
  expect have_no_stretch(bench.wait(100)) and bench.driver.grip() == :slipped(1ms)
  expect bench.driver.start(hold(:stretch, 1s)) fails :no_stretch
}

test "fitting one that's trusted doesn't excuse a skid, though taking it off first does" {
  var bench = Bench()
  is_moved = each(false, true)
  if is_moved { bench.driver.take_off_clip_on() }
  bench.rig.slip_clip(0.02)
  bench.driver.fit_clip_on()
  _ = bench.tick()
  expect bench.driver.grip() == if is_moved { :gripping } else { :slipped(1ms) }
}
