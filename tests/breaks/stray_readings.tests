// One wrong force reading.

import beamrig {
  Bounds, Driver, EndCondition, Limits, Machine, Mode, Reading, Segment, cycles, hold, ramp,
}
import beamrig/rig { Beam }
import /tests/support/beams { Kind, beam_of, bench_of, full_scale }
import /tests/support/bench { Bench, Tick }
import /tests/support/draws { Sense, Tenths, log_between }
import /tests/support/tearing { expect_tear_reported, watch }

fn misread(edit bench: Bench, force: F64) -> Tick {
  bench.tick_with(Reading { ..bench.rig.read(), force })
}

fn holding(mode: Mode, sense: Sense, limits: Limits = Limits {}) -> Bench {
  var bench = Bench(Beam { collapse_time: 1s })
  bench.load(sense.sign * 5000.0)
  bench.driver.start(hold(mode, 1m, limits: limits))
  _ = bench.wait(1000)
  bench
}

test "a stray high reading isn't a break, or the start of a later one" {
  (sense, stray) = (each(Sense.all), each(6500.0, 20_000.0))
  var bench = holding(each(Mode.all), sense)
  _ = misread(edit bench, sense.sign * stray)
  _ = bench.wait(1000)
  expect bench.driver.halt is none and bench.driver.break_report is none

  bench.driver.start(ramp(:position, to: 0.0, rate: 0.1))
  bench.rig.snap()
  _ = bench.wait(2000)
  expect bench.report().before.force.is_near(sense.sign * 5000.0, 250.0)
  expect bench.report().greatest_force == sense.sign * stray
}

test "a stray high reading still counts for a limit, and no break follows" {
  (sense, stray) = (each(Sense.all), each(6500.0, 20_000.0))
  limits = Limits { force: Bounds { lower: -6000.0, upper: 6000.0 } }
  var bench = holding(each(Mode.all), sense, limits)
  _ = misread(edit bench, sense.sign * stray)
  _ = bench.wait(1000)
  expect bench.driver.halt == :beyond_limit(:force, if sense == :tension { :upper } else { :lower })
  expect bench.driver.break_report is none
}

test "a stray reading that's beyond the range halts all but a position hold, and does no more" {
  mode = each(Mode.all)
  var bench = holding(mode, :tension)
  _ = misread(edit bench, 150_000.0)
  expect bench.driver.halt == if mode == :position { none } else { :over_force }
  expect bench.driver.is_running() == (mode == :position)

  _ = bench.wait(1000)
  expect bench.driver.break_report is none and bench.driver.grip() == :gripping
  expect bench.rig.force.is_near(5000.0, 100.0)
}

test "a segment whose limit a stray reading is beyond is refused, until the next tick" {
  var bench = holding(:force, :tension)
  _ = misread(edit bench, 6500.0)
  limited = hold(:force, 1m, limits: Limits { force: Bounds { upper: 6000.0 } })
  expect bench.driver.start(limited) fails :stops_at_once
  _ = bench.tick()
  expect bench.driver.start(limited) succeeds
}

test "a clip-on believes the first force after its fitting, so a stray one there makes it slip" {
  is_first = each(true, false)
  var bench = Bench()
  bench.load(5000.0)
  bench.driver.start(hold(:position, 1m))
  bench.driver.take_off_clip_on()
  _ = bench.wait(1000)
  bench.driver.fit_clip_on()
  if not is_first { _ = bench.tick() }
  _ = misread(edit bench, 90_000.0)
  _ = bench.tick()
  expect (bench.driver.grip() is :slipped(_)) == is_first

  _ = bench.wait(1000)
  expect (bench.driver.grip() == :gripping) == not is_first and bench.driver.halt is none
}

test "a stray reading in a gap doesn't make force control strike the beam" {
  var bench = Bench(Beam { stiffness: 100_000.0, slack: 0.05 })
  _ = bench.wait(1000)
  bench.driver.start(ramp(:force, to: 1000.0, rate: 10_000.0))
  var ticks = bench.wait(50)
  expect misread(edit bench, 5000.0).force == 0.0

  while bench.driver.is_running() { ticks.push(bench.tick()) }
  expect (ticks + bench.wait(500)).all(tick => tick.output.sample.force <= 1100.0)
  expect bench.ending().reason == :finished and bench.driver.halt is none
}

test "a stray low reading is a break" {
  sense = each(Sense.all)
  var bench = holding(each(Mode.all), sense)
  _ = misread(edit bench, sense.sign * 3000.0)
  expect bench.driver.halt == :broke
}

type Shape = rising | held | falling
type Moment = Int where 0 <= it <= 500

test "no stray high reading in a ramp or a hold is a failure, or changes what a later tear shows" (
  kind: Kind,
  mode: Mode,
  sense: Sense,
  shape: Shape,
  moment: Moment,
  size: Tenths,
  is_opposite: Bool,
  seed: u64,
) {
  scale = full_scale(kind, mode, sense)
  var bench = bench_of(beam_of(kind), 300ms, seed)
  _ = bench.run(ramp(mode, to: 0.6 * scale, rate: 2.0 * scale.abs()))
  bench.driver.start(match shape {
    :rising => ramp(mode, to: 2.0 * scale, rate: 0.1 * scale.abs())
    :held => hold(mode, 1m)
    :falling => ramp(mode, to: 0.0, rate: 0.1 * scale.abs())
  })

  // From 800 N above the load to near the end of the machine's range.
  _ = bench.wait(moment)
  (force, stiffness) = (bench.rig.force, bench.driver.stiffness())
  stray = (force + log_between(800.0, 88_000.0, size) * force.sign())
    * if is_opposite { -1.0 } else { 1.0 }
  expect misread(edit bench, stray).output.sample.force == stray
  expect bench.driver.stiffness() == stiffness

  before = watch(edit bench, 200)
  expect bench.driver.halt is none and bench.driver.grip() == :gripping
  expect_tear_reported(edit bench, before, 1000)
  expect bench.report().greatest_force.abs() >= stray.abs()
}

test "force control never takes a stray reading as the value to keep" (sense: Sense, seed: u64) {
  var bench = Bench(Beam {}, seed)
  bench.load(sense.sign * 5000.0)
  until = if sense == :tension {
    EndCondition.at_or_above(:force, 6000.0)
  } else {
    EndCondition.at_or_below(:force, -6000.0)
  }

  (running, next) = each<(Segment, Segment?)>(
    (ramp(:force, to: sense.sign * 9000.0, rate: 10.0, until), none),
    (hold(:position, 1m), some(hold(:force, 1m))),
    (ramp(:force, to: 0.0, rate: 10.0), some(hold(:force, 1m))),
    (hold(:stretch, 1m), some(ramp(:force, to: 0.0, rate: 10.0))),
  )

  bench.driver.start(running)
  _ = bench.wait(100)
  force = misread(edit bench, sense.sign * 20_000.0).force
  if next is some(segment) {
    bench.driver.start(segment)
  } else {
    expect bench.ending().reason == :met_condition
  }

  expect bench.wait(1000).all(tick => tick.force.is_near(force, 100.0))
  expect bench.driver.halt is none
}

test "a stray reading still counts for cycles, records and turning points" {
  var bench = Bench()
  bench.driver.start(cycles(:force, low: 1000.0, high: 9000.0, rate: 10_000.0, count: 1))
  _ = bench.wait(500)
  ticks = [misread(edit bench, 12_000.0)] + bench.wait(1000)
  expect bench.ending().reason == :finished and ticks.all(tick => tick.force < 5100.0)
  expect ticks.filter_map(tick => tick.output.cycle).map(record => record.force.greatest)
    == [12_000.0]
  expect ticks[1].output.turning_point?.sample.force == 12_000.0
}

// Says whether these readings, which follow one of 1,000 N at 0 mm, are a break.
fn ends_in_break(readings: [(F64, F64)]) -> Bool {
  var driver = Driver(Machine {}, Reading { force: 1000.0, travel: 0.0 })
  for (force, travel) in readings { _ = driver.tick(Reading { force, travel }) }
  driver.break_report is not none
}

// README.md gives these limits.
test ends_in_break {
  [(1219.0, 0.0), (970.0, 0.0)]                                => true
  [(1221.0, 0.0), (970.0, 0.0)]                                => false
  [(3219.0, 0.01), (1000.0, 0.01)]                             => true
  [(3221.0, 0.01), (1000.0, 0.01)]                             => false
  [(3000.0, -0.01), (1000.0, -0.01)]                           => false
  [(3000.0, 0.0), (3000.0, 0.0), (1000.0, 0.0)]                => true
  [(3000.0, 0.0), (1000.0, 0.0), (3000.0, 0.0), (1000.0, 0.0)] => false
  [(3000.0, 0.0), (700.0, 0.0)]                                => true
}
