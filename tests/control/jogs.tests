// Segments that replace one another, as a jog button's do.

import beamrig { Mode, Segment, cycles, hold, ramp }
import beamrig/rig { Beam, Hydraulics }
import /tests/support/beams { in_series, value_at }
import /tests/support/bench { Bench, Tick }
import /tests/support/draws { Sense, Tenths }

// Starts the segments in turn, one before every few ticks.
fn jog(edit bench: Bench, segments: [Segment], interval: Size, ticks: Size) -> List<Tick> {
  List.filled_by(ticks, at => {
    if at % interval == 0 { bench.driver.start(segments[at / interval % segments.size]) }
    bench.tick()
  })
}

test "a slow ramp goes the same way however often it's asked for" {
  var bench = Bench()
  ticks = jog(edit bench, [ramp(:position, to: -1.0, rate: 0.01)], each(1, 10, 10_000), 10_000)
  expect bench.rig.travel.is_near(-0.1, 0.005)
  expect ticks.all(tick => tick.travel <= 0.01)
}

test "slow ramps that take turns each go at their own rate" {
  var bench = Bench()
  ramps = [ramp(:position, to: -1.0, rate: 0.01), ramp(:position, to: -2.0, rate: 0.03)]
  _ = jog(edit bench, ramps, 1, 10_000)
  expect bench.rig.travel.is_near(-0.2, 0.01)
}

test "a slow ramp doesn't make up the distance that the ram fell behind a fast one" {
  sense = each(Sense.all)
  var bench = Bench(Beam { slack: 45.0 })
  bench.driver.start(ramp(:position, to: sense.sign * 40.0, rate: 1000.0))
  _ = bench.wait(50)
  bench.driver.start(ramp(:position, to: sense.sign * 40.0, rate: 1.0))
  _ = bench.wait(1000)
  expect 2.7 <= sense.sign * bench.rig.travel <= 3.0
}

type Interval = Int where 1 <= it <= 20

// The mode's value for each mm of the ram's travel, on the default beam.
fn per_mm(mode: Mode) -> F64 { value_at(Beam {}, mode, in_series(Beam {})) }

test "ramps that go one way keep the rates that were asked for, in any mode, with any leak" (
  mode: Mode,
  sense: Sense,
  pace: Tenths,
  other_pace: Tenths,
  leak: Tenths,
  interval: Interval,
  seed: u64,
) {
  hydraulics = Hydraulics { null_offset: 0.004 * F64(leak - 5) }
  var bench = Bench(Beam { yield_force: 1e6, break_deflection: 100.0 }, seed, hydraulics)
  _ = bench.run(ramp(:position, to: sense.sign * 0.3, rate: 10.0))

  // From 0.003 to 3 mm/s, for about a second each.
  speeds = [pace, other_pace].map(tenths => 0.003 * (2.0).powi(tenths))
  ramps = [
    ramp(mode, to: sense.sign * 8.0 * per_mm(mode), rate: speeds[0] * per_mm(mode)),
    ramp(mode, to: sense.sign * 9.0 * per_mm(mode), rate: speeds[1] * per_mm(mode)),
  ]

  ticks = 2 * interval * (1000 / interval)
  _ = jog(edit bench, ramps, interval, ticks)
  expected = 0.3 + speeds.sum() * F64(ticks) / 2000.0
  expect bench.driver.halt is none
  expect (sense.sign * bench.rig.travel).is_near(expected, 0.02 + 0.005 * expected)
}

test "fast position ramps that take turns keep their rate" (pace: Tenths, interval: Interval) {
  rate = 5.0 + 4.0 * F64(pace)
  var bench = Bench(Beam { slack: 100.0 })
  ticks = jog(edit bench, [48.0, 49.0].map(to => ramp(:position, to, rate)), interval, 1000)
  expect ticks[999].travel.is_near(rate, 0.01)
}

test "a ramp that follows one the ram couldn't keep up with starts from the ram, in any mode" (
  mode: Mode,
  moment: Tenths,
  seed: u64,
) {
  sense = each(Sense.all)
  to = sense.sign * 9.0
  var bench = Bench(Beam { yield_force: 1e6, break_deflection: 100.0 }, seed)
  _ = bench.run(ramp(:position, to: 0.03 * to, rate: 10.0))
  bench.driver.start(ramp(mode, to: to * per_mm(mode), rate: 1000.0 * per_mm(mode)))
  reached = bench.wait(1 + 5 * moment)[5 * moment].travel
  bench.driver.start(ramp(mode, to: to * per_mm(mode), rate: 0.1 * per_mm(mode)))
  _ = bench.wait(1000)
  expect bench.rig.travel.is_near(reached + sense.sign * 0.1, 0.03)
}

test "a slow force ramp doesn't make up what a new test lost on a fast one while it crawled" {
  var bench = Bench()
  bench.driver.start(ramp(:force, to: 14_000.0, rate: each(50_000.0, 1e6)))
  _ = bench.wait(each(5, 20))
  bench.driver.start(ramp(:force, to: 14_000.0, rate: 100.0))
  _ = bench.wait(1000)
  expect 50.0 <= bench.rig.force <= 200.0  // It may still be crawling, and lag.
}

test "force ramps that take turns cross a gap, and don't strike" (pace: Tenths, seed: u64) {
  rate = 1000.0 + 900.0 * F64(pace)
  var bench = Bench(Beam { stiffness: each(1000.0, 100_000.0), slack: each(0.0, 0.05) }, seed)
  ticks = jog(edit bench, [1000.0, 1001.0].map(to => ramp(:force, to, rate)), 1, 2000)
  expect ticks.all(tick => tick.output.sample.force <= 1500.0)
  expect bench.driver.halt is none and bench.rig.force.is_near(1000.0, 25.0)
}

test "a ramp that turns back starts from the ram, and not from a setpoint that's far ahead" {
  var bench = Bench(Beam { slack: 45.0 })
  bench.driver.start(ramp(:position, to: 40.0, rate: 1000.0))
  reached = bench.wait(50)[49].travel
  bench.driver.start(ramp(:position, to: 0.0, rate: 1.0))
  expect bench.wait(1000)[999].travel.is_near(reached - 1.0, 0.01)
}

const slow_fall = ramp(:position, to: -1.0, rate: 0.01)

test "a slow ramp that takes turns with a hold or its reverse doesn't follow the leak" {
  (other, end) = each((hold(:position, 1s), -0.05), (ramp(:position, to: 1.0, rate: 0.01), 0.0))
  var bench = Bench()
  ticks = jog(edit bench, [slow_fall, other], each(1, 5), 10_000)
  expect bench.rig.travel.is_near(end, 0.01) and ticks.all(tick => tick.travel <= 0.02)
}

test "slow cycles that are restarted on every tick don't follow the leak" {
  var bench = Bench()
  ticks =
    jog(edit bench, [cycles(:position, low: -0.2, high: -0.1, rate: 0.01, count: 5)], 1, 10_000)
  expect bench.rig.travel.is_near(-0.1, 0.01) and ticks.all(tick => tick.travel <= 0.02)
}

test "a hold doesn't make up the distance that the ram fell behind a fast ramp" {
  var bench = Bench(Beam { slack: 45.0 })
  bench.driver.start(ramp(:position, to: 40.0, rate: 1000.0))
  _ = bench.wait(50)
  _ = bench.run(hold(:position, 1s))
  expect bench.rig.travel.is_near(1.77, 0.01)
}

type Shape = up | down | hold | cycles_up | cycles_down
data Turn { shape: Shape, pace: Tenths }
type Turns = List<Turn> where it.size <= 3

// Every target is far off, so this is the speed that's asked for throughout, in mm/s.
fn Turn.speed(self, slowest: F64) -> F64 {
  speed = slowest * (2.0).powi(@pace)
  match @shape {
    :up | :cycles_up => speed
    :down | :cycles_down => -speed
    :hold => 0.0
  }
}

fn Turn.segment(self, mode: Mode, slowest: F64) -> Segment {
  (far, rate) = (9.0 * per_mm(mode), @speed(slowest).abs() * per_mm(mode))
  match @shape {
    :up => ramp(mode, to: far, rate)
    :down => ramp(mode, to: -far, rate)
    :hold => hold(mode, 1m)
    :cycles_up => cycles(mode, low: -far, high: far, rate, count: 1)
    :cycles_down => cycles(mode, low: -far, high: -0.9 * far, rate, count: 1)
  }
}

test "any segments that take turns in one mode take the ram where their rates add up to" (
  mode: Mode,
  sense: Sense,
  first: Turn,
  more: Turns,
  leak: Tenths,
  interval: Interval,
  seed: u64,
) {
  hydraulics = Hydraulics { null_offset: 0.004 * F64(leak - 5) }
  var bench = Bench(Beam { yield_force: 1e6, break_deflection: 100.0 }, seed, hydraulics)
  start = sense.sign * 2.5
  _ = bench.run(ramp(:position, to: start, rate: 10.0))

  // From 0.001 to 1 mm/s, for about two seconds in all.
  turns = [first] + more
  rounds = 2000 / (interval * turns.size)
  segments = turns.map(turn => turn.segment(mode, 0.001))
  _ = jog(edit bench, segments, interval, rounds * interval * turns.size)
  distance = turns.sum(turn => turn.speed(0.001)) * F64(rounds * interval) / 1000.0
  expect bench.driver.halt is none
  expect bench.rig.travel.is_near(start + distance, 0.03 + 0.005 * distance.abs())
}

test "a fast ramp that takes turns with its reverse doesn't follow the leak" (
  pace: Tenths,
  interval: Interval,
) {
  var bench = Bench(Beam { slack: 100.0 })
  rate = 5.0 + 1.5 * F64(pace)
  ticks = jog(edit bench, [40.0, -40.0].map(to => ramp(:position, to, rate)), interval, 10_000)

  // The valve can't turn that quickly, so the ram may be 20 ms of the rate beyond its swing.
  expect ticks.all(tick => tick.travel.abs() <= rate * F64(interval + 20) / 1000.0)
}

test "however a fast ramp is handed on, a slow segment doesn't make up its lag" (
  mode: Mode,
  moment: Tenths,
  relays: Turns,
  last: Shape,
  seed: u64,
) {
  var bench = Bench(Beam { yield_force: 1e6, break_deflection: 100.0 }, seed)
  _ = bench.run(ramp(:position, to: 0.5, rate: 10.0))
  bench.driver.start(Turn { shape: each(Shape.up, :down), pace: 10 }.segment(mode, 1.0))
  reached = bench.wait(1 + moment)[moment].travel
  for turn in relays { bench.driver.start(turn.segment(mode, 1.0)) }
  bench.driver.start(Turn { shape: last, pace: 0 }.segment(mode, 0.001))
  _ = bench.wait(1000)
  expect bench.rig.travel.is_near(reached, 0.03)
}

test "a ramp to a place that only the setpoint has passed still halts on an overload" {
  sense = each(Sense.all)
  var bench = Bench(Beam { stiffness: 100_000.0, yield_force: 1e6 })
  bench.driver.start(ramp(:position, to: sense.sign * 20.0, rate: 1000.0))
  _ = bench.wait(10)
  _ = bench.run(ramp(:position, to: sense.sign * 3.0, rate: 1000.0))
  expect bench.driver.halt == :over_force
}

test "a force ramp that turns back in a gap doesn't first make up what it lost by crawling" {
  var bench = Bench(Beam { slack: 0.07 })
  bench.driver.start(ramp(:force, to: 9000.0, rate: 10_000.0))
  _ = bench.wait(100)
  expect bench.run(ramp(:force, to: -500.0, rate: 10_000.0)).all(tick => tick.travel < 0.06)
}
