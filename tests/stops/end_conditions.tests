// Segments with an end condition.

import beamrig { Driver, EndCondition, EndReason, Machine, Reading, cycles, hold, ramp }
import beamrig/rig { Beam }
import /tests/support/bench { Bench, driver_at_zero }
import /tests/support/draws { Sense }

const contact = EndCondition.at_or_above(:force, 500.0)

test "a ramp ends on the first reading that meets its condition, and stays there" {
  sense = each(Sense.all)
  until = if sense == :tension { contact } else { EndCondition.at_or_below(:force, -500.0) }
  var bench = Bench(Beam { slack: 2.0 })
  ticks = bench.run(ramp(:position, to: sense.sign * 10.0, rate: 0.5, until))
  expect ticks.find_where(tick => sense.sign * tick.output.sample.force >= 500.0) == ticks.size - 1
  expect bench.ending().reason == :met_condition
  expect 2.05 <= sense.sign * bench.ending().sample.travel <= 2.055
  expect bench.wait(1000).all(tick => 450.0 <= sense.sign * tick.output.sample.force <= 560.0)
  expect bench.driver.halt is none
}

test "asking for that ramp before every tick changes no command" {
  seat = ramp(:position, to: 10.0, rate: 0.5, until: contact)
  var once = Bench(Beam { slack: 2.0 }), often = Bench(Beam { slack: 2.0 })
  for tick in once.run(seat) {
    often.driver.start(seat)
    expect often.tick() == tick
  }

  expect often.ending() == once.ending() and often.wait(1000) == once.wait(1000)
}

test "a ramp that never meets its condition finishes" {
  var bench = Bench(Beam { slack: 20.0 })
  _ = bench.run(ramp(:position, to: 10.0, rate: 0.5, until: contact))
  expect bench.ending().reason == :finished and bench.ending().sample.travel.is_near(10.0, 0.0005)
}

test "asking for the running ramp with another condition, or none, replaces only that" {
  (until, reason, force) = each<(EndCondition?, EndReason, F64)>(
    (some(:at_or_above(:force, 2000.0)), :met_condition, 2000.0),
    (none, :finished, 4762.0),
  )

  var changed = Bench(), direct = Bench()
  changed.driver.start(ramp(:position, to: 0.5, rate: 0.5, until: contact))
  ticks = changed.wait(50) + changed.run(ramp(:position, to: 0.5, rate: 0.5, until))
  expect ticks == direct.run(ramp(:position, to: 0.5, rate: 0.5, until))
  expect changed.ending().reason == reason and changed.ending().sample.force.is_near(force, 25.0)
}

test "a force ramp that ends on its travel keeps the force just read, in force control" {
  var bench = Bench()
  _ = bench.run(ramp(:force, to: 9000.0, rate: 2000.0, until: :at_or_above(:travel, 0.5)))
  bench.rig.crack(0.03)
  expect bench.wait(1000).all(tick => tick.output.mode == :force)
  expect bench.rig.force.is_near(bench.ending().sample.force, 10.0)
}

test "a hold that meets its condition keeps its own value" {
  var bench = Bench()
  _ = bench.run(ramp(:force, to: 5000.0, rate: 20_000.0))
  bench.driver.start(hold(:force, 1m, until: :at_or_below(:force, 4900.0)))
  _ = bench.wait(500)
  bench.rig.crack(0.03)
  _ = bench.wait(1000)
  expect bench.ending().reason == :met_condition and bench.rig.force.is_near(5000.0, 10.0)
}

test "a reading that's exactly at the value meets it, and another such segment is refused" {
  (force, until) = each(
    (50.0, EndCondition.at_or_above(:force, 50.0)),
    (-50.0, EndCondition.at_or_below(:force, -50.0)),
  )

  segment = each(ramp(:position, to: 1.0, rate: 0.1, until), hold(:position, 1ms, until))
  var driver = driver_at_zero()
  driver.start(segment)
  _ = driver.tick(Reading { force, travel: 0.0 })
  expect driver.ending?.reason == :met_condition and driver.halt is none
  expect driver.start(segment) fails :stops_at_once
  expect driver.start(ramp(:position, to: 60.0, rate: 0.1, until)) fails :out_of_range
  expect driver.start(hold(:stretch, 1s, until)) fails :no_stretch
}

test "a cycle that's completed by the reading that ends it is counted, unless it had no load" {
  (force, counted, reason) =
    each((100.0, 2, EndReason.met_condition), (99.0, 1, EndReason.halted(:load_gone)))
  var driver = Driver(Machine {}, Reading { force: 0.0, travel: 1.0 })
  until = EndCondition.at_or_below(:travel, 0.5)
  driver.start(cycles(:position, low: 1.0, high: 2.0, rate: 1.0, count: each(2, 3), until))
  for (load, travel) in [(200.0, 2.0), (0.0, 1.0), (force, 2.0), (0.0, 0.5)] {
    _ = driver.tick(Reading { force: load, travel })
  }

  expect driver.cycle_count == counted and driver.ending?.reason == reason
}

const to_stretch = ramp(:position, to: 1.0, rate: 0.5, until: :at_or_above(:stretch, 0.015))

test "a position ramp may end on its stretch, and a slip after that doesn't halt it" {
  var bench = Bench()
  _ = bench.run(to_stretch)
  expect bench.ending().reason == :met_condition and 0.51 <= bench.ending().sample.travel <= 0.53

  bench.rig.slip_clip(0.02)
  _ = bench.wait(10)
  expect bench.driver.grip() is :slipped(_) and bench.driver.halt is none
}

test "a skid past the value halts the ramp, and doesn't meet its condition" {
  var bench = Bench()
  bench.driver.start(to_stretch)
  _ = bench.wait(400)
  bench.rig.slip_clip(0.02)
  _ = bench.tick()
  expect bench.driver.halt == :lost_stretch and bench.ending().reason == :halted(:lost_stretch)

  bench.driver.clear_halt()
  expect bench.driver.start(to_stretch) fails :no_stretch
  _ = bench.run(ramp(:position, to: 1.0, rate: 0.5))
  expect bench.ending().reason == :finished
}
