// Which refusal is given, when there's more than one reason to refuse a segment.

import beamrig { Bounds, Limits, Segment, cycles, hold, ramp }
import /tests/support/bench { Bench }

const overload = ramp(:force, to: 100_000.0, rate: 5000.0)

test "limits that are out of order come before the range, and that before a missing stretch" {
  var bench = Bench(has_stretch: false)
  backward = cycles(:stretch, low: 0.02, high: 0.01, rate: 0.01, count: 1)
  expect bench.driver.start(backward) fails :limits_out_of_order

  watched = Segment { ..overload, limits: Limits { stretch: Bounds { upper: 0.1 } } }
  expect bench.driver.start(watched) fails :out_of_range

  crossed = Segment { ..overload, limits: Limits { travel: Bounds { lower: 1.0, upper: -1.0 } } }
  expect bench.driver.start(crossed) fails :limits_out_of_order
}

test "a halt comes before a broken specimen, and that before any other reason" {
  var bench = Bench(has_stretch: false)
  bench.load(5000.0)
  bench.rig.snap()
  _ = bench.wait(10)
  expect bench.driver.start(overload) fails :halted(:broke)

  bench.driver.clear_halt()
  expect bench.driver.start(overload) fails :specimen_is_broken
  expect bench.driver.start(hold(:stretch, 1m)) fails :specimen_is_broken
  expect bench.driver.start(cycles(:force, 20.0, 10.0, 1.0, 1)) fails :specimen_is_broken
}
