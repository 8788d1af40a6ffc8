// Position cycles on a beam that has stopped carrying a load.

import beamrig { cycles, ramp }
import beamrig/rig { Beam }
import ./bench { Bench }

test "position cycles halt at the end of the first one in which a torn beam carried nothing" {
  (low, high, count, counted) = each((0.1, 1.0, 100, 6), (0.1, 1.0, 7, 6), (-1.0, -0.1, 100, 7))
  var bench = Bench(Beam { break_deflection: 0.94, collapse_time: 5s })
  ticks = bench.run(cycles(:position, low, high, rate: 2.0, count))
  expect bench.driver.cycle_count == counted and bench.driver.halt is not none
  expect ticks.last() is some(last) and last.output.sample.travel <= low

  _ = bench.wait(2000)
  expect bench.driver.break_report is none

  back = ramp(:position, to: 0.0, rate: 2.0)
  expect bench.driver.start(back) fails :halted(_)
  bench.driver.clear_halt()
  _ = bench.run(back)
  expect bench.driver.halt is none and bench.rig.travel.abs() < 0.002
}

test "position cycles halt on a beam that has worn out" {
  var bench = Bench(Beam { wear: 0.03 })
  _ = bench.run(cycles(:position, low: 0.1, high: 1.0, rate: 2.0, count: 100))
  expect 85 <= bench.driver.cycle_count <= 89
  expect bench.driver.halt is not none and bench.driver.break_report is none
}

test "position cycles that never meet the beam are all counted" {
  var bench = Bench(Beam { slack: 2.0 })
  _ = bench.run(cycles(:position, low: 0.1, high: 1.0, rate: 2.0, count: 10))
  expect bench.driver.cycle_count == 10 and bench.driver.halt is none
}
