// One wrong force reading.

import beamrig { Bounds, Limits, Mode, Reading, hold, ramp }
import beamrig/rig { Beam }
import ./bench { Bench, Tick }

fn misread(edit bench: Bench, force: F64) -> Tick {
  bench.tick_with(Reading { ..bench.rig.read(), force })
}

fn holding(sign: F64, limits: Limits = Limits {}) -> Bench {
  var bench = Bench(Beam { collapse_time: 1s })
  bench.load(sign * 5000.0)
  bench.driver.start(hold(each(Mode.all), 1m, limits: limits))
  _ = bench.wait(1000)
  bench
}

test "a stray high reading isn't a break, or the start of a later one" {
  (sign, stray) = (each(1.0, -1.0), each(6500.0, 20_000.0))
  var bench = holding(sign)
  _ = misread(edit bench, sign * stray)
  _ = bench.wait(1000)
  expect bench.driver.halt is none and bench.driver.break_report is none

  bench.driver.start(ramp(:position, to: 0.0, rate: 0.1))
  bench.rig.snap()
  _ = bench.wait(2000)
  expect bench.report().before.force.is_near(sign * 5000.0, 250.0)
  expect bench.report().greatest_force == sign * stray
}

test "a stray high reading still counts for a limit, and no break follows" {
  (sign, stray) = (each(1.0, -1.0), each(6500.0, 20_000.0))
  var bench = holding(sign, Limits { force: Bounds { lower: -6000.0, upper: 6000.0 } })
  _ = misread(edit bench, sign * stray)
  _ = bench.wait(1000)
  expect bench.driver.halt == :beyond_limit(:force, if sign > 0.0 { :upper } else { :lower })
  expect bench.driver.break_report is none
}

test "a stray low reading is a break" {
  sign = each(1.0, -1.0)
  var bench = holding(sign)
  _ = misread(edit bench, sign * 3000.0)
  expect bench.driver.halt == :broke
}
