// Why a segment ended.

import beamrig { cycles, hold, ramp }
import beamrig/rig { Beam }
import /tests/support/bench { Bench }

test "a segment that runs to its end has finished, with the sample of its last tick" {
  var bench = Bench()
  _ = bench.wait(10)
  expect bench.driver.ending is none

  ticks = bench.run(
    each(
      ramp(:position, to: 0.2, rate: 2.0),
      hold(:force, 50ms),
      cycles(:position, low: 0.1, high: 0.2, rate: 2.0, count: 2),
    )
  )

  _ = bench.wait(10)
  expect bench.ending().reason == :finished
  expect bench.ending().sample == ticks.last()?.output.sample
}

test "there's no ending while the next segment runs, but a refusal leaves it" {
  var bench = Bench()
  _ = bench.run(hold(:position, 5ms))
  expect bench.driver.start(ramp(:position, to: 60.0, rate: 1.0)) fails :out_of_range
  expect bench.ending().reason == :finished

  bench.driver.start(hold(:position, 5ms))
  expect bench.driver.ending is none
  _ = bench.wait(4)
  expect bench.driver.ending is none
}

test "a segment that halted keeps its first reason, through a later break and a clearing" {
  var bench = Bench(Beam { hardening: 0.0, break_deflection: 40.0 })
  ticks = bench.run(ramp(:force, to: 20_000.0, rate: 5000.0))
  bench.rig.snap()
  _ = bench.wait(10)
  expect bench.driver.halt == :broke

  bench.driver.clear_halt()
  _ = bench.wait(10)
  expect bench.ending().reason == :halted(:gave_way)
  expect bench.ending().sample == ticks.last()?.output.sample
}

test "a halt after a segment has finished doesn't change its ending" {
  var bench = Bench()
  _ = bench.run(ramp(:force, to: 5000.0, rate: 20_000.0))
  ending = bench.ending()
  bench.rig.snap()
  _ = bench.wait(10)
  expect bench.driver.halt == :broke and bench.ending() == ending and ending.reason == :finished
}

test "a halt on the tick that would have finished a segment wins" {
  var bench = Bench(Beam { break_deflection: 0.94, collapse_time: 5s })
  _ = bench.run(cycles(:position, low: 0.1, high: 1.0, rate: 2.0, count: 7))
  expect bench.ending().reason == :halted(:load_gone)
}
