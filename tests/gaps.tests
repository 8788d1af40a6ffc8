// Force control across a gap between the ram and the beam.

import beamrig { cycles, ramp }
import beamrig/rig { Beam }
import ./bench { Bench, Tick }

fn greatest_load(ticks: [Tick]) -> F64 {
  ticks.map(tick => tick.output.sample.force.abs()).max() else panic("no ticks")
}

test "a force ramp doesn't strike the beam across a gap" {
  slack = each(0.0, 0.02, 0.05, 0.09, 0.5)
  var bench = Bench(Beam { stiffness: each(1000.0, 10_000.0, 100_000.0), slack })
  ticks = bench.run(ramp(:force, to: each(1000.0, -1000.0), rate: each(1000.0, 10_000.0)))
  expect greatest_load(ticks + bench.wait(1000)) <= 1500.0
  if slack <= 0.05 { expect bench.driver.halt is none and ticks.size <= 2000 }
  if slack == 0.5 { expect bench.driver.halt == :gave_way }
}

test "force cycles that reverse through a small gap run to their end, in good time" {
  (slack, longest) = each((0.0, 5800), (0.04, 9000))
  var bench = Bench(Beam { stiffness: each(10_000.0, 100_000.0), slack })
  ticks = bench.run(ramp(:position, to: 0.07, rate: 0.2))
    + bench.run(cycles(:force, low: -5000.0, high: 5000.0, rate: 20_000.0, count: 5))
  expect bench.driver.cycle_count == 5 and ticks.size <= longest
  expect greatest_load(ticks) <= 5500.0
}
