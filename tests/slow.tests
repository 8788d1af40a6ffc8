// Machines whose valve opens more slowly than the default one's, or whose tick is longer.

import beamrig { Machine, cycles, ramp }
import beamrig/rig { Beam }
import ./bench { Bench }

const machines = [
  Machine { max_valve_step: 100 },
  Machine { max_valve_step: 200 },
  Machine { period: 5ms },
]

fn at_rest(machine: Machine, beam: Beam, seed: u64) -> Bench {
  var bench = Bench(beam, seed, machine: machine)
  _ = bench.wait(2000)
  bench
}

test "fast force cycles keep near their limits" {
  machine = machines[each(0..3)]
  var bench = at_rest(machine, Beam {}, 1)
  forces = bench.run(cycles(:force, low: 1000.0, high: 12_000.0, rate: 100_000.0, count: 20))
    .map(tick => tick.output.sample.force)
  expect bench.driver.halt is none and bench.driver.cycle_count == 20
  expect forces.size * machine.period <= 40s

  first_peak = forces.find_where(force => force >= 12_000.0) else panic("no peak")
  expect forces[first_peak..].all(force => 500.0 <= force <= 12_500.0)
}

test "a fast position ramp doesn't fly past its target" {
  machine = machines[each(0..3)]
  var bench = at_rest(machine, Beam {}, 1)
  ticks = bench.run(ramp(:position, to: 3.3, rate: 50.0))
  expect ticks.size * machine.period <= 5s
  expect (ticks + bench.wait(1000)).all(tick => tick.travel <= 3.35) and bench.driver.halt is none
}
