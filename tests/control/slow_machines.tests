// Machines whose valve opens more slowly than the default one's, or whose tick is longer.

import beamrig { Bounds, Limits, Machine, Mode, Segment, cycles, ramp }
import beamrig/rig { Beam }
import /tests/support/beams { in_series, value_at }
import /tests/support/bench { Bench }
import /tests/support/draws { Tenths, log_between }

const machines = [
  Machine { max_valve_step: 100 },
  Machine { max_valve_step: 200 },
  Machine { period: 5ms },
]

fn at_rest(machine: Machine, beam: Beam, seed: u64) -> Bench {
  var bench = Bench(beam, seed, machine: machine)
  _ = bench.wait(2000)
  bench
}

test "fast force cycles keep near their limits" {
  machine = machines[each(0..3)]
  var bench = at_rest(machine, Beam {}, 1)
  forces = bench.run(cycles(:force, low: 1000.0, high: 12_000.0, rate: 100_000.0, count: 20))
    .map(tick => tick.output.sample.force)
  expect bench.driver.halt is none and bench.driver.cycle_count == 20
  expect forces.size * machine.period <= 40s

  first_peak = forces.find_where(force => force >= 12_000.0) else panic("no peak")
  expect forces[first_peak..].all(force => 500.0 <= force <= 12_500.0)
}

test "a fast position ramp doesn't fly past its target" {
  machine = machines[each(0..3)]
  var bench = at_rest(machine, Beam {}, 1)
  ticks = bench.run(ramp(:position, to: 3.3, rate: 50.0))
  expect ticks.size * machine.period <= 5s
  expect (ticks + bench.wait(1000)).all(tick => tick.travel <= 3.35) and bench.driver.halt is none
}

test "a break on a slow valve repeats the last command, and the ram doesn't lunge" {
  var bench = at_rest(Machine { max_valve_step: 100 }, Beam { break_deflection: 1.2 }, 1)
  ticks = bench.run(ramp(:force, to: 14_000.0, rate: 10_000.0))
  expect bench.driver.halt == :broke and bench.report().mode == :force
  expect 11_970.0 <= bench.report().before.force <= 12_030.0
  expect ticks.last_items(2) is [before, broken] and broken.output.valve == before.output.valve
  expect bench.wait(2000).all(tick => tick.travel <= 1.28)
}

// README.md gives the figures in the rest of this file.
data Slowness { valve: Tenths, tick: Tenths }

// The valve takes from 20 ms to 1 s to open, or one tick, and a tick takes from 0.5 to 5 ms.
fn Slowness.machine(self) -> Machine {
  period = 500us + @tick * 450us
  opening_time = if @valve == 0 { 0.0 } else { 0.02 * (50.0).pow(F64(@valve - 1) / 9.0) }
  step = (32_767.0 * period.float_seconds() / opening_time).ceil().to_int_clamped(1, 32_767)
  Machine { period, max_valve_step: step }
}

type Load = Int where -12 <= it <= 12  // In kN.
data Move { to: Load, back_to: Load?, pace: Tenths }
type Moves = List<Move> where it.size <= 3

// The rates are worth 4 to 1,000 mm/s.
fn Move.segment(self, beam: Beam, mode: Mode) -> Segment {
  one = value_at(beam, mode, 1000.0 * F64(@to))
  rate = value_at(beam, mode, log_between(4.0, 1000.0, @pace) * in_series(beam))
  if @back_to is some(load) and load != @to {
    other = value_at(beam, mode, 1000.0 * F64(load))
    return cycles(mode, low: min(one, other), high: max(one, other), rate, count: 2)
  }

  ramp(mode, to: one, rate)
}

test "no ramp or cycle passes its target by 0.04 mm, however slow the machine" (
  slowness: Slowness,
  mode: Mode,
  firmness: Tenths,
  may_yield: Bool,
  first: Move,
  more: Moves,
  seed: u64,
) {
  beam = Beam {
    stiffness: log_between(1000.0, 100_000.0, firmness),
    yield_force: if may_yield and mode == :force { 7000.0 } else { 15_000.0 },
    break_deflection: 100.0,
  }

  overshoot = 0.04 * in_series(beam)
  var bench = at_rest(slowness.machine(), beam, seed)
  for move in [first] + more {
    ends =
      [bench.rig.force, 1000.0 * F64(move.to), 1000.0 * F64(move.back_to else move.to)].sorted()
    (least, most) = (ends[0] - overshoot, ends[2] + overshoot)
    ticks = bench.run(move.segment(beam, mode)) + bench.wait(500)
    expect ticks.all(tick => least <= tick.force <= most)
    expect bench.ending().reason == :finished
  }
}

test "a slow machine keeps a ramp's rate once its valve has opened" (
  slowness: Slowness,
  seed: u64,
) {
  machine = slowness.machine()
  var bench = at_rest(machine, Beam { slack: 100.0 }, seed)
  ticks = bench.run(ramp(:position, to: 45.0, rate: 10.0))
  for at, tick in ticks {
    seconds = ((at + 1) * machine.period).float_seconds()  // The setpoint moves on the first tick.
    if 1.5 <= seconds <= 4.0 { expect tick.travel.is_near(10.0 * seconds, 0.01) }
  }

  expect ticks.size * machine.period <= 6s
}

test "a slow valve coasts further after a halt, and comes back without swinging past" {
  (step, coast) = each((1600, 0.05), (200, 0.2), (100, 0.36))
  var bench = at_rest(Machine { max_valve_step: step }, Beam { slack: 100.0 }, 1)
  limits = Limits { travel: Bounds { upper: 10.0 } }
  _ = bench.run(ramp(:position, to: 40.0, rate: 10.0, limits: limits))
  travels = bench.wait(2000).map(tick => tick.travel - 10.0)
  expect travels.max() is some(furthest) and furthest.is_near(coast, 0.015)
  expect travels.all(travel => travel > -0.01)
}

test "a trim that a fast leg has wound the wrong way doesn't stall a braked ram" {
  machine = Machine { period: 1400us, max_valve_step: 32_767 }
  beam = Beam { stiffness: 1000.0, yield_force: 7000.0, break_deflection: 100.0 }
  var bench = at_rest(machine, beam, 0)
  _ = bench.run(ramp(:force, to: 0.0, rate: 3980.0)) + bench.wait(500)
  expect bench.run(cycles(:force, low: -8000.0, high: 4000.0, rate: 62_931.0, count: 2)).size < 3000
}
