// Tears of the default beam, out to each limit that README.md gives. If a figure changes here,
// it has to change there.

import beamrig { Mode, Segment, Thresholds, cycles, hold, ramp }
import beamrig/rig { Beam }
import /tests/support/beams { bench_of, value_at }
import /tests/support/bench { Bench }
import /tests/support/draws { Sense, Tenths, between, log_between }
import /tests/support/tearing { Seen, expect_tear_reported, watch }

const greatest_load = 14_000.0   // The beam yields at 15,000 N.
const longest_retreat = 0.3      // As a share of the one that would unload a sound beam.
const slowest_loss = 500.0       // In N/s.
const heaviest_seat = 1.0 / 7.0  // As a share of the load at which the beam tears.
const least_break_share = 0.02

// A cycle may turn this far short of its limit, since the stretch's noise is worth 67 N.
const leeway = 100.0

fn least_load(mode: Mode) -> F64 {
  if mode == :force { 4000.0 } else { 2500.0 }
}

// In N/s.
fn rate_of(pace: Tenths) -> F64 { log_between(1000.0, 50_000.0, pace) }

fn ticks_in(seconds: F64) -> Size { (1000.0 * seconds).to_int_clamped(0, 100_000) }

// How a test begins. At 0, that's with no load and the default `break_share`.
data Start { seat: Tenths = 0, wariness: Tenths = 0 }

// Lets a test speak in newtons toward one side, whichever sensor is being followed.
data Loading { mode: Mode, sense: Sense, start: Start = Start {} }

fn Loading.value(self, load: F64) -> F64 { value_at(Beam {}, @mode, @sense.sign * load) }

fn Loading.load(self, bench: Bench) -> F64 { @sense.sign * bench.rig.force }

fn Loading.ramp(self, load: F64, rate: F64) -> Segment {
  ramp(@mode, to: @value(load), rate: @value(rate).abs())
}

fn Loading.cycles(self, low: F64, high: F64, rate: F64) -> Segment {
  (one, other) = (@value(low), @value(high))
  cycles(@mode, low: min(one, other), high: max(one, other), rate: @value(rate).abs(), count: 1000)
}

// A beam that carries this load, and will take this many seconds to tear from another.
fn Loading.bench(self, load: F64, tear: F64, tear_load: F64, seed: u64) -> Bench {
  var bench = bench_of(Beam {}, ticks_in(tear) * 1ms, seed)
  start = each(Start {}, @start)
  if start != Start {} {
    seat = between(0.0, heaviest_seat * tear_load, start.seat)
    break_share = between(0.2, least_break_share, start.wariness)
    bench.seat(@sense.sign * seat, Thresholds { break_share })
  }

  _ = bench.run(@ramp(load, 20_000.0))
  bench
}

// Goes on until the load has fallen to a level, or risen to it.
fn Loading.watch_until(self, edit bench: Bench, level: F64, is_rising: Bool) -> List<Seen> {
  var seen = watch(edit bench, 1)
  while (@load(bench) < level) == is_rising {
    seen += watch(edit bench, 1)
    if seen.size > 100_000 { panic("the load doesn't get there") }
  }

  seen
}

test "a tear in a ramp that rises at any rate is reported, down to the least load" (
  loading: Loading,
  load: Tenths,
  pace: Tenths,
  tear: Tenths,
  seed: u64,
) {
  start = between(least_load(loading.mode), greatest_load, load)
  var bench = loading.bench(start - 100.0, between(0.0, 1.0, tear).powi(2), start, seed)
  bench.driver.start(loading.ramp(90_000.0, rate_of(pace)))
  before = loading.watch_until(edit bench, start, is_rising: true)
  expect_tear_reported(edit bench, before, 1500)
}

test "at 2,000 N/s, a tear of 0.35 s is reported from its start, and one of 1 s about 6% high" (
  seed: u64,
) {
  (tear, load) = each((0.35, 10_000.0), (1.0, 10_600.0))
  loading = Loading { mode: :force, sense: :tension }
  var bench = loading.bench(9000.0, tear, load, seed)
  bench.driver.start(loading.ramp(90_000.0, 2000.0))
  before = loading.watch_until(edit bench, 10_000.0, is_rising: true)
  expect_tear_reported(edit bench, before, 1500)
  expect bench.report().before.force.is_near(load, 100.0)
}

test "a tear in a hold is reported, down to the slowest loss" (
  loading: Loading,
  load: Tenths,
  haste: Tenths,
  seed: u64,
) {
  start = between(least_load(loading.mode), 6000.0, load)
  tear = start / slowest_loss / F64(1 + haste)
  var bench = loading.bench(start, tear, start, seed)
  bench.driver.start(hold(loading.mode, 1m))
  before = watch(edit bench, 600)
  expect_tear_reported(edit bench, before, ticks_in(tear) + 200)
}

test "a tear in a ramp that falls at any rate is reported, up to the longest retreat" (
  loading: Loading,
  load: Tenths,
  pace: Tenths,
  tear: Tenths,
  seed: u64,
) {
  (start, rate) = (between(least_load(loading.mode), greatest_load - 1000.0, load), rate_of(pace))
  seconds = between(0.0, longest_retreat, tear) * start / rate
  var bench = loading.bench(min(start + 0.3 * rate, greatest_load), seconds, start, seed)
  bench.driver.start(loading.ramp(0.0, rate))
  before = loading.watch_until(edit bench, start + rate / 1000.0, is_rising: false)
  expect_tear_reported(edit bench, before, ticks_in(seconds) + 500)
}

// Tears the beam partway along a leg of its cycles. Only the cycle under way may still be counted.
fn expect_tear_in_cycle_reported(
  edit bench: Bench,
  loading: Loading,
  low: F64,
  start: F64,
  is_rising: Bool,
  ticks: Size,
) {
  var before = List<Seen>()
  if is_rising {
    before += loading.watch_until(edit bench, low + leeway, is_rising: false)
  }

  before += loading.watch_until(edit bench, start, is_rising)
  counted = bench.driver.cycle_count
  expect_tear_reported(edit bench, before, ticks)
  expect counted <= bench.report().cycle_count <= counted + 1
  expect bench.driver.cycle_count == bench.report().cycle_count
}

test "a quick tear is reported in cycles of any depth, even those that reverse the load" (
  loading: Loading,
  load: Tenths,
  depth: Tenths,
  pace: Tenths,
  place: Tenths,
  is_rising: Bool,
  tear: Tenths,
  seed: u64,
) {
  least = least_load(loading.mode)
  high = between(least + 1000.0, greatest_load, load)
  (low, rate) = (high * between(0.8, -1.0, depth), rate_of(pace))
  start = between(max(low, least) + leeway, high - leeway, place)
  seconds = between(0.0, min(0.3, longest_retreat * start / rate), tear)
  var bench = loading.bench(high, seconds, start, seed)
  bench.driver.start(loading.cycles(low, high, rate))
  expect_tear_in_cycle_reported(edit bench, loading, low, start, is_rising, 1000)
}

test "a tear of up to half a cycle is reported in cycles that keep half of their load" (
  loading: Loading,
  load: Tenths,
  depth: Tenths,
  pace: Tenths,
  place: Tenths,
  is_rising: Bool,
  tear: Tenths,
  seed: u64,
) {
  low = between(least_load(loading.mode), greatest_load / 2.0, load)
  (high, rate) = (low / between(0.9, 0.5, depth), rate_of(pace))
  half_cycle = (high - low) / rate
  start = between(low + leeway, high - leeway, place)
  var bench = loading.bench(high, between(0.0, min(half_cycle, 2.0), tear), start, seed)
  bench.driver.start(loading.cycles(low, high, rate))
  expect_tear_in_cycle_reported(
    edit bench,
    loading,
    low,
    start,
    is_rising,
    ticks_in(3.0 * half_cycle) + 500,
  )
}

// The first of these may go unreported, since the halted ram's return could have unloaded the beam.
test "force control halts on a tear that's under the least load, and the ram stops" (seed: u64) {
  (load, tear) = each((3358.0, 0.188), (2000.0, 0.25), (1000.0, 0.05), (1000.0, 1.0))
  loading = Loading { mode: :force, sense: :compression }
  var bench = loading.bench(load, tear, load, seed)
  bench.driver.start(loading.ramp(90_000.0, 4200.0))
  bench.rig.snap()
  _ = bench.wait(1500)
  expect bench.driver.halt is not none

  rest = bench.rig.travel
  expect bench.wait(500).all(tick => tick.travel.is_near(rest, 0.002))
}
