import beamrig { Driver, Machine, Reading, cycles, hold, ramp }
import random
import beamrig/rig { Beam }
import /tests/support/bench { Bench }
import /tests/support/draws { Sense }

test "a clip-on that grips is trusted through slack, yield, cracks and reversals" (seed: u64) {
  var bench = Bench(Beam { slack: 0.5, stretch_ratio: each(0.011, 0.19) }, seed)
  _ = bench.run(cycles(:position, low: -3.0, high: 3.0, rate: 30.0, count: 1))
  bench.rig.crack(0.15)
  ticks = bench.run(hold(:position, 500ms)) + bench.run(ramp(:force, to: -1000.0, rate: 30_000.0))
  expect bench.driver.grip() == :gripping and bench.driver.halt is none
  expect ticks.all(tick => tick.output.sample.stretch is not none)
}

test "a skid is caught on its tick, the test goes on, and the sensor is never trusted again" (
  seed: u64,
) {
  var bench = Bench(Beam {}, seed)
  bench.driver.start(ramp(:force, to: 10_000.0, rate: 10_000.0))
  _ = bench.wait(500)
  skid = each(0.003, -0.003)
  bench.rig.slip_clip(skid)
  expect bench.tick().output.sample.stretch is none
  expect bench.driver.grip() == :slipped(501ms) and bench.driver.is_running()

  bench.rig.slip_clip(-skid)
  expect bench.wait(1000).all(tick => tick.output.sample.stretch is none)
  expect bench.driver.grip() == :slipped(501ms) and bench.rig.force.is_near(10_000.0, 20.0)
}

test "a clip-on that has come loose is caught within 0.2 mm" (seed: u64) {
  var bench = Bench(Beam {}, seed)
  _ = bench.run(ramp(:position, to: 0.7, rate: 5.0))
  bench.rig.loosen_clip()
  _ = bench.run(ramp(:position, to: each(0.9, 0.5), rate: each(0.2, 5.0)))
  expect bench.driver.grip() is :slipped(_)
}

test "a clip-on that creeps during a hold is caught" (seed: u64) {
  var bench = Bench(Beam {}, seed)
  _ = bench.run(ramp(:force, to: 5000.0, rate: 20_000.0))
  for _ in 0..3000 {
    bench.rig.slip_clip(1e-6)
    _ = bench.tick()
  }

  expect bench.driver.grip() is :slipped(_)
}

test "a tick in which the ram meets or leaves the beam needs no stretch to match its travel" {
  (air, contact) = (
    Reading { force: 0.0, travel: 0.0, stretch: 0.0 },
    Reading { force: 150.0, travel: 1.0, stretch: 0.0 },
  )
  (from, to) = each((air, contact), (contact, air))
  var driver = Driver(Machine {}, from)
  _ = driver.tick(to)
  expect driver.grip() == :gripping
}

test "a sensor that's missing at first stays absent, and one that goes missing has slipped" {
  bare = Reading { force: 0.0, travel: 0.0 }
  fitted = Reading { ..bare, stretch: 0.0 }
  var without = Driver(Machine {}, bare)
  expect without.tick(fitted).sample.stretch is none and without.grip() == :absent

  var unplugged = Driver(Machine {}, fitted)
  _ = unplugged.tick(bare)
  expect unplugged.tick(fitted).sample.stretch is none and unplugged.grip() == :slipped(1ms)
}

test "a clip-on that comes loose in a stretch hold doesn't let the load wander off" {
  var bench = Bench(Beam { stretch_ratio: 0.15 }, 1)
  _ = bench.run(ramp(:stretch, to: 0.075, rate: 0.15))
  _ = bench.wait(2000)
  bench.rig.loosen_clip()
  ticks = bench.run(hold(:stretch, 1m))
  expect bench.driver.halt == :lost_stretch
  expect ticks.all(tick => tick.force.is_near(5000.0, 2500.0))
}

test "a clip-on that comes loose in a slow force ramp is caught" {
  var bench = Bench(Beam { stiffness: 1000.0 })
  _ = bench.run(ramp(:position, to: 0.5, rate: 1.0))
  bench.rig.loosen_clip()
  _ = bench.run(ramp(:force, to: 800.0, rate: 10.0))
  expect bench.driver.grip() is :slipped(_)
}

// The ram crawls one way while it shakes to and fro, by up to 0.05 mm.
type Shake = Int where 0 <= it <= 50
type Crawl = Int where 1 <= it <= 20
data Wander { shake: Shake, crawl: Crawl, sense: Sense, seed: u64 }

// The readings along 0.6 mm of crawl under load, with a stretch that follows at this ratio.
fn Wander.readings(self, ratio: F64) -> List<Reading> {
  machine = Machine {}
  var rng = random.new(@seed)
  List.filled_by(3000 / @crawl, at => {
    travel = @sense.sign * 0.0002 * F64(@crawl * at) + 0.001 * F64(@shake) * rng.float()
    Reading {
      force: 5000.0 + machine.force_noise * (2.0 * rng.float() - 1.0),
      travel: travel + machine.travel_noise * (2.0 * rng.float() - 1.0),
      stretch: ratio * travel + machine.stretch_noise * (2.0 * rng.float() - 1.0),
    }
  })
}

test "a stretch that stands still is never put out over 0.23 mm of travel, by any path" (
  wander: Wander,
) {
  readings = wander.readings(ratio: 0.0)
  var driver = Driver(Machine {}, readings[0]), low = F64.infinity(), high = -F64.infinity()
  for reading in readings[1..] {
    if driver.tick(reading).sample.stretch is none { break }
    (low, high) = (min(low, reading.travel), max(high, reading.travel))
  }

  expect high - low < 0.23
}

test "a stretch that follows the ram is trusted, by any path" (wander: Wander) {
  readings = wander.readings(ratio: each(0.01, 0.2))
  var driver = Driver(Machine {}, readings[0])
  for reading in readings[1..] { _ = driver.tick(reading) }
  expect driver.grip() == :gripping
}
