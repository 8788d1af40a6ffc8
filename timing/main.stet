// Runs a fatigue test of ten thousand cycles, and then times the driver alone on its readings.

import beamrig { Driver, Machine, Reading, cycles }
import beamrig/rig { Beam, Rig }

const fatigue = cycles(:force, low: 1000.0, high: 9000.0, rate: 20_000.0, count: 10_000)

fn main() {
  machine = Machine {}
  var frame = Rig(machine, Beam { wear: 2e-5 })
  first = frame.read()
  var driver = Driver(machine, first), readings = List<Reading>()
  driver.start(fatigue)
  while driver.is_running() {
    reading = frame.read()
    readings.push(reading)
    frame.drive(driver.tick(reading).valve)
  }

  var replay = Driver(machine, first), turning_points = 0
  replay.start(fatigue)
  start = Clock.monotonic()
  for reading in readings {
    turning_points += Int(replay.tick(reading).turning_point is not none)
  }

  nanoseconds = (Clock.monotonic() - start).float_seconds() * 1e9 / F64(readings.size)

  Console.print(
    "{replay.cycle_count} cycles, {turning_points} turning points, clip-on {replay.grip()}"
  )
  Console.print("{readings.size} ticks, at {nanoseconds.to_fixed(1)} ns each")
}
