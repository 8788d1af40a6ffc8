// A driver for the other tests to share, which is either wired to a simulated frame or bare.

import beamrig {
  BreakReport, Driver, Ending, Machine, Output, Quantity, Reading, Segment, Thresholds, ramp,
}
import beamrig/rig { Beam, Hydraulics, Rig }

// For tests that write their readings out. Its first has no force and no travel.
pub fn driver_at_zero(
  thresholds: Thresholds = Thresholds {},
  machine: Machine = Machine {},
  stretch: Quantity? = none,
) -> Driver {
  Driver(machine, Reading { force: 0.0, travel: 0.0, stretch }, thresholds)
}

// One tick: what the driver put out, and the true state of the frame that it was looking at.
pub data Tick { output: Output, force: F64, travel: F64 }

pub data Bench {
  rig: Rig,
  driver: Driver,
  has_stretch: Bool = true,  // Whether the readings do, whatever the driver has been told.
}

pub fn Bench.new(
  beam: Beam = Beam {},
  seed: u64 = 1,
  hydraulics: Hydraulics = Hydraulics {},
  has_stretch: Bool = true,
  thresholds: Thresholds = Thresholds {},
  machine: Machine = Machine {},
) -> Bench {
  var rig = Rig(machine, beam, hydraulics, seed)
  driver = Driver(machine, read_rig(edit rig, has_stretch), thresholds)
  Bench { rig, driver, has_stretch }
}

// Loads the beam by force, at 5,000 N/s.
pub fn Bench.load(edit self, force: F64) { _ = @run(ramp(:force, to: force, rate: 5000.0)) }

// Loads the beam, and begins a new test from there.
pub fn Bench.seat(edit self, force: F64, thresholds: Thresholds = Thresholds {}) {
  @load(force)
  @driver = Driver(@driver.machine, read_rig(edit @rig, @has_stretch), thresholds)
}

fn read_rig(edit rig: Rig, has_stretch: Bool) -> Reading {
  reading = rig.read()
  if has_stretch { reading } else { Reading { ..reading, stretch: none } }
}

pub fn Bench.tick(edit self) -> Tick { @tick_with(read_rig(edit @rig, @has_stretch)) }

pub fn Bench.tick_with(edit self, reading: Reading) -> Tick {
  tick = Tick { output: @driver.tick(reading), force: @rig.force, travel: @rig.travel }
  @rig.drive(tick.output.valve)
  tick
}

pub fn Bench.wait(edit self, ticks: Size) -> List<Tick> { List.filled_by(ticks, _ => @tick()) }

// Runs a segment until it ends or the driver halts.
pub fn Bench.run(edit self, segment: Segment) -> List<Tick> {
  @driver.start(segment)
  var ticks = List<Tick>()
  while @driver.is_running() {
    ticks.push(@tick())
    if ticks.size > 100_000 { panic("the segment doesn't end") }
  }

  ticks
}

// Ticks until the running segment ends, and keeps nothing, so it may take hours.
pub fn Bench.finish(edit self) {
  while @driver.is_running() { _ = @tick() }
}

pub fn Bench.report(self) -> BreakReport {
  @driver.break_report else panic("no break was reported")
}

pub fn Bench.ending(self) -> Ending { @driver.ending else panic("no segment has ended") }
