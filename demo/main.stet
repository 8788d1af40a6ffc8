// A laboratory session on the simulated frame: seat a beam, load it, fatigue it, and break it.

import beamrig { BreakReport, Driver, Machine, Segment, TurningPoint, cycles, hold, ramp }
import beamrig/rig { Beam, Rig }

fn main() {
  machine = Machine {}
  var frame = Rig(machine, Beam { wear: 0.03, slack: 0.2 })
  var driver = Driver(machine, frame.read())

  run("Seat the beam", ramp(:position, to: 0.3, rate: 0.5), edit driver, edit frame)
  run("Load it by stretch", ramp(:stretch, to: 0.015, rate: 0.01), edit driver, edit frame)
  run("Hold the force", hold(:force, 2s), edit driver, edit frame)

  Console.print("(Someone knocks the clip-on.)")
  frame.slip_clip(0.01)
  fatigue = cycles(:force, low: 2000.0, high: 10_000.0, rate: 16_000.0, count: 4)
  run("Cycle it", fatigue, edit driver, edit frame)
  run("Load it until it breaks", ramp(:force, to: 30_000.0, rate: 2000.0), edit driver, edit frame)

  // A real frame goes on ticking for as long as its pump is on.
  for _ in 0..1000 { frame.drive(driver.tick(frame.read()).valve) }
  if driver.grip() is :slipped(time) { Console.print("The clip-on slipped at {time}.") }
  if driver.break_report is some(report) { print_break(report, frame.travel) }
}

fn run(title: Str, segment: Segment, edit driver: Driver, edit frame: Rig) {
  Console.print(title)
  driver.start(segment)
  while driver.is_running() {
    output = driver.tick(frame.read())
    frame.drive(output.valve)
    if output.turning_point is some(point) { print_turn(point) }
  }

  if driver.stiffness() is some(found) { Console.print("  stiffness {found.to_fixed(0)} N/mm") }
}

fn print_turn(point: TurningPoint) {
  force = point.sample.force.to_fixed(0).pad_start(5)
  travel = point.sample.travel.to_fixed(3)
  Console.print("  {point.turn.name.pad_end(6)} {force} N, {travel} mm, at {point.sample.time}")
}

fn print_break(report: BreakReport, final_travel: F64) {
  Console.print("The beam broke at {report.detected.time}, after {report.cycle_count} cycles.")
  Console.print("  It carried {report.before.force.to_fixed(0)} N, in {report.mode} control.")
  Console.print("  The travel was {report.detected.travel.to_fixed(3)} mm then.")
  Console.print("  A second later it's {final_travel.to_fixed(3)} mm.")
}
