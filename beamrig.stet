// A driver for a hydraulic test frame. Give it the sensors' readings once in each period, and send
// the command that it returns to the valve.

pub module

must only panic explicitly

import ./driver/machine as machines
import ./driver/motion as motions { Motion }
import ./driver/servo as servos { Demand, Servo }
import ./driver/units

pub type Fraction = units.Fraction
pub type Machine = machines.Machine
pub type Positive = units.Positive
pub type Quantity = units.Quantity
pub type Ramp = motions.Ramp
pub type Reading = units.Reading
pub type Segment = motions.Segment
pub type Valve = units.Valve
pub type ValveStep = machines.ValveStep

pub const valve_full = units.valve_full

// Moves to a value at a rate, and ends when the reading has got there.
pub fn ramp(to: Quantity, rate: Positive) -> Segment { :ramp(Ramp { to, rate }) }

// Keeps the value where it is for a time.
pub fn hold(time: Duration) -> Segment { :hold(time) }

pub data Output { valve: Valve }

// The state of one test.
pub type Driver { machine: Machine, last: Reading, motion: Motion, servo: Servo }

// The driver begins by holding the ram where the first reading has it.
pub fn Driver.new(machine: Machine, first: Reading) -> Driver {
  Driver { machine, last: first, motion: Motion(first.travel, none), servo: Servo() }
}

// Begins a segment on the next tick, in place of any that's running.
pub fn Driver.start(edit self, segment: Segment) {
  // A setpoint that's interrupted may be far ahead of the ram. One that's at rest is exact.
  from = if @is_running() { @last.travel } else { @motion.setpoint }
  @motion = Motion(from, segment)
}

// When a segment has ended, the driver keeps its last value until the next one starts.
pub fn Driver.is_running(self) -> Bool { @motion.segment is not none }

pub fn Driver.tick(edit self, reading: Reading) -> Output {
  @motion.advance(@machine, reading.travel)
  @servo.steer(@machine, Demand { error: @motion.setpoint - reading.travel, speed: @motion.rate })
  @last = reading
  Output { valve: @servo.valve }
}
