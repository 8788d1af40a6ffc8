// A driver for a hydraulic test frame. Give it the sensors' readings once in each period, and send
// the command that it returns to the valve.

pub module

must only panic explicitly

import ./driver/machine
import ./driver/motion { Motion }
import ./driver/servo { Demand, Servo }
import ./driver/slope { Slope }
import ./driver/thresholds
import ./driver/units

pub type Action = motion.Action
pub type Fraction = units.Fraction
pub type Machine = machine.Machine
pub type Mode = units.Mode
pub type Positive = units.Positive
pub type Quantity = units.Quantity
pub type Ramp = motion.Ramp
pub type Reading = units.Reading
pub type Sample = units.Sample
pub type Segment = motion.Segment
pub type Thresholds = thresholds.Thresholds
pub type Valve = units.Valve
pub type ValveStep = machine.ValveStep

pub const valve_full = units.valve_full

// Moves to a value at a rate, and ends when the reading has got there.
pub fn ramp(mode: Mode, to: Quantity, rate: Positive) -> Segment {
  Segment { mode, action: :ramp(Ramp { to, rate }) }
}

// Keeps the value where it is for a time.
pub fn hold(mode: Mode, time: Duration) -> Segment { Segment { mode, action: :hold(time) } }

pub data Output { valve: Valve, mode: Mode }

// The state of one test.
pub type Driver {
  machine: Machine,
  thresholds: Thresholds,
  last: Sample,
  motion: Motion,
  servo: Servo,
  stiffness_fit: Slope,
}

// The driver begins by holding the ram where the first reading has it.
pub fn Driver.new(
  machine: Machine,
  first: Reading,
  thresholds: Thresholds = Thresholds {},
) -> Driver {
  Driver {
    machine,
    thresholds,
    last: Sample { time: 0s, force: first.force, travel: first.travel },
    motion: Motion(:position, first.travel, none),
    servo: Servo(),
    stiffness_fit: Slope(
      machine, machine.frame_stiffness, machine.force_noise, first.travel, first.force,
    ),
  }
}

// Begins a segment on the next tick, in place of any that's running.
pub fn Driver.start(edit self, segment: Segment) {
  // A setpoint that's interrupted may be far ahead of the ram. One that's at rest is exact.
  is_at_rest = segment.mode == @motion.mode and not @is_running()
  from = if is_at_rest { @motion.setpoint } else { @last.value(segment.mode) }
  @motion = Motion(segment.mode, from, segment.action)
}

// When a segment has ended, the driver keeps its last value until the next one starts.
pub fn Driver.is_running(self) -> Bool { @motion.action is not none }

// The stiffness of the specimen and the frame together, in N/mm, over the latest travel. It's none
// until the ram has moved far enough to tell.
pub fn Driver.stiffness(self) -> F64? {
  if @stiffness_fit.is_settled() { @stiffness_fit.value } else { none }
}

pub fn Driver.tick(edit self, reading: Reading) -> Output {
  now = Sample { time: @last.time + @machine.period, force: reading.force, travel: reading.travel }
  @last = now
  _ = @stiffness_fit.observe(now.travel, now.force)

  measured = now.value(@motion.mode)
  @motion.advance(@machine, measured)
  @servo.steer(@machine, @demand(measured))
  Output { valve: @servo.valve, mode: @servo.mode }
}

// Dividing by the slope is what retunes the loop: a softer specimen needs more travel for a newton.
fn Driver.demand(self, measured: F64) -> Demand {
  slope = match @motion.mode {
    :position => 1.0
    :force => max(@stiffness_fit.value, @thresholds.min_stiffness)
  }

  Demand {
    mode: @motion.mode,
    error: (@motion.setpoint - measured) / slope,
    speed: @motion.rate / slope,
  }
}
