// Turns ramps and holds into a setpoint for each tick.

import ./machine { Machine }
import ./units { Mode, Positive, Quantity }

pub data Ramp { to: Quantity, rate: Positive }
pub type Action = ramp(Ramp) | hold(Duration)

// Its numbers are in the mode's own unit, which is N for force and otherwise mm.
pub data Segment { mode: Mode, action: Action }

pub type Motion {
  pub readonly mode: Mode,
  pub readonly setpoint: F64,
  pub readonly rate: F64 = 0.0,  // How fast the setpoint moved in the last tick.
  pub readonly action: Action?,  // What's left to do. With none, the setpoint stays where it is.
}

pub fn Motion.new(mode: Mode, setpoint: F64, action: Action?) -> Motion {
  Motion { mode, setpoint, action }
}

pub fn Motion.advance(edit self, machine: Machine, measured: F64) {
  @rate = 0.0
  match @action else return {
    :ramp(ramp) => {
      @approach(machine, ramp.to, ramp.rate)
      if @setpoint == ramp.to and measured.is_near(ramp.to, machine.noise(@mode)) { @action = none }
    }
    :hold(left) if left > machine.period => @action = :hold(left - machine.period)
    :hold(_) => @action = none
  }
}

// The setpoint slows as it nears the target, since a ram that's stopped at full speed overshoots.
fn Motion.approach(edit self, machine: Machine, target: F64, rate: Positive) {
  seconds = machine.period.float_seconds()
  gap = target - @setpoint
  stride = min(rate * seconds, max(gap.abs(), machine.noise(@mode)) * machine.pace())
  next = if stride >= gap.abs() { target } else { @setpoint + stride.copysign(gap) }
  @rate = (next - @setpoint) / seconds
  @setpoint = next
}
