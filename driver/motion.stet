// Turns ramps and holds into a setpoint for each tick.

import ./machine { Machine }
import ./units { Positive, Quantity }

pub data Ramp { to: Quantity, rate: Positive }
pub type Segment = ramp(Ramp) | hold(Duration)

pub type Motion {
  pub readonly setpoint: F64,
  pub readonly rate: F64 = 0.0,    // How fast the setpoint moved in the last tick.
  pub readonly segment: Segment?,  // What's left to do. With none, the setpoint stays where it is.
}

pub fn Motion.new(setpoint: F64, segment: Segment?) -> Motion { Motion { setpoint, segment } }

pub fn Motion.advance(edit self, machine: Machine, measured: F64) {
  @rate = 0.0
  match @segment else return {
    :ramp(ramp) => {
      @approach(machine, ramp.to, ramp.rate)
      if @setpoint == ramp.to and measured.is_near(ramp.to, machine.travel_noise) {
        @segment = none
      }
    }
    :hold(left) => @segment = if left > machine.period {
      :hold(left - machine.period)
    } else {
      none
    }
  }
}

// The setpoint slows as it nears the target, since a ram that's stopped at full speed overshoots.
fn Motion.approach(edit self, machine: Machine, target: F64, rate: Positive) {
  seconds = machine.period.float_seconds()
  gap = target - @setpoint
  stride = min(rate * seconds, max(gap.abs(), machine.travel_noise) * machine.pace())
  next = if stride >= gap.abs() { target } else { @setpoint + stride.copysign(gap) }
  @rate = (next - @setpoint) / seconds
  @setpoint = next
}
