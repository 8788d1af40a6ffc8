// The loop that sets the valve.

import ./machine { Machine, valve_bandwidth_ratio }
import ./units { Mode, Valve, valve_full }

// The trim only has to find the valve's leak. Any faster, and it would overshoot a ramp's end.
const trim_slowness = 16.0

// An urgent change of mode fades this much sooner, which is as fast as the slowest valve responds.
const urgent_haste = valve_bandwidth_ratio

// What's asked of the ram: a distance to make up, in mm, and a speed to keep. The units are the
// same in every mode, so one loop and one integral term serve them all.
pub data Demand {
  mode: Mode,
  error: F64,
  speed: F64,
  room: F64 = 0.0,  // From the ram to where it has to stop.
  is_urgent: Bool = false,
}

// Cuts a flow down to one from which the ram can stop in its room, and can stop gaining on its
// setpoint once it's there.
fn Demand.braked(self, machine: Machine, flow: F64) -> F64 {
  sign = flow.sign()
  catching_up = max(sign * @speed, 0.0) + machine.stoppable_speed(sign * @error)
  most = min(catching_up, machine.stoppable_speed(sign * @room)) / machine.top_speed
  sign * min(flow.abs(), most)
}

pub type Servo {
  pub readonly valve: Valve = 0,
  trim: F64 = 0.0,  // The integral term, as a share of full flow.

  // After a change of mode, the command fades from the old mode's last one to the new mode's own.
  pub readonly mode: Mode = :position,
  inherited: F64 = 0.0,
  fade: F64 = 0.0,  // The inherited command's weight, from 1 down to 0.
  haste: F64 = 1.0,
}

pub fn Servo.new() -> Servo { Servo {} }

pub fn Servo.steer(edit self, machine: Machine, demand: Demand) {
  claim (@valve - old @valve).abs() <= machine.max_valve_step
  claim @mode == demand.mode
  claim if @mode != old @mode { @valve == old @valve }

  if demand.mode != @mode {
    (@mode, @inherited, @fade) = (demand.mode, F64(@valve), 1.0)
    @haste = if demand.is_urgent { urgent_haste } else { 1.0 }
    return
  }

  @fade = max(@fade - @haste * machine.pace(), 0.0)
  correction = machine.bandwidth * demand.error / machine.top_speed
  asked = demand.speed / machine.top_speed + correction
  allowed = if machine.keeps_up() { asked } else { demand.braked(machine, asked) }
  flow = allowed + @trim
  own = flow.clamp(-1.0, 1.0) * F64(valve_full)
  wanted = (own + @fade * (@inherited - own)).round().to_int_clamped(-valve_full, valve_full)
  @valve = wanted.clamp(@valve - machine.max_valve_step, @valve + machine.max_valve_step)

  // While the valve can't do as it's asked, the error says nothing about its leak. But a trim
  // that's wrong could stall a ram that's braked almost to rest.
  limit = machine.max_null_offset
  is_braked = asked.abs() > allowed.abs() > 2.0 * limit
  if @valve == wanted and flow.abs() < 1.0 and not is_braked and @fade == 0.0 {
    @trim = (@trim + correction * machine.pace() / trim_slowness).clamp(-limit, limit)
  }
}
