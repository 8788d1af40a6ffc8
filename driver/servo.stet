// The loop that sets the valve.

import ./machine { Machine }
import ./units { Valve, valve_full }

// The trim only has to find the valve's leak. Any faster, and it would overshoot a ramp's end.
const trim_slowness = 16.0

// What's asked of the ram, as a distance to make up and a speed to keep.
pub data Demand { error: F64, speed: F64 }

pub type Servo {
  pub readonly valve: Valve = 0,
  trim: F64 = 0.0,  // The integral term, as a share of full flow.
}

pub fn Servo.new() -> Servo { Servo {} }

pub fn Servo.steer(edit self, machine: Machine, demand: Demand) {
  claim (@valve - old @valve).abs() <= machine.max_valve_step

  correction = machine.bandwidth * demand.error / machine.top_speed
  flow = demand.speed / machine.top_speed + correction + @trim
  wanted = (flow * F64(valve_full)).round().to_int_clamped(-2 * valve_full, 2 * valve_full)
  @valve = wanted.clamp(
    max(@valve - machine.max_valve_step, -valve_full),
    min(@valve + machine.max_valve_step, valve_full),
  )

  // While the valve can't do as it's asked, the error says nothing about its leak.
  if @valve == wanted {
    limit = machine.max_null_offset
    @trim = (@trim + correction * machine.pace() / trim_slowness).clamp(-limit, limit)
  }
}
