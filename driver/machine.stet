import ./units { Fraction, Mode, Positive, Quantity, Valve, valve_full }

pub type ValveStep = Int where 1 <= it <= valve_full

// The slowest valve that's allowed responds at this many times the loop's `bandwidth`.
internal const valve_bandwidth_ratio = 4.0

// Braking counts on this share of the valve's step, which leaves the rest for corrections.
const braking_share = 0.7

// A valve that steps by more than this share of its range is no use for braking, since it takes
// some ticks to see how steeply the load is rising.
const greatest_step_share = 0.05

// What the driver has to know about its frame. The defaults describe a 100 kN teaching frame.
pub data Machine {
  period: Duration = 1ms,  // The time from one tick to the next.
  top_speed: Positive = 50.0,  // The unloaded ram's speed with the valve fully open, in mm/s.
  frame_stiffness: Positive = 200_000.0,  // In N/mm, with a specimen that doesn't give at all.

  // The machine's safe range, either side of zero.
  max_force: Positive = 100_000.0,
  max_travel: Positive = 50.0,

  // How fast errors are corrected, in rad/s. Keep it under a quarter of the valve's own bandwidth.
  bandwidth: Positive = 50.0,
  max_valve_step: ValveStep = 1600,  // The most that the command may change in a tick.
  max_null_offset: Fraction = 0.02,  // The largest share of full flow that a closed valve leaks.

  // The most that noise adds to a reading or takes from it.
  force_noise: Positive = 10.0,
  travel_noise: Positive = 0.0005,
  stretch_noise: Positive = 0.0002,
} where period >= 1us and bandwidth * period.float_seconds() <= 0.25

// The share of an error that's corrected in one tick.
pub fn Machine.pace(self) -> F64 { @bandwidth * @period.float_seconds() }

// How far the valve's leak can keep the ram from its setpoint, in mm, until the trim has found it.
pub fn Machine.leak_error(self) -> F64 { @max_null_offset * @top_speed / @bandwidth }

// How far the ram goes at this command, in mm, while the slowest valve that's allowed responds.
pub fn Machine.coast(self, valve: Valve) -> F64 {
  F64(valve.abs()) / F64(valve_full) * @top_speed / (valve_bandwidth_ratio * @bandwidth)
}

fn Machine.step_share(self) -> F64 {
  min(F64(@max_valve_step) / F64(valve_full), greatest_step_share)
}

// Near a target, the loop takes `pace` off the ram's speed in each tick. This says whether the
// valve can do that from full speed, give or take a tenth, and so needs no braking.
pub fn Machine.keeps_up(self) -> Bool { @pace() <= 1.1 * @step_share() }

// The speed from which the valve can stop the ram within this distance, after a tick and the
// slowest response that's allowed. It's never so low that the leak couldn't be corrected.
pub fn Machine.stoppable_speed(self, distance: F64) -> F64 {
  seconds = @period.float_seconds()
  braking = braking_share * @step_share() * @top_speed / seconds
  lost = braking * (seconds + 1.0 / (valve_bandwidth_ratio * @bandwidth))
  speed = (lost * lost + 2.0 * braking * max(distance, 0.0)).sqrt() - lost
  max(speed, @max_null_offset * @top_speed)
}

pub fn Machine.noise(self, mode: Mode) -> Positive {
  match mode {
    :position => @travel_noise
    :force => @force_noise
    :stretch => @stretch_noise
  }
}

pub fn Machine.allows(self, mode: Mode, target: Quantity) -> Bool {
  match mode {
    :position => target.abs() < @max_travel
    :force => target.abs() < @max_force
    :stretch => true
  }
}
