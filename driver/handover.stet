// Decides where a segment starts from.
//
// In the same mode it carries on from the last setpoint. If each segment began from the reading,
// the valve's leak would never be corrected. But if the ram has fallen far behind, it does start
// from the reading, so that a slow segment doesn't make up a fast one's lag.

import ./machine { Machine }
import ./motion { Action, Motion, Segment }
import ./thresholds { Thresholds }
import ./units { Quantity, Valve }

// How the ram is following its setpoint when a segment is asked for.
pub data Tracking {
  measured: Quantity,  // The reading of the new segment's mode.
  slope: F64,          // How much the reading that's being controlled rises for each mm of travel.
  valve: Valve,
  is_loaded: Bool,
  crawl_lag: F64,  // The part of the force's error that's due to crawling.
}

pub type Handover {
  inherited_lag: F64 = 0.0,  // The lag that the last segment began with.
}

pub fn Handover.new() -> Handover { Handover {} }

// Returns the motion that takes the place of the running one.
pub fn Handover.begin(
  edit self,
  machine: Machine,
  thresholds: Thresholds,
  running: Motion,
  next: Segment,
  tracking: Tracking,
) -> Motion {
  lag = @lag(running, tracking.measured)
  carries_on = next.mode == running.mode
    and not is_far_behind(machine, thresholds, running, next.action, tracking, lag)
  @inherited_lag = if carries_on { lag } else { 0.0 }
  Motion(next.mode, if carries_on { running.setpoint } else { tracking.measured }, next.action)
}

// From the reading to the setpoint, if the ram is behind. That's the way that the setpoint is
// going, or the way that it was going when this segment began. A setpoint at rest has nothing
// behind it.
fn Handover.lag(self, running: Motion, measured: Quantity) -> F64 {
  error = running.setpoint - measured
  heading = match running.action {
    some(:ramp(ramp)) => ramp.to - running.origin
    some(:cycles(_)) => if running.has_reached_high { -1.0 } else { 1.0 }
    some(:hold(_)) | none => return 0.0
  }

  if error * heading >= 0.0 { return error }
  error.clamp(min(@inherited_lag, 0.0), max(@inherited_lag, 0.0))
}

fn is_far_behind(
  machine: Machine,
  thresholds: Thresholds,
  running: Motion,
  next: Action,
  tracking: Tracking,
  lag: F64,
) -> Bool {
  if running.is_at_rest() { return false }
  (setpoint, measured) = (running.setpoint, tracking.measured)
  target = match next {
    :ramp(ramp) => ramp.to
    :hold(_) => setpoint
    :cycles(wave) => if measured >= wave.high { wave.low } else { wave.high }
  }

  // A ramp to a place that only the setpoint has passed would seem to back off while it pushed on.
  is_onward = (target - setpoint) * lag > 0.0
  if next is :ramp(_) and not is_onward and (target - measured) * lag > 0.0 { return true }
  lag.abs() > tracking.usual_lag(machine, thresholds, running, next.rate(), is_onward)
}

// How far behind the reading might be if the setpoint had been going at this rate all along. Any
// more than that was lost at a faster one, and isn't to be made up.
fn Tracking.usual_lag(
  self,
  machine: Machine,
  thresholds: Thresholds,
  running: Motion,
  rate: F64,
  is_onward: Bool,
) -> F64 {
  // A crawl corrects the leak by itself, and its slope may be no more than the first guess.
  valve_lag = if running.mode == :force and not @is_loaded {
    thresholds.contact_force
  } else {
    (machine.leak_error() + machine.coast(@valve)) * @slope
  }

  crawl_lag = if is_onward and running.action is some(action) {
    @crawl_lag.abs() * min(rate / action.rate(), 1.0)
  } else {
    0.0
  }

  valve_lag + crawl_lag + rate / machine.bandwidth + 2.0 * machine.noise(running.mode)
}
