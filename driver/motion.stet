// Turns ramps, holds and cycles into a setpoint for each tick.

import ./machine { Machine }
import ./stops { EndCondition, Limits }
import ./units { Fraction, Mode, Positive, Quantity }

pub type CycleCount = Int where it >= 1

pub data Ramp { to: Quantity, rate: Positive }

pub data Cycles {
  low: Quantity,
  high: Quantity,
  rate: Positive,
  count: CycleCount,
  fatigue_stop: Fraction? = none,  // The share of the second cycle's stiffness at which they end.
}

pub type Action = ramp(Ramp) | hold(Duration) | cycles(Cycles)

pub fn Action.rate(self) -> F64 {
  match self {
    :ramp(ramp) => ramp.rate
    :hold(_) => 0.0
    :cycles(cycles) => cycles.rate
  }
}

// Its action's numbers are in the mode's own unit, which is N for force and otherwise mm.
pub data Segment {
  mode: Mode,
  action: Action,
  until: EndCondition? = none,
  limits: Limits = Limits {},
}

pub fn is_in_order(segment: Segment) -> Bool {
  is_crossed = segment.action is :cycles(cycles) and cycles.low >= cycles.high
  segment.limits.are_in_order() and not is_crossed
}

pub fn is_in_range(machine: Machine, segment: Segment) -> Bool {
  mode = segment.mode
  match segment.action {
    :ramp(ramp) => machine.allows(mode, ramp.to)
    :hold(_) => true
    :cycles(cycles) => machine.allows(mode, cycles.low) and machine.allows(mode, cycles.high)
  }
}

pub type Motion {
  pub readonly mode: Mode,
  pub readonly origin: F64,  // Where the setpoint began.
  pub readonly setpoint: F64,
  pub readonly rate: F64 = 0.0,  // How fast the setpoint moved in the last tick.
  pub readonly action: Action?,  // What's left to do. With none, the setpoint stays where it is.
  pub readonly has_reached_high: Bool = false,  // In the cycle that's under way.
}

pub fn Motion.new(mode: Mode, setpoint: F64, action: Action?) -> Motion {
  Motion { mode, origin: setpoint, setpoint, action }
}

pub fn Motion.is_at_rest(self) -> Bool { @action is none | some(:hold(_)) }

// Where the ram next has to stop.
pub fn Motion.target(self) -> F64 {
  match @action {
    some(:ramp(ramp)) => ramp.to
    some(:cycles(cycles)) => if @has_reached_high { cycles.low } else { cycles.high }
    some(:hold(_)) | none => @setpoint
  }
}

pub fn Motion.is_running_ramp(self, segment: Segment) -> Bool {
  segment.mode == @mode and segment.action is :ramp(_) and @action == segment.action
}

// Says whether this may take a force or a travel that has this sign further from zero. Only a
// position that's held, or ramped the other way, is sure not to.
pub fn Motion.may_worsen(self, value: Quantity) -> Bool {
  if @mode != :position { return true }
  match @action else return false {
    // The setpoint can't say which way a ramp goes, since it may get there long before the ram.
    :ramp(ramp) => if value > 0.0 { ramp.to > @origin } else { ramp.to < @origin }
    :hold(_) => false
    :cycles(_) => true
  }
}

// Says whether this reading would complete the cycle that's under way.
pub fn Motion.ends_cycle(self, measured: Quantity) -> Bool {
  @action is some(:cycles(cycles)) and @has_reached_high and measured <= cycles.low
}

// Returns true if this reading completes a cycle.
pub fn Motion.advance(edit self, machine: Machine, measured: Quantity) -> Bool {
  @rate = 0.0
  match @action else return false {
    :ramp(ramp) => {
      @approach(machine, ramp.to, ramp.rate)
      if @setpoint == ramp.to and measured.is_near(ramp.to, machine.noise(@mode)) { @action = none }
    }
    :hold(left) if left > machine.period => @action = :hold(left - machine.period)
    :hold(_) => @action = none
    :cycles(cycles) => return @cycle(machine, cycles, measured)
  }

  false
}

// Drops what's left to do, and keeps this value from now on.
pub fn Motion.end_at(edit self, value: F64) { (@setpoint, @rate, @action) = (value, 0.0, none) }

// It's the reading that turns a cycle around. The setpoint only waits at each limit until it does.
fn Motion.cycle(edit self, machine: Machine, cycles: Cycles, measured: Quantity) -> Bool {
  is_complete = @ends_cycle(measured)
  @has_reached_high = not is_complete and (@has_reached_high or measured >= cycles.high)
  if is_complete {
    if cycles.count == 1 {
      @end_at(cycles.low)
      return true
    }

    @action = :cycles(Cycles { ..cycles, count: cycles.count - 1 })
  }

  // Aimed at the limit itself, the reading could close in on it and never get there.
  margin = machine.noise(@mode)
  target = if @has_reached_high { cycles.low - margin } else { cycles.high + margin }
  @approach(machine, target, cycles.rate)
  is_complete
}

// The setpoint slows as it nears the target, since a ram that's stopped at full speed overshoots.
fn Motion.approach(edit self, machine: Machine, target: F64, rate: Positive) {
  seconds = machine.period.float_seconds()
  gap = target - @setpoint
  stride = min(rate * seconds, max(gap.abs(), machine.noise(@mode)) * machine.pace())
  next = if stride >= gap.abs() { target } else { @setpoint + stride.copysign(gap) }
  @rate = (next - @setpoint) / seconds
  @setpoint = next
}
