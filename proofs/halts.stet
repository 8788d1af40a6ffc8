// When the driver halts or a segment ends, and the reasons that are given.

part of proved

// Once a value is beyond its limit, all that may run is a position hold or a ramp that backs off.
spec fn is_pushed_past(driver: Driver, value: Quantity, limit: F64) -> Bool {
  motion = driver.motion
  (may_rise, may_fall) = match (motion.mode, motion.action) {
    (:position, none) | (:position, some(:hold(_))) => (false, false)
    (:position, some(:ramp(ramp))) => (ramp.to > motion.origin, ramp.to < motion.origin)
    else => (true, true)
  }

  (may_rise and value > limit) or (may_fall and value < -limit)
}

spec fn ends_position_cycle(driver: Driver, reading: Reading) -> Bool {
  motion = driver.motion
  motion.mode == :position
    and motion.action is some(:cycles(wave))
    and motion.has_reached_high
    and reading.travel <= wave.low
}

// A reading beyond the range halts the driver on its own tick, and no halt gives a false reason.
pub fn halt_for_cause(edit driver: Driver, reading: Reading) {
  spec before = old driver
  spec is_over_force = is_pushed_past(before, reading.force, before.machine.max_force)
  spec is_over_travel = is_pushed_past(before, reading.travel, before.machine.max_travel)
  spec needs_stretch =
    before.motion.mode == :stretch or names_stretch(before.stops.until, before.stops.limits)
  spec limits = before.stops.limits

  claim if is_over_force or is_over_travel { driver.halt is not none }
  claim if needs_stretch and driver.grip() != :gripping { driver.halt is not none }
  claim if breaks_limits(limits, driver.last) {
    driver.halt is not none and driver.halt != :load_gone
  }

  claim if driver.halt != before.halt {
    match driver.halt {
      some(:over_force) => is_over_force
      some(:over_travel) => is_over_travel
      some(:lost_stretch) => needs_stretch and driver.grip() is :slipped(_)
      some(:beyond_limit(sensor, side)) => is_beyond(limits, driver.last, sensor, side)
        and (sensor == :force or not is_outside(limits, driver.last, :force))
        and (sensor != :stretch or not is_outside(limits, driver.last, :travel))
        and not (needs_stretch and driver.grip() != :gripping)
        and not is_over_force
        and not is_over_travel
      some(:gave_way) => before.motion.mode != :position
      some(:broke) => before.break_report is none and driver.break_report is not none
      some(:load_gone) =>
        ends_position_cycle(before, reading) and not is_over_force and not is_over_travel
      none => false
    }
  }

  // The ram is to stay where this reading has it.
  claim if before.halt is none and driver.halt is not none {
    driver.motion.setpoint == reading.travel
  }

  _ = driver.tick(reading)
}

spec fn is_within(limits: Limits, reading: Reading) -> Bool {
  now = Sample { time: 0s, force: reading.force, travel: reading.travel, stretch: reading.stretch }
  not breaks_limits(limits, now)
    and (reading.stretch is not none or not names_stretch(none, limits))
}

// No reading gets past a segment's limits without a halt, however long ago the segment ended.
pub fn keep_within_limits(edit driver: Driver, segment: Segment, readings: [Reading]) {
  claim if succeeds and driver.halt is none {
    every reading in readings { is_within(segment.limits, reading) }
  }

  driver.start(segment)
  for at, reading in readings {
    invariant if driver.halt is none {
      identical(driver.stops.limits, segment.limits)
        and every earlier in readings[..at] { is_within(segment.limits, earlier) }
    }

    _ = driver.tick(reading)
  }
}

// However far its setpoint gets ahead of the ram, a ramp never pushes on into an overload.
pub fn ramp_stops_at_range(
  edit driver: Driver,
  ramp: Ramp,
  stops: Stops,
  readings: [Reading],
) -> Bool {
  claim if succeeds { result }

  segment = segment_of(:position, :ramp(ramp), stops)
  driver.start(segment)
  (from, machine) = (driver.motion.origin, driver.machine)
  for reading in readings {
    invariant if driver.motion.action is some(action) {
      identical(driver.motion.origin, from) and action == segment.action
    }

    is_too_high = reading.force > machine.max_force or reading.travel > machine.max_travel
    is_too_low = reading.force < -machine.max_force or reading.travel < -machine.max_travel
    is_pushing = (is_too_high and ramp.to > from) or (is_too_low and ramp.to < from)
    was_running = driver.is_running()
    _ = driver.tick(reading)
    if was_running and is_pushing and driver.halt is none { return false }
  }

  true
}

// The reading of a running segment that meets its end condition is its last, and no ending gives a
// false reason. `stop_when_softened` says which cycles meet a fatigue stop.
pub fn end_for_cause(edit driver: Driver, reading: Reading) -> Output {
  spec before = old driver.motion
  spec measured = value(reading, before.mode)
  spec until = old driver.stops.until
  spec last_force = old driver.stray_watch.force
  spec is_cycle_over =
    before.action is some(:cycles(wave)) and before.has_reached_high and measured <= wave.low

  claim (result.cycle is not none) == (is_cycle_over and driver.halt is none)
  claim if before.action is some(action) {
    (kept, is_met) = (driver.motion.setpoint, meets(until, result.sample))
    is_stray = before.mode == :force and driver.stray_watch.is_stray
    believed = if is_stray { last_force } else { measured }
    is_done = match action {
      :ramp(ramp) =>
        kept == ramp.to and measured.is_near(ramp.to, driver.machine.noise(before.mode))
      :hold(left) => identical(kept, before.setpoint) and left <= driver.machine.period
      :cycles(wave) => kept == wave.low and is_cycle_over and wave.count == 1
    }

    match driver.ending?.reason {
      some(:halted(halt)) => driver.halt == halt
      some(:met_condition) => driver.halt is none
        and is_met
        and identical(kept, if action is :hold(_) { before.setpoint } else { believed })
      some(:softened) => driver.halt is none
        and not is_met
        and is_cycle_over
        and action is :cycles(wave)
        and kept == wave.low
      some(:finished) => driver.halt is none and not is_met and is_done
      none => driver.halt is none and not is_met and not is_done
    }
  }

  driver.tick(reading)
}
