// Starting a segment again. The claims about a single start are on `Driver.start`.

part of proved

// However often a hold is asked for, and whatever is read, what it holds doesn't wander.
pub fn hold_stays_put(
  edit driver: Driver,
  mode: Mode,
  time: Duration,
  stops: Stops,
  readings: [Reading],
) -> Bool {
  claim if succeeds { result }

  segment = segment_of(mode, :hold(time), stops)
  driver.start(segment)
  held = driver.motion.setpoint
  for reading in readings {
    invariant driver.motion.mode == mode and driver.motion.action is some(:hold(_))
    invariant identical(driver.motion.setpoint, held)

    _ = driver.tick(reading)
    driver.start(segment)
    if driver.motion.setpoint.bits() != held.bits() { return false }
  }

  true
}

pub data Jog { is_asked_again: Bool, reading: Reading }

// Asking again for the ramp that's running, on any ticks, changes nothing that's put out.
pub fn ramp_ignores_repeats(
  driver: Driver,
  mode: Mode,
  ramp: Ramp,
  stops: Stops,
  jogs: [Jog],
) -> ProofOnly<Bool> {
  claim if succeeds { result }

  segment = segment_of(mode, :ramp(ramp), stops)
  var once = driver
  once.start(segment)
  var often = copy once
  for jog in jogs {
    invariant identical(often, once)
    invariant if once.motion.action is some(action) {
      once.motion.mode == mode and action == segment.action and identical(once.stops, stops)
    }

    if jog.is_asked_again and often.is_running() {
      often.start(segment) catch _ {}
    }

    first = once.tick(jog.reading)
    second = often.tick(jog.reading)
    if first.valve != second.valve { return proof_only(false) }
  }

  proof_only(identical(often, once))
}
