// What the clip-on's readings can change, when it has slipped, is off or has just been fitted.

part of proved

// While the clip-on is off or has slipped, what it reads changes nothing, now or later. The one
// exception is its first reading after a fitting.
pub fn stretch_is_ignored(driver: Driver, reading: Reading, other: Quantity?) -> ProofOnly<Bool> {
  claim if driver.grip() is :slipped(_) { result }
  claim if driver.grip() == :absent and not driver.clip_on.is_being_fitted { result }

  var one = driver, two = driver
  first = one.tick(reading)
  second = two.tick(Reading { ..reading, stretch: other })
  proof_only(identical(first, second) and identical(one, two))
}

// Nor does the reading that shows the slip leave any trace, other than the slip itself.
pub fn skid_is_ignored(driver: Driver, reading: Reading, other: Quantity?) -> ProofOnly<Bool> {
  claim result

  var one = driver, two = driver
  first = one.tick(reading)
  second = two.tick(Reading { ..reading, stretch: other })
  is_trusted = one.grip() == :gripping or two.grip() == :gripping
  proof_only(is_trusted or (identical(first, second) and identical(one, two)))
}

spec fn needs_no_stretch(driver: Driver) -> Bool {
  driver.motion.mode != :stretch and not names_stretch(driver.stops.until, driver.stops.limits)
}

// Until a segment follows or watches the stretch, a driver whose clip-on goes on and comes off
// gives the same valve commands as one that's told nothing, whatever stretch that one reads.
pub fn clip_on_moves_no_valve(driver: Driver, calls: [(Call, Quantity?)]) -> Bool {
  claim if needs_no_stretch(driver) { result }

  var told = driver, untold = driver
  for (call, other_stretch) in calls {
    invariant if needs_no_stretch(driver) {
      needs_no_stretch(told) and differ_only_in_stretch(told, untold)
    }

    match call {
      :start(segment) => {
        stops = Stops { until: segment.until, limits: segment.limits }
        if segment.mode == :stretch or stops.needs_stretch() { break }
        told.start(segment) catch _ {}
        untold.start(segment) catch _ {}
      }
      :clear_halt => {
        told.clear_halt()
        untold.clear_halt()
      }
      :fit_clip_on => told.fit_clip_on() catch _ {}
      :take_off_clip_on => told.take_off_clip_on() catch _ {}
      :tick(reading) => if not tick_both(edit told, edit untold, reading, other_stretch) {
        return false
      }
    }
  }

  true
}

// A clip-on that's fitted in mid-test is treated like that of a test that began with the same
// reading. It's trusted for just as long, and stretch control is tuned by the very same slope.
pub fn fitting_starts_afresh(
  driver: Driver,
  first: Reading,
  readings: [Reading],
) -> ProofOnly<Bool> {
  claim if driver.grip() == :absent { succeeds and result }

  var fitted = driver, fresh = Driver(driver.machine, first, driver.thresholds)
  fitted.fit_clip_on()
  _ = fitted.tick(first)
  for reading in readings {
    invariant if driver.grip() == :absent {
      see_same_stretch(fitted, fresh)
        and not fitted.clip_on.is_being_fitted
        and not fresh.clip_on.is_being_fitted
        and if fresh.grip() == :gripping { identical(fitted.clip_on, fresh.clip_on) }
    }

    _ = fitted.tick(reading)
    _ = fresh.tick(reading)
  }

  proof_only(see_same_stretch(fitted, fresh))
}

spec fn see_same_stretch(one: Driver, two: Driver) -> Bool {
  identical(one.last.stretch, two.last.stretch)
    and (one.grip() is :slipped(_)) == (two.grip() is :slipped(_))
    and identical(one.stretch_fit, two.stretch_fit)
}

// The rest of this file is the proof of `clip_on_moves_no_valve`. It shows why the stretch has no
// say in force or position control, though it's kept in the samples.

spec fn differ_only_in_stretch(one: Driver, two: Driver) -> Bool {
  steer_alike(one, two)
    and identical((one.stops, one.stiffness_fit), (two.stops, two.stiffness_fit))
    and identical(one.handover, two.handover)
    and identical((one.cycle_load, one.recorder), (two.cycle_load, two.recorder))
    and identical((one.fatigue_watch, one.stray_watch), (two.fatigue_watch, two.stray_watch))
    and (one.break_report is none) == (two.break_report is none)
    and identical(one.last.without_stretch(), two.last.without_stretch())
    and identical(one.fracture_watch.without_stretch(), two.fracture_watch.without_stretch())
}

// All that the watch for a break is given on a tick.
data Scene {
  machine: Machine,
  thresholds: Thresholds,
  mode: Mode,
  is_halted: Bool,
  now: Sample,
  stiffness: Slope,
}

fn watched(
  take watch: FractureWatch,
  scene: Scene,
  stretch: Quantity?,
) -> (FractureWatch, Verdict) {
  Scene { machine, thresholds, mode, is_halted, now, stiffness } = scene
  sample = Sample { ..now, stretch }
  verdict = watch.observe(machine, thresholds, mode, is_halted, sample, stiffness)
  (watch, verdict)
}

// The watch keeps the stretches in its samples, but never goes by them.
proof fn watch_ignores_stretch(
  one: FractureWatch,
  two: FractureWatch,
  scene: Scene,
  stretch: Quantity?,
) {
  require identical(one.without_stretch(), two.without_stretch())

  spec first = watched(one, scene, scene.now.stretch)
  spec second = watched(two, scene, stretch)
  claim identical(first.0.without_stretch(), second.0.without_stretch())
  claim (first.1 is :holding) == (second.1 is :holding)
  claim (first.1 is :tearing) == (second.1 is :tearing)
}

fn tick_both(edit one: Driver, edit two: Driver, reading: Reading, other: Quantity?) -> Bool {
  spec are_alike = needs_no_stretch(old one) and differ_only_in_stretch(old one, old two)
  claim if are_alike {
    result and needs_no_stretch(one) and differ_only_in_stretch(one, two)
  }

  spec was = one
  spec other_was = two
  first = one.tick(reading)
  second = two.tick(Reading { ..reading, stretch: other })

  spec were_alike = needs_no_stretch(was) and differ_only_in_stretch(was, other_was)
  spec scene = Scene {
    machine: was.machine,
    thresholds: was.thresholds,
    mode: was.motion.mode,
    is_halted: was.halt is not none,
    now: one.last,
    stiffness: was.stiffness_fit,
  }

  prove if were_alike { identical(one.stray_watch, two.stray_watch) }
  proof if were_alike {
    watch_ignores_stretch(was.fracture_watch, other_was.fracture_watch, scene, two.last.stretch)
  }

  prove if were_alike { identical(one.stiffness_fit, two.stiffness_fit) }
  prove if were_alike { (one.break_report is none) == (two.break_report is none) }
  prove if were_alike { identical(one.halt, two.halt) }
  prove if were_alike { identical(one.motion, two.motion) }

  prove if were_alike {
    identical(one.fracture_watch.without_stretch(), two.fracture_watch.without_stretch())
  }

  prove if were_alike {
    identical(one.crawl.without_stretch(), two.crawl.without_stretch())
  }

  prove if were_alike { identical(one.servo, two.servo) }
  first.valve == second.valve
}
