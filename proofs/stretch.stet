// Why the stretch has no say in force or position control, though it's kept in the samples.

part of proved

spec fn differ_only_in_stretch(one: Driver, two: Driver) -> Bool {
  steer_alike(one, two)
    and identical((one.stops, one.stiffness_fit), (two.stops, two.stiffness_fit))
    and identical(one.handover, two.handover)
    and identical((one.cycle_load, one.recorder), (two.cycle_load, two.recorder))
    and identical((one.fatigue_watch, one.stray_watch), (two.fatigue_watch, two.stray_watch))
    and (one.break_report is none) == (two.break_report is none)
    and identical(one.last.without_stretch(), two.last.without_stretch())
    and identical(one.fracture_watch.without_stretch(), two.fracture_watch.without_stretch())
}

// All that the watch for a break is given on a tick.
data Scene {
  machine: Machine,
  thresholds: Thresholds,
  mode: Mode,
  is_halted: Bool,
  now: Sample,
  stiffness: Slope,
}

fn watched(
  take watch: FractureWatch,
  scene: Scene,
  stretch: Quantity?,
) -> (FractureWatch, Verdict) {
  Scene { machine, thresholds, mode, is_halted, now, stiffness } = scene
  sample = Sample { ..now, stretch }
  verdict = watch.observe(machine, thresholds, mode, is_halted, sample, stiffness)
  (watch, verdict)
}

// The watch keeps the stretches in its samples, but never goes by them.
proof fn watch_ignores_stretch(
  one: FractureWatch,
  two: FractureWatch,
  scene: Scene,
  stretch: Quantity?,
) {
  require identical(one.without_stretch(), two.without_stretch())

  spec first = watched(one, scene, scene.now.stretch)
  spec second = watched(two, scene, stretch)
  claim identical(first.0.without_stretch(), second.0.without_stretch())
  claim (first.1 is :holding) == (second.1 is :holding)
  claim (first.1 is :tearing) == (second.1 is :tearing)
}

fn tick_both(edit one: Driver, edit two: Driver, reading: Reading, other: Quantity?) -> Bool {
  spec are_alike = needs_no_stretch(old one) and differ_only_in_stretch(old one, old two)
  claim if are_alike {
    result and needs_no_stretch(one) and differ_only_in_stretch(one, two)
  }

  spec was = one
  spec other_was = two
  first = one.tick(reading)
  second = two.tick(Reading { ..reading, stretch: other })

  spec were_alike = needs_no_stretch(was) and differ_only_in_stretch(was, other_was)
  spec scene = Scene {
    machine: was.machine,
    thresholds: was.thresholds,
    mode: was.motion.mode,
    is_halted: was.halt is not none,
    now: one.last,
    stiffness: was.stiffness_fit,
  }

  prove if were_alike { identical(one.stray_watch, two.stray_watch) }
  proof if were_alike {
    watch_ignores_stretch(was.fracture_watch, other_was.fracture_watch, scene, two.last.stretch)
  }

  prove if were_alike { identical(one.stiffness_fit, two.stiffness_fit) }
  prove if were_alike { (one.break_report is none) == (two.break_report is none) }
  prove if were_alike { identical(one.halt, two.halt) }
  prove if were_alike { identical(one.motion, two.motion) }

  prove if were_alike {
    identical(one.fracture_watch.without_stretch(), two.fracture_watch.without_stretch())
  }

  prove if were_alike {
    identical(
      one.fracture_watch.elastic_slope(one.machine),
      two.fracture_watch.elastic_slope(two.machine),
    )
  }

  prove if were_alike {
    identical(one.crawl.without_stretch(), two.crawl.without_stretch())
  }

  prove if were_alike { identical(one.servo, two.servo) }
  first.valve == second.valve
}
