// What a break does to the valve, and what its report says.

part of proved

spec fn is_halted_broken(driver: Driver) -> Bool {
  driver.halt is not none and driver.break_report is not none
}

pub data Fork { reading: Reading, other_force: Quantity }

// While it's halted by a break, no force that's read has any say in the valve command, on any tick.
pub fn force_is_not_chased(driver: Driver, forks: [Fork]) -> Bool {
  claim if is_halted_broken(driver) { result }

  var one = driver, two = driver
  for fork in forks {
    invariant if is_halted_broken(driver) {
      is_halted_broken(one) and is_halted_broken(two) and steer_alike(one, two)
    }

    first = one.tick(fork.reading)
    second = two.tick(Reading { ..fork.reading, force: fork.other_force })
    if first.valve != second.valve { return false }
  }

  true
}

// A report, and all that was read before the tick of the break.
pub data Broken { report: BreakReport, earlier: List<Place> }

spec fn is_greatest(force: F64, places: [Place]) -> Bool {
  (every place in places { place.sample.force.abs() <= force.abs() })
    and (any place in places { place.sample.force == force })
}

// Runs any test as far as its break. The report makes nothing up, and doesn't mix two moments.
pub fn run_to_break(
  machine: Machine,
  thresholds: Thresholds,
  first: Reading,
  calls: [Call],
) -> Broken? {
  claim if result is some(Broken { report, earlier }) {
    has_place(earlier, report.before, report.stiffness)
      and report.before.time <= report.detected.time
  }

  claim if result is some(Broken { report, earlier }) {
    is_greatest(
      report.greatest_force,
      earlier + [Place { sample: report.detected, stiffness: none }],
    )
  }

  start = Sample { time: 0s, force: first.force, travel: first.travel, stretch: first.stretch }
  var driver = Driver(machine, first, thresholds)
  var earlier: List<Place> = [Place { sample: start, stiffness: none }]
  for call in calls {
    invariant driver.break_report is none
    invariant driver.fracture_watch.is_among(earlier)
    invariant is_greatest(driver.greatest_force, earlier)
    invariant every place in earlier { place.sample.time <= driver.last.time }

    match call {
      :start(segment) => driver.start(segment) catch _ {}
      :clear_halt => driver.clear_halt()
      :fit_clip_on => driver.fit_clip_on() catch _ {}
      :take_off_clip_on => driver.take_off_clip_on() catch _ {}
      :tick(reading) => {
        stiffness = driver.stiffness()
        sample = driver.tick(reading).sample
        if driver.break_report is some(report) { return Broken { report, earlier } }
        earlier.push(Place { sample, stiffness })
      }
    }
  }

  none
}
