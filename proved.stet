// The rules that compare two runs, span many ticks, or would crowd `Driver.tick`. Each is a
// function that makes the real calls. This file is only here for its proofs, and the package's
// users can't import it.

part proofs/stretch

import ./beamrig {
  Action, BreakReport, CycleRecord, Cycles, Driver, Limits, Machine, Mode, Output, Quantity, Ramp,
  Reading, Sample, Segment, Span, Thresholds,
}
import ./driver/fracture { FractureWatch, Verdict }
import ./driver/mark { Place, has_place }
import ./driver/slope { Slope }
import ./driver/stops { Stops, breaks_limits, is_beyond, is_outside, meets, names_stretch }

fn segment_of(mode: Mode, action: Action, stops: Stops) -> Segment {
  Segment { mode, action, until: stops.until, limits: stops.limits }
}

// While the clip-on is off or has slipped, what it reads changes nothing, now or later. The one
// exception is its first reading after a fitting.
pub fn stretch_is_ignored(driver: Driver, reading: Reading, other: Quantity?) -> ProofOnly<Bool> {
  claim if driver.grip() is :slipped(_) { result }
  claim if driver.grip() == :absent and not driver.clip_on.is_being_fitted { result }

  var one = driver, two = driver
  first = one.tick(reading)
  second = two.tick(Reading { ..reading, stretch: other })
  proof_only(identical(first, second) and identical(one, two))
}

// Nor does the reading that shows the slip leave any trace, other than the slip itself.
pub fn skid_is_ignored(driver: Driver, reading: Reading, other: Quantity?) -> ProofOnly<Bool> {
  claim result

  var one = driver, two = driver
  first = one.tick(reading)
  second = two.tick(Reading { ..reading, stretch: other })
  is_trusted = one.grip() == :gripping or two.grip() == :gripping
  proof_only(is_trusted or (identical(first, second) and identical(one, two)))
}

spec fn is_halted_broken(driver: Driver) -> Bool {
  driver.halt is not none and driver.break_report is not none
}

spec fn steer_alike(one: Driver, two: Driver) -> Bool {
  identical((one.machine, one.motion, one.servo), (two.machine, two.motion, two.servo))
    and identical((one.thresholds, one.halt), (two.thresholds, two.halt))
    and identical(one.crawl.without_stretch(), two.crawl.without_stretch())
}

pub data Fork { reading: Reading, other_force: Quantity }

// While it's halted by a break, no force that's read has any say in the valve command, on any tick.
pub fn force_is_not_chased(driver: Driver, forks: [Fork]) -> Bool {
  claim if is_halted_broken(driver) { result }

  var one = driver, two = driver
  for fork in forks {
    invariant if is_halted_broken(driver) {
      is_halted_broken(one) and is_halted_broken(two) and steer_alike(one, two)
    }

    first = one.tick(fork.reading)
    second = two.tick(Reading { ..fork.reading, force: fork.other_force })
    if first.valve != second.valve { return false }
  }

  true
}

// A missing stretch is NaN, which reaches no limit.
spec fn value(reading: Reading, mode: Mode) -> F64 {
  match mode {
    :position => reading.travel
    :force => reading.force
    :stretch => reading.stretch else F64.nan()
  }
}

// Says whether the last limit that the readings reached was the high one.
spec fn is_up(readings: [Reading], mode: Mode, wave: Cycles) -> Bool {
  reading = readings.last() else return false
  latest = value(reading, mode)
  latest >= wave.high
    or (not (latest <= wave.low) and is_up(readings[..readings.size - 1], mode, wave))
}

// Counts the times that the readings reached the high limit and then the low one.
spec fn full_swings(readings: [Reading], mode: Mode, wave: Cycles) -> Int {
  reading = readings.last() else return 0
  latest = value(reading, mode)
  earlier = readings[..readings.size - 1]
  full_swings(earlier, mode, wave) + Int(is_up(earlier, mode, wave) and latest <= wave.low)
}

spec fn is_cut_short(driver: Driver) -> Bool {
  driver.halt is not none or driver.ending?.reason is some(:met_condition) | some(:softened)
}

// A cycle counts only when both its limits were reached. All those do, unless the driver halts or
// the segment stops itself, and `end_for_cause` covers the tick on which it does.
pub fn count_cycles(
  edit driver: Driver,
  mode: Mode,
  wave: Cycles,
  stops: Stops,
  readings: [Reading],
) {
  spec due = min(full_swings(readings, mode, wave), wave.count)

  claim if succeeds { driver.cycle_count - old driver.cycle_count <= due }
  claim if succeeds and not is_cut_short(driver) {
    driver.cycle_count - old driver.cycle_count == due
  }

  driver.start(segment_of(mode, :cycles(wave), stops))
  spec before = driver.cycle_count
  for at, reading in readings {
    invariant counts_right(driver, mode, wave, readings[..at], driver.cycle_count - before)

    _ = driver.tick(reading)
  }
}

spec fn counts_right(
  driver: Driver,
  mode: Mode,
  wave: Cycles,
  seen: [Reading],
  counted: Int,
) -> Bool {
  swings = full_swings(seen, mode, wave)
  match driver.motion.action {
    some(:cycles(left)) => {
      driver.motion.mode == mode
        and left.low == wave.low
        and left.high == wave.high
        and counted == swings
        and left.count == wave.count - counted
        and driver.motion.has_reached_high == is_up(seen, mode, wave)
    }
    some(_) => false
    none => counted <= min(swings, wave.count) and (counted == wave.count or is_cut_short(driver))
  }
}

// Once position cycles have loaded the specimen, none of the later ones is counted without a load.
// And only a cycle that has had none can halt the driver for that reason.
pub fn counted_cycles_carry_load(
  edit driver: Driver,
  wave: Cycles,
  stops: Stops,
  readings: [Reading],
) -> Bool {
  claim if succeeds { result }

  driver.start(segment_of(:position, :cycles(wave), stops))
  thresholds = driver.thresholds
  var has_loaded = false, needs_load = false
  for reading in readings {
    invariant identical(driver.thresholds, thresholds) and driver.motion.mode == :position
    invariant driver.cycle_load.has_loaded == has_loaded
    invariant driver.cycle_load.is_missing == needs_load

    (counted, halt) = (driver.cycle_count, driver.halt)
    _ = driver.tick(reading)
    if reading.force.abs() >= thresholds.min_break_drop { has_loaded = true }
    if reading.force.abs() >= thresholds.contact_force { needs_load = false }
    if driver.halt == :load_gone and halt != :load_gone and not needs_load { return false }
    if driver.cycle_count != counted {
      if needs_load { return false }
      needs_load = has_loaded
    }
  }

  true
}

// Once a value is beyond its limit, all that may run is a position hold or a ramp that backs off.
spec fn is_pushed_past(driver: Driver, value: Quantity, limit: F64) -> Bool {
  motion = driver.motion
  (may_rise, may_fall) = match (motion.mode, motion.action) {
    (:position, none) | (:position, some(:hold(_))) => (false, false)
    (:position, some(:ramp(ramp))) => (ramp.to > motion.origin, ramp.to < motion.origin)
    else => (true, true)
  }

  (may_rise and value > limit) or (may_fall and value < -limit)
}

spec fn ends_position_cycle(driver: Driver, reading: Reading) -> Bool {
  motion = driver.motion
  motion.mode == :position
    and motion.action is some(:cycles(wave))
    and motion.has_reached_high
    and reading.travel <= wave.low
}

// A reading beyond the range halts the driver on its own tick, and no halt gives a false reason.
pub fn halt_for_cause(edit driver: Driver, reading: Reading) {
  spec before = old driver
  spec is_over_force = is_pushed_past(before, reading.force, before.machine.max_force)
  spec is_over_travel = is_pushed_past(before, reading.travel, before.machine.max_travel)
  spec needs_stretch =
    before.motion.mode == :stretch or names_stretch(before.stops.until, before.stops.limits)
  spec limits = before.stops.limits

  claim if is_over_force or is_over_travel { driver.halt is not none }
  claim if needs_stretch and driver.grip() != :gripping { driver.halt is not none }
  claim if breaks_limits(limits, driver.last) {
    driver.halt is not none and driver.halt != :load_gone
  }

  claim if driver.halt != before.halt {
    match driver.halt {
      some(:over_force) => is_over_force
      some(:over_travel) => is_over_travel
      some(:lost_stretch) => needs_stretch and driver.grip() is :slipped(_)
      some(:beyond_limit(sensor, side)) => is_beyond(limits, driver.last, sensor, side)
        and (sensor == :force or not is_outside(limits, driver.last, :force))
        and (sensor != :stretch or not is_outside(limits, driver.last, :travel))
        and not (needs_stretch and driver.grip() != :gripping)
        and not is_over_force
        and not is_over_travel
      some(:gave_way) => before.motion.mode != :position
      some(:broke) => before.break_report is none and driver.break_report is not none
      some(:load_gone) =>
        ends_position_cycle(before, reading) and not is_over_force and not is_over_travel
      none => false
    }
  }

  // The ram is to stay where this reading has it.
  claim if before.halt is none and driver.halt is not none {
    driver.motion.setpoint == reading.travel
  }

  _ = driver.tick(reading)
}

spec fn is_within(limits: Limits, reading: Reading) -> Bool {
  now = Sample { time: 0s, force: reading.force, travel: reading.travel, stretch: reading.stretch }
  not breaks_limits(limits, now)
    and (reading.stretch is not none or not names_stretch(none, limits))
}

// No reading gets past a segment's limits without a halt, however long ago the segment ended.
pub fn keep_within_limits(edit driver: Driver, segment: Segment, readings: [Reading]) {
  claim if succeeds and driver.halt is none {
    every reading in readings { is_within(segment.limits, reading) }
  }

  driver.start(segment)
  for at, reading in readings {
    invariant if driver.halt is none {
      identical(driver.stops.limits, segment.limits)
        and every earlier in readings[..at] { is_within(segment.limits, earlier) }
    }

    _ = driver.tick(reading)
  }
}

// However far its setpoint gets ahead of the ram, a ramp never pushes on into an overload.
pub fn ramp_stops_at_range(
  edit driver: Driver,
  ramp: Ramp,
  stops: Stops,
  readings: [Reading],
) -> Bool {
  claim if succeeds { result }

  segment = segment_of(:position, :ramp(ramp), stops)
  driver.start(segment)
  (from, machine) = (driver.motion.origin, driver.machine)
  for reading in readings {
    invariant if driver.motion.action is some(action) {
      identical(driver.motion.origin, from) and action == segment.action
    }

    is_too_high = reading.force > machine.max_force or reading.travel > machine.max_travel
    is_too_low = reading.force < -machine.max_force or reading.travel < -machine.max_travel
    is_pushing = (is_too_high and ramp.to > from) or (is_too_low and ramp.to < from)
    was_running = driver.is_running()
    _ = driver.tick(reading)
    if was_running and is_pushing and driver.halt is none { return false }
  }

  true
}

// However often a hold is asked for, and whatever is read, what it holds doesn't wander.
pub fn hold_stays_put(
  edit driver: Driver,
  mode: Mode,
  time: Duration,
  stops: Stops,
  readings: [Reading],
) -> Bool {
  claim if succeeds { result }

  segment = segment_of(mode, :hold(time), stops)
  driver.start(segment)
  held = driver.motion.setpoint
  for reading in readings {
    invariant driver.motion.mode == mode and driver.motion.action is some(:hold(_))
    invariant identical(driver.motion.setpoint, held)

    _ = driver.tick(reading)
    driver.start(segment)
    if driver.motion.setpoint.bits() != held.bits() { return false }
  }

  true
}

pub data Jog { is_asked_again: Bool, reading: Reading }

// Asking again for the ramp that's running, on any ticks, changes nothing that's put out.
pub fn ramp_ignores_repeats(
  driver: Driver,
  mode: Mode,
  ramp: Ramp,
  stops: Stops,
  jogs: [Jog],
) -> ProofOnly<Bool> {
  claim if succeeds { result }

  segment = segment_of(mode, :ramp(ramp), stops)
  var once = driver
  once.start(segment)
  var often = copy once
  for jog in jogs {
    invariant identical(often, once)
    invariant if once.motion.action is some(action) {
      once.motion.mode == mode and action == segment.action and identical(once.stops, stops)
    }

    if jog.is_asked_again and often.is_running() {
      often.start(segment) catch _ {}
    }

    first = once.tick(jog.reading)
    second = often.tick(jog.reading)
    if first.valve != second.valve { return proof_only(false) }
  }

  proof_only(identical(often, once))
}

pub type Call = start(Segment) | clear_halt | fit_clip_on | take_off_clip_on | tick(Reading)

spec fn needs_no_stretch(driver: Driver) -> Bool {
  driver.motion.mode != :stretch and not names_stretch(driver.stops.until, driver.stops.limits)
}

// Until a segment follows or watches the stretch, a driver whose clip-on goes on and comes off
// gives the same valve commands as one that's told nothing, whatever stretch that one reads.
pub fn clip_on_moves_no_valve(driver: Driver, calls: [(Call, Quantity?)]) -> Bool {
  claim if needs_no_stretch(driver) { result }

  var told = driver, untold = driver
  for (call, other_stretch) in calls {
    invariant if needs_no_stretch(driver) {
      needs_no_stretch(told) and differ_only_in_stretch(told, untold)
    }

    match call {
      :start(segment) => {
        stops = Stops { until: segment.until, limits: segment.limits }
        if segment.mode == :stretch or stops.needs_stretch() { break }
        told.start(segment) catch _ {}
        untold.start(segment) catch _ {}
      }
      :clear_halt => {
        told.clear_halt()
        untold.clear_halt()
      }
      :fit_clip_on => told.fit_clip_on() catch _ {}
      :take_off_clip_on => told.take_off_clip_on() catch _ {}
      :tick(reading) => if not tick_both(edit told, edit untold, reading, other_stretch) {
        return false
      }
    }
  }

  true
}

// A clip-on that's fitted in mid-test is treated like that of a test that began with the same
// reading. It's trusted for just as long, and stretch control is tuned by the very same slope.
pub fn fitting_starts_afresh(
  driver: Driver,
  first: Reading,
  readings: [Reading],
) -> ProofOnly<Bool> {
  claim if driver.grip() == :absent { succeeds and result }

  var fitted = driver, fresh = Driver(driver.machine, first, driver.thresholds)
  fitted.fit_clip_on()
  _ = fitted.tick(first)
  for reading in readings {
    invariant if driver.grip() == :absent {
      see_same_stretch(fitted, fresh)
        and not fitted.clip_on.is_being_fitted
        and not fresh.clip_on.is_being_fitted
        and if fresh.grip() == :gripping { identical(fitted.clip_on, fresh.clip_on) }
    }

    _ = fitted.tick(reading)
    _ = fresh.tick(reading)
  }

  proof_only(see_same_stretch(fitted, fresh))
}

spec fn see_same_stretch(one: Driver, two: Driver) -> Bool {
  identical(one.last.stretch, two.last.stretch)
    and (one.grip() is :slipped(_)) == (two.grip() is :slipped(_))
    and identical(one.stretch_fit, two.stretch_fit)
}

// A report, and all that was read before the tick of the break.
pub data Broken { report: BreakReport, earlier: List<Place> }

spec fn is_greatest(force: F64, places: [Place]) -> Bool {
  (every place in places { place.sample.force.abs() <= force.abs() })
    and (any place in places { place.sample.force == force })
}

// Runs any test as far as its break. The report makes nothing up, and doesn't mix two moments.
pub fn run_to_break(
  machine: Machine,
  thresholds: Thresholds,
  first: Reading,
  calls: [Call],
) -> Broken? {
  claim if result is some(Broken { report, earlier }) {
    has_place(earlier, report.before, report.stiffness)
      and report.before.time <= report.detected.time
  }

  claim if result is some(Broken { report, earlier }) {
    is_greatest(
      report.greatest_force,
      earlier + [Place { sample: report.detected, stiffness: none }],
    )
  }

  start = Sample { time: 0s, force: first.force, travel: first.travel, stretch: first.stretch }
  var driver = Driver(machine, first, thresholds)
  var earlier: List<Place> = [Place { sample: start, stiffness: none }]
  for call in calls {
    invariant driver.break_report is none
    invariant driver.fracture_watch.is_among(earlier)
    invariant is_greatest(driver.greatest_force, earlier)
    invariant every place in earlier { place.sample.time <= driver.last.time }

    match call {
      :start(segment) => driver.start(segment) catch _ {}
      :clear_halt => driver.clear_halt()
      :fit_clip_on => driver.fit_clip_on() catch _ {}
      :take_off_clip_on => driver.take_off_clip_on() catch _ {}
      :tick(reading) => {
        stiffness = driver.stiffness()
        sample = driver.tick(reading).sample
        if driver.break_report is some(report) { return Broken { report, earlier } }
        earlier.push(Place { sample, stiffness })
      }
    }
  }

  none
}

// The reading of a running segment that meets its end condition is its last, and no ending gives a
// false reason. `stop_when_softened` says which cycles meet a fatigue stop.
pub fn end_for_cause(edit driver: Driver, reading: Reading) -> Output {
  spec before = old driver.motion
  spec measured = value(reading, before.mode)
  spec until = old driver.stops.until
  spec last_force = old driver.stray_watch.force
  spec is_cycle_over =
    before.action is some(:cycles(wave)) and before.has_reached_high and measured <= wave.low

  claim (result.cycle is not none) == (is_cycle_over and driver.halt is none)
  claim if before.action is some(action) {
    (kept, is_met) = (driver.motion.setpoint, meets(until, result.sample))
    is_stray = before.mode == :force and driver.stray_watch.is_stray
    believed = if is_stray { last_force } else { measured }
    is_done = match action {
      :ramp(ramp) =>
        kept == ramp.to and measured.is_near(ramp.to, driver.machine.noise(before.mode))
      :hold(left) => identical(kept, before.setpoint) and left <= driver.machine.period
      :cycles(wave) => kept == wave.low and is_cycle_over and wave.count == 1
    }

    match driver.ending?.reason {
      some(:halted(halt)) => driver.halt == halt
      some(:met_condition) => driver.halt is none
        and is_met
        and identical(kept, if action is :hold(_) { before.setpoint } else { believed })
      some(:softened) => driver.halt is none
        and not is_met
        and is_cycle_over
        and action is :cycles(wave)
        and kept == wave.low
      some(:finished) => driver.halt is none and not is_met and is_done
      none => driver.halt is none and not is_met and not is_done
    }
  }

  driver.tick(reading)
}

// Cycles end as softened on just the one that meets their fatigue stop, unless that reading also
// meets their end condition.
pub fn stop_when_softened(
  edit driver: Driver,
  mode: Mode,
  wave: Cycles,
  stops: Stops,
  readings: [Reading],
) -> Bool {
  claim if succeeds { result }

  driver.start(segment_of(mode, :cycles(wave), stops))
  var counted = 0, second: F64? = none
  for reading in readings {
    invariant driver.motion.action is some(:cycles(left))
      and identical(left.fatigue_stop, wave.fatigue_stop)
    invariant driver.fatigue_watch.counted == counted
    invariant identical(driver.fatigue_watch.reference, second)

    var is_soft = false
    if driver.tick(reading).cycle is some(record) {
      counted += 1
      if counted == 2 { second = record.stiffness }
      if (wave.fatigue_stop, second, record.stiffness) is (some(share), some(whole), some(latest)) {
        is_soft = counted >= 3 and latest <= share * whole
      }
    }

    if not driver.is_running() {
      reason = driver.ending?.reason
      return reason == :met_condition or (reason == :softened) == is_soft
    }

    if is_soft { return false }
  }

  true
}

spec fn is_span_of(span: Span, readings: [Reading], mode: Mode) -> Bool {
  (every reading in readings { span.least <= value(reading, mode) <= span.greatest })
    and (any reading in readings { value(reading, mode) == span.least })
    and (any reading in readings { value(reading, mode) == span.greatest })
}

// A record, with the readings since the one before it, or since its segment began.
pub data Recorded { record: CycleRecord, readings: List<Reading> }

spec fn is_true(recorded: Recorded) -> Bool {
  (force, travel) = (recorded.record.force, recorded.record.travel)
  is_span_of(force, recorded.readings, :force)
    and is_span_of(travel, recorded.readings, :position)
    and if recorded.record.stiffness is some(stiffness) {
      travel.least != travel.greatest
        and identical(stiffness, (force.greatest - force.least) / (travel.greatest - travel.least))
    } else {
      travel.least == travel.greatest
    }
}

// A cycle's record is true to its readings. That goes for each one, since these may end anywhere.
pub fn last_record(
  edit driver: Driver,
  mode: Mode,
  wave: Cycles,
  stops: Stops,
  readings: [Reading],
) -> Recorded? {
  claim if succeeds and result is some(recorded) { is_true(recorded) }

  driver.start(segment_of(mode, :cycles(wave), stops))
  var since = List<Reading>(), latest: Recorded? = none
  for reading in readings {
    invariant if latest is some(recorded) { is_true(recorded) }
    invariant driver.recorder.has_reading == (since.size > 0)
    invariant if since.size > 0 {
      is_span_of(driver.recorder.force, since, :force)
        and is_span_of(driver.recorder.travel, since, :position)
    }

    since.push(reading)
    if driver.tick(reading).cycle is some(record) {
      latest = Recorded { record, readings: since }
      since = []
    }
  }

  latest
}
