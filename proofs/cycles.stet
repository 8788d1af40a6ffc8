// Which cycles are counted, what their records say, and which one meets a fatigue stop.

part of proved

// Says whether the last limit that the readings reached was the high one.
spec fn is_up(readings: [Reading], mode: Mode, wave: Cycles) -> Bool {
  reading = readings.last() else return false
  latest = value(reading, mode)
  latest >= wave.high
    or (not (latest <= wave.low) and is_up(readings[..readings.size - 1], mode, wave))
}

// Counts the times that the readings reached the high limit and then the low one.
spec fn full_swings(readings: [Reading], mode: Mode, wave: Cycles) -> Int {
  reading = readings.last() else return 0
  latest = value(reading, mode)
  earlier = readings[..readings.size - 1]
  full_swings(earlier, mode, wave) + Int(is_up(earlier, mode, wave) and latest <= wave.low)
}

spec fn is_cut_short(driver: Driver) -> Bool {
  driver.halt is not none or driver.ending?.reason is some(:met_condition) | some(:softened)
}

// A cycle counts only when both its limits were reached. All those do, unless the driver halts or
// the segment stops itself, and `end_for_cause` covers the tick on which it does.
pub fn count_cycles(
  edit driver: Driver,
  mode: Mode,
  wave: Cycles,
  stops: Stops,
  readings: [Reading],
) {
  spec due = min(full_swings(readings, mode, wave), wave.count)

  claim if succeeds { driver.cycle_count - old driver.cycle_count <= due }
  claim if succeeds and not is_cut_short(driver) {
    driver.cycle_count - old driver.cycle_count == due
  }

  driver.start(segment_of(mode, :cycles(wave), stops))
  spec before = driver.cycle_count
  for at, reading in readings {
    invariant counts_right(driver, mode, wave, readings[..at], driver.cycle_count - before)

    _ = driver.tick(reading)
  }
}

spec fn counts_right(
  driver: Driver,
  mode: Mode,
  wave: Cycles,
  seen: [Reading],
  counted: Int,
) -> Bool {
  swings = full_swings(seen, mode, wave)
  match driver.motion.action {
    some(:cycles(left)) => {
      driver.motion.mode == mode
        and left.low == wave.low
        and left.high == wave.high
        and counted == swings
        and left.count == wave.count - counted
        and driver.motion.has_reached_high == is_up(seen, mode, wave)
    }
    some(_) => false
    none => counted <= min(swings, wave.count) and (counted == wave.count or is_cut_short(driver))
  }
}

// Once position cycles have loaded the specimen, none of the later ones is counted without a load.
// And only a cycle that has had none can halt the driver for that reason.
pub fn counted_cycles_carry_load(
  edit driver: Driver,
  wave: Cycles,
  stops: Stops,
  readings: [Reading],
) -> Bool {
  claim if succeeds { result }

  driver.start(segment_of(:position, :cycles(wave), stops))
  thresholds = driver.thresholds
  var has_loaded = false, needs_load = false
  for reading in readings {
    invariant identical(driver.thresholds, thresholds) and driver.motion.mode == :position
    invariant driver.cycle_load.has_loaded == has_loaded
    invariant driver.cycle_load.is_missing == needs_load

    (counted, halt) = (driver.cycle_count, driver.halt)
    _ = driver.tick(reading)
    if reading.force.abs() >= thresholds.min_break_drop { has_loaded = true }
    if reading.force.abs() >= thresholds.contact_force { needs_load = false }
    if driver.halt == :load_gone and halt != :load_gone and not needs_load { return false }
    if driver.cycle_count != counted {
      if needs_load { return false }
      needs_load = has_loaded
    }
  }

  true
}

spec fn is_span_of(span: Span, readings: [Reading], mode: Mode) -> Bool {
  (every reading in readings { span.least <= value(reading, mode) <= span.greatest })
    and (any reading in readings { value(reading, mode) == span.least })
    and (any reading in readings { value(reading, mode) == span.greatest })
}

// A record, with the readings since the one before it, or since its segment began.
pub data Recorded { record: CycleRecord, readings: List<Reading> }

spec fn is_true(recorded: Recorded) -> Bool {
  (force, travel) = (recorded.record.force, recorded.record.travel)
  is_span_of(force, recorded.readings, :force)
    and is_span_of(travel, recorded.readings, :position)
    and if recorded.record.stiffness is some(stiffness) {
      travel.least != travel.greatest
        and identical(stiffness, (force.greatest - force.least) / (travel.greatest - travel.least))
    } else {
      travel.least == travel.greatest
    }
}

// A cycle's record is true to its readings. That goes for each one, since these may end anywhere.
pub fn last_record(
  edit driver: Driver,
  mode: Mode,
  wave: Cycles,
  stops: Stops,
  readings: [Reading],
) -> Recorded? {
  claim if succeeds and result is some(recorded) { is_true(recorded) }

  driver.start(segment_of(mode, :cycles(wave), stops))
  var since = List<Reading>(), latest: Recorded? = none
  for reading in readings {
    invariant if latest is some(recorded) { is_true(recorded) }
    invariant driver.recorder.has_reading == (since.size > 0)
    invariant if since.size > 0 {
      is_span_of(driver.recorder.force, since, :force)
        and is_span_of(driver.recorder.travel, since, :position)
    }

    since.push(reading)
    if driver.tick(reading).cycle is some(record) {
      latest = Recorded { record, readings: since }
      since = []
    }
  }

  latest
}

// Cycles end as softened on just the one that meets their fatigue stop, unless that reading also
// meets their end condition.
pub fn stop_when_softened(
  edit driver: Driver,
  mode: Mode,
  wave: Cycles,
  stops: Stops,
  readings: [Reading],
) -> Bool {
  claim if succeeds { result }

  driver.start(segment_of(mode, :cycles(wave), stops))
  var counted = 0, second: F64? = none
  for reading in readings {
    invariant driver.motion.action is some(:cycles(left))
      and identical(left.fatigue_stop, wave.fatigue_stop)
    invariant driver.fatigue_watch.counted == counted
    invariant identical(driver.fatigue_watch.reference, second)

    var is_soft = false
    if driver.tick(reading).cycle is some(record) {
      counted += 1
      if counted == 2 { second = record.stiffness }
      if (wave.fatigue_stop, second, record.stiffness) is (some(share), some(whole), some(latest)) {
        is_soft = counted >= 3 and latest <= share * whole
      }
    }

    if not driver.is_running() {
      reason = driver.ending?.reason
      return reason == :met_condition or (reason == :softened) == is_soft
    }

    if is_soft { return false }
  }

  true
}
