// Screens the clip-on stretch sensor, and lets its readings through only until it slips.
//
// While it grips, the stretch follows the specimen's deflection, at a ratio that's within known
// bounds. So each move of the ram gives a range in which the stretch must now be, and each reading
// narrows that range. A sensor that skids, creeps or sticks sooner or later falls outside it.
//
// But each turn of the ram widens the range, and noise in force or stretch control turns it all the
// time. So a stretch that stands still is also compared with the whole deflection in that time.

import ./machine { Machine }
import ./standstill { Standstill }
import ./stray { StrayWatch }
import ./thresholds { Thresholds }
import ./units { Quantity, Sample }

// A sensor is absent if its first reading had no stretch, or it has been taken off. One that goes
// missing while it grips has slipped.
pub type Grip = absent | gripping | slipped(Duration)

pub type ClipOn {
  pub readonly grip: Grip,
  pub readonly is_being_fitted: Bool = false,  // The next reading is to begin a new `ClipOn`.
  low: F64,
  high: F64,
  deflection: F64,
  was_loaded: Bool,
  standstill: Standstill,
  stray_watch: StrayWatch,  // It has its own, since a fitting forgets all earlier readings.
}
  claim if @is_being_fitted { @grip is :absent }

pub fn ClipOn.new(machine: Machine, thresholds: Thresholds, first: Sample) -> ClipOn {
  claim (result.grip is :gripping) == (first.stretch is not none)

  stretch = first.stretch else 0.0
  margin = tolerance(machine, thresholds)
  ClipOn {
    grip: if first.stretch is none { :absent } else { :gripping },
    low: stretch - margin,
    high: stretch + margin,
    deflection: deflection_of(machine, first),
    was_loaded: thresholds.is_loaded(first.force),
    standstill: Standstill(stretch, deflection_of(machine, first)),
    stray_watch: StrayWatch(first),
  }
}

pub fn ClipOn.fit(edit self) {
  if @grip is :absent { @is_being_fitted = true }
}

// A slip is kept, or taking the sensor off would clear its name.
pub fn ClipOn.take_off(edit self) {
  if @grip is :gripping { @grip = :absent }
  @is_being_fitted = false
}

// Returns the raw sample's stretch if it can be trusted. The one that shows a slip is held back.
pub fn ClipOn.screen(
  edit self,
  machine: Machine,
  thresholds: Thresholds,
  raw: Sample,
) -> Quantity? {
  claim (result is not none) == (@grip is :gripping)
  claim if old @grip is not :gripping { identical(self, old self) }

  if @grip is not :gripping { return none }

  // A stray force would look like a deflection, by way of the frame's spring.
  @stray_watch.observe(machine, raw)
  believed = @stray_watch.believed(raw)

  // With no load, the ram may be moving through the air, and the specimen not at all.
  is_touching = @was_loaded and thresholds.is_loaded(believed.force)
  @follow_ram(machine, thresholds, believed, is_touching)
  if raw.stretch is some(stretch) {
    margin = tolerance(machine, thresholds)
    (low, high) = (max(@low, stretch - margin), min(@high, stretch + margin))
    standstill = if is_touching {
      @standstill.next(machine, stretch, @deflection)
    } else {
      Standstill(stretch, @deflection)
    }

    if low <= high and standstill.shortfall(thresholds.min_stretch_ratio) <= 2.0 * margin {
      (@low, @high, @standstill) = (low, high, standstill)
      return stretch
    }
  }

  @grip = :slipped(raw.time)
  none
}

fn ClipOn.follow_ram(
  edit self,
  machine: Machine,
  thresholds: Thresholds,
  now: Sample,
  is_touching: Bool,
) {
  // The deflection is followed with some play, or noise would widen the range on every tick.
  measured = deflection_of(machine, now)
  play = deflection_noise(machine)
  deflection = @deflection.clamp(measured - play, measured + play)
  moved = deflection - @deflection

  least = if is_touching { thresholds.min_stretch_ratio * moved } else { 0.0 }
  most = thresholds.max_stretch_ratio * moved
  @low += min(least, most)
  @high += max(least, most)
  (@deflection, @was_loaded) = (deflection, thresholds.is_loaded(now.force))
}

// The frame's own spring takes some of the travel, and gives it to the specimen when that cracks.
fn deflection_of(machine: Machine, now: Sample) -> F64 {
  now.travel - now.force / machine.frame_stiffness
}

fn deflection_noise(machine: Machine) -> F64 {
  machine.travel_noise + machine.force_noise / machine.frame_stiffness
}

fn tolerance(machine: Machine, thresholds: Thresholds) -> F64 {
  machine.stretch_noise
    + thresholds.stretch_drift
    + 2.0 * deflection_noise(machine) * thresholds.max_stretch_ratio
}
