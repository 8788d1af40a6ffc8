// The readings at which a segment stops itself.

import ./units { Quantity, Sample, Sensor }

// The first reading that meets this ends its segment, with no halt.
pub type EndCondition = at_or_above(Sensor, Quantity) | at_or_below(Sensor, Quantity)

pub type Side = lower | upper

// A reading that's exactly at a limit is still within it.
pub data Bounds { lower: Quantity? = none, upper: Quantity? = none }

fn Bounds.is_in_order(self) -> Bool {
  (some(lower), some(upper)) = (@lower, @upper) else return true
  lower < upper
}

fn Bounds.side_beyond(self, value: Quantity) -> Side? {
  if @lower is some(lower) and value < lower { return :lower }
  if @upper is some(upper) and value > upper { return :upper }
  none
}

// A reading that's beyond one of these halts the test.
pub data Limits {
  force: Bounds = Bounds {},
  travel: Bounds = Bounds {},
  stretch: Bounds = Bounds {},
}

pub fn Limits.are_in_order(self) -> Bool {
  @force.is_in_order() and @travel.is_in_order() and @stretch.is_in_order()
}

// Those that are in force. The condition goes when its segment ends, but the limits outlast it.
pub data Stops { until: EndCondition? = none, limits: Limits = Limits {} }

pub fn Stops.needs_stretch(self) -> Bool {
  @until is some(:at_or_above(:stretch, _)) | some(:at_or_below(:stretch, _))
    or @limits.stretch != Bounds {}
}

pub fn Stops.is_end(self, now: Sample) -> Bool {
  match @until else return false {
    :at_or_above(sensor, level) => now.of(sensor) is some(value) and value >= level
    :at_or_below(sensor, level) => now.of(sensor) is some(value) and value <= level
  }
}

// Returns the first limit that this sample is beyond.
pub fn Stops.breach(self, now: Sample) -> (Sensor, Side)? {
  if @limits.force.side_beyond(now.force) is some(side) { return (:force, side) }
  if @limits.travel.side_beyond(now.travel) is some(side) { return (:travel, side) }
  (:stretch, try @limits.stretch.side_beyond(try now.stretch))
}

// The rest of this file is for claims, and shares nothing with the code above.

// What's missing is NaN, of which no comparison is true.
spec fn or_nan(value: Quantity?) -> F64 { value else F64.nan() }

pub spec fn is_beyond(limits: Limits, now: Sample, sensor: Sensor, side: Side) -> Bool {
  (value, bounds) = match sensor {
    :force => (F64(now.force), limits.force)
    :travel => (F64(now.travel), limits.travel)
    :stretch => (or_nan(now.stretch), limits.stretch)
  }

  if side == :lower { value < or_nan(bounds.lower) } else { value > or_nan(bounds.upper) }
}

pub spec fn is_outside(limits: Limits, now: Sample, sensor: Sensor) -> Bool {
  is_beyond(limits, now, sensor, :lower) or is_beyond(limits, now, sensor, :upper)
}

pub spec fn breaks_limits(limits: Limits, now: Sample) -> Bool {
  is_outside(limits, now, :force)
    or is_outside(limits, now, :travel)
    or is_outside(limits, now, :stretch)
}

pub spec fn has_crossed_bounds(limits: Limits) -> Bool {
  or_nan(limits.force.lower) >= or_nan(limits.force.upper)
    or or_nan(limits.travel.lower) >= or_nan(limits.travel.upper)
    or or_nan(limits.stretch.lower) >= or_nan(limits.stretch.upper)
}

pub spec fn meets(until: EndCondition?, now: Sample) -> Bool {
  condition = until else return false
  match condition {
    :at_or_above(:force, level) => now.force >= level
    :at_or_below(:force, level) => now.force <= level
    :at_or_above(:travel, level) => now.travel >= level
    :at_or_below(:travel, level) => now.travel <= level
    :at_or_above(:stretch, level) => or_nan(now.stretch) >= level
    :at_or_below(:stretch, level) => or_nan(now.stretch) <= level
  }
}

pub spec fn names_stretch(until: EndCondition?, limits: Limits) -> Bool {
  until is some(:at_or_above(:stretch, _))
    or until is some(:at_or_below(:stretch, _))
    or limits.stretch.lower is not none
    or limits.stretch.upper is not none
}
