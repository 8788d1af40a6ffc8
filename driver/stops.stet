// The readings at which a segment stops itself.

import ./units { Quantity, Sample, Sensor }

// The first reading that meets this ends its segment, with no halt.
pub type EndCondition = at_or_above(Sensor, Quantity) | at_or_below(Sensor, Quantity)

// Those that are in force.
pub data Stops { until: EndCondition? = none }

pub fn Stops.needs_stretch(self) -> Bool {
  @until is some(:at_or_above(:stretch, _)) | some(:at_or_below(:stretch, _))
}

pub fn Stops.is_end(self, now: Sample) -> Bool {
  match @until else return false {
    :at_or_above(sensor, level) => now.of(sensor) is some(value) and value >= level
    :at_or_below(sensor, level) => now.of(sensor) is some(value) and value <= level
  }
}
