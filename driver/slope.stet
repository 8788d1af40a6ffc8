// Estimates how fast a sensor's reading rises with the ram's travel, by recursive least squares.
//
// It takes a sample each time that the ram has moved a stride, and not on each tick. Fitting the
// noise of a hold would drag the slope to zero, and forgetting during one would wind up the
// covariance. So its memory is a distance: about ten strides.

import ./tuning_chords { TuningChords }
import ./machine { Machine }

const forgetting = 0.9
const settling_samples = 10

// In multiples of the travel sensor's noise, which then can't spoil a sample by more than a tenth.
const stride_in_noise = 20.0

// It takes this share of a stride to tell creep from the travel's noise.
const spell_share = 0.25

// The starting value counts for a hundredth of a sample.
const first_covariance = 100.0

type SampleCount = Int where 0 <= it <= settling_samples

// The shallowest slope that matters, the steepest that's possible, and the reading's noise.
pub data Scale { floor: F64, ceiling: F64, noise: F64 }

// Where a spell of holding began, and how far creep could have taken the ram since.
data Spell { travel: F64, reading: F64, reach: F64 = 0.0 }

pub type Slope {
  pub readonly value: F64,
  covariance: F64 = first_covariance,
  samples: SampleCount = 0,
  samples_this_way: SampleCount = 0,
  is_advancing: Bool = true,
  scale: Scale,
  pub readonly stride: F64,
  chords: TuningChords,

  // Where the last sample ended.
  travel: F64,
  reading: F64,

  spell: Spell? = none,
  relaxed: F64 = 0.0,  // The change in the reading that's been left out of this sample.
}

// The estimate starts at the ceiling, which gives the gentlest gain.
pub fn Slope.new(machine: Machine, scale: Scale, travel: F64, reading: F64) -> Slope {
  // The second bound keeps the scatter of the estimate to about an eighth of the floor.
  stride = max(stride_in_noise * machine.travel_noise, 0.5 * scale.noise / scale.floor)
  chords = TuningChords(machine, scale.ceiling, scale.noise, travel, reading)
  Slope { value: scale.ceiling, scale, stride, chords, travel, reading }
}

// The slope to divide a gain by.
pub fn Slope.for_tuning(self) -> F64 { max(max(@value, @chords.least), @scale.floor) }

// Returns none while there are too few samples to rely on.
pub fn Slope.settled_value(self) -> F64? {
  if @samples == settling_samples { @value } else { none }
}

// Says whether there have been enough samples to rely on since the ram last turned.
pub fn Slope.is_settled_this_way(self) -> Bool { @samples_this_way == settling_samples }

// In a hold, a specimen that creeps or relaxes moves along a line that has nothing to do with its
// slope. So each spell in which the ram was that slow is left out of the next sample.
pub fn Slope.discount_creep(
  edit self,
  machine: Machine,
  creep_rate: F64,
  travel: F64,
  reading: F64,
) {
  edit spell = @spell else {
    @spell = Spell { travel, reading }
    return
  }

  spell.reach += creep_rate * machine.period.float_seconds()
  (moved, change) = (travel - spell.travel, reading - spell.reading)
  if spell.reach >= spell_share * @stride
      and moved.abs() <= spell.reach + 2.0 * machine.travel_noise {
    (@travel, @reading, @relaxed) = (@travel + moved, @reading + change, @relaxed + change)
    @spell = Spell { travel, reading }
  }
}

pub fn Slope.end_spell(edit self) { @spell = none }

// Returns the slope of the new sample by itself, if the ram has moved far enough to give one. A
// sample that spans a crack says nothing by itself about the slope beyond it.
pub fn Slope.observe(edit self, travel: F64, reading: F64) -> F64? {
  @chords.observe(travel, reading)
  run = (travel - @travel).abs()
  if run < @stride { return none }
  @chords.fade()
  @end_spell()
  is_advancing = travel > @travel
  @samples_this_way = if is_advancing == @is_advancing {
    min(@samples_this_way + 1, settling_samples)
  } else {
    1
  }

  // A crack drops the force at a stroke. Fitted as it is, it would swamp every other sample.
  direction = if is_advancing { 1.0 } else { -1.0 }
  change = direction * (reading - @reading)
  rise = change.clamp(-2.0 * @scale.noise, @scale.ceiling * run)
  spans_crack = min(change, change + direction * @relaxed) < -2.0 * @scale.noise
  (@travel, @reading, @is_advancing, @relaxed) = (travel, reading, is_advancing, 0.0)

  (x, y) = (run / @stride, rise / @stride)
  @covariance /= forgetting + @covariance * x * x
  @value += @covariance * x * (y - @value * x)
  @samples = min(@samples + 1, settling_samples)
  if spans_crack { none } else { rise / run }
}
