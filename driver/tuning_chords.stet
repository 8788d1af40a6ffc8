// Lowers the loop's gain at once when a sensor's reading begins to rise steeply with the ram's
// travel. These chords soon fade, and have no say in a break.
//
// The running estimate takes many strides to forget the air or a yield. A gain that's tuned for
// those would set the ram hammering on a stiff specimen long before then.

import ./machine { Machine }

// A crack looks steep too, and mustn't leave the loop sluggish. So a chord counts for no more than
// this share of the steepest possible slope, which is enough to keep the loop stable.
const greatest_share = 0.125

pub type TuningChords {
  pub readonly least: F64 = 0.0,  // The least slope that explains the recent chords.
  limit: F64,
  reading_play: F64,
  travel_play: F64,

  // Where the chord that's being measured began.
  travel: F64,
  reading: F64,
}

pub fn TuningChords.new(
  machine: Machine,
  ceiling: F64,
  noise: F64,
  travel: F64,
  reading: F64,
) -> TuningChords {
  TuningChords {
    limit: greatest_share * ceiling,
    reading_play: 2.0 * noise,
    travel_play: 2.0 * machine.travel_noise,
    travel,
    reading,
  }
}

pub fn TuningChords.observe(edit self, travel: F64, reading: F64) {
  (moved, change) = (travel - @travel, reading - @reading)
  run = moved.abs()

  // Within the travel's noise, the ram may have gone either way.
  rise = if run <= @travel_play { change.abs() } else { moved.sign() * change }
  @least = max(@least, min((rise - @reading_play) / (run + @travel_play), @limit))
  if run > 2.0 * @travel_play { (@travel, @reading) = (travel, reading) }
}

pub fn TuningChords.fade(edit self) { @least /= 2.0 }
