// Keeps the steepest chord along which the load ever grew, for judging a quick loss.
//
// A beam that has yielded springs back as stiff as it was when new, which the running estimate has
// forgotten. These chords make no allowance for noise, and nothing lowers the steepest.

import ./machine { Machine }
import ./thresholds { Thresholds }
import ./units { Sample }

pub type LoadingChords {
  pub readonly steepest: F64 = 0.0,  // In N/mm.
  start: Sample,                     // Of the chord that's being measured.
}

pub fn LoadingChords.new(first: Sample) -> LoadingChords { LoadingChords { start: first } }

// Chords are half of the smallest break, so that even a light load has had one.
pub fn LoadingChords.observe(edit self, machine: Machine, thresholds: Thresholds, now: Sample) {
  // One that began across a gap would make the specimen look far softer than it is.
  if now.load() <= machine.force_noise { @start = now }

  rise = (now.force - @start.force).abs()
  if rise < thresholds.min_break_drop / 2.0 { return }

  if now.load() > @start.load() {
    run = max((now.travel - @start.travel).abs(), rise / machine.frame_stiffness)
    @steepest = max(@steepest, rise / run)
  }

  @start = now
}

pub spec fn LoadingChords.without_stretch(self) -> LoadingChords {
  LoadingChords { ..self, start: @start.without_stretch() }
}
