// Finds the peaks and valleys of the force.

import ./units { Positive, Sample }

pub type Turn = peak | valley
pub data TurningPoint { turn: Turn, sample: Sample }

pub type TurnFinder {
  heading: Turn? = none,  // This is none until the force has left its first value by the gate.
  extreme: Sample,        // The furthest that it has gone that way.
}

pub fn TurnFinder.new(first: Sample) -> TurnFinder { TurnFinder { extreme: first } }

// Returns a turning point once the force has come back from it by the gate, so noise gives none.
pub fn TurnFinder.observe(edit self, gate: Positive, now: Sample) -> TurningPoint? {
  change = now.force - @extreme.force
  if change == 0.0 { return none }

  toward: Turn = if change > 0.0 { :peak } else { :valley }
  if toward != @heading and change.abs() < gate { return none }

  passed = TurningPoint { turn: @heading else toward, sample: @extreme }
  (@heading, @extreme) = (toward, now)
  if passed.turn == toward { none } else { passed }
}
