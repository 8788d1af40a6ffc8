// Sums up each cycle's readings.

import ./span { Span }
import ./units { Quantity, Sample }

// Its spans keep their signs, so the least force of a cycle in compression is its greatest load.
pub data CycleRecord {
  number: Int,  // From 1, over all of the test's segments.
  force: Span<Quantity>,
  travel: Span<Quantity>,
  stiffness: F64?,  // The force's range over the travel's, or none if the travel didn't vary.
}

pub type Recorder {
  // Those of the cycle that's under way. They're stale until it has had a reading.
  pub readonly force: Span<Quantity> = Span(0.0),
  pub readonly travel: Span<Quantity> = Span(0.0),
  pub readonly has_reading: Bool = false,
}

pub fn Recorder.new() -> Recorder { Recorder {} }

pub fn Recorder.observe(edit self, now: Sample) {
  if not @has_reading {
    (@force, @travel, @has_reading) = (Span(now.force), Span(now.travel), true)
  }

  @force = @force.including(now.force)
  @travel = @travel.including(now.travel)
}

// Returns the record of the readings so far. The next one begins another cycle.
pub fn Recorder.end_cycle(edit self, number: Int) -> CycleRecord {
  @has_reading = false
  (rise, run) = (@force.greatest - @force.least, @travel.greatest - @travel.least)
  has_moved = @travel.least < @travel.greatest
  CycleRecord {
    number,
    force: @force,
    travel: @travel,
    stiffness: if has_moved { rise / run } else { none },
  }
}
