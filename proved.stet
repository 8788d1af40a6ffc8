// The rules that compare two runs, span many ticks, or would crowd `Driver.tick`. Each is a
// function that makes the real calls. This module is only here for its proofs, and the package's
// users can't import it. It has a part for each subject, and this file has what they share.

part proofs/breaks, proofs/clip_on, proofs/cycles, proofs/starts, proofs/halts

import ./beamrig {
  Action, BreakReport, CycleRecord, Cycles, Driver, Limits, Machine, Mode, Output, Quantity, Ramp,
  Reading, Sample, Segment, Span, Thresholds,
}
import ./driver/fracture { FractureWatch, Verdict }
import ./driver/mark { Place, has_place }
import ./driver/slope { Slope }
import ./driver/stops { Stops, breaks_limits, is_beyond, is_outside, meets, names_stretch }

pub type Call = start(Segment) | clear_halt | fit_clip_on | take_off_clip_on | tick(Reading)

fn segment_of(mode: Mode, action: Action, stops: Stops) -> Segment {
  Segment { mode, action, until: stops.until, limits: stops.limits }
}

// A missing stretch is NaN, which reaches no limit.
spec fn value(reading: Reading, mode: Mode) -> F64 {
  match mode {
    :position => reading.travel
    :force => reading.force
    :stretch => reading.stretch else F64.nan()
  }
}

spec fn steer_alike(one: Driver, two: Driver) -> Bool {
  identical((one.machine, one.motion, one.servo), (two.machine, two.motion, two.servo))
    and identical((one.thresholds, one.halt), (two.thresholds, two.halt))
    and identical(one.crawl.without_stretch(), two.crawl.without_stretch())
}
