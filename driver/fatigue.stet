// Notices when a segment's cycles have lost a share of their stiffness.

import ./units { Fraction }

// The first cycle starts from wherever the ram was, so it isn't like the rest.
const reference_cycle = 2

pub type FatigueWatch {
  pub readonly counted: Int = 0,  // In this segment.
  pub readonly reference: F64? = none,
}

pub fn FatigueWatch.new() -> FatigueWatch { FatigueWatch {} }

pub fn FatigueWatch.count_cycle(edit self, stiffness: F64?) {
  @counted += 1
  if @counted == reference_cycle { @reference = stiffness }
}

// Says whether the cycle that was just counted, which had this stiffness, meets the fatigue stop.
pub fn FatigueWatch.is_softened(self, stop: Fraction?, stiffness: F64?) -> Bool {
  (some(share), some(reference), some(latest)) = (stop, @reference, stiffness) else return false
  @counted > reference_cycle and latest <= share * reference
}
