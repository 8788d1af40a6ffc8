// Notices a cycle that carried no load, in a segment whose earlier cycles did.

import ./thresholds { Thresholds }
import ./units { Sample }

pub type CycleLoad {
  pub readonly has_loaded: Bool = false,  // At any time in the segment.
  pub readonly is_missing: Bool = false,  // The cycle that's under way has yet to find that load.
}

pub fn CycleLoad.new() -> CycleLoad { CycleLoad {} }

pub fn CycleLoad.observe(edit self, thresholds: Thresholds, now: Sample) {
  if now.load() >= thresholds.min_break_drop { @has_loaded = true }
  if thresholds.is_loaded(now.force) { @is_missing = false }
}

pub fn CycleLoad.begin_cycle(edit self) { @is_missing = @has_loaded }
