// Follows a fall in the load from where it began. A tear takes long enough for the ram to chase it,
// halt or turn back, so it shows as a run of small losses, between which the specimen looks sound.

import ./machine { Machine }
import ./mark { Mark, Onset, Place, has_place }
import ./springback { Allowance }
import ./thresholds { Thresholds }
import ./units { Sample }

// How many times steeper than the springback a loss has to be.
const suspect_margin = 1.15  // To be worth following.
const whole_margin = 1.6     // To count toward a break, when it's measured over a whole fall.
const step_margin = 2.0      // To count by itself, as a small loss.

// The load that's gone since the mark, and that one bound or the other says isn't springback.
fn whole_loss(start: Mark, now: Sample, allowance: Allowance) -> F64 {
  beyond_seen = start.loss(now, whole_margin * allowance.seen_slope)
  if beyond_seen >= allowance.unseen_loss { return beyond_seen }
  start.loss(now, whole_margin * allowance.slope)
}

data Fall {
  start: Mark,
  last_seen: Sample,
  left: F64,   // The share of the load that its small losses have left, or that's been regained.
  doubt: F64,  // While all of its small losses could have been springback, the most that could be.
}

pub type FallWatch {
  pub readonly last: Onset,
  last_drop: F64 = 0.0,  // The load that went in the last tick.
  mark: Mark,            // Where the next small loss is measured from.
  fall: Fall? = none,
}

pub fn FallWatch.new(first: Onset) -> FallWatch { FallWatch { last: first, mark: Mark(first) } }

// Says whether each place that it might give as the start of a fall is one of these.
pub spec fn FallWatch.is_among(self, places: [Place]) -> Bool {
  oldest = if @fall is some(fall) { fall.start.onset } else { @last }
  has_place(places, @last.sample, @last.stiffness)
    and has_place(places, @mark.onset.sample, @mark.onset.stiffness)
    and has_place(places, oldest.sample, oldest.stiffness)
}

spec fn Fall.without_stretch(self) -> Fall {
  Fall { ..self, start: @start.without_stretch(), last_seen: @last_seen.without_stretch() }
}

pub spec fn FallWatch.without_stretch(self) -> FallWatch {
  FallWatch {
    ..self,
    last: @last.without_stretch(),
    mark: @mark.without_stretch(),
    fall: if @fall is some(fall) { fall.without_stretch() } else { none },
  }
}

// Where the fall that's under way began, if this next sample is part of it. A drop that's a whole
// break by itself is not, unless the load was already plunging.
pub fn FallWatch.onset(self, thresholds: Thresholds, now: Sample) -> Onset? {
  fall = try @fall
  is_sudden = thresholds.is_break(fall.start.load(), (now.force - @last.sample.force).abs())
  if is_sudden and @last_drop < thresholds.min_break_drop { none } else { fall.start.onset }
}

// Begins a fall, or keeps up the one that's under way.
pub fn FallWatch.suspect(
  edit self,
  thresholds: Thresholds,
  now: Sample,
  loss: F64 = 0.0,
  doubt: F64 = 0.0,
) {
  if @mark.load() < thresholds.min_break_drop { return }
  fall = @fall else Fall { start: @mark, last_seen: now, left: 1.0, doubt }
  left = fall.left * (1.0 - max(loss, 0.0) / @mark.load())
  @fall = Fall { ..fall, last_seen: now, left, doubt: min(fall.doubt, doubt) }
}

// Returns where the fall began, once it amounts to a break.
pub fn FallWatch.observe(
  edit self,
  machine: Machine,
  thresholds: Thresholds,
  here: Onset,
  is_halted: Bool,
  allowance: Allowance,
) -> Onset? {
  @last_drop = @last.sample.load() - here.sample.load()
  @last = here
  @watch_for_loss(machine, thresholds, here, allowance)
  edit fall = @fall else return none
  (now, drop) = (here.sample, thresholds.min_break_drop)
  fall.start.follow_ram(now)

  // Taken whole, the fall shows what a retreat hid once the ram comes back. Taken in steps, it
  // doesn't let a long retreat excuse what's lost before and after it.
  held = fall.start.load()
  fall.left = max(fall.left, min(now.load() / held, 1.0))
  loss = max(whole_loss(fall.start, now, allowance), (1.0 - fall.left) * held)
  if thresholds.is_break(held, loss) and loss >= fall.doubt { return fall.start.onset }

  // A retreat hides further losses, so the fall lasts while the load is short and still dropping.
  // But one that may only be springback is over once it's no longer steep.
  slope = suspect_margin * allowance.seen_slope
  is_short = fall.start.loss(now, slope) >= drop
  dropped = fall.last_seen.load() - now.load()
  is_steep = dropped > slope * (now.travel - fall.last_seen.travel).abs()
  if is_short and dropped >= drop and (fall.doubt == 0.0 or is_steep) { fall.last_seen = now }

  // Only carrying a load shows that the specimen is sound. A halted ram may add some as it coasts.
  has_held = now.load() >= drop and now.time - fall.last_seen.time > thresholds.tear_pause
  has_recovered = now.load() >= held + drop and not is_halted
  if has_held or has_recovered { @fall = none }
  none
}

fn FallWatch.watch_for_loss(
  edit self,
  machine: Machine,
  thresholds: Thresholds,
  here: Onset,
  allowance: Allowance,
) {
  (now, slope) = (here.sample, suspect_margin * allowance.seen_slope)
  @mark.follow_ram(now)
  loss = @mark.loss(now, slope)
  is_lost = loss >= thresholds.min_break_drop
  if is_lost {
    is_sure = @mark.loss(now, suspect_margin * allowance.slope) > 0.0
    doubt = if is_sure { 0.0 } else { allowance.unseen_loss }
    @suspect(thresholds, now, @mark.loss(now, step_margin * allowance.slope), doubt)
  }

  // A retreat that may be noise mustn't move the mark, or it would excuse a slow tear bit by bit.
  (force_play, travel_play) = (2.0 * machine.force_noise, 2.0 * machine.travel_noise)
  is_sound = now.load() >= @mark.load() or (loss <= 0.0 and @mark.retreat(now) > 2.0 * travel_play)
  if is_lost or is_sound or now.time - @mark.onset.sample.time > thresholds.tear_pause {
    @mark = Mark(here)
  } else if loss <= 0.0 or now.load() >= @mark.load() - force_play {
    @mark.onset = here
  } else if loss <= force_play + slope * travel_play {
    @mark.onset.mode = here.mode  // Noise mustn't date a tear from before a change of mode.
  }
}
