// Follows a fall in the load from where it began. A tear takes long enough for the ram to chase it,
// halt or turn back, so it shows as a run of small losses, between which the specimen looks sound.

import ./machine { Machine }
import ./mark { Mark, Onset, Place, has_place }
import ./springback { Allowance }
import ./thresholds { Thresholds }
import ./units { Sample }

// How many times steeper than the springback a loss has to be.
const suspect_margin = 1.15  // To be worth following.
const whole_margin = 1.6     // To count toward a break, when it's measured over a whole fall.
const step_margin = 2.0      // To count by itself, as a small loss.

data Fall {
  start: Mark,
  last_seen: Sample,

  // The share of the load that its small losses have left, or that's been regained.
  left: F64 = 1.0,

  // Until it's sure, all of its small losses could have been the springback from an unseen yield.
  is_sure: Bool = false,
}

fn Fall.grow(edit self, thresholds: Thresholds, now: Sample, allowance: Allowance) {
  @start.follow_ram(now)
  @left = max(@left, min(now.load() / @start.load(), 1.0))

  // A retreat hides further losses, so the fall lasts while the load is short and still dropping.
  // But one that may only be springback is over once it's no longer steep.
  (slope, drop) = (suspect_margin * allowance.seen_slope, thresholds.min_break_drop)
  is_short = @start.loss(now, slope) >= drop
  dropped = @last_seen.load() - now.load()
  is_steep = dropped > slope * (now.travel - @last_seen.travel).abs()
  if is_short and dropped >= drop and (@is_sure or is_steep) { @last_seen = now }
}

// Taken whole, the fall shows what a retreat hid once the ram comes back. Taken in steps, it
// doesn't let a long retreat excuse what's lost before and after it.
fn Fall.is_break(self, thresholds: Thresholds, now: Sample, allowance: Allowance) -> Bool {
  held = @start.load()
  loss = max(@whole_loss(now, allowance), (1.0 - @left) * held)
  thresholds.is_break(held, loss) and (@is_sure or loss >= allowance.unseen_loss)
}

// The load that's gone since its start, and that one bound or the other says isn't springback.
fn Fall.whole_loss(self, now: Sample, allowance: Allowance) -> F64 {
  beyond_seen = @start.loss(now, whole_margin * allowance.seen_slope)
  if beyond_seen >= allowance.unseen_loss { return beyond_seen }
  @start.loss(now, whole_margin * allowance.slope)
}

// Only carrying a load shows that the specimen is sound. A halted ram may add some as it coasts.
fn Fall.is_over(self, thresholds: Thresholds, now: Sample, is_halted: Bool) -> Bool {
  drop = thresholds.min_break_drop
  has_held = now.load() >= drop and now.time - @last_seen.time > thresholds.tear_pause
  has_recovered = now.load() >= @start.load() + drop and not is_halted
  has_held or has_recovered
}

pub type FallWatch {
  pub readonly last: Onset,
  last_drop: F64 = 0.0,  // The load that went in the last tick.
  mark: Mark,            // Where the next small loss is measured from.
  fall: Fall? = none,
}

pub fn FallWatch.new(first: Onset) -> FallWatch { FallWatch { last: first, mark: Mark(first) } }

// Where the fall that's under way began, if this next sample is part of it. A drop that's a whole
// break by itself is not, unless the load was already plunging.
pub fn FallWatch.onset(self, thresholds: Thresholds, now: Sample) -> Onset? {
  fall = try @fall
  is_sudden = thresholds.is_break(fall.start.load(), (now.force - @last.sample.force).abs())
  if is_sudden and @last_drop < thresholds.min_break_drop { none } else { fall.start.onset }
}

// Begins a fall, or keeps up the one that's under way, with this loss since the mark.
pub fn FallWatch.suspect(edit self, thresholds: Thresholds, now: Sample, loss: F64, is_sure: Bool) {
  if @mark.load() < thresholds.min_break_drop { return }
  fall = @fall else Fall { start: @mark, last_seen: now }
  left = fall.left * (1.0 - max(loss, 0.0) / @mark.load())
  @fall = Fall { ..fall, last_seen: now, left, is_sure: fall.is_sure or is_sure }
}

// Returns where the fall began, once it amounts to a break.
pub fn FallWatch.observe(
  edit self,
  machine: Machine,
  thresholds: Thresholds,
  here: Onset,
  is_halted: Bool,
  allowance: Allowance,
) -> Onset? {
  @last_drop = @last.sample.load() - here.sample.load()
  @last = here
  @watch_for_loss(machine, thresholds, here, allowance)
  edit fall = @fall else return none
  fall.grow(thresholds, here.sample, allowance)
  if fall.is_break(thresholds, here.sample, allowance) { return fall.start.onset }
  if fall.is_over(thresholds, here.sample, is_halted) { @fall = none }
  none
}

fn FallWatch.watch_for_loss(
  edit self,
  machine: Machine,
  thresholds: Thresholds,
  here: Onset,
  allowance: Allowance,
) {
  (now, slope) = (here.sample, suspect_margin * allowance.seen_slope)
  @mark.follow_ram(now)
  loss = @mark.loss(now, slope)
  is_lost = loss >= thresholds.min_break_drop
  if is_lost {
    is_sure = @mark.loss(now, suspect_margin * allowance.slope) > 0.0
    @suspect(thresholds, now, @mark.loss(now, step_margin * allowance.slope), is_sure)
  }

  // A retreat that may be noise mustn't move the mark, or it would excuse a slow tear bit by bit.
  (force_play, travel_play) = (2.0 * machine.force_noise, 2.0 * machine.travel_noise)
  is_sound = now.load() >= @mark.load() or (loss <= 0.0 and @mark.retreat(now) > 2.0 * travel_play)
  if is_lost or is_sound or now.time - @mark.onset.sample.time > thresholds.tear_pause {
    @mark = Mark(here)
  } else if loss <= 0.0 or now.load() >= @mark.load() - force_play {
    @mark.onset = here
  } else if loss <= force_play + slope * travel_play {
    @mark.onset.mode = here.mode  // Noise mustn't date a tear from before a change of mode.
  }
}

// The rest of this file is for claims.

// Says whether each place that it might give as the start of a fall is one of these.
pub spec fn FallWatch.is_among(self, places: [Place]) -> Bool {
  oldest = if @fall is some(fall) { fall.start.onset } else { @last }
  has_place(places, @last.sample, @last.stiffness)
    and has_place(places, @mark.onset.sample, @mark.onset.stiffness)
    and has_place(places, oldest.sample, oldest.stiffness)
}

spec fn Fall.without_stretch(self) -> Fall {
  Fall { ..self, start: @start.without_stretch(), last_seen: @last_seen.without_stretch() }
}

pub spec fn FallWatch.without_stretch(self) -> FallWatch {
  FallWatch {
    ..self,
    last: @last.without_stretch(),
    mark: @mark.without_stretch(),
    fall: if @fall is some(fall) { fall.without_stretch() } else { none },
  }
}
