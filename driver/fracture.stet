// Catches a break: a fall in the load that the ram's own retreat doesn't explain.
//
// It looks in two ways, each with its own measure of what a retreat explains:
// - A quick loss is judged here, against the last sound load. The slope is a rough one from
//   `LoadingChords`, with a wide margin.
// - A tear is followed by `FallWatch`, from where its fall began. That needs the close bounds on
//   the slope that `Springback` keeps.

import ./fall { FallWatch }
import ./loading_chords { LoadingChords }
import ./machine { Machine }
import ./mark { Mark, Onset, Place, has_place }
import ./slope { Slope }
import ./springback { Springback }
import ./thresholds { Thresholds }
import ./units { Mode, Sample }

// A specimen may spring back this much more steeply than it was ever seen to take up load.
const springback_margin = 2.0

pub type Verdict = holding | tearing | broken(Onset)

pub type FractureWatch {
  sound: Mark,  // The last sample at which the specimen carried all that it should.

  // Where force control began to make up the load that's been lost since that sample.
  chase_start: F64,
  loading_chords: LoadingChords,

  // Any retreat that explains a loss moves `sound` on, even in mid-tear. These keep hold of a tear.
  fall_watch: FallWatch,
  springback: Springback,
  halted_at: Duration = 0s,
}

pub fn FractureWatch.new(first: Sample) -> FractureWatch {
  here = Onset { sample: first, stiffness: none, mode: :position }
  FractureWatch {
    sound: Mark(here),
    chase_start: first.travel,
    loading_chords: LoadingChords(first),
    fall_watch: FallWatch(here),
    springback: Springback(first),
  }
}

// This works the same way in tension and in compression.
pub fn FractureWatch.observe(
  edit self,
  machine: Machine,
  thresholds: Thresholds,
  mode: Mode,
  is_halted: Bool,
  now: Sample,
  stiffness: Slope,
) -> Verdict {
  @loading_chords.observe(machine, thresholds, now)
  here = Onset { sample: now, stiffness: stiffness.settled_value(), mode }
  verdict = @judge_quick_loss(thresholds, here, stiffness.value)
  if verdict is :broken(_) { return verdict }

  @springback.observe(machine, thresholds, now)
  torn = @fall_watch.observe(machine, thresholds, here, is_halted, @springback.allowance(machine))
  if torn is some(onset) { :broken(onset) } else { verdict }
}

// The specimen springs back at least this steeply, in N/mm, even if it's yielding now.
pub fn FractureWatch.elastic_slope(self, machine: Machine) -> F64 {
  min(@springback.least(), machine.frame_stiffness)
}

// The driver may have halted on a tear that it was hiding, in which case the load is about to fall.
pub fn FractureWatch.note_halt(edit self, thresholds: Thresholds, now: Sample) {
  @halted_at = now.time
  @fall_watch.suspect(thresholds, now, loss: 0.0, is_sure: true)
}

// With its wide margin, this only catches what's quick, or happens while the ram isn't backing off.
fn FractureWatch.judge_quick_loss(
  edit self,
  thresholds: Thresholds,
  here: Onset,
  estimate: F64,
) -> Verdict {
  claim if result is :tearing { here.mode == :force }

  now = here.sample
  @sound.follow_ram(now)

  // If the chords missed the elastic range, the start of an unloading is the first to show it.
  slope = max(max(@loading_chords.steepest, estimate), @springback.least())
  (held, loss) = (@sound.load(), @sound.loss(now, springback_margin * slope))
  if loss <= 0.0 or held < thresholds.min_break_drop {
    (@sound, @chase_start) = (Mark(here), now.travel)
    return :holding
  }

  if here.mode != :force { @chase_start = now.travel }
  if loss < thresholds.min_break_drop { return :holding }
  if thresholds.is_break(held, loss) { return :broken(@onset(thresholds, now)) }

  // Force control hides a slow tear by lunging after it, so add the load that the ram has made up.
  made_up = (@sound.onset.stiffness else 0.0) * @sound.force.sign() * (now.travel - @chase_start)
  if made_up > 0.0 and thresholds.is_break(held, loss + made_up) { :tearing } else { :holding }
}

// A break dates from the last sound sample, unless that's partway down a fall, or is from before a
// halt that the specimen went on to survive.
fn FractureWatch.onset(self, thresholds: Thresholds, now: Sample) -> Onset {
  earlier = @fall_watch.onset(thresholds, now)
  onset = earlier else @fall_watch.last
  sound_at = @sound.onset.sample.time
  is_partway = earlier is not none and onset.sample.time < sound_at
  if is_partway or sound_at < @halted_at { return onset }
  Onset { ..@sound.onset, mode: onset.mode }
}

// The rest of this file is for claims.

// Says whether each place that it might give as the start of a break is one of these.
pub spec fn FractureWatch.is_among(self, places: [Place]) -> Bool {
  @fall_watch.is_among(places) and has_place(places, @sound.onset.sample, @sound.onset.stiffness)
}

pub spec fn FractureWatch.without_stretch(self) -> FractureWatch {
  FractureWatch {
    ..self,
    sound: @sound.without_stretch(),
    loading_chords: @loading_chords.without_stretch(),
    fall_watch: @fall_watch.without_stretch(),
    springback: @springback.without_stretch(),
  }
}
