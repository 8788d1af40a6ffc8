// Puts close bounds on how fast a sound specimen gives up its load when the ram backs off, for
// following a tear. A slow valve also brakes by the lower one.
//
// The running estimate of the stiffness can't, since a beam that tears during a retreat looks
// stiffer, and that would excuse the tear. So this keeps the steepest chord along which the load
// grew, and once that's known, a load that's falling can only make it shallower.

import ./machine { Machine }
import ./thresholds { Thresholds }
import ./units { Sample }

// A chord spans this share of the load, so that noise matters little once there's much to lose.
const chord_share = 0.05

// The bounds that the sensors' noise leaves on a slope.
data Chord { least: F64, most: F64 }

// A short chord's upper bound is loose, so one that's about as steep may tighten it.
fn steeper(best: Chord, next: Chord) -> Chord {
  if next.least > best.least { return next }
  is_as_steep = next.least >= 0.9 * best.least and next.most >= best.least
  if is_as_steep { Chord { ..best, most: min(best.most, next.most) } } else { best }
}

// Two bounds on the load that a sound specimen gives up in a retreat. Each holds by itself.
pub data Allowance {
  slope: F64,  // In N/mm.

  // It keeps to this slope too, but for a part of its springback that may not have been seen.
  seen_slope: F64,
  unseen_loss: F64,
}

pub type Springback {
  steepest: Chord = Chord { least: 0.0, most: 0.0 },
  seen: Chord = Chord { least: 0.0, most: 0.0 },  // The same, but no falling load has steepened it.
  greatest_load: F64 = 0.0,
  chord_start: Sample,
  peak: Sample?,  // The end of the latest loading, until the chord down from it has been measured.

  // The specimen may have yielded unseen, under a preload or within the first chord, and then gives
  // up this much load steeply. So the slope isn't known until it has sprung back, or this is too
  // little to matter.
  unseen_loss: F64? = none,
  is_known: Bool = false,
}

pub fn Springback.new(first: Sample) -> Springback {
  Springback { chord_start: first, peak: first }
}

pub spec fn Springback.without_stretch(self) -> Springback {
  Springback {
    ..self,
    chord_start: @chord_start.without_stretch(),
    peak: if @peak is some(peak) { peak.without_stretch() } else { none },
  }
}

// The bounds on the springback, in N/mm.
pub fn Springback.least(self) -> F64 { @steepest.least }

pub fn Springback.most(self, machine: Machine) -> F64 {
  if @is_known { @steepest.most } else { machine.frame_stiffness }
}

// A first springback that's steep may be a tear. It can't be told from one until it has lost more
// than a specimen could that had yielded unseen.
pub fn Springback.allowance(self, machine: Machine) -> Allowance {
  slope = @most(machine)
  if @unseen_loss is some(unseen_loss) and unseen_loss < @greatest_load {
    Allowance { slope, seen_slope: min(@seen.most, slope), unseen_loss }
  } else {
    Allowance { slope, seen_slope: slope, unseen_loss: 0.0 }
  }
}

pub fn Springback.observe(edit self, machine: Machine, thresholds: Thresholds, now: Sample) {
  @follow_unloading(machine, thresholds, now)
  chord = chord_between(machine, thresholds, @chord_start, now) else return
  if now.load() > @chord_start.load() {
    (@steepest, @seen) = (steeper(@steepest, chord), steeper(@seen, chord))
    (@peak, @greatest_load) = (@peak else now, max(@greatest_load, now.load()))

    // A specimen springs back through twice the load at which it yields.
    if not @is_known {
      unseen_loss = @unseen_loss else (2.0 * now.load())
      (@unseen_loss, @is_known) = (unseen_loss, unseen_loss <= thresholds.break_share * now.load())
    }
  }

  @chord_start = now
}

// The start of an unloading is elastic, so it shows how much stiffness wear has left.
fn Springback.follow_unloading(edit self, machine: Machine, thresholds: Thresholds, now: Sample) {
  peak = @peak else return
  retreat = peak.force.sign() * (peak.travel - now.travel)
  if now.load() >= peak.load() or retreat < 0.0 {
    @peak = now
  } else if peak.force.sign() * now.force < thresholds.min_break_drop / 4.0 {
    @peak = none  // The ram may have left the specimen.
  } else if retreat > 2.0 * machine.travel_noise {
    chord = chord_between(machine, thresholds, peak, now) else return
    @peak = none
    if chord.least > machine.frame_stiffness { return }  // No specimen is that stiff. It's a crack.
    if chord.most < @seen.most { @seen = chord }
    if chord.most < @steepest.most or not @is_known { (@steepest, @is_known) = (chord, true) }
  }
}

// Returns none if the forces are too close to make a chord.
fn chord_between(machine: Machine, thresholds: Thresholds, from: Sample, to: Sample) -> Chord? {
  rise = (to.force - from.force).abs()
  if rise < max(thresholds.min_break_drop / 2.0, chord_share * from.load()) { return none }

  run = (to.travel - from.travel).abs()
  (rise_noise, run_noise) = (2.0 * machine.force_noise, 2.0 * machine.travel_noise)
  most_rise = rise + rise_noise
  Chord {
    least: (rise - rise_noise) / (run + run_noise),
    most: most_rise / max(run - run_noise, most_rise / machine.frame_stiffness),
  }
}
