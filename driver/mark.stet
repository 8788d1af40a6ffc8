// A load from which losses are measured, with an allowance for the ram's retreat since.

import ./units { Mode, Sample }

// A place where a fall may have begun, with the mode that was loading the specimen.
pub data Onset { sample: Sample, stiffness: F64?, mode: Mode }

pub data Mark {
  force: F64,
  furthest: F64,  // How far the ram has pushed since, which is where a retreat starts.
  onset: Onset,   // The last place where nothing had been lost.
}

pub fn Mark.new(here: Onset) -> Mark {
  Mark { force: here.sample.force, furthest: here.sample.travel, onset: here }
}

pub fn Mark.load(self) -> F64 { @force.abs() }

pub fn Mark.follow_ram(edit self, now: Sample) {
  if @force * (now.travel - @furthest) > 0.0 { @furthest = now.travel }
}

pub fn Mark.retreat(self, now: Sample) -> F64 { (@furthest - now.travel).abs() }

// The load that's gone since the mark, less what the ram's retreat explains at this slope.
pub fn Mark.loss(self, now: Sample, slope: F64) -> F64 {
  @load() - slope * @retreat(now) - @force.sign() * now.force
}

// The rest of this file is for claims.

// A sample, with the stiffness that had been found by then.
pub data Place { sample: Sample, stiffness: F64? }

pub spec fn has_place(places: [Place], sample: Sample, stiffness: F64?) -> Bool {
  any place in places { identical(place, Place { sample, stiffness }) }
}

pub spec fn Onset.without_stretch(self) -> Onset {
  Onset { ..self, sample: @sample.without_stretch() }
}

pub spec fn Mark.without_stretch(self) -> Mark { Mark { ..self, onset: @onset.without_stretch() } }
