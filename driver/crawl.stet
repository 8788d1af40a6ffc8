// Slows force control while the ram may not be touching the specimen.
//
// A gap looks like a very soft specimen, so the ram would race across it and strike. Under
// `contact_force` it crawls instead. The setpoint goes on, and the lag is made up under load.

import ./machine { Machine }
import ./servo { Demand }
import ./thresholds { Thresholds }
import ./units { Sample }

// In 1 / `bandwidth` seconds, the crawl would load a rigid specimen by this many `contact_force`s.
// It can't be much faster, since a ram that's halted just short of the specimen coasts into it.
const crawl_in_contacts = 20.0

// The lag is made up with this share of the loop's gain, which is too high just after a gap.
const catch_up_share = 0.5

// The stiffness estimate's strides in a gap of 0.08 mm, and those that it takes to find a soft
// specimen beyond it, with the default settings.
const search_strides = 15.0

// Where the crawl began, and the travel that it should have reached by now.
data Path { start: Sample, aim: F64 }

pub type Crawl {
  path: Path? = none,
  pub readonly lag: F64 = 0.0,  // The part of the force's error that's due to crawling, in N.
}

pub fn Crawl.new() -> Crawl { Crawl {} }

pub spec fn Crawl.without_stretch(self) -> Crawl {
  path = @path else return self
  Crawl { ..self, path: Path { ..path, start: path.start.without_stretch() } }
}

// Returns what the servo is to follow in place of this demand, which was tuned by this slope.
pub fn Crawl.restrain(
  edit self,
  machine: Machine,
  thresholds: Thresholds,
  now: Sample,
  demand: Demand,
  slope: F64,
) -> Demand {
  if demand.mode != :force {
    self = Crawl()
    demand
  } else if thresholds.is_loaded(now.force) {
    // The leak may hold the ram at the edge of contact. A new path each time that it came off would
    // hide that from the trim.
    if @path is some(path) and not now.travel.is_near(path.aim, machine.leak_error()) {
      @path = none
    }

    @catch_up(machine, demand, slope)
  } else {
    limit =
      crawl_in_contacts * machine.bandwidth * thresholds.contact_force / machine.frame_stiffness
    wanted = demand.speed + machine.bandwidth * demand.error
    @lag = demand.error * slope
    Demand { ..@move_at(machine, now, wanted.clamp(-limit, limit)), room: demand.room }
  }
}

// The valve's leak may be faster than the crawl, so it's the travel that keeps the speed.
fn Crawl.move_at(edit self, machine: Machine, now: Sample, speed: F64) -> Demand {
  path = @path else Path { start: now, aim: now.travel }
  error = (path.aim - now.travel).clamp(-machine.leak_error(), machine.leak_error())
  @path = Path { ..path, aim: now.travel + error + speed * machine.period.float_seconds() }
  Demand { mode: :force, error, speed }
}

// The lag is asked for as a speed, since as an error it would wind up the trim and overshoot.
fn Crawl.catch_up(edit self, machine: Machine, demand: Demand, slope: F64) -> Demand {
  // The setpoint may have turned back, or been replaced, so no more is owed than the error.
  distance = (@lag / slope).clamp(min(demand.error, 0.0), max(demand.error, 0.0))
  @lag = distance * slope * (1.0 - catch_up_share * machine.pace())
  Demand {
    ..demand,
    error: demand.error - distance,
    speed: demand.speed + catch_up_share * machine.bandwidth * distance,
  }
}

// Says whether the ram has crawled far enough to unload the softest specimen, and cross a small
// gap.
pub fn Crawl.has_searched(self, thresholds: Thresholds, now: Sample, stride: F64) -> Bool {
  start = (@path else return false).start
  reach = start.load() / thresholds.min_stiffness + search_strides * stride
  (now.travel - start.travel).abs() >= reach
}
