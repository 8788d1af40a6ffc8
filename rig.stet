// A simulated test frame: a servo valve, a ram, a beam and three noisy sensors.

pub module

import random
import ./beamrig { Fraction, Machine, Positive, Quantity, Reading, Valve, valve_full }

pub type NotNegative = F64 where 0.0 <= it <= 1e12

// A beam that's gripped, so that it can be bent both ways.
pub data Beam {
  stiffness: Positive = 10_000.0,  // In N/mm, while it's new and elastic.
  yield_force: Positive = 15_000.0,
  hardening: NotNegative = 2_000.0,  // The force that it gains for each mm of permanent bend.
  wear: NotNegative = 0.0,           // How fast flexing softens it. At 0.01, each mm costs 1%.
  break_deflection: Positive = 4.0,
  collapse_time: Duration = 0s,    // How long it takes to shed its load once it has broken.
  slack: NotNegative = 0.0,        // How far the ram moves either way before it meets the beam.
  stretch_ratio: Positive = 0.03,  // The stretch under the clip-on, for each mm of deflection.
}

// The faults of a real valve and pump, which the driver isn't told about.
pub data Hydraulics {
  valve_lag: Duration = 4ms,          // The spool's time constant.
  null_offset: Quantity = 0.005,      // The share of full flow that passes a closed valve.
  stall_force: Positive = 120_000.0,  // The load at which the pump can't move the ram.
}

pub type Rig {
  machine: Machine,
  beam: Beam,
  hydraulics: Hydraulics,
  rng: random.Rng,

  // The true values, without the sensors' noise.
  pub readonly force: F64 = 0.0,
  pub readonly travel: F64 = 0.0,
  pub readonly is_broken: Bool = false,

  spool: F64 = 0.0,  // From -1 to 1.
  permanent_bend: F64 = 0.0,
  stiffness_left: F64 = 1.0,  // The share that wear and cracks have left.
  strength_left: F64 = 1.0,   // This falls to 0 as a broken beam collapses.
  clip_offset: F64 = 0.0,
  clip_stuck_at: F64? = none,
}

// The same seed gives the same noise.
pub fn Rig.new(
  machine: Machine,
  beam: Beam,
  hydraulics: Hydraulics = Hydraulics {},
  seed: u64 = 1,
) -> Rig {
  Rig { machine, beam, hydraulics, rng: random.new(seed) }
}

pub fn Rig.read(edit self) -> Reading {
  stretch = @clip_stuck_at else @clip_opening()
  Reading {
    force: @sense(@force, @machine.force_noise),
    travel: @sense(@travel, @machine.travel_noise),
    stretch: @sense(stretch, @machine.stretch_noise),
  }
}

// Lets one period pass with this command on the valve.
pub fn Rig.drive(edit self, valve: Valve) {
  seconds = @machine.period.float_seconds()
  lag = max(@hydraulics.valve_lag, 0s).float_seconds()
  @spool += (F64(valve) / F64(valve_full) - @spool) * seconds / (lag + seconds)

  // Flow through an orifice goes by the root of the pressure that the load leaves across it.
  opening = @spool + @hydraulics.null_offset
  pressure = max(1.0 - opening.sign() * @force / @hydraulics.stall_force, 0.0)
  moved = @machine.top_speed * opening * pressure.sqrt() * seconds
  @travel += moved
  @stiffness_left /= 1.0 + @beam.wear * moved.abs()

  if @deflection().abs() >= @beam.break_deflection { @snap() }
  if @is_broken {
    collapse = max(@beam.collapse_time, @machine.period).float_seconds()
    @strength_left = max(@strength_left - seconds / collapse, 0.0)
  }

  @bend()
}

// Breaks the beam now, whatever its load.
pub fn Rig.snap(edit self) { @is_broken = true }

// Opens a crack that the beam survives, with the loss of this share of its stiffness.
pub fn Rig.crack(edit self, loss: Fraction) { @stiffness_left *= 1.0 - loss }

// Makes the clip-on skid by this many mm, and then grip again.
pub fn Rig.slip_clip(edit self, distance: Quantity) { @clip_offset += distance }

// Makes the clip-on lose its grip, so that its reading stays where it is.
pub fn Rig.loosen_clip(edit self) { @clip_stuck_at = @clip_stuck_at else @clip_opening() }

// The beam and the frame are springs in series, and the beam yields with kinematic hardening.
fn Rig.bend(edit self) {
  beam_stiffness = @beam.stiffness * @stiffness_left
  stiffness =
    beam_stiffness * @machine.frame_stiffness / (beam_stiffness + @machine.frame_stiffness)
  reach = @travel - @permanent_bend
  elastic_force = stiffness * max(reach.abs() - @beam.slack, 0.0).copysign(reach)

  overload = elastic_force - @beam.hardening * @permanent_bend
  excess = max(overload.abs() - @beam.yield_force, 0.0).copysign(overload)
  flow = excess / (stiffness + @beam.hardening)
  @permanent_bend += flow
  @force = (elastic_force - stiffness * flow) * @strength_left
}

// How far the beam is bent: the travel, less the frame's own spring and the slack.
fn Rig.deflection(self) -> F64 {
  play = (@travel - @permanent_bend).clamp(-@beam.slack, @beam.slack)
  @travel - play - @force / @machine.frame_stiffness
}

fn Rig.clip_opening(self) -> F64 { @beam.stretch_ratio * @deflection() + @clip_offset }

fn Rig.sense(edit self, value: F64, noise: F64) -> Quantity {
  Quantity.of(value + noise * (2.0 * @rng.float() - 1.0))
    else panic("the simulated frame has run off its sensors' scale")
}
