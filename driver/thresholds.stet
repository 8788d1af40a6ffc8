import ./units { Fraction, Positive, Quantity }

// The settings that depend on the specimen. The defaults suit a beam that carries some tens of kN.
pub data Thresholds {
  // The softest specimen that force control is tuned for, in N/mm. It halts at a quarter of this,
  // which leaves room for the scatter of the estimate.
  min_stiffness: Positive = 500.0,

  // In a hold, a ram that's slower than this, in mm/s, is only following a specimen that creeps.
  max_creep_rate: Positive = 0.001,

  // A break is the loss of this share of the load, and of at least this many newtons. Keep that
  // well above the force sensor's noise, and above what the travel's noise can hide, which is
  // 2 * `travel_noise` * the stiffness + 2 * `force_noise`. Or a sound specimen may seem to break.
  break_share: Fraction = 0.2,
  min_break_drop: Positive = 200.0,

  // A specimen that has carried its load for this long, and lost no more, has stopped tearing.
  tear_pause: Duration = 500ms,

  // How far the force has to come back from a peak or a valley for that to count as one.
  turning_gate: Positive = 100.0,

  // Under this force, the ram may not be touching the specimen, so force control crawls.
  contact_force: Positive = 100.0,

  // The bounds on the clip-on's stretch for each mm that the specimen deflects, and how far its
  // reading may drift without having slipped.
  min_stretch_ratio: Positive = 0.01,
  max_stretch_ratio: Positive = 0.2,
  stretch_drift: Positive = 0.0005,
} where min_stretch_ratio <= max_stretch_ratio

pub fn Thresholds.is_break(self, load: F64, loss: F64) -> Bool {
  loss >= @min_break_drop and loss >= @break_share * load
}

pub fn Thresholds.is_loaded(self, force: Quantity) -> Bool { force.abs() >= @contact_force }
