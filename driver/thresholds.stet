import ./units { Fraction, Positive }

// The settings that depend on the specimen. The defaults suit a beam that carries some tens of kN.
pub data Thresholds {
  // The softest specimen that force control is tuned for, in N/mm. It halts at a quarter of this,
  // which leaves room for the scatter of the estimate.
  min_stiffness: Positive = 500.0,

  // A break is the loss of this share of the load, and of at least this many newtons. Keep that
  // well above the force sensor's noise.
  break_share: Fraction = 0.2,
  min_break_drop: Positive = 200.0,
}
