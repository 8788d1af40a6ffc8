import ./units { Positive }

// The settings that depend on the specimen. The defaults suit a beam that carries some tens of kN.
pub data Thresholds {
  // The softest specimen that force control is tuned for, in N/mm.
  min_stiffness: Positive = 300.0,
}
