import ./units { Positive }

// What the driver has to know about its frame. The defaults describe a 100 kN teaching frame.
pub data Machine {
  period: Duration = 1ms,  // The time from one tick to the next.
  top_speed: Positive = 50.0,  // The unloaded ram's speed with the valve fully open, in mm/s.
  frame_stiffness: Positive = 200_000.0,  // In N/mm, with a specimen that doesn't give at all.

  // The most that noise adds to a reading or takes from it.
  force_noise: Positive = 10.0,
  travel_noise: Positive = 0.0005,
  stretch_noise: Positive = 0.0002,
} where period >= 1us
