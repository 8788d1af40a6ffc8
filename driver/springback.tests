import random

const frame = Machine {}

fn Springback.see(edit self, force: F64, travel: F64) {
  @observe(frame, Thresholds {}, Sample { time: 0s, force, travel, stretch: none })
}

fn begun_at(force: F64, travel: F64) -> Springback {
  Springback(Sample { time: 0s, force, travel, stretch: none })
}

test "an elastic beam is within the bounds, even at the worst of the sensors' noise" (seed: u64) {
  stiffness = each(3000.0, 10_000.0, 60_000.0)
  var springback = begun_at(0.0, 0.0), rng = random.new(seed)
  for tick in 1..3000 {
    force = 10.0 * F64(1000 - (tick % 2000 - 1000).abs())
    (force_noise, travel_noise) = ([-9.99, 9.99][rng.below(2)], [-0.000499, 0.000499][rng.below(2)])
    springback.see(force + force_noise, force / stiffness + travel_noise)
    expect springback.least() <= stiffness <= springback.most(frame)

    // The unloading's first chord spans over 450 N. Noise is in its readings, and then allowed for.
    if 1100 <= tick <= 2000 {
      expect springback.most(frame) <= (450.0 + 40.0) / (450.0 / stiffness - 0.002)
    }
  }
}

test "under a preload, nothing is known until the beam springs back, which a crack isn't" {
  var springback = begun_at(10_000.0, 1.0)
  springback.see(9000.0, 0.998)
  expect springback.least() == 0.0 and springback.most(frame) == frame.frame_stiffness

  springback.see(10_000.0, 1.1)
  springback.see(9000.0, 1.0)
  expect 10_000.0 < springback.most(frame) < 10_500.0
}

test "a retreat that goes on through the air says nothing of the beam" {
  var springback = begun_at(1000.0, 0.1)
  springback.see(0.0, -5.0)
  expect springback.most(frame) == frame.frame_stiffness
  springback.see(0.0, -6.0)
  expect springback.most(frame) == frame.frame_stiffness
}
