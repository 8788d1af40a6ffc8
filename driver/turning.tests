const gate = 3.0

fn found_in(forces: [F64]) -> List<(Turn, Int)> {
  samples = List.filled_by(forces.size, at => Sample {
    time: at * 1ms,
    force: forces[at],
    travel: 0.0,
    stretch: none,
  })

  var finder = TurnFinder(samples.first() else return [])
  samples[1..]
    .filter_map(sample => finder.observe(gate, sample))
    .map(point => (point.turn, point.sample.time.ms()))
}

test found_in {
  [0.0, 5.0, 1.0, 4.0]      => [(:peak, 1), (:valley, 2)]
  [0.0, 5.0, 2.5, 6.0, 3.0] => [(:peak, 3)]
  [0.0, -5.0, -5.0, 0.0]    => [(:valley, 1)]
  [0.0, 2.0, -2.0, 2.0]     => []
}

// The definition, which looks both ways from each point: before the force gets any higher, it's a
// gate lower on each side. Of equal points, the first is the peak.
fn is_peak(forces: [F64], at: Int) -> Bool {
  top = forces[at]
  left =
    forces[..at].find_last_where(force => force >= top or force <= top - gate) else return false
  right = forces[at..].find_where(force => force > top or force <= top - gate) else return false
  forces[left] < top and forces[at + right] < top
}

type Level = Int where -5 <= it <= 5

test "it finds just the points that the definition does" (levels: List<Level>) {
  // The lead-in gives the force a direction, and has no turning point at its start.
  forces = ([-6, 5] + levels.map(level => Int(level))).map(level => F64(level))
  flipped = forces.map(force => -force)
  var expected = List<(Turn, Int)>()
  for at in 0..forces.size {
    if is_peak(forces, at) { expected.push((:peak, at)) }
    if is_peak(flipped, at) { expected.push((:valley, at)) }
  }

  expect found_in(forces) == expected
}
