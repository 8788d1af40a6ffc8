// Ramps that replace one another, as a jog button's do.

import beamrig { Segment, ramp }
import beamrig/rig { Beam }
import ./bench { Bench, Tick }

// Starts the segments in turn, one before every few ticks.
fn jog(edit bench: Bench, segments: [Segment], interval: Size, ticks: Size) -> List<Tick> {
  List.filled_by(ticks, at => {
    if at % interval == 0 { bench.driver.start(segments[at / interval % segments.size]) }
    bench.tick()
  })
}

test "a slow ramp goes the same way however often it's asked for" {
  var bench = Bench()
  ticks = jog(edit bench, [ramp(:position, to: -1.0, rate: 0.01)], each(1, 10, 10_000), 10_000)
  expect bench.rig.travel.is_near(-0.1, 0.005)
  expect ticks.all(tick => tick.travel <= 0.01)
}

test "slow ramps that take turns each go at their own rate" {
  var bench = Bench()
  ramps = [ramp(:position, to: -1.0, rate: 0.01), ramp(:position, to: -2.0, rate: 0.03)]
  _ = jog(edit bench, ramps, 1, 10_000)
  expect bench.rig.travel.is_near(-0.2, 0.01)
}

test "a slow ramp doesn't make up the distance that the ram fell behind a fast one" {
  sign = each(1.0, -1.0)
  var bench = Bench(Beam { slack: 45.0 })
  bench.driver.start(ramp(:position, to: sign * 40.0, rate: 1000.0))
  _ = bench.wait(50)
  bench.driver.start(ramp(:position, to: sign * 40.0, rate: 1.0))
  _ = bench.wait(1000)
  expect 2.7 <= sign * bench.rig.travel <= 3.0
}
