// The record of each cycle.

import beamrig { Bounds, CycleRecord, Driver, Limits, Reading, Segment, Span, cycles }
import /tests/support/bench { Bench, driver_at_zero }

const two_cycles = cycles(:position, low: 0.1, high: 0.3, rate: 1.0, count: 2)
const swings = [(20.0, 0.2), (40.0, 0.3), (10.0, 0.1), (45.0, 0.35), (-15.0, 0.05)]

// Returns what each tick puts out for these forces and travels.
fn recorded(edit driver: Driver, segment: Segment, readings: [(F64, F64)]) -> List<CycleRecord?> {
  driver.start(segment)
  readings.map(((force, travel)) => driver.tick(Reading { force, travel }).cycle)
}

fn span(least: F64, greatest: F64) -> Span { Span { least, greatest } }

test "a record has the readings from the tick after the last cycle, through its own" {
  var driver = driver_at_zero()
  [none, none, some(first), none, some(second)] =
    recorded(edit driver, two_cycles, swings) else panic("the records are on the wrong ticks")

  expect (first.number, first.force, first.travel) == (1, span(10.0, 40.0), span(0.1, 0.3))
  expect first.stiffness is some(stiffness) and stiffness.is_near(150.0, 1e-9)
  expect (second.number, second.force, second.travel) == (2, span(-15.0, 45.0), span(0.05, 0.35))
  expect second.stiffness is some(stiffness) and stiffness.is_near(200.0, 1e-9)
  expect driver.ending?.reason == :finished
}

test "the reading that meets an end condition still gives a record" {
  var driver = driver_at_zero()
  segment = Segment { ..two_cycles, until: :at_or_below(:force, -15.0) }
  expect recorded(edit driver, segment, swings)[4]?.number == 2
  expect driver.cycle_count == 2 and driver.ending?.reason == :met_condition
}

test "a reading that's beyond a limit counts no cycle, and gives no record" {
  var driver = driver_at_zero()
  segment = Segment { ..two_cycles, limits: Limits { force: Bounds { lower: -10.0 } } }
  expect recorded(edit driver, segment, swings)[4] is none
  expect driver.cycle_count == 1 and driver.halt == :beyond_limit(:force, :lower)
}

test "a new segment goes on with the test's numbers, but not with the last one's readings" {
  var driver = driver_at_zero()
  _ = recorded(edit driver, two_cycles, swings[..4])
  expect recorded(edit driver, two_cycles, [(30.0, 0.3), (25.0, 0.1)])[1] is some(record)
    and (record.number, record.force, record.travel) == (2, span(25.0, 30.0), span(0.1, 0.3))
}

test "a cycle whose travel didn't vary has no stiffness" {
  var driver = driver_at_zero()
  segment = cycles(:force, low: -40.0, high: -10.0, rate: 1.0, count: 1)
  expect recorded(edit driver, segment, [(-10.0, -0.2), (-40.0, -0.2)])[1] == CycleRecord {
    number: 1,
    force: span(-40.0, -10.0),
    travel: span(-0.2, -0.2),
    stiffness: none,
  }
}

test "cycles in any mode record the stiffness of the beam and the frame in series" (seed: u64) {
  var bench = Bench(seed: seed)
  ticks = bench.run(
    each(
      cycles(:position, low: 0.1, high: 0.9, rate: 4.0, count: 3),
      cycles(:force, low: -8000.0, high: -1000.0, rate: 30_000.0, count: 3),
      cycles(:stretch, low: -0.01, high: 0.01, rate: 0.1, count: 3),
    )
  )

  records = ticks.filter_map(tick => tick.output.cycle)
  expect records.map(record => record.number) == [1, 2, 3]
  expect records.all(record => record.stiffness is some(found) and found.is_near(9524.0, 50.0))
}
