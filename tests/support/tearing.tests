// Tears a beam, and compares the report with the simulated frame's own record of when that began.

import beamrig { Mode, Sample }
import /tests/support/bench { Bench }

// A sample, with the stiffness that the driver had found by then, and the mode that it went on in.
pub data Seen { sample: Sample, stiffness: F64?, mode: Mode }

pub fn watch(edit bench: Bench, ticks: Size) -> List<Seen> {
  List.filled_by(ticks, _ => {
    stiffness = bench.driver.stiffness()
    output = bench.tick().output
    Seen { sample: output.sample, stiffness, mode: output.mode }
  })
}

// Tears the beam now. The report has to be of one moment, which is neither well before the tear nor
// partway down it. Force control may raise the load a little after the tear has begun.
pub fn expect_tear_reported(edit bench: Bench, before: [Seen], ticks: Size) {
  expect bench.driver.break_report is none

  bench.rig.snap()
  after = watch(edit bench, ticks)
  expect bench.driver.halt == :broke

  report = bench.report()
  top = after.map(seen => seen.sample.force.abs()).max() else panic("no ticks")
  expect report.before.force.abs().is_near(top, 0.02 * top + 250.0)
  expect (before + after).any(
    seen => seen.sample == report.before and seen.stiffness == report.stiffness
  )
  expect report.mode == after[0].mode
}
