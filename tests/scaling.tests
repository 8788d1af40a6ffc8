// A frame that's some powers of two stronger, longer or slower has to get exactly the same valve
// commands, since those factors add no rounding. So a default that's written into the code in place
// of a setting shows here, wherever it's used. A frame that's the other way up has to get the
// opposite commands, which shows a rule that only works in tension.

import beamrig { Driver, Machine, Mode, Reading, Segment, Thresholds, cycles, hold, ramp }
import beamrig/rig { Beam, Rig }
import /tests/support/beams { value_at }
import /tests/support/draws { Level, Sense, SignedTenths }

data Factors { force: F64, travel: F64, stretch: F64, time: Int, sense: Sense = :tension }

const unscaled = Factors { force: 1.0, travel: 1.0, stretch: 1.0, time: 1 }
const rescaled = Factors { force: 1.0 / 64.0, travel: 8.0, stretch: 32.0, time: 4 }
const mirrored = Factors { ..unscaled, sense: :compression }

fn Factors.of(self, mode: Mode) -> F64 {
  match mode {
    :position => @travel
    :force => @force
    :stretch => @stretch
  }
}

fn Factors.machine(self) -> Machine {
  usual = Machine {}
  Machine {
    ..usual,
    period: usual.period * @time,
    top_speed: usual.top_speed * @travel / F64(@time),
    frame_stiffness: usual.frame_stiffness * @force / @travel,
    max_force: usual.max_force * @force,
    max_travel: usual.max_travel * @travel,
    bandwidth: usual.bandwidth / F64(@time),
    force_noise: usual.force_noise * @force,
    travel_noise: usual.travel_noise * @travel,
    stretch_noise: usual.stretch_noise * @stretch,
  }
}

fn Factors.thresholds(self) -> Thresholds {
  usual = Thresholds {}
  Thresholds {
    ..usual,
    min_stiffness: usual.min_stiffness * @force / @travel,
    max_creep_rate: usual.max_creep_rate * @travel / F64(@time),
    min_break_drop: usual.min_break_drop * @force,
    tear_pause: usual.tear_pause * @time,
    turning_gate: usual.turning_gate * @force,
    contact_force: usual.contact_force * @force,
    min_stretch_ratio: usual.min_stretch_ratio * @stretch / @travel,
    max_stretch_ratio: usual.max_stretch_ratio * @stretch / @travel,
    stretch_drift: usual.stretch_drift * @stretch,
  }
}

fn Factors.reading(self, reading: Reading) -> Reading {
  Reading {
    force: @sense.sign * reading.force * @force,
    travel: @sense.sign * reading.travel * @travel,
    stretch: if reading.stretch is some(stretch) { @sense.sign * stretch * @stretch } else { none },
  }
}

type Shape = ramp(SignedTenths) | hold | cycles
type Mishap = crack(Level) | snap | skid | loosen | refit
data Step { mode: Mode, shape: Shape, pace: Level, length: Level, mishap: Mishap? }
type Steps = List<Step> where it.size <= 4

fn Factors.segment(self, step: Step) -> Segment {
  full = @of(step.mode) * value_at(Beam {}, step.mode, 20_000.0)
  rate = 0.5 * full * F64(step.pace) / F64(@time)
  match step.shape {
    :ramp(to) => ramp(step.mode, to: @sense.sign * 0.1 * F64(to) * full, rate)
    :hold => hold(step.mode, 200ms * @time)
    :cycles => cycles(step.mode, low: -0.1 * full, high: 0.5 * full, rate, count: 2)
  }
}

fn refit(edit driver: Driver) {
  driver.take_off_clip_on() catch _ {}
  driver.fit_clip_on() catch _ {}
}

// Runs a driver on the simulated frame, and gives a second one the same test in other terms.
fn expect_same_test(scaled: Factors, steps: [Step], collapse: Level, has_slack: Bool, seed: u64) {
  slack = if has_slack { 0.1 } else { 0.0 }
  collapse_time = (collapse - 1) * (collapse - 1) * 30ms
  var rig = Rig(Machine {}, Beam { wear: 0.02, slack, collapse_time }, seed: seed)
  start = rig.read()
  var one = Driver(Machine {}, start)
  var two = Driver(scaled.machine(), scaled.reading(start), scaled.thresholds())

  for step in steps {
    one.clear_halt()
    two.clear_halt()
    one.start(unscaled.segment(step)) catch _ {}
    two.start(scaled.segment(step)) catch _ {}
    for tick in 0..150 * step.length {
      if tick == 100 and step.mishap is some(mishap) {
        match mishap {
          :crack(loss) => rig.crack(0.025 * F64(loss))
          :snap => rig.snap()
          :skid => rig.slip_clip(0.002)
          :loosen => rig.loosen_clip()
          :refit => {
            refit(edit one)
            refit(edit two)
          }
        }
      }

      reading = rig.read()
      (usual, other) = (one.tick(reading), two.tick(scaled.reading(reading)))
      expect F64(other.valve) == scaled.sense.sign * F64(usual.valve) and other.mode == usual.mode
      expect other.turning_point?.sample.time
        == usual.turning_point.map(point => point.sample.time * scaled.time)
      expect (other.sample.stretch is none) == (usual.sample.stretch is none)
      expect two.halt == one.halt and two.is_running() == one.is_running()
      rig.drive(usual.valve)
    }
  }

  expect two.cycle_count == one.cycle_count
  expect two.break_report.map(report => (report.before.time, report.mode))
    == one.break_report.map(report => (report.before.time * scaled.time, report.mode))
}

data Program { first: Step, more: Steps, collapse: Level, has_slack: Bool }

fn Program.steps(self) -> List<Step> {
  [@first] + @more + [Step { ..@first, length: 8, mishap: :snap }]
}

test "other units give the same commands, halts, turning points and report" (
  program: Program,
  seed: u64,
) {
  expect_same_test(rescaled, program.steps(), program.collapse, program.has_slack, seed)
}

test "compression is the mirror image of tension" (program: Program, seed: u64) {
  // Cycles go to their high limit first, so they have no mirror image.
  steps = program.steps()
    .map(step => if step.shape is :cycles { Step { ..step, shape: :ramp(5) } } else { step })
  expect_same_test(mirrored, steps, program.collapse, program.has_slack, seed)
}
