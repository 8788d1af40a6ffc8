// A driver for a hydraulic test frame. Give it the sensors' readings once in each period, and send
// the command that it returns to the valve.

pub module

must only panic explicitly

import ./driver/clip_on { ClipOn }
import ./driver/crawl { Crawl }
import ./driver/cycle_load { CycleLoad }
import ./driver/fatigue { FatigueWatch }
import ./driver/fracture { FractureWatch, Verdict }
import ./driver/handover { Handover, Tracking }
import ./driver/machine
import ./driver/mark { Onset }
import ./driver/motion { Motion, is_in_order, is_in_range }
import ./driver/recorder { Recorder }
import ./driver/servo { Demand, Servo }
import ./driver/slope { Scale, Slope }
import ./driver/span
import ./driver/stops { Stops, breaks_limits, has_crossed_bounds, meets, names_stretch }
import ./driver/stray { StrayWatch }
import ./driver/thresholds
import ./driver/turning { TurnFinder }
import ./driver/units

pub type Action = motion.Action
pub type Bounds = stops.Bounds
pub type CycleCount = motion.CycleCount
pub type CycleRecord = recorder.CycleRecord
pub type Cycles = motion.Cycles
pub type EndCondition = stops.EndCondition
pub type Fraction = units.Fraction
pub type Grip = clip_on.Grip
pub type Limits = stops.Limits
pub type Machine = machine.Machine
pub type Mode = units.Mode
pub type Positive = units.Positive
pub type Quantity = units.Quantity
pub type Ramp = motion.Ramp
pub type Reading = units.Reading
pub type Sample = units.Sample
pub type Segment = motion.Segment
pub type Sensor = units.Sensor
pub type Side = stops.Side
pub type Span = span.Span<Quantity>
pub type Thresholds = thresholds.Thresholds
pub type Turn = turning.Turn
pub type TurningPoint = turning.TurningPoint
pub type Valve = units.Valve
pub type ValveStep = machine.ValveStep

pub const valve_full = units.valve_full

// Moves to a value at a rate, and ends when the reading has got there.
pub fn ramp(
  mode: Mode,
  to: Quantity,
  rate: Positive,
  until: EndCondition? = none,
  limits: Limits = Limits {},
) -> Segment {
  Segment { mode, action: :ramp(Ramp { to, rate }), until, limits }
}

// Keeps the value where it is for a time.
pub fn hold(
  mode: Mode,
  time: Duration,
  until: EndCondition? = none,
  limits: Limits = Limits {},
) -> Segment {
  Segment { mode, action: :hold(time), until, limits }
}

// Goes up to `high` and then down to `low`, at a steady rate, `count` times.
pub fn cycles(
  mode: Mode,
  low: Quantity,
  high: Quantity,
  rate: Positive,
  count: CycleCount,
  until: EndCondition? = none,
  limits: Limits = Limits {},
  fatigue_stop: Fraction? = none,
) -> Segment {
  Segment { mode, action: :cycles(Cycles { low, high, rate, count, fatigue_stop }), until, limits }
}

pub data Output {
  valve: Valve,
  mode: Mode,
  sample: Sample,
  // An earlier peak or valley of the force, which this tick confirms.
  turning_point: TurningPoint?,
  cycle: CycleRecord? = none,  // The cycle that this tick counts.
}

// Why the driver dropped its segment, and is holding the ram where it was.
pub type Halt =
  | broke
  | gave_way      // The specimen stopped resisting, so the ram would have run away.
  | lost_stretch  // The clip-on slipped while it was being followed or watched.
  | over_force
  | over_travel
  | beyond_limit(Sensor, Side)  // One of the last segment's own limits.
  | load_gone  // A position cycle carried nothing, though an earlier one of its segment did.

// Why a segment ended. In a tie, the first of these is given.
pub type EndReason = halted(Halt) | met_condition | softened | finished

// The sample is that of the tick on which the segment ended.
pub data Ending { reason: EndReason, sample: Sample }

// Why a segment wasn't started.
pub type Refusal =
  | halted(Halt)
  | specimen_is_broken
  | no_stretch
  | limits_out_of_order
  | out_of_range
  | stops_at_once  // The last reading already meets its end condition, or is beyond its limits.

// Why the clip-on wasn't taken off, or wasn't fitted.
pub type ClipOnRefusal =
  | in_stretch_control
  | stretch_is_watched  // An end condition or a limit on the stretch is in force.
  | has_slipped         // It's never used again in the test.

pub data BreakReport {
  mode: Mode,      // The mode that was loading the specimen when it began to fail.
  before: Sample,  // Where the fall in the load began.
  detected: Sample,
  stiffness: F64?,      // Where the fall began.
  greatest_force: F64,  // The furthest from zero up to the break, with its sign.
  cycle_count: Int,
}

// The state of one test.
pub type Driver {
  pub readonly machine: Machine,
  internal readonly thresholds: Thresholds,
  internal readonly last: Sample,
  internal readonly greatest_force: F64,  // The furthest from zero so far, with its sign.
  internal readonly motion: Motion,
  internal readonly handover: Handover,
  internal readonly stops: Stops = Stops {},
  internal readonly servo: Servo,
  internal readonly crawl: Crawl,
  internal readonly clip_on: ClipOn,
  internal readonly stray_watch: StrayWatch,
  internal readonly stiffness_fit: Slope,
  internal readonly stretch_fit: Slope,
  internal readonly fracture_watch: FractureWatch,
  internal readonly cycle_load: CycleLoad,
  internal readonly recorder: Recorder,
  internal readonly fatigue_watch: FatigueWatch,
  turn_finder: TurnFinder,
  pub readonly cycle_count: Int = 0,  // The cycles completed, over all of the test's segments.
  pub readonly halt: Halt? = none,
  pub readonly break_report: BreakReport? = none,
  pub readonly ending: Ending? = none,  // How the last segment ended, until another starts.
}
  claim if @halt is not none { @motion.mode == :position and @motion.action is none }
  claim if @halt is not none { identical(@stops, Stops {}) }
  claim if @motion.action is not none { @ending is none }

  // Once the specimen has broken, only position is ever controlled.
  claim if @break_report is not none { @motion.mode == :position }

  // A stretch is only kept while the clip-on is trusted, and never controlled without one.
  claim (@last.stretch is not none) == (@clip_on.grip is :gripping)
  claim if @motion.mode == :stretch { @clip_on.grip is not :absent }
  claim if names_stretch(@stops.until, @stops.limits) { @clip_on.grip is not :absent }

  // Only a stray reading is ever passed over.
  claim if not @stray_watch.is_stray {
    @stray_watch.force == @last.force and @stray_watch.travel == @last.travel
  }

  // Only a tick moves the valve, counts a cycle or judges the specimen.
  claim every pub method except [tick] {
    identical(@servo, old @servo)
      and @cycle_count == old @cycle_count
      and identical(@break_report, old @break_report)
  }

  // Only a tick judges the clip-on, though it can also be taken off. Nothing undoes a slip.
  claim every pub method except [tick, take_off_clip_on] {
    identical(@last, old @last) and @grip() == (old self).grip()
  }

  claim every pub method except [tick, fit_clip_on, take_off_clip_on] {
    identical(@clip_on, old @clip_on)
  }

  claim every pub method {
    if (old self).grip() is :slipped(_) { @grip() == (old self).grip() }
  }

  // The limits in the other claims are those that the driver was given.
  claim every pub method {
    identical((@machine, @thresholds), old (@machine, @thresholds))
  }

  // A halt lasts, and keeps its place, until it's cleared.
  claim every pub method except [clear_halt] {
    if old @halt is not none {
      @halt is not none and identical(@motion.setpoint, old @motion.setpoint)
    }
  }

// The driver begins by holding the ram where the first reading has it.
pub fn Driver.new(
  machine: Machine,
  first: Reading,
  thresholds: Thresholds = Thresholds {},
) -> Driver {
  claim identical((result.machine, result.thresholds), (machine, thresholds))
  claim result.cycle_count == 0 and result.halt is none and result.break_report is none
  claim result.ending is none and identical(result.stops, Stops {})

  sample = Sample { time: 0s, force: first.force, travel: first.travel, stretch: first.stretch }
  force_scale = Scale {
    floor: thresholds.min_stiffness,
    ceiling: machine.frame_stiffness,
    noise: machine.force_noise,
  }

  Driver {
    machine,
    thresholds,
    last: sample,
    greatest_force: first.force,
    motion: Motion(:position, first.travel, none),
    handover: Handover(),
    servo: Servo(),
    crawl: Crawl(),
    clip_on: ClipOn(machine, thresholds, sample),
    stray_watch: StrayWatch(sample),
    stiffness_fit: Slope(machine, force_scale, first.travel, first.force),
    stretch_fit: new_stretch_fit(machine, thresholds, first),
    fracture_watch: FractureWatch(sample),
    cycle_load: CycleLoad(),
    recorder: Recorder(),
    fatigue_watch: FatigueWatch(),
    turn_finder: TurnFinder(sample),
  }
}

fn new_stretch_fit(machine: Machine, thresholds: Thresholds, first: Reading) -> Slope {
  scale = Scale {
    floor: thresholds.min_stretch_ratio,
    ceiling: thresholds.max_stretch_ratio,
    noise: machine.stretch_noise,
  }

  Slope(machine, scale, first.travel, first.stretch else 0.0)
}

// Begins a segment on the next tick, in place of any that's running. Asking again for the ramp
// that's running only replaces its end condition and its limits.
pub fn Driver.start(edit self, segment: Segment) fails Refusal {
  spec before = old @motion
  spec is_same_mode = before.mode == segment.mode
  spec is_repeat = is_same_mode and segment.action is :ramp(_) and before.action == segment.action
  claim if fails { identical(self, old self) }
  claim if succeeds {
    identical((@stops.until, @stops.limits), (segment.until, segment.limits))
  }

  claim if succeeds and is_repeat { identical(self, Driver { ..old self, stops: @stops }) }
  claim if succeeds and not is_repeat {
    @motion.mode == segment.mode
      and identical(@motion.action, some(segment.action))
      and identical(@motion.origin, @motion.setpoint)
  }

  // It starts from the value that's being kept in the same mode. It may also carry on from any
  // other setpoint in that mode, and otherwise starts from the last reading that isn't stray.
  spec is_kept = is_same_mode and before.action is none | some(:hold(_))
  spec believed = Sample { ..old @last, force: old @stray_watch.force }
  claim if succeeds and is_kept { identical(@motion.setpoint, before.setpoint) }
  claim if succeeds {
    (believed.value(segment.mode) is some(value) and @motion.setpoint == value)
      or (is_same_mode and identical(@motion.setpoint, before.setpoint))
  }

  // A segment is refused exactly when there's a reason to, and the reason that's given is true.
  spec halt = old @halt
  spec is_broken = old @break_report is not none and segment.mode != :position
  spec lacks_stretch = (old self).grip() != :gripping
    and (segment.mode == :stretch or names_stretch(segment.until, segment.limits))
  spec is_disordered = has_crossed_bounds(segment.limits)
    or (segment.action is :cycles(wave) and wave.low >= wave.high)
  spec is_too_far = aims_out_of_range(old @machine, segment)
  spec is_unfit = halt is not none or is_broken or lacks_stretch or is_disordered or is_too_far
  spec is_over = meets(segment.until, old @last) or breaks_limits(segment.limits, old @last)
  claim fails == (is_unfit or is_over)
  claim if halt is some(reason) { fails :halted(reason) } else { never fails :halted(_) }
  claim if fails :specimen_is_broken { is_broken }
  claim if fails :no_stretch { lacks_stretch }
  claim if fails :limits_out_of_order { is_disordered }
  claim if fails :out_of_range { is_too_far }
  claim if fails :stops_at_once { is_over and not is_unfit }

  measured = @admit(segment)
  @stops = Stops { until: segment.until, limits: segment.limits }
  if @motion.is_running_ramp(segment) { return }

  tracking = Tracking {
    measured,
    slope: @slope(),
    valve: @servo.valve,
    is_loaded: @thresholds.is_loaded(@last.force),
    crawl_lag: @crawl.lag,
  }

  @motion = @handover.begin(@machine, @thresholds, @motion, segment, tracking)
  @cycle_load = CycleLoad()
  @recorder = Recorder()
  @fatigue_watch = FatigueWatch()
  @ending = none
}

// Returns the reading that the segment would control, unless it's refused. Every reason for that is
// here, and the first one wins.
fn Driver.admit(self, segment: Segment) -> Quantity fails Refusal {
  if @halt is some(halt) { fail :halted(halt) }
  if @break_report is not none and segment.mode != :position { fail :specimen_is_broken }
  if not is_in_order(segment) { fail :limits_out_of_order }
  if not is_in_range(@machine, segment) { fail :out_of_range }

  measured = @believed().value(segment.mode) else fail :no_stretch
  wanted = Stops { until: segment.until, limits: segment.limits }
  if wanted.needs_stretch() and @last.stretch is none { fail :no_stretch }
  if wanted.is_end(@last) or wanted.breach(@last) is not none { fail :stops_at_once }
  measured
}

// What to keep or start from, since force control would load the specimen to a stray reading.
fn Driver.believed(self) -> Sample { @stray_watch.believed(@last) }

spec fn aims_out_of_range(machine: Machine, segment: Segment) -> Bool {
  limit = match segment.mode {
    :position => machine.max_travel
    :force => machine.max_force
    :stretch => return false
  }

  match segment.action {
    :ramp(ramp) => not (-limit < ramp.to < limit)
    :hold(_) => false
    :cycles(wave) => not (-limit < wave.low < limit and -limit < wave.high < limit)
  }
}

// Allows segments again after a halt. This is a call of its own so that a loop over segments can't
// carry on past a break.
pub fn Driver.clear_halt(edit self) {
  claim identical(self, Driver { ..old self, halt: none })

  @halt = none
}

// Trusts the clip-on from the next tick on, if that reading has a stretch. Call this once it's in
// place and nobody is touching it. Fitting one that's already trusted changes nothing.
pub fn Driver.fit_clip_on(edit self) fails ClipOnRefusal {
  spec grip = (old self).grip()
  claim if grip is :slipped(_) { fails :has_slipped } else { succeeds }
  claim if grip == :absent {
    @clip_on.is_being_fitted and identical(self, Driver { ..old self, clip_on: @clip_on })
  } else {
    identical(self, old self)
  }

  if @grip() is :slipped(_) { fail :has_slipped }
  @clip_on.fit()
}

// Ignores the stretch until the clip-on is fitted again. Call this before anyone touches it, or
// that's a slip.
pub fn Driver.take_off_clip_on(edit self) fails ClipOnRefusal {
  spec is_followed = old @motion.mode == :stretch
  spec is_watched = names_stretch(old @stops.until, old @stops.limits)
  claim fails == (is_followed or is_watched)
  claim if is_followed {
    fails :in_stretch_control
  } else if is_watched {
    fails :stretch_is_watched
  }

  claim if fails { identical(self, old self) }
  claim if succeeds { not @clip_on.is_being_fitted }
  claim if succeeds and (old self).grip() is not :slipped(_) { @grip() == :absent }
  claim if succeeds {
    identical(self, Driver {
      ..old self,
      clip_on: @clip_on,
      last: Sample { ..old @last, stretch: none },
    })
  }

  if @motion.mode == :stretch { fail :in_stretch_control }
  if @stops.needs_stretch() { fail :stretch_is_watched }
  @clip_on.take_off()
  @last.stretch = none
}

// When a segment has ended, the driver keeps its last value until the next one starts.
pub fn Driver.is_running(self) -> Bool { @motion.action is not none }

// The stiffness of the specimen and the frame together, in N/mm, over the latest travel. It's none
// until the ram has moved far enough to tell.
pub fn Driver.stiffness(self) -> F64? { @stiffness_fit.settled_value() }

// Says whether the clip-on is off or trusted, or when it slipped.
pub fn Driver.grip(self) -> Grip { @clip_on.grip }

// Call this once in each period, whether or not a segment is running.
pub fn Driver.tick(edit self, reading: Reading) -> Output {
  // A change of mode repeats the last command, and no tick makes up for that with a jump.
  claim result.valve == @servo.valve and result.mode == @servo.mode
  claim if result.mode != old @servo.mode { result.valve == old @servo.valve }
  claim (result.valve - old @servo.valve).abs() <= @machine.max_valve_step

  // The sample is this reading, a period after the last.
  claim result.sample.force == reading.force and result.sample.travel == reading.travel
  claim result.sample.time == old @last.time + @machine.period and identical(result.sample, @last)

  // The mode is the segment's, unless the driver says why not.
  claim if @halt is none { result.mode == old @motion.mode } else { result.mode == :position }

  // A break halts the test and ends force control on its own tick, and is never forgotten.
  claim if @break_report is not none { result.mode == :position }
  claim if old @break_report is not none {
    identical(@break_report, old @break_report)
  } else if @break_report is some(report) {
    @halt == :broke
      and identical(report.detected, result.sample)
      and report.cycle_count == @cycle_count
      and @cycle_count == old @cycle_count
  }

  // A stray reading is further from zero than the last, which wasn't stray. It isn't a break,
  // or a measure of the stiffness, and the force before it is the one that's believed.
  claim if @stray_watch.is_stray {
    reading.force.abs() > (old @last.force).abs()
      and not old @stray_watch.is_stray
      and @stray_watch.force == old @last.force
      and identical((@break_report, @stiffness()), (old @break_report, (old self).stiffness()))
  }

  // A fitting has just one reading. Otherwise a clip-on that's off, or has slipped, stays that way.
  claim not @clip_on.is_being_fitted
  claim if old @clip_on.is_being_fitted {
    @grip() == if reading.stretch is none { :absent } else { :gripping }
  } else if (old self).grip() != :gripping {
    @grip() == (old self).grip()
  }

  // From the tick of a slip on, and while it's off, no stretch is followed or put out.
  claim if @grip() == :gripping {
    identical(result.sample.stretch, reading.stretch)
  } else {
    result.sample.stretch is none and result.mode != :stretch
  }

  // Ramps and holds count no cycles. proofs/cycles.stet says which ones are counted.
  claim if old @motion.action is not some(:cycles(_)) { @cycle_count == old @cycle_count }

  // Only the tick that counts a cycle has a record, and no halted one does.
  claim @cycle_count == old @cycle_count + Int(result.cycle is not none)
  claim if result.cycle is some(record) { record.number == @cycle_count and @halt is none }

  // Limits last until a halt, and an end condition for as long as its segment.
  claim if @halt is none { identical(@stops.limits, old @stops.limits) }
  claim if @is_running() {
    (old self).is_running() and identical(@stops.until, old @stops.until)
  }

  // A segment's ending is made on its last tick, and no later one changes it.
  claim if not (old self).is_running() {
    identical(@ending, old @ending)
  } else if not @is_running() {
    @ending is some(ending) and identical(ending.sample, result.sample) and @stops.until is none
  }

  // Between segments, the driver keeps its last value unless it halts.
  claim if not (old self).is_running() and @halt is none {
    identical(@motion.setpoint, old @motion.setpoint)
  }

  // A tick has a deadline, so keep loops out of all that it calls. test/fixed_work.py checks that.
  claim terminates
  claim never allocates
  claim never frees

  time = @last.time + @machine.period
  raw = Sample { time, force: reading.force, travel: reading.travel, stretch: reading.stretch }
  stretch = if @clip_on.is_being_fitted {
    // It never goes back on in the same place, so all that's known of it starts afresh.
    @clip_on = ClipOn(@machine, @thresholds, raw)
    @stretch_fit = new_stretch_fit(@machine, @thresholds, reading)
    reading.stretch
  } else {
    screened = @clip_on.screen(@machine, @thresholds, raw)
    if screened is some(trusted) { _ = @stretch_fit.observe(reading.travel, trusted) }
    screened
  }

  @last = Sample { ..raw, stretch }
  @stray_watch.observe(@machine, @last)
  if @last.load() > @greatest_force.abs() { @greatest_force = reading.force }
  @respond()
}

// What a sample shows of the specimen.
data Findings { fracture: Verdict = :holding, is_limp: Bool = false }

// Acts on the newest sample. Nothing from here on sees the raw stretch.
fn Driver.respond(edit self) -> Output {
  (now, running) = (@last, @motion.action)
  findings = if @stray_watch.is_stray { Findings {} } else { @examine_specimen(now) }
  @cycle_load.observe(@thresholds, now)
  @recorder.observe(now)

  measured = @value_to_follow(now, findings) catch reason {
    @stop(reason)
    now.travel
  }

  if findings.fracture is :broken(onset) { @break_report = @report_from(onset) }
  cycle: CycleRecord? = if @motion.advance(@machine, measured) { @count_cycle() } else { none }
  if running is some(action) { @end_if_due(action, cycle) }
  demand = @demand(measured)
  @servo.steer(@machine, demand)
  turning_point = @turn_finder.observe(@thresholds.turning_gate, now)
  Output { valve: @servo.valve, mode: @servo.mode, sample: now, turning_point, cycle }
}

// Returns the reading that's being controlled, unless the driver has to halt. Every reason for that
// is here, and the first one wins.
fn Driver.value_to_follow(self, now: Sample, findings: Findings) -> Quantity fails Halt {
  if findings.fracture is :broken(_) { fail :broke }
  if findings.fracture is :tearing { fail :gave_way }

  // Beyond the machine's range, a ramp that backs off is still allowed, or nothing could unload it.
  if now.load() > @machine.max_force and @motion.may_worsen(now.force) { fail :over_force }
  if now.travel.abs() > @machine.max_travel and @motion.may_worsen(now.travel) { fail :over_travel }
  if findings.is_limp { fail :gave_way }

  measured = now.value(@motion.mode) else fail :lost_stretch
  if now.stretch is none and @stops.needs_stretch() { fail :lost_stretch }
  if @stops.breach(now) is some((sensor, side)) { fail :beyond_limit(sensor, side) }

  // The travel reaches its limits with or without a specimen, so a position cycle needs a load too.
  if @motion.mode == :position and @cycle_load.is_missing and @motion.ends_cycle(measured) {
    fail :load_gone
  }

  measured
}

fn Driver.examine_specimen(edit self, now: Sample) -> Findings {
  fracture: Verdict = if @break_report is none {
    is_halted = @halt is not none
    @fracture_watch.observe(@machine, @thresholds, @motion.mode, is_halted, now, @stiffness_fit)
  } else {
    :holding
  }

  // A tear or a break halts the ram on this tick, which begins a hold.
  is_held = @motion.is_at_rest() or fracture is not :holding
  if is_held and @thresholds.is_loaded(now.force) {
    @stiffness_fit.discount_creep(@machine, @thresholds.max_creep_rate, now.travel, now.force)
  } else {
    @stiffness_fit.end_spell()
  }

  sampled = @stiffness_fit.observe(now.travel, now.force)
  Findings { fracture, is_limp: sampled is some(newest) and @is_limp(now, newest) }
}

// Says whether the specimen has stopped resisting, so that this mode would run away with the ram.
fn Driver.is_limp(self, now: Sample, sampled_stiffness: F64) -> Bool {
  // The newest sample has to agree with the estimate, which is stale when the ram meets the beam.
  estimate = @stiffness() else return false
  if max(sampled_stiffness, estimate) >= @thresholds.min_stiffness / 4.0 { return false }

  is_loaded = @thresholds.is_loaded(now.force)
  match @motion.mode {
    :position => false

    // A beam that yields flat goes on stretching, so stretch control only runs away in the air.
    :stretch => not is_loaded

    // It also springs back, so its yield says nothing once the ram has turned.
    :force if is_loaded => @stiffness_fit.is_settled_this_way()

    // Light cycles through a small gap are nearly all air, though the ram is going nowhere.
    :force => @crawl.has_searched(@thresholds, now, @stiffness_fit.stride)
  }
}

fn Driver.report_from(self, onset: Onset) -> BreakReport {
  BreakReport {
    mode: onset.mode,
    before: onset.sample,
    detected: @last,
    stiffness: onset.stiffness,
    greatest_force: @greatest_force,
    cycle_count: @cycle_count,
  }
}

fn Driver.count_cycle(edit self) -> CycleRecord {
  @cycle_count += 1
  @cycle_load.begin_cycle()
  record = @recorder.end_cycle(@cycle_count)
  @fatigue_watch.count_cycle(record.stiffness)
  record
}

// The action is the one that this tick began with, since the motion may have dropped it by now.
fn Driver.end_if_due(edit self, action: Action, cycle: CycleRecord?) {
  reason: EndReason = if @halt is some(halt) {
    :halted(halt)
  } else if @stops.is_end(@last) {
    // A hold keeps its own value.
    reached = if action is :hold(_) { none } else { @believed().value(@motion.mode) }
    @motion.end_at(reached else @motion.setpoint)
    :met_condition
  } else if action is :cycles(wave)
      and cycle is some(record)
      and @fatigue_watch.is_softened(wave.fatigue_stop, record.stiffness) {
    @motion.end_at(wave.low)
    :softened
  } else if @is_running() {
    return
  } else {
    :finished
  }

  @ending = Ending { reason, sample: @last }
  @stops.until = none
}

// A second halt keeps the first one's position, and not the one that the ram has coasted to.
fn Driver.stop(edit self, reason: Halt) {
  if @halt is none { @motion = Motion(:position, @last.travel, none) }
  @halt = reason
  @stops = Stops {}
  @fracture_watch.note_halt(@thresholds, @last)
}

// How much the reading that's being controlled rises for each mm of travel.
fn Driver.slope(self) -> F64 {
  match @motion.mode {
    :position => 1.0
    :force => @stiffness_fit.for_tuning()
    :stretch => @stretch_fit.for_tuning()
  }
}

// Dividing by the slope is what retunes the loop: a softer specimen needs more travel for a newton.
fn Driver.demand(edit self, measured: F64) -> Demand {
  slope = @slope()

  // The slope is too low just after a turn from a yield, and a slow valve couldn't stop in time.
  steepest = if @motion.mode == :force {
    max(slope, @fracture_watch.elastic_slope(@machine))
  } else {
    slope
  }

  demand = Demand {
    mode: @motion.mode,
    error: (@motion.setpoint - measured) / slope,
    speed: @motion.rate / slope,
    room: (@motion.target() - measured) / steepest,

    // A ram that's making up a crawl's lag is so fast that the usual fade could overload the beam.
    is_urgent: @halt is some(:beyond_limit(_, _)) and @crawl.lag.abs() > @thresholds.contact_force,
  }

  @crawl.restrain(@machine, @thresholds, @last, demand, slope)
}
