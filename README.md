# beamrig

beamrig is a Stet package that drives a hydraulic test frame, such as the one on which students load a beam until it breaks. It controls the force, the ram's position or the stretch under a clip-on sensor, and changes between them without a jump. It retunes itself as the specimen softens, stops the ram when the specimen breaks, and reports the break.

The driver does no input or output. Once a tick, your program gives it the sensors' readings, and sends the command that it returns to the valve. A simulated frame comes with it, and **the driver has never run a real machine.** Read [Limits](#limits) before it does.

## Running a test
A test is a series of segments, each of which is a ramp, a hold or some cycles. This program seats a simulated beam, cycles it until half of its stiffness is gone, and then breaks it. Units are newtons, millimeters and seconds.

To try it, make a project with `stet new lab tool empty`. In that project, run `stet add DIR lab/beamrig`, where DIR is this folder, put this in src/main.stet, and run `stet run src/main.stet`.

```stet
import lab/beamrig { Bounds, Driver, Limits, Machine, cycles, hold, ramp }
import lab/beamrig/rig { Beam, Rig }

fn main() {
  machine = Machine {}  // A 100 kN frame with a 1 ms tick. Describe your own here.
  var frame = Rig(machine, Beam { slack: 2.0, wear: 0.01 })
  var driver = Driver(machine, frame.read())

  // Whatever the beam does, halt once the ram has gone this far.
  limits = Limits { travel: Bounds { upper: 8.0 } }

  for segment in [
    ramp(:position, to: 5.0, rate: 0.5, until: :at_or_above(:force, 500.0)),
    cycles(:force, 1000.0, 9000.0, rate: 16_000.0, count: 100, limits: limits, fatigue_stop: 0.5),
    hold(:force, 2s, limits: limits),
    ramp(:force, to: 30_000.0, rate: 2000.0, limits: limits),
  ] {
    driver.start(segment) catch refusal {
      Console.print("refused: {refusal}")
      break
    }

    while driver.is_running() { frame.drive(driver.tick(frame.read()).valve) }
    if driver.ending is some(ending) {
      Console.print("{ending.reason} at {ending.sample.travel.to_fixed(2)} mm")
    }
  }

  // Go on ticking for as long as the pump is on. The valve is still open when a segment ends.
  for _ in 0..1000 { frame.drive(driver.tick(frame.read()).valve) }

  if driver.break_report is some(report) {
    Console.print("broke at {report.before.force.to_fixed(0)} N after {report.cycle_count} cycles")
  }
}
```

It prints why each segment ended, and then the break:

```text
met_condition at 2.05 mm
softened at 2.23 mm
finished at 2.23 mm
halted(broke) at 6.08 mm
broke at 15727 N after 32 cycles
```

For a longer session, with a clip-on that's knocked, run `stet run demo/main.stet` in this folder.

## What's proved
These hold for any settings and any readings. They're about what the driver decides, and not about where the ram goes, and a break or a slip here means one that the driver has noticed.
- A change of mode repeats the last valve command, and no tick moves the command by more than the machine's largest step.
- The tick that reports a break halts the test, and only position is controlled from then on. From the next tick until the halt is cleared, the force readings have no effect on the valve.
- A break report never changes. Its samples, its stiffness, its greatest force and its cycle count are ones that the test really had.
- A force reading that the driver takes as stray makes no break report on its tick, and leaves the stiffness as it was. No two in a row are taken so.
- A clip-on that has slipped is never used again in the test. One that's off has no effect until it's fitted, and is then trusted for just as long as if the test had begun there. Unless a segment follows or watches the stretch, the clip-on never changes a valve command.
- A cycle is counted only when the readings reach its high limit and then its low one, and every such cycle is counted until its segment ends or the driver halts. Once a segment of position cycles has met a load, none of its later cycles is counted without one. Each cycle's record is true to its readings.
- A reading that's beyond a segment's limits halts the test on that tick. So does one that's beyond the machine's range, unless the driver is holding a position or ramping it the other way.
- A segment ends on the first reading that meets its end condition, or on the first cycle that meets its fatigue stop. The reason that's given for an ending or a halt is a true one, with the exceptions below.
- Starting a segment, fitting the clip-on and taking it off are refused in just the cases that this page lists, and a refusal changes nothing.
- Asking again for a hold doesn't move the value that's held. Asking again for the ramp that's running only replaces its end condition and its limits.
- A tick always ends, and doesn't use the heap. The driver can't panic, short of counting 2^63 cycles.

The exact claims are on `Driver` and its methods in beamrig.stet, and in proofs/, which has a file for each subject.

## What's only tested
These are tested on the simulated frame, or on readings that are written out. The tests of tears, gaps and slower machines draw random cases out to the figures under [Limits](#limits).
- The driver notices a break, a slip or a specimen that gives way, even if the segment stops itself on the way. It picks out stray readings, and raises no false alarm on them, on a sound beam, on slow creep or on a clip-on that's fitted at speed.
- A break report names the sample and the mode in which the load began to fall.
- The ram goes where it's told to in each mode, and stops after a halt. Force control doesn't strike across a gap, a slow machine doesn't overshoot, and segments keep their rates as they replace each other.
- The stiffness estimate agrees with least squares that's worked out afresh, and the turning points agree with their definition. A beam's springback is within the bounds that the driver finds, but the margins around those are only tested by their outcomes, so a small change to one may pass.
- A hold that finishes has lasted its full time, and a halt with `:gave_way` is called for. The order in which halts and refusals win is partly proved, and the rest of it is tested.
- Each setting has its effect. A frame that's described in other units gets exactly the same commands, and ramps and holds in compression get the mirror image of those in tension.
- A tick's work is fixed. test/fixed_work.py reads the compiled code of a tick, and fails on any loop or recursion. That covers every input, but only the build for the processor that it runs on.

## Using it
One `Driver` is one test. Force, travel and stretch must all rise when the valve command is positive.

[`Machine`](driver/machine.stet) describes the frame, and [`Thresholds`](driver/thresholds.stet) says what counts as a break, a slip, creep or a turning point. Set the sensors' noise and the thresholds for your own frame and specimen. A NaN, or a setting or a reading that's out of range, panics where you build it, so pass an unchecked number through `Quantity.of` first. [`Rig`](rig.stet) is the simulated frame, whose beam can wear, yield, crack and break, and whose clip-on can skid or come loose.

| Call | What it does |
|-|-|
| `Driver(machine, first_reading, thresholds)` | Begins a test, holding the ram where it is. The thresholds are optional. |
| `start(segment)` | Begins a `ramp`, a `hold` or `cycles` on the next tick, in place of any that's running. It fails with a `Refusal` if that isn't allowed. |
| `tick(reading)` | Returns the valve command (±32,767), the mode, the screened sample, any turning point, and the record of any `cycle` that it counts. |
| `is_running()` | Turns false when the segment ends or the driver halts. |
| `ending` | Why the last segment ended, and that tick's sample. It's none while one runs. |
| `halt`, `clear_halt()` | Why the driver dropped its segment to hold the ram still. Nothing starts until you clear it. |
| `fit_clip_on()`, `take_off_clip_on()` | Tell the driver that the clip-on has gone on, or is about to come off. Each fails with a `ClipOnRefusal` if that isn't allowed. |
| `break_report` | The time, load, travel, stiffness and mode at which the specimen began to fail, the sample that showed the break, the greatest force, and the cycles counted by then. |
| `stiffness()`, `cycle_count`, `grip()` | The running estimate, the completed cycles, and whether the clip-on is off (`:absent`), trusted (`:gripping`) or has slipped. |

A tick takes about 100 to 140 ns on one core, over the 8.5 million ticks of timing/main.stet.

### Segments
Cycles go to their high limit first. When a segment ends, the driver keeps its last value in its mode, and goes on watching for breaks, slips and the segment's limits.

You can ask for a segment as often as you like, as a jog button does. A repeat of the running ramp brings its own end condition and limits, so pass those each time. Any other segment in the same mode carries on from where the ram was meant to be, unless the ram had fallen far behind, and then it doesn't make that up. Cycles that are restarted begin their cycle again.

`start` gives the first of these refusals that applies.

| The refusal | When |
|-|-|
| `:halted(halt)` | The driver is halted. |
| `:specimen_is_broken` | The specimen has broken, and the mode isn't position. |
| `:limits_out_of_order` | A lower limit, or the cycles' low one, isn't under its upper one. |
| `:out_of_range` | It aims at a force or a travel that's at or beyond the machine's range. The stretch has no range. |
| `:no_stretch` | It follows the stretch, or has an end condition or a limit on it, and there's no trusted clip-on. |
| `:stops_at_once` | The last reading already meets its end condition, or is beyond one of its limits. |

### Stops
`ramp`, `hold` and `cycles` take `until` and `limits`, and `cycles` takes a `fatigue_stop` too. The sensors are `:force`, `:travel` and `:stretch`.

**An end condition,** such as `until: :at_or_below(:travel, 0.2)`, ends the segment on the first reading that meets it, and a cycle that this reading completes is counted. There's no halt. The driver stays in its mode and keeps the value just read, though a hold keeps its own, and a [stray force](#stray-readings) is never kept. So force control goes on chasing a beam that's tearing, and it takes a limit to stop the ram.

**Limits** give each sensor a `lower` bound, an `upper` one or both. A reading that's strictly beyond one halts the test. Limits outlast their segment, and go when another starts or the driver halts.

**A fatigue stop** is a share between 0 and 1 of the stiffness of the segment's second cycle. A later cycle that's at or under that is counted, and ends the segment as its last cycle would. A missing stiffness stops nothing.

**A cycle's record** has its `number` in the test, the `least` and `greatest` of its `force` and its `travel`, with their signs, and its `stiffness`. That's the force's range over the travel's, so it takes in the frame and any gap, and it's none if the travel didn't vary. Its readings run from the tick after the previous cycle, or the segment's first, through its own.

**`ending.reason`** is `:halted(halt)`, `:met_condition`, `:softened` or `:finished`, and the first of those wins a tie. Later halts don't change it, nor does clearing them, so look at `halt` and `break_report` too.

### Halts
A halt drops the segment, counts no cycle on its tick, and holds the ram at the travel that was just read. That place is kept until the halt is cleared, even if a later break replaces its reason.

| The halt | When |
|-|-|
| `:broke` | The load falls by a fifth (`break_share`), beyond what the ram's retreat explains. |
| `:gave_way` | Force control meets no resistance or is chasing a tear, or stretch control is pushing at air. |
| `:over_force`, `:over_travel` | A reading is beyond the machine's range, unless the driver is holding a position, or ramping it back from where the ramp began. |
| `:lost_stretch` | The clip-on slips in stretch control, or while an end condition or a limit is on the stretch. Otherwise the test goes on without it. |
| `:beyond_limit(sensor, side)` | A reading is beyond one of the last segment's own limits. It names the force first, then the travel, then the stretch. Every other reason but `:load_gone` wins over it. |
| `:load_gone` | No reading of a position cycle reached `contact_force`, though the segment had read `min_break_drop` before it, either way. |

`:load_gone` comes on the tick that would have completed the cycle, even the last one. There's no break report, since the readings can't say whether the specimen tore or wore out. A segment that never meets a load counts all of its cycles.

### Break reports
Timber and concrete tear over some tenths of a second. The driver may halt with `:gave_way` on the way down, and change that to `:broke` later, so go on ticking before you read the report.

The report is of where the last fall in the load began. A fall begins when 200 N (`min_break_drop`) is lost that the ram's retreat doesn't explain, or when the driver halts. It's over once the specimen has carried a load for 0.5 s (`tear_pause`) and lost no more, or has been loaded to 200 N above where the fall began. Whatever was lost before the last fall counts as softening. A drop that's a whole break in one tick is a fall of its own, unless 200 N went in the tick before too. A crack whose loss hasn't been made up or unloaded is still part of the fall.

### The clip-on
You can fit it and take it off as often as you like, even under load, in mid-segment or while halted. Neither call starts or ends a segment, or clears a halt.

```stet
import lab/beamrig { Driver, Machine, Segment, hold, ramp }
import lab/beamrig/rig { Beam, Rig }

fn main() {
  var frame = Rig(Machine {}, Beam { slack: 2.0 })
  var driver = Driver(Machine {}, frame.read())
  driver.take_off_clip_on()  // It reads something, but it isn't on the beam yet.
  seat = ramp(:position, to: 5.0, rate: 0.5, until: :at_or_above(:force, 500.0))
  run(seat, edit driver, edit frame)

  // Clip it on, and then tell the driver. It's trusted from the next tick.
  driver.fit_clip_on()
  output = driver.tick(frame.read())
  frame.drive(output.valve)
  if output.sample.stretch is some(first) {
    run(ramp(:stretch, to: first + 0.02, rate: 0.02), edit driver, edit frame)
  }

  // Leave stretch control, tell the driver, and then unclip it.
  run(hold(:position, 100ms), edit driver, edit frame)
  driver.take_off_clip_on()
  run(ramp(:force, to: 30_000.0, rate: 2000.0), edit driver, edit frame)
}

fn run(segment: Segment, edit driver: Driver, edit frame: Rig) {
  driver.start(segment)
  while driver.is_running() { frame.drive(driver.tick(frame.read()).valve) }
}
```

**Taking it off** has its effect at once. Whatever stretch is read, or none, is then ignored. Earlier samples keep their stretches, so a turning point or a break report may still have one.

**Fitting it** makes the next tick's reading its first. That may have any value, and nothing is zeroed. If it has no stretch, the clip-on stays off until you fit it again, so look at that sample or at `grip()`. Until that tick it's still off, and taking it off cancels the fitting. Fitting one that's trusted changes nothing.

**Only handle it while the driver has it as off,** or that's a slip. Taking it off is then accepted, but `grip()` still shows the slip.

| The refusal | When |
|-|-|
| `:in_stretch_control` | You take it off in stretch control, even between segments. Start one in another mode first. |
| `:stretch_is_watched` | You take it off while an end condition or a limit on the stretch is in force. Limits outlast their segment. |
| `:has_slipped` | You fit it after a slip. |

## Limits
The figures are for the default frame, thresholds and beam, unless they say otherwise.

### Setting up
- **Zero the force sensor first.** An offset of 150 N can give a hard strike across a gap or a false slip, and 300 N a false break.
- **Keep `min_break_drop` above what noise can hide,** which is 2 × `travel_noise` × the specimen's stiffness + 2 × `force_noise`, or a sound specimen may be reported as broken.
- **Leave room above `max_force`.** The driver doesn't slow down as it nears that limit, and the ram coasts after the halt. At full speed on the 100 kN frame, it gets to about 103 kN on a beam of 10,000 N/mm, 114 kN on one of 100,000 N/mm, and the pump's 120 kN on a rigid one. So set it that far under what the frame and the load cell can take.
- **Tick for a second before the first segment,** or two on a slower machine, so that the driver finds the valve's leak. Until then, the leak can put 700 N on a beam of 100,000 N/mm in a ramp to less.
- **Seat the specimen in position control,** for the reasons under Gaps.
- **Don't change mode on every tick.** That leaves the valve open, which can break the beam, and nothing stops it.

### Gaps
A gap looks like a very soft specimen. So while the load is under `contact_force`, force control crawls, at no more than 20 × `bandwidth` × `contact_force` / `frame_stiffness`, which is 0.5 mm/s. A ramp or a cycle lags there, even on a soft beam. Once it's under load it makes that up, in about 0.1 s if the valve allows, and is faster than you asked for while it does. There's no cap on the speed under load.
- On beams of up to 100,000 N/mm, at up to 10,000 N/s, no gap takes a force ramp more than 500 N past its target, in either direction. A higher `contact_force` makes for a harder strike.
- A gap of over 0.08 mm may halt with `:gave_way`. Ramps and cycles cross a smaller one, on beams down to `min_stiffness`. A reversal crosses the simulated beam's `slack` twice.
- The ram mustn't be nearing the beam at over 0.5 mm/s when force control takes over, since a change of mode can't step the valve. At 2 mm/s it can strike the stiffest beam with 1,100 N.
- Stretch control doesn't crawl. Across 0.09 mm, a ramp that's worth 5,000 N on the stiffest beam gets to 5,900 N, against 5,500 N with no gap.

### Coasting
The ram doesn't slow down as it nears a stop, so it coasts past, and then comes back to the value that's kept. A limit in force or stretch control takes longer, because the valve fades from one mode to the other. These are the furthest that it goes, and in stretch control noise adds up to 0.015 mm. Multiply by the stiffness for the force, and leave that much room between an end condition and a limit.

| The ram's speed | Past an end condition, or a limit in position control | Past a limit in the other modes |
|-|-|-|
| 0.5 mm/s | 0.004 mm | 0.008 mm |
| 2 mm/s | 0.012 mm | 0.03 mm |
| 10 mm/s | 0.06 mm | 0.13 mm |
| Full, which is 50 mm/s | 0.65 mm | 0.7 mm |

Force control may be going much faster than its rate suggests, as when it chases a tear or has just met the specimen. At 10,000 N/s, a ramp that's making up the lag from a gap can pass a stop by 2,000 N.

### Slower machines
If `max_valve_step` is low or `period` is long, ramps and cycles are slowed as they near a target, by as much as the valve needs to stop there. They keep their rate elsewhere, and the default machine needs none of this. These figures are for a valve that opens fully within 1 s, which is a step of 33 for each ms of the period, and a period of up to 5 ms.
- A ramp or a cycle that starts from rest passes its target by under 0.04 mm, on beams of 1,000 to 100,000 N/mm, at any rate. That's 400 N on the default beam, where the default machine passes by 0.025 mm.
- The ram coasts further after a halt, past an end condition, or when a segment is replaced at speed. From 10 mm/s in position control, it's 0.2 mm with a step of 200, and 0.36 mm with one of 100, against 0.05 mm. That grows with the square of the speed.

### Tears that are missed or misdated
A sudden break is caught on its tick, if the load was more than the ram's retreat or the travel's noise could explain. A specimen that loses its strength over more than about 0.1 s looks like one that's softening, so force control follows it for a while, by millimeters. A report's `greatest_force` is right whatever the tear.

A tear is reported from where it began within these limits, at 1,000 to 50,000 N/s or the same speeds in the other modes, and with a `break_share` of 0.02 to 0.2.
- **It begins at 2,500 N or more,** or 4,000 N in force control. There a ram that's halted in mid-chase coasts and comes back by about 0.2 mm, which could have unloaded a sound beam, so a lighter tear may be left as `:gave_way`.
- **The test began with no more than a seventh of that load.** The beam may have yielded unseen under its seat, and would then spring back steeply through twice the seat's load. So with more, a tear in its first retreat, or in a stretch hold, may pass for springback. If it did yield there, a tear within a second of that springback may be reported from the top of it.
- **In a rising ramp, it's over within 1 s.** Slower ones aren't tested there. A tear of 30 s or more, in a ramp of 1 mm a minute, is reported far too low, or never.
- **In a hold, it loses at least 500 N/s.** A slower one may be reported from partway down, in the wrong mode, or not at all. A tear in a stretch hold is often missed on a beam of 50,000 N/mm or more.
- **Force control doesn't raise the load by 200 N as it makes up the loss.** If it does, the report is of that later peak, with more travel and less stiffness. At 2,000 N/s that happens to tears of more than about 0.35 s, and one of 1 s reads 6% high.
- **While the ram backs off, the load is gone within 30% of the retreat that would unload a sound beam.** From there to 50% it depends on the load and the noise, and a slower tear passes for unloading. Position control usually catches it if the ram comes back, but stretch control halts with `:gave_way` and no report, and a ramp down to zero ends with no halt at all.
- **In cycles that keep at least half of their load, it's over within half a cycle, and within 2 s.** In deeper cycles, it has to be over within 0.3 s and within that 30%. Either way, the cycle that was under way may still be counted. A slower tear, or one that's still under way as the load passes through zero, may be reported from a later and lower peak, or be left as `:gave_way`. It may also pass for wear, with no report.

### Sound beams that are reported as broken
A sound beam can be reported as broken in these cases.
- Its elastic range is too short to measure, as when a stiff beam that yields at 2,000 N is struck at speed.
- It wears so fast that it loses a fifth of its load as a tear would.
- It springs back about twice as steeply as it took up its load.
- A crack is followed by fast wear. After a crack of a tenth, with a wear of 0.03, that happens in about 3 runs in 20,000.
- The travel sensor is noisy, and the ram touches the beam with barely `min_break_drop`.

### Creep
A beam that carries its load in a hold, while the ram follows it at under 0.001 mm/s (`max_creep_rate`), isn't giving way. Such creep can't show the stiffness, so `stiffness()` and a break report keep the last one measured, even though the beam is softening. The same goes for a load that relaxes in a position or stretch hold, and for the value that's kept after a segment. Unload the beam by a few tenths of a mm to measure it again.

That's for a load of `contact_force` or more, on a beam of 1,000 N/mm or more, and a hold of over 2.5 s. Faster creep looks like a flat yield. The stiffness then reads far too low, and force control may halt with `:gave_way`, which at 0.005 mm/s takes about 0.4 mm. So may a force ramp that's slow enough for the beam to creep in it.

### Stray readings
One force reading is stray if it's further from zero than the ram's movement could have made it, even on a rigid specimen. It has no say in a break, a slip or the stiffness. It still counts for limits, the machine's range, end conditions, cycles, records, turning points and the greatest force, and force control answers it for that one tick. If force control would keep it or start from it, the reading before it is used in its place.

The limit is a rise of 2 × `force_noise` + `frame_stiffness` × (the ram's advance + 2 × `travel_noise`) since the last reading. That's 220 N, and 200 N more for each 0.001 mm, so noise makes it up to 420 N at rest. A smaller rise is believed. So is the second of two stray readings in a row, and the first reading of a test, or of a fitting as far as the clip-on goes. **A stray low reading looks like a break, and is reported as one.**

### Stretch control and slips
- **Give a stretch segment a force limit.** A clip-on that creeps or comes loose can overload the beam, and stretch cycles strike it across a gap.
- A loose clip-on is only caught once the ram has moved about 0.25 mm under load, however slowly, and not if the specimen deflects by under about 0.2 mm.
- A clip-on that creeps goes unseen while the ram moves, even if the ram only shakes.
- A small skid goes unseen while the ram is fast, such as 0.005 mm at 20 mm/s.
- Until a slip is caught, its wrong stretches are put out, and a turning point or a break report may hold one.
- Stretch control has to learn how the stretch follows the ram, over the first 0.01 mm of travel in a test or after a fitting. A ramp that starts from rest before then lags for up to 0.2 s. That's by up to 350 N in a ramp that's worth 6,700 N/s, and 660 N at 20,000 N/s. A lower `stretch_ratio` lags more.

### Cycles and turning points
- Cycles end at their low limit, which in compression is their greatest load.
- Noise alone can count cycles that span only a few times the noise.
- The count includes the cycles in which the load was fading. In position control, that goes on until `:load_gone`.
- Cycles that stay within `turning_gate` of the test's first force give no turning points.

### The simulated frame
The simulated beam wears while the ram moves in the gap, though nothing is flexing it.
