# beamrig

A driver for a hydraulic test frame, as a Stet package. It runs ramps, holds and cycles in force, position or stretch control, retunes itself as the specimen softens, and catches the moment that it breaks. A segment can stop itself on a reading, a limit or a loss of stiffness. You give it the sensors' readings once a tick, and it returns the valve command. It does no input or output itself, and comes with a simulated frame.

Add it to your program with `stet add DIR lab/beamrig`, where DIR is this folder. Then:

```stet
import lab/beamrig { Bounds, Driver, Limits, Machine, cycles, hold, ramp }
import lab/beamrig/rig { Beam, Rig }

fn main() {
  machine = Machine {}  // A 100 kN frame with a 1 ms tick. Describe your own here.
  var frame = Rig(machine, Beam { slack: 2.0, wear: 0.01 })
  var driver = Driver(machine, frame.read())

  // Whatever the beam does, halt once the ram has gone this far.
  limits = Limits { travel: Bounds { upper: 8.0 } }

  // Seat the beam, cycle it until half of its stiffness is gone, and then break it.
  for segment in [
    ramp(:position, to: 5.0, rate: 0.5, until: :at_or_above(:force, 500.0)),
    cycles(:force, 1000.0, 9000.0, rate: 16_000.0, count: 100, limits: limits, fatigue_stop: 0.5),
    hold(:force, 2s, limits: limits),
    ramp(:force, to: 30_000.0, rate: 2000.0, limits: limits),
  ] {
    driver.start(segment) catch refusal {
      Console.print("refused: {refusal}")
      break
    }

    while driver.is_running() {
      output = driver.tick(frame.read())
      frame.drive(output.valve)
      if output.cycle is some(cycle) and cycle.stiffness is some(stiffness) {
        Console.print("cycle {cycle.number}: {stiffness.to_fixed(0)} N/mm")
      }
    }

    if driver.ending is some(ending) {
      Console.print("{ending.reason} at {ending.sample.travel.to_fixed(2)} mm")
    }
  }

  // Go on ticking for as long as the pump is on. The valve is still open when a segment ends.
  for _ in 0..1000 { frame.drive(driver.tick(frame.read()).valve) }

  if driver.break_report is some(report) {
    Console.print("broke at {report.before.force.to_fixed(0)} N after {report.cycle_count} cycles")
  }
}
```

That seats the beam at 2.05 mm, ends the cycles as softened after 32, and breaks it at about 15,700 N. For a longer session, with a clip-on that's knocked, build demo/main.stet: `stet build demo/main.stet -o tmp/demo && tmp/demo`.

## Using it
Units are newtons, millimeters and seconds. Force, travel and stretch must all rise when the valve command is positive. One `Driver` is one test.

| Call | What it does |
|-|-|
| `Driver(machine, first_reading, thresholds)` | Begins a test, holding the ram where it is. The thresholds are optional. |
| `start(segment)` | Begins a `ramp`, a `hold` or `cycles` on the next tick, in place of any that's running. It fails with a `Refusal` if that isn't allowed. |
| `tick(reading)` | Returns the valve command (±32,767), the mode, the screened sample, any turning point, and the record of any `cycle` that it counts. |
| `is_running()` | Turns false when the segment ends or the driver halts. |
| `ending` | Why the last segment ended, and that tick's sample. It's none while one runs. |
| `halt`, `clear_halt()` | Why the driver dropped its segment to hold the ram still. Nothing starts until you clear it. |
| `fit_clip_on()`, `take_off_clip_on()` | Tell the driver that the clip-on has gone on, or is about to come off. Each fails with a `ClipOnRefusal` if that isn't allowed. |
| `break_report` | The time, load, travel, stiffness and mode at which the specimen began to fail, the sample that showed the break, the greatest force, and the cycles counted by then. |
| `stiffness()`, `cycle_count`, `grip()` | The running estimate, the completed cycles, and whether the clip-on is off (`:absent`), trusted (`:gripping`) or has slipped. |

**Force control crawls until it touches the specimen,** so a ramp lags at first. Gaps, below, has the limits. Stretch control doesn't crawl, so seat the specimen in position control before you use it. Across 0.09 mm, a stretch ramp that's worth 5,000 N on a beam of 100,000 N/mm gets to 5,900 N, against 5,500 N with no gap.

**When a segment ends,** the driver keeps its last value in its mode, and goes on watching for breaks, slips and the segment's limits. Cycles go to their high limit first, and end at their low one.

**You can ask for a segment as often as you like,** as a jog button does. Asking again for the ramp that's running only replaces its end condition and its limits, so pass those each time. Any other segment in the same mode carries on from where the ram was meant to be, unless the ram had fallen far behind, and then it doesn't make that up. Cycles that are restarted begin their cycle again.

**Don't change mode on every tick.** A mode that keeps changing leaves the valve open, which can break the beam, and isn't stopped.

[`Machine`](driver/machine.stet) describes the frame, and [`Thresholds`](driver/thresholds.stet) says what counts as a break, a slip, creep or a turning point. Set the sensors' noise and the thresholds for your own frame and specimen. Above all, keep `min_break_drop` above 2 × `travel_noise` × the specimen's stiffness + 2 × `force_noise`, or a sound specimen may be reported as broken. [`Rig`](rig.stet) is the simulated frame, whose beam can wear, yield, crack and break, and whose clip-on can skid or come loose.

| The driver halts with | When |
|-|-|
| `:broke` | The load falls by a fifth (`break_share`), beyond what the ram's retreat explains. |
| `:gave_way` | Force control meets no resistance or is chasing a tear, or stretch control is pushing at air. |
| `:lost_stretch` | The clip-on slips in stretch control, or while an end condition or a limit is on the stretch. Otherwise the test goes on without it. |
| `:over_force`, `:over_travel` | A reading is beyond the machine's range. |
| `:beyond_limit(sensor, side)` | A reading is beyond one of the last segment's own limits. |
| `:load_gone` | A position cycle carried nothing, though an earlier one did. |

**Leave room above `max_force`.** The driver doesn't slow down as it nears that limit, and the ram coasts after the halt. At full speed on the default 100 kN frame, it gets to about 114 kN on a beam of 100,000 N/mm, 103 kN on one of 10,000 N/mm, and the pump's 120 kN on a rigid one. So set `max_force` that far under what the frame and the load cell can take.

**Position cycles halt once the load is gone.** Once a segment of them has read a force of `min_break_drop` or more, either way, a later cycle of that segment in which no reading reaches `contact_force` halts the test with `:load_gone`. It halts on the tick that would have completed that cycle, even the last one, and that cycle isn't counted. Any other reason on that tick wins. There's no break report, since the readings can't say whether the specimen tore or wore out. **The count still includes the cycles in which the load was fading.** A segment that never meets a load counts all of its cycles.

A tick takes about 100 to 140 ns on one core, over the 8.5 million ticks of timing/main.stet.

## The clip-on
You can fit it and take it off as often as you like, even under load, in mid-segment or while halted. Neither starts or ends a segment, or clears a halt.

```stet
import lab/beamrig { Driver, Machine, Segment, hold, ramp }
import lab/beamrig/rig { Beam, Rig }

fn main() {
  var frame = Rig(Machine {}, Beam { slack: 2.0 })
  var driver = Driver(Machine {}, frame.read())
  driver.take_off_clip_on()  // It reads something, but it isn't on the beam yet.
  seat = ramp(:position, to: 5.0, rate: 0.5, until: :at_or_above(:force, 500.0))
  run(seat, edit driver, edit frame)

  // Clip it on, and then tell the driver. It's trusted from the next tick.
  driver.fit_clip_on()
  output = driver.tick(frame.read())
  frame.drive(output.valve)
  if output.sample.stretch is some(first) {
    run(ramp(:stretch, to: first + 0.02, rate: 0.02), edit driver, edit frame)
  }

  // Leave stretch control, tell the driver, and then unclip it.
  run(hold(:position, 100ms), edit driver, edit frame)
  driver.take_off_clip_on()
  run(ramp(:force, to: 30_000.0, rate: 2000.0), edit driver, edit frame)
}

fn run(segment: Segment, edit driver: Driver, edit frame: Rig) {
  driver.start(segment)
  while driver.is_running() { frame.drive(driver.tick(frame.read()).valve) }
}
```

**Taking it off** has its effect at once. Whatever stretch is read, or none, is then ignored, and a segment that needs it is refused with `:no_stretch`. Earlier samples keep their stretches, so a turning point or a break report may still have one.

**Fitting it** makes the next tick's reading its first. That may have any value, and nothing is zeroed. If it has no stretch, the clip-on stays off until you fit it again, so look at that sample or at `grip()`. Until that tick it's still off, and taking it off cancels the fitting. Fitting one that's trusted changes nothing.

**Only handle it while the driver has it as off.** Otherwise that's a slip, and a clip-on that has slipped is never used again in the test. Taking it off is then accepted, but `grip()` still shows the slip.

| The refusal | When |
|-|-|
| `:in_stretch_control` | You take it off in stretch control, even between segments. Start one in another mode first. |
| `:stretch_is_watched` | You take it off while an end condition or a limit on the stretch is in force. Limits outlast their segment. |
| `:has_slipped` | You fit it after a slip. |

**Some slips go unseen,** and their wrong stretches are put out. A loose clip-on is only caught once the ram has moved about 0.25 mm under load, however slowly, and not if the specimen deflects by under about 0.2 mm. One that creeps goes unseen while the ram moves, even if it only shakes. A turning point or a break report may hold a stretch that was read before a slip was caught.

Stretch control has to learn how the stretch follows the ram, over the first 0.01 mm of travel after a fitting, just as it does when a test begins. So a ramp that starts from rest before then lags for up to 0.2 s. On the default beam, that's by up to 350 N in a ramp that's worth 6,700 N/s, and 660 N at 20,000 N/s. A lower `stretch_ratio` lags more.

## Stops
`ramp`, `hold` and `cycles` take `until` and `limits`, and `cycles` takes a `fatigue_stop` too. The sensors are `:force`, `:travel` and `:stretch`.

**An end condition,** such as `until: :at_or_below(:travel, 0.2)`, ends the segment on the first reading that meets it, and a cycle that this reading completes is counted. There's no halt. The driver stays in its mode, and keeps the value just read, unless that's a stray force, or a hold's own. So force control goes on chasing a beam that's tearing, and **it takes a limit to stop the ram.**

**Limits** give each sensor a `lower` bound, an `upper` one or both. A reading that's strictly beyond one halts the test on that tick, which counts no cycle. The halt names the force first, then the travel, then the stretch. Every other reason but `:load_gone` wins over it, and a later break replaces it. Limits outlast their segment, and go when another starts or the driver halts.

**A fatigue stop** is a share between 0 and 1 of the stiffness of the segment's second cycle. A later cycle that's at or under that is counted, and ends the segment as its last cycle would. A missing stiffness stops nothing.

**A cycle's record** has its `number` in the test, the `least` and `greatest` of its `force` and its `travel`, with their signs, and its `stiffness`. That's the force's range over the travel's, so it takes in the frame and any gap, and it's none if the travel didn't vary. Its readings run from the tick after the previous cycle, or the segment's first, through its own.

**`ending.reason`** is `:halted(halt)`, `:met_condition`, `:softened` or `:finished`, and the first of those wins a tie. Later halts don't change it, nor does clearing them, so look at `halt` and `break_report` too.

| `start` also refuses with | When |
|-|-|
| `:limits_out_of_order` | A lower limit isn't under its upper one. |
| `:no_stretch` | The end condition or a limit is on the stretch, and there's no trusted clip-on. |
| `:stops_at_once` | Nothing else is wrong, but the last reading already meets the end condition or is beyond a limit. |

**The ram coasts past a stop,** since it doesn't slow down as it nears one, and then it comes back to the value that's kept. A limit in force or stretch control takes longer, because the valve fades from one mode to the other. These are the furthest that it goes on the default frame and beam. In stretch control, noise adds up to 0.015 mm. Multiply by the stiffness for the force, and leave that much room between an end condition and a limit.

| The ram's speed | Past an end condition, or a limit in position control | Past a limit in the other modes |
|-|-|-|
| 0.5 mm/s | 0.004 mm | 0.008 mm |
| 2 mm/s | 0.012 mm | 0.03 mm |
| 10 mm/s | 0.06 mm | 0.13 mm |
| Full, which is 50 mm/s | 0.65 mm | 0.7 mm |

Force control may be going much faster than its rate suggests, as when it chases a tear or has just met the specimen. At 10,000 N/s, a ramp that's making up the lag from a gap can pass a stop by 2,000 N, so seat the specimen in position control.

## Slower machines
If `max_valve_step` is low or `period` is long, ramps and cycles are slowed as they near a target, by as much as the valve needs to stop there. They keep their rate elsewhere. The default machine needs none of this.

These limits are for a valve that opens fully within 1 s, which is a step of 33 for each ms of the period, and a period of up to 5 ms, with the other settings at their defaults. tests/control/slow_machines.tests draws cases out to them.
- **A ramp or a cycle that starts from rest passes its target by under 0.04 mm,** on beams of 1,000 to 100,000 N/mm, at any rate. That's 400 N on the default beam, where the default machine passes by 0.025 mm. Tick for two seconds first, so that the driver finds the valve's leak.
- **A slower machine coasts further after a halt,** and past an end condition, or when a segment is replaced at speed. From 10 mm/s in position control, it's 0.2 mm with a step of 200, and 0.36 mm with one of 100, against 0.05 mm. That grows with the square of the speed. The figures in the other sections are for the default machine.

## Creep
**A beam that carries its load in a hold, while the ram creeps at under 0.001 mm/s (`max_creep_rate`), isn't giving way.** Such creep can't show the stiffness, so `stiffness()` and a break report keep the last one measured, even though the beam is softening. The same goes for a load that relaxes in a position or stretch hold, and for the value that's kept after a segment. Unload the beam by a few tenths of a mm to measure it again.

That's for a load of `contact_force` or more, on a beam of 1,000 N/mm or more, and a hold of over 2.5 s. Faster creep looks like a flat yield. The stiffness then reads far too low, and force control may halt with `:gave_way`, which at 0.005 mm/s takes about 0.4 mm on the default beam. So may a force ramp that's slow enough for the beam to creep in it.

## Stray readings
**One force reading that's further from zero than the ram's movement could have made it, even on a rigid specimen, isn't a load that the beam can lose.** It has no say in a break, a slip or the stiffness. It still counts for limits, the machine's range, end conditions, cycles, records, turning points and the greatest force, and force control answers it for that one tick. If force control would keep it or start from it, the reading before it is used in its place.

The limit is a rise of 2 × `force_noise` + `frame_stiffness` × (the ram's advance + 2 × `travel_noise`) since the last reading. On the default frame, that's 220 N and 200 N more for each 0.001 mm, so noise makes it up to 420 N at rest. A smaller rise is believed. So is the second of two stray readings in a row, and the first reading of a test, or of a fitting as far as the clip-on goes. **A stray low reading looks like a break, and is reported as one.**

## Gaps
A gap looks like a very soft specimen. So while the load is under `contact_force`, force control moves the ram no faster than 20 × `bandwidth` × `contact_force` / `frame_stiffness`, which is 0.5 mm/s by default. A ramp or a cycle lags there, even on a soft beam. Once it's under load it makes that up, in about 0.1 s if the valve allows, and is faster than you asked for while it does. There's no cap on the speed under load.

These limits are for the default frame and thresholds, and tests/control/gaps.tests draws cases out to them.
- **On beams of up to 100,000 N/mm, at up to 10,000 N/s, no gap takes a force ramp more than 500 N past its target,** in either direction. A higher `contact_force` makes for a harder strike.
- **A gap of over 0.08 mm may halt with `:gave_way`.** Ramps and cycles cross a smaller one, on beams down to `min_stiffness`. A reversal crosses the simulated beam's `slack` twice.
- **The ram mustn't be nearing the beam at over 0.5 mm/s when force control takes over,** since a change of mode can't step the valve. At 2 mm/s it can strike the stiffest beam with 1,100 N.
- A new driver takes about a second to find the valve's leak. Gap or no gap, that can put 700 N on the stiffest beam in a ramp to less, so tick for a second first.

## Tears
Timber and concrete tear over some tenths of a second. The driver may halt with `:gave_way` on the way down, and change that to `:broke` later, so go on ticking before you read the report.

**The report is of where the last fall in the load began.** A fall begins when 200 N (`min_break_drop`) is lost that the ram's retreat doesn't explain, or when the driver halts. It's over once the specimen has carried a load for 0.5 s (`tear_pause`) and lost no more, or has been loaded to 200 N above where the fall began. Whatever was lost before the last fall counts as softening. A drop that's a whole break in one tick is a fall of its own, unless 200 N went in the tick before too. A crack whose loss hasn't been made up or unloaded is still part of the fall.

That rule has limits. The figures are for the default frame, thresholds and beam, at 1,000 to 50,000 N/s or the same speeds in the other modes. tests/breaks/tear_extremes.tests draws tears out to each of them.
- **A light load.** The rest is for a tear that begins at 2,500 N or more, and in force control at 4,000 N or more. There a ram that's halted in mid-chase coasts and comes back by about 0.2 mm, which could have unloaded a sound beam, so a lighter tear may be left as `:gave_way`.
- **A seated start.** The rest is for a test that began with no more than a seventh of the load at which the beam tears, and for a `break_share` of 0.02 to 0.2. The beam may have yielded unseen under its seat, and would then spring back steeply through twice that load. So with more, a tear in its first retreat, or in a stretch hold, may pass for springback. If it did yield there, a tear within a second of that springback may be reported from the top of it.
- **In ramps and holds,** force control makes up the load that a slow tear loses. If it gets 200 N higher, the report is of that later peak, with more travel and less stiffness. At 2,000 N/s that happens to tears of more than about 0.35 s, and one of 1 s reads 6% high. In a rising ramp, tears of over 1 s aren't tested. In a hold, a tear that loses under 500 N/s may be reported from partway down, in the wrong mode, or not at all.
- **While the ram backs off,** a tear is a break if the load is gone within 30% of the retreat that would unload a sound beam. From there to 50% it depends on the load and the noise. A slower one passes for unloading. Position control usually catches it if the ram comes back, but stretch control halts with `:gave_way` and no report, and a ramp down to zero ends with no halt at all.
- **In cycles that keep at least half of their load,** a tear that's over within half a cycle, and within 2 s, is reported from where it began. **In deeper cycles,** it has to be over within 0.3 s and within that 30%. Either way, the cycle that was under way may still be counted. A slower tear may be reported from a later and lower peak, or be left as `:gave_way`, or pass for wear, with no report and its cycles counted, which in position control goes on until `:load_gone`. So may one that's still under way as the load passes through zero.

A report's `greatest_force` is right whatever the tear.

## What's proved
These hold for any settings and readings. The claims are on `Driver` and its methods in beamrig.stet, and in proved.stet. Two gaps apply to all of them:
- **A break or a slip here means one that the driver has noticed.** Noticing is only tested, and some are missed.
- **They're about what the driver decides, and not where the ram goes.** That the valve takes the ram to its setpoint, or stops it after a halt, is only tested.

**The valve**
- On a tick that changes the mode, the valve command is exactly the last one. No tick moves it by more than `max_valve_step`.

**Breaks**
- The tick that reports a break halts the test. The driver is in position control from that tick on. From the next tick until the halt is cleared, the force readings have no effect on the valve.
- A break report never changes. Its `detected` sample and its cycle count are those of the tick that made it. Its greatest force is the reading that was furthest from zero up to then.
- The report's `before` is a real sample from earlier in the test, and its stiffness is the estimate at that moment. That it picks the right sample and names the right mode is only tested, and so is the estimate.
- A reading that the driver takes as stray makes no break report on its tick, and leaves the stiffness as it was. Its force is further from zero than the last one's, and no two in a row are taken so. That it picks out the right ones, and that no break follows from one, is only tested.

**The clip-on**
- From the reading that shows a slip on, no stretch is used, put out or controlled, even if the clip-on is taken off and fitted.
- While the clip-on is off, no stretch reading has any effect, except the first after a fitting. That one makes it trusted if it has a stretch, and otherwise leaves it off.
- Fitting it and taking it off are refused in just the cases listed under The clip-on, and a refusal changes nothing. Neither call touches the segment, its stops, the halt or the ending.
- In force or position control, with no end condition or limit on the stretch, the valve commands are the same however the clip-on is fitted and taken off, and whatever it reads.
- A clip-on that's fitted in mid-test is trusted for exactly as long as in a test that began with that reading. Until another segment starts, the driver also learns just the same about how its stretch follows the ram. That stretch control then follows it as well is only tested.

**Cycles**
- A cycle is counted only when the readings reach its high limit and then its low one. Every such cycle is counted, up to the number asked for, until the segment stops itself or the driver halts. Ramps, holds and the tick of a halt count none.
- Once a segment of position cycles has read a force of `min_break_drop`, a later cycle of it is counted only if a reading in that cycle reached `contact_force`. `:load_gone` is only given for a cycle that fails this, on the tick that would have completed it.
- A tick puts out a record exactly when it counts a cycle. The record's number, extremes and stiffness are true to that cycle's readings.

**Starting a segment**
- `start` refuses a segment in these cases, and accepts every other. The reason that it gives is a true one, and a refusal changes nothing.
  - The driver is halted.
  - The specimen has broken, and the mode isn't position.
  - It follows or watches the stretch, and there's no trusted clip-on.
  - A pair of its limits is equal or out of order.
  - It aims at a force or a travel that's at or beyond the machine's range. The stretch has no range.
  - The last reading already meets its end condition, or is beyond its limits.
- A hold keeps the same setpoint, however often it's started again.
- Asking again for the ramp that's running replaces its end condition and its limits, and changes nothing else.

**Halts and endings**
- A force or a travel that's read beyond the machine's range halts the driver on that tick, unless it's holding a position or ramping the position the other way. It's also holding one after a position segment has ended.
- From a segment's start until the next start or a halt, a reading that's beyond its limits halts the test on that tick. So does a slip, if there's a limit on the stretch.
- `:beyond_limit` names a limit that the reading is beyond, in the order force, travel, stretch. It wins over `:load_gone`, and loses to a break, the machine's range and a lost stretch. That it loses to `:gave_way` is only tested.
- `:over_force`, `:over_travel` and `:lost_stretch` are only given when they're true. Position control never halts with `:gave_way`, but whether that reason is true in the other modes is only tested.
- A halt puts the position setpoint at the travel that was read on its tick. It stays there until the halt is cleared, even if another halt follows.
- A segment ends on the first reading that meets its end condition, or on the first cycle that meets its fatigue stop. Unless it halted, the driver then keeps the value described under Stops.
- An ending has its tick's sample, and stays until another segment starts. Its reason is a true one, and ties go as under Stops. That a hold has lasted its full time when it's `:finished` is only tested.

**Running**
- A tick always ends, and doesn't use the heap. The driver can't panic, short of counting 2^63 cycles.

## What's only tested
- **Noticing** a break, a slip or a specimen that gives way, and not raising false alarms. A break is caught on its tick if it's sudden, and the load was more than the ram's retreat or the travel's noise could explain. A clip-on that creeps slowly may go unseen unless the ram is at rest. A specimen that loses its strength over more than about 0.1 s looks like one that's softening, so force control follows it for a while, by millimeters.
- **Where a report says that the fall began,** against the simulated frame's own record of random tears, within the limits under Tears, which take in seated starts and lower break shares.
- That a sound beam isn't reported as broken, on random beams that yield, wear and reverse. One can be if its elastic range is too short to measure, as when a stiff beam that yields at 2,000 N is struck at speed, if it wears so fast that it loses a fifth of its load as a tear would, or if it springs back about twice as steeply as it took up its load. So can one whose crack is followed by fast wear, in about 3 runs in 20,000 after a crack of a tenth with a wear of 0.03. On a noisy travel sensor, so can a touch of barely `min_break_drop`.
- That segments in one mode keep their rates as they replace each other, and don't make up a fast one's lag.
- That force control doesn't strike across a gap, within the limits under Gaps, even if it stops on the way.
- That a clip-on that's fitted at speed or under load raises no false alarm, and how soon stretch control then keeps up.
- That a slow valve or tick doesn't make a segment overshoot, and that slow creep neither halts a hold nor spoils the stiffness, within the limits under Slower machines and Creep.
- That a stop doesn't hide a tear, or make a sound beam look broken.
- How well the loops track, that force control takes over smoothly on a beam that's just been seated or has yielded, and how far the ram coasts after a halt or an end condition, which may take it beyond the range. These are tested on the simulated frame only, and **the driver has never run a real machine**.
- The stiffness estimate, against least squares worked out afresh, the turning points, against their definition, and the bounds on a beam's springback, against its true stiffness. The margins around those bounds are only tested by their outcomes, so a small change to one may pass.
- That each setting that isn't in the proofs above has its effect, and that a frame described in other units gets exactly the same commands. Ramps and holds in compression get the mirror image of those in tension.
- That a tick's work is fixed. test/fixed_work.py reads the compiled code of a tick, and of all that it calls, and fails on any loop or recursion. That covers every input, but only the build for the processor that it runs on, and no claim says so.

The ranges of the settings and readings are checked at run time, where you build them. A NaN or a setting that's out of range panics there, so pass an unchecked number through `Quantity.of` first.
