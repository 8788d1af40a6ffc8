# Reviews

## 2027-01-09, at 3c480a5
I drove the package from callers on the simulated frame. They ran 60,000 random programs in all three modes on sound beams, with refittings, and a third of them ended in a snap. Those gave no false break, false slip or stuck segment, and no snap above 2,500 N was missed. I also tried holds of up to two hours, rates up to 10^9, twelve other machines, tears on soft and stiff beams, and skidding, creeping and loose clip-ons. Both of README.md's programs run as it says. I found no bug in fitting the clip-on or taking it off.

Below, the seed is 1 and all that isn't named is the default. Each segment runs until it ends.

### Bugs, worst first
1. **A stiff beam can tear right through in a stretch hold, with no halt and no report.**
   - Input: `Beam { stiffness: 100_000.0, collapse_time: 8s }`. Tick 1,000 times, run `ramp(:force, 8000.0, 5000.0)`, start `hold(:stretch, 1m)`, tick 1,000 times, and `snap()`.
   - Right: `:broke`, with a report. By rule 7, it carries over 2,500 N and loses over 500 N/s in a hold. Those figures are for the default beam, but the readings can tell here too: the ram backs off by under 0.05 mm, which explains about 3,100 N of the 8,666 N that go. A position hold reports it in all of seeds 1 to 20.
   - Seen: the load falls to 0, the hold ends as `:finished`, and `halt` and `break_report` are none. That's so in 17 of the 20 seeds. It's 18 with 50,000 N/mm, 3,000 N and 6 s, and 11 with 100,000 N/mm, 3,000 N and 1 s.
2. **With a low `max_valve_step` or a long `period`, a fast segment flies past its target and breaks a sound beam.**
   - Input: `Machine { max_valve_step: 100 }`. Tick 2,000 times, and run `cycles(:force, 1000.0, 12_000.0, 100_000.0, 20)`.
   - Right: the force stays near its limits, and the cycles are slowed if the valve can't keep up, as they are on the default frame. The setting is allowed, and nothing warns against it.
   - Seen: the force swings to -9,740 N and 19,166 N, and the beam breaks after 16 cycles. With a step of 200 it swings to -5,056 N and 15,174 N, and all 20 are counted with no halt. With `Machine { period: 5ms }`, `ramp(:position, 3.3, 50.0)` goes to 5.0 mm and breaks the beam, though "a ramp slows as it nears its target". The default frame gets to 3.32 mm.
3. **On a beam that softens during a hold, the stiffness goes far wrong, and a force hold is cut short.**
   - Input: `Beam { wear: 0.01 }`. Run `ramp(:force, 10_000.0, 5000.0)`, and then `hold(:force, 1h)`, as in a creep test.
   - Right: the hold goes on. NOTES.md says that force control follows a specimen that still carries its load, until "the load falls, or the stiffness is all but gone".
   - Seen: it halts with `:gave_way` after 29 minutes and 0.4 mm, with all 10,000 N still carried. `stiffness()` is 102 N/mm, and unloading the beam then shows 6,900 N/mm. After 20 minutes it's 1,014 N/mm against a true 7,790. After `hold(:stretch, 20m)` in its place, it's 42,926 N/mm against a true 4,790, or over four times that of the new beam. A snap at either moment puts the wrong figure in the break report.
4. **A skid while the ram is moving fast goes unseen, and the clip-on stays in use.**
   - Input: run `ramp(:position, 0.2, 1.0)`, start `ramp(:position, 1.4, 20.0)`, tick 40 times, and `slip_clip(0.005)`.
   - Right: it has slipped. That's ten times `stretch_drift`, and it's neither of the two slips that NOTES.md says go unseen, since the clip-on isn't loose and doesn't creep.
   - Seen: `grip()` stays `:gripping`, and the stretch ends at 0.045 mm in place of 0.040 mm, an error that's worth 1,700 N. The largest skid that passed was 0.0014 mm at rest, 0.0026 mm at 5 mm/s and 0.0094 mm at 50 mm/s.
5. **Cycles around the test's first force give no turning points, though they're wider than the gate.**
   - Input: `Thresholds { turning_gate: 1000.0 }`, and `cycles(:force, -900.0, 900.0, 5000.0, 50)` as the first segment.
   - Right: about 99, as cycles from 0 to 1,800 N give. By NOTES.md, each "comes out once the force has come back from it by `turning_gate`", and these come back by 1,800 N.
   - Seen: 50 cycles are counted, and no turning point comes out. The default gate does the same from -90 to 90 N. A row in driver/turning.tests expects this, though the definition in that file finds them.

### For the owner to decide
README.md or NOTES.md names each of these gaps. I tried them, and they could hurt a user.
- **A clip-on that creeps in a stretch hold can break the beam.** After `ramp(:stretch, 0.015, 0.02)`, hold the stretch and `slip_clip(-1e-6)` on each tick. The ram follows it from 5,000 N to a break at 19,170 N in 105 s, and the clip-on is still `:gripping`. A skid of 0.001 mm once a second does the same. Should a stretch segment need a force or travel limit?
- **Stretch cycles that reverse through a gap strike the beam, with no halt.** Seat `Beam { slack: 0.2, stretch_ratio: 0.19 }`, and run stretch cycles that are worth ±2,000 N at 10,000 N/s. They reach 5,050 N, or 9,200 N on a beam of 100,000 N/mm. README.md's advice to seat it first doesn't help.
- **Changing mode on every tick breaks the beam.** Swapping force and position holds, from a ram at 5 mm/s, does so in 0.8 s.
- **A tear in a falling ramp can pass for unloading.** With `collapse_time: 1s`, a snap at 1 mm and then `ramp(:position, 0.0, 1.0)` ends with a broken beam, no halt and no report.
- **Two cracks are one break, however far apart.** In a position hold, two of 12% that are ten minutes apart halt with `:broke`, dated from the first. The beam still carries 7,450 of its 9,520 N, and force control is refused for the rest of the test.

## 2027-01-09, a second review, at ec0dcc1
I looked where the first didn't, from callers on the simulated frame. I tried tests that begin under load, other thresholds, slow ramps, tears after fourteen kinds of history, cycles in compression or near the noise, and a force sensor that's late, rounded or not zeroed. I also ran 33,800 random programs on sound beams, with one or two of the settings, the valve's faults or the force's zero changed. Only a force that wasn't zeroed gave a false break, and none gave a false slip. No history made the driver miss a tear.

As above, the seed is 1, all that isn't named is the default, and each segment runs until it ends.

### Bugs, worst first
1. **In a test that begins on a seated beam, a tear goes unreported, with no halt.**
   - Input: `Beam { collapse_time: 1s }`. Seat it with `ramp(:force, 500.0, 5000.0)`, and begin a new `Driver` from the frame's next reading. Run `ramp(:force, 5000.0, 5000.0)`, start `ramp(:position, 0.0, 0.1)`, and `snap()`.
   - Right: `:broke`, with a report of about 5,000 N. This is within rule 7, on the default frame, thresholds and beam: it carries over 2,500 N, and the load is gone in 19% of the retreat. Nothing says that a test has to begin unloaded, and the first driver, if it's kept, reports it in all of seeds 1 to 20.
   - Seen: the load falls to 0, the ramp runs to its end, and `halt` and `break_report` are none, in all 20 seeds. It's the same at 14,000 N, after a start at 2,000 N. With a tear of 8 s that begins 1,000 ticks into `hold(:stretch, 1m)`, in place of the falling ramp, 16 of the 20 are missed.
2. **A lower `break_share` misses tears that the default one reports.**
   - Input: `Thresholds { break_share: 0.05 }` and `Beam { collapse_time: 500ms }`. Run `ramp(:force, 3000.0, 5000.0)`, start `ramp(:position, 0.0, 0.1)`, and `snap()`.
   - Right: `:broke`. A break is "the loss of this share of the load", so a loss that's a break at 20% is one at 5%. With 0.2, it's reported at about 3,000 N in all of seeds 1 to 20.
   - Seen: the whole load goes with no halt and no report, in all 20. With a tear of 5 s that begins 1,000 ticks into `hold(:stretch, 1m)`, 16 of the 20 are missed, against none at 0.2.
3. **The simulated beam wears while the ram isn't touching it.**
   - Input: `Beam { slack: 2.0, wear: 0.03 }`. Run `cycles(:position, -1.0, 1.0, 5.0, 10)`, which stay in the gap, and then `ramp(:position, 3.0, 1.0)`.
   - Right: about 9,200 N. `wear` is "how fast flexing softens it", and the beam has only been flexed by 1 mm. With no wear it carries 9,527 N.
   - Seen: 2,716 N, though the frame's true force was 0 all through the cycles. One approach across a `slack` of 20 mm costs it 44% of its stiffness.

### For the owner to decide
README.md or NOTES.md allows each of these but the first, on which they're silent. They could hurt a user.
- **A force sensor that isn't zeroed defeats the care that's taken over gaps.** I added a constant to each force reading, as a grip's weight would. With 150 N, `ramp(:force, 1000.0, 10_000.0)` strikes `Beam { stiffness: 100_000.0, slack: 0.05 }` with 6,780 N, even after 2,000 ticks at rest. On `Beam { slack: 0.2 }`, `ramp(:position, -1.0, 0.5)` then finds that a sound clip-on has slipped, and with 300 N it reports the sound beam as broken. Should README.md say to zero it?
- **A slow tear in a slow rising ramp is reported far too low, or never.** README.md only says that tears of over 1 s aren't tested there, and rule 7 gives no limit. Run `ramp(:force, 10_000.0, 5000.0)`, start a position ramp to 5 mm at 1 mm a minute, and `snap()`. With a `collapse_time` of 30 s the report says 5,015 N, and with 40 s it says 2,269 N, both with a stiffness under zero. With 60 s there's no halt or report, in all 20 seeds.
- **Noise alone can count cycles,** since it's a reading that has to reach each limit. On a beam of 100,000 N/mm, `cycles(:stretch, 0.0009, 0.0012, 0.0003, 1000)` asks for swings of 1,000 N over 2,000 s. From a start at the low limit, all are counted in 17 s, and their median swing is 55 N. With twice the span and rate, it's 900 N in place of 2,000 N. Should a span of only a few times the noise be refused?
- **A loose clip-on in a stretch hold overloads a stiff beam.** On one of 100,000 N/mm, run `ramp(:stretch, 0.001, 0.001)`, hold the stretch for 200 ticks, and `loosen_clip()`. The travel that it takes to notice brings the beam from about 3,000 N to its yield at 15,000 N, in all of seeds 1 to 6.
- **In compression, a fatigue stop leaves the beam under its greatest load,** since cycles end at their low limit. With `wear: 0.01`, `cycles(:force, -9000.0, -1000.0, 16_000.0, 100, fatigue_stop: 0.25)` stops after 47 and keeps -9,000 N, and the beam breaks a minute later. Its mirror image keeps 1,000 N, and is whole ten minutes later.
- **A brittle beam that's seated across a gap gets a wrong stiffness in its report.** `ramp(:position, 5.0, 0.1)` breaks `Beam { stiffness: 100_000.0, slack: 2.0, break_deflection: 0.05 }`, and the report says 33,574 N/mm against a true 66,667. With no gap, it rightly has none.
