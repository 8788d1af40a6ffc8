# Reviews

## 2027-01-09, at 3c480a5
I drove the package from callers on the simulated frame. They ran 60,000 random programs in all three modes on sound beams, with refittings, and a third of them ended in a snap. Those gave no false break, false slip or stuck segment, and no snap above 2,500 N was missed. I also tried holds of up to two hours, rates up to 10^9, twelve other machines, tears on soft and stiff beams, and skidding, creeping and loose clip-ons. Both of README.md's programs run as it says. I found no bug in fitting the clip-on or taking it off.

Below, the seed is 1 and all that isn't named is the default. Each segment runs until it ends.

### Bugs, worst first
1. **A stiff beam can tear right through in a stretch hold, with no halt and no report.**
   - Input: `Beam { stiffness: 100_000.0, collapse_time: 8s }`. Tick 1,000 times, run `ramp(:force, 8000.0, 5000.0)`, start `hold(:stretch, 1m)`, tick 1,000 times, and `snap()`.
   - Right: `:broke`, with a report. By rule 7, it carries over 2,500 N and loses over 500 N/s in a hold. Those figures are for the default beam, but the readings can tell here too: the ram backs off by under 0.05 mm, which explains about 3,100 N of the 8,666 N that go. A position hold reports it in all of seeds 1 to 20.
   - Seen: the load falls to 0, the hold ends as `:finished`, and `halt` and `break_report` are none. That's so in 17 of the 20 seeds. It's 18 with 50,000 N/mm, 3,000 N and 6 s, and 11 with 100,000 N/mm, 3,000 N and 1 s.
2. **With a low `max_valve_step` or a long `period`, a fast segment flies past its target and breaks a sound beam.**
   - Input: `Machine { max_valve_step: 100 }`. Tick 2,000 times, and run `cycles(:force, 1000.0, 12_000.0, 100_000.0, 20)`.
   - Right: the force stays near its limits, and the cycles are slowed if the valve can't keep up, as they are on the default frame. The setting is allowed, and nothing warns against it.
   - Seen: the force swings to -9,740 N and 19,166 N, and the beam breaks after 16 cycles. With a step of 200 it swings to -5,056 N and 15,174 N, and all 20 are counted with no halt. With `Machine { period: 5ms }`, `ramp(:position, 3.3, 50.0)` goes to 5.0 mm and breaks the beam, though "a ramp slows as it nears its target". The default frame gets to 3.32 mm.
3. **On a beam that softens during a hold, the stiffness goes far wrong, and a force hold is cut short.**
   - Input: `Beam { wear: 0.01 }`. Run `ramp(:force, 10_000.0, 5000.0)`, and then `hold(:force, 1h)`, as in a creep test.
   - Right: the hold goes on. NOTES.md says that force control follows a specimen that still carries its load, until "the load falls, or the stiffness is all but gone".
   - Seen: it halts with `:gave_way` after 29 minutes and 0.4 mm, with all 10,000 N still carried. `stiffness()` is 102 N/mm, and unloading the beam then shows 6,900 N/mm. After 20 minutes it's 1,014 N/mm against a true 7,790. After `hold(:stretch, 20m)` in its place, it's 42,926 N/mm against a true 4,790, or over four times that of the new beam. A snap at either moment puts the wrong figure in the break report.
4. **A skid while the ram is moving fast goes unseen, and the clip-on stays in use.**
   - Input: run `ramp(:position, 0.2, 1.0)`, start `ramp(:position, 1.4, 20.0)`, tick 40 times, and `slip_clip(0.005)`.
   - Right: it has slipped. That's ten times `stretch_drift`, and it's neither of the two slips that NOTES.md says go unseen, since the clip-on isn't loose and doesn't creep.
   - Seen: `grip()` stays `:gripping`, and the stretch ends at 0.045 mm in place of 0.040 mm, an error that's worth 1,700 N. The largest skid that passed was 0.0014 mm at rest, 0.0026 mm at 5 mm/s and 0.0094 mm at 50 mm/s.
5. **Cycles around the test's first force give no turning points, though they're wider than the gate.**
   - Input: `Thresholds { turning_gate: 1000.0 }`, and `cycles(:force, -900.0, 900.0, 5000.0, 50)` as the first segment.
   - Right: about 99, as cycles from 0 to 1,800 N give. By NOTES.md, each "comes out once the force has come back from it by `turning_gate`", and these come back by 1,800 N.
   - Seen: 50 cycles are counted, and no turning point comes out. The default gate does the same from -90 to 90 N. A row in driver/turning.tests expects this, though the definition in that file finds them.

### For the owner to decide
README.md or NOTES.md names each of these gaps. I tried them, and they could hurt a user.
- **A clip-on that creeps in a stretch hold can break the beam.** After `ramp(:stretch, 0.015, 0.02)`, hold the stretch and `slip_clip(-1e-6)` on each tick. The ram follows it from 5,000 N to a break at 19,170 N in 105 s, and the clip-on is still `:gripping`. A skid of 0.001 mm once a second does the same. Should a stretch segment need a force or travel limit?
- **Stretch cycles that reverse through a gap strike the beam, with no halt.** Seat `Beam { slack: 0.2, stretch_ratio: 0.19 }`, and run stretch cycles that are worth ±2,000 N at 10,000 N/s. They reach 5,050 N, or 9,200 N on a beam of 100,000 N/mm. README.md's advice to seat it first doesn't help.
- **Changing mode on every tick breaks the beam.** Swapping force and position holds, from a ram at 5 mm/s, does so in 0.8 s.
- **A tear in a falling ramp can pass for unloading.** With `collapse_time: 1s`, a snap at 1 mm and then `ramp(:position, 0.0, 1.0)` ends with a broken beam, no halt and no report.
- **Two cracks are one break, however far apart.** In a position hold, two of 12% that are ten minutes apart halt with `:broke`, dated from the first. The beam still carries 7,450 of its 9,520 N, and force control is refused for the rest of the test.
