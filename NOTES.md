# Notes

## Open questions about the spec
None.

## Rules that must always hold
1. Changing control mode never steps the valve command.
2. A detected break ends force control on that tick, so the machine doesn't lunge.
3. A slipped stretch sensor is never used again in the test, even if it's taken off and fitted.
4. A cycle counts only when both its limits were reached, and its record is true to its readings. Once a segment of position cycles has loaded the beam, none of its later cycles counts without a load.
5. A tick takes a fixed amount of arithmetic, however long the test has run.
6. No reading goes beyond a limit that's in force without halting the test on that tick. A segment never runs past the reading that meets its end condition, or the cycle that meets its fatigue stop, and never gives a false reason for ending.
7. Asking again for the ramp that's running replaces its end condition and its limits, and doesn't change where the ram goes, even if it's far behind.
8. In force or position control, fitting the clip-on or taking it off changes no valve command by itself. While it's off, no stretch reading has any effect, unless it's the first after a fitting. Once it's fitted, it's watched as closely, and followed as well, as one that was on from the start.

The rest hold within the limits that README.md gives, which the owner has accepted. Where the readings can't tell a tear from softening or unloading, it isn't a break.

9. A beam that sheds its load, well beyond what the ram's retreat explains, is reported as broken, whichever way the ram is moving. The report gives the load and the mode at which it began to fail, whether or not the driver halted on the way down.
10. A sound beam that yields, wears, unloads or reverses is never reported as broken. One that creeps slowly in a hold isn't giving way, and keeps its last measured stiffness.
11. One stray high reading isn't taken for a failure, and force control never keeps it or starts from it, but uses the reading before it.
12. Neither a gap, a slow valve nor a slow tick makes a ramp or a cycle overload the beam. For a gap, that's in force control, and rule 1 comes first when it takes over from a ram that's at speed.

## Other rules
**Segments**
- After a change of mode, as on a break, the valve fades to the new mode's command over 1 / `bandwidth` seconds. To keep rule 12, it takes a quarter of that if a limit halts force control while it's more than `contact_force` behind from crawling.
- A segment starts from the last setpoint if the one before was in the same mode, unless that was a ramp or cycles, still running, and the ram is far behind. Otherwise it starts from the last reading. Far behind is more than the ram might have lagged on the new segment, which at rest on the default frame is about 0.02 mm and 20 ms of the new rate. It's also too far behind for a ramp to a place that the setpoint has reached and it hasn't.
- A ramp slows as it nears its target, and ends when the reading is within the sensor's noise of it. A hold lasts a whole number of ticks, and at least one.
- An end condition is only in force while its segment runs, so a slip after that doesn't halt the test on its account.

**Cycles**
- Cycles are triangular. A reading has to be at a limit or beyond it, with no tolerance. If the machine can't reach a limit, the segment waits there until it stops itself or another is started.
- A position cycle that halts with `:load_gone` isn't counted, even if its last reading meets the end condition or its fatigue stop.
- Each start of cycles takes a new reference for their fatigue stop, and one whose reference cycle has no stiffness never stops them.
- Turning points are those of the force, in every mode. Each comes out once the force has come back from it by `turning_gate`, so a test's first and last values aren't among them.

**The specimen**
- Only a test's first break is reported, in whatever mode it happens, and it replaces any earlier reason for a halt. A load under `min_break_drop` can't break, so a beam that fails with almost no load on it isn't reported.
- A specimen that still carries its load is taken to be softening, and force control follows it as fast as the valve allows. It halts once the load falls, or the stiffness is all but gone over about 0.1 mm in one direction. Under `contact_force`, it only halts once the ram has crawled about 0.15 mm, and as far again as would unload a specimen of `min_stiffness`, which is up to 0.2 mm.
- The stiffness is that of the specimen and the frame in series, over about the last 0.1 mm of travel with the default settings. Just after the ram has met the specimen, or has turned back from a yield, it's therefore far too low, and may be under zero. The gain doesn't wait for it, and falls as soon as the force rises steeply.

**The clip-on**
- One that's missing from the test's first reading is off until it's fitted. One that goes missing while it's trusted has slipped.
- For taking it off, stretch control lasts from the start of a stretch segment until a halt or the start of one in another mode, with no tick needed for either start. If the stretch is watched too, the refusal is `:in_stretch_control`.
