# Notes

## Open questions about the spec
- **What should force control keep after a stray reading?** An end condition keeps "the value just read", and a segment may start from the last reading. Either would load the beam to the stray force, so here the reading before it is used. The stray one still meets the end condition.

## Rules that must always hold
1. Changing control mode never steps the valve command.
2. A detected break ends force control on that tick, so the machine doesn't lunge.
3. A slipped stretch sensor is never used again in the test. It can't be fitted again, even once it has been taken off.
4. A cycle counts only when both its limits were reached.
5. A tick takes a fixed amount of arithmetic, however long the test has run.

Rules 6 to 8 hold wherever the readings can tell a tear from softening or unloading. A doubtful case isn't a break, and the owner has accepted these limits. The figures are for the default frame, thresholds and beam, and README.md has the rest under Tears.

6. A break report gives the load and the mode at which the beam began to fail, whether or not the driver halted on the way down. The limits:
   - If force control raises the load by 200 N after a tear has begun, the report is of that later peak.
   - A tear that's beyond rule 7's limits may be reported from partway down.
   - If the beam yielded as it was seated, a tear within a second of its first springback may be reported from the top of that.
7. A beam that sheds its load, well beyond what the ram's retreat explains, is reported as broken, whichever way the ram is moving. The limits:
   - It carries at least 2,500 N, or 4,000 N in force control.
   - The test began with no more than a seventh of the load at which it tears. A lower `break_share`, down to 0.02, hides nothing.
   - In a hold, it loses at least 500 N/s.
   - In a falling ramp, the load is gone within 30% of the retreat that would unload a sound beam.
   - In cycles that keep half of their load, it's gone within half a cycle and within 2 s. In deeper ones, it's gone within 0.3 s and within that 30%.
8. A sound beam that yields, wears, unloads or reverses is never reported as broken. The limits:
   - Its elastic range is long enough to measure. That of a stiff beam that yields at 2,000 N and is struck at speed is not.
   - It doesn't wear so fast that it loses a fifth of its load as a tear would.
   - `min_break_drop` is above what the sensors' noise can hide. On a noisy travel sensor, a touch of barely that load can still pass for a break.
   - It springs back less than twice as steeply as it took up its load.
   - A crack and later wear don't add up to a break. After a crack of a tenth, with a wear of 0.03, they do in about 3 runs in 20,000.

These hold too.

9. Once a segment of position cycles has loaded the beam, none of its later cycles is counted without a load.
10. Within README.md's limits, a gap never makes force control overload the beam. Rule 1 comes first when force control takes over from a ram that's at speed.
11. Asking again for the ramp that's running doesn't change where the ram goes, even if it's far behind. With another end condition or other limits, it replaces those and nothing else.
12. No reading goes beyond a limit that's in force without halting the test on that tick. Limits are in force until another segment starts or the driver halts.
13. A segment never runs past the reading that meets its end condition, or the cycle that meets its fatigue stop, and never gives a false reason for ending.
14. A cycle's record is true to that cycle's readings.
15. In force or position control, fitting the clip-on or taking it off changes no valve command by itself.
16. While the clip-on is off, no stretch reading has any effect, unless it's the first after a fitting.
17. A clip-on that's fitted in mid-test is watched as closely, and followed as well, as one that was on from the start. Like that one, it has to see the ram move about 0.01 mm before stretch control is tuned to it, so a ramp that starts sooner lags at first.
18. Within README.md's limits, a slow valve or tick never makes a segment overload the beam.
19. Slow creep isn't taken for a failure. A beam that carries its load in a hold, while the ram creeps at under 0.001 mm/s, isn't giving way, and keeps its last measured stiffness.
20. One stray high reading isn't taken for a failure. That's a force that's further from zero than the ram's movement could have made it, even on a rigid specimen. Rules 4 and 12 to 14 still go by it.

## Other rules
- A break is a change of mode too, so its tick repeats the last valve command. Position control closes the valve from the next tick on.
- After a change of mode, the valve fades to the new mode's command over 1 / `bandwidth` seconds. To keep rule 10, it takes a quarter of that if a limit halts force control while it's more than `contact_force` behind from creeping. A caller who changes mode on every tick therefore keeps the valve where it is, which can break the beam, and isn't stopped.
- A segment starts from the last setpoint if the one before was in the same mode, unless that was a ramp or cycles, still running, and the ram is far behind. Otherwise it starts from the last reading.
- The ram is far behind if it lags by more than it might have on the new segment. At rest on the default frame, that's about 0.02 mm, and 20 ms of the new rate. It's also too far behind for a ramp to a place that the setpoint has reached and it hasn't.
- A ramp slows as it nears its target, and ends when the reading is within the sensor's noise of it. A hold lasts a whole number of ticks, and at least one.
- When a segment ends, the driver keeps its last value in its mode, and goes on watching for breaks, slips and the segment's limits.
- Rule 9 comes before an end condition or a fatigue stop. A position cycle that carried nothing halts with `:load_gone` and isn't counted, even if its last reading meets the end condition.
- An end condition is only in force while its segment runs, so a slip after that doesn't halt the test on its account.
- Asking for the running ramp with no end condition or limits takes them away. If it's refused, the ramp keeps those that it had.
- A fatigue stop whose reference cycle has no stiffness never stops its segment. Starting the same cycles again takes a new reference.
- Cycles are triangular, go to the high limit first, and end at the low one. A reading has to be at a limit or beyond it, with no tolerance. If the machine can't reach a limit, the segment waits there until it stops itself or another is started.
- The reading that completes a cycle belongs to that cycle, and not to the next. Only position cycles halt with `:load_gone`.
- A target or a cycle's limit that's at or beyond the machine's range is refused. Once a reading is beyond it, only a position hold, or a position ramp that backs off from where it began, will run.
- Only a test's first break is reported, in whatever mode it happens, and it replaces any earlier reason for a halt. A load under `min_break_drop` can't break, so a beam that fails with almost no load on it isn't reported.
- A specimen that still carries its load is taken to be softening, and force control follows it as fast as the valve allows. It halts once the load falls, or the stiffness is all but gone, which slow creep doesn't show.
- A halt that follows another keeps the ram where the first one put it.
- Stretch control doesn't creep across a gap. Across 0.09 mm, a ramp that's worth 5,000 N on a beam of 100,000 N/mm gets to 5,900 N, against 5,500 N with no gap.
- A clip-on that's missing from the test's first reading, or from the first after a fitting, is off until it's fitted. One that goes missing while it's trusted has slipped.
- Taking off a clip-on that has slipped is accepted, and it's still shown as slipped.
- The clip-on can't be taken off in stretch control, or while an end condition or a limit on the stretch is in force. Stretch control lasts from the start of a stretch segment until a halt or the start of one in another mode, with no tick needed for either start. If both reasons apply, stretch control is the one that's given.
- Each fitting forgets what the driver had learned of the clip-on, since it may sit somewhere else on the beam.
- A turning point or a break report may hold a stretch that was read before the slip was caught. A loose clip-on is only caught once the ram has moved under load, by about 0.25 mm with the default thresholds, however slowly.
- Two slips go unseen, and their wrong stretches are put out. One is a clip-on that's loose while the specimen deflects by under about 0.2 mm. The other creeps while the ram moves, even if it only shakes.
- Turning points are those of the force, in every mode. Each comes out once the force has come back from it by `turning_gate`, so a test's first and last values aren't among them.
- The stiffness is that of the specimen and the frame in series, over about the last 0.1 mm of travel with the default settings. Just after the ram has met the specimen, or has turned back from a yield, it's therefore far too low, and may be under zero. The gain doesn't wait for it, and falls as soon as the force rises steeply.
- A loaded specimen only gives way once the ram has gone about 0.1 mm in one direction. Under `contact_force`, force control only gives way once the ram has crept about 0.15 mm, and as far again as would unload a specimen of `min_stiffness`, which is up to 0.2 mm.
