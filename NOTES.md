# Notes

## Open questions about the spec
- **A break is a change of mode too, so may it step the valve?** Here it may not. Force control ends on the tick of the break, that tick repeats the last valve command, and position control closes the valve from the next tick on.
- **What is the stretch sensor for?** The spec names only force and position control. Here the stretch is reported, and is also a third thing that can be controlled.
- **How near is "reached"?** There's no tolerance. A reading has to be at a cycle's limit or beyond it.
- **What counts as a break, or as a slip?** The spec doesn't say, and it depends on the specimen, so the thresholds are settings.

## Rules that must always hold
1. Changing control mode never steps the valve command.
2. A detected break ends force control on that tick, so the machine doesn't lunge.
3. A slipped stretch sensor is never used again in the test.
4. A cycle counts only when both its limits were reached.
5. A tick takes a fixed amount of arithmetic, however long the test has run.
