#!/usr/bin/env python3
"""A tick takes a fixed amount of arithmetic, however long the test has run.

`claim terminates` would allow a loop that grows with the test. So this reads the compiled code of
`Driver.tick`, and of all that it calls, and fails on any loop or recursion. Without those, its length
limits a tick's work, whatever the readings, the settings or the time.
"""

import pathlib
import re
import subprocess
import sys

FOLDER = pathlib.Path("tmp/fixed_work")

# The other exports show that the check still notices, since `stet asm` may change its wording.
PROBE = """\
import beamrig { Driver, Output, Reading }

export fn probe(edit driver: Driver, reading: Reading) -> Output { driver.tick(reading) }

export fn looping(ticks: u32) -> F64 {
  var weight = 1.0
  for _ in 0..ticks { weight = 0.9 * weight + 1.0 }
  weight
}

export fn looping_in_std(ticks: u16, base: F64) -> F64 { base.powi(ticks) }

export fn recursing(ticks: u32) -> u32 { splits(ticks) }

fn splits(n: u32) -> u32 { if n < 2 { 1 } else { splits(n / 2) +% splits(n / 3) } }
"""


class Unbounded(Exception):
    pass


def stet(*arguments):
    return subprocess.run(["stet", *arguments], stdout=subprocess.PIPE, text=True, check=True).stdout


def expect_fixed_work(name, callers=()):
    if name in callers:
        raise Unbounded(f"{name} is recursive")

    # Each stretch of code has a heading, which is a loop's line unless it's outside them all.
    listing = stet("asm", name, f"{FOLDER}/libprobe.a", "-v")
    headings = re.findall(r"^(.*)\n  - \d+ instructions?,", listing, re.MULTILINE)
    if not headings:
        raise Unbounded(f"{name} has no code that can be read")

    for heading in headings:
        if heading != "Outside any loop":
            raise Unbounded(f"{name} has a loop at {heading}")

    for callees in set(re.findall(r"^  - calls ([^(\n]*)", listing, re.MULTILINE)):
        for callee in callees.strip().split(", "):
            if callee != "runtime.test_stack":  # This comes with a recursion, which says more.
                expect_fixed_work(callee, (*callers, name))


def fault_of(name):
    try:
        expect_fixed_work(name)
    except Unbounded as fault:
        return str(fault)


FOLDER.mkdir(parents=True, exist_ok=True)
(FOLDER / "probe.stet").write_text(PROBE)
stet("build", f"{FOLDER}/probe.stet", "--listing", "--lib", "c", "-o", str(FOLDER))

for name, words in [("looping", "loop"), ("looping_in_std", "loop"), ("recursing", "recursive")]:
    fault = fault_of(name)
    if fault is None or f" {words}" not in fault:
        sys.exit(f"the check is broken, since it says this of {name}: {fault}")

if fault := fault_of("Driver.tick"):
    sys.exit(f"a tick's work isn't fixed: {fault}")
