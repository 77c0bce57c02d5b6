#!/usr/bin/env python3
"""Checks that no part of a run costs far more than it should, by timing a plainer run too."""
import math
import os
import random
import resource
import subprocess


def circle(corners, radius):
    angles = [2 * math.pi * i / corners for i in range(corners)]
    return " ".join(f"{radius * math.cos(a):.3f},{radius * math.sin(a):.3f}" for a in angles)


def run(lines):
    """Returns the result and its processor time, which a busy machine hardly changes."""
    before = resource.getrusage(resource.RUSAGE_CHILDREN).ru_utime
    result = subprocess.run([os.environ["PROGRAM"], "-"], input="\n".join(lines),
                            capture_output=True, text=True)
    return result, resource.getrusage(resource.RUSAGE_CHILDREN).ru_utime - before


def check_refusals():
    outline = [f"outline {circle(800, 8000)}"]
    holes = [f"hole {x},{y} {x + 100},{y} {x},{y + 100}"
             for x in range(0, 5000, 250) for y in range(0, 5000, 250)]
    accepted, usual = run(outline + holes)
    assert accepted.returncode == 0, accepted.stderr

    stray = "hole 0,0 90000,0 0,10"
    for at, mistake in (0, stray), (400, "hole 0,0 2,2 2,0 0,2"), (400, "laod a 1,1"), (400, stray):
        refused, seconds = run(outline + holes[:at] + [mistake] + holes[at:])
        assert refused.stderr.startswith(f"footing: line {at + 2}: "), refused.stderr
        assert seconds < 15 * usual, f"refused in {seconds:.1f} s, but reported in {usual:.1f} s"


def channels(count):
    """Returns a pad that's cut both ways by slanting wedges, which gives very long fractions."""
    lines = ["outline 0,0 10000,0 10000,10000 0,10000"]
    for i in range(count):
        a, b, c = (10000 * i // count + at + random.randint(-20, 20) for at in (300, 360, 330))
        lines.append(f"washout flood {a},-100 {b},-100 {c},10100")
        lines.append(f"washout flood -100,{c} 10100,{a + 7} 10100,{b + 9}")
    return lines


def check_loads(ground):
    unloaded, usual = run(ground)
    assert unloaded.returncode == 0, unloaded.stderr
    loaded, seconds = run(ground + [f"load case-{i} 9000,{i}" for i in range(5)])
    assert loaded.stdout.endswith("10 load checks, 10 failed\n"), loaded.stderr
    assert seconds < 25 * usual, f"took {seconds:.1f} s, but {usual:.1f} s with no loads"

    # A combination has two pressures to find and to reduce, where a load has one.
    actions = ["weight dead 25", "moment wind 900,70", "bearing 1"]
    mixes = [f"combination case-{i} 1.35*dead 0.{i}*wind" for i in range(5)]
    combined, seconds = run(ground + actions + mixes)
    assert combined.stdout.splitlines()[-1].startswith("10 load checks, "), combined.stderr
    assert seconds < 50 * usual, f"took {seconds:.1f} s, but {usual:.1f} s with no combinations"


random.seed(1)
check_refusals()
check_loads([f"outline {circle(600, 8000)}", f"washout flood {circle(401, 7999.9)}"])
check_loads([f"outline {circle(600, 8000)}", f"washout flood {circle(7, 8500)}"])
check_loads(channels(18))
