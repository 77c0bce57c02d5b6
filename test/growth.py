#!/usr/bin/env python3
"""Checks that no part of a run costs far more than it should, by timing it against a plainer run."""
import math
import os
import resource
import subprocess


def circle(corners, radius):
    angles = [2 * math.pi * i / corners for i in range(corners)]
    return " ".join(f"{radius * math.cos(a):.3f},{radius * math.sin(a):.3f}" for a in angles)


def run(lines):
    """Returns the result and its processor time, which a busy machine hardly changes."""
    before = resource.getrusage(resource.RUSAGE_CHILDREN).ru_utime
    result = subprocess.run([os.environ["PROGRAM"], "-"], input="\n".join(lines),
                            capture_output=True, text=True)
    return result, resource.getrusage(resource.RUSAGE_CHILDREN).ru_utime - before


def check_refusals():
    outline = [f"outline {circle(800, 8000)}"]
    holes = [f"hole {x},{y} {x + 100},{y} {x},{y + 100}"
             for x in range(0, 5000, 250) for y in range(0, 5000, 250)]
    accepted, usual = run(outline + holes)
    assert accepted.returncode == 0, accepted.stderr

    stray = "hole 0,0 90000,0 0,10"
    for at, mistake in (0, stray), (400, "hole 0,0 2,2 2,0 0,2"), (400, "laod a 1,1"), (400, stray):
        refused, seconds = run(outline + holes[:at] + [mistake] + holes[at:])
        assert refused.stderr.startswith(f"footing: line {at + 2}: "), refused.stderr
        assert seconds < 15 * usual, f"refused in {seconds:.1f} s, but reported in {usual:.1f} s"


check_refusals()
