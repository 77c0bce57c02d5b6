#!/usr/bin/env python3
"""Runs finely drawn footings through the built program, with many of each kind of check."""
import math
import os
import re
import subprocess


def circle(corners, radius, center_x=0):
    angles = [2 * math.pi * i / corners for i in range(corners)]
    return "\n".join(f"{center_x + radius * math.cos(a):.3f},{radius * math.sin(a):.3f}"
                     for a in angles)


RING = [f"outline {circle(1000, 8000)}", f"hole {circle(500, 4000)}"]


def report_of(statements, exit_code):
    with open("design.txt", "w") as file:
        print(*statements, sep="\n", file=file)

    result = subprocess.run([os.environ["PROGRAM"], "design.txt"], capture_output=True, text=True)
    assert result.returncode == exit_code, result.stderr
    return result.stdout


def check_many_loads():
    """The ring has a washout, and each load stands 1 mm further out than the last."""
    washout = f"washout scour {circle(100, 3000, center_x=9000)}"
    loads = [f"load at-{x} {x}.5,0" for x in range(5000)]
    report = report_of([*RING, washout, *loads], exit_code=1)
    intact, scoured, summary = report.split("\n\n")

    # A ring's kern has the radius (R² + r²) / 4R, which is 2500 here.
    assert re.findall("passes|FAILS", intact) == ["passes"] * 2500 + ["FAILS"] * 2500
    assert 0 < scoured.count("passes") < 2500
    assert summary == f"10,000 load checks, {report.count('FAILS'):,} failed\n", summary


def check_many_combinations():
    """The ring carries 1,000 kN in 10,000 parts, and each combination moves that 1 mm further."""
    actions = ["force deck 0.1 0,0"] * 10000 + ["moment wind 1,0"]
    combinations = [f"combination at-{x} 1*deck {x}.5*wind" for x in range(3000)]
    report = report_of([*RING, *actions, "bearing 10", *combinations], exit_code=1)

    # The average is 6.6315 kPa, and the edge has 1 + e / 2500 times that, or 10 at e = 1269.9.
    verdicts = re.findall("passes|OVERLOADS|FAILS", report)
    assert verdicts == ["passes"] * 1270 + ["OVERLOADS"] * 1230 + ["FAILS"] * 500
    assert report.endswith("\n3,000 load checks, 500 failed, 1,230 overloaded\n")


def turned(x, y):
    return f"{3 * x - 4 * y}/5,{4 * x + 3 * y}/5"


def check_many_undercuts():
    """A turned square has 1,000 points on each side, and 2,000 undercuts, half of one name."""
    steps = range(0, 10000, 10)
    listed = ([(at, 0) for at in steps] + [(10000, at) for at in steps]
              + [(10000 - at, 10000) for at in steps] + [(0, 10000 - at) for at in steps])
    outline = "outline " + " ".join(turned(x, y) for x, y in listed)
    strip = [f"undercut strip {turned(at, 0)} {turned(at + 10, 0)} 500" for at in steps]
    deep = [f"undercut deep-{at} {turned(0, 0)} {turned(0, 10000)} {at + 1}" for at in steps]
    report = report_of([*strip, *deep, outline], exit_code=0)

    depths = [0, 500] + [at + 1 for at in steps]
    assert re.findall(r"area \S+ +(.*)", report) == [f"{10000 * (10000 - d)}" for d in depths]


check_many_loads()
check_many_combinations()
check_many_undercuts()
