#!/usr/bin/env python3
"""Runs a finely drawn ring footing through the built program, with a washout and many loads."""
import math
import os
import re
import subprocess


def circle(corners, radius, center_x=0):
    angles = [2 * math.pi * i / corners for i in range(corners)]
    return "\n".join(f"{center_x + radius * math.cos(a):.3f},{radius * math.sin(a):.3f}"
                     for a in angles)


with open("ring.txt", "w") as file:
    print("outline", circle(1000, 8000), file=file)
    print("hole", circle(500, 4000), file=file)
    print("washout scour", circle(100, 3000, center_x=9000), file=file)
    for x in range(5000):
        print(f"load at-{x} {x}.5,0", file=file)

result = subprocess.run([os.environ["PROGRAM"], "ring.txt"], capture_output=True, text=True)
assert result.returncode == 1, result.stderr
intact, scoured, summary = result.stdout.split("\n\n")

# A ring's kern has the radius (R² + r²) / 4R, which is 2500 here.
assert re.findall("passes|FAILS", intact) == ["passes"] * 2500 + ["FAILS"] * 2500
assert 0 < scoured.count("passes") < 2500
assert summary == f"10,000 load checks, {result.stdout.count('FAILS'):,} failed\n", summary

# The same ring carries 1,000 kN in 10,000 parts, and each combination moves that 1 mm further.
with open("ring.txt", "w") as file:
    print("outline", circle(1000, 8000), file=file)
    print("hole", circle(500, 4000), file=file)
    print("force deck 0.1 0,0\n" * 10000, "moment wind 1,0\nbearing 10", file=file)
    for x in range(3000):
        print(f"combination at-{x} 1*deck {x}.5*wind", file=file)

result = subprocess.run([os.environ["PROGRAM"], "ring.txt"], capture_output=True, text=True)
assert result.returncode == 1, result.stderr

# The average is 6.6315 kPa, and the edge has 1 + e / 2500 times that, which is 10 at e = 1269.9.
verdicts = re.findall("passes|OVERLOADS|FAILS", result.stdout)
assert verdicts == ["passes"] * 1270 + ["OVERLOADS"] * 1230 + ["FAILS"] * 500
assert result.stdout.endswith("\n3,000 load checks, 500 failed, 1,230 overloaded\n")

# A turned square has 1,000 points listed along each side, and 2,000 undercuts, half of one name.
def turned(x, y):
    return f"{3 * x - 4 * y}/5,{4 * x + 3 * y}/5"


steps = range(0, 10000, 10)
listed = ([(at, 0) for at in steps] + [(10000, at) for at in steps]
          + [(10000 - at, 10000) for at in steps] + [(0, 10000 - at) for at in steps])
with open("square.txt", "w") as file:
    for at in steps:
        print(f"undercut strip {turned(at, 0)} {turned(at + 10, 0)} 500", file=file)
    for at in steps:
        print(f"undercut deep-{at} {turned(0, 0)} {turned(0, 10000)} {at + 1}", file=file)
    print("outline", *(turned(x, y) for x, y in listed), file=file)

result = subprocess.run([os.environ["PROGRAM"], "square.txt"], capture_output=True, text=True)
assert result.returncode == 0, result.stderr
depths = [0, 500] + [at + 1 for at in steps]
assert re.findall(r"area \S+ +(.*)", result.stdout) == [f"{10000 * (10000 - d)}" for d in depths]
