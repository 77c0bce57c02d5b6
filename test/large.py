#!/usr/bin/env python3
"""Runs a finely drawn ring footing through the built program, with a washout and many loads."""
import math
import os
import re
import subprocess


def circle(corners, radius, center_x=0):
    angles = [2 * math.pi * i / corners for i in range(corners)]
    return "\n".join(f"{center_x + radius * math.cos(a):.3f},{radius * math.sin(a):.3f}"
                     for a in angles)


with open("ring.txt", "w") as file:
    print("outline", circle(1000, 8000), file=file)
    print("hole", circle(500, 4000), file=file)
    print("washout scour", circle(100, 3000, center_x=9000), file=file)
    for x in range(5000):
        print(f"load at-{x} {x}.5,0", file=file)

result = subprocess.run([os.environ["PROGRAM"], "ring.txt"], capture_output=True, text=True)
assert result.returncode == 1, result.stderr
intact, scoured, summary = result.stdout.split("\n\n")

# A ring's kern has the radius (R² + r²) / 4R, which is 2500 here.
assert re.findall("passes|FAILS", intact) == ["passes"] * 2500 + ["FAILS"] * 2500
assert 0 < scoured.count("passes") < 2500
assert summary == f"10,000 load checks, {result.stdout.count('FAILS'):,} failed\n", summary

# The same ring carries 1,000 kN in 10,000 parts, and each combination moves that 1 mm further.
with open("ring.txt", "w") as file:
    print("outline", circle(1000, 8000), file=file)
    print("hole", circle(500, 4000), file=file)
    print("force deck 0.1 0,0\n" * 10000, "moment wind 1,0\nbearing 10", file=file)
    for x in range(3000):
        print(f"combination at-{x} 1*deck {x}.5*wind", file=file)

result = subprocess.run([os.environ["PROGRAM"], "ring.txt"], capture_output=True, text=True)
assert result.returncode == 1, result.stderr

# The average is 6.6315 kPa, and the edge has 1 + e / 2500 times that, which is 10 at e = 1269.9.
verdicts = re.findall("passes|OVERLOADS|FAILS", result.stdout)
assert verdicts == ["passes"] * 1270 + ["OVERLOADS"] * 1230 + ["FAILS"] * 500
assert result.stdout.endswith("\n3,000 load checks, 500 failed, 1,230 overloaded\n")
