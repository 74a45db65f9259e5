#!/usr/bin/env python3
# Checks that a long outage takes one row of the list, and leaves room for a short dip.
import array
import math
import os
import random
import subprocess

RATE = 3200
SCALE = 0.02


def volts(time, wire):
    if 30 <= time < 150:
        return random.gauss(0, 3)

    rms = 120 if wire == 1 and 10.3 <= time < 10.5 else 230
    return rms * math.sqrt(2) * math.sin(math.tau * (50 * time - wire / 3))


def run(command, **options):
    return subprocess.check_output([os.environ["PROGRAM"], *command.split()], **options).decode()


random.seed(1)
recording = array.array("h")
for frame in range(180 * RATE):
    recording.extend(round(volts(frame / RATE, wire) / SCALE) for wire in range(3))

report = run(f"encode - coded --rate {RATE} --scale {SCALE} --error 2", input=recording.tobytes())
assert report.count("direct coding") == 1, report
assert "\n0:00:10." in report, report
assert run("moments coded") == report
