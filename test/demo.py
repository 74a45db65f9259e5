#!/usr/bin/env python3
# Codes the demo's ten minutes, and checks the outcome with none of the program's own code.
import array
import operator
import os

from helpers import run


def samples(path):
    with open(path, "rb") as file:
        return array.array("h", file.read())


run("demo --out original")
original = samples("original")
assert len(original) == 600 * 3200 * 3

# The noise is 0.2 V, so these go from correcting nearly every sample to correcting hardly any.
for volts, counts, most_bytes in [("0", 0, 4_200_000), ("0.5", 25, 200_000), ("2", 100, 9_000)]:
    report = run(f"encode original coded --rate 3200 --scale 0.02 --error {volts} --force")
    assert os.path.getsize("coded") <= most_bytes, report
    assert run("moments coded") == report

    run("decode coded restored --force")
    restored = samples("restored")
    assert len(restored) == len(original)
    assert max(map(abs, map(operator.sub, restored, original))) <= counts

# The motor, the branch, the welder and the stop are all on the list.
for expected in ["0:01:00.", "0:02:30.", "0:04:00.", "0:06:0", "lost 1 time,"]:
    assert expected in report, report

# This is README.md's example. The stop's direct coding takes one row.
report = run("encode original coded --rate 3200 --scale 0.02 --error 2 --top 7 --force")
assert report == """\
Length:   0:10:00.000, 1,920,000 samples on each wire
Size:     8,092 bytes, from 11,520,000
Error:    at most 2 V
Tracking: lost 1 time, 0:00:25.040 coded directly

       Time  Bytes  Hz            Volts           Imbalance  Recorded
0:06:08.720    522  -             -               -          direct coding
0:06:00.000    499  45.2 to 49.8  187.8 to 230.0  1.4        speed, size, imbalance, ripples, corrections
0:06:39.920    409  45.1 to 49.5  187.4 to 225.6  1.3        speed, size, imbalance, ripples, corrections
0:01:00.000    406  48.2 to 49.9  174.2 to 215.3  1.3        speed, size, imbalance, ripples, corrections
0:04:00.080    240  49.9          230.0 to 230.2  1.4        speed, size, ripples, corrections
0:02:30.240    235  50.0 to 50.1  167.2 to 231.7  65.7       speed, size, imbalance, ripples, corrections
0:04:20.080    212  49.9          227.4           1.4        speed, ripples, corrections
""", report
