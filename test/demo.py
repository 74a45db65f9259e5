#!/usr/bin/env python3
# Codes the demo's ten minutes, and checks the outcome with none of the program's own code.
import array
import operator
import os
import subprocess


def run(command):
    return subprocess.check_output([os.environ["PROGRAM"], *command.split()], text=True)


def samples(path):
    with open(path, "rb") as file:
        return array.array("h", file.read())


run("demo --out original")
original = samples("original")
assert len(original) == 600 * 3200 * 3

# The noise is 0.2 V, so these go from correcting nearly every sample to correcting hardly any.
for volts, counts, most_bytes in [("0", 0, 4_200_000), ("0.5", 25, 200_000), ("2", 100, 9_000)]:
    report = run(f"encode original coded --rate 3200 --scale 0.02 --error {volts} --force")
    assert os.path.getsize("coded") <= most_bytes, report
    assert run("moments coded") == report

    run("decode coded restored --force")
    restored = samples("restored")
    assert len(restored) == len(original)
    assert max(map(abs, map(operator.sub, restored, original))) <= counts

# The motor, the branch, the welder and the stop are all on the list.
for expected in ["0:01:00.", "0:02:30.", "0:04:00.", "0:06:0", "lost 1 time,"]:
    assert expected in report, report
