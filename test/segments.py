#!/usr/bin/env python3
# Checks that the start of a full-sized segment isn't taken for trouble on the wires.
import array
import math
import os
import subprocess

RATE = 3200


def running(frames, peaks):
    turn = [
        round(peak * math.sin(math.tau * (frame / 64 - wire / 3)))
        for frame in range(64)
        for wire, peak in enumerate(peaks)
    ]
    return (array.array("h", turn).tobytes() * (frames // 64 + 1))[: 6 * frames]


def expect_tracked(recording):
    command = f"encode - coded --rate {RATE} --scale 0.02 --error 2 --force"
    report = subprocess.check_output([os.environ["PROGRAM"], *command.split()], input=recording)
    assert b"lost 0 times, 0:00:00.000 coded directly" in report, report.decode()
    assert os.path.getsize("coded") <= 250, report.decode()

    restored = subprocess.check_output([os.environ["PROGRAM"], "decode", "coded", "-"])
    assert len(restored) == len(recording)


# Wires A and C go dead at 70 s, and B runs on into a third segment.
expect_tracked(running(70 * RATE, [16260] * 3) + running(100 * RATE, [0, 16260, 0]))

# The recording ends less than a block, or just a block, after a full segment.
for extra in [0, 1, 255, 256]:
    expect_tracked(running((1 << 18) + extra, [16260] * 3))
