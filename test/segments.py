#!/usr/bin/env python3
# Checks that the start of a full-sized segment isn't taken for trouble on the wires.
import os

from helpers import OPTIONS, RATE, Running, record, run, run_bytes

# A wave of this RMS peaks at 16,260 counts.
LIVE = 229.951


def steady(frames, volts):
    turn = record(64, lambda _: Running(volts))
    return (turn * (frames // 64 + 1))[: 6 * frames]


def expect_tracked(recording):
    report = run(f"encode - coded {OPTIONS} --force", input=recording)
    assert "lost 0 times, 0:00:00.000 coded directly" in report, report
    assert os.path.getsize("coded") <= 250, report
    assert len(run_bytes("decode coded -")) == len(recording)


# Wires A and C go dead at 70 s, and B runs on into a third segment.
expect_tracked(steady(70 * RATE, [LIVE] * 3) + steady(100 * RATE, [0, LIVE, 0]))

# The recording ends less than a block, or just a block, after a full segment.
for extra in [0, 1, 255, 256]:
    expect_tracked(steady((1 << 18) + extra, [LIVE] * 3))
