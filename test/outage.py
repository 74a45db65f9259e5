#!/usr/bin/env python3
# Checks that a long outage takes one row of the list, and leaves room for a short dip.
from helpers import OPTIONS, RATE, Running, record, run


def running_at(time):
    if 30 <= time < 150:
        return Running([0, 0, 0], noise=3)

    return Running([230, 120 if 10.3 <= time < 10.5 else 230, 230])


report = run(f"encode - coded {OPTIONS}", input=record(180 * RATE, running_at))
assert report.count("direct coding") == 1, report
assert "\n0:00:10." in report, report
assert run("moments coded") == report
