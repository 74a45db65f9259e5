#!/usr/bin/env python3
# Lists the events in the demo's ten minutes, and in two faults that the costliest moments miss.
from helpers import OPTIONS, RATE, Running, record, run

run("demo --out village.raw")
run("encode village.raw village.3pw --rate 3200 --scale 0.02 --error 2")

# The first two are README.md's examples.
listed = run("events village.3pw --volts 230 --hz 50")
assert listed == """\
Checked: 0:10:00.000, with a speed for 0:09:34.000
Dip:     4, 0:00:14.541 in all, worst 16.2 V
Swell:   none
Outage:  1, 0:00:26.200 in all, worst 0.0 V
Slow:    2, 0:00:14.000 in all, worst 17.4 Hz
Fast:    none

      Start       Lasted  Kind    Wires  Worst    Sure
0:00:59.990  0:00:00.820  dip     ABC    169.5 V  yes
0:02:30.290  0:00:00.470  dip     B      35.7 V   yes
0:06:00.000  0:00:07.000  slow    -      17.5 Hz  -
0:06:00.460  0:00:06.590  dip     ABC    16.3 V   yes
0:06:06.880  0:00:26.200  outage  ABC    0.0 V    yes
0:06:33.000  0:00:07.000  slow    -      17.4 Hz  -
0:06:33.010  0:00:06.660  dip     ABC    16.2 V   yes
""", listed

span = "--from 1:00.255 --to 2:30.5"
listed = run(f"events village.3pw --volts 230 --hz 50 --low 195.5 --slow 49.2 {span} --csv")
assert listed == """\
start,lasted,kind,wires,worst,sure
60.260,0.220,dip,ABC,188.1,yes
61.000,2.000,slow,-,48.4,-
150.290,0.210,dip,B,35.7,yes
""", listed

listed = run("events village.3pw --volts 230 --hz 50 --margin 5")
assert listed == """\
Checked: 0:10:00.000, with a speed for 0:09:34.000
Dip:     4, 0:00:14.321 in all, worst 19.2 V
Swell:   none
Outage:  1, 0:00:26.550 in all, worst 0.0 V
Slow:    2, 0:00:14.000 in all, worst 17.4 Hz
Fast:    none

      Start       Lasted  Kind    Wires  Worst    Sure
0:00:59.990  0:00:00.980  dip     ABC    169.5 V  yes
0:02:30.290  0:00:00.470  dip     B      35.7 V   yes
0:06:00.000  0:00:07.000  slow    -      17.5 Hz  -
0:06:00.380  0:00:06.450  dip     ABC    19.6 V   yes
0:06:06.730  0:00:26.550  outage  ABC    0.0 V    yes
0:06:33.000  0:00:07.000  slow    -      17.4 Hz  -
0:06:33.270  0:00:06.420  dip     ABC    19.2 V   yes
""", listed

# No outage is sure if the margin is as large as its limit.
limits = "--low 100 --high 300 --margin 23"
span = "--from 0:06:00.000 --to 0:06:40.000"
listed = run(f"events village.3pw --volts 230 --hz 50 {limits} {span} --csv")
assert listed == """\
start,lasted,kind,wires,worst,sure
360.000,7.000,slow,-,17.5,-
362.650,3.080,dip,ABC,39.3,yes
365.630,28.770,outage,ABC,0.0,maybe
393.000,7.000,slow,-,17.4,-
394.320,3.057,dip,ABC,40.4,yes
""", listed


def events_in(seconds, running_at):
    """Codes a made-up recording, and returns its events as rows."""
    run(f"encode - made.3pw {OPTIONS} --force", input=record(seconds * RATE, running_at))
    lines = run("events made.3pw --volts 230 --hz 50 --csv").splitlines()
    return [line.split(",") for line in lines[1:]]


# A slow runaway to 290 V and 62 Hz passes 52.5 Hz at 25 s. It passes 251 V, which is the limit less
# the error, at 42 s. A reading may be off by that error, which it gains in 4 s.
fast, swell = events_in(120, lambda time: Running([230 + time / 2] * 3, 50 + time / 10))
assert fast[:4] == ["25.000", "95.000", "fast", "-"] and abs(float(fast[4]) - 61.95) < 0.06, fast
assert 38 <= float(swell[0]) <= 46 and float(swell[0]) + float(swell[1]) > 119.98, swell
assert (swell[2], swell[3], swell[5]) == ("swell", "ABC", "yes") and abs(float(swell[4]) - 290) <= 2

# A dip of one cycle to 60 V lies across the end of the first segment, at 81.92 s.
(dip,) = events_in(83, lambda time: Running([60 if 81.9099 < time < 81.9299 else 230] * 3))
assert dip[:4] + dip[5:] == ["81.900", "0.040", "dip", "ABC", "yes"], dip
assert abs(float(dip[4]) - 60) <= 2, dip
